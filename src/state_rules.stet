// The rules that `State.rules` checks before any change is saved, by subject.
part of state

// This is rule 7 of NOTES.md. It's inline so that each route has to prove it.
inline fn check_roles(before: State, after: State, edit tx: Tx) {
  // A new table won't compile until it's listed here.
  State { roles, versions, aliases, results, stand_ins, exclusions, editions, revision: _ } = after

  by_admin = roles.all_changes(before.roles, (_, _, _) => tx.role >= admin_rank)
  kept_roles = tx.keeps_rule("only an admin changes roles", by_admin)
  proved require kept_roles

  is_engineer = before.roles_of(tx.user_id).has(:engineer)
  only_added = versions.all_changes(before.versions, (_, was, _) => is_engineer and was is none)
  kept_versions = tx.keeps_rule("only an engineer adds a version, and it never changes", only_added)
  proved require kept_versions

  by_engineer = stand_ins.all_changes(before.stand_ins, (_, _, _) => is_engineer)
  kept_stand_ins = tx.keeps_rule("only an engineer changes stand-ins", by_engineer)
  proved require kept_stand_ins

  aliased_by_engineer = aliases.all_changes(before.aliases, (_, _, _) => is_engineer)
  kept_aliases = tx.keeps_rule("only an engineer changes aliases", aliased_by_engineer)
  proved require kept_aliases

  is_tester = before.roles_of(tx.user_id).has(:tester)
  by_tester = results.all_changes(before.results, (_, _, _) => is_tester)
  kept_results = tx.keeps_rule("only a tester changes results", by_tester)
  proved require kept_results

  is_manager = before.roles_of(tx.user_id).has(:manager)
  by_manager = exclusions.all_changes(before.exclusions, (_, _, _) => is_manager)
  kept_exclusions = tx.keeps_rule("only a manager changes exclusions", by_manager)
  proved require kept_exclusions

  only_published = editions.by_number.all_changes(
    before.editions.by_number,
    (_, was, _) => is_manager and was is none,
  )
  kept_editions =
    tx.keeps_rule("only a manager publishes an edition, and it never changes", only_published)
  proved require kept_editions
}

inline fn check_retractions(before: State, after: State, edit tx: Tx) {
  only_retracted = after.results.all_changes(before.results, (_, was, now) => {
    was is not some(earlier)
      or (now is some(later) and TestResult { ..later, retraction: none } == earlier)
  })

  kept_on_record = tx.keeps_rule("a result can only be retracted, and only once", only_retracted)
  proved require kept_on_record
}

fn check_names(before: State, after: State, edit tx: Tx) {
  State { versions, aliases, results, stand_ins, exclusions, .. } = after

  one_meaning = aliases.all_new_values(
    before.aliases,
    it => it.entry,
    new => after.spelling_of(new.axis, new.alias) is none,
  )
    and versions.all_changes(before.versions, (id, _, now) => {
      now is not some(name) or aliases.count_by(it => it.name, (id.0, names.key_of(name))) == 0
    })

  tx.guard_rule("no name is both a version and an alias", one_meaning)

  // Passes, stand-ins and aliases are matched by their exact names once they're saved, and editions
  // show those names.
  well_spelled = results.all_new_values(
    before.results,
    stored => stored.tested,
    c => { Axis.all.all(axis => after.is_cataloged(axis, c.part(axis))) },
  )
    and stand_ins.all_changes(before.stand_ins, (_, _, now) => {
      now is not some(new)
        or (after.is_cataloged(new.axis, new.tested) and after.is_cataloged(new.axis, new.covers))
    })
    and aliases.all_new_values(
      before.aliases,
      it => it.entry,
      new => after.is_cataloged(new.axis, new.version),
    )
    and exclusions.all_new_values(
      before.exclusions,
      exclusion => exclusion.selection,
      new => {
        after.is_cataloged(:host, new.host)
          and after.is_cataloged(:guest, new.guest)
          and after.is_cataloged(:product, new.product)
      },
    )
  tx.guard_rule("every name is spelled as the catalog has it", well_spelled)
}

fn State.is_cataloged(self, axis: Axis, name: Name?) -> Bool {
  name is not some(given) or @spelling_of(axis, given) == given
}

fn check_reasons(before: State, after: State, edit tx: Tx) {
  State { results, stand_ins, exclusions, editions, .. } = after

  can_be_seen = results.all_new_values(
    before.results,
    stored => stored.retraction,
    new => new is not some(retraction) or names.shows_anything(retraction.reason),
  )
    and stand_ins.all_new_values(before.stand_ins, it => it.reason, names.shows_anything)
    and exclusions.all_new_values(before.exclusions, it => it.reason, names.shows_anything)
    and editions.by_number.all_changes(before.editions.by_number, (_, _, now) => {
      now is not some(new)
        or (new.notices.all(notice => names.shows_anything(notice.reason))
          and (new.alias_notice is not some(notice) or names.shows_anything(notice.reason)))
    })

  tx.guard_rule("every new reason can be seen", can_be_seen)
}

fn check_quotas(before: State, after: State, edit tx: Tx) {
  State { versions, aliases, results, stand_ins, exclusions, .. } = after

  // batches.stet refuses a result that doesn't fit, so this one has no message.
  new_passes =
    results.total_change(before.results, stored => if stored.outcome == :pass { 1 } else { 0 })
  within_quotas = results.size() <= max(before.results.size(), Quota.failures.limit)
    and (new_passes == 0 or before.results.size() + new_passes <= Quota.passes.limit)
  tx.guard_rule("the quotas of results, which keep room for failures", within_quotas)

  // A request may break the rest, and gets 409 with the message.
  tx.guard_rule(
    "the quota of versions",
    Axis.all.all(axis => versions.count_under(axis.name) <= Quota.versions.limit),
    message: Quota.versions.message,
  )

  tx.guard_rule(
    "the quota of aliases",
    Axis.all.all(axis => aliases.count_by(it => it.axis, axis.name) <= Quota.aliases.limit),
    message: Quota.aliases.message,
  )

  tx.guard_rule(
    "the quota of exclusions",
    exclusions.size() <= Quota.exclusions.limit,
    message: Quota.exclusions.message,
  )

  few_borrowers = stand_ins.all_changes(before.stand_ins, (_, _, now) => {
    now is not some(stand_in) or stand_in.directions().all(((tested, _)) => {
      stand_ins.count_by(it => it.lender, (stand_in.axis.name, tested)) <= Quota.stand_ins.limit
    })
  })

  tx.guard_rule("the quota of stand-ins", few_borrowers, message: Quota.stand_ins.message)
}
