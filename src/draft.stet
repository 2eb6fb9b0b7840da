// The draft is the table that the stored evidence would give now. It's worked out when it's asked
// for, and never saved, so it can't be out of date.
import codec
import json
import sha256
import ./combination { Axis, Combination }
import ./editions { Editions }
import ./glossary { Alias }
import ./names { Name }
import ./rows { Row, in_rows }
import ./spellings { KeyCache, SetupSet }
import ./state { Outcome, Results, StandIn, State }
import ./support { Evidence, Links }

const max_supported = 200_000

pub spec fn has_standing(results: Results, c: Combination, outcome: Outcome) -> Bool {
  any _, stored in results.contents() {
    stored.tested == c and stored.outcome == outcome and stored.retraction is none
  }
}

spec fn has_result(state: State, c: Combination, outcome: Outcome) -> Bool {
  has_standing(state.results, c, outcome)
}

// A failure counts against every spelling, though a pass counts only for its own.
spec fn has_failure(state: State, c: Combination) -> Bool {
  any tested: Combination {
    has_result(state, tested, :failure) and spellings.are_same(tested, c)
  }
}

spec fn declares(stand_in: StandIn, axis: Axis, tested: Name, covers: Name) -> Bool {
  stand_in.axis == axis
    and ((stand_in.tested == tested and stand_in.covers == covers)
      or (stand_in.mutual and stand_in.tested == covers and stand_in.covers == tested))
}

spec fn is_declared(state: State, axis: Axis, tested: Name, covers: Name) -> Bool {
  any _, stand_in in state.stand_ins.contents() { declares(stand_in, axis, tested, covers) }
}

spec fn may_lend(state: State, pass: Combination, c: Combination) -> Bool {
  (c == Combination { ..pass, host: c.host } and is_declared(state, :host, pass.host, c.host))
    or (c == Combination { ..pass, guest: c.guest }
      and is_declared(state, :guest, pass.guest, c.guest))
    or (c == Combination { ..pass, product: c.product }
      and is_declared(state, :product, pass.product, c.product))
}

// Rules 1 and 2 of NOTES.md, in terms of what staff have stored.
spec fn has_evidence(state: State, c: Combination) -> Bool {
  not has_failure(state, c) and any pass: Combination {
    has_result(state, pass, :pass)
      and not has_failure(state, pass)
      and (pass == c or may_lend(state, pass, c))
  }
}

spec fn is_excluded(state: State, c: Combination) -> Bool {
  any _, exclusion in state.exclusions.contents() { spellings.selects(exclusion.selection, c) }
}

pub spec fn is_approved(state: State, c: Combination) -> Bool {
  has_evidence(state, c) and not is_excluded(state, c)
}

pub spec fn lists_approved(table: [Row], state: State) -> Bool {
  every c: Combination { in_rows(table, c) == is_approved(state, c) }
}

// The only reason for there to be no draft. The number is from NOTES.md, and not from the code.
pub spec fn has_too_many(state: State) -> Bool {
  any many: Set<Combination> {
    many.size > 200_000 and every c in many { has_evidence(state, c) }
  }
}

pub proof fn same_revision_same_draft(earlier: State, later: State) {
  require later.comes_after(earlier) and later.revision == earlier.revision
  claim every c: Combination { is_approved(later, c) == is_approved(earlier, c) }
  claim every changes: Changes {
    if changes.are_right_for(earlier) { changes.are_right_for(later) }
  }

  prove every c: Combination, outcome: Outcome {
    has_result(later, c, outcome) == has_result(earlier, c, outcome)
  }

  prove every axis: Axis, tested: Name, covers: Name {
    is_declared(later, axis, tested, covers) == is_declared(earlier, axis, tested, covers)
  }

  prove every id, exclusion in later.exclusions.contents() {
    earlier.exclusions.contents().get(id) == exclusion
  }

  prove every id, exclusion in earlier.exclusions.contents() {
    later.exclusions.contents().get(id) == exclusion
  }

  prove every c: Combination { is_excluded(later, c) == is_excluded(earlier, c) }

  prove every c: Combination { has_failure(later, c) == has_failure(earlier, c) }
  prove every c: Combination { has_evidence(later, c) == has_evidence(earlier, c) }
  prove later.editions.current_rows() == earlier.editions.current_rows()
}

pub proof fn same_revision_same_aliases(earlier: State, later: State) {
  require later.comes_after(earlier) and later.revision == earlier.revision
  claim every aliases: List<Alias>, table: List<Row> {
    if are_aliases_for(aliases, table, earlier) { are_aliases_for(aliases, table, later) }
  }

  prove every axis: Axis, version: Name {
    later.editions.has_listed(axis, version) == earlier.editions.has_listed(axis, version)
  }

  prove every entry: Alias, table: List<Row> {
    should_carry(entry, table, later) == should_carry(entry, table, earlier)
  }
}

fn with_outcome(state: State, outcome: Outcome) -> Set<Combination> {
  claim every c: Combination { result.has(c) == has_result(state, c, outcome) }

  var found = Set<Combination>()
  for row in state.results.all() {
    invariant every id, earlier in state.results.contents() {
      if not _rest.rows_left().has(id)
          and earlier.outcome == outcome
          and earlier.retraction is none {
        found.has(earlier.tested)
      }
    }

    stored = row.value()
    if stored.outcome == outcome and stored.retraction is none { found.add(stored.tested) }
  }

  found
}

fn links_in(state: State) -> Links {
  claim every axis: Axis, tested: Name, covers: Name {
    support.stands_in(result, axis, tested, covers) == is_declared(state, axis, tested, covers)
  }

  var links = Links()
  for row in state.stand_ins.all() {
    invariant every axis: Axis, tested: Name, covers: Name {
      support.stands_in(links, axis, tested, covers)
        == any id, earlier in state.stand_ins.contents() {
          not _rest.rows_left().has(id) and declares(earlier, axis, tested, covers)
        }
    }

    stand_in = row.value()
    add_link(edit links, stand_in.axis, stand_in.tested, stand_in.covers)
    if stand_in.mutual {
      add_link(edit links, stand_in.axis, stand_in.covers, stand_in.tested)
    }
  }

  links
}

fn add_link(edit links: Links, axis: Axis, tested: Name, covers: Name) {
  claim every on: Axis, from: Name, to: Name {
    support.stands_in(links, on, from, to)
      == (support.stands_in(old links, on, from, to)
        or (on == axis and from == tested and to == covers))
  }

  links.get_or_insert((axis, tested), []).push(covers)
}

fn evidence_in(state: State, cache: KeyCache) -> Evidence {
  claim every c: Combination {
    result.passed.has(c) == has_result(state, c, :pass)
      and result.counts_against(c) == has_failure(state, c)
  }

  claim every axis: Axis, tested: Name, covers: Name {
    support.stands_in(result.links, axis, tested, covers)
      == is_declared(state, axis, tested, covers)
  }

  failed = SetupSet(with_outcome(state, :failure), cache)
  Evidence { passed: with_outcome(state, :pass), failed, links: links_in(state) }
}

fn not_excluded(supported: Set<Combination>, state: State, cache: KeyCache) -> Set<Combination> {
  claim every c: Combination {
    result.has(c) == (supported.has(c) and not is_excluded(state, c))
  }

  selections = state.exclusions.all().values().map(exclusion => exclusion.selection)
  spellings.not_selected(supported, selections, cache)
}

// These rows list the version, or an edition already has.
spec fn is_listed(axis: Axis, version: Name, table: [Row], state: State) -> Bool {
  rows.has_name(table, axis, version) or state.editions.has_listed(axis, version)
}

spec fn should_carry(entry: Alias, table: [Row], state: State) -> Bool {
  is_listed(entry.axis, entry.version, table, state)
    and any _, declared in state.aliases.contents() { declared.entry.is_spelling_of(entry) }
}

// They're just the aliases that an edition with these rows should carry, and none hides a version.
pub spec fn are_aliases_for(aliases: [Alias], table: [Row], state: State) -> Bool {
  (every entry: Alias {
    glossary.has_spelling_of(aliases, entry) == should_carry(entry, table, state)
  }) and every entry in aliases { is_no_version(entry, table, state) }
}

spec fn is_no_version(entry: Alias, table: [Row], state: State) -> Bool {
  every version: Name {
    if is_listed(entry.axis, version, table, state) {
      names.key_of(version) != names.key_of(entry.alias)
    }
  }
}

pub proof fn aliases_hide_no_version(before: State, after: Editions) {
  require every c: Combination {
    if after.mentions(c) {
      in_rows(after.current_rows(), c) or before.editions.mentions(c)
    }
  }

  claim if are_aliases_for(after.current_aliases(), after.current_rows(), before) {
    after.hides_no_version()
  }

  prove every c: Combination, axis: Axis {
    if after.mentions(c) { is_listed(axis, c.part(axis), after.current_rows(), before) }
  }
}

fn aliases_for(table: [Row], state: State) -> List<Alias> {
  claim are_aliases_for(result, table, state)

  carried = aliases_on(:host, table, state)
    + aliases_on(:guest, table, state)
    + aliases_on(:product, table, state)
  glossary.arrange(carried, state.editions.current_aliases())
}

fn aliases_on(axis: Axis, table: [Row], state: State) -> List<Alias> {
  claim every entry: Alias {
    result.has(entry)
      == (entry.axis == axis
        and is_listed(axis, entry.version, table, state)
        and any _, declared in state.aliases.contents() { declared.entry == entry })
  }

  claim every entry in result { is_no_version(entry, table, state) }

  var listed = state.editions.listed_on(axis)
  rows.add_names(edit listed, table, axis)
  entries = state.aliases.all().values().map(declared => declared.entry)
  carried = entries.filter(entry => entry.axis == axis and listed.has(entry.version))
  version_keys = Set.of(listed.map(version => names.key_of(version)))
  if carried.any(entry => version_keys.has(names.key_of(entry.alias))) {
    panic("no name is both a version and an alias")
  }

  carried
}

pub type Draft {
  pub readonly rows: List<Row>,
  pub readonly aliases: List<Alias>,
  pub readonly changes: Changes,
  follows: Int,  // the number of the latest edition
}

pub fn Draft.new(state: State) -> Draft {
  claim fails == has_too_many(state)
  claim if succeeds { result.follows == state.editions.latest_number() }
  claim if succeeds {
    lists_approved(result.rows, state) and result.changes.are_right_for(state)
  }

  claim if succeeds { are_aliases_for(result.aliases, result.rows, state) }
  claim if succeeds {
    result.changes.is_empty() == rows.say_the_same(result.rows, state.editions.current_rows())
  }

  cache = KeyCache(state.versions.all().values())
  evidence = evidence_in(state, cache)

  prove every pass: Combination, c: Combination {
    support.lends(evidence.links, pass, c) == may_lend(state, pass, c)
  }

  prove every c: Combination { support.is_supported(evidence, c) == has_evidence(state, c) }
  supported = support.supported(evidence, max_supported)
  approved = not_excluded(supported, state, cache)
  table = rows.condense(approved)
  Draft {
    rows: table,
    aliases: aliases_for(table, state),
    changes: changes_in(state, evidence, supported, approved),
    follows: state.editions.latest_number(),
  }
}

// It changes just when what a manager reads does, or the edition that it would replace. So a result
// that alters nothing doesn't make them read the draft again.
pub fn id_of(follows: Int, table: List<Row>, aliases: List<Alias>, changes: Changes) -> Text {
  Changes { tested, borrowed, failed, excluded, without_evidence } = changes
  labels = [tested, borrowed, failed, excluded, without_evidence].map(found => {
    found.map(c => (c.host, c.guest, c.product)).sorted()
  })

  contents = "{follows} {json.encode(table)}{json.encode(aliases)}{json.encode(labels)}"
  codec.hex(sha256.sha256(contents))
}

pub fn Draft.id(self) -> Text { id_of(@follows, @rows, @aliases, @changes) }

// The id is that of these rows and aliases, with the labels that they have in this state.
pub spec fn is_id_of(id: Text, table: List<Row>, aliases: List<Alias>, state: State) -> Bool {
  any changes: Changes {
    changes.are_right_for(state)
      and id_of(state.editions.latest_number(), table, aliases, changes) == id
  }
}

// What publishing a draft would add to the table and withdraw from it, by label. They're grouped
// into rows only to be shown, since that can take seconds.
pub data Changes {
  tested: Set<Combination>,
  borrowed: Set<Combination>,
  failed: Set<Combination>,
  excluded: Set<Combination>,
  without_evidence: Set<Combination>,
}

pub fn Changes.is_empty(self) -> Bool {
  @tested.size + @borrowed.size + @failed.size + @excluded.size + @without_evidence.size == 0
}

// A combination is `tested` only if it has a pass of its own. A failure is shown as one even if
// it's excluded too. What's shown as excluded would come back if the exclusions were lifted.
pub spec fn Changes.are_right_for(self, state: State) -> Bool {
  every c: Combination {
    is_published = in_rows(state.editions.current_rows(), c)
    is_added = is_approved(state, c) and not is_published
    has_failed = has_failure(state, c)
    @tested.has(c) == (is_added and has_result(state, c, :pass))
      and @borrowed.has(c) == (is_added and not has_result(state, c, :pass))
      and @failed.has(c) == (is_published and has_failed)
      and @excluded.has(c) == (is_published and has_evidence(state, c) and is_excluded(state, c))
      and @without_evidence.has(c)
        == (is_published and not has_failed and not has_evidence(state, c))
  }
}

fn changes_in(
  state: State,
  evidence: Evidence,
  supported: Set<Combination>,
  approved: Set<Combination>,
) -> Changes {
  proved require every c: Combination {
    evidence.passed.has(c) == has_result(state, c, :pass)
      and evidence.counts_against(c) == has_failure(state, c)
      and supported.has(c) == has_evidence(state, c)
      and approved.has(c) == is_approved(state, c)
  }

  claim result.are_right_for(state)

  // Between them, the labels show every difference from the table.
  spec published = state.editions.current_rows()
  claim every c: Combination {
    (result.tested.has(c) or result.borrowed.has(c))
      == (approved.has(c) and not in_rows(published, c))
  }

  claim every c: Combination {
    (result.failed.has(c) or result.excluded.has(c) or result.without_evidence.has(c))
      == (in_rows(published, c) and not approved.has(c))
  }

  claim result.is_empty() == every c: Combination { approved.has(c) == in_rows(published, c) }

  before = rows.expand(state.editions.current_rows())
  (added, withdrawn) = (approved.difference(before), before.difference(approved))
  failed = evidence.failed_among(withdrawn)
  Changes {
    tested: added.intersection(evidence.passed),
    borrowed: added.difference(evidence.passed),
    failed,
    excluded: withdrawn.intersection(supported),
    without_evidence: withdrawn.difference(failed).difference(supported),
  }
}
