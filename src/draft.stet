// The draft is the table that the stored evidence would give now. It's worked out when it's asked
// for, and never saved, so it can't be out of date.
import codec
import json
import sha256
import ./combination { Axis, Combination }
import ./criteria {
  has_evidence, has_failure, has_result, has_too_many, is_approved, is_declared, is_excluded,
  lists_approved, may_lend,
}
import ./editions { Editions }
import ./gathering
import ./glossary { Alias }
import ./names { Name }
import ./rows { Row, in_rows }
import ./spellings { KeyCache, SetupSet }
import ./state { Outcome, Results, StandIn, State }
import ./support { Evidence, Links }

const max_supported = 200_000

pub proof fn same_revision_same_draft(earlier: State, later: State) {
  require later.comes_after(earlier) and later.revision == earlier.revision
  claim every c: Combination { is_approved(later, c) == is_approved(earlier, c) }
  claim every changes: Changes {
    if changes.are_right_for(earlier) { changes.are_right_for(later) }
  }

  prove every c: Combination, outcome: Outcome {
    has_result(later, c, outcome) == has_result(earlier, c, outcome)
  }

  prove every axis: Axis, tested: Name, covers: Name {
    is_declared(later, axis, tested, covers) == is_declared(earlier, axis, tested, covers)
  }

  prove every id, exclusion in later.exclusions.contents() {
    earlier.exclusions.contents().get(id) == exclusion
  }

  prove every id, exclusion in earlier.exclusions.contents() {
    later.exclusions.contents().get(id) == exclusion
  }

  prove every c: Combination { is_excluded(later, c) == is_excluded(earlier, c) }

  prove every c: Combination { has_failure(later, c) == has_failure(earlier, c) }
  prove every c: Combination { has_evidence(later, c) == has_evidence(earlier, c) }
  prove later.editions.current_rows() == earlier.editions.current_rows()
}

pub proof fn same_revision_same_aliases(earlier: State, later: State) {
  require later.comes_after(earlier) and later.revision == earlier.revision
  claim every aliases: List<Alias>, table: List<Row> {
    if are_aliases_for(aliases, table, earlier) { are_aliases_for(aliases, table, later) }
  }

  prove every axis: Axis, version: Name {
    later.editions.has_listed(axis, version) == earlier.editions.has_listed(axis, version)
  }

  prove every entry: Alias, table: List<Row> {
    should_carry(entry, table, later) == should_carry(entry, table, earlier)
  }
}

// These rows list the version, or an edition already has.
spec fn is_listed(axis: Axis, version: Name, table: [Row], state: State) -> Bool {
  rows.has_name(table, axis, version) or state.editions.has_listed(axis, version)
}

spec fn should_carry(entry: Alias, table: [Row], state: State) -> Bool {
  is_listed(entry.axis, entry.version, table, state)
    and any _, declared in state.aliases.contents() { declared.entry.is_spelling_of(entry) }
}

// They're just the aliases that an edition with these rows should carry, and none hides a version.
pub spec fn are_aliases_for(aliases: [Alias], table: [Row], state: State) -> Bool {
  (every entry: Alias {
    glossary.has_spelling_of(aliases, entry) == should_carry(entry, table, state)
  }) and every entry in aliases { is_no_version(entry, table, state) }
}

spec fn is_no_version(entry: Alias, table: [Row], state: State) -> Bool {
  every version: Name {
    if is_listed(entry.axis, version, table, state) {
      names.key_of(version) != names.key_of(entry.alias)
    }
  }
}

pub proof fn aliases_hide_no_version(before: State, after: Editions) {
  require every c: Combination {
    if after.mentions(c) {
      in_rows(after.current_rows(), c) or before.editions.mentions(c)
    }
  }

  claim if are_aliases_for(after.current_aliases(), after.current_rows(), before) {
    after.hides_no_version()
  }

  prove every c: Combination, axis: Axis {
    if after.mentions(c) { is_listed(axis, c.part(axis), after.current_rows(), before) }
  }
}

fn aliases_for(table: [Row], state: State) -> List<Alias> {
  claim are_aliases_for(result, table, state)

  carried = aliases_on(:host, table, state)
    + aliases_on(:guest, table, state)
    + aliases_on(:product, table, state)
  glossary.arrange(carried, state.editions.current_aliases())
}

fn aliases_on(axis: Axis, table: [Row], state: State) -> List<Alias> {
  claim every entry: Alias {
    result.has(entry)
      == (entry.axis == axis
        and is_listed(axis, entry.version, table, state)
        and any _, declared in state.aliases.contents() { declared.entry == entry })
  }

  claim every entry in result { is_no_version(entry, table, state) }

  var listed = state.editions.listed_on(axis)
  rows.add_names(edit listed, table, axis)
  entries = state.aliases.all().values().map(declared => declared.entry)
  carried = entries.filter(entry => entry.axis == axis and listed.has(entry.version))
  version_keys = Set.of(listed.map(version => names.key_of(version)))
  if carried.any(entry => version_keys.has(names.key_of(entry.alias))) {
    panic("no name is both a version and an alias")
  }

  carried
}

pub type Draft {
  pub readonly rows: List<Row>,
  pub readonly aliases: List<Alias>,
  pub readonly changes: Changes,
  follows: Int,  // the number of the latest edition
}

pub fn Draft.new(state: State) -> Draft {
  claim fails == has_too_many(state)
  claim if succeeds { result.follows == state.editions.latest_number() }
  claim if succeeds {
    lists_approved(result.rows, state) and result.changes.are_right_for(state)
  }

  claim if succeeds { are_aliases_for(result.aliases, result.rows, state) }
  claim if succeeds {
    result.changes.is_empty() == rows.say_the_same(result.rows, state.editions.current_rows())
  }

  cache = KeyCache(state.versions.all().values())
  evidence = gathering.evidence_in(state, cache)

  prove every pass: Combination, c: Combination {
    support.lends(evidence.links, pass, c) == may_lend(state, pass, c)
  }

  prove every c: Combination { support.is_supported(evidence, c) == has_evidence(state, c) }
  supported = support.supported(evidence, max_supported)
  approved = gathering.not_excluded(supported, state, cache)
  table = rows.condense(approved)
  Draft {
    rows: table,
    aliases: aliases_for(table, state),
    changes: changes_in(state, evidence, supported, approved),
    follows: state.editions.latest_number(),
  }
}

// It changes just when what a manager reads does, or the edition that it would replace. So a result
// that alters nothing doesn't make them read the draft again.
pub fn id_of(follows: Int, table: List<Row>, aliases: List<Alias>, changes: Changes) -> Text {
  Changes { tested, borrowed, failed, excluded, without_evidence } = changes
  labels = [tested, borrowed, failed, excluded, without_evidence].map(found => {
    found.map(c => (c.host, c.guest, c.product)).sorted()
  })

  contents = "{follows} {json.encode(table)}{json.encode(aliases)}{json.encode(labels)}"
  codec.hex(sha256.sha256(contents))
}

pub fn Draft.id(self) -> Text { id_of(@follows, @rows, @aliases, @changes) }

// The id is that of these rows and aliases, with the labels that they have in this state.
pub spec fn is_id_of(id: Text, table: List<Row>, aliases: List<Alias>, state: State) -> Bool {
  any changes: Changes {
    changes.are_right_for(state)
      and id_of(state.editions.latest_number(), table, aliases, changes) == id
  }
}

// What publishing a draft would add to the table and withdraw from it, by label. They're grouped
// into rows only to be shown, since that can take seconds.
pub data Changes {
  tested: Set<Combination>,
  borrowed: Set<Combination>,
  failed: Set<Combination>,
  excluded: Set<Combination>,
  without_evidence: Set<Combination>,
}

pub fn Changes.is_empty(self) -> Bool {
  @tested.size + @borrowed.size + @failed.size + @excluded.size + @without_evidence.size == 0
}

// A combination is `tested` only if it has a pass of its own. A failure is shown as one even if
// it's excluded too. What's shown as excluded would come back if the exclusions were lifted.
pub spec fn Changes.are_right_for(self, state: State) -> Bool {
  every c: Combination {
    is_published = in_rows(state.editions.current_rows(), c)
    is_added = is_approved(state, c) and not is_published
    has_failed = has_failure(state, c)
    @tested.has(c) == (is_added and has_result(state, c, :pass))
      and @borrowed.has(c) == (is_added and not has_result(state, c, :pass))
      and @failed.has(c) == (is_published and has_failed)
      and @excluded.has(c) == (is_published and has_evidence(state, c) and is_excluded(state, c))
      and @without_evidence.has(c)
        == (is_published and not has_failed and not has_evidence(state, c))
  }
}

fn changes_in(
  state: State,
  evidence: Evidence,
  supported: Set<Combination>,
  approved: Set<Combination>,
) -> Changes {
  proved require every c: Combination {
    evidence.passed.has(c) == has_result(state, c, :pass)
      and evidence.counts_against(c) == has_failure(state, c)
      and supported.has(c) == has_evidence(state, c)
      and approved.has(c) == is_approved(state, c)
  }

  claim result.are_right_for(state)

  // Between them, the labels show every difference from the table.
  spec published = state.editions.current_rows()
  claim every c: Combination {
    (result.tested.has(c) or result.borrowed.has(c))
      == (approved.has(c) and not in_rows(published, c))
  }

  claim every c: Combination {
    (result.failed.has(c) or result.excluded.has(c) or result.without_evidence.has(c))
      == (in_rows(published, c) and not approved.has(c))
  }

  claim result.is_empty() == every c: Combination { approved.has(c) == in_rows(published, c) }

  before = rows.expand(state.editions.current_rows())
  (added, withdrawn) = (approved.difference(before), before.difference(approved))
  failed = evidence.failed_among(withdrawn)
  Changes {
    tested: added.intersection(evidence.passed),
    borrowed: added.difference(evidence.passed),
    failed,
    excluded: withdrawn.intersection(supported),
    without_evidence: withdrawn.difference(failed).difference(supported),
  }
}
