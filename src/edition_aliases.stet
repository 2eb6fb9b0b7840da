// Which of the declared aliases an edition carries. One whose version has never been published
// stays out, since it would give that version away.
part proofs/edition_aliases

import ./combination { Axis, Combination }
import ./editions { Editions }
import ./glossary { Alias }
import ./names { Name }
import ./rows { Row, in_rows }
import ./state { State }

// These rows list the version, or an edition already has.
spec fn is_listed(axis: Axis, version: Name, table: [Row], state: State) -> Bool {
  rows.has_name(table, axis, version) or state.editions.has_listed(axis, version)
}

spec fn should_carry(entry: Alias, table: [Row], state: State) -> Bool {
  is_listed(entry.axis, entry.version, table, state)
    and any _, declared in state.aliases.contents() { declared.entry.is_spelling_of(entry) }
}

// They're just the aliases that an edition with these rows should carry, and none hides a version.
pub spec fn are_aliases_for(aliases: [Alias], table: [Row], state: State) -> Bool {
  (every entry: Alias {
    glossary.has_spelling_of(aliases, entry) == should_carry(entry, table, state)
  }) and every entry in aliases { is_no_version(entry, table, state) }
}

spec fn is_no_version(entry: Alias, table: [Row], state: State) -> Bool {
  every version: Name {
    if is_listed(entry.axis, version, table, state) {
      names.key_of(version) != names.key_of(entry.alias)
    }
  }
}

pub fn aliases_for(table: [Row], state: State) -> List<Alias> {
  claim are_aliases_for(result, table, state)

  carried = aliases_on(:host, table, state)
    + aliases_on(:guest, table, state)
    + aliases_on(:product, table, state)
  glossary.arrange(carried, state.editions.current_aliases())
}

fn aliases_on(axis: Axis, table: [Row], state: State) -> List<Alias> {
  claim every entry: Alias {
    result.has(entry)
      == (entry.axis == axis
        and is_listed(axis, entry.version, table, state)
        and any _, declared in state.aliases.contents() { declared.entry == entry })
  }

  claim every entry in result { is_no_version(entry, table, state) }

  var listed = state.editions.listed_on(axis)
  rows.add_names(edit listed, table, axis)
  entries = state.aliases.all().values().map(declared => declared.entry)
  carried = entries.filter(entry => entry.axis == axis and listed.has(entry.version))
  version_keys = Set.of(listed.map(version => names.key_of(version)))
  if carried.any(entry => version_keys.has(names.key_of(entry.alias))) {
    panic("no name is both a version and an alias")
  }

  carried
}
