// What publishing needs to know of the aliases that were chosen for a draft.
part of edition_aliases

pub proof fn same_revision_same_aliases(earlier: State, later: State) {
  require later.comes_after(earlier) and later.revision == earlier.revision
  claim every aliases: List<Alias>, table: List<Row> {
    if are_aliases_for(aliases, table, earlier) { are_aliases_for(aliases, table, later) }
  }

  prove every axis: Axis, version: Name {
    later.editions.has_listed(axis, version) == earlier.editions.has_listed(axis, version)
  }

  prove every entry: Alias, table: List<Row> {
    should_carry(entry, table, later) == should_carry(entry, table, earlier)
  }
}

pub proof fn aliases_hide_no_version(before: State, after: Editions) {
  require every c: Combination {
    if after.mentions(c) {
      in_rows(after.current_rows(), c) or before.editions.mentions(c)
    }
  }

  claim if are_aliases_for(after.current_aliases(), after.current_rows(), before) {
    after.hides_no_version()
  }

  prove every c: Combination, axis: Axis {
    if after.mentions(c) { is_listed(axis, c.part(axis), after.current_rows(), before) }
  }
}
