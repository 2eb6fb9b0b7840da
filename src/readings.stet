// What a name that a customer typed is taken to mean. It's worked out from the editions alone, and
// not from the catalog, which has versions that haven't been announced.
import ./combination { Axis, Combination }
import ./editions { Editions }
import ./glossary
import ./names { Name }

pub data Reading {
  axis: Axis,
  typed: Name,
  is_alias: Bool,
  // How the editions spell its version. A catalog from an earlier release may have given them two.
  spellings: List<Name>,
}

pub spec fn is_known(editions: Editions, axis: Axis, typed: Name) -> Bool {
  glossary.meaning_of(editions.current_aliases(), axis, typed) is not none or any version: Name {
    editions.has_listed(axis, version) and names.are_same(version, typed)
  }
}

pub fn Reading.new(editions: Editions, axis: Axis, typed: Name) -> Reading {
  claim result.axis == axis and result.is_unknown() == not is_known(editions, axis, typed)
  claim every c: Combination {
    if editions.mentions(c) {
      result.spellings.has(c.part(axis))
        == names.are_same(c.part(axis), editions.meaning_in(editions.latest_number(), axis, typed))
    }
  }

  aliased = glossary.version_for(editions.current_aliases(), axis, typed)
  meant = aliased else typed
  spellings = editions.listed_on(axis).keys().filter(name => names.are_same(name, meant))
  Reading { axis, typed, is_alias: aliased is not none, spellings }
}

pub fn Reading.is_unknown(self) -> Bool { not @is_alias and @spellings.is_empty() }

pub fn Reading.version(self) -> Name { @spellings.first() else @typed }

pub fn unknown_axes(parts: [Reading]) -> List<Axis> {
  parts.filter(reading => reading.is_unknown()).map(reading => reading.axis)
}
