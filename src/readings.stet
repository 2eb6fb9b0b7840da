// What a name that a customer typed is taken to mean. It's worked out from the editions alone, and
// not from the catalog, which has versions that haven't been announced.
//
// There are two steps. The first replaces an alias with its version, and is quick. The second finds
// how the editions spell that version, and has to read every edition's notices.
import ./combination { Axis, Combination }
import ./editions { Editions }
import ./glossary { Alias }
import ./names { Name }
import ./rows { Row }

pub data Meaning { axis: Axis, name: Name, is_alias: Bool }

pub fn Meaning.new(aliases: [Alias], axis: Axis, typed: Name) -> Meaning {
  claim result.axis == axis
  claim result.name == (glossary.meaning_of(aliases, axis, typed) else typed)
  claim result.is_alias == (glossary.meaning_of(aliases, axis, typed) is not none)

  version = glossary.version_for(aliases, axis, typed)
  Meaning { axis, name: version else typed, is_alias: version is not none }
}

// A catalog from an earlier release may have given the editions two spellings.
pub data Reading { meaning: Meaning, spellings: List<Name> }

spec fn is_listed(editions: Editions, axis: Axis, name: Name) -> Bool {
  any version: Name {
    editions.has_listed(axis, version) and names.are_same(version, name)
  }
}

pub spec fn is_known(editions: Editions, axis: Axis, typed: Name) -> Bool {
  glossary.meaning_of(editions.current_aliases(), axis, typed) is not none
    or is_listed(editions, axis, typed)
}

pub fn Meaning.look_up(self, editions: Editions) -> Reading {
  claim result.meaning == self
  claim result.spellings.is_empty() == not is_listed(editions, @axis, @name)
  claim every c: Combination {
    if editions.mentions(c) {
      result.spellings.has(c.part(@axis)) == names.are_same(c.part(@axis), @name)
    }
  }

  spellings = editions.listed_on(@axis).keys().filter(listed => names.are_same(listed, @name))
  Reading { meaning: self, spellings }
}

// The name that a reply shows.
pub fn Reading.version(self) -> Name { @spellings.first() else @meaning.name }

pub fn unknown_axes(parts: [Reading]) -> List<Axis> {
  unknown = parts.filter(reading => not reading.meaning.is_alias and reading.spellings.is_empty())
  unknown.map(reading => reading.meaning.axis)
}

pub data SetupReading { host: Reading, guest: Reading, product: Reading }

// The setup that a reply shows.
pub fn SetupReading.versions(self) -> Combination {
  Combination { host: @host.version(), guest: @guest.version(), product: @product.version() }
}

// Every way in which the editions could have written the setup.
pub fn SetupReading.spellings(self) -> Row {
  Row { hosts: @host.spellings, guests: @guest.spellings, products: @product.spellings }
}

pub fn SetupReading.unknown_axes(self) -> List<Axis> { unknown_axes([@host, @guest, @product]) }
