// Other names for versions, such as "vSphere 8" for "ESXi 8", and how they change between editions.
import json { Json }
import ./combination { Axis, Combination }
import ./names { Name }
import ./remarks { Reason }

pub data Alias is Json { axis: Axis, alias: Name, version: Name }

// Every spelling of an alias has the same key.
type Key = (Axis, Text)

fn Alias.key(self) -> Key { (@axis, names.key_of(@alias)) }

spec fn Alias.has_key(self, key: Key) -> Bool {
  @axis == key.0 and names.key_of(@alias) returns _ and names.key_of(@alias) == key.1
}

spec fn entry_for(aliases: [Alias], key: Key) -> Alias? {
  aliases.first_where(entry => entry.has_key(key))
}

pub spec fn meaning_of(aliases: [Alias], axis: Axis, name: Name) -> Name? {
  entry_for(aliases, (axis, names.key_of(name)))?.version
}

// It's none unless the name is one of these aliases.
pub fn version_for(aliases: [Alias], axis: Axis, name: Name) -> Name? {
  claim result == meaning_of(aliases, axis, name)

  key = names.key_of(name)
  aliases.first_where(entry => entry.axis == axis and names.key_of(entry.alias) == key)?.version
}

fn by_key(aliases: [Alias]) -> Map<Key, Alias> {
  claim every key: Key { result.get(key) == entry_for(aliases, key) }

  var found = Map<Key, Alias>()
  for entry in aliases { _ = found.get_or_insert(entry.key(), entry) }
  found
}

// Those that `others` lacks, or has for another version.
pub fn difference(aliases: [Alias], others: [Alias]) -> List<Alias> {
  claim every entry: Alias, key: Key {
    if entry.has_key(key) {
      result.has(entry) == (aliases.has(entry) and entry_for(others, key)?.version != entry.version)
    }
  }

  known = by_key(others)
  aliases.filter(entry => known.get(entry.key())?.version != entry.version)
}

// They differ at most in how the alias is spelled.
pub spec fn Alias.is_spelling_of(self, other: Alias) -> Bool {
  @axis == other.axis
    and @version == other.version
    and names.key_of(@alias) == names.key_of(other.alias)
}

pub spec fn has_spelling_of(aliases: [Alias], entry: Alias) -> Bool {
  any other in aliases { other.is_spelling_of(entry) }
}

// Puts them in an edition's order. One that's already published keeps its spelling, since the draft
// wouldn't show a new one as a change.
pub fn arrange(aliases: [Alias], published: [Alias]) -> List<Alias> {
  claim every entry: Alias {
    has_spelling_of(result, entry) == has_spelling_of(aliases, entry)
  }

  known = by_key(published)
  aliases
    .map(entry => {
      if known.get(entry.key()) is some(same) and same.version == entry.version {
        same
      } else {
        entry
      }
    })
    .sorted_by(entry => (Int(entry.axis), names.order_of(entry.alias)))
}

// The aliases that an edition dropped, with the versions that they used to mean.
pub data AliasNotice { reason: Reason, dropped: List<Alias> }

// The setup was typed with one of these aliases, whose version isn't the one that's now meant.
pub spec fn has_lost_meaning(dropped: [Alias], typed: Combination, meant: Combination) -> Bool {
  any axis: Axis {
    meaning_of(dropped, axis, typed.part(axis)) is some(version)
      and not names.are_same(version, meant.part(axis))
  }
}

pub fn AliasNotice.affects(self, typed: Combination, meant: Combination) -> Bool {
  claim result == has_lost_meaning(@dropped, typed, meant)

  Axis.all.any(axis => {
    version = version_for(@dropped, axis, typed.part(axis)) else return false
    not names.are_same(version, meant.part(axis))
  })
}

// Each alias keeps its meaning, or is in the notice with it.
pub spec fn accounts_for(notice: AliasNotice?, before: [Alias], after: [Alias]) -> Bool {
  opaque
  every key: Key {
    if entry_for(before, key) is some(entry) and entry_for(after, key)?.version != entry.version {
      notice is some(given) and entry_for(given.dropped, key)?.version == entry.version
    }
  }
}

// One edition's aliases and the next's, with those that lose their meaning on the way.
pub type AliasUpdate {
  pub readonly before: List<Alias>,
  pub readonly after: List<Alias>,
  pub readonly dropped: List<Alias>,
}
  claim difference(@before, @after) returns _ and @dropped == difference(@before, @after)

pub fn AliasUpdate.new(before: [Alias], after: [Alias]) -> AliasUpdate {
  AliasUpdate { before, after, dropped: difference(before, after) }
}

pub fn AliasUpdate.added(self) -> List<Alias> { difference(@after, @before) }

// A step from one edition's aliases to the next's. Only these can be published.
pub type AliasSuccession {
  pub readonly before: List<Alias>,
  pub readonly after: List<Alias>,
  pub readonly notice: AliasNotice?,
}
  claim accounts_for(@notice, @before, @after)

pub data ReasonNeeded {}

pub fn AliasSuccession.new(update: AliasUpdate, reason: Reason?) -> AliasSuccession {
  AliasUpdate { before, after, dropped } = update
  if dropped.is_empty() { return AliasSuccession { before, after, notice: none } }
  notice = AliasNotice { reason: reason else fail ReasonNeeded {}, dropped }
  AliasSuccession { before, after, notice }
}
