// When names have to match exactly, when any spelling will do, and why.
//
// Names are spellings of one version if `names.key_of` gives them the same key. The catalog takes
// only a version's first spelling, but one from an earlier release may have two, such as "ESXi 8"
// and "ESXi8". Each may then have its own results, and its own place in an edition.
//
// Any spelling matches where a miss would claim too much, or would mislead someone:
// - A failure or an exclusion counts against them all. See `SetupSet` and `not_selected` below.
// - What a customer types is looked for under every spelling that's published (readings.stet).
// - What staff type is replaced by the catalog's spelling before it's used (`State.spelling_of`).
// - An alias is found, and compared with versions and other aliases, by its key (glossary.stet).
//
// Everywhere else names are the catalog's, and match exactly, with `==`:
// - A pass or a stand-in counts only for its own spelling, so that no edition gains a name for
//   which nobody recorded evidence. Rows keep two spellings apart too.
// - A notice's selection and a filter on /results pick out rows and results as they're written
//   (`Selection.matches`). A withdrawal that a notice misses is refused, so none is lost that way.
import unicode
import ./combination { Combination, Selection }
import ./names { Name }

pub spec fn are_same(a: Combination, b: Combination) -> Bool {
  names.are_same(a.host, b.host)
    and names.are_same(a.guest, b.guest)
    and names.are_same(a.product, b.product)
}

// Unlike `Selection.matches`, it takes any spelling of each part.
pub spec fn selects(selection: Selection, c: Combination) -> Bool {
  (selection.host is not some(host) or names.are_same(host, c.host))
    and (selection.guest is not some(guest) or names.are_same(guest, c.guest))
    and (selection.product is not some(product) or names.are_same(product, c.product))
}

// The catalog stores each name under this. It ignores case but not inner spacing, which is how
// earlier releases came to store two spellings. Their rows are still under these keys, so the
// catalog keeps them, and has an index by `names.key_of` to find every spelling.
pub fn storage_key(name: Str) -> Text { unicode.name_key(name) }

// Remembers names' keys, since a draft would otherwise work out the same ones a million times.
pub type KeyCache { by_name: Map<Name, Text> }
  claim every name, key in @by_name { names.key_of(name) returns _ and names.key_of(name) == key }

// The expected names only make it faster. It gives the same answers for any others.
pub fn KeyCache.new(expected: [Name]) -> KeyCache {
  var by_name = Map<Name, Text>()
  for name in expected { by_name[name] = names.key_of(name) }
  KeyCache { by_name }
}

fn KeyCache.key_of(self, name: Name) -> Text { @by_name.get(name) else names.key_of(name) }

// The keys of a combination's host, guest and product.
type Keys = (Text, Text, Text)

spec fn has_keys(c: Combination, keys: Keys) -> Bool {
  names.key_of(c.host) == keys.0
    and names.key_of(c.guest) == keys.1
    and names.key_of(c.product) == keys.2
}

fn KeyCache.keys_for(self, c: Combination) -> Keys {
  claim has_keys(c, result)

  (@key_of(c.host), @key_of(c.guest), @key_of(c.product))
}

// Some combinations, with every other spelling of them.
pub type SetupSet { members: Set<Keys>, cache: KeyCache }

pub spec fn SetupSet.includes(self, c: Combination) -> Bool {
  any keys in @members { has_keys(c, keys) }
}

pub fn SetupSet.new(combinations: Set<Combination>, cache: KeyCache) -> SetupSet {
  claim every c: Combination {
    result.includes(c) == any member in combinations { are_same(member, c) }
  }

  var members = Set<Keys>()
  for c in combinations {
    invariant every keys: Keys {
      members.has(keys) == any done in combinations { not _rest.has(done) and has_keys(done, keys) }
    }

    members.add(cache.keys_for(c))
  }

  SetupSet { members, cache }
}

pub fn SetupSet.has(self, c: Combination) -> Bool {
  claim result == @includes(c)

  @members.has(@cache.keys_for(c))
}

// Leaves out the combinations that a selection has, under any spelling.
pub fn not_selected(
  combinations: Set<Combination>,
  selections: [Selection],
  cache: KeyCache,
) -> Set<Combination> {
  claim every c: Combination {
    result.has(c)
      == (combinations.has(c) and not any selection in selections { selects(selection, c) })
  }

  patterns = selections.map(
    selection => (
      selection.host.map(name => names.key_of(name)),
      selection.guest.map(name => names.key_of(name)),
      selection.product.map(name => names.key_of(name)),
    )
  )

  var kept = Set<Combination>()
  for c in combinations {
    invariant every done: Combination {
      kept.has(done)
        == (combinations.has(done)
          and not _rest.has(done)
          and not any selection in selections { selects(selection, done) })
    }

    keys = cache.keys_for(c)
    is_selected = patterns.any(((host, guest, product)) => {
      (host is none or host == keys.0)
        and (guest is none or guest == keys.1)
        and (product is none or product == keys.2)
    })

    if not is_selected { kept.add(c) }
  }

  kept
}
