// Why support never ends silently: a setup that no notice names keeps its meaning and its place.
part of checks

proof fn meaning_is_kept(editions: Editions, typed: Combination, meant: Combination, first: Int) {
  require editions.is_unbroken(), editions.announces_drops(), editions.hides_no_version()
  require meant == meant_in(editions, editions.latest_number(), typed)
  require has_setup(editions.rows_in(first), meant_in(editions, first, typed))
  require every number in first + 1..=editions.latest_number() {
    not has_drop(editions, number, typed, meant)
  }

  claim has_setup(editions.rows_in(first), meant)

  aliases_are_kept(editions, typed, meant, first, editions.latest_number())
  stays_mentioned(editions, first)

  // A name that wasn't an alias was a published version, so it isn't an alias now.
  prove every axis: Axis {
    if glossary.meaning_of(editions.aliases_in(first), axis, typed.part(axis)) is none {
      any c: Combination {
        editions.mentions(c) and names.key_of(c.part(axis)) == names.key_of(typed.part(axis))
      }
    }
  }

  prove every axis: Axis {
    if glossary.meaning_of(editions.aliases_in(first), axis, typed.part(axis)) is none {
      glossary.meaning_of(editions.current_aliases(), axis, typed.part(axis)) is none
    }
  }
}

// An alias has kept its version so far, or else it was dropped and is back.
proof fn aliases_are_kept(
  editions: Editions,
  typed: Combination,
  meant: Combination,
  first: Int,
  last: Int,
) {
  require editions.is_unbroken(), editions.announces_drops()
  require 1 <= first <= last <= editions.latest_number()
  require every number in first + 1..=last { not has_drop(editions, number, typed, meant) }
  claim every axis: Axis {
    if glossary.meaning_of(editions.aliases_in(first), axis, typed.part(axis)) is some(version) {
      glossary.meaning_of(editions.aliases_in(last), axis, typed.part(axis)) == version
        or names.are_same(version, meant.part(axis))
    }
  }

  decreases last - first

  if first < last { aliases_are_kept(editions, typed, meant, first, last - 1) }
}

proof fn stays_mentioned(editions: Editions, number: Int) {
  require editions.is_unbroken(), 1 <= number <= editions.latest_number()
  claim every c: Combination {
    if in_rows(editions.rows_in(number), c) { editions.mentions(c) }
  }

  decreases editions.latest_number() - number

  if number < editions.latest_number() { stays_mentioned(editions, number + 1) }
}

proof fn kept_without_notice(
  editions: Editions,
  typed: Combination,
  meant: Combination,
  first: Int,
  last: Int,
) {
  require editions.is_unbroken(), has_setup(editions.rows_in(first), meant)
  require first <= last <= editions.latest_number()
  require every number in first + 1..=last { not has_notice(editions, number, typed, meant) }
  claim has_setup(editions.rows_in(last), meant)
  decreases last - first

  if first < last {
    kept_without_notice(editions, typed, meant, first, last - 1)
    kept_or_named(editions, meant, last)
  }
}

proof fn kept_or_named(editions: Editions, meant: Combination, number: Int) {
  require editions.is_unbroken(), 1 <= number <= editions.latest_number()
  claim if has_setup(editions.rows_in(number - 1), meant) {
    has_setup(editions.rows_in(number), meant)
      or (editions.by_number.row(number) is some(edition) and withdraws(edition, meant))
  }
}
