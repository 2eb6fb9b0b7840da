// What a customer is told about their setup.
part proofs/checks

import json { Json }
import ./combination { Axis, Combination }
import ./editions { Edition, Editions }
import ./glossary
import ./names
import ./nearest
import ./readings { Meaning, SetupReading }
import ./remarks { Reason }
import ./rows { Row, in_rows }
import ./spellings

pub data Withdrawn is Json { edition: Int, reason: Reason }
pub data Alternative is Json { setup: Combination, changes: List<Axis> }

pub data Verdict {
  edition: Int,
  supported: Bool,
  withdrawn: Withdrawn?,
  alternatives: List<Alternative>,
  unknown: List<Axis>,
  setup: Combination,
}

pub Verdict is Json { writes_null = true }

// Below, `typed` is a setup as the customer gave it, and `meant` is the same with each alias
// replaced by its version. This says that the rows have it, under any spelling.
pub spec fn has_setup(table: [Row], meant: Combination) -> Bool {
  any c: Combination { in_rows(table, c) and spellings.are_same(c, meant) }
}

// The setup that's meant, going by the aliases of that edition.
spec fn meant_in(editions: Editions, number: Int, typed: Combination) -> Combination {
  Combination {
    host: editions.meaning_in(number, :host, typed.host),
    guest: editions.meaning_in(number, :guest, typed.guest),
    product: editions.meaning_in(number, :product, typed.product),
  }
}

spec fn meant_today(editions: Editions, typed: Combination) -> Combination {
  meant_in(editions, editions.latest_number(), typed)
}

spec fn withdraws(edition: Edition, meant: Combination) -> Bool {
  any notice in edition.notices { has_setup(notice.rows, meant) }
}

// A drop doesn't count while the alias is back, for the version that it meant then.
spec fn has_drop(editions: Editions, number: Int, typed: Combination, meant: Combination) -> Bool {
  editions.by_number.row(number) is some(edition)
    and edition.alias_notice is some(drop)
    and glossary.has_lost_meaning(drop.dropped, typed, meant)
}

// That edition withdrew the setup that's meant, or dropped an alias that it was typed with.
spec fn has_notice(
  editions: Editions,
  number: Int,
  typed: Combination,
  meant: Combination,
) -> Bool {
  (editions.by_number.row(number) is some(edition) and withdraws(edition, meant))
    or has_drop(editions, number, typed, meant)
}

// It's the latest notice, and is none only if there's none. An edition's withdrawal comes before
// its dropped alias.
spec fn is_last_notice(
  withdrawn: Withdrawn?,
  editions: Editions,
  typed: Combination,
  meant: Combination,
) -> Bool {
  (every later in (withdrawn?.edition else 0) + 1..=editions.latest_number() {
    not has_notice(editions, later, typed, meant)
  })
    and if withdrawn is some(given) {
      editions.by_number.row(given.edition) is some(edition)
        and if withdraws(edition, meant) {
          any notice in edition.notices {
            notice.reason == given.reason and has_setup(notice.rows, meant)
          }
        } else {
          edition.alias_notice is some(drop)
            and drop.reason == given.reason
            and glossary.has_lost_meaning(drop.dropped, typed, meant)
        }
    }
}

pub fn verdict_on(editions: Editions, typed: Combination) -> Verdict? {
  claim (result is none) == (editions.latest() is none)
  claim if result is some(verdict) {
    verdict.edition == editions.latest_number()
      and verdict.supported == has_setup(editions.current_rows(), meant_today(editions, typed))
  }

  claim if result is some(verdict) {
    if verdict.supported {
      verdict.withdrawn is none and verdict.alternatives.is_empty() and verdict.unknown.is_empty()
    } else {
      is_last_notice(verdict.withdrawn, editions, typed, meant_today(editions, typed))
        and nearest.are_five_from(
          verdict.alternatives.map(other => other.setup),
          editions.current_rows(),
        )
    }
  }

  claim if result is some(verdict) {
    every other in verdict.alternatives {
      in_rows(editions.current_rows(), other.setup) and every axis: Axis {
        other.changes.has(axis)
          == not names.are_same(other.setup.part(axis), meant_today(editions, typed).part(axis))
      }
    }
  }

  claim if result is some(verdict) and not verdict.supported {
    every axis: Axis {
      verdict.unknown.has(axis) == not readings.is_known(editions, axis, typed.part(axis))
    }
  }

  latest = try editions.latest()
  edition = editions.latest_number()
  host = Meaning(latest.aliases, :host, typed.host)
  guest = Meaning(latest.aliases, :guest, typed.guest)
  product = Meaning(latest.aliases, :product, typed.product)
  meant = Combination { host: host.name, guest: guest.name, product: product.name }

  // If the table has the setup in just this spelling, that's the one to show, even if it has
  // another too. It also spares most checks from reading every edition to look for others.
  if rows.lists(latest.rows, meant) { return approving(edition, meant) }

  reading = SetupReading {
    host: host.look_up(editions),
    guest: guest.look_up(editions),
    product: product.look_up(editions),
  }

  if lists_any(latest.rows, reading.spellings()) { return approving(edition, reading.versions()) }

  alternatives = nearest.alternatives(latest.rows, reading.versions()).map(other => Alternative {
    setup: other,
    changes: Axis.all.filter(axis => not names.are_same(other.part(axis), meant.part(axis))),
  })

  Verdict {
    edition,
    supported: false,
    withdrawn: last_withdrawal(editions, reading.spellings(), typed, meant),
    alternatives,
    unknown: reading.unknown_axes(),
    setup: reading.versions(),
  }
}

fn approving(edition: Int, setup: Combination) -> Verdict {
  Verdict { edition, supported: true, withdrawn: none, alternatives: [], unknown: [], setup }
}

spec fn are_spellings_of(variants: Row, editions: Editions, meant: Combination) -> Bool {
  every c: Combination {
    if editions.mentions(c) { rows.in_row(variants, c) == spellings.are_same(c, meant) }
  }
}

fn lists_any(table: [Row], variants: Row) -> Bool {
  claim result == any c: Combination { rows.in_row(variants, c) and in_rows(table, c) }

  variants.combinations().any(c => rows.lists(table, c))
}

fn last_withdrawal(
  editions: Editions,
  variants: Row,
  typed: Combination,
  meant: Combination,
) -> Withdrawn? {
  proved require are_spellings_of(variants, editions, meant)
  claim is_last_notice(result, editions, typed, meant)

  for number in reverse 1..editions.latest_number() + 1 {
    invariant every later in number..=editions.latest_number() {
      not has_notice(editions, later, typed, meant)
    }

    edition = editions.by_number.get(number) else panic("no edition's number is skipped")
    prove every notice in edition.notices {
      has_setup(notice.rows, meant)
        == any c: Combination { rows.in_row(variants, c) and in_rows(notice.rows, c) }
    }

    if edition.notices.first_where(notice => lists_any(notice.rows, variants)) is some(notice) {
      return Withdrawn { edition: number, reason: notice.reason }
    }

    if edition.alias_notice is some(drop) and drop.affects(typed, meant) {
      return Withdrawn { edition: number, reason: drop.reason }
    }
  }

  none
}

// The harm, from the customer's side: if a check of what they typed said "supported" in any
// edition, it still does, or else gives a notice from a later edition.
pub proof fn support_never_ends_silently(editions: Editions, typed: Combination, number: Int) {
  require editions.is_unbroken(), editions.announces_drops(), editions.hides_no_version()
  require has_setup(editions.rows_in(number), meant_in(editions, number, typed))
  claim if verdict_on(editions, typed) returns some(verdict) {
    verdict.supported or (verdict.withdrawn is some(given) and given.edition > number)
  }

  last = editions.latest_number()
  meant = meant_today(editions, typed)
  if every later in number + 1..=last { not has_notice(editions, later, typed, meant) } {
    meaning_is_kept(editions, typed, meant, number)
    kept_without_notice(editions, typed, meant, number, last)
  }
}
