// What a customer is told about their setup. It's worked out from the editions alone, and not from
// the catalog, which has versions that haven't been announced.
import json { Json }
import ./combination { Axis, Combination }
import ./editions { Editions }
import ./names
import ./nearest
import ./remarks { Reason }
import ./rows { Row, in_rows }

pub data Withdrawn is Json { edition: Int, reason: Reason }
pub data Alternative is Json { setup: Combination, changes: List<Axis> }

pub data Verdict {
  edition: Int,
  supported: Bool,
  withdrawn: Withdrawn?,
  alternatives: List<Alternative>,
}

pub Verdict is Json { writes_null = true }

// The rows have the customer's setup, however it was typed.
pub spec fn has_setup(table: [Row], typed: Combination) -> Bool {
  any c: Combination { in_rows(table, c) and is_spelling_of(c, typed) }
}

spec fn is_spelling_of(c: Combination, typed: Combination) -> Bool {
  names.are_same(c.host, typed.host)
    and names.are_same(c.guest, typed.guest)
    and names.are_same(c.product, typed.product)
}

spec fn has_notice(editions: Editions, number: Int, typed: Combination) -> Bool {
  editions.by_number.row(number) is some(edition)
    and any notice in edition.notices { has_setup(notice.rows, typed) }
}

// It's the latest notice that names the setup, and is none only if no notice does.
spec fn is_last_notice(withdrawn: Withdrawn?, editions: Editions, typed: Combination) -> Bool {
  (every later in (withdrawn?.edition else 0) + 1..=editions.latest_number() {
    not has_notice(editions, later, typed)
  })
    and if withdrawn is some(given) {
      editions.by_number.row(given.edition) is some(edition) and any notice in edition.notices {
        notice.reason == given.reason and has_setup(notice.rows, typed)
      }
    }
}

pub fn verdict_on(editions: Editions, typed: Combination) -> Verdict? {
  claim (result is none) == (editions.latest() is none)
  claim if result is some(verdict) {
    verdict.edition == editions.latest_number()
      and verdict.supported == has_setup(editions.current_rows(), typed)
  }

  claim if result is some(verdict) {
    if verdict.supported {
      verdict.withdrawn is none and verdict.alternatives.is_empty()
    } else {
      is_last_notice(verdict.withdrawn, editions, typed)
        and nearest.are_five_from(
          verdict.alternatives.map(other => other.setup),
          editions.current_rows(),
        )
    }
  }

  claim if result is some(verdict) {
    every other in verdict.alternatives {
      in_rows(editions.current_rows(), other.setup) and every axis: Axis {
        other.changes.has(axis) == not names.are_same(other.setup.part(axis), typed.part(axis))
      }
    }
  }

  latest = try editions.latest()
  edition = editions.latest_number()
  approving = Verdict { edition, supported: true, withdrawn: none, alternatives: [] }
  if rows.lists(latest.rows, typed) { return approving }  // This saves gathering the names.

  spellings = spellings_of(editions, typed)
  if lists_any(latest.rows, spellings) { return approving }

  setup = Combination {
    host: spellings.hosts.first() else typed.host,
    guest: spellings.guests.first() else typed.guest,
    product: spellings.products.first() else typed.product,
  }

  alternatives = nearest.alternatives(latest.rows, setup).map(other => Alternative {
    setup: other,
    changes: Axis.all.filter(axis => not names.are_same(other.part(axis), typed.part(axis))),
  })

  withdrawn = last_withdrawal(editions, spellings, proof_only(typed))
  Verdict { edition, supported: false, withdrawn, alternatives }
}

spec fn are_spellings_of(spellings: Row, editions: Editions, typed: Combination) -> Bool {
  every c: Combination {
    if editions.mentions(c) { rows.in_row(spellings, c) == is_spelling_of(c, typed) }
  }
}

// How the editions spell each part of the setup. A list is empty if they don't have that version.
fn spellings_of(editions: Editions, typed: Combination) -> Row {
  claim are_spellings_of(result, editions, typed)

  Row {
    hosts: editions.listed_on(:host).keys().filter(name => names.are_same(name, typed.host)),
    guests: editions.listed_on(:guest).keys().filter(name => names.are_same(name, typed.guest)),
    products: editions.listed_on(:product)
      .keys()
      .filter(name => names.are_same(name, typed.product)),
  }
}

fn lists_any(table: [Row], spellings: Row) -> Bool {
  claim result == any c: Combination { rows.in_row(spellings, c) and in_rows(table, c) }

  spellings.combinations().any(c => rows.lists(table, c))
}

fn last_withdrawal(
  editions: Editions,
  spellings: Row,
  typed: ProofOnly<Combination>,
) -> Withdrawn? {
  proved require are_spellings_of(spellings, editions, typed)
  claim is_last_notice(result, editions, typed)

  for number in reverse 1..editions.latest_number() + 1 {
    invariant every later in number..=editions.latest_number() {
      not has_notice(editions, later, typed)
    }

    edition = editions.by_number.get(number) else panic("no edition's number is skipped")
    prove every notice in edition.notices {
      has_setup(notice.rows, typed)
        == any c: Combination { rows.in_row(spellings, c) and in_rows(notice.rows, c) }
    }

    if edition.notices.first_where(notice => lists_any(notice.rows, spellings)) is some(notice) {
      return Withdrawn { edition: number, reason: notice.reason }
    }
  }

  none
}

// The harm, from the customer's side: if any edition ever had their setup, a check either says that
// it's supported, or gives a notice from a later edition.
pub proof fn support_never_ends_silently(editions: Editions, typed: Combination, number: Int) {
  require editions.is_unbroken(), has_setup(editions.rows_in(number), typed)
  claim if verdict_on(editions, typed) returns some(verdict) {
    verdict.supported or (verdict.withdrawn is some(given) and given.edition > number)
  }

  last = editions.latest_number()
  if every later in number + 1..=last { not has_notice(editions, later, typed) } {
    kept_without_notice(editions, typed, number, last)
  }
}

proof fn kept_without_notice(editions: Editions, typed: Combination, first: Int, last: Int) {
  require editions.is_unbroken(), has_setup(editions.rows_in(first), typed)
  require first <= last <= editions.latest_number()
  require every number in first + 1..=last { not has_notice(editions, number, typed) }
  claim has_setup(editions.rows_in(last), typed)
  decreases last - first

  if first < last {
    kept_without_notice(editions, typed, first, last - 1)
    kept_or_named(editions, typed, last)
  }
}

proof fn kept_or_named(editions: Editions, typed: Combination, number: Int) {
  require editions.is_unbroken(), 1 <= number <= editions.latest_number()
  claim if has_setup(editions.rows_in(number - 1), typed) {
    has_setup(editions.rows_in(number), typed) or has_notice(editions, number, typed)
  }
}
