// Reads the stored results, stand-ins and exclusions that a draft is made from.
import ./combination { Axis, Combination }
import ./criteria { declares, has_failure, has_result, is_declared, is_excluded }
import ./names { Name }
import ./spellings { KeyCache, SetupSet }
import ./state { Outcome, StandIn, State }
import ./support { Evidence, Links }

pub fn evidence_in(state: State, cache: KeyCache) -> Evidence {
  claim every c: Combination {
    result.passed.has(c) == has_result(state, c, :pass)
      and result.counts_against(c) == has_failure(state, c)
  }

  claim every axis: Axis, tested: Name, covers: Name {
    support.stands_in(result.links, axis, tested, covers)
      == is_declared(state, axis, tested, covers)
  }

  failed = SetupSet(with_outcome(state, :failure), cache)
  Evidence { passed: with_outcome(state, :pass), failed, links: links_in(state) }
}

fn with_outcome(state: State, outcome: Outcome) -> Set<Combination> {
  claim every c: Combination { result.has(c) == has_result(state, c, outcome) }

  var found = Set<Combination>()
  for row in state.results.all() {
    invariant every id, earlier in state.results.contents() {
      if not _rest.rows_left().has(id)
          and earlier.outcome == outcome
          and earlier.retraction is none {
        found.has(earlier.tested)
      }
    }

    stored = row.value()
    if stored.outcome == outcome and stored.retraction is none { found.add(stored.tested) }
  }

  found
}

fn links_in(state: State) -> Links {
  claim every axis: Axis, tested: Name, covers: Name {
    support.stands_in(result, axis, tested, covers) == is_declared(state, axis, tested, covers)
  }

  var links = Links()
  for row in state.stand_ins.all() {
    invariant every axis: Axis, tested: Name, covers: Name {
      support.stands_in(links, axis, tested, covers)
        == any id, earlier in state.stand_ins.contents() {
          not _rest.rows_left().has(id) and declares(earlier, axis, tested, covers)
        }
    }

    add_links(edit links, row.value())
  }

  links
}

fn add_links(edit links: Links, stand_in: StandIn) {
  claim every axis: Axis, tested: Name, covers: Name {
    support.stands_in(links, axis, tested, covers)
      == (support.stands_in(old links, axis, tested, covers)
        or declares(stand_in, axis, tested, covers))
  }

  directions = stand_in.directions()
  for done, (lender, borrower) in directions {
    invariant every axis: Axis, tested: Name, covers: Name {
      support.stands_in(links, axis, tested, covers)
        == (support.stands_in(old links, axis, tested, covers)
          or (axis == stand_in.axis and directions[..done].has((tested, covers))))
    }

    links.get_or_insert((stand_in.axis, lender), []).push(borrower)
  }
}

pub fn not_excluded(
  supported: Set<Combination>,
  state: State,
  cache: KeyCache,
) -> Set<Combination> {
  claim every c: Combination {
    result.has(c) == (supported.has(c) and not is_excluded(state, c))
  }

  selections = state.exclusions.all().values().map(exclusion => exclusion.selection)
  spellings.not_selected(supported, selections, cache)
}
