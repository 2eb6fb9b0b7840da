// What it takes for a combination to be approved, in terms of what staff have stored. These are
// only for claims. The code that they check is in gathering.stet and support.stet.
import ./combination { Axis, Combination }
import ./names { Name }
import ./rows { Row, in_rows }
import ./spellings
import ./state { Outcome, Results, StandIn, State }

pub spec fn has_standing(results: Results, c: Combination, outcome: Outcome) -> Bool {
  any _, stored in results.contents() {
    stored.tested == c and stored.outcome == outcome and stored.retraction is none
  }
}

pub spec fn has_result(state: State, c: Combination, outcome: Outcome) -> Bool {
  has_standing(state.results, c, outcome)
}

// A failure counts against every spelling, though a pass counts only for its own.
pub spec fn has_failure(state: State, c: Combination) -> Bool {
  any tested: Combination {
    has_result(state, tested, :failure) and spellings.are_same(tested, c)
  }
}

pub spec fn declares(stand_in: StandIn, axis: Axis, tested: Name, covers: Name) -> Bool {
  stand_in.axis == axis
    and ((stand_in.tested == tested and stand_in.covers == covers)
      or (stand_in.mutual and stand_in.tested == covers and stand_in.covers == tested))
}

pub spec fn is_declared(state: State, axis: Axis, tested: Name, covers: Name) -> Bool {
  any _, stand_in in state.stand_ins.contents() { declares(stand_in, axis, tested, covers) }
}

pub spec fn may_lend(state: State, pass: Combination, c: Combination) -> Bool {
  (c == Combination { ..pass, host: c.host } and is_declared(state, :host, pass.host, c.host))
    or (c == Combination { ..pass, guest: c.guest }
      and is_declared(state, :guest, pass.guest, c.guest))
    or (c == Combination { ..pass, product: c.product }
      and is_declared(state, :product, pass.product, c.product))
}

// Rules 1 and 2 of NOTES.md.
pub spec fn has_evidence(state: State, c: Combination) -> Bool {
  not has_failure(state, c) and any pass: Combination {
    has_result(state, pass, :pass)
      and not has_failure(state, pass)
      and (pass == c or may_lend(state, pass, c))
  }
}

pub spec fn is_excluded(state: State, c: Combination) -> Bool {
  any _, exclusion in state.exclusions.contents() { spellings.selects(exclusion.selection, c) }
}

pub spec fn is_approved(state: State, c: Combination) -> Bool {
  has_evidence(state, c) and not is_excluded(state, c)
}

pub spec fn lists_approved(table: [Row], state: State) -> Bool {
  every c: Combination { in_rows(table, c) == is_approved(state, c) }
}

// The only reason for there to be no draft. The number is from NOTES.md, and not from the code.
pub spec fn has_too_many(state: State) -> Bool {
  any many: Set<Combination> {
    many.size > 200_000 and every c in many { has_evidence(state, c) }
  }
}
