// How a draft differs from the published table, and the label that says why.
import ./combination { Combination }
import ./criteria { has_evidence, has_failure, has_result, is_approved, is_excluded }
import ./rows { in_rows }
import ./state { State }
import ./support { Evidence }

// What publishing a draft would add to the table and withdraw from it, by label. They're grouped
// into rows only to be shown, since that can take seconds.
pub data Changes {
  tested: Set<Combination>,
  borrowed: Set<Combination>,
  failed: Set<Combination>,
  excluded: Set<Combination>,
  without_evidence: Set<Combination>,
}

pub fn Changes.is_empty(self) -> Bool {
  @tested.size + @borrowed.size + @failed.size + @excluded.size + @without_evidence.size == 0
}

// A combination is `tested` only if it has a pass of its own. A failure is shown as one even if
// it's excluded too. What's shown as excluded would come back if the exclusions were lifted.
pub spec fn Changes.are_right_for(self, state: State) -> Bool {
  every c: Combination {
    is_published = in_rows(state.editions.current_rows(), c)
    is_added = is_approved(state, c) and not is_published
    has_failed = has_failure(state, c)
    @tested.has(c) == (is_added and has_result(state, c, :pass))
      and @borrowed.has(c) == (is_added and not has_result(state, c, :pass))
      and @failed.has(c) == (is_published and has_failed)
      and @excluded.has(c) == (is_published and has_evidence(state, c) and is_excluded(state, c))
      and @without_evidence.has(c)
        == (is_published and not has_failed and not has_evidence(state, c))
  }
}

pub fn Changes.new(
  state: State,
  evidence: Evidence,
  supported: Set<Combination>,
  approved: Set<Combination>,
) -> Changes {
  proved require every c: Combination {
    evidence.passed.has(c) == has_result(state, c, :pass)
      and evidence.counts_against(c) == has_failure(state, c)
      and supported.has(c) == has_evidence(state, c)
      and approved.has(c) == is_approved(state, c)
  }

  claim result.are_right_for(state)

  // Between them, the labels show every difference from the table.
  spec published = state.editions.current_rows()
  claim every c: Combination {
    (result.tested.has(c) or result.borrowed.has(c))
      == (approved.has(c) and not in_rows(published, c))
  }

  claim every c: Combination {
    (result.failed.has(c) or result.excluded.has(c) or result.without_evidence.has(c))
      == (in_rows(published, c) and not approved.has(c))
  }

  claim result.is_empty() == every c: Combination { approved.has(c) == in_rows(published, c) }

  before = rows.expand(state.editions.current_rows())
  (added, withdrawn) = (approved.difference(before), before.difference(approved))
  failed = evidence.failed_among(withdrawn)
  Changes {
    tested: added.intersection(evidence.passed),
    borrowed: added.difference(evidence.passed),
    failed,
    excluded: withdrawn.intersection(supported),
    without_evidence: withdrawn.difference(failed).difference(supported),
  }
}
