// Withdrawal notices. This is rule 4 of NOTES.md.
import json { Json }
import ./combination { Combination, Selection }
import ./remarks { NewReason, Reason }
import ./rows { Row, in_rows }

// What a product manager writes. The service works out which combinations it affects.
pub data Explanation is Json { selection: Selection = Selection {}, reason: NewReason }

// What customers read.
pub data Notice is Json { reason: Reason, rows: List<Row> }

pub spec fn in_notices(notices: [Notice], c: Combination) -> Bool {
  any notice in notices { in_rows(notice.rows, c) }
}

// The notices name every combination that goes, and no other.
pub spec fn accounts_for(notices: [Notice], before: [Row], after: [Row]) -> Bool {
  every c: Combination {
    in_notices(notices, c) == (in_rows(before, c) and not in_rows(after, c))
  }
}

// A step from one table to the next. Only these can be published.
pub type Succession {
  pub readonly before: List<Row>,
  pub readonly after: List<Row>,
  pub readonly notices: List<Notice>,
}
  claim accounts_for(@notices, @before, @after)

pub type Mismatch = unexplained(List<Row>) | unused(position: Int)

// The combination goes, and none of the first `count` explanations matches it.
pub spec fn is_left_after(
  count: Int,
  explanations: [Explanation],
  before: [Row],
  after: [Row],
  c: Combination,
) -> Bool {
  in_rows(before, c)
    and not in_rows(after, c)
    and every i, earlier in explanations { i >= count or not earlier.selection.matches(c) }
}

// Each explanation has a notice, with its reason and the withdrawals that it's the first to match.
pub spec fn are_written_from(
  notices: [Notice],
  explanations: [Explanation],
  before: [Row],
  after: [Row],
) -> Bool {
  notices.size == explanations.size and every i, notice in notices {
    notice.reason == explanations[i].reason and every c: Combination {
      in_rows(notice.rows, c)
        == (explanations[i].selection.matches(c)
          and is_left_after(i, explanations, before, after, c))
    }
  }
}

pub spec fn is_used(
  position: Int,
  explanations: [Explanation],
  before: [Row],
  after: [Row],
) -> Bool {
  0 <= position < explanations.size and any c: Combination {
    explanations[position].selection.matches(c)
      and is_left_after(position, explanations, before, after, c)
  }
}

// Every withdrawal has an explanation, and every explanation has a withdrawal.
pub spec fn fit(explanations: [Explanation], before: [Row], after: [Row]) -> Bool {
  (every i in 0..explanations.size { is_used(i, explanations, before, after) })
    and every c: Combination {
      not is_left_after(explanations.size, explanations, before, after, c)
    }
}

// What a refusal tells the manager is true.
pub spec fn Mismatch.is_true_of(
  self,
  explanations: [Explanation],
  before: [Row],
  after: [Row],
) -> Bool {
  match self {
    :unused(position) =>
      0 <= position < explanations.size and not is_used(position, explanations, before, after)
    :unexplained(listed) => every c: Combination {
      in_rows(listed, c) == is_left_after(explanations.size, explanations, before, after, c)
    }
  }
}

// Each withdrawn combination goes in the notice of the first explanation that matches it. An
// explanation that's left with none is refused, since its writer has misread the draft.
pub fn Succession.new(before: [Row], after: [Row], explanations: [Explanation]) -> Succession {
  claim succeeds == fit(explanations, before, after)
  claim if succeeds { result.before == before and result.after == after }
  claim if succeeds {
    are_written_from(result.notices, explanations, before, after)
  }

  claim if fails Mismatch(why) { why.is_true_of(explanations, before, after) }

  withdrawn = rows.expand(before).difference(rows.expand(after))
  var left = copy withdrawn, notices = List<Notice>()
  for position, explanation in explanations {
    invariant every c: Combination { withdrawn.has(c) == (left.has(c) or in_notices(notices, c)) }
    invariant every c: Combination {
      left.has(c) == is_left_after(position, explanations, before, after, c)
    }

    invariant every i in 0..position { is_used(i, explanations, before, after) }
    invariant notices.size == position
    invariant every i, notice in notices {
      notice.reason == explanations[i].reason and every c: Combination {
        in_rows(notice.rows, c)
          == (explanations[i].selection.matches(c)
            and is_left_after(i, explanations, before, after, c))
      }
    }

    affected = left.filter(c => explanation.selection.matches(c))
    if affected.is_empty() { fail Mismatch.unused(position) }
    left.remove_all(affected)
    notices.push(Notice { reason: explanation.reason, rows: rows.condense(affected) })
  }

  if not left.is_empty() { fail Mismatch.unexplained(rows.condense(left)) }
  Succession { before, after, notices }
}
