// Withdrawal notices. This is rule 4 of NOTES.md.
import json { Json }
import ./combination { Combination, Selection }
import ./remarks { Reason }
import ./rows { Row, in_rows }

// What a product manager writes. The service works out which combinations it affects.
pub data Explanation is Json { selection: Selection = Selection {}, reason: Reason }

// What customers read.
pub data Notice is Json { reason: Reason, rows: List<Row> }

pub spec fn in_notices(notices: [Notice], c: Combination) -> Bool {
  any notice in notices { in_rows(notice.rows, c) }
}

// The notices name every combination that goes, and no other.
pub spec fn accounts_for(notices: [Notice], before: [Row], after: [Row]) -> Bool {
  every c: Combination {
    in_notices(notices, c) == (in_rows(before, c) and not in_rows(after, c))
  }
}

// A step from one table to the next. Only these can be published.
pub type Succession {
  pub readonly before: List<Row>,
  pub readonly after: List<Row>,
  pub readonly notices: List<Notice>,
}
  claim accounts_for(@notices, @before, @after)

pub type Mismatch = unexplained(List<Row>) | unused(position: Int)

// Each withdrawn combination goes in the notice of the first explanation that matches it. An
// explanation that's left with none is refused, since its writer has misread the draft.
pub fn Succession.new(before: [Row], after: [Row], explanations: [Explanation]) -> Succession {
  claim if succeeds { result.before == before and result.after == after }

  withdrawn = rows.expand(before).difference(rows.expand(after))
  var left = copy withdrawn, notices = List<Notice>()
  for position, explanation in explanations {
    invariant every c: Combination { withdrawn.has(c) == (left.has(c) or in_notices(notices, c)) }

    affected = left.filter(c => explanation.selection.matches(c))
    if affected.is_empty() { fail Mismatch.unused(position) }
    left.remove_all(affected)
    notices.push(Notice { reason: explanation.reason, rows: rows.condense(affected) })
  }

  if not left.is_empty() { fail Mismatch.unexplained(rows.condense(left)) }
  Succession { before, after, notices }
}
