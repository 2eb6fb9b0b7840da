// Which results of a batch are saved as the store fills up. This is rules 8 and 9 of NOTES.md.
import json { Json }
import server/saved_state { Tx }
import ./combination { Combination }
import ./state { Outcome, Results, TestResult, quota_for }

const skipping_from = 500_000

// A skipped pass has the id of the pass that it repeats.
pub data Recorded is Json { ids: List<Text>, skipped: Int }

// It has the outcome of the first result that doesn't fit.
pub data NoRoom { outcome: Outcome }

// After a failure, the caller has to discard the change, since some results may have been added.
pub fn add(edit results: Results, batch: [TestResult], edit tx: Tx) -> Recorded {
  var ids = List<Text>(), skipped = 0
  for new in batch {
    if repeated_pass(results, new) is some(id) {
      ids.push(id)
      skipped += 1
    } else {
      if results.size() >= quota_for(new.outcome) { fail NoRoom { outcome: new.outcome } }
      id = tx.new_id()
      results.insert(id, new)
      ids.push(id)
    }
  }

  Recorded { ids, skipped }
}

// If `new` is to be skipped, returns the id of its combination's newest unretracted pass.
fn repeated_pass(results: Results, new: TestResult) -> Text? {
  if new.outcome == :failure or results.size() < skipping_from { return none }
  Combination { host, guest, product } = new.tested
  passes = results.all_with_key(it => it.standing_pass, (host, guest, product))
  passes.reversed().limit(1).keys().first()
}
