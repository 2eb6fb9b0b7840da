// Which results of a batch are saved as the store fills up. This is rules 8 and 9 of NOTES.md.
import json { Json }
import server/saved_state { Tx }
import ./combination { Combination }
import ./criteria
import ./quotas { Quota }
import ./state { Outcome, Results, TestResult, quota_for }

const skipping_from = 500_000

// A skipped pass has the id of the pass that it repeats.
pub data Recorded is Json { ids: List<Text>, skipped: Int }

// It has the quota that stops the first result that doesn't fit.
pub data NoRoom { quota: Quota }

// The id is that of a new row with the result as it was sent, or else of a pass that it repeats.
spec fn answers(id: Text, new: TestResult, before: Results, after: Results) -> Bool {
  after.row(id) is some(stored)
    and ((before.row(id) is none and stored == new) or repeats(new, stored))
}

spec fn repeats(new: TestResult, stored: TestResult) -> Bool {
  new.outcome == :pass
    and stored.outcome == :pass
    and stored.tested == new.tested
    and stored.retraction is none
}

// If it fails, the caller has to discard the change, since some results may have been added.
pub fn add(edit results: Results, batch: [TestResult], edit tx: Tx) -> Recorded {
  // Nothing is lost, and nothing is saved that wasn't sent.
  claim results.size() > (old results).size() or identical(results, old results)
  claim every id, stored in (old results).contents() { results.row(id) == stored }
  claim every id, stored in results.contents() {
    (old results).row(id) == stored or batch.has(stored)
  }

  claim if succeeds {
    result.ids.size == batch.size
      and results.size() == (old results).size() + batch.size - result.skipped
      and every i, new in batch { answers(result.ids[i], new, old results, results) }
  }

  // Two failures are two records, even if they're alike.
  claim if succeeds {
    every i, new in batch {
      new.outcome == :pass or not result.ids[..i].has(result.ids[i])
    }
  }

  // The draft reads results only by `has_standing`, so it's the same as if they had all been saved.
  claim if succeeds {
    every c: Combination, outcome: Outcome {
      criteria.has_standing(results, c, outcome)
        == (criteria.has_standing(old results, c, outcome) or any new in batch {
          new.tested == c and new.outcome == outcome and new.retraction is none
        })
    }
  }

  // Failures that are sent on their own are never refused while they fit.
  claim if (old results).size() + batch.size <= 800_000
      and every new in batch { new.outcome == :failure } {
    succeeds and result.skipped == 0
  }

  var ids = List<Text>(), skipped = 0
  for done, new in batch {
    invariant ids.size == done and 0 <= skipped <= done
    invariant results.size() == (old results).size() + done - skipped
    invariant if skipped == done { identical(results, old results) }
    invariant skipped == 0 or any earlier in batch { earlier.outcome == :pass }
    invariant every id, stored in (old results).contents() { results.row(id) == stored }
    invariant every id, stored in results.contents() {
      (old results).row(id) == stored or batch.has(stored)
    }

    invariant every i in 0..done { answers(ids[i], batch[i], old results, results) }
    invariant every i in 0..done { batch[i].outcome == :pass or not ids[..i].has(ids[i]) }

    if repeated_pass(results, new) is some(id) {
      ids.push(id)
      skipped += 1
    } else {
      quota = quota_for(new.outcome)
      if results.size() >= quota.limit { fail NoRoom { quota } }
      id = tx.new_id()
      results.insert(id, new)
      ids.push(id)
    }
  }

  Recorded { ids, skipped }
}

// If `new` is to be skipped, returns the id of its combination's newest unretracted pass.
fn repeated_pass(results: Results, new: TestResult) -> Text? {
  claim if result is some(id) { results.row(id) is some(stored) and repeats(new, stored) }

  if new.outcome == :failure or results.size() < skipping_from { return none }
  Combination { host, guest, product } = new.tested
  passes = results.all_with_key(it => it.standing_pass, (host, guest, product))
  passes.reversed().limit(1).keys().first()
}
