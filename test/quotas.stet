// Fills the built server's store, and compares it with a plain model on batches that are drawn at
// random around each quota of results. The model is written from NOTES.md.
import exec
import random
import web
import ./helpers/program
import ./helpers/requests { Catalog, Recorded, TestResult }

// `standing` has the results that aren't retracted, oldest first. Filler is only counted.
data Model { count: Int = 0, standing: List<(Text, TestResult)> = [], ids: Set<Text> = Set() }

// Takes the batch, naming each saved result as in `new_ids`. It fails with one that doesn't fit.
fn Model.record(edit self, results: [TestResult], new_ids: [Text]) -> Recorded {
  var reply = Recorded { ids: [], skipped: 0 }
  for i, new in results {
    is_pass = new.outcome == "pass"
    earlier = @standing.last_where(((_, stored)) => stored == new)
    if is_pass and @count >= 500_000 and earlier is some((id, _)) {
      reply.ids.push(id)
      reply.skipped += 1
    } else if @count < if is_pass { 700_000 } else { 800_000 } {
      if not @ids.add(new_ids[i]) { panic("a saved result has an earlier one's id") }
      reply.ids.push(new_ids[i])
      @standing.push((new_ids[i], new))
      @count += 1
    } else {
      fail copy new
    }
  }

  reply
}

fn Model.send(edit self, api: web.Client, results: List<TestResult>) {
  var trial = copy self
  _ = trial.record(results, List.filled_by(results.size, i => "{i}")) catch misfit {
    message = requests.refusal_of_batch(api, results).message
    if message.contains("on their own") != (misfit.outcome == "pass") {
      panic("the refusal at {@count} is wrong")
    }

    return
  }

  reply = requests.record(api, results)
  if reply != @record(results, reply.ids) { panic("the reply at {@count} is wrong") }
}

const product_count = 30
const filler = TestResult { host: "filler", guest: "x", product: "0", outcome: "fail" }

fn draw_batch(edit rng: random.Rng) -> List<TestResult> {
  size = 1 + rng.below(4)
  List.filled_by(size, _ => TestResult {
    host: "a",
    guest: "x",
    // The high ones are rare.
    product: "{min(rng.below(product_count), rng.below(product_count))}",
    outcome: if rng.below(3) == 0 { "fail" } else { "pass" },
  })
}

fn Model.compare_store(self, api: web.Client) {
  var count = 0, standing = List<(Text, TestResult)>()
  requests.each_stored(api, item => {
    count += 1
    sent = item.sent.value
    if item.retraction is none and sent != filler { standing.push((item.id, sent)) }
  })

  if count != @count or standing.reversed() != @standing { panic("the stored results are wrong") }
}

fn main() {
  server = program.start()
  (_, api) = program.clients()
  products = List.filled_by(product_count, i => "{i}")
  versions = Catalog { hosts: ["a", "filler"], guests: ["x"], products }
  requests.add_versions(api, versions)

  var model = Model {}, rng = random.new(1)
  for quota in [500_000, 700_000, 800_000] {
    requests.record_copies(api, quota - 20 - model.count, filler)
    model.count = quota - 20
    for _ in 0..200 {
      model.send(api, draw_batch(edit rng))
      if rng.below(8) == 0 {
        requests.retract(api, model.standing.remove(rng.below(model.standing.size)).0)
      }
    }
  }

  model.compare_store(api)
  _ = exec.stop(server, :kill, 0s)
}
