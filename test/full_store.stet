// Runs the built server with a store that a nightly run has filled with the same passes.
import exec
import json { Json }
import web
import ./run { Batch, TestResult, Versions, get, post }

pub data Recorded is Json { ids: List<Text>, skipped: Int }

const a = TestResult { host: "ESXi 8", guest: "Ubuntu 22.04", product: "3.2" }
const b_fails = TestResult { ..a, host: "ESXi 7", outcome: "fail" }  // B borrows A's pass.
const c = TestResult { ..a, product: "3.3" }

fn set_up() -> web.Client {
  (_, api) = run.clients()
  versions = Versions { hosts: ["ESXi 7", "ESXi 8"], guests: [a.guest], products: ["3.2", "3.3"] }
  post(api, "/versions", json.encode(versions))
  post(api, "/stand-ins", `{"axis":"host","tested":"ESXi 8","covers":"ESXi 7","reason":"same API"}`)
  api
}

pub fn record(api: web.Client, results: List<TestResult>) -> Recorded {
  api.post_json<Recorded>("/results", json.encode(Batch { results }))
}

// Returns the message of the 409 that the batch has to get.
pub fn refusal_of(api: web.Client, results: List<TestResult>) -> Text {
  request = web.Request { method: "POST", body: :json(json.encode(Batch { results })) }
  :response(reply) = api.send("/results", request) else panic("there was no reply")
  if reply.status != 409 { panic("a batch that doesn't fit got {reply.status}") }
  json.parse(reply.body).at("message").text()
}

pub fn record_copies(api: web.Client, count: Int, repeated: TestResult) {
  for done in 0..count by 1_000 {
    results = List.filled(min(count - done, 1_000), repeated)
    post(api, "/results", json.encode(Batch { results }))
  }
}

pub fn retract(api: web.Client, id: Str) {
  post(api, "/results/{id}/retraction", `{"reason":"the lab's disk was bad"}`)
}

fn withdraws_b(api: web.Client) -> Bool {
  json.parse(get(api, "/draft")).at("withdrawn").at("failed").decode<List<Versions>>()
    == [Versions { hosts: ["ESXi 7"], guests: [a.guest], products: ["3.2"] }]
}

fn failures_are_still_saved() {
  var server = run.start("failures")
  api = set_up()
  record_copies(api, 500_000, a)
  run.publish(api, "[]")

  failures = record(api, [b_fails, b_fails])
  if failures.skipped != 0 or failures.ids[0] == failures.ids[1] { panic("a failure was skipped") }
  if not withdraws_b(api) { panic("the failures don't count") }

  retract(api, failures.ids[0])
  _ = exec.stop(server, :kill, 0s)
  server = run.start("failures")
  if not withdraws_b(api) { panic("the second failure was lost") }
  if record(api, [c]).skipped != 0 { panic("a new version's first pass was skipped") }
  _ = exec.stop(server, :kill, 0s)
}

fn main() { failures_are_still_saved() }
