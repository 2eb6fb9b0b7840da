// Runs the built server with a store that a nightly run has filled with the same passes.
import exec
import json
import tasks
import web
import ./helpers/program
import ./helpers/requests {
  Catalog, Recorded, Row, TestResult, each_stored, get, newest_ids, post, record, record_copies,
  refusal_of_batch, retract,
}

const a = TestResult { host: "ESXi 8", guest: "Ubuntu 22.04", product: "3.2" }
const b_fails = TestResult { ..a, host: "ESXi 7", outcome: "fail" }  // B borrows A's pass.
const c = TestResult { ..a, product: "3.3" }

fn set_up() -> web.Client {
  (_, api) = program.clients()
  versions = Catalog { hosts: ["ESXi 7", "ESXi 8"], guests: [a.guest], products: ["3.2", "3.3"] }
  requests.add_versions(api, versions)
  post(api, "/stand-ins", `{"axis":"host","tested":"ESXi 8","covers":"ESXi 7","reason":"same API"}`)
  api
}

fn withdraws_b(api: web.Client) -> Bool {
  json.parse(get(api, "/draft")).at("withdrawn").at("failed").decode<List<Row>>()
    == [Row { hosts: ["ESXi 7"], guests: [a.guest], products: ["3.2"] }]
}

fn drafts_c(api: web.Client) -> Bool {
  rows = json.parse(get(api, "/draft")).at("rows").decode<List<Row>>()
  rows.any(row => row.hosts.has(c.host) and row.products.has(c.product))
}

fn stored_count(api: web.Client) -> Int {
  var count = 0
  each_stored(api, _ => count += 1)
  count
}

fn failures_are_still_saved() {
  var server = program.start("failures")
  api = set_up()
  record_copies(api, 500_000, a)
  requests.publish(api, "[]")

  failures = record(api, [b_fails, b_fails])
  if failures.skipped != 0 or failures.ids[0] == failures.ids[1] { panic("a failure was skipped") }
  if not withdraws_b(api) { panic("the failures don't count") }

  retract(api, failures.ids[0])
  _ = exec.stop(server, :kill, 0s)
  server = program.start("failures")
  if not withdraws_b(api) { panic("the second failure was lost") }
  if record(api, [c]).skipped != 0 { panic("a new version's first pass was skipped") }
  _ = exec.stop(server, :kill, 0s)
}

fn repeated_passes_are_skipped() {
  server = program.start("repeats")
  api = set_up()
  record_copies(api, 499_999, a)
  reply = record(api, [a, a, c, c])
  [id_of_c, id_of_a] = newest_ids(api, 2) else panic("two results are listed")
  if reply != Recorded { ids: [id_of_a, id_of_a, id_of_c, id_of_c], skipped: 2 } {
    panic("the wrong passes were skipped")
  }

  if stored_count(api) != 500_001 { panic("a skipped pass was saved") }

  retract(api, id_of_c)
  if drafts_c(api) { panic("a skipped pass outlasted the one that it repeated") }
  again = record(api, [c])
  if again.skipped != 0 or again.ids == [id_of_c] or not drafts_c(api) {
    panic("a pass was skipped for a retracted one")
  }

  // Of several testers who send a combination's first pass at once, one has it saved.
  replies = tasks.map_index(8, _ => record(api, [TestResult { ..c, host: "ESXi 7" }]))
  if replies.sum(each => each.skipped) != 7 or replies.any(each => each.ids != replies[0].ids) {
    panic("a pass that was sent at once wasn't saved just once")
  }

  _ = exec.stop(server, :kill, 0s)
}

fn the_last_places_are_for_failures() {
  server = program.start("last")
  api = set_up()
  record_copies(api, 500_000, a)
  record_copies(api, 199_999, b_fails)
  last_pass = TestResult { ..c, host: "ESXi 7" }
  _ = refusal_of_batch(api, [b_fails, last_pass])
  if record(api, [last_pass]).skipped != 0 { panic("the last place for a pass wasn't used") }

  if not refusal_of_batch(api, [b_fails, c]).message.contains("failures can be sent on their own") {
    panic("the refusal doesn't say what to do")
  }

  if stored_count(api) != 700_000 { panic("part of a refused batch was saved") }
  if record(api, [b_fails, a]).skipped != 1 { panic("a repeated pass was saved") }

  record_copies(api, 99_999, b_fails)
  if refusal_of_batch(api, [b_fails]).message.contains("on their own") {
    panic("the refusal gives bad advice")
  }

  if record(api, [a]).skipped != 1 { panic("a repeated pass was saved in a full store") }
  _ = exec.stop(server, :kill, 0s)
}

fn main() {
  failures_are_still_saved()
  repeated_passes_are_skipped()
  the_last_places_are_for_failures()
}
