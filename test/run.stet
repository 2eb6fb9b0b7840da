// Runs the built server at its limits: 2,000 versions on each axis with the longest names, 500,000
// results, and 200,000 supported combinations that hardly group at all, which is the most work for
// a draft. The second edition replaces as many as the quota allows, and every public route has to
// serve it.
//
// It starts in an empty folder, with the program's path in PROGRAM and its address in URL.
import exec
import json { Json }
import random
import settings
import unix
import web

data Login is Json { name: Text = "admin", password: Text = "a long password" }
data Session is Json { id: Text, token: Text }
data Versions is Json { hosts: List<Text>, guests: List<Text>, products: List<Text> }
data TestResult is Json { host: Text, guest: Text, product: Text, outcome: Text }
data Batch is Json { results: List<TestResult> }
data Draft is Json { id: Text }
data Notice is Json { reason: Text, rows: List<Versions> }
data Edition is Json { edition: Int, rows: List<Versions>, withdrawals: List<Notice> }
data Verdict is Json { supported: Bool, alternatives: List<json.RawJson> }

const version_count = 2_000
const combination_count = 200_000
const result_count = 500_000
const replaced_count = (result_count - combination_count) / 2  // Each takes a failure and a pass.

fn start() -> exec.Child {
  program = settings.program("PROGRAM") else panic("PROGRAM isn't set")
  options = exec.Start {
    output: :pipe,
    overrides: exec.any_environment(),
    env: [
      exec.Variable { name: "ADMIN_NAME", value: Login {}.name },
      exec.Variable { name: "ADMIN_PASSWORD", value: Login {}.password },
    ],
  }

  :started(server) = exec.start(program, options) else panic("the server didn't start")
  if Exec.stream(server, :output)?.next() is none { panic("the server didn't start") }
  server
}

const max_body = 512 << 20

fn get(api: web.Client, path: Url) -> List<u8> { api.request(path, web.Request { max_body }).body }

fn post(api: web.Client, path: Url, body: Text) {
  _ = api.request(path, web.Request { method: "POST", body: :json(body), max_body })
}

fn publish(api: web.Client, withdrawals: Str) {
  draft = json.decode<Draft>(get(api, "/draft"))
  post(api, "/editions", "\{\"draft\":\"{draft.id}\",\"withdrawals\":{withdrawals}}")
}

fn size_of(rows: [Versions]) -> Int {
  rows.sum(row => row.hosts.size * row.guests.size * row.products.size)
}

fn name_of(number: Int) -> Text { "{number}".pad_start(100, 'v') }

// Each position has its own pair of a host and a guest, and the hosts take turns.
fn result_at(position: Int, outcome: Str) -> TestResult {
  var rng = random.new(position)
  TestResult {
    host: name_of(position % version_count),
    guest: name_of((position / version_count + 20 * position) % version_count),
    product: name_of(rng.below(version_count)),
    outcome,
  }
}

fn record(api: web.Client, from: Int, count: Int, outcome: Str) {
  for first in from..from + count by 1_000 {
    results = List.filled_by(1_000, i => result_at(first + i, outcome))
    post(api, "/results", json.encode(Batch { results }))
  }
}

// Fails the oldest combinations and passes as many new ones, which uses up the quota.
fn replace_results(api: web.Client) {
  record(api, 0, replaced_count, "fail")
  record(api, combination_count, replaced_count, "pass")

  one_more = json.encode(Batch { results: [result_at(0, "pass")] })
  refusal = api.send("/results", web.Request { method: "POST", body: :json(one_more) })
  if refusal.status() != 409 { panic("the quota wasn't kept") }
}

fn add_versions(api: web.Client) {
  for first in 0..version_count by 200 {
    names = List.filled_by(200, i => name_of(first + i))
    post(api, "/versions", json.encode(Versions { hosts: names, guests: names, products: names }))
  }
}

fn main() {
  url = settings.url("URL") else panic("URL isn't set")
  customer = web.Client { site: web.site(url), timeout: 120s }
  var api = copy customer, server = start()
  session = api.post_json<Session>("/login", json.encode(Login {}))
  api.auth = web.bearer_from_secret(copy session.token, url)
  roles = web.Request { method: "PUT", body: :json(`{"roles":["tester","engineer","manager"]}`) }
  _ = api.request("/staff/{session.id}/roles", roles)

  add_versions(api)
  record(api, 0, combination_count, "pass")
  publish(api, "[]")
  replace_results(api)
  too_old = json.object().object("selection", json.object().put("host", name_of(7)))
  post(api, "/exclusions", too_old.put("reason", "too old").finish())
  publish(api, `[{"reason":"End of life"}]`)

  // It's all really on the disk.
  _ = exec.stop(server, :kill, 0s)
  server = start()
  latest = json.decode<Edition>(get(customer, "/table"))
  for_each_host = combination_count / version_count
  if size_of(latest.rows) != combination_count - for_each_host { panic("the table is wrong") }
  withdrawn = replaced_count + for_each_host - replaced_count / version_count
  if latest.withdrawals.map(notice => size_of(notice.rows)) != [withdrawn] {
    panic("the notice is wrong")
  }

  verdict =
    customer.get_json<Verdict>("/check?host={name_of(7)}&guest={name_of(140)}&product={name_of(1)}")
  if verdict.supported or verdict.alternatives.size != 5 { panic("the check is wrong") }
  _ = get(customer, "/")
  _ = get(customer, "/editions")
  _ = get(customer, "/editions/2")

  // On Windows, :term is a kill.
  stopped = exec.stop(server, :term, 30s)
  if stopped is not :exited(0) and Process.system() is not :windows {
    panic("the server didn't stop cleanly")
  }
}
