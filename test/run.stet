// Runs the built server at its limits: 2,000 versions on each axis, 800,000 results, and 200,000
// supported combinations that hardly group at all, which is the most work for a draft.
//
// It starts in an empty folder, with the program's path in PROGRAM and its address in URL.
import exec
import json { Json }
import random
import settings
import unix
import web

data Login is Json { name: Text = "admin", password: Text = "a long password" }
data Session is Json { id: Text, token: Text }
pub data Versions is Json { hosts: List<Text>, guests: List<Text>, products: List<Text> }
pub data TestResult is Json { host: Text, guest: Text, product: Text, outcome: Text = "pass" }
pub data Batch is Json { results: List<TestResult> }
data Draft is Json { id: Text }
pub data Notice is Json { reason: Text, rows: List<Versions> }
pub data Edition is Json { edition: Int, rows: List<Versions>, withdrawals: List<Notice> }
data Verdict is Json { supported: Bool, alternatives: List<json.RawJson> }

pub const version_count = 2_000
pub const combination_count = 200_000
pub const result_count = 500_000  // before repeated passes are skipped
const failure_count = 300_000

pub fn start(data_folder: Str = "data") -> exec.Child {
  program = settings.program("PROGRAM") else panic("PROGRAM isn't set")
  options = exec.Start {
    output: :pipe,
    overrides: exec.any_environment(),
    env: [
      exec.Variable { name: "ADMIN_NAME", value: Login {}.name },
      exec.Variable { name: "ADMIN_PASSWORD", value: Login {}.password },
      exec.Variable { name: "DATA", value: "{Env.get("DATA") else "."}/{data_folder}" },
    ],
  }

  :started(server) = exec.start(program, options) else panic("the server didn't start")
  if Exec.stream(server, :output)?.next() is none { panic("the server didn't start") }
  server
}

const max_body = 512 << 20

pub fn get(api: web.Client, path: Url) -> List<u8> {
  api.request(path, web.Request { max_body }).body
}

pub fn post(api: web.Client, path: Url, body: Text) {
  _ = api.request(path, web.Request { method: "POST", body: :json(body), max_body })
}

pub fn approval(api: web.Client, withdrawals: Str) -> Text {
  draft = json.decode<Draft>(get(api, "/draft"))
  "\{\"draft\":\"{draft.id}\",\"withdrawals\":{withdrawals}}"
}

pub fn publish(api: web.Client, withdrawals: Str) {
  post(api, "/editions", approval(api, withdrawals))
}

pub fn size_of(rows: [Versions]) -> Int {
  rows.sum(row => row.hosts.size * row.guests.size * row.products.size)
}

fn result_at(position: Int, product: Str, outcome: Str) -> TestResult {
  TestResult {
    host: "{position % version_count}",
    guest: "{(position / version_count + 20 * position) % version_count}",
    product,
    outcome,
  }
}

fn record_results(api: web.Client) {
  var rng = random.new(1)
  passes =
    List.filled_by(combination_count, i => result_at(i, "{rng.below(version_count)}", "pass"))

  for first in 0..result_count by 1_000 {
    results = List.filled_by(1_000, i => passes[(first + i) % combination_count])
    post(api, "/results", json.encode(Batch { results }))
  }

  // Each failure has its own pair of a host and a guest, which no pass has.
  for first in combination_count..combination_count + failure_count by 1_000 {
    results = List.filled_by(1_000, i => result_at(first + i, "0", "fail"))
    post(api, "/results", json.encode(Batch { results }))
  }

  post(api, "/results", json.encode(Batch { results: passes[..1_000] }))  // These are all skipped.
  one_more = json.encode(Batch { results: [result_at(0, "0", "fail")] })
  refusal = api.send("/results", web.Request { method: "POST", body: :json(one_more) })
  if refusal.status() != 409 { panic("the quota wasn't kept") }
}

// Returns a customer's client, and one for someone who has every role.
pub fn clients() -> (web.Client, web.Client) {
  url = settings.url("URL") else panic("URL isn't set")
  customer = web.Client { site: web.site(url), timeout: 120s }
  var api = copy customer
  session = api.post_json<Session>("/login", json.encode(Login {}))
  api.auth = web.bearer_from_secret(copy session.token, url)
  roles = web.Request { method: "PUT", body: :json(`{"roles":["tester","engineer","manager"]}`) }
  _ = api.request("/staff/{session.id}/roles", roles)
  (customer, api)
}

fn main() {
  var server = start()
  (customer, api) = clients()
  names = List.filled_by(version_count, i => "{i}")
  post(api, "/versions", json.encode(Versions { hosts: names, guests: names, products: names }))
  record_results(api)
  publish(api, "[]")
  post(api, "/exclusions", `{"selection":{"host":"7"},"reason":"too old"}`)
  publish(api, `[{"reason":"End of life"}]`)

  // It's all really on the disk.
  _ = exec.stop(server, :kill, 0s)
  server = start()
  latest = json.decode<Edition>(get(customer, "/table"))
  for_each_host = combination_count / version_count
  if size_of(latest.rows) != combination_count - for_each_host { panic("the table is wrong") }
  if latest.withdrawals.map(notice => size_of(notice.rows)) != [for_each_host] {
    panic("the notice is wrong")
  }

  verdict = customer.get_json<Verdict>("/check?host=7&guest=140&product=1")
  if verdict.supported or verdict.alternatives.size != 5 { panic("the check is wrong") }
  _ = get(customer, "/")

  // On Windows, :term is a kill.
  stopped = exec.stop(server, :term, 30s)
  if stopped is not :exited(0) and Process.system() is not :windows {
    panic("the server didn't stop cleanly")
  }
}
