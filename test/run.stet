// Runs the built server at its limits: 2,000 versions on each axis, 800,000 results, and 200,000
// supported combinations that hardly group at all, which is the most work for a draft.
import exec
import json
import random
import unix
import web
import ./helpers/program { combination_count, result_count, version_count }
import ./helpers/requests {
  Catalog, Edition, TestResult, Verdict, get, post, publish, record, size_of,
}

const failure_count = 300_000

fn result_at(position: Int, product: Str, outcome: Str) -> TestResult {
  TestResult {
    host: "{position % version_count}",
    guest: "{(position / version_count + 20 * position) % version_count}",
    product,
    outcome,
  }
}

fn record_results(api: web.Client) {
  var rng = random.new(1)
  passes =
    List.filled_by(combination_count, i => result_at(i, "{rng.below(version_count)}", "pass"))

  for first in 0..result_count by 1_000 {
    results = List.filled_by(1_000, i => passes[(first + i) % combination_count])
    _ = record(api, results)
  }

  // Each failure has its own pair of a host and a guest, which no pass has.
  for first in combination_count..combination_count + failure_count by 1_000 {
    results = List.filled_by(1_000, i => result_at(first + i, "0", "fail"))
    _ = record(api, results)
  }

  _ = record(api, passes[..1_000])  // These are all skipped.
  _ = requests.refusal_of_batch(api, [result_at(0, "0", "fail")])
}

fn main() {
  var server = program.start()
  (customer, api) = program.clients()
  names = List.filled_by(version_count, i => "{i}")
  requests.add_versions(api, Catalog { hosts: names, guests: names, products: names })
  record_results(api)
  publish(api, "[]")
  post(api, "/exclusions", `{"selection":{"host":"7"},"reason":"too old"}`)
  publish(api, `[{"reason":"End of life"}]`)

  // It's all really on the disk.
  _ = exec.stop(server, :kill, 0s)
  server = program.start()
  latest = json.decode<Edition>(get(customer, "/table"))
  for_each_host = combination_count / version_count
  if size_of(latest.rows) != combination_count - for_each_host { panic("the table is wrong") }
  if latest.withdrawals.map(notice => size_of(notice.rows)) != [for_each_host] {
    panic("the notice is wrong")
  }

  verdict = customer.get_json<Verdict>("/check?host=7&guest=140&product=1")
  if verdict.supported or verdict.alternatives.size != 5 { panic("the check is wrong") }
  _ = get(customer, "/")

  // On Windows, :term is a kill.
  stopped = exec.stop(server, :term, 30s)
  if stopped is not :exited(0) and Process.system() is not :windows {
    panic("the server didn't stop cleanly")
  }
}
