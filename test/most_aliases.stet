// Runs the built server with the most aliases, and the longest, on 200,000 combinations that hardly
// group. They all have one product version, so asking for that is the most work for `/options`.
import exec
import json { Json }
import random
import web
import ./helpers/program { combination_count, version_count }
import ./helpers/requests {
  Alias, Catalog, Edition, Identified, Row, TestResult, Verdict, get, post, record,
}

data Options is Json { rows: List<Row> }

fn alias_of(version: Int) -> Text { "{version}".pad_start(100, 'a') }

fn record_passes(api: web.Client) {
  var rng = random.new(1), pairs = Set<(Int, Int)>()
  while pairs.size < combination_count {
    pairs.add((rng.below(version_count), rng.below(version_count)))
  }

  for batch in pairs.keys().chunks(1_000) {
    results =
      batch.map(((host, guest)) => TestResult { host: "{host}", guest: "{guest}", product: "0" })
    _ = record(api, results)
  }
}

// Returns the aliases' ids.
fn fill_axis(api: web.Client, axis: Str, versions: Int) -> List<Text> {
  var ids = List<Text>()
  for i in 0..2_000 {
    entry = Alias { axis, alias: alias_of(i), version: "{i % versions}" }
    ids.push(api.post_json<Identified>("/aliases", json.encode(entry)).id)
  }

  one_more = json.encode(Alias { axis, alias: "one more", version: "0" })
  _ = requests.refusal_of(api, "/aliases", one_more)
  ids
}

fn main() {
  var server = program.start()
  (customer, api) = program.clients()
  names = List.filled_by(version_count, i => "{i}")
  requests.add_versions(api, Catalog { hosts: names, guests: names, products: ["0"] })
  record_passes(api)
  ids = fill_axis(api, "host", version_count)
    + fill_axis(api, "guest", version_count)
    + fill_axis(api, "product", 1)
  requests.publish(api, "[]")

  last = alias_of(1_999)
  options = json.decode<Options>(get(customer, "/options?product={last}"))
  if requests.size_of(options.rows) != combination_count { panic("the options are wrong") }
  _ = get(customer, "/find?product={last}")
  _ = get(customer, "/")

  for id in ids {
    _ = api.request("/aliases/{id}", web.Request { method: "DELETE" })
  }

  approval = json.object().put("draft", requests.draft_id(api))
  post(api, "/editions", approval.put("alias_reason", "r".repeat(1_000)).finish())

  _ = exec.stop(server, :kill, 0s)
  server = program.start()
  carried = json.decode<Edition>(get(customer, "/editions/1")).aliases
  dropped = json.decode<Edition>(get(customer, "/table")).dropped_aliases
  if carried.size != 6_000 or dropped != carried { panic("the editions' aliases are wrong") }

  verdict = customer.get_json<Verdict>("/check?host={last}&guest={last}&product={last}")
  if verdict.withdrawn?.edition != 2 or verdict.unknown.size != 3 { panic("the check is wrong") }
  _ = exec.stop(server, :term, 30s)
}
