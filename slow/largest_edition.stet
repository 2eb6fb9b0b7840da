// Runs the built server with the largest editions: 200,000 combinations that hardly group at all,
// with the longest names. Replacing most of them is too much for one edition, but they can still be
// withdrawn. It takes over a minute, so the gate doesn't run it, and README.md says how to.
import exec
import json
import random
import web
import /test/helpers/program { combination_count, result_count, version_count }
import /test/helpers/requests { Catalog, Edition, TestResult, get, post }

// Each takes a failure and a pass.
const replaced_count = (result_count - combination_count) / 2
const first_new_product = 1_500  // The replacements have the product versions from this one on.

// Nearly every character needs escaping, which makes the page five times as long.
fn name_of(number: Int) -> Text { "{number}".pad_start(100, '&') }

fn add_versions(api: web.Client) {
  for first in 0..version_count by 200 {
    names = List.filled_by(200, i => name_of(first + i))
    requests.add_versions(api, Catalog { hosts: names, guests: names, products: names })
  }
}

// Each position has its own pair of a host and a guest.
fn result_at(position: Int, outcome: Str) -> TestResult {
  var rng = random.new(position)
  product = if position < combination_count {
    rng.below(first_new_product)
  } else {
    first_new_product + rng.below(version_count - first_new_product)
  }

  TestResult {
    host: name_of(position % version_count),
    guest: name_of((position / version_count + 20 * position) % version_count),
    product: name_of(product),
    outcome,
  }
}

fn record(api: web.Client, from: Int, count: Int, outcome: Str) {
  for first in from..from + count by 1_000 {
    results = List.filled_by(1_000, i => result_at(first + i, outcome))
    _ = requests.record(api, results)
  }
}

fn exclude_new_products(api: web.Client) {
  for product in first_new_product..version_count {
    exclusion = json.object().object("selection", json.object().put("product", name_of(product)))
    post(api, "/exclusions", exclusion.put("reason", "in the next edition").finish())
  }
}

fn main() {
  var server = program.start()
  (customer, api) = program.clients()
  add_versions(api)
  record(api, 0, combination_count, "pass")
  requests.publish(api, "[]")
  _ = get(customer, "/options")
  _ = get(customer, "/find")

  record(api, 0, replaced_count, "fail")
  record(api, combination_count, replaced_count, "pass")
  notices = `[{"reason":"Restores can hang"}]`
  refusal = requests.refusal_of(api, "/editions", requests.approval(api, notices))
  if refusal.error != "edition_too_large" { panic("the refusal is wrong") }

  exclude_new_products(api)
  requests.publish(api, notices)

  _ = exec.stop(server, :kill, 0s)
  server = program.start()
  latest = json.decode<Edition>(get(customer, "/editions/2"))
  if requests.size_of(latest.rows) != combination_count - replaced_count {
    panic("the table is wrong")
  }

  if latest.withdrawals.map(notice => requests.size_of(notice.rows)) != [replaced_count] {
    panic("the notice is wrong")
  }

  _ = get(customer, "/")
  _ = get(customer, "/table")
  _ = get(customer, "/editions")
  _ = get(customer, "/check?host=a&guest=b&product=c")
  _ = exec.stop(server, :term, 30s)
}
