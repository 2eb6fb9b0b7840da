// The requests that scripts make, and the JSON that they send and read.
import format
import json { Json }
import web

pub data Catalog is Json { hosts: List<Text>, guests: List<Text>, products: List<Text> }
pub data TestResult is Json { host: Text, guest: Text, product: Text, outcome: Text = "pass" }
data Batch is Json { results: List<TestResult> }
pub data Recorded is Json { ids: List<Text>, skipped: Int }
pub data Alias is Json { axis: Text, alias: Text, version: Text }
pub data Identified is Json { id: Text }
pub data Refusal is Json { error: Text, message: Text }

pub data Row is Json { hosts: List<Text>, guests: List<Text>, products: List<Text> }
pub data Notice is Json { reason: Text, rows: List<Row> }

pub data Edition is Json {
  edition: Int,
  rows: List<Row>,
  withdrawals: List<Notice>,
  aliases: List<Alias>,
  dropped_aliases: List<Alias>,
}

pub data Withdrawn is Json { edition: Int }

pub data Verdict is Json {
  supported: Bool,
  withdrawn: Withdrawn?,
  alternatives: List<json.RawJson>,
  unknown: List<Text>,
}

pub fn size_of(rows: [Row]) -> Int {
  rows.sum(row => row.hosts.size * row.guests.size * row.products.size)
}

const max_body = 512 << 20

pub fn get(api: web.Client, path: Url) -> List<u8> {
  api.request(path, web.Request { max_body }).body
}

pub fn post(api: web.Client, path: Url, body: Text) {
  _ = api.request(path, web.Request { method: "POST", body: :json(body), max_body })
}

// Posts a request that has to get 409.
pub fn refusal_of(api: web.Client, path: Url, body: Text) -> Refusal {
  request = web.Request { method: "POST", body: :json(body) }
  :response(reply) = api.send(path, request) else panic("there was no reply")
  if reply.status != 409 { panic("a request that has to be refused got {reply.status}") }
  json.decode<Refusal>(reply.body)
}

pub fn add_versions(api: web.Client, new: Catalog) { post(api, "/versions", json.encode(new)) }

pub fn record(api: web.Client, results: List<TestResult>) -> Recorded {
  api.post_json<Recorded>("/results", json.encode(Batch { results }))
}

pub fn refusal_of_batch(api: web.Client, results: List<TestResult>) -> Refusal {
  refusal_of(api, "/results", json.encode(Batch { results }))
}

pub fn record_copies(api: web.Client, count: Int, repeated: TestResult) {
  for done in 0..count by 1_000 {
    _ = record(api, List.filled(min(count - done, 1_000), repeated))
  }
}

pub fn retract(api: web.Client, id: Str) {
  post(api, "/results/{id}/retraction", `{"reason":"the lab's disk was bad"}`)
}

pub data Listed { id: Text, sent: format.Flat<TestResult>, retraction: Retraction? }
pub data Retraction {}
data Page is Json { items: List<Listed>, next: Text? }

// The newest come first.
pub fn each_stored(api: web.Client, visit: fn(Listed)) {
  var from = ""
  loop {
    page = api.get_json<Page>("/results?limit=1000&from={from}")
    for item in page.items { visit(item) }
    from = page.next else break
  }
}

pub fn newest_ids(api: web.Client, count: Int) -> List<Text> {
  api.get_json<Page>("/results?limit={count}").items.map(item => item.id)
}

pub fn draft_id(api: web.Client) -> Text { json.decode<Identified>(get(api, "/draft")).id }

pub fn approval(api: web.Client, withdrawals: Str) -> Text {
  "\{\"draft\":\"{draft_id(api)}\",\"withdrawals\":{withdrawals}}"
}

pub fn publish(api: web.Client, withdrawals: Str) {
  post(api, "/editions", approval(api, withdrawals))
}
