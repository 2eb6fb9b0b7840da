// The requests that scenes make.
import json
import server/scenarios { Reply, TestClient, anonymous, as_user }

pub fn log_in(name: Str) -> TestClient {
  login = json.object().put("name", name).put("password", "{name} long password").finish()
  as_user(name).with_login(anonymous().post("/login", login))
}

pub fn add_person(admin: TestClient, name: Str, roles: List<Text>) -> Reply {
  person = json.object().put("name", name).put("password", "{name} long password")
  admin.post("/staff", person.put("roles", roles).finish())
}

// Each line is a host, a guest, a product version and an outcome, as in "KVM 6/Ubuntu 22/3.9/pass".
pub fn record(tester: TestClient, lines: List<Text>) -> Reply {
  objects = lines.map(line => {
    [host, guest, product, outcome] = line.split('/').list() else panic("a line has four parts")
    json.object()
      .put("host", host)
      .put("guest", guest)
      .put("product", product)
      .put("outcome", outcome)
      .finish()
  })

  tester.post("/results", "\{\"results\":[{objects.join(",")}]}")
}

pub fn retract(tester: TestClient, id: Str) -> Reply {
  tester.post("/results/{id}/retraction", `{"reason":"the lab's disk was bad"}`)
}

pub fn declare(
  engineer: TestClient,
  axis: Str,
  tested: Str,
  covers: Str,
  mutual: Bool = false,
) -> Reply {
  versions = json.object().put("axis", axis).put("tested", tested).put("covers", covers)
  engineer.post("/stand-ins", versions.put("mutual", mutual).put("reason", "same kernel").finish())
}

pub fn exclude(manager: TestClient, selection: Str) -> Reply {
  manager.post("/exclusions", "\{\"selection\":{selection},\"reason\":\"not released yet\"}")
}

pub fn add_alias(engineer: TestClient, alias: Str, version: Str, axis: Str = "host") -> Reply {
  entry = json.object().put("axis", axis).put("alias", alias).put("version", version)
  engineer.post("/aliases", entry.finish())
}

// `withdrawals` is JSON. A field that's none is left out.
pub fn approval_of(draft: Reply, withdrawals: Str? = none, alias_reason: Str? = none) -> Text {
  var fields: List<Text> = ["\"draft\":{draft.json_at("id")}"]
  if withdrawals is some(notices) { fields.push("\"withdrawals\":{notices}") }
  if alias_reason is some(reason) { fields.push("\"alias_reason\":{json.quote(reason)}") }
  "\{{fields.join(",")}}"
}

// Reads the draft, and approves it.
pub fn publish(manager: TestClient, withdrawals: Str? = none, alias_reason: Str? = none) -> Reply {
  manager.post("/editions", approval_of(manager.get("/draft"), withdrawals, alias_reason))
}

pub fn check(host: Str, guest: Str, product: Str) -> Reply {
  query = "host={host.percent_encode()}&guest={guest.percent_encode()}"
  anonymous().get("/check?{query}&product={product.percent_encode()}")
}

pub fn find(query: Str) -> Text {
  reply = anonymous().get("/find?{query}")
  expect reply.status() == 200 and reply.body.contains(`<a href="/">`)
  reply.body
}

// Returns a check of a setup with Debian 11, once it has seen that /find says the same.
pub fn check_and_find(host: Str, product: Str) -> Reply {
  verdict = check(host, "Debian 11", product)
  page = find("host={host.percent_encode()}&guest=Debian+11&product={product.percent_encode()}")
  expect page.contains("This setup is supported") == (verdict.json_at("supported") == "true")
  expect page.contains("doesn't know") == (verdict.json_at("unknown") != "[]")
  if verdict.json_at("withdrawn") == "null" {
    expect not page.contains("Withdrawn in edition")
  } else {
    (edition, reason) = (verdict.int_at("withdrawn.edition"), verdict.text_at("withdrawn.reason"))
    expect page.contains("Withdrawn in edition {edition}: {reason}")
  }

  verdict
}

pub fn check_host(host: Str, product: Str) -> Reply { check(host, "Ubuntu 22.04", product) }
