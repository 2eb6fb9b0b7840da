// The limits of requests and of drafts. The scripts in test/ try the largest stores.
import server/scenarios { anonymous }
import ./helpers/replies { rows_at }
import ./helpers/requests { approval_of, check, declare, publish, record }
import ./helpers/setups {
  Team, add_numbered_versions, both_hosts, set_up_edition, set_up_team, with_server,
}

// Python's JSON writer, for one, escapes every letter that isn't ASCII.
test "a full batch with notes in Russian is saved" with scenarios {
  with_server(() => {
    Team { tester, .. } = set_up_team()
    setup = `"host":"KVM 6","guest":"Ubuntu 22","product":"3.9"`
    failure = "\{{setup},\"outcome\":\"fail\",\"note\":\"{`\u044f`.repeat(400)}\"}"
    batch = List.filled(1_000, failure).join(",")
    expect tester.post("/results", "\{\"results\":[{batch}]}").status() == 201
  })
}

// A JSON string with every byte escaped, which is the longest way to write it.
fn escaped(text: Str) -> Text {
  "\"{text.bytes.map(byte => `\u` + Int(byte).hex(4)).join("")}\""
}

test "every write is accepted at its largest sizes, however its JSON is written" with scenarios {
  with_server(() => {
    Team { tester, engineer, manager, .. } = set_up_team()
    (a, b) = (escaped("a".repeat(100)), escaped("b".repeat(100)))
    remark = escaped("r".repeat(1_000))
    setup = "\"host\":{a},\"guest\":{a},\"product\":{a}"
    versions = "\{\"hosts\":[{a},{b}],\"guests\":[{a}],\"products\":[{a}]}"
    expect engineer.post("/versions", versions).status() == 204

    stand_in = "\{\"axis\":\"host\",\"tested\":{a},\"covers\":{b},\"reason\":{remark}}"
    expect engineer.post("/stand-ins", stand_in).status() == 201

    pass = "\{{setup},\"outcome\":{escaped("pass")},\"note\":{remark}}"
    recorded = tester.post("/results", "\{\"results\":[{List.filled(1_000, pass).join(",")}]}")
    expect recorded.status() == 201
    retraction = "/results/{recorded.text_at("ids.0")}/retraction"
    expect tester.post(retraction, "\{\"reason\":{remark}}").status() == 200
    expect publish(manager).status() == 201

    explained = "\{\"selection\":\{{setup}},\"reason\":{remark}}"
    expect manager.post("/exclusions", explained).status() == 201
    expect publish(manager, "[{explained}]").status() == 201
  })
}

// One host stands in for 49 others, so 4,000 passes give evidence for 200,000 combinations.
fn outgrow_the_draft(team: Team) {
  add_numbered_versions(team, 80)
  for host in 1..50 { _ = declare(team.engineer, "host", "0", "{host}") }
  for first in 0..4_000 by 1_000 {
    passes = List.filled_by(1_000, i => "0/{(first + i) / 80}/{(first + i) % 80}/pass")
    expect record(team.tester, passes).status() == 201
  }
}

test "a draft that's too large is refused, but a retry gets its first answer" with scenarios {
  set_time_limit(120s)
  with_server(() => {
    team = set_up_team()
    _ = record(team.tester, ["KVM 6/Ubuntu 22/3.9/pass"])
    approval = approval_of(team.manager.get("/draft"))
    retrying = team.manager.with_header("idempotency-key", "k")
    first = retrying.post("/editions", approval)
    expect first.status() == 201

    outgrow_the_draft(team)
    expect team.manager.get("/draft").text_at("error") == "too_many_combinations"
    expect team.manager.post("/editions", approval).text_at("error") == "too_many_combinations"
    expect retrying.post("/editions", approval).body == first.body
  })
}

test "a customer may type a name of 100 bytes, and no more" with scenarios {
  with_server(() => {
    _ = set_up_edition([both_hosts])
    longest = check("x".repeat(100), "Debian 11", "3.2")
    expect longest.status() == 200 and longest.json_at("unknown") == `["host"]`
    expect check("x".repeat(101), "Debian 11", "3.2").status() == 400
    expect anonymous().get("/options?host={"x".repeat(101)}").status() == 400
  })
}

test "a filter that a route doesn't know is ignored" with scenarios {
  with_server(() => {
    Team { tester, .. } = set_up_edition([both_hosts])
    options = anonymous().get("/options?hots=Xen")
    expect rows_at(options, "rows") == both_hosts
    expect options.body == anonymous().get("/options").body

    listed = tester.get("/results?outcome=fail")
    expect listed.int_at("items.size") == 2
    for i in 0..2 { expect listed.text_at("items.{i}.outcome") == "pass" }
  })
}
