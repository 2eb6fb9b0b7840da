// Every route, tried by every kind of caller. These are rules 6 and 7 of NOTES.md.
import server/access_test { Customer }
import server/request_search
import server/scenarios { anonymous }
import server/two_worlds
import ./helpers/requests {
  add_alias, add_person, declare, exclude, log_in, publish, record, retract,
}
import ./helpers/setups { Team, set_up_team, with_server }

// The server has one company's data, so the access test's "customers" are just sets of staff. This
// sends each write once, so that the next two tests can copy it.
fn set_up_staff(name: Str) -> Customer {
  admin = log_in("admin")
  people = ["tester", "engineer", "manager"].map(role => {
    _ = add_person(admin, "{name}-{role}", [role])
    log_in("{name}-{role}")
  })

  [tester, engineer, manager] = people else panic("there are three roles")
  _ = add_person(admin, "{name}-newcomer", [])
  newcomer = log_in("{name}-newcomer")
  _ = engineer.post(
    "/versions",
    "\{\"hosts\":[\"{name}\",\"b\"],\"guests\":[\"x\",\"{name}\"],\"products\":[\"1\",\"{name}\"]}",
  )
  for axis in ["host", "guest", "product"] { _ = add_alias(engineer, "{name} too", name, axis) }
  _ = declare(engineer, "host", "b", "{name}")
  _ = declare(engineer, "guest", "{name}", "x")
  _ = declare(engineer, "product", "{name}", "1")
  _ = record(tester, ["{name}/x/{name}/pass", "b/x/{name}/pass"])
  _ = exclude(manager, "\{\"product\":\"{name}\"}")
  _ = publish(manager)
  _ = retract(tester, record(tester, ["b/x/{name}/fail"]).text_at("ids.0"))
  Customer {
    people: [admin, tester, engineer, manager, newcomer],
    refused: [
      (
        newcomer,
        "/* except / /table /check /options /find /editions/* /healthz /login /logout /me/*",
      ),
      (newcomer, "POST /editions"),
      (tester, "POST PUT DELETE /* except /results/* /login /logout /me/*"),
      (
        engineer,
        "POST PUT DELETE /* except /versions /aliases/* /stand-ins/* /login /logout /me/*",
      ),
      (manager, "POST PUT DELETE /* except /exclusions/* /editions /login /logout /me/*"),
    ],
  }
}

test "each role is kept to its own routes" with scenarios {
  set_time_limit(5m)
  access_test.run(with_server, set_up_staff, [
    :shared("/*"),
    // Anyone may read what's been published.
    :shared_reply("GET /"),
    :shared_reply("GET /table"),
    :shared_reply("GET /editions/:number"),
    :shared_reply("GET /check"),
    :shared_reply("GET /options"),
    :shared_reply("GET /find"),
  ])
}

// This sends thousands of generated requests, and fails if one breaks a rule in state.stet, causes
// a panic or gets a 500.
test "no sequence of requests breaks a rule" (seed: request_search.Seed) with scenarios {
  set_time_limit(120s)
  request_search.run(with_server, seed, set_up_staff)
}

// This runs in two worlds, and the secret is made in only one. Then the outsiders try every route,
// and the test fails if they're sent anything different.
test "outsiders can't tell what hasn't been published" with scenarios {
  set_time_limit(5m)

  // One outsider at a time, since the replies to both are more than a test can hold.
  is_signed_in = each(false, true)
  two_worlds.run(with_server, worlds => {
    // Every word here is tried in every input, so the scene is kept small.
    admin = log_in("admin")
    _ = add_person(admin, "ann", ["tester", "engineer", "manager"])
    _ = add_person(admin, "bo", [])
    ann = log_in("ann")
    _ = ann.post("/versions", `{"hosts":["A1"],"guests":["A1"],"products":["A1"]}`)
    _ = record(ann, ["A1/A1/A1/pass"])
    _ = publish(ann)
    outsider = if is_signed_in { log_in("bo") } else { anonymous() }
    _ = worlds.secretly(owner: ann, outsiders: [outsider], () => {
      _ = ann.post("/versions", `{"hosts":["A2"]}`)
      _ = add_alias(ann, "A2", "A1", "guest")
      _ = declare(ann, "host", "A2", "A1")
      _ = exclude(ann, `{"host":"A1"}`)
      record(ann, ["A1/A1/A1/fail", "A2/A1/A1/pass"])
    })

    worlds.also_get([
      "/check?host=a2&guest=a1&product=a1", "/options?host=a2&guest=a2",
      "/find?host=a1&guest=a2&product=a1",
    ])
  })
}

test "no public reply says who published" with scenarios {
  with_server(() => {
    Team { tester, manager, .. } = set_up_team()
    for outcome in ["pass", "fail"] {
      _ = record(tester, ["KVM 6/Ubuntu 22/3.9/{outcome}"])
      _ = publish(manager, if outcome == "fail" { `[{"reason":"It hangs"}]` } else { "[]" })
    }

    paths = [
      "/", "/table", "/editions", "/editions/2", "/check?host=KVM+6&guest=Ubuntu+22&product=3.9",
      "/find?host=KVM+6&guest=Ubuntu+22&product=3.9",
    ]
    for path in paths {
      reply = anonymous().get(path)
      expect reply.contains("It hangs") and not reply.contains("manager")
    }
  })
}
