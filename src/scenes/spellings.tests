// Names that differ in case, spacing or invisible characters.
import json
import server/scenarios { anonymous }
import ./helpers/replies { draft_rows, rows_at }
import ./helpers/requests { add_alias, check, check_and_find, declare, exclude, publish, record }
import ./helpers/setups { Team, both_hosts, set_up_edition, set_up_team, with_server }

test "the catalog keeps one spelling of each version, in order" with scenarios {
  with_server(() => {
    Team { admin, tester, engineer, .. } = set_up_team()
    expect engineer.post("/versions", `{"hosts":["esxi 8","ESXi 10"]}`).status() == 204
    expect engineer.post("/versions", `{"hosts":["Xen","ESXi  9"]}`).status() == 400
    expect tester.post("/versions", `{"hosts":["Xen"]}`).status() == 403
    expect tester.get("/versions").json_at("hosts") == `["ESXi 7","ESXi 8","ESXi 10","KVM 6"]`
    expect admin.get("/versions").status() == 403
  })
}

test "a failure isn't lost under a second spelling of its version" with scenarios {
  with_server(() => {
    Team { tester, engineer, manager, .. } = set_up_team()
    twin = each("ESXi7", "ESXi 7\u{200b}")
    _ = engineer.post("/versions", json.object().put("hosts", [twin]).finish())
    _ = declare(engineer, "host", "ESXi 8", "ESXi 7")
    expect record(tester, ["ESXi 8/Ubuntu 22/3.9/pass", "{twin}/Ubuntu 22/3.9/fail"]).status()
      == 201
    expect draft_rows(manager) == "ESXi 8/Ubuntu 22/3.9"
    expect manager.get("/versions").json_at("hosts") == `["ESXi 7","ESXi 8","KVM 6"]`
  })
}

test "a withdrawn version is still recognized, however it's spelled" with scenarios {
  with_server(() => {
    Team { tester, manager, .. } = set_up_team()
    _ = record(tester, ["ESXi 7/Ubuntu 22/3.9/pass", "ESXi 8/Ubuntu 24/3.9/pass"])
    _ = publish(manager)
    _ = exclude(manager, `{"host":"ESXi 7"}`)
    _ = publish(manager, `[{"reason":"End of life"}]`)

    verdict = check("esxi  7", " UBUNTU 22", "3.9")
    expect verdict.text_at("withdrawn.reason") == "End of life"
    expect verdict.json_at("alternatives.0.changes") == `["host","guest"]`
    expect verdict.body == check("ESXi 7", "Ubuntu 22", "3.9").body
  })
}

test "a check sees through a missing space, or what's pasted from a page" with scenarios {
  with_server(() => {
    Team { tester, manager, .. } = set_up_team()
    _ = record(tester, ["ESXi 7/Ubuntu 22/3.9/pass", "ESXi 8/Ubuntu 22/3.9/pass"])
    _ = publish(manager)
    typed = each("ESXi7", "ESXi\u{a0}7", "\u{feff}ESXi 7")
    expect check(typed, "Ubuntu 22", "3.9").json_at("supported") == "true"
    expect check("ESXi6", "Ubuntu 22", "3.9").text_at("alternatives.0.setup.host") == "ESXi 7"

    _ = exclude(manager, `{"host":"ESXi 7"}`)
    _ = publish(manager, `[{"reason":"End of life"}]`)
    expect check(typed, "Ubuntu 22", "3.9").text_at("withdrawn.reason") == "End of life"
  })
}

test "a control character in a name is ignored, unless it's spacing" with scenarios {
  with_server(() => {
    Team { tester, engineer, manager, .. } = set_up_edition([both_hosts])
    control = each("\u{7f}", "\u{0}", "\u{2}", "\u{1b}", "\u{9d}")
    (host, product) = ("ESXi 7{control}", "3\u{0}.2")
    verdict = check_and_find(host, product)
    expect verdict.json_at("supported") == "true" and verdict.json_at("unknown") == "[]"
    expect verdict.json_at("setup") == `{"host":"ESXi 7","guest":"Debian 11","product":"3.2"}`
    expect rows_at(anonymous().get("/options?host={host.percent_encode()}"), "rows")
      == "ESXi 7/Debian 11/3.2"
    expect check("ESXi 7", "Debian 1\t1", "3.2").json_at("unknown") == `["guest"]`

    expect record(tester, ["{host}/Debian 11/3.2/fail"]).status() == 201
    expect tester.get("/results").text_at("items.0.host") == "ESXi 7"
    _ = add_alias(engineer, "vSphere 7", host)
    _ = publish(manager, `[{"reason":"Restores hang"}]`)
    for typed in [host, "vSp{control}here 7"] {
      expect check_and_find(typed, product).json_at("withdrawn")
        == `{"edition":2,"reason":"Restores hang"}`
    }

    new_hosts: List<Text> = ["ESXi 9{control}"]
    expect engineer.post("/versions", json.object().put("hosts", new_hosts).finish()).status()
      == 400
    expect add_alias(engineer, "Lab{control}", "ESXi 8").status() == 400
  })
}
