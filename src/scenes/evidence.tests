// What staff record: results, stand-ins and exclusions.
import server/scenarios
import ./helpers/replies { draft_rows }
import ./helpers/requests { declare, exclude, record, retract }
import ./helpers/setups { Team, set_up_team, with_server }

test "results are saved under the catalog's spelling, all or none" with scenarios {
  with_server(() => {
    Team { tester, manager, .. } = set_up_team()
    refused = record(tester, ["KVM 6/Ubuntu 22/3.9/pass", "KVM 6/Ubunto 24/3.9/fail"])
    expect refused.status() == 400 and refused.text_at("field") == "results[1].guest"
    expect record(tester, []).status() == 400
    expect record(manager, ["KVM 6/Ubuntu 22/3.9/pass"]).status() == 403
    expect record(tester, ["KVM 6/Ubuntu 22/3.9/pass", "esxi  8/ubuntu 22/3.9/fail"]).status()
      == 201

    listed = manager.get("/results")
    expect listed.int_at("items.size") == 2 and listed.text_at("items.0.host") == "ESXi 8"
    expect listed.text_at("items.0.outcome") == "fail"
      and listed.text_at("items.0.recorded.by") == "tester"
    expect manager.get("/results?host=kvm+6&product=3.9").int_at("items.size") == 1
    expect manager.get("/results?host=kvm+6&product=3.10").int_at("items.size") == 0
    expect manager.get("/results?host=Xen").status() == 400
  })
}

test "a retracted result stays on record, with the reason" with scenarios {
  with_server(() => {
    Team { tester, manager, .. } = set_up_team()
    id = record(tester, ["KVM 6/Ubuntu 22/3.9/fail"]).text_at("ids.0")
    expect retract(manager, id).status() == 403
    expect retract(tester, "nothing").status() == 404
    expect tester.post("/results/{id}/retraction", `{"reason":" "}`).status() == 400
    expect retract(tester, id).status() == 200
    expect retract(tester, id).status() == 409
    expect manager.get("/results").text_at("items.0.retraction.reason") == "the lab's disk was bad"
  })
}

test "an engineer declares each direction of a stand-in once, and can revoke it" with scenarios {
  with_server(() => {
    Team { tester, engineer, .. } = set_up_team()
    expect declare(tester, "host", "ESXi 7", "ESXi 8").status() == 403
    expect declare(engineer, "host", "ESXi 7", "esxi 7").text_at("error") == "same_version"
    expect declare(engineer, "host", "ESXi 7", "Ubuntu 22").text_at("field") == "covers"

    id = declare(engineer, "host", "ESXi 7", "ESXi 8").text_at("id")
    expect declare(engineer, "host", "esxi 7", "ESXi 8").text_at("error") == "already_declared"
    expect declare(engineer, "host", "ESXi 8", "ESXi 7", mutual: true).status() == 409
    expect declare(engineer, "host", "ESXi 8", "ESXi 7").status() == 201

    expect tester.delete("/stand-ins/{id}").status() == 403
    expect engineer.delete("/stand-ins/{id}").status() == 204
    expect engineer.delete("/stand-ins/{id}").status() == 404
    left = tester.get("/stand-ins")
    expect left.int_at("items.size") == 1 and left.text_at("items.0.tested") == "ESXi 8"
  })
}

test "a manager excludes versions that are in the catalog, and can lift that" with scenarios {
  with_server(() => {
    Team { tester, manager, .. } = set_up_team()
    expect exclude(tester, `{"product":"3.10"}`).status() == 403
    expect exclude(manager, `{}`).text_at("error") == "empty_selection"
    expect exclude(manager, `{"product":"3.1"}`).text_at("error") == "unknown_version"
    expect exclude(manager, `{"product":"3.10","host":null}`).status() == 400

    id = exclude(manager, `{"host":"kvm 6","product":"3.10"}`).text_at("id")
    expect tester.get("/exclusions").json_at("items.0.selection")
      == `{"host":"KVM 6","product":"3.10"}`
    expect tester.delete("/exclusions/{id}").status() == 403
    expect manager.delete("/exclusions/{id}").status() == 204
    expect manager.delete("/exclusions/{id}").status() == 404
  })
}

test "the draft follows results, stand-ins and exclusions" with scenarios {
  with_server(() => {
    Team { tester, engineer, manager, .. } = set_up_team()
    expect draft_rows(manager) == ""

    _ = record(tester, ["ESXi 8/Ubuntu 22/3.10/pass", "ESXi 8/Ubuntu 22/3.9/pass"])
    stand_in = declare(engineer, "host", "ESXi 7", "ESXi 8", mutual: true).text_at("id")
    expect draft_rows(manager) == "ESXi 7,ESXi 8/Ubuntu 22/3.9,3.10"

    // Not even a later pass of its own outweighs a failure.
    failure = record(tester, ["ESXi 7/Ubuntu 22/3.10/fail"]).text_at("ids.0")
    retest = record(tester, ["ESXi 7/Ubuntu 22/3.10/pass"]).text_at("ids.0")
    expect draft_rows(manager) == "ESXi 7/Ubuntu 22/3.9; ESXi 8/Ubuntu 22/3.9,3.10"

    for id in [failure, retest] { _ = retract(tester, id) }
    _ = exclude(manager, `{"product":"3.9"}`)
    expect draft_rows(manager) == "ESXi 7,ESXi 8/Ubuntu 22/3.10"

    _ = engineer.delete("/stand-ins/{stand_in}")
    expect draft_rows(manager) == "ESXi 8/Ubuntu 22/3.10"
  })
}
