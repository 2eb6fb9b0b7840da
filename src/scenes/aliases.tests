// Declaring aliases, using them and publishing them.
import tasks
import server/scenarios { anonymous, kill, start }
import ./helpers/replies { aliases_at, rows_at }
import ./helpers/requests {
  add_alias, approval_of, check, check_host, declare, exclude, publish, record,
}
import ./helpers/setups {
  Team, publish_alias, set_up_sample_edition, set_up_team, with_server, withdraw_aliased_host,
}

test "an engineer declares and deletes aliases, and any role lists them" with scenarios {
  with_server(() => {
    Team { admin, tester, engineer, .. } = set_up_sample_edition()
    expect add_alias(tester, "VMware ESXi 8", "ESXi 8").status() == 403
    expect add_alias(engineer, "VMware ESXi 10", "ESXi 10").status() == 400
    for untidy in ["", "VMware  8", "VMware\u{200b}8", "v".repeat(101)] {
      expect add_alias(engineer, untidy, "ESXi 8").status() == 400
    }

    id = add_alias(engineer, "VMware ESXi 8", "esxi8").text_at("id")
    expect add_alias(engineer, "vSphere 8", "VMware ESXi 8").status() == 201
    expect tester.delete("/aliases/{id}").status() == 403
    expect engineer.delete("/aliases/{id}").status() == 204
    expect engineer.delete("/aliases/{id}").status() == 404

    left = tester.get("/aliases")
    expect left.int_at("items.size") == 1
    expect left.contains(`"axis":"host","alias":"vSphere 8","version":"ESXi 8"`)
    expect admin.get("/aliases").status() == 403
  })
}

test "a name has one meaning on its axis" with scenarios {
  with_server(() => {
    Team { engineer, .. } = set_up_sample_edition()
    _ = add_alias(engineer, "VMware ESXi 8", "ESXi 8")
    _ = add_alias(engineer, "Jammy", "Ubuntu 22.04", "guest")
    _ = add_alias(engineer, "LTS", "3.2", "product")
    rows_before = scenarios.stored_rows()
    refusals = [
      add_alias(engineer, "esxi7", "ESXi 8"),
      add_alias(engineer, "VMWARE ESXi 8", "ESXi 8"),
      engineer.post("/versions", `{"hosts":["KVM","vmware esxi 8"]}`),
      engineer.post("/versions", `{"hosts":["KVM"],"guests":["jammy"]}`),
      engineer.post("/versions", `{"products":["L T S"]}`),
    ]
    expect refusals.all(reply => reply.status() == 409) and scenarios.stored_rows() == rows_before
    expect refusals[2].text_at("field") == "hosts[1]"

    expect add_alias(engineer, "LTS", "Ubuntu 22.04", "guest").status() == 201
    expect engineer.post("/versions", `{"hosts":["Jammy"]}`).status() == 204
  })
}

test "when a name is claimed three ways at once, one wins" with scenarios {
  with_server(() => {
    Team { engineer, .. } = set_up_team()
    replies = simulate(only: [], () => tasks.map_index(3, i => match i {
      0 => add_alias(engineer, "Lab host", "ESXi 7")
      1 => add_alias(engineer, "lab host", "ESXi 8")
      else => engineer.post("/versions", `{"hosts":["LabHost"]}`)
    }))

    expect replies.map(reply => reply.status()).sorted() is [201 | 204, 409, 409]
  })
}

test "staff can use an alias at once, and the catalog's name is saved" with scenarios {
  with_server(() => {
    Team { engineer, manager, .. } = set_up_sample_edition()
    _ = add_alias(engineer, "VMware ESXi 8", "ESXi 8")
    expect declare(engineer, "host", "VMware ESXi 8", "ESXi 8").text_at("error") == "same_version"
    expect declare(engineer, "host", "ESXi 9", "vmware esxi8").text_at("covers") == "ESXi 8"
    expect exclude(manager, `{"host":"VMware ESXi 8"}`).text_at("selection.host") == "ESXi 8"
    expect exclude(manager, `{"guest":"VMware ESXi 8"}`).text_at("error") == "unknown_version"

    published = publish(manager, `[{"selection":{"host":"VMware ESXi 8"},"reason":"Too new"}]`)
    expect rows_at(published, "withdrawals.0.rows") == "ESXi 8/Ubuntu 22.04/3.2,3.3"
  })
}

test "a failure that's recorded under an alias outlasts the alias" with scenarios {
  with_server(() => {
    Team { tester, engineer, manager, .. } = set_up_sample_edition()
    id = add_alias(engineer, "vSphere 7", "ESXi 7").text_at("id")
    _ = record(tester, ["vSphere 7/Ubuntu 22.04/3.2/fail"])
    found = tester.get("/results?host=vSphere+7")
    expect found.int_at("items.size") == 1 and found.text_at("items.0.host") == "ESXi 7"
    expect rows_at(manager.get("/draft"), "withdrawn.failed") == "ESXi 7/Ubuntu 22.04/3.2"

    _ = engineer.delete("/aliases/{id}")
    kill()
    start([])
    expect tester.get("/results?host=vSphere+7").status() == 400
    expect rows_at(manager.get("/draft"), "withdrawn.failed") == "ESXi 7/Ubuntu 22.04/3.2"
    expect publish(manager).text_at("error") == "notice_needed"
    expect publish(manager, `[{"reason":"Restore hangs"}]`).status() == 201
  })
}

test "a draft that only adds an alias can be published" with scenarios {
  with_server(() => {
    Team { engineer, manager, .. } = set_up_sample_edition()
    first = anonymous().get("/table")
    outdated = approval_of(manager.get("/draft"))
    _ = add_alias(engineer, "VMware ESXi 8", "ESXi 8")
    entries = `[{"axis":"host","alias":"VMware ESXi 8","version":"ESXi 8"}]`
    expect manager.get("/draft").json_at("aliases") == "\{\"added\":{entries},\"dropped\":[]}"
    expect manager.post("/editions", outdated).text_at("error") == "stale_draft"
    expect publish(manager, alias_reason: "Named in error").text_at("error") == "unused_notice"
    expect anonymous().get("/table").body == first.body

    expect publish(manager).int_at("edition") == 2
    second = anonymous().get("/table")
    expect second.json_at("rows") == first.json_at("rows") and second.json_at("aliases") == entries
    expect anonymous().get("/editions/1").json_at("aliases") == "[]"
    expect publish(manager).text_at("error") == "no_changes"
  })
}

test "an alias waits until its version is published" with scenarios {
  with_server(() => {
    team = set_up_sample_edition()
    draft = team.manager.get("/draft")
    _ = add_alias(team.engineer, "Next", "ESXi 9")
    expect team.manager.get("/draft").body == draft.body
    expect publish(team.manager).text_at("error") == "no_changes"

    _ = publish_alias(team, "VMware ESXi 8", "ESXi 8")
    expect aliases_at(anonymous().get("/editions/2"), "aliases") == "VMware ESXi 8=ESXi 8"
    for host in ["Next", "ESXi 9"] {
      expect check_host(host, "3.2").json_at("unknown") == `["host"]`
    }

    _ = record(team.tester, ["ESXi 9/Ubuntu 22.04/3.3/pass"])
    _ = publish(team.manager)
    expect aliases_at(anonymous().get("/editions/3"), "aliases")
      == "Next=ESXi 9; VMware ESXi 8=ESXi 8"
  })
}

test "aliases are ordered by axis, and then as names are" with scenarios {
  with_server(() => {
    Team { engineer, manager, .. } = set_up_sample_edition()
    declared = [
      add_alias(engineer, "A", "3.2", "product"),
      add_alias(engineer, "Lab 10", "ESXi 7"),
      add_alias(engineer, "Jammy", "Ubuntu 22.04", "guest"),
      add_alias(engineer, "lab 9", "ESXi 8"),
    ]
    in_order = "lab 9=ESXi 8; Lab 10=ESXi 7; Jammy=Ubuntu 22.04; A=3.2"
    expect aliases_at(manager.get("/draft"), "aliases.added") == in_order

    _ = publish(manager)
    for reply in declared { _ = engineer.delete("/aliases/{reply.text_at("id")}") }
    expect aliases_at(manager.get("/draft"), "aliases.dropped") == in_order
  })
}

test "an alias that's declared again, in any spelling, is no change" with scenarios {
  with_server(() => {
    team = set_up_sample_edition()
    id = publish_alias(team, "Lab host", "ESXi 8")
    draft = team.manager.get("/draft")
    _ = team.engineer.delete("/aliases/{id}")
    _ = add_alias(team.engineer, each("Lab host", "LABHOST"), "ESXi 8")
    expect team.manager.get("/draft").body == draft.body
    expect publish(team.manager).text_at("error") == "no_changes"
  })
}

test "a check knows an alias only once it's published" with scenarios {
  with_server(() => {
    Team { engineer, manager, .. } = set_up_sample_edition()
    before = check_host("VMware ESXi 8", "3.2")
    expect before.json_at("supported") == "false" and before.json_at("unknown") == `["host"]`
    _ = add_alias(engineer, "VMware ESXi 8", "ESXi 8")
    expect check_host("VMware ESXi 8", "3.2").body == before.body

    _ = publish(manager)
    after = check_host("vmware esxi8", "3.2")
    expect after.json_at("supported") == "true" and after.json_at("unknown") == "[]"
    expect after.text_at("setup.host") == "ESXi 8"

    misplaced = check("esxi9", "vmware esxi8", "3 .2")
    expect misplaced.json_at("unknown") == `["host","guest"]`
    expect misplaced.json_at("setup") == `{"host":"esxi9","guest":"vmware esxi8","product":"3.2"}`
  })
}

test "an alias of a withdrawn version gets that version's notice" with scenarios {
  with_server(() => {
    withdraw_aliased_host()
    expect aliases_at(anonymous().get("/table"), "aliases") == "PVE 8=Proxmox 8"

    verdict = check_host("PVE 8", "3.2")
    expect verdict.body == check_host("Proxmox 8", "3.2").body
    expect verdict.json_at("withdrawn") == `{"edition":3,"reason":"Restore hangs"}`
    expect verdict.json_at("unknown") == "[]" and verdict.int_at("alternatives.size") == 4
    expect verdict.json_at("alternatives.0")
      == `{"setup":{"host":"ESXi 8","guest":"Ubuntu 22.04","product":"3.2"},"changes":["host"]}`
  })
}
