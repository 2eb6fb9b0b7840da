// An alias that loses its meaning needs a reason, which a check then gives as a notice.
import server/scenarios { anonymous }
import ./helpers/replies { aliases_at }
import ./helpers/requests { add_alias, check, check_and_find, check_host, publish, record }
import ./helpers/setups {
  Team, both_hosts, publish_alias, record_passes, set_up_edition, set_up_sample_edition,
  set_up_team, with_server,
}

test "an alias that's given to another version is dropped, with a reason" with scenarios {
  with_server(() => {
    team = set_up_sample_edition()
    _ = team.engineer.delete("/aliases/{publish_alias(team, "Lab host", "ESXi 8")}")
    (version, added) = each(("Proxmox 8", "Lab host=Proxmox 8"), ("ESXi 9", ""))
    _ = add_alias(team.engineer, "Lab host", version)
    draft = team.manager.get("/draft")
    expect aliases_at(draft, "aliases.dropped") == "Lab host=ESXi 8"
    expect aliases_at(draft, "aliases.added") == added

    refused = publish(team.manager)
    expect refused.status() == 409 and refused.text_at("error") == "notice_needed"
    for reason in ["", " ", "\u{ad}", "r".repeat(1_001)] {
      expect publish(team.manager, alias_reason: reason).status() == 400
    }

    expect publish(team.manager, alias_reason: "Named in error").int_at("edition") == 3
    third = anonymous().get("/table")
    expect aliases_at(third, "aliases") == added and not third.contains("ESXi 9")
    expect third.json_at("dropped_aliases")
      == `[{"axis":"host","alias":"Lab host","version":"ESXi 8","reason":"Named in error"}]`
  })
}

const drop_notice = `{"edition":3,"reason":"Named in error"}`

test "a drop is a notice for what's no longer supported under that name" with scenarios {
  with_server(() => {
    team = set_up_sample_edition()
    _ = team.engineer.delete("/aliases/{publish_alias(team, "Lab host", "ESXi 8")}")
    becomes_version = each(false, true)
    if becomes_version {
      _ = team.engineer.post("/versions", `{"hosts":["Lab host"]}`)
      _ = record(team.tester, ["Lab host/Ubuntu 22.04/3.2/pass"])
    } else {
      _ = add_alias(team.engineer, "Lab host", "Proxmox 8")
    }

    expect check_host("Lab host", "3.3").json_at("supported") == "true"

    _ = publish(team.manager, alias_reason: "Named in error")
    (lost, kept) = (check_host("labhost", "3.3"), check_host("Lab host", "3.2"))
    expect lost.json_at("supported") == "false" and lost.json_at("withdrawn") == drop_notice
    expect kept.json_at("supported") == "true" and kept.json_at("withdrawn") == "null"
    expect check_host("Proxmox 8", "3.3").json_at("withdrawn") == "null"
  })
}

test "a deleted alias keeps its notice in later editions" with scenarios {
  with_server(() => {
    team = set_up_sample_edition()
    _ = team.engineer.delete("/aliases/{publish_alias(team, "Lab host", "ESXi 8")}")
    _ = publish(team.manager, alias_reason: "Named in error")
    if each(false, true) { _ = publish_alias(team, "PVE 8", "Proxmox 8") }
    for product in ["3.2", "3.3"] {
      verdict = check_host("Lab host", product)
      expect verdict.json_at("withdrawn") == drop_notice
        and verdict.json_at("unknown") == `["host"]`
    }
  })
}

test "the latest notice wins, and within an edition a withdrawal does" with scenarios {
  with_server(() => {
    team = set_up_sample_edition()
    id = publish_alias(team, "Lab host", "ESXi 8")
    (dropped_in, withdrawn_in) = each((3, 4), (4, 3), (3, 3))
    last = max(dropped_in, withdrawn_in)
    for edition in 3..=last {
      if edition == dropped_in {
        _ = team.engineer.delete("/aliases/{id}")
        _ = add_alias(team.engineer, "Lab host", "Proxmox 8")
      }

      if edition == withdrawn_in { _ = record(team.tester, ["Proxmox 8/Ubuntu 22.04/3.2/fail"]) }

      published = publish(
        team.manager,
        withdrawals: if edition == withdrawn_in { `[{"reason":"Restore hangs"}]` } else { none },
        alias_reason: if edition == dropped_in { "Named in error" } else { none },
      )
      expect published.int_at("edition") == edition
    }

    verdict = check_host("Lab host", "3.2")
    expect verdict.int_at("withdrawn.edition") == last
    expect verdict.text_at("withdrawn.reason")
      == if withdrawn_in == last { "Restore hangs" } else { "Named in error" }
  })
}

test "an alias that's added again hides no notice, unless it means another version" with scenarios {
  with_server(() => {
    team = set_up_team()
    _ = record_passes(team, [
      "ESXi 8/Debian 11/3.1,3.2",
      "ESXi 8/Debian 12/3.1",
      "ESXi 7/Debian 11/3.1",
    ])
    id = publish_alias(team, "vsphere 8", "ESXi 8")
    _ = record(team.tester, ["ESXi 8/Debian 11/3.2/fail"])
    _ = publish(team.manager, `[{"reason":"Restores lose data"}]`)
    _ = team.engineer.delete("/aliases/{id}")
    _ = publish(team.manager, alias_reason: "Spelling fixed")
    drop = `{"edition":3,"reason":"Spelling fixed"}`
    expect check_and_find("vSphere 8", "3.2").json_at("withdrawn") == drop

    (version, once_supported, never_supported) = each(
      ("ESXi 8", `{"edition":2,"reason":"Restores lose data"}`, "null"),
      ("ESXi 7", drop, drop),
    )
    _ = publish_alias(team, "vSphere 8", version)
    expect check_and_find("vSphere 8", "3.2").json_at("withdrawn") == once_supported
    other = check("vSphere 8", "Debian 12", "3.2")
    expect other.json_at("supported") == "false" and other.json_at("withdrawn") == never_supported
  })
}

test "a drop still counts for a setup with another of its aliases that isn't back" with scenarios {
  with_server(() => {
    Team { engineer, manager, .. } = set_up_edition([both_hosts])
    declared = [
      add_alias(engineer, "vSphere 8", "ESXi 8"),
      add_alias(engineer, "Bullseye", "Debian 11", "guest"),
    ]
    _ = publish(manager)
    for reply in declared { _ = engineer.delete("/aliases/{reply.text_at("id")}") }
    _ = publish(manager, alias_reason: "Named in error")
    _ = add_alias(engineer, "vSphere 8", "ESXi 8")
    expect publish(manager).int_at("edition") == 4
    expect check("vSphere 8", "Bullseye", "3.2").json_at("withdrawn") == drop_notice
  })
}
