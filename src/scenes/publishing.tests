// What a draft withdraws, the notices that it needs, and the editions that customers then see.
import server/scenarios { anonymous }
import ./helpers/replies { rows_at }
import ./helpers/requests { declare, exclude, publish, record, retract }
import ./helpers/setups {
  Team, both_hosts, publish_alias, record_passes, set_up_edition, set_up_team, with_server,
}

test "the draft says what would change and why, and each withdrawal needs a notice" with scenarios {
  with_server(() => {
    Team { tester, engineer, manager, .. } = set_up_team()
    passes = record(tester, [
      "KVM 6/Ubuntu 22/3.9/pass",
      "ESXi 7/Ubuntu 22/3.9/pass",
      "ESXi 8/Ubuntu 22/3.9/pass",
    ])
    expect publish(manager).status() == 201

    _ = retract(tester, passes.text_at("ids.0"))
    _ = exclude(manager, `{"host":"ESXi 7"}`)
    _ = record(tester, ["ESXi 8/Ubuntu 22/3.9/fail", "KVM 6/Windows 11/3.9/pass"])
    _ = declare(engineer, "product", "3.9", "3.10")
    draft = manager.get("/draft")
    expect rows_at(draft, "added.tested") == "KVM 6/Windows 11/3.9"
    expect rows_at(draft, "added.borrowed") == "KVM 6/Windows 11/3.10"
    expect rows_at(draft, "withdrawn.failed") == "ESXi 8/Ubuntu 22/3.9"
    expect rows_at(draft, "withdrawn.excluded") == "ESXi 7/Ubuntu 22/3.9"
    expect rows_at(draft, "withdrawn.without_evidence") == "KVM 6/Ubuntu 22/3.9"

    too_old = `{"selection":{"host":"esxi 7"},"reason":"End of life"}`
    refused = publish(manager, "[{too_old}]")
    expect refused.status() == 409 and refused.text_at("error") == "notice_needed"
    expect rows_at(refused, "unexplained") == "ESXi 8,KVM 6/Ubuntu 22/3.9"
    expect publish(manager, "[{too_old},{too_old}]").text_at("field") == "withdrawals[1]"

    published = publish(manager, "[{too_old},{`{"reason":"Under review"}`}]")
    expect published.int_at("edition") == 2
    expect published.text_at("withdrawals.0.reason") == "End of life"
    expect rows_at(published, "withdrawals.0.rows") == "ESXi 7/Ubuntu 22/3.9"
    expect rows_at(published, "withdrawals.1.rows") == "ESXi 8,KVM 6/Ubuntu 22/3.9"
  })
}

test "an unused alias_reason is reported before a missing notice" with scenarios {
  with_server(() => {
    Team { tester, manager, .. } = set_up_edition([both_hosts])
    _ = record(tester, ["ESXi 7/Debian 11/3.2/fail"])
    refused = publish(manager, alias_reason: "Named in error")
    expect refused.status() == 409 and refused.text_at("error") == "unused_notice"
    expect refused.text_at("field") == "alias_reason"
  })
}

test "an unused notice is reported before a missing alias_reason" with scenarios {
  with_server(() => {
    team = set_up_team()
    _ = record_passes(team, [both_hosts])
    _ = team.engineer.delete("/aliases/{publish_alias(team, "vSphere 8", "ESXi 8")}")
    refused = publish(team.manager, `[{"reason":"End of life"}]`)
    expect refused.status() == 409 and refused.text_at("error") == "unused_notice"
    expect refused.text_at("field") == "withdrawals[0]"
  })
}

test "customers see the latest edition and every earlier one, but not the draft" with scenarios {
  with_server(() => {
    Team { tester, manager, .. } = set_up_team()
    customer = anonymous()
    _ = record(tester, ["KVM 6/Ubuntu 22/3.9/pass", "KVM 6/Ubuntu 24/3.9/pass"])
    expect customer.get("/table").text_at("error") == "not_published"
    expect customer.get("/editions").int_at("items.size") == 0

    _ = publish(manager)
    first = customer.get("/table")
    expect rows_at(first, "rows") == "KVM 6/Ubuntu 22,Ubuntu 24/3.9"
      and not first.contains("manager")

    _ = record(tester, ["KVM 6/Ubuntu 22/3.9/fail"])
    expect customer.get("/table").body == first.body

    _ = publish(manager, `[{"reason":"Restores can hang"}]`)
    second = customer.get("/table")
    expect second.int_at("edition") == 2 and rows_at(second, "rows") == "KVM 6/Ubuntu 24/3.9"
    expect rows_at(second, "withdrawals.0.rows") == "KVM 6/Ubuntu 22/3.9"
    expect customer.get("/editions").json_at("items.0.withdrawals") == second.json_at("withdrawals")
    expect customer.get("/editions/1").body == first.body
    expect customer.get("/editions/{each(-1, 0, 3)}").status() == 404
  })
}

test "editions are listed newest first, a page at a time" with scenarios {
  with_server(() => {
    team = set_up_team()
    for product in ["3.1", "3.2", "3.3"] {
      _ = record_passes(team, ["ESXi 8/Debian 11/{product}"])
      _ = publish(team.manager)
    }

    first = anonymous().get("/editions?limit=2")
    expect first.int_at("items.size") == 2
    expect first.int_at("items.0.edition") == 3 and first.int_at("items.1.edition") == 2
    second = anonymous().get("/editions?limit=2&from={first.text_at("next")}")
    expect second.int_at("items.size") == 1 and second.int_at("items.0.edition") == 1
    expect second.json_at("next") == "null"

    for (limit, status) in [(1_000, 200), (0, 400), (1_001, 400)] {
      expect anonymous().get("/editions?limit={limit}").status() == status
    }
  })
}
