// What a draft withdraws, the notices that it needs, and the editions that customers then see.
import server/scenarios { anonymous }
import ./helpers/replies { rows_at }
import ./helpers/requests { declare, exclude, publish, record, retract }
import ./helpers/setups { Team, set_up_team, with_server }

test "the draft says what would change and why, and each withdrawal needs a notice" with scenarios {
  with_server(() => {
    Team { tester, engineer, manager, .. } = set_up_team()
    passes = record(tester, [
      "KVM 6/Ubuntu 22/3.9/pass",
      "ESXi 7/Ubuntu 22/3.9/pass",
      "ESXi 8/Ubuntu 22/3.9/pass",
    ])
    expect publish(manager).status() == 201

    _ = retract(tester, passes.text_at("ids.0"))
    _ = exclude(manager, `{"host":"ESXi 7"}`)
    _ = record(tester, ["ESXi 8/Ubuntu 22/3.9/fail", "KVM 6/Windows 11/3.9/pass"])
    _ = declare(engineer, "product", "3.9", "3.10")
    draft = manager.get("/draft")
    expect rows_at(draft, "added.tested") == "KVM 6/Windows 11/3.9"
    expect rows_at(draft, "added.borrowed") == "KVM 6/Windows 11/3.10"
    expect rows_at(draft, "withdrawn.failed") == "ESXi 8/Ubuntu 22/3.9"
    expect rows_at(draft, "withdrawn.excluded") == "ESXi 7/Ubuntu 22/3.9"
    expect rows_at(draft, "withdrawn.without_evidence") == "KVM 6/Ubuntu 22/3.9"

    too_old = `{"selection":{"host":"esxi 7"},"reason":"End of life"}`
    refused = publish(manager, "[{too_old}]")
    expect refused.status() == 409 and refused.text_at("error") == "notice_needed"
    expect rows_at(refused, "unexplained") == "ESXi 8,KVM 6/Ubuntu 22/3.9"
    expect publish(manager, "[{too_old},{too_old}]").text_at("field") == "withdrawals[1]"

    published = publish(manager, "[{too_old},{`{"reason":"Under review"}`}]")
    expect published.int_at("edition") == 2
    expect published.text_at("withdrawals.0.reason") == "End of life"
    expect rows_at(published, "withdrawals.0.rows") == "ESXi 7/Ubuntu 22/3.9"
    expect rows_at(published, "withdrawals.1.rows") == "ESXi 8,KVM 6/Ubuntu 22/3.9"
  })
}

test "customers see the latest edition and every earlier one, but not the draft" with scenarios {
  with_server(() => {
    Team { tester, manager, .. } = set_up_team()
    customer = anonymous()
    _ = record(tester, ["KVM 6/Ubuntu 22/3.9/pass", "KVM 6/Ubuntu 24/3.9/pass"])
    expect customer.get("/table").text_at("error") == "not_published"
    expect customer.get("/editions").int_at("items.size") == 0

    _ = publish(manager)
    first = customer.get("/table")
    expect rows_at(first, "rows") == "KVM 6/Ubuntu 22,Ubuntu 24/3.9"
      and not first.contains("manager")

    _ = record(tester, ["KVM 6/Ubuntu 22/3.9/fail"])
    expect customer.get("/table").body == first.body

    _ = publish(manager, `[{"reason":"Restores can hang"}]`)
    second = customer.get("/table")
    expect second.int_at("edition") == 2 and rows_at(second, "rows") == "KVM 6/Ubuntu 24/3.9"
    expect rows_at(second, "withdrawals.0.rows") == "KVM 6/Ubuntu 22/3.9"
    expect customer.get("/editions").json_at("items.0.withdrawals") == second.json_at("withdrawals")
    expect customer.get("/editions/1").body == first.body
    expect customer.get("/editions/{each(-1, 0, 3)}").status() == 404
  })
}
