// A manager publishes just the draft that they read. This is rule 5 of NOTES.md.
import server/scenarios { anonymous }
import ./helpers/replies { rows_at }
import ./helpers/requests { approval_of, declare, exclude, publish, record, retract }
import ./helpers/setups {
  Team, both_hosts, record_passes, set_up_edition, set_up_team, with_server,
}

test "a manager publishes only the draft that they saw, and only once" with scenarios {
  with_server(() => {
    Team { tester, manager, .. } = set_up_team()
    expect publish(manager).text_at("error") == "no_changes"

    _ = record(tester, ["KVM 6/Ubuntu 22/3.9/pass"])
    outdated = approval_of(manager.get("/draft"))
    _ = record(tester, ["KVM 6/Ubuntu 24/3.9/pass"])
    expect manager.post("/editions", outdated).text_at("error") == "stale_draft"

    // These leave the rows as they were.
    approval = approval_of(manager.get("/draft"))
    _ = record(tester, ["KVM 6/Ubuntu 24/3.9/pass", "KVM 6/Windows 11/3.9/fail"])
    expect tester.post("/editions", approval).status() == 403
    for _ in 0..2 {
      published = manager.with_header("idempotency-key", "k").post("/editions", approval)
      expect published.status() == 201 and published.int_at("edition") == 1
      expect rows_at(published, "rows") == "KVM 6/Ubuntu 22,Ubuntu 24/3.9"
    }

    expect manager.post("/editions", approval).text_at("error") == "stale_draft"
    expect publish(manager).text_at("error") == "no_changes"
    expect tester.get("/draft").text_at("follows.published.by") == "manager"
  })
}

test "an old approval can't bring back a setup that has since failed" with scenarios {
  with_server(() => {
    Team { tester, engineer, manager, .. } = set_up_team()
    _ = declare(engineer, "host", "ESXi 8", "ESXi 7")
    _ = record(tester, ["ESXi 8/Ubuntu 22/3.9/pass"])
    first = approval_of(manager.get("/draft"))
    expect rows_at(manager.post("/editions", first), "rows") == "ESXi 7,ESXi 8/Ubuntu 22/3.9"

    _ = record(tester, ["ESXi 7/Ubuntu 22/3.9/fail"])
    expect publish(manager, `[{"reason":"Restore hangs"}]`).int_at("edition") == 2
    expect manager.post("/editions", first).text_at("error") == "stale_draft"
    expect rows_at(anonymous().get("/table"), "rows") == "ESXi 8/Ubuntu 22/3.9"
  })
}

test "a draft is stale once what it withdraws has another label" with scenarios {
  with_server(() => {
    Team { tester, manager, .. } = set_up_edition([both_hosts])
    _ = exclude(manager, `{"host":"ESXi 7"}`)
    seen = manager.get("/draft")
    _ = record(tester, ["ESXi 8/Debian 11/3.2/pass"])
    expect manager.get("/draft").body == seen.body

    _ = record(tester, ["ESXi 7/Debian 11/3.2/fail"])
    refused = manager.post("/editions", approval_of(seen, `[{"reason":"End of life"}]`))
    expect refused.status() == 409 and refused.text_at("error") == "stale_draft"
    expect anonymous().get("/table").int_at("edition") == 1

    draft = manager.get("/draft")
    expect draft.text_at("id") != seen.text_at("id")
    expect rows_at(draft, "withdrawn.failed") == "ESXi 7/Debian 11/3.2"
    expect publish(manager, `[{"reason":"Restores hang"}]`).int_at("edition") == 2
  })
}

test "a draft is stale once what it adds has another label" with scenarios {
  with_server(() => {
    team = set_up_team()
    Team { tester, engineer, manager, .. } = team
    passes = record_passes(team, [both_hosts])
    _ = declare(engineer, "host", "ESXi 8", "ESXi 7")
    seen = manager.get("/draft")
    expect rows_at(seen, "added.tested") == "ESXi 7,ESXi 8/Debian 11/3.2"

    _ = retract(tester, passes.text_at("ids.0"))
    draft = manager.get("/draft")
    expect draft.json_at("rows") == seen.json_at("rows")
    expect rows_at(draft, "added.borrowed") == "ESXi 7/Debian 11/3.2"
    refused = manager.post("/editions", approval_of(seen))
    expect refused.status() == 409 and refused.text_at("error") == "stale_draft"
  })
}
