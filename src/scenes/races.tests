// Publishing while others write, or while the machine fails.
import tasks
import server/scenarios { Reply, TestClient, anonymous }
import ./helpers/replies { aliases_at, draft_rows, rows_at }
import ./helpers/requests {
  add_alias, add_person, approval_of, exclude, log_in, publish, record, retract,
}
import ./helpers/setups {
  Team, both_hosts, set_up_edition, set_up_sample_edition, set_up_team, with_server,
}

// Sends the approval and the rival's request at once, and returns their replies in that order.
fn race(manager: TestClient, approval: Str, rival: concurrent fn() -> Reply) -> List<Reply> {
  tasks.map_index(2, i => if i == 0 { manager.post("/editions", approval) } else { rival() })
}

// `simulate` runs these many times. With `only: []` there are no faults, and just the order of the
// server's tasks changes.
test "when two managers publish at once, there's one edition" with scenarios {
  with_server(() => {
    Team { admin, tester, manager, .. } = set_up_team()
    _ = add_person(admin, "deputy", ["manager"])
    deputy = log_in("deputy")
    _ = record(tester, ["KVM 6/Ubuntu 22/3.9/pass"])
    approval = approval_of(manager.get("/draft"))
    replies = simulate(only: [], () => {
      race(manager, approval, () => deputy.post("/editions", approval))
    })

    expect replies.map(reply => reply.status()).sorted() == [201, 409]
    expect anonymous().get("/editions").int_at("items.size") == 1
  })
}

test "a failure that races with publishing either stops it, or comes after it" with scenarios {
  with_server(() => {
    Team { tester, manager, .. } = set_up_team()
    _ = record(tester, ["KVM 6/Ubuntu 22/3.9/pass"])
    approval = approval_of(manager.get("/draft"))
    replies = simulate(only: [], () => {
      race(manager, approval, () => record(tester, ["KVM 6/Ubuntu 22/3.9/fail"]))
    })

    draft = manager.get("/draft")
    expect replies[1].status() == 201 and rows_at(draft, "rows") == ""
    if replies[0].status() == 201 {
      expect rows_at(draft, "withdrawn.failed") == "KVM 6/Ubuntu 22/3.9"
      expect draft.text_at("follows.published.at")
        <= tester.get("/results").text_at("items.0.recorded.at")
    } else {
      expect replies[0].text_at("error") == "stale_draft" and draft.json_at("follows") == "null"
    }
  })
}

test "a new label that races with publishing either stops it, or comes after it" with scenarios {
  with_server(() => {
    Team { tester, manager, .. } = set_up_edition([both_hosts])
    _ = exclude(manager, `{"host":"ESXi 7"}`)
    approval = approval_of(manager.get("/draft"), `[{"reason":"End of life"}]`)
    replies = simulate(only: [], () => {
      race(manager, approval, () => record(tester, ["ESXi 7/Debian 11/3.2/fail"]))
    })

    draft = manager.get("/draft")
    if replies[0].status() == 201 {
      expect draft.text_at("follows.published.at")
        <= tester.get("/results").text_at("items.0.recorded.at")
    } else {
      expect replies[0].text_at("error") == "stale_draft"
      expect rows_at(draft, "withdrawn.failed") == "ESXi 7/Debian 11/3.2"
    }
  })
}

test "an alias's deletion that races with publishing either stops it, or comes after it"
    with scenarios {
  with_server(() => {
    Team { engineer, manager, .. } = set_up_sample_edition()
    id = add_alias(engineer, "Lab host", "ESXi 8").text_at("id")
    approval = approval_of(manager.get("/draft"))
    replies = simulate(only: [], () => {
      race(manager, approval, () => engineer.delete("/aliases/{id}"))
    })

    dropped = aliases_at(manager.get("/draft"), "aliases.dropped")
    if replies[0].status() == 201 {
      expect dropped == "Lab host=ESXi 8"
    } else {
      expect replies[0].text_at("error") == "stale_draft" and dropped == ""
    }
  })
}

// Each run has a different fault: a crash, a power loss, a full disk or a failed sync.
test "whatever fails, what's acknowledged is kept and a retry doesn't repeat it" with scenarios {
  with_server(() => {
    Team { tester, manager, .. } = set_up_team()
    _ = record(tester, ["KVM 6/Ubuntu 22/3.9/pass", "KVM 6/Ubuntu 24/3.9/pass"])
    _ = publish(manager)
    _ = record(tester, ["KVM 6/Ubuntu 22/3.9/fail"])
    approval = approval_of(manager.get("/draft"), `[{"reason":"It hangs"}]`)
    failures: List<Text> = ["ESXi 7/Ubuntu 22/3.9/fail", "ESXi 8/Ubuntu 22/3.9/fail"]
    publisher = manager.with_header("idempotency-key", "k")
    recorder = tester.with_header("idempotency-key", "k")
    replies = simulate(() => race(publisher, approval, () => record(recorder, failures)))

    // The new rows and their notice arrive together, or not at all.
    table = anonymous().get("/table")
    is_published = table.int_at("edition") == 2
    expect is_published or replies[0].end is not :status(201)
    expect rows_at(table, "rows").contains("Ubuntu 22") != is_published
    expect table.contains("It hangs") == is_published
    if replies[1].end is :status(201) { expect tester.get("/results").int_at("items.size") == 5 }

    retries = race(publisher, approval, () => record(recorder, failures))
    expect retries.all(reply => reply.status() == 201)
    expect anonymous().get("/table").int_at("edition") == 2
    expect tester.get("/results").int_at("items.size") == 5
  })
}

// The proof that work can be reused assumes that a read never sees a change that's then undone. If
// one did, a later change could bring back the same revision with other evidence.
test "whatever fails, no edition rests on a pass that wasn't saved" with scenarios {
  with_server(() => {
    Team { tester, manager, .. } = set_up_team()
    first = record(tester, ["KVM 6/Ubuntu 22/3.9/pass"]).text_at("ids.0")
    approval = approval_of(manager.get("/draft"))
    _ = retract(tester, first)
    simulate(() => {
      _ = tasks.map_index(3, i => match i {
        0 => record(tester, ["KVM 6/Ubuntu 22/3.9/pass"])
        1 => manager.post("/editions", approval)
        else => record(tester, ["ESXi 7/Ubuntu 22/3.9/fail"])
      })
    })

    if anonymous().get("/table").status() == 200 {
      expect draft_rows(manager) == "KVM 6/Ubuntu 22/3.9"
    }
  })
}
