// The page's table, and how many earlier editions' notices it shows.
import server/scenarios { TestClient, anonymous, wait }
import ./helpers/replies { earlier_section, expect_notices, read_history }
import ./helpers/requests { declare, exclude, publish, record }
import ./helpers/setups { Team, add_numbered_versions, set_up_team, with_server }

test "the page has the rows and the notices, escaped" with scenarios {
  with_server(() => {
    Team { tester, manager, .. } = set_up_team()
    _ = record(tester, ["KVM 6/Ubuntu 22/3.9/pass", "KVM 6/Ubuntu 24/3.9/pass"])
    _ = publish(manager)
    first = anonymous().get("/").body
    expect first.contains("Edition 1, published 2027-03-01.") and not first.contains("Withdrawn")
    expect first.contains(
      "<td><div>KVM 6</div></td><td><div>Ubuntu 22</div><div>Ubuntu 24</div></td>"
    )

    _ = record(tester, ["KVM 6/Ubuntu 22/3.9/fail"])
    _ = publish(manager, `[{"reason":"Disks <2 GB"}]`)
    (supported, withdrawn) = anonymous().get("/").body.cut_text("Withdrawn")
    expect not supported.contains("Ubuntu 22")
    expect withdrawn is some(rest)
      and rest.contains("Disks &lt;2 GB")
      and rest.contains("Ubuntu 22")
  })
}

test "a notice stays on the page when another edition is out" with scenarios {
  with_server(() => {
    Team { tester, engineer, manager, .. } = set_up_team()
    _ = declare(engineer, "host", "ESXi 8", "ESXi 7")
    _ = record(tester, ["ESXi 8/Ubuntu 22/3.9/pass"])
    _ = publish(manager)
    wait(24h)
    _ = record(tester, ["ESXi 7/Ubuntu 22/3.9/fail"])
    expect publish(manager, `[{"reason":"Restore hangs"}]`).int_at("edition") == 2
    expect earlier_section() is none

    wait(24h)
    _ = record(tester, ["ESXi 8/Ubuntu 22/3.10/pass"])
    expect publish(manager).int_at("edition") == 3
    expect not anonymous().get("/").contains("Withdrawn in this edition")
    expect earlier_section() is some(section)
      and section.contains("The table above is what holds today.")
      and section.contains("<h3>Edition 2, published 2027-03-02</h3><p>Restore hangs</p>")
      and section.contains("<div>ESXi 7</div></td><td><div>Ubuntu 22</div></td><td><div>3.9</div>")
      and not section.contains("left out")
  })
}

// Records the setups that an edition will withdraw. No two of them can share a row.
fn record_for_edition(tester: TestClient, edition: Int, count: Int, outcome: Str) {
  lines = List.filled_by(count, i => "{i % 32}/{i / 32}/{(i + i / 32 + edition) % 32}/{outcome}")
  for batch in lines.chunks(1_000) { expect record(tester, batch).status() == 201 }
}

// Publishes an edition for each count, whose notices have that many rows. The first has to be 0.
// One with several rows has two notices.
fn publish_history(row_counts: [Int]) {
  team = set_up_team()
  Team { tester, manager, .. } = team
  add_numbered_versions(team, 32)
  for i, count in row_counts {
    edition = i + 1
    _ = record(tester, ["KVM 6/Ubuntu 22/{edition}/pass"])
    record_for_edition(tester, edition, count, "fail")
    record_for_edition(tester, edition + 1, row_counts.get(i + 1) else 0, "pass")
    notices = [
      "\{\"selection\":\{\"host\":\"0\"},\"reason\":\"First <{edition}\"}",
      "\{\"reason\":\"Second <{edition}\"}",
    ]
    expect publish(manager, "[{notices.first_items(count).join(",")}]").int_at("edition") == edition
  }
}

type RowCount = Int where 0 <= it <= 2

test "the page has each earlier notice, or says where it is" (draws: [RowCount; 18])
    with scenarios {
  set_time_limit(5m)
  with_server(() => {
    counts = [0] + draws.map(draw => Int(draw))
    publish_history(counts)
    earlier = List.filled_by(18, i => 18 - i).filter(edition => counts[edition - 1] > 0)
    expect read_history() == (copy earlier.first_items(10), earlier.size > 10)
  })
}

test "the page shows ten earlier editions at most" with scenarios {
  with_server(() => {
    var counts = [0] + List.filled(12, 1)
    counts[10] = each(1, 1_000)
    publish_history(counts)
    shown: List<Int> = if counts[10] == 1 { [12, 11, 10, 9, 8, 7, 6, 5, 4, 3] } else { [12] }
    expect read_history() == (shown, true)

    page = anonymous().get("/").body
    latest = page.cut_text("Withdrawn in this edition").1 else panic("edition 13 has a notice")
    expect_notices(latest.cut_text("Withdrawn in earlier editions").0, 13)
  })
}

test "the page shows whole earlier editions, up to 1,000 rows" with scenarios {
  set_time_limit(120s)
  cases: List<(List<Int>, List<Int>, Bool)> = [
    ([0, 999, 1, 2], [3, 2], false),  // The latest edition's rows don't count.
    ([0, 1, 1_000, 0], [3], true),
    ([0, 1, 1_001, 0], [], true),
  ]

  (counts, shown, leaves_out) = each(cases)
  with_server(() => {
    publish_history(counts)
    expect read_history() == (shown, leaves_out)
  })
}

// Editions 2 and 3 each withdraw 12 rows, with that many names in all. Edition 4 withdraws nothing.
fn publish_wide_notices(name_counts: [Int; 2]) {
  team = set_up_team()
  Team { tester, manager, .. } = team
  add_numbered_versions(team, 1_000)
  for row in 0..24 {
    product_count = (name_counts[row / 12] + row % 12) / 12 - 2
    _ = record(tester, List.filled_by(product_count, product => "{row}/{row}/{product}/pass"))
  }

  _ = publish(manager)
  for first in [0, 12] {
    for row in first..first + 12 { _ = exclude(manager, "\{\"host\":\"{row}\"}") }
    expect publish(manager, `[{"reason":"Too old"}]`).int_at("withdrawals.0.rows.size") == 12
  }

  _ = record(tester, ["KVM 6/Ubuntu 22/3.9/pass"])
  expect publish(manager).int_at("edition") == 4
}

test "the page shows whole earlier editions, up to 20,000 names" with scenarios {
  set_time_limit(120s)
  cases: List<(Int, Int, List<Int>, Bool)> = [
    (12_000, 12_000, [3], true),
    (8_000, 12_000, [3, 2], false),
    (8_001, 12_000, [3], true),
  ]

  (second, third, shown, leaves_out) = each(cases)
  with_server(() => {
    publish_wide_notices([second, third])
    expect read_history() == (shown, leaves_out)
  })
}
