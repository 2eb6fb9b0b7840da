// How scenes begin. Each runs the real server on a simulated network, disk and clock.
import json
import server/scenarios { Reply, TestClient, start }
import ../../main
import ../../names { Name }
import ../../rows { Row }
import ./requests { add_alias, add_person, declare, log_in, publish, record }

pub fn with_server(scene: fn()) {
  scenarios.run(
    main.main,
    settings: ["ADMIN_NAME=admin", "ADMIN_PASSWORD=admin long password"],
    scene,
  )
}

// Starts from a store that an earlier release wrote. The scene is given someone who has every role.
pub fn with_earlier_store(files: [(Str, [u8])], scene: fn(TestClient)) {
  scenarios.run(main.main, autostart: false, () => {
    for (name, bytes) in files { scenarios.write_file("data/{name}", bytes) }
    _ = add_person(add_admin("successor"), "ann", ["tester", "engineer", "manager"])
    scene(log_in("ann"))
  })
}

// The operator restarts the server with a new name in its settings.
pub fn add_admin(name: Str) -> TestClient {
  start(["ADMIN_NAME={name}", "ADMIN_PASSWORD={name} long password"])
  log_in(name)
}

pub data Team { admin: TestClient, tester: TestClient, engineer: TestClient, manager: TestClient }

// One person for each role, and a small catalog.
pub fn set_up_team() -> Team {
  admin = log_in("admin")
  for role in ["tester", "engineer", "manager"] {
    expect add_person(admin, role, [role]).status() == 201
  }

  team = Team {
    admin,
    tester: log_in("tester"),
    engineer: log_in("engineer"),
    manager: log_in("manager"),
  }

  add_versions(team, "ESXi 7,ESXi 8,KVM 6/Ubuntu 22,Ubuntu 24,Windows 11/3.9,3.10")
  team
}

// Reads a row that's written as "ESXi 7,ESXi 8/Debian 11/3.2", as `replies.rows_at` writes one.
pub fn parse_row(row: Str) -> Row {
  cells = row.split('/').map(cell => cell.split(',').map(name => Name(name)))
  [hosts, guests, products] = cells else panic("a row has three cells")
  Row { hosts, guests, products }
}

pub fn add_versions(team: Team, row: Str) {
  expect team.engineer.post("/versions", json.encode(parse_row(row))).status() == 204
}

// Catalogs that many versions on each axis, whose names are the numbers from 0.
pub fn add_numbered_versions(team: Team, count: Int) {
  numbers = List.filled_by(count, i => "{i}").join(",")
  add_versions(team, "{numbers}/{numbers}/{numbers}")
}

// Catalogs the rows' versions, and records a pass for each of their combinations.
pub fn record_passes(team: Team, rows: List<Text>) -> Reply {
  for row in rows { add_versions(team, row) }
  passes = rows.flat_map(row => parse_row(row).combinations())
  recorded = record(team.tester, passes.map(c => "{c.host}/{c.guest}/{c.product}/pass"))
  expect recorded.status() == 201
  recorded
}

// Edition 1 has these rows, all of which passed.
pub fn set_up_edition(rows: List<Text>) -> Team {
  team = set_up_team()
  _ = record_passes(team, rows)
  expect publish(team.manager).int_at("edition") == 1
  team
}

pub const both_hosts = "ESXi 7,ESXi 8/Debian 11/3.2"

// Edition 1 has ESXi 7 and ESXi 8 with 3.2 and 3.3, and Proxmox 8 with 3.2, all with Ubuntu 22.04.
// ESXi 7 borrows its passes, and ESXi 9 and Ubuntu 24.04 are only in the catalog.
pub fn set_up_sample_edition() -> Team {
  team = set_up_team()
  add_versions(team, "ESXi 9/Ubuntu 24.04/3.3")
  _ = declare(team.engineer, "host", "ESXi 8", "ESXi 7")
  _ = record_passes(team, ["ESXi 8/Ubuntu 22.04/3.2,3.3", "Proxmox 8/Ubuntu 22.04/3.2"])
  expect publish(team.manager).int_at("edition") == 1
  team
}

// Returns the alias's id.
pub fn publish_alias(team: Team, alias: Str, version: Str) -> Text {
  id = add_alias(team.engineer, alias, version).text_at("id")
  expect publish(team.manager).status() == 201
  id
}

// Edition 2 has the alias "PVE 8", and edition 3 withdraws its version's one combination.
pub fn withdraw_aliased_host() {
  team = set_up_sample_edition()
  _ = publish_alias(team, "PVE 8", "Proxmox 8")
  _ = record(team.tester, ["Proxmox 8/Ubuntu 22.04/3.2/fail"])
  expect publish(team.manager, `[{"reason":"Restore hangs"}]`).int_at("edition") == 3
}
