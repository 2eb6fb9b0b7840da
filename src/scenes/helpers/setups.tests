// How scenes begin. Each runs the real server on a simulated network, disk and clock.
import server/scenarios { TestClient, start }
import ../../main
import ./requests { add_person, log_in }

pub fn with_server(scene: fn()) {
  scenarios.run(
    main.main,
    settings: ["ADMIN_NAME=admin", "ADMIN_PASSWORD=admin long password"],
    scene,
  )
}

// An earlier release wrote this store. It has the hosts "ESXi 8" and "ESXi8", the guest Debian 11
// and the products 3.1 and 3.2. All four combinations have passed, and are in edition 1.
const two_spellings = embed "../../../test/two_spellings/"

// The scene is given someone who has every role.
pub fn with_two_spellings(scene: fn(TestClient)) {
  scenarios.run(main.main, autostart: false, () => {
    for (name, bytes) in two_spellings { scenarios.write_file("data/{name}", bytes) }
    _ = add_person(add_admin("successor"), "ann", ["tester", "engineer", "manager"])
    scene(log_in("ann"))
  })
}

// The operator restarts the server with a new name in its settings.
pub fn add_admin(name: Str) -> TestClient {
  start(["ADMIN_NAME={name}", "ADMIN_PASSWORD={name} long password"])
  log_in(name)
}

pub data Team { admin: TestClient, tester: TestClient, engineer: TestClient, manager: TestClient }

// One person for each role, and a small catalog.
pub fn set_up_team() -> Team {
  admin = log_in("admin")
  for role in ["tester", "engineer", "manager"] {
    expect add_person(admin, role, [role]).status() == 201
  }

  team = Team {
    admin,
    tester: log_in("tester"),
    engineer: log_in("engineer"),
    manager: log_in("manager"),
  }

  versions = """
    \{"hosts": ["ESXi 7", "ESXi 8", "KVM 6"], "guests": ["Ubuntu 22", "Ubuntu 24", "Windows 11"],
     "products": ["3.9", "3.10"]}
    """
  expect team.engineer.post("/versions", versions).status() == 204
  team
}
