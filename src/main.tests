// These tests run the real server on a simulated network, disk and clock.
import json
import server/scenarios { Reply, TestClient, anonymous, as_user, kill, start }

fn with_server(scene: fn()) {
  scenarios.run(main, settings: ["ADMIN_NAME=admin", "ADMIN_PASSWORD=admin long password"], scene)
}

fn log_in(name: Str) -> TestClient {
  login = json.object().put("name", name).put("password", "{name} long password").finish()
  as_user(name).with_login(anonymous().post("/login", login))
}

fn add_person(admin: TestClient, name: Str, roles: List<Text>) -> Reply {
  person = json.object().put("name", name).put("password", "{name} long password")
  admin.post("/staff", person.put("roles", roles).finish())
}

test "only an admin adds people, who can log in after a crash" with scenarios {
  with_server(() => {
    admin = log_in("admin")
    added = add_person(admin, "tess", ["manager", "tester", "tester"])
    expect added.status() == 201 and added.json_at("roles") == `["tester","manager"]`
    expect add_person(admin, "tess", []).status() == 409
    expect add_person(admin, "bo", ["owner"]).status() == 400

    kill()
    start([])
    expect add_person(log_in("tess"), "bo", []).status() == 403
    expect add_person(anonymous(), "bo", []).status() == 401
  })
}
