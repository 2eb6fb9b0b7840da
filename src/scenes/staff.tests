// Accounts, roles and admins.
import server/scenarios { anonymous, kill, start }
import ../state { Role }
import ./helpers/replies { rows_at }
import ./helpers/requests { add_person, declare, log_in, record }
import ./helpers/setups { add_admin, add_versions, both_hosts, set_up_team, with_server }

test "only an admin adds people, who can log in after a crash" with scenarios {
  with_server(() => {
    admin = log_in("admin")
    added = add_person(admin, "tess", ["manager", "tester", "tester"])
    expect added.status() == 201 and added.json_at("roles") == `["tester","manager"]`
    expect add_person(admin, "tess", []).status() == 409
    expect add_person(admin, "bo", ["owner"]).status() == 400

    kill()
    start([])
    expect add_person(log_in("tess"), "bo", []).status() == 403
    expect add_person(anonymous(), "bo", []).status() == 401
  })
}

test "an admin lists people, changes their roles and removes them" with scenarios {
  with_server(() => {
    admin = log_in("admin")
    id = add_person(admin, "tess", ["tester"]).text_at("id")
    tess = log_in("tess")
    expect tess.put("/staff/{id}/roles", `{"roles":["manager"]}`).status() == 403
    expect admin.put("/staff/nobody/roles", `{"roles":[]}`).status() == 404
    expect admin.put("/staff/{id}/roles", `{"roles":["engineer"]}`).status() == 200
    expect admin.get("/staff").contains(`"name":"tess","roles":["engineer"]`)

    first = admin.get("/staff?limit=1")
    second = admin.get("/staff?limit=1&from={first.text_at("next")}")
    expect first.text_at("items.0.id") != second.text_at("items.0.id")

    expect admin.delete("/staff/{id}").status() == 204
    expect admin.delete("/staff/{id}").status() == 404
    expect tess.post("/logout", "").status() == 401
    expect admin.delete("/staff/{admin.get("/staff").text_at("items.0.id")}").status() == 403
  })
}

test "a new password replaces the one that the admin chose" with scenarios {
  with_server(() => {
    _ = add_person(log_in("admin"), "tess", [])
    change = `{"old_password":"tess long password","new_password":"only hers now"}`
    expect log_in("tess").put("/me/password", change).status() == 200
    expect anonymous().post("/login", `{"name":"tess","password":"tess long password"}`).status()
      == 401
    expect anonymous().post("/login", `{"name":"tess","password":"only hers now"}`).status() == 200
  })
}

test "an admin who has left can be removed by a new one" with scenarios {
  with_server(() => {
    former = log_in("admin")
    id = former.get("/staff").text_at("items.0.id")
    expect add_admin("successor").delete("/staff/{id}").status() == 204
    expect former.put("/staff/{id}/roles", `{"roles":["manager"]}`).status() == 401
  })
}

type AdminCount = Int where 1 <= it <= 3

test "whoever has had access, the operator can end it for good" (
  admin_count: AdminCount,
  roles: List<Role>,
  restarts: Bool,
) with scenarios {
  with_server(() => {
    var everyone: List<Text> = ["admin"]
    for i in 1..admin_count {
      expect add_person(add_admin("admin{i}"), "hire{i}", roles.map(role => role.name)).status()
        == 201
      everyone += ["admin{i}", "hire{i}"]
    }

    sessions = everyone.map(name => log_in(name))
    newest = add_admin("newest")
    if restarts { start([]) }
    listed = newest.get("/staff")
    own_id = listed.text_at("items.{everyone.size}.id")
    for i, session in sessions {
      expect session.delete("/staff/{own_id}").status() == 403
      expect newest.delete("/staff/{listed.text_at("items.{i}.id")}").status() == 204
      expect session.get("/draft").status() == 401
    }

    // Old settings don't bring anyone back.
    start(["ADMIN_NAME=admin", "ADMIN_PASSWORD=admin long password"])
    expect newest.get("/staff").int_at("items.size") == 1
  })
}

test "what someone recorded stays in force, under their name, once they're removed" with scenarios {
  with_server(() => {
    team = set_up_team()
    add_versions(team, both_hosts)
    id = add_person(team.admin, "tess", ["tester", "engineer"]).text_at("id")
    tess = log_in("tess")
    _ = record(tess, ["ESXi 8/Debian 11/3.2/pass"])
    _ = declare(tess, "host", "ESXi 8", "ESXi 7")
    before = team.manager.get("/draft")
    expect rows_at(before, "rows") == both_hosts

    expect team.admin.delete("/staff/{id}").status() == 204
    expect team.manager.get("/draft").body == before.body
    for path in ["/results", "/stand-ins"] {
      expect team.manager.get(path).text_at("items.0.recorded.by") == "tess"
    }
  })
}
