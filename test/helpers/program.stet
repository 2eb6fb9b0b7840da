// Starts the built server for a script, and signs in to it. A script starts in an empty folder,
// with the program's path in PROGRAM and its address in URL.
import exec
import json { Json }
import settings
import web

// The server's limits, from NOTES.md.
pub const version_count = 2_000
pub const combination_count = 200_000
pub const result_count = 500_000  // before repeated passes are skipped

data Login is Json { name: Text = "admin", password: Text = "a long password" }
data Session is Json { id: Text, token: Text }

pub fn start(data_folder: Str = "data") -> exec.Child {
  path = settings.program("PROGRAM") else panic("PROGRAM isn't set")
  options = exec.Start {
    output: :pipe,
    overrides: exec.any_environment(),
    env: [
      exec.Variable { name: "ADMIN_NAME", value: Login {}.name },
      exec.Variable { name: "ADMIN_PASSWORD", value: Login {}.password },
      exec.Variable { name: "DATA", value: "{Env.get("DATA") else "."}/{data_folder}" },
    ],
  }

  :started(server) = exec.start(path, options) else panic("the server didn't start")
  if Exec.stream(server, :output)?.next() is none { panic("the server didn't start") }
  server
}

// Returns a customer's client, and one for someone who has every role.
pub fn clients() -> (web.Client, web.Client) {
  url = settings.url("URL") else panic("URL isn't set")
  customer = web.Client { site: web.site(url), timeout: 120s }
  var api = copy customer
  session = api.post_json<Session>("/login", json.encode(Login {}))
  api.auth = web.bearer_from_secret(copy session.token, url)
  roles = web.Request { method: "PUT", body: :json(`{"roles":["tester","engineer","manager"]}`) }
  _ = api.request("/staff/{session.id}/roles", roles)
  (customer, api)
}
