// Helpers for the scripts, which run the built server.
import exec
import json { Json }
import settings
import web

data Login is Json { name: Text, password: Text }
data Session is Json { token: Text }
data NewKey is Json { key: Text }

pub fn check(holds: Bool, problem: Literal) {
  if not holds { panic("{problem}") }
}

// Starts the server, and waits until it says that it's ready.
pub fn start(more_settings: List<exec.EnvVar> = []) -> exec.Child {
  program = settings.program("PROGRAM") else panic("PROGRAM isn't set")
  options = exec.Start {
    output: :pipe,
    error: :discard,
    overrides: exec.any_environment(),
    settings: [
      exec.EnvVar { name: "LEAD_EMAIL", value: "lead@example.com" },
      exec.EnvVar { name: "LEAD_PASSWORD", value: "a long password" },
      exec.EnvVar { name: "PUBLIC_URL", value: "http://localhost" },
      exec.EnvVar { name: "MAIL_FROM", value: "desk@example.com" },
      exec.EnvVar { name: "SMTP", value: "log" },
    ] + more_settings,
  }

  :started(server) = exec.start(program, options) else panic("the server didn't start")
  check(Exec.stream(server, :output)?.next() is not none, "the server didn't start")
  server
}

fn client(token: Text) -> web.Client {
  url = settings.url("URL") else panic("URL isn't set")
  web.Client { site: web.site(url), auth: web.bearer_from_secret(copy token, url) }
}

pub fn anonymous() -> web.Client {
  web.Client { site: web.site(settings.url("URL") else panic("URL isn't set")) }
}

pub fn log_in() -> web.Client {
  login = Login { name: "lead@example.com", password: "a long password" }
  client(anonymous().post_json<Session>("/login", json.encode(login)).token)
}

// Adds a host, and returns its agent.
pub fn new_agent(lead: web.Client, host: Str) -> web.Client {
  _ = lead.post("/hosts", :json(json.object().put("name", host).finish()))
  client(lead.post_json<NewKey>("/hosts/{host}/keys", `{}`).key)
}
