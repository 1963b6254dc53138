// The routes with which leads give out and revoke the keys of hosts' agents. To server/api_keys,
// each host is a team.
import error
import json { Json }
import server/account
import server/api_keys
import server/http { Created, Reply, Request, Response, Staff }
import server/members
import server/verbs { Verbs }
import ./state { database }

pub fn add_routes(edit router: http.Router<Text>) {
  router.read("GET /hosts/:host/keys", list)
  router.with(members.slow, group => group.write("POST /hosts/:host/keys", create))
  router.write("DELETE /hosts/:host/keys/:id", revoke)
}

data KeyList is Json { keys: List<api_keys.Key> }

fn list(_: Staff<Text>, host: Str) -> KeyList {
  _ = error.found(database.state().hosts.get(host))
  KeyList { keys: api_keys.list(database.members(), :team(host)) }
}

data NewKey is Json { label: Text = "", password: account.Password? }

// A key outlasts the session that made it, so ten minutes after logging in this takes the password.
fn create(lead: Staff<Text>, request: Request, host: Str, new: NewKey) -> Response {
  api_keys.create(
    request,
    http.caller_of_staff(lead),
    new.password,
    new.label,
    database,
    password_grace: 10m,
    (state, _, key) => {
      _ = error.found(state.hosts.get(host))
      Created(key).respond()
    },
    rights: :team(host),
    prefix: "agent_",
  )
}

fn revoke(lead: Staff<Text>, request: Request, host: Str, id: Str) -> Response {
  database.write(request, lead, (_, tx) => {
    api_keys.revoke(edit tx, :team(host), id)
    http.empty(204)
  })
}
