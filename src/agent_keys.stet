// The routes with which leads give out and revoke the keys of hosts' agents. To server/api_keys,
// each host is a team.
import error
import format
import json { Json }
import server/account
import server/api_keys
import server/http { Created, Reply, Request, Response, Staff }
import server/members { Members }
import server/verbs { Verbs }
import ./state { database }

pub fn add_routes(edit router: http.Router<Text>) {
  router.read("GET /hosts/:host/keys", list)
  router.with(members.slow, group => group.write("POST /hosts/:host/keys", create))
  router.write("DELETE /hosts/:host/keys/:id", revoke)
}

data KeyView is Json { key: format.Flat<api_keys.Key>, orphaned: Bool }
data KeyList is Json { keys: List<KeyView> }

fn list(_: Staff<Text>, host: Str) -> KeyList {
  _ = error.found(database.state().hosts.get(host))
  people = database.members()
  keys = api_keys.list(people, :team(host))
  KeyList {
    keys: keys.map(key => KeyView { key: format.Flat(key), orphaned: is_orphaned(key, people) }),
  }
}

// Every listed key works, since none expires and a revoked one is deleted.
pub fn count_orphaned(people: Members, host: Str) -> Int {
  api_keys.list(people, :team(host)).count(key => is_orphaned(key, people))
}

// Whether the key's maker has been removed. If their address is invited again, it gets a new id.
fn is_orphaned(key: api_keys.Key, people: Members) -> Bool {
  not (key.creator is some(id) and people.get(id) is not none)
}

data NewKey is Json { label: Text = "", password: account.Password? }

// A key outlasts the session that made it, so ten minutes after logging in this takes the password.
fn create(lead: Staff<Text>, request: Request, host: Str, new: NewKey) -> Response {
  api_keys.create(
    request,
    http.caller_of_staff(lead),
    new.password,
    new.label,
    database,
    password_grace: 10m,
    (state, _, key) => {
      _ = error.found(state.hosts.get(host))
      Created(key).respond()
    },
    rights: :team(host),
    prefix: "agent_",
  )
}

fn revoke(lead: Staff<Text>, request: Request, host: Str, id: Str) -> Response {
  database.write(request, lead, (_, tx) => {
    api_keys.revoke(edit tx, :team(host), id)
    http.empty(204)
  })
}
