// The routes for the fleet's hosts.
import error
import json { Json }
import server/api_keys
import server/http { Created, Reply, Request, Response, SignedIn, Staff }
import server/members { Members }
import server/verbs { Verbs }
import ./agent_keys
import ./names { HostName }
import ./paging { Wanted }
import ./state { database, Host, Ignored }

pub fn add_routes(edit router: http.Router<Text>) {
  router.read("GET /hosts", list)
  router.write("POST /hosts", add)

  // On a slow machine, forgetting 10,000 lines with orders can pass the usual limit of a second.
  router.with(http.Options { cpu: 3s }, group => group.write("DELETE /hosts/:host", remove))
}

data NewHost is Json { name: HostName }

// An old `last_report` shows that the host's agent has stopped, or that its clock is wrong.
data HostView {
  name: Text,
  added_at: Moment,
  last_report: Moment?,
  last_ignored: Ignored?,
  orphaned_keys: Int,
}

HostView is Json { writes_null = true }

data Hosts is Json { hosts: List<HostView>, next: Text? }

fn view(name: Str, host: Host, people: Members) -> HostView {
  last_report = host.last_second.map(second => Moment.from_seconds(second))
  HostView {
    name,
    added_at: host.added_at,
    last_report,
    last_ignored: host.last_ignored,
    orphaned_keys: agent_keys.count_orphaned(people, name),
  }
}

fn list(_: SignedIn<Text>, request: Request, wanted: Wanted) -> Hosts {
  people = database.members()
  database.read(request, state => {
    page =
      state.hosts.all().page(wanted.from, wanted.limit, (name, host) => view(name, host, people))
    Hosts { hosts: page.items, next: page.next }
  })
}

fn add(lead: Staff<Text>, request: Request, new: NewHost) -> Response {
  database.write(request, lead, (state, tx) => {
    if state.hosts.has(new.name) { fail error.conflict("That host exists.", code: "taken") }
    host = Host { added_at: tx.now }
    state.hosts.insert(new.name, host)
    Created(view(new.name, host, tx.members)).respond()
  })
}

fn remove(lead: Staff<Text>, request: Request, host: Str) -> Response {
  database.write(request, lead, (state, tx) => {
    _ = error.found(state.hosts.get(host))
    state.hosts.remove(host)
    _ = state.lines.remove_range(:under(host))
    api_keys.revoke_team_keys(edit tx, host)
    http.empty(204)
  })
}
