// The routes for the fleet's hosts.
import error
import json { Json }
import server/http { Created, Reply, Request, Response, Staff }
import server/verbs { Verbs }
import ./names { HostName }
import ./state { database, Host }

pub fn add_routes(edit router: http.Router<Text>) { router.write("POST /hosts", add) }

data NewHost is Json { name: HostName }
data HostView is Json { name: Text, added_at: Moment }

fn view(name: Str, host: Host) -> HostView { HostView { name, added_at: host.added_at } }

fn add(lead: Staff<Text>, request: Request, new: NewHost) -> Response {
  database.write(request, lead, (state, tx) => {
    if state.hosts.has(new.name) { fail error.conflict("That host exists.", code: "taken") }
    host = Host { added_at: tx.now }
    state.hosts.insert(new.name, host)
    Created(view(new.name, host)).respond()
  })
}
