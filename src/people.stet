// The routes with which leads invite and remove people.
import error
import json { Json }
import server/http { Created, Reply, Request, Response, Staff }
import server/members { Member }
import server/password_reset
import server/saved_state { Tx }
import server/verbs { Verbs }
import ./paging { Wanted }
import ./state { database, lead_role, State }

pub fn add_routes(edit router: http.Router<Text>) {
  router.read("GET /people", list)
  router.write("POST /people", invite)
  router.write("DELETE /people/:id", remove)
}

type Role = engineer | lead

// Someone is `invited` until they've chosen a password.
data Person is Json { id: Text, name: Text, role: Role, invited: Bool }
data People is Json { people: List<Person>, next: Text? }

fn view(member: Member) -> Person {
  role: Role = if member.role >= lead_role { :lead } else { :engineer }
  Person { id: member.id, name: member.name, role, invited: member.invited }
}

fn list(_: Staff<Text>, wanted: Wanted) -> People {
  page = database.members().list(wanted.from, wanted.limit)
  People { people: page.items.map(view), next: page.next }
}

data Invitation is Json { name: Text }

fn invite(lead: Staff<Text>, request: Request, invitation: Invitation) -> Response {
  database.write(request, lead, (state, tx) => {
    member = password_reset.invite(edit tx, invitation.name, members.as_staff(lead), database)
    state.inviters.put(member.id, tx.user_id)
    Created(view(member)).respond()
  })
}

// A lead may remove another lead, since nobody ranks higher. They can't remove themselves, so one
// is always left.
fn remove(lead: Staff<Text>, request: Request, id: Str) -> Response {
  database.write(request, lead, (state, tx) => {
    if id == tx.user_id {
      fail error.conflict("You can't remove yourself.", code: "is_self")
    }

    members.remove_account(edit tx, id, members.allowed_by_app(), database)
    state.inviters.remove(id)
    withdraw_invitations(edit state, edit tx, id)
    http.empty(204)
  })
}

// Otherwise a lead who has been removed could come back by an invitation that they'd kept.
fn withdraw_invitations(edit state: State, edit tx: Tx, lead_id: Str) {
  for (invitee, inviter) in state.inviters.all().to_list() {
    if inviter != lead_id { continue }
    state.inviters.remove(invitee)
    if tx.members.get(invitee)?.invited == true {
      members.remove_account(edit tx, invitee, members.allowed_by_app(), database)
    }
  }
}
