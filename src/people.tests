// Inviting and removing people, and adding leads.
import tasks
import server/scenarios { anonymous, move_clock, start }
import ./scene {
  add_host, choose_password, id_of, log_in, mailed_code, new_engineer, new_lead, send_invitation,
  try_login, with_server,
}

with scenarios

test "an invited engineer chooses a password, and can't invite anyone" {
  with_server(() => {
    lead = log_in("lead")
    code = mailed_code("ann", () => { expect send_invitation(lead, "ann").status() == 201 })
    expect lead.get("/people").json_at("people.1.invited") == "true"
    expect try_login("ann", "ann password").status() == 401

    expect choose_password(code, "ann password").status() == 200
    expect lead.get("/people").text_at("people.1.role") == "engineer"
    expect send_invitation(log_in("ann"), "bo").status() == 403
    expect send_invitation(lead, "ann").status() == 409
  })
}

test "people are listed in pages, with their roles" {
  with_server(() => {
    lead = log_in("lead")
    _ = send_invitation(lead, "ann")
    first = lead.get("/people?limit=1")
    expect first.text_at("people.0.role") == "lead"
    expect lead.get("/people?from={first.text_at("next")}").text_at("people.0.role") == "engineer"
  })
}

test "inviting someone again ends their first link" {
  with_server(() => {
    lead = log_in("lead")
    first = mailed_code("ann", () => { _ = send_invitation(lead, "ann") })
    second = mailed_code("ann", () => { expect send_invitation(lead, "ann").status() == 201 })
    expect choose_password(first, "ann password").status() == 403
    expect choose_password(second, "ann password").status() == 200
  })
}

test "an invitation lasts a week" {
  with_server(() => {
    code = mailed_code("ann", () => { _ = send_invitation(log_in("lead"), "ann") })
    move_clock(7 * 24h - 1m)
    expect anonymous().get("/reset?code={code}").status() == 200
    move_clock(2m)
    expect choose_password(code, "ann password").status() == 403
  })
}

test "starting with an engineer's address as the lead's changes neither their role nor password" {
  with_server(() => {
    lead = log_in("lead")
    _ = new_engineer(lead, "ann")
    start(["LEAD_EMAIL=ann@example.com", "LEAD_PASSWORD=another password"])

    ann = log_in("ann")
    expect try_login("ann", "another password").status() == 401
    people = lead.get("/people")
    expect people.text_at("people.1.name") == "ann@example.com"
    expect people.text_at("people.1.role") == "engineer"
    expect add_host(ann, "db1").status() == 403
  })
}

test "a removed engineer is shut out" {
  with_server(() => {
    lead = log_in("lead")
    ann = new_engineer(lead, "ann")
    path = "/people/{id_of("ann")}"
    expect lead.delete(path).status() == 204
    expect lead.delete(path).status() == 404
    expect ann.post("/logout", "").status() == 401
    expect try_login("ann", "ann password").status() == 401
  })
}

test "removing a lead withdraws their open invitations, and no others" {
  with_server(() => {
    (lead, other) = (log_in("lead"), new_lead("max"))
    _ = new_engineer(other, "ann")
    withdrawn = mailed_code("bo", () => { _ = send_invitation(other, "bo") })
    kept = mailed_code("cy", () => { _ = send_invitation(lead, "cy") })

    expect lead.delete("/people/{id_of("max")}").status() == 204
    expect choose_password(withdrawn, "bo password").status() == 403
    expect choose_password(kept, "cy password").status() == 200
    expect try_login("ann", "ann password").status() == 200
  })
}

test "one lead is left, even if two remove each other at once" {
  with_server(() => {
    leads = [log_in("lead"), new_lead("max")]
    ids = [id_of("lead"), id_of("max")]
    expect leads[0].delete("/people/{ids[0]}").status() == 409

    removals =
      simulate(only: [], () => tasks.map_index(2, i => leads[i].delete("/people/{ids[1 - i]}")))
    expect removals.count(reply => reply.status() == 204) == 1
    expect leads.count(lead => lead.get("/people").status() == 200) == 1
  })
}
