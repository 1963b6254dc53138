import tasks
import server/scenarios { TestClient, kill, start }
import ./scene {
  choose_password, id_of, send_invitation, log_in, mailed_code, new_engineer, try_login,
  with_server,
}

with scenarios

// A further lead is added by starting the server with other settings.
fn second_lead() -> TestClient {
  kill()
  start(["LEAD_EMAIL=max@example.com", "LEAD_PASSWORD=max password"])
  log_in("max")
}

test "an invited engineer chooses a password, and can't invite anyone" {
  with_server(() => {
    lead = log_in("lead")
    code = mailed_code("ann", () => { expect send_invitation(lead, "ann").status() == 201 })
    expect lead.get("/people").json_at("people.1.invited") == "true"
    expect try_login("ann", "ann password").status() == 401

    expect choose_password(code, "ann password").status() == 200
    expect lead.get("/people").text_at("people.1.role") == "engineer"
    expect send_invitation(log_in("ann"), "bo").status() == 403
    expect send_invitation(lead, "ann").status() == 409
  })
}

test "a removed engineer is shut out" {
  with_server(() => {
    lead = log_in("lead")
    ann = new_engineer(lead, "ann")
    path = "/people/{id_of("ann")}"
    expect lead.delete(path).status() == 204
    expect lead.delete(path).status() == 404
    expect ann.post("/logout", "").status() == 401
    expect try_login("ann", "ann password").status() == 401
  })
}

test "removing a lead withdraws their open invitations, and no others" {
  with_server(() => {
    (lead, other) = (log_in("lead"), second_lead())
    _ = new_engineer(other, "ann")
    withdrawn = mailed_code("bo", () => { _ = send_invitation(other, "bo") })
    kept = mailed_code("cy", () => { _ = send_invitation(lead, "cy") })

    expect lead.delete("/people/{id_of("max")}").status() == 204
    expect choose_password(withdrawn, "bo password").status() == 403
    expect choose_password(kept, "cy password").status() == 200
    expect try_login("ann", "ann password").status() == 200
  })
}

test "one lead is left, even if two remove each other at once" {
  with_server(() => {
    leads = [log_in("lead"), second_lead()]
    ids = [id_of("lead"), id_of("max")]
    expect leads[0].delete("/people/{ids[0]}").status() == 409

    removals =
      simulate(only: [], () => tasks.map_index(2, i => leads[i].delete("/people/{ids[1 - i]}")))
    expect removals.count(reply => reply.status() == 204) == 1
    expect leads.count(lead => lead.get("/people").status() == 200) == 1
  })
}
