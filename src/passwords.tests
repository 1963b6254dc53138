import server/scenarios { anonymous, checkpoint, consistently, wait }
import ./scene { add_host, choose_password, log_in, mailed_code, try_login, with_server }

with scenarios

fn ask_for_link(name: Str) {
  body = json.object().put("name", "{name}@example.com").finish()
  expect anonymous().post("/forgot", body).status() == 202
}

test "a mailed link sets a new password once, and ends the old sessions" {
  with_server(() => {
    lead = log_in("lead")
    since = checkpoint()
    code = mailed_code("lead", () => ask_for_link("lead"))
    expect anonymous().get("/reset?code={code}").contains("<form")

    refused = choose_password(code, "short")
    expect refused.status() == 400 and refused.contains("<form")
    expect choose_password(code, "a better password").status() == 200

    expect choose_password(code, "a thief's password").status() == 403
    expect anonymous().get("/reset?code={code}").status() == 403
    expect add_host(lead, "db1").status() == 401
    expect try_login("lead", "lead password").status() == 401
    expect try_login("lead", "a better password").status() == 200
    expect not since.was_logged(code)
  })
}

test "a link for a forgotten password lasts an hour" {
  with_server(() => {
    code = mailed_code("lead", () => ask_for_link("lead"))
    wait(61m)
    expect choose_password(code, "a better password").status() == 403
  })
}

test "a stranger's address gets the same answer, and no mail" {
  with_server(() => {
    since = checkpoint()
    ask_for_link("stranger")
    _ = mailed_code("lead", () => ask_for_link("lead"))
    expect consistently(20s, () => since.outgoing_calls("MAIL").size == 1)
  })
}
