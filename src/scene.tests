// Helpers for the tests that run the real server on a simulated network, disk and clock.
import json
import server/scenarios {
  Reply, TestClient, anonymous, as_user, becomes_true, checkpoint, kill, last_as_reply,
  mail_relay_address, start, wait,
}
import ./main

pub fn with_server(scene: fn()) {
  scenarios.run(
    main.main,
    settings: [
      "LEAD_EMAIL=lead@example.com",
      "LEAD_PASSWORD=lead password",
      "PUBLIC_URL=https://desk.example.com/",
      "MAIL_FROM=desk@example.com",
      "SMTP={mail_relay_address("smtp")}",
    ],
    scene,
  )
}

pub fn try_login(name: Str, password: Str) -> Reply {
  login = json.object().put("name", "{name}@example.com").put("password", password)
  anonymous().post("/login", login.finish())
}

pub fn log_in(name: Str) -> TestClient {
  as_user(name).with_login(try_login(name, "{name} password"))
}

// Calls `ask`, and returns the code in the link that's then mailed to this person.
pub fn mailed_code(name: Str, ask: fn()) -> Text {
  since = checkpoint()
  ask()
  to = "MAIL {name}@example.com"
  expect becomes_true(20s, () => not since.outgoing_calls(to).is_empty())
  body = last_as_reply(since.outgoing_calls(to)).body
  code = body.cut_text("https://desk.example.com/reset?code=").1 else panic("the mail has no link")
  code.trim()
}

pub fn choose_password(code: Str, password: Str) -> Reply {
  anonymous().post("/reset", "code={code}&password={password.percent_encode()}", :form)
}

pub fn send_invitation(lead: TestClient, name: Str) -> Reply {
  lead.post("/people", json.object().put("name", "{name}@example.com").finish())
}

// Invites an engineer, who accepts and logs in.
pub fn new_engineer(lead: TestClient, name: Str) -> TestClient {
  code = mailed_code(name, () => { expect send_invitation(lead, name).status() == 201 })
  expect choose_password(code, "{name} password").status() == 200
  log_in(name)
}

// A further lead is added by starting the server with other settings.
pub fn new_lead(name: Str) -> TestClient {
  kill()
  start(["LEAD_EMAIL={name}@example.com", "LEAD_PASSWORD={name} password"])
  log_in(name)
}

pub fn id_of(name: Str) -> Text { try_login(name, "{name} password").text_at("id") }

pub fn add_host(lead: TestClient, name: Str) -> Reply {
  lead.post("/hosts", json.object().put("name", name).finish())
}

// Under the policy that a fleet starts with, `storm` only just drains a full bucket, and `loud` is
// far more than that takes.
pub const storm = 300_000
pub const loud = 900_000

// The paths of two lines.
pub const disk = "/hosts/db1/lines/disk"
pub const nic = "/hosts/db1/lines/nic"

pub fn this_second() -> Int { checkpoint().at / 1000 }

pub fn next_second() { wait(Duration.from_ms(1100 - checkpoint().at % 1000)) }

// Tests send their reports through an Agent:
// - `report`, if no time has to pass.
// - `tick`, if reports have to keep pace with the clock, as they do for a hold to end.
// - `repeat`, to send the last of those again.
// - `send`, to choose the second or the JSON, to see the whole reply, or if the report may fail.
//
// The first three return the lines to mask, as `mask_in` does.
pub type Agent { pub readonly client: TestClient, next_second: Int, last_body: Text = "" }

// Its reports are numbered from 30 seconds ago.
pub fn Agent.new(take client: TestClient) -> Agent {
  Agent { client, next_second: this_second() - 30 }
}

// Adds a host, and returns its agent.
pub fn new_agent(lead: TestClient, host: Str) -> Agent {
  expect add_host(lead, host).status() == 201
  Agent(as_user(host).with_login(lead.post("/hosts/{host}/keys", "\{}"), token_at: "key"))
}

// Reports the agent's next second at once, and expects that to be counted.
pub fn Agent.report(edit self, counts: List<(Text, Int)>, replaced: List<Text> = []) -> Text {
  @last_body = report_body(@next_second, counts, replaced)
  @next_second += 1
  reply = @send(@last_body)
  expect reply.json_at("counted") == "true"
  mask_in(reply)
}

// Waits for the clock's next second, and reports that.
pub fn Agent.tick(edit self, counts: List<(Text, Int)>, replaced: List<Text> = []) -> Text {
  next_second()
  @next_second = this_second()
  @report(counts, replaced)
}

pub fn Agent.repeat(self) -> Text {
  reply = @send(@last_body)
  expect reply.json_at("counted") == "false"
  mask_in(reply)
}

// This expects nothing, and the agent doesn't remember it.
pub fn Agent.send(self, body: Str) -> Reply { @client.post("/reports", body) }

pub fn report_body(second: Int, counts: List<(Text, Int)>, replaced: List<Text> = []) -> Text {
  var fields = json.object()
  for (line, count) in counts { fields = fields.put(line, count) }
  var body = json.object().put("second", second).object("counts", fields)
  if not replaced.is_empty() { body = body.put("replaced", replaced) }
  body.finish()
}

// A body for this second, with `counts` and any fields that follow it just as they're written.
pub fn raw_body(counts: Str) -> Text { "\{\"second\":{this_second()},\"counts\":{counts}}" }

// The lines to mask, with commas between them.
pub fn mask_in(reply: Reply) -> Text {
  List.filled_by(reply.int_at("mask.size"), i => reply.text_at("mask.{i}")).join(",")
}

// Reports silence until nothing is masked, and returns how many seconds that took.
pub fn Agent.seconds_to_release(edit self) -> Int {
  for seconds in 1..200 {
    if @tick([]) == "" { return seconds }
  }

  panic("the line was never released")
}

// `path` is a line's.
pub fn give_order(person: TestClient, path: Str, action: Str, seconds: Int? = none) -> Reply {
  var fields = json.object().put("action", action).put("reason", "ticket 41")
  if seconds is some(length) { fields = fields.put("seconds", length) }
  person.put("{path}/order", fields.finish())
}

pub fn lift_order(person: TestClient, path: Str) -> Int { person.delete("{path}/order").status() }

// The names of the lines in a list, with commas between them.
pub fn listed(person: TestClient, path: Str) -> Text {
  page = person.get(path)
  List.filled_by(page.int_at("lines.size"), i => page.text_at("lines.{i}.line")).join(",")
}

pub fn moment_at(reply: Reply, field: Str) -> Moment { json.decode<Moment>(reply.json_at(field)) }

pub fn hold_length(line: Reply) -> Duration {
  moment_at(line, "hold.until") - moment_at(line, "hold.since")
}
