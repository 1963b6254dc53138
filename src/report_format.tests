// The ways in which agents write their reports, and which of those are refused.
import server/scenarios { anonymous, wait }
import ./scene { Agent, listed, log_in, mask_in, with_server }

with scenarios

test "a count may have a point or an exponent" {
  with_server(() => {
    lead = log_in("lead")
    var agent = Agent(lead, "db1")
    reply = agent.send(`{"a":2.9E5,"b":1e+05,"c":2900000e-1,"nic":1.0E7}`)
    expect reply.json_at("counted") == "true" and mask_in(reply) == "nic"
    for (line, level) in [("a", 10_000), ("b", 200_000), ("c", 10_000)] {
      expect lead.get("/hosts/db1/lines/{line}").int_at("level") == level
    }

    expect mask_in(agent.send(`{"big":9.223372036854775807e18}`)) == "big,nic"
  })
}

test "half of a surrogate pair in a name is read as U+FFFD" {
  with_server(() => {
    lead = log_in("lead")
    var agent = Agent(lead, "db3")
    reply = agent.send(`{"eth\udcff":1,"nic":900000},"replaced":["x\ud83d"]`)
    expect reply.json_at("counted") == "true" and mask_in(reply) == "nic"
    expect reply.json_at("ignored") == "[\"eth\u{fffd}\"]"
    expect listed(lead, "/hosts/db3/lines") == "nic"
    hosts = lead.get("/hosts")
    expect hosts.int_at("hosts.0.last_ignored.count") == 1
    expect hosts.text_at("hosts.0.last_ignored.line") == "eth\u{fffd}"

    expect agent.send(`{"eth\udcff":1,"eth\udcfe":1}`).status() == 400
  })
}

test "a count may be in quotes only if it's too large for JavaScript" {
  with_server(() => {
    var agent = Agent(log_in("lead"), "db1")
    expect mask_in(agent.send(`{"a":"9007199254740992","b":"9223372036854775807"}`)) == "a,b"
    for count in ["9007199254740991", "9223372036854775808", "9.223372036854775807e18"] {
      expect agent.send("\{\"c\":\"{count}\"}").status() == 400
    }
  })
}

test "a malformed report is refused whole, and the service stays healthy" {
  with_server(() => {
    lead = log_in("lead")
    var agent = Agent(lead, "db2")
    for count in ["15e-1", "-1e3", "9.223372036854775808e18", "1e999999999", `"900000"`, "NaN"] {
      expect agent.send("\{\"a\":{count},\"nic\":900000}").status() == 400
    }

    for counts in [
      `{"nic":900000,}`,
      `{/**/}`,
      `{"a":null}`,
      `[["a",1]]`,
      `null`,
      `{},"counts":{}`,
    ] {
      expect agent.send(counts).status() == 400
    }

    unknown = agent.send(`{"nic":900000},"version":"1.2"`)
    expect unknown.status() == 400 and unknown.text_at("error") == "unknown_name"
    expect agent.send(`{"a":-1}`).text_at("field") == "counts.a"
    expect agent.send(`{"a":1,"a":1}`).text_at("field") == "counts.a"
    expect agent.send(`{},"replaced":["a",7]`).text_at("field") == "replaced[1]"

    second = agent.next_second
    bodies = [
      "\{\"second\":{second}}",
      "\{\"counts\":\{}}",
      "\{\"second\":{second}e0,\"counts\":\{}}",
      "\{\"second\":\"{second}\",\"counts\":\{}}",
      "\u{feff}\{\"second\":{second},\"counts\":\{}}",
    ]

    for body in bodies { expect agent.client.post("/reports", body).status() == 400 }
    not_utf8 = concat(["\{\"second\":{second},\"counts\":\{\"a", [u8(0xff)], "\":1}}"])
    expect agent.client.call_with_bytes("POST", "/reports", not_utf8).status() == 400

    expect listed(lead, "/hosts/db2/lines") == ""
    expect lead.get("/hosts").json_at("hosts.0.last_report") == "null"
    wait(1s)
    expect anonymous().get("/healthz").status() == 200
  })
}
