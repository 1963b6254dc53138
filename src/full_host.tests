// A host with 10,000 lines, where a new line can only take the place of a spare one.
// full_host_model.tests compares one with a plain model.
import json
import tasks
import server/scenarios { TestClient, wait }
import ./policy { first_policy }
import ./scene {
  give_order, log_in, loud, mask_in, new_agent, report_body, storm, this_second, with_server,
}

with scenarios

// A line that raises this many isn't quarantined, but its bucket takes three seconds to fill again,
// and until then it can't make room for another.
const busy = 200_000

fn name_of(index: Int) -> Text { "v{index.zero_pad(4)}" }

fn ten_thousand(count: Int = 1) -> List<(Text, Int)> {
  List.filled_by(10_000, index => (name_of(index), count))
}

fn tune(person: TestClient, host: Str, line: Str) -> Int {
  person.put("/hosts/{host}/lines/{line}/policy", json.encode(first_policy)).status()
}

fn status_of(person: TestClient, host: Str, line: Str) -> Int {
  person.get("/hosts/{host}/lines/{line}").status()
}

data Listed is json.Json { line: Text }
data Page is json.Json { lines: List<Listed>, next: Text? }

fn lines_of(person: TestClient, host: Str) -> List<Text> {
  var names = List<Text>(), from = ""
  loop {
    page = json.decode<Page>(person.get("/hosts/{host}/lines?limit=1000&from={from}").body)
    names.append(page.lines.map(listed => listed.line))
    from = page.next else return names
  }
}

fn answer(counted: Bool, mask: List<Text>, ignored: List<Text>, last_second: Int) -> Text {
  json.object()
    .put("counted", counted)
    .put("mask", mask)
    .put("ignored", ignored)
    .put("last_second", last_second)
    .finish()
}

test "a host takes lines up to its 10,000th, from a report or by tuning" {
  set_time_limit(120s)
  with_server(() => {
    lead = log_in("lead")
    var agent = new_agent(lead, "db1")
    names = List.filled_by(9_998, i => "line {i}")
    _ = agent.tick(names.map(name => (name, busy)))
    policy = json.encode(first_policy)
    expect lead.put("/hosts/db1/lines/disk/policy", policy).status() == 200

    counts: List<(Text, Int)> = [("nic", storm), ("usb", storm), ("disk", storm)]
    reply = agent.send(report_body(this_second() + 1, counts))
    expect mask_in(reply) == "disk,nic" and reply.json_at("ignored") == `["usb"]`
    refused = lead.put("/hosts/db1/lines/usb/policy", policy)
    expect refused.status() == 409
    expect refused.text_at("message") == "A host can have at most 10,000 lines."
    expect lead.put("/hosts/db1/lines/nic/policy", policy).status() == 200
    expect new_agent(lead, "db10").tick([("usb", storm)]) == "usb"
  })
}

test "a line that can't be added doesn't leave the host's other lines unguarded" {
  set_time_limit(120s)
  with_server(() => {
    var agent = new_agent(log_in("lead"), "db1")
    (extra, has_room) = each(("one too many", false), ("gpu/mmu", true))
    others = List.filled_by(if has_room { 0 } else { 9_998 }, i => "line {i}")
    expect agent.tick([("disk", storm), ("nic", 0)] + others.map(name => (name, busy))) == "disk"

    expect agent.tick([(extra, 0), ("nic", storm)]) == "disk,nic"
  })
}

test "a new line takes the first spare line's place, from a report that counts or by tuning" {
  set_time_limit(120s)
  with_server(() => {
    lead = log_in("lead")
    agent = new_agent(lead, "db1")
    now = this_second()
    _ = agent.send(report_body(now - 30, ten_thousand()))
    expect agent.send(report_body(now - 29, [("new", loud)])).body
      == answer(true, ["new"], [], now - 29)
    expect status_of(lead, "db1", "v0000") == 404 and status_of(lead, "db1", "v0001") == 200
    expect lines_of(lead, "db1").size == 10_000
    expect lead.get("/hosts").json_at("hosts.0.last_ignored") == "null"

    expect agent.send(report_body(now - 29, [("other", loud)])).body
      == answer(false, ["new"], [], now - 29)
    expect status_of(lead, "db1", "v0001") == 200 and status_of(lead, "db1", "other") == 404

    expect tune(lead, "db1", "gpu0") == 200
    expect status_of(lead, "db1", "v0001") == 404 and status_of(lead, "db1", "v0002") == 200

    _ = new_agent(lead, "db10").report(ten_thousand(loud))
    expect tune(lead, "db10", "gpu0") == 409
  })
}

test "a line isn't spare if it's held, has offended, has spent tokens, is tuned or is named" {
  set_time_limit(120s)
  with_server(() => {
    lead = log_in("lead")
    agent = new_agent(lead, "db2")
    now = this_second()
    var counts = ten_thousand()
    for index, count in [loud, loud, busy] { counts[index].1 = count }
    _ = agent.send(report_body(now - 30, counts))
    expect lead.post("/hosts/db2/lines/v0001/release", "").status() == 200
    expect tune(lead, "db2", "v0003") == 200

    reply = agent.send(report_body(now - 29, [("v0004", 0), ("a", 1), ("b", 1)]))
    expect reply.body == answer(true, ["v0000"], [], now - 29)
    kept = counts.map(((name, _)) => name).filter(name => name != "v0005" and name != "v0006")
    expect lines_of(lead, "db2") == ["a", "b"] + kept
    expect lead.get("/hosts/db2/lines/v0001").int_at("offenses") == 1
    expect lead.get("/hosts/db2/lines/v0002").int_at("level") == 150_000
  })
}

test "an order makes room as tuning does, and its line isn't spare" {
  set_time_limit(120s)
  with_server(() => {
    lead = log_in("lead")
    agent = new_agent(lead, "db5")
    now = this_second()
    _ = agent.send(report_body(now - 30, ten_thousand()))
    expect give_order(lead, "/hosts/db5/lines/v0000", "watch").status() == 200
    expect give_order(lead, "/hosts/db5/lines/gpu0", "mask").status() == 200
    expect status_of(lead, "db5", "v0001") == 404

    expect agent.send(report_body(now - 29, [("new", 1)])).body
      == answer(true, ["gpu0"], [], now - 29)
    expect ["v0002", "v0000", "gpu0"].map(line => status_of(lead, "db5", line)) == [404, 200, 200]

    _ = new_agent(lead, "db10").report(ten_thousand(loud))
    expect give_order(lead, "/hosts/db10/lines/gpu0", "mask").status() == 409
    expect give_order(lead, "/hosts/db10/lines/v0000", "mask").status() == 200
  })
}

test "the report that ends an order can't forget its line, but the next one can" {
  set_time_limit(120s)
  with_server(() => {
    lead = log_in("lead")
    agent = new_agent(lead, "db1")
    now = this_second()
    _ = agent.send(report_body(now - 30, ten_thousand()))
    _ = give_order(lead, "/hosts/db1/lines/v0000", "mask", 1)
    wait(2s)

    expect mask_in(agent.send(report_body(now - 29, [("x", 1)]))) == ""
    expect status_of(lead, "db1", "v0000") == 200 and status_of(lead, "db1", "v0001") == 404
    _ = agent.send(report_body(now - 28, [("y", 1)]))
    expect status_of(lead, "db1", "v0000") == 404
  })
}

test "the report that replaces a line can't forget it, but the next one can" {
  set_time_limit(120s)
  with_server(() => {
    lead = log_in("lead")
    agent = new_agent(lead, "db1")
    now = this_second()
    var counts = ten_thousand()
    for index in 0..2 { counts[index].1 = loud }
    _ = agent.send(report_body(now - 30, counts))
    expect lead.post("/hosts/db1/lines/v0001/release", "").status() == 200

    // One is held, one has offended and one was spare.
    names: List<Text> = ["v0000", "v0001", "v0002"]
    reply = agent.send(report_body(now - 29, [("x", 1)], names))
    expect reply.body == answer(true, ["v0000"], [], now - 29)
    expect lines_of(lead, "db1").first_items(4) == names + ["v0004"]

    expect mask_in(agent.send(report_body(now - 28, [("y", 1), ("z", 1)]))) == "v0000"
    expect lines_of(lead, "db1").first_items(2) == ["v0000", "v0004"]
  })
}

test "new lines are added in the report's order, until no line is spare" {
  set_time_limit(120s)
  with_server(() => {
    lead = log_in("lead")
    agent = new_agent(lead, "db3")
    now = this_second()
    _ = agent.send(report_body(now - 30, ten_thousand()))

    others = ten_thousand().filter(((name, _)) => name != "v0007")
    reply = agent.send(report_body(now - 29, [("x", loud), ("y", loud)] + others))
    expect reply.body == answer(true, ["x"], ["y"], now - 29)
    expect status_of(lead, "db3", "v0007") == 404
    listed = lead.get("/hosts")
    expect listed.int_at("hosts.0.last_ignored.count") == 1
    expect listed.text_at("hosts.0.last_ignored.line") == "y"
  })
}

test "nothing is forgotten for a name that can't be used, or by a request that's refused" {
  set_time_limit(120s)
  with_server(() => {
    lead = log_in("lead")
    agent = new_agent(lead, "db1")
    now = this_second()
    _ = agent.send(report_body(now - 30, ten_thousand()))

    expect agent.send(report_body(now - 29, [("a/b", loud)])).body
      == answer(true, [], ["a/b"], now - 29)
    expect agent.send(report_body(now + 3600, [("new", loud)])).status() == 400
    expect agent.send(report_body(now, [("new", loud), ("other", -1)])).status() == 400
    expect lead.put("/hosts/db1/lines/new/policy", `{"rate":5}`).status() == 400
    expect tune(lead, "db1", "a".repeat(129)) == 404
    expect tune(agent.client, "db1", "new") == 401
    expect lines_of(lead, "db1") == ten_thousand().map(((name, _)) => name)
  })
}

test "when a report and an engineer want the last spare line's place, one of them gets it" {
  set_time_limit(120s)
  with_server(() => {
    lead = log_in("lead")
    agent = new_agent(lead, "db1")
    now = this_second()
    var counts = ten_thousand(busy)
    counts[7].1 = 0
    _ = agent.send(report_body(now - 30, counts))

    (reported, tuned) = simulate(only: [], () => {
      tasks.all(
        () => agent.send(report_body(now - 29, [("nic", loud)])),
        () => tune(lead, "db1", "gpu0"),
      )
    })

    expect (mask_in(reported), tuned) == ("nic", 409) or (mask_in(reported), tuned) == ("", 200)
    expect status_of(lead, "db1", "v0007") == 404 and lines_of(lead, "db1").size == 10_000
  })
}
