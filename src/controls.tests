// Releasing a line by hand, and tuning the policies. Orders are in order.tests.
import json
import tasks
import server/scenarios { TestClient }
import ./policy { first_policy }
import ./scene {
  log_in, loud, new_agent, new_engineer, report_body, storm, this_second, with_server,
}

with scenarios

fn release_disk(client: TestClient) -> Int {
  client.post("/hosts/db1/lines/disk/release", "").status()
}

test "a release by hand works at once, is recorded, and doesn't forgive the offense" {
  with_server(() => {
    lead = log_in("lead")
    ann = new_engineer(lead, "ann")
    var agent = new_agent(lead, "db1")
    expect release_disk(ann) == 404
    _ = agent.tick([("disk", storm), ("nic", storm)])
    live = lead.stream("/board/events")
    _ = live.next(2s)

    expect release_disk(agent.client) == 401
    expect release_disk(ann) == 200
    expect live.read_for(2s).size == 1
    expect lead.get("/hosts/db1/lines/disk").text_at("last_release.by") == "ann@example.com"

    // Its bucket is full again, so it takes a whole storm to be held a second time.
    expect agent.tick([("disk", storm - 1)]) == "nic"
    expect agent.tick([("disk", storm)]) == "disk,nic"
    expect agent.seconds_to_release() == 61
    expect lead.get("/hosts/db1/lines/disk").json_at("last_release.by") == "null"
  })
}

test "a release by hand fills the bucket to the line's own capacity" {
  with_server(() => {
    lead = log_in("lead")
    var agent = new_agent(lead, "db1")
    own = Policy { ..first_policy, capacity: each(20, 1_000_000) }
    _ = lead.put("/hosts/db1/lines/disk/policy", json.encode(own))
    draining = own.capacity + own.rate
    expect agent.tick([("disk", draining)]) == "disk"

    expect lead.post("/hosts/db1/lines/disk/release", "").int_at("level") == own.capacity
    expect agent.tick([("disk", draining - 1)]) == ""
  })
}

test "when two people release a line at once, one of them does it" {
  with_server(() => {
    lead = log_in("lead")
    people = [new_engineer(lead, "ann"), log_in("lead")]
    _ = new_agent(lead, "db1").tick([("disk", storm)])
    statuses = simulate(only: [], () => tasks.map_index(2, i => release_disk(people[i])))
    expect statuses.sorted() == [200, 409]
  })
}

test "a line follows its own policy if it has one, and otherwise the fleet's" {
  with_server(() => {
    lead = log_in("lead")
    ann = new_engineer(lead, "ann")
    var agent = new_agent(lead, "db1")
    expect ann.get("/policy").body == json.encode(first_policy)
    expect ann.put("/hosts/db2/lines/nic/policy", json.encode(first_policy)).status() == 404
    expect ann.put("/hosts/db1/lines/nic/policy", json.encode(first_policy)).status() == 200

    strict = json.encode(Policy { ..first_policy, rate: 10, capacity: 20 })
    expect ann.put("/policy", strict).status() == 200 and lead.get("/policy").body == strict
    expect agent.tick([("disk", 30), ("nic", 30)]) == "disk"

    expect ann.delete("/hosts/db1/lines/nic/policy").status() == 204
    nic = ann.get("/hosts/db1/lines/nic")
    expect nic.int_at("level") == 20 and nic.int_at("capacity") == 20
    expect agent.tick([("nic", 30)]) == "disk,nic"
  })
}

test "tuning doesn't shorten a hold that has begun" {
  with_server(() => {
    lead = log_in("lead")
    var agent = new_agent(lead, "db1")
    _ = agent.tick([("disk", storm)])
    lax = Policy { ..first_policy, base_hold_seconds: 1, max_hold_seconds: 1, quiet_seconds: 1 }
    expect lead.put(each("/policy", "/hosts/db1/lines/disk/policy"), json.encode(lax)).status()
      == 200
    expect agent.seconds_to_release() == 31
  })
}

test "a higher quiet threshold doesn't make earlier seconds quiet, and a lower one applies to them" {
  with_server(() => {
    lead = log_in("lead")
    var agent = new_agent(lead, "db2")
    line = "/hosts/db2/lines/nic"
    for count in [loud, 2000, 2000] { _ = agent.report([("nic", count)]) }
    expect lead.get(line).int_at("hold.quiet_for_seconds") == 0

    lax = json.encode(Policy { ..first_policy, quiet_threshold: 5000 })
    expect lead.put("{line}/policy", lax).status() == 200
    for (count, quiet_for) in [(2000, 1), (0, 2)] {
      _ = agent.report([("nic", count)])
      expect lead.get(line).int_at("hold.quiet_for_seconds") == quiet_for
    }

    expect lead.delete("{line}/policy").status() == 204
    _ = agent.report([("nic", 0)])
    expect lead.get(line).int_at("hold.quiet_for_seconds") == 1
  })
}

test "a policy that's incomplete or out of range is refused" {
  with_server(() => {
    lead = log_in("lead")
    good = json.encode(first_policy)
    for bad in [`{"rate":5}`, good.replace(":30,", ":0,"), good.replace(":30,", ":1000000001,")] {
      expect lead.put("/policy", bad).status() == 400
    }

    expect lead.get("/policy").body == good
  })
}

// Paths give dots and semicolons a meaning, so those are drawn most.
type Piece = dot | dots | semicolon | other(Printable)
type Printable = u8 where ' ' <= it <= '~'

fn spell(pieces: [Piece]) -> Text {
  pieces
    .map(piece => match piece {
      :dot => "."
      :dots => ".."
      :semicolon => ";"
      :other(byte) => "{Char(byte)}"
    })
    .join("")
}

test "any line that can be masked can be seen, tuned and released" (spellings: List<List<Piece>>) {
  with_server(() => {
    lead = log_in("lead")
    names = Set.of(spellings.first_items(10).map(pieces => spell(pieces))).keys()
    body = report_body(this_second(), names.map(name => (name, storm)))
    reply = new_agent(lead, "db1").send(body)

    for name in json.decode<List<Text>>(reply.json_at("mask")) {
      path = "/hosts/db1/lines/{name.percent_encode()}"
      expect lead.get(path).text_at("line") == name
      expect lead.put("{path}/policy", json.encode(first_policy)).status() == 200
      expect lead.post("{path}/release", "").status() == 200
    }
  })
}
