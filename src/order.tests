// Standing orders, as engineers and agents see them.
import json
import tasks
import server/scenarios { TestClient, power_loss, start, wait }
import ./policy { first_policy, Policy }
import ./scene {
  disk, give_order, hold_length, id_of, lift_order, listed, log_in, loud, moment_at, new_agent,
  new_engineer, nic, report_body, this_second, with_server,
}

with scenarios

test "a mask order masks a line that isn't quarantined, until it's lifted" {
  with_server(() => {
    lead = log_in("lead")
    ann = new_engineer(lead, "ann")
    var agent = new_agent(lead, "db1")
    _ = agent.report([("nic", 1)])
    expect ann.get(nic).json_at("order") == "null"

    given = give_order(ann, nic, "mask")
    expect given.status() == 200 and given.body == ann.get(nic).body
    expect given.json_at("hold") == "null" and given.int_at("offenses") == 0
    expect given.text_at("order.by") == "ann@example.com"
    expect given.json_at("order.until") == "null" and given.int_at("order.storm_seconds") == 0
    expect agent.repeat() == "nic"
    expect listed(ann, "/board") == "nic" and listed(ann, "/orders") == "nic"
    expect ann.post("{nic}/release", "").status() == 409

    power_loss()
    start([])
    expect agent.report([]) == "nic"

    expect lift_order(ann, nic) == 204 and lift_order(ann, nic) == 204
    expect agent.report([]) == ""
    expect listed(ann, "/board") == "" and listed(ann, "/orders") == ""
  })
}

test "holds and offenses go on under a mask order, and a release ends only the quarantine" {
  with_server(() => {
    lead = log_in("lead")
    ann = new_engineer(lead, "ann")
    var agent = new_agent(lead, "db1")
    _ = agent.report([("nic", loud)])
    hold = ann.get(nic).json_at("hold")
    expect give_order(ann, nic, "mask").status() == 200 and lift_order(ann, nic) == 204
    expect ann.get(nic).json_at("hold") == hold and agent.report([]) == "nic"

    order = give_order(ann, nic, "mask").json_at("order")
    released = ann.post("{nic}/release", "")
    expect released.status() == 200 and released.json_at("hold") == "null"
    expect released.int_at("offenses") == 1 and released.json_at("order") == order
    expect agent.report([]) == "nic"

    expect agent.report([("a", loud), ("nic", loud), ("z", loud)]) == "a,nic,z"
    line = ann.get(nic)
    expect line.int_at("offenses") == 2 and hold_length(line) == 60s
    expect line.int_at("order.storm_seconds") == 1
    expect listed(ann, "/board") == "a,nic,z"
  })
}

test "a watch order releases a line, and counts its storms until it's lifted" {
  with_server(() => {
    lead = log_in("lead")
    ann = new_engineer(lead, "ann")
    var agent = new_agent(lead, "db1")
    expect agent.report([("disk", loud)]) == "disk"

    given = give_order(ann, disk, "watch")
    expect given.json_at("hold") == "null" and given.int_at("offenses") == 1
    expect given.int_at("level") == 250_000
    expect given.text_at("last_release.by") == "ann@example.com"
    expect listed(ann, "/board") == "" and listed(ann, "/orders") == "disk"

    expect agent.report([("disk", loud)]) == "" and agent.repeat() == ""
    expect agent.report([("disk", 50_000)]) == "" and agent.report([("disk", 49_999)]) == ""
    stormed = ann.get(disk)
    expect stormed.int_at("level") == 1 and stormed.int_at("offenses") == 1
    expect stormed.int_at("order.storm_seconds") == 2 and listed(ann, "/board") == "disk"

    again = give_order(ann, disk, "watch")
    expect again.int_at("level") == 1 and again.int_at("order.storm_seconds") == 0
    expect listed(ann, "/board") == ""

    // An empty bucket is an offense only when a report drains it again.
    expect agent.report([("disk", loud)]) == "" and lift_order(ann, disk) == 204
    lifted = ann.get(disk)
    expect lifted.int_at("level") == 0 and lifted.json_at("hold") == "null"
    expect listed(ann, "/board") == ""
    expect agent.report([("disk", 49_999)]) == "" and agent.report([("disk", 50_001)]) == "disk"
    expect ann.get(disk).int_at("offenses") == 2 and hold_length(ann.get(disk)) == 60s
  })
}

test "an order ends with the first counted report after its time, which no longer obeys it" {
  with_server(() => {
    lead = log_in("lead")
    ann = new_engineer(lead, "ann")
    var agent = new_agent(lead, "db4")
    (a, b) = ("/hosts/db4/lines/a", "/hosts/db4/lines/b")
    expect give_order(ann, a, "mask", 2).status() == 200
    expect give_order(ann, b, "watch", 2).status() == 200
    expect agent.report([("b", loud)]) == "a"

    wait(3s)
    expect ann.get(a).text_at("order.action") == "mask"
    expect ann.get(b).text_at("order.action") == "watch"
    expect agent.repeat() == "a"

    expect agent.report([("b", loud)]) == "b"
    expect ann.get(a).json_at("order") == "null" and ann.get(b).json_at("order") == "null"
    expect ann.get(b).int_at("offenses") == 1 and hold_length(ann.get(b)) == 30s
  })
}

test "an order lasts for its seconds, and one that replaces it doesn't inherit its end" {
  with_server(() => {
    lead = log_in("lead")
    var agent = new_agent(lead, "db1")
    for seconds in [1_000_000_000, 1] {
      given = give_order(lead, nic, "mask", seconds)
      expect moment_at(given, "order.until") - moment_at(given, "order.at")
        == Duration.from_seconds(seconds)
    }

    expect give_order(lead, nic, "mask").json_at("order.until") == "null"
    wait(3s)
    expect agent.report([]) == "nic"
  })
}

test "an order that's malformed, or isn't an engineer's, changes nothing" {
  with_server(() => {
    lead = log_in("lead")
    (ann, agent) = (new_engineer(lead, "ann"), new_agent(lead, "db1"))
    order = give_order(ann, nic, "mask").json_at("order")
    for bad in [
      `{"action":"off","reason":"ticket 41"}`,
      `{"action":{"mask":[]},"reason":"ticket 41"}`,
      `{"reason":"ticket 41"}`,
      `{"action":"mask"}`,
      `{"action":"mask","reason":""}`,
      `{"action":"mask","reason":"?"}`.replace("?", "a".repeat(201)),
      `{"action":"mask","reason":"ticket 41","seconds":0}`,
      `{"action":"mask","reason":"ticket 41","seconds":1000000001}`,
      `{"action":"mask","reason":"ticket 41","seconds":1.5}`,
      `{"action":"mask","reason":"ticket 41","seconds":null}`,
      `{"action":"mask","reason":"ticket 41","by":"bo@example.com"}`,
    ] {
      expect ann.put("{nic}/order", bad).status() == 400
    }

    expect give_order(agent.client, nic, "mask").status() == 401
      and lift_order(agent.client, nic) == 401
    expect agent.client.get("/orders").status() == 401
    expect ann.get(nic).json_at("order") == order

    expect give_order(ann, "/hosts/db2/lines/nic", "mask").status() == 404
    expect give_order(ann, "/hosts/db1/lines/{"a".repeat(129)}", "mask").status() == 404
    expect lift_order(ann, "/hosts/db1/lines/usb") == 404

    reason = "é".repeat(200)
    given = ann.put("{nic}/order", `{"action":"mask","reason":"?"}`.replace("?", reason))
    expect given.status() == 200 and ann.get(nic).text_at("order.reason") == reason
  })
}

test "an order outlasts its giver and tuning, and goes with its host" {
  with_server(() => {
    lead = log_in("lead")
    ann = new_engineer(lead, "ann")
    var agent = new_agent(lead, "db1")
    live = lead.stream("/board/events")
    _ = live.next(2s)

    _ = give_order(ann, disk, "watch")
    expect live.read_for(2s).size == 1
    _ = agent.report([("disk", loud)])
    expect live.read_for(2s).size == 1

    expect lead.delete("/people/{id_of("ann")}").status() == 204
    expect lead.put("{disk}/policy", json.encode(first_policy)).status() == 200
    expect lead.delete("{disk}/policy").status() == 204
    line = lead.get(disk)
    expect line.text_at("order.by") == "ann@example.com" and line.int_at("order.storm_seconds") == 1
    expect live.read_for(2s).is_empty()

    expect lead.delete("/hosts/db1").status() == 204
    expect live.read_for(2s).size == 1
    expect listed(lead, "/board") == "" and listed(lead, "/orders") == ""
  })
}

test "when two orders and a storm arrive at once, the order that stands is obeyed" {
  with_server(() => {
    lead = log_in("lead")
    ann = new_engineer(lead, "ann")
    var agent = new_agent(lead, "db1")
    body = report_body(this_second() - 31, [("nic", loud)])
    statuses = simulate(only: [], () => tasks.map_index(3, i => match i {
      0 => give_order(ann, nic, "watch").status()
      1 => give_order(lead, nic, "mask").status()
      else => agent.send(body).status()
    }))

    expect statuses == [200, 200, 200]
    line = ann.get(nic)
    if line.text_at("order.by") == "ann@example.com" {
      expect line.text_at("order.action") == "watch" and line.json_at("hold") == "null"
      expect agent.report([("nic", loud)]) == "" and listed(ann, "/board") == "nic"
    } else {
      expect line.text_at("order.action") == "mask" and agent.report([]) == "nic"
    }
  })
}

test "whatever fails, an order that was accepted is obeyed, and none is half given" {
  with_server(() => {
    lead = log_in("lead")
    var agent = new_agent(lead, "db1")
    _ = agent.report([("disk", loud)])
    given = simulate(() => give_order(lead, disk, "watch"))

    stands = lead.get(disk).json_at("order") != "null"
    if given.end is :status(200) { expect stands }
    expect agent.tick([]) == if stands { "" } else { "disk" }
  })
}

test "giving, replacing and lifting an order leave a line's own policy and its tokens alone" {
  with_server(() => {
    lead = log_in("lead")
    var agent = new_agent(lead, "db1")
    own = json.encode(Policy { ..first_policy, rate: 10, capacity: 100 })
    expect lead.put("{nic}/policy", own).status() == 200
    _ = agent.report([("nic", 70)])
    before = lead.get(nic)
    expect before.int_at("level") == 40 and before.int_at("capacity") == 100
    expect before.json_at("own_policy") == own

    for action in ["mask", "watch"] {
      expect give_order(lead, nic, action).text_at("order.action") == action
      line = lead.get(nic)
      expect line.body.replace(line.json_at("order"), "null") == before.body
    }

    expect lift_order(lead, nic) == 204 and lead.get(nic).body == before.body
    expect agent.report([("nic", 49)]) == "" and lead.get(nic).int_at("level") == 1
    expect agent.report([("nic", 11)]) == "nic"
  })
}
