// The lists of lines that engineers are shown, and the board's live events.
import server/scenarios { anonymous, move_clock, power_loss, start }
import ./scene {
  choose_password, disk, give_order, id_of, lift_order, listed, log_in, loud, mailed_code,
  new_agent, new_engineer, nic, storm, this_second, with_server,
}

with scenarios

test "without orders, the board lists just the held lines, in pages, even after a power failure" {
  with_server(() => {
    lead = log_in("lead")
    ann = new_engineer(lead, "ann")
    var db = new_agent(lead, "db1"), web = new_agent(lead, "web1")
    _ = web.tick([("nic", storm)])
    _ = db.tick([("disk", storm), ("nic", 60_000)])
    _ = db.tick([("nic", 60_000)])
    power_loss()
    start([])

    first = ann.get("/board?limit=1")
    expect first.text_at("lines.0.host") == "db1" and first.text_at("lines.0.line") == "disk"
    expect first.int_at("lines.0.offenses") == 1
    expect first.int_at("lines.0.hold.quiet_for_seconds") == 1
    rest = ann.get("/board?from={first.text_at("next")}")
    expect rest.int_at("lines.size") == 1 and rest.text_at("lines.0.host") == "web1"

    expect ann.get("/hosts/db1/lines").int_at("lines.size") == 2
    next = ann.get("/hosts/db1/lines?limit=1").text_at("next")
    expect ann.get("/hosts/db1/lines?from={next}").text_at("lines.0.line") == "nic"
    free = ann.get(nic)
    expect free.int_at("level") == 230_000 and free.json_at("hold") == "null"
    expect ann.get("/hosts/db1/lines/usb").status() == 404
    expect ann.get("/hosts/db2/lines").status() == 404
  })
}

test "the orders and the board are sorted by host and line, and come in pages" {
  with_server(() => {
    lead = log_in("lead")
    for host in ["db10", "db1"] {
      var agent = new_agent(lead, host)
      _ = give_order(lead, "/hosts/{host}/lines/b", "mask")
      _ = give_order(lead, "/hosts/{host}/lines/a", "watch")
      _ = agent.report([("a", loud), ("idle", 0)])
    }

    path = each("/orders", "/board")
    first = lead.get("{path}?limit=3")
    expect listed(lead, "{path}?limit=3") == "a,b,a" and first.text_at("lines.2.host") == "db10"
    expect first.json_at("lines.0") == lead.get("/hosts/db1/lines/a").body
    rest = "{path}?from={first.text_at("next")}"
    expect listed(lead, rest) == "b" and lead.get(rest).text_at("lines.0.host") == "db10"
  })
}

test "the board shows when a hold began, and when it ends" {
  with_server(() => {
    lead = log_in("lead")
    var agent = new_agent(lead, "db1")
    _ = agent.tick([("disk", storm)])
    second = this_second()
    _ = agent.tick([])

    shown = lead.get("/board")
    since = json.decode<Moment>(shown.json_at("lines.0.hold.since"))
    expect since.seconds() == second
    expect json.decode<Moment>(shown.json_at("lines.0.hold.until")) == since + 30s
  })
}

test "a page has 200 lines, unless it's given a limit from 1 to 1,000" {
  with_server(() => {
    lead = log_in("lead")
    var agent = new_agent(lead, "db3")
    names = List.filled_by(201, i => "v{i.zero_pad(3)}")
    _ = agent.report(names.map(name => (name, 1)))

    lines = "/hosts/db3/lines"
    expect listed(lead, lines) == names[..200].join(",")
    rest = "{lines}?from={lead.get(lines).text_at("next")}"
    expect listed(lead, rest) == "v200" and not lead.get(rest).body.contains(`"next"`)
    expect listed(lead, "{lines}?limit=1000") == names.join(",")
    for limit in [0, 1001] { expect lead.get("{lines}?limit={limit}").status() == 400 }
  })
}

test "a line whose name has punctuation can be looked up" {
  with_server(() => {
    lead = log_in("lead")
    name = each("PCIe PME", "ahci[0000:00:17.0]", "a%2Fb?#;", "...", " ")
    _ = new_agent(lead, "db1").tick([(name, 0)])
    expect lead.get("/hosts/db1/lines/{name.percent_encode()}").text_at("line") == name
  })
}

test "a subscriber hears when a line is held or released, and not of other reports" {
  with_server(() => {
    lead = log_in("lead")
    var agent = new_agent(lead, "db1")
    live = lead.stream("/board/events")
    expect live.read_for(2s).size == 1

    _ = agent.tick([("nic", 60_000)])
    expect live.read_for(2s).is_empty()

    _ = agent.tick([("disk", storm)])
    expect live.read_for(2s).size == 1 and lead.get("/board").int_at("lines.size") == 1

    _ = agent.seconds_to_release()
    expect live.read_for(2s).size == 1 and lead.get("/board").int_at("lines.size") == 0
  })
}

test "a subscriber hears when one line replaces another, and when a held line's host is removed" {
  with_server(() => {
    lead = log_in("lead")
    var agent = new_agent(lead, "db1")
    _ = agent.tick([("disk", storm)])
    for _ in 0..30 { _ = agent.tick([]) }
    live = lead.stream("/board/events")
    _ = live.next(500ms)

    expect agent.tick([("nic", storm)]) == "nic"
    expect live.read_for(2s).size == 1
    expect lead.delete("/hosts/db1").status() == 204
    expect live.read_for(2s).size == 1
  })
}

test "a subscriber hears of each order that's given or ends, even off the board" {
  with_server(() => {
    lead = log_in("lead")
    var agent = new_agent(lead, "db1")
    live = lead.stream("/board/events")
    _ = live.next(2s)

    // The store's clock now stands still for a while, so these two orders are just the same.
    move_clock(-10s)
    first = give_order(lead, disk, "watch").body
    expect live.read_for(2s).size == 1
    expect give_order(lead, disk, "watch").body == first and live.read_for(2s).size == 1

    expect lift_order(lead, disk) == 204 and live.read_for(2s).size == 1
    expect lift_order(lead, disk) == 204 and live.read_for(10s).is_empty()

    _ = give_order(lead, disk, "watch", 1)
    _ = give_order(lead, nic, "watch")
    _ = live.read_for(2s)
    expect agent.report([]) == "" and live.read_for(2s).size == 1
    expect lead.delete("/hosts/db1").status() == 204 and live.read_for(2s).size == 1
  })
}

test "a subscriber hears when a masked line is held or released, and not of further storms" {
  with_server(() => {
    lead = log_in("lead")
    var agent = new_agent(lead, "db1")
    _ = give_order(lead, nic, "mask")
    _ = give_order(lead, disk, "watch")
    _ = agent.report([("disk", loud)])
    live = lead.stream("/board/events")
    _ = live.next(2s)

    _ = agent.report([("nic", loud)])
    expect live.read_for(2s).size == 1
    _ = agent.report([("disk", loud), ("nic", loud)])
    expect live.read_for(2s).is_empty()
    expect lead.post("{nic}/release", "").status() == 200 and live.read_for(2s).size == 1
  })
}

test "neither a stranger nor an agent sees the board" {
  with_server(() => {
    for client in [anonymous(), new_agent(log_in("lead"), "db1").client] {
      expect client.get("/board").status() == 401
      expect client.stream("/board/events").response.status() == 401
    }
  })
}

test "a subscriber who is removed hears nothing more" {
  with_server(() => {
    lead = log_in("lead")
    ann = new_engineer(lead, "ann")
    var agent = new_agent(lead, "db1")
    live = ann.stream("/board/events")
    expect live.read_for(2s).size == 1

    expect lead.delete("/people/{id_of("ann")}").status() == 204
    _ = agent.tick([("disk", storm)])
    expect live.next(2s).end is :truncated
  })
}

test "a subscriber whose session has ended hears nothing more" {
  with_server(() => {
    lead = log_in("lead")
    ann = new_engineer(lead, "ann")
    var agent = new_agent(lead, "db1")
    code = mailed_code("ann", () => {
      _ = anonymous().post("/forgot", `{"name":"ann@example.com"}`)
    })

    live = ann.stream("/board/events")
    expect live.read_for(2s).size == 1

    logs_out = each(true, false)
    if logs_out {
      expect ann.post("/logout", "").status() == 204
    } else {
      expect choose_password(code, "a better password").status() == 200
    }

    expect ann.get("/board").status() == 401
    _ = agent.tick([("disk", storm)])
    expect live.next(2s).end is :truncated
  })
}

test "logging out ends that session's events, and not those of the person's other one" {
  with_server(() => {
    (leaving, staying) = (log_in("lead"), log_in("lead"))
    var agent = new_agent(staying, "db1")
    (ended, live) = (leaving.stream("/board/events"), staying.stream("/board/events"))
    expect ended.read_for(2s).size == 1 and live.read_for(2s).size == 1

    expect leaving.post("/logout", "").status() == 204
    _ = agent.tick([("disk", storm)])
    expect ended.next(2s).end is :truncated
    expect live.read_for(2s).size == 1
  })
}
