import tasks
import server/scenarios { anonymous, kill, start, wait }
import ./scene {
  add_host, log_in, loud, new_agent, next_second, report_body, storm, this_second, with_server,
}

with scenarios

test "a lead adds a host once, and it survives a crash" {
  with_server(() => {
    lead = log_in("lead")
    expect add_host(anonymous(), "db1").status() == 401
    expect add_host(lead, "DB 1").status() == 400
    expect add_host(lead, "db1").status() == 201

    kill()
    start([])
    expect add_host(lead, "db1").status() == 409
  })
}

test "the list of hosts shows when each last reported" {
  with_server(() => {
    lead = log_in("lead")
    _ = add_host(lead, "db2")
    _ = new_agent(lead, "db1").tick([])
    listed = lead.get("/hosts")
    expect listed.text_at("hosts.0.last_report") == "{Moment.from_seconds(this_second())}"
    expect listed.json_at("hosts.1.last_report") == "null"

    next = lead.get("/hosts?limit=1").text_at("next")
    expect lead.get("/hosts?from={next}").text_at("hosts.0.name") == "db2"
  })
}

test "a removed host's lines and keys go with it, even if it's reporting" {
  with_server(() => {
    lead = log_in("lead")
    agent = new_agent(lead, "db1")
    _ = new_agent(lead, "db10").tick([("disk", storm)])
    body = report_body(this_second(), [("disk", storm)])
    (reported, removed) = simulate(only: [], () => {
      tasks.all(() => agent.send(body), () => lead.delete("/hosts/db1"))
    })

    expect removed.status() == 204 and reported.status() is 200 | 401 | 403

    board = lead.get("/board")
    expect board.int_at("lines.size") == 1 and board.text_at("lines.0.host") == "db10"

    // A new host with the same name doesn't bring the old key back.
    expect add_host(lead, "db1").status() == 201
    expect agent.send(body).status() == 401
  })
}

test "a host is shown with the latest report that ignored a line, even after a restart" {
  with_server(() => {
    lead = log_in("lead")
    expect add_host(lead, "db5").json_at("last_ignored") == "null"
    agent = new_agent(lead, "db4")
    next_second()
    now = this_second()
    counts: List<(Text, Int)> = [("gpu/mmu", loud), ("eth0", 1), ("a/b", 1)]
    _ = agent.send(report_body(now - 2, counts))
    wait(5s)
    _ = agent.send(report_body(now - 1, [("eth0", 1)]))
    kill()
    start([])

    listed = lead.get("/hosts")
    expect listed.int_at("hosts.0.last_ignored.count") == 2
    expect listed.text_at("hosts.0.last_ignored.line") == "gpu/mmu"
    expect json.decode<Moment>(listed.json_at("hosts.0.last_ignored.at")).seconds() == now
    expect listed.json_at("hosts.1.last_ignored") == "null"

    _ = agent.send(report_body(now, [("é".repeat(200), 1)]))
    later = lead.get("/hosts")
    expect later.int_at("hosts.0.last_ignored.count") == 1
    expect later.text_at("hosts.0.last_ignored.line") == "é".repeat(128)
  })
}
