// Counting reports: storms and holds, and seconds that are missed, repeated or late.
import json
import tasks
import server/scenarios { checkpoint, wait }
import ./scene {
  Agent, give_order, log_in, loud, mask_in, new_agent, report_body, storm, this_second, with_server,
}

with scenarios

test "a storming line is masked for its hold, and for twice as long the next time" {
  with_server(() => {
    var agent = new_agent(log_in("lead"), "db1")
    expect agent.tick([("nic", storm - 1), ("disk", storm)]) == "disk"

    // The hold began a moment after its report's second ended, so it takes one report more.
    expect agent.seconds_to_release() == 31
    expect agent.tick([("disk", storm)]) == "disk"
    expect agent.seconds_to_release() == 61
  })
}

test "an agent's silence doesn't count as quiet" {
  with_server(() => {
    var agent = new_agent(log_in("lead"), "db1")
    _ = agent.tick([("disk", storm)])
    for _ in 0..9 { _ = agent.tick([]) }
    wait(5m)
    expect agent.seconds_to_release() == 10
  })
}

test "each second that wasn't reported refills the bucket by the rate" {
  with_server(() => {
    lead = log_in("lead")
    agent = new_agent(lead, "db1")
    (first, missed) = (this_second() - 10, each(0, 1, 3))
    _ = agent.send(report_body(first, [("nic", storm - 1)]))
    _ = agent.send(report_body(first + missed + 1, [("nic", 50_000)]))
    expect lead.get("/hosts/db1/lines/nic").int_at("level") == 1 + missed * 50_000
  })
}

test "copies of a report that arrive at once count once" {
  with_server(() => {
    agent = new_agent(log_in("lead"), "db1")
    second = this_second()
    body = report_body(second, [("nic", 200_000)])
    replies = simulate(only: [], () => tasks.map_index(3, _ => agent.send(body)))
    expect replies.count(reply => reply.json_at("counted") == "true") == 1
    expect replies.all(reply => mask_in(reply) == "")

    older = agent.send(report_body(second - 1, [("nic", storm)]))
    expect older.json_at("counted") == "false" and mask_in(older) == ""
  })
}

test "an idempotency key doesn't make a new second's report a repeat" {
  with_server(() => {
    agent = Agent(new_agent(log_in("lead"), "db4").client.with_header("idempotency-key", "k1"))
    first = this_second() - 30
    for index, mask in ["", "nic"] {
      reply = agent.send(report_body(first + index, [("nic", 200_000)]))
      expect reply.json_at("counted") == "true" and mask_in(reply) == mask
    }
  })
}

test "reports that were delayed and arrive together aren't a storm" {
  with_server(() => {
    agent = new_agent(log_in("lead"), "db1")
    now = this_second()
    for second in now - 20..now {
      expect mask_in(agent.send(report_body(second, [("nic", 50_000)]))) == ""
    }
  })
}

test "whatever fails, a line that the agent was told to mask stays masked" {
  with_server(() => {
    agent = new_agent(log_in("lead"), "db1")
    second = this_second()
    body = report_body(second, [("disk", storm), ("nic", 200_000)])
    first = simulate(() => agent.send(body))

    retry = agent.send(body)
    if first.end is :status(200) { expect retry.json_at("counted") == "false" }
    expect mask_in(retry) == "disk"
  })
}

test "a backlog doesn't end a hold early, whatever the host's clock says" {
  with_server(() => {
    lead = log_in("lead")
    agent = new_agent(lead, "db1")
    first = this_second() + each(0, 25, 55)
    _ = agent.send(report_body(first, [("disk", storm)]))

    // The agent is cut off for the whole hold. The line is quiet for half of it, and storms again.
    wait(31s)
    for after in 1..=31 {
      count = if after <= 15 { 0 } else { storm }
      expect mask_in(agent.send(report_body(first + after, [("disk", count)]))) == "disk"
    }

    expect lead.get("/hosts/db1/lines/disk").int_at("offenses") == 1
  })
}

test "a name that can't be used is ignored, and the agent is told so" {
  with_server(() => {
    lead = log_in("lead")
    name = each("", "a/b", "..;disk", "disk;.", "a".repeat(129), "a".repeat(100_000))
    reply = new_agent(lead, "db1").send(report_body(this_second(), [(name, storm)]))
    expect reply.json_at("ignored") == json.encode([name]) and mask_in(reply) == ""
    expect lead.get("/hosts/db1/lines").int_at("lines.size") == 0
  })
}

test "a storm is masked whatever the report's other lines are called" (names: Set<Text>) {
  with_server(() => {
    var agent = new_agent(log_in("lead"), "db1")
    others = names.keys().filter(name => name != "disk")
    expect agent.tick(others.map(name => (name, 0)) + [("disk", storm)]) == "disk"
  })
}

test "the log tells of an order that ran out, a quarantine and lines that couldn't be added" {
  with_server(() => {
    lead = log_in("lead")
    var agent = new_agent(lead, "db6")
    since = checkpoint()
    expect give_order(lead, "/hosts/db6/lines/disk", "watch", 1).status() == 200
    wait(2s)
    expect agent.report([("disk", loud), ("a/b", 1)]) == "disk"

    wait(1s)
    for entry in [
      "the order on line disk of db6 ran out",
      "quarantined line disk of db6",
      "couldn't add 1 of the lines that db6 reported",
    ] {
      expect since.log_lines().count(line => line.contains(entry)) == 1
    }
  })
}
