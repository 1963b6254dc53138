// Clocks that are wrong or are stepped, and what README.md tells agents and engineers to do then.
import server/scenarios { move_clock, wait }
import ./scene {
  disk, give_order, log_in, loud, mask_in, new_agent, next_second, nic, report_body, storm,
  this_second, with_server,
}

with scenarios

test "a report is taken up to a minute from the service's clock, and no further" {
  with_server(() => {
    lead = log_in("lead")
    agent = new_agent(lead, "db1")
    _ = new_agent(lead, "db2").tick([])  // A second has now just begun.
    (now, direction) = (this_second(), each(-1, 1))

    refused = agent.send(report_body(now + 61 * direction, [("disk", storm)]))
    expect refused.status() == 400 and refused.text_at("error") == "clock_skew"
    expect mask_in(agent.send(report_body(now + 60 * direction, [("nic", storm)]))) == "nic"
  })
}

test "a wrong clock doesn't leave a host unguarded once it's put right" {
  with_server(() => {
    var agent = new_agent(log_in("lead"), "db1")
    skewed = agent.send(report_body(this_second() + each(-3600, 3600), []))
    expect skewed.status() == 400 and skewed.text_at("error") == "clock_skew"

    // Now the service's clock is wrong too.
    move_clock(1h)
    _ = agent.tick([])
    move_clock(-1h)
    expect agent.tick([("disk", storm)]) == "disk"
  })
}

test "an agent whose clock is set back is told which second to go on from" {
  with_server(() => {
    agent = new_agent(log_in("lead"), "db5")
    now = this_second()
    _ = agent.send(report_body(now + 45, []))

    missed = agent.send(report_body(now, [("nic", loud)]))
    expect missed.json_at("counted") == "false" and mask_in(missed) == ""
    expect missed.int_at("last_second") == now + 45

    caught = agent.send(report_body(now + 46, [("nic", loud)]))
    expect caught.json_at("counted") == "true" and mask_in(caught) == "nic"
    expect caught.int_at("last_second") == now + 46
  })
}

type Skew = Int where -60 <= it <= 60

// The agent does as README.md advises. Before each report its clock may jump, and it may restart
// and forget what it has sent. A new line storms in every second.
test "an agent loses at most one report to its clock" (ticks: List<(Skew, Bool)>) {
  with_server(() => {
    agent = new_agent(log_in("lead"), "db1")
    var previous = 0, last_counted = 0
    for index, (skew, restarts) in ticks.first_items(12) {
      next_second()
      if restarts { previous = 0 }
      (second, line) = (max(this_second() + skew, previous + 1), "line{index}")
      reply = agent.send(report_body(second, [(line, storm)]))

      is_masked = mask_in(reply).split(',').has(line)
      expect is_masked or restarts
      if is_masked { last_counted = second }
      previous = reply.int_at("last_second")
      expect previous == last_counted
    }
  })
}

test "after the service's clock is set back, late copies count again, and then repeats don't" {
  with_server(() => {
    agent = new_agent(log_in("lead"), "db1")
    now = this_second()
    bodies = [now - 20, now - 19].map(second => report_body(second, []))
    for body in bodies { _ = agent.send(body) }
    _ = agent.send(report_body(now + 55, []))

    move_clock(-65s)  // The store's clock stands still through a step of up to a minute.
    for counted in ["true", "false"] {
      for body in bodies { expect agent.send(body).json_at("counted") == counted }
    }
  })
}

test "a step back prolongs holds and orders, until an engineer releases them or gives them again" {
  with_server(() => {
    lead = log_in("lead")
    var agent = new_agent(lead, "db1")
    _ = give_order(lead, disk, "watch", 20)
    expect agent.tick([("nic", storm)]) == "nic"

    move_clock(-1h)
    for _ in 0..40 { expect agent.tick([("disk", storm)]) == "nic" }

    expect lead.post("{nic}/release", "").status() == 200
    _ = give_order(lead, disk, "watch", 5)
    expect agent.tick([("disk", storm)]) == ""
    wait(5s)
    expect agent.tick([("disk", storm)]) == "disk"
  })
}

test "a step forward cuts holds and orders short, but not the quiet period" {
  with_server(() => {
    lead = log_in("lead")
    var agent = new_agent(lead, "db1")
    _ = give_order(lead, disk, "mask", 600)
    expect agent.tick([("nic", storm)]) == "disk,nic"

    move_clock(1h)
    expect agent.tick([]) == "nic"
    expect 1 + agent.seconds_to_release() == 10
  })
}
