// What README.md says happens when the clocks are stepped, and what it tells an engineer to do.
import server/scenarios { anonymous, move_clock, wait }
import ./scene {
  disk, give_order, log_in, new_agent, nic, report_body, storm, this_second, with_server,
}

with scenarios

test "a step back prolongs holds and orders, until an engineer releases them or gives them again" {
  with_server(() => {
    lead = log_in("lead")
    var agent = new_agent(lead, "db1")
    _ = give_order(lead, disk, "watch", 20)
    expect agent.tick([("nic", storm)]) == "nic"

    move_clock(-1h)
    for _ in 0..40 { expect agent.tick([("disk", storm)]) == "nic" }

    expect lead.post("{nic}/release", "").status() == 200
    _ = give_order(lead, disk, "watch", 5)
    expect agent.tick([("disk", storm)]) == ""
    wait(5s)
    expect agent.tick([("disk", storm)]) == "disk"
  })
}

test "a step forward cuts holds and orders short, but not the quiet period" {
  with_server(() => {
    lead = log_in("lead")
    var agent = new_agent(lead, "db1")
    _ = give_order(lead, disk, "mask", 600)
    expect agent.tick([("nic", storm)]) == "disk,nic"

    move_clock(1h)
    expect agent.tick([]) == "nic"
    expect 1 + agent.seconds_to_release() == 10
  })
}

test "/healthz can't tell that the service's clock is wrong" {
  with_server(() => {
    agent = new_agent(log_in("lead"), "db1")
    body = report_body(this_second(), [("nic", storm)])
    move_clock(each(-1h, 1h))
    expect agent.send(body).text_at("error") == "clock_skew"
    wait(1s)
    expect anonymous().get("/healthz").status() == 200
  })
}
