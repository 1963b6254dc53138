// Reports that say a line's device has been swapped, as engineers and agents see them.
import json
import tasks
import server/scenarios { TestClient, move_clock, power_loss, start }
import ./policy { first_policy, Policy }
import ./scene {
  Agent, give_order, hold_length, listed, log_in, loud, mask_in, moment_at, new_agent, new_engineer,
  next_second, nic, report_body, this_second, with_server,
}

with scenarios

// Gives db1's `nic` some offenses, and leaves it free.
fn offend(edit agent: Agent, person: TestClient, times: Int) {
  for _ in 0..times {
    expect agent.report([("nic", loud)]) == "nic"
    expect person.post("{nic}/release", "").status() == 200
  }
}

test "a replaced line starts over, and its next hold is a first offense's" {
  with_server(() => {
    lead = log_in("lead")
    ann = new_engineer(lead, "ann")
    var agent = new_agent(lead, "db1")
    offend(edit agent, ann, 7)
    expect ann.get(nic).int_at("offenses") == 7 and ann.get(nic).json_at("replaced_at") == "null"

    next_second()
    expect agent.report([], ["nic"]) == ""
    fresh = ann.get(nic)
    expect fresh.int_at("offenses") == 0 and fresh.int_at("level") == 250_000
    expect fresh.json_at("last_release") == "null"
    expect moment_at(fresh, "replaced_at").seconds() == this_second()

    next_second()
    expect agent.report([("nic", loud)]) == "nic"
    held = ann.get(nic)
    expect held.int_at("offenses") == 1 and hold_length(held) == 30s
    expect held.json_at("replaced_at") == fresh.json_at("replaced_at")
  })
}

test "only the line that's named gets a full bucket, before its count applies" {
  with_server(() => {
    lead = log_in("lead")
    var agent = new_agent(lead, "db2")
    (a, b) = ("/hosts/db2/lines/a", "/hosts/db2/lines/b")
    _ = agent.report([("a", 290_000), ("b", 290_000)])
    expect lead.get(a).int_at("level") == 10_000 and lead.get(b).int_at("level") == 10_000

    expect agent.report([("a", 100_000), ("b", 100_000)], ["a"]) == "b"
    expect lead.get(a).int_at("level") == 200_000 and lead.get(b).json_at("replaced_at") == "null"
  })
}

test "the report that replaces a line can quarantine it, and its repeat replaces nothing" {
  with_server(() => {
    lead = log_in("lead")
    ann = new_engineer(lead, "ann")
    var agent = new_agent(lead, "db1")
    offend(edit agent, ann, 1)
    expect agent.report([("nic", loud)], ["nic"]) == "nic"
    held = ann.get(nic)
    expect held.int_at("offenses") == 1 and hold_length(held) == 30s

    expect ann.post("{nic}/release", "").status() == 200
    next_second()
    expect agent.repeat() == ""
    line = ann.get(nic)
    expect line.int_at("offenses") == 1 and line.text_at("last_release.by") == "ann@example.com"
    expect moment_at(line, "replaced_at") == moment_at(held, "replaced_at")

    power_loss()
    start([])
    expect ann.get(nic).body == line.body
  })
}

test "a replaced line keeps its own policy, and its bucket is full by that" {
  with_server(() => {
    lead = log_in("lead")
    ann = new_engineer(lead, "ann")
    var agent = new_agent(lead, "db1")
    own = json.encode(Policy { ..first_policy, rate: 10, capacity: 100 })
    expect ann.put("{nic}/policy", own).status() == 200
    _ = agent.report([("nic", 100)])
    expect ann.get(nic).int_at("level") == 10

    _ = agent.report([("nic", 30)], ["nic"])
    line = ann.get(nic)
    expect line.int_at("level") == 80 and line.int_at("capacity") == 100
    expect line.json_at("own_policy") == own
  })
}

test "a name that the host doesn't have is passed over, and one that's listed twice counts once" {
  with_server(() => {
    lead = log_in("lead")
    var other = new_agent(lead, "db1"), agent = new_agent(lead, "db5")
    offend(edit other, lead, 1)
    others_line = lead.get(nic).body

    x = "/hosts/db5/lines/x"
    names: List<Text> = ["x", "nic", "a/b", "", "a".repeat(100_000)]
    body = report_body(this_second(), [("x", 290_000)], names)
    reply = agent.send(body)
    expect reply.json_at("counted") == "true" and reply.json_at("ignored") == "[]"
    expect listed(lead, "/hosts/db5/lines") == "x" and lead.get(nic).body == others_line
    expect lead.get(x).int_at("level") == 10_000 and lead.get(x).json_at("replaced_at") == "null"

    _ = agent.tick([], ["x", "x"])
    expect lead.get(x).int_at("level") == 250_000 and lead.get(x).json_at("replaced_at") != "null"
  })
}

test "a line that's replaced during a hold serves it, and its next hold is a first offense's" {
  with_server(() => {
    lead = log_in("lead")
    var agent = new_agent(lead, "db1")
    offend(edit agent, lead, 1)
    expect agent.tick([("nic", loud)]) == "nic"
    for _ in 0..55 { _ = agent.tick([]) }
    held = lead.get(nic)

    // A storm during the hold is no offense, and only starts the quiet period again.
    (count, quiet_for, left) = each((0, 56, 5), (loud, 0, 10))
    expect agent.tick([("nic", count)], ["nic"]) == "nic"
    line = lead.get(nic)
    expect line.json_at("hold.until") == held.json_at("hold.until") and hold_length(line) == 60s
    expect line.int_at("hold.quiet_for_seconds") == quiet_for and listed(lead, "/board") == "nic"
    expect line.int_at("offenses") == 0 and line.json_at("last_release") == "null"
    expect line.int_at("level") == max(250_000 - count, 0)

    expect agent.seconds_to_release() == left
    expect agent.tick([("nic", loud)]) == "nic"
    expect lead.get(nic).int_at("offenses") == 1 and hold_length(lead.get(nic)) == 30s
  })
}

test "a replaced line keeps its order and its place on the board, and no event is sent" {
  with_server(() => {
    lead = log_in("lead")
    var agent = new_agent(lead, "db1")
    (action, mask) = each(("mask", "nic"), ("watch", ""))
    _ = give_order(lead, nic, action)
    _ = agent.report([("nic", loud)])
    order = lead.get(nic).json_at("order")
    live = lead.stream("/board/events")
    _ = live.next(2s)

    expect agent.report([], ["nic"]) == mask and live.read_for(2s).is_empty()
    line = lead.get(nic)
    expect line.json_at("order") == order and line.int_at("level") == 250_000
    expect listed(lead, "/board") == "nic" and listed(lead, "/orders") == "nic"

    expect agent.report([("nic", loud)], ["nic"]) == mask
    expect lead.get(nic).int_at("order.storm_seconds") == 2
  })
}

test "reports that arrive at the very moment of a replacement are counted as usual" {
  with_server(() => {
    lead = log_in("lead")
    var agent = new_agent(lead, "db1")
    offend(edit agent, lead, 1)

    move_clock(-10s)  // The store's clock now stands still for a while.
    _ = agent.report([], ["nic"])
    at = lead.get(nic).json_at("replaced_at")
    offend(edit agent, lead, 2)
    expect lead.get(nic).int_at("offenses") == 2

    expect agent.report([("nic", loud)], ["nic"]) == "nic"
    line = lead.get(nic)
    expect line.json_at("replaced_at") == at and hold_length(line) == 30s
  })
}

test "when copies of a replacement and a release arrive at once, the line is replaced once" {
  with_server(() => {
    lead = log_in("lead")
    var agent = new_agent(lead, "db1")
    offend(edit agent, lead, 2)
    _ = agent.report([("nic", loud)])
    body = report_body(this_second(), [("nic", loud)], ["nic"])
    replies = simulate(only: [], () => tasks.map_index(3, i => match i {
      0 => lead.post("{nic}/release", "")
      else => agent.send(body)
    }))

    expect replies.all(reply => reply.status() == 200)
    expect replies[1..].count(reply => reply.json_at("counted") == "true") == 1
    line = lead.get(nic)
    if replies[0].json_at("replaced_at") == "null" {
      expect line.int_at("offenses") == 1 and hold_length(line) == 30s
    } else {
      expect line.int_at("offenses") == 0 and line.json_at("hold") == "null"
    }
  })
}

test "whatever fails, a line is replaced exactly when its report is counted" {
  with_server(() => {
    lead = log_in("lead")
    var agent = new_agent(lead, "db1")
    offend(edit agent, lead, 2)
    body = report_body(this_second(), [("nic", loud)], ["nic"])
    first = simulate(() => agent.send(body))

    is_replaced = lead.get(nic).json_at("replaced_at") != "null"
    if first.end is :status(200) { expect is_replaced }
    retry = agent.send(body)
    expect retry.json_at("counted") == "{not is_replaced}" and mask_in(retry) == "nic"
    expect lead.get(nic).int_at("offenses") == 1 and hold_length(lead.get(nic)) == 30s
  })
}

type Loss = report | answer

// Reports a storm as README.md advises, sending it again after each loss. Returns the second to
// report next, and the names that are still to be listed.
fn report_swap(
  agent: Agent,
  second: Int,
  swapped: List<Text>,
  losses: [Loss],
) -> (Int, List<Text>) {
  body = report_body(second, [("nic", loud)], swapped)
  for loss in losses {
    if loss is :answer { _ = agent.send(body) }
  }

  reply = agent.send(body)
  last_second = reply.int_at("last_second")
  was_counted =
    reply.json_at("counted") == "true" or (not losses.is_empty() and last_second == second)
  (last_second + 1, if was_counted { [] } else { swapped })
}

test "an agent that loses the answer to a swap doesn't erase the new device's offense" {
  with_server(() => {
    lead = log_in("lead")
    var agent = new_agent(lead, "db6")
    line = "/hosts/db6/lines/nic"
    _ = agent.tick([("nic", 1)])
    next_second()
    second = this_second()
    (_, swapped) = report_swap(agent, second, ["nic"], [:answer])

    repeat = agent.send(report_body(second, [("nic", loud)], ["nic"]))
    expect repeat.json_at("counted") == "false" and mask_in(repeat) == "nic"
    expect repeat.int_at("last_second") == second

    expect new_engineer(lead, "ann").post("{line}/release", "").status() == 200
    expect agent.tick([("nic", loud)], swapped) == "nic"
    expect lead.get(line).int_at("offenses") == 2 and hold_length(lead.get(line)) == 60s
  })
}

// The new device storms in every second, and is released each time. An agent that's behind has
// numbered its first report from before the host's last, so that one isn't counted.
test "a swap counts just once, whatever is lost" (reports: List<List<Loss>>, is_behind: Bool) {
  with_server(() => {
    lead = log_in("lead")
    var agent = new_agent(lead, "db1"), swapped: List<Text> = ["nic"], storms = 0
    offend(edit agent, lead, 2)
    last_second = moment_at(lead.get("/hosts"), "hosts.0.last_report").seconds()
    var second = if is_behind { last_second - 1 } else { last_second + 1 }

    for losses in reports.first_items(6) + [[], []] {
      (second, swapped) = report_swap(agent, second, swapped, losses.first_items(3))
      if lead.post("{nic}/release", "").status() == 200 { storms += 1 }
    }

    expect storms > 0 and lead.get(nic).int_at("offenses") == storms
  })
}
