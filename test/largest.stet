// Runs the built server with the largest report that it allows: 10,000 lines with the longest
// names, all storming at once, and each taking the place of a spare line. Then each line gets an
// order with the longest reason, and storms again, and they're all replaced. Last comes the longest
// count.
import exec
import json { Json }
import web
import ./desk { check, log_in, new_agent, start }

data Report is Json { second: Int, counts: Map<Text, Int>, replaced: List<Text>? = none }
data Answer is Json { counted: Bool, mask: List<Text>, ignored: List<Text> }
data NewOrder is Json { action: Text, reason: Text }
data Row is Json { line: Text, offenses: Int, replaced_at: Moment? }
data Board is Json { lines: List<Row>, next: Text? }

const max_lines = 10_000

fn storm(second: Int, lines: Size) -> Report {
  Report {
    second,
    counts: Map.of(List.filled_by(lines, i => i), i => (i.zero_pad(128), Int.max_value())),
  }
}

fn idle_lines(second: Int) -> Report {
  names = List.filled_by(max_lines, i => "old{i.zero_pad(125)}")
  Report { second, counts: Map.of(names, name => (name, 0)) }
}

fn listed(person: web.Client, list: Str) -> List<Row> {
  var rows = List<Row>(), from = ""
  loop {
    page = person.get_json<Board>("/{list}?limit=1000&from={from}")
    rows.extend(page.lines)
    from = page.next else return rows
  }
}

fn main() {
  var server = start()
  lead = log_in()
  agent = new_agent(lead, "db1")

  now = Clock.now().seconds()
  idle = agent.post_json<Answer>("/reports", json.encode(idle_lines(now - 1)))
  check(idle.counted and idle.ignored.is_empty(), "the host wasn't filled")

  body = json.encode(storm(now, max_lines + 1))
  sent_at = Clock.monotonic()
  answer = agent.post_json<Answer>("/reports", body)
  check(Clock.monotonic() - sent_at < 1s, "replacing every line took over a second")
  check(answer.ignored == [max_lines.zero_pad(128)], "a line past the quota wasn't ignored")
  check(answer.counted and answer.mask.size == max_lines, "a storming line wasn't masked")

  // The holds are really on the disk.
  _ = exec.stop(server, :kill, 0s)
  server = start()
  check(listed(lead, "board").size == max_lines, "a hold was lost")
  later =
    agent.post_json<Answer>("/reports", json.encode(Report { second: now + 1, counts: Map() }))
  check(later.counted and later.mask == answer.mask, "a line was unmasked early")

  for index, name in answer.mask {
    order = NewOrder {
      action: if index % 2 == 0 { "mask" } else { "watch" },
      reason: "🔥".repeat(200),
    }

    request = web.Request { method: "PUT", body: :json(json.encode(order)) }
    _ = lead.request("/hosts/db1/lines/{name}/order", request)
  }

  second = max(Clock.now().seconds(), now + 2)
  again = json.encode(storm(second, max_lines))
  sent_again_at = Clock.monotonic()
  ordered = agent.post_json<Answer>("/reports", again)

  // This takes about 0.3 s under --thorough, and three times that without it.
  check(Clock.monotonic() - sent_again_at < 2s, "counting every order's storm took over 2 seconds")
  check(ordered.counted and ordered.mask.size == max_lines / 2, "an order wasn't obeyed")
  check(listed(lead, "orders").size == max_lines, "an order isn't listed")
  check(listed(lead, "board").size == max_lines, "a watched line's storm isn't on the board")

  // Names that the host doesn't have fill the rest of the 2 MB.
  replaced = answer.mask + List.filled_by(85_000, i => "{i}")
  swap = json.encode(Report { second: second + 1, counts: Map(), replaced })
  swapped_at = Clock.monotonic()
  swapped = agent.post_json<Answer>("/reports", swap)
  check(Clock.monotonic() - swapped_at < 2s, "starting every line over took over 2 seconds")
  check(swapped.counted and swapped.mask == ordered.mask, "a replaced line's mask changed")
  rows = listed(lead, "board")
  check(rows.size == max_lines, "a replaced line left the board")
  check(
    rows.all(row => row.offenses == 0 and row.replaced_at is not none),
    "a line wasn't replaced",
  )

  // One count's digits fill the 2 MB.
  longest: Text = "\{\"second\":{second + 2},\"counts\":\{\"a\":9{"0".repeat(1_999_000)}e-1998995}}"
  spelled = new_agent(lead, "db2").post_json<Answer>("/reports", longest)
  check(spelled.mask == ["a"], "the longest count wasn't read")
  _ = lead.request("/hosts/db2", web.Request { method: "DELETE" })

  _ = lead.request("/hosts/db1", web.Request { method: "DELETE" })
  check(listed(lead, "board").size == 0, "a removed host's line is on the board")
  check(listed(lead, "orders").size == 0, "a removed host's order is listed")
  check(exec.stop(server, :term, 10s) is :exited(0), "the server didn't stop cleanly")
}
