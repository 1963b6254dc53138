// Runs the built server with the largest reports that it allows.
import exec
import json { Json }
import web
import ./desk { check, log_in, new_agent, start }

data Report is Json { second: Int, counts: Map<Text, Int>, replaced: List<Text>? = none }
data Answer is Json { counted: Bool, mask: List<Text>, ignored: List<Text> }
data NewOrder is Json { action: Text, reason: Text }
data Row is Json { line: Text, offenses: Int, replaced_at: Moment? }
data Board is Json { lines: List<Row>, next: Text? }

const max_lines = 10_000

// Each of db1's scenes goes on from the one before.
fn main() {
  var server = start()
  lead = log_in()
  agent = new_agent(lead, "db1")

  first = Clock.now().seconds()
  names = storm_in_place_of_spare_lines(agent, first)

  _ = exec.stop(server, :kill, 0s)
  server = start()
  find_every_hold_kept(lead, agent, first + 1, names)

  give_longest_orders(lead, names)
  later = max(Clock.now().seconds(), first + 2)
  masked = storm_under_orders(lead, agent, later)
  replace_every_device(lead, agent, later + 1, names, masked)
  send_longest_count(lead, later + 2)
  remove_full_host(lead)
  check(exec.stop(server, :term, 10s) is :exited(0), "the server didn't stop cleanly")
}

// 10,000 new lines with the longest names all storm at once. Returns their names.
fn storm_in_place_of_spare_lines(agent: web.Client, second: Int) -> List<Text> {
  idle = agent.post_json<Answer>("/reports", json.encode(idle_lines(second - 1)))
  check(idle.counted and idle.ignored.is_empty(), "the host wasn't filled")

  (answer, took) = send_timed(agent, storm(second, max_lines + 1))
  check(took < 1s, "taking every spare line's place took over a second")
  check(answer.ignored == [max_lines.zero_pad(128)], "a line past the quota wasn't ignored")
  check(answer.counted and answer.mask.size == max_lines, "a storming line wasn't masked")
  answer.mask
}

// After a kill, this shows that the holds were really on the disk.
fn find_every_hold_kept(lead: web.Client, agent: web.Client, second: Int, names: List<Text>) {
  check(listed(lead, "board").size == max_lines, "a hold was lost")
  answer = agent.post_json<Answer>("/reports", json.encode(Report { second, counts: Map() }))
  check(answer.counted and answer.mask == names, "a line was unmasked early")
}

// Masks half of the lines and watches the rest, each for the longest reason.
fn give_longest_orders(lead: web.Client, names: List<Text>) {
  for index, name in names {
    order = NewOrder {
      action: if index % 2 == 0 { "mask" } else { "watch" },
      reason: "🔥".repeat(200),
    }

    request = web.Request { method: "PUT", body: :json(json.encode(order)) }
    _ = lead.request("/hosts/db1/lines/{name}/order", request)
  }
}

// Returns the lines to mask.
fn storm_under_orders(lead: web.Client, agent: web.Client, second: Int) -> List<Text> {
  (answer, took) = send_timed(agent, storm(second, max_lines))

  // This takes about 0.3 s under --thorough, and three times that without it.
  check(took < 2s, "counting every order's storm took over 2 seconds")
  check(answer.counted and answer.mask.size == max_lines / 2, "an order wasn't obeyed")
  check(listed(lead, "orders").size == max_lines, "an order isn't listed")
  check(listed(lead, "board").size == max_lines, "a watched line's storm isn't on the board")
  answer.mask
}

fn replace_every_device(
  lead: web.Client,
  agent: web.Client,
  second: Int,
  names: List<Text>,
  masked: List<Text>,
) {
  // Names that the host doesn't have fill the rest of the 2 MB.
  replaced = names + List.filled_by(85_000, i => "{i}")
  (answer, took) = send_timed(agent, Report { second, counts: Map(), replaced })
  check(took < 2s, "starting every line over took over 2 seconds")
  check(answer.counted and answer.mask == masked, "a replaced line's mask changed")
  rows = listed(lead, "board")
  check(rows.size == max_lines, "a replaced line left the board")
  check(
    rows.all(row => row.offenses == 0 and row.replaced_at is not none),
    "a line wasn't replaced",
  )
}

// One count's digits fill the 2 MB. This scene has a host of its own.
fn send_longest_count(lead: web.Client, second: Int) {
  body: Text = "\{\"second\":{second},\"counts\":\{\"a\":9{"0".repeat(1_999_000)}e-1998995}}"
  answer = new_agent(lead, "db2").post_json<Answer>("/reports", body)
  check(answer.mask == ["a"], "the longest count wasn't read")
  _ = lead.request("/hosts/db2", web.Request { method: "DELETE" })
}

fn remove_full_host(lead: web.Client) {
  _ = lead.request("/hosts/db1", web.Request { method: "DELETE" })
  check(listed(lead, "board").size == 0, "a removed host's line is on the board")
  check(listed(lead, "orders").size == 0, "a removed host's order is listed")
}

// The time doesn't include writing the report as JSON.
fn send_timed(agent: web.Client, report: Report) -> (Answer, Duration) {
  body = json.encode(report)
  sent_at = Clock.monotonic()
  answer = agent.post_json<Answer>("/reports", body)
  (answer, Clock.monotonic() - sent_at)
}

fn storm(second: Int, lines: Size) -> Report {
  Report {
    second,
    counts: Map.of(List.filled_by(lines, i => i), i => (i.zero_pad(128), Int.max_value())),
  }
}

fn idle_lines(second: Int) -> Report {
  names = List.filled_by(max_lines, i => "old{i.zero_pad(125)}")
  Report { second, counts: Map.of(names, name => (name, 0)) }
}

fn listed(person: web.Client, list: Str) -> List<Row> {
  var rows = List<Row>(), from = ""
  loop {
    page = person.get_json<Board>("/{list}?limit=1000&from={from}")
    rows.extend(page.lines)
    from = page.next else return rows
  }
}
