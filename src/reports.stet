// The route to which each host's agent reports, once a second, and learns which lines to mask.
import error
import json { Json }
import server/api_keys
import server/http { Request, Response, SignedIn }
import server/rules
import server/saved_state { Tx }
import server/verbs { Verbs }
import ./bucket { Count }
import ./line { Line }
import ./names { LineName }
import ./quiet { Sample, Second }
import ./state { database, State }

// How far a report's second may be from the service's clock. One from far in the future would make
// all the true ones after it look like repeats.
const max_skew_seconds = 60

pub fn add_routes(edit router: http.Router<Text>) {
  // The body has room for as many lines as a host may have, each with the longest name.
  options = http.Options { caller_kinds: ["team_key"], max_body: 2_000_000 }
  router.with(options, group => group.write("POST /reports", receive))
}

// A line that's left out raised no interrupts.
data Report is Json { second: Second, counts: Map<LineName, Count> }

// `mask` is every line of the host's that's quarantined, so a lost answer does no lasting harm.
data Orders is Json { counted: Bool, mask: List<Text> }

fn receive(agent: SignedIn<Text>, request: Request, report: Report) -> Response {
  // A report's second tells a repeat. Storing an idempotency key every second would fill memory.
  database.write(request, rules.caller(agent).ignore_idempotency_key(), (state, tx) => {
    host = api_keys.team_of(tx.members, agent) else fail error.forbidden()
    counted = take_report(edit state, edit tx, host, report)
    mask = state.lines.all_with_key(it => it.held, host).map(row => row.key().1)
    http.json_of(200, Orders { counted, mask })
  })
}

// Returns false, and changes nothing, if the host has already reported this second or a later one.
fn take_report(edit state: State, edit tx: Tx, host: Str, report: Report) -> Bool {
  now = tx.now.seconds()
  if (report.second - now).abs() > max_skew_seconds {
    fail error.new(
      400,
      "The second has to be within {max_skew_seconds} of the service's, which is {now}.",
      code: "clock_skew",
    )
  }

  var row = state.hosts.get(host) else panic("a host's keys are revoked when it's removed")
  missed = seconds_missed(row.last_second, report.second, now) else return false
  row.last_second = report.second
  state.hosts.put(host, row)

  for name, _ in report.counts {
    if not state.lines.has((host, name)) {
      state.lines.insert((host, name), Line.new(state.policy))
    }
  }

  // This walks a snapshot, so that each line moves one step from where it was.
  snapshot = copy state.lines
  for entry in snapshot.all().under(host) {
    (key, line) = (entry.key(), entry.value())
    name = key.1
    sample = Sample { second: report.second, count: report.counts.get(name) else 0 }
    next = line.after_report(line.policy(state.policy), sample, missed, tx.now)

    // Most lines are full and stay full, so most aren't written.
    if next == line { continue }
    state.lines.put(key, next)
    if next.is_held() != line.is_held() {
      tx.log_after_commit(
        if next.is_held() {
          "quarantined line {name} of {host}"
        } else {
          "released line {name} of {host}"
        }
      )
    }
  }

  true
}

// How many seconds went unreported between a host's last report and this one. Returns none if this
// one isn't newer.
fn seconds_missed(last_second: Second?, second: Second, now: Int) -> Size? {
  claim if last_second is some(last) and last <= now + 60 {
    if second <= last { result is none } else { result is some(n) and last + n + 1 == second }
  } else {
    result == some(0)
  }

  last = last_second else return 0

  // The service's clock has been set back. Waiting for it to catch up would leave the host
  // unguarded.
  if last > now + max_skew_seconds { return 0 }
  Size.of(second - last - 1)
}
