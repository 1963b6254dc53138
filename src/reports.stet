// The route to which each host's agent reports, once a second, and learns which lines to mask.
// report_format.stet reads a report, and counting.stet applies it.
import error
import json { Json }
import server/api_keys
import server/http { Request, Response, SignedIn }
import server/rules
import server/saved_state { Tx }
import server/verbs { Verbs }
import ./full_host { add_new_lines, can_forget, line_before, line_count }
import ./line { Line }
import ./names { is_line_name }
import ./policy { Policy }
import ./quiet { Sample, Second }
import ./report_format { read_report, Report }
import ./report_log
import ./state { database, Ignored, LineKey, State }

part counting

pub fn add_routes(edit router: http.Router<Text>) {
  // The body has room for as many lines as a host may have, each with the longest name. If they
  // all storm under orders with the longest reason, saving them takes about 0.3 s. A slower machine
  // could pass the usual limit of a second, and refusing the report would leave the host unguarded.
  options = http.Options { caller_kinds: ["team_key"], max_body: 2_000_000, cpu: 3s }
  router.with(options, group => group.write("POST /reports", receive))
}

// `mask` is every line of the host's that's to be masked, so a lost answer does no lasting harm.
// `ignored` is the report's new lines that couldn't be added. `last_second` is that of the host's
// last counted report, from which an agent whose clock was set back can go on.
data Answer is Json { counted: Bool, mask: List<Text>, ignored: List<Text>, last_second: Second }

fn receive(agent: SignedIn<Text>, request: Request, body: http.Body) -> Response {
  report = read_report(body.bytes)

  // A report's second tells a repeat. Storing an idempotency key every second would fill memory.
  database.write(request, rules.caller(agent).ignore_idempotency_key(), (state, tx) => {
    host = api_keys.team_of(tx.members, agent) else fail error.forbidden()
    answer = take_report(edit state, edit tx, host, report)
    report_log.note_ignored(edit tx, host, answer.ignored.size)
    http.json_of(200, answer)
  })
}
