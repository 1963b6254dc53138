// Applying a report to its host's lines. This is a part of reports, and not a module, so that no
// other code can call it with a made-up report and get round the limits in package.stet.
part of reports

// How far a report's second may be from the service's clock. One from far in the future would make
// all the true ones after it look like repeats.
const max_skew_seconds = 60

// An ignored name may be of any length. A host keeps enough of it to show any usable one whole.
const max_ignored_name_chars = 128

fn take_report(edit state: State, edit tx: Tx, host: Str, report: Report) -> Answer {
  spec before = old state
  spec time = (old tx).now
  spec gap = seconds_missed(before.hosts.row(host)?.last_second, report.second, time.seconds())

  // **Which reports count, and what that does to each line**

  // Only a wrong clock gets a report refused.
  claim fails == ((report.second - time.seconds()).abs() > 60)

  // A report counts once. If its second is new, that's remembered, and each of its host's lines
  // starts over if it's replaced, and takes one step, unless it was spare and is forgotten.
  // Otherwise nothing changes.
  claim if succeeds { result.counted == (gap is not none) }
  claim if succeeds and gap is some(missed) {
    state.hosts.row(host)?.last_second == some(report.second) and every name: Text {
      found = started_over(before, (host, name), report, time)
        else line_before(before, (host, name), report, result.ignored)
      if state.lines.row((host, name)) is some(next) {
        found is some(line) and next == stepped(line, name, before.policy, report, missed, time)
      } else {
        found is none or can_forget(before, (host, name), report)
      }
    }
  } else {
    identical(state, before)
  }

  // The agent is told where to go on from.
  claim if succeeds {
    state.hosts.row(host)?.last_second == some(result.last_second)
  }

  // A line that `replaced` doesn't name keeps its record.
  claim every name: Text {
    if before.lines.row((host, name)) is some(line)
        and state.lines.row((host, name)) is some(next)
        and not report.replaces(name) {
      next.offenses >= line.offenses and next.replaced_at == line.replaced_at
    }
  }

  // Other hosts' lines are left alone.
  claim every key: LineKey {
    key.0 == host or state.lines.row(key) == before.lines.row(key)
  }

  // **What the agent is told to mask**

  // The agent is told to mask just its host's quarantined lines, and those with a `mask`
  // order, even after a repeat.
  claim if succeeds {
    every name: Text { result.mask.has(name) == must_mask(state, (host, name)) }
  }

  // No report unmasks a line before its hold has passed, even by replacing it.
  claim if succeeds {
    every name: Text {
      if before.lines.row((host, name))?.hold is some(hold) and time < hold.until {
        result.mask.has(name)
      }
    }
  }

  // An order is obeyed until its time has passed, whatever the report says.
  claim if succeeds {
    every name: Text {
      if before.lines.row((host, name))?.order is some(order)
          and not (result.counted and order.until is some(end) and time >= end) {
        result.mask.has(name) == (order.action is :mask)
      }
    }
  }

  // **Which lines are added or forgotten**

  // Only a name in `counts` is ever added or ignored.
  claim if succeeds {
    every name: Text {
      if before.lines.row((host, name)) is none and not report.counts.has(name) {
        state.lines.row((host, name)) is none and not result.ignored.has(name)
      }
    }
  }

  // A name that can't be used is never added.
  claim every name: Text {
    is_line_name(name)
      or before.lines.row((host, name)) is not none
      or state.lines.row((host, name)) is none
  }

  // No line is added past the quota, so the store never refuses a report for that.
  claim line_count(state, host) <= 10_000 or every key: LineKey {
    state.lines.row(key) is none or before.lines.row(key) is not none
  }

  // No line is forgotten needlessly. The host is full without it.
  claim line_count(state, host) >= 10_000 or every key: LineKey {
    before.lines.row(key) is none or state.lines.row(key) is not none
  }

  // **Which lines are ignored**

  // A line is only ignored if it can't be added. One that the host already has never is.
  claim if succeeds {
    every name in result.ignored {
      before.lines.row((host, name)) is none
        and (not is_line_name(name) or line_count(state, host) >= 10_000)
    }
  }

  // A line with a usable name is never ignored while another could make room for it.
  claim if succeeds and result.ignored.any(name => is_line_name(name)) {
    every name: Text {
      if can_forget(before, (host, name), report) { state.lines.row((host, name)) is none }
    }
  }

  // No line is ignored unseen. Its host records that, until another report ignores one.
  claim if succeeds {
    if result.ignored.first() is some(first) {
      state.hosts.row(host)?.last_ignored is some(last)
        and last.at == time
        and last.count == result.ignored.size
        and last.line == first.first_chars(128)
    } else {
      state.hosts.row(host)?.last_ignored == before.hosts.row(host)?.last_ignored
    }
  }

  now = tx.now.seconds()
  if (report.second - now).abs() > max_skew_seconds {
    fail error.new(
      400,
      "The second has to be within {max_skew_seconds} of the service's, which is {now}.",
      code: "clock_skew",
    )
  }

  var row = state.hosts.get(host) else panic("a host's keys are revoked when it's removed")
  missed = seconds_missed(row.last_second, report.second, now) else {
    last_second = row.last_second else panic("a host's first report is always counted")
    return Answer { counted: false, mask: masked_lines(state, host), ignored: [], last_second }
  }

  // This comes first, so that a line which the report adds is passed over.
  if report.replaced is some(names) { replace_lines(edit state, host, Set.of(names), tx.now) }
  ignored = add_new_lines(edit state, host, report)
  row.last_second = report.second
  if ignored.first() is some(first) {
    line = first.first_chars(max_ignored_name_chars)
    row.last_ignored = Ignored { at: tx.now, count: ignored.size, line }
  }

  state.hosts.put(host, row)
  step_lines(edit state, edit tx, host, report, missed)
  Answer { counted: true, mask: masked_lines(state, host), ignored, last_second: report.second }
}

// How many seconds went unreported between a host's last report and this one. Returns none if this
// one isn't newer.
fn seconds_missed(last_second: Second?, second: Second, now: Int) -> Size? {
  claim never panics
  claim if last_second is some(last) and last <= now + 60 {
    if second <= last { result is none } else { result is some(n) and last + n + 1 == second }
  } else {
    result == some(0)
  }

  last = last_second else return 0

  // The service's clock has been set back. Waiting for it to catch up would leave the host
  // unguarded.
  if last - max_skew_seconds > now { return 0 }
  Size.of(second - last - 1)
}

fn replace_lines(edit state: State, host: Str, names: Set<Text>, now: Moment) {
  spec before = old state
  claim line_count(state, host) == line_count(before, host)
  claim every key: LineKey {
    if key.0 == host and names.has(key.1) and before.lines.row(key) is some(line) {
      state.lines.row(key) == some(line.replaced(line.own_policy else state.policy, now))
    } else {
      state.lines.row(key) == before.lines.row(key)
    }
  }

  for name in names {
    invariant every key: LineKey {
      if key.0 == host
          and names.has(key.1)
          and not _rest.has(key.1)
          and before.lines.row(key) is some(line) {
        state.lines.row(key) == some(line.replaced(line.own_policy else state.policy, now))
      } else {
        state.lines.row(key) == before.lines.row(key)
      }
    }

    line = state.lines.get((host, name)) else continue
    state.lines.put((host, name), line.replaced(line.policy(state.policy), now))
  }
}

fn step_lines(edit state: State, edit tx: Tx, host: Str, report: Report, missed: Size) {
  claim every key: LineKey {
    if key.0 == host and (old state).lines.row(key) is some(line) {
      state.lines.row(key) == some(stepped(line, key.1, state.policy, report, missed, tx.now))
    } else {
      state.lines.row(key) == (old state).lines.row(key)
    }
  }

  claim line_count(state, host) == line_count(old state, host)

  // This walks a snapshot, so that each line moves one step from where it was.
  snapshot = copy state.lines
  for entry in snapshot.all().under(host) {
    invariant every key: LineKey {
      if key.0 == host and _rest.rows_left().get(key) is none and snapshot.row(key) is some(line) {
        state.lines.row(key) == some(stepped(line, key.1, state.policy, report, missed, tx.now))
      } else {
        state.lines.row(key) == snapshot.row(key)
      }
    }

    (key, line) = (entry.key(), entry.value())
    name = key.1
    sample = Sample { second: report.second, count: report.counts.get(name) else 0 }
    next = line.after_report(line.policy(state.policy), sample, missed, tx.now)

    // Most lines are full and stay full, so most aren't written.
    if next == line { continue }
    state.lines.put(key, next)
    report_log.note_step(edit tx, host, name, line, next)
  }
}

fn masked_lines(state: State, host: Str) -> List<Text> {
  claim every name: Text { result.has(name) == must_mask(state, (host, name)) }

  // Every masked line is on the board. An index of their own would slow a large storm's report.
  var names = List<Text>()
  for entry in state.lines.all_with_key(it => it.on_board, host) {
    invariant every name: Text {
      names.has(name)
        == (must_mask(state, (host, name)) and _rest.rows_left().get((host, name)) is none)
    }

    if entry.value().is_masked() { names.push(entry.key().1) }
  }

  names
}

spec fn must_mask(state: State, key: LineKey) -> Bool {
  state.lines.row(key) is some(line)
    and (line.hold is not none or line.order?.action is some(:mask))
}

// The line with a clean record, if it's stored and the report replaces it.
spec fn started_over(state: State, key: LineKey, report: Report, now: Moment) -> Line? {
  line = try state.lines.row(key)
  if report.replaces(key.1) { line.replaced(line.own_policy else state.policy, now) } else { none }
}

// The line after a report, which gives it its own count, under its own policy if it has one.
spec fn stepped(
  line: Line,
  name: Str,
  fleet_policy: Policy,
  report: Report,
  missed: Size,
  now: Moment,
) -> Line {
  sample = Sample { second: report.second, count: report.counts.get(name) else 0 }
  line.after_report(line.own_policy else fleet_policy, sample, missed, now)
}
