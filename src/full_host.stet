// How a host gets new lines, from a report or from an engineer. Once it's full, a new line can only
// take the place of a spare one. The claims and spec functions have their own numbers, so that a
// slip in the code can't change them too.
import error
import ./line { Line }
import ./names { is_line_name }
import ./policy { Policy }
import ./report_format { Report }
import ./state { LineKey, State }

// How many lines a full host has.
const max_lines = 10_000

// An error's message can't hold computed text, and would show the number without its comma.
const max_lines_text: Literal = "10,000"
expect max_lines_text == max_lines.with_commas()

// Whether forgetting the line would lose nothing. A stored bucket can be larger than the fleet's
// until its host's next report, and is shown as full if it has that much in it.
fn is_spare(line: Line, fleet_policy: Policy) -> Bool {
  not line.is_held()
    and line.offenses == 0
    and line.own_policy is none
    and line.order is none
    and line.bucket.level >= fleet_policy.capacity
}

// Adds lines in the report's order while there's room or a spare line, and returns those that it
// couldn't add.
pub fn add_new_lines(edit state: State, host: Str, report: Report) -> List<Text> {
  spec before = old state
  claim every key: LineKey {
    if key.0 == host {
      state.lines.row(key) == line_before(before, key, report, result)
        or (state.lines.row(key) is none
          and can_forget(before, key, report)
          and line_count(state, host) >= 10_000)
    } else {
      state.lines.row(key) == before.lines.row(key)
    }
  }

  claim every name in result {
    before.lines.row((host, name)) is none
      and (not is_line_name(name) or line_count(state, host) >= 10_000)
  }

  claim if result.any(name => is_line_name(name)) {
    every name: Text {
      if can_forget(before, (host, name), report) { state.lines.row((host, name)) is none }
    }
  }

  claim every name in result { report.counts.has(name) }
  claim every name, _ in report.counts {
    is_line_name(name) or result.has(name) or before.lines.row((host, name)) is not none
  }

  claim line_count(state, host) <= 10_000 or every key: LineKey {
    state.lines.row(key) is none or before.lines.row(key) is not none
  }

  unknown = unknown_lines(state, host, report)
  usable = unknown.filter(name => is_line_name(name))

  // Most reports add nothing, and needn't have their names gathered.
  if usable.is_empty() { return unknown }
  room = make_room(edit state, host, usable.size, report.names())
  insert_lines(edit state, host, usable.first_items(room))
  unknown.filter(name => not state.lines.has((host, name)))
}

// The lines that the report names and the host doesn't have.
fn unknown_lines(state: State, host: Str, report: Report) -> List<Text> {
  claim every name: Text {
    result.has(name) == (report.counts.has(name) and state.lines.row((host, name)) is none)
  }

  var unknown = List<Text>()
  for name, _ in report.counts {
    if not state.lines.has((host, name)) { unknown.push(name) }
  }

  unknown
}

fn insert_lines(edit state: State, host: Str, names: [Text]) {
  claim line_count(state, host) == line_count(old state, host) + names.size
  claim every key: LineKey {
    state.lines.row(key)
      == if key.0 == host and names.has(key.1) {
        some(Line.new(state.policy))
      } else {
        (old state).lines.row(key)
      }
  }

  for done, name in names {
    invariant line_count(state, host) == line_count(old state, host) + done

    state.lines.insert((host, name), Line.new(state.policy))
  }
}

// The line that an engineer wants to change. If the host doesn't have it, this makes room and
// returns a new line for the caller to store. That starts with a full bucket, so `policy` is the
// one that it's going to follow.
pub fn find_or_make_line(edit state: State, host: Str, name: Str, policy: Policy) -> Line {
  if state.lines.get((host, name)) is some(line) { return line }
  if make_room(edit state, host, 1) < 1 {
    fail error.conflict("A host can have at most {max_lines_text} lines.")
  }

  Line.new(policy)
}

// Forgets the host's spare lines, in the order of their names, until it has room for `wanted` more
// or none is left. It keeps those that are `named` by a report. Returns how many more now fit.
fn make_room(edit state: State, host: Str, wanted: Size, named: Set<Text> = Set()) -> Int {
  claim result == 10_000 - line_count(state, host)
  claim every key: LineKey {
    state.lines.row(key) == (old state).lines.row(key)
      or (key.0 == host and state.lines.row(key) is none and can_spare(old state, key, named))
  }

  // It forgets as many as are needed, and no more.
  claim result >= wanted or every name: Text { not can_spare(state, (host, name), named) }
  claim result <= wanted or identical(state.lines, (old state).lines)

  // Counting is slow in a change that edits many lines, so it's done once.
  var room = max_lines - state.lines.count_under(host)
  snapshot = copy state.lines
  for entry in snapshot.all().under(host) {
    invariant room == 10_000 - line_count(state, host)
    invariant room <= wanted or identical(state.lines, snapshot)
    invariant every key: LineKey {
      if key.0 == host and _rest.rows_left().get(key) is none and can_spare(old state, key, named) {
        state.lines.row(key) is none
      } else {
        state.lines.row(key) == snapshot.row(key)
      }
    }

    if room >= wanted { break }
    key = entry.key()
    if is_spare(entry.value(), state.policy) and not named.has(key.1) {
      state.lines.remove(key)
      room += 1
    }
  }

  room
}

pub spec fn line_count(state: State, host: Str) -> Int { state.lines.count_in(:under(host)) }

// Whether the line has no hold, offense, order or policy of its own and is shown with a full
// bucket, and isn't one that a report names.
pub spec fn can_spare(state: State, key: LineKey, named: Set<Text>) -> Bool {
  state.lines.row(key) is some(line)
    and line.hold is none
    and line.offenses == 0
    and line.own_policy is none
    and line.order is none
    and min(line.bucket.level, state.policy.capacity) == state.policy.capacity
    and not named.has(key.1)
}

// Whether the line is spare, and the report names it in neither way.
pub spec fn can_forget(state: State, key: LineKey, report: Report) -> Bool {
  can_spare(state, key, Set()) and not report.counts.has(key.1) and not report.replaces(key.1)
}

// The line that a report finds: the stored one, or a new one if this report is the first to name
// it.
pub spec fn line_before(state: State, key: LineKey, report: Report, ignored: [Text]) -> Line? {
  if state.lines.row(key) is some(line) { return line }
  if report.counts.has(key.1) and not ignored.has(key.1) { Line.new(state.policy) } else { none }
}

// **Only a new line is refused,** when its host is full and has no spare line.
pub spec fn has_no_place(before: State, after: State, host: Str, name: Str) -> Bool {
  before.lines.row((host, name)) is none
    and line_count(after, host) >= 10_000
    and every other: Text { not can_spare(after, (host, other), Set()) }
}

// **Other lines are left alone,** unless they're spare and the host is full.
pub spec fn leaves_other_lines(before: State, after: State, host: Str, name: Str) -> Bool {
  every key: LineKey {
    key == (host, name)
      or after.lines.row(key) == before.lines.row(key)
      or (key.0 == host
        and after.lines.row(key) is none
        and can_spare(before, key, Set())
        and line_count(after, host) >= 10_000)
  }
}
