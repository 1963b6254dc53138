// The stored data, and the rules that every change to it has to pass.
import json { Json }
import server/api_keys
import server/saved_state { Tx }
import server/store
import ./line { Hold, Line, max_offenses }
import ./order { Order }
import ./policy { first_policy, Policy }
import ./quiet { QuietRun, Second }

// The role of a lead. An engineer's is 0.
pub const lead_role = 1

// A report that ignored some lines: when it arrived, how many there were, and the first one's name.
pub data Ignored { at: Moment, count: Size, line: Text }
pub Ignored is Json

pub data Host { added_at: Moment, last_second: Second? = none, last_ignored: Ignored? = none }

// A host's name and a line's.
pub type LineKey = (Text, Text)

// The lines that are on the board, and those that have an order, each by host.
pub data LineIndexes { on_board: store.Index<Text>, ordered: store.Index<Text> }

pub LineIndexes is store.Indexes<LineKey, Line> {
  fn add_keys(edit self, key: LineKey, line: Line) {
    if line.is_on_board() { @on_board.add(key.0) }
    if line.order is not none { @ordered.add(key.0) }
  }
}

pub type State {
  pub policy: Policy = first_policy,  // for each line that has none of its own
  pub hosts: store.Table<Text, Host> = store.Table(),
  pub lines: store.Table<LineKey, Line, store.InMemory, LineIndexes> = store.Table(),
  pub inviters: store.Table<Text, Text> = store.Table(),  // the lead who invited each engineer

  // This is one row and not a plain field, whose changes would wake every stream.
  versions: store.Table<Text, Int> = store.Table(),
}

pub State is store.Tables

// This rises whenever a line joins or leaves the board, is held or released, or an order is given
// or ends.
pub fn State.board_version(self) -> Int { @versions.get("board") else 0 }

pub fn State.raise_board_version(edit self) { @versions.put("board", @board_version() + 1) }

pub spec fn State.line_count(self, host: Str) -> Int { @lines.count_in(:under(host)) }

// Whether the line has no hold, offense, order or policy of its own and is shown with a full
// bucket, and isn't one that a report names.
pub spec fn State.can_spare(self, key: LineKey, named: Set<Text>) -> Bool {
  @lines.row(key) is some(line)
    and line.hold is none
    and line.offenses == 0
    and line.own_policy is none
    and line.order is none
    and min(line.bucket.level, @policy.capacity) == @policy.capacity
    and not named.has(key.1)
}

// Forgets the host's spare lines, in the order of their names, until it has room for `wanted` more
// or none is left. It keeps those that are `named` by a report. Returns how many more now fit.
pub fn State.make_room(edit self, host: Str, wanted: Size, named: Set<Text> = Set()) -> Int {
  claim result == 10_000 - @line_count(host)
  claim every key: LineKey {
    @lines.row(key) == (old self).lines.row(key)
      or (key.0 == host and @lines.row(key) is none and (old self).can_spare(key, named))
  }

  // It forgets as many as are needed, and no more.
  claim result >= wanted or every name: Text { not @can_spare((host, name), named) }
  claim result <= wanted or identical(@lines, (old self).lines)

  // Counting is slow in a change that edits many lines, so it's done once.
  var room = 10_000 - @lines.count_under(host)
  snapshot = copy @lines
  for entry in snapshot.all().under(host) {
    invariant room == 10_000 - @line_count(host)
    invariant room <= wanted or identical(@lines, snapshot)
    invariant every key: LineKey {
      if key.0 == host and _rest.rows_left().get(key) is none and (old self).can_spare(key, named) {
        @lines.row(key) is none
      } else {
        @lines.row(key) == snapshot.row(key)
      }
    }

    if room >= wanted { break }
    key = entry.key()
    if entry.value().is_spare(@policy) and not named.has(key.1) {
      @lines.remove(key)
      room += 1
    }
  }

  room
}

pub const database = saved_state.Database<State>.new()

pub State is saved_state.Stored {
  keeps_members = true
  keeps_jobs = true

  // Counting here covers every route that can change the board.
  fn add_to_change(before: State, edit after: State, edit _tx: Tx) {
    same_board = after.lines.all_changes(before.lines, (_, was, now) => {
      (was?.hold is none) == (now?.hold is none)
        and (was?.order is none) == (now?.order is none)
        and (was?.is_on_board() else false) == (now?.is_on_board() else false)
    })

    if not same_board { after.raise_board_version() }
  }

  // The routes refuse these things themselves. The rules are for the day that one has a bug.
  fn rules(before: State, after: State, edit tx: Tx) {
    // A new table won't compile until it's listed here.
    State { policy, hosts, lines, inviters: _, versions: _ } = after
    by_person = tx.members.get(tx.user_id) is not none

    // A held line stays held until the same time, unless that has come, an engineer releases it, or
    // its host is removed.
    holds_stand = lines.all_changes(before.lines, ((host, _), was, now) => {
      hold = was?.hold else return true
      line = now else return not hosts.has(host)
      match line.hold {
        some(next) => next == Hold { ..hold, quiet: next.quiet }
        none => tx.now >= hold.until or is_released_by_hand(line, tx)
      }
    })

    kept_holds_stand = tx.keeps_rule("a hold is only cut short by hand", holds_stand)
    proved require kept_holds_stand

    // Otherwise a line is released by a report that completes its quiet period. That report's own
    // count isn't stored, so it's left to the claims of `take_report`.
    quiet_first = lines.all_changes(before.lines, ((host, _), was, now) => {
      hold = was?.hold else return true
      line = now else return true
      if line.is_held() or is_released_by_hand(line, tx) { return true }
      second = second_reported(before, after, host) else return false
      Moment.from_seconds(second) >= max(hold.until, hold.host_until)
        and completes_quiet_period(hold.quiet, second, line.own_policy else policy)
    })

    kept_quiet_first = tx.keeps_rule("a line is quiet before it's released", quiet_first)
    proved require kept_quiet_first

    // The rule above would mean nothing if a route could make up a quiet run.
    runs_are_earned = lines.all_changes(before.lines, ((host, _), was, now) => {
      run = now?.hold?.quiet else return true
      earlier = was?.hold?.quiet
      earlier == some(run)
        or (second_reported(before, after, host) == some(run.last)
          and adds_one_second(earlier, run))
    })

    kept_runs_are_earned =
      tx.keeps_rule("a quiet run grows by one reported second", runs_are_earned)
    proved require kept_runs_are_earned

    starts_full = lines.all_changes(before.lines, (_, was, now) => {
      line = now else return true
      if was?.hold is none or line.is_held() { return true }
      line.bucket.level == (line.own_policy else policy).capacity
    })

    kept_starts_full = tx.keeps_rule("a released line starts with a full bucket", starts_full)
    proved require kept_starts_full

    // A hold begins in a report that leaves the bucket empty, for as long as the repeat count says.
    // Nothing else moves that count, or forgets it while the host is there, but a report that
    // replaces the line, which starts it again from 0.
    holds_fit = lines.all_changes(before.lines, ((host, _), was, now) => {
      repeats = was?.offenses else 0
      line = now else return repeats == 0 or not hosts.has(host)
      second = second_reported(before, after, host)

      // Two reports can arrive at one moment, so if `replaced_at` was now already, either may hold.
      may_be_kept = line.replaced_at == was?.replaced_at
      may_be_replaced = line.replaced_at == some(tx.now) and was is not none and second is not none
      was_held = was?.hold is not none
      (may_be_kept and follows_from(repeats, was_held, line, policy, second, tx.now))
        or (may_be_replaced and follows_from(0, was_held, line, policy, second, tx.now))
    })

    kept_holds_fit = tx.keeps_rule("a hold fits its offense", holds_fit)
    proved require kept_holds_fit

    // The rules above keep a line's hold and its offenses. This keeps its tuning and spent tokens.
    only_spares_go = lines.all_changes(before.lines, ((host, _), was, now) => {
      line = was else return true
      if now is not none or not hosts.has(host) { return true }
      line.own_policy is none and line.bucket.level >= before.policy.capacity
    })

    kept_only_spares_go = tx.keeps_rule("only a spare line is forgotten", only_spares_go)
    proved require kept_only_spares_go

    // An order is given or lifted by a person. Otherwise only a report touches it, to count a storm
    // or because its time has passed. It never goes with its line while the host is there.
    orders_stand = lines.all_changes(before.lines, ((host, _), was, now) => {
      if was?.order == now?.order { return true }
      line = now else return not hosts.has(host)
      if line.order is some(given) and is_given_now(given, tx) { return true }
      order = was?.order else return false
      if second_reported(before, after, host) is none { return by_person and line.order is none }
      match line.order {
        some(next) => next.storm_seconds == order.storm_seconds + 1
          and next == Order { ..order, storm_seconds: next.storm_seconds }
        none => order.until is some(end) and tx.now >= end
      }
    })

    kept_orders_stand =
      tx.keeps_rule("only a person gives an order, or cuts it short", orders_stand)
    proved require kept_orders_stand

    same_tuning = policy == before.policy
      and lines.all_changes(before.lines, (_, was, now) => was?.own_policy == now?.own_policy)
    tx.guard_rule("only a person tunes a policy", same_tuning or by_person)

    same_hosts = hosts.all_changes(before.hosts, (_, was, now) => (was is none) == (now is none))
    tx.guard_rule("only a lead adds or removes a host", same_hosts or tx.role >= lead_role)

    // A report always changes its host's row, so the key is looked up once and not for each line.
    own_host = by_person
      or (hosts.all_changes(before.hosts, (host, _, _) => is_agent_of(tx, host))
        and lines.all_changes(
          before.lines,
          ((host, _), _, _) => hosts.get(host) != before.hosts.get(host),
        ))
    tx.guard_rule("an agent changes only its own host", own_host)

    // Each route has to keep within this by itself. If it were left to refuse a report, the host's
    // other lines would go uncounted too. Counting is slow, so a host that has reported is counted
    // once, and not for each new line.
    reported_fit =
      hosts.all_changes(before.hosts, (host, _, _) => lines.count_under(host) <= 10_000)
    within_quota = lines.all_changes(before.lines, ((host, _), was, _) => {
      was is not none
        or (reported_fit and hosts.get(host) != before.hosts.get(host))
        or lines.count_under(host) <= 10_000
    })

    kept_within_quota = tx.keeps_rule("a host has at most 10,000 lines", within_quota)
    proved require kept_within_quota
  }
}

// The second that this change reports for a host, if it's a report.
fn second_reported(before: State, after: State, host: Str) -> Second? {
  second = try after.hosts.get(host)?.last_second
  if before.hosts.get(host)?.last_second == some(second) { none } else { second }
}

// Whether `line` still has `repeats` offenses, or has one more and the hold that's due for it.
fn follows_from(
  repeats: Size,
  was_held: Bool,
  line: Line,
  fleet_policy: Policy,
  reported: Second?,
  now: Moment,
) -> Bool {
  hold = line.hold else return line.offenses == repeats
  if was_held { return line.offenses == repeats }
  seconds = (line.own_policy else fleet_policy).hold_seconds(repeats)
  second = reported else return false
  line.bucket.level == 0
    and line.offenses == min(repeats + 1, max_offenses)
    and hold.since == now
    and hold.until == now + Duration.from_seconds(seconds)
    and hold.host_until == Moment.from_seconds(second + seconds)
}

// Whether this very change records that the person who makes it released the line.
fn is_released_by_hand(line: Line, tx: Tx) -> Bool {
  person = tx.members.get(tx.user_id) else return false
  line.last_release is some(release) and release.at == tx.now and release.by == some(person.name)
}

// Whether the person who makes this very change gives the order.
fn is_given_now(order: Order, tx: Tx) -> Bool {
  person = tx.members.get(tx.user_id) else return false
  order.by == person.name and order.at == tx.now and order.storm_seconds == 0
}

// Whether `earlier` covers all of the quiet period that ends with `second`, but for that second.
fn completes_quiet_period(earlier: QuietRun?, second: Second, policy: Policy) -> Bool {
  if policy.quiet_seconds == 1 { return true }
  run = earlier else return false
  run.first <= second - policy.quiet_seconds + 1
    and run.last == second - 1
    and run.peak < policy.quiet_threshold
}

// Whether `run` has only just begun, or is `earlier` and the second after it.
fn adds_one_second(earlier: QuietRun?, run: QuietRun) -> Bool {
  if run.first == run.last { return true }
  earlier is some(was)
    and run.first == was.first
    and run.last == was.last + 1
    and run.peak >= was.peak
}

fn is_agent_of(tx: Tx, host: Str) -> Bool {
  api_keys.list(tx.members, :team(host)).any(key => tx.user_id == "key:{key.id}")
}
