// The rules that `State.rules` lists, each in a function of the same name. The routes refuse these
// things themselves, and the rules are for the day that one has a bug. So a rule has its own
// numbers, and mustn't be merged with the code that it checks.
part of state

// A held line stays held until the same time, unless that has come, an engineer releases it, or its
// host is removed.
fn hold_is_only_cut_short_by_hand(before: State, after: State, tx: Tx) -> Bool {
  after.lines.all_changes(before.lines, ((host, _), was, now) => {
    hold = was?.hold else return true
    line = now else return not after.hosts.has(host)
    match line.hold {
      some(next) => next == Hold { ..hold, quiet: next.quiet }
      none => tx.now >= hold.until or is_released_by_hand(line, tx)
    }
  })
}

// A release that isn't by hand comes with a report that completes the line's quiet period. That
// report's own count isn't stored, so it's left to the claims of `take_report`.
fn line_is_quiet_before_its_released(before: State, after: State, tx: Tx) -> Bool {
  after.lines.all_changes(before.lines, ((host, _), was, now) => {
    hold = was?.hold else return true
    line = now else return true
    if line.is_held() or is_released_by_hand(line, tx) { return true }
    second = second_reported(before, after, host) else return false
    Moment.from_seconds(second) >= max(hold.until, hold.host_until)
      and completes_quiet_period(hold.quiet, second, line.own_policy else after.policy)
  })
}

// Whether `earlier` covers all of the quiet period that ends with `second`, but for that second.
fn completes_quiet_period(earlier: QuietRun?, second: Second, policy: Policy) -> Bool {
  if policy.quiet_seconds == 1 { return true }
  run = earlier else return false
  run.first <= second - policy.quiet_seconds + 1
    and run.last == second - 1
    and run.peak < policy.quiet_threshold
}

// `line_is_quiet_before_its_released` would mean nothing if a route could make up a quiet run.
fn quiet_run_grows_by_one_reported_second(before: State, after: State) -> Bool {
  after.lines.all_changes(before.lines, ((host, _), was, now) => {
    run = now?.hold?.quiet else return true
    earlier = was?.hold?.quiet
    earlier == some(run)
      or (second_reported(before, after, host) == some(run.last) and adds_one_second(earlier, run))
  })
}

// Whether `run` has only just begun, or is `earlier` and the second after it.
fn adds_one_second(earlier: QuietRun?, run: QuietRun) -> Bool {
  if run.first == run.last { return true }
  earlier is some(was)
    and run.first == was.first
    and run.last == was.last + 1
    and run.peak >= was.peak
}

fn released_line_starts_with_a_full_bucket(before: State, after: State) -> Bool {
  after.lines.all_changes(before.lines, (_, was, now) => {
    line = now else return true
    if was?.hold is none or line.is_held() { return true }
    line.bucket.level == (line.own_policy else after.policy).capacity
  })
}

// A hold begins in a report that leaves the bucket empty, for as long as the repeat count says.
// Nothing else moves that count, or forgets it while the host is there, but a report that replaces
// the line, which starts it again from 0.
fn hold_fits_its_offense(before: State, after: State, tx: Tx) -> Bool {
  after.lines.all_changes(before.lines, ((host, _), was, now) => {
    repeats = was?.offenses else 0
    line = now else return repeats == 0 or not after.hosts.has(host)
    second = second_reported(before, after, host)

    // Two reports can arrive at one moment, so if `replaced_at` was now already, either may hold.
    may_be_kept = line.replaced_at == was?.replaced_at
    may_be_replaced = line.replaced_at == some(tx.now) and was is not none and second is not none
    was_held = was?.hold is not none
    (may_be_kept and follows_from(repeats, was_held, line, after.policy, second, tx.now))
      or (may_be_replaced and follows_from(0, was_held, line, after.policy, second, tx.now))
  })
}

// Whether `line` still has `repeats` offenses, or has one more and the hold that's due for it.
fn follows_from(
  repeats: Size,
  was_held: Bool,
  line: Line,
  fleet_policy: Policy,
  reported: Second?,
  now: Moment,
) -> Bool {
  hold = line.hold else return line.offenses == repeats
  if was_held { return line.offenses == repeats }
  seconds = (line.own_policy else fleet_policy).hold_seconds(repeats)
  second = reported else return false
  line.bucket.level == 0
    and line.offenses == min(repeats + 1, max_offenses)
    and hold.since == now
    and hold.until == now + Duration.from_seconds(seconds)
    and hold.host_until == Moment.from_seconds(second + seconds)
}

// This keeps a line's tuning and its spent tokens. Its hold, offenses and order are kept by
// `hold_is_only_cut_short_by_hand`, `hold_fits_its_offense` and
// `only_a_person_gives_an_order_or_cuts_it_short`.
fn only_a_spare_line_is_forgotten(before: State, after: State) -> Bool {
  after.lines.all_changes(before.lines, ((host, _), was, now) => {
    line = was else return true
    if now is not none or not after.hosts.has(host) { return true }
    line.own_policy is none and line.bucket.level >= before.policy.capacity
  })
}

// An order is given or lifted by a person. Otherwise only a report touches it, to count a storm or
// because its time has passed. It never goes with its line while the host is there.
fn only_a_person_gives_an_order_or_cuts_it_short(before: State, after: State, tx: Tx) -> Bool {
  after.lines.all_changes(before.lines, ((host, _), was, now) => {
    if was?.order == now?.order { return true }
    line = now else return not after.hosts.has(host)
    if line.order is some(given) and is_given_now(given, tx) { return true }
    order = was?.order else return false
    if second_reported(before, after, host) is none {
      return is_by_person(tx) and line.order is none
    }

    match line.order {
      some(next) => next.storm_seconds == order.storm_seconds + 1
        and next == Order { ..order, storm_seconds: next.storm_seconds }
      none => order.until is some(end) and tx.now >= end
    }
  })
}

// Whether the person who makes this very change gives the order.
fn is_given_now(order: Order, tx: Tx) -> Bool {
  person = tx.members.get(tx.user_id) else return false
  order.by == person.name and order.at == tx.now and order.storm_seconds == 0
}

fn only_a_person_tunes_a_policy(before: State, after: State, tx: Tx) -> Bool {
  same_tuning = after.policy == before.policy
    and after.lines.all_changes(before.lines, (_, was, now) => was?.own_policy == now?.own_policy)
  same_tuning or is_by_person(tx)
}

fn only_a_lead_adds_or_removes_a_host(before: State, after: State, tx: Tx) -> Bool {
  same_hosts =
    after.hosts.all_changes(before.hosts, (_, was, now) => (was is none) == (now is none))
  same_hosts or tx.role >= lead_role
}

// A report always changes its host's row, so the key is looked up once and not for each line.
fn agent_changes_only_its_own_host(before: State, after: State, tx: Tx) -> Bool {
  if is_by_person(tx) { return true }
  after.hosts.all_changes(before.hosts, (host, _, _) => is_agent_of(tx, host))
    and after.lines.all_changes(
      before.lines,
      ((host, _), _, _) => host_changed(before, after, host),
    )
}

fn is_agent_of(tx: Tx, host: Str) -> Bool {
  api_keys.list(tx.members, :team(host)).any(key => tx.user_id == "key:{key.id}")
}

// Each route has to keep within this by itself. If it were left to refuse a report, the host's
// other lines would go uncounted too.
fn host_has_at_most_10_000_lines(before: State, after: State) -> Bool {
  // Counting is slow, so a host whose row changed is counted once, and not for each new line.
  changed_hosts_fit =
    after.hosts.all_changes(before.hosts, (host, _, _) => after.lines.count_under(host) <= 10_000)
  after.lines.all_changes(before.lines, ((host, _), was, _) => {
    was is not none
      or (changed_hosts_fit and host_changed(before, after, host))
      or after.lines.count_under(host) <= 10_000
  })
}

// The second that this change reports for a host, if it's a report. A rule asks this before it
// allows what only a report may do, so no other edit of the host's row counts.
fn second_reported(before: State, after: State, host: Str) -> Second? {
  second = try after.hosts.get(host)?.last_second
  if before.hosts.get(host)?.last_second == some(second) { none } else { second }
}

// Whether the host's row changed in any way, and so is one that `hosts.all_changes` visits. A rule
// that has checked those hosts asks this to avoid checking one again for each of its lines. Unlike
// `second_reported`, it doesn't show that the host has reported.
fn host_changed(before: State, after: State, host: Str) -> Bool {
  after.hosts.get(host) != before.hosts.get(host)
}

fn is_by_person(tx: Tx) -> Bool { tx.members.get(tx.user_id) is not none }

// Whether this very change records that the person who makes it released the line.
fn is_released_by_hand(line: Line, tx: Tx) -> Bool {
  person = tx.members.get(tx.user_id) else return false
  line.last_release is some(release) and release.at == tx.now and release.by == some(person.name)
}
