// One interrupt line: when it's quarantined, for how long, and when it's released.
import server/store
import ./bucket { Bucket }
import ./order { Order }
import ./policy { Policy }
import ./quiet { QuietRun, Sample }

// `since` and `until` are by the service's clock. `host_until` is the hold's end by the host's,
// counted from the storm's own second. Older rows don't have it, and go by `until` alone.
pub data Hold {
  since: Moment,
  until: Moment,
  quiet: QuietRun? = none,
  host_until: Moment = Moment.epoch(),
}

// `by` is the engineer who released the line by hand, if one did.
pub data Release { at: Moment, by: Text? }

// The largest Size. The count stops here, long after the hold has reached any ceiling.
pub const max_offenses = 1 << 56

pub type Line {
  pub readonly bucket: Bucket,
  pub readonly offenses: Size = 0,  // the holds that began since it was added or replaced
  pub readonly hold: Hold? = none,
  pub readonly last_release: Release? = none,
  pub own_policy: Policy? = none,  // replaces the fleet's
  pub readonly order: Order? = none,
  pub readonly replaced_at: Moment? = none,  // when the latest report that replaced it arrived
}
  // **A watched line is never quarantined.**
  claim @hold is none or @order?.action != some(:watch)

pub Line is store.Row, Equal

pub fn Line.new(policy: Policy) -> Line {
  claim result.hold is none and result.offenses == 0 and result.bucket.level == policy.capacity

  Line { bucket: Bucket.full(policy.capacity) }
}

pub fn Line.policy(self, fleet_policy: Policy) -> Policy { @own_policy else fleet_policy }

pub fn Line.is_held(self) -> Bool { @hold is not none }

pub fn Line.is_masked(self) -> Bool { @is_held() or @order?.action == some(:mask) }

pub fn Line.is_watched(self) -> Bool { @order?.action == some(:watch) }

// Nothing stops a watched line's storms, so they stay in view until its order is replaced or ends.
pub fn Line.is_on_board(self) -> Bool {
  claim result == match @order {
    some(order) => order.action is :mask or order.storm_seconds > 0
    none => @hold is not none
  }

  @is_masked() or (@order is some(order) and order.storm_seconds > 0)
}

// The line once its device has been swapped. Its record starts over, but a hold and an order stay,
// since an agent's word isn't enough to end either.
pub fn Line.replaced(self, policy: Policy, now: Moment) -> Line {
  claim result.offenses == 0 and result.last_release is none and result.replaced_at == some(now)
  claim result.bucket.level == policy.capacity
  claim result.hold == @hold and result.order == @order and result.own_policy == @own_policy

  Line {
    ..self,
    bucket: Bucket.full(policy.capacity),
    offenses: 0,
    last_release: none,
    replaced_at: now,
  }
}

// The line after one more second of its host's. `missed` is the number of seconds just before that
// one which weren't reported.
pub fn Line.after_report(self, policy: Policy, sample: Sample, missed: Size, now: Moment) -> Line {
  claim never panics

  // **Quarantine.** A free line that isn't watched is held exactly when it drains its bucket, for
  // the hold that its repeat count gives.
  spec tokens = min(@bucket.level + policy.rate * missed, policy.capacity) + policy.rate
  spec seconds = min(policy.base_hold_seconds * 2.power(@offenses), policy.max_hold_seconds)
  spec is_over = @order?.until is some(end) and now >= end
  spec is_watched = @order?.action == some(:watch) and not is_over
  claim if @hold is none {
    (result.hold is not none) == (sample.count >= tokens and not is_watched)
  }

  claim if @hold is none and result.hold is some(hold) {
    hold.since == now
      and hold.until == now + Duration.from_seconds(seconds)
      and hold.host_until == Moment.from_seconds(sample.second + seconds)
  }

  spec is_offense = @hold is none and result.hold is not none
  claim result.offenses == if is_offense { min(@offenses + 1, 1 << 56) } else { @offenses }

  // **No false alarm.** A line that raises less than its rate is never quarantined.
  claim if @hold is none and sample.count < policy.rate { result.hold is none }

  // **A hold is never shortened,** whatever the report or the policy.
  claim if @hold is some(was) {
    if result.hold is some(hold) {
      hold.since == was.since and hold.until == was.until and hold.host_until == was.host_until
    } else {
      now >= was.until and Moment.from_seconds(sample.second) >= was.host_until
    }
  }

  // A hold begins with no quiet seconds, and each report adds to them or starts them again.
  claim if result.hold is some(hold) {
    if @hold is some(was) {
      hold.quiet == quiet.run_after(was.quiet, sample, policy.quiet_threshold)
    } else {
      hold.quiet is none
    }
  }

  // It only releases a line by completing a quiet run that reaches the end of the hold.
  claim if @hold is some(was) and result.hold is none {
    Moment.from_seconds(sample.second) >= was.until
      and quiet.run_after(was.quiet, sample, policy.quiet_threshold) is some(run)
      and run.seconds() >= policy.quiet_seconds
  }

  // A count never undoes an engineer's tuning, or passes for a new device.
  claim result.own_policy == @own_policy and result.replaced_at == @replaced_at

  // **An order stands until its time has passed,** and counts each report that drains the bucket.
  claim if @order is some(was) and not is_over {
    storm_seconds = min(was.storm_seconds + if sample.count >= tokens { 1 } else { 0 }, 1 << 56)
    result.order == some(Order { ..was, storm_seconds })
  } else {
    result.order is none
  }

  // **No storm goes unseen.** A watched line that drains its bucket goes on the board, and stays.
  claim if is_watched and (sample.count >= tokens or @is_on_board()) { result.is_on_board() }

  // The bucket carries over to the next second, unless the line is released.
  claim result.bucket.capacity == policy.capacity
  claim if @hold is none or result.hold is not none {
    result.bucket.level == max(0, min(tokens - sample.count, policy.capacity))
  } else {
    result.bucket.level == policy.capacity
  }

  bucket = @bucket.resized(policy.capacity)
    .after_idling(policy.rate, missed)
    .after_second(policy.rate, sample.count)

  // A report that ends an order no longer obeys it.
  order = @order?.after_report(bucket.is_drained(), now)
  next = Line { ..self, bucket, order }

  if @hold is some(was) {
    hold = Hold { ..was, quiet: quiet.run_after(was.quiet, sample, policy.quiet_threshold) }
    if hold.is_served(policy, now) { return next.released(policy, Release { at: now, by: none }) }
    return Line { ..next, hold }
  }

  if not bucket.is_drained() or next.is_watched() { return next }
  length = policy.hold_seconds(@offenses)
  hold = Hold {
    since: now,
    until: now + Duration.from_seconds(length),
    host_until: Moment.from_seconds(sample.second + length),
  }

  Line { ..next, offenses: min(@offenses + 1, max_offenses), hold }
}

// The quiet run has to reach the end of the hold too, by both clocks. Otherwise a backlog of old
// reports, sent after an outage, could release a line that has been storming since.
fn Hold.is_served(self, policy: Policy, now: Moment) -> Bool {
  run = @quiet else return false
  now >= @until
    and Moment.from_seconds(run.last) >= max(@until, @host_until)
    and run.seconds() >= policy.quiet_seconds
}

// The one way out of quarantine that doesn't wait. Returns none if the line isn't held.
pub fn Line.released_by_hand(self, policy: Policy, engineer: Str, now: Moment) -> Line? {
  claim (result is none) == (@hold is none)
  claim if result is some(line) {
    line.hold is none and line.offenses == @offenses and line.last_release?.by == some(engineer)
  }

  if @is_held() { @released(policy, Release { at: now, by: engineer }) } else { none }
}

// A new order replaces the old one whole. Watching a held line is a release by hand.
pub fn Line.with_order(self, policy: Policy, take order: Order) -> Line {
  claim result.order == some(old order)
  claim result.offenses == @offenses and result.own_policy == @own_policy
  claim if (old order).action is :watch and @hold is not none {
    result.hold is none
      and result.bucket.level == policy.capacity
      and result.last_release == some(Release { at: (old order).at, by: (old order).by })
  } else {
    result.hold == @hold and result.bucket == @bucket and result.last_release == @last_release
  }

  if order.action is :watch and @released_by_hand(policy, order.by, order.at) is some(freed) {
    return Line { ..freed, order }
  }

  Line { ..self, order }
}

pub fn Line.without_order(self) -> Line { Line { ..self, order: none } }

// The bucket starts full, or the storm that was just paid for could count as the next offense too.
fn Line.released(self, policy: Policy, take release: Release) -> Line {
  Line { ..self, bucket: Bucket.full(policy.capacity), hold: none, last_release: release }
}

spec fn Line.is_true_to(self, counts: Map<Int, Int>) -> Bool {
  if @hold is some(hold) and hold.quiet is some(run) { run.is_true_to(counts) }
}

// **Release.** Let `counts` be what the line really raised in each second. A new line is true to
// it, each report or swap keeps it so, and a report releases such a line only if every second of
// the quiet period was under the threshold.
pub proof fn is_released_only_when_quiet(
  counts: Map<Int, Int>,
  line: Line,
  policy: Policy,
  sample: Sample,
  missed: Size,
  now: Moment,
  next: Line,
) {
  require line.is_true_to(counts), counts.get(sample.second) == some(sample.count)
  require next == line.after_report(policy, sample, missed, now)

  claim Line.new(policy).is_true_to(counts)
  claim next.is_true_to(counts) and line.replaced(policy, now).is_true_to(counts)
  claim if line.hold is not none and next.hold is none {
    every second in sample.second - policy.quiet_seconds + 1..=sample.second {
      counts.get(second) is some(count) and count < policy.quiet_threshold
    }
  }
}

// What `after_report` is given, and whether the same report replaces the line first.
pub data Step { sample: Sample, missed: Size, now: Moment, replaces: Bool }

// Whether `steps` take a line through `lines`, one after another.
spec fn is_history(lines: [Line], steps: [Step], policy: Policy) -> Bool {
  lines.size == steps.size + 1 and every i in 0..steps.size {
    found = if steps[i].replaces { lines[i].replaced(policy, steps[i].now) } else { lines[i] }
    lines[i + 1] == found.after_report(policy, steps[i].sample, steps[i].missed, steps[i].now)
  }
}

// **A line serves its whole hold in its host's own seconds,** however far apart the two clocks are,
// however late the reports arrive and whichever of them replace it. The first step is the storm.
pub proof fn serves_its_whole_hold(lines: [Line], steps: [Step], policy: Policy) {
  require steps.size > 0, is_history(lines, steps, policy)
  require lines[0].hold is none, lines[1].hold is not none
  require every step in steps {
    step.sample.second
      < steps[0].sample.second + policy.hold_seconds(repeats_at(lines[0], steps[0]))
  }

  claim lines[steps.size].hold is not none

  spec end = steps[0].sample.second + policy.hold_seconds(repeats_at(lines[0], steps[0]))
  is_held_before(end, lines, steps, policy, steps.size)
}

spec fn repeats_at(line: Line, step: Step) -> Size {
  if step.replaces { 0 } else { line.offenses }
}

proof fn is_held_before(end: Int, lines: [Line], steps: [Step], policy: Policy, done: Size) {
  require is_history(lines, steps, policy), 1 <= done <= steps.size
  require lines[1].hold?.host_until.seconds() == some(end)
  require every step in steps { step.sample.second < end }

  claim lines[done].hold?.host_until == lines[1].hold?.host_until

  if done > 1 { is_held_before(end, lines, steps, policy, done - 1) }
}

// **A new device doesn't pay for the old one's offenses.** The first step replaces the line, which
// may be held then. The last is the first since to begin a hold, and may be the same step.
pub proof fn first_hold_is_a_first_offense(
  lines: [Line],
  steps: [Step],
  policy: Policy,
  hold: Hold,
) {
  require steps.size > 0, steps[0].replaces, is_history(lines, steps, policy)
  require every i in 0..steps.size - 1 { lines[i].hold is not none or lines[i + 1].hold is none }
  require lines[steps.size - 1].hold is none, lines[steps.size].hold == some(hold)

  claim hold.until
    == hold.since + Duration.from_seconds(min(policy.base_hold_seconds, policy.max_hold_seconds))

  stays_clean(lines, steps, policy, steps.size - 1)
}

proof fn stays_clean(lines: [Line], steps: [Step], policy: Policy, done: Size) {
  require done < steps.size, steps[0].replaces, is_history(lines, steps, policy)
  require every i in 0..done { lines[i].hold is not none or lines[i + 1].hold is none }

  claim done == 0 or lines[done].offenses == 0

  if done > 0 { stays_clean(lines, steps, policy, done - 1) }
}

// Whether `steps` are also quiet seconds in a row.
spec fn is_quiet_spell(lines: [Line], steps: [Step], policy: Policy) -> Bool {
  is_history(lines, steps, policy) and every i in 0..steps.size {
    steps[i].sample.second == steps[0].sample.second + i
      and steps[i].sample.count < policy.quiet_threshold
  }
}

// **No line is held for longer than it has to be.** Whatever came before, a held line that's
// reported quiet for the whole quiet period has been released by the end of it, if its hold has
// passed by then.
pub proof fn is_released_once_served(lines: [Line], steps: [Step], policy: Policy, hold: Hold) {
  require steps.size == policy.quiet_seconds, is_quiet_spell(lines, steps, policy)
  require lines[0].hold == some(hold)
  require steps[steps.size - 1].now >= hold.until
  require Moment.from_seconds(steps[steps.size - 1].sample.second)
    >= max(hold.until, hold.host_until)

  claim any line in lines { line.hold is none }

  quiet_seconds_add_up(lines, steps, policy, steps.size - 1)
}

proof fn quiet_seconds_add_up(lines: [Line], steps: [Step], policy: Policy, done: Size) {
  require is_quiet_spell(lines, steps, policy), done <= steps.size

  claim if every line in lines { line.hold is not none } {
    lines[done].hold?.until == lines[0].hold?.until
      and lines[done].hold?.host_until == lines[0].hold?.host_until
      and (done == 0
        or (lines[done].hold?.quiet is some(run)
          and run.seconds() >= done
          and run.last == steps[done - 1].sample.second
          and run.peak < policy.quiet_threshold))
  }

  if done > 0 { quiet_seconds_add_up(lines, steps, policy, done - 1) }
}
