# Notes

## Open questions
None.

## Rules that must always hold
1. A bucket's level never goes below zero or above its capacity.
2. A line is quarantined when it drains its bucket, unless it has a `watch` order, and never otherwise.
   A report that's sent twice counts once, unless the service's clock is set back in between. A line
   that can't be added doesn't keep the others from being counted.
3. A line's hold is the base hold times two to the power of its repeat count, capped at the ceiling,
   however often it has offended. The count is of the holds that began since the line was last replaced.
4. Unless an engineer releases it by hand, a line is released only when its hold has passed and it
   has stayed under its quiet threshold for the whole quiet period. Then it is released.
5. A report for a line that's already quarantined never shortens its hold, even if it replaces the line.
6. An agent's key reports for its own host and does nothing else, and a revoked key does nothing.
7. An agent is told to mask all of its host's quarantined lines and those with a `mask` order, and no
   others.
8. Only people whom a lead let in can see the board or the orders, release a line or tune the rates.
9. Forgetting a spare line never loses a hold, an offense, an order, an engineer's tuning or tokens that
   the line has spent.
10. A new line with a usable name is guarded whenever its host has room or a spare line, and no host has
    more than 10,000 lines.
11. While an order stands, its agent is always told to mask a `mask` line, and never a `watch` line,
    whatever is reported, replaced, tuned or released.
12. Only an engineer gives an order. It stands until an engineer lifts or replaces it, its time has
    passed, or its host is removed.
13. A watched line's storm is on the board until its order is replaced or ends.
14. The first hold that begins after a line is replaced is as long as a first offense's.
15. `replaced` changes only the lines that it names, on the agent's own host.
16. A count gives the same result however its number is written.
17. A report that's refused for its sender's own mistake never makes the service look unhealthy.
18. Every working key whose maker has been removed is shown as orphaned, and no other is.

## Other rules
- A release by hand works at once, records who did it, and keeps the repeat count.
- Time alone never lowers a repeat count. A line that stormed often a year ago still gets the ceiling.
- A lead can remove anyone but themselves. That withdraws the person's invitations that haven't been
  accepted, and leaves the engineers who have.
- A removal, a logout or a new password ends the board's events too, even on a stream that's open.
- Inviting someone again before they've accepted sends a new link, and ends the old one.
- A key belongs to its host, and keeps working when the lead who made it leaves. A host may have
  several at once, so that one can be replaced without a gap.
- A hold runs by the service's clock, from when the storm's report arrives. It ends with the first
  report whose own second is past it too, so a host whose clock is slow waits that much longer. That
  second also has to be a whole hold after the storm's, so a host whose clock is fast gains nothing.
- More storming during a hold isn't a new offense, and doesn't lengthen the hold. It only starts the
  quiet period again. The quiet period may fall inside the hold.
- A second that wasn't reported refills the buckets, but isn't quiet. So the lines of a host whose
  agent has stopped stay quarantined.
- A line that's released starts with a full bucket.
- A report is known by its second alone, even if its host's clock was set back. Recovering from that is
  the agent's job, as README.md describes.
- If the service's clock is set back past a host's last report by over a minute, that host's next
  report is counted as if it were the first. Guarding the host comes first, even if that report is a
  late copy, which then counts twice.
- Tuning never changes a hold that has begun. The other numbers apply from the host's next report. A
  smaller capacity spills tokens, a larger one has to fill, and a quiet period starts again if any
  second since the line went quiet is no longer under the threshold. A higher threshold doesn't make
  earlier seconds quiet.
- A line that hasn't been reported yet can be tuned, which adds it.
- A line's name has to work in a path. So it can't have a backslash, or be `.` or `..`, and nor can a
  part of it that semicolons set apart.
- New lines are added in the order that a report names them, while there's room or a spare line.
- Nothing is forgotten while the host has room, for a name that can't be used, by a report that isn't
  counted, or by a request that's refused.
- Whether a bucket is full goes by what's shown when the request arrives, before a report refills it.
  So after the fleet's capacity is raised, a line isn't spare until it has filled to the new one. After
  it's lowered, a line is spare if it still has that many tokens.
- Removing a host revokes its keys and forgets its lines, including any that are quarantined or have
  an order.
- An order's `reason` is measured in Unicode code points, and is kept as it was sent. An order with no
  end leaves `seconds` out: null gets 400, like any other value that isn't in range.
- `storm_seconds` counts a report that drains the bucket under either kind of order, even if the line is
  already quarantined, or that same report releases it and so refills the bucket.
- An order whose time has passed is still shown and obeyed until its host's next counted report. That
  report ends it, but can't forget the line as a spare one.
- `changed` is also sent when a line with a `mask` order is quarantined or released, though it stays on
  the board. It isn't sent for further storms of a line that's on the board.
- Replacing a device ends neither its line's hold nor its order.
- A line that's replaced during a hold keeps the hold and its quiet seconds, and is shown with 0
  offenses. If the new device storms during that hold, it's no offense, like any other storm in a hold.
- Replacing a line leaves its order whole, with the `storm_seconds` that the old device ran up.
- Replacing a line doesn't in itself send `changed`, since the line neither joins nor leaves the board.
- A report names a line by listing it in `replaced` too, so it can't forget a line that it replaces. A
  later report can, and `replaced_at` goes with the line.
- A report counts as unsaved for `/healthz` whenever the service fails it: if it may or may not have been
  saved, is stopped for lack of memory, or waits too long for its turn.
- While the disk's syncs are failing, the store refuses a report before its clock is looked at. So even
  one with a wrong clock then gets 503, and counts as unsaved.
