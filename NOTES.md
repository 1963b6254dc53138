# Notes

## Rules that must always hold
1. A bucket's level never goes below zero or above its capacity.
2. A line is quarantined when it drains its bucket, unless it has a `watch` order, and never otherwise.
3. A line's hold is the base hold times two to the power of its repeat count, capped at the ceiling,
   however often it has offended. The count is of the holds that began since the line was last replaced,
   so the first hold to begin after that is as long as a first offense's.
4. Unless an engineer releases it by hand, a line is released only when its hold has passed and it
   has stayed under its quiet threshold for the whole quiet period. Then it is released. No report
   shortens a hold, even one that replaces the line.
5. A report that's sent twice counts once, unless the service's clock is set back in between.
6. A count gives the same result however its number is written.
7. An agent is told to mask all of its host's quarantined lines and those with a `mask` order, and no
   others. So while an order stands, a `mask` line is always masked and a `watch` line never is, whatever
   is reported, replaced, tuned or released.
8. Only an engineer gives an order. It stands until an engineer lifts or replaces it, its time has
   passed, or its host is removed.
9. A watched line's storm is on the board until its order is replaced or ends.
10. No host has more than 10,000 lines. A new line with a usable name is guarded whenever its host has
    room or a spare line, and one that can't be added doesn't keep the others from being counted.
11. Forgetting a spare line never loses a hold, an offense, an order, an engineer's tuning or tokens that
    the line has spent.
12. An agent's key reports for its own host and does nothing else, and `replaced` changes only the lines
    that it names there. A revoked key does nothing.
13. Every working key whose maker has been removed is shown as orphaned, and no other is.
14. Only people whom a lead let in can see the board or the orders, release a line or tune the rates.
15. A report that's refused for its sender's own mistake never makes the service look unhealthy.

## Other rules
These are the rules that neither SPEC.md nor README.md gives.

### Holds
- A hold runs by the service's clock, from when the storm's report arrives. It ends with the first
  report whose own second is past it too, so a host whose clock is slow waits that much longer. That
  second also has to be a whole hold after the storm's, so a host whose clock is fast gains nothing.
- More storming during a hold isn't a new offense, even by a new device, and doesn't lengthen the hold.
  It only starts the quiet period again. The quiet period may fall inside the hold.
- A line that's replaced during a hold keeps its quiet seconds.
- A second that wasn't reported isn't quiet, so the lines of a host whose agent has stopped stay
  quarantined.

### Tuning and orders
- Tuning never changes a hold that has begun. The other numbers apply from the host's next report. A
  smaller capacity spills tokens, a larger one has to fill, and a quiet period starts again if any
  second since the line went quiet is no longer under the threshold. A higher threshold doesn't make
  earlier seconds quiet.
- An order's `reason` is measured in Unicode code points, and is kept as it was sent. An order with no
  end leaves `seconds` out: null gets 400, like any other value that isn't in range.
- `storm_seconds` counts a report that drains the bucket under either kind of order, even if the line is
  already quarantined, or that same report releases it and so refills the bucket.

### New lines and full hosts
- A line's name has to work in a path. So it can't have a backslash, or be `.` or `..`, and nor can a
  part of it that semicolons set apart.
- New lines are added in the order that a report names them, while there's room or a spare line.
- Nothing is forgotten while the host has room, for a name that can't be used, by a report that isn't
  counted, or by a request that's refused.
- Whether a bucket is full goes by what's shown when the request arrives, before a report refills it.
  So after the fleet's capacity is raised, a line isn't spare until it has filled to the new one. After
  it's lowered, a line is spare if it still has that many tokens.
- The report that ends a line's order can't forget the line, but a later one can. A forgotten line's
  `replaced_at` goes with it.

### People, hosts and keys
- A lead can remove anyone but themselves. That withdraws the person's invitations that haven't been
  accepted.
- A removal, a logout or a new password ends the board's events too, even on a stream that's open.
- Inviting someone again before they've accepted sends a new link, and ends the old one.
- A host may have several keys at once, so that one can be replaced without a gap.
- Removing a host revokes its keys and forgets its lines, including any that are quarantined or have
  an order.

### Health
- A report counts as unsaved for `/healthz` whenever the service fails it: if it may or may not have been
  saved, is stopped for lack of memory, or waits too long for its turn.
- While the disk's syncs are failing, the store refuses a report before its clock is looked at. So even
  one with a wrong clock then gets 503, and counts as unsaved.
