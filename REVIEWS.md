# Reviews

## 2027-01-07, at 16d2125
**No bug found.** All of this was tried on the built server:
- 6,400 random reports from 100 hosts at once, with swaps, orders, tuning, releases, missed seconds and
  wrong clocks. Every line and mask, and the final board, matched a model written for this review.
- Every printable character as a line's name, and names that look like paths or escapes, through the
  routes for a line and the paged lists. Malformed `counts` and `replaced`, and bodies of nearly 2 MB.
- Strangers, agents, engineers and a removed lead on routes that aren't theirs. Used and withdrawn links,
  a removed host's key, and the board's events through holds, orders, a swap and a logout.
- 64 copies of one swap from 32 callers, a kill while busy, a second server on the same data, data
  reached through a link, and data from the build before `replaced`. Nothing was lost or counted twice.
  A data file that was cut short lost only its end, which the log said, or the server refused to start.
- 2,000 hosts with 200 lines each, which took about 1.1 s a round on 4 cores shared with the client. A
  host with 10,000 held lines takes about 0.15 s a report, so seven of those would use the whole second.

The service's own clock wasn't set back. The ticket accepts README.md's limit on that.

### For the owner to decide
Each of these was seen, and could hurt a user. The first six are as README.md or NOTES.md describes.
1. **A new card serves the old card's hold.** Storm `nic` for the eighth time, and report `{}` with
   `replaced` `["nic"]`. It has 0 offenses, but stays masked for the rest of the hour unless an engineer
   releases it. A faulty card is likely to be swapped during a hold. This is NOTES.md's open question.
2. **A swap can leave another line unguarded for a second.** A full host's only spare line is `s`.
   `{"new":900000}` with `replaced` `["s"]` gets `ignored` `["new"]`, and `new` isn't masked. The same
   counts without `replaced` mask it. The ticket says that `replaced` never puts a name in `ignored`,
   which may mean only the names that it lists.
3. **A swap counts again if it's listed again.** The answer to `{"nic":900000}` with `replaced` `["nic"]`
   is lost. The retry gets `"counted":false`, so an agent that follows README.md lists `nic` once more,
   and the new card's offense is erased. An agent that never stops listing it refills the bucket each
   time: 20 seconds at 299,999, six times the rate, weren't masked. Only `replaced_at` shows it.
4. **A removed lead's agent keys still work,** and so does any account that they invited and accepted.
   One report with such a key, numbered a minute ahead, got the real agent's next storm
   `"counted":false` and unmasked. A key's `creator` shows which to revoke, but nothing prompts that.
5. **A storm is missed if its report is overtaken** by the next second's, or follows a step back of the
   host's clock. It gets `"counted":false`, and the line isn't masked.
6. **A watched storm leaves the board unacknowledged** when its timed order ends. If the line has calmed
   down by then, it has no offense and no `storm_seconds` to show that it stormed.
7. **Two things get a report refused whole that README.md doesn't list,** so its storms go unmasked. One
   is a name that isn't valid Unicode, as in `{"eth\udcff":1,"nic":900000}`, where `ethé` is only
   ignored. The other is a whole count with an exponent: `9000000.0` is counted, but `1.0E7` gets 400,
   so an agent that prints doubles that way would fail only in its worst storms. Both answers say why.

## 2027-01-07, at 9308865
**No bug found.** This looked where the review above didn't. It used the built server, except that the
service's clock was moved in the simulator:
- The service's clock set back by 45 s, 90 s and an hour, forward by an hour, and a day ahead and back.
- 200 agents with wrong clocks for 75 real seconds. Each of 484 releases came when the rules say, and 20
  watchers who refetched on `changed` all ended with the true board.
- A TLS mail relay that dropped calls, hung and refused addresses, with a restart meanwhile. Reports
  weren't held up, each good address got one working link, and a removed invitee got none.
- A disk that refused writes and then recovered, and too little memory. Nothing accepted was lost.
- Data from the first build and two later ones, with holds running and an invitation open. It all carried
  over, and each old build then refused to start on it.
- 20,000 hosts with a million held lines, paged in full before and after a kill. The longest host and
  line names together, and 238,000 names in one report, which took 0.7 s.
- Odd addresses and passwords, the password form from other origins, idempotency keys, another list's
  `next`, revoking a key through the wrong host, and a revoked agent that keeps on reporting.

### For the owner to decide
Each of these was seen, and could hurt a user. They're in addition to the seven above.

8. **The whole fleet can go unguarded while `/healthz` says `ok`.** When the disk refuses writes, a new
   report gets 507 with no `mask`, and so does a release by hand. When only the service's clock is over a
   minute wrong, every report gets 400. Neither shows on the board, though `last_report` grows old.
9. **One odd line can blind its host for as long as it's reported.** `{"PCIe PME":0,"PCIe PME":0,
   "nic":900000}` gets 400, so `nic` isn't masked. Linux often gives several interrupts that one name. A
   count of -5 or 2^64 - 5, as from a counter that was reset, does the same. README.md lists both
   refusals, but not that a report with an unknown field, such as `"version":"1.2"`, gets 400 too.
10. **A step of the service's clock stretches or cuts the holds and orders that are running.** When it and
    the host's went back an hour, a 30 s hold lasted 3,631 s, and a 20 s `watch` order left a storm
    unmasked for 3,592 s. When both went forward an hour, that hold ended after 10 s.
11. **An invitation that can't be delivered looks like any other.** The relay refused the address with
    550, but the lead got 201 and still sees `"invited":true`. Only the log says so, without the address.
12. **A stranger can end an invitation's link.** Eleven minutes after Ann is invited, anyone's
    `POST /forgot` for her address makes her link answer 403. She's mailed a new one, which works.
13. **Trying to promote an engineer uses up their address.** Start once with an engineer's address as
    `LEAD_EMAIL`, remove them, and start with it again. No lead is added, and the log warns of that.
    Removing them before the first start works.
14. **A line from the first build whose name is no longer allowed can't be released by hand.** `disk;.`
    stays masked after the upgrade, and its release gets 400. Only data from before fdc18ee can have one.
