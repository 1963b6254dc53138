# Interrupt Storm Quarantine Desk

This HTTP service stops a faulty device from flooding a processor with interrupts. An agent on each
host reports every second how many interrupts each line raised, and is told which lines to mask. A line
that drains its token bucket is quarantined, for twice as long at each repeat up to a ceiling, and is
released once it has served its hold and gone quiet. Engineers follow a live board, release lines by
hand, tune the rates and give standing orders. Leads are engineers who also manage people, hosts and keys.

After the example, read the part [for an agent's author](#for-an-agents-author),
[for an engineer](#for-an-engineer) or [for whoever runs the service](#for-whoever-runs-the-service).
The last part says [what's proved and what's only tested](#whats-proved-and-whats-only-tested).
NOTES.md has the finer rules, and AGENTS.md is a guide to the code.

## Try it

Build the service and start it:

    stet build
    LEAD_EMAIL=lead@example.com LEAD_PASSWORD='a long password' MAIL_FROM=desk@example.com \
      SMTP=log PUBLIC_URL=http://127.0.0.1:8080 tmp/main

In another shell, add a host, report a storm as its agent, and release the line:

    desk=127.0.0.1:8080
    field() { sed "s/.*\"$1\":\"\([^\"]*\)\".*/\1/"; }
    token=$(curl -s $desk/login --json '{"name":"lead@example.com","password":"a long password"}' | field token)
    lead="Authorization: Bearer $token"

    curl $desk/hosts -H "$lead" --json '{"name":"db1"}'
    key=$(curl -s $desk/hosts/db1/keys -H "$lead" --json '{"label":"agent"}' | field key)

    curl $desk/reports -H "Authorization: Bearer $key" \
      --json '{"second":'$(date +%s)',"counts":{"nvme0q1":900000,"eth0":1200}}'
    # {"counted":true,"mask":["nvme0q1"],"ignored":[],"last_second":1799332800}

    curl $desk/board -H "$lead"
    curl -X POST $desk/hosts/db1/lines/nvme0q1/release -H "$lead"

Every route takes a session's token or an agent's key as a bearer token, except `/login`, `/forgot`,
`/reset` and `/healthz`, which are open to anyone.

## For an agent's author

### Sending reports
Send `POST /reports` with the host's key every second, in order, even if there's nothing to count. Lines
are only released by a report or by hand. A report has these fields:

| Field | Meaning |
|-|-|
| `second` | The report covers the one second that ended at this Unix time |
| `counts` | An object with each line's count. A line that's left out raised nothing |
| `replaced` | A list of the lines whose devices were swapped. It may be left out, null or empty |

A count goes by its exact value, so `9000000`, `9000000.0` and `9.0E6` are the same. A line's name is up
to 128 printable ASCII characters, without slashes. In a name in `counts` or `replaced`, an escape for
half of a surrogate pair, such as `\udcff`, is first read as U+FFFD.

The answer has these fields:

| Field | Meaning |
|-|-|
| `counted` | This is false if the second isn't newer than the host's last, so it's safe to send a report again |
| `mask` | All the lines to mask. Unmask any line that isn't in it |
| `ignored` | The new lines that aren't guarded, because their names don't fit or the host is [full](#full-hosts) with no spare line. The rest of the report still counts |
| `last_second` | The second of the host's last counted report |

### Reports that are refused
A report is refused whole, and gets no `mask`, if:
- It has no working key (401), or is over 2 MB (413).
- Its body isn't UTF-8, starts with a byte order mark, or isn't one JSON object. A trailing comma, a
  comment and `NaN` aren't JSON. This and the next five get 400.
- It lacks `second` or `counts`, has a field twice, or has an unknown field, such as `version`.
- `second` isn't a whole number, is in quotes, or has an exponent or more than `.0` after its digits. Or
  it's over a minute from the service's clock, which gets the code `clock_skew`.
- `counts` isn't an object, or names a line twice. That includes two names that are the same once their
  escapes are read, such as `eth\udcff` and `eth\udcfe`.
- A count isn't a whole number from 0 to 2^63 - 1. It may be in quotes only if it's plain digits and at
  least 2^53.
- `replaced` is neither null nor a list of strings.
- Its HTTP is at fault, as when it's malformed, has headers of over 32 KB, stalls for a minute or is for a
  name that isn't in `HOSTS`.
- The service can't save it (5xx), as when its disk or memory is full, or is too busy (429 or 503).

### When a device is swapped
List its line in `replaced`, as in `{"second":1799332802,"counts":{},"replaced":["eth0"]}`. The line
starts over: `offenses` is 0, `last_release` is null and its bucket is full. Then its count applies as
usual, so that same report can quarantine it. A name that the host doesn't have when the report arrives
is passed over, and one that's listed twice counts once.
- Keep listing the line until a report is counted, since one that isn't replaces nothing. Then stop, since
  each counted report that lists it starts it over again, and erases the new device's offenses.
- When an answer is lost, or is a 5xx, send that same report again before the next. If `last_second` is
  then that report's own second, it was counted, even if this answer says `"counted":false`. So stop
  listing the line.
- That only works if no other report had that second, so after the agent restarts, get one answer before
  you list a line. And once the report is over a minute old it gets `clock_skew`, and only the line's
  `replaced_at` shows whether it was counted.
- `replaced` counts toward the 2 MB, so spread a very long list over several reports.

### If the host's clock is set back
A report is known by its second alone, so the host's reports then look like repeats. They aren't counted,
and no new storm is masked, until the clock has caught up, which can take two minutes. To avoid that:
- Never let `second` go back. If the clock does, go on adding one for each second that passes.
- When a report that's sent for the first time isn't counted, number the next ones on from
  `last_second`.
- A second that's over a minute from the service's clock still gets 400 `clock_skew`. It isn't
  remembered, so don't number on from it: go by the clock again.

## For an engineer

| Route | What it does |
|-|-|
| `POST /login`, `POST /logout` | Begins a session with `{name, password}`, or ends it |
| `POST /forgot` | Mails `{name}` a link for choosing a new password |
| `GET`, `POST /reset` | Shows the page that a mailed link opens, or takes its form |
| `GET /board` | Lists the lines that are quarantined, have a `mask` order, or have stormed under a `watch` order |
| `GET /board/events` | Sends the server-sent event `changed` at once, and then only when a line joins or leaves the board, is quarantined or released, or an order is given or ends |
| `GET /orders` | Lists the lines that have an order |
| `GET /hosts`, `GET /hosts/:host/lines`, `GET /hosts/:host/lines/:line` | Shows hosts and their lines |
| `POST /hosts/:host/lines/:line/release` | Releases a line now, whatever is left of its hold. It keeps its offenses |
| `GET`, `PUT /policy` | Shows or replaces the fleet's policy |
| `PUT`, `DELETE /hosts/:host/lines/:line/policy` | Gives a line its own policy, or takes it away |
| `PUT`, `DELETE /hosts/:host/lines/:line/order` | Gives a line an order, or lifts it |

Lists of people, hosts and lines come in pages of 200. They take a `?limit=` from 1 to 1,000, and
`?from=` with the last page's `next`. Giving a policy or an order to a line that hasn't been reported
adds that line.

### Policies
A policy has six numbers, each from 1 to a billion. A fleet starts with these:

    {"rate":50000,"capacity":250000,"base_hold_seconds":30,"max_hold_seconds":3600,"quiet_threshold":1000,"quiet_seconds":10}

Each second a bucket gains `rate` tokens and loses one for each interrupt, and it's drained when that
leaves none. A first offense gets the base hold, and time alone never forgives an offense. A second is
quiet if it has fewer interrupts than `quiet_threshold`, and the quiet period is `quiet_seconds` of those
in a row.

### Orders
An order has an `action`, a `reason` of 1 to 200 characters and, if it's to end by itself, `seconds` from
1 to a billion. It replaces the line's old order whole. There are two actions:
- `mask` puts the line in every answer's `mask`. Its bucket, holds and offenses go on as usual, and a
  release ends only the quarantine.
- `watch` keeps the line from being quarantined, so it's never masked, and draining its bucket is no
  offense. If it's quarantined when the order is given, that's a release by hand. Once it storms, it's on
  the board. Give the order again to acknowledge that, and take it off.

An order with `seconds` ends with its host's first counted report to arrive once that time is up, and
that report no longer obeys it. Ending or lifting an order changes nothing else, so a hold runs on. An
order outlasts restarts, tuning and its giver's removal, and goes with its host.

A line whose device is swapped keeps its own policy, its whole order and any hold that has begun. To have
the new device unmasked at once, release the line or lift the order.

This goes on from the example above. It keeps a broken device masked for good, and watches the host's
only disk for a day without masking it:

    curl -X PUT $desk/hosts/db1/lines/eth0/order -H "$lead" --json '{"action":"mask","reason":"dead NIC"}'
    curl -X PUT $desk/hosts/db1/lines/nvme0q1/order -H "$lead" \
      --json '{"action":"watch","reason":"the only disk","seconds":86400}'

    sleep 1
    curl $desk/reports -H "Authorization: Bearer $key" \
      --json '{"second":'$(date +%s)',"counts":{"nvme0q1":900000}}'
    # {"counted":true,"mask":["eth0"],"ignored":[],"last_second":1799332801}

    curl $desk/orders -H "$lead"    # both lines, and the disk's order has "storm_seconds":1
    curl -X DELETE $desk/hosts/db1/lines/eth0/order -H "$lead"    # once the NIC is replaced

### What lines and hosts are shown with
- A line's `order` is null or `{action, reason, by, at, until, storm_seconds}`. `storm_seconds` is how many
  counted reports have drained its bucket since the order was given.
- A line's `replaced_at` is null, or when the latest report that replaced it arrived, by the service's clock.
- A host's `last_ignored` is null until one of its reports ignores a line. Then it's `{at, count, line}` for
  the latest such report: when it arrived by the service's clock, how many lines it ignored, and the first
  of their names, cut to 128 characters. Later reports that ignore nothing leave it there, so look at `at`
  to see whether the trouble is over.

### Full hosts
A full host has 10,000 lines. Each new line then takes the place of a spare one, the first by the
byte order of their names, which is forgotten, and is new if it's reported again. A line is spare if,
when the request arrives, it has no hold, no offense, no order and no policy of its own, and is shown
with a full bucket. One that the report names is never spare, even with a count of 0 or only in
`replaced`. Tuning a new line or giving it an order makes room in the same way, and gets 409 if no line
is spare.

## For whoever runs the service

### Settings
| Setting | Meaning |
|-|-|
| `LEAD_EMAIL`, `LEAD_PASSWORD` | Adds a lead, once for each address. Start with another address to add another lead. It doesn't promote an engineer |
| `PUBLIC_URL`, `MAIL_FROM` | Where mailed links lead, and who the mail is from |
| `SMTP`, `SMTP_LOGIN` | The mail relay's `host:port`, or `log` to print mail. The login is optional, as `user:password@host` |
| `HOST`, `PORT`, `DATA` | Where it listens and keeps its data: 127.0.0.1, 8080 and ./data by default |
| `HOSTS` | The names that it answers to, once it's deployed |

### People, hosts and keys
Only a lead may use these routes.

| Route | What it does |
|-|-|
| `GET`, `POST /people`, `DELETE /people/:id` | Lists people, invites `{name}` by mailing that address a link, or removes someone |
| `POST /hosts`, `DELETE /hosts/:host` | Adds `{name}`, or removes a host |
| `GET`, `POST /hosts/:host/keys`, `DELETE /hosts/:host/keys/:id` | Lists, makes and revokes keys. A key is shown once. Ten minutes after logging in, making one takes `{password}` |

When you remove a lead, the agent keys that they made go on working, so that no host is left
unguarded. But anyone who kept one can report for its host, and so keep its real storms from being
counted. Such a key is *orphaned*, even if its maker's address is invited again. Each host is shown with
`orphaned_keys`, which is how many of them it has, and each key in its list with `orphaned`.
- Replace each orphaned key: make a new one, give it to the host's agent, and then revoke the old one.
- Check `GET /people`, and remove anyone who shouldn't be there. An account that the lead invited stays
  if its invitation was accepted, and they may have its password.

### Monitoring
Point a monitor at `GET /healthz`. A report that the service can't save gets no `mask`, so while its disk
refuses writes or its memory is full, new storms aren't masked. `/healthz` then answers 503 in place of
200, until 10 seconds after the last such report or until a restart, and may be up to a second late. A
report that's refused for its sender's own mistake doesn't count, and nor does another route's failure.
The other routes go on answering meanwhile, so a load balancer that drops the service on a 503 would hide
the board too.

`/healthz` can't tell that the service's clock is wrong. If that's over a minute from the hosts', every
report gets 400 `clock_skew` and no new storm is masked, but `/healthz` answers 200, as it does when an
agent's clock is at fault. So monitor the service's clock too, and each host's `last_report`, which stops
moving.

### When the clocks are stepped
Holds and timed orders end by the clock, so a step of the clocks changes those that are running, and
nothing warns of it. If the service's clock and a host's go back an hour, a 30 second hold lasts an hour
longer, and so does a `watch` order, which leaves its line's storms unmasked. If they go forward an hour,
that hold ends as soon as its line has been quiet for the quiet period, and an order that had under an
hour left ends with the host's next counted report. So have the clocks slewed and not stepped. After a
step, an engineer should:
- If they went back, look at `GET /board` and release the lines that have served their holds and are
  quiet. Then look at `GET /orders`, and lift each timed order or give it again for the time it has left.
- If they went forward, give again the timed orders that ended early, which the log names as having run
  out. Give a `mask` order to any line that was released early and should stay masked.

If the service's clock is set back, so that a host's last second is over a minute ahead of it, that
host's next report is counted as if it were its first, because guarding the host comes first. If it's a
late copy of an earlier report, it counts twice. The host goes on from that second, so any late copies
of the seconds after it count again too.

### Known limits
- An invitation that can't be delivered looks like any other. If the mail relay refuses the address, the
  lead still gets 201 and sees `"invited":true`. Only the log tells of it, and without the address.
- A stranger can end an invitation's link. Once the invitation is over ten minutes old, anyone's
  `POST /forgot` for that address makes its link answer 403. The invitee is mailed a new one, which works.
- Trying to promote an engineer uses up their address. If the service has started with it as `LEAD_EMAIL`,
  removing them and starting with it again adds no lead, and the log warns of that. So remove the engineer
  before the first such start.

## What's proved, and what's only tested

### Proved
These hold for every count and policy. Those marked † are proved of every route, and are also checked at
every change. The proofs take the store's library on trust.

**Buckets and holds**
- A bucket's level stays between zero and its capacity. It gains the rate in each second, reported or
  not, and loses one for each interrupt. Counting a second can't overflow.
- A count quarantines a free line exactly when it drains the bucket and the line isn't watched, and never
  if it's under the line's rate. A watched line is never in quarantine.
- A hold begins only with a report that leaves the bucket empty. It's the base hold times two to the power
  of the repeat count, capped at the ceiling, and its start and end never move. †
- A line's repeat count rises by one when a hold begins, and starts again from 0 when a report replaces
  the line. Nothing else changes it until the host is removed. Only a report sets `replaced_at`. †
- A line is shown with its hold's real start and end, and with a level that's within its capacity.

**Releases**
- A line leaves quarantine early only by the removal of its host, or by a release by hand that records who
  did it. A released line starts with a full bucket, of its own capacity. †
- Any other release comes with the report that completes the quiet period. † Every second of that period
  was reported and under the threshold. The hold is served in the host's own seconds too, whatever its
  clock says and however late its reports arrive.
- A held line that's reported quiet for a whole quiet period, under one policy, is released by the end of
  it, if its hold has passed by then on both the service's clock and the host's.

**Reports**
- A report is refused for its clock exactly when that's over a minute off.
- If its second is later than the host's last, each line that the host keeps takes one step, with its own
  count, its own policy or else the fleet's, and the number of seconds that were missed. Other hosts' lines
  are left alone.
- Before that step, just the lines that `replaced` names and the host already had start over. They keep
  their holds, orders and policies, and the next hold to begin is as long as a first offense's.
- If its second isn't later, nothing changes, unless the service's clock was set back as above. So a storm
  is missed if its report is overtaken by a later one.
- `mask` has all of the host's quarantined lines and those with a `mask` order, and no others, so no report
  unmasks a line before its hold has passed. `last_second` is that of the host's last counted report.

**Orders**
- An order is only given by a person, under their own name. Until its host is removed, only a person
  replaces it or lifts it before its time. †
- Giving an order leaves a line's bucket, hold, offenses and policy alone, except that watching a
  quarantined line releases it in the giver's name.
- A counted report ends an order exactly when its time has come. Otherwise it obeys the order, and only
  adds one to `storm_seconds` if it drains the bucket. A watched line then belongs on the board, and no
  later count takes it off while the order stands.

**New lines and full hosts**
- A host has at most 10,000 lines. Until it's removed, a line is only forgotten if it has no hold, offense,
  order or policy of its own, and a full bucket. †
- A report, tuning a line or giving an order only forgets a line if the host is left full. The last two
  change no other line, and are only refused if the line is new, the host is full and no line is spare.
- A report only adds or ignores names in `counts`. It only ignores a line that's new, and only if its name
  can't be used or the host is left with 10,000 lines and none of those that were spare. The host's
  `last_ignored` then records that, and other reports leave it alone.

### Checked at every change, but not proved
An agent changes only its own host, only people tune policies, and only leads add or remove hosts.

### Only tested
The proofs about a request begin once it has been read and its host found, and end before the answer is
written as JSON. Those three jobs are only tested, and the store can still refuse a request, as when its
disk is full. These are only tested too:
- who may use each route, invitations, password links, revoking keys, and which keys are orphaned
- that neither a stranger nor another host's agent can tell from a reply that a line is held, or that
  someone was invited
- which reports are malformed, and that a count is the same however it's written
- which names can be used, and the order in which new lines are added and spare ones forgotten
- that the fleet's tuning and a release by hand are accepted, and that tuning or a release doesn't lift an order
- that the routes which give an order or show a line apply the proved rules to the stored line, and so that
  giving an order through the service keeps the line's tuning and its tokens
- which orders are well formed, that `until` is `seconds` later, and that lifting one changes nothing else
- which lines the board and `/orders` list, their other fields, showing `last_ignored`, and the live events
- that holds and orders survive crashes and disk faults
- what `/healthz` answers, and the advice on lost answers and on steps of the clocks

src/model.tests compares the whole server with a plain model, and src/full_host_model.tests does that for
a host that's nearly full.
