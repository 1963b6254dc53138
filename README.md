# Interrupt Storm Quarantine Desk

An HTTP service that stops a faulty device from flooding a processor. Each host's agent reports its
interrupt counts every second, and is told which lines to mask. A line that drains its token bucket
is quarantined, for twice as long at each repeat, and is released once it has served its hold and
gone quiet. Engineers watch a live board, release lines by hand and tune the rates. They can also
give a standing order, to keep a line masked or to watch it without masking. When a device is
swapped, its agent says so, and the line starts with a clean record.

## Running it

    stet build
    LEAD_EMAIL=lead@example.com LEAD_PASSWORD='a long password' MAIL_FROM=desk@example.com \
      SMTP=log PUBLIC_URL=http://127.0.0.1:8080 tmp/main

| Setting | Meaning |
|-|-|
| `LEAD_EMAIL`, `LEAD_PASSWORD` | Adds a lead, once for each address. Start with another address to add another lead. It doesn't promote an engineer |
| `PUBLIC_URL`, `MAIL_FROM` | Where mailed links lead, and who the mail is from |
| `SMTP`, `SMTP_LOGIN` | The mail relay's `host:port`, or `log` to print mail. The login is optional, as `user:password@host` |
| `HOST`, `PORT`, `DATA` | Where it listens and keeps its data: 127.0.0.1, 8080 and ./data by default |
| `HOSTS` | The names that it answers to, once it's deployed |

In another shell, add a host, report a storm as its agent, and release the line:

    desk=127.0.0.1:8080
    field() { sed "s/.*\"$1\":\"\([^\"]*\)\".*/\1/"; }
    token=$(curl -s $desk/login --json '{"name":"lead@example.com","password":"a long password"}' | field token)
    lead="Authorization: Bearer $token"

    curl $desk/hosts -H "$lead" --json '{"name":"db1"}'
    key=$(curl -s $desk/hosts/db1/keys -H "$lead" --json '{"label":"agent"}' | field key)

    curl $desk/reports -H "Authorization: Bearer $key" \
      --json '{"second":'$(date +%s)',"counts":{"nvme0q1":900000,"eth0":1200}}'
    # {"counted":true,"mask":["nvme0q1"],"ignored":[],"last_second":1799332800}

    curl $desk/board -H "$lead"
    curl -X POST $desk/hosts/db1/lines/nvme0q1/release -H "$lead"
    curl $desk/people -H "$lead" --json '{"name":"ann@example.com"}'    # mails Ann her link

Keep a broken device masked for good, and watch the host's only disk for a day without masking it:

    curl -X PUT $desk/hosts/db1/lines/eth0/order -H "$lead" --json '{"action":"mask","reason":"dead NIC"}'
    curl -X PUT $desk/hosts/db1/lines/nvme0q1/order -H "$lead" \
      --json '{"action":"watch","reason":"the only disk","seconds":86400}'

    sleep 1
    curl $desk/reports -H "Authorization: Bearer $key" \
      --json '{"second":'$(date +%s)',"counts":{"nvme0q1":900000}}'
    # {"counted":true,"mask":["eth0"],"ignored":[],"last_second":1799332801}

    curl $desk/orders -H "$lead"    # both lines, and the disk's order has "storm_seconds":1
    curl -X DELETE $desk/hosts/db1/lines/eth0/order -H "$lead"    # once the NIC is replaced

## Routes
Send a session's token or an agent's key as a bearer token. A lead can do all that an engineer can.
Lists of people, hosts and lines take `?limit=`, and `?from=` with the last page's `next`.

| Who | Route | What it does |
|-|-|-|
| Agent | `POST /reports` | Takes `{second, counts}` and optionally `replaced`, and answers `{counted, mask, ignored, last_second}` |
| Engineer | `GET /board` | Lists the lines that are quarantined, have a `mask` order, or have stormed under a `watch` order |
| | `GET /board/events` | Sends the server-sent event `changed` when a line joins or leaves the board, is quarantined or released, or an order is given or ends |
| | `GET /orders` | Lists the lines that have an order |
| | `GET /hosts`, `GET /hosts/:host/lines`, `GET /hosts/:host/lines/:line` | Shows hosts and their lines |
| | `POST /hosts/:host/lines/:line/release` | Releases a line now, whatever is left of its hold |
| | `GET /policy`, `PUT /policy` | Shows or replaces the fleet's policy |
| | `PUT`, `DELETE /hosts/:host/lines/:line/policy` | Gives a line its own policy, or takes it away |
| | `PUT`, `DELETE /hosts/:host/lines/:line/order` | Gives a line the order `{action, reason, seconds}`, or lifts it |
| | `POST /logout` | Ends the session |
| Lead | `POST /hosts`, `DELETE /hosts/:host` | Adds `{name}`, or removes a host |
| | `GET`, `POST /hosts/:host/keys`, `DELETE /hosts/:host/keys/:id` | Lists, makes and revokes keys. A key is shown once. Ten minutes after logging in, making one takes `{password}` |
| | `GET`, `POST /people`, `DELETE /people/:id` | Lists people, invites `{name}` by email address, or removes someone |
| Anyone | `POST /login`, `POST /forgot` | Takes `{name, password}`, or mails `{name}` a link |
| | `GET`, `POST /reset` | The page that a link opens, and its form |
| | `GET /healthz` | Answers 200, or 503 if a report couldn't be saved in the last 10 seconds |

**A report** covers the one second that ended at the Unix time `second`, which has to be within a
minute of the service's clock. Send one every second, in order, even if `counts` is empty: a line
that's left out raised nothing, and lines are only released by a report or by hand. It's safe to send
one again, since a second that isn't newer than the last is answered with `"counted":false`. `mask`
is the whole list, so unmask any line that isn't in it. A line's name is up to 128 printable ASCII
characters, without slashes. A new line isn't guarded if its name doesn't fit, or its host has neither
room nor a spare line: it's listed in `ignored`, and the rest of the report still counts. A count goes
by its exact value, so `9000000`, `9000000.0` and `9.0E6` are the same. In a name in `counts` or
`replaced`, an escape for half of a surrogate pair, such as `\udcff`, is first read as U+FFFD.

**A report is refused whole,** and gets no `mask`, if:
- It has no working key (401), or is over 2 MB (413).
- Its body isn't UTF-8, starts with a byte order mark, or isn't one JSON object. A trailing comma, a
  comment and `NaN` aren't JSON. This and the next five get 400.
- It lacks `second` or `counts`, has a field twice, or has an unknown field, such as `version`.
- `second` isn't a whole number, is in quotes, or has an exponent or more than `.0` after its digits. Or
  it's over a minute from the service's clock, which gets the code `clock_skew`.
- `counts` isn't an object, or names a line twice. That includes two names that are the same once their
  escapes are read, such as `eth\udcff` and `eth\udcfe`.
- A count isn't a whole number from 0 to 2^63 - 1. It may be in quotes only if it's plain digits and at
  least 2^53.
- `replaced` is neither null nor a list of strings.
- Its HTTP is at fault, as when it's malformed, has headers of over 32 KB, stalls for a minute or is for a
  name that isn't in `HOSTS`.
- The service can't save it (5xx), as when its disk or memory is full, or is too busy (429 or 503).

**When a device is swapped,** list its line in a report's `replaced`, as in
`{"second":1799332802,"counts":{},"replaced":["eth0"]}`. The line starts over: `offenses` is 0,
`last_release` is null and its bucket is full. Then its count applies as usual, so that same report can
quarantine it. It keeps its own policy, its order and any hold that has begun, so an engineer who wants
the new device unmasked at once releases the line or lifts the order. Every line is shown with
`replaced_at`, which is null or when the latest report that replaced it arrived, by the service's clock.
If you write an agent:
- Keep listing the line until a report is counted, since one that isn't replaces nothing. Then stop, since
  each counted report that lists it starts it over again, and erases the new device's offenses.
- When an answer is lost, or is a 5xx, send that same report again before the next. If `last_second` is
  then that report's own second, it was counted, even if this answer says `"counted":false`. So stop
  listing the line.
- That only works if no other report had that second, so after the agent restarts, get one answer before
  you list a line. And once the report is over a minute old it gets `clock_skew`, and only the line's
  `replaced_at` shows whether it was counted.
- A name that the host doesn't have when the report arrives is passed over, and one that's listed twice
  counts once.
- `replaced` may be left out, null or empty. It counts toward the 2 MB, so spread a very long list over
  several reports.

**A full host** has 10,000 lines. Each new line then takes the place of a spare one, the first by the
byte order of their names, which is forgotten, and is new if it's reported again. A line is spare if,
when the request arrives, it has no hold, no offense, no order and no policy of its own, and is shown
with a full bucket. One that the report names is never spare, even with a count of 0 or only in
`replaced`. Tuning a new line or giving it an order makes room in the same way, and gets 409 if no line
is spare.

**An order** has an `action`, a `reason` of 1 to 200 characters and, if it's to end by itself, `seconds`
from 1 to a billion. It replaces the line's old order whole, and adds a line that hasn't been reported.
- `mask` puts the line in every answer's `mask`. Its bucket, holds and offenses go on as usual, and a
  release ends only the quarantine.
- `watch` keeps the line from being quarantined, so it's never masked, and draining its bucket is no
  offense. If it's quarantined when the order is given, that's a release by hand. Once it storms, it's on
  the board. Give the order again to acknowledge that, and take it off.

A line is shown with `order`, which is null or `{action, reason, by, at, until, storm_seconds}`.
`storm_seconds` is how many counted reports have drained its bucket since the order was given. An order
with an `until` ends with its host's first counted report to arrive at or after that time, which no
longer obeys it. Ending or lifting an order changes nothing else, so a hold runs on. An order outlasts
restarts, tuning and its giver's removal, and goes with its host.

**A host** is shown with `last_ignored`, which is null until one of its reports ignores a line. Then
it's `{at, count, line}` for the latest such report: when it arrived by the service's clock, how many
lines it ignored, and the first of their names, cut to 128 characters. Later reports that ignore
nothing leave it there, so look at `at` to see whether the trouble is over.

**When you remove a lead,** the agent keys that they made go on working, so that no host is left
unguarded. But anyone who kept one can report for its host, and so keep its real storms from being
counted. Such a key is *orphaned*, even if its maker's address is invited again. Each host is shown with
`orphaned_keys`, which is how many of them it has, and each key in its list with `orphaned`.
- Replace each orphaned key: make a new one, give it to the host's agent, and then revoke the old one.
- Check `GET /people`, and remove anyone who shouldn't be there. An account that the lead invited stays
  if its invitation was accepted, and they may have its password.

**Point a monitor at `/healthz`.** A report that the service can't save gets no `mask`, so while its disk
refuses writes or its memory is full, new storms aren't masked. `/healthz` answers 503 until 10 seconds
after the last such report, or until a restart, and may be up to a second late. A report that's refused
for its sender's own mistake doesn't count, and nor does another route's failure. The other routes go on
answering meanwhile, so a load balancer that drops the service on a 503 would hide the board too.

**If a host's clock is set back,** its reports look like repeats, since a report is known by its second
alone. They aren't counted, and no new storm is masked, until the clock has caught up, which can take
two minutes. Each answer's `last_second` is the second of the host's last counted report. So if you
write an agent:
- Never let `second` go back. If the clock does, go on adding one for each second that passes.
- When a report that's sent for the first time isn't counted, number the next ones on from
  `last_second`.
- A second that's over a minute from the service's clock still gets 400 `clock_skew`. It isn't
  remembered, so don't number on from it: go by the clock again.

**If the service's clock is set back,** so that a host's last second is over a minute ahead of it, that
host's next report is counted whatever its second, because guarding the host comes first. If it's a
late copy of an earlier report, it counts twice. The host goes on from that second, so any late copies
of the seconds after it count again too.

**Holds and timed orders end by the clock,** so a step of the clocks changes those that are running, and
nothing warns of it. If the service's clock and a host's go back an hour, a 30 second hold lasts an hour
longer, and so does a `watch` order, which leaves its line's storms unmasked. If they go forward an hour,
that hold ends as soon as its line has been quiet for the quiet period, and an order that had under an
hour left ends with the host's next counted report. So have the clocks slewed and not stepped. After a
step, an engineer should:
- If they went back, look at `GET /board` and release the lines that have served their holds and are
  quiet. Then look at `GET /orders`, and lift each timed order or give it again for the time it has left.
- If they went forward, give again the timed orders that ended early, which the log names as having run
  out. Give a `mask` order to any line that was released early and should stay masked.

**`/healthz` can't tell that the service's clock is wrong.** If that's over a minute from the hosts', every
report gets 400 `clock_skew` and no new storm is masked, but `/healthz` answers 200, as it does when an
agent's clock is at fault. So monitor the service's clock too, and each host's `last_report`, which stops
moving.

**A policy** has these six numbers, each from 1 to a billion. A fleet starts with:

    {"rate":50000,"capacity":250000,"base_hold_seconds":30,"max_hold_seconds":3600,"quiet_threshold":1000,"quiet_seconds":10}

Each second a bucket gains `rate` tokens and loses one for each interrupt, and it's drained when that
leaves none. A first offense gets the base hold. A second is quiet if it has fewer interrupts than
`quiet_threshold`. NOTES.md has the finer rules.

## What's proved, and what's tested
**Proved of one line,** for every count and policy:
- A bucket's level stays between zero and its capacity. It gains the rate in each second, reported or
  not, and loses one for each interrupt. Counting a second can't overflow.
- A second's count quarantines a free line exactly when it drains the bucket and the line isn't watched,
  and never if it's under the line's rate. A watched line is never in quarantine.
- A second's count ends an order exactly when its time has come. Otherwise it only adds one to
  `storm_seconds`, if it drains the bucket. A watched line then belongs on the board, and no later count
  takes it off while the order stands.
- Giving an order leaves a line's bucket, hold, offenses and policy alone, except that watching a
  quarantined line releases it, with a full bucket, in the giver's name.
- Replacing a line gives it no offenses, no last release and a full bucket, and leaves its hold, order
  and policy alone. So a hold that's running keeps its length, and the next one to begin is as long as a
  first offense's.
- The hold is the base hold times two to the power of the repeat count, capped at the ceiling.
- A second's count releases a line only once its hold has passed, and every second of the quiet
  period was reported and under the threshold. The hold is served in the host's own seconds too,
  whatever its clock says and however late its reports arrive.
- A held line that's reported quiet for a whole quiet period is released by the end of it, if its hold
  has passed by then on both the service's clock and the host's. This supposes that its policy isn't
  changed during that period.
- A line is shown with its hold's real start and end, and with a level that's within its capacity.

The routes that give an order or show a line are only tested to apply these rules to the stored line. So
it's only tested that giving an order through the service keeps the line's tuning and its tokens.

**Proved of each report:**
- It's refused for its clock exactly when that's over a minute off.
- If its second is later than the host's last, each of the host's lines takes one step, with its own
  count, its own policy or else the fleet's, and the number of seconds that were missed. A spare line
  may be forgotten instead, but only if the host is left full. Other hosts' lines are left alone.
- Before that step, it replaces just the lines that `replaced` names and the host already had.
- If its second isn't later, nothing changes, even if that second was never counted. So a storm is
  missed if its report is overtaken by a later one. The exception is the first report after the
  service's clock is set back, as above.
- `last_second` is the second of the host's last counted report.
- Only a name in `counts` is added or ignored.
- A line is only ignored if it's new, and either its name can't be used or its host is left with
  10,000 lines and none of those that were spare. Which names can be used is only tested, and so is the
  order in which new lines are added and spare ones forgotten.
- If it ignores a line, its host's `last_ignored` records that, and otherwise stays as it was. Showing
  it to engineers is only tested.
- `mask` has all of the host's quarantined lines and those with a `mask` order, and no others. It has
  every `mask` line and no `watch` line, unless this report is the one that ends the order. It has every
  line whose hold hasn't passed, even one that the report replaces.

These proofs begin once the report has been read and its key's host found, and end before the answer
is written as JSON. Those three jobs are only tested. The store can still refuse a report, as when its
disk is full.

**Proved of tuning a line or giving it an order,** once the request has been read and its host found:
it's only refused if the line is new, the host is full and no line is spare. No other line changes,
unless it's spare and the host is left full.

**Proved of every route,** and also checked at every change:
- A hold's start and end never move. A line leaves quarantine early only by the removal of its host,
  or by a release by hand that records who did it.
- Any other release comes with the report that completes an unbroken quiet period.
- A hold begins only with a report that leaves the bucket empty, and has the length given above.
- A line's repeat count rises by one when a hold begins, and starts again from 0 when a report replaces
  the line. Nothing else changes it until the host is removed. Only a report sets `replaced_at`.
- A released line starts with a full bucket, of its own capacity.
- A host has at most 10,000 lines. Until the host is removed, a line is only forgotten if it has no
  hold, no offense, no order, no policy of its own and a full bucket.
- An order is only given by a person, under their own name. Until its host is removed, only a person
  replaces or lifts it, and a report only adds one to its `storm_seconds`, or ends it once its time has
  come. That a person's tuning or release by hand doesn't lift it is only tested.

These rules can't see a report's counts or its `replaced` list, and rely on the proofs of each report for
those. package.stet lets only src/reports.stet give a line a count or replace it.

The proofs about reports and routes take the store's library on trust.

**Checked at every change, but not proved:** an agent changes only its own host, only people tune
policies, and only leads add or remove hosts.

**Only tested:** who may use each route, invitations, password links, revoking keys, that the fleet's
tuning and a release by hand are accepted, which orders are well formed and that `until` is `seconds`
later, that lifting an order changes nothing else, which lines the board and `/orders` list and their
other fields, the live events, and that holds and orders survive crashes and disk faults. So is that
neither a stranger nor another host's agent can tell from a reply that a line is held, or that someone
was invited. So are that a count is the same however it's written, which reports are refused, what
`/healthz` answers, which keys are orphaned, and the advice on lost answers and on steps of the clocks.
src/model.tests compares the whole server with a plain model, and src/full_host_model.tests does that for a
host that's nearly full.
