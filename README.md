# Interrupt Storm Quarantine Desk

An HTTP service that stops a faulty device from flooding a processor. Each host's agent reports its
interrupt counts every second, and is told which lines to mask. A line that drains its token bucket
is quarantined, for twice as long at each repeat, and is released once it has served its hold and
gone quiet. Engineers watch a live board, release lines by hand and tune the rates.

## Running it

    stet build
    LEAD_EMAIL=lead@example.com LEAD_PASSWORD='a long password' MAIL_FROM=desk@example.com \
      SMTP=log PUBLIC_URL=http://127.0.0.1:8080 tmp/main

| Setting | Meaning |
|-|-|
| `LEAD_EMAIL`, `LEAD_PASSWORD` | Adds a lead, once for each address. Start with another address to add another lead |
| `PUBLIC_URL`, `MAIL_FROM` | Where mailed links lead, and who the mail is from |
| `SMTP`, `SMTP_LOGIN` | The mail relay's `host:port`, or `log` to print mail. The login is optional, as `user:password@host` |
| `HOST`, `PORT`, `DATA` | Where it listens and keeps its data: 127.0.0.1, 8080 and ./data by default |
| `HOSTS` | The names that it answers to, once it's deployed |

In another shell, add a host, report a storm as its agent, and release the line:

    desk=127.0.0.1:8080
    field() { sed "s/.*\"$1\":\"\([^\"]*\)\".*/\1/"; }
    token=$(curl -s $desk/login --json '{"name":"lead@example.com","password":"a long password"}' | field token)
    lead="Authorization: Bearer $token"

    curl $desk/hosts -H "$lead" --json '{"name":"db1"}'
    key=$(curl -s $desk/hosts/db1/keys -H "$lead" --json '{"label":"agent"}' | field key)

    curl $desk/reports -H "Authorization: Bearer $key" \
      --json '{"second":'$(date +%s)',"counts":{"nvme0q1":900000,"eth0":1200}}'
    # {"counted":true,"mask":["nvme0q1"]}

    curl $desk/board -H "$lead"
    curl -X POST $desk/hosts/db1/lines/nvme0q1/release -H "$lead"
    curl $desk/people -H "$lead" --json '{"name":"ann@example.com"}'    # mails Ann her link

## Routes
Send a session's token or an agent's key as a bearer token. A lead can do all that an engineer can.
Lists of people, hosts and lines take `?limit=`, and `?from=` with the last page's `next`.

| Who | Route | What it does |
|-|-|-|
| Agent | `POST /reports` | Takes `{second, counts}`, and answers `{counted, mask}` |
| Engineer | `GET /board` | Lists the quarantined lines |
| | `GET /board/events` | Sends the server-sent event `changed` when a line joins or leaves the board |
| | `GET /hosts`, `GET /hosts/:host/lines`, `GET /hosts/:host/lines/:line` | Shows hosts and their lines |
| | `POST /hosts/:host/lines/:line/release` | Releases a line now, whatever is left of its hold |
| | `GET /policy`, `PUT /policy` | Shows or replaces the fleet's policy |
| | `PUT`, `DELETE /hosts/:host/lines/:line/policy` | Gives a line its own policy, or takes it away |
| | `POST /logout` | Ends the session |
| Lead | `POST /hosts`, `DELETE /hosts/:host` | Adds `{name}`, or removes a host |
| | `GET`, `POST /hosts/:host/keys`, `DELETE /hosts/:host/keys/:id` | Lists, makes and revokes keys. A key is shown once. Ten minutes after logging in, making one takes `{password}` |
| | `GET`, `POST /people`, `DELETE /people/:id` | Lists people, invites `{name}` by email address, or removes someone |
| Anyone | `POST /login`, `POST /forgot` | Takes `{name, password}`, or mails `{name}` a link |
| | `GET`, `POST /reset` | The page that a link opens, and its form |
| | `GET /healthz` | Says that the service is up |

**A report** covers the one second that ended at the Unix time `second`, which has to be within a
minute of the service's clock. Send one every second, in order, even if `counts` is empty: a line
that's left out raised nothing, and lines are only released by a report or by hand. It's safe to send
one again, since a second that isn't newer than the last is answered with `"counted":false`. `mask`
is the whole list, so unmask any line that isn't in it. A host can have 10,000 lines, whose names are
up to 128 printable ASCII characters, without slashes.

**A policy** has these six numbers, each from 1 to a billion. A fleet starts with:

    {"rate":50000,"capacity":250000,"base_hold_seconds":30,"max_hold_seconds":3600,"quiet_threshold":1000,"quiet_seconds":10}

Each second a bucket gains `rate` tokens and loses one for each interrupt, and it's drained when that
leaves none. A first offense gets the base hold. A second is quiet if it has fewer interrupts than
`quiet_threshold`. NOTES.md has the finer rules, and two open questions.

## What's proved, and what's tested
Proved, for every count and policy:
- A bucket's level stays between zero and its capacity, and its arithmetic can't overflow.
- A second's count quarantines a free line exactly when it drains the bucket, and never if it's under
  the line's rate.
- The hold is the base hold times two to the power of the repeat count, capped at the ceiling, with
  no overflow.
- A second's count releases a line only once its hold has passed, and every second of the quiet
  period was reported and under the threshold.
- No route moves the end of a hold, or frees a line before then, except a person's release by hand
  or the removal of its host. This takes the store's library on trust.

That each line is given its own count and policy from a report, and that the agent is told of just
the held lines, is only tested.

Checked at every change: an agent changes only its own host, only people tune policies, and only leads
add or remove hosts.

Only tested: that a quiet line does get released, that a repeated report counts once, who may use each
route, invitations, password links, revoking keys, the live board, and that holds survive crashes and
disk faults.
