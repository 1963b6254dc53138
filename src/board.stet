// What engineers see: the board of masked or storming lines, the orders, and each host's lines.
import error
import json { Json }
import server/http { Request, SignedIn }
import server/rules
import server/updates
import server/verbs { Verbs }
import ./line { Line }
import ./order { Order }
import ./paging { Wanted }
import ./policy { Policy }
import ./state { database, LineKey }

pub fn add_routes(edit router: http.Router<Text>) {
  router.read("GET /board", show_board)
  router.stream("GET /board/events", stream_events)
  router.read("GET /orders", list_orders)
  router.read("GET /hosts/:host/lines", list_lines)
  router.read("GET /hosts/:host/lines/:line", show_line)
}

pub data HoldView { since: Moment, until: Moment, quiet_for_seconds: Int }

pub data ReleaseView { at: Moment, by: Text? }
pub ReleaseView is Json { writes_null = true }

pub data LineView {
  host: Text,
  line: Text,
  level: Int,
  capacity: Int,
  offenses: Int,
  hold: HoldView?,
  last_release: ReleaseView?,
  own_policy: Policy?,
  order: Order?,
  replaced_at: Moment?,
}

pub LineView is Json { writes_null = true }

data Lines is Json { lines: List<LineView>, next: Text? }

pub fn view(key: LineKey, line: Line, fleet_policy: Policy) -> LineView {
  claim 0 <= result.level <= result.capacity
  claim result.capacity == (line.own_policy else fleet_policy).capacity
  claim result.hold?.since == line.hold?.since and result.hold?.until == line.hold?.until

  // A stored bucket takes a new capacity at its host's next report.
  bucket = line.bucket.resized(line.policy(fleet_policy).capacity)
  LineView {
    host: key.0,
    line: key.1,
    level: bucket.level,
    capacity: bucket.capacity,
    offenses: line.offenses,
    hold: line.hold.map(hold => HoldView {
      since: hold.since,
      until: hold.until,
      quiet_for_seconds: hold.quiet?.seconds() else 0,
    }),
    last_release: line.last_release.map(release => ReleaseView { at: release.at, by: release.by }),
    own_policy: line.own_policy,
    order: line.order,
    replaced_at: line.replaced_at,
  }
}

fn show_board(_: SignedIn<Text>, request: Request, wanted: Wanted) -> Lines {
  database.read(request, state => {
    listed = state.lines.all_by(it => it.on_board)
    page = listed.page(wanted.from, wanted.limit, (key, line) => view(key, line, state.policy))
    Lines { lines: page.items, next: page.next }
  })
}

fn list_orders(_: SignedIn<Text>, request: Request, wanted: Wanted) -> Lines {
  database.read(request, state => {
    listed = state.lines.all_by(it => it.ordered)
    page = listed.page(wanted.from, wanted.limit, (key, line) => view(key, line, state.policy))
    Lines { lines: page.items, next: page.next }
  })
}

// Sends `changed` at once, and again whenever the board's version rises.
fn stream_events(caller: SignedIn<Text>, edit out: http.Stream, request: Request) {
  updates.notify_on_change(request, caller.id, edit out, () => {
    version = database.state().board_version()

    // The server only checks a stream's caller every 30 s. The sessions are read last, so that
    // someone whose session has ended hears of nothing that was saved afterward.
    sessions = database.members().list_sessions(rules.caller(caller))
    if sessions.any(session => session.is_current) { version } else { none }
  })
}

fn list_lines(_: SignedIn<Text>, request: Request, host: Str, wanted: Wanted) -> Lines {
  database.read(request, state => {
    _ = error.found(state.hosts.get(host))
    page = state.lines.all()
      .under(host)
      .page(wanted.from, wanted.limit, (key, line) => view(key, line, state.policy))
    Lines { lines: page.items, next: page.next }
  })
}

fn show_line(_: SignedIn<Text>, request: Request, host: Str, line: Str) -> LineView {
  database.read(
    request,
    state => view((host, line), error.found(state.lines.get((host, line))), state.policy),
  )
}
