// What engineers can change: they release lines by hand, and tune the policies.
import error
import server/http { Request, Response, SignedIn }
import server/verbs { Verbs }
import ./board
import ./line { Line }
import ./names { LineName }
import ./policy { Policy }
import ./state { database, LineKey, State }

pub fn add_routes(edit router: http.Router<Text>) {
  router.write("POST /hosts/:host/lines/:line/release", release)
  router.read("GET /policy", show_fleet_policy)

  // allow(mass-assignment): engineers set every field of a policy
  router.write("PUT /policy", tune_fleet)

  // allow(mass-assignment): engineers set every field of a policy
  router.write("PUT /hosts/:host/lines/:line/policy", tune_line)
  router.write("DELETE /hosts/:host/lines/:line/policy", untune_line)
}

fn release(caller: SignedIn<Text>, request: Request, host: Str, line: Str) -> Response {
  database.write(request, caller, (state, tx) => {
    engineer = tx.members.get(tx.user_id) else fail error.forbidden()
    held = error.found(state.lines.get((host, line)))
    freed = held.released_by_hand(held.policy(state.policy), engineer.name, tx.now)
      else fail error.conflict("That line isn't quarantined.", code: "not_held")
    state.lines.put((host, line), freed)
    tx.log_after_commit("released line {line} of {host} by hand, for {engineer.id}")
    http.json_of(200, board.view((host, line), freed, state.policy))
  })
}

fn show_fleet_policy(_: SignedIn<Text>) -> Policy { database.state().policy }

fn tune_fleet(caller: SignedIn<Text>, request: Request, policy: Policy) -> Response {
  database.write(request, caller, (state, _) => {
    state.policy = policy
    http.json_of(200, policy)
  })
}

// This adds a line that hasn't been reported yet, so that a busy device can be given room before
// its first report would quarantine it.
fn tune_line(
  caller: SignedIn<Text>,
  request: Request,
  host: Str,
  line: LineName,
  policy: Policy,
) -> Response {
  database.write(request, caller, (state, _) => {
    _ = error.found(state.hosts.get(host))
    tuned = set_own_policy(edit state, host, line, policy)
    http.json_of(200, board.view((host, line), tuned, state.policy))
  })
}

fn set_own_policy(edit state: State, host: Str, line: Str, policy: Policy) -> Line {
  spec before = old state
  claim if succeeds { state.lines.row((host, line))?.own_policy == some(policy) }

  // **Only a new line is refused,** when its host is full and has no spare line.
  claim if fails {
    before.lines.row((host, line)) is none
      and state.line_count(host) >= 10_000
      and every name: Text { not state.can_spare((host, name), Map()) }
  }

  // **Other lines are left alone,** unless they're spare and the host is full.
  claim every key: LineKey {
    key == (host, line)
      or state.lines.row(key) == before.lines.row(key)
      or (key.0 == host
        and state.lines.row(key) is none
        and before.can_spare(key, Map())
        and state.line_count(host) >= 10_000)
  }

  if not state.lines.has((host, line)) and state.make_room(host, 1) < 1 {
    fail error.conflict("A host can have at most 10,000 lines.")
  }

  var tuned = state.lines.get((host, line)) else Line.new(policy)
  tuned.own_policy = policy
  state.lines.put((host, line), tuned)
  tuned
}

fn untune_line(caller: SignedIn<Text>, request: Request, host: Str, line: Str) -> Response {
  database.write(request, caller, (state, _) => {
    if not state.lines.update((host, line), row => { row.own_policy = none }) {
      fail error.not_found()
    }

    http.empty(204)
  })
}
