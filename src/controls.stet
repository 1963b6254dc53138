// What engineers can change: they release lines by hand, tune the policies and give orders.
//
// A line's name is `name`, except as a handler's parameter. That has to match the path's `:line`,
// and renaming that would change the audit log, which records each route's path.
import error
import json { Json }
import server/http { Request, Response, SignedIn }
import server/verbs { Verbs }
import ./board
import ./bucket { Amount }
import ./full_host { find_or_make_line, has_no_place, leaves_other_lines }
import ./line { Line }
import ./names { LineName }
import ./order { Action, Order, Reason }
import ./policy { Policy }
import ./state { database, LineKey, State }

pub fn add_routes(edit router: http.Router<Text>) {
  router.write("POST /hosts/:host/lines/:line/release", release)
  router.read("GET /policy", show_fleet_policy)

  // allow(mass-assignment): engineers set every field of a policy
  router.write("PUT /policy", tune_fleet)

  // allow(mass-assignment): engineers set every field of a policy
  router.write("PUT /hosts/:host/lines/:line/policy", tune_line)
  router.write("DELETE /hosts/:host/lines/:line/policy", untune_line)
  router.write("PUT /hosts/:host/lines/:line/order", give_order)
  router.write("DELETE /hosts/:host/lines/:line/order", lift_order)
}

fn release(caller: SignedIn<Text>, request: Request, host: Str, line: Str) -> Response {
  key: LineKey = (host, line)
  database.write(request, caller, (state, tx) => {
    engineer = tx.members.get(tx.user_id) else fail error.forbidden()
    found = error.found(state.lines.get(key))
    freed = found.released_by_hand(found.policy(state.policy), engineer.name, tx.now)
      else fail error.conflict("That line isn't quarantined.", code: "not_held")
    state.lines.put(key, freed)
    tx.log_after_commit("released line {line} of {host} by hand, for {engineer.id}")
    http.json_of(200, board.view(key, freed, state.policy))
  })
}

fn show_fleet_policy(_: SignedIn<Text>) -> Policy { database.state().policy }

fn tune_fleet(caller: SignedIn<Text>, request: Request, policy: Policy) -> Response {
  database.write(request, caller, (state, _) => {
    state.policy = policy
    http.json_of(200, policy)
  })
}

// This adds a line that hasn't been reported yet, so that a busy device can be given room before
// its first report would quarantine it.
fn tune_line(
  caller: SignedIn<Text>,
  request: Request,
  host: Str,
  line: LineName,
  policy: Policy,
) -> Response {
  database.write(request, caller, (state, _) => {
    _ = error.found(state.hosts.get(host))
    tuned = set_own_policy(edit state, host, line, policy)
    http.json_of(200, board.view((host, line), tuned, state.policy))
  })
}

fn set_own_policy(edit state: State, host: Str, name: Str, policy: Policy) -> Line {
  claim if succeeds { state.lines.row((host, name))?.own_policy == some(policy) }
  claim if fails { has_no_place(old state, state, host, name) }
  claim leaves_other_lines(old state, state, host, name)

  // A new line is full by its own policy. With the fleet's tokens, a larger bucket would start low.
  var tuned = find_or_make_line(edit state, host, name, policy)
  tuned.own_policy = policy
  state.lines.put((host, name), tuned)
  tuned
}

fn untune_line(caller: SignedIn<Text>, request: Request, host: Str, line: Str) -> Response {
  database.write(request, caller, (state, _) => {
    if not state.lines.update((host, line), row => { row.own_policy = none }) {
      fail error.not_found()
    }

    http.empty(204)
  })
}

data NewOrder { action: Action, reason: Reason, seconds: Amount? }

// A null may be a client's failed sum, and mustn't pass for an order that never ends.
NewOrder is Json { null_is_none = false }

// Like tuning, this adds a line that hasn't been reported yet.
fn give_order(
  caller: SignedIn<Text>,
  request: Request,
  host: Str,
  line: LineName,
  new: NewOrder,
) -> Response {
  database.write(request, caller, (state, tx) => {
    engineer = tx.members.get(tx.user_id) else fail error.forbidden()
    _ = error.found(state.hosts.get(host))
    until = new.seconds.map(seconds => tx.now + Duration.from_seconds(seconds))
    order = Order { action: new.action, reason: new.reason, by: engineer.name, at: tx.now, until }
    ordered = set_order(edit state, host, line, order)

    // `is_same_board` misses an order that replaces another, and the two may be just the same.
    state.raise_board_version()
    tx.log_after_commit("gave line {line} of {host} a {new.action} order, for {engineer.id}")
    http.json_of(200, board.view((host, line), ordered, state.policy))
  })
}

fn set_order(edit state: State, host: Str, name: Str, order: Order) -> Line {
  claim if succeeds { state.lines.row((host, name))?.order == some(order) }
  claim if fails { has_no_place(old state, state, host, name) }
  claim leaves_other_lines(old state, state, host, name)

  // An order gives a new line no policy of its own, so it follows the fleet's.
  line = find_or_make_line(edit state, host, name, state.policy)
  ordered = line.with_order(line.policy(state.policy), order)
  state.lines.put((host, name), ordered)
  ordered
}

fn lift_order(caller: SignedIn<Text>, request: Request, host: Str, line: Str) -> Response {
  key: LineKey = (host, line)
  database.write(request, caller, (state, tx) => {
    engineer = tx.members.get(tx.user_id) else fail error.forbidden()
    found = error.found(state.lines.get(key))
    if found.order is not none {
      state.lines.put(key, found.without_order())
      tx.log_after_commit("lifted the order on line {line} of {host}, for {engineer.id}")
    }

    http.empty(204)
  })
}
