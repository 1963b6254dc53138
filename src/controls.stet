// What engineers can do to a line.
import error
import server/http { Request, Response, SignedIn }
import server/verbs { Verbs }
import ./board
import ./policy { first_policy }
import ./state { database }

pub fn add_routes(edit router: http.Router<Text>) {
  router.write("POST /hosts/:host/lines/:line/release", release)
}

fn release(caller: SignedIn<Text>, request: Request, host: Str, line: Str) -> Response {
  database.write(request, caller, (state, tx) => {
    engineer = tx.members.get(tx.user_id) else fail error.forbidden()
    held = error.found(state.lines.get((host, line)))
    freed = held.released_by_hand(first_policy, engineer.name, tx.now)
      else fail error.conflict("That line isn't quarantined.", code: "not_held")
    state.lines.put((host, line), freed)
    tx.log_after_commit("released line {line} of {host} by hand, for {engineer.id}")
    http.json_of(200, board.view((host, line), freed))
  })
}
