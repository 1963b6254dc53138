// The number by which the board's event stream knows when to send `changed`.
part of state

// This rises whenever a line joins or leaves the board, is held or released, or an order is given
// or ends.
pub fn State.board_version(self) -> Int { @versions.get("board") else 0 }

pub fn State.raise_board_version(edit self) { @versions.put("board", @board_version() + 1) }

// Whether every line is as it was in being held, having an order and being on the board. This
// doesn't see one order replace another, so `give_order` raises the version itself.
fn is_same_board(before: State, after: State) -> Bool {
  after.lines.all_changes(before.lines, (_, was, now) => {
    (was?.hold is none) == (now?.hold is none)
      and (was?.order is none) == (now?.order is none)
      and (was?.is_on_board() else false) == (now?.is_on_board() else false)
  })
}
