// The stored data, and the rules that every change to it has to pass.
import server/saved_state { Tx }
import server/store
import ./line { Line }
import ./policy { first_policy, Policy }
import ./quiet { Second }

// The role of a lead. An engineer's is 0.
pub const lead_role = 1

pub data Host { added_at: Moment, last_second: Second? = none }

// A host's name and a line's.
pub type LineKey = (Text, Text)

// The quarantined lines, by host.
pub data LineIndexes { held: store.Index<Text> }

pub LineIndexes is store.Indexes<LineKey, Line> {
  fn add_keys(edit self, key: LineKey, line: Line) {
    if line.is_held() { @held.add(key.0) }
  }
}

pub type State {
  pub policy: Policy = first_policy,  // for each line that has none of its own
  pub hosts: store.Table<Text, Host> = store.Table(),
  pub lines: store.Table<LineKey, Line, store.InMemory, LineIndexes> = store.Table(),
  pub inviters: store.Table<Text, Text> = store.Table(),  // the lead who invited each engineer

  // This is one row and not a plain field, whose changes would wake every stream.
  versions: store.Table<Text, Int> = store.Table(),
}

pub State is store.Tables

// This rises whenever a line joins or leaves the board.
pub fn State.board_version(self) -> Int { @versions.get("board") else 0 }

pub const database = saved_state.Database<State>.new()

pub State is saved_state.Stored {
  keeps_members = true
  keeps_jobs = true

  // Counting here covers every route that can change the board.
  fn add_to_change(before: State, edit after: State, edit _tx: Tx) {
    same_board = after.lines.all_changes(before.lines, (_, was, now) => {
      (was?.hold is none) == (now?.hold is none)
    })

    if not same_board { after.versions.put("board", before.board_version() + 1) }
  }

  // The routes refuse these things themselves. The rules are for the day that one has a bug.
  fn rules(before: State, after: State, edit tx: Tx) {
    // A new table won't compile until it's listed here.
    State { policy: _, hosts, lines, inviters: _, versions: _ } = after

    same_hosts = hosts.all_changes(before.hosts, (_, was, now) => (was is none) == (now is none))
    tx.guard_rule("only a lead adds or removes a host", same_hosts or tx.role >= lead_role)

    // A request can break this one, so it has a message, and the client gets a 409.
    within_quota = lines.all_changes(before.lines, ((host, _), was, _) => {
      was is not none or lines.count_under(host) <= 10_000
    })

    tx.guard_rule(
      "a host has at most 10,000 lines",
      within_quota,
      message: "A host can have at most 10,000 lines.",
    )
  }
}
