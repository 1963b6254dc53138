// The stored data, and the rules that every change to it has to pass.
import json { Json }
import server/api_keys
import server/saved_state { Tx }
import server/store
import ./line { Hold, Line, max_offenses }
import ./order { Order }
import ./policy { first_policy, Policy }
import ./quiet { QuietRun, Second }

part board_version, state_rules

// The role of a lead. An engineer's is 0.
pub const lead_role = 1

// A report that ignored some lines: when it arrived, how many there were, and the first one's name.
pub data Ignored { at: Moment, count: Size, line: Text }
pub Ignored is Json

pub data Host { added_at: Moment, last_second: Second? = none, last_ignored: Ignored? = none }

// A host's name and a line's.
pub type LineKey = (Text, Text)

// The lines that are on the board, and those that have an order, each by host.
pub data LineIndexes { on_board: store.Index<Text>, ordered: store.Index<Text> }

pub LineIndexes is store.Indexes<LineKey, Line> {
  fn add_keys(edit self, key: LineKey, line: Line) {
    if line.is_on_board() { @on_board.add(key.0) }
    if line.order is not none { @ordered.add(key.0) }
  }
}

pub type State {
  pub policy: Policy = first_policy,  // for each line that has none of its own
  pub hosts: store.Table<Text, Host> = store.Table(),
  pub lines: store.Table<LineKey, Line, store.InMemory, LineIndexes> = store.Table(),
  pub inviters: store.Table<Text, Text> = store.Table(),  // the lead who invited each engineer

  // This is one row and not a plain field, whose changes would wake every stream.
  versions: store.Table<Text, Int> = store.Table(),
}

pub State is store.Tables

pub const database = saved_state.Database<State>.new()

pub State is saved_state.Stored {
  keeps_members = true
  keeps_jobs = true

  fn add_to_change(before: State, edit after: State, edit _tx: Tx) {
    if not is_same_board(before, after) { after.raise_board_version() }
  }

  // Every change is checked against these, and those with a `proved require` are also proved of
  // every route. Their functions are in state_rules.stet.
  fn rules(before: State, after: State, edit tx: Tx) {
    // A new table won't compile until it's listed here.
    State { policy: _, hosts: _, lines: _, inviters: _, versions: _ } = after

    kept_holds_stand = tx.keeps_rule(
      "a hold is only cut short by hand",
      hold_is_only_cut_short_by_hand(before, after, tx),
    )
    proved require kept_holds_stand

    kept_quiet_first = tx.keeps_rule(
      "a line is quiet before it's released",
      line_is_quiet_before_its_released(before, after, tx),
    )
    proved require kept_quiet_first

    kept_runs_are_earned = tx.keeps_rule(
      "a quiet run grows by one reported second",
      quiet_run_grows_by_one_reported_second(before, after),
    )
    proved require kept_runs_are_earned

    kept_starts_full = tx.keeps_rule(
      "a released line starts with a full bucket",
      released_line_starts_with_a_full_bucket(before, after),
    )
    proved require kept_starts_full

    kept_holds_fit =
      tx.keeps_rule("a hold fits its offense", hold_fits_its_offense(before, after, tx))
    proved require kept_holds_fit

    kept_only_spares_go =
      tx.keeps_rule("only a spare line is forgotten", only_a_spare_line_is_forgotten(before, after))
    proved require kept_only_spares_go

    kept_orders_stand = tx.keeps_rule(
      "only a person gives an order, or cuts it short",
      only_a_person_gives_an_order_or_cuts_it_short(before, after, tx),
    )
    proved require kept_orders_stand

    tx.guard_rule("only a person tunes a policy", only_a_person_tunes_a_policy(before, after, tx))
    tx.guard_rule(
      "only a lead adds or removes a host",
      only_a_lead_adds_or_removes_a_host(before, after, tx),
    )
    tx.guard_rule(
      "an agent changes only its own host",
      agent_changes_only_its_own_host(before, after, tx),
    )

    kept_within_quota =
      tx.keeps_rule("a host has at most 10,000 lines", host_has_at_most_10_000_lines(before, after))
    proved require kept_within_quota
  }
}
