// The stored data, and the rules that every change to it has to pass.
import server/saved_state { Tx }
import server/store

// The role of a lead. An engineer's is 0.
pub const lead_role = 1

pub data Host { added_at: Moment }

pub type State {
  pub hosts: store.Table<Text, Host> = store.Table(),
  pub inviters: store.Table<Text, Text> = store.Table(),  // the lead who invited each engineer
}

pub State is store.Tables

pub const database = saved_state.Database<State>.new()

pub State is saved_state.Stored {
  keeps_members = true
  keeps_jobs = true

  // The routes refuse these things themselves. The rules are for the day that one has a bug.
  fn rules(before: State, after: State, edit tx: Tx) {
    // A new table won't compile until it's listed here.
    State { hosts, inviters: _ } = after

    same_hosts = hosts.all_changes(before.hosts, (_, was, now) => (was is none) == (now is none))
    tx.guard_rule("only a lead adds or removes a host", same_hosts or tx.role >= lead_role)
  }
}
