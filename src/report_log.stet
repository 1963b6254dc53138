// What the log says about a report, once it has been saved.
import server/saved_state { Tx }
import ./line { Line }

pub fn note_step(edit tx: Tx, host: Str, name: Str, before: Line, after: Line) {
  if before.order is not none and after.order is none {
    tx.log_after_commit("the order on line {name} of {host} ran out")
  }

  if after.is_held() and not before.is_held() {
    tx.log_after_commit("quarantined line {name} of {host}")
  }

  if before.is_held() and not after.is_held() {
    tx.log_after_commit("released line {name} of {host}")
  }
}

pub fn note_ignored(edit tx: Tx, host: Str, count: Size) {
  if count > 0 {
    tx.log_after_commit("couldn't add {count} of the lines that {host} reported")
  }
}
