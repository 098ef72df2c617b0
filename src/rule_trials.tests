// For the tests that break `State.rules` on purpose.
import server/saved_state { Tx }
import ./state { State }

// The data that a change starts from, and who makes it.
pub data Trial { before: State, tx: Tx }

// Returns the rule that refuses this edit, or "" if none does.
pub fn Trial.broken_rule(take self, make_edit: fn(edit State, edit Tx)) -> Text {
  var after = copy @before
  make_edit(edit after, edit @tx)
  saved_state.run_rules(@before, after, edit @tx)
  if @tx.broken_rule is some(rule) { "{rule}" } else { "" }
}
