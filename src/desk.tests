// These tests break each of `State.rules` about incidents on purpose, as state.tests does the rest.
import server/saved_state { Tx }
import ./names { ComponentName }
import ./state { Device, State }
import ./version_samples { version }
import ./versions { Version }

// Returns the report's id.
fn report(edit state: State, edit tx: Tx, component: ComponentName, reported: Str) -> Text {
  versions = Map.of_pairs<ComponentName, Version>([(component, version(reported))])
  state.record_boot(edit tx, "d1", versions, none)[0].0
}

// Returns the rule that refuses this edit by d1's key, or "" if none does. Its radio and its loader
// have fallen from 5 to 4. The radio's incident, 1, is closed, and the loader's, 2, is new.
fn broken_rule(make_edit: fn(edit State, edit Tx)) -> Text {
  var before = State(), tx = saved_state.fake_tx("key:k1", Moment.epoch())
  before.devices.insert("d1", Device { enrolled_at: tx.now, key_id: "k1" })
  for reported in ["5", "4"] {
    _ = report(edit before, edit tx, "radio", reported)
    _ = report(edit before, edit tx, "loader", reported)
  }

  expect before.desk.incidents.update(1, incident => { incident.status = :closed })
  var after = copy before
  make_edit(edit after, edit tx)
  saved_state.run_rules(before, after, edit tx)
  if tx.broken_rule is some(rule) { "{rule}" } else { "" }
}

test "an honest report breaks no rule about incidents" {
  component = each<ComponentName>("radio", "loader")
  reported = each("3", "4", "5")
  expect broken_rule((state, tx) => { _ = report(edit state, edit tx, component, reported) }) == ""
}

test "a flagged report is put in an incident as it arrives" {
  rule = broken_rule((state, tx) => {
    id = report(edit state, edit tx, "loader", "4")
    state.desk.filings.remove(id)
  })

  expect rule.contains("as it arrives")
}

type Misfiling = dropped | moved | unflagged | nowhere | in_other | in_closed

test "only a flagged report joins an incident, its own unclosed one, and it stays there" {
  misfiling = each(Misfiling.all)
  rule = broken_rule((state, tx) => {
    first = state.desk.filings.all().keys()[0]
    (id, number) = match misfiling {
      :dropped => return state.desk.filings.remove(first)
      :moved => {
        _ = report(edit state, edit tx, "radio", "4")
        (first, 3)
      }
      :unflagged => (report(edit state, edit tx, "loader", "5"), 2)
      :nowhere => (report(edit state, edit tx, "loader", "4"), 3)
      :in_other => (report(edit state, edit tx, "radio", "4"), 2)
      :in_closed => (report(edit state, edit tx, "radio", "4"), 1)
    }

    state.desk.filings.put(id, number)
  })

  expect rule.contains("its own unclosed one")
}

test "an incident is never removed or moved, and a closed one never changes" {
  rules = [
    broken_rule((state, _) => state.desk.incidents.remove(2)),
    broken_rule((state, _) => {
      _ = state.desk.incidents.update(2, it => { it.device = "d2" })
    }),
    broken_rule((state, _) => {
      _ = state.desk.incidents.update(1, it => { it.status = :new })
    }),
    broken_rule((state, _) => {
      _ = state.desk.incidents.update(1, it => { it.is_recovered = true })
    }),
  ]

  expect rules.all(rule => rule.contains("a closed one never changes"))
}
