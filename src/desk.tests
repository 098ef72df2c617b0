import server/saved_state { Tx }
import ./access
import ./fleet { Device }
import ./names { ComponentName }
import ./rule_trials { Trial }
import ./state { State }
import ./triage { Verb }
import ./version_samples { version }
import ./versions { Version }

// Returns the report's id.
fn report(
  edit state: State,
  edit tx: Tx,
  component: ComponentName,
  reported: Str,
  device: Str = "d1",
) -> Text {
  versions = Map.of_pairs<ComponentName, Version>([(component, version(reported))])
  state.record_reports(edit tx, device, versions, none)[0].0
}

// ## The backlog

type Level = Int where 1 <= it <= 4

test "reports that are filed late, in batches of any size, make the same incidents" (
  history: List<(Bool, Level)>,
  limit: Level,
) {
  var state = State(), tx = saved_state.fake_tx("key:k1", Moment.epoch())
  for (is_radio, level) in history {
    _ = report(edit state, edit tx, if is_radio { "radio" } else { "loader" }, "{level}")
  }

  var late = Desk()
  while late.backlog is not :done { late.file_backlog(state.reports, limit) }
  expect late.incidents.all().to_list() == state.desk.incidents.all().to_list()
  expect late.filings.all().to_list() == state.desk.filings.all().to_list()
}

// ## Acknowledging all

test "a press takes just the new incidents whose alarms it saw, in batches of any size" (
  limit: Level,
) {
  var state = State(), tx = saved_state.fake_tx("key:k1", Moment.epoch())
  for level in ["5", "4"] {
    for n in 1..=7 {
      _ = report(edit state, edit tx, if n == 3 { "radio2" } else { "radio" }, level, "d{n}")
    }
  }

  // The button is shown. Then 1 has another alarm, 8 opens, and bob deals with 4 and 5.
  seen = state.desk.incidents.get(7)?.latest_alarm.report_id else panic("7 is open")
  for device in ["d1", "d3"] {
    _ = report(edit state, edit tx, "radio", "5", device)
    _ = report(edit state, edit tx, "radio", "3", device)
  }

  expect state.desk.act(4, Action { ..action(:acknowledge, 1), author: "bob" }, false) is none
  expect state.desk.act(5, Action { ..action(:close, 1), author: "bob" }, true) is none

  press = Press { component: "radio", seen, note: "bad build", author: "ann", at: tx.now + 1h }
  var left = 3
  while left > 0 {
    expect state.desk.acknowledge_all(press, limit) == min(left, limit)
    left -= limit
  }

  expect state.desk.acknowledge_all(press, limit) == 0
  expect state.desk.incidents.all().values().map<Text>(it => it.handler else "")
    == ["", "ann", "", "bob", "bob", "ann", "ann", ""]
  expect state.desk.count_new() == 3 and state.desk.count_new("radio") == 2
  taken = Action { verb: :acknowledge, seen: 1, note: "bad build", author: "ann", at: press.at }
  for number in [2, 6, 7] {
    expect state.desk.actions.all().under(number).values() == [taken]
  }
}

// ## Rules

// These tests break each of `State.rules` about incidents on purpose, as state.tests does the rest.

fn action(verb: Verb, seen: Int) -> Action {
  Action { verb, seen, note: "done", author: "ann", at: Moment.epoch() }
}

// A change that's made with d1's key and this role. d1's radio and its loader have fallen from 5 to
// 4. The radio's incident, 1, is closed, and the loader's, 2, is new.
fn two_incidents(role: Int = access.staff_role) -> Trial {
  var before = State(), tx = saved_state.fake_tx("key:k1", Moment.epoch(), role)
  before.devices.insert("d1", Device { enrolled_at: tx.now, key_id: "k1" })
  for reported in ["5", "4"] {
    _ = report(edit before, edit tx, "radio", reported)
    _ = report(edit before, edit tx, "loader", reported)
  }

  expect before.desk.act(1, action(:close, 1), is_revoked: true) is none
  Trial { before, tx }
}

test "an honest report breaks no rule about incidents" {
  component = each<ComponentName>("radio", "loader")
  reported = each("3", "4", "5")
  expect two_incidents()
      .broken_rule((state, tx) => { _ = report(edit state, edit tx, component, reported) })
    == ""
}

test "a flagged report is put in an incident as it arrives" {
  rule = two_incidents().broken_rule((state, tx) => {
    id = report(edit state, edit tx, "loader", "4")
    state.desk.filings.remove(id)
  })

  expect rule.contains("as it arrives")
}

type Misfiling = dropped | moved | unflagged | nowhere | in_other | in_closed

test "only a flagged report joins an incident, its own unclosed one, and it stays there" {
  misfiling = each(Misfiling.all)
  rule = two_incidents().broken_rule((state, tx) => {
    first = state.desk.filings.all().keys()[0]
    (id, number) = match misfiling {
      :dropped => return state.desk.filings.remove(first)
      :moved => {
        _ = report(edit state, edit tx, "radio", "4")
        (first, 3)
      }
      :unflagged => (report(edit state, edit tx, "loader", "5"), 2)
      :nowhere => (report(edit state, edit tx, "loader", "4"), 3)
      :in_other => (report(edit state, edit tx, "radio", "4"), 2)
      :in_closed => (report(edit state, edit tx, "radio", "4"), 1)
    }

    state.desk.filings.put(id, number)
  })

  expect rule.contains("its own unclosed one")
}

test "an incident is never removed or moved, and a closed one never changes" {
  rules = [
    two_incidents().broken_rule((state, _) => state.desk.incidents.remove(2)),
    two_incidents().broken_rule((state, _) => {
      _ = state.desk.incidents.update(2, it => { it.device = "d2" })
    }),
    two_incidents().broken_rule((state, _) => {
      _ = state.desk.incidents.update(1, it => { it.status = :new })
    }),
    two_incidents().broken_rule((state, _) => {
      _ = state.desk.incidents.update(1, it => { it.is_recovered = true })
    }),
  ]

  expect rules.all(rule => rule.contains("a closed one never changes"))
}

test "open lists are told of each change to an incident" {
  rule = two_incidents().broken_rule((state, _) => {
    _ = state.desk.incidents.update(2, incident => { incident.is_recovered = true })
  })

  expect rule.contains("open lists are told")
}

test "only staff act on an incident" {
  role = each(0, access.staff_role)
  verb = each(Verb.all)
  rule =
    two_incidents(role).broken_rule((state, _) => { _ = state.desk.act(2, action(verb, 1), true) })
  expect if role == 0 { rule.contains("only staff") } else { rule == "" }
}

test "an action is on an unclosed incident, and never changes" {
  key = each((1, 1), (1, 2), (3, 1))
  rules = [
    two_incidents().broken_rule((state, _) => state.desk.actions.put(key, action(:acknowledge, 1))),
    two_incidents().broken_rule((state, _) => state.desk.actions.remove((1, 1))),
  ]

  expect rules.all(rule => rule.contains("an action is on an unclosed incident"))
}

test "an incident is new until someone who has seen its latest alarm acts on it" {
  taken = each<Action?>(none, action(:acknowledge, 0), action(:acknowledge, 2), action(:close, 1))
  rule = two_incidents().broken_rule((state, _) => {
    if taken is some(row) { state.desk.actions.put((2, 1), row) }
    _ = state.desk.incidents.update(2, incident => {
      incident.status = :acknowledged
      incident.action_count = 1
    })

    state.desk.revision += 1
  })

  expect rule.contains("seen its latest alarm")
}

test "an action changes no floor and no report" {
  rule = two_incidents().broken_rule((state, tx) => {
    _ = state.desk.act(2, action(:acknowledge, 1), false)
    _ = report(edit state, edit tx, "loader", "6")
  })

  expect rule.contains("no floor and no report")
}
