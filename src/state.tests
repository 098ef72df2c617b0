// These tests break each rule in `State.rules` on purpose. The routes never do, so nothing else
// would notice if a rule were weakened.
import ./rule_trials { Trial }
import ./version_samples { version }

// A change by `user_id`. It starts from one device, d1, whose key is k1, whose radio is at 2.10 and
// which has had each kind of refusal.
fn trial_by(user_id: Str) -> Trial {
  var before = State {}, tx = saved_state.fake_tx(user_id, Moment.epoch())
  before.devices.insert("d1", Device { enrolled_at: tx.now, key_id: "k1" })
  _ = before.record(edit tx, "d1", "radio", version("2.10"))
  before.refuse_radio(edit tx)
  before.record_whole_refusal(edit tx, "d1", :too_many_boots)
  Trial { before, tx }
}

// Records a radio at `reported`, and then tampers with the floor.
fn State.report_and_set_floor(edit self, edit tx: Tx, reported: Str, floor: Str) {
  _ = @record(edit tx, "d1", "radio", version(reported))
  @set_floor(floor)
}

fn State.set_floor(edit self, floor: Str) {
  expect @standings.update(("d1", "radio"), standing => { standing.floor = version(floor) })
}

test "an honest report breaks no rule" {
  reported = version(each("2.9", "2.10", "3"))
  expect trial_by("key:k1")
      .broken_rule((state, tx) => { _ = state.record(edit tx, "d1", "radio", reported) })
    == ""
}

test "a device is never removed" {
  expect trial_by("ann")
    .broken_rule((state, _) => state.devices.remove("d1"))
    .contains("never removed")
}

test "a component is never removed" {
  expect trial_by("ann")
    .broken_rule((state, _) => state.components.remove("radio"))
    .contains("component is never removed")
}

test "a floor never goes down, and is never forgotten" {
  expect trial_by("key:k1")
    .broken_rule((state, tx) => state.report_and_set_floor(edit tx, "2.9", "2.9"))
    .contains("never goes down")
  expect trial_by("key:k1")
    .broken_rule((state, _) => state.standings.remove(("d1", "radio")))
    .contains("never forgotten")
}

test "a report is never changed or removed" {
  should_remove = each(true, false)
  rule = trial_by("key:k1").broken_rule((state, _) => {
    id = state.reports.all().keys()[0]
    if should_remove {
      state.reports.remove(id)
    } else {
      _ = state.reports.update(id, report => { report.version = version("1") })
    }
  })

  expect rule.contains("never changed or removed")
}

test "a report is judged by its device's floor, and sets it unless it's below" {
  expect trial_by("key:k1")
    .broken_rule((state, tx) => state.report_and_set_floor(edit tx, "3", "2.10"))
    .contains("is judged by")

  // This one hides a rollback, by judging it against some other floor.
  rule = trial_by("key:k1").broken_rule((state, tx) => {
    var (id, report) = state.record(edit tx, "d1", "radio", version("2.10"))
    report.floor = none
    state.reports.put(id, report)
  })

  expect rule.contains("is judged by")
}

test "only a new report moves a floor" {
  expect trial_by("key:k1")
    .broken_rule((state, _) => state.set_floor("3"))
    .contains("only a new report")
}

type Stale = report_id | version | reported_at | whole_row

test "a standing shows its latest report" {
  stale = each(Stale.all)
  rule = trial_by("key:k1").broken_rule((state, tx) => {
    earlier = state.standings.get(("d1", "radio")) else panic("d1 has reported its radio")
    _ = state.record(edit tx, "d1", "radio", version("2.9"))
    expect state.standings.update(("d1", "radio"), standing => match stale {
      :report_id => standing.report_id = earlier.report_id
      :version => standing.version = earlier.version
      :reported_at => standing.reported_at -= 1s
      :whole_row => standing = earlier
    })
  })

  expect rule.contains(if stale is :report_id { "only a new report" } else { "its latest report" })
}

test "a report has the time of its arrival" {
  rule = trial_by("key:k1").broken_rule((state, tx) => {
    (id, _) = state.record(edit tx, "d1", "radio", version("3"))
    expect state.reports.update(id, report => { report.received_at -= 1s })
    expect state.standings.update(("d1", "radio"), standing => { standing.reported_at -= 1s })
  })

  expect rule.contains("time of its arrival")
}

test "only a device's own key reports for it" {
  rule = trial_by(each("key:k2", "ann", ""))
    .broken_rule((state, tx) => { _ = state.record(edit tx, "d1", "radio", version("3")) })

  expect rule.contains("own key")
}

test "a new key's id sorts after its device's reports" {
  is_made_later = each(true, false)
  rule = trial_by("ann").broken_rule((state, tx) => {
    key_id = if is_made_later { tx.new_id() } else { "" }
    expect state.devices.update("d1", device => { device.key_id = key_id })
  })

  expect if is_made_later { rule == "" } else { rule.contains("sorts after") }
}

fn State.refuse_radio(edit self, edit tx: Tx) {
  @record_entries_refusal(edit tx, "d1", [KeptEntry("radio", "x", :bad_version)])
}

test "only a device's own key has an entry refused for it" {
  user_id = each("key:k1", "key:k2", "ann", "")
  rule = trial_by(user_id).broken_rule((state, tx) => state.refuse_radio(edit tx))
  expect if user_id == "key:k1" { rule == "" } else { rule.contains("own key") }
}

test "only a device's own key has a boot refused whole for it" {
  user_id = each("key:k1", "key:k2", "ann", "")
  rule = trial_by(user_id)
    .broken_rule((state, tx) => state.record_whole_refusal(edit tx, "d1", :unreadable))
  expect if user_id == "key:k1" { rule == "" } else { rule.contains("own key") }
}

type Loss = removed | emptied | backdated | whole_backdated | entries_dropped | whole_dropped

test "only new refusals of the same kind replace a device's refusals" {
  loss = each(Loss.all)
  rule = trial_by("key:k1").broken_rule((state, tx) => match loss {
    :removed => state.refusals.remove("d1")
    :emptied => state.record_entries_refusal(edit tx, "d1", [])
    :backdated => expect state.refusals.update("d1", kept => {
      if edit kept.of_entries is some(boot) { boot.received_at -= 1s }
    })
    :whole_backdated => expect state.refusals.update("d1", kept => {
      if edit kept.whole is some(boot) { boot.received_at -= 1s }
    })
    :entries_dropped => {
      state.record_whole_refusal(edit tx, "d1", :unreadable)
      expect state.refusals.update("d1", kept => { kept.of_entries = none })
    }
    :whole_dropped => {
      state.refuse_radio(edit tx)
      expect state.refusals.update("d1", kept => { kept.whole = none })
    }
  })

  expect rule.contains("only new refusals")
}

test "a boot that's refused whole changes no floor, report or incident" {
  rule = trial_by("key:k1").broken_rule((state, tx) => {
    state.record_whole_refusal(edit tx, "d1", :unreadable)
    _ = state.record(edit tx, "d1", "radio", version("2.9"))
  })

  expect rule.contains("refused whole")
}

test "a report is judged by its component's baseline" {
  rule = trial_by("key:k1").broken_rule((state, tx) => {
    var (id, report) = state.record(edit tx, "d1", "radio", version("3"))
    report.baseline = version("1")
    state.reports.put(id, report)
  })

  expect rule.contains("its component's baseline")
}

test "only staff change a baseline" {
  radio = Component { baseline: version("1") }
  expect trial_by("key:k1")
    .broken_rule((state, _) => state.components.put("radio", radio))
    .contains("only staff")
}

test "a device has at most 64 components" {
  added = each(63, 64)
  rule = trial_by("key:k1").broken_rule((state, tx) => {
    for n in 0..added { _ = state.record(edit tx, "d1", "c{n}", version("1")) }
  })

  expect if added == 63 { rule == "" } else { rule.contains("at most 64") }
}

test "an admin is still one after their own change" {
  // This one has no members.
  var tx = saved_state.fake_tx("admin", Moment.epoch(), access.admin_role)
  saved_state.run_rules(State {}, State {}, edit tx)
  expect tx.broken_rule is some(rule) and "{rule}".contains("still one")
}
