// Runs the server beside a plain list of everything that was reported, and compares all that it
// shows. Nothing here calls the code that it checks.
//
// This file has the tests. Each gives `play`, in model_steps.tests, a list of the steps in
// model_samples.tests. The model is in model_history.tests, and model_pages.tests compares the
// pages and the files with it.
import server/scenarios
import ./model_samples {
  Attempt, BadName, Boot, Build, Component, Device, Garble, Junk, Name, Person, Remark, Step, Tag,
  Value,
}
import ./model_steps { play }

with scenarios

// ## Every kind of step

test "the server agrees with a plain list of everything that was reported" (steps: List<Step>) {
  set_time_limit(120s)

  // A flood is 600 requests, so a run has just its first.
  end = (steps.find_where(step => step is :floods(_, _)) else steps.size - 1) + 1
  play(steps[..end] + steps[end..].filter(step => step is not :floods(_, _)))
}

// A quick run draws only a few lists, so this one and the next have every kind of step and of
// verdict.
test "the server agrees with that list through rollbacks, an outage and a changing clock" {
  play([
    :reports(:d1, :radio, :two_10, none),
    :reports(:d2, :radio, :two, none),
    :hour_on,
    :baseline(:radio, :two_9),
    :reports(:d1, :radio, :two_9, none),
    :reports(:d2, :radio, :two_0_0, none),
    :reports(:d2, :loader, :ten, none),
    :hour_back,
    :hour_back,
    :outage,
    :reports(:d1, :radio, :two_0_1, none),
    :reports(:d2, :loader, :two, none),
    :baseline(:radio, :two),
    :hour_on,
    :reports(:d2, :loader, :ten, none),
  ])
}

// ## Retries

// Each run upgrades a radio, and then reports it again with any version and key.
test "the server agrees with that list however a device reuses its idempotency keys" {
  set_time_limit(120s)
  tags: List<Tag?> = [none, :a, :b]
  play([
    :reports(:d1, :radio, :two_9, :a),
    :reports(:d1, :radio, :two_10, each(tags)),
    :baseline(:radio, :two),
    :reports(:d1, :loader, :two, :a),
    :reports(:d1, :radio, each(:two_9, :two_10, :ten), each(tags)),
    :resends(0),
  ])
}

// Each run sends a rollback under any two keys, between two tries under just one.
test "the server agrees with that list however many idempotency keys a boot has" {
  set_time_limit(120s)
  entries = Map.of_pairs<Name, Value>([(:component(:radio), :build(:two_9))])
  play([
    :reports(:d1, :radio, :two_10, none),
    :reports(:d1, :radio, :two_9, :a),
    :boots(Boot { device: :d1, entries, tag: each(Tag.all), second_tag: each(Tag.all) }),
    :resends(0),
    :reports(:d1, :radio, :two_9, :a),
  ])
}

// Each run repeats a rollback of two components after a new key, one component at a time.
test "the server agrees with that list when a key is replaced, whatever the clock does" {
  set_time_limit(120s)
  clock: List<Step> = [:hour_on, :hour_back, :outage]
  new_key: List<Step> = [
    :rekeys(:d1),
    :rekeys(:d2),
    :acts(Attempt { number: 1, closes: true, is_revoked: true }),
  ]

  play([
    :reports(:d1, :radio, :ten, none),
    :reports(:d1, :loader, :ten, none),
    :reports(:d1, :radio, :two, :a),
    :reports(:d1, :loader, :two, :a),
    each(clock),
    each(new_key),
    each(clock),
    :resends(0),
    :resends(2),
    :resends(0),
  ])
}

// ## Refusals

// Each run has a floor to fall below, on a device that's nearly empty or nearly full.
test "the server agrees with that list whatever else a boot with a rollback holds" (
  others: Map<Name, Value>,
  tag: Tag?,
  second_tag: Tag?,
  serial: Junk?,
  is_filled: Bool,
) {
  set_time_limit(120s)
  var entries = copy others
  entries[:component(:radio)] = :build(:two_9)
  play([
    if is_filled { :fills(:d1) } else { :hour_on },
    :reports(:d1, :radio, :two_10, tag),
    :boots(Boot { device: :d1, entries, tag, second_tag, serial }),
    :resends(0),
  ])
}

test "the server agrees with that list for each kind of bad name and value" {
  set_time_limit(120s)
  index = each(0..Junk.all.size)
  junk = Junk.all[index]
  entries = Map.of_pairs<Name, Value>([
    (:component(:loader), :junk(junk)),
    (:component(:radio), :build(:two_9)),
    (
      :bad(BadName.all[index % BadName.all.size]),
      if index % 3 == 0 { :junk(junk) } else { :build(:ten) },
    ),
  ])

  play([:reports(:d1, :radio, :two_10, none), :boots(Boot { device: :d1, entries, serial: junk })])
}

test "the server agrees with that list through refusals, retries, an outage and a changing clock" {
  set_time_limit(120s)
  mixed =
    Map.of_pairs<Name, Value>([(:component(:radio), :build(:two)), (:bad(:capital), :junk(:null))])
  both_new = Map.of_pairs<Name, Value>([
    (:component(:radio), :build(:ten)),
    (:component(:loader), :build(:ten)),
  ])
  steps: List<Step> = [
    :boots(Boot { device: :d1, entries: mixed, tag: :a }),
    :fills(:d2),
    :boots(Boot { device: :d2, entries: both_new }),
    :hour_on,
    :resends(2),
    :reports(:d1, :radio, :ten, none),
    :hour_back,
    :hour_back,
    :outage,
    :reports(:d2, :loader, :two, none),
    :boots(Boot { device: :d2, entries: mixed }),
  ]

  // The pages show only the latest refusals, so they're compared at several points.
  play(steps[..each(3, 6, steps.size)])
}

test "the server agrees with that list for each kind of body that can't be read" {
  play([:reports(:d1, :radio, :ten, none), :garbles(:d1, each(Garble.all)), :outage])
}

// Each run has something come between two of a device's unreadable boots. The second is kept if
// that device ends up above the other.
test "the server agrees with that list on which boots that are refused whole are kept" {
  set_time_limit(120s)
  bad_entry = Map.of_pairs<Name, Value>([(:component(:radio), :junk(:suffix))])
  between: List<Step> = [
    :resends(0),
    :reports(:d1, :loader, :two, none),
    :reports(:d2, :radio, :two, none),
    :boots(Boot { device: :d1, entries: bad_entry }),
    :floods(:d1, :two_9),
    :outage,
    :hour_on,
    :hour_back,
  ]

  play([
    :reports(:d1, :radio, :two_10, none),
    :reports(:d1, :radio, :two_9, :a),
    :garbles(:d1, :cut_short),
    each(between),
    :floods(:d2, :two),
    :garbles(:d1, :not_utf8),
  ])
}

// Each run has any two of these follow a recovery, while the clock goes backward.
test "the server agrees with that list on which refusals an incident's page warns of" {
  set_time_limit(240s)
  refusals = Component.all.map<Step>(component => {
    :boots(Boot {
      device: :d1,
      entries: Map.of_pairs<Name, Value>([(:component(component), :junk(:suffix))]),
    })
  })

  others: List<Step> = [
    :garbles(:d1, :cut_short),
    :garbles(:d2, :cut_short),
    :reports(:d1, :radio, :ten, :a),
    :reports(:d1, :radio, :two, none),
    :reports(:d1, :loader, :ten, none),
  ]

  play([
    :reports(:d1, :radio, :ten, none),
    :reports(:d1, :radio, :two, none),
    :reports(:d1, :radio, :ten, :a),
    :hour_back,
    each(refusals + others),
    :hour_back,
    each(refusals + others),
  ])
}

// ## Incidents

// Each run starts with two incidents, and has a report between any two actions.
test "the server agrees with that list as reports and actions take turns" (
  turns: List<(Component, Build, Attempt)>,
) {
  set_time_limit(120s)
  var steps = List<Step>()
  for build in [Build.two_10, Build.two_9] {
    for component in Component.all { steps.push(:reports(:d1, component, build, none)) }
  }

  for (component, build, attempt) in turns {
    steps.append([:reports(:d1, component, build, none), :acts(attempt)])
  }

  play(steps)
}

// Each run acknowledges an incident, and sends two more reports before someone acts on it again.
test "the server agrees with that list on what's an alarm, and on who has missed one" {
  set_time_limit(240s)
  builds = [Build.two, Build.two_0_1, Build.two_9, Build.ten]
  play([
    :reports(:d1, :radio, :two_10, none),
    :reports(:d1, :radio, :two_0_1, none),
    :acts(Attempt { number: 1 }),
    :reports(:d1, :radio, each(builds), none),
    :hour_on,
    :reports(:d1, :radio, each(builds), none),
    :acts(Attempt { by: :admin, number: 1, missed: 1 }),
    :acts(Attempt { number: 1, closes: true }),
    :outage,
    :reports(:d1, :radio, :two_0_0, none),
  ])
}

// Each run starts with four incidents, and shows a button before the report or action that each
// press follows.
test "the server agrees with that list whatever comes between a button and its press" (
  turns: List<(Component, Device, Build, Attempt?, Person, Remark)>,
) {
  set_time_limit(120s)
  var steps = List<Step>()
  for build in [Build.two_10, Build.two_9] {
    for component in Component.all {
      for device in Device.all { steps.push(:reports(device, component, build, none)) }
    }
  }

  for (component, device, build, attempt, by, note) in turns {
    steps.append([:looks(component), :reports(device, component, build, none)])
    if attempt is some(made) { steps.push(:acts(made)) }
    steps.append([:hour_on, :presses(by, component, note)])
  }

  play(steps + [:outage])
}
