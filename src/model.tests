// Runs the server beside a plain list of everything that was reported, and compares all that it
// shows. Nothing here calls the code that it checks.
import time
import server/scenarios { TestClient, checkpoint, move_clock, power_loss, start }
import ./scenes { exported, log_in, new_device, report, rows_of, set_baseline, with_server }

with scenarios

// A version's rank is its place in the spec's order, written out by hand.
table Build | written: Str | in_csv: Str | rank: Int {
  two       | "2"          | "2"         | 0
  two_0_0   | "2.0.0"      | "'2.0.0"    | 0
  two_0_1   | "2.0.1"      | "'2.0.1"    | 1
  two_9     | "2.9"        | "'2.9"      | 2
  two_10    | "2.10"       | "'2.10"     | 3
  ten       | "10"         | "10"        | 4
}

// In the order that the pages list them.
type Unit = d1 | d2
type Part = loader | radio

// There are few idempotency keys, so that they're often reused.
type Tag = a | b

// `resends` repeats a request exactly: the latest that was saved, or one a few before that.
type Step =
  | reports(Unit, Part, Build, Tag?)
  | resends(Back)
  | baseline(Part, Build?)
  | outage
  | hour_on
  | hour_back

type Back = Int where 0 <= it <= 3

data Sent {
  id: Text,
  unit: Unit,
  part: Part,
  build: Build,
  tag: Tag?,
  floor: Build?,
  baseline: Build?,
  is_flagged: Bool,
  at: Moment,
}

// As in "2027-03-01T09".
fn Sent.hour(self) -> Text { time.format(@at).cut(':').0 }

data Model { history: List<Sent> = [], baselines: Map<Part, Build?> = Map() }

fn Model.baseline(self, part: Part) -> Build? { @baselines.get(part) else none }

fn Model.from(self, unit: Unit, part: Part) -> List<Sent> {
  @history.filter(sent => sent.unit == unit and sent.part == part)
}

// The highest version so far, as it was last written.
fn Model.floor(self, unit: Unit, part: Part) -> Build? {
  builds = @from(unit, part).map(sent => sent.build)
  builds.last_where(build => builds.all(other => other.rank <= build.rank))
}

fn meets(build: Build, baseline: Build?) -> Bool? { build.rank >= (try baseline).rank }

// ## Replies

// Whatever its key, a report is judged by all that came before it. It's left out of the history
// only if that already ends with the same report, under the same key, from the last day.
fn Model.send(edit self, device: TestClient, unit: Unit, part: Part, build: Build, tag: Tag?) {
  at = Moment.from_ms(checkpoint().at)
  sender = if tag is some(key) { device.with_header("idempotency-key", key.name) } else { device }
  reply = report(sender, part.name, build.written)
  is_flagged = @from(unit, part).any(earlier => earlier.build.rank > build.rank)
  is_retry = tag is not none
    and @from(unit, part).last() is some(latest)
    and latest.tag == tag
    and latest.build == build
    and at - latest.at < 24h
  if not is_retry {
    id = reply.text_at("reports.0.id")
    expect not @history.any(earlier => earlier.id == id)
    (floor, baseline) = (@floor(unit, part), @baseline(part))
    @history.push(Sent { id, unit, part, build, tag, floor, baseline, is_flagged, at })
  }

  sent = @from(unit, part).pop() else panic("it was just sent")
  expect reply.text_at("reports.0.id") == sent.id
  expect reply.status() == 201 and reply.text_at("device") == unit.name
  fields = ["component", "version", "floor", "rollback", "baseline", "meets_baseline"]
  expect fields.map<Text>(field => reply.json_at("reports.0.{field}")) == [
    "\"{part.name}\"",
    build_json(build),
    build_json(@floor(unit, part)),
    "{is_flagged}",
    build_json(sent.baseline),
    if meets(build, sent.baseline) is some(answer) { "{answer}" } else { "null" },
  ]
}

fn build_json(build: Build?) -> Text {
  if build is some(known) { "\"{known.written}\"" } else { "null" }
}

// ## Pages

// The rows from all of a list's pages, with each time cut to its hour.
fn listed(staff: TestClient, path: Str) -> List<Text> {
  scenes.all_rows(staff, path).map(row => {
    row.split('|').map<Text>(cell => cell.cut(':').0.replace(" ", "T")).join("|")
  })
}

fn shown(build: Build?) -> Str { build?.written else "none" }

// The columns from a version to its baseline check.
fn checks(sent: Sent, floor: Build?, baseline: Build?) -> Text {
  floor_check = if sent.is_flagged { "Rollback" } else { "OK" }
  baseline_check = match meets(sent.build, baseline) {
    some(true) => "Meets"
    some(false) => "Below"
    none => "n/a"
  }

  "{sent.build.written}|{shown(floor)}|{floor_check}|{shown(baseline)}|{baseline_check}"
}

fn Model.report_rows(self, is_listed: fn(Sent) -> Bool) -> List<Text> {
  @history.filter(is_listed).reversed().map(sent => {
    "{sent.hour()}|{sent.unit.name}|{sent.part.name}|{checks(sent, sent.floor, sent.baseline)}"
  })
}

fn Model.standing_row(self, title: Str, unit: Unit, part: Part) -> Text? {
  history = @from(unit, part)
  latest = try history.last()
  "{title}|{checks(latest, @floor(unit, part), @baseline(part))}|{latest.hour()}"
}

// How many of these have been reported, and how many are rolled back now.
fn Model.counts(self, pairs: [(Unit, Part)]) -> Text {
  latest = pairs.filter_map<Sent>(((unit, part)) => @from(unit, part).pop())
  "{latest.size}|{latest.count(sent => sent.is_flagged)}"
}

fn Model.check_pages(self, staff: TestClient) {
  expect listed(staff, "/") == @report_rows(sent => sent.is_flagged)
  expect listed(staff, "/reports") == @report_rows(_ => true)
  expect listed(staff, "/devices") == Unit.all.map<Text>(unit => {
    "{unit.name}|{@counts(Part.all.map(part => (unit, part)))}|2027-03-01T09"
  })

  for unit in Unit.all {
    expect listed(staff, "/devices/{unit.name}")
      == Part.all.filter_map(part => @standing_row(part.name, unit, part))
    expect listed(staff, "/devices/{unit.name}/reports") == @report_rows(sent => sent.unit == unit)
  }

  known = Part.all.filter(part => @baselines.has(part) or @history.any(sent => sent.part == part))
  expect listed(staff, "/components") == known.map<Text>(part => {
    "{part.name}|{shown(@baseline(part))}|{@counts(Unit.all.map(unit => (unit, part)))}"
  })

  for part in known {
    expect listed(staff, "/components/{part.name}")
      == Unit.all.filter_map(unit => @standing_row(unit.name, unit, part))
    expect listed(staff, "/components/{part.name}/reports")
      == @report_rows(sent => sent.part == part)
  }
}

// ## The incident desk's file

fn Model.check_file(self, staff: TestClient) {
  rows = exported(staff).map<Text>(row => "{row[0]}|{row[1].cut(':').0}|{row[2..].join("|")}")
  expect rows == @history.filter(sent => sent.is_flagged).map<Text>(sent => {
    builds = "{sent.build.in_csv}|{sent.floor?.in_csv else ""}|{sent.baseline?.in_csv else ""}"
    answer = match meets(sent.build, sent.baseline) {
      some(true) => "yes"
      some(false) => "no"
      none => ""
    }

    "{sent.id}|{sent.hour()}|'{sent.unit.name}|{sent.part.name}|{builds}|{answer}"
  })
}

// ## The tests

fn play(steps: [Step]) {
  with_server(() => {
    admin = log_in("admin")
    devices = Unit.all.map(unit => new_device(admin, unit.name))
    var model = Model {}
    for step in steps {
      match step {
        :reports(unit, part, build, tag) => model.send(devices[Int(unit)], unit, part, build, tag)
        :resends(back) => if model.history.reversed().get(back) is some(sent) {
          model.send(devices[Int(sent.unit)], sent.unit, sent.part, sent.build, sent.tag)
        }
        :baseline(part, build) => {
          set_baseline(admin, part.name, build?.written else "")
          model.baselines[part] = build
        }
        :outage => {
          power_loss()
          start([])
        }
        :hour_on => move_clock(1h)
        :hour_back => move_clock(-1h)
      }
    }

    model.check_pages(admin)
    model.check_file(admin)
  })
}

test "the server agrees with a plain list of everything that was reported" (steps: List<Step>) {
  set_time_limit(120s)
  play(steps)
}

// A quick run draws only a few lists, so this one and the next have every kind of step and of
// verdict.
test "the server agrees with that list through rollbacks, an outage and a changing clock" {
  play([
    :reports(:d1, :radio, :two_10, none),
    :reports(:d2, :radio, :two, none),
    :hour_on,
    :baseline(:radio, :two_9),
    :reports(:d1, :radio, :two_9, none),
    :reports(:d2, :radio, :two_0_0, none),
    :reports(:d2, :loader, :ten, none),
    :hour_back,
    :hour_back,
    :outage,
    :reports(:d1, :radio, :two_0_1, none),
    :reports(:d2, :loader, :two, none),
    :baseline(:radio, :two),
    :hour_on,
    :reports(:d2, :loader, :ten, none),
  ])
}

// Each run upgrades a radio, and then reports it again with any version and key.
test "the server agrees with that list however a device reuses its idempotency keys" {
  set_time_limit(120s)
  tags: List<Tag?> = [none, :a, :b]
  play([
    :reports(:d1, :radio, :two_9, :a),
    :reports(:d1, :radio, :two_10, each(tags)),
    :baseline(:radio, :two),
    :reports(:d1, :loader, :two, :a),
    :reports(:d1, :radio, each(:two_9, :two_10, :ten), each(tags)),
    :resends(0),
  ])
}
