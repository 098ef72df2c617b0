// Runs the server beside a plain list of everything that was reported, and compares all that it
// shows. Nothing here calls the code that it checks.
import json
import time
import server/scenarios { Reply, TestClient, checkpoint, move_clock, power_loss, start }
import ./scenes {
  act, as_script, Button, find_button, press, listed_actions, new_staff, with_key, exported, log_in,
  new_device, refused_entries, set_baseline, with_server,
}

with scenarios

// A version's rank is its place in the spec's order, written out by hand.
table Build | written: Str | in_csv: Str | rank: Int {
  two       | "2"          | "2"         | 0
  two_0_0   | "2.0.0"      | "'2.0.0"    | 0
  two_0_1   | "2.0.1"      | "'2.0.1"    | 1
  two_9     | "2.9"        | "'2.9"      | 2
  two_10    | "2.10"       | "'2.10"     | 3
  ten       | "10"         | "10"        | 4
}

// In the order that the pages list them.
type Unit = d1 | d2
type Part = loader | radio

type BadName = capital | empty | markup | too_long

table BadName.written(self) -> Text {
  :capital  => "Radio"
  :empty    => ""
  :markup   => "<b>x</b>"
  :too_long => "é".repeat(65)
}

// A JSON value that isn't a version. Readers of JSON often refuse the last three.
type Junk = suffix | blank | too_long | number | null | object | huge | half_pair | deep

table Junk.written(self) -> Text {
  :suffix    => `"1.0-rc1"`
  :blank     => `""`
  :too_long  => "\"{"ü".repeat(65)}\""
  :number    => "2.10"
  :null      => "null"
  :object    => `{"radio":"2"}`
  :huge      => "1e999"
  :half_pair => `"\ud83d"`
  :deep      => "[".repeat(200) + "]".repeat(200)
}

// Staff see a string's contents, and any other value's JSON.
table Junk.shown(self) -> Text {
  :suffix    => "1.0-rc1"
  :blank     => ""
  :too_long  => "ü".repeat(64)
  :half_pair => "\u{fffd}"
  :deep      => "[".repeat(64)
  else       => @written()
}

// `spare` is for filling a device up.
type Name = part(Part) | bad(BadName) | spare(Spare)
type Spare = Int where 1 <= it <= 63

table Name.written(self) -> Text {
  :part(part)    => part.name
  :bad(name)     => name.written()
  :spare(number) => "c{number}"
}

type Value = build(Build) | junk(Junk)

table Value.written(self) -> Text {
  :build(build) => "\"{build.written}\""
  :junk(junk)   => junk.written()
}

// There are few idempotency keys, so that they're often reused.
type Tag = a | b

// Each tag is sent in a header of its own. `serial` is a field beside the versions.
data Boot {
  unit: Unit,
  entries: Map<Name, Value>,
  tag: Tag? = none,
  second_tag: Tag? = none,
  serial: Junk? = none,
}

fn Boot.tags(self) -> List<Tag> { [@tag, @second_tag].filter_map<Tag>(tag => tag) }

// A body that can't be read as a boot. Most of these hold a version that may be a rollback.
type Garble = empty | cut_short | not_utf8 | repeated_name | no_versions

table Garble.written(self) -> List<u8> {
  :empty         => []
  :cut_short     => concat([`{"versions":{"radio":"2"`])
  :not_utf8      => concat([`{"versions":{"radio":"2","loader":"`, [0xff], `"}}`])
  :repeated_name => concat([`{"versions":{"radio":"2","radio":"2"}}`])
  :no_versions   => concat([`{"radio":"2"}`])
}

// `fills` reports 63 spares. `floods` repeats a report until the device is over its limit, and
// restarts the server to lift that. `resends` repeats a request exactly: the latest, or one a few
// before that. `looks` opens a component's list, and `presses` sends the last button that was found
// there.
type Step =
  | reports(Unit, Part, Build, Tag?)
  | boots(Boot)
  | garbles(Unit, Garble)
  | fills(Unit)
  | floods(Unit, Build)
  | resends(Back)
  | rekeys(Unit)
  | baseline(Part, Build?)
  | acts(Attempt)
  | looks(Part)
  | presses(Person, Part, Remark)
  | outage
  | hour_on
  | hour_back

type Back = Int where 0 <= it <= 3

type Person = admin | ann

table Remark | is_allowed: Bool | is_blank: Bool {
  empty      | true             | true
  spaces     | true             | true
  longest    | true             | false
  too_long   | false            | false
}

table Remark.written(self) -> Text {
  :empty    => ""
  :spaces   => "   "
  :longest  => "é".repeat(500)
  :too_long => "x".repeat(501)
}

// `missed` is how many of the incident's latest reports they haven't seen. With `is_revoked`, the
// device's key is revoked first, and replaced afterward.
data Attempt {
  by: Person = :ann,
  number: Number,
  closes: Bool = false,
  missed: Missed = 0,
  note: Remark = :longest,
  is_revoked: Bool = false,
}

type Number = Int where 1 <= it <= 3
type Missed = Int where -1 <= it <= 2

data Sent {
  id: Text,
  unit: Unit,
  part: Text,
  build: Build,
  tag: Tag?,
  floor: Build?,
  baseline: Build?,
  is_flagged: Bool,
  at: Moment,
}

// As in "2027-03-01T09".
fn hour_of(moment: Moment) -> Text { time.format(moment).cut(':').0 }
fn Sent.hour(self) -> Text { hour_of(@at) }

data Refused { name: Name, value: Value, reason: Text }

// `whole` is the reason if the boot was refused whole. `after` is how long the history was by then.
data EntriesRefusal {
  unit: Unit,
  entries: List<Refused> = [],
  whole: Text? = none,
  after: Int,
  at: Moment,
}

// An action that succeeded. `after` is how long the history was by then.
data Acted { by: Person, closes: Bool, note: Remark, after: Int, at: Moment }

// An "Acknowledge all" button, and how long the history was when it was shown.
data Offer { button: Button, after: Int }

// An incident is just its flagged reports and its actions, oldest first.
data Case {
  number: Int,
  unit: Unit,
  part: Text,
  reports: List<Sent> = [],
  actions: List<Acted> = [],
}

fn Case.is_closed(self) -> Bool { @actions.any(acted => acted.closes) }

// `keyed_after` is how long the history was when a device's key was last replaced.
data Model {
  boots: List<Boot> = [],
  refused_boots: List<EntriesRefusal> = [],
  history: List<Sent> = [],
  baselines: Map<Text, Build?> = Map(),
  cases: List<Case> = [],
  offers: Map<Part, Offer> = Map(),
  keyed_after: Map<Unit, Int> = Map(),
}

fn Model.baseline(self, part: Str) -> Build? { @baselines.get(part) else none }

fn Model.from(self, unit: Unit, part: Str) -> List<Sent> {
  @history.filter(sent => sent.unit == unit and sent.part == part)
}

fn Model.parts_of(self, unit: Unit) -> List<Text> {
  Set.of(@history.filter(sent => sent.unit == unit).map<Text>(sent => sent.part)).keys().sorted()
}

// The highest version so far, as it was last written.
fn Model.floor(self, unit: Unit, part: Str) -> Build? {
  builds = @from(unit, part).map(sent => sent.build)
  builds.last_where(build => builds.all(other => other.rank <= build.rank))
}

fn meets(build: Build, baseline: Build?) -> Bool? { build.rank >= (try baseline).rank }

fn Model.add(edit self, sent: Sent) {
  @history.push(sent)
  if not sent.is_flagged { return }

  (unit, part) = (sent.unit, sent.part)
  at = @cases.find_where(case => case.unit == unit and case.part == part and not case.is_closed())
    else @cases.size
  if at == @cases.size { @cases.push(Case { number: at + 1, unit, part }) }
  @cases[at].reports.push(sent)
}

// ## Replies

fn Boot.post(self, device: TestClient) -> Reply {
  entries = @entries.map<Text>((name, value) => "{json.quote(name.written())}:{value.written()}")
  serial = if @serial is some(junk) { `"serial":` + junk.written() + "," } else { "" }
  body = "\{{serial}\"versions\":\{{entries.join(",")}}}"
  scenes.post_under_keys(device, @tags().map<Str>(tag => tag.name), body)
}

// Returns a boot's accepted entries and its refused ones, each in the order that they were sent.
fn Model.sort(self, boot: Boot) -> (List<(Text, Build)>, List<Refused>) {
  had = @parts_of(boot.unit)
  added = boot.entries.count((name, value) => {
    name is not :bad(_) and value is :build(_) and not had.has(name.written())
  })

  var accepted = List<(Text, Build)>(), refused = List<Refused>()
  for name, value in boot.entries {
    match (name, value) {
      (:bad(_), _) => refused.push(Refused { name, value, reason: "bad_name" })
      (_, :junk(_)) => refused.push(Refused { name, value, reason: "bad_version" })
      (_, :build(build)) => if had.has(name.written()) or had.size + added <= 64 {
        accepted.push((name.written(), build))
      } else {
        refused.push(Refused { name, value, reason: "too_many_components" })
      }
    }
  }

  (accepted, refused)
}

// Whatever its key, and whatever else its boot holds, a report is judged by all that came before
// it. A boot is left out of the history only if that already ends with each of its accepted
// entries, under the same key, from the last day and since the device's own key was issued. Several
// keys count as none.
fn Model.send(edit self, devices: [TestClient], boot: Boot) {
  (unit, at) = (boot.unit, Moment.from_ms(checkpoint().at))
  tag: Tag? = if boot.tags() is [only] { only } else { none }
  reply = boot.post(devices[Int(unit)])
  @boots.push(boot)
  if not 1 <= boot.entries.size <= 64 {
    expect reply.status() == 400
    return @refuse_whole(unit, "unreadable", at)
  }

  (accepted, refused) = @sort(boot)
  if accepted.is_empty() {
    expect reply.status()
      == if refused.all(entry => entry.reason == "too_many_components") { 409 } else { 400 }
  } else {
    expect reply.status() == 201 and reply.text_at("device") == unit.name
    expect reply.int_at("reports.size") == accepted.size
  }

  check_refused(reply, refused)
  if not refused.is_empty() {
    @refused_boots.push(EntriesRefusal { unit, entries: refused, after: @history.size, at })
  }

  is_retry = tag is not none and accepted.all(((part, build)) => {
    @from(unit, part).last() is some(latest)
      and latest.tag == tag
      and latest.build == build
      and at - latest.at < 24h
      and @place(latest) >= (@keyed_after.get(unit) else 0)
  })

  for index, (part, build) in accepted {
    is_flagged = @from(unit, part).any(earlier => earlier.build.rank > build.rank)
    if not is_retry {
      id = reply.text_at("reports.{index}.id")
      expect not @history.any(earlier => earlier.id == id)
      (floor, baseline) = (@floor(unit, part), @baseline(part))
      @add(Sent { id, unit, part, build, tag, floor, baseline, is_flagged, at })
    }

    sent = @from(unit, part).pop() else panic("it was just sent")
    expect reply.text_at("reports.{index}.id") == sent.id
    fields = ["component", "version", "floor", "rollback", "baseline", "meets_baseline"]
    expect fields.map<Text>(field => reply.json_at("reports.{index}.{field}")) == [
      "\"{part}\"",
      build_json(build),
      build_json(@floor(unit, part)),
      "{is_flagged}",
      build_json(sent.baseline),
      if meets(build, sent.baseline) is some(answer) { "{answer}" } else { "null" },
    ]
  }
}

// The same reason again within a minute is skipped, unless the device has had a report saved since.
fn Model.refuse_whole(edit self, unit: Unit, reason: Str, at: Moment) {
  is_repeat = @kept(unit).last_where(boot => boot.whole is not none) is some(earlier)
    and earlier.whole == reason
    and earlier.at <= at < earlier.at + 1m
    and @history[earlier.after..].all(sent => sent.unit != unit)

  if not is_repeat {
    @refused_boots.push(EntriesRefusal { unit, whole: reason, after: @history.size, at })
  }
}

fn Model.garble(edit self, devices: [TestClient], unit: Unit, garble: Garble) {
  at = Moment.from_ms(checkpoint().at)
  expect devices[Int(unit)].call_with_bytes("POST", "/api/reports", garble.written()).status()
    == 400
  @refuse_whole(unit, "unreadable", at)
}

fn Model.flood(edit self, devices: [TestClient], unit: Unit, build: Build) {
  entries = Map.of_pairs([(Name.part(:radio), Value.build(build))])
  @send(devices, Boot { unit, entries, tag: :a })
  scenes.flood(devices[Int(unit)].with_header("idempotency-key", "a"), "radio", build.written)
  @refuse_whole(unit, "too_many_boots", Moment.from_ms(checkpoint().at))
  start([])
}

fn Model.rekey(
  edit self,
  staff: TestClient,
  by: Person,
  edit devices: List<TestClient>,
  unit: Unit,
) {
  issued = as_script(staff).post("/devices/{unit.name}/key", "password={by.name}-password", :form)
  devices[Int(unit)] = with_key(unit.name, issued)
  @keyed_after[unit] = @history.size
}

fn check_refused(reply: Reply, refused: [Refused]) {
  if refused.is_empty() {
    expect not reply.contains("refused")
    return
  }

  expect reply.int_at("refused.size") == refused.size
  for index, entry in refused {
    expect reply.text_at("refused.{index}.component") == entry.name.written()
    expect reply.text_at("refused.{index}.reason") == entry.reason
  }
}

fn build_json(build: Build?) -> Text {
  if build is some(known) { "\"{known.written}\"" } else { "null" }
}

// ## Pages

// The rows from all of a list's pages, with each time cut to its hour.
fn listed(staff: TestClient, path: Str) -> List<Text> {
  scenes.all_rows(staff, path).map(row => {
    row.split('|').map<Text>(cell => cell.cut(':').0.replace(" ", "T")).join("|")
  })
}

fn shown(build: Build?) -> Str { build?.written else "none" }

// The columns from a version to its baseline check.
fn checks(sent: Sent, floor: Build?, baseline: Build?) -> Text {
  floor_check = if sent.is_flagged { "Rollback" } else { "OK" }
  baseline_check = match meets(sent.build, baseline) {
    some(true) => "Meets"
    some(false) => "Below"
    none => "n/a"
  }

  "{sent.build.written}|{shown(floor)}|{floor_check}|{shown(baseline)}|{baseline_check}"
}

fn Model.report_rows(self, is_listed: fn(Sent) -> Bool) -> List<Text> {
  @history.filter(is_listed).reversed().map(sent => {
    "{sent.hour()}|{sent.unit.name}|{sent.part}|{checks(sent, sent.floor, sent.baseline)}"
  })
}

fn Model.standing_row(self, title: Str, unit: Unit, part: Str) -> Text? {
  history = @from(unit, part)
  latest = try history.last()
  "{title}|{checks(latest, @floor(unit, part), @baseline(part))}|{latest.hour()}"
}

// How many of these have been reported, and how many are rolled back now.
fn Model.counts(self, pairs: [(Unit, Text)]) -> Text {
  latest = pairs.filter_map<Sent>(((unit, part)) => @from(unit, part).pop())
  "{latest.size}|{latest.count(sent => sent.is_flagged)}"
}

fn Refused.shown(self) -> Text {
  name = if @name is :bad(:too_long) { "é".repeat(64) } else { @name.written() }
  value = match @value {
    :build(build) => build.written
    :junk(junk) => junk.shown()
  }

  "{name} = {value} {@reason}"
}

// A device's latest refusal of each kind, whatever it has sent since, in the order that they came.
fn Model.kept(self, unit: Unit) -> List<EntriesRefusal> {
  var kept = List<EntriesRefusal>()
  for boot in @refused_boots.filter(boot => boot.unit == unit) {
    kept.retain(earlier => (earlier.whole is none) != (boot.whole is none))
    kept.push(boot)
  }

  kept
}

fn check_shown(page: Reply, kept: [EntriesRefusal]) {
  expect refused_entries(page) == kept.flat_map(boot => boot.entries.map(entry => entry.shown()))
  expect scenes.whole_refusals(page) == kept.filter_map<Text>(boot => boot.whole)
}

fn Model.check_refusals(self, staff: TestClient) {
  var latest = List<EntriesRefusal>()
  for boot in reverse @refused_boots {
    if not latest.any(later => later.unit == boot.unit) { latest.push(boot) }
  }

  expect staff.get("/")
    .contains("<a href=\"/refusals\">Devices with refused entries: {latest.size}<")
  expect listed(staff, "/refusals").map<Text>(row => row.split('|').list()[..2].join("|"))
    == latest.map<Text>(boot => "{hour_of(boot.at)}|{boot.unit.name}")

  list = staff.get("/refusals")
  check_shown(list, latest.flat_map(boot => @kept(boot.unit)))
  for unit in Unit.all {
    page = staff.get("/devices/{unit.name}")
    check_shown(page, @kept(unit))
    for boot in @kept(unit) {
      hour = hour_of(boot.at).replace("T", " ")
      expect page.contains("Received {hour}:") and list.contains("{hour}:")
    }
  }
}

fn Model.check_pages(self, staff: TestClient) {
  expect listed(staff, "/") == @report_rows(sent => sent.is_flagged)
  expect listed(staff, "/reports") == @report_rows(_ => true)
  expect listed(staff, "/devices") == Unit.all.map<Text>(unit => {
    "{unit.name}|{@counts(@parts_of(unit).map<(Unit, Text)>(part => (unit, part)))}|2027-03-01T09"
  })

  for unit in Unit.all {
    expect listed(staff, "/devices/{unit.name}")
      == @parts_of(unit).filter_map(part => @standing_row(part, unit, part))
    expect listed(staff, "/devices/{unit.name}/reports") == @report_rows(sent => sent.unit == unit)
  }

  known = Set.of(@baselines.keys() + @parts_of(:d1) + @parts_of(:d2)).keys().sorted()
  expect listed(staff, "/components") == known.map<Text>(part => {
    "{part}|{shown(@baseline(part))}|{@counts(Unit.all.map<(Unit, Text)>(unit => (unit, part)))}"
  })

  // There may be many spares, which come first, and their pages are all alike.
  for part in known.last_items(3) {
    expect listed(staff, "/components/{part}")
      == Unit.all.filter_map(unit => @standing_row(unit.name, unit, part))
    expect listed(staff, "/components/{part}/reports") == @report_rows(sent => sent.part == part)
  }
}

// ## The incident desk's file

fn Model.check_file(self, staff: TestClient) {
  rows = exported(staff).map<Text>(row => "{row[0]}|{row[1].cut(':').0}|{row[2..].join("|")}")
  expect rows == @history.filter(sent => sent.is_flagged).map<Text>(sent => {
    builds = "{sent.build.in_csv}|{sent.floor?.in_csv else ""}|{sent.baseline?.in_csv else ""}"
    answer = match meets(sent.build, sent.baseline) {
      some(true) => "yes"
      some(false) => "no"
      none => ""
    }

    part = if sent.part is "loader" | "radio" { sent.part } else { "'{sent.part}" }
    cases = @cases.filter(case => case.reports.has(sent)).map(case => "{case.number}").join(",")
    "{sent.id}|{sent.hour()}|'{sent.unit.name}|{part}|{builds}|{answer}|{cases}"
  })
}

// ## Incidents

// Whether its device's latest report of its component, among the first `end`, wasn't flagged.
fn Model.is_recovered(self, case: Case, end: Int) -> Bool {
  @history[..end].last_where(sent => sent.unit == case.unit and sent.part == case.part)
      is some(latest)
    and not latest.is_flagged
}

fn Model.place(self, sent: Sent) -> Int { @history.find(sent) else panic("it was sent") }

fn Model.is_alarm(self, case: Case, at: Int) -> Bool {
  sent = case.reports[at]
  at == 0
    or case.reports[..at].all(earlier => sent.build.rank < earlier.build.rank)
    or @is_recovered(case, @place(sent))
}

// Where its latest alarm is in the history.
fn Model.latest_alarm(self, case: Case) -> Int {
  for at, sent in reverse case.reports {
    if @is_alarm(case, at) { return @place(sent) }
  }

  panic("its first report is an alarm")
}

fn Model.status(self, case: Case) -> Text {
  if case.is_closed() { return "closed" }
  if case.actions.any(acted => acted.after > @latest_alarm(case)) { "acknowledged" } else { "new" }
}

fn Model.answer(self, case: Case, attempt: Attempt, seen: Int) -> Int {
  if not (1 <= seen <= case.reports.size and attempt.note.is_allowed) { return 400 }
  if attempt.closes and attempt.note.is_blank { return 400 }
  for later in seen..case.reports.size {
    if @is_alarm(case, later) { return 409 }
  }

  is_over = @is_recovered(case, @history.size) or attempt.is_revoked
  if case.is_closed() or (attempt.closes and not is_over) { 409 } else { 303 }
}

fn Model.attempt(edit self, staff: TestClient, edit devices: List<TestClient>, attempt: Attempt) {
  verb = if attempt.closes { "close" } else { "acknowledge" }
  case = @cases.get(attempt.number - 1) else {
    expect act(staff, verb, attempt.number, 1 - attempt.missed, attempt.note.written()) == 404
    return
  }

  if attempt.is_revoked {
    expect staff.post("/devices/{case.unit.name}/revoke", "", :form).status() == 303
  }

  (seen, at) = (case.reports.size - attempt.missed, Moment.from_ms(checkpoint().at))
  status = act(staff, verb, case.number, seen, attempt.note.written())
  expect status == @answer(case, attempt, seen)
  if attempt.is_revoked { @rekey(staff, attempt.by, edit devices, case.unit) }

  if status == 303 {
    @cases[attempt.number - 1].actions.push(Acted {
      by: attempt.by,
      closes: attempt.closes,
      note: attempt.note,
      after: @history.size,
      at,
    })
  }
}

fn Model.new_cases(self, part: Str) -> List<Case> {
  @cases.filter(case => case.part == part and @status(case) == "new")
}

fn Model.find_button(self, staff: TestClient, part: Str, status: Str) -> Button? {
  button = find_button(staff.get("/incidents?component={part}&status={status}"))
  count = @new_cases(part).size
  if count > 0 and status is "open" | "new" | "all" {
    expect button?.label == "Acknowledge all {count} new"
  } else {
    expect button is none
  }

  button
}

fn Model.look(edit self, staff: TestClient, part: Part) {
  button = @find_button(staff, part.name, "new") else return
  @offers[part] = Offer { button, after: @history.size }
}

// Nobody has seen an alarm that came after the button was shown.
fn Model.press(edit self, staff: TestClient, by: Person, part: Part, note: Remark) {
  offer = @offers.get(part) else return
  at = Moment.from_ms(checkpoint().at)
  expect press(staff, offer.button, note.written()).status()
    == if note.is_allowed { 303 } else { 400 }
  if not note.is_allowed { return }

  for case in @new_cases(part.name) {
    if @latest_alarm(case) >= offer.after { continue }
    @cases[case.number - 1].actions.push(Acted {
      by,
      closes: false,
      note,
      after: @history.size,
      at,
    })
  }
}

fn Model.incident_row(self, case: Case, is_for_csv: Bool) -> Text {
  (first, latest) = (case.reports[0], case.reports[case.reports.size - 1])
  builds = case.reports.map(sent => sent.build)
  lowest = builds.first_where(build => builds.all(other => build.rank <= other.rank))
  versions = [lowest, latest.floor].map<Text>(build => {
    if is_for_csv { build?.in_csv else "" } else { shown(build) }
  })

  names = [case.unit.name, case.part[..]].map<Text>(name => {
    if is_for_csv and name.bytes.any(c => c.is_digit()) { "'{name}" } else { name }
  })

  end = case.actions.first_where(acted => acted.closes)?.after else @history.size
  recovered = if @is_recovered(case, end) { "yes" } else { "no" }
  handler = if case.actions.last() is some(acted) { acted.by.name } else { "" }
  "{case.number}|{@status(case)}|{(names + versions).join("|")}|{case.reports.size}|{first.hour()}|{latest.hour()}|{recovered}|{handler}"
}

fn Model.check_list(self, staff: TestClient, component: Str, status: Str) {
  query = "?component={component}&status={status}"
  cases = @cases.filter(case => {
    (component == "" or case.part == component)
      and (status == "all"
        or status == @status(case)
        or (status == "open" and not case.is_closed()))
  })

  newest_first = cases.sorted_by(case => -@latest_alarm(case))
  expect listed(staff, "/incidents{query}") == ["new", "acknowledged", "closed"].flat_map(group => {
    newest_first.filter(case => @status(case) == group).map(case => @incident_row(case, false))
  })

  _ = @find_button(staff, component, status)
  file = exported(staff, "/incidents.csv{query}")
  expect file.map(row => row.map(cell => cell.cut(':').0).join("|"))
    == cases.map(case => @incident_row(case, true))
}

// The last kept refusal that may have hidden a report of this incident's component, if none has
// been saved since.
fn Model.warning(self, case: Case) -> EntriesRefusal? {
  if case.is_closed() { return none }
  @kept(case.unit).last_where(boot => {
    (boot.whole is not none or boot.entries.any(entry => entry.name.written() == case.part))
      and not @history[boot.after..].any(sent => sent.unit == case.unit and sent.part == case.part)
  })
}

fn Model.check_incidents(self, staff: TestClient) {
  @check_list(staff, "", "all")
  expect staff.get("/").contains(">New incidents: {@cases.count(case => @status(case) == "new")}<")
  if @cases.is_empty() { return }

  for status in ["open", "new", "acknowledged", "closed"] { @check_list(staff, "radio", status) }
  for case in @cases {
    actions = case.actions.map<Text>(acted => {
      done = if acted.closes { "closed" } else { "acknowledged" }
      note = acted.note.written().replace(" ", "T")
      "{hour_of(acted.at)}|{done}|{acted.by.name}|{note}"
    })

    // Each page of its reports repeats the facts and the actions.
    reports = @report_rows(sent => case.reports.has(sent))
    var expected = List<Text>()
    for page in reports.chunks(50) {
      expected.append([@incident_row(case, false)] + actions)
      expected.extend(page)
    }

    expect listed(staff, "/incidents/{case.number}") == expected
    expect scenes.refusal_warning(staff, case.number).map(at => at.cut(':').0.replace(" ", "T"))
      == @warning(case).map(boot => hour_of(boot.at))
    expect staff.get("/devices/{case.unit.name}").contains("'/incidents/{case.number}'")
      == not case.is_closed()
  }
}

// ## The tests

fn play(steps: [Step]) {
  with_server(() => {
    admin = log_in("admin")
    ann = new_staff(admin, "ann")
    var devices = Unit.all.map(unit => new_device(admin, unit.name))
    var model = Model {}
    for step in steps {
      match step {
        :reports(unit, part, build, tag) => model.send(devices, Boot {
          unit,
          entries: Map.of_pairs([(Name.part(part), Value.build(build))]),
          tag,
        })
        :boots(boot) => model.send(devices, boot)
        :garbles(unit, garble) => model.garble(devices, unit, garble)
        :floods(unit, build) => model.flood(devices, unit, build)
        :fills(unit) => {
          spares = List.filled_by(63, i => (Name.spare(i + 1), Value.build(:two_9)))
          model.send(devices, Boot { unit, entries: Map.of_pairs(spares) })
        }
        :resends(back) => if model.boots.reversed().get(back) is some(boot) {
          model.send(devices, boot)
        }
        :rekeys(unit) => model.rekey(ann, :ann, edit devices, unit)
        :baseline(part, build) => {
          set_baseline(admin, part.name, build?.written else "")
          model.baselines[part.name] = build
        }
        :acts(attempt) =>
          model.attempt(if attempt.by is :ann { ann } else { admin }, edit devices, attempt)
        :looks(part) => model.look(ann, part)
        :presses(by, part, note) =>
          model.press(if by is :ann { ann } else { admin }, by, part, note)
        :outage => {
          power_loss()
          start([])
        }
        :hour_on => move_clock(1h)
        :hour_back => move_clock(-1h)
      }
    }

    model.check_pages(admin)
    model.check_refusals(admin)
    model.check_file(admin)
    model.check_incidents(admin)
  })
}

test "the server agrees with a plain list of everything that was reported" (steps: List<Step>) {
  set_time_limit(120s)

  // A flood is 600 requests, so a run has just its first.
  end = (steps.find_where(step => step is :floods(_, _)) else steps.size - 1) + 1
  play(steps[..end] + steps[end..].filter(step => step is not :floods(_, _)))
}

// A quick run draws only a few lists, so this one and the next have every kind of step and of
// verdict.
test "the server agrees with that list through rollbacks, an outage and a changing clock" {
  play([
    :reports(:d1, :radio, :two_10, none),
    :reports(:d2, :radio, :two, none),
    :hour_on,
    :baseline(:radio, :two_9),
    :reports(:d1, :radio, :two_9, none),
    :reports(:d2, :radio, :two_0_0, none),
    :reports(:d2, :loader, :ten, none),
    :hour_back,
    :hour_back,
    :outage,
    :reports(:d1, :radio, :two_0_1, none),
    :reports(:d2, :loader, :two, none),
    :baseline(:radio, :two),
    :hour_on,
    :reports(:d2, :loader, :ten, none),
  ])
}

// Each run upgrades a radio, and then reports it again with any version and key.
test "the server agrees with that list however a device reuses its idempotency keys" {
  set_time_limit(120s)
  tags: List<Tag?> = [none, :a, :b]
  play([
    :reports(:d1, :radio, :two_9, :a),
    :reports(:d1, :radio, :two_10, each(tags)),
    :baseline(:radio, :two),
    :reports(:d1, :loader, :two, :a),
    :reports(:d1, :radio, each(:two_9, :two_10, :ten), each(tags)),
    :resends(0),
  ])
}

// Each run sends a rollback under any two keys, between two tries under just one.
test "the server agrees with that list however many idempotency keys a boot has" {
  set_time_limit(120s)
  entries = Map.of_pairs<Name, Value>([(:part(:radio), :build(:two_9))])
  play([
    :reports(:d1, :radio, :two_10, none),
    :reports(:d1, :radio, :two_9, :a),
    :boots(Boot { unit: :d1, entries, tag: each(Tag.all), second_tag: each(Tag.all) }),
    :resends(0),
    :reports(:d1, :radio, :two_9, :a),
  ])
}

// Each run repeats a rollback of two components after a new key, one component at a time.
test "the server agrees with that list when a key is replaced, whatever the clock does" {
  set_time_limit(120s)
  clock: List<Step> = [:hour_on, :hour_back, :outage]
  new_key: List<Step> = [
    :rekeys(:d1),
    :rekeys(:d2),
    :acts(Attempt { number: 1, closes: true, is_revoked: true }),
  ]

  play([
    :reports(:d1, :radio, :ten, none),
    :reports(:d1, :loader, :ten, none),
    :reports(:d1, :radio, :two, :a),
    :reports(:d1, :loader, :two, :a),
    each(clock),
    each(new_key),
    each(clock),
    :resends(0),
    :resends(2),
    :resends(0),
  ])
}

// Each run has a floor to fall below, on a device that's nearly empty or nearly full.
test "the server agrees with that list whatever else a boot with a rollback holds" (
  others: Map<Name, Value>,
  tag: Tag?,
  second_tag: Tag?,
  serial: Junk?,
  is_filled: Bool,
) {
  set_time_limit(120s)
  var entries = copy others
  entries[:part(:radio)] = :build(:two_9)
  play([
    if is_filled { :fills(:d1) } else { :hour_on },
    :reports(:d1, :radio, :two_10, tag),
    :boots(Boot { unit: :d1, entries, tag, second_tag, serial }),
    :resends(0),
  ])
}

test "the server agrees with that list for each kind of bad name and value" {
  set_time_limit(120s)
  index = each(0..Junk.all.size)
  junk = Junk.all[index]
  entries = Map.of_pairs<Name, Value>([
    (:part(:loader), :junk(junk)),
    (:part(:radio), :build(:two_9)),
    (
      :bad(BadName.all[index % BadName.all.size]),
      if index % 3 == 0 { :junk(junk) } else { :build(:ten) },
    ),
  ])

  play([:reports(:d1, :radio, :two_10, none), :boots(Boot { unit: :d1, entries, serial: junk })])
}

test "the server agrees with that list through refusals, retries, an outage and a changing clock" {
  set_time_limit(120s)
  mixed = Map.of_pairs<Name, Value>([(:part(:radio), :build(:two)), (:bad(:capital), :junk(:null))])
  both_new =
    Map.of_pairs<Name, Value>([(:part(:radio), :build(:ten)), (:part(:loader), :build(:ten))])
  steps: List<Step> = [
    :boots(Boot { unit: :d1, entries: mixed, tag: :a }),
    :fills(:d2),
    :boots(Boot { unit: :d2, entries: both_new }),
    :hour_on,
    :resends(2),
    :reports(:d1, :radio, :ten, none),
    :hour_back,
    :hour_back,
    :outage,
    :reports(:d2, :loader, :two, none),
    :boots(Boot { unit: :d2, entries: mixed }),
  ]

  // The pages show only the latest refusals, so they're compared at several points.
  play(steps[..each(3, 6, steps.size)])
}

test "the server agrees with that list for each kind of body that can't be read" {
  play([:reports(:d1, :radio, :ten, none), :garbles(:d1, each(Garble.all)), :outage])
}

// Each run has something come between two of a device's unreadable boots. The second is kept if
// that device ends up above the other.
test "the server agrees with that list on which boots that are refused whole are kept" {
  set_time_limit(120s)
  bad_entry = Map.of_pairs<Name, Value>([(:part(:radio), :junk(:suffix))])
  between: List<Step> = [
    :resends(0),
    :reports(:d1, :loader, :two, none),
    :reports(:d2, :radio, :two, none),
    :boots(Boot { unit: :d1, entries: bad_entry }),
    :floods(:d1, :two_9),
    :outage,
    :hour_on,
    :hour_back,
  ]

  play([
    :reports(:d1, :radio, :two_10, none),
    :reports(:d1, :radio, :two_9, :a),
    :garbles(:d1, :cut_short),
    each(between),
    :floods(:d2, :two),
    :garbles(:d1, :not_utf8),
  ])
}

// Each run has any two of these follow a recovery, while the clock goes backward.
test "the server agrees with that list on which refusals an incident's page warns of" {
  set_time_limit(240s)
  refusals = Part.all.map<Step>(part => {
    :boots(Boot { unit: :d1, entries: Map.of_pairs<Name, Value>([(:part(part), :junk(:suffix))]) })
  })

  others: List<Step> = [
    :garbles(:d1, :cut_short),
    :garbles(:d2, :cut_short),
    :reports(:d1, :radio, :ten, :a),
    :reports(:d1, :radio, :two, none),
    :reports(:d1, :loader, :ten, none),
  ]

  play([
    :reports(:d1, :radio, :ten, none),
    :reports(:d1, :radio, :two, none),
    :reports(:d1, :radio, :ten, :a),
    :hour_back,
    each(refusals + others),
    :hour_back,
    each(refusals + others),
  ])
}

// Each run starts with two incidents, and has a report between any two actions.
test "the server agrees with that list as reports and actions take turns" (
  turns: List<(Part, Build, Attempt)>,
) {
  set_time_limit(120s)
  var steps = List<Step>()
  for build in [Build.two_10, Build.two_9] {
    for part in Part.all { steps.push(:reports(:d1, part, build, none)) }
  }

  for (part, build, attempt) in turns {
    steps.append([:reports(:d1, part, build, none), :acts(attempt)])
  }

  play(steps)
}

// Each run acknowledges an incident, and sends two more reports before someone acts on it again.
test "the server agrees with that list on what's an alarm, and on who has missed one" {
  set_time_limit(240s)
  builds = [Build.two, Build.two_0_1, Build.two_9, Build.ten]
  play([
    :reports(:d1, :radio, :two_10, none),
    :reports(:d1, :radio, :two_0_1, none),
    :acts(Attempt { number: 1 }),
    :reports(:d1, :radio, each(builds), none),
    :hour_on,
    :reports(:d1, :radio, each(builds), none),
    :acts(Attempt { by: :admin, number: 1, missed: 1 }),
    :acts(Attempt { number: 1, closes: true }),
    :outage,
    :reports(:d1, :radio, :two_0_0, none),
  ])
}

// Each run starts with four incidents, and shows a button before the report or action that each
// press follows.
test "the server agrees with that list whatever comes between a button and its press" (
  turns: List<(Part, Unit, Build, Attempt?, Person, Remark)>,
) {
  set_time_limit(120s)
  var steps = List<Step>()
  for build in [Build.two_10, Build.two_9] {
    for part in Part.all {
      for unit in Unit.all { steps.push(:reports(unit, part, build, none)) }
    }
  }

  for (part, unit, build, attempt, by, note) in turns {
    steps.append([:looks(part), :reports(unit, part, build, none)])
    if attempt is some(made) { steps.push(:acts(made)) }
    steps.append([:hour_on, :presses(by, part, note)])
  }

  play(steps + [:outage])
}
