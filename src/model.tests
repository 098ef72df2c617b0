// Runs the server beside a plain list of everything that was reported, and compares all that it
// shows. Nothing here calls the code that it checks.
import json
import time
import server/scenarios { Reply, TestClient, checkpoint, move_clock, power_loss, start }
import ./scenes {
  act, as_script, Button, find_button, press, listed_actions, new_staff, with_key, exported, log_in,
  new_device, refused_entries, set_baseline, with_server,
}

with scenarios

// A version's rank is its place in the spec's order, written out by hand.
table Build | written: Str | in_csv: Str | rank: Int {
  two       | "2"          | "2"         | 0
  two_0_0   | "2.0.0"      | "'2.0.0"    | 0
  two_0_1   | "2.0.1"      | "'2.0.1"    | 1
  two_9     | "2.9"        | "'2.9"      | 2
  two_10    | "2.10"       | "'2.10"     | 3
  ten       | "10"         | "10"        | 4
}

// In the order that the pages list them.
type Device = d1 | d2
type Component = loader | radio

type BadName = capital | empty | markup | too_long

table BadName.written(self) -> Text {
  :capital  => "Radio"
  :empty    => ""
  :markup   => "<b>x</b>"
  :too_long => "é".repeat(65)
}

// A JSON value that isn't a version. Readers of JSON often refuse the last three.
type Junk = suffix | blank | too_long | number | null | object | huge | half_pair | deep

table Junk.written(self) -> Text {
  :suffix    => `"1.0-rc1"`
  :blank     => `""`
  :too_long  => "\"{"ü".repeat(65)}\""
  :number    => "2.10"
  :null      => "null"
  :object    => `{"radio":"2"}`
  :huge      => "1e999"
  :half_pair => `"\ud83d"`
  :deep      => "[".repeat(200) + "]".repeat(200)
}

// Staff see a string's contents, and any other value's JSON.
table Junk.shown(self) -> Text {
  :suffix    => "1.0-rc1"
  :blank     => ""
  :too_long  => "ü".repeat(64)
  :half_pair => "\u{fffd}"
  :deep      => "[".repeat(64)
  else       => @written()
}

// `spare` is for filling a device up.
type Name = component(Component) | bad(BadName) | spare(Spare)
type Spare = Int where 1 <= it <= 63

table Name.written(self) -> Text {
  :component(component) => component.name
  :bad(name)            => name.written()
  :spare(number)        => "c{number}"
}

type Value = build(Build) | junk(Junk)

table Value.written(self) -> Text {
  :build(build) => "\"{build.written}\""
  :junk(junk)   => junk.written()
}

// There are few idempotency keys, so that they're often reused.
type Tag = a | b

// Each tag is sent in a header of its own. `serial` is a field beside the versions.
data Boot {
  device: Device,
  entries: Map<Name, Value>,
  tag: Tag? = none,
  second_tag: Tag? = none,
  serial: Junk? = none,
}

fn Boot.tags(self) -> List<Tag> { [@tag, @second_tag].filter_map<Tag>(tag => tag) }

// A body that can't be read as a boot. Most of these hold a version that may be a rollback.
type Garble = empty | cut_short | not_utf8 | repeated_name | no_versions

table Garble.written(self) -> List<u8> {
  :empty         => []
  :cut_short     => concat([`{"versions":{"radio":"2"`])
  :not_utf8      => concat([`{"versions":{"radio":"2","loader":"`, [0xff], `"}}`])
  :repeated_name => concat([`{"versions":{"radio":"2","radio":"2"}}`])
  :no_versions   => concat([`{"radio":"2"}`])
}

// `fills` reports 63 spares. `floods` repeats a report until the device is over its limit, and
// restarts the server to lift that. `resends` repeats a request exactly: the latest, or one a few
// before that. `looks` opens a component's list, and `presses` sends the last button that was found
// there.
type Step =
  | reports(Device, Component, Build, Tag?)
  | boots(Boot)
  | garbles(Device, Garble)
  | fills(Device)
  | floods(Device, Build)
  | resends(Back)
  | rekeys(Device)
  | baseline(Component, Build?)
  | acts(Attempt)
  | looks(Component)
  | presses(Person, Component, Remark)
  | outage
  | hour_on
  | hour_back

type Back = Int where 0 <= it <= 3

type Person = admin | ann

table Remark | is_allowed: Bool | is_blank: Bool {
  empty      | true             | true
  spaces     | true             | true
  longest    | true             | false
  too_long   | false            | false
}

table Remark.written(self) -> Text {
  :empty    => ""
  :spaces   => "   "
  :longest  => "é".repeat(500)
  :too_long => "x".repeat(501)
}

// `missed` is how many of the incident's latest reports they haven't seen. With `is_revoked`, the
// device's key is revoked first, and replaced afterward.
data Attempt {
  by: Person = :ann,
  number: Number,
  closes: Bool = false,
  missed: Missed = 0,
  note: Remark = :longest,
  is_revoked: Bool = false,
}

type Number = Int where 1 <= it <= 3
type Missed = Int where -1 <= it <= 2

data Sent {
  id: Text,
  device: Device,
  component: Text,
  build: Build,
  tag: Tag?,
  floor: Build?,
  baseline: Build?,
  is_flagged: Bool,
  at: Moment,
}

// As in "2027-03-01T09".
fn hour_of(moment: Moment) -> Text { time.format(moment).cut(':').0 }
fn Sent.hour(self) -> Text { hour_of(@at) }

data RefusedEntry { name: Name, value: Value, reason: Text }

// `whole` is the reason if the boot was refused whole. `after` is how long the history was by then.
data EntriesRefusal {
  device: Device,
  entries: List<RefusedEntry> = [],
  whole: Text? = none,
  after: Int,
  at: Moment,
}

// An action that succeeded. `after` is how long the history was by then.
data Acted { by: Person, closes: Bool, note: Remark, after: Int, at: Moment }

// An "Acknowledge all" button, and how long the history was when it was shown.
data Offer { button: Button, after: Int }

// An incident is just its flagged reports and its actions, oldest first.
data Incident {
  number: Int,
  device: Device,
  component: Text,
  reports: List<Sent> = [],
  actions: List<Acted> = [],
}

fn Incident.is_closed(self) -> Bool { @actions.any(acted => acted.closes) }

// `keyed_after` is how long the history was when a device's key was last replaced.
data Model {
  boots: List<Boot> = [],
  refusals: List<EntriesRefusal> = [],
  history: List<Sent> = [],
  baselines: Map<Text, Build?> = Map(),
  incidents: List<Incident> = [],
  offers: Map<Component, Offer> = Map(),
  keyed_after: Map<Device, Int> = Map(),
}

fn Model.baseline(self, component: Str) -> Build? { @baselines.get(component) else none }

fn Model.from(self, device: Device, component: Str) -> List<Sent> {
  @history.filter(sent => sent.device == device and sent.component == component)
}

fn Model.components_of(self, device: Device) -> List<Text> {
  Set.of(@history.filter(sent => sent.device == device).map<Text>(sent => sent.component))
    .keys()
    .sorted()
}

// The highest version so far, as it was last written.
fn Model.floor(self, device: Device, component: Str) -> Build? {
  builds = @from(device, component).map(sent => sent.build)
  builds.last_where(build => builds.all(other => other.rank <= build.rank))
}

fn meets(build: Build, baseline: Build?) -> Bool? { build.rank >= (try baseline).rank }

fn Model.add(edit self, sent: Sent) {
  @history.push(sent)
  if not sent.is_flagged { return }

  (device, component) = (sent.device, sent.component)
  at = @incidents.find_where(
    incident => incident.device == device
      and incident.component == component
      and not incident.is_closed()
  ) else @incidents.size
  if at == @incidents.size {
    @incidents.push(Incident { number: at + 1, device, component })
  }

  @incidents[at].reports.push(sent)
}

// ## Replies

fn Boot.post(self, client: TestClient) -> Reply {
  entries = @entries.map<Text>((name, value) => "{json.quote(name.written())}:{value.written()}")
  serial = if @serial is some(junk) { `"serial":` + junk.written() + "," } else { "" }
  body = "\{{serial}\"versions\":\{{entries.join(",")}}}"
  scenes.post_under_keys(client, @tags().map<Str>(tag => tag.name), body)
}

// Returns a boot's accepted entries and its refused ones, each in the order that they were sent.
fn Model.split_entries(self, boot: Boot) -> (List<(Text, Build)>, List<RefusedEntry>) {
  had = @components_of(boot.device)
  added = boot.entries.count((name, value) => {
    name is not :bad(_) and value is :build(_) and not had.has(name.written())
  })

  var accepted = List<(Text, Build)>(), refused = List<RefusedEntry>()
  for name, value in boot.entries {
    match (name, value) {
      (:bad(_), _) => refused.push(RefusedEntry { name, value, reason: "bad_name" })
      (_, :junk(_)) => refused.push(RefusedEntry { name, value, reason: "bad_version" })
      (_, :build(build)) => if had.has(name.written()) or had.size + added <= 64 {
        accepted.push((name.written(), build))
      } else {
        refused.push(RefusedEntry { name, value, reason: "too_many_components" })
      }
    }
  }

  (accepted, refused)
}

// Whatever its key, and whatever else its boot holds, a report is judged by all that came before
// it. A boot is left out of the history only if that already ends with each of its accepted
// entries, under the same key, from the last day and since the device's own key was issued. Several
// keys count as none.
fn Model.send(edit self, clients: [TestClient], boot: Boot) {
  (device, at) = (boot.device, Moment.from_ms(checkpoint().at))
  tag: Tag? = if boot.tags() is [only] { only } else { none }
  reply = boot.post(clients[Int(device)])
  @boots.push(boot)
  if not 1 <= boot.entries.size <= 64 {
    expect reply.status() == 400
    return @refuse_whole(device, "unreadable", at)
  }

  (accepted, refused) = @split_entries(boot)
  if accepted.is_empty() {
    expect reply.status()
      == if refused.all(entry => entry.reason == "too_many_components") { 409 } else { 400 }
  } else {
    expect reply.status() == 201 and reply.text_at("device") == device.name
    expect reply.int_at("reports.size") == accepted.size
  }

  check_refused(reply, refused)
  if not refused.is_empty() {
    @refusals.push(EntriesRefusal { device, entries: refused, after: @history.size, at })
  }

  is_retry = tag is not none and accepted.all(((component, build)) => {
    @from(device, component).last() is some(latest)
      and latest.tag == tag
      and latest.build == build
      and at - latest.at < 24h
      and @place(latest) >= (@keyed_after.get(device) else 0)
  })

  for index, (component, build) in accepted {
    is_flagged = @from(device, component).any(earlier => earlier.build.rank > build.rank)
    if not is_retry {
      id = reply.text_at("reports.{index}.id")
      expect not @history.any(earlier => earlier.id == id)
      (floor, baseline) = (@floor(device, component), @baseline(component))
      @add(Sent { id, device, component, build, tag, floor, baseline, is_flagged, at })
    }

    sent = @from(device, component).pop() else panic("it was just sent")
    expect reply.text_at("reports.{index}.id") == sent.id
    fields = ["component", "version", "floor", "rollback", "baseline", "meets_baseline"]
    expect fields.map<Text>(field => reply.json_at("reports.{index}.{field}")) == [
      "\"{component}\"",
      build_json(build),
      build_json(@floor(device, component)),
      "{is_flagged}",
      build_json(sent.baseline),
      if meets(build, sent.baseline) is some(answer) { "{answer}" } else { "null" },
    ]
  }
}

// The same reason again within a minute is skipped, unless the device has had a report saved since.
fn Model.refuse_whole(edit self, device: Device, reason: Str, at: Moment) {
  is_repeat = @kept(device).last_where(boot => boot.whole is not none) is some(earlier)
    and earlier.whole == reason
    and earlier.at <= at < earlier.at + 1m
    and @history[earlier.after..].all(sent => sent.device != device)

  if not is_repeat {
    @refusals.push(EntriesRefusal { device, whole: reason, after: @history.size, at })
  }
}

fn Model.garble(edit self, clients: [TestClient], device: Device, garble: Garble) {
  at = Moment.from_ms(checkpoint().at)
  expect clients[Int(device)].call_with_bytes("POST", "/api/reports", garble.written()).status()
    == 400
  @refuse_whole(device, "unreadable", at)
}

fn Model.flood(edit self, clients: [TestClient], device: Device, build: Build) {
  entries = Map.of_pairs([(Name.component(:radio), Value.build(build))])
  @send(clients, Boot { device, entries, tag: :a })
  scenes.flood(clients[Int(device)].with_header("idempotency-key", "a"), "radio", build.written)
  @refuse_whole(device, "too_many_boots", Moment.from_ms(checkpoint().at))
  start([])
}

fn Model.rekey(
  edit self,
  staff: TestClient,
  by: Person,
  edit clients: List<TestClient>,
  device: Device,
) {
  issued = as_script(staff).post("/devices/{device.name}/key", "password={by.name}-password", :form)
  clients[Int(device)] = with_key(device.name, issued)
  @keyed_after[device] = @history.size
}

fn check_refused(reply: Reply, refused: [RefusedEntry]) {
  if refused.is_empty() {
    expect not reply.contains("refused")
    return
  }

  expect reply.int_at("refused.size") == refused.size
  for index, entry in refused {
    expect reply.text_at("refused.{index}.component") == entry.name.written()
    expect reply.text_at("refused.{index}.reason") == entry.reason
  }
}

fn build_json(build: Build?) -> Text {
  if build is some(known) { "\"{known.written}\"" } else { "null" }
}

// ## Pages

// A page's time, such as "2027-03-01 09:30:00", as `hour_of` would give it. Only hours are
// compared, since the model knows just when a request was sent, and not when it arrived.
fn hour_shown(time_text: Str) -> Text { time_text.cut(':').0.replace(" ", "T") }

// The rows from all of a list's pages, with each time cut to its hour.
fn listed(staff: TestClient, path: Str) -> List<Text> {
  scenes.all_rows(staff, path).map(row => {
    row.split('|').map<Text>(cell => if cell.ends_with(" UTC") { hour_shown(cell) } else { cell })
      .join("|")
  })
}

fn shown(build: Build?) -> Str { build?.written else "none" }

// The columns from a version to its baseline check.
fn checks(sent: Sent, floor: Build?, baseline: Build?) -> Text {
  floor_check = if sent.is_flagged { "Rollback" } else { "OK" }
  baseline_check = match meets(sent.build, baseline) {
    some(true) => "Meets"
    some(false) => "Below"
    none => "n/a"
  }

  "{sent.build.written}|{shown(floor)}|{floor_check}|{shown(baseline)}|{baseline_check}"
}

fn Model.report_rows(self, is_listed: fn(Sent) -> Bool) -> List<Text> {
  @history.filter(is_listed).reversed().map(sent => {
    "{sent.hour()}|{sent.device.name}|{sent.component}|{checks(sent, sent.floor, sent.baseline)}"
  })
}

fn Model.standing_row(self, title: Str, device: Device, component: Str) -> Text? {
  history = @from(device, component)
  latest = try history.last()
  "{title}|{checks(latest, @floor(device, component), @baseline(component))}|{latest.hour()}"
}

// How many of these have been reported, and how many are rolled back now.
fn Model.counts(self, pairs: [(Device, Text)]) -> Text {
  latest = pairs.filter_map<Sent>(((device, component)) => @from(device, component).pop())
  "{latest.size}|{latest.count(sent => sent.is_flagged)}"
}

fn RefusedEntry.shown(self) -> Text {
  name = if @name is :bad(:too_long) { "é".repeat(64) } else { @name.written() }
  value = match @value {
    :build(build) => build.written
    :junk(junk) => junk.shown()
  }

  "{name} = {value} {@reason}"
}

// A device's latest refusal of each kind, whatever it has sent since, in the order that they came.
fn Model.kept(self, device: Device) -> List<EntriesRefusal> {
  var kept = List<EntriesRefusal>()
  for boot in @refusals.filter(boot => boot.device == device) {
    kept.retain(earlier => (earlier.whole is none) != (boot.whole is none))
    kept.push(boot)
  }

  kept
}

fn check_shown(page: Reply, kept: [EntriesRefusal]) {
  expect refused_entries(page) == kept.flat_map(boot => boot.entries.map(entry => entry.shown()))
  expect scenes.whole_refusals(page) == kept.filter_map<Text>(boot => boot.whole)
}

fn Model.check_refusals(self, staff: TestClient) {
  var latest = List<EntriesRefusal>()
  for boot in reverse @refusals {
    if not latest.any(later => later.device == boot.device) { latest.push(boot) }
  }

  expect staff.get("/")
    .contains("<a href=\"/refusals\">Devices with refused entries: {latest.size}<")
  expect listed(staff, "/refusals").map<Text>(row => row.split('|').list()[..2].join("|"))
    == latest.map<Text>(boot => "{hour_of(boot.at)}|{boot.device.name}")

  list = staff.get("/refusals")
  check_shown(list, latest.flat_map(boot => @kept(boot.device)))
  for device in Device.all {
    page = staff.get("/devices/{device.name}")
    check_shown(page, @kept(device))
    for boot in @kept(device) {
      hour = hour_of(boot.at).replace("T", " ")
      expect page.contains("Received {hour}:") and list.contains("{hour}:")
    }
  }
}

fn Model.check_pages(self, staff: TestClient) {
  expect listed(staff, "/") == @report_rows(sent => sent.is_flagged)
  expect listed(staff, "/reports") == @report_rows(_ => true)
  expect listed(staff, "/devices") == Device.all.map<Text>(device => {
    "{device.name}|{@counts(@components_of(device).map<(Device, Text)>(component => (device, component)))}|2027-03-01T09"
  })

  for device in Device.all {
    expect listed(staff, "/devices/{device.name}")
      == @components_of(device).filter_map(component => @standing_row(component, device, component))
    expect listed(staff, "/devices/{device.name}/reports")
      == @report_rows(sent => sent.device == device)
  }

  known = Set.of(@baselines.keys() + @components_of(:d1) + @components_of(:d2)).keys().sorted()
  expect listed(staff, "/components") == known.map<Text>(component => {
    "{component}|{shown(@baseline(component))}|{@counts(Device.all.map<(Device, Text)>(device => (device, component)))}"
  })

  // There may be many spares, which come first, and their pages are all alike.
  for component in known.last_items(3) {
    expect listed(staff, "/components/{component}")
      == Device.all.filter_map(device => @standing_row(device.name, device, component))
    expect listed(staff, "/components/{component}/reports")
      == @report_rows(sent => sent.component == component)
  }
}

// ## The incident desk's file

fn Model.check_file(self, staff: TestClient) {
  rows = exported(staff).map<Text>(row => "{row[0]}|{row[1].cut(':').0}|{row[2..].join("|")}")
  expect rows == @history.filter(sent => sent.is_flagged).map<Text>(sent => {
    builds = "{sent.build.in_csv}|{sent.floor?.in_csv else ""}|{sent.baseline?.in_csv else ""}"
    answer = match meets(sent.build, sent.baseline) {
      some(true) => "yes"
      some(false) => "no"
      none => ""
    }

    component = if sent.component is "loader" | "radio" {
      sent.component
    } else {
      "'{sent.component}"
    }

    numbers = @incidents
      .filter(incident => incident.reports.has(sent))
      .map(incident => "{incident.number}")
      .join(",")
    "{sent.id}|{sent.hour()}|'{sent.device.name}|{component}|{builds}|{answer}|{numbers}"
  })
}

// ## Incidents

// Whether its device's latest report of its component, among the first `end`, wasn't flagged.
fn Model.is_recovered(self, incident: Incident, end: Int) -> Bool {
  @history[..end].last_where(
    sent => sent.device == incident.device and sent.component == incident.component
  ) is some(latest) and not latest.is_flagged
}

fn Model.place(self, sent: Sent) -> Int { @history.find(sent) else panic("it was sent") }

fn Model.is_alarm(self, incident: Incident, at: Int) -> Bool {
  sent = incident.reports[at]
  at == 0
    or incident.reports[..at].all(earlier => sent.build.rank < earlier.build.rank)
    or @is_recovered(incident, @place(sent))
}

// Where its latest alarm is in the history.
fn Model.latest_alarm(self, incident: Incident) -> Int {
  for at, sent in reverse incident.reports {
    if @is_alarm(incident, at) { return @place(sent) }
  }

  panic("its first report is an alarm")
}

fn Model.status(self, incident: Incident) -> Text {
  if incident.is_closed() { return "closed" }
  if incident.actions.any(acted => acted.after > @latest_alarm(incident)) {
    "acknowledged"
  } else {
    "new"
  }
}

fn Model.answer(self, incident: Incident, attempt: Attempt, seen: Int) -> Int {
  if not (1 <= seen <= incident.reports.size and attempt.note.is_allowed) { return 400 }
  if attempt.closes and attempt.note.is_blank { return 400 }
  for later in seen..incident.reports.size {
    if @is_alarm(incident, later) { return 409 }
  }

  is_over = @is_recovered(incident, @history.size) or attempt.is_revoked
  if incident.is_closed() or (attempt.closes and not is_over) { 409 } else { 303 }
}

fn Model.attempt(edit self, staff: TestClient, edit clients: List<TestClient>, attempt: Attempt) {
  verb = if attempt.closes { "close" } else { "acknowledge" }
  incident = @incidents.get(attempt.number - 1) else {
    expect act(staff, verb, attempt.number, 1 - attempt.missed, attempt.note.written()) == 404
    return
  }

  if attempt.is_revoked {
    expect staff.post("/devices/{incident.device.name}/revoke", "", :form).status() == 303
  }

  (seen, at) = (incident.reports.size - attempt.missed, Moment.from_ms(checkpoint().at))
  status = act(staff, verb, incident.number, seen, attempt.note.written())
  expect status == @answer(incident, attempt, seen)
  if attempt.is_revoked { @rekey(staff, attempt.by, edit clients, incident.device) }

  if status == 303 {
    @incidents[attempt.number - 1].actions.push(Acted {
      by: attempt.by,
      closes: attempt.closes,
      note: attempt.note,
      after: @history.size,
      at,
    })
  }
}

fn Model.new_incidents(self, component: Str) -> List<Incident> {
  @incidents.filter(incident => incident.component == component and @status(incident) == "new")
}

fn Model.find_button(self, staff: TestClient, component: Str, status: Str) -> Button? {
  button = find_button(staff.get("/incidents?component={component}&status={status}"))
  count = @new_incidents(component).size
  if count > 0 and status is "open" | "new" | "all" {
    expect button?.label == "Acknowledge all {count} new"
  } else {
    expect button is none
  }

  button
}

fn Model.look(edit self, staff: TestClient, component: Component) {
  button = @find_button(staff, component.name, "new") else return
  @offers[component] = Offer { button, after: @history.size }
}

// Nobody has seen an alarm that came after the button was shown.
fn Model.press(edit self, staff: TestClient, by: Person, component: Component, note: Remark) {
  offer = @offers.get(component) else return
  at = Moment.from_ms(checkpoint().at)
  expect press(staff, offer.button, note.written()).status()
    == if note.is_allowed { 303 } else { 400 }
  if not note.is_allowed { return }

  for incident in @new_incidents(component.name) {
    if @latest_alarm(incident) >= offer.after { continue }
    @incidents[incident.number - 1].actions.push(Acted {
      by,
      closes: false,
      note,
      after: @history.size,
      at,
    })
  }
}

fn Model.incident_row(self, incident: Incident, is_for_csv: Bool) -> Text {
  (first, latest) = (incident.reports[0], incident.reports[incident.reports.size - 1])
  builds = incident.reports.map(sent => sent.build)
  lowest = builds.first_where(build => builds.all(other => build.rank <= other.rank))
  versions = [lowest, latest.floor].map<Text>(build => {
    if is_for_csv { build?.in_csv else "" } else { shown(build) }
  })

  names = [incident.device.name, incident.component[..]].map<Text>(name => {
    if is_for_csv and name.bytes.any(c => c.is_digit()) { "'{name}" } else { name }
  })

  end = incident.actions.first_where(acted => acted.closes)?.after else @history.size
  recovered = if @is_recovered(incident, end) { "yes" } else { "no" }
  handler = if incident.actions.last() is some(acted) { acted.by.name } else { "" }
  "{incident.number}|{@status(incident)}|{(names + versions).join("|")}|{incident.reports.size}|{first.hour()}|{latest.hour()}|{recovered}|{handler}"
}

fn Model.check_list(self, staff: TestClient, component: Str, status: Str) {
  query = "?component={component}&status={status}"
  incidents = @incidents.filter(incident => {
    (component == "" or incident.component == component)
      and (status == "all"
        or status == @status(incident)
        or (status == "open" and not incident.is_closed()))
  })

  newest_first = incidents.sorted_by(incident => -@latest_alarm(incident))
  expect listed(staff, "/incidents{query}") == ["new", "acknowledged", "closed"].flat_map(group => {
    newest_first
      .filter(incident => @status(incident) == group)
      .map(incident => @incident_row(incident, false))
  })

  _ = @find_button(staff, component, status)
  file = exported(staff, "/incidents.csv{query}")
  expect file.map(row => row.map(cell => cell.cut(':').0).join("|"))
    == incidents.map(incident => @incident_row(incident, true))
}

// The last kept refusal that may have hidden a report of this incident's component, if none has
// been saved since.
fn Model.warning(self, incident: Incident) -> EntriesRefusal? {
  if incident.is_closed() { return none }
  @kept(incident.device).last_where(boot => {
    (boot.whole is not none
        or boot.entries.any(entry => entry.name.written() == incident.component))
      and not @history[boot.after..].any(
        sent => sent.device == incident.device and sent.component == incident.component
      )
  })
}

fn Model.check_incidents(self, staff: TestClient) {
  @check_list(staff, "", "all")
  expect staff.get("/")
    .contains(">New incidents: {@incidents.count(incident => @status(incident) == "new")}<")
  if @incidents.is_empty() { return }

  for status in ["open", "new", "acknowledged", "closed"] { @check_list(staff, "radio", status) }
  for incident in @incidents {
    actions = incident.actions.map<Text>(acted => {
      done = if acted.closes { "closed" } else { "acknowledged" }
      "{hour_of(acted.at)}|{done}|{acted.by.name}|{acted.note.written()}"
    })

    // Each page of its reports repeats the facts and the actions.
    reports = @report_rows(sent => incident.reports.has(sent))
    var expected = List<Text>()
    for page in reports.chunks(50) {
      expected.append([@incident_row(incident, false)] + actions)
      expected.extend(page)
    }

    expect listed(staff, "/incidents/{incident.number}") == expected
    expect scenes.refusal_warning(staff, incident.number).map(at => hour_shown(at))
      == @warning(incident).map(boot => hour_of(boot.at))
    expect staff.get("/devices/{incident.device.name}").contains("'/incidents/{incident.number}'")
      == not incident.is_closed()
  }
}

// ## The tests

fn play(steps: [Step]) {
  with_server(() => {
    admin = log_in("admin")
    ann = new_staff(admin, "ann")
    var clients = Device.all.map(device => new_device(admin, device.name))
    var model = Model {}
    for step in steps {
      match step {
        :reports(device, component, build, tag) => model.send(clients, Boot {
          device,
          entries: Map.of_pairs([(Name.component(component), Value.build(build))]),
          tag,
        })
        :boots(boot) => model.send(clients, boot)
        :garbles(device, garble) => model.garble(clients, device, garble)
        :floods(device, build) => model.flood(clients, device, build)
        :fills(device) => {
          spares = List.filled_by(63, i => (Name.spare(i + 1), Value.build(:two_9)))
          model.send(clients, Boot { device, entries: Map.of_pairs(spares) })
        }
        :resends(back) => if model.boots.reversed().get(back) is some(boot) {
          model.send(clients, boot)
        }
        :rekeys(device) => model.rekey(ann, :ann, edit clients, device)
        :baseline(component, build) => {
          set_baseline(admin, component.name, build?.written else "")
          model.baselines[component.name] = build
        }
        :acts(attempt) =>
          model.attempt(if attempt.by is :ann { ann } else { admin }, edit clients, attempt)
        :looks(component) => model.look(ann, component)
        :presses(by, component, note) =>
          model.press(if by is :ann { ann } else { admin }, by, component, note)
        :outage => {
          power_loss()
          start([])
        }
        :hour_on => move_clock(1h)
        :hour_back => move_clock(-1h)
      }
    }

    model.check_pages(admin)
    model.check_refusals(admin)
    model.check_file(admin)
    model.check_incidents(admin)
  })
}

test "the server agrees with a plain list of everything that was reported" (steps: List<Step>) {
  set_time_limit(120s)

  // A flood is 600 requests, so a run has just its first.
  end = (steps.find_where(step => step is :floods(_, _)) else steps.size - 1) + 1
  play(steps[..end] + steps[end..].filter(step => step is not :floods(_, _)))
}

// A quick run draws only a few lists, so this one and the next have every kind of step and of
// verdict.
test "the server agrees with that list through rollbacks, an outage and a changing clock" {
  play([
    :reports(:d1, :radio, :two_10, none),
    :reports(:d2, :radio, :two, none),
    :hour_on,
    :baseline(:radio, :two_9),
    :reports(:d1, :radio, :two_9, none),
    :reports(:d2, :radio, :two_0_0, none),
    :reports(:d2, :loader, :ten, none),
    :hour_back,
    :hour_back,
    :outage,
    :reports(:d1, :radio, :two_0_1, none),
    :reports(:d2, :loader, :two, none),
    :baseline(:radio, :two),
    :hour_on,
    :reports(:d2, :loader, :ten, none),
  ])
}

// Each run upgrades a radio, and then reports it again with any version and key.
test "the server agrees with that list however a device reuses its idempotency keys" {
  set_time_limit(120s)
  tags: List<Tag?> = [none, :a, :b]
  play([
    :reports(:d1, :radio, :two_9, :a),
    :reports(:d1, :radio, :two_10, each(tags)),
    :baseline(:radio, :two),
    :reports(:d1, :loader, :two, :a),
    :reports(:d1, :radio, each(:two_9, :two_10, :ten), each(tags)),
    :resends(0),
  ])
}

// Each run sends a rollback under any two keys, between two tries under just one.
test "the server agrees with that list however many idempotency keys a boot has" {
  set_time_limit(120s)
  entries = Map.of_pairs<Name, Value>([(:component(:radio), :build(:two_9))])
  play([
    :reports(:d1, :radio, :two_10, none),
    :reports(:d1, :radio, :two_9, :a),
    :boots(Boot { device: :d1, entries, tag: each(Tag.all), second_tag: each(Tag.all) }),
    :resends(0),
    :reports(:d1, :radio, :two_9, :a),
  ])
}

// Each run repeats a rollback of two components after a new key, one component at a time.
test "the server agrees with that list when a key is replaced, whatever the clock does" {
  set_time_limit(120s)
  clock: List<Step> = [:hour_on, :hour_back, :outage]
  new_key: List<Step> = [
    :rekeys(:d1),
    :rekeys(:d2),
    :acts(Attempt { number: 1, closes: true, is_revoked: true }),
  ]

  play([
    :reports(:d1, :radio, :ten, none),
    :reports(:d1, :loader, :ten, none),
    :reports(:d1, :radio, :two, :a),
    :reports(:d1, :loader, :two, :a),
    each(clock),
    each(new_key),
    each(clock),
    :resends(0),
    :resends(2),
    :resends(0),
  ])
}

// Each run has a floor to fall below, on a device that's nearly empty or nearly full.
test "the server agrees with that list whatever else a boot with a rollback holds" (
  others: Map<Name, Value>,
  tag: Tag?,
  second_tag: Tag?,
  serial: Junk?,
  is_filled: Bool,
) {
  set_time_limit(120s)
  var entries = copy others
  entries[:component(:radio)] = :build(:two_9)
  play([
    if is_filled { :fills(:d1) } else { :hour_on },
    :reports(:d1, :radio, :two_10, tag),
    :boots(Boot { device: :d1, entries, tag, second_tag, serial }),
    :resends(0),
  ])
}

test "the server agrees with that list for each kind of bad name and value" {
  set_time_limit(120s)
  index = each(0..Junk.all.size)
  junk = Junk.all[index]
  entries = Map.of_pairs<Name, Value>([
    (:component(:loader), :junk(junk)),
    (:component(:radio), :build(:two_9)),
    (
      :bad(BadName.all[index % BadName.all.size]),
      if index % 3 == 0 { :junk(junk) } else { :build(:ten) },
    ),
  ])

  play([:reports(:d1, :radio, :two_10, none), :boots(Boot { device: :d1, entries, serial: junk })])
}

test "the server agrees with that list through refusals, retries, an outage and a changing clock" {
  set_time_limit(120s)
  mixed =
    Map.of_pairs<Name, Value>([(:component(:radio), :build(:two)), (:bad(:capital), :junk(:null))])
  both_new = Map.of_pairs<Name, Value>([
    (:component(:radio), :build(:ten)),
    (:component(:loader), :build(:ten)),
  ])
  steps: List<Step> = [
    :boots(Boot { device: :d1, entries: mixed, tag: :a }),
    :fills(:d2),
    :boots(Boot { device: :d2, entries: both_new }),
    :hour_on,
    :resends(2),
    :reports(:d1, :radio, :ten, none),
    :hour_back,
    :hour_back,
    :outage,
    :reports(:d2, :loader, :two, none),
    :boots(Boot { device: :d2, entries: mixed }),
  ]

  // The pages show only the latest refusals, so they're compared at several points.
  play(steps[..each(3, 6, steps.size)])
}

test "the server agrees with that list for each kind of body that can't be read" {
  play([:reports(:d1, :radio, :ten, none), :garbles(:d1, each(Garble.all)), :outage])
}

// Each run has something come between two of a device's unreadable boots. The second is kept if
// that device ends up above the other.
test "the server agrees with that list on which boots that are refused whole are kept" {
  set_time_limit(120s)
  bad_entry = Map.of_pairs<Name, Value>([(:component(:radio), :junk(:suffix))])
  between: List<Step> = [
    :resends(0),
    :reports(:d1, :loader, :two, none),
    :reports(:d2, :radio, :two, none),
    :boots(Boot { device: :d1, entries: bad_entry }),
    :floods(:d1, :two_9),
    :outage,
    :hour_on,
    :hour_back,
  ]

  play([
    :reports(:d1, :radio, :two_10, none),
    :reports(:d1, :radio, :two_9, :a),
    :garbles(:d1, :cut_short),
    each(between),
    :floods(:d2, :two),
    :garbles(:d1, :not_utf8),
  ])
}

// Each run has any two of these follow a recovery, while the clock goes backward.
test "the server agrees with that list on which refusals an incident's page warns of" {
  set_time_limit(240s)
  refusals = Component.all.map<Step>(component => {
    :boots(Boot {
      device: :d1,
      entries: Map.of_pairs<Name, Value>([(:component(component), :junk(:suffix))]),
    })
  })

  others: List<Step> = [
    :garbles(:d1, :cut_short),
    :garbles(:d2, :cut_short),
    :reports(:d1, :radio, :ten, :a),
    :reports(:d1, :radio, :two, none),
    :reports(:d1, :loader, :ten, none),
  ]

  play([
    :reports(:d1, :radio, :ten, none),
    :reports(:d1, :radio, :two, none),
    :reports(:d1, :radio, :ten, :a),
    :hour_back,
    each(refusals + others),
    :hour_back,
    each(refusals + others),
  ])
}

// Each run starts with two incidents, and has a report between any two actions.
test "the server agrees with that list as reports and actions take turns" (
  turns: List<(Component, Build, Attempt)>,
) {
  set_time_limit(120s)
  var steps = List<Step>()
  for build in [Build.two_10, Build.two_9] {
    for component in Component.all { steps.push(:reports(:d1, component, build, none)) }
  }

  for (component, build, attempt) in turns {
    steps.append([:reports(:d1, component, build, none), :acts(attempt)])
  }

  play(steps)
}

// Each run acknowledges an incident, and sends two more reports before someone acts on it again.
test "the server agrees with that list on what's an alarm, and on who has missed one" {
  set_time_limit(240s)
  builds = [Build.two, Build.two_0_1, Build.two_9, Build.ten]
  play([
    :reports(:d1, :radio, :two_10, none),
    :reports(:d1, :radio, :two_0_1, none),
    :acts(Attempt { number: 1 }),
    :reports(:d1, :radio, each(builds), none),
    :hour_on,
    :reports(:d1, :radio, each(builds), none),
    :acts(Attempt { by: :admin, number: 1, missed: 1 }),
    :acts(Attempt { number: 1, closes: true }),
    :outage,
    :reports(:d1, :radio, :two_0_0, none),
  ])
}

// Each run starts with four incidents, and shows a button before the report or action that each
// press follows.
test "the server agrees with that list whatever comes between a button and its press" (
  turns: List<(Component, Device, Build, Attempt?, Person, Remark)>,
) {
  set_time_limit(120s)
  var steps = List<Step>()
  for build in [Build.two_10, Build.two_9] {
    for component in Component.all {
      for device in Device.all { steps.push(:reports(device, component, build, none)) }
    }
  }

  for (component, device, build, attempt, by, note) in turns {
    steps.append([:looks(component), :reports(device, component, build, none)])
    if attempt is some(made) { steps.push(:acts(made)) }
    steps.append([:hour_on, :presses(by, component, note)])
  }

  play(steps + [:outage])
}
