// Compares the server's pages and files with the model.
import server/scenarios { Reply, TestClient }
import ./model_history { hour_of, Incident, meets, Model, Refusal, RefusedEntry, Sent }
import ./model_samples { Build, Device }
import ./scenes { Button, counts_new, exported, find_button, refused_entries }

pub fn check_everything(model: Model, staff: TestClient) {
  model.check_pages(staff)
  model.check_refusals(staff)
  model.check_file(staff)
  model.check_incidents(staff)
}

// ## Pages

// A page's time, such as "2027-03-01 09:30:00", as `hour_of` would give it. Only hours are
// compared, since the model knows just when a request was sent, and not when it arrived.
fn hour_shown(time_text: Str) -> Text { time_text.cut(':').0.replace(" ", "T") }

// The rows from all of a list's pages, with each time cut to its hour.
fn listed(staff: TestClient, path: Str) -> List<Text> {
  scenes.all_rows(staff, path).map(row => {
    row.split('|').map<Text>(cell => if cell.ends_with(" UTC") { hour_shown(cell) } else { cell })
      .join("|")
  })
}

fn shown(build: Build?) -> Str { build?.written else "none" }

// The columns from a version to its baseline check.
fn checks(sent: Sent, floor: Build?, baseline: Build?) -> Text {
  floor_check = if sent.is_flagged { "Rollback" } else { "OK" }
  baseline_check = match meets(sent.build, baseline) {
    some(true) => "Meets"
    some(false) => "Below"
    none => "n/a"
  }

  "{sent.build.written}|{shown(floor)}|{floor_check}|{shown(baseline)}|{baseline_check}"
}

fn Model.report_rows(self, is_listed: fn(Sent) -> Bool) -> List<Text> {
  @history.filter(is_listed).reversed().map(sent => {
    "{sent.hour()}|{sent.device.name}|{sent.component}|{checks(sent, sent.floor, sent.baseline)}"
  })
}

fn Model.standing_row(self, title: Str, device: Device, component: Str) -> Text? {
  history = @from(device, component)
  latest = try history.last()
  "{title}|{checks(latest, @floor(device, component), @baseline(component))}|{latest.hour()}"
}

// How many of these have been reported, and how many are rolled back now.
fn Model.counts(self, pairs: [(Device, Text)]) -> Text {
  latest = pairs.filter_map<Sent>(((device, component)) => @from(device, component).pop())
  "{latest.size}|{latest.count(sent => sent.is_flagged)}"
}

fn RefusedEntry.shown(self) -> Text {
  name = if @name is :bad(:too_long) { "é".repeat(64) } else { @name.written() }
  value = match @value {
    :build(build) => build.written
    :junk(junk) => junk.shown()
  }

  "{name} = {value} {@reason}"
}

fn check_shown(page: Reply, kept: [Refusal]) {
  expect refused_entries(page) == kept.flat_map(boot => boot.entries.map(entry => entry.shown()))
  expect scenes.whole_refusals(page) == kept.filter_map<Text>(boot => boot.whole)
}

fn Model.check_refusals(self, staff: TestClient) {
  var latest = List<Refusal>()
  for boot in reverse @refusals {
    if not latest.any(later => later.device == boot.device) { latest.push(boot) }
  }

  expect staff.get("/")
    .contains("<a href=\"/refusals\">Devices with refused entries: {latest.size}<")
  expect listed(staff, "/refusals").map<Text>(row => row.split('|').list()[..2].join("|"))
    == latest.map<Text>(boot => "{hour_of(boot.at)}|{boot.device.name}")

  list = staff.get("/refusals")
  check_shown(list, latest.flat_map(boot => @kept(boot.device)))
  for device in Device.all {
    page = staff.get("/devices/{device.name}")
    check_shown(page, @kept(device))
    for boot in @kept(device) {
      hour = hour_of(boot.at).replace("T", " ")
      expect page.contains("Received {hour}:") and list.contains("{hour}:")
    }
  }
}

fn Model.check_pages(self, staff: TestClient) {
  expect listed(staff, "/") == @report_rows(sent => sent.is_flagged)
  expect listed(staff, "/reports") == @report_rows(_ => true)
  expect listed(staff, "/devices") == Device.all.map<Text>(device => {
    "{device.name}|{@counts(@components_of(device).map<(Device, Text)>(component => (device, component)))}|2027-03-01T09"
  })

  for device in Device.all {
    expect listed(staff, "/devices/{device.name}")
      == @components_of(device).filter_map(component => @standing_row(component, device, component))
    expect listed(staff, "/devices/{device.name}/reports")
      == @report_rows(sent => sent.device == device)
  }

  known = Set.of(@baselines.keys() + @components_of(:d1) + @components_of(:d2)).keys().sorted()
  expect listed(staff, "/components") == known.map<Text>(component => {
    "{component}|{shown(@baseline(component))}|{@counts(Device.all.map<(Device, Text)>(device => (device, component)))}"
  })

  // There may be many spares, which come first, and their pages are all alike.
  for component in known.last_items(3) {
    expect listed(staff, "/components/{component}")
      == Device.all.filter_map(device => @standing_row(device.name, device, component))
    expect listed(staff, "/components/{component}/reports")
      == @report_rows(sent => sent.component == component)
  }
}

// ## The incident desk's file

fn Model.check_file(self, staff: TestClient) {
  rows = exported(staff).map<Text>(row => "{row[0]}|{row[1].cut(':').0}|{row[2..].join("|")}")
  expect rows == @history.filter(sent => sent.is_flagged).map<Text>(sent => {
    builds = "{sent.build.in_csv}|{sent.floor?.in_csv else ""}|{sent.baseline?.in_csv else ""}"
    answer = match meets(sent.build, sent.baseline) {
      some(true) => "yes"
      some(false) => "no"
      none => ""
    }

    component = if sent.component is "loader" | "radio" {
      sent.component
    } else {
      "'{sent.component}"
    }

    numbers = @incidents
      .filter(incident => incident.reports.has(sent))
      .map(incident => "{incident.number}")
      .join(",")
    "{sent.id}|{sent.hour()}|'{sent.device.name}|{component}|{builds}|{answer}|{numbers}"
  })
}

// ## Incidents

// Checks that a list has "Acknowledge all" just when it should, and returns that button.
pub fn checked_button(model: Model, staff: TestClient, component: Str, status: Str) -> Button? {
  button = find_button(staff.get("/incidents?component={component}&status={status}"))
  count = model.new_incidents(component).size
  if count > 0 and status is "open" | "new" | "all" {
    expect button?.label == "Acknowledge all {count} new"
  } else {
    expect button is none
  }

  button
}

fn Model.incident_row(self, incident: Incident, is_for_csv: Bool) -> Text {
  (first, latest) = (incident.reports[0], incident.reports[incident.reports.size - 1])
  builds = incident.reports.map(sent => sent.build)
  lowest = builds.first_where(build => builds.all(other => build.rank <= other.rank))
  versions = [lowest, latest.floor].map<Text>(build => {
    if is_for_csv { build?.in_csv else "" } else { shown(build) }
  })

  names = [incident.device.name, incident.component[..]].map<Text>(name => {
    if is_for_csv and name.bytes.any(c => c.is_digit()) { "'{name}" } else { name }
  })

  end = incident.actions.first_where(acted => acted.closes)?.after else @history.size
  recovered = if @is_recovered(incident, end) { "yes" } else { "no" }
  handler = if incident.actions.last() is some(acted) { acted.by.name } else { "" }
  "{incident.number}|{@status(incident)}|{(names + versions).join("|")}|{incident.reports.size}|{first.hour()}|{latest.hour()}|{recovered}|{handler}"
}

fn Model.check_list(self, staff: TestClient, component: Str, status: Str) {
  query = "?component={component}&status={status}"
  incidents = @incidents.filter(incident => {
    (component == "" or incident.component == component)
      and (status == "all"
        or status == @status(incident)
        or (status == "open" and not incident.is_closed()))
  })

  newest_first = incidents.sorted_by(incident => -@latest_alarm(incident))
  expect listed(staff, "/incidents{query}") == ["new", "acknowledged", "closed"].flat_map(group => {
    newest_first
      .filter(incident => @status(incident) == group)
      .map(incident => @incident_row(incident, false))
  })

  _ = checked_button(self, staff, component, status)
  file = exported(staff, "/incidents.csv{query}")
  expect file.map(row => row.map(cell => cell.cut(':').0).join("|"))
    == incidents.map(incident => @incident_row(incident, true))
}

fn Model.check_incidents(self, staff: TestClient) {
  @check_list(staff, "", "all")
  expect counts_new(staff, @incidents.count(incident => @status(incident) == "new"))
  if @incidents.is_empty() { return }

  for status in ["open", "new", "acknowledged", "closed"] { @check_list(staff, "radio", status) }
  for incident in @incidents {
    actions = incident.actions.map<Text>(acted => {
      done = if acted.closes { "closed" } else { "acknowledged" }
      "{hour_of(acted.at)}|{done}|{acted.by.name}|{acted.note.written()}"
    })

    // Each page of its reports repeats the facts and the actions.
    reports = @report_rows(sent => incident.reports.has(sent))
    var expected = List<Text>()
    for page in reports.chunks(50) {
      expected.append([@incident_row(incident, false)] + actions)
      expected.extend(page)
    }

    expect listed(staff, "/incidents/{incident.number}") == expected
    expect scenes.refusal_warning(staff, incident.number).map(at => hour_shown(at))
      == @warning(incident).map(boot => hour_of(boot.at))
    expect staff.get("/devices/{incident.device.name}").contains("'/incidents/{incident.number}'")
      == not incident.is_closed()
  }
}
