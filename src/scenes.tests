// Helpers for the tests that run the real server on a simulated network, disk and clock.
import csv
import json
import server/scenarios { Reply, TestClient, anonymous, as_user, start }
import ./main

pub fn with_server(scene: fn()) {
  scenarios.run(main.main, settings: ["ADMIN_NAME=admin", "ADMIN_PASSWORD=admin-password"], scene)
}

pub fn log_in(name: Str) -> TestClient {
  as_user(name)
    .with_login(anonymous().post("/login", "name={name}&password={name}-password", :form))
}

pub fn as_script(client: TestClient) -> TestClient {
  client.with_header("accept", "application/json")
}

// Returns a client that holds the new device's key.
pub fn new_device(staff: TestClient, id: Str) -> TestClient {
  with_key(id, as_script(staff).post("/devices", "id={id}", :form))
}

// The same, for a device whose floors are radio 2.10 and main-image 8.
pub fn booted_device(staff: TestClient, id: Str) -> TestClient {
  device = new_device(staff, id)
  expect boot(device, [("radio", "2.10"), ("main-image", "8")]).status() == 201
  device
}

// The same, for one that has booted these components at 5 and then at 4, which opens an incident
// for each. After that it has booted them at each of the `later` versions.
pub fn rolled_back_device(
  staff: TestClient,
  id: Str,
  components: [Str] = ["radio"],
  later: [Str] = [],
) -> TestClient {
  device = new_device(staff, id)
  var versions: List<Str> = ["5", "4"]
  versions.extend(later)
  for version in versions {
    expect boot(device, components.map(name => (name, version))).status() == 201
  }

  device
}

// Returns a client that holds the device's new key.
pub fn replace_key(staff: TestClient, id: Str, password: Str? = none) -> TestClient {
  form = if password is some(own) { "password={own}" } else { "" }
  with_key(id, as_script(staff).post("/devices/{id}/key", form, :form))
}

fn with_key(name: Str, issued: Reply) -> TestClient {
  as_user(name).with_header("authorization", "Bearer {issued.text_at("key")}")
}

// Sends a boot with an Idempotency-Key header for each of `keys`.
pub fn post_under_keys(device: TestClient, keys: [Str], body: Str) -> Reply {
  length: List<Text> = ["Content-Length: {body.size}"]
  post_by_hand(device, length + keys.map<Text>(key => "Idempotency-Key: {key}"), body)
}

// Writes a boot out by hand, since a TestClient sends only valid HTTP, and one header of each name.
pub fn post_by_hand(device: TestClient, more_headers: [Text], body: Str) -> Reply {
  headers = device.headers.map<Text>(((name, value)) => "{name}: {value}") + more_headers
  start = "POST /api/reports HTTP/1.1\r\nHost: 127.0.0.1\r\n"
  raw = scenarios.write_bytes("by hand", "{start}{headers.join("\r\n")}\r\n\r\n{body}", 5s)
  scenarios.close("by hand")
  (head, rest) = raw.body.cut_text("\r\n\r\n")
  status = head.words().get(1)?.to_int() else panic("a reply begins with its status")
  Reply { end: :status(status), header_text: head, body: rest else "" }
}

// The address of the page after this one, from its query on.
pub fn next_page(page: Reply) -> Text? {
  (try page.body.cut_text("<a rel='next' href='").1).cut('\'').0.replace("&amp;", "&")
}

pub fn boot(device: TestClient, versions: [(Str, Str)]) -> Reply {
  var members = json.object()
  for (component, version) in versions { members = members.put(component, version) }
  device.post("/api/reports", json.object().object("versions", members).finish())
}

pub fn report(device: TestClient, component: Str, version: Str) -> Reply {
  boot(device, [(component, version)])
}

pub fn is_flagged(reply: Reply) -> Bool { reply.json_at("reports.0.rollback") == "true" }

pub fn set_baseline(staff: TestClient, component: Str, baseline: Str) {
  expect staff.post("/baselines", "component={component}&baseline={baseline}", :form).status()
    == 303
}

// The text of each table row that has data, with a | between its cells.
pub fn rows_of(page: Reply) -> List<Text> {
  rows = page.body.split_text("<tr>").filter(row => row.starts_with("<td"))
  rows.map(row => without_tags(row.cut_text("</td></tr>").0.replace("</td>", "|")))
}

pub fn has_row(page: Reply, start: Str) -> Bool { rows_of(page).any(row => row.starts_with(start)) }

// The rows of a list, from all of its pages.
pub fn all_rows(staff: TestClient, address: Str) -> List<Text> {
  var rows = List<Text>(), next: Text = address
  loop {
    page = staff.get(next)
    expect page.status() == 200
    rows.append(rows_of(page))
    query = next_page(page) else return rows
    next = "{address.cut('?').0}{query}"
  }
}

// The rows of a list of reports, without their times.
pub fn listed_reports(staff: TestClient, path: Str) -> List<Text> { untimed_rows(staff, path) }

// The rows of the list of refusals, without the time that each begins with.
pub fn listed_refusals(staff: TestClient) -> List<Text> { untimed_rows(staff, "/refusals") }

fn untimed_rows(staff: TestClient, path: Str) -> List<Text> {
  all_rows(staff, path).map<Text>(row => row.cut('|').1 else "")
}

// The rows of one of the incident desk's files, after its headings.
pub fn exported(staff: TestClient, address: Str = "/rollbacks.csv") -> List<List<Text>> {
  file = staff.get(address)
  expect file.status() == 200
  csv.rows(file.body, ',')[1..]
}

// `verb` is "acknowledge" or "close". Returns the status.
pub fn act(staff: TestClient, verb: Str, number: Int, seen: Int, note: Str = "") -> Int {
  form = "seen={seen}&note={note.percent_encode()}"
  reply = staff.post("/incidents/{number}/{verb}", form, :form)
  if reply.status() == 303 { expect reply.header("location") == "/incidents/{number}" }
  reply.status()
}

// The "Acknowledge all" button, and the hidden fields of its form as a browser would send them.
pub data Button { label: Text, action: Text, fields: Text }

pub fn find_button(page: Reply) -> Button? {
  expect page.status() == 200
  form =
    (try page.body.cut_text(`<form id="acknowledge-all" method="post"`).1).cut_text("</form>").0
  expect form.contains(`<input name="note"`)
  fields = form.split_text(`<input type="hidden"`).list()[1..].map(input => {
    "{attribute(input, "name")}={attribute(input, "value").percent_encode()}"
  })

  Button {
    label: (form.cut_text("<button>").1 else "").cut('<').0,
    action: attribute(form, "action"),
    fields: fields.join("&"),
  }
}

fn attribute(html: Str, name: Str) -> Text { (html.cut_text(" {name}=\"").1 else "").cut('"').0 }

pub fn button_on(staff: TestClient, query: Str) -> Button {
  find_button(staff.get("/incidents{query}")) else panic("that list has no button")
}

pub fn press(staff: TestClient, button: Button, note: Str = "") -> Reply {
  staff.post(button.action, "{button.fields}&note={note.percent_encode()}", :form)
}

// Whether the dashboard gives this as its count of new incidents.
pub fn counts_new(staff: TestClient, count: Int) -> Bool {
  staff.get("/").body.contains("<a href=\"/incidents\">New incidents: {count}<")
}

// The rows of a list of incidents, without their times.
pub fn listed_incidents(staff: TestClient, query: Str = "") -> List<Text> {
  all_rows(staff, "/incidents{query}").map(row => {
    cells = row.split('|').list()
    "{cells[..7].join("|")}|{cells[9..].join("|")}"
  })
}

// The actions on an incident's page, without their times.
pub fn listed_actions(staff: TestClient, number: Int) -> List<Text> {
  page = staff.get("/incidents/{number}")
  section = (page.body.cut_text("<h2>Actions</h2>").1 else "").cut_text("<h2>").0
  rows_of(Reply { ..page, body: section }).map<Text>(row => row.cut('|').1 else "")
}

pub fn new_staff(admin: TestClient, name: Str) -> TestClient {
  expect admin.post("/staff", "name={name}&password={name}-password", :form).status() == 303
  log_in(name)
}

// Restarts the server with this as ADMIN_NAME.
pub fn start_with_admin(name: Str) {
  start(["ADMIN_NAME={name}", "ADMIN_PASSWORD={name}-password"])
}

// The address of the button that removes a member of staff, or "" if they have none.
pub fn removal_address(admin: TestClient, name: Str) -> Text {
  row = (admin.get("/staff").body.cut_text("<td>{name}</td>").1 else "").cut_text("</tr>").0
  (row.cut_text("action='").1 else "").cut('\'').0
}

// The text of each refused entry on a page, as a browser would show it.
pub fn refused_entries(page: Reply) -> List<Text> {
  page.body.split_text("<li>").list()[1..].map(item => {
    escaped = without_tags(item.cut_text("</li>").0)
    escaped.replace("&lt;", "<").replace("&gt;", ">").replace("&quot;", "\"")
  })
}

// The time that an incident's page gives for a later boot that was refused, if it warns of one.
pub fn refusal_warning(staff: TestClient, number: Int) -> Text? {
  page = staff.get("/incidents/{number}")
  expect page.status() == 200
  (above, rest) = page.body.cut_text("A later boot was refused")
  warning = (try rest).cut_text("</p>").0
  expect not above.contains("action=\"/incidents/") and warning.contains("href='/devices/")
  (warning.cut_text(" at ").1 else "").cut_text(" UTC").0
}

pub fn warns_of_saving(page: Reply) -> Bool {
  expect page.status() == 200
  page.body.contains("Reports aren't being saved")
}

// The reason for each boot on a page that was refused whole.
pub fn whole_refusals(page: Reply) -> List<Text> {
  words = page.body.split_text("<span class='warning'>").map<Text>(piece => piece.cut('<').0)
  words.filter(word => word is "unreadable" | "too_many_boots")
}

// Repeats a boot until the device is over its limit.
pub fn flood(device: TestClient, component: Str, version: Str) {
  for _ in 0..700 {
    if report(device, component, version).status() == 429 { return }
  }

  panic("a device may send only 600 boots at once")
}

fn without_tags(html: Str) -> Text {
  ">{html}".split('<').map(piece => piece.cut('>').1 else "").join("")
}
