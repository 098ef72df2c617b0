// Nothing here can run live.js. So these tests take its steps for it, with the addresses, the ids
// and the event's name that they find in the script, and fail if the server doesn't match those.
import server/scenarios { OpenStream, Reply, TestClient, set_disk_fault, wait }
import ./scenes {
  act, Button, find_button, listed_incidents, press, log_in, new_device, report, rows_of,
  warns_of_saving, with_server,
}

with scenarios

// The string in double quotes that follows `code`, which has to come just once.
fn quoted_after(text: Str, code: Str) -> Text {
  pieces = text.split_text("{code}\"").list()
  expect pieces.size == 2
  pieces[1].cut('"').0
}

fn script_of(staff: TestClient, page: Reply) -> Text {
  script = staff.get(quoted_after(page.body, `<script type="module" src=`))
  expect script.status() == 200 and script.header("content-type").starts_with("text/javascript")
  script.body
}

// A page that the script is running on.
type LivePage { address: Text, list_id: Text, event: Text, stream: OpenStream }

fn open_page(staff: TestClient, address: Str) -> LivePage {
  page = staff.get(address)
  script = script_of(staff, page)
  for step in [
    "listed = status.dataset.list;",
    "list = page.getElementById(listed)",
    "shown = document.getElementById(listed)",
    "new EventSource(status.dataset.stream)",
    "await fetch(location.href,",
  ] {
    expect script.contains(step)
  }

  status_id = quoted_after(script, "status = document.getElementById(")
  status = (page.body.cut_text("id=\"{status_id}\"").1 else "").cut('>').0
  stream = staff.stream(quoted_after(status, "data-stream="))
  expect stream.response.header("content-type").starts_with("text/event-stream")
  event = quoted_after(script, "source.addEventListener(")
  LivePage { address, list_id: quoted_after(status, "data-list="), event, stream }
}

// Waits for an event, and returns the part of the page that the script would then replace.
fn LivePage.next_list(self, staff: TestClient) -> Reply {
  expect @stream.next(2s).header("event") == @event
  page = staff.get(@address)
  pieces = page.body.split_text("<div id=\"{@list_id}\">").list()
  expect pieces.size == 2
  Reply { ..page, body: pieces[1].cut_text("</div>").0 }
}

// The same, as these columns of each row.
fn LivePage.next_rows(self, staff: TestClient, columns: [Int]) -> List<Text> {
  rows_of(@next_list(staff))
    .map(row => columns.map<Text>(at => row.split('|').list()[at]).join("|"))
}

test "the dashboard's script listens to the server's event, and finds each new rollback" {
  with_server(() => {
    admin = log_in("admin")
    device = new_device(admin, "d1")
    _ = report(device, "radio", "5")

    page = open_page(admin, "/")
    expect page.next_rows(admin, [3]).is_empty()
    var expected = List<Text>()
    for version in ["4", "3"] {
      _ = report(device, "radio", version)
      expected.insert(0, version)
      expect page.next_rows(admin, [3]) == expected
    }
  })
}

test "the list of incidents follows each change to one, and keeps its filters" {
  with_server(() => {
    admin = log_in("admin")
    device = new_device(admin, "d1")
    for version in ["5", "4"] { _ = report(device, "loader", version) }
    page = open_page(admin, "/incidents?component=radio&status=all")
    columns = [0, 1, 6, 9]
    expect page.next_rows(admin, columns).is_empty()

    // Neither this nor a refused action changes an incident.
    _ = report(device, "radio", "5")
    expect act(admin, "close", 1, 1, "too soon") == 409
    expect page.stream.read_for(2s).is_empty()

    for (version, row) in [("4", "2|new|1|no"), ("4", "2|new|2|no"), ("5", "2|new|2|yes")] {
      _ = report(device, "radio", version)
      expect page.next_rows(admin, columns) == [row]
    }

    _ = report(device, "radio", "6")
    expect page.stream.read_for(2s).is_empty()
    for (verb, row) in [("acknowledge", "2|acknowledged|2|yes"), ("close", "2|closed|2|yes")] {
      expect act(admin, verb, 2, 2, "fine") == 303
      expect page.next_rows(admin, columns) == [row]
    }
  })
}

// Waits for an event, and returns the button that the script would then show.
fn LivePage.next_button(self, staff: TestClient) -> Button? {
  expect @stream.next(2s).header("event") == @event
  page = staff.get(@address)
  script = script_of(staff, page)
  for step in [
    "fresh = page.getElementById(formId)",
    "form.elements.seen.value = fresh.elements.seen.value",
    `form.querySelector("button").textContent = fresh.querySelector("button").textContent`,
  ] {
    expect script.contains(step)
  }

  // The list is replaced whole, so a note inside it would be wiped.
  (above, rest) = page.body.cut_text("<div id=\"{@list_id}\">")
  expect not (rest else "").contains("<form")
  button = find_button(page)
  expect above.contains("<form id=\"{quoted_after(script, "const formId = ")}\"")
    == (button is not none)
  if button is some(shown) { expect shown.fields.contains("&seen=") }
  button
}

test "the button comes, counts and goes with its component's new incidents" {
  with_server(() => {
    admin = log_in("admin")
    devices = ["d1", "d2", "d3"].map(id => new_device(admin, id))
    for device in devices { _ = report(device, "radio", "5") }
    page = open_page(admin, "/incidents?component=radio")
    expect page.next_button(admin) is none
    for at, device in devices {
      _ = report(device, "radio", "4")
      expect page.next_button(admin)?.label == "Acknowledge all {at + 1} new"
    }

    expect act(admin, "acknowledge", 3, 1) == 303
    expect page.next_button(admin)?.label == "Acknowledge all 2 new"

    // This leaves the count as it is, but the button has to cover it from now on.
    _ = report(devices[0], "radio", "3")
    button = page.next_button(admin) else panic("two are new")
    expect button.label == "Acknowledge all 2 new" and press(admin, button).status() == 303
    expect page.next_button(admin) is none and listed_incidents(admin, "?status=new").is_empty()
  })
}

test "live pages say that reports aren't being saved, from a full disk until the next report" {
  with_server(() => {
    admin = log_in("admin")
    device = scenes.booted_device(admin, "SN-1")
    (boot_a, boot_b) =
      (device.with_header("idempotency-key", "A"), device.with_header("idempotency-key", "B"))
    expect report(boot_a, "radio", "2.10").status() == 201
    pages = ["/", "/incidents"].map(address => open_page(admin, address))
    for page in pages { expect not warns_of_saving(page.next_list(admin)) }

    set_disk_fault(:full)
    expect report(boot_b, "radio", "2.8").status() == 507
    for page in pages { expect warns_of_saving(page.next_list(admin)) }
    expect scenarios.anonymous().get("/healthz").status() == 200

    // More of the same is no news.
    expect report(boot_b, "radio", "2.8").status() == 507
    for page in pages { expect page.stream.read_for(2s).is_empty() }

    set_disk_fault(:ok)
    wait(5s)  // The store takes writes again once it has set its reserve aside.
    expect report(boot_a, "radio", "2.10").status() == 201
    for page in pages { expect warns_of_saving(admin.get(page.address)) }

    // A report that isn't flagged changes nothing else on these pages.
    is_rollback = each(true, false)
    expect report(boot_b, "radio", if is_rollback { "2.8" } else { "2.10" }).status() == 201
    for page in pages { expect not warns_of_saving(page.next_list(admin)) }
    expect listed_incidents(admin)
      == if is_rollback { ["1|new|SN-1|radio|2.8|2.10|1|no|"] } else { [] }
  })
}

test "a live page's headers let its script run, connect and get a fresh list" {
  with_server(() => {
    page = log_in("admin").get(each("/", "/incidents"))
    policy = page.header("content-security-policy")
    expect policy.contains("script-src 'self'")
    expect not policy.contains("connect-src") and not policy.contains("default-src")
    expect page.header("cache-control") == "no-store"
  })
}
