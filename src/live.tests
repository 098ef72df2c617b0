// Nothing here can run live.js. So these tests take its steps for it, with the addresses, the ids
// and the event's name that they find in the script, and fail if the server doesn't match those.
import server/scenarios { Reply, TestClient }
import ./scenes { log_in, new_device, report, rows_of, with_server }

with scenarios

// The string in double quotes that follows `code`, which has to come just once.
fn quoted_after(text: Str, code: Str) -> Text {
  pieces = text.split_text("{code}\"").list()
  expect pieces.size == 2
  pieces[1].cut('"').0
}

fn script_of(staff: TestClient, page: Reply) -> Text {
  script = staff.get(quoted_after(page.body, `<script type="module" src=`))
  expect script.status() == 200 and script.header("content-type").starts_with("text/javascript")
  script.body
}

// The versions in the rows of the <div> that has this id.
fn versions_in(page: Reply, id: Str) -> List<Text> {
  pieces = page.body.split_text("<div id=\"{id}\">").list()
  expect pieces.size == 2
  inside = Reply { ..page, body: pieces[1].cut_text("</div>").0 }
  rows_of(inside).map<Text>(row => row.split('|').list()[3])
}

test "the dashboard's script listens to the server's event, and finds each new rollback" {
  with_server(() => {
    admin = log_in("admin")
    device = new_device(admin, "d1")
    _ = report(device, "radio", "5")

    page = admin.get("/")
    script = script_of(admin, page)
    expect page.body.contains("id=\"{quoted_after(script, "status = document.getElementById(")}\"")
    list_id = quoted_after(script, "list = page.getElementById(")
    expect quoted_after(script, "shown = document.getElementById(") == list_id
    expect versions_in(page, list_id).is_empty()

    live = admin.stream(quoted_after(script, "new EventSource("))
    expect live.response.header("content-type").starts_with("text/event-stream")
    event = quoted_after(script, "source.addEventListener(")
    expect live.next(2s).header("event") == event

    var expected = List<Text>()
    for version in ["4", "3"] {
      _ = report(device, "radio", version)
      expected.insert(0, version)
      expect live.next(2s).header("event") == event
      expect versions_in(admin.get(quoted_after(script, "await fetch(")), list_id) == expected
    }
  })
}

test "the dashboard's headers let its script run, connect and get a fresh list" {
  with_server(() => {
    page = log_in("admin").get("/")
    policy = page.header("content-security-policy")
    expect policy.contains("script-src 'self'")
    expect not policy.contains("connect-src") and not policy.contains("default-src")
    expect page.header("cache-control") == "no-store"
  })
}
