import server/scenarios { OpenStream, Reply, kill, start }
import ./scenes { boot, log_in, new_device, report, rows_of, with_server }

with scenarios

fn stream_address(page: Reply) -> Text {
  (page.body.cut_text(`data-stream="`).1 else "").cut('"').0
}

// The version in each event that comes in the next two seconds.
fn versions_sent(live: OpenStream) -> List<Text> {
  live.read_for(2s)
    .flat_map(event => rows_of(event)).map<Text>(row => row.split('|').get(3) else "")
}

test "each open dashboard is sent new rollbacks, and no other reports" {
  with_server(() => {
    admin = log_in("admin")
    device = new_device(admin, "d1")
    address = stream_address(admin.get("/"))
    tabs = [admin.stream(address), admin.stream(address)]
    for version in ["5", "4", "6", "5"] { _ = report(device, "radio", version) }
    for tab in tabs { expect versions_sent(tab) == ["4", "5"] }

    // By now the streams have been quiet for long enough to sleep.
    for n in 10..30 { _ = report(device, "radio", "{n}") }
    for tab in tabs { expect versions_sent(tab) == [] }
    _ = report(device, "radio", "7")
    for tab in tabs { expect versions_sent(tab) == ["7"] }
  })
}

test "a rollback that comes while the page loads is sent, and those on the page aren't" {
  with_server(() => {
    admin = log_in("admin")
    device = new_device(admin, "d1")
    for version in ["5", "1"] { _ = report(device, "radio", version) }
    address = stream_address(admin.get("/"))
    _ = report(device, "radio", "2")
    expect versions_sent(admin.stream(address)) == ["2"]
  })
}

test "a stream resumes after a restart, however much it missed" {
  with_server(() => {
    admin = log_in("admin")
    device = new_device(admin, "d1")
    components = List.filled_by(64, i => "c{i}")
    _ = boot(device, components.map(name => (name[..], "9")))
    seen = report(device, "c0", "1").text_at("reports.0.id")
    kill()
    start([])
    for version in ["2", "3"] {
      _ = boot(device, components.map(name => (name[..], version)))
    }

    live = admin.with_header("last-event-id", seen).stream("/rollbacks/live")
    expect versions_sent(live) == List.filled<Text>(64, "2") + List.filled<Text>(64, "3")
  })
}

test "a stream sends nothing more once its member has logged out" {
  with_server(() => {
    (admin, leaver) = (log_in("admin"), log_in("admin"))
    device = new_device(admin, "d1")
    live = leaver.stream("/rollbacks/live")
    _ = leaver.post("/logout", "", :form)
    for version in ["5", "4"] { _ = report(device, "radio", version) }
    expect versions_sent(live) == []
    _ = live.wait_for_close(1s)
  })
}

test "a position that's too long to be an id is refused" {
  with_server(() => {
    (admin, too_long) = (log_in("admin"), "z".repeat(9000))
    expect admin.get("/rollbacks/live?after={too_long}").status() == 400
    expect admin.with_header("last-event-id", too_long).get("/rollbacks/live").status() == 400
  })
}
