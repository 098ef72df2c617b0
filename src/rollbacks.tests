import server/scenarios { OpenStream, day, kill, move_clock, power_loss, send_sigterm, start }
import ./scenes { listed_reports, log_in, new_device, report, with_server }

with scenarios

// How many events come in the next two seconds.
fn events(live: OpenStream) -> Int { live.read_for(2s).size }

test "each open dashboard is told of new rollbacks, and of no other reports" {
  with_server(() => {
    admin = log_in("admin")
    device = new_device(admin, "d1")
    expect admin.get("/").contains("/live.js") and admin.get("/").contains("/rollbacks/live")
    tabs = [admin.stream("/rollbacks/live"), admin.stream("/rollbacks/live")]
    for tab in tabs { expect events(tab) == 1 }
    for (version, expected) in [("5", 0), ("4", 1), ("4", 1), ("6", 0), ("5", 1)] {
      _ = report(device, "radio", version)
      for tab in tabs { expect events(tab) == expected }
    }

    // After these, the streams have been quiet for long enough to sleep.
    for n in 10..30 { _ = report(device, "radio", "{n}") }
    for tab in tabs { expect events(tab) == 0 }
    _ = report(device, "radio", "7")
    for tab in tabs { expect events(tab) == 1 }
  })
}

test "an open dashboard is told when its count of new incidents falls" {
  with_server(() => {
    admin = log_in("admin")
    device = new_device(admin, "d1")
    for version in ["5", "4"] { _ = report(device, "radio", version) }
    live = admin.stream("/rollbacks/live")
    expect events(live) == 1
    expect scenes.act(admin, "acknowledge", 1, 1) == 303 and events(live) == 1
  })
}

test "a dashboard that connects late or again is told to catch up" {
  with_server(() => {
    admin = log_in("admin")
    device = new_device(admin, "d1")
    for version in ["5", "1"] { _ = report(device, "radio", version) }
    kill()
    start([])
    _ = report(device, "radio", "2")
    expect events(admin.stream("/rollbacks/live")) == 1
    expect listed_reports(admin, "/")
      == ["d1|radio|2|5|Rollback|none|n/a", "d1|radio|1|5|Rollback|none|n/a"]
  })
}

type Stop = keeps_running | sigterm | killed | power_loss

test "after the clock is set back, a new rollback still comes live, tops the list and ends the file" {
  with_server(() => {
    admin = log_in("admin")
    device = new_device(admin, "d1")
    move_clock(day)
    _ = report(device, "radio", "5")
    earlier = report(device, "radio", "1").text_at("reports.0.id")

    stop = each(Stop.all)
    match stop {
      :keeps_running => {}
      :sigterm => send_sigterm()
      :killed => kill()
      :power_loss => power_loss()
    }

    move_clock(each(-30s, -12h))
    if stop is not :keeps_running { start([]) }
    live = admin.stream("/rollbacks/live")
    expect events(live) == 1
    later = report(device, "radio", "2").text_at("reports.0.id")
    expect events(live) == 1
    expect listed_reports(admin, "/")
      == ["d1|radio|2|5|Rollback|none|n/a", "d1|radio|1|5|Rollback|none|n/a"]
    expect scenes.exported(admin).map<Text>(row => row[0]) == [earlier, later]
  })
}

test "a stream ends once its member has logged out" {
  with_server(() => {
    admin = log_in("admin")
    live = admin.stream("/rollbacks/live")
    expect events(live) == 1
    _ = admin.post("/logout", "", :form)
    expect live.wait_for_close(31s) is not none
    expect admin.get("/rollbacks/live").header("location") == "/login"
  })
}
