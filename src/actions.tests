import tasks
import server/scenarios { TestClient }
import ./scenes {
  act, as_script, listed_actions, listed_incidents, log_in, new_device, new_staff, report, with_key,
  with_server,
}

with scenarios

// Returns a device whose radio has reported these.
fn device_at(admin: TestClient, versions: [Str]) -> TestClient {
  device = new_device(admin, "d1")
  for version in versions { _ = report(device, "radio", version) }
  device
}

test "the forms on an incident's page send its count of reports, and go once it's closed" {
  with_server(() => {
    admin = log_in("admin")
    _ = device_at(admin, ["5", "4", "4", "5"])
    for verb in ["acknowledge", "close"] {
      expect admin.get("/incidents/1").body
        .contains("action=\"/incidents/1/{verb}\"><input type='hidden' name='seen' value='2'>")
      expect act(admin, verb, 1, 2, "fine") == 303
    }

    expect not admin.get("/incidents/1").body.contains("action=\"/incidents")
    expect listed_actions(admin, 1) == ["acknowledged|admin|fine", "closed|admin|fine"]
  })
}

test "404 comes before 400, and 400 before 409, and a refused action changes nothing" {
  with_server(() => {
    admin = log_in("admin")
    _ = device_at(admin, ["5", "4", "3", "5"])
    if each(false, true) { expect act(admin, "close", 1, 2, "fine") == 303 }
    page = admin.get("/incidents/1").body
    long = "é".repeat(501).percent_encode()
    for verb in ["acknowledge", "close"] {
      for form in [
        "",
        "note=a",
        "seen=&note=a",
        "seen=x&note=a",
        "seen=0&note=a",
        "seen=-1&note=a",
        "seen=3&note=a",
        "seen=1.5&note=a",
        "seen=99999999999999999999&note=a",
        "seen=1&note={long}",
      ] {
        expect admin.post("/incidents/2/{verb}", form, :form).status() == 404
        expect admin.post("/incidents/1/{verb}", form, :form).status() == 400
      }

      expect act(admin, verb, 1, 1, "a") == 409
    }

    for note in ["", " \t\r\n", "\u{a0}\u{200b}"] { expect act(admin, "close", 1, 1, note) == 400 }
    expect admin.post("/incidents/1/close", "seen=1", :form).status() == 400
    expect admin.get("/incidents/1").body == page
  })
}

test "a note may have 500 characters of any size, and an acknowledgment needs none" {
  with_server(() => {
    admin = log_in("admin")
    _ = device_at(admin, ["5", "4"])
    note = "\u{1f4e1}".repeat(500)
    expect act(admin, "acknowledge", 1, 1, note) == 303
    expect admin.post("/incidents/1/acknowledge", "seen=1", :form).status() == 303
    expect listed_actions(admin, 1) == ["acknowledged|admin|{note}", "acknowledged|admin|"]
  })
}

test "someone who has missed an alarm is told to look again" {
  with_server(() => {
    admin = log_in("admin")
    _ = device_at(admin, ["5", "4", "3"])
    reply = admin.post("/incidents/1/{each("acknowledge", "close")}", "seen=1&note=a", :form)
    expect reply.status() == 409 and reply.contains("look again")
  })
}

test "a new key takes away the right to close, and doesn't reopen what was closed without one" {
  with_server(() => {
    admin = log_in("admin")
    _ = device_at(admin, ["5", "4"])
    _ = admin.post("/devices/d1/revoke", "", :form)
    _ = admin.post("/devices/d1/key", "", :form)
    expect act(admin, "close", 1, 1, "scrapped") == 409
    _ = admin.post("/devices/d1/revoke", "", :form)
    expect act(admin, "close", 1, 1, "scrapped") == 303

    device = with_key("d1", as_script(admin).post("/devices/d1/key", "", :form))
    for version in ["4", "5"] { _ = report(device, "radio", version) }
    expect listed_incidents(admin, "?status=all")
      == ["2|new|d1|radio|4|5|1|yes|", "1|closed|d1|radio|4|5|1|no|admin"]
  })
}

test "an alarm that races with two people's actions is never left unseen" {
  with_server(() => {
    admin = log_in("admin")
    ann = new_staff(admin, "ann")
    device = device_at(admin, ["5", "4", "5"])
    statuses = simulate(only: [], () => tasks.map_index(3, i => match i {
      0 => act(admin, "close", 1, 1, "fine")
      1 => act(ann, "acknowledge", 1, 1)
      else => Int(report(device, "radio", "4").status())
    }))

    expect statuses[..2].all(status => status is 303 | 409) and statuses[2] == 201
    expect listed_actions(admin, 1).size == statuses.count(status => status == 303)
    expect listed_incidents(admin, "?status=all") == match (statuses[0], statuses[1]) {
      (303, _) => ["2|new|d1|radio|4|5|1|no|", "1|closed|d1|radio|4|5|1|yes|admin"]
      (_, 303) => ["1|new|d1|radio|4|5|2|no|ann"]
      else => ["1|new|d1|radio|4|5|2|no|"]
    }
  })
}
