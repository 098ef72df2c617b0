import tasks
import server/scenarios { TestClient, move_clock }
import ./scenes {
  act, Button, button_on, listed_actions, listed_incidents, log_in, new_device, new_staff, press,
  removal_address, replace_key, report, rolled_back_device, with_server,
}

with scenarios

test "the forms on an incident's page send its count of reports, and go once it's closed" {
  with_server(() => {
    admin = log_in("admin")
    _ = rolled_back_device(admin, "d1", later: ["4", "5"])
    for verb in ["acknowledge", "close"] {
      expect admin.get("/incidents/1").body
        .contains("action=\"/incidents/1/{verb}\"><input type='hidden' name='seen' value='2'>")
      expect act(admin, verb, 1, 2, "fine") == 303
    }

    expect not admin.get("/incidents/1").body.contains("action=\"/incidents")
    expect listed_actions(admin, 1) == ["acknowledged|admin|fine", "closed|admin|fine"]
  })
}

test "404 comes before 400, and 400 before 409, and a refused action changes nothing" {
  with_server(() => {
    admin = log_in("admin")
    _ = rolled_back_device(admin, "d1", later: ["3", "5"])
    if each(false, true) { expect act(admin, "close", 1, 2, "fine") == 303 }
    page = admin.get("/incidents/1").body
    long = "é".repeat(501).percent_encode()
    for verb in ["acknowledge", "close"] {
      for form in [
        "",
        "note=a",
        "seen=&note=a",
        "seen=x&note=a",
        "seen=0&note=a",
        "seen=-1&note=a",
        "seen=3&note=a",
        "seen=1.5&note=a",
        "seen=99999999999999999999&note=a",
        "seen=1&note={long}",
      ] {
        expect admin.post("/incidents/2/{verb}", form, :form).status() == 404
        expect admin.post("/incidents/1/{verb}", form, :form).status() == 400
      }

      expect act(admin, verb, 1, 1, "a") == 409
    }

    for note in ["", " \t\r\n", "\u{a0}\u{200b}"] { expect act(admin, "close", 1, 1, note) == 400 }
    expect admin.post("/incidents/1/close", "seen=1", :form).status() == 400
    expect admin.get("/incidents/1").body == page
  })
}

test "a note may have 500 characters of any size, and an acknowledgment needs none" {
  with_server(() => {
    admin = log_in("admin")
    _ = rolled_back_device(admin, "d1")
    note = "\u{1f4e1}".repeat(500)
    expect act(admin, "acknowledge", 1, 1, note) == 303
    expect admin.post("/incidents/1/acknowledge", "seen=1", :form).status() == 303
    expect listed_actions(admin, 1) == ["acknowledged|admin|{note}", "acknowledged|admin|"]
  })
}

test "someone who has missed an alarm is told to look again" {
  with_server(() => {
    admin = log_in("admin")
    _ = rolled_back_device(admin, "d1", later: ["3"])
    reply = admin.post("/incidents/1/{each("acknowledge", "close")}", "seen=1&note=a", :form)
    expect reply.status() == 409 and reply.contains("look again")
  })
}

test "a new key takes away the right to close, and doesn't reopen what was closed without one" {
  with_server(() => {
    admin = log_in("admin")
    _ = rolled_back_device(admin, "d1")
    _ = admin.post("/devices/d1/revoke", "", :form)
    _ = replace_key(admin, "d1")
    expect act(admin, "close", 1, 1, "scrapped") == 409
    _ = admin.post("/devices/d1/revoke", "", :form)
    expect act(admin, "close", 1, 1, "scrapped") == 303

    device = replace_key(admin, "d1")
    for version in ["4", "5"] { _ = report(device, "radio", version) }
    expect listed_incidents(admin, "?status=all")
      == ["2|new|d1|radio|4|5|1|yes|", "1|closed|d1|radio|4|5|1|no|admin"]
  })
}

test "an alarm that races with two people's actions is never left unseen" {
  with_server(() => {
    admin = log_in("admin")
    ann = new_staff(admin, "ann")
    device = rolled_back_device(admin, "d1", later: ["5"])
    statuses = simulate(only: [], () => tasks.map_index(3, i => match i {
      0 => act(admin, "close", 1, 1, "fine")
      1 => act(ann, "acknowledge", 1, 1)
      else => Int(report(device, "radio", "4").status())
    }))

    expect statuses[..2].all(status => status is 303 | 409) and statuses[2] == 201
    expect listed_actions(admin, 1).size == statuses.count(status => status == 303)
    expect listed_incidents(admin, "?status=all") == match (statuses[0], statuses[1]) {
      (303, _) => ["2|new|d1|radio|4|5|1|no|", "1|closed|d1|radio|4|5|1|yes|admin"]
      (_, 303) => ["1|new|d1|radio|4|5|2|no|ann"]
      else => ["1|new|d1|radio|4|5|2|no|"]
    }
  })
}

// ## Acknowledge all

test "a press leaves new whatever had an alarm after its button was shown, and takes the rest" {
  with_server(() => {
    admin = log_in("admin")
    devices = List.filled_by(5, i => rolled_back_device(admin, "d{i + 1}"))
    expect act(admin, "acknowledge", 4, 1) == 303
    button = button_on(admin, "?component=radio")

    // A lower version, a relapse, more of the same, a lower version again and a new incident.
    move_clock(-1h)
    for (at, version) in [(0, "3"), (1, "5"), (1, "4"), (2, "4"), (3, "3")] {
      _ = report(devices[at], "radio", version)
    }

    _ = rolled_back_device(admin, "d6")
    expect press(admin, button).status() == 303
    expect listed_incidents(admin).map<Text>(row => row.cut_text("|d").0)
      == ["6|new", "4|new", "2|new", "1|new", "5|acknowledged", "3|acknowledged"]

    again = button_on(admin, "?component=radio")
    expect again.label == "Acknowledge all 4 new" and press(admin, again).status() == 303
    expect listed_incidents(admin, "?status=new").is_empty()
  })
}

test "a press leaves alone the components whose names begin with its own" {
  with_server(() => {
    admin = log_in("admin")
    device = new_device(admin, "d1")
    for component in ["a:b2", "a", "a:b"] {
      for version in ["5", "4"] { _ = report(device, component, version) }
    }

    button = button_on(admin, "?component=a:b&status=new")
    expect button.label == "Acknowledge all 1 new"
    note = "\u{1f4e1}".repeat(500)
    expect press(admin, button, note).header("location") == "/incidents?component=a%3Ab&status=new"
    expect [1, 2, 3].map(number => listed_actions(admin, number))
      == [[], [], ["acknowledged|admin|{note}"]]
  })
}

test "a form that no button would send gets 400, and changes nothing" {
  with_server(() => {
    admin = log_in("admin")
    device = rolled_back_device(admin, "d1")
    for version in ["5", "4"] { _ = report(device, "loader", version) }
    button = button_on(admin, "?component=loader")
    for (part, wrong) in [
      ("component=loader", "component="),
      ("component=loader", "component=+"),
      ("component=loader", "component=radio"),
      ("component=loader&", ""),
      ("status=open", "status=x"),
      ("seen=", "seen=f"),
      ("seen=", "seen={"%00".repeat(9000)}"),
      ("seen=", "seen=&other="),
      ("seen=", "other="),
    ] {
      expect press(admin, Button { ..button, fields: button.fields.replace(part, wrong) }).status()
        == 400
    }

    expect listed_incidents(admin, "?status=new").size == 2
  })
}

test "two presses that race with an alarm take each incident once, and never that alarm" {
  with_server(() => {
    admin = log_in("admin")
    ann = new_staff(admin, "ann")
    devices = ["d1", "d2"].map(id => rolled_back_device(admin, id))
    button = button_on(admin, "?component=radio")
    statuses = simulate(only: [], () => tasks.map_index(3, i => match i {
      0 => press(admin, button).status()
      1 => press(ann, button).status()
      else => report(devices[0], "radio", "3").status()
    }))

    expect statuses == [303, 303, 201]
    expect listed_incidents(admin).map<Text>(row => row.cut_text("|d").0)
      == ["1|new", "2|acknowledged"]
    expect listed_actions(admin, 1).size <= 1 and listed_actions(admin, 2).size == 1
  })
}

test "whatever fails, an incident that a press acknowledged has its action, and has it once" {
  with_server(() => {
    admin = log_in("admin")
    for id in ["d1", "d2"] { _ = rolled_back_device(admin, id) }

    // This reads only files, since stet checks that a full disk changes no page that the scene
    // read.
    fields = "component=radio&status=open&seen={scenes.exported(admin)[1][0]}"
    button = scenes.Button { label: "", action: "/incidents/acknowledge", fields }
    reply = simulate(() => press(admin, button, "first"))

    is_saved = scenes.exported(admin, "/incidents.csv?status=new").is_empty()
    if reply.end is :status(303) { expect is_saved }
    expect press(admin, button, "second").status() == 303
    for number in [1, 2] {
      expect listed_actions(admin, number)
        == ["acknowledged|admin|{if is_saved { "first" } else { "second" }}"]
    }
  })
}
