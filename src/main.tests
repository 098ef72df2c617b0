// Tests of the server as a whole.
import tasks
import server/access_test { Customer }
import server/request_search
import server/scenarios { Reply, TestClient, anonymous }
import server/two_worlds
import ./scenes {
  act, as_script, button_on, press, listed_incidents, boot, exported, is_flagged, listed_reports,
  log_in, new_device, new_staff, removal_address, report, set_baseline, with_server,
}

with scenarios

// ## Faults

// The radio rolls back, and the main image moves up.
fn send_boot(device: TestClient) -> Reply {
  boot(device.with_header("idempotency-key", "boot-2"), [("radio", "4"), ("main", "6")])
}

// This runs many times, with a crash, a power loss, a full disk or a failed sync at each write.
test "whatever fails, an acknowledged report is kept, and a retry doesn't save it twice" {
  with_server(() => {
    admin = log_in("admin")
    devices = [new_device(admin, "d1"), new_device(admin, "d2")]
    for device in devices { _ = boot(device, [("radio", "5"), ("main", "5")]) }
    replies = simulate(() => tasks.map_index(2, i => send_boot(devices[i])))

    saved = exported(admin)
    for reply in replies {
      if reply.end is :status(201) {
        expect saved.any(row => row[0] == reply.text_at("reports.0.id"))
      }
    }

    for device in devices { expect is_flagged(send_boot(device)) }
    expect exported(admin).size == 2 and listed_reports(admin, "/reports").size == 8

    // The scene's pages mustn't change if the disk fills, and the list of incidents gains a
    // warning.
    expect exported(admin, "/incidents.csv").map(row => (row[1..7] + row[9..]).join("|")).sorted()
      == ["new|'d1|radio|4|5|1|no|", "new|'d2|radio|4|5|1|no|"]
    for device in devices { expect is_flagged(report(device, "main", "5")) }
  })
}

// ## Every route

// This sends each write once, so that the next two tests know a request that works.
fn set_up_fleet(name: Str) -> Customer {
  admin = log_in("admin")
  (member, leaver) = (new_staff(admin, name), new_staff(admin, "{name}-leaver"))
  device = new_device(member, "{name}-device")
  set_baseline(member, "radio", "2")
  for version in ["3", "2"] { _ = report(device, "radio", version) }
  expect press(member, button_on(member, "?component=radio"), "{name}-note").status() == 303
  _ = boot(device, [("radio", "3"), ("main", "1.0-rc1")])
  spare = new_device(member, "{name}-spare")
  for version in ["3", "2"] { _ = report(spare, "radio", version) }
  _ = member.post("/devices/{name}-spare/key", "", :form)
  _ = member.post("/devices/{name}-spare/revoke", "", :form)
  newest = listed_incidents(member, "?status=all").size
  expect act(member, "acknowledge", newest - 1, 1, "{name}-note") == 303
  expect act(member, "close", newest, 1, "{name}-note") == 303
  leaver_form = "current={name}-leaver-password&password={name}-other-password"
  _ = leaver.post("/account/password", leaver_form, :form)
  _ = admin.post(removal_address(admin, "{name}-leaver"), "", :form)
  Customer {
    people: [admin, member, device],
    refused: [
      (member, "/staff/*"),
      (member, "/api/*"),
      (device, "/* except /api/reports /login /style.css /live.js /healthz"),
    ],
  }
}

// This finds each route by itself, including any that's added later.
test "guests see nothing of the fleet, devices only report, and only admins manage staff" {
  set_time_limit(5m)
  access_test.run(with_server, set_up_fleet, [:shared("/*")])
}

// This sends thousands of generated requests, and fails if one breaks a rule or gets a 500.
test "no sequence of requests breaks a rule" (seed: request_search.Seed) {
  set_time_limit(10m)
  request_search.run(with_server, seed, set_up_fleet)
}

// ## What outsiders can tell

type Secret = enrolled | rolled_back | refused

// This compares every route's reply, refusals included, with and without the secret.
test "a guest or another device can't tell that a device exists, or what it reported" {
  set_time_limit(5m)
  secret = each(Secret.all)
  two_worlds.run(with_server, worlds => {
    admin = log_in("admin")
    (device, other) = (new_device(admin, "d1"), new_device(admin, "d2"))
    _ = report(device, "radio", "5")
    outsiders = [other, anonymous()]
    _ = worlds.secretly(owner: admin, outsiders, () => match secret {
      :enrolled => as_script(admin).post("/devices", "id=hidden", :form)
      :rolled_back => report(device, "radio", "4")
      :refused => boot(device, [("radio", "5"), ("main", "1.0-rc1")])
    })

    _ = report(other, "radio", "3")
    worlds.also_get(["/devices/hidden", "/devices/d1/reports", "/components/radio", "/incidents/1"])
  })
}
