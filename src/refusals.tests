import tasks
import server/scenarios { TestClient, anonymous, power_loss, start }
import ./scenes {
  boot, booted_device, flood, log_in, new_device, refused_entries, report, whole_refusals,
  with_server,
}

with scenarios

test "a device's page shows what was refused, even if nothing was accepted" {
  with_server(() => {
    admin = log_in("admin")
    device = new_device(admin, "SN-1")
    _ = boot(device, [("radio", "2.10"), ("main-image", "7")])
    expect refused_entries(admin.get("/devices/SN-1")).is_empty()

    if each(true, false) {
      expect boot(device, [("radio", "2.9"), ("main-image", "1.0-rc1")]).status() == 201
    } else {
      expect report(device, "main-image", "1.0-rc1").status() == 400
    }

    power_loss()
    start([])
    expect report(device, "main-image", "7").status() == 201
    expect refused_entries(admin.get("/devices/SN-1")) == ["main-image = 1.0-rc1 bad_version"]
  })
}

test "characters that a browser would hide or obey are spelled out" {
  with_server(() => {
    admin = log_in("admin")
    _ = boot(new_device(admin, "d1"), [("radio", "2.9\u{0}"), ("\u{202e}niam", "1\n")])
    expect refused_entries(admin.get("/refusals"))
      == [`radio = 2.9\u0000 bad_version`, `\u202eniam = 1\u000a bad_name`]
  })
}

test "a retry's refusals are kept, even if they differ from its first try's" {
  with_server(() => {
    admin = log_in("admin")
    device = new_device(admin, "d1").with_header("idempotency-key", "b1")
    first = report(device, "radio", "3")
    retry = boot(device, [("radio", "3"), ("main", "x")])
    expect retry.json_at("reports") == first.json_at("reports")
    expect scenes.listed_reports(admin, "/reports").size == 1
    expect refused_entries(admin.get("/devices/d1")) == ["main = x bad_version"]
  })
}

test "whatever fails, refusals that were answered are kept, along with the rest of their boot" {
  with_server(() => {
    admin = log_in("admin")
    devices = [new_device(admin, "d0"), new_device(admin, "d1")]
    boots: List<List<(Str, Str)>> = [[("main", "x")], [("main", "x"), ("radio", "1")]]
    replies = simulate(() => tasks.map_index(2, i => boot(devices[i], boots[i])))

    is_kept = ["d0", "d1"].map(
      id => refused_entries(admin.get("/devices/{id}")) == ["main = x bad_version"]
    )
    if replies[0].end is :status(400) { expect is_kept[0] }
    if replies[1].end is :status(201) { expect is_kept[1] }
    expect is_kept[1] == (scenes.listed_reports(admin, "/reports").size == 1)
  })
}

test "when two boots race for a device's last component, the loser's rollback is still flagged" {
  with_server(() => {
    admin = log_in("admin")
    device = new_device(admin, "d1")
    components = List.filled_by(63, i => "c{i}")
    _ = boot(device, components.map(name => (name[..], "5")))
    replies = simulate(only: [], () => tasks.map_index(2, i => boot(device, [
      ("c0", "4"),
      ("new{i}", "1"),
    ])))

    expect replies.all(reply => reply.status() == 201 and scenes.is_flagged(reply))
    expect replies.map(reply => reply.int_at("reports.size")).sorted() == [1, 2]
    loser = if replies[0].contains("refused") { 0 } else { 1 }
    expect refused_entries(admin.get("/devices/d1")) == ["new{loser} = 1 too_many_components"]
  })
}

test "boots with refused entries count toward the limit, and one that's refused whole leaves them" {
  with_server(() => {
    admin = log_in("admin")
    device = new_device(admin, "d1")
    for _ in 0..600 { expect report(device, "radio", "x").status() == 400 }

    // It gains one every 6 s, so it may have a few left.
    expect List.filled_by(5, _ => report(device, "radio", "x").status()).has(429)
    expect report(device, "radio", "y").status() == 429
    scenarios.wait(1m)
    expect report(admin, "radio", "y").status() == 401
    expect device.post("/api/reports", `{"versions":{"radio":"y","radio":"z"}}`).status() == 400
    expect refused_entries(admin.get("/devices/d1")) == ["radio = x bad_version"]
  })
}

// The devices on all of the list's pages.
fn refused_devices(staff: TestClient) -> List<Text> {
  scenes.all_rows(staff, "/refusals").map<Text>(row => row.split('|').list()[1])
}

test "the list has each device's latest refusals, newest first, and is for staff alone" {
  with_server(() => {
    admin = log_in("admin")
    first = new_device(admin, "SN-1")
    _ = boot(first, [("radio", "2.10"), ("main-image", "7")])
    expect admin.get("/refusals").contains("No entries have been refused.")
    _ = boot(first, [("radio", "2.9"), ("main-image", "1.0-rc1")])
    expect admin.get("/").contains(`<a href="/refusals">Devices with refused entries: 1</a>`)

    // A later boot's refusals replace those, and its retry saves no more reports.
    body = `{"versions":{"Radio":3,"main-image":"8","boot-loader":null},"serial":"x"}`
    replies =
      List.filled_by(2, _ => first.with_header("idempotency-key", "b2").post("/api/reports", body))
    expect replies.all(reply => reply.status() == 201 and reply.body == replies[0].body)
    expect replies[0].int_at("reports.size") == 1 and replies[0].text_at("reports.0.floor") == "8"
    expect replies[0].json_at("refused")
      == `[{"component":"Radio","reason":"bad_name"},{"component":"boot-loader","reason":"bad_version"}]`
    expect admin.get("/components/boot-loader").status() == 404
    expect scenes.listed_reports(admin, "/devices/SN-1/reports").size == 4
    expect refused_entries(admin.get("/refusals"))
      == ["Radio = 3 bad_name", "boot-loader = null bad_version"]

    second = new_device(admin, "SN-2")
    expect report(second, "<b>x</b>", "1").status() == 400
    expect scenes.listed_reports(admin, "/devices/SN-2/reports").is_empty()
    expect refused_devices(admin) == ["SN-2", "SN-1"]
    page = admin.get("/refusals")
    expect refused_entries(page)[0] == "<b>x</b> = 1 bad_name" and not page.body.contains("<b>")

    clean = report(second, "radio", "1")
    expect clean.status() == 201 and not clean.contains("refused")
    start([])
    expect admin.get("/refusals").body == page.body
    for outsider in [anonymous(), second] {
      expect outsider.get("/refusals").header("location") == "/login"
    }

    expect scenes.is_flagged(boot(first, [("radio", "2.9"), ("main-image", "a".repeat(100))]))
    expect refused_devices(admin) == ["SN-1", "SN-2"]
    expect refused_entries(admin.get("/refusals"))[0] == "main-image = {"a".repeat(64)} bad_version"
    expect scenes.exported(admin).size == 2

    paths = ["/", "/reports", "/incidents", "/components/radio"]
    pages = paths.map<Text>(path => admin.get(path).body)
    (rows, entries) =
      (scenes.rows_of(admin.get("/devices/SN-1")), refused_entries(admin.get("/refusals")))
    expect first.post("/api/reports", "not JSON").status() == 400
    expect paths.map<Text>(path => admin.get(path).body) == pages
    expect scenes.rows_of(admin.get("/devices/SN-1")) == rows
    expect refused_entries(admin.get("/refusals")) == entries
  })
}

test "a long list of refusals is paged" {
  with_server(() => {
    admin = log_in("admin")
    ids = List.filled_by(51, n => "d{n}")
    for id in ids { _ = report(new_device(admin, id), "radio", "x") }
    expect scenes.rows_of(admin.get("/refusals")).size == 50
    expect refused_devices(admin) == ids.reversed()
    expect admin.get("/").contains("refused entries: 51<")
  })
}

// ## Boots that are refused whole

test "staff see each device's latest boot that was refused whole, even after a restart" {
  with_server(() => {
    admin = log_in("admin")
    (first, second) = (booted_device(admin, "SN-1"), booted_device(admin, "SN-2"))
    flood(first.with_header("idempotency-key", "A"), "radio", "2.10")
    expect report(first.with_header("idempotency-key", "B"), "radio", "2.8").status() == 429
    not_utf8 = concat([`{"versions":{"radio":"2.8","main-image":"`, [0xff], `"}}`])
    expect second.call_with_bytes("POST", "/api/reports", not_utf8).status() == 400

    power_loss()
    start([])
    expect refused_devices(admin) == ["SN-2", "SN-1"]
    expect whole_refusals(admin.get("/refusals")) == ["unreadable", "too_many_boots"]
    expect whole_refusals(admin.get("/devices/SN-1")) == ["too_many_boots"]
    expect whole_refusals(admin.get("/devices/SN-2")) == ["unreadable"]
    expect admin.get("/").contains("refused entries: 2<")
    expect scenes.exported(admin).is_empty() and scenes.listed_incidents(admin).is_empty()
  })
}

test "a device has one row for both kinds of refusal, placed by the later" {
  with_server(() => {
    admin = log_in("admin")
    devices = ["SN-1", "SN-2", "SN-3"].map(id => booted_device(admin, id))
    for device in devices[..2] { expect report(device, "main-image", "8-rc1").status() == 400 }
    expect devices[0].post("/api/reports", `{`).status() == 400
    expect boot(devices[0], [("radio", "2.10"), ("main-image", "8")]).status() == 201
    expect devices[2].post("/api/reports", " ".repeat(70_000)).status() == 413

    expect refused_devices(admin) == ["SN-1", "SN-2"]
    rows = scenes.all_rows(admin, "/refusals")
    expect rows.map(row => (row.contains("8-rc1"), row.contains("unreadable")))
      == [(true, true), (true, false)]
    expect admin.get("/").contains("refused entries: 2<")
  })
}

test "a boot with a wrong key or too large a body leaves no trace" {
  with_server(() => {
    admin = log_in("admin")
    device = booted_device(admin, "d1")
    expect device.post("/api/reports", `{`.repeat(70_000)).status() == 413
    expect admin.post("/devices/d1/revoke", "", :form).status() == 303
    expect device.post("/api/reports", `{`).status() == 401
    expect refused_devices(admin).is_empty()
  })
}

test "a request that isn't valid HTTP leaves no trace" {
  with_server(() => {
    admin = log_in("admin")
    device = booted_device(admin, "SN-1")
    _ = report(device, "radio", "2.8")
    chunks = "zz\r\n" + `{"versions":{"radio":"2.8"}}` + "\r\n0\r\n\r\n"
    expect scenes.post_by_hand(device, ["Transfer-Encoding: chunked"], chunks).status() == 400
    expect refused_devices(admin).is_empty() and scenes.refusal_warning(admin, 1) is none
  })
}

test "unreadable boots don't count toward the limit, so a rollback after them is flagged" {
  with_server(() => {
    admin = log_in("admin")
    device = booted_device(admin, "SN-1")
    for _ in 0..700 { expect device.post("/api/reports", `{`).status() == 400 }
    reply = report(device, "radio", "2.8")
    expect reply.status() == 201 and scenes.is_flagged(reply)
    expect whole_refusals(admin.get("/devices/SN-1")) == ["unreadable"]
    expect scenes.refusal_warning(admin, 1) is none
  })
}

test "a flood of one reason is written down once a minute" {
  with_server(() => {
    admin = log_in("admin")
    device = booted_device(admin, "d1")
    var rows = List<Text>()
    for _ in 0..4 {
      expect device.post("/api/reports", `{`).status() == 400
      rows.append(scenes.all_rows(admin, "/refusals"))
      scenarios.wait(25s)
    }

    expect rows.map(row => row == rows[0]) == [true, true, true, false]
  })
}

test "a boot that's refused whole gets the same reply when that can't be saved" {
  with_server(() => {
    admin = log_in("admin")
    (noisy, broken) = (booted_device(admin, "d1"), booted_device(admin, "d2"))
    flood(noisy.with_header("idempotency-key", "A"), "radio", "2.10")
    usual = noisy.post("/api/reports", `{`)

    scenarios.set_disk_fault(each(:full, :error))
    over_limit = report(noisy, "radio", "2.8")
    expect over_limit.status() == 429 and over_limit.header("retry-after").to_int() is not none
    unread = broken.post("/api/reports", `{`)
    expect unread.status() == 400 and unread.body == usual.body
    scenarios.set_disk_fault(:ok)
  })
}

test "when both kinds of refusal come at once, neither replaces the other" {
  with_server(() => {
    admin = log_in("admin")
    device = booted_device(admin, "d1")
    bodies = [`{`, `{"versions":{"radio":"x"}}`, "[]"]
    replies =
      simulate(only: [], () => tasks.map_index(3, i => device.post("/api/reports", bodies[i])))

    expect replies.all(reply => reply.status() == 400)
    page = admin.get("/refusals")
    expect refused_entries(page) == ["radio = x bad_version"]
    expect whole_refusals(page) == ["unreadable"] and refused_devices(admin) == ["d1"]
  })
}
