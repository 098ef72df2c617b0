import tasks
import server/scenarios { anonymous, count_writes_containing, wait }
import ./scenes { as_script, log_in, new_device, next_page, with_server }

with scenarios

test "enrolling a device shows its key once, and the key isn't stored" {
  with_server(() => {
    admin = log_in("admin")
    issued = admin.post("/devices", "id=SN-1&password=", :form)
    key = (issued.body.cut_text(`<output id="key">`).1 else "").cut('<').0
    expect key.starts_with("device_")
    expect admin.get("/devices").contains("SN-1")
    expect admin.get("/devices/SN-1").status() == 200
      and not admin.get("/devices/SN-1").contains(key)
    expect count_writes_containing("SN-1") > 0 and count_writes_containing(key) == 0
    expect admin.get("/devices/SN-2").status() == 404
  })
}

test "a bad id is refused" {
  with_server(() => {
    admin = log_in("admin")
    for id in ["", "..", "a%2Fb", "a+b", "%3Cb%3E", "%C3%A9", "a".repeat(65)] {
      expect admin.post("/devices", "id={id}", :form).status() == 400
    }

    expect admin.post("/devices", "id={"a".repeat(64)}", :form).status() == 200
  })
}

test "when two requests enroll the same id, only one gets a key" {
  with_server(() => {
    admin = log_in("admin")
    statuses = simulate(only: [], () => {
      tasks.map_index(2, _ => admin.post("/devices", "id=d1", :form).status())
    })

    expect statuses.sorted() == [200, 409]
  })
}

test "an old session needs the password to get a key" {
  with_server(() => {
    admin = log_in("admin")
    _ = new_device(admin, "d1")
    wait(11m, jumps: 2)
    refusal = admin.post("/devices", "id=d2", :form)
    expect refusal.status() == 403 and refusal.contains("Your password is missing or wrong.")
    expect admin.post("/devices/d1/key", "password=", :form).status() == 403
    expect admin.post("/devices/d1/key", "password=admin-password", :form).status() == 200
  })
}

test "an old session needs no password to revoke a key, and can then close the device's incident" {
  with_server(() => {
    ann = scenes.new_staff(log_in("admin"), "ann")
    device = scenes.booted_device(ann, "SN-1")
    _ = scenes.report(device, "radio", "2.8")
    wait(11m, jumps: 2)
    expect ann.post("/devices/SN-1/key", "", :form).status() == 403
    expect ann.post("/devices/SN-1/revoke", "", :form).status() == 303
    expect scenes.report(device, "radio", "2.10").status() == 401
    expect scenes.act(ann, "close", 1, 1, "revoked") == 303
    expect scenes.listed_incidents(ann, "?status=all") == ["1|closed|SN-1|radio|2.8|2.10|1|no|ann"]
  })
}

test "only an enrolled device's key can be replaced or revoked" {
  with_server(() => {
    admin = log_in("admin")
    _ = new_device(admin, "d1")
    expect admin.post("/devices/d1/revoke", "", :form).status() == 303
    expect admin.get("/devices/d1").contains("Its key is revoked")
    expect as_script(admin).post("/devices/d2/key", "", :form).text_at("error") == "not_found"
    expect admin.post("/devices/d2/revoke", "", :form).status() == 404
  })
}

test "another site's form can't enroll a device" {
  with_server(() => {
    var browser = anonymous().with_cookies()
    _ = browser.post("/login", "name=admin&password=admin-password")
    _ = browser.post_cross_site("/devices", "id=d1")
    expect browser.get("/devices").contains("No devices.")
  })
}

test "a search keeps its prefix from page to page" {
  with_server(() => {
    admin = log_in("admin")
    for n in 100..=150 { _ = new_device(admin, "a{n}") }
    _ = new_device(admin, "b1")
    first = admin.get("/devices?starts=a")
    second = admin.get("/devices{next_page(first) else ""}")
    expect first.contains(">a149<") and not first.contains(">a150<")
    expect second.contains(">a150<")
      and not second.contains(">a149<")
      and not second.contains(">b1<")
    expect not admin.get("/devices?starts=%22%3E%3Cb%3E").body.contains("<b>")
  })
}
