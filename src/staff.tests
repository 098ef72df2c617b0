import tasks
import server/scenarios { anonymous }
import ./scenes {
  log_in, new_device, new_staff, removal_address, report, set_baseline, start_with_admin,
  with_server,
}

with scenarios

test "staff run the fleet, but only an admin manages staff" {
  with_server(() => {
    admin = log_in("admin")
    (ann, _) = (new_staff(admin, "ann"), new_staff(admin, "bo"))
    set_baseline(ann, "radio", "2")
    expect report(new_device(ann, "d1"), "radio", "2").status() == 201
    expect ann.get("/staff").status() == 403
    expect ann.post("/staff", "name=cy&password=cy-password", :form).status() == 403
    expect ann.post(removal_address(admin, "bo"), "", :form).status() == 403
    expect admin.post("/staff", "name=ann&password=other-password", :form).status() == 409
  })
}

test "someone who is removed loses access, and the devices that they enrolled keep reporting" {
  with_server(() => {
    admin = log_in("admin")
    ann = new_staff(admin, "ann")
    device = new_device(ann, "d1")
    expect admin.post(removal_address(admin, "ann"), "", :form).status() == 303
    expect ann.get("/devices").header("location") == "/login"
    expect report(device, "radio", "1").status() == 201
  })
}

test "an admin's old session can't add a member of staff, who could then get a device's key" {
  with_server(() => {
    admin = log_in("admin")
    scenarios.wait(11m, jumps: 2)
    new_member = "name=ann&password=ann-password"
    refusal = admin.post("/staff", new_member + each("", "&current=wrong-password"), :form)
    expect refusal.status() == 403 and refusal.contains("Your password is missing or wrong.")
    expect scenes.rows_of(admin.get("/staff")).size == 1

    expect admin.get("/staff").body.contains(`name="current"`)
    expect admin.post("/staff", "{new_member}&current=admin-password", :form).status() == 303
    expect log_in("ann").get("/devices").status() == 200
  })
}

test "an admin who is removed loses access for good, and their devices keep reporting" {
  with_server(() => {
    admin = log_in("admin")
    device = new_device(admin, "SN-1")
    start_with_admin("second")
    second = log_in("second")
    (remove_admin, remove_second) =
      (removal_address(second, "admin"), removal_address(admin, "second"))
    expect remove_admin != ""
    scenarios.wait(11m, jumps: 2)

    refusal = second.post(remove_admin, each("", "current=", "current=admin-password"), :form)
    expect refusal.status() == 403 and refusal.contains("Your password is missing or wrong.")
    expect admin.get("/devices").status() == 200

    expect second.post(remove_admin, "current=second-password", :form).status() == 303
    for _ in 0..2 {
      expect admin.get("/devices").header("location") == "/login"
      expect anonymous().post("/login", "name=admin&password=admin-password", :form).status() == 401
      start_with_admin("admin")
    }

    expect report(device, "radio", "1").status() == 201
    expect second.post(remove_second, "current=second-password", :form).status() == 403
    expect second.get("/staff").status() == 200
  })
}

test "whatever fails, one admin remains when two remove each other at once" {
  set_time_limit(120s)
  with_server(() => {
    start_with_admin("second")
    names = ["admin", "second"]
    admins = names.map(name => log_in(name))
    addresses = [removal_address(admins[0], "second"), removal_address(admins[1], "admin")]
    if each(false, true) { scenarios.wait(11m, jumps: 2) }
    replies = simulate(() => {
      tasks.map_index(2, i => admins[i].post(addresses[i], "current={names[i]}-password", :form))
    })

    is_admin = admins.map(admin => admin.get("/staff").status() == 200)
    expect is_admin.has(true)
    for i, reply in replies {
      if reply.end is :status(303) { expect is_admin[i] and not is_admin[1 - i] }
    }
  })
}

test "a removed admin's open dashboard is cut off" {
  with_server(() => {
    start_with_admin("second")
    (admin, second) = (log_in("admin"), log_in("second"))
    live = admin.stream("/rollbacks/live")
    expect second.post(removal_address(second, "admin"), "", :form).status() == 303
    expect admin.get("/").header("location") == "/login"
    expect live.wait_for_close(31s) is not none
  })
}

test "removing ordinary staff reads no password, and can be retried" {
  with_server(() => {
    admin = log_in("admin").with_header("idempotency-key", "k")
    _ = new_staff(log_in("admin"), "ann")
    address = removal_address(admin, "ann")
    scenarios.wait(11m, jumps: 2)
    body = each("", "not a form: %")
    for _ in 0..2 { expect admin.post(address, body, :text).status() == 303 }
  })
}
