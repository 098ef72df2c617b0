import tasks
import server/scenarios { power_loss, start }
import ./scenes { boot, log_in, new_device, refused_entries, report, with_server }

with scenarios

test "a device's page shows what was refused, even if nothing was accepted" {
  with_server(() => {
    admin = log_in("admin")
    device = new_device(admin, "SN-1")
    _ = boot(device, [("radio", "2.10"), ("main-image", "7")])
    expect refused_entries(admin.get("/devices/SN-1")).is_empty()

    if each(true, false) {
      expect boot(device, [("radio", "2.9"), ("main-image", "1.0-rc1")]).status() == 201
    } else {
      expect report(device, "main-image", "1.0-rc1").status() == 400
    }

    power_loss()
    start([])
    expect report(device, "main-image", "7").status() == 201
    expect refused_entries(admin.get("/devices/SN-1")) == ["main-image = 1.0-rc1 bad_version"]
  })
}

test "a retry's refusals are kept, even if they differ from its first try's" {
  with_server(() => {
    admin = log_in("admin")
    device = new_device(admin, "d1").with_header("idempotency-key", "b1")
    first = report(device, "radio", "3")
    retry = boot(device, [("radio", "3"), ("main", "x")])
    expect retry.json_at("reports") == first.json_at("reports")
    expect scenes.listed_reports(admin, "/reports").size == 1
    expect refused_entries(admin.get("/devices/d1")) == ["main = x bad_version"]
  })
}

test "whatever fails, refusals that were answered are kept, along with the rest of their boot" {
  with_server(() => {
    admin = log_in("admin")
    devices = [new_device(admin, "d0"), new_device(admin, "d1")]
    boots: List<List<(Str, Str)>> = [[("main", "x")], [("main", "x"), ("radio", "1")]]
    replies = simulate(() => tasks.map_index(2, i => boot(devices[i], boots[i])))

    is_kept = ["d0", "d1"].map(
      id => refused_entries(admin.get("/devices/{id}")) == ["main = x bad_version"]
    )
    if replies[0].end is :status(400) { expect is_kept[0] }
    if replies[1].end is :status(201) { expect is_kept[1] }
    expect is_kept[1] == (scenes.listed_reports(admin, "/reports").size == 1)
  })
}

test "when two boots race for a device's last component, the loser's rollback is still flagged" {
  with_server(() => {
    admin = log_in("admin")
    device = new_device(admin, "d1")
    components = List.filled_by(63, i => "c{i}")
    _ = boot(device, components.map(name => (name[..], "5")))
    replies = simulate(only: [], () => tasks.map_index(2, i => boot(device, [
      ("c0", "4"),
      ("new{i}", "1"),
    ])))

    expect replies.all(reply => reply.status() == 201 and scenes.is_flagged(reply))
    expect replies.map(reply => reply.int_at("reports.size")).sorted() == [1, 2]
    loser = if replies[0].contains("refused") { 0 } else { 1 }
    expect refused_entries(admin.get("/devices/d1")) == ["new{loser} = 1 too_many_components"]
  })
}

test "boots with refused entries count toward the limit, and one that's refused whole isn't shown" {
  with_server(() => {
    admin = log_in("admin")
    device = new_device(admin, "d1")
    for _ in 0..600 { expect report(device, "radio", "x").status() == 400 }

    // It gains one every 6 s, so it may have a few left.
    expect List.filled_by(5, _ => report(device, "radio", "x").status()).has(429)
    expect report(device, "radio", "y").status() == 429
    scenarios.wait(1m)
    expect report(admin, "radio", "y").status() == 401
    expect device.post("/api/reports", `{"versions":{"radio":"y","radio":"z"}}`).status() == 400
    expect refused_entries(admin.get("/devices/d1")) == ["radio = x bad_version"]
  })
}
