import tasks
import server/scenarios { anonymous, move_clock, power_loss, set_disk_fault, start, wait }
import ./scenes {
  as_script, boot, booted_device, is_flagged, listed_incidents, log_in, new_device, post_under_keys,
  replace_key, report, with_server,
}

with scenarios

test "a floor outlasts a power loss, and a rollback doesn't lower it" {
  with_server(() => {
    device = new_device(log_in("admin"), "d1")
    expect not is_flagged(report(device, "radio", "2.9"))
    expect not is_flagged(report(device, "radio", "2.10"))
    power_loss()
    start([])
    for version in ["2.8", "2.9", "2.9"] {
      reply = report(device, "radio", version)
      expect reply.status() == 201 and is_flagged(reply)
      expect reply.text_at("reports.0.floor") == "2.10"
    }

    expect not is_flagged(report(device, "radio", "2.10.0"))
  })
}

test "each device has its own floor for each component" {
  with_server(() => {
    admin = log_in("admin")
    (first, second) = (new_device(admin, "d1"), new_device(admin, "d2"))
    _ = boot(first, [("radio", "5"), ("main", "1")])
    expect not is_flagged(report(second, "radio", "4"))

    mixed = boot(first, [("radio", "4"), ("main", "2")])
    expect is_flagged(mixed) and mixed.json_at("reports.1.rollback") == "false"
    expect mixed.text_at("reports.1.floor") == "2"
  })
}

test "a bad entry doesn't hide a rollback in the same boot" {
  with_server(() => {
    admin = log_in("admin")
    device = new_device(admin, "SN-1")
    _ = boot(device, [("radio", "2.10"), ("main-image", "7")])

    reply = boot(device, [("radio", "2.9"), ("main-image", "1.0-rc1")])
    expect reply.status() == 201 and reply.int_at("reports.size") == 1
    expect is_flagged(reply) and reply.text_at("reports.0.floor") == "2.10"
    expect reply.json_at("refused") == `[{"component":"main-image","reason":"bad_version"}]`
    expect scenes.listed_reports(admin, "/") == ["SN-1|radio|2.9|2.10|Rollback|none|n/a"]
    expect scenes.exported(admin).size == 1
    expect scenes.has_row(admin.get("/devices/SN-1"), "main-image|7|7|OK|")
  })
}

test "a field beside the versions is ignored, and doesn't hide a rollback" {
  with_server(() => {
    device = new_device(log_in("admin"), "d1")
    _ = report(device, "radio", "5")
    field = each(`"serial":"x"`, `"device":"d2"`)
    reply = device.post("/api/reports", `{"versions":{"radio":"4"},` + field + "}")
    expect reply.status() == 201 and is_flagged(reply) and reply.text_at("device") == "d1"
    expect not reply.contains("refused")
  })
}

test "too many new components are all refused, and don't hide a rollback" {
  with_server(() => {
    device = new_device(log_in("admin"), "SN-3")
    components = List.filled_by(63, i => "c{i + 1}")
    expect boot(device, components.map(name => (name[..], "5"))).status() == 201

    reply = boot(device, [("c1", "4"), ("x", "1"), ("y", "1")])
    expect reply.status() == 201 and reply.int_at("reports.size") == 1 and is_flagged(reply)
    expect reply.json_at("refused")
      == `[{"component":"x","reason":"too_many_components"},{"component":"y","reason":"too_many_components"}]`
    expect report(device, "x", "1").status() == 201
    expect report(device, "y", "1").status() == 409
  })
}

test "a bad entry makes no report or component, and the rest of its boot is saved" {
  with_server(() => {
    admin = log_in("admin")
    device = new_device(admin, "d1")

    // As a JSON number, 2.10 may already have become 2.1.
    (wrong, reason) = each(
      (`"radio":2.10`, "bad_version"),
      (`"radio":"2.x"`, "bad_version"),
      (`"radio":null`, "bad_version"),
      (`"radio":"1\u0000"`, "bad_version"),
      (`"Radio":"1"`, "bad_name"),
      (`"Radio":"x"`, "bad_name"),
      (`"":"1"`, "bad_name"),
      (`"\ud83d\u0000":"1"`, "bad_name"),
    )

    alone = device.post("/api/reports", `{"versions":{` + wrong + "}}")
    expect alone.status() == 400 and alone.text_at("refused.0.reason") == reason
    beside = device.post("/api/reports", `{"versions":{"main":"9",` + wrong + "}}")
    expect beside.status() == 201 and beside.text_at("refused.0.reason") == reason
    expect scenes.listed_reports(admin, "/reports") == ["d1|main|9|none|OK|none|n/a"]
    expect scenes.all_rows(admin, "/components") == ["main|none|1|0"]
  })
}

test "a body that isn't one set of 1 to 64 entries is refused whole" {
  with_server(() => {
    device = new_device(log_in("admin"), "d1")
    others = List.filled_by(64, i => "\"Bad{i}\":1").join(",")
    for wrong in [
      `{"versions":{"main":"9","main":"8"}}`,
      `{"versions":{"main":"9"},"versions":{"radio":"9"}}`,
      `{"versions":{"main":"9"}`,
      `{"versions":{"main":"9",` + others + "}}",
      `{"versions":{}}`,
      `{"versions":["main","9"]}`,
      `{"versions":null}`,
      `{"main":"9"}`,
      "[]",
      "",
    ] {
      expect device.post("/api/reports", wrong).status() == 400
    }

    expect boot(device, [("main", "9"), ("radio", "x".repeat(65_536))]).status() == 413
    expect not is_flagged(report(device, "main", "1"))
  })
}

test "only a device's current key reports, and a new key keeps the floors" {
  with_server(() => {
    admin = log_in("admin")
    first_key = new_device(admin, "d1")
    _ = report(first_key, "radio", "5")
    second_key = replace_key(admin, "d1")
    for stranger in [first_key, admin, anonymous()] {
      expect report(stranger, "radio", "9").status() == 401
    }

    expect report(second_key, "radio", "4").text_at("reports.0.floor") == "5"
    expect as_script(second_key).get("/devices").status() == 401

    _ = admin.post("/devices/d1/revoke", "", :form)
    expect report(second_key, "radio", "9").status() == 401
  })
}

test "a retry under the same idempotency key gets the first reply, and isn't saved again" {
  with_server(() => {
    admin = log_in("admin")
    device = new_device(admin, "d1")
    _ = report(device, "radio", "5")
    this_boot = device.with_header("idempotency-key", "boot-2")
    first = boot(this_boot, [("radio", "4"), ("main", "1")])
    scenes.set_baseline(admin, "radio", "2")
    retry = boot(this_boot, [("radio", "4"), ("main", "1")])
    expect retry.status() == 201 and retry.body == first.body
    expect scenes.listed_reports(admin, "/reports").size == 3
  })
}

// An old image can bring back the counter or the seed that the device's keys come from.
test "a rollback is flagged even under an idempotency key that the device has used" {
  with_server(() => {
    admin = log_in("admin")
    device = new_device(admin, "d1")
    _ = report(device.with_header("idempotency-key", "boot-1"), "radio", "3")
    _ = report(device.with_header("idempotency-key", "boot-2"), "radio", "4")

    version = each("3", "2")
    reply =
      report(device.with_header("idempotency-key", each("boot-1", "boot-2")), "radio", version)
    expect reply.status() == 201 and is_flagged(reply)
    expect scenes.listed_reports(admin, "/") == ["d1|radio|{version}|4|Rollback|none|n/a"]
  })
}

test "a late retry of a healthy boot is judged afresh, and counts as a recovery" {
  with_server(() => {
    admin = log_in("admin")
    device = new_device(admin, "SN-1")
    replies = [("A", "2.10"), ("B", "2.8"), ("A", "2.10")].map(((key, version)) => {
      report(device.with_header("idempotency-key", key), "radio", version)
    })

    expect Set.of(replies.map<Text>(reply => reply.text_at("reports.0.id"))).size == 3
    expect replies.map(is_flagged) == [false, true, false]
    expect listed_incidents(admin) == ["1|new|SN-1|radio|2.8|2.10|1|yes|"]
    expect scenes.act(admin, "close", 1, 1, "recovered") == 303
  })
}

test "a boot under a used idempotency key is saved whole if any of it is new" {
  with_server(() => {
    admin = log_in("admin")
    device = new_device(admin, "d1").with_header("idempotency-key", "always-the-same")
    _ = boot(device, [("radio", "3"), ("main", "3")])
    expect boot(device, [("radio", "3"), each(("main", "2"), ("main", "3.0"), ("loader", "3"))])
        .status()
      == 201
    expect scenes.listed_reports(admin, "/reports").size == 4
  })
}

test "a long or odd idempotency key works, and an empty one counts as none" {
  with_server(() => {
    admin = log_in("admin")
    key = each("", "é", "k".repeat(5_000))
    device = new_device(admin, "d1").with_header("idempotency-key", key)
    for _ in 0..2 { expect report(device, "radio", "3").status() == 201 }
    expect scenes.listed_reports(admin, "/reports").size == if key == "" { 2 } else { 1 }
  })
}

test "a boot with two idempotency keys is judged as if it had none" {
  with_server(() => {
    admin = log_in("admin")
    device = booted_device(admin, "SN-1")
    for count in 1..=2 {
      reply = post_under_keys(device, ["A", "A"], `{"versions":{"radio":"2.8"}}`)
      expect reply.status() == 201 and is_flagged(reply)
      expect listed_incidents(admin) == ["1|new|SN-1|radio|2.8|2.10|{count}|no|"]
    }

    expect scenes.all_rows(admin, "/refusals").is_empty()
  })
}

test "a retry that overlaps its first try is saved once, and is kept if either is acknowledged" {
  with_server(() => {
    admin = log_in("admin")
    device = new_device(admin, "d1")
    _ = report(device, "radio", "5")
    this_boot = device.with_header("idempotency-key", "boot-2")
    replies = simulate(() => tasks.map_index(2, _ => report(this_boot, "radio", "4")))

    saved = scenes.exported(admin).map<Text>(row => row[0])
    expect saved.size <= 1
    for reply in replies {
      if reply.end is :status(201) { expect saved == [reply.text_at("reports.0.id")] }
    }
  })
}

type Since = restart | next_day | new_device_key

test "a retry is known after a restart, but not after a day or under a new device key" {
  with_server(() => {
    admin = log_in("admin")
    var device = new_device(admin, "d1")
    first = report(device.with_header("idempotency-key", "boot-1"), "radio", "3")
    since = each(Since.all)
    match since {
      :restart => {
        power_loss()
        move_clock(23h)
        start([])
      }
      :next_day => move_clock(25h)
      :new_device_key => device = replace_key(admin, "d1")
    }

    again = report(device.with_header("idempotency-key", "boot-1"), "radio", "3")
    expect again.status() == 201 and (again.body == first.body) == (since is :restart)
  })
}

test "a device that's still rolled back under a new key gets a new incident" {
  with_server(() => {
    admin = log_in("admin")
    first_key = booted_device(admin, "SN-1").with_header("idempotency-key", "B")
    old_id = report(first_key, "radio", "2.8").text_at("reports.0.id")
    expect admin.post("/devices/SN-1/revoke", "", :form).status() == 303
    expect scenes.act(admin, "close", 1, 1, "revoked") == 303
    second_key = replace_key(admin, "SN-1").with_header("idempotency-key", "B")
    start([])

    reply = report(second_key, "radio", "2.8")
    new_id = reply.text_at("reports.0.id")
    expect is_flagged(reply) and new_id != old_id
    expect report(second_key, "radio", "2.8").text_at("reports.0.id") == new_id
    expect listed_incidents(admin) == ["2|new|SN-1|radio|2.8|2.10|1|no|"]
    expect scenes.exported(admin).map<Text>(row => row[8]) == ["1", "2"]
  })
}

test "one device's idempotency key can't hide another's rollback" {
  with_server(() => {
    admin = log_in("admin")
    (first, second) = (new_device(admin, "d1"), new_device(admin, "d2"))
    _ = report(second, "radio", "4")
    _ = report(first.with_header("idempotency-key", "boot-1"), "radio", "3")
    expect is_flagged(report(second.with_header("idempotency-key", "boot-1"), "radio", "3"))
  })
}

test "reports that race leave the highest as the floor, and are judged in the order they're saved" {
  with_server(() => {
    device = new_device(log_in("admin"), "d1")
    replies = simulate(only: [], () => tasks.map_index(3, i => report(device, "radio", "{i + 1}")))
    for i, reply in replies {
      id = reply.text_at("reports.0.id")
      expect is_flagged(reply)
        == replies[i + 1..].any(higher => higher.text_at("reports.0.id") < id)
    }

    expect report(device, "radio", "0").text_at("reports.0.floor") == "3"
  })
}

test "a busy server saves the report of a device that hangs up while it waits" {
  set_time_limit(120s)
  with_server(() => {
    admin = log_in("admin")
    crowd = List.filled_by(10, i => new_device(admin, "crowd-{i}"))

    // Each core has its own queue, and one may have room, so several devices try.
    devices = List.filled_by(8, i => new_device(admin, "d{i}"))
    for device in devices { _ = report(device, "radio", "5") }

    // The crowd has to fill the slots, so that their reports queue. With 400, it doesn't.
    began = Moment.from_ms(scenarios.checkpoint().at)
    set_disk_fault(:slow(5s))
    (_, replies) = tasks.all(
      () => tasks.map_index(1_100, i => report(crowd[i % 10], "radio", "1")),
      () => tasks.map_index(devices.size, i => {
        wait(1s)
        report(devices[i].with_timeout(1s), "radio", "4")
      }),
    )

    expect replies.all(reply => reply.end is :gave_up)
    set_disk_fault(:ok)
    wait(30s)
    expect scenes.listed_reports(admin, "/").sorted()
      == List.filled_by(8, i => "d{i}|radio|4|5|Rollback|none|n/a")

    // One that didn't queue would be dated before its device hung up.
    expect scenes.exported(admin).any(row => row[1] > "{began + 3s}")
  })
}

test "a device at its quota of components can still report those" {
  with_server(() => {
    device = new_device(log_in("admin"), "d1")
    components = List.filled_by(64, i => "c{i}")
    expect boot(device, components.map(name => (name[..], "2"))).status() == 201
    expect report(device, "extra", "1").status() == 409
    expect is_flagged(report(device, "c0", "1"))
  })
}

test "a device that reports too often has to wait, and doesn't hold up the others" {
  with_server(() => {
    admin = log_in("admin")
    (noisy, quiet) = (new_device(admin, "d1"), new_device(admin, "d2"))
    for _ in 0..600 { expect report(noisy, "radio", "2").status() == 201 }

    // It gains one every 6 s, so it may have a few left.
    expect List.filled_by(5, _ => report(noisy, "radio", "2").status()).has(429)
    expect report(quiet, "radio", "2").status() == 201
    wait(10s)
    expect is_flagged(report(noisy, "radio", "1"))
  })
}
