import server/scenarios
import ./scenes { has_row, is_flagged, log_in, new_device, report, with_server }

with scenarios

test "meeting the baseline and being a rollback are judged separately" {
  with_server(() => {
    admin = log_in("admin")
    device = new_device(admin, "d1")
    scenes.set_baseline(admin, "radio", "2.5")
    for (version, is_rollback, meets) in [
      ("2.0", false, false),
      ("2.10", false, true),
      ("2.9", true, true),
      ("2.4", true, false),
    ] {
      reply = report(device, "radio", version)
      expect is_flagged(reply) == is_rollback
      expect reply.json_at("reports.0.meets_baseline") == "{meets}"
    }
  })
}

test "raising, lowering or clearing a baseline doesn't move a floor" {
  with_server(() => {
    admin = log_in("admin")
    device = new_device(admin, "d1")
    _ = report(device, "radio", "5")
    for (baseline, meets) in [("9", "false"), ("1", "true"), ("", "null")] {
      scenes.set_baseline(admin, "radio", baseline)
      expect is_flagged(report(device, "radio", "4"))
      reply = report(device, "radio", "5")
      expect not is_flagged(reply) and reply.json_at("reports.0.meets_baseline") == meets
    }
  })
}

test "a bad baseline is refused, and the old one stays" {
  with_server(() => {
    admin = log_in("admin")
    scenes.set_baseline(admin, "radio", "2")
    for form in ["component=radio&baseline=two", "component=radio", "component=Radio&baseline=3"] {
      expect admin.post("/baselines", form, :form).status() == 400
    }

    expect scenes.rows_of(admin.get("/components")) == ["radio|2|0|0"]
    expect admin.get("/components/modem").status() == 404
  })
}

test "the pages show each device's latest report against today's baseline" {
  with_server(() => {
    admin = log_in("admin")
    (first, second) = (new_device(admin, "d1"), new_device(admin, "d2"))
    _ = (
      report(first, "radio", "2.10"),
      report(first, "radio", "2.9"),
      report(second, "radio", "1"),
    )
    scenes.set_baseline(admin, "radio", "2")
    expect has_row(admin.get("/components"), "radio|2|2|1")
    expect has_row(admin.get("/components/radio"), "d1|2.9|2.10|Rollback|2|Meets|")
    expect has_row(admin.get("/components/radio"), "d2|1|1|OK|2|Below|")
    expect has_row(admin.get("/devices/d1"), "radio|2.9|2.10|Rollback|2|Meets|")
    expect has_row(admin.get("/devices"), "d1|1|1|") and has_row(admin.get("/devices"), "d2|1|0|")

    _ = report(first, "radio", "2.10")
    expect has_row(admin.get("/components"), "radio|2|2|0")
  })
}

test "a component's devices come a page at a time, with their ids in order as text" {
  with_server(() => {
    admin = log_in("admin")
    for n in 1..=51 { _ = scenes.booted_device(admin, "SN-{n}") }
    first = admin.get("/components/radio")
    ids = scenes.rows_of(first).map<Text>(row => row.cut('|').0)
    expect ids.size == 50 and ids[..3] == ["SN-1", "SN-10", "SN-11"] and ids[49] == "SN-8"

    second = admin.get("/components/radio{scenes.next_page(first) else panic("there are 51")}")
    expect scenes.rows_of(second).size == 1 and has_row(second, "SN-9|")
    expect scenes.next_page(second) is none
  })
}
