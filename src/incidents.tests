import server/scenarios { Reply, TestClient, move_clock, wait }
import ./scenes {
  all_rows, boot, counts_new, listed_incidents, log_in, new_device, next_page, refusal_warning,
  report, rolled_back_device, rows_of, with_server,
}

with scenarios

// The numbers of the incidents on all of a list's pages.
fn numbers(staff: TestClient, query: Str) -> List<Int> {
  all_rows(staff, "/incidents{query}").map(row => row.cut('|').0.to_int() else panic("a number"))
}

// The incidents that a page links to.
fn links(page: Reply) -> List<Text> {
  page.body.split_text("href='/incidents/").list()[1..].map<Text>(rest => rest.cut('\'').0)
}

test "an incident's row and its page have its facts, and the page has just its flagged reports" {
  with_server(() => {
    admin = log_in("admin")
    device = rolled_back_device(admin, "d1", ["radio", "loader"])
    for version in ["4.0", "7", "6"] {
      move_clock(1h)
      _ = report(device, "radio", version)
    }

    page = rows_of(admin.get("/incidents/1"))
    facts = page[0].split('|').list()
    expect facts[..7].join("|") == "1|new|d1|radio|4|7|3" and facts[9] == "no"
    expect facts[7].starts_with("2027-03-01 09:") and facts[8].starts_with("2027-03-01 12:")
    expect rows_of(admin.get("/incidents"))[0] == page[0]
    expect page[1..].map(row => row.split('|').list()[1..5].join("|"))
      == ["d1|radio|6|7", "d1|radio|4.0|5", "d1|radio|4|5"]
  })
}

test "only an alarm moves an incident to the top, even after the clock is set back" {
  with_server(() => {
    admin = log_in("admin")
    device = rolled_back_device(admin, "d1", ["radio", "loader"])
    move_clock(-1h)
    for (component, version, expected) in [
      ("radio", "4.0", [2, 1]),
      ("radio", "4.5", [2, 1]),
      ("radio", "3", [1, 2]),
      ("loader", "5", [1, 2]),
      ("loader", "4.5", [2, 1]),
    ] {
      _ = report(device, component, version)
      expect numbers(admin, "") == expected
    }
  })
}

test "the list's pages keep its filters" {
  with_server(() => {
    admin = log_in("admin")
    for n in 0..51 { _ = rolled_back_device(admin, "d{n}", ["a:b", "a:b2"]) }
    expect numbers(admin, "") == List.filled_by(102, i => 102 - i)
    expect numbers(admin, "?component=a:b&status=new") == List.filled_by(51, i => 101 - 2 * i)
    next = next_page(admin.get("/incidents?status=all")) else panic("there's more than a page")
    expect next.contains("status=all") and not admin.get("/incidents{next}").contains("/live.js")
  })
}

test "an incident's reports come a page at a time" {
  with_server(() => {
    admin = log_in("admin")
    device = new_device(admin, "d1")
    for n in reverse 0..=51 { _ = report(device, "radio", "{n}") }
    reports = all_rows(admin, "/incidents/1").filter(row => row.contains("Rollback"))
    expect reports.map<Text>(row => row.split('|').list()[3]) == List.filled_by(51, i => "{i}")
  })
}

test "a component filter is exact or blank, and a status has to be one of the five" {
  with_server(() => {
    admin = log_in("admin")
    _ = rolled_back_device(admin, "d1")
    for query in ["component=", "component=+", "component=radio", "status=open", "status=all"] {
      expect numbers(admin, "?{query}") == [1]
    }

    for name in ["rad", "Radio", "radio+", "radio%00", "%22%3E%3Cb%3E", "%00".repeat(9000)] {
      expect numbers(admin, "?component={name}").is_empty()
      expect not admin.get("/incidents?component={name}").body.contains("<b>")
    }

    for status in ["x", "", "New", "unclosed"] {
      expect admin.get("/incidents?status={status}").status() == 400
    }

    for number in ["0", "2", "-1", "x", "99999999999999999999"] {
      expect admin.get("/incidents/{number}").status() == 404
    }
  })
}

test "the dashboard counts the new incidents, and a device's page links to its own" {
  with_server(() => {
    admin = log_in("admin")
    expect counts_new(admin, 0)
    _ = rolled_back_device(admin, "d1", ["loader", "radio"])
    _ = rolled_back_device(admin, "d10")
    expect counts_new(admin, 3)
    expect links(admin.get("/devices/d1")) == ["1", "2"]
    expect links(admin.get("/devices/d10")) == ["3"]
  })
}

// ## Later boots that were refused

test "an unclosed incident's page warns of a boot that was refused after the latest report" {
  with_server(() => {
    admin = log_in("admin")
    device = scenes.booted_device(admin, "SN-1")
    for version in ["2.8", "2.10"] { _ = report(device, "radio", version) }
    _ = report(device, "main-image", "8-rc1")
    expect listed_incidents(admin) == ["1|new|SN-1|radio|2.8|2.10|1|yes|"]
    expect refusal_warning(admin, 1) is none

    _ = report(device, "radio", "2.8-rc1")
    expect refusal_warning(admin, 1) == "2027-03-01 09:00:00"
    expect admin.get("/incidents/1").body.contains("UTC. <a href='/devices/SN-1'>")

    // The second is within a minute of the first.
    for _ in 0..2 {
      _ = report(device, "radio", "2.10")
      expect refusal_warning(admin, 1) is none
      expect device.post("/api/reports", `{`).status() == 400
      expect refusal_warning(admin, 1) is not none
    }

    expect listed_incidents(admin) == ["1|new|SN-1|radio|2.8|2.10|1|yes|"]
    expect scenes.act(admin, "close", 1, 1, "reflashed") == 303
    expect refusal_warning(admin, 1) is none
  })
}

test "a refused name that only starts with the component's is no reason to warn" {
  with_server(() => {
    admin = log_in("admin")
    device = new_device(admin, "d1")
    longest = "c".repeat(64)
    for version in ["2", "1"] { _ = report(device, longest, version) }
    expect report(device, "{longest}c", "1").status() == 400
    expect refusal_warning(admin, 1) is none
    expect report(device, longest, "x").status() == 400
    expect refusal_warning(admin, 1) is not none
  })
}
