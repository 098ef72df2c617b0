import server/scenarios
import ./scenes { listed_reports, log_in, new_device, report, set_baseline, with_server }

with scenarios

test "reports are listed newest first, as they were judged when they arrived" {
  with_server(() => {
    admin = log_in("admin")
    (first, second) = (new_device(admin, "d1"), new_device(admin, "d2"))
    set_baseline(admin, "radio", "2")
    _ = report(first, "radio", "2.10")
    _ = report(first, "radio", "2.9")
    _ = report(second, "main", "1")
    _ = report(first, "radio", "3")
    set_baseline(admin, "radio", "9")

    expected: List<Text> = [
      "d1|radio|3|2.10|OK|2|Meets",
      "d2|main|1|none|OK|none|n/a",
      "d1|radio|2.9|2.10|Rollback|2|Meets",
      "d1|radio|2.10|none|OK|2|Meets",
    ]

    expect listed_reports(admin, "/reports") == expected
    expect listed_reports(admin, "/devices/d2/reports") == expected[1..2]
    expect listed_reports(admin, "/components/radio/reports") == expected[..1] + expected[2..]
    expect listed_reports(admin, "/") == expected[2..3]
    expect admin.get("/").contains("<td>2027-03-01 09:00:00 UTC</td>")
    expect admin.get("/devices/d3/reports").status() == 404
    expect admin.get("/components/modem/reports").status() == 404
  })
}

test "a long list has each report on one page" {
  with_server(() => {
    admin = log_in("admin")
    device = new_device(admin, "d1")
    for n in reverse 0..=60 { _ = report(device, "radio", "{n}") }
    rollbacks = List.filled_by(60, n => "d1|radio|{n}|60|Rollback|none|n/a")
    expect scenes.rows_of(admin.get("/")).size == 50
    expect listed_reports(admin, "/") == rollbacks
    for path in ["/reports", "/devices/d1/reports", "/components/radio/reports"] {
      expect listed_reports(admin, path) == rollbacks + ["d1|radio|60|none|OK|none|n/a"]
    }
  })
}
