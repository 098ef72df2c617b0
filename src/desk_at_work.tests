// The incident desk at work, in six steps that run in order on one server.
import server/scenarios { TestClient, anonymous, kill, start }
import ./scenes {
  act, boot, counts_new, exported, is_flagged, listed_actions, listed_incidents, listed_reports,
  log_in, new_device, new_staff, removal_address, report, with_server,
}

with scenarios

data Cast {
  admin: TestClient,
  ann: TestClient,
  bob: TestClient,
  sn_1: TestClient,
  sn_2: TestClient,
}

fn Cast.numbers(self, query: Str = "") -> Text {
  listed_incidents(@admin, query).map(row => copy row.cut('|').0).join(", ")
}

fn Cast.incident_1(self) -> Text {
  listed_incidents(@admin, "?status=all").first_where(row => row.starts_with("1|")) else ""
}

fn Cast.repeated_boots_make_one_incident(self) {
  for _ in 0..2 { _ = report(@sn_1, "radio", "2.9") }
  for _ in 0..2 {
    _ = report(@sn_1.with_header("idempotency-key", "third"), "radio", "2.9")
  }

  for version in ["2.9", "2.10"] { _ = report(@sn_2, "radio", version) }
  expect listed_incidents(@ann)
    == ["2|new|SN-2|radio|2.9|2.10|1|yes|", "1|new|SN-1|radio|2.9|2.10|3|no|"]
  expect listed_reports(@ann, "/").size == 4 and counts_new(@admin, 2)
  expect exported(@ann).map<Text>(row => row[8]) == ["1", "1", "1", "2"]
}

fn Cast.more_of_the_same_is_no_alarm(self) {
  _ = report(@sn_1, "radio", "2.9.0")
  expect act(@ann, "acknowledge", 1, 3, "<b>asked the depot</b>") == 303
  _ = report(@sn_1, "radio", "2.9")
  expect @incident_1() == "1|acknowledged|SN-1|radio|2.9|2.10|5|no|ann"
  expect @ann.get("/incidents/1").body.contains("&lt;b&gt;asked the depot&lt;/b&gt;")
  expect act(@ann, "close", 1, 5, "done") == 409 and counts_new(@admin, 1)
}

fn Cast.a_lower_version_is_an_alarm(self) {
  _ = boot(@sn_1, [("radio", "2.8"), ("main-image", "7")])
  expect @incident_1() == "1|new|SN-1|radio|2.8|2.10|6|no|ann" and @numbers() == "3, 1, 2"
  expect [5, 7, 6].map(seen => act(@bob, "acknowledge", 1, seen)) == [409, 400, 303]
  expect @incident_1() == "1|acknowledged|SN-1|radio|2.8|2.10|6|no|bob" and @numbers() == "3, 2, 1"
  expect @numbers("?component=radio&status=new") == "2"
  expect @bob.get("/incidents?status=x").status() == 400
}

fn Cast.a_relapse_is_an_alarm(self) {
  _ = report(@sn_1, "radio", "2.11")
  expect @incident_1() == "1|acknowledged|SN-1|radio|2.8|2.10|6|yes|bob"
  for version in ["2.10", "2.11"] { _ = report(@sn_1, "radio", version) }
  expect @incident_1() == "1|new|SN-1|radio|2.8|2.11|7|yes|bob"
  expect act(@bob, "close", 1, 6, "reflashed") == 409
  expect act(@bob, "close", 1, 7, "   ") == 400
  expect act(@bob, "close", 1, 7, "reflashed") == 303
  expect act(@bob, "acknowledge", 1, 7) == 409
  expect listed_actions(@bob, 1) == [
    "acknowledged|ann|&lt;b&gt;asked the depot&lt;/b&gt;",
    "acknowledged|bob|",
    "closed|bob|reflashed",
  ]
}

fn Cast.a_closed_incident_stays_closed(self) {
  reply = report(@sn_1, "radio", "2.8")
  expect is_flagged(reply) and reply.text_at("reports.0.floor") == "2.11"
  expect @incident_1() == "1|closed|SN-1|radio|2.8|2.11|7|yes|bob"
  page = @ann.get("/devices/SN-1")
  expect [1, 2, 3, 4].filter(number => page.contains("href='/incidents/{number}'")) == [3, 4]
  expect @ann.get("/incidents/5").status() == 404
  for outsider in [anonymous(), @sn_1] {
    for address in ["/incidents", "/incidents/4", "/incidents.csv", "/incidents/live"] {
      expect outsider.get(address).header("location") == "/login"
    }

    expect act(outsider, "acknowledge", 4, 1) == 401
  }
}

fn Cast.a_scrapped_device_can_be_closed(self) {
  expect @ann.post("/devices/SN-1/revoke", "", :form).status() == 303
  expect act(@ann, "close", 3, 1, "scrapped") == 303
  expect @admin.post(removal_address(@admin, "ann"), "", :form).status() == 303
  kill()
  start([])
  expect listed_actions(@bob, 3) == ["closed|ann|scrapped"]
  expect exported(@bob, "/incidents.csv?status=all")
      .map(row => [0, 1, 6, 9, 10].map<Text>(at => row[at]).join(","))
    == ["1,closed,7,yes,bob", "2,new,1,yes,", "3,closed,1,no,ann", "4,new,1,no,"]
  expect exported(@bob, "/incidents.csv").map<Text>(row => row[0]) == ["2", "4"]
}

test "the desk follows two devices from their first rollbacks to a restart" {
  with_server(() => {
    admin = log_in("admin")
    cast = Cast {
      admin,
      ann: new_staff(admin, "ann"),
      bob: new_staff(admin, "bob"),
      sn_1: new_device(admin, "SN-1"),
      sn_2: new_device(admin, "SN-2"),
    }

    _ = boot(cast.sn_1, [("radio", "2.10"), ("main-image", "8")])
    _ = report(cast.sn_2, "radio", "2.10")
    cast.repeated_boots_make_one_incident()
    cast.more_of_the_same_is_no_alarm()
    cast.a_lower_version_is_an_alarm()
    cast.a_relapse_is_an_alarm()
    cast.a_closed_incident_stays_closed()
    cast.a_scrapped_device_can_be_closed()
  })
}
