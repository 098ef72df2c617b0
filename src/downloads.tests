import tasks
import server/saved_state
import server/scenarios { move_clock }
import ./names { ComponentName }
import ./scenes { exported, log_in, new_device, report, set_baseline, with_server }
import ./version_samples { version }
import ./versions { Version }

with scenarios

test "with no rollbacks, the file has just its headings" {
  with_server(() => {
    file = log_in("admin").get("/rollbacks.csv")
    expect file.header("content-type") == "text/csv; charset=utf-8"
    expect file.header("content-disposition").contains("rollbacks.csv")
    expect file.body
      == "\u{feff}report_id,received_at,device,component,version,floor,baseline,meets_baseline,incident\r\n"
  })
}

test "the file has the flagged reports alone, oldest first, with versions that a spreadsheet keeps" {
  with_server(() => {
    admin = log_in("admin")
    device = new_device(admin, "d1")
    _ = report(device, "radio", "2.10")
    first_id = report(device, "radio", "2.9").text_at("reports.0.id")
    set_baseline(admin, "radio", "2.5")
    for version in ["2.8", "2.20", "1"] { _ = report(device, "radio", version) }

    rows = exported(admin)
    expect rows[0][0] == first_id and rows[0][1].starts_with("2027-03-01T09:00:")
    expect rows.map(row => row[2..].join("|")) == [
      "'d1|radio|'2.9|'2.10|||1", "'d1|radio|'2.8|'2.10|'2.5|yes|1", "'d1|radio|1|'2.20|'2.5|no|1",
    ]
  })
}

test "each device's component has its own incident, and a boot's are numbered in the order sent" {
  with_server(() => {
    admin = log_in("admin")
    devices = [new_device(admin, "d1"), new_device(admin, "d2")]
    for device in devices { _ = scenes.boot(device, [("loader", "5"), ("radio", "5")]) }
    _ = scenes.boot(devices[1], [("radio", "4"), ("loader", "4")])
    _ = report(devices[0], "radio", "4")
    _ = scenes.boot(devices[1], [("loader", "3"), ("radio", "4")])
    expect exported(admin).map(row => "{row[2]} {row[3]} {row[8]}")
      == ["'d2 radio 1", "'d2 loader 2", "'d1 radio 3", "'d2 loader 2", "'d2 radio 1"]
  })
}

test "a name that a spreadsheet would take for a date, a time or a number is marked as text" {
  with_server(() => {
    admin = log_in("admin")
    id = each("MAR12", "DEC-2027", "1-Jan", "3pm", "1E5", "007", "00:11:22:33:44:55")
    component = id.lower_ascii()
    device = new_device(admin, id)
    for version in ["2", "1"] { _ = report(device, component, version) }
    expect exported(admin)[0][2..4] == ["'{id}", "'{component}"]
  })
}

test "a file of several batches has each rollback once" {
  with_server(() => {
    admin = log_in("admin")
    device = new_device(admin, "d1")
    components = List.filled_by(50, i => "c{i}")
    count = each(10, 11)
    for n in reverse 0..=count {
      version = "{n}"
      _ = scenes.boot(device, components.map(name => (name[..], version[..])))
    }

    ids = exported(admin).map<Text>(row => row[0])
    expect ids.size == count * 50 and Set.of(ids).size == ids.size and ids.is_sorted()
  })
}

test "rollbacks that arrive during a download neither hide nor repeat another" {
  with_server(() => {
    admin = log_in("admin")
    device = new_device(admin, "d1")
    components = List.filled_by(64, i => "c{i}")
    for n in reverse 0..=8 {
      version = "{n}"
      _ = scenes.boot(device, components.map(name => (name[..], version[..])))
    }

    move_clock(-1h)
    (during, _) = simulate(only: [], () => {
      tasks.all(() => exported(admin), () => tasks.map_index(2, _ => report(device, "c0", "0")))
    })

    afterward = exported(admin)
    expect afterward.size == 514 and during.size >= 512 and during == afterward[..during.size]
  })
}

test "the file of incidents has their facts, in cells that a spreadsheet keeps" {
  with_server(() => {
    admin = log_in("admin")
    device = new_device(admin, "SN-1")
    for version in ["2.10", "2.9"] { _ = report(device, "mar12", version) }
    move_clock(1h)
    _ = report(device, "mar12", "2.9.0")
    expect scenes.act(scenes.new_staff(log_in("admin"), "dec1"), "acknowledge", 1, 2) == 303

    file = admin.get("/incidents.csv")
    expect file.header("content-type") == "text/csv; charset=utf-8"
    expect file.header("content-disposition").contains("incidents.csv")
    expect file.body.starts_with(
      "\u{feff}incident,status,device,component,lowest_version,floor,reports,first_at,last_at,recovered,handler\r\n"
    )
    expect exported(admin, "/incidents.csv").map(row => row.map(cell => cell.cut(':').0).join(","))
      == ["1,acknowledged,'SN-1,'mar12,'2.9,'2.10,2,2027-03-01T09,2027-03-01T10,no,'dec1"]
  })
}

test "the file of incidents takes the list's filters, even where 500 in a row don't match" {
  with_server(() => {
    admin = log_in("admin")
    components = List.filled_by(64, i => "c{i}")
    for n in 0..8 {
      device = new_device(admin, "d{n}")
      for version in ["2", "1"] {
        _ = scenes.boot(device, components.map(name => (name[..], version[..])))
      }
    }

    expect scenes.act(admin, "acknowledge", 505, 1) == 303
    for (query, numbers) in [
      ("", List.filled_by(512, i => "{i + 1}")),
      ("component=c1", List.filled_by(8, i => "{64 * i + 2}")),
      ("status=acknowledged", ["505"]),
      ("status=closed", []),
    ] {
      expect exported(admin, "/incidents.csv?{query}").map<Text>(row => row[0]) == numbers
    }

    expect admin.get("/incidents.csv?status=x").status() == 400
    expect admin.get("/incidents?component=c1&status=new")
      .contains("/incidents.csv?component=c1&status=new")
  })
}

type Part = loader | radio
type Limit = Int where 1 <= it <= 3

// Each incident has a device of its own. `verb` is what staff have done to it.
fn state_with(incidents: [(Part, triage.Verb?)]) -> State {
  var state = State(), tx = saved_state.fake_tx("key:k1", Moment.epoch())
  for index, (part, verb) in incidents {
    for reported in ["2", "1"] {
      entries = Map.of_pairs<ComponentName, Version>([(part.name, version(reported))])
      _ = state.record_reports(edit tx, "d{index}", entries, none)
    }

    action = triage.Action {
      verb: verb else continue,
      seen: 1,
      note: "x",
      author: "ann",
      at: tx.now,
    }

    expect state.desk.act(index + 1, action, is_revoked: true) is none
  }

  state
}

test "each batch of a file is the next incidents that match, however many lie between them" (
  incidents: List<(Part, triage.Verb?)>,
  limit: Limit,
) {
  state = state_with(incidents)
  for component in ["", " ", "radio", "rad", "modem"] {
    for status in ["open", "new", "acknowledged", "closed", "all"] {
      var matching = List<Text>()
      for index, (part, verb) in incidents {
        word = match verb {
          none => "new"
          some(:acknowledge) => "acknowledged"
          some(:close) => "closed"
        }

        if (component.is_blank() or component == part.name)
            and (status == word or status == "all" or (status == "open" and word != "closed")) {
          matching.push("{index + 1}")
        }
      }

      var last = 0
      for expected in matching.chunks(limit) {
        batch = incidents_after(state, last, Filter { component, status }, limit)
          else panic("there's more to send")
        expect csv.rows(batch.lines, ',').map<Text>(row => row[0]) == expected
        last = batch.last
      }

      expect incidents_after(state, last, Filter { component, status }, limit) is none
    }
  }
}
