import tasks
import server/scenarios { TestClient, set_disk_fault, wait }
import ./scenes { booted_device, log_in, report, warns_of_saving, with_server }

with scenarios

fn is_warned(staff: TestClient) -> Bool {
  answers = ["/", "/incidents"].map(address => warns_of_saving(staff.get(address)))
  expect answers[0] == answers[1]
  answers[0]
}

fn report_count(staff: TestClient) -> Int { scenes.listed_reports(staff, "/reports").size }

table Disk | fault: scenarios.DiskFault {
  working  | :ok
  full     | :full
  failing  | :error
}

// `retries` repeats the device's latest report of its loader, and `staff_write` isn't a boot.
type Event = reports | rolls_back | retries | bad_entry | staff_write

// Returns whether it was a boot that got a server's error.
fn Event.is_lost(self, staff: TestClient, device: TestClient) -> Bool {
  reply = match self {
    :reports => report(device, "radio", "2.10")
    :rolls_back => report(device, "radio", "2.8")
    :retries => report(device.with_header("idempotency-key", "A"), "loader", "1")
    :bad_entry => report(device, "radio", "x")
    :staff_write => staff.post("/baselines", "component=radio&baseline=1", :form)
  }

  self is not :staff_write and reply.status() >= 500
}

fn play(steps: [(Disk, Event)]) {
  with_server(() => {
    admin = log_in("admin")
    device = booted_device(admin, "d1")
    expect not Event.retries.is_lost(admin, device)

    // How many reports there were when a boot was last lost.
    var lost_after: Int? = none
    for (disk, event) in steps {
      set_disk_fault(disk.fault, optional: true)
      if event.is_lost(admin, device) { lost_after = report_count(admin) }
      expect is_warned(admin) == (lost_after == report_count(admin))

      // The store recovers by itself, which is no reason for the warning to go.
      set_disk_fault(:ok)
      wait(1m)
      expect is_warned(admin) == (lost_after == report_count(admin))
    }
  })
}

type Steps = List<(Disk, Event)> where it.size <= 12

test "staff are warned exactly while no report has been saved since a boot was lost" (
  steps: Steps,
) {
  set_time_limit(120s)
  play(steps)
}

test "staff are warned of each kind of boot that each fault stops" {
  set_time_limit(120s)
  play([
    (each(:full, :failing), each(Event.all)),
    (:working, :retries),
    (:working, :bad_entry),
    (:working, :staff_write),
    (:working, :reports),
    (:full, :reports),
  ])
}

test "when boots overlap as the disk fails, the warning outlasts those that were saved" {
  with_server(() => {
    admin = log_in("admin")
    devices = List.filled_by(3, i => booted_device(admin, "d{i}"))
    set_disk_fault(:error_after(each(0..3)))
    statuses = tasks.map_index(3, i => {
      List.filled_by(2, _ => report(devices[i], "radio", "2.8").status())
    })

    expect statuses.any(sent => sent.has(503)) and is_warned(admin)
    set_disk_fault(:ok)
  })
}

test "a boot that's refused whole brings the warning if it can't be kept, and never ends it" {
  with_server(() => {
    admin = log_in("admin")
    device = booted_device(admin, "d1")
    for fault in [scenarios.DiskFault.full, scenarios.DiskFault.ok] {
      set_disk_fault(fault)
      wait(5s)
      expect device.post("/api/reports", "").status() == 400 and is_warned(admin)
    }

    expect scenes.whole_refusals(admin.get("/refusals")) == ["unreadable"]
  })
}
