import tasks
import server/scenarios { TestClient, set_disk_fault, wait }
import ./scenes { booted_device, log_in, report, warns_of_saving, with_server }

with scenarios

fn is_warned(staff: TestClient) -> Bool {
  answers = ["/", "/incidents"].map(address => warns_of_saving(staff.get(address)))
  expect answers[0] == answers[1]
  answers[0]
}

fn report_count(staff: TestClient) -> Int { scenes.listed_reports(staff, "/reports").size }

table Disk | fault: scenarios.DiskFault {
  working  | :ok
  full     | :full
  failing  | :error
}

// `retries` repeats the device's latest report of its loader, and `staff_write` isn't a boot.
type Event = reports | rolls_back | retries | bad_entry | staff_write

// Returns whether it was a boot that got a server's error.
fn Event.is_lost(self, staff: TestClient, device: TestClient) -> Bool {
  reply = match self {
    :reports => report(device, "radio", "2.10")
    :rolls_back => report(device, "radio", "2.8")
    :retries => report(device.with_header("idempotency-key", "A"), "loader", "1")
    :bad_entry => report(device, "radio", "x")
    :staff_write => staff.post("/baselines", "component=radio&baseline=1", :form)
  }

  self is not :staff_write and reply.status() >= 500
}

fn play(steps: [(Disk, Event)]) {
  with_server(() => {
    admin = log_in("admin")
    device = booted_device(admin, "d1")
    expect not Event.retries.is_lost(admin, device)

    // How many reports there were when a boot was last lost.
    var lost_after: Int? = none
    for (disk, event) in steps {
      set_disk_fault(disk.fault, optional: true)
      if event.is_lost(admin, device) { lost_after = report_count(admin) }
      expect is_warned(admin) == (lost_after == report_count(admin))

      // The store recovers by itself, which is no reason for the warning to go.
      set_disk_fault(:ok)
      wait(1m)
      expect is_warned(admin) == (lost_after == report_count(admin))
    }
  })
}

test "staff are warned exactly while no report has been saved since a boot was lost" (
  steps: List<(Disk, Event)>,
) {
  set_time_limit(120s)
  play(steps)
}

test "staff are warned of each kind of boot that each fault stops" {
  set_time_limit(120s)
  play([
    (each(:full, :failing), each(Event.all)),
    (:working, :retries),
    (:working, :bad_entry),
    (:working, :staff_write),
    (:working, :reports),
    (:full, :reports),
  ])
}
