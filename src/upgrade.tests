// Starts the server on data from before there were incidents.
import server/saved_state { Tx }
import server/saved_state_disk
import server/scenarios { TestClient, anonymous, becomes_true, kill, start, start_command }
import server/store
import ./fleet { Component, Device, Report, ReportIndexes, Standing, StandingIndexes }
import ./judging
import ./kept_refusals { EntriesRefusal, KeptEntry }
import ./main
import ./scenes { act, exported, listed_incidents, listed_refusals, log_in, replace_key, report }
import ./version_samples { version }

with scenarios

// The tables as they were before there were incidents.
type OldState {
  devices: store.Table<Text, Device> = store.Table(),
  components: store.Table<Text, Component> = store.Table(),
  standings: store.Table<(Text, Text), Standing, store.InMemory, StandingIndexes> = store.Table(),
  reports: store.Table<Text, Report, store.OnDisk, ReportIndexes> = store.Table(),
  refusals: store.Table<Text, EntriesRefusal, store.InMemory, OldRefusalIndexes> = store.Table(),
}

OldState is store.Tables

data OldRefusalIndexes { arrival: store.Index<Text> }

OldRefusalIndexes is store.Indexes<Text, EntriesRefusal> {
  fn add_keys(edit self, _device: Text, boot: EntriesRefusal) { @arrival.add(boot.id) }
}

OldState is saved_state.Stored {
  keeps_members = true
  fn rules(_before: OldState, _after: OldState, edit _tx: Tx) {}
}

const old_database = saved_state.Database<OldState>.new()

// `sent` is as in "SN-8@5", and is a report of the radio. With x for its version, it's refused.
fn OldState.record(edit self, edit tx: Tx, sent: Str) {
  (device, written) = sent.cut('@')
  if written == "x" {
    entries = [KeptEntry("radio", "x", :bad_version)]
    return @refusals.put(device, EntriesRefusal { id: tx.new_id(), received_at: tx.now, entries })
  }

  (id, reported) = (tx.new_id(), version(written else ""))
  floor = @standings.get((device, "radio"))?.floor
  @devices.put(device, Device { enrolled_at: tx.now, key_id: none })
  @components.put("radio", Component { baseline: none })
  @reports.insert(id, Report {
    device,
    component: "radio",
    version: reported,
    floor,
    baseline: none,
    received_at: tx.now,
  })

  @standings.put((device, "radio"), Standing {
    floor: judging.floor_after(reported, floor),
    report_id: id,
    version: reported,
    reported_at: tx.now,
  })
}

fn save_as_old_release(sent: [Text]) {
  with saved_state.Store = saved_state_disk.open(old_database) {
    old_database.change(rules.no_caller(), (state, tx) => {
      for one in sent { state.record(edit tx, one) }
    })
  }
}

// Given arguments, it saves those and exits. Otherwise it's the server.
fn either_release() -> u8 {
  sent = Env.args().map<Text>(arg => "{arg}")
  if sent.is_empty() { return main.main() }
  save_as_old_release(sent) catch _ { return 1 }
  0
}

fn with_old_data(sent: Str, scene: fn()) {
  settings = ["DATA=data", "ADMIN_NAME=admin", "ADMIN_PASSWORD=admin-password"]
  scenarios.run(either_release, autostart: false, settings, () => {
    expect start_command(sent).wait_for_exit(1m) == 0
    scene()
  })
}

// SN-8 rolls back, recovers and relapses. SN-9 boots twice rolled back, and then recovers.
const old_reports = "SN-8@5 SN-9@5 SN-8@4 SN-9@4 SN-8@5 SN-8@4 SN-9@4 SN-9@5"

fn check_old_reports_are_filed(admin: TestClient) {
  expect listed_incidents(admin) == ["1|new|SN-8|radio|4|5|2|no|", "2|new|SN-9|radio|4|5|2|yes|"]
  expect exported(admin).map<Text>(row => row[8]) == ["1", "2", "1", "2"]
}

test "old data gets the incidents that the rules would have made, and a restart changes nothing" {
  with_old_data(old_reports, () => {
    start([])
    admin = log_in("admin")
    check_old_reports_are_filed(admin)
    expect act(admin, "acknowledge", 1, 1) == 409 and act(admin, "acknowledge", 2, 1) == 303

    // A new report joins the old incident.
    device = replace_key(admin, "SN-8")
    _ = report(device, "radio", "3")
    files = (exported(admin), exported(admin, "/incidents.csv"))
    kill()
    start([])
    expect (exported(admin), exported(admin, "/incidents.csv")) == files
    expect listed_incidents(admin)
      == ["1|new|SN-8|radio|3|5|3|no|", "2|acknowledged|SN-9|radio|4|5|2|yes|admin"]
  })
}

test "whatever fails during the upgrade, each old report is filed once" {
  with_old_data(old_reports, () => {
    simulate(() => start([]))

    // With its tasks in another order, `start` may return before the server has begun to run.
    expect becomes_true(2s, () => anonymous().get("/healthz").end is :status(200))
    check_old_reports_are_filed(log_in("admin"))
  })
}

test "old refused entries keep their order, and a boot that's refused whole joins them" {
  with_old_data("SN-8@5 SN-9@5 SN-9@x SN-8@x", () => {
    start([])
    admin = log_in("admin")
    device = replace_key(admin, "SN-9")
    expect listed_refusals(admin) == ["SN-8|radio = x bad_version|", "SN-9|radio = x bad_version|"]

    expect device.post("/api/reports", "").status() == 400
    start([])
    first = listed_refusals(admin)[0]
    expect first.starts_with("SN-9|radio = x bad_version") and first.ends_with("|unreadable")
  })
}
