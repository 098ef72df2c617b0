// The stored rows for devices, components, floors and reports, and their indexes.
import server/store
import ./judging
import ./versions { is_lower, Version }

// `key_id` names the device's one key, and is none once that's revoked. It sorts after the ids of
// the reports from before that key, whatever the clock does.
pub data Device { enrolled_at: Moment, key_id: Text? }

pub data Component { baseline: Version? }

// The hash of a boot's Idempotency-Key header, which may be any size.
pub type RetryKey = [u8; 32]

// Where one device stands with one component: its floor, and its latest report.
pub data Standing {
  floor: Version,
  report_id: Text,
  version: Version,
  reported_at: Moment,
  retry_key: RetryKey? = none,
}

pub fn Standing.is_rolled_back(self) -> Bool {
  claim result == is_lower(@version, @floor)

  judging.is_rollback(@version, @floor)
}

// `rolled_back` has the component too, but only while the latest report is a rollback.
pub data StandingIndexes { component: store.Index<Text>, rolled_back: store.Index<Text> }

pub StandingIndexes is store.Indexes<(Text, Text), Standing> {
  fn add_keys(edit self, key: (Text, Text), standing: Standing) {
    claim gains(old @component, @component, key.1, true)
    claim gains(old @rolled_back, @rolled_back, key.1, is_lower(standing.version, standing.floor))

    (_, component) = key
    @component.add(component)
    if standing.is_rolled_back() { @rolled_back.add(component) }
  }
}

// One component's version at one boot, with the floor and the baseline as they were when that
// arrived. The verdicts are worked out from those, so they can't disagree with them.
pub data Report {
  device: Text,
  component: Text,
  version: Version,
  floor: Version?,
  baseline: Version?,
  received_at: Moment,
}

pub fn Report.is_rollback(self) -> Bool {
  claim result == (@floor is some(floor) and is_lower(@version, floor))

  judging.is_rollback(@version, @floor)
}

pub fn Report.meets_baseline(self) -> Bool? {
  claim result == @baseline.map(baseline => not is_lower(@version, baseline))

  judging.meets_baseline(@version, @baseline)
}

// `rollback` has only the flagged reports, under their own ids.
pub data ReportIndexes {
  device: store.Index<Text>,
  component: store.Index<Text>,
  rollback: store.Index<Text>,
}

pub ReportIndexes is store.Indexes<Text, Report> {
  fn add_keys(edit self, id: Text, report: Report) {
    claim gains(old @device, @device, report.device, true)
    claim gains(old @component, @component, report.component, true)

    // The dashboard, its stream and the incident desk's file all read this one.
    claim gains(
      old @rollback,
      @rollback,
      id,
      report.floor is some(floor) and is_lower(report.version, floor),
    )

    @device.add(report.device)
    @component.add(report.component)
    if report.is_rollback() { @rollback.add(id) }
  }
}

// Whether a row was put in an index under `key` if it `belongs` there, and under nothing else.
pub spec fn gains(
  before: store.Index<Text>,
  after: store.Index<Text>,
  key: Text,
  belongs: Bool,
) -> Bool {
  every other: Text {
    after.has(other) == (before.has(other) or (belongs and other == key))
  }
}
