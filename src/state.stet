// The stored tables, and how a boot is recorded in them. Only this module edits a floor, a report
// or a refusal.
part state_rules

import server/saved_state { Tx }
import server/store
import ./access
import ./desk { Desk }
import ./fleet { Component, Device, Report, ReportIndexes, RetryKey, Standing, StandingIndexes }
import ./judging
import ./kept_refusals {
  EntriesRefusal, KeptEntry, LatestRefusals, RefusalIndexes, WholeReason, WholeRefusal,
}
import ./names { ComponentName }
import ./versions { Version }

pub type State {
  pub devices: store.Table<Text, Device> = store.Table(),
  pub components: store.Table<Text, Component> = store.Table(),

  // By device and component.
  pub readonly standings: store.Table<(Text, Text), Standing, store.InMemory, StandingIndexes> =
    store.Table(),

  // By id, which is the order of arrival. These pile up for good, so they're kept on disk.
  pub readonly reports: store.Table<Text, Report, store.OnDisk, ReportIndexes> = store.Table(),

  // By device.
  pub readonly refusals: store.Table<Text, LatestRefusals, store.InMemory, RefusalIndexes> =
    store.Table(),

  pub desk: Desk = Desk(),
}

pub State is store.Tables

pub fn State.new() -> State { State {} }

pub const database = saved_state.Database<State>.new()

pub const max_components_per_device = 64

pub fn State.baseline(self, component: Str) -> Version? { @components.get(component)?.baseline }

// Saves a report for each component, and returns them with their ids.
pub fn State.record_reports(
  edit self,
  edit tx: Tx,
  device: Str,
  versions: Map<ComponentName, Version>,
  retry_key: RetryKey?,
) -> List<(Text, Report)> {
  // Nothing is left out, and what's returned is what was saved.
  claim result.size == versions.size
  claim every name, _ in versions {
    any (_, report) in result { report.component == name }
  }

  claim every (id, report) in result {
    @reports.row(id) == report
      and report.device == device
      and versions.get(report.component) == report.version
      and @standings.row((device, report.component)) is some(latest)
      and latest.report_id == id
      and latest.version == report.version
  }

  // Each is judged by the floor and the baseline that this boot found.
  claim every (id, report) in result {
    (old self).reports.row(id) is none
      and report.floor == (old self).standings.row((device, report.component))?.floor
      and report.baseline == (old self).baseline(report.component)
      and @standings.row((device, report.component))?.floor
        == judging.floor_after(report.version, report.floor)
  }

  // The device's other components are left alone.
  claim every name: Text {
    if not versions.has(name) {
      @standings.row((device, name)) == (old self).standings.row((device, name))
    }
  }

  spec before = self
  var saved = List<(Text, Report)>()
  for component, version in versions {
    // Each component comes once, so each report meets the floor as it was before this boot.
    invariant every name: ComponentName {
      if _rest.has(name) {
        @standings.row((device, name)) == before.standings.row((device, name))
      }
    }

    invariant every (id, report) in saved {
      before.reports.row(id) is none and @reports.row(id) == report
    }

    invariant every name: Text { @baseline(name) == before.baseline(name) }
    invariant every id: Text {
      if before.reports.row(id) is not none { @reports.row(id) == before.reports.row(id) }
    }

    invariant every id: Text {
      if before.reports.row(id) is none and @reports.row(id) is some(report) {
        report.device == device
          and not _rest.has(report.component)
          and report.baseline == before.baseline(report.component)
          and report.floor == before.standings.row((device, report.component))?.floor
          and @standings.row((device, report.component))?.floor
            == judging.floor_after(report.version, report.floor)
      }
    }

    invariant @desk.is_filed_rightly(before.desk, @reports)

    saved.push(@record(edit tx, device, component, version, retry_key))
  }

  saved
}

// Saves one component's report, and moves the floor if that's called for.
fn State.record(
  edit self,
  edit tx: Tx,
  device: Str,
  component: Str,
  version: Version,
  retry_key: RetryKey? = none,
) -> (Text, Report) {
  // The file and the live stream need a new report to sort last. The store promises that of its own
  // ids, whatever the clock does.
  claim any saved_state.Tx.new_id(_) returned made { result.0 == made }

  // The desk is given unflagged reports too, since those are how an incident recovers.
  claim any Desk.file(_, filed_id, filed) returned _ { (filed_id, filed) == result }

  if not @components.has(component) { @components.insert(component, Component { baseline: none }) }

  id = tx.new_id()
  floor = @standings.get((device, component))?.floor
  report = Report {
    device,
    component,
    version,
    floor,
    baseline: @baseline(component),
    received_at: tx.now,
  }

  @reports.insert(id, report)
  @standings.put((device, component), Standing {
    floor: judging.floor_after(version, floor),
    report_id: id,
    version,
    reported_at: tx.now,
    retry_key,
  })

  @desk.file(id, report)
  (id, report)
}

// Keeps these in place of the device's earlier refused entries.
pub fn State.record_entries_refusal(
  edit self,
  edit tx: Tx,
  device: Str,
  take refused: List<KeptEntry>,
) {
  boot = EntriesRefusal { id: tx.new_id(), received_at: tx.now, entries: refused }
  @refusals.put(device, LatestRefusals { of_entries: boot, whole: @refusals.get(device)?.whole })
}

// Keeps this in place of the device's earlier boot that was refused whole.
pub fn State.record_whole_refusal(edit self, edit tx: Tx, device: Str, reason: WholeReason) {
  whole = WholeRefusal { id: tx.new_id(), received_at: tx.now, reason }
  @refusals.put(device, LatestRefusals { of_entries: @refusals.get(device)?.of_entries, whole })
}

// Whether what's kept already tells staff of a boot that's now refused whole. After a report it
// doesn't, since the refusal would seem to be over.
pub fn State.shows_refusal(self, device: Str, reason: WholeReason, now: Moment) -> Bool {
  kept = @refusals.get(device)?.whole else return false
  kept.reason == reason
    and 0s <= now - kept.received_at < 1m
    and @standings.all().under(device).values().all(latest => latest.report_id < kept.id)
}
