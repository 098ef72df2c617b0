// What a boot's entries do to the stored data. All of it happens in one change.
import server/saved_state { Tx }
import ./entries { Entries, Value }
import ./fleet { RetryKey }
import ./kept_refusals { KeptEntry, LatestRefusals }
import ./names { ComponentName }
import ./receipts { Receipt, Verdict, verdict }
import ./retries { predates_key, repeats }
import ./state { State }
import ./versions { is_lower, Version }

// Saves the entries that are accepted as reports, and keeps the others for staff to see.
pub fn screen_and_save(
  edit state: State,
  edit tx: Tx,
  device: Str,
  sent: Entries,
  retry_key: RetryKey?,
) -> Receipt {
  // Whatever else the boot holds, a version below its floor is flagged, unless it's a retry of the
  // device's latest report.
  claim every name, value in sent {
    if ComponentName.of(name) is not none
        and value.version() is some(version)
        and (old state).standings.row((device, name)) is some(was)
        and is_lower(version, was.floor) {
      repeats(was, version, retry_key)
        or is_newly_flagged(old state, state, result.reports, name, version)
    }
  }

  // Staff may have closed its incident when they revoked the old key, so under a new one, a
  // component's first version below its floor is always flagged afresh.
  claim every name, value in sent {
    if ComponentName.of(name) is not none
        and value.version() is some(version)
        and (old state).standings.row((device, name)) is some(was)
        and is_lower(version, was.floor)
        and predates_key(was, (old state).devices.row(device)) {
      is_newly_flagged(old state, state, result.reports, name, version)
    }
  }

  // No entry goes unseen: it becomes the component's latest report, or it's kept as refused.
  claim every name, value in sent {
    (value.version() is some(version) and state.standings.row((device, name))?.version == version)
      or is_kept(state.refusals.row(device), name, value)
  }

  // A refused entry is kept and moves no floor, and a boot with none clears nothing.
  claim if result.refused is some(refused) {
    every entry in refused {
      sent.get(entry.component) is some(value)
        and is_kept(state.refusals.row(device), entry.component, value)
        and state.standings.row((device, entry.component))
          == (old state).standings.row((device, entry.component))
    }
  } else {
    state.refusals.row(device) == (old state).refusals.row(device)
  }

  entries.Screened { accepted, refused } = entries.screen(state, device, sent)
  var receipt = save_unless_retry(edit state, edit tx, device, accepted, retry_key)
  if refused.is_empty() { return receipt }

  state.record_entries_refusal(edit tx, device, refused.map(entry => {
    KeptEntry(entry.component, sent[entry.component].written(), entry.reason)
  }))

  receipt.refused = refused
  receipt
}

// A retry gets the receipt of its first try, and any other boot gets new reports.
fn save_unless_retry(
  edit state: State,
  edit tx: Tx,
  device: Str,
  versions: Map<ComponentName, Version>,
  retry_key: RetryKey?,
) -> Receipt {
  // Retry or not, each version ends up as the device's latest, and it's told of that report.
  claim result.device == device and result.reports.size == versions.size
  claim every name, version in versions {
    any told in result.reports { tells_latest(state, device, name, version, told) }
  }

  claim every name, version in versions {
    if (old state).standings.row((device, name)) is some(was) and is_lower(version, was.floor) {
      (repeats(was, version, retry_key) and not predates_key(was, (old state).devices.row(device)))
        or is_newly_flagged(old state, state, result.reports, name, version)
    }
  }

  claim every name: Text {
    if not versions.has(name) {
      state.standings.row((device, name)) == (old state).standings.row((device, name))
    }
  }

  if retry_key is some(sent_key)
      and retries.first_receipt(state, tx.now, device, versions, sent_key) is some(receipt) {
    return receipt
  }

  save_as_new(edit state, edit tx, device, versions, retry_key)
}

// Saves a boot's reports, and returns what to tell the device.
fn save_as_new(
  edit state: State,
  edit tx: Tx,
  device: Str,
  versions: Map<ComponentName, Version>,
  retry_key: RetryKey?,
) -> Receipt {
  claim result.device == device and result.reports.size == versions.size
  claim every name, _ in versions {
    any told in result.reports { told.component == name }
  }

  // The device is never told of a report, a floor or a verdict other than the one that's saved.
  claim every told in result.reports {
    versions.get(told.component) == told.version
      and state.reports.row(told.id) is some(report)
      and told == verdict(told.id, report)
      and state.standings.row((device, told.component))?.floor == told.floor
  }

  claim every told in result.reports {
    told.rollback
        == ((old state).standings.row((device, told.component)) is some(standing)
          and is_lower(told.version, standing.floor))
      and told.baseline == (old state).baseline(told.component)
  }

  saved = state.record_reports(edit tx, device, versions, retry_key)
  Receipt { device, reports: saved.map(((id, report)) => verdict(id, report)) }
}

// ## For claims

// Whether a new report of this version was saved as a rollback, and the device is told so.
spec fn is_newly_flagged(
  before: State,
  after: State,
  reports: [Verdict],
  component: Text,
  version: Version,
) -> Bool {
  any told in reports {
    told.component == component
      and told.version == version
      and told.rollback
      and before.reports.row(told.id) is none
      and after.reports.row(told.id) is some(report)
      and told == verdict(told.id, report)
  }
}

spec fn is_kept(kept: LatestRefusals?, name: Text, value: Value) -> Bool {
  kept?.of_entries is some(boot) and any entry in boot.entries {
    entry.name == name.first_chars(64) and entry.value == value.written().first_chars(64)
  }
}

spec fn tells_latest(
  state: State,
  device: Text,
  component: Text,
  version: Version,
  told: Verdict,
) -> Bool {
  state.standings.row((device, component)) is some(latest)
    and latest.version == version
    and state.reports.row(latest.report_id) is some(report)
    and told == verdict(latest.report_id, report)
}
