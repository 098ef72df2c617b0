// Which boots are retries. A retry gets its first reports again, and they aren't saved twice.
import sha256
import server/http { Request }
import ./fleet { Device, RetryKey, Standing }
import ./names { ComponentName }
import ./receipts { Receipt, Verdict, verdict }
import ./state { State }
import ./versions { Version }

pub fn retry_key_of(request: Request) -> RetryKey? {
  // The library refuses a header that's sent more than once, but that mustn't hide a rollback.
  sent = try (request.header_bytes("idempotency-key") catch _ { none })
  if sent.is_empty() { none } else { sha256.sha256(sent) }
}

// After this, even a device whose key never changes has a boot saved again.
const retry_window = 24h

// Returns what the device was told before, if this boot is a retry. It's one only if each of its
// components' latest reports has this version, came under this Idempotency-Key, is recent, and came
// after the device was issued its present key.
pub fn first_receipt(
  state: State,
  now: Moment,
  device: Str,
  versions: Map<ComponentName, Version>,
  retry_key: RetryKey,
) -> Receipt? {
  claim if result is not none {
    every name, version in versions {
      state.standings.row((device, name)) is some(latest)
        and repeats(latest, version, retry_key)
        and not predates_key(latest, state.devices.row(device))
    }
  }

  device_key_id = try state.devices.get(device)?.key_id
  var reports = List<Verdict>()
  for component, version in versions {
    latest = try state.standings.get((device, component))
    is_same = latest.retry_key == retry_key and latest.version == version
    is_recent = now - latest.reported_at < retry_window
    is_under_present_key = latest.report_id > device_key_id
    if not (is_same and is_recent and is_under_present_key) { return none }

    report = state.reports.get(latest.report_id) else panic("a standing's report is never removed")
    reports.push(verdict(latest.report_id, report))
  }

  Receipt { device, reports }
}

// ## For claims

pub spec fn repeats(latest: Standing, version: Version, retry_key: RetryKey?) -> Bool {
  retry_key is not none and latest.retry_key == retry_key and latest.version == version
}

pub spec fn predates_key(latest: Standing, device: Device?) -> Bool {
  device?.key_id is some(key_id) and latest.report_id < key_id
}
