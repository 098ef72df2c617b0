// The route that devices report to after each boot.
import error
import json { Json }
import sha256
import server/http { Request, Response }
import server/rate
import server/saved_state { Tx }
import server/verbs { Verbs }
import ./access { DeviceCaller }
import ./entries { Entries, RefusedEntry, Value }
import ./fleet { Device, Report, RetryKey, Standing }
import ./judging
import ./kept_refusals { KeptEntry, LatestRefusals, WholeReason }
import ./names { ComponentName }
import ./saving
import ./state { database, State }
import ./versions { is_lower, Version }

pub fn add_routes(edit router: http.Router<Text>) {
  // A device may hang up and never try again, so its report is saved even then.
  router.with(http.Options { ..access.device_routes, slow: :finish }, group => {
    group.write("POST /api/reports", receive)
  })
}

// `floor` is the floor from now on.
data Verdict {
  id: Text,
  component: Text,
  version: Version,
  floor: Version,
  rollback: Bool,
  baseline: Version?,
  meets_baseline: Bool?,
}

Verdict is Json { writes_null = true }

// `refused` is left out if there are none.
data Receipt is Json { device: Text, reports: List<Verdict>, refused: List<RefusedEntry>? = none }

// The reply if no entry was accepted. It begins as the server's other errors do.
data Rejection is Json { error: Text, message: Text, refused: List<RefusedEntry> }

// Reports are kept for good, so one device mustn't be able to fill the disk quickly.
const boots = rate.Rate { name: "boots", n: 600, per: 1h, burst: 600 }

fn receive(device: DeviceCaller, request: Request, body: http.Body) -> Response {
  // However a boot is answered, the server has tried to save it, or staff already see its like.
  claim saved_state.Database.change called or State.shows_refusal returned true

  sent = entries_in(body) catch unread {
    keep_whole_refusal(device, :unreadable)
    fail unread
  }

  rate.enforce(boots, device.id) catch over_limit {
    keep_whole_refusal(device, :too_many_boots)
    fail over_limit
  }

  // `database.write` would discard the refusals along with a 4xx. It would also answer any used key
  // by itself, but an old image can bring back old keys, so its report has to be judged all the
  // same.
  retry_key = retry_key_of(request)
  respond(save(device, (state, tx) => {
    answer_entries(edit state, edit tx, device.id, sent, retry_key)
  }))
}

// Makes a boot's change. If the server fails to, staff are warned.
fn save<T: Copy + Owned>(device: DeviceCaller, change: saved_state.Edit<State, T>) -> T {
  database.change(device.caller, change) catch failure {
    if failure.status >= 500 { saving.note_lost_boot() }
    fail failure
  }
}

fn keep_whole_refusal(device: DeviceCaller, reason: WholeReason) {
  // This is outside the change, so that a flood doesn't hold up other devices' reports.
  if database.state().shows_refusal(device.id, reason, Clock.now()) { return }

  // The device is told why its boot was refused, even if this can't be saved.
  save(device, (state, tx) => state.record_whole_refusal(edit tx, device.id, reason)) catch _ {}
}

// A handler's JSON input would be refused whole for one odd value, such as half a surrogate pair.
fn entries_in(body: http.Body) -> Entries {
  boot = json.parse_with(body.bytes, json.Options { from_request: true, keep_deeper_raw: true })
  members = boot.at("versions").entries().list()
  error.check(1 <= members.size <= 64, "Report 1 to 64 components.")
  Map.of(members, member => (copy member.name, Value(member.value)))
}

fn respond(receipt: Receipt) -> Response {
  if not receipt.reports.is_empty() { return http.json_of(201, receipt) }

  refused = receipt.refused else panic("a boot has an entry, and each is accepted or refused")
  if refused.all(entry => entry.reason is :too_many_components) {
    message = "A device may have at most 64 components."
    http.json(409, json.encode(Rejection { error: "conflict", message, refused }))
  } else {
    message = "No entry of versions was accepted."
    http.json(400, json.encode(Rejection { error: "bad_request", message, refused }))
  }
}

fn retry_key_of(request: Request) -> RetryKey? {
  // The library refuses a header that's sent more than once, but that mustn't hide a rollback.
  sent = try (request.header_bytes("idempotency-key") catch _ { none })
  if sent.is_empty() { none } else { sha256.sha256(sent) }
}

fn answer_entries(
  edit state: State,
  edit tx: Tx,
  device: Str,
  sent: Entries,
  retry_key: RetryKey?,
) -> Receipt {
  // Whatever else the boot holds, a version below its floor is flagged, unless it's a retry of the
  // device's latest report.
  claim every name, value in sent {
    if ComponentName.of(name) is not none
        and value.version() is some(version)
        and (old state).standings.row((device, name)) is some(was)
        and is_lower(version, was.floor) {
      repeats(was, version, retry_key)
        or is_newly_flagged(old state, state, result.reports, name, version)
    }
  }

  // Staff may have closed its incident when they revoked the old key, so under a new one, a
  // component's first version below its floor is always flagged afresh.
  claim every name, value in sent {
    if ComponentName.of(name) is not none
        and value.version() is some(version)
        and (old state).standings.row((device, name)) is some(was)
        and is_lower(version, was.floor)
        and predates_key(was, (old state).devices.row(device)) {
      is_newly_flagged(old state, state, result.reports, name, version)
    }
  }

  // No entry goes unseen: it becomes the component's latest report, or it's kept as refused.
  claim every name, value in sent {
    (value.version() is some(version) and state.standings.row((device, name))?.version == version)
      or is_kept(state.refusals.row(device), name, value)
  }

  // A refused entry is kept and moves no floor, and a boot with none clears nothing.
  claim if result.refused is some(refused) {
    every entry in refused {
      sent.get(entry.component) is some(value)
        and is_kept(state.refusals.row(device), entry.component, value)
        and state.standings.row((device, entry.component))
          == (old state).standings.row((device, entry.component))
    }
  } else {
    state.refusals.row(device) == (old state).refusals.row(device)
  }

  entries.Screened { accepted, refused } = entries.screen(state, device, sent)
  var receipt = answer_boot(edit state, edit tx, device, accepted, retry_key)
  if refused.is_empty() { return receipt }

  state.record_entries_refusal(edit tx, device, refused.map(entry => {
    KeptEntry(entry.component, sent[entry.component].written(), entry.reason)
  }))

  receipt.refused = refused
  receipt
}

spec fn repeats(latest: Standing, version: Version, retry_key: RetryKey?) -> Bool {
  retry_key is not none and latest.retry_key == retry_key and latest.version == version
}

spec fn predates_key(latest: Standing, device: Device?) -> Bool {
  device?.key_id is some(key_id) and latest.report_id < key_id
}

// Whether a new report of this version was saved as a rollback, and the device is told so.
spec fn is_newly_flagged(
  before: State,
  after: State,
  reports: [Verdict],
  component: Text,
  version: Version,
) -> Bool {
  any told in reports {
    told.component == component
      and told.version == version
      and told.rollback
      and before.reports.row(told.id) is none
      and after.reports.row(told.id) is some(report)
      and told == verdict(told.id, report)
  }
}

spec fn is_kept(kept: LatestRefusals?, name: Text, value: Value) -> Bool {
  kept?.of_entries is some(boot) and any entry in boot.entries {
    entry.name == name.first_chars(64) and entry.value == value.written().first_chars(64)
  }
}

fn answer_boot(
  edit state: State,
  edit tx: Tx,
  device: Str,
  versions: Map<ComponentName, Version>,
  retry_key: RetryKey?,
) -> Receipt {
  // Retry or not, each version ends up as the device's latest, and it's told of that report.
  claim result.device == device and result.reports.size == versions.size
  claim every name, version in versions {
    any told in result.reports { tells_latest(state, device, name, version, told) }
  }

  claim every name, version in versions {
    if (old state).standings.row((device, name)) is some(was) and is_lower(version, was.floor) {
      (repeats(was, version, retry_key) and not predates_key(was, (old state).devices.row(device)))
        or is_newly_flagged(old state, state, result.reports, name, version)
    }
  }

  claim every name: Text {
    if not versions.has(name) {
      state.standings.row((device, name)) == (old state).standings.row((device, name))
    }
  }

  if retry_key is some(key)
      and first_receipt(state, tx.now, device, versions, key) is some(receipt) {
    return receipt
  }

  take_boot(edit state, edit tx, device, versions, retry_key)
}

spec fn tells_latest(
  state: State,
  device: Text,
  component: Text,
  version: Version,
  told: Verdict,
) -> Bool {
  state.standings.row((device, component)) is some(latest)
    and latest.version == version
    and state.reports.row(latest.report_id) is some(report)
    and told == verdict(latest.report_id, report)
}

// After this, even a device whose key never changes has a boot saved again.
const retry_window = 24h

// Returns what the device was told before, if this boot is a retry. It's one only if each of its
// components' latest reports has this version, came under this key, and came after the device was
// issued its own.
fn first_receipt(
  state: State,
  now: Moment,
  device: Str,
  versions: Map<ComponentName, Version>,
  key: RetryKey,
) -> Receipt? {
  claim if result is not none {
    every name, version in versions {
      state.standings.row((device, name)) is some(latest)
        and repeats(latest, version, key)
        and not predates_key(latest, state.devices.row(device))
    }
  }

  key_id = try state.devices.get(device)?.key_id
  var reports = List<Verdict>()
  for component, version in versions {
    latest = try state.standings.get((device, component))
    is_same = latest.retry_key == key and latest.version == version
    is_recent = latest.report_id > key_id and now - latest.reported_at < retry_window
    if not (is_same and is_recent) { return none }

    report = state.reports.get(latest.report_id) else panic("a standing's report is never removed")
    reports.push(verdict(latest.report_id, report))
  }

  Receipt { device, reports }
}

// Saves a boot's reports, and returns what to tell the device.
fn take_boot(
  edit state: State,
  edit tx: Tx,
  device: Str,
  versions: Map<ComponentName, Version>,
  retry_key: RetryKey?,
) -> Receipt {
  claim result.device == device and result.reports.size == versions.size
  claim every name, _ in versions {
    any told in result.reports { told.component == name }
  }

  // The device is never told of a report, a floor or a verdict other than the one that's saved.
  claim every told in result.reports {
    versions.get(told.component) == told.version
      and state.reports.row(told.id) is some(report)
      and told == verdict(told.id, report)
      and state.standings.row((device, told.component))?.floor == told.floor
  }

  claim every told in result.reports {
    told.rollback
        == ((old state).standings.row((device, told.component)) is some(standing)
          and is_lower(told.version, standing.floor))
      and told.baseline == (old state).baseline(told.component)
  }

  saved = state.record_boot(edit tx, device, versions, retry_key)
  Receipt { device, reports: saved.map(((id, report)) => verdict(id, report)) }
}

fn verdict(id: Str, report: Report) -> Verdict {
  claim result.id == id and result.component == report.component
  claim result.version == report.version and result.baseline == report.baseline
  claim result.meets_baseline == report.baseline.map(least => not is_lower(report.version, least))
  claim if report.floor is some(floor) and is_lower(report.version, floor) {
    result.rollback and result.floor == floor
  } else {
    not result.rollback and result.floor == report.version
  }

  Verdict {
    id,
    component: report.component,
    version: report.version,
    floor: judging.floor_after(report.version, report.floor),
    rollback: report.is_rollback(),
    baseline: report.baseline,
    meets_baseline: report.meets_baseline(),
  }
}
