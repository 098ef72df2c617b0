// The stored data, and the rules that every change to it has to follow.
import server/saved_state { Tx }
import server/store
import ./access
import ./desk { Desk }
import ./fleet { Component, Device, Report, ReportIndexes, RetryKey, Standing, StandingIndexes }
import ./judging
import ./kept_refusals {
  RefusalIndexes, Refusals, RefusedBoot, RefusedEntry, WholeReason, WholeRefusal,
}
import ./names { ComponentName }
import ./versions { Version }

pub type State {
  pub devices: store.Table<Text, Device> = store.Table(),
  pub components: store.Table<Text, Component> = store.Table(),

  // By device and component.
  pub readonly standings: store.Table<(Text, Text), Standing, store.InMemory, StandingIndexes> =
    store.Table(),

  // By id, which is the order of arrival. These pile up for good, so they're kept on disk.
  pub readonly reports: store.Table<Text, Report, store.OnDisk, ReportIndexes> = store.Table(),

  // By device.
  pub readonly refusals: store.Table<Text, Refusals, store.InMemory, RefusalIndexes> =
    store.Table(),

  pub desk: Desk = Desk(),
}

pub State is store.Tables

pub fn State.new() -> State { State {} }

pub const database = saved_state.Database<State>.new()

pub const max_components_per_device = 64

pub fn State.baseline(self, component: Str) -> Version? { @components.get(component)?.baseline }

// Saves a report for each component, and returns them with their ids.
pub fn State.record_boot(
  edit self,
  edit tx: Tx,
  device: Str,
  versions: Map<ComponentName, Version>,
  retry_key: RetryKey?,
) -> List<(Text, Report)> {
  // Nothing is left out, and what's returned is what was saved.
  claim result.size == versions.size
  claim every name, _ in versions {
    any (_, report) in result { report.component == name }
  }

  claim every (id, report) in result {
    @reports.row(id) == report
      and report.device == device
      and versions.get(report.component) == report.version
      and @standings.row((device, report.component)) is some(latest)
      and latest.report_id == id
      and latest.version == report.version
  }

  // Each is judged by the floor and the baseline that this boot found.
  claim every (id, report) in result {
    (old self).reports.row(id) is none
      and report.floor == (old self).standings.row((device, report.component))?.floor
      and report.baseline == (old self).baseline(report.component)
      and @standings.row((device, report.component))?.floor
        == judging.floor_after(report.version, report.floor)
  }

  // The device's other components are left alone.
  claim every name: Text {
    if not versions.has(name) {
      @standings.row((device, name)) == (old self).standings.row((device, name))
    }
  }

  spec before = self
  var saved = List<(Text, Report)>()
  for component, version in versions {
    // Each component comes once, so each report meets the floor as it was before this boot.
    invariant every name: ComponentName {
      if _rest.has(name) {
        @standings.row((device, name)) == before.standings.row((device, name))
      }
    }

    invariant every (id, report) in saved {
      before.reports.row(id) is none and @reports.row(id) == report
    }

    invariant every name: Text { @baseline(name) == before.baseline(name) }
    invariant every id: Text {
      if before.reports.row(id) is not none { @reports.row(id) == before.reports.row(id) }
    }

    invariant every id: Text {
      if before.reports.row(id) is none and @reports.row(id) is some(report) {
        report.device == device
          and not _rest.has(report.component)
          and report.baseline == before.baseline(report.component)
          and report.floor == before.standings.row((device, report.component))?.floor
          and @standings.row((device, report.component))?.floor
            == judging.floor_after(report.version, report.floor)
      }
    }

    invariant @desk.is_filed_rightly(before.desk, @reports)

    saved.push(@record(edit tx, device, component, version, retry_key))
  }

  saved
}

// Saves one component's report, and moves the floor if that's called for.
fn State.record(
  edit self,
  edit tx: Tx,
  device: Str,
  component: Str,
  version: Version,
  retry_key: RetryKey? = none,
) -> (Text, Report) {
  // The file and the live stream need a new report to sort last. The store promises that of its own
  // ids, whatever the clock does.
  claim any saved_state.Tx.new_id(_) returned made { result.0 == made }

  // The desk is given unflagged reports too, since those are how an incident recovers.
  claim any Desk.file(_, filed_id, filed) returned _ { (filed_id, filed) == result }

  if not @components.has(component) { @components.insert(component, Component { baseline: none }) }

  id = tx.new_id()
  floor = @standings.get((device, component))?.floor
  report = Report {
    device,
    component,
    version,
    floor,
    baseline: @baseline(component),
    received_at: tx.now,
  }

  @reports.insert(id, report)
  @standings.put((device, component), Standing {
    floor: judging.floor_after(version, floor),
    report_id: id,
    version,
    reported_at: tx.now,
    retry_key,
  })

  @desk.file(id, report)
  (id, report)
}

// Keeps these in place of the device's earlier refused entries.
pub fn State.record_refusals(
  edit self,
  edit tx: Tx,
  device: Str,
  take refused: List<RefusedEntry>,
) {
  boot = RefusedBoot { id: tx.new_id(), received_at: tx.now, entries: refused }
  @refusals.put(device, Refusals { of_entries: boot, whole: @refusals.get(device)?.whole })
}

// Keeps this in place of the device's earlier boot that was refused whole.
pub fn State.record_whole_refusal(edit self, edit tx: Tx, device: Str, reason: WholeReason) {
  whole = WholeRefusal { id: tx.new_id(), received_at: tx.now, reason }
  @refusals.put(device, Refusals { of_entries: @refusals.get(device)?.of_entries, whole })
}

// Whether what's kept already tells staff of a boot that's now refused whole. After a report it
// doesn't, since the refusal would seem to be over.
pub fn State.shows_refusal(self, device: Str, reason: WholeReason, now: Moment) -> Bool {
  kept = @refusals.get(device)?.whole else return false
  kept.reason == reason
    and 0s <= now - kept.received_at < 1m
    and @standings.all().under(device).values().all(latest => latest.report_id < kept.id)
}

// server/api_keys gives a device's key this id as a caller.
fn State.is_key_of(self, device: Str, user_id: Str) -> Bool {
  @devices.get(device)?.key_id is some(key_id) and user_id == "key:{key_id}"
}

pub State is saved_state.Stored {
  keeps_members = true

  // This runs after every change. If a rule is broken, nothing is saved.
  fn rules(before: State, after: State, edit tx: Tx) {
    // A new table won't compile until it's listed here.
    State { devices, components, standings, reports, refusals, desk } = after

    devices_stay = devices.all_changes(before.devices, (_, _, device) => device is not none)
    kept_devices_stay = tx.keeps_rule("a device is never removed", devices_stay)
    proved require kept_devices_stay

    components_stay =
      components.all_changes(before.components, (_, _, component) => component is not none)
    kept_components_stay = tx.keeps_rule("a component is never removed", components_stay)
    proved require kept_components_stay

    floors_hold = standings.all_changes(before.standings, (_, old_row, new_row) => {
      was = old_row else return true
      new_row is some(now) and not now.floor.is_below(was.floor)
    })

    kept_floors_hold = tx.keeps_rule("a floor never goes down, and is never forgotten", floors_hold)
    proved require kept_floors_hold

    reports_stay = reports.all_old_rows(before.reports, _ => false)
    kept_reports_stay = tx.keeps_rule("a report is never changed or removed", reports_stay)
    proved require kept_reports_stay

    judged_by_own_floor = reports.all_changes(before.reports, (_, _, row) => {
      report = row else return true
      key = (report.device, report.component)
      report.floor == before.standings.get(key)?.floor
        and standings.get(key)?.floor == judging.floor_after(report.version, report.floor)
    })

    kept_judged_by_own_floor = tx.keeps_rule(
      "a report is judged by its device's floor, and sets it unless it's below",
      judged_by_own_floor,
    )
    proved require kept_judged_by_own_floor

    moved_by_reports = standings.all_changes(before.standings, (key, _, row) => {
      standing = row else return true
      not before.reports.has(standing.report_id)
        and reports.get(standing.report_id) is some(report)
        and (report.device, report.component) == key
    })

    kept_moved_by_reports = tx.keeps_rule("only a new report moves a floor", moved_by_reports)
    proved require kept_moved_by_reports

    // The pages about a device or a component read only the standing, so it mustn't lag behind.
    shows_latest = reports.all_changes(before.reports, (id, _, row) => {
      report = row else return true
      standings.get((report.device, report.component)) is some(standing)
        and standing.report_id == id
        and standing.version == report.version
        and standing.reported_at == report.received_at
    })

    kept_shows_latest = tx.keeps_rule("a standing shows its latest report", shows_latest)
    proved require kept_shows_latest

    timed_on_arrival = reports.all_changes(before.reports, (_, _, row) => {
      report = row else return true
      report.received_at == tx.now
    })

    kept_timed_on_arrival = tx.keeps_rule("a report has the time of its arrival", timed_on_arrival)
    proved require kept_timed_on_arrival

    judged_by_baseline = reports.all_changes(before.reports, (_, _, row) => {
      report = row else return true
      report.baseline == before.components.get(report.component)?.baseline
    })

    kept_judged_by_baseline =
      tx.keeps_rule("a report is judged by its component's baseline", judged_by_baseline)
    proved require kept_judged_by_baseline

    refusals_stay = refusals.all_changes(before.refusals, (_, was, row) => {
      now = row else return false
      if now.whole == was?.whole {
        now.of_entries is some(boot) and boot.received_at == tx.now and not boot.entries.is_empty()
      } else {
        now.whole?.received_at == tx.now and now.of_entries == was?.of_entries
      }
    })

    kept_refusals_stay =
      tx.keeps_rule("only new refusals of the same kind replace a device's refusals", refusals_stay)
    proved require kept_refusals_stay

    nothing_is_judged = refusals.all_changes(
      before.refusals,
      (_, was, now) => was?.whole == now?.whole,
    )
      or (standings.all_changes(before.standings, (_, _, _) => false)
        and reports.all_changes(before.reports, (_, _, _) => false)
        and desk.incidents.all_changes(before.desk.incidents, (_, _, _) => false))

    kept_nothing_is_judged = tx.keeps_rule(
      "a boot that's refused whole changes no floor, report or incident",
      nothing_is_judged,
    )
    proved require kept_nothing_is_judged

    filed_on_arrival = reports.all_changes(before.reports, (id, _, row) => {
      report = row else return true
      desk.filings.has(id) or not report.is_rollback()
    })

    kept_filed_on_arrival =
      tx.keeps_rule("a flagged report is put in an incident as it arrives", filed_on_arrival)
    proved require kept_filed_on_arrival

    filed_rightly = desk.filings.all_changes(before.desk.filings, (id, old_row, new_row) => {
      old_row is none
        and new_row is some(number)
        and reports.get(id) is some(report)
        and report.is_rollback()
        and desk.incidents.get(number) is some(incident)
        and (incident.device, incident.component) == (report.device, report.component)
        and before.desk.incidents.get(number)?.status != :closed
    })

    kept_filed_rightly = tx.keeps_rule(
      "only a flagged report joins an incident, its own unclosed one, and it stays there",
      filed_rightly,
    )
    proved require kept_filed_rightly

    incidents_stay = desk.incidents.all_changes(before.desk.incidents, (_, old_row, new_row) => {
      was = old_row else return true
      was.status is not :closed
        and new_row is some(now)
        and (now.device, now.component) == (was.device, was.component)
    })

    kept_incidents_stay = tx.keeps_rule(
      "an incident is never removed or moved, and a closed one never changes",
      incidents_stay,
    )
    proved require kept_incidents_stay

    lists_are_told = desk.revision > before.desk.revision
      or desk.incidents.all_changes(before.desk.incidents, (_, _, _) => false)

    kept_lists_are_told =
      tx.keeps_rule("open lists are told of each change to an incident", lists_are_told)
    proved require kept_lists_are_told

    actions_stay = desk.actions.all_changes(before.desk.actions, ((number, _), old_row, _) => {
      old_row is none
        and before.desk.incidents.get(number) is some(was)
        and was.status is not :closed
    })

    kept_actions_stay =
      tx.keeps_rule("an action is on an unclosed incident, and never changes", actions_stay)
    proved require kept_actions_stay

    alarms_are_seen = desk.incidents.all_changes(before.desk.incidents, (number, was, row) => {
      now = row else return true
      latest = (number, now.action_count)
      now.status is :new
        or (was?.status == now.status and was?.latest_alarm == now.latest_alarm)
        or (not before.desk.actions.has(latest)
          and desk.actions.get(latest) is some(action)
          and action.verb.outcome == now.status
          and now.latest_alarm.position <= action.seen <= now.report_count)
    })

    kept_alarms_are_seen = tx.keeps_rule(
      "an incident is new until someone who has seen its latest alarm acts on it",
      alarms_are_seen,
    )
    proved require kept_alarms_are_seen

    has_no_action = desk.actions.all_changes(before.desk.actions, (_, _, _) => false)
    fleet_stays = has_no_action
      or (standings.all_changes(before.standings, (_, _, _) => false)
        and reports.all_changes(before.reports, (_, _, _) => false))

    kept_fleet_stays = tx.keeps_rule("an action changes no floor and no report", fleet_stays)
    proved require kept_fleet_stays

    tx.guard_rule("only staff act on an incident", has_no_action or tx.role >= access.staff_role)

    set_by_staff = components.all_changes(before.components, (_, old_row, new_row) => {
      old_row?.baseline == new_row?.baseline or tx.role >= access.staff_role
    })

    tx.guard_rule("only staff change a baseline", set_by_staff)

    sent_by_own_key = reports.all_new_values(
      before.reports,
      report => report.device,
      device => before.is_key_of(device, tx.user_id),
    )
      and refusals.all_changes(
        before.refusals,
        (device, _, _) => before.is_key_of(device, tx.user_id),
      )

    tx.guard_rule("only a device's own key reports for it", sent_by_own_key)

    // server/api_keys takes its ids from `tx.new_id`, but doesn't promise to.
    keys_sort_last = devices.all_changes(before.devices, (device, was, now) => {
      key_id = now?.key_id else return true
      was?.key_id == key_id
        or standings.all().under(device).values().all(latest => latest.report_id < key_id)
    })

    tx.guard_rule("a new key's id sorts after its device's reports", keys_sort_last)

    // Only an admin removes one, so this leaves at least one, however their requests overlap.
    admin_stays = tx.role < access.admin_role
      or (tx.members.get(tx.user_id) is some(member) and member.role >= access.admin_role)

    tx.guard_rule("an admin is still one after their own change", admin_stays)

    within_quota = standings.all_changes(before.standings, ((device, _), _, _) => {
      standings.count_under(device) <= max_components_per_device
    })

    tx.guard_rule("a device has at most 64 components", within_quota)
  }
}
