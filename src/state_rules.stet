// The checks that every change to the stored data has to pass.
//
// A check for one of NOTES.md's numbered rules is marked with it, so search for "Rule 5" to find
// that one's. Each runs on every change. Those with `keeps_rule` are also proved for every route,
// and those with `guard_rule` aren't.
//
// Some rules are mainly checked elsewhere. Rule 3 has claims in versions.stet, Rule 6 and Rule 8 in
// main.stet, Rule 9 in boots.stet and Rule 15 in desk.stet. Rule 16 has tests in downloads.tests.
part of state

pub State is saved_state.Stored {
  keeps_members = true

  // This runs after every change. If a rule is broken, nothing is saved.
  fn rules(before: State, after: State, edit tx: Tx) {
    // A new table won't compile until it's listed here, as a reminder to give it checks.
    State { devices: _, components: _, standings: _, reports: _, refusals: _, desk: _ } = after

    // Rule 1. One `proved require` has to stay in this function, or those of the checks that it
    // calls wouldn't be passed on for the routes to prove.
    floors_hold = after.standings.all_changes(before.standings, (_, old_row, new_row) => {
      was = old_row else return true
      new_row is some(now) and not now.floor.is_below(was.floor)
    })

    kept_floors_hold = tx.keeps_rule("a floor never goes down, and is never forgotten", floors_hold)
    proved require kept_floors_hold

    check_old_reports(before, after, edit tx)
    check_new_reports(before, after, edit tx)
    check_refusals(before, after, edit tx)
    check_incidents(before, after, edit tx)
    check_actions(before, after, edit tx)
    check_access(before, after, edit tx)
    check_quota(before, after, edit tx)
  }
}

// ## Reports

fn check_old_reports(before: State, after: State, edit tx: Tx) {
  // Rule 5: a report keeps its device and its component.
  devices_stay = after.devices.all_changes(before.devices, (_, _, device) => device is not none)
  kept_devices_stay = tx.keeps_rule("a device is never removed", devices_stay)
  proved require kept_devices_stay

  components_stay =
    after.components.all_changes(before.components, (_, _, component) => component is not none)
  kept_components_stay = tx.keeps_rule("a component is never removed", components_stay)
  proved require kept_components_stay

  // Rule 5.
  reports_stay = after.reports.all_old_rows(before.reports, _ => false)
  kept_reports_stay = tx.keeps_rule("a report is never changed or removed", reports_stay)
  proved require kept_reports_stay
}

fn check_new_reports(before: State, after: State, edit tx: Tx) {
  // Rule 2.
  judged_by_own_floor = after.reports.all_changes(before.reports, (_, _, row) => {
    report = row else return true
    key = (report.device, report.component)
    report.floor == before.standings.get(key)?.floor
      and after.standings.get(key)?.floor == judging.floor_after(report.version, report.floor)
  })

  kept_judged_by_own_floor = tx.keeps_rule(
    "a report is judged by its device's floor, and sets it unless it's below",
    judged_by_own_floor,
  )
  proved require kept_judged_by_own_floor

  // Rule 2.
  moved_by_reports = after.standings.all_changes(before.standings, (key, _, row) => {
    standing = row else return true
    not before.reports.has(standing.report_id)
      and after.reports.get(standing.report_id) is some(report)
      and (report.device, report.component) == key
  })

  kept_moved_by_reports = tx.keeps_rule("only a new report moves a floor", moved_by_reports)
  proved require kept_moved_by_reports

  // Rule 7: the pages about a device or a component read only the standing, so it mustn't lag
  // behind.
  shows_latest = after.reports.all_changes(before.reports, (id, _, row) => {
    report = row else return true
    after.standings.get((report.device, report.component)) is some(standing)
      and standing.report_id == id
      and standing.version == report.version
      and standing.reported_at == report.received_at
  })

  kept_shows_latest = tx.keeps_rule("a standing shows its latest report", shows_latest)
  proved require kept_shows_latest

  // Rule 7.
  timed_on_arrival = after.reports.all_changes(before.reports, (_, _, row) => {
    report = row else return true
    report.received_at == tx.now
  })

  kept_timed_on_arrival = tx.keeps_rule("a report has the time of its arrival", timed_on_arrival)
  proved require kept_timed_on_arrival

  // Rule 4.
  judged_by_baseline = after.reports.all_changes(before.reports, (_, _, row) => {
    report = row else return true
    report.baseline == before.components.get(report.component)?.baseline
  })

  kept_judged_by_baseline =
    tx.keeps_rule("a report is judged by its component's baseline", judged_by_baseline)
  proved require kept_judged_by_baseline
}

// ## Refusals

fn check_refusals(before: State, after: State, edit tx: Tx) {
  // Rule 10.
  refusals_stay = after.refusals.all_changes(before.refusals, (_, was, row) => {
    now = row else return false
    if now.whole == was?.whole {
      now.of_entries is some(boot) and boot.received_at == tx.now and not boot.entries.is_empty()
    } else {
      now.whole?.received_at == tx.now and now.of_entries == was?.of_entries
    }
  })

  kept_refusals_stay =
    tx.keeps_rule("only new refusals of the same kind replace a device's refusals", refusals_stay)
  proved require kept_refusals_stay

  // Rule 10.
  has_no_whole_refusal =
    after.refusals.all_changes(before.refusals, (_, was, now) => was?.whole == now?.whole)
  nothing_is_judged = has_no_whole_refusal
    or (after.standings.all_changes(before.standings, (_, _, _) => false)
      and after.reports.all_changes(before.reports, (_, _, _) => false)
      and after.desk.incidents.all_changes(before.desk.incidents, (_, _, _) => false))

  kept_nothing_is_judged = tx.keeps_rule(
    "a boot that's refused whole changes no floor, report or incident",
    nothing_is_judged,
  )
  proved require kept_nothing_is_judged
}

// ## Incidents

fn check_incidents(before: State, after: State, edit tx: Tx) {
  // Rule 13.
  filed_on_arrival = after.reports.all_changes(before.reports, (id, _, row) => {
    report = row else return true
    after.desk.filings.has(id) or not report.is_rollback()
  })

  kept_filed_on_arrival =
    tx.keeps_rule("a flagged report is put in an incident as it arrives", filed_on_arrival)
  proved require kept_filed_on_arrival

  // Rule 13.
  filed_rightly = after.desk.filings.all_changes(before.desk.filings, (id, old_row, new_row) => {
    old_row is none
      and new_row is some(number)
      and after.reports.get(id) is some(report)
      and report.is_rollback()
      and after.desk.incidents.get(number) is some(incident)
      and (incident.device, incident.component) == (report.device, report.component)
      and before.desk.incidents.get(number)?.status != :closed
  })

  kept_filed_rightly = tx.keeps_rule(
    "only a flagged report joins an incident, its own unclosed one, and it stays there",
    filed_rightly,
  )
  proved require kept_filed_rightly

  // Rule 13.
  incidents_stay = after.desk.incidents.all_changes(before.desk.incidents, (_, old_row, row) => {
    was = old_row else return true
    was.status is not :closed
      and row is some(now)
      and (now.device, now.component) == (was.device, was.component)
  })

  kept_incidents_stay = tx.keeps_rule(
    "an incident is never removed or moved, and a closed one never changes",
    incidents_stay,
  )
  proved require kept_incidents_stay

  // The live list of incidents watches the revision.
  lists_are_told = after.desk.revision > before.desk.revision
    or after.desk.incidents.all_changes(before.desk.incidents, (_, _, _) => false)

  kept_lists_are_told =
    tx.keeps_rule("open lists are told of each change to an incident", lists_are_told)
  proved require kept_lists_are_told
}

fn check_actions(before: State, after: State, edit tx: Tx) {
  // Rule 13: a closed incident gains no action. Rule 15: a press's actions stay on record.
  actions_stay = after.desk.actions.all_changes(before.desk.actions, ((number, _), old_row, _) => {
    old_row is none and before.desk.incidents.get(number) is some(was) and was.status is not :closed
  })

  kept_actions_stay =
    tx.keeps_rule("an action is on an unclosed incident, and never changes", actions_stay)
  proved require kept_actions_stay

  // Rule 12.
  alarms_are_seen = after.desk.incidents.all_changes(before.desk.incidents, (number, was, row) => {
    now = row else return true
    latest = (number, now.action_count)
    now.status is :new
      or (was?.status == now.status and was?.latest_alarm == now.latest_alarm)
      or (not before.desk.actions.has(latest)
        and after.desk.actions.get(latest) is some(action)
        and action.verb.outcome == now.status
        and now.latest_alarm.position <= action.seen <= now.report_count)
  })

  kept_alarms_are_seen = tx.keeps_rule(
    "an incident is new until someone who has seen its latest alarm acts on it",
    alarms_are_seen,
  )
  proved require kept_alarms_are_seen

  // Rule 14.
  fleet_stays = after.desk.actions.all_changes(before.desk.actions, (_, _, _) => false)
    or (after.standings.all_changes(before.standings, (_, _, _) => false)
      and after.reports.all_changes(before.reports, (_, _, _) => false))

  kept_fleet_stays = tx.keeps_rule("an action changes no floor and no report", fleet_stays)
  proved require kept_fleet_stays
}

// ## Access

fn check_access(before: State, after: State, edit tx: Tx) {
  // Rule 6.
  acted_by_staff = tx.role >= access.staff_role
    or after.desk.actions.all_changes(before.desk.actions, (_, _, _) => false)

  tx.guard_rule("only staff act on an incident", acted_by_staff)

  // Rule 6.
  set_by_staff = after.components.all_changes(before.components, (_, old_row, new_row) => {
    old_row?.baseline == new_row?.baseline or tx.role >= access.staff_role
  })

  tx.guard_rule("only staff change a baseline", set_by_staff)

  // Rule 6.
  sent_by_own_key = after.reports.all_new_values(
    before.reports,
    report => report.device,
    device => is_key_of(before, device, tx.user_id),
  )
    and after.refusals.all_changes(
      before.refusals,
      (device, _, _) => is_key_of(before, device, tx.user_id),
    )

  tx.guard_rule("only a device's own key reports for it", sent_by_own_key)

  // Rule 9: ids tell which reports came before a key. server/api_keys takes its ids from
  // `tx.new_id`, but doesn't promise to.
  keys_sort_last = after.devices.all_changes(before.devices, (device, was, now) => {
    key_id = now?.key_id else return true
    was?.key_id == key_id
      or after.standings.all().under(device).values().all(latest => latest.report_id < key_id)
  })

  tx.guard_rule("a new key's id sorts after its device's reports", keys_sort_last)

  // Rule 11: only an admin removes one, so this leaves at least one, however their requests
  // overlap.
  admin_stays = tx.role < access.admin_role
    or (tx.members.get(tx.user_id) is some(member) and member.role >= access.admin_role)

  tx.guard_rule("an admin is still one after their own change", admin_stays)
}

// server/api_keys gives a device's key this id as a caller.
fn is_key_of(state: State, device: Str, user_id: Str) -> Bool {
  state.devices.get(device)?.key_id is some(key_id) and user_id == "key:{key_id}"
}

// ## Limits

fn check_quota(before: State, after: State, edit tx: Tx) {
  within_quota = after.standings.all_changes(before.standings, ((device, _), _, _) => {
    after.standings.count_under(device) <= max_components_per_device
  })

  tx.guard_rule("a device has at most 64 components", within_quota)
}
