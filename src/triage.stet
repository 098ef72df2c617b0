// An incident, and what reports and staff do to it.
import ./fleet { Report }
import ./versions { is_lower, Version }

// The list of incidents has the most urgent first.
pub table Status | urgency: Int {
  new            | 2
  acknowledged   | 1
  closed         | 0
}

// `position` counts its incident's flagged reports from 1. `report_id` gives the order of arrival,
// whatever the clock does.
pub data Alarm { position: Int, report_id: Text }

// `floor` is the one that its latest flagged report was below. `handler` is the author of its
// latest action.
pub data Incident {
  device: Text,
  component: Text,
  status: Status,
  lowest: Version,
  floor: Version,
  report_count: Int,
  first_at: Moment,
  last_at: Moment,
  latest_alarm: Alarm,
  is_recovered: Bool,
  action_count: Int,
  handler: Text?,
} where 1 <= latest_alarm.position <= report_count

// ## Reports

// The incident that a flagged report opens.
pub fn Incident.new(report_id: Str, report: Report) -> Incident {
  claim has_opened(result, report_id, report)

  Incident {
    device: report.device,
    component: report.component,
    status: :new,
    lowest: report.version,
    floor: report.floor else panic("a rollback has a floor"),
    report_count: 1,
    first_at: report.received_at,
    last_at: report.received_at,
    latest_alarm: Alarm { position: 1, report_id },
    is_recovered: false,
    action_count: 0,
    handler: none,
  }
}

pub spec fn has_opened(incident: Incident, report_id: Text, report: Report) -> Bool {
  (incident.device, incident.component) == (report.device, report.component)
    and ends_with(incident, report)
    and incident.report_count == 1
    and incident.first_at == report.received_at
    and incident.lowest == report.version
    and is_alarmed_by_latest(incident, report_id)
    and incident.handler is none
}

// Adds a flagged report.
pub fn Incident.add(edit self, report_id: Str, report: Report) {
  claim has_joined(old self, self, report_id, report)

  is_lowest = report.version.is_below(@lowest)
  @report_count += 1
  if is_lowest or @is_recovered {
    @status = :new
    @latest_alarm = Alarm { position: @report_count, report_id }
  }

  if is_lowest { @lowest = report.version }
  @floor = report.floor else panic("a rollback has a floor")
  @last_at = report.received_at
  @is_recovered = false
}

pub spec fn has_joined(was: Incident, now: Incident, report_id: Text, report: Report) -> Bool {
  is_lowest = is_lower(report.version, was.lowest)
  ends_with(now, report)
    and now.report_count == was.report_count + 1
    and now.first_at == was.first_at
    and now.handler == was.handler
    and now.lowest == (if is_lowest { report.version } else { was.lowest })
    and if is_lowest or was.is_recovered {
      is_alarmed_by_latest(now, report_id)
    } else {
      now.status == was.status and now.latest_alarm == was.latest_alarm
    }
}

spec fn ends_with(incident: Incident, report: Report) -> Bool {
  report.floor == incident.floor
    and incident.last_at == report.received_at
    and not incident.is_recovered
}

spec fn is_alarmed_by_latest(incident: Incident, report_id: Text) -> Bool {
  incident.status is :new
    and incident.latest_alarm.position == incident.report_count
    and incident.latest_alarm.report_id == report_id
}

// ## Actions

pub table Verb | outcome: Status {
  acknowledge  | :acknowledged
  close        | :closed
}

pub type Note = Text where it.char_count() <= 500, "must have at most 500 characters"

// `seen` is how many of the incident's reports its author had been shown. `author` is their name,
// so that it outlasts their account.
pub data Action { verb: Verb, seen: Int, note: Note, author: Text, at: Moment }

// Why a person's action is turned down, in the order that these are tested.
pub type Objection = bad_seen | no_note | closed | unseen_alarm | not_over

// `is_revoked` is whether the device's key is.
pub fn Incident.objection_to(self, action: Action, is_revoked: Bool) -> Objection? {
  if not 1 <= action.seen <= @report_count { return :bad_seen }
  if action.verb is :close and action.note.is_blank() { return :no_note }
  if @status is :closed { return :closed }
  if action.seen < @latest_alarm.position { return :unseen_alarm }
  if action.verb is :close and not (@is_recovered or is_revoked) { return :not_over }
  none
}

// Nobody can dismiss a worse build or a relapse from a page that was shown before it came.
pub proof fn no_alarm_is_dismissed_unseen(
  was: Incident,
  now: Incident,
  report_id: Text,
  report: Report,
  action: Action,
  is_revoked: Bool,
) {
  require has_joined(was, now, report_id, report), action.seen <= was.report_count
  claim if is_lower(report.version, was.lowest) or was.is_recovered {
    now.status is :new and now.objection_to(action, is_revoked) is not none
  }
}
