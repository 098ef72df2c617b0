// An incident, and what each report of its device and component does to it.
import ./state { Report }
import ./versions { Version }

// The list of incidents has the most urgent first.
pub table Status | urgency: Int {
  new            | 2
  acknowledged   | 1
  closed         | 0
}

// `position` counts its incident's flagged reports from 1. `report_id` gives the order of arrival,
// whatever the clock does.
pub data Alarm { position: Int, report_id: Text }

// `floor` is the one that its latest flagged report was below.
pub data Incident {
  device: Text,
  component: Text,
  status: Status,
  lowest: Version,
  floor: Version,
  report_count: Int,
  first_at: Moment,
  last_at: Moment,
  latest_alarm: Alarm,
  is_recovered: Bool,
} where 1 <= latest_alarm.position <= report_count

// The incident that a flagged report opens.
pub fn Incident.new(report_id: Str, report: Report) -> Incident {
  Incident {
    device: report.device,
    component: report.component,
    status: :new,
    lowest: report.version,
    floor: report.floor else panic("a rollback has a floor"),
    report_count: 1,
    first_at: report.received_at,
    last_at: report.received_at,
    latest_alarm: Alarm { position: 1, report_id },
    is_recovered: false,
  }
}

// Adds a flagged report.
pub fn Incident.add(edit self, report_id: Str, report: Report) {
  is_lowest = report.version.is_below(@lowest)
  @report_count += 1
  if is_lowest or @is_recovered {
    @status = :new
    @latest_alarm = Alarm { position: @report_count, report_id }
  }

  if is_lowest { @lowest = report.version }
  @floor = report.floor else panic("a rollback has a floor")
  @last_at = report.received_at
  @is_recovered = false
}
