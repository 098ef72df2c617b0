// The incident desk's tables. Only this module edits them, and it's never given a floor or a report
// to edit.
import server/store
import ./state { Report, ReportIndexes }
import ./triage { Action, Incident, Refusal, Status }

pub data IncidentIndexes {
  // By device and component.
  unclosed: store.Index<(Text, Text)>,

  // By component, urgency and latest alarm. Each is also here under "", for a list of them all.
  queue: store.Index<(Text, Int, Text)>,
}

pub IncidentIndexes is store.Indexes<Int, Incident> {
  fn add_keys(edit self, _number: Int, incident: Incident) {
    if incident.status is not :closed {
      @unclosed.add_unique((incident.device, incident.component))
    }

    @queue.add(("", incident.status.urgency, incident.latest_alarm.report_id))
    @queue.add((incident.component, incident.status.urgency, incident.latest_alarm.report_id))
  }
}

pub data FilingIndexes { incident: store.Index<Int> }

pub FilingIndexes is store.Indexes<Text, Int> {
  fn add_keys(edit self, _report_id: Text, number: Int) { @incident.add(number) }
}

// Which reports from before there were incidents are still to be filed, by their ids.
pub type Backlog = after(Text) | done

pub type Desk {
  // By number.
  pub readonly incidents: store.Table<Int, Incident, store.InMemory, IncidentIndexes> =
    store.Table(),

  // The number of each flagged report's incident, by the report's id.
  pub readonly filings: store.Table<Text, Int, store.OnDisk, FilingIndexes> = store.Table(),

  // By incident, and then counted from 1.
  pub readonly actions: store.Table<(Int, Int), Action, store.OnDisk> = store.Table(),

  // Goes up whenever an incident opens or changes, so that open lists can be told.
  pub readonly revision: Int = 0,

  pub readonly backlog: Backlog = :after(""),
}

pub Desk is store.Tables

pub fn Desk.new() -> Desk { Desk {} }

pub fn Desk.count_new(self) -> Int {
  @incidents.all_by(it => it.queue).under(("", Status.new.urgency)).count()
}

// Has to be given every report, flagged or not, once and in the order of arrival.
pub fn Desk.file(edit self, id: Str, report: Report) {
  unclosed = @incidents.find(it => it.unclosed, (report.device, report.component))
  if unclosed is some((number, was)) {
    var incident = was
    if report.is_rollback() {
      incident.add(id, report)
      @filings.insert(id, number)
    } else {
      if incident.is_recovered { return }
      incident.is_recovered = true
    }

    @save(number, incident)
  } else if report.is_rollback() {
    number = @incidents.size() + 1
    @incidents.insert(number, Incident(id, report))
    @revision += 1
    @filings.insert(id, number)
  }
}

// Files the next reports of the backlog, up to `limit` of them.
pub fn Desk.file_backlog(
  edit self,
  reports: store.Table<Text, Report, store.OnDisk, ReportIndexes>,
  limit: Size,
) {
  :after(last_id) = @backlog else return
  batch = reports.all().after(last_id).limit(limit).to_list()
  for (id, report) in batch { @file(id, report) }
  @backlog = if batch.last() is some((id, _)) { :after(id) } else { :done }
}

// Returns none if the action was taken.
pub fn Desk.act(edit self, number: Int, action: Action, is_revoked: Bool) -> Refusal? {
  var incident = @incidents.get(number) else panic("an incident is never removed")
  if incident.refusal(action, is_revoked) is some(refusal) { return refusal }

  incident.status = action.verb.outcome
  incident.handler = action.author
  incident.action_count += 1
  @actions.insert((number, incident.action_count), action)
  @save(number, incident)
  none
}

fn Desk.save(edit self, number: Int, take incident: Incident) {
  @incidents.put(number, incident)
  @revision += 1
}
