// The incident desk's tables. Only this module edits them, and it's never given a floor or a report
// to edit.
import server/store
import ./state { Report }
import ./triage { Incident }

// `unclosed` is by device and component.
pub data IncidentIndexes { unclosed: store.Index<(Text, Text)> }

pub IncidentIndexes is store.Indexes<Int, Incident> {
  fn add_keys(edit self, _number: Int, incident: Incident) {
    if incident.status is not :closed {
      @unclosed.add_unique((incident.device, incident.component))
    }
  }
}

pub type Desk {
  // By number.
  pub readonly incidents: store.Table<Int, Incident, store.InMemory, IncidentIndexes> =
    store.Table(),

  // The number of each flagged report's incident, by the report's id.
  pub readonly filings: store.Table<Text, Int, store.OnDisk> = store.Table(),
}

pub Desk is store.Tables

pub fn Desk.new() -> Desk { Desk {} }

// Has to be given every report, flagged or not, once and in the order of arrival.
pub fn Desk.file(edit self, id: Str, report: Report) {
  unclosed = @incidents.find(it => it.unclosed, (report.device, report.component))
  if unclosed is some((number, was)) {
    var incident = was
    if report.is_rollback() {
      incident.add(id, report)
      @filings.insert(id, number)
    } else {
      if incident.is_recovered { return }
      incident.is_recovered = true
    }

    @incidents.put(number, incident)
  } else if report.is_rollback() {
    number = @incidents.size() + 1
    @incidents.insert(number, Incident(id, report))
    @filings.insert(id, number)
  }
}
