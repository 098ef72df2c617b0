// The CSV files of flagged reports and of incidents, for the incident desk.
import csv
import error
import server/http { Request }
import server/sheets
import server/verbs { Verbs }
import ./access { Staff }
import ./filters { Filter }
import ./fleet { Report }
import ./state { database, State }
import ./triage { Incident }

pub fn add_routes(edit router: http.Router<Text>) {
  router.stream("GET /rollbacks.csv", download_reports)
  router.stream("GET /incidents.csv", download_incidents)
}

// ## Flagged reports

// Names and versions are :codes, or a spreadsheet would turn MAR12 into a date and 2.10 into 2.1.
table ReportColumn | format: csv.ColumnFormat {
  report_id        | :words
  received_at      | :general
  device           | :codes
  component        | :codes
  version          | :codes
  floor            | :codes
  baseline         | :codes
  meets_baseline   | :general
  incident         | :general
}

fn ReportColumn.cell(self, id: Str, report: Report, incident: Int) -> Text {
  match self {
    :report_id => id
    :received_at => "{report.received_at}"
    :device => report.device
    :component => report.component
    :version => "{report.version}"
    :floor => "{report.floor else panic("a rollback has a floor")}"
    :baseline => if report.baseline is some(baseline) { "{baseline}" } else { "" }
    :meets_baseline => match report.meets_baseline() {
      some(true) => "yes"
      some(false) => "no"
      none => ""
    }
    :incident => "{incident}"
  }
}

// Reports never change and new ones sort last, so the batches fit together without a snapshot.
fn download_reports(_: Staff, edit out: http.Stream, request: Request) {
  send_file(
    edit out,
    "rollbacks.csv",
    ReportColumn.all.map<Text>(column => column.name),
    "",
    last => { database.read(request, state => reports_after(state, last)) },
  )
}

fn reports_after(state: State, last_id: Str) -> Batch<Text>? {
  reports = state.reports.all_by(it => it.rollback).after(last_id).limit(batch_size).to_list()

  // These have the same ids, and one walk is faster than a lookup for each.
  filings = state.desk.filings.all().after(last_id).limit(batch_size).to_map()
  var sheet = csv.Writer.for_people(',', ReportColumn.all.map(column => column.format))
  for (id, report) in reports {
    incident = filings.get(id) else panic("a rollback is in an incident")
    for column in ReportColumn.all { sheet.write_cell(column.cell(id, report, incident)) }
    sheet.end_row()
  }

  Batch { lines: sheet.take_text(), last: (try reports.last()).0 }
}

// ## Incidents

table IncidentColumn | format: csv.ColumnFormat {
  incident           | :general
  status             | :general
  device             | :codes
  component          | :codes
  lowest_version     | :codes
  floor              | :codes
  reports            | :general
  first_at           | :general
  last_at            | :general
  recovered          | :general
  handler            | :codes
}

fn IncidentColumn.cell(self, number: Int, incident: Incident) -> Text {
  match self {
    :incident => "{number}"
    :status => incident.status.name
    :device => incident.device
    :component => incident.component
    :lowest_version => "{incident.lowest}"
    :floor => "{incident.floor}"
    :reports => "{incident.report_count}"
    :first_at => "{incident.first_at}"
    :last_at => "{incident.last_at}"
    :recovered => if incident.is_recovered { "yes" } else { "no" }
    :handler => incident.handler else ""
  }
}

// An incident keeps its number, so one that changes meanwhile is still looked at just once.
fn download_incidents(_: Staff, edit out: http.Stream, request: Request, filter: Filter) {
  send_file(
    edit out,
    "incidents.csv",
    IncidentColumn.all.map<Text>(column => column.name),
    0,
    last => {
      database.read(request, state => incidents_after(state, last, filter, batch_size))
    },
  )
}

fn incidents_after(state: State, last_number: Int, filter: Filter, limit: Size) -> Batch<Int>? {
  next = state.desk.numbers_after(last_number, filter.selection(), limit)
  var sheet = csv.Writer.for_people(',', IncidentColumn.all.map(column => column.format))
  for number in next {
    incident = state.desk.incidents.get(number) else panic("an incident is never removed")
    for column in IncidentColumn.all { sheet.write_cell(column.cell(number, incident)) }
    sheet.end_row()
  }

  Batch { lines: sheet.take_text(), last: try next.last() }
}

// ## Sending

const batch_size = 500

// `last` is the key that the next batch comes after. A stream's CPU limit starts over only when it
// sends something, so a batch has to be found without reading rows that the file leaves out.
data Batch<K> { lines: Text, last: K } where not lines.is_empty()

// The file is sent a batch at a time, so it may be any size.
fn send_file<K: Copy + Owned>(
  edit out: http.Stream,
  name: Str,
  headings: [Text],
  start: K,
  batch_after: fn(K) -> Batch<K>? fails error.Error,
) {
  out.send_with(http.bytes(200, sheets.content_type, []).as_attachment(name), to => {
    // The byte-order mark tells Excel that this is UTF-8.
    to.add("\u{feff}{headings.join(",")}\r\n")
    var last = copy start
    while batch_after(last) is some(batch) {
      to.add(batch.lines)
      last = batch.last
    }
  })
}
