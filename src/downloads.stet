// The CSV file of flagged reports, for the incident desk.
import csv
import server/http { Request }
import server/sheets
import server/verbs { Verbs }
import ./access { Staff }
import ./state { database, Report }

pub fn add_routes(edit router: http.Router<Text>) { router.stream("GET /rollbacks.csv", download) }

// Names and versions are :codes, or a spreadsheet would turn MAR12 into a date and 2.10 into 2.1.
table Column     | format: csv.ColumnFormat {
  report_id      | :words
  received_at    | :general
  device         | :codes
  component      | :codes
  version        | :codes
  floor          | :codes
  baseline       | :codes
  meets_baseline | :general
  incident       | :general
}

fn cell(column: Column, id: Str, report: Report, incident: Int) -> Text {
  match column {
    :report_id => id
    :received_at => "{report.received_at}"
    :device => report.device
    :component => report.component
    :version => "{report.version}"
    :floor => "{report.floor else panic("a rollback has a floor")}"
    :baseline => if report.baseline is some(baseline) { "{baseline}" } else { "" }
    :meets_baseline => match report.meets_baseline() {
      some(true) => "yes"
      some(false) => "no"
      none => ""
    }
    :incident => "{incident}"
  }
}

const batch_size = 500

// The file is sent a batch at a time, so it may be any size. Reports never change and new ones sort
// last, so the batches fit together without a snapshot.
fn download(_: Staff, edit out: http.Stream, request: Request) {
  head = http.bytes(200, sheets.content_type, []).as_attachment("rollbacks.csv")
  out.send_with(head, to => {
    // The byte-order mark tells Excel that this is UTF-8.
    to.add("\u{feff}{Column.all.map(column => column.name).join(",")}\r\n")
    var last_id = ""
    loop {
      batch = database.read(request, state => {
        flagged = state.reports.all_by(it => it.rollback).after(last_id).limit(batch_size)
        flagged.to_list().map<(Text, Report, Int)>(((id, report)) => {
          (id, report, state.desk.filings.get(id) else panic("a rollback is in an incident"))
        })
      })

      (id, _, _) = batch.last() else break
      last_id = id
      to.add(lines_for(batch))
    }
  })
}

fn lines_for(reports: [(Text, Report, Int)]) -> Text {
  var sheet = csv.Writer.for_people(',', Column.all.map(column => column.format))
  for (id, report, incident) in reports {
    for column in Column.all { sheet.write_cell(cell(column, id, report, incident)) }
    sheet.end_row()
  }

  sheet.take_text()
}
