// The CSV file of flagged reports, for the incident desk.
import csv
import server/exports
import server/http
import server/sheets
import server/verbs { Verbs }
import ./access { Staff }
import ./state { database, Report }

pub fn add_routes(edit router: http.Router<Text>) {
  router.with(exports.long, group => { group.stream("GET /rollbacks.csv", download) })
}

// Versions are :codes, or a spreadsheet would turn 2.10 into 2.1.
table Column     | format: csv.ColumnFormat {
  report_id      | :words
  received_at    | :general
  device         | :words
  component      | :words
  version        | :codes
  floor          | :codes
  baseline       | :codes
  meets_baseline | :general
}

fn cell(column: Column, id: Str, report: Report) -> Text {
  match column {
    :report_id => id
    :received_at => "{report.received_at}"
    :device => report.device
    :component => report.component
    :version => "{report.version}"
    :floor => "{report.floor else panic("a rollback has a floor")}"
    :baseline => if report.baseline is some(baseline) { "{baseline}" } else { "" }
    :meets_baseline => match report.meets_baseline() {
      some(true) => "yes"
      some(false) => "no"
      none => ""
    }
  }
}

fn download(staff: Staff, edit out: http.Stream) {
  var sheet = csv.Writer.for_people(',', Column.all.map(column => column.format))
  for column in Column.all { sheet.write_cell(column.name) }
  sheets.send(
    database.upload_folder().path,
    staff.id,
    exports.File { name: "rollbacks.csv" },
    take sheet,
    database.state(),
    (state, rows) => {
      rows.of(state.reports.all_by(it => it.rollback), (id, report, row) => {
        for column in Column.all { row.write_cell(cell(column, id, report)) }
      })
    },
    () => access.is_still_staff(staff),
    edit out,
  )
}
