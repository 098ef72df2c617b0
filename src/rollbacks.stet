// The dashboard of flagged reports.
import markup
import server/http { Request, Response }
import server/verbs { Verbs }
import ./access { Staff }
import ./cells
import ./layout { Paging }
import ./state { database }

pub fn add_routes(edit router: http.Router<Text>) { router.read("GET /", dashboard) }

fn dashboard(_: Staff, request: Request, paging: Paging) -> Response {
  database.read(request, state => {
    flagged = state.reports.all_by(it => it.rollback).reversed()
    rows =
      flagged.page<Html>(paging.from, layout.page_size, (_, report) => cells.report_row(report))
    content: Html = """
      <p class="quiet">Reports below the device's own floor, whether or not they meet the baseline.</p>
      {layout.listing(cells.report_headings, rows.items, "No rollbacks have been reported.")}
      {layout.next_link(rows.next)}
      """

    layout.staff_page("Rollbacks", content)
  })
}
