// The dashboard of flagged reports, and the stream that keeps it up to date.
import markup
import server/http { Request, Response }
import server/store
import server/updates
import server/verbs { Verbs }
import ./access { Staff }
import ./cells
import ./layout { Paging }
import ./saving
import ./state { database }

pub fn add_routes(edit router: http.Router<Text>) {
  router.read("GET /", dashboard)
  router.stream("GET /rollbacks/live", watch)
}

fn dashboard(_: Staff, request: Request, paging: Paging) -> Response {
  warning = saving.warning()
  database.read(request, state => {
    flagged = state.reports.all_by(it => it.rollback).reversed()
    rows =
      flagged.page<Html>(paging.from, layout.page_size, (_, report) => cells.report_row(report))

    content: Html = """
      <p class="quiet">Reports below the device's own floor, whether or not they meet the baseline.</p>
      <p><a href="/rollbacks.csv">Download them all as CSV</a></p>
      {layout.live_status(paging, "rollbacks", "/rollbacks/live")}
      <div id="rollbacks">
      {warning.html()}
      <p><a href="/incidents">New incidents: {state.desk.count_new()}</a></p>
      <p><a href="/refusals">Devices with refused entries: {state.refusals.size()}</a></p>
      {layout.listing(cells.report_headings, rows.items, "No rollbacks have been reported.")}
      {layout.next_link(rows.next)}
      </div>
      """

    layout.staff_page("Rollbacks", content)
  })
}

// Sends an event at once, and again whenever there's a newer rollback, there are fewer new
// incidents, or saving stops or starts. The page reads its list again at each, so it catches up on
// whatever came while it was loading or disconnected.
fn watch(staff: Staff, edit out: http.Stream, request: Request) {
  updates.notify_on_change(request, staff.id, edit out, () => {
    warning = saving.warning()
    some(store.read_state(database.state(), state => {
      latest = state.reports.all_by(it => it.rollback).reversed().limit(1).keys()
      (latest, state.desk.count_new(), warning)
    }))
  })
}
