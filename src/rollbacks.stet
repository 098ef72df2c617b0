// The dashboard of flagged reports, and the stream that keeps it up to date.
import markup
import sse
import server/http { Anyone, Request, Response }
import server/rules
import server/updates
import server/verbs { Verbs }
import ./access { Staff }
import ./cells
import ./layout { Paging }
import ./state { database, State }

const script: Literal = embed "assets/live.js"

pub fn add_routes(edit router: http.Router<Text>) {
  router.read("GET /", dashboard)
  router.read("GET /live.js", (_: Anyone) => http.asset("text/javascript; charset=utf-8", script))
  router.stream("GET /rollbacks/live", watch)
}

fn dashboard(_: Staff, request: Request, paging: Paging) -> Response {
  database.read(request, state => {
    flagged = state.reports.all_by(it => it.rollback).reversed()
    rows =
      flagged.page<Html>(paging.from, layout.page_size, (_, report) => cells.report_row(report))
    live: Html = if paging.from == "" { live_status(state) } else { "" }
    content: Html = """
      <p class="quiet">Reports below the device's own floor, whether or not they meet the baseline.</p>
      <p><a href="/rollbacks.csv">Download them all as CSV</a></p>
      {live}
      {layout.listing(cells.report_headings, rows.items, "No rollbacks have been reported.")}
      {layout.next_link(rows.next)}
      """

    layout.staff_page("Rollbacks", content)
  })
}

// The stream starts after the newest rollback that the page shows, so one that's saved while the
// page loads is neither missed nor shown twice.
fn live_status(state: State) -> Html {
  newest = state.reports.all_by(it => it.rollback).reversed().limit(1).keys()
  stream: Url = "/rollbacks/live?after={newest.first() else ""}"
  """
    <p id="live" class="quiet" role="status" data-stream="{stream}">Connecting…</p>
    <script type="module" src="/live.js"></script>
    """
}

// The id of the last report that a client has, or "" for none.
type LastId = Text where it.size <= 32

data Position is http.Query { after: LastId = "" }
data Resumed is http.Header { last_event_id: LastId? }

const batch_size = 100

// Sends each rollback after the client's position as an event, whose data is its row of the table.
fn watch(
  staff: Staff,
  edit out: http.Stream,
  request: Request,
  position: Position,
  resumed: Resumed,
) {
  start: Text = resumed.last_event_id else position.after
  updates.stream(
    request,
    rules.staff(staff),
    updates.Options {},
    edit out,
    start,
    () => (database.state(), database.members()),
    (state, last_id, events) => {
      batch = state.reports.all_by(it => it.rollback).after(last_id).limit(batch_size).to_list()
      for (id, report) in batch {
        events.push(sse.Event { name: "rollback", id, data: cells.report_row(report).text() })
        last_id = id
      }

      if batch.size == batch_size { :more } else { :wait }
    },
  )
}
