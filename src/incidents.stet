// The pages about incidents.
import error
import markup
import server/http { Request, Response }
import server/updates
import server/verbs { Verbs }
import ./access { Staff }
import ./cells
import ./desk { Desk }
import ./filters { Filter }
import ./layout { Paging }
import ./saving
import ./state { database, State }
import ./triage { Action, Incident }

pub fn add_routes(edit router: http.Router<Text>) {
  router.read("GET /incidents", list)
  router.stream("GET /incidents/live", watch)
  router.read("GET /incidents/:number", show)
}

const headings: List<Text> = [
  "Incident", "Status", "Device", "Component", "Lowest version", "Floor", "Reports", "First",
  "Latest", "Recovered", "Handler",
]

fn row(number: Int, incident: Incident) -> Html {
  status: Html = match incident.status {
    :new => "<td class='bad'>new</td>"
    :acknowledged => "<td class='warning'>acknowledged</td>"
    :closed => "<td class='quiet'>closed</td>"
  }

  facts = Html.join([
    "<td><a href='/incidents/{number}'>{number}</a></td>",
    status,
    cells.device(incident.device),
    cells.component(incident.component),
    cells.version(incident.lowest),
    cells.version(incident.floor),
    "<td>{incident.report_count}</td>",
    cells.time(incident.first_at),
    cells.time(incident.last_at),
    "<td>{if incident.is_recovered { "yes" } else { "no" }}</td>",
    "<td>{incident.handler else ""}</td>",
  ])

  "<tr>{facts}</tr>"
}

fn list(_: Staff, request: Request, filter: Filter, paging: Paging) -> Response {
  warning = saving.warning()
  database.read(request, state => {
    matching = state.desk.most_urgent_first(filter.selection())
    rows = matching.page<Html>(paging.from, layout.page_size, row)
    content: Html = """
      {filter.form()}
      <p><a href="{filter.file_address()}">Download these as CSV</a></p>
      {layout.live_status(paging, "incidents", "/incidents/live")}
      {acknowledge_all_form(state.desk, filter, paging)}
      <div id="incidents">
      {warning.html()}
      {layout.listing(headings, rows.items, "No incidents.")}
      {layout.next_link(rows.next, filter.query())}
      </div>
      """

    layout.staff_page("Incidents", content)
  })
}

fn acknowledge_all_form(desk: Desk, filter: Filter, paging: Paging) -> Html {
  component = filter.exact_component() else return ""
  if paging.from != "" or not filter.includes_new() { return "" }
  seen = desk.latest_new_alarm(component) else return ""

  """
    <form id="acknowledge-all" method="post" action="/incidents/acknowledge">
    <input type="hidden" name="component" value="{component}">
    <input type="hidden" name="status" value="{filter.status}">
    <input type="hidden" name="seen" value="{seen}">
    <label>Note, if any <input name="note" size="60" maxlength="500"></label>
    <button>Acknowledge all {desk.count_new(component)} new</button>
    </form>
    """
}

// Sends an event at once, and again whenever any incident opens or changes, or saving stops or
// starts.
fn watch(staff: Staff, edit out: http.Stream, request: Request) {
  updates.notify_on_change(request, staff.id, edit out, () => {
    some((database.state().desk.revision, saving.warning()))
  })
}

fn show(_: Staff, request: Request, number: Int, paging: Paging) -> Response {
  database.read(request, state => {
    incident = error.found(state.desk.incidents.get(number))
    filed = state.desk.filings.all_with_key(it => it.incident, number).reversed()
    reports = filed.page<Html>(paging.from, layout.page_size, (id, _) => {
      cells.report_row(state.reports.get(id) else panic("a report is never removed"))
    })

    actions = state.desk.actions.all().under(number).values().map(action_row)
    content: Html = """
      {layout.listing(headings, [row(number, incident)], "")}
      {later_refusal(state, incident)}
      {forms(number, incident)}
      <h2>Actions</h2>
      {layout.listing(["Time", "Action", "By", "Note"], actions, "Nobody has acted on it yet.")}
      <h2>Flagged reports</h2>
      {layout.listing(cells.report_headings, reports.items, "No more reports.")}
      {layout.next_link(reports.next)}
      """

    layout.staff_page("Incident {number}", content)
  })
}

fn action_row(action: Action) -> Html {
  "<tr>{cells.time(action.at)}<td>{action.verb.outcome.name}</td><td>{action.author}</td><td class='note'>{action.note}</td></tr>"
}

// A refused boot wasn't judged, so the incident may seem recovered when it isn't.
fn later_refusal(state: State, incident: Incident) -> Html {
  if incident.status is :closed { return "" }

  (device, component) = (incident.device, incident.component)
  refused = state.refusals.get(device)?.last_arrival_for(component) else return ""
  latest = state.standings.get((device, component)) else panic("a floor is never forgotten")
  if refused.id < latest.report_id { return "" }

  "<p class='bad'>A later boot was refused at {cells.time_text(refused.received_at)}. <a href='/devices/{device}'>See {device}</a></p>"
}

fn forms(number: Int, incident: Incident) -> Html {
  if incident.status is :closed { return "" }

  seen: Html = "<input type='hidden' name='seen' value='{incident.report_count}'>"
  """
    <form method="post" action="/incidents/{number}/acknowledge">{seen}
    <label>Note, if any <input name="note" size="60" maxlength="500"></label>
    <button>Acknowledge</button>
    </form>
    <form method="post" action="/incidents/{number}/close">{seen}
    <label>Why it's over <input name="note" size="60" maxlength="500" required></label>
    <button>Close</button>
    </form>
    <p class="quiet">It can be closed once it's recovered, or the device's key is revoked.</p>
    """
}
