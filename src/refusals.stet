// The page that lists each device's latest refusals, newest first.
import markup
import server/http { Request, Response }
import server/verbs { Verbs }
import ./access { Staff }
import ./cells
import ./kept_refusals { Arrival, LatestRefusals }
import ./layout { Paging }
import ./state { database }

pub fn add_routes(edit router: http.Router<Text>) { router.read("GET /refusals", list) }

fn list(_: Staff, request: Request, paging: Paging) -> Response {
  database.read(request, state => {
    newest_first = state.refusals.all_by(it => it.arrival).reversed()
    rows = newest_first.page<Html>(paging.from, layout.page_size, row)
    headings: List<Text> = ["Received", "Device", "Refused entries", "Refused whole"]
    content: Html = """
      <p class="quiet">Each device's latest boot that had a refused entry, and its latest that was refused whole. What
      was refused wasn't judged, so the device may be running an older build than its page shows. A version has to be a
      string, such as "2.10".</p>
      {layout.listing(headings, rows.items, "No entries have been refused.")}
      {layout.next_link(rows.next)}
      """

    layout.staff_page("Refusals", content)
  })
}

fn row(device: Text, kept: LatestRefusals) -> Html {
  last = kept.last_arrival()
  entries = kept.of_entries.map<Html>(boot => {
    "{cells.refused_entries(boot)}{own_time(boot.arrival(), last)}"
  })

  whole = kept.whole.map<Html>(boot => {
    "{cells.whole_refusal(boot)}{own_time(boot.arrival(), last)}"
  })

  "<tr>{cells.time(last.received_at)}{cells.device(device)}<td>{entries else ""}</td><td>{whole else ""}</td></tr>"
}

// A row begins with the time of its later refusal, so only the earlier needs its own.
fn own_time(own: Arrival, last: Arrival) -> Html {
  if own.id == last.id {
    ""
  } else {
    "<div class='quiet'>Received {cells.time_text(own.received_at)}</div>"
  }
}
