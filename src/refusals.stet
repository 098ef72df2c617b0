// The page that lists each device's latest boot with refused entries, newest first.
import markup
import server/http { Request, Response }
import server/verbs { Verbs }
import ./access { Staff }
import ./cells
import ./layout { Paging }
import ./state { database }

pub fn add_routes(edit router: http.Router<Text>) { router.read("GET /refusals", list) }

fn list(_: Staff, request: Request, paging: Paging) -> Response {
  database.read(request, state => {
    newest_first = state.refusals.all_by(it => it.arrival).reversed()
    rows = newest_first.page<Html>(paging.from, layout.page_size, (device, boot) => {
      "<tr>{cells.time(boot.received_at)}{cells.device(device)}<td>{cells.refused_entries(boot)}</td></tr>"
    })

    content: Html = """
      <p class="quiet">Each device's latest boot that had a refused entry. Those entries weren't judged, so the
      device may be running an older build than its page shows. A version has to be a string, such as "2.10".</p>
      {layout.listing(["Received", "Device", "Refused entries"], rows.items, "No entries have been refused.")}
      {layout.next_link(rows.next)}
      """

    layout.staff_page("Refusals", content)
  })
}
