// The pages about devices.
import markup
import server/http { Request, Response }
import server/verbs { Verbs }
import ./access { Staff }
import ./layout { Paging }
import ./state { database }

pub fn add_routes(edit router: http.Router<Text>) { router.read("GET /devices", list) }

fn list(_: Staff, request: Request, paging: Paging) -> Response {
  database.read(request, state => {
    rows = state.devices.all().page<Html>(paging.from, layout.page_size, (id, device) => {
      "<tr><td>{id}</td><td>{device.enrolled_at}</td></tr>"
    })

    layout.staff_page(
      "Devices",
      """
        {layout.listing(["Device", "Enrolled"], rows.items, "No devices.")}
        {layout.next_link(rows.next)}
        """,
    )
  })
}
