// The pages that list reports, flagged or not, newest first.
import error
import markup
import server/http { Request, Response }
import server/store
import server/verbs { Verbs }
import ./access { Staff }
import ./cells
import ./fleet { Report }
import ./layout { Paging }
import ./names { ComponentName, DeviceId }
import ./state { database }

pub fn add_routes(edit router: http.Router<Text>) {
  router.read("GET /reports", list_all)
  router.read("GET /devices/:id/reports", list_for_device)
  router.read("GET /components/:name/reports", list_for_component)
}

fn list_all(_: Staff, request: Request, paging: Paging) -> Response {
  database.read(request, state => show("Reports", state.reports.all(), paging))
}

fn list_for_device(_: Staff, request: Request, id: DeviceId, paging: Paging) -> Response {
  database.read(request, state => {
    if not state.devices.has(id) { fail error.not_found() }
    show("Reports from {id}", state.reports.all_with_key(it => it.device, id), paging)
  })
}

fn list_for_component(_: Staff, request: Request, name: ComponentName, paging: Paging) -> Response {
  database.read(request, state => {
    if not state.components.has(name) { fail error.not_found() }
    show("Reports of {name}", state.reports.all_with_key(it => it.component, name), paging)
  })
}

fn show<O: store.Order<Text, Report, store.OnDisk>>(
  title: Str,
  take reports: store.Iter<Text, Report, store.OnDisk, O>,
  paging: Paging,
) -> Response {
  rows = reports.reversed().page<Html>(
    paging.from,
    layout.page_size,
    (_, report) => cells.report_row(report),
  )
  listing = layout.listing(cells.report_headings, rows.items, "No reports.")
  layout.staff_page(title, "{listing}{layout.next_link(rows.next)}")
}
