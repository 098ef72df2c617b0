// The pages about components, where staff set their baselines.
import error
import markup
import server/http { Request, Response }
import server/verbs { Verbs }
import ./access { Staff }
import ./cells
import ./fleet { Component }
import ./layout { Paging }
import ./names { ComponentName }
import ./state { database }
import ./versions { Version }

pub fn add_routes(edit router: http.Router<Text>) {
  router.read("GET /components", list)
  router.read("GET /components/:name", show)
  router.write("POST /baselines", set_baseline)
}

fn list(_: Staff, request: Request, paging: Paging) -> Response {
  database.read(request, state => {
    rows = state.components.all().page<Html>(paging.from, layout.page_size, (name, component) => {
      devices = state.standings.count_by(it => it.component, name)
      rolled_back = cells.alarm_count(state.standings.count_by(it => it.rolled_back, name))
      "<tr>{cells.component(name)}{cells.version(component.baseline)}<td>{devices}</td>{rolled_back}</tr>"
    })

    headings: List<Text> = ["Component", "Baseline", "Devices", "Rolled back now"]
    content: Html = """
      {layout.listing(headings, rows.items, "No components.")}
      {layout.next_link(rows.next)}
      <h2>Set a baseline</h2>
      <form method="post" action="/baselines">
      <label>Component <input name="component" maxlength="64" required></label>
      <label>Baseline <input name="baseline" placeholder="2.10" required></label>
      <button>Set</button>
      </form>
      """

    layout.staff_page("Components", content)
  })
}

fn show(_: Staff, request: Request, name: ComponentName, paging: Paging) -> Response {
  database.read(request, state => {
    baseline = error.found(state.components.get(name)).baseline
    standings = state.standings.all_with_key(it => it.component, name)
    rows = standings.page<Html>(paging.from, layout.page_size, ((device, _), standing) => {
      "<tr>{cells.device(device)}{cells.standing(standing, baseline)}</tr>"
    })

    current = if baseline is some(version) { "{version}" } else { "" }
    content: Html = """
      <form method="post" action="/baselines">
      <input type="hidden" name="component" value="{name}">
      <label>Baseline, or blank for none <input name="baseline" value="{current}"></label>
      <button>Set</button>
      </form>
      <p><a href="/components/{name}/reports">All of its reports</a></p>
      {layout.listing(["Device"] + cells.standing_headings, rows.items, "No device has reported it.")}
      {layout.next_link(rows.next)}
      """

    layout.staff_page("Component {name}", content)
  })
}

// A blank baseline clears it, so one that's left out is refused as a mistake.
data NewBaseline is http.Form { component: ComponentName, baseline: Version?? }

fn set_baseline(staff: Staff, request: Request, form: NewBaseline) -> Response {
  baseline = error.check_field("baseline", form.baseline, "is needed")
  database.write(request, staff, (state, _) => {
    state.components.put(form.component, Component { baseline })
    http.redirect("/components/{form.component}")
  })
}
