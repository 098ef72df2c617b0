// The pages about devices, where staff enroll them and manage their keys.
import error
import json
import markup
import server/account
import server/api_keys
import server/http { Request, Response }
import server/members
import server/verbs { Verbs }
import ./access { password_grace, Staff }
import ./cells
import ./fleet { Device }
import ./kept_refusals { EntriesRefusal, WholeRefusal }
import ./layout
import ./names { DeviceId }
import ./state { database, State }

pub fn add_routes(edit router: http.Router<Text>) {
  router.read("GET /devices", list)
  router.read("GET /devices/:id", show)
  router.write("POST /devices/:id/revoke", revoke_key)

  // These may hash a password.
  router.with(members.slow, group => {
    group.write("POST /devices", enroll)
    group.write("POST /devices/:id/key", replace_key)
  })
}

// ## Pages

data Search is http.Query { starts: Text = "", from: Text = "" }

fn list(_: Staff, request: Request, search: Search) -> Response {
  database.read(request, state => {
    found = state.devices.all().with_prefix(search.starts)
    rows = found.page<Html>(search.from, layout.page_size, (id, device) => {
      standings = state.standings.all().under(id).values()
      rolled_back = cells.alarm_count(standings.count(standing => standing.is_rolled_back()))
      "<tr>{cells.device(id)}<td>{standings.size}</td>{rolled_back}{cells.time(device.enrolled_at)}</tr>"
    })

    next = layout.next_link(rows.next, "?starts={search.starts}")
    content: Html = """
      <form action="/devices">
      <label>Id starts with <input name="starts" value="{search.starts}"></label>
      <button>Find</button>
      </form>
      {layout.listing(["Device", "Components", "Rolled back now", "Enrolled"], rows.items, "No devices.")}
      {next}
      <h2>Enroll a device</h2>
      <form method="post" action="/devices">
      <label>Id <input name="id" maxlength="64" required></label>
      {layout.own_password_field("password")}
      <button>Enroll</button>
      </form>
      """

    layout.staff_page("Devices", content)
  })
}

fn show(_: Staff, request: Request, id: DeviceId) -> Response {
  database.read(request, state => {
    device = error.found(state.devices.get(id))
    rows = state.standings.all().under(id).to_list().map<Html>((((_, component), standing)) => {
      "<tr>{cells.component(component)}{cells.standing(standing, state.baseline(component))}</tr>"
    })

    refusals = state.refusals.get(id)
    content: Html = """
      {layout.listing(["Component"] + cells.standing_headings, rows, "It hasn't reported yet.")}
      <p><a href="/devices/{id}/reports">All of its reports</a></p>
      {incidents_section(state, id)}
      {refused_entries_section(refusals?.of_entries)}
      {whole_refusal_section(refusals?.whole)}
      {key_section(id, device)}
      """

    layout.staff_page("Device {id}", content)
  })
}

fn incidents_section(state: State, id: Str) -> Html {
  unclosed = state.desk.unclosed_of(id)
  if unclosed.is_empty() { return "" }

  links = unclosed.map<Html>(((number, incident)) => {
    "<p><a href='/incidents/{number}'>Incident {number}</a>: {incident.component}, {incident.status.name}</p>"
  })

  "<h2>Unclosed incidents</h2>{links}"
}

fn refused_entries_section(latest: EntriesRefusal?) -> Html {
  boot = latest else return ""
  """
    <h2>Latest boot with refused entries</h2>
    <p class="quiet">Received {cells.time_text(boot.received_at)}. These weren't judged, and moved no floor.</p>
    {cells.refused_entries(boot)}
    """
}

fn whole_refusal_section(latest: WholeRefusal?) -> Html {
  boot = latest else return ""
  """
    <h2>Latest boot that was refused whole</h2>
    <p class="quiet">Received {cells.time_text(boot.received_at)}. None of it was judged, and it moved no floor.</p>
    <p>{cells.whole_refusal(boot)}</p>
    """
}

fn key_section(id: Str, device: Device) -> Html {
  status: Html = if device.key_id is none {
    "<p>Its key is revoked, so it can't report.</p>"
  } else {
    "<form method='post' action='/devices/{id}/revoke'><button>Revoke its key</button></form>"
  }

  """
    <h2>Key</h2>
    <p class="quiet">A new key ends the old one. The device keeps its floors either way.</p>
    <form method="post" action="/devices/{id}/key">{layout.own_password_field("password")}<button>Issue a new key</button></form>
    {status}
    """
}

// ## Keys

data Enrollment is http.Form { id: DeviceId, password: account.Password? }
data Confirmation is http.Form { password: account.Password? }

fn enroll(staff: Staff, request: Request, form: Enrollment) -> Response {
  issue_key(staff, request, form.id, form.password, (state, now, key_id) => {
    if state.devices.has(form.id) {
      fail error.conflict("A device with that id is already enrolled.", code: "taken")
    }

    state.devices.insert(form.id, Device { enrolled_at: now, key_id })
  })
}

fn replace_key(staff: Staff, request: Request, id: DeviceId, form: Confirmation) -> Response {
  issue_key(staff, request, id, form.password, (state, _, key_id) => {
    if not state.devices.update(id, device => { device.key_id = key_id }) { fail error.not_found() }
  })
}

// Gives a device a key in place of any that it had, and shows it this once. `save` is given the
// key's id, in the same change.
fn issue_key(
  staff: Staff,
  request: Request,
  id: Str,
  password: account.Password?,
  save: pure fn(edit State, Moment, Str) fails error.Error,
) -> Response {
  wants_json = layout.wants_json(request)
  caller = http.caller_of_staff(staff)
  api_keys.create(request, caller, password, id, database, password_grace, (state, tx, key) => {
    save(edit state, tx.now, key.id)
    for other in api_keys.list(tx.members, :team(id)) {
      if other.id != key.id { api_keys.revoke(edit tx, :team(id), other.id) }
    }

    if wants_json { http.json(200, json.object().put("id", id).finish()) } else { key_page(id) }
  }, rights: :team(id), prefix: "device_")
}

// server/api_keys fills in the <output>.
fn key_page(id: Str) -> Response {
  content: Html = """
    <p>Put this key on <a href="/devices/{id}">{id}</a> now, since it won't be shown again.</p>
    <p><output id="key"></output></p>
    """

  layout.staff_page("Key for {id}", content)
}

fn revoke_key(staff: Staff, request: Request, id: DeviceId) -> Response {
  database.write(request, staff, (state, tx) => {
    if not state.devices.update(id, device => { device.key_id = none }) { fail error.not_found() }
    api_keys.revoke_team_keys(edit tx, id)
    http.redirect("/devices/{id}")
  })
}
