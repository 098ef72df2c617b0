// The routes where staff acknowledge and close incidents.
import error
import server/http { Later, Request, Response }
import server/saved_state { Tx }
import server/verbs { Verbs }
import ./access { Staff }
import ./desk { Press }
import ./filters { StatusWord }
import ./fleet { Device }
import ./names { ComponentName }
import ./state { database, State }
import ./triage { Action, Incident, Note, Objection, Verb }

pub fn add_routes(edit router: http.Router<Text>) {
  router.write("POST /incidents/:number/acknowledge", acknowledge)
  router.write("POST /incidents/:number/close", close)
  router.write("POST /incidents/acknowledge", acknowledge_all)
}

fn author_of(tx: Tx) -> Text {
  tx.members.get(tx.user_id)?.name else panic("a change checks that its caller is a member")
}

// ## One incident

data ActionForm is http.Form { seen: Int, note: Note = "" }

fn acknowledge(staff: Staff, request: Request, number: Int, form: Later<ActionForm>) -> Response {
  post(staff, request, number, :acknowledge, form)
}

fn close(staff: Staff, request: Request, number: Int, form: Later<ActionForm>) -> Response {
  post(staff, request, number, :close, form)
}

fn post(
  staff: Staff,
  request: Request,
  number: Int,
  verb: Verb,
  sent: Later<ActionForm>,
) -> Response {
  // An unknown incident is 404 whatever the form holds.
  if not database.state().desk.incidents.has(number) { fail error.not_found() }

  form = sent.read()
  database.write(request, staff, (state, tx) => {
    action = Action { verb, seen: form.seen, note: form.note, author: author_of(tx), at: tx.now }
    if take_action(edit state, number, action) is some(objection) { fail explain(objection) }
    http.redirect("/incidents/{number}")
  })
}

fn take_action(edit state: State, number: Int, action: Action) -> Objection? {
  claim (old state).desk.incidents.row(number) is some(was)
    and (old state).devices.row(was.device) is some(device)
    and (result is none) == is_allowed(was, device, action)

  // It's kept, and changes only its incident's status and handler.
  claim if result is none {
    (old state).desk.incidents.row(number) is some(was)
      and state.desk.incidents.row(number) is some(now)
      and now.status.name == (if action.verb is :close { "closed" } else { "acknowledged" })
      and now.handler == action.author
      and was == Incident {
        ..now,
        status: was.status,
        handler: was.handler,
        action_count: was.action_count,
      }
      and state.desk.actions.row((number, now.action_count)) == action
      and state.desk.incidents.differs_only_at((old state).desk.incidents, number)
  } else {
    identical(state, old state)
  }

  incident = state.desk.incidents.get(number) else panic("an incident is never removed")
  device = state.devices.get(incident.device) else panic("a device is never removed")
  state.desk.act(number, action, is_revoked: device.key_id is none)
}

spec fn is_allowed(incident: Incident, device: Device, action: Action) -> Bool {
  incident.status is not :closed
    and incident.latest_alarm.position <= action.seen <= incident.report_count
    and if action.verb is :close {
      not action.note.is_blank() and (incident.is_recovered or device.key_id is none)
    }
}

fn explain(objection: Objection) -> error.Error {
  match objection {
    :bad_seen => error.bad_request("seen must be from 1 to the incident's count of reports.")
    :no_note => error.bad_request("Closing an incident needs a note.")
    :closed => error.conflict("This incident is already closed.")
    :unseen_alarm =>
      error.conflict("There's been an alarm since that page was shown. Reload it, and look again.")
    :not_over => error.conflict("Closing needs the device to recover, or its key to be revoked.")
  }
}

// ## A component's new incidents

// `status` is the list's filter, to go back to.
data PressForm is http.Form {
  component: ComponentName,
  status: StatusWord,
  seen: Text,
  note: Note = "",
}

// Each incident edits ten rows, counting the indexes, and a change should keep to about 10,000.
const batch_size = 1000

// Later alarms are left out, so this ends however fast they come, and a repeat changes nothing.
fn acknowledge_all(staff: Staff, request: Request, form: PressForm) -> Response {
  // A made-up id could sort after alarms that nobody has seen.
  if database.read(request, state => state.reports.get(form.seen)?.component) != form.component {
    fail error.bad_request("That button wasn't shown for this component. Reload the list.")
  }

  loop {
    count = database.change(staff, (state, tx) => {
      press = Press {
        component: form.component,
        seen: form.seen,
        note: form.note,
        author: author_of(tx),
        at: tx.now,
      }

      state.desk.acknowledge_all(press, batch_size)
    })

    if count < batch_size { break }
  }

  http.redirect("/incidents?component={form.component}&status={form.status}")
}
