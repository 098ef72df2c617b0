// The route that devices report to after each boot. A boot's path is:
// 1. `receive` refuses it whole if it can't be read, or its device is over the limit.
// 2. `boots.screen_and_save` sets its bad entries aside for staff, and passes the others on.
// 3. `boots.save_unless_retry` asks retries.stet whether those are saved already.
// 4. If they aren't, `boots.save_as_new` has `State.record_reports` judge and store them.
// 5. `Receipt.response` makes the reply.
import error
import json
import server/http { Request, Response }
import server/rate
import server/saved_state
import server/verbs { Verbs }
import ./access { DeviceCaller }
import ./boots
import ./entries { Entries, Value }
import ./kept_refusals { WholeReason }
import ./retries
import ./saving
import ./state { database, State }

pub fn add_routes(edit router: http.Router<Text>) {
  // A device may hang up and never try again, so its report is saved even then.
  router.with(http.Options { ..access.device_routes, slow: :finish }, group => {
    group.write("POST /api/reports", receive)
  })
}

// Reports are kept for good, so one device mustn't be able to fill the disk quickly.
const boot_limit = rate.Rate { name: "boots", n: 600, per: 1h, burst: 600 }

fn receive(device: DeviceCaller, request: Request, body: http.Body) -> Response {
  // However a boot is answered, the server has tried to save it, or staff already see its like.
  claim saved_state.Database.change called or State.shows_refusal returned true

  sent = entries_in(body) catch unread {
    keep_whole_refusal(device, :unreadable)
    fail unread
  }

  rate.enforce(boot_limit, device.id) catch over_limit {
    keep_whole_refusal(device, :too_many_boots)
    fail over_limit
  }

  // `database.write` would discard the refusals along with a 4xx. It would also answer any used key
  // by itself, but an old image can bring back old keys, so its report has to be judged all the
  // same.
  retry_key = retries.retry_key_of(request)
  receipt = save(device, (state, tx) => {
    boots.screen_and_save(edit state, edit tx, device.id, sent, retry_key)
  })

  receipt.response()
}

// Makes a boot's change. If the server fails to, staff are warned.
fn save<T: Copy + Owned>(device: DeviceCaller, change: saved_state.Edit<State, T>) -> T {
  database.change(device.caller, change) catch failure {
    if failure.status >= 500 { saving.note_lost_boot() }
    fail failure
  }
}

fn keep_whole_refusal(device: DeviceCaller, reason: WholeReason) {
  // This is outside the change, so that a flood doesn't hold up other devices' reports.
  if database.state().shows_refusal(device.id, reason, Clock.now()) { return }

  // The device is told why its boot was refused, even if this can't be saved.
  save(device, (state, tx) => state.record_whole_refusal(edit tx, device.id, reason)) catch _ {}
}

// A handler's JSON input would be refused whole for one odd value, such as half a surrogate pair.
fn entries_in(body: http.Body) -> Entries {
  boot = json.parse_with(body.bytes, json.Options { from_request: true, keep_deeper_raw: true })
  members = boot.at("versions").entries().list()
  error.check(1 <= members.size <= 64, "Report 1 to 64 components.")
  Map.of(members, member => (copy member.name, Value(member.value)))
}
