// Who may do what. A handler's first parameter is one of the callers here.
import error
import server/api_keys
import server/http
import server/verbs
import ./state { database }

pub const staff_role = 1
pub const admin_role = 2

// A key can raise a floor for good, and any member of staff can issue one. So a session that's left
// open mustn't be enough to get a key or an account. After this long, those need its password.
pub const password_grace = 10m

// Staff share the whole fleet.
pub type Staff = http.Staff<Text>

// An admin also says who is on the staff.
pub check Admin { pub staff: Staff }

pub Admin is verbs.Caller<Text> {
  checks = ["admin"]

  fn admit(take by: Staff, _given: (), edit _tx: verbs.NoDatabase) -> Admin {
    if by.role < admin_role { fail error.forbidden("Only an admin can manage staff.") }
    Admin { staff: by }
  }
}

// A device that has sent its key. Its routes go under `device_routes`.
pub check DeviceCaller { pub caller: http.SignedIn<Text>, pub id: Text }

// Device keys work on these routes alone, and staff sessions don't.
pub const device_routes = http.Options { caller_kinds: ["team_key"] }

pub DeviceCaller is verbs.Caller<Text> {
  checks = ["device key"]

  fn admit(take by: http.SignedIn<Text>, _given: (), edit _tx: verbs.NoDatabase) -> DeviceCaller {
    id = api_keys.team_of(database.members(), by) else fail error.new(401, code: "unauthorized")
    DeviceCaller { caller: by, id }
  }
}
