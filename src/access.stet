// Who may do what. A handler's first parameter is one of the callers here.
import server/http

pub const staff_role = 1
pub const admin_role = 2

// Staff share the whole fleet.
pub type Staff = http.Staff<Text>
