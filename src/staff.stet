// The page where an admin adds and removes staff.
import error
import markup
import server/account
import server/http { Request, Response }
import server/members { Member }
import server/verbs { Verbs }
import ./access { Admin }
import ./layout { Paging }
import ./state { database }

pub fn add_routes(edit router: http.Router<Text>) {
  router.read("GET /staff", list)
  router.with(members.slow, group => { group.write("POST /staff", add) })

  // This may check a password too. The rest of `members.slow` would drop a removal whose caller
  // hangs up.
  router.with(http.Options { time_limit: members.slow.time_limit }, group => {
    group.write("POST /staff/:id/remove", remove)
  })
}

fn list(admin: Admin, paging: Paging) -> Response {
  everyone = database.members().list(paging.from, layout.page_size)
  rows = everyone.items.map(member => row(member, admin.staff.id))
  content: Html = """
    {layout.listing(["Name", "Role", ""], rows, "No staff.")}
    {layout.next_link(everyone.next)}
    <h2>Add a member of staff</h2>
    <form method="post" action="/staff">
    <label>Name <input name="name" autocomplete="off" required></label>
    <label>First password <input name="password" type="password" autocomplete="new-password" required></label>
    {layout.own_password_field("current")}
    <button>Add</button>
    </form>
    """

  layout.staff_page("Staff", content)
}

fn row(member: Member, viewer_id: Str) -> Html {
  is_admin = member.role >= access.admin_role
  password: Html = if is_admin { layout.own_password_field("current") } else { "" }
  button: Html = if member.id == viewer_id {
    ""
  } else {
    "<form method='post' action='/staff/{member.id}/remove'>{password}<button>Remove</button></form>"
  }

  "<tr><td>{member.name}</td><td>{if is_admin { "Admin" } else { "Staff" }}</td><td>{button}</td></tr>"
}

// `current` is the admin's own password.
data NewMember is http.Form { name: Text, password: Text, current: account.Password? }

fn add(admin: Admin, request: Request, form: NewMember) -> Response {
  caller = http.caller_of_staff(admin.staff)
  members.confirm_caller(request, caller, form.current, database, access.password_grace)
  password = members.hash_password(form.password, database)
  database.write(request, admin.staff, (_, tx) => {
    member = members.add_account(edit tx, form.name, password, database)
    members.set_role(edit tx, member.id, access.staff_role, members.as_staff(admin.staff), database)
    http.redirect("/staff")
  })
}

fn remove(admin: Admin, request: Request, id: Str) -> Response {
  if database.members().get(id) is some(member) and member.role >= access.admin_role {
    return remove_admin(admin, request, id)
  }

  database.write(request, admin.staff, (_, tx) => {
    members.remove_account(edit tx, id, members.as_staff(admin.staff), database)
    http.redirect("/staff")
  })
}

fn remove_admin(admin: Admin, request: Request, id: Str) -> Response {
  if id == admin.staff.id { fail error.forbidden("You can't remove yourself.") }

  caller = http.caller_of_staff(admin.staff)
  current = account.password_if_sent(request, "current")
  members.confirm_caller(request, caller, current, database, access.password_grace)

  // A write checks its caller again, so if two admins remove each other, the later one gets 401.
  database.write(request, admin.staff, (_, tx) => {
    members.remove_account(edit tx, id, members.allowed_by_app(), database)
    http.redirect("/staff")
  })
}
