// The page where an admin adds and removes staff.
import markup
import server/account
import server/http { Request, Response }
import server/members { Member }
import server/verbs { Verbs }
import ./access { Admin }
import ./layout { Paging }
import ./state { database }

pub fn add_routes(edit router: http.Router<Text>) {
  router.read("GET /staff", list)
  router.write("POST /staff/:id/remove", remove)
  router.with(members.slow, group => { group.write("POST /staff", add) })
}

fn list(_: Admin, paging: Paging) -> Response {
  everyone = database.members().list(paging.from, layout.page_size)
  content: Html = """
    {layout.listing(["Name", "Role", ""], everyone.items.map(row), "No staff.")}
    {layout.next_link(everyone.next)}
    <h2>Add a member of staff</h2>
    <form method="post" action="/staff">
    <label>Name <input name="name" autocomplete="off" required></label>
    <label>First password <input name="password" type="password" autocomplete="new-password" required></label>
    {layout.own_password_field("current")}
    <button>Add</button>
    </form>
    """

  layout.staff_page("Staff", content)
}

fn row(member: Member) -> Html {
  if member.role >= access.admin_role {
    return "<tr><td>{member.name}</td><td>Admin</td><td></td></tr>"
  }

  button: Html =
    "<form method='post' action='/staff/{member.id}/remove'><button>Remove</button></form>"
  "<tr><td>{member.name}</td><td>Staff</td><td>{button}</td></tr>"
}

// `current` is the admin's own password.
data NewMember is http.Form { name: Text, password: Text, current: account.Password? }

fn add(admin: Admin, request: Request, form: NewMember) -> Response {
  caller = http.caller_of_staff(admin.staff)
  members.confirm_caller(request, caller, form.current, database, access.password_grace)
  password = members.hash_password(form.password, database)
  database.write(request, admin.staff, (_, tx) => {
    member = members.add_account(edit tx, form.name, password, database)
    members.set_role(edit tx, member.id, access.staff_role, members.as_staff(admin.staff), database)
    http.redirect("/staff")
  })
}

fn remove(admin: Admin, request: Request, id: Str) -> Response {
  database.write(request, admin.staff, (_, tx) => {
    members.remove_account(edit tx, id, members.as_staff(admin.staff), database)
    http.redirect("/staff")
  })
}
