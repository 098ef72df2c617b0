// Logging in and out, and changing your password. Nobody can sign themselves up.
import markup
import server/account
import server/http { Anyone, NoLimit, Request, Response }
import server/members
import server/verbs { Verbs }
import ./access { Staff }
import ./layout
import ./state { database }

pub fn add_routes(edit router: http.Router<Text>) {
  router.read("GET /login", show_login)
  router.read("GET /account", show_account)
  router.write("POST /logout", log_out)

  // Hashing a password needs a longer time limit.
  router.with(members.slow, group => {
    group.write("POST /login", log_in)
    group.write("POST /account/password", change_password)
  })
}

fn show_login(_: Anyone) -> Response {
  layout.public_page(
    200,
    "Log in",
    """
      <form method="post" action="/login">
      <label>Name <input name="name" autocomplete="username" required autofocus></label>
      <label>Password <input name="password" type="password" autocomplete="current-password" required></label>
      <button>Log in</button>
      </form>
      """,
  )
}

data Credentials is http.Form { name: Text, password: account.Password }

// server/members slows down wrong guesses itself.
fn log_in(_: Anyone<NoLimit>, request: Request, form: Credentials) -> Response {
  login = members.Login(form.name, form.password)
  members.log_in(request, login, database, (_, _) => http.redirect("/"))
}

fn log_out(staff: Staff, request: Request) -> Response {
  members.log_out(request, http.caller_of_staff(staff), database, http.redirect("/login"))
}

fn show_account(_: Staff) -> Response {
  content: Html = """
    <h2>Change your password</h2>
    <form method="post" action="/account/password">
    <label>Current password <input name="current" type="password" autocomplete="current-password" required></label>
    <label>New password <input name="password" type="password" autocomplete="new-password" required></label>
    <button>Change</button>
    </form>
    <h2>For admins</h2>
    <p><a href="/staff">Add or remove staff</a></p>
    """

  layout.staff_page("Account", content)
}

data NewPassword is http.Form { current: account.Password, password: account.Password }

fn change_password(staff: Staff, request: Request, form: NewPassword) -> Response {
  caller = http.caller_of_staff(staff)
  members.new_password(
    request,
    caller,
    form.current,
    form.password,
    database,
    (_, _) => http.redirect("/"),
  )
}
