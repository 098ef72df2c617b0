// Logging in and out. Nobody can sign themselves up.
import server/account
import server/http { Anyone, NoLimit, Request, Response }
import server/members
import server/verbs { Verbs }
import ./access { Staff }
import ./layout
import ./state { database }

pub fn add_routes(edit router: http.Router<Text>) {
  router.read("GET /login", show_login)
  router.write("POST /logout", log_out)

  // Hashing a password needs a longer time limit.
  router.with(members.slow, group => { group.write("POST /login", log_in) })
}

fn show_login(_: Anyone) -> Response {
  layout.public_page(
    200,
    "Log in",
    """
      <form method="post" action="/login">
      <label>Name <input name="name" autocomplete="username" required autofocus></label>
      <label>Password <input name="password" type="password" autocomplete="current-password" required></label>
      <button>Log in</button>
      </form>
      """,
  )
}

data Credentials is http.Form { name: Text, password: account.Password }

// server/members slows down wrong guesses itself.
fn log_in(_: Anyone<NoLimit>, request: Request, form: Credentials) -> Response {
  login = members.Login(form.name, form.password)
  members.log_in(request, login, database, (_, _) => http.redirect("/"))
}

fn log_out(staff: Staff, request: Request) -> Response {
  members.log_out(request, http.caller_of_staff(staff), database, http.redirect("/login"))
}
