// What all of the pages share.
import error
import markup
import server/http { Anyone, Request, Response }
import server/page
import server/verbs { Verbs }

pub const page_size = 50

// The query of a page with a long list. `from` is where its part of the list begins.
pub data Paging is http.Query { from: Text = "" }

const style: Literal = embed "assets/style.css"
const script: Literal = embed "assets/live.js"

pub fn add_routes(edit router: http.Router<Text>) {
  router.read("GET /style.css", (_: Anyone) => http.asset("text/css; charset=utf-8", style))
  router.read("GET /live.js", (_: Anyone) => http.asset("text/javascript; charset=utf-8", script))
}

fn document(title: Str, menu: Html, content: Html) -> Html {
  """
    <!doctype html>
    <html lang="en">
    <head>
    <meta charset="utf-8">
    <meta name="viewport" content="width=device-width, initial-scale=1">
    <title>{title} · Rollback Floor Tracker</title>
    <link rel="stylesheet" href="/style.css">
    </head>
    <body>
    <header><a class="brand" href="/">Rollback Floor Tracker</a>{menu}</header>
    <main>
    <h1>{title}</h1>
    {content}
    </main>
    </body>
    </html>
    """
}

pub fn public_page(status: u16, title: Str, content: Html) -> Response {
  page.html(status, document(title, "", content))
}

pub fn staff_page(title: Str, content: Html) -> Response {
  menu: Html = """
    <nav>
    <a href="/">Rollbacks</a>
    <a href="/incidents">Incidents</a>
    <a href="/devices">Devices</a>
    <a href="/components">Components</a>
    <a href="/reports">Reports</a>
    </nav>
    <a href="/account">Account</a>
    <form method="post" action="/logout"><button>Log out</button></form>
    """

  page.html(200, document(title, menu, content))
}

// A table of these rows, with the sentence `if_empty` below it if there are none.
pub fn listing(headings: [Text], rows: [Html], if_empty: Str) -> Html {
  note: Html = if rows.is_empty() { "<p class='quiet'>{if_empty}</p>" } else { "" }
  cells = headings.map<Html>(heading => "<th>{heading}</th>")
  "<table><thead><tr>{cells}</tr></thead><tbody>{Html.join(rows)}</tbody></table>{note}"
}

// A link to the rest of a list on the same page, given the cursor for it. `query` has the list's
// filters, if any.
pub fn next_link(next: Text?, query: Url? = none) -> Html {
  cursor = next else return ""
  address: Url = query?.add_query_param("from", cursor) else "?from={cursor}"
  "<p><a rel='next' href='{address}'>Next page</a></p>"
}

// Has the element with the id `list` read again at each event from `stream`. New rows belong on the
// first page alone, so the others stay as they are.
pub fn live_status(paging: Paging, list: Literal, stream: Literal) -> Html {
  if paging.from != "" { return "" }

  """
    <p id="live" class="quiet" role="status" data-list="{list}" data-stream="{stream}">Connecting…</p>
    <script type="module" src="/live.js"></script>
    """
}

// For a form whose route uses `access.password_grace`.
pub fn own_password_field(name: Str) -> Html {
  """
    <label>Your password, if you logged in over 10 minutes ago
    <input name="{name}" type="password" autocomplete="current-password"></label>
    """
}

// Whether the caller is a script that has asked for JSON in place of a page.
pub fn wants_json(request: Request) -> Bool {
  request.accepts(["text/html", "application/json"]) == "application/json"
}

// Makes the response to every failure.
pub fn errors(request: Request, failure: error.Error) -> Response {
  is_for_program = request.target().starts_with("/api/") or (wants_json(request) catch _ { false })
  if is_for_program { return http.coded_errors(request, failure) }
  if failure.status == 401 and request.method == "GET" { return http.redirect("/login") }
  public_page(
    failure.status,
    "That didn't work",
    "<p>{explanation(failure)}</p><p>Go back to try again, or <a href='/login'>log in</a>.</p>",
  )
}

// The library's refusals about accounts have only a code.
fn explanation(failure: error.Error) -> Text {
  match failure.server_kind() {
    :bad_password if failure.status == 401 => "That name or password is wrong."
    :bad_password => "Your password is missing or wrong."
    :bad_name => "That name isn't allowed."
    :name_taken => "Someone already has that name."
    else => failure.public_message()
  }
}
