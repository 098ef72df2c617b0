// Which incidents staff have asked for.
import markup
import server/http
import ./desk { Selection }
import ./triage { Status }

// Each choice is a range of the statuses, in order of urgency.
table Choice   | word: Str      | least: Status | most: Status {
  unclosed     | "open"         | :acknowledged | :new
  new          | "new"          | :new          | :new
  acknowledged | "acknowledged" | :acknowledged | :acknowledged
  closed       | "closed"       | :closed       | :closed
  everything   | "all"          | :closed       | :new
}

fn choice_for(word: Str) -> Choice? { Choice.all.first_where(choice => choice.word == word) }

pub type StatusWord = Text
  where choice_for(it) is not none, "must be open, new, acknowledged, closed or all"

pub data Filter is http.Query { component: Text = "", status: StatusWord = "open" }

// Returns none for all components.
pub fn Filter.exact_component(self) -> Str? {
  if @component.is_blank() { none } else { @component }
}

pub fn Filter.selection(self) -> Selection {
  choice = choice_for(@status) else panic("a StatusWord is a choice's")
  Selection { component: @exact_component(), least_urgent: choice.least, most_urgent: choice.most }
}

pub fn Filter.includes_new(self) -> Bool { @selection().most_urgent is :new }

pub fn Filter.query(self) -> Url { "?component={@exact_component() else ""}&status={@status}" }

pub fn Filter.file_address(self) -> Url {
  "/incidents.csv?component={@exact_component() else ""}&status={@status}"
}

pub fn Filter.form(self) -> Html {
  options = Choice.all.map<Html>(choice => {
    "<option selected={choice.word == @status}>{choice.word}</option>"
  })

  """
    <form action="/incidents">
    <label>Component, or blank for all <input name="component" value="{@component}"></label>
    <label>Status <select name="status">{options}</select></label>
    <button>Filter</button>
    </form>
    """
}
