// The desk acknowledges a bad build's incidents with one button. The first test's five steps run in
// order on one server.
import server/scenarios { Reply, TestClient, anonymous, kill, start }
import ./scenes {
  act, boot, Button, button_on, counts_new, exported, find_button, listed_actions, listed_incidents,
  log_in, new_device, new_staff, next_page, press, report, with_server,
}

with scenarios

data Cast { ann: TestClient, bob: TestClient, devices: List<TestClient> }

// SN-`number` sends this.
fn Cast.send(self, number: Int, component: Str, version: Str) {
  expect report(@devices[number - 1], component, version).status() == 201
}

// Each incident's number, status, whether it's recovered, and handler.
fn Cast.list(self, query: Str) -> List<Text> {
  listed_incidents(@ann, query)
    .map(row => [0, 1, 7, 8].map<Text>(at => row.split('|').list()[at]).join("|"))
}

fn Cast.actions(self) -> List<List<Text>> { List.filled_by(5, i => listed_actions(@ann, i + 1)) }

fn Cast.has_no_button(self, query: Str) -> Bool {
  not @ann.get("/incidents{query}").body.contains("Acknowledge all")
}

const all_radios = "?component=radio&status=all"

fn Cast.the_button_counts_one_components_new_incidents(self) {
  for number in 1..=4 { @send(number, "radio", "2.8") }
  @send(1, "main-image", "7")
  for number in [3, 4] { @send(number, "radio", "2.10") }
  expect act(@bob, "acknowledge", 2, 1) == 303 and act(@bob, "close", 4, 1, "reflashed") == 303
  for status in ["", "&status=new", "&status=all"] {
    expect button_on(@ann, "?component=radio{status}").label == "Acknowledge all 2 new"
  }

  for status in ["acknowledged", "closed"] {
    expect @has_no_button("?component=radio&status={status}")
  }

  for query in ["", "?component=", "?component=+", "?component=modem"] {
    expect @has_no_button(query)
  }
}

fn Cast.a_press_takes_just_those(self, button: Button) {
  expect button.action == "/incidents/acknowledge"
  expect press(@ann, button, "x".repeat(501)).status() == 400
  expect @list("?component=radio&status=new") == ["3|new|yes|", "1|new|no|"]

  reply = press(@ann, button, "<b>bad build</b>")
  expect reply.status() == 303 and reply.header("location") == "/incidents{all_radios}"
  expect @list(all_radios) == [
    "3|acknowledged|yes|ann", "2|acknowledged|no|bob", "1|acknowledged|no|ann", "4|closed|yes|bob",
  ]
  expect @has_no_button(all_radios)
  by_ann = "acknowledged|ann|&lt;b&gt;bad build&lt;/b&gt;"
  expect @actions() == [[by_ann], ["acknowledged|bob|"], [by_ann], ["closed|bob|reflashed"], []]
  expect @list("?status=new") == ["5|new|no|"] and counts_new(@ann, 1)
}

fn Cast.a_repeat_changes_nothing(self, button: Button) {
  before = @actions()
  expect press(@ann, button, "<b>bad build</b>").status() == 303 and @actions() == before
}

fn Cast.an_alarm_brings_the_button_back(self) {
  @send(1, "radio", "2.8")
  expect @list("?component=radio&status=new").is_empty()
  @send(1, "radio", "2.7")
  button = button_on(@bob, "?component=radio")
  expect button.label == "Acknowledge all 1 new"
  for outsider in [anonymous(), @devices[0]] { expect press(outsider, button).status() == 401 }
  expect @list("?component=radio&status=new") == ["1|new|no|ann"]

  expect press(@bob, button).header("location") == "/incidents?component=radio&status=open"
  expect @list(all_radios)[0] == "1|acknowledged|no|bob"
  expect listed_actions(@bob, 1)[1..] == ["acknowledged|bob|"]
}

fn Cast.whoever_got_there_first_stays_the_handler(self) {
  @send(2, "main-image", "7")
  button = button_on(@ann, "?component=main-image")
  expect button.label == "Acknowledge all 2 new"
  expect act(@bob, "acknowledge", 5, 1) == 303 and press(@ann, button).status() == 303
  expect @list("?component=main-image") == ["6|acknowledged|no|ann", "5|acknowledged|no|bob"]
  expect listed_actions(@ann, 5) == ["acknowledged|bob|"]
  expect listed_actions(@ann, 6) == ["acknowledged|ann|"] and counts_new(@ann, 0)
}

test "the desk acknowledges four devices' incidents, a component at a time" {
  with_server(() => {
    admin = log_in("admin")
    cast = Cast {
      ann: new_staff(admin, "ann"),
      bob: new_staff(admin, "bob"),
      devices: List.filled_by(4, i => new_device(admin, "SN-{i + 1}")),
    }

    for device in cast.devices { _ = boot(device, [("radio", "2.10"), ("main-image", "8")]) }
    cast.the_button_counts_one_components_new_incidents()
    button = button_on(cast.ann, all_radios)
    cast.a_press_takes_just_those(button)
    cast.a_repeat_changes_nothing(button)
    cast.an_alarm_brings_the_button_back()
    cast.whoever_got_there_first_stays_the_handler()
  })
}

test "the first page's button takes three pages of incidents, and that outlasts a restart" {
  with_server(() => {
    ann = new_staff(log_in("admin"), "ann")
    for n in 1..=120 {
      device = new_device(ann, "SN-{n}")
      for version in ["2.10", "2.8"] { _ = report(device, "radio", version) }
    }

    var pages: List<Reply> = [ann.get("/incidents?component=radio")]
    while next_page(pages[pages.size - 1]) is some(query) {
      pages.push(ann.get("/incidents{query}"))
    }

    expect pages.map(page => find_button(page)?.label)
      == [some("Acknowledge all 120 new"), none, none]

    rollbacks = ann.get("/rollbacks.csv").body
    expect press(ann, button_on(ann, "?component=radio"), "bad build").status() == 303
    kill()
    start([])
    expect exported(ann, "/incidents.csv?status=acknowledged").map<Text>(row => row[10])
      == List.filled<Text>(120, "ann")
    expect ann.get("/rollbacks.csv").body == rollbacks
    for number in 1..=120 {
      expect listed_actions(ann, number) == ["acknowledged|ann|bad build"]
    }
  })
}

test "a press also takes a lower version that's on a later page" {
  with_server(() => {
    admin = log_in("admin")
    for n in 1..=51 {
      _ = report(scenes.booted_device(admin, "SN-{n}"), "radio", if n == 1 { "1.0" } else { "2.8" })
    }

    rows = scenes.rows_of(admin.get("/incidents?component=radio"))
    expect rows.map<Text>(row => row.split('|').list()[4]) == List.filled<Text>(50, "2.8")
    button = button_on(admin, "?component=radio")
    expect button.label == "Acknowledge all 51 new" and press(admin, button).status() == 303
    expect listed_incidents(admin, "?status=acknowledged").size == 51
  })
}
