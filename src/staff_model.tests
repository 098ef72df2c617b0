// Runs the server beside a plain list of who is on the staff, and compares who can get in.
import server/scenarios { TestClient, anonymous, wait }
import ./scenes { log_in, new_staff, removal_address, rows_of, start_with_admin, with_server }

with scenarios

// The server starts with the first. Only `ann` is ordinary staff.
type Person = admin | second | third | ann
type Password = left_out | wrong | right

type Step =
  | restart_as(Person)
  | removes(by: Person, whom: Person, Password)
  | logs_in(Person)
  | eleven_minutes_pass

// `address` is where they're removed, once any page has shown that.
data Seat {
  session: TestClient,
  is_recent: Bool = true,
  is_removed: Bool = false,
  address: Text = "",
}

data Roster { seats: Map<Person, Seat> }

fn Roster.has(self, person: Person) -> Bool { @seats.get(person)?.is_removed == false }

fn Roster.remove(edit self, by: Person, whom: Person, password: Password) {
  caller = @seats.get(by) else return
  address = @seats.get(whom)?.address else return
  if address == "" { return }

  form = match password {
    :left_out => ""
    :wrong => "current=wrong-password"
    :right => "current={by.name}-password"
  }

  expected = if not @has(by) {
    401
  } else if by is :ann or by == whom {
    403
  } else if not @has(whom) {
    404
  } else if whom is :ann or caller.is_recent or password is :right {
    303
  } else {
    403
  }

  expect caller.session.post(address, form, :form).status() == expected
  if expected == 303 { @seats[whom].is_removed = true }
}

// Everyone's session works until they're removed, and each admin has a button for everyone else.
fn Roster.check(edit self) {
  present = @seats.keys().filter(person => @has(person))
  expect present.any(person => person is not :ann)
  for person in @seats.keys() {
    session = @seats[person].session
    expect session.get("/devices").status() == if @has(person) { 200 } else { 303 }
    if person is :ann or not @has(person) { continue }

    expect rows_of(session.get("/staff")).size == present.size
    for other in present {
      address = removal_address(session, other.name)
      expect (address == "") == (other == person)
      if address != "" { @seats[other].address = address }
    }
  }
}

fn play(steps: [Step]) {
  with_server(() => {
    admin = log_in("admin")
    var roster = Roster { seats: Map() }
    roster.seats[:admin] = Seat { session: admin }
    roster.seats[:ann] = Seat { session: new_staff(admin, "ann") }
    roster.check()
    for step in steps {
      match step {
        :restart_as(person) => if person is not :ann {
          start_with_admin(person.name)
          if not roster.seats.has(person) {
            roster.seats[person] = Seat { session: log_in(person.name) }
          }
        }
        :removes(by, whom, password) => roster.remove(by, whom, password)
        :logs_in(person) => if roster.has(person) {
          roster.seats[person].session = log_in(person.name)
          roster.seats[person].is_recent = true
        }
        :eleven_minutes_pass => {
          wait(11m, jumps: 2)
          for _, edit seat in roster.seats { seat.is_recent = false }
        }
      }

      roster.check()
    }

    for person in Person.all {
      login =
        anonymous().post("/login", "name={person.name}&password={person.name}-password", :form)
      expect login.status() == if roster.has(person) { 303 } else { 401 }
    }
  })
}

test "the server agrees with a plain list of who is on the staff" (steps: List<Step>) {
  set_time_limit(120s)
  play([Step.restart_as(:second)] + steps)
}

test "the server agrees with that list whoever removes whom, with any password" {
  set_time_limit(120s)
  people: List<Person> = [:admin, :second, :ann]
  whom = each(people)
  play([
    :restart_as(:second),
    each(:logs_in(:admin), :eleven_minutes_pass),
    :removes(each(people), whom, each(Password.all)),
    :restart_as(whom),
  ])
}
