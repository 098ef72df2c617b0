// The incident desk's tables. Only this module edits them, and it's never given a floor or a report
// to edit.
import server/store
import ./fleet { Report, ReportIndexes }
import ./names { ComponentName }
import ./triage { Action, Incident, Note, Objection, Status }

type Reports = store.Table<Text, Report, store.OnDisk, ReportIndexes>

// `queue` and `group` have each incident under its component, and again under this.
const all_components = ""

pub data IncidentIndexes {
  // By device and component.
  unclosed: store.Index<(Text, Text)>,

  // By component, urgency and latest alarm.
  queue: store.Index<(Text, Int, Text)>,

  // The same without the alarm, so that those with one key are in order of number.
  group: store.Index<(Text, Int)>,
}

pub IncidentIndexes is store.Indexes<Int, Incident> {
  fn add_keys(edit self, _number: Int, incident: Incident) {
    if incident.status is not :closed {
      @unclosed.add_unique((incident.device, incident.component))
    }

    @queue.add((all_components, incident.status.urgency, incident.latest_alarm.report_id))
    @queue.add((incident.component, incident.status.urgency, incident.latest_alarm.report_id))
    @group.add((all_components, incident.status.urgency))
    @group.add((incident.component, incident.status.urgency))
  }
}

pub data FilingIndexes { incident: store.Index<Int> }

pub FilingIndexes is store.Indexes<Text, Int> {
  fn add_keys(edit self, _report_id: Text, number: Int) { @incident.add(number) }
}

// Which reports from before there were incidents are still to be filed, by their ids.
pub type Backlog = after(Text) | done

pub type Desk {
  // By number.
  pub readonly incidents: store.Table<Int, Incident, store.InMemory, IncidentIndexes> =
    store.Table(),

  // The number of each flagged report's incident, by the report's id.
  pub readonly filings: store.Table<Text, Int, store.OnDisk, FilingIndexes> = store.Table(),

  // By incident, and then counted from 1.
  pub readonly actions: store.Table<(Int, Int), Action, store.OnDisk> = store.Table(),

  // Goes up whenever an incident opens or changes, so that open lists can be told.
  pub readonly revision: Int = 0,

  pub readonly backlog: Backlog = :after(""),
}

pub Desk is store.Tables

pub fn Desk.new() -> Desk { Desk {} }

// ## Finding incidents

// The incidents whose statuses are from `least_urgent` to `most_urgent`. Here and below, a
// component of none means all of them.
pub data Selection { component: Str?, least_urgent: Status, most_urgent: Status }

pub type Queue = store.Iter<Int, Incident, store.InMemory, store.ByIndex<(Text, Int, Text)>>

// Those with the same status go by latest alarm, newest first.
pub fn Desk.most_urgent_first(self, selection: Selection) -> Queue {
  name = selection.component else all_components
  @incidents
    .all_by(it => it.queue)
    .from((name, selection.least_urgent.urgency))
    .through((name, selection.most_urgent.urgency))
    .reversed()
}

// The selection's next numbers, in order, up to `limit` of them. It reads no other incident.
pub fn Desk.numbers_after(self, last_number: Int, selection: Selection, limit: Size) -> List<Int> {
  name = selection.component else all_components
  var numbers = List<Int>()
  for urgency in selection.least_urgent.urgency..=selection.most_urgent.urgency {
    group = @incidents.all_with_key(it => it.group, (name, urgency))
    numbers.append(group.after(last_number).limit(limit).keys())
  }

  numbers.sort()
  numbers.truncate(limit)
  numbers
}

// With their numbers, in order of component.
pub fn Desk.unclosed_of(self, device: Str) -> List<(Int, Incident)> {
  @incidents.all_by(it => it.unclosed).under(device).to_list()
}

pub fn Desk.count_new(self, component: Str? = none) -> Int { @new_incidents(component).count() }

// The report id of the latest alarm among the component's new incidents, if it has any.
pub fn Desk.latest_new_alarm(self, component: Str) -> Text? {
  @new_incidents(component).reversed().limit(1).values().first()?.latest_alarm.report_id
}

// By latest alarm, oldest first. Given a report id, it stops after that alarm.
fn Desk.new_incidents(self, component: Str?, through_alarm: Str? = none) -> Queue {
  (name, urgency) = (component else all_components, Status.new.urgency)
  new = @incidents.all_by(it => it.queue).under((name, urgency))
  if through_alarm is some(report_id) { new.through((name, urgency, report_id)) } else { new }
}

// ## Filing reports

// Has to be given every report, flagged or not, once and in the order of arrival.
pub fn Desk.file(edit self, id: Str, report: Report) {
  // It has a say in the unclosed incident of its device and component, and in no other.
  claim every number: Int {
    if (old self).incidents.row(number) is some(was) {
      @incidents.row(number) is some(now)
        and if not is_open_to(was, report) {
          now == was
        } else if report.is_rollback() {
          @filings.row(id) == number and triage.has_joined(was, now, id, report)
        } else {
          now == Incident { ..was, is_recovered: true }
        }
    }
  }

  // A flagged report that joins none opens the next, and nothing else opens one.
  claim every number: Int {
    if (old self).incidents.row(number) is none and @incidents.row(number) is some(now) {
      report.is_rollback()
        and @filings.row(id) == number
        and number == (old self).incidents.size() + 1
        and triage.has_opened(now, id, report)
    }
  }

  // A flagged report is filed once, and no other report is.
  claim every other: Text {
    if other == id and report.is_rollback() {
      (old self).filings.row(id) is none
        and @filings.row(id) is some(number)
        and @incidents.row(number) is some(incident)
        and is_open_to(incident, report)
    } else {
      @filings.row(other) == (old self).filings.row(other)
    }
  }

  unclosed = @incidents.find(it => it.unclosed, (report.device, report.component))
  if unclosed is some((number, was)) {
    var incident = was
    if report.is_rollback() {
      incident.add(id, report)
      @filings.insert(id, number)
    } else {
      if incident.is_recovered { return }
      incident.is_recovered = true
    }

    @save(number, incident)
  } else if report.is_rollback() {
    number = @incidents.size() + 1
    @incidents.insert(number, Incident(id, report))
    @revision += 1
    @filings.insert(id, number)
  }
}

spec fn is_open_to(incident: Incident, report: Report) -> Bool {
  incident.status is not :closed
    and incident.device == report.device
    and incident.component == report.component
}

// Whether all that's been filed since `before` is flagged reports, each in its own unclosed
// incident.
pub spec fn Desk.is_filed_rightly(self, before: Desk, reports: Reports) -> Bool {
  (every number: Int {
    if before.incidents.row(number)?.status == :closed { @incidents.row(number)?.status == :closed }
  })
    and every id: Text {
      @filings.row(id) == before.filings.row(id)
        or (before.filings.row(id) is none
          and @filings.row(id) is some(number)
          and reports.row(id) is some(report)
          and report.is_rollback()
          and @incidents.row(number) is some(incident)
          and is_open_to(incident, report))
    }
}

// Files the next reports of the backlog, up to `limit` of them.
pub fn Desk.file_backlog(edit self, reports: Reports, limit: Size) {
  :after(last_id) = @backlog else return
  batch = reports.all().after(last_id).limit(limit).to_list()
  spec before = self
  for (id, report) in batch {
    invariant @is_filed_rightly(before, reports)

    @file(id, report)
  }

  @backlog = if batch.last() is some((id, _)) { :after(id) } else { :done }
}

// ## Actions

// Returns none if the action was taken.
pub fn Desk.act(edit self, number: Int, action: Action, is_revoked: Bool) -> Objection? {
  var incident = @incidents.get(number) else panic("an incident is never removed")
  if incident.objection_to(action, is_revoked) is some(objection) { return objection }

  incident.status = action.verb.outcome
  incident.handler = action.author
  incident.action_count += 1
  @actions.insert((number, incident.action_count), action)
  @save(number, incident)
  none
}

// One press of "Acknowledge all". `seen` is the report id of the latest alarm that its author had
// been shown.
pub data Press { component: ComponentName, seen: Text, note: Note, author: Text, at: Moment }

// Acknowledges up to `limit` of the component's new incidents, and returns how many. One that has
// had an alarm since `press.seen` stays new.
pub fn Desk.acknowledge_all(edit self, press: Press, limit: Size) -> Size {
  claim @follows_press(old self, press)

  batch = @new_incidents(press.component, through_alarm: press.seen).limit(limit).keys()
  spec before = self
  for number in batch {
    invariant @follows_press(before, press)

    @acknowledge(number, press)
  }

  batch.size
}

fn Desk.acknowledge(edit self, number: Int, press: Press) {
  incident = @incidents.get(number) else panic("an incident is never removed")
  is_due = incident.status is :new
    and incident.component == press.component
    and incident.latest_alarm.report_id <= press.seen

  if not is_due {
    panic("the queue has each incident under its component, status and alarm")
  }

  action = Action {
    verb: :acknowledge,
    seen: incident.latest_alarm.position,
    note: press.note,
    author: press.author,
    at: press.at,
  }

  if @act(number, action, is_revoked: false) is not none {
    panic("a new incident can be acknowledged")
  }
}

// Whether each incident is as it was `before`, or else was this press's to acknowledge and has
// gained just its action.
spec fn Desk.follows_press(self, before: Desk, press: Press) -> Bool {
  (every number: Int {
    @incidents.row(number) == before.incidents.row(number)
      or (before.incidents.row(number) is some(was)
        and is_offered(was, press)
        and before.actions.row((number, was.action_count + 1)) is none
        and @has_acknowledged(number, was, press))
  })
    and every number: Int, position: Int {
      @actions.row((number, position)) == before.actions.row((number, position))
        or (before.actions.row((number, position)) is none
          and before.incidents.row(number) is some(was)
          and is_offered(was, press)
          and position == was.action_count + 1)
    }
}

spec fn is_offered(incident: Incident, press: Press) -> Bool {
  incident.status is :new
    and incident.component == press.component
    and incident.latest_alarm.report_id <= press.seen
}

spec fn Desk.has_acknowledged(self, number: Int, was: Incident, press: Press) -> Bool {
  @incidents.row(number) is some(now)
    and now.status is :acknowledged
    and now.handler == press.author
    and now.action_count == was.action_count + 1
    and was
      == Incident { ..now, status: :new, handler: was.handler, action_count: was.action_count }
    and @actions.row((number, now.action_count)) is some(action)
    and action.verb is :acknowledge
    and action.seen == was.latest_alarm.position
    and (action.author, action.at, action.note) == (press.author, press.at, press.note)
}

fn Desk.save(edit self, number: Int, take incident: Incident) {
  @incidents.put(number, incident)
  @revision += 1
}
