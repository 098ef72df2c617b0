// The model itself: all that has happened, and what the rules make of that. It never sees the
// server.
import time
import ./model_samples { Attempt, Boot, Build, Component, Device, Name, Person, Remark, Tag, Value }
import ./scenes { Button }

// A report that was saved.
pub data Sent {
  id: Text,
  device: Device,
  component: Text,
  build: Build,
  tag: Tag?,
  floor: Build?,
  baseline: Build?,
  is_flagged: Bool,
  at: Moment,
}

// As in "2027-03-01T09".
pub fn hour_of(moment: Moment) -> Text { time.format(moment).cut(':').0 }
pub fn Sent.hour(self) -> Text { hour_of(@at) }

pub data RefusedEntry { name: Name, value: Value, reason: Text }

// `whole` is the reason if the boot was refused whole. `after` is how long the history was by then.
pub data Refusal {
  device: Device,
  entries: List<RefusedEntry> = [],
  whole: Text? = none,
  after: Int,
  at: Moment,
}

// An action that succeeded. `after` is how long the history was by then.
pub data Acted { by: Person, closes: Bool, note: Remark, after: Int, at: Moment }

// An "Acknowledge all" button, and how long the history was when it was shown.
pub data Offer { button: Button, after: Int }

// An incident is just its flagged reports and its actions, oldest first.
pub data Incident {
  number: Int,
  device: Device,
  component: Text,
  reports: List<Sent> = [],
  actions: List<Acted> = [],
}

pub fn Incident.is_closed(self) -> Bool { @actions.any(acted => acted.closes) }

// Whether a report, flagged or not, is of its device and component.
fn Incident.is_about(self, sent: Sent) -> Bool {
  sent.device == @device and sent.component == @component
}

// `keyed_after` is how long the history was when a device's key was last replaced.
pub data Model {
  boots: List<Boot> = [],
  refusals: List<Refusal> = [],
  history: List<Sent> = [],
  baselines: Map<Text, Build?> = Map(),
  incidents: List<Incident> = [],
  offers: Map<Component, Offer> = Map(),
  keyed_after: Map<Device, Int> = Map(),
}

// ## Reports

pub fn Model.baseline(self, component: Str) -> Build? { @baselines.get(component) else none }

pub fn Model.from(self, device: Device, component: Str) -> List<Sent> {
  @history.filter(sent => sent.device == device and sent.component == component)
}

pub fn Model.components_of(self, device: Device) -> List<Text> {
  Set.of(@history.filter(sent => sent.device == device).map<Text>(sent => sent.component))
    .keys()
    .sorted()
}

// The highest version so far, as it was last written.
pub fn Model.floor(self, device: Device, component: Str) -> Build? {
  builds = @from(device, component).map(sent => sent.build)
  builds.last_where(build => builds.all(other => other.rank <= build.rank))
}

pub fn meets(build: Build, baseline: Build?) -> Bool? { build.rank >= (try baseline).rank }

pub fn Model.add(edit self, sent: Sent) {
  @history.push(sent)
  if not sent.is_flagged { return }

  at = @incidents.find_where(it => it.is_about(sent) and not it.is_closed()) else @incidents.size
  if at == @incidents.size {
    @incidents.push(Incident { number: at + 1, device: sent.device, component: sent.component })
  }

  @incidents[at].reports.push(sent)
}

pub fn Model.place(self, sent: Sent) -> Int { @history.find(sent) else panic("it was sent") }

// ## Refusals

// Returns a boot's accepted entries and its refused ones, each in the order that they were sent.
pub fn Model.split_entries(self, boot: Boot) -> (List<(Text, Build)>, List<RefusedEntry>) {
  had = @components_of(boot.device)
  added = boot.entries.count((name, value) => {
    name is not :bad(_) and value is :build(_) and not had.has(name.written())
  })

  var accepted = List<(Text, Build)>(), refused = List<RefusedEntry>()
  for name, value in boot.entries {
    match (name, value) {
      (:bad(_), _) => refused.push(RefusedEntry { name, value, reason: "bad_name" })
      (_, :junk(_)) => refused.push(RefusedEntry { name, value, reason: "bad_version" })
      (_, :build(build)) => if had.has(name.written()) or had.size + added <= 64 {
        accepted.push((name.written(), build))
      } else {
        refused.push(RefusedEntry { name, value, reason: "too_many_components" })
      }
    }
  }

  (accepted, refused)
}

// The same reason again within a minute is skipped, unless the device has had a report saved since.
pub fn Model.refuse_whole(edit self, device: Device, reason: Str, at: Moment) {
  is_repeat = @kept(device).last_where(boot => boot.whole is not none) is some(earlier)
    and earlier.whole == reason
    and earlier.at <= at < earlier.at + 1m
    and @history[earlier.after..].all(sent => sent.device != device)

  if not is_repeat {
    @refusals.push(Refusal { device, whole: reason, after: @history.size, at })
  }
}

// A device's latest refusal of each kind, whatever it has sent since, in the order that they came.
pub fn Model.kept(self, device: Device) -> List<Refusal> {
  var kept = List<Refusal>()
  for boot in @refusals.filter(boot => boot.device == device) {
    kept.retain(earlier => (earlier.whole is none) != (boot.whole is none))
    kept.push(boot)
  }

  kept
}

// ## Incidents

// Whether its device's latest report of its component, among the first `end`, wasn't flagged.
pub fn Model.is_recovered(self, incident: Incident, end: Int) -> Bool {
  @history[..end].last_where(sent => incident.is_about(sent)) is some(latest)
    and not latest.is_flagged
}

fn Model.is_alarm(self, incident: Incident, at: Int) -> Bool {
  sent = incident.reports[at]
  at == 0
    or incident.reports[..at].all(earlier => sent.build.rank < earlier.build.rank)
    or @is_recovered(incident, @place(sent))
}

// Where its latest alarm is in the history.
pub fn Model.latest_alarm(self, incident: Incident) -> Int {
  for at, sent in reverse incident.reports {
    if @is_alarm(incident, at) { return @place(sent) }
  }

  panic("its first report is an alarm")
}

pub fn Model.status(self, incident: Incident) -> Text {
  if incident.is_closed() { return "closed" }
  if incident.actions.any(acted => acted.after > @latest_alarm(incident)) {
    "acknowledged"
  } else {
    "new"
  }
}

pub fn Model.new_incidents(self, component: Str) -> List<Incident> {
  @incidents.filter(incident => incident.component == component and @status(incident) == "new")
}

// The HTTP status that an action should get.
pub fn Model.answer(self, incident: Incident, attempt: Attempt, seen: Int) -> Int {
  if not (1 <= seen <= incident.reports.size and attempt.note.is_allowed) { return 400 }
  if attempt.closes and attempt.note.is_blank { return 400 }
  for later in seen..incident.reports.size {
    if @is_alarm(incident, later) { return 409 }
  }

  is_over = @is_recovered(incident, @history.size) or attempt.is_revoked
  if incident.is_closed() or (attempt.closes and not is_over) { 409 } else { 303 }
}

// The last kept refusal that may have hidden a report of this incident's component, if none has
// been saved since.
pub fn Model.warning(self, incident: Incident) -> Refusal? {
  if incident.is_closed() { return none }
  @kept(incident.device).last_where(boot => {
    (boot.whole is not none
        or boot.entries.any(entry => entry.name.written() == incident.component))
      and not @history[boot.after..].any(sent => incident.is_about(sent))
  })
}
