// The table cells that several pages show.
import markup
import ./fleet { Report, Standing }
import ./judging
import ./kept_refusals { EntriesRefusal, WholeRefusal }
import ./versions { Version }

pub fn device(id: Str) -> Html { "<td><a href='/devices/{id}'>{id}</a></td>" }
pub fn component(name: Str) -> Html { "<td><a href='/components/{name}'>{name}</a></td>" }

pub fn time(moment: Moment) -> Html { "<td>{time_text(moment)}</td>" }

pub fn time_text(moment: Moment) -> Text {
  to_the_second = "{moment}".cut('.').0.replace("T", " ")
  "{to_the_second} UTC"
}

pub fn version(shown: Version?) -> Html {
  if shown is some(known) { "<td>{known}</td>" } else { "<td class='quiet'>none</td>" }
}

// A count that stands out unless it's 0.
pub fn alarm_count(count: Int) -> Html {
  if count == 0 { "<td class='quiet'>0</td>" } else { "<td class='bad'>{count}</td>" }
}

fn floor_verdict(is_rollback: Bool) -> Html {
  if is_rollback { "<td class='bad'>Rollback</td>" } else { "<td>OK</td>" }
}

fn baseline_verdict(meets_baseline: Bool?) -> Html {
  match meets_baseline {
    some(true) => "<td>Meets</td>"
    some(false) => "<td class='warning'>Below</td>"
    none => "<td class='quiet'>n/a</td>"
  }
}

pub const standing_headings: List<Text> = [
  "Latest version", "Floor", "Floor check", "Baseline", "Baseline check", "Reported",
]

// A device's latest report of a component, against today's baseline.
pub fn standing(row: Standing, baseline: Version?) -> Html {
  Html.join([
    version(row.version),
    version(row.floor),
    floor_verdict(row.is_rolled_back()),
    version(baseline),
    baseline_verdict(judging.meets_baseline(row.version, baseline)),
    time(row.reported_at),
  ])
}

pub const report_headings: List<Text> = [
  "Received", "Device", "Component", "Version", "Floor then", "Floor check", "Baseline then",
  "Baseline check",
]

// A whole row for a report, as it was judged when it arrived.
pub fn report_row(report: Report) -> Html {
  row = Html.join([
    time(report.received_at),
    device(report.device),
    component(report.component),
    version(report.version),
    version(report.floor),
    floor_verdict(report.is_rollback()),
    version(report.baseline),
    baseline_verdict(report.meets_baseline()),
  ])

  "<tr>{row}</tr>"
}

pub fn refused_entries(boot: EntriesRefusal) -> Html {
  items = boot.entries.map<Html>(entry => {
    "<li><code>{visible(entry.name)}</code> = <code>{visible(entry.value)}</code> <span class='warning'>{entry.reason.name}</span></li>"
  })

  "<ul class='refused'>{items}</ul>"
}

pub fn whole_refusal(boot: WholeRefusal) -> Html {
  "<span class='warning'>{boot.reason.name}</span>"
}

// A browser would drop a NUL, so that "2.9" seemed to be refused, and would obey a direction mark.
fn visible(sent: Str) -> Text {
  var shown = ""
  for c in sent.chars {
    if c.is_unsafe_to_print() { shown.add("\\u{Int(c).hex(4)}") } else { shown.push_char(c) }
  }

  shown
}
