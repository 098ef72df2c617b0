// The route that devices report to after each boot.
import error
import json { Json }
import server/http { Request, Response }
import server/rate
import server/saved_state { Tx }
import server/verbs { Verbs }
import ./access { DeviceCaller }
import ./names { ComponentName }
import ./state { database, Report, State }
import ./versions { is_lower, Version }
import ./judging

pub fn add_routes(edit router: http.Router<Text>) {
  // A device may hang up and never try again, so its report is saved even then.
  router.with(http.Options { ..access.device_routes, slow: :finish }, group => {
    group.write("POST /api/reports", receive)
  })
}

data Boot is Json { versions: Map<ComponentName, Version> }

// `floor` is the floor from now on.
data Verdict {
  id: Text,
  component: Text,
  version: Version,
  floor: Version,
  rollback: Bool,
  baseline: Version?,
  meets_baseline: Bool?,
}

Verdict is Json { writes_null = true }

data Receipt is Json { device: Text, reports: List<Verdict> }

// Reports are kept for good, so one device mustn't be able to fill the disk quickly.
const boots = rate.Rate { name: "boots", n: 600, per: 1h, burst: 600 }

fn receive(device: DeviceCaller, request: Request, boot: Boot) -> Response {
  error.check(1 <= boot.versions.size <= 64, "Report 1 to 64 components.")
  rate.enforce(boots, device.id)
  database.write(request, device.caller, (state, tx) => {
    http.json_of(201, take_boot(edit state, edit tx, device.id, boot.versions))
  })
}

// Saves a boot's reports, and returns what to tell the device.
fn take_boot(
  edit state: State,
  edit tx: Tx,
  device: Str,
  versions: Map<ComponentName, Version>,
) -> Receipt {
  claim result.device == device and result.reports.size == versions.size
  claim every name, _ in versions {
    any told in result.reports { told.component == name }
  }

  // The device is never told of a report, a floor or a verdict other than the one that's saved.
  claim every told in result.reports {
    versions.get(told.component) == told.version
      and state.reports.row(told.id) is some(report)
      and told == verdict(told.id, report)
      and state.standings.row((device, told.component))?.floor == told.floor
  }

  claim every told in result.reports {
    told.rollback
        == ((old state).standings.row((device, told.component)) is some(standing)
          and is_lower(told.version, standing.floor))
      and told.baseline == (old state).baseline(told.component)
  }

  saved = state.record_boot(edit tx, device, versions)
  Receipt { device, reports: saved.map(((id, report)) => verdict(id, report)) }
}

fn verdict(id: Str, report: Report) -> Verdict {
  claim result.id == id and result.component == report.component
  claim result.version == report.version and result.baseline == report.baseline
  claim result.meets_baseline == report.baseline.map(least => not is_lower(report.version, least))
  claim if report.floor is some(floor) and is_lower(report.version, floor) {
    result.rollback and result.floor == floor
  } else {
    not result.rollback and result.floor == report.version
  }

  Verdict {
    id,
    component: report.component,
    version: report.version,
    floor: judging.floor_after(report.version, report.floor),
    rollback: report.is_rollback(),
    baseline: report.baseline,
    meets_baseline: report.meets_baseline(),
  }
}
