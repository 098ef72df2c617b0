// The route that devices report to after each boot.
import error
import json { Json }
import server/http { Request, Response }
import server/rate
import server/verbs { Verbs }
import ./access { DeviceCaller }
import ./names { ComponentName }
import ./state { database, Report }
import ./versions { Version }
import ./judging

pub fn add_routes(edit router: http.Router<Text>) {
  // A device may hang up and never try again, so its report is saved even then.
  router.with(http.Options { ..access.device_routes, slow: :finish }, group => {
    group.write("POST /api/reports", receive)
  })
}

data Boot is Json { versions: Map<ComponentName, Version> }

// `floor` is the floor from now on.
data Verdict {
  id: Text,
  component: Text,
  version: Version,
  floor: Version,
  rollback: Bool,
  baseline: Version?,
  meets_baseline: Bool?,
}

Verdict is Json { writes_null = true }

data Receipt is Json { device: Text, reports: List<Verdict> }

// Reports are kept for good, so one device mustn't be able to fill the disk quickly.
const boots = rate.Rate { name: "boots", n: 600, per: 1h, burst: 600 }

fn receive(device: DeviceCaller, request: Request, boot: Boot) -> Response {
  error.check(1 <= boot.versions.size <= 64, "Report 1 to 64 components.")
  rate.enforce(boots, device.id)
  database.write(request, device.caller, (state, tx) => {
    saved = state.record_boot(edit tx, device.id, boot.versions)
    reports = saved.map(((id, report)) => verdict(id, report))
    http.json_of(201, Receipt { device: device.id, reports })
  })
}

fn verdict(id: Str, report: Report) -> Verdict {
  Verdict {
    id,
    component: report.component,
    version: report.version,
    floor: judging.floor_after(report.version, report.floor),
    rollback: report.is_rollback(),
    baseline: report.baseline,
    meets_baseline: report.meets_baseline(),
  }
}
