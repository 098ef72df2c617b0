// What a device is told of a boot whose entries were read.
import json { Json }
import server/http { Response }
import ./entries { RefusedEntry }
import ./fleet { Report }
import ./judging
import ./versions { is_lower, Version }

// `floor` is the floor from now on.
pub data Verdict {
  id: Text,
  component: Text,
  version: Version,
  floor: Version,
  rollback: Bool,
  baseline: Version?,
  meets_baseline: Bool?,
}

Verdict is Json { writes_null = true }

pub fn verdict(id: Str, report: Report) -> Verdict {
  claim result.id == id and result.component == report.component
  claim result.version == report.version and result.baseline == report.baseline
  claim result.meets_baseline == report.baseline.map(least => not is_lower(report.version, least))
  claim if report.floor is some(floor) and is_lower(report.version, floor) {
    result.rollback and result.floor == floor
  } else {
    not result.rollback and result.floor == report.version
  }

  Verdict {
    id,
    component: report.component,
    version: report.version,
    floor: judging.floor_after(report.version, report.floor),
    rollback: report.is_rollback(),
    baseline: report.baseline,
    meets_baseline: report.meets_baseline(),
  }
}

// `refused` is left out if there are none.
pub data Receipt is Json {
  device: Text,
  reports: List<Verdict>,
  refused: List<RefusedEntry>? = none,
}

// The reply if no entry was accepted. It begins as the server's other errors do.
data Rejection is Json { error: Text, message: Text, refused: List<RefusedEntry> }

pub fn Receipt.response(self) -> Response {
  if not @reports.is_empty() { return http.json_of(201, self) }

  refused = @refused else panic("a boot has an entry, and each is accepted or refused")
  if refused.all(entry => entry.reason is :too_many_components) {
    message = "A device may have at most 64 components."
    http.json(409, json.encode(Rejection { error: "conflict", message, refused }))
  } else {
    message = "No entry of versions was accepted."
    http.json(400, json.encode(Rejection { error: "bad_request", message, refused }))
  }
}
