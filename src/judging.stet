// How a reported version is judged. The floor and the baseline each have their own functions, and
// neither's are given the other.
import ./versions { is_lower, Version }

// `floor` is none until a device first reports a component.
pub fn is_rollback(version: Version, floor: Version?) -> Bool {
  claim result == (floor is some(highest) and is_lower(version, highest))

  floor is some(highest) and version.is_below(highest)
}

pub fn floor_after(version: Version, floor: Version?) -> Version {
  claim if floor is some(highest) and is_lower(version, highest) {
    result == highest
  } else {
    result == version
  }

  if floor is some(highest) and is_rollback(version, floor) { highest } else { version }
}

// Returns none if there's no baseline to meet.
pub fn meets_baseline(version: Version, baseline: Version?) -> Bool? {
  claim if baseline is some(least) {
    result == some(not is_lower(version, least))
  } else {
    result is none
  }

  not version.is_below(try baseline)
}

// ## A whole history

// The floor once a device has reported these versions of a component, oldest first.
spec fn floor_from(history: [Version]) -> Version? {
  latest = history.last() else return none
  floor_after(latest, floor_from(history[..history.size - 1]))
}

// The floor is a version that the device reported, and it never reported a higher one.
pub proof fn floor_is_the_highest_reported(history: [Version]) {
  claim (floor_from(history) is none) == history.is_empty()
  claim if floor_from(history) is some(floor) {
    history.has(floor) and every earlier in history { not is_lower(floor, earlier) }
  }

  if history.last() is some(latest) {
    before = history[..history.size - 1]
    floor_is_the_highest_reported(before)
    if floor_from(before) is some(floor) {
      prove every earlier in before {
        is_lower(latest, floor) or not is_lower(latest, earlier)
      } by {
        versions.no_way_around(latest, floor, earlier)
      }
    }
  }
}

// No older build gets back on unnoticed, whatever was reported in between, and a device that has
// never run anything newer is never accused.
pub proof fn flagged_exactly_when_it_once_ran_higher(history: [Version], version: Version) {
  claim is_rollback(version, floor_from(history))
    == any earlier in history { is_lower(version, earlier) }

  floor_is_the_highest_reported(history)
  if floor_from(history) is some(floor) {
    prove every earlier in history {
      is_lower(version, floor) or not is_lower(version, earlier)
    } by {
      versions.no_way_around(version, floor, earlier)
    }
  }
}
