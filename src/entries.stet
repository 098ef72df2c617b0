// Which of a boot's entries are accepted. Each stands alone, so a bad one can't hide a rollback.
import json { Json }
import ./names { ComponentName }
import ./state { max_components_per_device, State }
import ./versions { Version }

// What a device sent as a version. `other` holds the JSON of anything but a string.
pub type Value = text(Text) | other(Text)

pub fn Value.new(node: json.Node) -> Value {
  if node.as_text() is some(text) { :text(text) } else { :other(node.json()) }
}

// As a JSON number, 2.10 may already have become 2.1.
pub fn Value.version(self) -> Version? {
  :text(text) = self else return none
  Version.read(text)
}

// What staff are shown of it.
pub fn Value.written(self) -> Str {
  match self {
    :text(written) | :other(written) => written
  }
}

// A boot's `versions`, by name, in the order that they were sent.
pub type Entries = Map<Text, Value>

pub type Reason = bad_name | bad_version | too_many_components
pub Reason is Json

// What a device is told of an entry that wasn't accepted. `component` is the name that it sent.
pub data RefusedEntry is Json { component: Text, reason: Reason }

pub data Screened { accepted: Map<ComponentName, Version>, refused: List<RefusedEntry> }

pub fn screen(state: State, device: Str, entries: Entries) -> Screened {
  // Only valid entries are accepted, and one for a component that the device has always is.
  claim every name, version in result.accepted {
    entries.get(name) is some(value) and value.version() == version
  }

  claim every name, value in entries {
    if ComponentName.of(name) is some(component)
        and value.version() is some(version)
        and state.standings.row((device, name)) is not none {
      result.accepted.get(component) == version
    }
  }

  // Each entry is accepted or refused, and never both.
  claim every name, _ in entries {
    result.accepted.has(name) or any entry in result.refused { entry.component == name }
  }

  claim every entry in result.refused {
    entries.has(entry.component) and not result.accepted.has(entry.component)
  }

  added = entries.count((name, value) => {
    ComponentName.of(name) is not none
      and value.version() is not none
      and not state.standings.has((device, name))
  })

  has_room = state.standings.count_under(device) + added <= max_components_per_device
  var accepted = Map<ComponentName, Version>(), refused = List<RefusedEntry>()
  for name, value in entries {
    invariant every done, _ in accepted { not _rest.has(done) }
    invariant every entry in refused {
      entries.has(entry.component)
        and not _rest.has(entry.component)
        and not accepted.has(entry.component)
    }

    reason: Reason = match (ComponentName.of(name), value.version()) {
      (none, _) => :bad_name
      (_, none) => :bad_version
      (some(component), some(version)) if has_room or state.standings.has((device, name)) => {
        accepted[component] = version
        continue
      }
      else => :too_many_components
    }

    refused.push(RefusedEntry { component: name, reason })
  }

  Screened { accepted, refused }
}
