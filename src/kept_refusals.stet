// The stored rows for boots that were refused, in part or whole, and their index.
import server/store
import ./entries { Reason }
import ./fleet { gains }

// A refused name or value may be any text, so only its start is kept.
pub type Excerpt = Text where it.char_count() <= 64

pub data RefusedEntry { name: Excerpt, value: Excerpt, reason: Reason }

pub fn RefusedEntry.new(name: Str, value: Str, reason: Reason) -> RefusedEntry {
  RefusedEntry { name: name.first_chars(64), value: value.first_chars(64), reason }
}

// `id` gives the order of arrival, whatever the clock does.
pub data RefusedBoot { id: Text, received_at: Moment, entries: List<RefusedEntry> }

// A bad name is no component's, though its start may be.
fn RefusedBoot.has(self, component: Str) -> Bool {
  @entries.any(entry => entry.name == component and entry.reason is not :bad_name)
}

pub type WholeReason = too_many_boots | unreadable

// A boot that was refused whole, so that none of it was judged.
pub data WholeRefusal { id: Text, received_at: Moment, reason: WholeReason }

// A device's latest boot that had a refused entry, and its latest that was refused whole.
pub data Refusals { of_entries: RefusedBoot?, whole: WholeRefusal? }
  where of_entries is not none or whole is not none

pub Refusals is store.Row {
  version = 2
  fn upgrade(take old: RefusedBoot) -> Refusals { Refusals { of_entries: old, whole: none } }
}

// The id and the time of whichever arrived later.
pub fn Refusals.latest(self) -> (Text, Moment) {
  match (@of_entries, @whole) {
    (some(boot), some(whole)) if whole.id < boot.id => (boot.id, boot.received_at)
    (_, some(whole)) => (whole.id, whole.received_at)
    (some(boot), none) => (boot.id, boot.received_at)
    (none, none) => panic("there's one kind or the other")
  }
}

// The same, of those that may have held a version of this component.
pub fn Refusals.latest_for(self, component: Str) -> (Text, Moment)? {
  if @of_entries is some(boot) and boot.has(component) { return @latest() }
  whole = try @whole
  (whole.id, whole.received_at)
}

pub data RefusalIndexes { arrival: store.Index<Text> }

pub RefusalIndexes is store.Indexes<Text, Refusals> {
  fn add_keys(edit self, _device: Text, kept: Refusals) {
    claim gains(
      old @arrival,
      @arrival,
      max(kept.of_entries?.id else "", kept.whole?.id else ""),
      true,
    )

    @arrival.add(kept.latest().0)
  }
}
