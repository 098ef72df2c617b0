// What's kept for staff of boots that were refused. A refusal is always of one boot: either of some
// of its entries, or of the whole.
import server/store
import ./entries { Reason }
import ./fleet { gains }

// A refused name or value may be any text, so only its start is kept.
pub type Excerpt = Text where it.char_count() <= 64

// What staff are shown of a refused entry.
pub data KeptEntry { name: Excerpt, value: Excerpt, reason: Reason }

pub fn KeptEntry.new(name: Str, value: Str, reason: Reason) -> KeptEntry {
  KeptEntry { name: name.first_chars(64), value: value.first_chars(64), reason }
}

// A boot's refused entries. Any others that it had were judged.
pub data EntriesRefusal { id: Text, received_at: Moment, entries: List<KeptEntry> }

// A bad name is no component's, though its start may be.
fn EntriesRefusal.has(self, component: Str) -> Bool {
  @entries.any(entry => entry.name == component and entry.reason is not :bad_name)
}

pub type WholeReason = too_many_boots | unreadable

// A boot that was refused whole, so that none of it was judged.
pub data WholeRefusal { id: Text, received_at: Moment, reason: WholeReason }

// A device's latest boot that had a refused entry, and its latest that was refused whole.
pub data LatestRefusals { of_entries: EntriesRefusal?, whole: WholeRefusal? }
  where of_entries is not none or whole is not none

pub LatestRefusals is store.Row {
  version = 2
  fn upgrade(take old: EntriesRefusal) -> LatestRefusals {
    LatestRefusals { of_entries: old, whole: none }
  }
}

// When a refused boot came. `id` gives its order among refusals and reports, whatever the clock
// does.
pub data Arrival { id: Text, received_at: Moment }

pub fn EntriesRefusal.arrival(self) -> Arrival { Arrival { id: @id, received_at: @received_at } }
pub fn WholeRefusal.arrival(self) -> Arrival { Arrival { id: @id, received_at: @received_at } }

// The arrival of whichever kind came later.
pub fn LatestRefusals.last_arrival(self) -> Arrival {
  match (@of_entries, @whole) {
    (some(boot), some(whole)) if whole.id < boot.id => boot.arrival()
    (_, some(whole)) => whole.arrival()
    (some(boot), none) => boot.arrival()
    (none, none) => panic("there's one kind or the other")
  }
}

// The same, of those that may have held a version of this component.
pub fn LatestRefusals.last_arrival_for(self, component: Str) -> Arrival? {
  if @of_entries is some(boot) and boot.has(component) { return @last_arrival() }
  @whole?.arrival()
}

pub data RefusalIndexes { arrival: store.Index<Text> }

pub RefusalIndexes is store.Indexes<Text, LatestRefusals> {
  fn add_keys(edit self, _device: Text, kept: LatestRefusals) {
    claim gains(
      old @arrival,
      @arrival,
      max(kept.of_entries?.id else "", kept.whole?.id else ""),
      true,
    )

    @arrival.add(kept.last_arrival().id)
  }
}
