// Whether boots are being lost, as to a full disk. That can't be saved, so it's kept in memory.
import markup
import ./state { database }

// `lost_after` is how many reports had been saved when a boot last couldn't be. Reports are never
// removed, so any later one ends the warning by itself, however it overlaps with other boots.
pub type Losses { lost_after: Int? = none }

pub fn Losses.new() -> Losses { Losses {} }

fn Losses.add(edit self, report_count: Int) {
  @lost_after = max(report_count, @lost_after else report_count)
}

fn Losses.latest(self) -> Int? { @lost_after }

pub locked port Lost = Losses { add, latest }

pub fn note_lost_boot() { Lost.add(database.state().reports.size()) }

// It never comes back to an earlier value, so a live page can't miss a change that's soon undone.
pub data Warning { lost_after: Int?, is_shown: Bool }

pub fn warning() -> Warning {
  lost_after = Lost.latest()
  Warning {
    lost_after,
    is_shown: lost_after is some(count) and count == database.state().reports.size(),
  }
}

pub fn Warning.html(self) -> Html {
  if not @is_shown { return "" }

  """
    <p class="bad" role="alert">Reports aren't being saved, so rollbacks may be missing here. The server's log says why.</p>
    """
}
