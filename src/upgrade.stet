// Makes the incidents for reports that were saved before there were any.
import server/rules
import ./state { database }

// Each report may edit eight rows, counting the indexes, and a change should stay under 10,000.
const batch_size = 1000

// This has to finish before the server takes a request, since reports are filed in order. Each
// batch is saved with how far it got, so a start that's cut short is taken up by the next.
pub fn file_old_reports() {
  while database.state().desk.backlog is :after(_) {
    database.change(rules.no_caller(), (state, _) => {
      state.desk.file_backlog(state.reports, batch_size)
    })
  }
}
