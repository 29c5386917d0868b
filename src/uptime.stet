// Says when the forum is up, since only then does silence count. It's up while the server is
// serving, and has the memory to save any objection.
import serving
import tasks
import server/rules
import ./state { database }
import ./timesheet

// The store begins to refuse long objections at about 75% of the memory limit.
const max_memory_percent = 70

// Runs until the server stops.
pub fn watch() {
  loop {
    is_up = not serving.lasts_past(max_memory_percent, 0)
    if not is_up {
      Log.line("memory is nearly full, so the clocks are stopped. Raise STET_MEMORY")
    }

    if is_up != database.state().is_up() {
      database.change(rules.no_caller(), (state, tx) => {
        tx.allow_when_full()
        state.mark_up(is_up, tx.now)
      })
    }

    if tasks.sleep(timesheet.tick) is not :woke { return }
  }
}
