// Says when the forum is up, since only then does silence count. It's up while the server is
// serving, and has the memory and the disk space to save any objection.
import serving
import tasks
import unix { FileInfo }
import server/rules
import ./state { database }
import ./timesheet

// The store begins to refuse long objections at about 75% of the memory limit.
const max_memory_percent = 70

// An objection rewrites its proposal, which with 100 readers in each of 50 groups takes 250 KB.
const min_free_bytes = 1 << 20

// Runs until the server stops.
pub fn watch() {
  loop {
    is_up = has_memory() and has_disk_space()
    if is_up != database.state().is_up() {
      database.change(rules.no_caller(), (state, tx) => {
        if not is_up { tx.allow_when_full() }
        state.mark_up(is_up, tx.now)
      }) catch e {
        Log.line("couldn't start or stop the clocks, and will try again: {e}")
      }
    }

    if tasks.sleep(timesheet.tick) is not :woke { return }
  }
}

fn has_memory() -> Bool {
  if not serving.lasts_past(max_memory_percent, 0) { return true }
  Log.line("memory is nearly full, so the clocks are stopped. Raise STET_MEMORY")
  false
}

// A disk may not tell, or may have a quota that doesn't show. The clocks then stop once it refuses
// the ticks.
fn has_disk_space() -> Bool {
  :ok(space) = FileInfo.disk_space(database.upload_folder().path) else return true
  if space.total == 0 or space.available >= min_free_bytes { return true }
  Log.line("the disk is nearly full, so the clocks are stopped. Free some space")
  false
}
