// Deletes the messages and the kept rests whose time is over. Each is ignored from that moment, but
// this takes it out of the folder, so that setting the clock back can't revive it.
import error
import tasks
import server/rules
import ./state { database }

// Returns when the task is canceled.
pub fn keep_deleting() {
  loop {
    pause = if try_to_delete() { 1s } else { 1m }
    if tasks.sleep(pause) is not :woke { return }
  }
}

fn try_to_delete() -> Bool {
  if not database.state().may_have_expired(Clock.now()) { return true }
  database.change(rules.no_caller(), (state, tx) => {
    tx.allow_when_full()
    state.delete_expired(tx.now)
  }) catch error.Error(failure) {
    Log.line("can't delete expired messages or rests: {failure}")
    return false
  }

  true
}
