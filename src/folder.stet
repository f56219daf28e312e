// Ties the data folder to one secret, before the relay listens.
import io
import server/rules
import ./secret { Secret }
import ./state { database }

// Fails if the folder has been used with another secret. Only a folder's first start saves
// anything, so a later one works on a full disk. If it's cut short, the next one does what's left.
pub fn bind_to(given: Secret, folder: Path) {
  match database.state().fingerprint {
    none => database.change(rules.no_caller(), (state, _) => state.take_secret(given))
    some(saved) if saved.is_of(given) => {}
    some(_) => fail secret.invalid("it isn't the one that this data folder has been used with")
  }

  if not database.state().are_plain_hashes_erased {
    erase_old_rows(folder)
    database.change(rules.no_caller(), (state, _) => state.note_plain_hashes_erased())
  }
}

fn erase_old_rows(folder: Path) {
  database.erase_removed_data()

  // That leaves any copies of the journal that the store made for a forced rollback.
  for name in io.list_names(folder) {
    if name.starts_with("state.before.") { io.remove("{folder}/{name}") }
  }
}
