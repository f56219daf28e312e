// Ties the data folder to one secret, before the relay listens.
import server/rules
import ./secret { Secret }
import ./state { database }

// Fails if the folder has been used with another secret. Only a folder's first start saves
// anything, so a later one works on a full disk.
pub fn bind_to(given: Secret) {
  match database.state().fingerprint {
    none => database.change(rules.no_caller(), (state, _) => state.take_secret(given))
    some(saved) if saved.is_of(given) => {}
    some(_) => fail secret.invalid("it isn't the one that this data folder has been used with")
  }
}
