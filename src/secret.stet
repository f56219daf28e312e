// NUMBER_SECRET, which keys the saved hashes of people's numbers and encrypts their messages. It
// never leaves this module.
import keys
import settings
import sha256
import server/store
import ./refusal { Refusal }

const min_size = 32

pub type Secret { key: List<u8> } where key.size >= min_size

pub fn Secret.of(key: [u8]) -> Secret? {
  if key.size >= min_size { Secret { key: copy key } } else { none }
}

pub fn from_settings() -> Secret {
  given = settings.secret("NUMBER_SECRET") else fail invalid("it isn't set")
  Secret.of(given.expose().exact_bytes()) else fail invalid("it must be at least {min_size} bytes")
}

pub fn invalid(reason: LogLine) -> settings.Invalid { settings.invalid("NUMBER_SECRET", reason) }

pub fn Secret.hash(self, digest: [u8; 32]) -> [u8; 32] { sha256.hmac_bytes(@key, digest) }

// Enough to recognize a secret, and no more.
pub type Fingerprint { digest: [u8; 32] }
pub Fingerprint is store.Row

// The text isn't 32 bytes long, so this is never what `hash` gives for a number.
pub fn Secret.fingerprint(self) -> Fingerprint {
  Fingerprint { digest: sha256.hmac_bytes(@key, "fingerprint") }
}

pub fn Fingerprint.is_of(self, secret: Secret) -> Bool {
  sha256.constant_time_eq(@digest, secret.fingerprint().digest)
}

// ## The words of a message

const context = "the words of a message"

pub type Cipher { key: keys.Key }

// Without the secret, this shows only how long its words are.
pub type Encrypted { text: Text }
pub Encrypted is store.Row

// This lasts as long as the task that makes it. The text isn't 32 bytes long or the fingerprint's,
// so the key is never saved as a hash.
pub fn Secret.cipher(self) -> Cipher {
  Cipher { key: Keys.from_bytes(sha256.hmac_bytes(@key, "words")) }
}

pub fn Cipher.encrypt(self, words: Str) -> Encrypted {
  :ok(text) = Keys.seal(@key, context, words) else fail Refusal.down
  Encrypted { text }
}

// Returns none if the words were encrypted with another secret, or have been altered.
pub fn Cipher.decrypt(self, words: Encrypted) -> Text? {
  bytes = keys.unseal(@key, context, words.text) catch _ { fail Refusal.down }
  (try bytes).into_text()
}
