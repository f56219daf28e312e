// NUMBER_SECRET, which keys the saved hashes of people's numbers and encrypts their messages. It
// never leaves this module.
import aead
import clock
import settings
import sha256
import server/store

const min_size = 32

pub type Secret { key: List<u8> } where key.size >= min_size

pub fn Secret.of(key: [u8]) -> Secret? {
  if key.size >= min_size { Secret { key: copy key } } else { none }
}

pub fn from_settings() -> Secret {
  given = settings.secret("NUMBER_SECRET") else fail invalid("it isn't set")
  Secret.of(given.expose().exact_bytes()) else fail invalid("it must be at least {min_size} bytes")
}

pub fn invalid(reason: LogLine) -> settings.Invalid { settings.invalid("NUMBER_SECRET", reason) }

pub fn Secret.hash(self, digest: [u8; 32]) -> [u8; 32] { sha256.hmac_bytes(@key, digest) }

// Enough to recognize a secret, and no more.
pub type Fingerprint { digest: [u8; 32] }
pub Fingerprint is store.Row

// The text isn't 32 bytes long, so this is never what `hash` gives for a number.
pub fn Secret.fingerprint(self) -> Fingerprint {
  Fingerprint { digest: sha256.hmac_bytes(@key, "fingerprint") }
}

pub fn Fingerprint.is_of(self, secret: Secret) -> Bool {
  sha256.constant_time_eq(@digest, secret.fingerprint().digest)
}

// ## The words of a message

const tag_size = 16

// Without the secret, this shows only how long its words are. It's ChaCha20-Poly1305 (RFC 8439).
pub type Encrypted { nonce: [u8; 12], bytes: List<u8> }
pub Encrypted is store.Row

// The text isn't 32 bytes long or the fingerprint's, so this key is never saved as a hash.
fn Secret.key_for_words(self) -> [u8; 32] { sha256.hmac_bytes(@key, "words") }

// The nonce is random, since a message's id can come round again after a restore from a backup.
pub fn Secret.encrypt(self, words: Str) -> Encrypted {
  nonce = clock.random_nonce().into_bytes()
  var bytes = copy words.bytes
  bytes.grow_by(tag_size, 0)
  aead.chacha_seal_with_tag_space(@key_for_words(), nonce, [], edit bytes)
  Encrypted { nonce, bytes }
}

// Returns none if the words were encrypted with another secret, or have been altered.
pub fn Secret.decrypt(self, words: Encrypted) -> Text? {
  var bytes = copy words.bytes
  if not aead.chacha_open(@key_for_words(), words.nonce, [], edit bytes) { return none }
  bytes.truncate(bytes.size - tag_size)
  bytes.into_text()
}
