// NUMBER_SECRET, which keys the saved hashes of people's numbers. Only hashes leave this module.
import settings
import sha256
import server/store

const min_size = 32

pub type Secret { key: List<u8> } where key.size >= min_size

pub fn Secret.of(key: [u8]) -> Secret? {
  if key.size >= min_size { Secret { key: copy key } } else { none }
}

pub fn from_settings() -> Secret {
  given = settings.secret("NUMBER_SECRET") else fail invalid("it isn't set")
  Secret.of(given.expose().exact_bytes()) else fail invalid("it must be at least {min_size} bytes")
}

pub fn invalid(reason: LogLine) -> settings.Invalid { settings.invalid("NUMBER_SECRET", reason) }

pub fn Secret.hash(self, digest: [u8; 32]) -> [u8; 32] { sha256.hmac_bytes(@key, digest) }

// Enough to recognize a secret, and no more.
pub type Fingerprint { digest: [u8; 32] }
pub Fingerprint is store.Row

// The text isn't 32 bytes long, so this is never what `hash` gives for a number.
pub fn Secret.fingerprint(self) -> Fingerprint {
  Fingerprint { digest: sha256.hmac_bytes(@key, "fingerprint") }
}

pub fn Fingerprint.is_of(self, secret: Secret) -> Bool {
  sha256.constant_time_eq(@digest, secret.fingerprint().digest)
}
