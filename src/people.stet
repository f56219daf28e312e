// Who is enrolled. A person's own number and their phone's key are hashed as soon as they're read,
// and only hashes are saved. `commands.apply` also holds a new key for long enough to put it in the
// coordinator's reply. A number is short enough to guess from its hash, so that's keyed with the
// secret before it's saved.
import codec
import sha256
import server/store
import ./names { Name }
import ./refusal { Refusal }
import ./secret { Secret }

const max_people = 100_000

// Enough to recognize a number, and no more. Only this module can look inside, and the store can't
// save one.
pub type RealNumber { digest: [u8; 32] }

pub fn RealNumber.read(text: Str) -> RealNumber? {
  if names.is_phone_number(text) { RealNumber { digest: sha256.sha256(text) } } else { none }
}

// Without the secret, this says nothing about its number.
pub type KeyedNumber { pub readonly digest: [u8; 32] }
pub KeyedNumber is store.Row

pub fn RealNumber.keyed(self, secret: Secret) -> KeyedNumber {
  KeyedNumber { digest: secret.hash(@digest) }
}

pub type KeyDigest { digest: [u8; 32] }
pub KeyDigest is store.Row

pub fn KeyDigest.of(key: Str) -> KeyDigest { KeyDigest { digest: sha256.sha256(key) } }

pub fn new_key() -> Text { codec.hex(Random.bytes(16)) }

// What a phone signs in with.
pub data Credentials { number: KeyedNumber, key: KeyDigest }

data Indexes { number: store.Index<[u8; 32]>, key: store.Index<[u8; 32]> }

Indexes is store.Indexes<Name, Credentials> {
  fn add_keys(edit self, _name: Name, row: Credentials) {
    @number.add_unique(row.number.digest)
    @key.add_unique(row.key.digest)
  }
}

// A person as the relay saved them before it had a secret. Nothing makes one now.
data PlainHash { digest: [u8; 32] }
data Unkeyed { number: PlainHash, key: KeyDigest }

pub type People {
  keyed: store.Table<Name, Credentials, store.InMemory, Indexes> = store.Table(),
  // This is not the table in use. Folders from before the secret have their people under this name,
  // so it has to stay, and their first start empties it into `keyed`. Stet's check of saved data
  // refuses `unkeyed as "rows"` too.
  rows: store.Table<Name, Unkeyed> = store.Table(),
}

pub People is store.Tables { may edit }

pub fn People.new() -> People { People {} }

pub fn People.has(self, name: Name) -> Bool {
  claim result == (@number_of(name) is not none)

  @keyed.has(name)
}

// Every search by number goes through here, so that main.stet can say who may make one.
pub fn People.owner_of(self, number: KeyedNumber) -> Name? {
  claim every name: Name { (result == name) == (@number_of(name) == number) }

  (name, _) = try @keyed.find(it => it.number, number.digest)
  name
}

pub spec fn People.number_of(self, name: Name) -> KeyedNumber? { @keyed.row(name)?.number }

pub spec fn People.key_of(self, name: Name) -> KeyDigest? { @keyed.row(name)?.key }

// This person now has these credentials, and everyone else's are as they were.
pub spec fn People.has_given(self, before: People, name: Name, credentials: Credentials) -> Bool {
  @keyed.row(name) == credentials and every other: Name {
    other == name or @keyed.row(other) == before.keyed.row(other)
  }
}

// This person is gone, and everyone else is as they were.
pub spec fn People.has_lost(self, before: People, name: Name) -> Bool {
  @keyed.row(name) is none and every other: Name {
    other == name or @keyed.row(other) == before.keyed.row(other)
  }
}

pub fn People.has_key(self, name: Name, key: KeyDigest) -> Bool {
  claim result == (@key_of(name) == key)

  @keyed.get(name)?.key == key
}

// It searches by the key, so that neither its answer nor its time tells a caller whether somebody
// else has that number.
pub fn People.identify(self, credentials: Credentials) -> Name? {
  claim every name: Name { (result == name) == (@keyed.row(name) == credentials) }

  (name, saved) = try @keyed.find(it => it.key, credentials.key.digest)
  if saved.number == credentials.number { name } else { none }
}

// A name has one owner at a time, since a second would get the first one's calls.
pub fn People.enroll(edit self, name: Name, credentials: Credentials) {
  claim if succeeds {
    not (old self).has(name) and @has_given(old self, name, credentials)
  }

  if @keyed.has(name) or @owner_of(credentials.number) is not none { fail Refusal.taken }
  if @keyed.size() >= max_people { fail Refusal.full }
  @keyed.insert(name, credentials)
}

pub fn People.rekey(edit self, name: Name, credentials: Credentials) {
  claim succeeds
    == ((old self).has(name) and every other: Name {
      other == name or (old self).number_of(other) != credentials.number
    })

  claim if succeeds { @has_given(old self, name, credentials) }

  if not @keyed.has(name) { fail Refusal.no_person }
  if @owner_of(credentials.number) is some(owner) and owner != name { fail Refusal.taken }
  @keyed.put(name, credentials)
}

// Returns the number that they had.
pub fn People.remove(edit self, name: Name) -> KeyedNumber {
  credentials = @keyed.get(name) else panic("they aren't enrolled")
  @keyed.remove(name)
  credentials.number
}

// ## People who were saved before there was a secret

pub spec fn People.unkeyed_number_of(self, name: Name) -> RealNumber? {
  RealNumber { digest: (try @rows.row(name)).number.digest }
}

// Each of them has the same number and key as before, and everyone else is as they were.
pub spec fn People.has_keyed(self, before: People, secret: Secret) -> Bool {
  every name: Name {
    @rows.row(name) is none
      and if before.unkeyed_number_of(name) is some(number) {
        @number_of(name) == number.keyed(secret) and @key_of(name) == before.rows.row(name)?.key
      } else {
        @keyed.row(name) == before.keyed.row(name)
      }
  }
}

pub fn People.key_old_numbers(edit self, secret: Secret) {
  claim @has_keyed(old self, secret)

  for (name, person) in @rows.all().to_list() {
    number = RealNumber { digest: person.number.digest }
    @keyed.put(name, Credentials { number: number.keyed(secret), key: person.key })
  }

  @rows.clear()
}
