// Who is enrolled. A person's own number and their phone's key are hashed as they're read, so the
// rest of the relay never holds either, and can't send, log or save one.
import codec
import sha256
import server/store
import ./names { Name }
import ./refusal { Refusal }

const max_people = 100_000

// Enough to recognize a number, and no more. Only this module can look inside.
pub type RealNumber { digest: [u8; 32] }
pub RealNumber is store.Row

pub fn RealNumber.read(text: Str) -> RealNumber? {
  if names.is_phone_number(text) { RealNumber { digest: sha256.sha256(text) } } else { none }
}

pub type KeyDigest { digest: [u8; 32] }
pub KeyDigest is store.Row

pub fn KeyDigest.of(key: Str) -> KeyDigest { KeyDigest { digest: sha256.sha256(key) } }

pub fn new_key() -> Text { codec.hex(Random.bytes(16)) }

// What a phone signs in with.
pub data Credentials { number: RealNumber, key: KeyDigest }

data Indexes { number: store.Index<[u8; 32]>, key: store.Index<[u8; 32]> }

Indexes is store.Indexes<Name, Credentials> {
  fn add_keys(edit self, _name: Name, row: Credentials) {
    @number.add_unique(row.number.digest)
    @key.add_unique(row.key.digest)
  }
}

pub type People { rows: store.Table<Name, Credentials, store.InMemory, Indexes> = store.Table() }
pub People is store.Tables { may edit }

pub fn People.new() -> People { People {} }

pub fn People.has(self, name: Name) -> Bool {
  claim result == (@number_of(name) is not none)

  @rows.has(name)
}

// Every search by number goes through here, so that main.stet can say who may make one.
pub fn People.owner_of(self, number: RealNumber) -> Name? {
  claim every name: Name { (result == name) == (@number_of(name) == number) }

  (name, _) = try @rows.find(it => it.number, number.digest)
  name
}

pub spec fn People.number_of(self, name: Name) -> RealNumber? { @rows.row(name)?.number }

pub spec fn People.key_of(self, name: Name) -> KeyDigest? { @rows.row(name)?.key }

// This person now has these credentials, and everyone else's are as they were.
pub spec fn People.has_given(self, before: People, name: Name, credentials: Credentials) -> Bool {
  @rows.row(name) == credentials
    and every other: Name { other == name or @rows.row(other) == before.rows.row(other) }
}

pub fn People.has_key(self, name: Name, key: KeyDigest) -> Bool {
  claim result == (@key_of(name) == key)

  @rows.get(name)?.key == key
}

// It searches by the key, so that neither its answer nor its time tells a caller whether somebody
// else has that number.
pub fn People.identify(self, credentials: Credentials) -> Name? {
  claim every name: Name { (result == name) == (@rows.row(name) == credentials) }

  (name, saved) = try @rows.find(it => it.key, credentials.key.digest)
  if saved.number == credentials.number { name } else { none }
}

// A name is never given out twice, since its second owner would get the first one's calls.
pub fn People.enroll(edit self, name: Name, credentials: Credentials) {
  claim if succeeds {
    not (old self).has(name) and @has_given(old self, name, credentials)
  }

  if @rows.has(name) or @owner_of(credentials.number) is not none { fail Refusal.taken }
  if @rows.size() >= max_people { fail Refusal.full }
  @rows.insert(name, credentials)
}

pub fn People.rekey(edit self, name: Name, credentials: Credentials) {
  claim succeeds
    == ((old self).has(name) and every other: Name {
      other == name or (old self).number_of(other) != credentials.number
    })

  claim if succeeds { @has_given(old self, name, credentials) }

  if not @rows.has(name) { fail Refusal.no_person }
  if @owner_of(credentials.number) is some(owner) and owner != name { fail Refusal.taken }
  @rows.put(name, credentials)
}
