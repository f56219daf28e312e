// All that the relay saves. The parts in state/ have what must stay true of it, and each change
// that a coordinator or a first start makes.
part state/rules, state/specs
part state/keying, state/pool, state/enrollment, state/removal, state/animals, state/introductions

import server/saved_state
import server/store
import ./kept_rests { KeptRests }
import ./lines { Introduction, Line, Lines }
import ./mail { Delivery, Mail }
import ./moves { Fate, Move }
import ./names { Name, StandIn }
import ./people { Credentials, KeyDigest, KeyedNumber, People, RealNumber }
import ./refusal { Refusal }
import ./secret { Encrypted, Fingerprint, Secret }

data Animal { home: Name }

data Indexes { home: store.Index<Name> }

Indexes is store.Indexes<Name, Animal> {
  fn add_keys(edit self, _name: Name, animal: Animal) { @home.add(animal.home) }
}

pub type State {
  pub readonly people: People = People.new(),
  animals: store.Table<Name, Animal, store.InMemory, Indexes> = store.Table(),
  pub readonly lines: Lines = Lines.new(),
  pub readonly mail: Mail = Mail.new(),
  pub readonly kept_rests: KeptRests = KeptRests.new(),
  pub readonly fingerprint: Fingerprint? = none,  // Of the secret that keys the people's numbers.
  pub readonly are_plain_hashes_erased: Bool = false,  // From the files, as well as from the rows.
}

pub State is store.Tables

pub const database = saved_state.Database<State>.new()

pub fn State.new() -> State { State {} }

pub fn State.check_enrolled(self, person: Name) {
  if not @people.has(person) { fail Refusal.no_person }
}

fn State.home_of(self, animal: Name) -> Name {
  @animals.get(animal)?.home else fail Refusal.no_animal
}

// ## Messages

pub spec fn State.differs_only_in_mail(self, before: State) -> Bool {
  identical(self, State { ..before, mail: @mail })
}

pub fn State.leave_message(
  edit self,
  writer: Name,
  number: StandIn,
  take words: Encrypted,
  now: Moment,
) {
  @mail.leave(@lines, writer, number, words, now)
}

pub fn State.clear_message(edit self, person: Name, id: Int, now: Moment) {
  @mail.clear(@lines, person, id, now)
}

// ## What expires

pub fn State.may_have_expired(self, now: Moment) -> Bool {
  @mail.may_have_expired(now) or @kept_rests.has_expired(now)
}

pub fn State.delete_expired(edit self, now: Moment) {
  if @mail.may_have_expired(now) { @mail.delete_expired(@lines, now) }
  @kept_rests.delete_expired(now)
}
