// All that the relay saves.
part state/rules, state/specs

import server/saved_state
import server/store
import ./kept_rests { KeptRests }
import ./lines { Introduction, Line, Lines }
import ./mail { Delivery, Mail }
import ./moves { Fate, Move }
import ./names { Name, StandIn }
import ./people { Credentials, KeyDigest, KeyedNumber, People, RealNumber }
import ./refusal { Refusal }
import ./secret { Encrypted, Fingerprint, Secret }

const max_animals = 100_000

data Animal { home: Name }

data Indexes { home: store.Index<Name> }

Indexes is store.Indexes<Name, Animal> {
  fn add_keys(edit self, _name: Name, animal: Animal) { @home.add(animal.home) }
}

pub type State {
  pub readonly people: People = People.new(),
  animals: store.Table<Name, Animal, store.InMemory, Indexes> = store.Table(),
  pub readonly lines: Lines = Lines.new(),
  pub readonly mail: Mail = Mail.new(),
  pub readonly kept_rests: KeptRests = KeptRests.new(),
  pub readonly fingerprint: Fingerprint? = none,  // Of the secret that keys the people's numbers.
  pub readonly are_plain_hashes_erased: Bool = false,  // From the files, as well as from the rows.
}

pub State is store.Tables

pub const database = saved_state.Database<State>.new()

pub fn State.new() -> State { State {} }

// ## Numbers and people

// It's all one change, so a crash leaves every number keyed with this secret, or none of them.
pub fn State.take_secret(edit self, secret: Secret) {
  claim @fingerprint == secret.fingerprint() and @people.has_keyed(old @people, secret)
  claim identical(self, State { ..old self, people: @people, fingerprint: @fingerprint })
  claim if (old self).hides_own_numbers(secret) and every person: Name {
    (old @people).unkeyed_number_of(person) is not some(own) or not (old self).is_stand_in(own)
  } {
    @hides_own_numbers(secret)
  }

  @people.key_old_numbers(secret)
  @fingerprint = secret.fingerprint()
}

pub fn State.note_plain_hashes_erased(edit self) {
  claim identical(self, State { ..old self, are_plain_hashes_erased: true })

  @are_plain_hashes_erased = true
}

pub fn State.add_number(edit self, number: StandIn, secret: Secret) {
  if @people.owner_of(as_real(number).keyed(secret)) is not none { fail Refusal.taken }
  @lines.add_number(number)
}

// This person has each rest that's kept for that own number, unless it's over or they held its
// stand-in already. Every other line is as it was.
spec fn State.has_taken_on(self, before: State, name: Name, own: KeyedNumber, now: Moment) -> Bool {
  every person: Name, number: StandIn {
    if person == name and before.is_due(name, own, number, now) {
      @lines.rows.row((person, number))
        == before.kept_rests.row(own, number).map(rest => rest.line())
    } else {
      @lines.rows.row((person, number)) == before.lines.rows.row((person, number))
    }
  }
}

spec fn State.is_due(self, name: Name, own: KeyedNumber, number: StandIn, now: Moment) -> Bool {
  @kept_rests.row(own, number) is some(rest)
    and now < rest.until
    and not @lines.holds(name, number, now)
}

// Nobody has a new message, and only this person has lost any, whose rests were over.
spec fn State.loses_only_expired(self, before: State, name: Name, now: Moment) -> Bool {
  @mail.has_only_lost(before.mail) and every person: Name, id: Int {
    if before.mail.row(person, id) is some(was) and @mail.row(person, id) is none {
      person == name and not was.is_kept(before.lines, person, now)
    }
  }
}

pub fn State.enroll(
  edit self,
  name: Name,
  number: RealNumber,
  key: KeyDigest,
  secret: Secret,
  now: Moment,
) {
  spec credentials = Credentials { number: number.keyed(secret), key }

  claim if succeeds {
    not (old @people).has(name) and @people.has_given(old @people, name, credentials)
  }

  claim identical(self, State { ..old self, people: @people, lines: @lines, mail: @mail })
  claim @lines.keeps_serials_but(old @lines, name) and @loses_only_expired(old self, name, now)
  claim if succeeds { @has_taken_on(old self, name, credentials.number, now) }
  claim if fails { identical(self, old self) }
  claim if (old self).is_valid() { @is_valid() }
  claim if (old self).has_sound_mail() { @has_sound_mail() }
  claim if (old self).hides_own_numbers(secret) { @hides_own_numbers(secret) }

  // They get nothing from an earlier person of that name, and nobody's number rests for them.
  claim if (old self).has_no_leftovers() and succeeds {
    @has_no_leftovers() and (old self).has_nothing(name) and @lines.is_stranger(name)
  }

  claim if (old self).has_no_leftovers() and (old self).has_sound_mail() and succeeds {
    every id: Int { @mail.row(name, id) is none }
  }

  @check_not_in_pool(number)
  @people.enroll(name, Credentials { number: number.keyed(secret), key })
  @lines.admit(name)
  @take_on_rests(name, number.keyed(secret), now)
}

pub fn State.rekey(
  edit self,
  name: Name,
  number: RealNumber,
  key: KeyDigest,
  secret: Secret,
  now: Moment,
) {
  spec credentials = Credentials { number: number.keyed(secret), key }

  claim if (old @people).has(name) and (old self).is_unused(number, secret) { succeeds }
  claim if succeeds { @people.has_given(old @people, name, credentials) }
  claim identical(self, State { ..old self, people: @people, lines: @lines, mail: @mail })
  claim @lines.differs_only_in_rows(old @lines) and @loses_only_expired(old self, name, now)
  claim if succeeds { @has_taken_on(old self, name, credentials.number, now) }
  claim if (old self).is_valid() { @is_valid() }
  claim if (old self).has_sound_mail() { @has_sound_mail() }
  claim if (old self).hides_own_numbers(secret) { @hides_own_numbers(secret) }

  @set_credentials(name, number, key, secret)
  @take_on_rests(name, number.keyed(secret), now)
}

// This is the half of a rekeying that privacy.stet uses to swap a number.
pub fn State.set_credentials(
  edit self,
  name: Name,
  number: RealNumber,
  key: KeyDigest,
  secret: Secret,
) {
  spec credentials = Credentials { number: number.keyed(secret), key }

  claim if (old @people).has(name) and (old self).is_unused(number, secret) { succeeds }
  claim if succeeds { @people.has_given(old @people, name, credentials) }
  claim identical(self, State { ..old self, people: @people })

  @check_not_in_pool(number)
  @people.rekey(name, Credentials { number: number.keyed(secret), key })
}

// The rests stay kept as well, since the number may pass on again before they're over.
fn State.take_on_rests(edit self, person: Name, own: KeyedNumber, now: Moment) {
  claim identical(self, State { ..old self, lines: @lines, mail: @mail })
  claim @lines.differs_only_in_rows(old @lines) and @has_taken_on(old self, person, own, now)
  claim @loses_only_expired(old self, person, now)
  claim if (old self).has_sound_mail() { @has_sound_mail() }

  rests = @kept_rests.of(own)
  for at, (number, rest) in rests {
    invariant every anyone: Name, n: StandIn {
      if anyone == person
          and (old self).is_due(person, own, n, now)
          and @kept_rests.row(own, n) is some(due)
          and rests[..at].has((n, due)) {
        @lines.rows.row((anyone, n)) == due.line()
      } else {
        @lines.rows.row((anyone, n)) == (old @lines.rows).row((anyone, n))
      }
    }

    // The new rest would otherwise revive any messages that have only just expired on that number.
    if @lines.take_on(person, number, rest.line(), now) { @mail.delete_on(person, number) }
  }
}

// Each other person's live line to this one now rests, and the rest of theirs are as they were.
spec fn State.has_ended_with(self, before: State, person: Name, rests_until: Moment) -> Bool {
  every other: Name, number: StandIn {
    other == person
      or if before.lines.connects(other, number, person) {
        @lines.has_rested(before.lines, other, number, rests_until)
      } else {
        @lines.rows.row((other, number)) == before.lines.rows.row((other, number))
      }
  }
}

// This person's messages are gone, and so are those on a live line to them. Any other is as it was.
spec fn State.has_deleted_with(self, before: State, person: Name) -> Bool {
  every anyone: Name, id: Int {
    if before.mail.row(anyone, id) is some(was)
        and (anyone == person or before.lines.connects(anyone, was.number, person)) {
      @mail.row(anyone, id) is none
    } else {
      @mail.row(anyone, id) == before.mail.row(anyone, id)
    }
  }
}

// Ends a person's introductions, and forgets all but their rests. Returns how many introductions
// that ended.
pub fn State.remove(edit self, person: Name, now: Moment, rests_until: Moment) -> Size {
  spec was_valid = (old self).is_valid()

  claim succeeds
    == ((old @people).has(person)
      and every animal: Name { (old @animals).row(animal)?.home != person })

  claim if fails { identical(self, old self) }
  claim identical(@animals, old @animals) and @fingerprint == old @fingerprint
  claim @are_plain_hashes_erased == old @are_plain_hashes_erased
  claim @lines.keeps_serials_but(old @lines, person) and @mail.keeps_ids_but(old @mail, person)
  claim if succeeds {
    @people.has_lost(old @people, person) and @has_nothing(person)
  }

  // Each line that led to them begins to rest, and nobody else's changes.
  claim if was_valid and succeeds { @has_ended_with(old self, person, rests_until) }
  claim if was_valid and succeeds { @has_deleted_with(old self, person) }

  // So no introduction between two other people ends.
  claim if was_valid {
    every one: Name, number: StandIn, another: Name {
      if one != person and another != person and (old @lines).connects(one, number, another) {
        @lines.connects(one, number, another)
      }
    }
  }

  // And nobody else loses what a former home wrote.
  claim if was_valid and (old self).has_sound_mail() {
    every other: Name, id: Int {
      if other != person and (old @mail).row(other, id) is some(was) and was.from is :former {
        @mail.row(other, id) == was
      }
    }
  }

  // Their own lines go on resting for their own number.
  claim (old @kept_rests).spares(@kept_rests, now)
  claim if was_valid and now < rests_until { @keeps_rests_of_the_removed(old self, now) }
  claim if was_valid
      and now < rests_until
      and succeeds
      and (old @people).number_of(person) is some(own) {
    every number: StandIn {
      if (old @lines.rows).row((person, number)) is some(was) and was.rests_until is none {
        @kept_rests.row(own, number) is some(rest) and rests_until <= rest.until
      }
    }
  }

  claim if was_valid and succeeds { @is_valid() }
  claim if was_valid and (old self).has_sound_mail() and succeeds { @has_sound_mail() }
  claim if was_valid and (old self).has_no_leftovers() and succeeds { @has_no_leftovers() }

  @check_enrolled(person)
  if not @animals_at(person).is_empty() { fail Refusal.has_animals }

  // With no animals, they're the adopter in each of their introductions.
  prove if was_valid {
    every number: StandIn {
      if @lines.rows.row((person, number)) is some(line) {
        not @lines.is_live_on(number, person, :foster, line.animal)
      }
    }
  }

  numbers = @lines.all_live_numbers(person)
  @end_each(person, numbers, rests_until)
  own = @people.remove(person)
  @kept_rests.keep(own, @lines.of_person(person), now)
  @lines.forget(person)
  @mail.forget(person)
  numbers.size
}

// Somebody who is removed, and enrolled again with their own number under any name, finds that each
// number which was live or resting for them is resting, and for nobody new. Nothing calls this:
// `stet prove` proves it.
pub fn State.come_back(
  edit self,
  person: Name,
  name: Name,
  own: RealNumber,
  key: KeyDigest,
  secret: Secret,
  now: Moment,
  rests_until: Moment,
) {
  require now < rests_until

  claim if (old self).is_valid()
      and (old self).has_no_leftovers()
      and (old @people).number_of(person) == own.keyed(secret)
      and succeeds {
    every number: StandIn {
      if (old @lines.rows).row((person, number)) is some(was)
          and now < (was.rests_until else rests_until) {
        @lines.rows.row((name, number)) is some(line)
          and line.rests_until is some(end)
          and (was.rests_until else rests_until) <= end
          and (line.other_serial < 0 or (line.other == was.other and line.animal == was.animal))
      }
    }
  }

  _ = @remove(person, now, rests_until)
  @enroll(name, own, key, secret, now)
}

fn State.animals_at(self, home: Name) -> List<Name> {
  claim every animal: Name { result.has(animal) == (@animals.row(animal)?.home == home) }

  @animals.all_with_key(it => it.home, home).keys()
}

// Ends a person's introductions on these numbers, and deletes the messages at their other ends.
fn State.end_each(edit self, person: Name, numbers: [StandIn], rests_until: Moment) {
  spec was_valid = (old self).is_valid()

  claim identical(self, State { ..old self, lines: @lines, mail: @mail })
  claim @lines.differs_only_in_rows(old @lines)
  claim @mail.has_only_lost(old @mail)
  claim if was_valid {
    @is_valid() and @has_ended_on(old self, person, numbers, rests_until)
  }

  for at, number in numbers {
    invariant @mail.has_only_lost(old @mail)
    invariant if was_valid { @is_valid() }
    invariant if was_valid { @has_ended_on(old self, person, numbers[..at], rests_until) }

    other = @lines.live_line(person, number).other
    @lines.end(person, number, rests_until)
    @mail.delete_on(other, number)
  }
}

// The lines of this person's introductions on these numbers rest, and the messages at their other
// ends are gone. Every other line and message is as it was.
spec fn State.has_ended_on(
  self,
  before: State,
  person: Name,
  numbers: [StandIn],
  rests_until: Moment,
) -> Bool {
  every anyone: Name, number: StandIn {
    if before.lines.rows.row((anyone, number)) is some(was)
        and was.rests_until is none
        and (anyone == person or was.other == person)
        and numbers.has(number) {
      @lines.has_rested(before.lines, anyone, number, rests_until)
    } else {
      @lines.rows.row((anyone, number)) == before.lines.rows.row((anyone, number))
    }
  }
    and every anyone: Name, id: Int {
      if before.mail.row(anyone, id) is some(was)
          and before.lines.connects(anyone, was.number, person)
          and numbers.has(was.number) {
        @mail.row(anyone, id) is none
      } else {
        @mail.row(anyone, id) == before.mail.row(anyone, id)
      }
    }
}

fn State.check_not_in_pool(self, own: RealNumber) {
  if @lines.numbers().any(number => as_real(number) == own) { fail Refusal.taken }
}

fn as_real(number: StandIn) -> RealNumber {
  RealNumber.read(number) else panic("a stand-in is a phone number")
}

pub fn State.check_enrolled(self, person: Name) {
  if not @people.has(person) { fail Refusal.no_person }
}

// ## Animals and introductions

// The people, their serials, the pool and every other animal's home are as they were.
spec fn State.keeps_all_but(self, before: State, animal: Name) -> Bool {
  identical(@people, before.people)
    and @lines.differs_only_in_rows(before.lines)
    and every other: Name {
      other == animal or @animals.row(other) == before.animals.row(other)
    }
}

fn State.home_of(self, animal: Name) -> Name {
  @animals.get(animal)?.home else fail Refusal.no_animal
}

pub fn State.place(edit self, animal: Name, home: Name) {
  claim if succeeds {
    @people.has(home) and (old @animals).row(animal) is none and @animals.row(animal)?.home == home
  }

  claim @keeps_all_but(old self, animal) and identical(@lines, old @lines)
  claim identical(@mail, old @mail)

  @check_enrolled(home)
  if @animals.has(animal) { fail Refusal.taken }
  if @animals.size() >= max_animals { fail Refusal.full }
  @animals.insert(animal, Animal { home })
}

// Asking again gives the same number, so it's safe to repeat a request whose reply was lost.
pub fn State.introduce(edit self, adopter: Name, animal: Name, now: Moment) -> StandIn {
  // If the request makes sense, it's refused exactly when it needs a number and none suits both.
  claim if @people.has(adopter)
      and @animals.row(animal) is some(placed)
      and placed.home != adopter {
    succeeds == any number: StandIn {
      (old @lines).is_live_on(number, adopter, :adopter, animal)
        or (old @lines).suits_both(number, adopter, placed.home, animal, now)
    }
  }

  // A line for a name that isn't enrolled would pass to whoever is given that name later.
  claim if succeeds {
    @people.has(adopter) and @lines.is_live_on(result, adopter, :adopter, animal)
  }

  claim if (old self).is_valid() and succeeds { @is_valid() }
  claim if (old self).is_valid() and (old self).has_sound_mail() and succeeds { @has_sound_mail() }

  // It changes no line, or else just two, on a number that was free for both people.
  claim identical(self, State { ..old self, lines: @lines, mail: @mail })
  claim @lines.differs_only_in_rows(old @lines)
  claim if succeeds and not identical(@lines, old @lines) {
    @animals.row(animal) is some(placed)
      and (old @lines).suits_both(result, adopter, placed.home, animal, now)
      and @lines.joins(result, adopter, placed.home, animal)
      and @lines.differs_only_for(old @lines, result, [adopter, placed.home])
  }

  // If it takes up a number, it deletes those two people's messages on it, and no others.
  claim if succeeds and not (old @lines).is_live_on(result, adopter, :adopter, animal) {
    @animals.row(animal) is some(placed)
      and @mail.has_deleted_on(old @mail, result, [adopter, placed.home])
  } else {
    identical(@mail, old @mail)
  }

  @check_enrolled(adopter)
  foster = @home_of(animal)
  if adopter == foster { fail Refusal.own_animal }
  if @lines.number_for(adopter, animal) is some(number) { return number }
  number = @lines.open(Introduction { adopter, foster, animal }, now) else fail Refusal.exhausted
  @mail.delete_on(adopter, number)
  @mail.delete_on(foster, number)
  number
}

pub fn State.end(edit self, adopter: Name, animal: Name, rests_until: Moment) {
  claim succeeds
    == (@people.has(adopter)
      and @animals.row(animal) is not none
      and any number: StandIn { (old @lines).is_live_on(number, adopter, :adopter, animal) })

  // Both of this introduction's lines begin to rest, and no other line changes.
  claim if (old self).is_valid() and succeeds {
    every person: Name, number: StandIn {
      if (old @lines).is_live_on(number, adopter, :adopter, animal)
          and (person == adopter or person == @animals.row(animal)?.home) {
        @lines.has_rested(old @lines, person, number, rests_until)
      } else {
        @lines.rows.row((person, number)) == (old @lines.rows).row((person, number))
      }
    }
  }

  // Both people's messages on its number are deleted, and no others.
  claim if (old self).is_valid() and succeeds and @animals.row(animal) is some(placed) {
    every number: StandIn {
      if (old @lines).is_live_on(number, adopter, :adopter, animal) {
        @mail.has_deleted_on(old @mail, number, [adopter, placed.home])
      }
    }
  }

  claim identical(self, State { ..old self, lines: @lines, mail: @mail })
  claim @lines.differs_only_in_rows(old @lines)
  claim if (old self).is_valid() and succeeds { @is_valid() }
  claim if (old self).is_valid() and (old self).has_sound_mail() and succeeds { @has_sound_mail() }

  @check_enrolled(adopter)
  foster = @home_of(animal)
  number = @lines.number_for(adopter, animal) else fail Refusal.not_introduced
  @lines.end(adopter, number, rests_until)
  @mail.delete_on(adopter, number)
  @mail.delete_on(foster, number)
}

// Forgets an animal that has left the rescue. Returns how many introductions that ended.
pub fn State.discharge(edit self, animal: Name, rests_until: Moment) -> Size {
  claim succeeds == ((old @animals).row(animal) is not none)
  claim @animals.row(animal) is none and @keeps_all_but(old self, animal)
  claim @mail.has_same_messages(old @mail)

  // Every live line about this animal begins to rest, and no other line changes.
  claim if (old self).is_valid() and succeeds {
    every person: Name, number: StandIn {
      if (old @lines).is_about(person, number, animal) {
        @lines.has_rested(old @lines, person, number, rests_until)
      } else {
        @lines.rows.row((person, number)) == (old @lines.rows).row((person, number))
      }
    }
  }

  claim if (old self).is_valid() and succeeds { @is_valid() }
  claim if (old self).is_valid() and (old self).has_sound_mail() and succeeds { @has_sound_mail() }

  home = @home_of(animal)
  numbers = @lines.live_numbers(home, :foster, animal)
  for at, number in numbers {
    invariant if (old self).is_valid() { @is_valid() }
    invariant if (old self).is_valid() {
      every person: Name, n: StandIn {
        @lines.rows.row((person, n)) == (old @lines.rows).row((person, n))
          or ((old @lines).is_about(person, n, animal)
            and @lines.has_rested(old @lines, person, n, rests_until))
      }
    }

    invariant every left: StandIn {
      if @lines.is_live_on(left, home, :foster, animal) { numbers[at..].has(left) }
    }

    @lines.end(home, number, rests_until)
  }

  @animals.remove(animal)
  @mail.note_rest(rests_until)
  numbers.size
}

// The animal has really gone, so the move stands even if some introductions can't follow it.
pub fn State.move(
  edit self,
  animal: Name,
  to: Name,
  now: Moment,
  rests_until: Moment,
) -> (List<(Name, Fate)>, Delivery?) {
  require now < rests_until

  claim succeeds == ((old @animals).row(animal) is not none and @people.has(to))
  claim if succeeds {
    @animals.row(animal)?.home == to and @keeps_all_but(old self, animal)
  }

  claim if (old self).is_valid() and succeeds and (old @animals).row(animal)?.home is some(from) {
    if from == to {
      identical(self, old self)
    } else {
      move = Move { animal, from, to, now, rests_until }
      move.carries_adopters(old @lines, @lines) and move.leaves_others_alone(old @lines, @lines)
    }
  }

  claim if (old self).is_valid() and succeeds { @is_valid() }

  // Messages follow their introductions, in the same change.
  claim if (old self).is_valid()
      and (old self).has_sound_mail()
      and succeeds
      and (old @animals).row(animal)?.home is some(from)
      and from != to {
    move = Move { animal, from, to, now, rests_until }
    @mail.has_settled(old @mail, move, old @lines, @lines)
      and @mail.loses_none(old @mail, move, old @lines, @lines)
      and @mail.adds_no_other(old @mail, move, old @lines, @lines)
  }

  claim if (old self).is_valid() and (old self).has_sound_mail() and succeeds { @has_sound_mail() }
  claim @mail.never_reuses_ids(old @mail)
  claim if (old self).is_valid() and succeeds { (old self).spares_strangers(self, now) }
  claim if (old self).is_valid() and (old self).has_no_leftovers() and succeeds {
    @has_no_leftovers()
  }

  from = @home_of(animal)
  @check_enrolled(to)
  if to == from { return ([], none) }
  @animals.put(animal, Animal { home: to })
  (move, before) = (Move { animal, from, to, now, rests_until }, copy @lines)
  fates = move.carry_out(edit @lines)
  (fates, @mail.follow(move, before, @lines))
}

// ## Messages

pub spec fn State.differs_only_in_mail(self, before: State) -> Bool {
  identical(self, State { ..before, mail: @mail })
}

pub fn State.leave_message(
  edit self,
  writer: Name,
  number: StandIn,
  take words: Encrypted,
  now: Moment,
) {
  @mail.leave(@lines, writer, number, words, now)
}

pub fn State.clear_message(edit self, person: Name, id: Int, now: Moment) {
  @mail.clear(@lines, person, id, now)
}

// ## What expires

pub fn State.may_have_expired(self, now: Moment) -> Bool {
  @mail.may_have_expired(now) or @kept_rests.has_expired(now)
}

pub fn State.delete_expired(edit self, now: Moment) {
  if @mail.may_have_expired(now) { @mail.delete_expired(@lines, now) }
  @kept_rests.delete_expired(now)
}
