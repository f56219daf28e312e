// All that the relay saves.
part state/rules, state/specs, state/keying, state/pool, state/enrollment, state/removal

import server/saved_state
import server/store
import ./kept_rests { KeptRests }
import ./lines { Introduction, Line, Lines }
import ./mail { Delivery, Mail }
import ./moves { Fate, Move }
import ./names { Name, StandIn }
import ./people { Credentials, KeyDigest, KeyedNumber, People, RealNumber }
import ./refusal { Refusal }
import ./secret { Encrypted, Fingerprint, Secret }

const max_animals = 100_000

data Animal { home: Name }

data Indexes { home: store.Index<Name> }

Indexes is store.Indexes<Name, Animal> {
  fn add_keys(edit self, _name: Name, animal: Animal) { @home.add(animal.home) }
}

pub type State {
  pub readonly people: People = People.new(),
  animals: store.Table<Name, Animal, store.InMemory, Indexes> = store.Table(),
  pub readonly lines: Lines = Lines.new(),
  pub readonly mail: Mail = Mail.new(),
  pub readonly kept_rests: KeptRests = KeptRests.new(),
  pub readonly fingerprint: Fingerprint? = none,  // Of the secret that keys the people's numbers.
  pub readonly are_plain_hashes_erased: Bool = false,  // From the files, as well as from the rows.
}

pub State is store.Tables

pub const database = saved_state.Database<State>.new()

pub fn State.new() -> State { State {} }

pub fn State.check_enrolled(self, person: Name) {
  if not @people.has(person) { fail Refusal.no_person }
}

// ## Animals and introductions

// The people, their serials, the pool and every other animal's home are as they were.
spec fn State.keeps_all_but(self, before: State, animal: Name) -> Bool {
  identical(@people, before.people)
    and @lines.differs_only_in_rows(before.lines)
    and every other: Name {
      other == animal or @animals.row(other) == before.animals.row(other)
    }
}

fn State.home_of(self, animal: Name) -> Name {
  @animals.get(animal)?.home else fail Refusal.no_animal
}

pub fn State.place(edit self, animal: Name, home: Name) {
  claim if succeeds {
    @people.has(home) and (old @animals).row(animal) is none and @animals.row(animal)?.home == home
  }

  claim @keeps_all_but(old self, animal) and identical(@lines, old @lines)
  claim identical(@mail, old @mail)

  @check_enrolled(home)
  if @animals.has(animal) { fail Refusal.taken }
  if @animals.size() >= max_animals { fail Refusal.full }
  @animals.insert(animal, Animal { home })
}

// Asking again gives the same number, so it's safe to repeat a request whose reply was lost.
pub fn State.introduce(edit self, adopter: Name, animal: Name, now: Moment) -> StandIn {
  // If the request makes sense, it's refused exactly when it needs a number and none suits both.
  claim if @people.has(adopter)
      and @animals.row(animal) is some(placed)
      and placed.home != adopter {
    succeeds == any number: StandIn {
      (old @lines).is_live_on(number, adopter, :adopter, animal)
        or (old @lines).suits_both(number, adopter, placed.home, animal, now)
    }
  }

  // A line for a name that isn't enrolled would pass to whoever is given that name later.
  claim if succeeds {
    @people.has(adopter) and @lines.is_live_on(result, adopter, :adopter, animal)
  }

  claim if (old self).is_valid() and succeeds { @is_valid() }
  claim if (old self).is_valid() and (old self).has_sound_mail() and succeeds { @has_sound_mail() }

  // It changes no line, or else just two, on a number that was free for both people.
  claim identical(self, State { ..old self, lines: @lines, mail: @mail })
  claim @lines.differs_only_in_rows(old @lines)
  claim if succeeds and not identical(@lines, old @lines) {
    @animals.row(animal) is some(placed)
      and (old @lines).suits_both(result, adopter, placed.home, animal, now)
      and @lines.joins(result, adopter, placed.home, animal)
      and @lines.differs_only_for(old @lines, result, [adopter, placed.home])
  }

  // If it takes up a number, it deletes those two people's messages on it, and no others.
  claim if succeeds and not (old @lines).is_live_on(result, adopter, :adopter, animal) {
    @animals.row(animal) is some(placed)
      and @mail.has_deleted_on(old @mail, result, [adopter, placed.home])
  } else {
    identical(@mail, old @mail)
  }

  @check_enrolled(adopter)
  foster = @home_of(animal)
  if adopter == foster { fail Refusal.own_animal }
  if @lines.number_for(adopter, animal) is some(number) { return number }
  number = @lines.open(Introduction { adopter, foster, animal }, now) else fail Refusal.exhausted
  @mail.delete_on(adopter, number)
  @mail.delete_on(foster, number)
  number
}

pub fn State.end(edit self, adopter: Name, animal: Name, rests_until: Moment) {
  claim succeeds
    == (@people.has(adopter)
      and @animals.row(animal) is not none
      and any number: StandIn { (old @lines).is_live_on(number, adopter, :adopter, animal) })

  // Both of this introduction's lines begin to rest, and no other line changes.
  claim if (old self).is_valid() and succeeds {
    every person: Name, number: StandIn {
      if (old @lines).is_live_on(number, adopter, :adopter, animal)
          and (person == adopter or person == @animals.row(animal)?.home) {
        @lines.has_rested(old @lines, person, number, rests_until)
      } else {
        @lines.rows.row((person, number)) == (old @lines.rows).row((person, number))
      }
    }
  }

  // Both people's messages on its number are deleted, and no others.
  claim if (old self).is_valid() and succeeds and @animals.row(animal) is some(placed) {
    every number: StandIn {
      if (old @lines).is_live_on(number, adopter, :adopter, animal) {
        @mail.has_deleted_on(old @mail, number, [adopter, placed.home])
      }
    }
  }

  claim identical(self, State { ..old self, lines: @lines, mail: @mail })
  claim @lines.differs_only_in_rows(old @lines)
  claim if (old self).is_valid() and succeeds { @is_valid() }
  claim if (old self).is_valid() and (old self).has_sound_mail() and succeeds { @has_sound_mail() }

  @check_enrolled(adopter)
  foster = @home_of(animal)
  number = @lines.number_for(adopter, animal) else fail Refusal.not_introduced
  @lines.end(adopter, number, rests_until)
  @mail.delete_on(adopter, number)
  @mail.delete_on(foster, number)
}

// Forgets an animal that has left the rescue. Returns how many introductions that ended.
pub fn State.discharge(edit self, animal: Name, rests_until: Moment) -> Size {
  claim succeeds == ((old @animals).row(animal) is not none)
  claim @animals.row(animal) is none and @keeps_all_but(old self, animal)
  claim @mail.has_same_messages(old @mail)

  // Every live line about this animal begins to rest, and no other line changes.
  claim if (old self).is_valid() and succeeds {
    every person: Name, number: StandIn {
      if (old @lines).is_about(person, number, animal) {
        @lines.has_rested(old @lines, person, number, rests_until)
      } else {
        @lines.rows.row((person, number)) == (old @lines.rows).row((person, number))
      }
    }
  }

  claim if (old self).is_valid() and succeeds { @is_valid() }
  claim if (old self).is_valid() and (old self).has_sound_mail() and succeeds { @has_sound_mail() }

  home = @home_of(animal)
  numbers = @lines.live_numbers(home, :foster, animal)
  for at, number in numbers {
    invariant if (old self).is_valid() { @is_valid() }
    invariant if (old self).is_valid() {
      every person: Name, n: StandIn {
        @lines.rows.row((person, n)) == (old @lines.rows).row((person, n))
          or ((old @lines).is_about(person, n, animal)
            and @lines.has_rested(old @lines, person, n, rests_until))
      }
    }

    invariant every left: StandIn {
      if @lines.is_live_on(left, home, :foster, animal) { numbers[at..].has(left) }
    }

    @lines.end(home, number, rests_until)
  }

  @animals.remove(animal)
  @mail.note_rest(rests_until)
  numbers.size
}

// The animal has really gone, so the move stands even if some introductions can't follow it.
pub fn State.move(
  edit self,
  animal: Name,
  to: Name,
  now: Moment,
  rests_until: Moment,
) -> (List<(Name, Fate)>, Delivery?) {
  require now < rests_until

  claim succeeds == ((old @animals).row(animal) is not none and @people.has(to))
  claim if succeeds {
    @animals.row(animal)?.home == to and @keeps_all_but(old self, animal)
  }

  claim if (old self).is_valid() and succeeds and (old @animals).row(animal)?.home is some(from) {
    if from == to {
      identical(self, old self)
    } else {
      move = Move { animal, from, to, now, rests_until }
      move.carries_adopters(old @lines, @lines) and move.leaves_others_alone(old @lines, @lines)
    }
  }

  claim if (old self).is_valid() and succeeds { @is_valid() }

  // Messages follow their introductions, in the same change.
  claim if (old self).is_valid()
      and (old self).has_sound_mail()
      and succeeds
      and (old @animals).row(animal)?.home is some(from)
      and from != to {
    move = Move { animal, from, to, now, rests_until }
    @mail.has_settled(old @mail, move, old @lines, @lines)
      and @mail.loses_none(old @mail, move, old @lines, @lines)
      and @mail.adds_no_other(old @mail, move, old @lines, @lines)
  }

  claim if (old self).is_valid() and (old self).has_sound_mail() and succeeds { @has_sound_mail() }
  claim @mail.never_reuses_ids(old @mail)
  claim if (old self).is_valid() and succeeds { (old self).spares_strangers(self, now) }
  claim if (old self).is_valid() and (old self).has_no_leftovers() and succeeds {
    @has_no_leftovers()
  }

  from = @home_of(animal)
  @check_enrolled(to)
  if to == from { return ([], none) }
  @animals.put(animal, Animal { home: to })
  (move, before) = (Move { animal, from, to, now, rests_until }, copy @lines)
  fates = move.carry_out(edit @lines)
  (fates, @mail.follow(move, before, @lines))
}

// ## Messages

pub spec fn State.differs_only_in_mail(self, before: State) -> Bool {
  identical(self, State { ..before, mail: @mail })
}

pub fn State.leave_message(
  edit self,
  writer: Name,
  number: StandIn,
  take words: Encrypted,
  now: Moment,
) {
  @mail.leave(@lines, writer, number, words, now)
}

pub fn State.clear_message(edit self, person: Name, id: Int, now: Moment) {
  @mail.clear(@lines, person, id, now)
}

// ## What expires

pub fn State.may_have_expired(self, now: Moment) -> Bool {
  @mail.may_have_expired(now) or @kept_rests.has_expired(now)
}

pub fn State.delete_expired(edit self, now: Moment) {
  if @mail.may_have_expired(now) { @mail.delete_expired(@lines, now) }
  @kept_rests.delete_expired(now)
}
