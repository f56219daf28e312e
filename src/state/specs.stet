// What the claims say of the whole State. A spec that's about one change is beside that change.
part of state

// Lines are paired, no introduction is there twice, and the foster in each is its animal's home.
pub spec fn State.is_valid(self) -> Bool {
  @lines.is_sound() and every person: Name, number: StandIn, animal: Name {
    if @lines.is_live_on(number, person, :foster, animal) { @animals.row(animal)?.home == person }
  }
}

pub spec fn State.has_sound_mail(self) -> Bool { @mail.is_sound(@lines) }

pub spec fn State.has_removed(self, before: State, person: Name) -> Bool {
  before.people.has(person) and not @people.has(person)
}

// Only a person's own removal takes away their lines, or starts their name's ids again.
pub spec fn State.spares_strangers(self, after: State, now: Moment) -> Bool {
  every person: Name {
    after.has_removed(self, person) or @lines.spares(after.lines, person, now)
  }
}

pub spec fn State.never_reuses_ids(self, before: State) -> Bool {
  every person: Name {
    @has_removed(before, person) or @mail.reuses_no_id_of(before.mail, person)
  }
}

// Somebody who stays enrolled is still the person that others' lines rest for.
pub spec fn State.keeps_serials(self, before: State) -> Bool {
  every person: Name {
    if before.people.has(person) and @people.has(person) {
      @lines.serial_of(person) == before.lines.serial_of(person)
    }
  }
}

// Each number that was live or resting for a person who has been removed now rests for their own
// number, for no shorter a time and for nobody else.
pub spec fn State.keeps_rests_of_the_removed(self, before: State, now: Moment) -> Bool {
  every person: Name, number: StandIn {
    if @has_removed(before, person)
        and before.people.number_of(person) is some(own)
        and before.lines.rows.row((person, number)) is some(was) {
      match was.rests_until {
        none => @kept_rests.row(own, number) is some(rest)
          and now < rest.until
          and rest.covers(Line {
            ..was,
            rests_until: now,
            other_serial: before.lines.serial_of(was.other),
          })
        some(end) => end <= now or (@kept_rests.row(own, number) is some(rest) and rest.covers(was))
      }
    }
  }
}

// Nothing is waiting for the next person to be enrolled by any name.
pub spec fn State.has_no_leftovers(self) -> Bool {
  @lines.counts_serials()
    and @kept_rests.counts_serials(@lines.last_serial)
    and every person: Name { @people.has(person) or @has_nothing(person) }
}

// This person has no line, no animal and no count of ids.
spec fn State.has_nothing(self, person: Name) -> Bool {
  every number: StandIn { @lines.rows.row((person, number)) is none }
    and every animal: Name { @animals.row(animal)?.home != person }
    and @mail.last_id(person) == 0
}

// Stand-ins are shown to everyone, so none may be a person's own number. The rules above aren't
// given the secret, so this is claimed of each change where it's made.
pub spec fn State.hides_own_numbers(self, secret: Secret) -> Bool {
  every person: Name {
    if @people.number_of(person) is some(saved) {
      any own: RealNumber { own.keyed(secret) == saved and not @is_stand_in(own) }
    }
  }
}

spec fn State.is_stand_in(self, number: RealNumber) -> Bool {
  any stand_in: StandIn {
    @lines.is_in_pool(stand_in) and RealNumber.read(stand_in) == number
  }
}

pub spec fn State.differs_only_in_people(self, other: State) -> Bool {
  identical(self, State { ..other, people: @people })
}

// This number is neither a stand-in nor anyone's own.
pub spec fn State.is_unused(self, number: RealNumber, secret: Secret) -> Bool {
  not @is_stand_in(number)
    and every person: Name { @people.number_of(person) != number.keyed(secret) }
}

pub proof fn new_state_is_valid(secret: Secret) {
  claim State.new().is_valid() and State.new().hides_own_numbers(secret)
  claim State.new().has_sound_mail() and State.new().has_no_leftovers()
}
