// Beginning and ending one introduction.
part of state

// Asking again gives the same number, so it's safe to repeat a request whose reply was lost.
pub fn State.introduce(edit self, adopter: Name, animal: Name, now: Moment) -> StandIn {
  // If the request makes sense, it's refused exactly when it needs a number and none suits both.
  claim if @people.has(adopter)
      and @animals.row(animal) is some(placed)
      and placed.home != adopter {
    succeeds == any number: StandIn {
      (old @lines).is_live_on(number, adopter, :adopter, animal)
        or (old @lines).suits_both(number, adopter, placed.home, animal, now)
    }
  }

  // A line for a name that isn't enrolled would pass to whoever is given that name later.
  claim if succeeds {
    @people.has(adopter) and @lines.is_live_on(result, adopter, :adopter, animal)
  }

  claim if (old self).is_valid() and succeeds { @is_valid() }
  claim if (old self).is_valid() and (old self).has_sound_mail() and succeeds { @has_sound_mail() }

  // It changes no line, or else just two, on a number that was free for both people.
  claim identical(self, State { ..old self, lines: @lines, mail: @mail })
  claim @lines.differs_only_in_rows(old @lines)
  claim if succeeds and not identical(@lines, old @lines) {
    @animals.row(animal) is some(placed)
      and (old @lines).suits_both(result, adopter, placed.home, animal, now)
      and @lines.joins(result, adopter, placed.home, animal)
      and @lines.differs_only_for(old @lines, result, [adopter, placed.home])
  }

  // If it takes up a number, it deletes those two people's messages on it, and no others.
  claim if succeeds and not (old @lines).is_live_on(result, adopter, :adopter, animal) {
    @animals.row(animal) is some(placed)
      and @mail.has_deleted_on(old @mail, result, [adopter, placed.home])
  } else {
    identical(@mail, old @mail)
  }

  @check_enrolled(adopter)
  foster = @home_of(animal)
  if adopter == foster { fail Refusal.own_animal }
  if @lines.number_for(adopter, animal) is some(number) { return number }
  number = @lines.open(Introduction { adopter, foster, animal }, now) else fail Refusal.exhausted
  @mail.delete_on(adopter, number)
  @mail.delete_on(foster, number)
  number
}

pub fn State.end(edit self, adopter: Name, animal: Name, rests_until: Moment) {
  claim succeeds
    == (@people.has(adopter)
      and @animals.row(animal) is not none
      and any number: StandIn { (old @lines).is_live_on(number, adopter, :adopter, animal) })

  // Both of this introduction's lines begin to rest, and no other line changes.
  claim if (old self).is_valid() and succeeds {
    every person: Name, number: StandIn {
      if (old @lines).is_live_on(number, adopter, :adopter, animal)
          and (person == adopter or person == @animals.row(animal)?.home) {
        @lines.has_rested(old @lines, person, number, rests_until)
      } else {
        @lines.rows.row((person, number)) == (old @lines.rows).row((person, number))
      }
    }
  }

  // Both people's messages on its number are deleted, and no others.
  claim if (old self).is_valid() and succeeds and @animals.row(animal) is some(placed) {
    every number: StandIn {
      if (old @lines).is_live_on(number, adopter, :adopter, animal) {
        @mail.has_deleted_on(old @mail, number, [adopter, placed.home])
      }
    }
  }

  claim identical(self, State { ..old self, lines: @lines, mail: @mail })
  claim @lines.differs_only_in_rows(old @lines)
  claim if (old self).is_valid() and succeeds { @is_valid() }
  claim if (old self).is_valid() and (old self).has_sound_mail() and succeeds { @has_sound_mail() }

  @check_enrolled(adopter)
  foster = @home_of(animal)
  number = @lines.number_for(adopter, animal) else fail Refusal.not_introduced
  @lines.end(adopter, number, rests_until)
  @mail.delete_on(adopter, number)
  @mail.delete_on(foster, number)
}
