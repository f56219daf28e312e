// Removing a person.
part of state

// Whatever `anyone` had of this person's introductions has ended, apart from those on the numbers
// that are `left`. Each such line rests, and if it led to this person, its messages are gone. All
// of anyone's other lines and messages are as they were.
spec fn State.has_ended_for(
  self,
  before: State,
  anyone: Name,
  person: Name,
  left: [StandIn],
  rests_until: Moment,
) -> Bool {
  every number: StandIn {
    if before.lines.rows.row((anyone, number)) is some(was)
        and was.rests_until is none
        and (anyone == person or was.other == person)
        and not left.has(number) {
      @lines.has_rested(before.lines, anyone, number, rests_until)
    } else {
      @lines.rows.row((anyone, number)) == before.lines.rows.row((anyone, number))
    }
  }
    and every id: Int {
      if before.mail.row(anyone, id) is some(was)
          and before.lines.connects(anyone, was.number, person)
          and not left.has(was.number) {
        @mail.row(anyone, id) is none
      } else {
        @mail.row(anyone, id) == before.mail.row(anyone, id)
      }
    }
}

// Ends a person's introductions, and forgets all but their rests. Returns how many introductions
// that ended.
pub fn State.remove(edit self, person: Name, now: Moment, rests_until: Moment) -> Size {
  spec was_valid = (old self).is_valid()

  claim succeeds
    == ((old @people).has(person)
      and every animal: Name { (old @animals).row(animal)?.home != person })

  claim if fails { identical(self, old self) }
  claim identical(@animals, old @animals) and @fingerprint == old @fingerprint
  claim @are_plain_hashes_erased == old @are_plain_hashes_erased
  claim @lines.keeps_serials_but(old @lines, person) and @mail.keeps_ids_but(old @mail, person)
  claim if succeeds {
    @people.has_lost(old @people, person) and @has_nothing(person)
  }

  // Their messages are gone. Each live line that led to them begins to rest and loses its messages,
  // and nothing else of anybody else's changes.
  claim if succeeds {
    every id: Int { @mail.row(person, id) is none }
  }

  claim if was_valid and succeeds {
    every other: Name {
      other == person or @has_ended_for(old self, other, person, [], rests_until)
    }
  }

  // So no introduction between two other people ends.
  claim if was_valid {
    every one: Name, number: StandIn, another: Name {
      if one != person and another != person and (old @lines).connects(one, number, another) {
        @lines.connects(one, number, another)
      }
    }
  }

  // And nobody else loses what a former home wrote.
  claim if was_valid and (old self).has_sound_mail() {
    every other: Name, id: Int {
      if other != person and (old @mail).row(other, id) is some(was) and was.from is :former {
        @mail.row(other, id) == was
      }
    }
  }

  // Their own lines go on resting for their own number.
  claim (old @kept_rests).spares(@kept_rests, now)
  claim if was_valid and now < rests_until { @keeps_rests_of_the_removed(old self, now) }
  claim if was_valid
      and now < rests_until
      and succeeds
      and (old @people).number_of(person) is some(own) {
    every number: StandIn {
      if (old @lines.rows).row((person, number)) is some(was) and was.rests_until is none {
        @kept_rests.row(own, number) is some(rest) and rests_until <= rest.until
      }
    }
  }

  claim if was_valid and succeeds { @is_valid() }
  claim if was_valid and (old self).has_sound_mail() and succeeds { @has_sound_mail() }
  claim if was_valid and (old self).has_no_leftovers() and succeeds { @has_no_leftovers() }

  @check_enrolled(person)
  if not @animals_at(person).is_empty() { fail Refusal.has_animals }

  // With no animals, they're the adopter in each of their introductions.
  prove if was_valid {
    every number: StandIn {
      if @lines.rows.row((person, number)) is some(line) {
        not @lines.is_live_on(number, person, :foster, line.animal)
      }
    }
  }

  count = @end_all(person, rests_until)
  own = @people.remove(person)
  @kept_rests.keep(own, @lines.of_person(person), now)
  @lines.forget(person)
  @mail.forget(person)
  count
}

fn State.animals_at(self, home: Name) -> List<Name> {
  claim every animal: Name { result.has(animal) == (@animals.row(animal)?.home == home) }

  @animals.all_with_key(it => it.home, home).keys()
}

// Ends a person's introductions, and deletes the messages at their other ends. Returns how many.
fn State.end_all(edit self, person: Name, rests_until: Moment) -> Size {
  spec was_valid = (old self).is_valid()

  claim identical(self, State { ..old self, lines: @lines, mail: @mail })
  claim @lines.differs_only_in_rows(old @lines)
  claim @mail.has_only_lost(old @mail)
  claim if was_valid {
    @is_valid() and every anyone: Name { @has_ended_for(old self, anyone, person, [], rests_until) }
  }

  numbers = @lines.all_live_numbers(person)
  for at, number in numbers {
    invariant @mail.has_only_lost(old @mail)
    invariant if was_valid { @is_valid() }
    invariant if was_valid {
      left = numbers.filter(n => not numbers[..at].has(n))
      every anyone: Name { @has_ended_for(old self, anyone, person, left, rests_until) }
    }

    other = @lines.live_line(person, number).other
    @lines.end(person, number, rests_until)
    @mail.delete_on(other, number)
  }

  numbers.size
}
