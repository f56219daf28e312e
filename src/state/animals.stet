// Placing, discharging and moving an animal.
part of state

const max_animals = 100_000

// The people, their serials, the pool and every other animal's home are as they were.
spec fn State.keeps_all_but(self, before: State, animal: Name) -> Bool {
  identical(@people, before.people)
    and @lines.differs_only_in_rows(before.lines)
    and every other: Name {
      other == animal or @animals.row(other) == before.animals.row(other)
    }
}

pub fn State.place(edit self, animal: Name, home: Name) {
  claim if succeeds {
    @people.has(home) and (old @animals).row(animal) is none and @animals.row(animal)?.home == home
  }

  claim @keeps_all_but(old self, animal) and identical(@lines, old @lines)
  claim identical(@mail, old @mail)

  @check_enrolled(home)
  if @animals.has(animal) { fail Refusal.taken }
  if @animals.size() >= max_animals { fail Refusal.full }
  @animals.insert(animal, Animal { home })
}

// Forgets an animal that has left the rescue. Returns how many introductions that ended.
pub fn State.discharge(edit self, animal: Name, rests_until: Moment) -> Size {
  claim succeeds == ((old @animals).row(animal) is not none)
  claim @animals.row(animal) is none and @keeps_all_but(old self, animal)
  claim @mail.has_same_messages(old @mail)

  // Every live line about this animal begins to rest, and no other line changes.
  claim if (old self).is_valid() and succeeds {
    every person: Name, number: StandIn {
      if (old @lines).is_about(person, number, animal) {
        @lines.has_rested(old @lines, person, number, rests_until)
      } else {
        @lines.rows.row((person, number)) == (old @lines.rows).row((person, number))
      }
    }
  }

  claim if (old self).is_valid() and succeeds { @is_valid() }
  claim if (old self).is_valid() and (old self).has_sound_mail() and succeeds { @has_sound_mail() }

  home = @home_of(animal)
  numbers = @lines.live_numbers(home, :foster, animal)
  for at, number in numbers {
    invariant if (old self).is_valid() { @is_valid() }
    invariant if (old self).is_valid() {
      every person: Name, n: StandIn {
        @lines.rows.row((person, n)) == (old @lines.rows).row((person, n))
          or ((old @lines).is_about(person, n, animal)
            and @lines.has_rested(old @lines, person, n, rests_until))
      }
    }

    invariant every left: StandIn {
      if @lines.is_live_on(left, home, :foster, animal) { numbers[at..].has(left) }
    }

    @lines.end(home, number, rests_until)
  }

  @animals.remove(animal)
  @mail.note_rest(rests_until)
  numbers.size
}

// The animal has really gone, so the move stands even if some introductions can't follow it.
pub fn State.move(
  edit self,
  animal: Name,
  to: Name,
  now: Moment,
  rests_until: Moment,
) -> (List<(Name, Fate)>, Delivery?) {
  require now < rests_until

  claim succeeds == ((old @animals).row(animal) is not none and @people.has(to))
  claim if succeeds {
    @animals.row(animal)?.home == to and @keeps_all_but(old self, animal)
  }

  claim if (old self).is_valid() and succeeds and (old @animals).row(animal)?.home is some(from) {
    if from == to {
      identical(self, old self)
    } else {
      move = Move { animal, from, to, now, rests_until }
      move.carries_adopters(old @lines, @lines) and move.leaves_others_alone(old @lines, @lines)
    }
  }

  claim if (old self).is_valid() and succeeds { @is_valid() }

  // Messages follow their introductions, in the same change.
  claim if (old self).is_valid()
      and (old self).has_sound_mail()
      and succeeds
      and (old @animals).row(animal)?.home is some(from)
      and from != to {
    move = Move { animal, from, to, now, rests_until }
    @mail.has_settled(old @mail, move, old @lines, @lines)
      and @mail.loses_none(old @mail, move, old @lines, @lines)
      and @mail.adds_no_other(old @mail, move, old @lines, @lines)
  }

  claim if (old self).is_valid() and (old self).has_sound_mail() and succeeds { @has_sound_mail() }
  claim @mail.never_reuses_ids(old @mail)
  claim if (old self).is_valid() and succeeds { (old self).spares_strangers(self, now) }
  claim if (old self).is_valid() and (old self).has_no_leftovers() and succeeds {
    @has_no_leftovers()
  }

  from = @home_of(animal)
  @check_enrolled(to)
  if to == from { return ([], none) }
  @animals.put(animal, Animal { home: to })
  (move, before) = (Move { animal, from, to, now, rests_until }, copy @lines)
  fates = move.carry_out(edit @lines)
  (fates, @mail.follow(move, before, @lines))
}
