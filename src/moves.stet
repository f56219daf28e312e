// What happens to an animal's introductions when it changes homes.
import ./lines { Introduction, Lines }
import ./names { Name, StandIn }

// The lines that are left behind rest until `rests_until`.
pub data Move { animal: Name, from: Name, to: Name, now: Moment, rests_until: Moment }
  where from != to and now < rests_until

// What became of one adopter's introduction when its animal moved.
pub type Fate = kept(StandIn) | renumbered(StandIn) | exhausted | own_animal

// ## What the claims say

// This adopter reaches the old home about the animal, on this number.
pub spec fn Move.affects(self, lines: Lines, adopter: Name, number: StandIn) -> Bool {
  lines.joins(number, adopter, @from, @animal)
}

spec fn Move.lets_keep(self, lines: Lines, adopter: Name, number: StandIn) -> Bool {
  @affects(lines, adopter, number) and lines.could_use(@to, number, adopter, @animal, @now)
}

// The adopter is the new home, or reaches it, or has no free number in common with it.
spec fn Move.has_settled(self, lines: Lines, adopter: Name) -> Bool {
  adopter == @to
    or any number: StandIn { lines.joins(number, adopter, @to, @animal) }
    or every number: StandIn { not lines.suits_both(number, adopter, @to, @animal, @now) }
}

// The old home's lines rest. Each adopter keeps their number if it was free for the new home.
// Otherwise it rests, and they lose the introduction only if no number is left for the two.
pub spec fn Move.carries_adopters(self, before: Lines, after: Lines) -> Bool {
  every adopter: Name, number: StandIn {
    if @affects(before, adopter, number) {
      after.has_rested(before, @from, number, @rests_until)
        and if @lets_keep(before, adopter, number) {
          after.joins(number, adopter, @to, @animal)
        } else {
          after.has_rested(before, adopter, number, @rests_until) and @has_settled(after, adopter)
        }
    }
  }
}

// This line is a new one between the new home and one of the animal's adopters, on a number that
// was free for its person.
spec fn Move.has_opened(self, before: Lines, after: Lines, person: Name, number: StandIn) -> Bool {
  line = after.rows.row((person, number)) else return false
  adopter = if person == @to { line.other } else { person }
  after.joins(number, adopter, @to, @animal)
    and before.could_use(person, number, line.other, @animal, @now)
    and any old_number: StandIn { @affects(before, adopter, old_number) }
}

// A line changes only if it was part of a moving introduction, or has been opened for one.
pub spec fn Move.leaves_others_alone(self, before: Lines, after: Lines) -> Bool {
  every person: Name, number: StandIn {
    after.rows.row((person, number)) == before.rows.row((person, number))
      or @affects(before, person, number)
      or (person == @from and before.is_live_on(number, person, :foster, @animal))
      or @has_opened(before, after, person, number)
  }
}

// ## Moving

// Those who can keep their number go first, so that nobody is renumbered onto it.
pub fn Move.carry_out(self, edit lines: Lines) -> List<(Name, Fate)> {
  claim lines.differs_only_in_rows(old lines)
  claim if (old lines).is_sound() { lines.is_sound() }
  claim if (old lines).is_sound() { @carries_adopters(old lines, lines) }
  claim if (old lines).is_sound() { @leaves_others_alone(old lines, lines) }

  kept = @keep_numbers(edit lines)
  kept + @renumber_all(edit lines)
}

// Everyone's line on this number is as it was.
spec fn is_untouched(before: Lines, after: Lines, number: StandIn) -> Bool {
  every person: Name {
    after.rows.row((person, number)) == before.rows.row((person, number))
  }
}

// The introduction on this number has passed to the new home, and nothing else on it has changed.
spec fn Move.has_redirected(self, before: Lines, after: Lines, number: StandIn) -> Bool {
  adopter = before.rows.row((@from, number))?.other else return false
  @lets_keep(before, adopter, number)
    and after.joins(number, adopter, @to, @animal)
    and after.has_rested(before, @from, number, @rests_until)
    and every person: Name {
      person == @from
        or person == @to
        or person == adopter
        or after.rows.row((person, number)) == before.rows.row((person, number))
    }
}

fn Move.keep_numbers(self, edit lines: Lines) -> List<(Name, Fate)> {
  spec was_sound = (old lines).is_sound()

  claim lines.differs_only_in_rows(old lines)
  claim if was_sound { lines.is_sound() }
  claim if was_sound {
    every number: StandIn {
      is_untouched(old lines, lines, number) or @has_redirected(old lines, lines, number)
    }
  }

  claim if was_sound {
    every adopter: Name, number: StandIn { not @lets_keep(lines, adopter, number) }
  }

  var fates = List<(Name, Fate)>()
  numbers = lines.live_numbers(@from, :foster, @animal)
  for at, number in numbers {
    invariant if was_sound { lines.is_sound() }
    invariant if was_sound {
      every n: StandIn {
        is_untouched(old lines, lines, n) or @has_redirected(old lines, lines, n)
      }
    }

    invariant if was_sound {
      every adopter: Name, n: StandIn {
        if @lets_keep(lines, adopter, n) { numbers[at..].has(n) }
      }
    }

    adopter = lines.live_line(@from, number).other
    prove if was_sound { is_untouched(old lines, lines, number) }
    prove if was_sound { @affects(lines, adopter, number) }
    if lines.redirect(@from, number, @to, @now, @rests_until) {
      prove if was_sound { @has_redirected(old lines, lines, number) }
      fates.push((adopter, :kept(number)))
    }
  }

  fates
}

// This adopter's introduction has left the old home, and has followed the animal if it could.
spec fn Move.has_left(self, before: Lines, after: Lines, adopter: Name, number: StandIn) -> Bool {
  after.has_rested(before, @from, number, @rests_until)
    and after.has_rested(before, adopter, number, @rests_until)
    and @has_settled(after, adopter)
}

fn Move.renumber_all(self, edit lines: Lines) -> List<(Name, Fate)> {
  spec was_sound = (old lines).is_sound()

  claim lines.differs_only_in_rows(old lines)
  claim if was_sound { lines.is_sound() }
  claim if was_sound { @leaves_others_alone(old lines, lines) }
  claim if was_sound {
    every adopter: Name, number: StandIn {
      if @affects(old lines, adopter, number) { @has_left(old lines, lines, adopter, number) }
    }
  }

  var fates = List<(Name, Fate)>()
  numbers = lines.live_numbers(@from, :foster, @animal)
  for at, number in numbers {
    invariant lines.differs_only_in_rows(old lines)
    invariant if was_sound { lines.is_sound() }
    invariant if was_sound { @leaves_others_alone(old lines, lines) }
    invariant if was_sound {
      every adopter: Name, n: StandIn {
        if @affects(old lines, adopter, n) {
          @has_left(old lines, lines, adopter, n)
            or (@affects(lines, adopter, n) and numbers[at..].has(n))
        }
      }
    }

    adopter = lines.live_line(@from, number).other
    prove if was_sound { @affects(old lines, adopter, number) }
    prove if was_sound { @affects(lines, adopter, number) }
    fates.push((adopter, @renumber(edit lines, adopter, number)))
  }

  fates
}

fn Move.renumber(self, edit lines: Lines, adopter: Name, number: StandIn) -> Fate {
  spec is_due = (old lines).is_sound() and @affects(old lines, adopter, number)

  claim lines.differs_only_in_rows(old lines)
  claim if is_due { lines.is_sound() }
  claim if is_due { @has_left(old lines, lines, adopter, number) }
  claim if is_due {
    every person: Name, n: StandIn {
      lines.rows.row((person, n)) == (old lines).rows.row((person, n))
        or (n == number and (person == @from or person == adopter))
        or ((person == @to or person == adopter)
          and lines.joins(n, adopter, @to, @animal)
          and (old lines).suits_both(n, adopter, @to, @animal, @now))
    }
  }

  lines.end(@from, number, @rests_until)
  if adopter == @to { return :own_animal }
  introduction = Introduction { adopter, foster: @to, animal: @animal }
  :renumbered(lines.open(introduction, @now) else return :exhausted)
}
