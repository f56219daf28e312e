// All that the relay saves.
import server/saved_state
import server/store
import ./lines { Introduction, Line, Lines }
import ./names { Name, StandIn }
import ./people { Credentials, People, RealNumber }
import ./refusal { Refusal }

const max_animals = 100_000

data Animal { home: Name }

pub type State {
  pub readonly people: People = People.new(),
  animals: store.Table<Name, Animal> = store.Table(),
  pub readonly lines: Lines = Lines.new(),
}

pub State is store.Tables

pub const database = saved_state.Database<State>.new()

pub fn State.new() -> State { State {} }

// ## What every change has to keep
// Nothing is saved if one of these is broken. They read the rows themselves, and not through the
// functions that the commands use, so that one slip can't be in both.

pub State is saved_state.Stored {
  fn rules(before: State, after: State, edit tx: saved_state.Tx) {
    (rows, old_rows) = (after.lines.rows, before.lines.rows)
    are_paired = rows.all_changes(old_rows, (key, was, _) => {
      after.is_answered(key.0, key.1)
        and (was is not some(line) or after.is_answered(line.other, key.1))
    })

    tx.guard_rule("the two lines of an introduction lead to each other", are_paired)

    no_stranger = rows.all_changes(old_rows, (_, was, line) => may_become(was, line, tx.now))
    tx.guard_rule("a number that's live or resting isn't given to a stranger", no_stranger)

    lines_lead_home = rows.all_changes(old_rows, (key, _, line) => {
      line is not some(new) or after.is_at_home(key.0, new)
    })

    old_homes_are_clear = after.animals.all_old_rows(before.animals, animal => {
      rows.all().under(animal.home).all(row => after.is_at_home(animal.home, row.value()))
    })

    tx.guard_rule("calls about an animal go to its home", lines_lead_home and old_homes_are_clear)

    if not tx.skips_proof {
      proved require if before.is_valid() { after.is_valid() }
    }
  }
}

// Lines are paired, and the foster in each live introduction is its animal's home.
spec fn State.is_valid(self) -> Bool {
  @lines.are_paired() and every person: Name, number: StandIn, animal: Name {
    if @lines.is_live_on(number, person, :foster, animal) { @animals.row(animal)?.home == person }
  }
}

pub proof fn new_state_is_valid() { claim State.new().is_valid() }

// The same, partway through taking an animal from a home, which may still have lines about it.
spec fn State.is_valid_but_for(self, leaving: Name, old_home: Name) -> Bool {
  @lines.are_paired() and every person: Name, number: StandIn, animal: Name {
    if @lines.is_live_on(number, person, :foster, animal) {
      @animals.row(animal)?.home == person or (animal == leaving and person == old_home)
    }
  }
}

// If this line is live, the other person's line on that number leads back.
fn State.is_answered(self, person: Name, number: StandIn) -> Bool {
  line = @lines.rows.get((person, number)) else return true
  if line.rests_until is not none { return true }
  back = @lines.rows.get((line.other, number)) else return false
  back.rests_until is none
    and back.other == person
    and back.animal == line.animal
    and back.side != line.side
}

fn may_become(before: Line?, after: Line?, now: Moment) -> Bool {
  was = before else return true
  if was.rests_until is some(end) and end <= now { return true }
  line = after else return false
  if line.animal != was.animal { return false }
  match (was.rests_until, line.rests_until) {
    (none, none) => line.side == was.side and (line.other == was.other or was.side is :adopter)
    (none, some(end)) => line.other == was.other and now < end
    (some(_), none) => line.other == was.other
    (some(old_end), some(end)) => line.other == was.other and old_end <= end
  }
}

// If this is a foster's live line, its animal lives with them.
fn State.is_at_home(self, person: Name, line: Line) -> Bool {
  line.side is :adopter or line.rests_until is not none or @animals.get(line.animal)?.home == person
}

// ## Numbers and people
// Stand-ins are shown to everyone, so none may be a person's own number.

pub fn State.add_number(edit self, number: StandIn) {
  if @people.has_number(as_real(number)) { fail Refusal.taken }
  @lines.add_number(number)
}

pub fn State.enroll(edit self, name: Name, credentials: Credentials) {
  @check_not_in_pool(credentials.number)
  @people.enroll(name, credentials)
}

pub fn State.rekey(edit self, name: Name, credentials: Credentials) {
  @check_not_in_pool(credentials.number)
  @people.rekey(name, credentials)
}

fn State.check_not_in_pool(self, own: RealNumber) {
  if @lines.numbers().any(number => as_real(number) == own) { fail Refusal.taken }
}

fn as_real(number: StandIn) -> RealNumber {
  RealNumber.read(number) else panic("a stand-in is a phone number")
}

pub fn State.check_enrolled(self, person: Name) {
  if not @people.has(person) { fail Refusal.no_person }
}

// ## Animals and introductions

fn State.home_of(self, animal: Name) -> Name {
  @animals.get(animal)?.home else fail Refusal.no_animal
}

pub fn State.place(edit self, animal: Name, home: Name) {
  @check_enrolled(home)
  if @animals.has(animal) { fail Refusal.taken }
  if @animals.size() >= max_animals { fail Refusal.full }
  @animals.insert(animal, Animal { home })
}

// Asking again gives the same number, so it's safe to repeat a request whose reply was lost.
pub fn State.introduce(edit self, adopter: Name, animal: Name, now: Moment) -> StandIn {
  // If the request makes sense, it's refused exactly when it needs a number and none suits both.
  claim if @people.has(adopter)
      and @animals.row(animal) is some(placed)
      and placed.home != adopter {
    succeeds == any number: StandIn {
      (old @lines).is_live_on(number, adopter, :adopter, animal)
        or (old @lines).suits_both(number, adopter, placed.home, animal, now)
    }
  }

  claim if succeeds { @lines.is_live_on(result, adopter, :adopter, animal) }
  claim if (old self).is_valid() and succeeds { @is_valid() }

  @check_enrolled(adopter)
  foster = @home_of(animal)
  if adopter == foster { fail Refusal.own_animal }
  if @lines.number_for(adopter, animal) is some(number) { return number }
  @lines.open(Introduction { adopter, foster, animal }, now) else fail Refusal.exhausted
}

pub fn State.end(edit self, adopter: Name, animal: Name, rests_until: Moment) {
  claim if (old self).is_valid() and succeeds { @is_valid() }

  @check_enrolled(adopter)
  _ = @home_of(animal)
  number = @lines.number_for(adopter, animal) else fail Refusal.not_introduced
  @lines.end(adopter, number, rests_until)
}

// Forgets an animal that has left the rescue. Returns how many introductions that ended.
pub fn State.discharge(edit self, animal: Name, rests_until: Moment) -> Size {
  claim if (old self).is_valid() and succeeds { @is_valid() }

  home = @home_of(animal)
  numbers = @lines.live_numbers(home, :foster, animal)
  for at, number in numbers {
    invariant if (old self).is_valid() { @is_valid() }
    invariant every left: StandIn {
      if @lines.is_live_on(left, home, :foster, animal) { numbers[at..].has(left) }
    }

    @lines.end(home, number, rests_until)
  }

  @animals.remove(animal)
  numbers.size
}

// What became of one adopter's introduction when its animal moved.
pub type Fate = kept(StandIn) | renumbered(StandIn) | exhausted | own_animal

// The animal has really gone, so the move stands even if some introductions can't follow it.
pub fn State.move(
  edit self,
  animal: Name,
  to: Name,
  now: Moment,
  rests_until: Moment,
) -> List<(Name, Fate)> {
  claim if (old self).is_valid() and succeeds { @is_valid() }

  from = @home_of(animal)
  @check_enrolled(to)
  if to == from { return [] }
  @animals.put(animal, Animal { home: to })

  // Those who can keep their number go first, so that nobody is renumbered onto it.
  var fates = List<(Name, Fate)>()
  for number in @lines.live_numbers(from, :foster, animal) {
    // What's still live at the old home is untouched, so `number` is still about this animal.
    invariant if (old self).is_valid() {
      every n: StandIn {
        if @lines.rows.row((from, n)) is some(line) and line.rests_until is none {
          (old @lines.rows).row((from, n)) == line
        }
      }
    }

    invariant if (old self).is_valid() { @is_valid_but_for(animal, from) }

    adopter = @lines.live_line(from, number).other
    if @lines.redirect(from, number, to, now, rests_until) { fates.push((adopter, :kept(number))) }
  }

  numbers = @lines.live_numbers(from, :foster, animal)
  for at, number in numbers {
    invariant if (old self).is_valid() { @is_valid_but_for(animal, from) }
    invariant every left: StandIn {
      if @lines.is_live_on(left, from, :foster, animal) { numbers[at..].has(left) }
    }

    adopter = @lines.live_line(from, number).other
    @lines.end(from, number, rests_until)
    fates.push((adopter, @reopen(Introduction { adopter, foster: to, animal }, now)))
  }

  fates
}

fn State.reopen(edit self, introduction: Introduction, now: Moment) -> Fate {
  claim identical(@animals, old @animals)
  claim if (old @lines).are_paired() { @lines.are_paired() }
  claim every person: Name, number: StandIn, animal: Name {
    if @lines.is_live_on(number, person, :foster, animal) {
      (old @lines).is_live_on(number, person, :foster, animal)
        or (person == introduction.foster and animal == introduction.animal)
    }
  }

  claim if result is :exhausted {
    every number: StandIn {
      not @lines.suits_both(
        number, introduction.adopter, introduction.foster, introduction.animal, now,
      )
    }
  }

  if introduction.adopter == introduction.foster { return :own_animal }
  :renumbered(@lines.open(introduction, now) else return :exhausted)
}
