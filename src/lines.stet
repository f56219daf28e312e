// The pool of stand-in numbers, and where each one leads for each person. An introduction is two
// lines on one number, the adopter's and the foster's, which lead to each other.
import server/store
import ./names { Name, StandIn }
import ./refusal { Refusal }

const max_pool_size = 1_000

data InPool {}

pub data Introduction { adopter: Name, foster: Name, animal: Name }

// How long an ended introduction's number rests.
pub type Rest = Duration where 0s < it <= 24h * 3_650

pub type Side = adopter | foster

// What one number means to one person, who is on this `side` of the introduction.
pub data Line {
  side: Side,
  other: Name,
  animal: Name,
  rests_until: Moment? = none,
  other_serial: Int = 0,  // This is set as the rest begins, since the name may then change hands.
}

// Tells apart the people who have had one name. Each enrollment gets a new one.
pub data Serial { value: Int }

pub fn Line.is_live(self) -> Bool { @rests_until is none }

pub fn Line.is_resting(self, now: Moment) -> Bool { @rests_until is some(end) and now < end }

pub type Lines {
  pool: store.Table<StandIn, InPool> = store.Table(),
  // Each line is found by who is calling and which number they dialed. One whose rest is over stays
  // until its number is used again, so a person never has more rows than the pool has numbers.
  pub readonly rows: store.Table<(Name, StandIn), Line> = store.Table(),
  // Those who were enrolled before there were serials have no row, and their serial is 0.
  pub readonly serials: store.Table<Name, Serial> = store.Table(),
  pub readonly last_serial: Int = 0,
}

pub Lines is store.Tables { may edit }

pub fn Lines.new() -> Lines { Lines {} }

// ## What the claims say
// These are written from the spec's words, and share nothing with the code below.

// Every live line has a twin on the same number, by which the other person calls back. So a line
// that was written over by a second introduction would show as a first one that had lost its twin.
pub spec fn Lines.are_paired(self) -> Bool {
  every person: Name, number: StandIn {
    if @rows.row((person, number)) is some(line) and line.rests_until is none {
      @rows.row((line.other, number)) is some(twin)
        and twin.rests_until is none
        and twin.other == person
        and twin.animal == line.animal
        and twin.side != line.side
    }
  }
}

pub spec fn Lines.is_live_on(
  self,
  number: StandIn,
  person: Name,
  side: Side,
  animal: Name,
) -> Bool {
  @rows.row((person, number)) is some(line)
    and line.rests_until is none
    and line.side == side
    and line.animal == animal
}

pub spec fn Lines.connects(self, person: Name, number: StandIn, other: Name) -> Bool {
  @rows.row((person, number)) is some(line) and line.rests_until is none and line.other == other
}

// No adopter has two live numbers about one animal, so ending one leaves no way to call its home.
pub spec fn Lines.has_no_duplicates(self) -> Bool {
  every adopter: Name, animal: Name, first: StandIn, second: StandIn {
    if @is_live_on(first, adopter, :adopter, animal)
        and @is_live_on(second, adopter, :adopter, animal) {
      first == second
    }
  }
}

pub spec fn Lines.is_sound(self) -> Bool { @are_paired() and @has_no_duplicates() }

pub spec fn Lines.serial_of(self, person: Name) -> Int { @serials.row(person)?.value else 0 }

// No person has a negative serial (`counts_serials`), so a line that rests for one can't be taken
// up.
pub spec fn is_nobody(serial: Int) -> Bool { serial < 0 }

// This line is as it was `before`, except that it now rests until then, and knows who it led to.
pub spec fn Lines.has_rested(
  self,
  before: Lines,
  person: Name,
  number: StandIn,
  rests_until: Moment,
) -> Bool {
  before.rows.row((person, number)) is some(was)
    and @rows.row((person, number))
      == Line { ..was, rests_until, other_serial: before.serial_of(was.other) }
}

// Whether this person has a live line on this number, on either side, about this animal.
pub spec fn Lines.is_about(self, person: Name, number: StandIn, animal: Name) -> Bool {
  @is_live_on(number, person, :adopter, animal) or @is_live_on(number, person, :foster, animal)
}

// A person could take up a number, to talk to `other` about `animal`, with no risk of confusion.
pub spec fn Lines.could_use(
  self,
  person: Name,
  number: StandIn,
  other: Name,
  animal: Name,
  now: Moment,
) -> Bool {
  line = @rows.row((person, number)) else return true
  end = line.rests_until else return false
  end <= now
    or (line.other == other and line.other_serial == @serial_of(other) and line.animal == animal)
}

pub spec fn Lines.suits_both(
  self,
  number: StandIn,
  adopter: Name,
  foster: Name,
  animal: Name,
  now: Moment,
) -> Bool {
  @pool.row(number) is not none
    and @could_use(adopter, number, foster, animal, now)
    and @could_use(foster, number, adopter, animal, now)
}

pub spec fn Lines.joins(self, number: StandIn, adopter: Name, foster: Name, animal: Name) -> Bool {
  @is_live_on(number, adopter, :adopter, animal)
    and @connects(adopter, number, foster)
    and @is_live_on(number, foster, :foster, animal)
    and @connects(foster, number, adopter)
}

// Every line is as it was, apart from those of these people on this number.
pub spec fn Lines.differs_only_for(self, before: Lines, changed: StandIn, people: [Name]) -> Bool {
  every person: Name, number: StandIn {
    (number == changed and people.has(person))
      or @rows.row((person, number)) == before.rows.row((person, number))
  }
}

// A number that's live or resting for this person goes on meaning the same animal and the same
// other person, and not just one of that name. Only an adopter's live line may pass to another
// home, and a line that ends begins a rest.
pub spec fn Lines.spares(self, after: Lines, person: Name, now: Moment) -> Bool {
  every number: StandIn {
    if @rows.row((person, number)) is some(was)
        and (was.rests_until is not some(end) or now < end) {
      after.rows.row((person, number)) is some(line)
        and line.animal == was.animal
        and match (was.rests_until, line.rests_until) {
          (none, none) =>
            line.side == was.side and (line.other == was.other or was.side is :adopter)
          (none, some(new_end)) =>
            line.other == was.other and line.other_serial == @serial_of(was.other) and now < new_end
          (some(_), none) =>
            line.other == was.other and was.other_serial == after.serial_of(line.other)
          (some(_), some(_)) => line == was
        }
    }
  }
}

pub spec fn Lines.is_in_pool(self, number: StandIn) -> Bool { @pool.row(number) is not none }

pub spec fn Lines.has_same_pool(self, before: Lines) -> Bool { identical(@pool, before.pool) }

// The pool and everyone's serial are as they were.
pub spec fn Lines.differs_only_in_rows(self, before: Lines) -> Bool {
  identical(self, Lines { ..before, rows: @rows })
}

// This number is live or resting for this person.
pub spec fn Lines.holds(self, person: Name, number: StandIn, now: Moment) -> Bool {
  @rows.row((person, number)) is some(line) and (line.rests_until is not some(end) or now < end)
}

// Nobody has a serial that's negative or still to be given out, and no line rests for a later one.
pub spec fn Lines.counts_serials(self) -> Bool {
  0 <= @last_serial
    and every person: Name { 0 <= @serial_of(person) <= @last_serial }
    and every person: Name, number: StandIn {
      @rows.row((person, number)) is not some(line)
        or line.rests_until is none
        or line.other_serial <= @last_serial
    }
}

// No line rests for the person who has this name now.
pub spec fn Lines.is_stranger(self, name: Name) -> Bool {
  every person: Name, number: StandIn {
    if @rows.row((person, number)) is some(line) and line.rests_until is not none {
      line.other != name or line.other_serial != @serial_of(name)
    }
  }
}

// Everyone else's serial is as it was, and so is the pool.
pub spec fn Lines.keeps_serials_but(self, before: Lines, name: Name) -> Bool {
  @has_same_pool(before) and every other: Name {
    other == name or @serial_of(other) == before.serial_of(other)
  }
}

// ## The pool

pub fn Lines.numbers(self) -> List<StandIn> { @pool.all().keys() }

pub fn Lines.pool_size(self) -> Size { @pool.size() }

pub fn Lines.add_number(edit self, number: StandIn) {
  if @pool.has(number) { fail Refusal.taken }
  if @pool.size() >= max_pool_size { fail Refusal.full }
  @pool.insert(number, InPool {})
}

// ## Reading

fn Lines.serial(self, person: Name) -> Int { @serials.get(person)?.value else 0 }

// A person's lines, in the order of their numbers.
pub fn Lines.of_person(self, person: Name) -> List<(StandIn, Line)> {
  claim every (number, line) in result { @rows.row((person, number)) == line }
  claim every number: StandIn {
    if @rows.row((person, number)) is some(line) { result.has((number, line)) }
  }

  @rows.all().under(person).to_list().map(((key, line)) => (key.1, line))
}

pub fn Lines.live_line(self, person: Name, number: StandIn) -> Line {
  line = @rows.get((person, number)) else panic("there's no such line")
  if not line.is_live() { panic("the line has ended") }
  line
}

// The numbers of a person's live lines about an animal, on one side.
pub fn Lines.live_numbers(self, person: Name, side: Side, animal: Name) -> List<StandIn> {
  claim every number: StandIn {
    result.has(number) == @is_live_on(number, person, side, animal)
  }

  @of_person(person)
    .filter(((_, line)) => line.is_live() and line.side == side and line.animal == animal)
    .map(((number, _)) => number)
}

pub fn Lines.all_live_numbers(self, person: Name) -> List<StandIn> {
  claim every number: StandIn {
    result.has(number) == (@rows.row((person, number)) is some(line) and line.rests_until is none)
  }

  @of_person(person).filter(((_, line)) => line.is_live()).map(((number, _)) => number)
}

// The number on which this person reaches the animal's home.
pub fn Lines.number_for(self, adopter: Name, animal: Name) -> StandIn? {
  @live_numbers(adopter, :adopter, animal).first()
}

fn Lines.is_free_for(
  self,
  person: Name,
  number: StandIn,
  other: Name,
  animal: Name,
  now: Moment,
) -> Bool {
  line = @rows.get((person, number)) else return true
  if not line.is_resting(now) { return not line.is_live() }
  line.other == other and line.animal == animal and line.other_serial == @serial(other)
}

fn Lines.is_free(self, number: StandIn, introduction: Introduction, now: Moment) -> Bool {
  Introduction { adopter, foster, animal } = introduction
  @is_free_for(adopter, number, foster, animal, now)
    and @is_free_for(foster, number, adopter, animal, now)
}

// ## Changing

// Makes a newly enrolled person a stranger to every line that rests for an earlier one of that
// name.
pub fn Lines.admit(edit self, person: Name) {
  @last_serial += 1
  @serials.put(person, Serial { value: @last_serial })
}

// Deletes a removed person's own lines, none of which may still be live.
pub fn Lines.forget(edit self, person: Name) {
  claim every anyone: Name, number: StandIn {
    @rows.row((anyone, number))
      == if anyone == person { none } else { (old @rows).row((anyone, number)) }
  }

  claim @keeps_serials_but(old self, person)
  claim if (old self).counts_serials() { @counts_serials() }

  _ = @rows.remove_range(:under(person))
  @serials.remove(person)
}

// Gives a person a line that rests already. Returns false, and changes nothing, if its rest is over
// or they hold that number.
pub fn Lines.take_on(edit self, person: Name, number: StandIn, line: Line, now: Moment) -> Bool {
  if not line.is_resting(now) { return false }
  if @rows.get((person, number)) is some(held) and (held.is_live() or held.is_resting(now)) {
    return false
  }

  @rows.put((person, number), line)
  true
}

// Takes the lowest number that's free for both people, which packs introductions onto few numbers
// and leaves the most for busy homes. Returns none if there's no such number.
pub fn Lines.open(edit self, introduction: Introduction, now: Moment) -> StandIn? {
  spec adopter = introduction.adopter
  spec foster = introduction.foster
  spec animal = introduction.animal

  // It gives up only when no number suits both, and takes only one that does.
  claim if result is none {
    identical(self, old self)
      and every number: StandIn { not @suits_both(number, adopter, foster, animal, now) }
  }

  claim if result is some(number) {
    (old self).suits_both(number, adopter, foster, animal, now)
      and (adopter == foster or @joins(number, adopter, foster, animal))
  }

  claim if result is some(number) { @differs_only_for(old self, number, [adopter, foster]) }
  claim if (old self).are_paired() and adopter != foster { @are_paired() }

  number = try @numbers().first_where(number => @is_free(number, introduction, now))
  @connect(number, introduction)
  number
}

fn Lines.connect(edit self, number: StandIn, introduction: Introduction) {
  Introduction { adopter, foster, animal } = introduction
  @rows.put((adopter, number), Line { side: :adopter, other: foster, animal })
  @rows.put((foster, number), Line { side: :foster, other: adopter, animal })
}

// Ends the introduction that this person has on this number, for both of its people.
pub fn Lines.end(edit self, person: Name, number: StandIn, rests_until: Moment) {
  claim (old @rows).row((person, number)) is some(was)
    and @has_rested(old self, person, number, rests_until)
    and @has_rested(old self, was.other, number, rests_until)
    and @differs_only_for(old self, number, [person, was.other])
  claim if (old self).are_paired() { @are_paired() }

  line = @live_line(person, number)
  @rest(person, number, rests_until)
  @rest(line.other, number, rests_until)
}

// Passes the introduction that the foster `from` has on this number to the home `to`, so that the
// adopter keeps the number. Returns false, and changes nothing, if it isn't free for `to`.
pub fn Lines.redirect(
  edit self,
  from: Name,
  number: StandIn,
  to: Name,
  now: Moment,
  rests_until: Moment,
) -> Bool {
  claim (old @rows).row((from, number)) is some(was)
    and result == (old self).could_use(to, number, was.other, was.animal, now)
    and if result {
      @differs_only_for(old self, number, [from, to, was.other])
    } else {
      identical(self, old self)
    }

  claim if result and (old self).are_paired() and (old @rows).row((from, number)) is some(was) {
    @joins(number, was.other, to, was.animal) and @has_rested(old self, from, number, rests_until)
  }

  claim if (old self).are_paired() { @are_paired() }

  Line { other: adopter, animal, .. } = @live_line(from, number)
  if not @is_free_for(to, number, adopter, animal, now) { return false }
  @rest(from, number, rests_until)
  @connect(number, Introduction { adopter, foster: to, animal })
  true
}

fn Lines.rest(edit self, person: Name, number: StandIn, rests_until: Moment) {
  line = @live_line(person, number)
  @rows.put((person, number), Line { ..line, rests_until, other_serial: @serial(line.other) })
}
