// The pool of stand-in numbers, and where each one leads for each person. An introduction is two
// lines on one number, the adopter's and the foster's, which lead to each other.
import server/store
import ./names { Name, StandIn }
import ./refusal { Refusal }

const max_pool_size = 1_000

data InPool {}

pub data Introduction { adopter: Name, foster: Name, animal: Name }

pub type Side = adopter | foster

// What one number means to one person, who is on this `side` of the introduction.
pub data Line { side: Side, other: Name, animal: Name, rests_until: Moment? = none }

pub fn Line.is_live(self) -> Bool { @rests_until is none }

pub fn Line.is_resting(self, now: Moment) -> Bool { @rests_until is some(end) and now < end }

// Whether this line keeps its owner from using its number to reach `other` about `animal`.
fn Line.blocks(self, other: Name, animal: Name, now: Moment) -> Bool {
  @is_live() or (@is_resting(now) and (@other != other or @animal != animal))
}

pub type Lines {
  pool: store.Table<StandIn, InPool> = store.Table(),
  // Each line is found by who is calling and which number they dialed. One whose rest is over stays
  // until its number is used again, so a person never has more rows than the pool has numbers.
  pub readonly rows: store.Table<(Name, StandIn), Line> = store.Table(),
}

pub Lines is store.Tables { may edit }

pub fn Lines.new() -> Lines { Lines {} }

// ## The pool

pub fn Lines.numbers(self) -> List<StandIn> { @pool.all().keys() }

pub fn Lines.pool_size(self) -> Size { @pool.size() }

pub fn Lines.add_number(edit self, number: StandIn) {
  if @pool.has(number) { fail Refusal.taken }
  if @pool.size() >= max_pool_size { fail Refusal.full }
  @pool.insert(number, InPool {})
}

// ## Reading

// A person's lines, in the order of their numbers.
pub fn Lines.of_person(self, person: Name) -> List<(StandIn, Line)> {
  @rows.all().under(person).to_list().map(((key, line)) => (key.1, line))
}

pub fn Lines.live_line(self, person: Name, number: StandIn) -> Line {
  line = @rows.get((person, number)) else panic("there's no such line")
  if not line.is_live() { panic("the line has ended") }
  line
}

// The numbers of a person's live lines about an animal, on one side.
pub fn Lines.live_numbers(self, person: Name, side: Side, animal: Name) -> List<StandIn> {
  @of_person(person)
    .filter(((_, line)) => line.is_live() and line.side == side and line.animal == animal)
    .map(((number, _)) => number)
}

// The number on which this person reaches the animal's home.
pub fn Lines.number_for(self, adopter: Name, animal: Name) -> StandIn? {
  @live_numbers(adopter, :adopter, animal).first()
}

fn Lines.is_free_for(
  self,
  person: Name,
  number: StandIn,
  other: Name,
  animal: Name,
  now: Moment,
) -> Bool {
  line = @rows.get((person, number)) else return true
  not line.blocks(other, animal, now)
}

fn Lines.is_free(self, number: StandIn, introduction: Introduction, now: Moment) -> Bool {
  Introduction { adopter, foster, animal } = introduction
  @is_free_for(adopter, number, foster, animal, now)
    and @is_free_for(foster, number, adopter, animal, now)
}

// ## Changing

// Takes the lowest number that's free for both people, which packs introductions onto few numbers
// and leaves the most for busy homes. Returns none if there's no such number.
pub fn Lines.open(edit self, introduction: Introduction, now: Moment) -> StandIn? {
  number = try @numbers().first_where(number => @is_free(number, introduction, now))
  @connect(number, introduction)
  number
}

fn Lines.connect(edit self, number: StandIn, introduction: Introduction) {
  Introduction { adopter, foster, animal } = introduction
  @rows.put((adopter, number), Line { side: :adopter, other: foster, animal })
  @rows.put((foster, number), Line { side: :foster, other: adopter, animal })
}

// Ends the introduction that this person has on this number, for both of its people.
pub fn Lines.end(edit self, person: Name, number: StandIn, rests_until: Moment) {
  line = @live_line(person, number)
  @rest(person, number, rests_until)
  @rest(line.other, number, rests_until)
}

// Passes the introduction that the foster `from` has on this number to the home `to`, so that the
// adopter keeps the number. Returns false, and changes nothing, if it isn't free for `to`.
pub fn Lines.redirect(
  edit self,
  from: Name,
  number: StandIn,
  to: Name,
  now: Moment,
  rests_until: Moment,
) -> Bool {
  Line { other: adopter, animal, .. } = @live_line(from, number)
  if not @is_free_for(to, number, adopter, animal, now) { return false }
  @rest(from, number, rests_until)
  @connect(number, Introduction { adopter, foster: to, animal })
  true
}

fn Lines.rest(edit self, person: Name, number: StandIn, rests_until: Moment) {
  @rows.put((person, number), Line { ..@live_line(person, number), rests_until })
}
