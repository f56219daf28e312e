// The pool of stand-in numbers, and where each one leads for each person. An introduction is two
// lines on one number, the adopter's and the foster's, which lead to each other.
import server/store
import ./names { Name, StandIn }
import ./refusal { Refusal }

const max_pool_size = 1_000

data InPool {}

pub data Introduction { adopter: Name, foster: Name, animal: Name }

pub type Side = adopter | foster

// What one number means to one person, who is on this `side` of the introduction.
pub data Line { side: Side, other: Name, animal: Name }

pub type Lines {
  pool: store.Table<StandIn, InPool> = store.Table(),
  // Each line is found by who is calling and which number they dialed.
  pub readonly rows: store.Table<(Name, StandIn), Line> = store.Table(),
}

pub Lines is store.Tables { may edit }

pub fn Lines.new() -> Lines { Lines {} }

// ## The pool

pub fn Lines.numbers(self) -> List<StandIn> { @pool.all().keys() }

pub fn Lines.add_number(edit self, number: StandIn) {
  if @pool.has(number) { fail Refusal.taken }
  if @pool.size() >= max_pool_size { fail Refusal.full }
  @pool.insert(number, InPool {})
}

// ## Reading

// A person's lines, in the order of their numbers.
pub fn Lines.of_person(self, person: Name) -> List<(StandIn, Line)> {
  @rows.all().under(person).to_list().map(((key, line)) => (key.1, line))
}

// The number on which this person reaches the animal's home.
pub fn Lines.number_for(self, adopter: Name, animal: Name) -> StandIn? {
  @of_person(adopter).first_where(((_, line)) => line.side is :adopter and line.animal == animal)?.0
}

fn Lines.is_free(self, number: StandIn, introduction: Introduction) -> Bool {
  not @rows.has((introduction.adopter, number)) and not @rows.has((introduction.foster, number))
}

// ## Changing

// Takes the lowest number that's free for both people, which packs introductions onto few numbers
// and leaves the most for busy homes. Returns none if there's no such number.
pub fn Lines.open(edit self, introduction: Introduction) -> StandIn? {
  number = try @numbers().first_where(number => @is_free(number, introduction))
  @connect(number, introduction)
  number
}

fn Lines.connect(edit self, number: StandIn, introduction: Introduction) {
  Introduction { adopter, foster, animal } = introduction
  @rows.put((adopter, number), Line { side: :adopter, other: foster, animal })
  @rows.put((foster, number), Line { side: :foster, other: adopter, animal })
}
