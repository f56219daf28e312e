// All that the relay saves.
import server/saved_state
import server/store
import ./lines { Introduction, Lines }
import ./names { Name, StandIn }
import ./people { Credentials, People, RealNumber }
import ./refusal { Refusal }

const max_animals = 100_000

data Animal { home: Name }

pub type State {
  pub readonly people: People = People.new(),
  animals: store.Table<Name, Animal> = store.Table(),
  pub readonly lines: Lines = Lines.new(),
}

pub State is store.Tables

pub const database = saved_state.Database<State>.new()

pub fn State.new() -> State { State {} }

pub State is saved_state.Stored {
  fn rules(_before: State, _after: State, edit _tx: saved_state.Tx) {}
}

// ## Numbers and people
// Stand-ins are shown to everyone, so none may be a person's own number.

pub fn State.add_number(edit self, number: StandIn) {
  if @people.has_number(as_real(number)) { fail Refusal.taken }
  @lines.add_number(number)
}

pub fn State.enroll(edit self, name: Name, credentials: Credentials) {
  @check_not_in_pool(credentials.number)
  @people.enroll(name, credentials)
}

pub fn State.rekey(edit self, name: Name, credentials: Credentials) {
  @check_not_in_pool(credentials.number)
  @people.rekey(name, credentials)
}

fn State.check_not_in_pool(self, own: RealNumber) {
  if @lines.numbers().any(number => as_real(number) == own) { fail Refusal.taken }
}

fn as_real(number: StandIn) -> RealNumber {
  RealNumber.read(number) else panic("a stand-in is a phone number")
}

pub fn State.check_enrolled(self, person: Name) {
  if not @people.has(person) { fail Refusal.no_person }
}

// ## Animals and introductions

fn State.home_of(self, animal: Name) -> Name {
  @animals.get(animal)?.home else fail Refusal.no_animal
}

pub fn State.place(edit self, animal: Name, home: Name) {
  @check_enrolled(home)
  if @animals.has(animal) { fail Refusal.taken }
  if @animals.size() >= max_animals { fail Refusal.full }
  @animals.insert(animal, Animal { home })
}

// Asking again gives the same number, so it's safe to repeat a request whose reply was lost.
pub fn State.introduce(edit self, adopter: Name, animal: Name, now: Moment) -> StandIn {
  @check_enrolled(adopter)
  foster = @home_of(animal)
  if adopter == foster { fail Refusal.own_animal }
  if @lines.number_for(adopter, animal) is some(number) { return number }
  @lines.open(Introduction { adopter, foster, animal }, now) else fail Refusal.exhausted
}

pub fn State.end(edit self, adopter: Name, animal: Name, rests_until: Moment) {
  @check_enrolled(adopter)
  _ = @home_of(animal)
  number = @lines.number_for(adopter, animal) else fail Refusal.not_introduced
  @lines.end(adopter, number, rests_until)
}

// Forgets an animal that has left the rescue. Returns how many introductions that ended.
pub fn State.discharge(edit self, animal: Name, rests_until: Moment) -> Size {
  home = @home_of(animal)
  numbers = @lines.live_numbers(home, :foster, animal)
  for number in numbers { @lines.end(home, number, rests_until) }
  @animals.remove(animal)
  numbers.size
}

// What became of one adopter's introduction when its animal moved.
pub type Fate = kept(StandIn) | renumbered(StandIn) | exhausted | own_animal

// The animal has really gone, so the move stands even if some introductions can't follow it.
pub fn State.move(
  edit self,
  animal: Name,
  to: Name,
  now: Moment,
  rests_until: Moment,
) -> List<(Name, Fate)> {
  from = @home_of(animal)
  @check_enrolled(to)
  if to == from { return [] }
  @animals.put(animal, Animal { home: to })

  // Those who can keep their number go first, so that nobody is renumbered onto it.
  var fates = List<(Name, Fate)>()
  for number in @lines.live_numbers(from, :foster, animal) {
    adopter = @lines.live_line(from, number).other
    if @lines.redirect(from, number, to, now, rests_until) { fates.push((adopter, :kept(number))) }
  }

  for number in @lines.live_numbers(from, :foster, animal) {
    adopter = @lines.live_line(from, number).other
    @lines.end(from, number, rests_until)
    fates.push((adopter, @reopen(Introduction { adopter, foster: to, animal }, now)))
  }

  fates
}

fn State.reopen(edit self, introduction: Introduction, now: Moment) -> Fate {
  if introduction.adopter == introduction.foster { return :own_animal }
  :renumbered(@lines.open(introduction, now) else return :exhausted)
}
