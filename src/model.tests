// Compares the relay with a plain model, written from SPEC.md and NOTES.md. The model keeps the
// whole history of who talked to whom, and shares no code with the relay.
import sim
import ./desk { Desk, rest }
import ./routing { Route }

pub const pool: List<Text> = ["+15550100", "+15550101", "+15550102"]
pub const people: List<Text> = ["ann", "bo", "cy", "di", "ed"]
pub const animals: List<Text> = ["rex", "tom", "kit"]

// A time during which two people could call each other on a number.
data Spell { adopter: Text, foster: Text, animal: Text, number: Text, ended: Moment? = none }

fn Spell.has(self, person: Str) -> Bool { person == @adopter or person == @foster }

fn Spell.other(self, person: Str) -> Text {
  if person == @adopter { @foster } else { @adopter }
}

pub type Model {
  homes: Map<Text, Text> = Map(),
  history: List<Spell> = [],
  now: Moment = Moment.epoch(),
}

pub fn Model.new() -> Model { Model {} }

pub fn Model.pass(edit self, time: Duration) { @now += time }

// The spell that a person still connects with this number.
fn Model.remembered(self, person: Str, number: Str) -> Spell? {
  spell = try @history.last_where(spell => spell.has(person) and spell.number == number)
  if spell.ended is some(ended) and @now - ended >= rest { none } else { spell }
}

fn Model.can_use(self, person: Str, number: Str, other: Str, animal: Str) -> Bool {
  spell = @remembered(person, number) else return true
  spell.ended is not none and spell.other(person) == other and spell.animal == animal
}

fn Model.live(self, animal: Str) -> List<Spell> {
  @history
    .filter(spell => spell.animal == animal and spell.ended is none)
    .sorted_by(spell => spell.number[..])
}

fn Model.number_of(self, adopter: Str, animal: Str) -> Text? {
  @live(animal).first_where(spell => spell.adopter == adopter)?.number
}

fn Model.begin(edit self, adopter: Str, animal: Str) -> Text? {
  foster = copy @homes[animal]
  number = try pool.first_where(
    number => @can_use(adopter, number, foster, animal)
      and @can_use(foster, number, adopter, animal)
  )
  @history.push(Spell { adopter, foster, animal, number })
  number
}

fn Model.finish(edit self, adopter: Str, animal: Str) {
  for edit spell in @history {
    if spell.adopter == adopter and spell.animal == animal and spell.ended is none {
      spell.ended = @now
    }
  }
}

// ## The replies that each request should get

fn Model.place(edit self, animal: Str, home: Str) -> Text {
  if @homes.has(animal) { return "ERR taken" }
  @homes[animal] = home
  "OK"
}

fn Model.introduce(edit self, adopter: Str, animal: Str) -> Text {
  if not @homes.has(animal) { return "ERR no_animal" }
  if @homes[animal] == adopter { return "ERR own_animal" }
  number = @number_of(adopter, animal) else @begin(adopter, animal) else return "ERR exhausted"
  "OK {number}"
}

fn Model.end(edit self, adopter: Str, animal: Str) -> Text {
  if not @homes.has(animal) { return "ERR no_animal" }
  if @number_of(adopter, animal) is none { return "ERR not_introduced" }
  @finish(adopter, animal)
  "OK"
}

fn Model.discharge(edit self, animal: Str) -> Text {
  if @homes.swap_remove(animal) is none { return "ERR no_animal" }
  spells = @live(animal)
  for spell in spells { @finish(spell.adopter, animal) }
  "OK {spells.size}"
}

fn Model.move(edit self, animal: Str, to: Str) -> Text {
  if not @homes.has(animal) { return "ERR no_animal" }
  if @homes[animal] == to { return "OK 0" }
  @homes[animal] = to

  spells = @live(animal)
  keepers = spells.filter(spell => @can_use(to, spell.number, spell.adopter, animal))
  for spell in spells { @finish(spell.adopter, animal) }

  var reply = "OK {spells.size}"
  for spell in keepers {
    @history.push(Spell { ..spell, foster: to })
    reply.add("\n{spell.adopter} kept {spell.number}")
  }

  for spell in spells.filter(spell => not keepers.has(spell)) {
    reply.add(
      if spell.adopter == to {
        "\n{to} ended own_animal"
      } else if @begin(spell.adopter, animal) is some(number) {
        "\n{spell.adopter} renumbered {number}"
      } else {
        "\n{spell.adopter} ended exhausted"
      }
    )
  }

  reply
}

pub fn Model.usage(self) -> Text {
  var rows = List<(Int, Text)>()
  for person in people {
    held = pool.filter_map(number => @remembered(person, number))
    (live, free) = (held.count(spell => spell.ended is none), pool.size - held.size)
    if held.size > 0 {
      rows.push((free, "\n{person} live={live} resting={held.size - live} free={free}"))
    }
  }

  "OK {rows.size}" + rows.sorted().map(row => row.1).join("")
}

pub fn Model.dial(self, caller: Str, number: Str) -> Route {
  spell = @remembered(caller, number) else return :nowhere
  if spell.ended is none { return :to(spell.other(caller), spell.animal) }
  if spell.adopter == caller and @number_of(caller, spell.animal) is some(current) {
    return :moved(current)
  }

  :resting
}

// What a person's phone lists.
pub fn Model.lines(self, person: Str) -> Text {
  live = @history.filter(spell => spell.has(person) and spell.ended is none)
  rows = live.map(spell => {
    side = if spell.adopter == person { "adopter" } else { "foster" }
    "\n{spell.number} {side} {spell.animal}"
  })

  "OK {rows.size}" + rows.sorted().join("")
}

pub fn Model.change(edit self, request: Str) -> Text {
  match request.words().list() {
    ["INTRODUCE", adopter, animal] => @introduce(adopter, animal)
    ["END", adopter, animal] => @end(adopter, animal)
    ["MOVE", animal, home] => @move(animal, home)
    ["PLACE", animal, home] => @place(animal, home)
    ["DISCHARGE", animal] => @discharge(animal)
    else => panic("the model has no such request")
  }
}

// ## The comparison

pub fn random_change() -> Text {
  (person, animal) = (sim.one_of(people), sim.one_of(animals))
  match Sim.below(14) {
    0..=5 => "INTRODUCE {person} {animal}"
    6..=7 => "END {person} {animal}"
    8..=10 => "MOVE {animal} {person}"
    11..=12 => "PLACE {animal} {person}"
    else => "DISCHARGE {animal}"
  }
}

fn take_random_step(edit desk: Desk, edit model: Model) {
  if Sim.below(8) == 0 {
    time = sim.one_of([rest / 2, rest / 2, rest, -rest / 2])  // A clock can be set back.
    desk.now += time
    model.pass(time)
  } else {
    request = random_change()
    expect desk.send(request) == model.change(request)
  }
}

test "every reply, every route and the usage agree with the model" {
  simulate(() => {
    var desk = Desk.new(), model = Model {}
    for number in pool { desk.run(["ADD {number}"]) }
    for i, person in people { desk.run(["ENROLL {person} +1555900{i}"]) }

    for _ in 0..100 {
      take_random_step(edit desk, edit model)
      expect desk.send("USAGE") == model.usage()
      for caller in people {
        for number in pool {
          expect routing.route(desk.state.lines, caller, number, desk.now)
            == model.dial(caller, number)
        }
      }
    }
  })
}
