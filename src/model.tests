// Compares the relay with a plain model, written from SPEC.md, NOTES.md and README.md. It keeps the
// whole history of who talked to whom, and shares no code with the relay.
import keys { FakeKeys }
import sim
import ./desk { Desk, rest }
import ./routing { Route }

with Keys, KeyChecks = FakeKeys.new()

pub const pool: List<Text> = ["+15550100", "+15550101", "+15550102"]
pub const people: List<Text> = ["ann", "bo", "cy", "di", "ed"]
pub const animals: List<Text> = ["rex", "tom", "kit"]

// A time during which two people could call each other on a number.
data Spell {
  adopter: Text,
  foster: Text,
  animal: Text,
  number: Text,
  ended: Moment? = none,
  leavers: List<Text> = [],  // Those of the two who have been removed since.
}

// Whoever has a leaver's name next is somebody else.
fn Spell.has(self, person: Str) -> Bool {
  (person == @adopter or person == @foster) and not @leavers.has(person)
}

// What one of a spell's two people knows of it. A leaver's passes on with their own number.
data Memory {
  is_adopter: Bool,
  other: Text?,  // This is none if it can't be taken up for anyone, as when they've been removed.
  animal: Text,
  ended: Moment?,
}

fn Spell.memory_of(self, person: Str) -> Memory {
  is_adopter = person == @adopter
  name = if is_adopter { @foster } else { @adopter }
  other = if @has(name) { some(name) } else { none }
  Memory { is_adopter, other, animal: @animal, ended: @ended }
}

fn Memory.forget(edit self, person: Str) {
  if @other == person { @other = none }
}

// A message that hasn't been deleted.
data Note { to: Text, id: Int, number: Text, animal: Text, from: Text, time: Moment, words: Text }

fn Note.is_on(self, person: Str, number: Str) -> Bool { @to == person and @number == number }

pub type Model {
  removed: Set<Text> = Set(),  // Everyone else is enrolled.
  own_numbers: Map<Text, Text> = Map.of(people, person => (person, "{person}-0")),
  left_behind: Map<(Text, Text), Memory> = Map(),  // By the leaver's own number and the stand-in.
  inherited: Map<(Text, Text), Memory> = Map(),    // By the person and the stand-in.
  homes: Map<Text, Text> = Map(),
  history: List<Spell> = [],
  now: Moment = Moment.epoch(),
  notes: List<Note> = [],
  last_ids: Map<Text, Int> = Map(),
  news: List<(Text, Text)> = [],  // Each person who is due a notice, and that notice.
}

pub fn Model.new() -> Model { Model {} }

pub fn Model.pass(edit self, time: Duration) {
  @now += time
  @notes = @notes.filter(note => @remembered(note.to, note.number) is not none)
  now = @now
  @left_behind.retain((_, memory) => memory.ended is some(ended) and now - ended < rest)
}

// What a person still connects with this number.
fn Model.remembered(self, person: Str, number: Str) -> Memory? {
  last = @history.last_where(spell => spell.has(person) and spell.number == number)
  memory = @inherited.get((person, number)) else (try last).memory_of(person)
  if memory.ended is some(ended) and @now - ended >= rest { none } else { memory }
}

fn Model.can_use(self, person: Str, number: Str, other: Str, animal: Str) -> Bool {
  memory = @remembered(person, number) else return true
  memory.ended is not none and memory.other == other and memory.animal == animal
}

fn Model.live(self, animal: Str) -> List<Spell> {
  @history
    .filter(spell => spell.animal == animal and spell.ended is none)
    .sorted_by(spell => spell.number[..])
}

fn Model.number_of(self, adopter: Str, animal: Str) -> Text? {
  @live(animal).first_where(spell => spell.adopter == adopter)?.number
}

// A new spell takes the place of anything that its two people inherited on its number.
fn Model.record(edit self, spell: Spell) {
  @inherited.retain(((person, number), _) => not (spell.has(person) and number == spell.number))
  @history.push(spell)
}

fn Model.begin(edit self, adopter: Str, animal: Str) -> Text? {
  foster = copy @homes[animal]
  number = try pool.first_where(
    number => @can_use(adopter, number, foster, animal)
      and @can_use(foster, number, adopter, animal)
  )
  @record(Spell { adopter, foster, animal, number })
  @notes.retain(note => not note.is_on(adopter, number) and not note.is_on(foster, number))
  number
}

fn Model.finish(edit self, adopter: Str, animal: Str) {
  for edit spell in @history {
    if spell.adopter == adopter and spell.animal == animal and spell.ended is none {
      spell.ended = @now
    }
  }
}

// ## The replies that each request should get

pub fn Model.is_enrolled(self, person: Str) -> Bool { not @removed.has(person) }

fn Model.remove(edit self, person: Str) -> Text {
  if @homes.values().has(person) { return "ERR has_animals" }
  live = @history.filter(spell => spell.has(person) and spell.ended is none)
  for spell in live { _ = @end(spell.adopter, spell.animal) }
  @notes.retain(note => note.to != person)
  _ = @last_ids.swap_remove(person)
  @removed.add(person)

  own = @own_numbers.swap_remove(person) else panic("they were enrolled")
  for number in pool {
    if @remembered(person, number) is some(memory) { @leave_behind(own, number, memory) }
  }

  for edit spell in @history {
    if spell.has(person) { spell.leavers.push(person) }
  }

  @inherited.retain(((heir, _), _) => heir != person)
  for _, edit memory in @inherited { memory.forget(person) }
  for _, edit memory in @left_behind { memory.forget(person) }
  "OK {live.size}"
}

// If two owners of one number leave rests on a stand-in, the later one counts. Nobody can take it
// up unless both were for the same person and animal.
fn Model.leave_behind(edit self, own: Text, number: Text, memory: Memory) {
  var last = copy memory
  if @left_behind.get((own, number)) is some(earlier) {
    if earlier.ended is some(first) and memory.ended is some(second) and first > second {
      last = copy earlier
    }

    if (earlier.other, earlier.animal) != (memory.other, memory.animal) { last.other = none }
  }

  @left_behind[(own, number)] = last
}

fn Model.enroll(edit self, person: Str, own: Str) -> Text {
  if @is_enrolled(person) { return "ERR taken" }
  reply = @give_number(person, own)
  if reply == "OK" { @removed.swap_remove(person) }
  reply
}

fn Model.give_number(edit self, person: Str, own: Text) -> Text {
  if @own_numbers.any((owner, number) => number == own and owner != person) { return "ERR taken" }
  @own_numbers[person] = own
  for number in pool {
    if @remembered(person, number) is none and @left_behind.get((own, number)) is some(memory) {
      @inherited[(person, number)] = memory
    }
  }

  "OK"
}

fn Model.place(edit self, animal: Str, home: Str) -> Text {
  if @homes.has(animal) { return "ERR taken" }
  @homes[animal] = home
  "OK"
}

fn Model.introduce(edit self, adopter: Str, animal: Str) -> Text {
  if not @homes.has(animal) { return "ERR no_animal" }
  if @homes[animal] == adopter { return "ERR own_animal" }
  number = @number_of(adopter, animal) else @begin(adopter, animal) else return "ERR exhausted"
  "OK {number}"
}

fn Model.end(edit self, adopter: Str, animal: Str) -> Text {
  if not @homes.has(animal) { return "ERR no_animal" }
  number = @number_of(adopter, animal) else return "ERR not_introduced"
  @finish(adopter, animal)
  foster = copy @homes[animal]
  @notes.retain(note => not note.is_on(adopter, number) and not note.is_on(foster, number))
  "OK"
}

fn Model.discharge(edit self, animal: Str) -> Text {
  if @homes.swap_remove(animal) is none { return "ERR no_animal" }
  spells = @live(animal)
  for spell in spells { @finish(spell.adopter, animal) }
  "OK {spells.size}"
}

fn Model.move(edit self, animal: Str, to: Str) -> Text {
  if not @homes.has(animal) { return "ERR no_animal" }
  if @removed.has(to) { return "ERR no_person" }
  if @homes[animal] == to { return "OK 0" }
  @homes[animal] = to

  spells = @live(animal)
  keepers = spells.filter(spell => @can_use(to, spell.number, spell.adopter, animal))
  for spell in spells { @finish(spell.adopter, animal) }

  // The messages on these introductions are set aside, until it's known where each has gone.
  moving = @notes.filter(note => spells.any(it => it.has(note.to) and it.number == note.number))
  @notes.retain(note => not moving.has(note))

  var reply = "OK {spells.size}"
  for spell in keepers {
    @record(Spell { ..spell, foster: to })
    @notes.retain(note => not note.is_on(to, spell.number))
    reply.add("\n{spell.adopter} kept {spell.number}")
  }

  for spell in spells.filter(spell => not keepers.has(spell)) {
    reply.add(
      if spell.adopter == to {
        "\n{to} ended own_animal"
      } else if @begin(spell.adopter, animal) is some(number) {
        "\n{spell.adopter} renumbered {number}"
      } else {
        "\n{spell.adopter} ended exhausted"
      }
    )
  }

  for note in moving.sorted_by(note => note.id) {
    spell = spells.first_where(spell => spell.number == note.number) else panic("it's moving")
    new_number = @number_of(spell.adopter, animal)
    if note.to == spell.adopter {
      @notes.push(Note { ..note, from: "former", number: new_number else note.number })
    } else if new_number is some(number) {
      @deliver(Note { ..note, to, number })
    }
  }

  reply
}

// Gives a message its recipient's next id.
fn Model.deliver(edit self, note: Note) {
  @last_ids.get_or_insert(note.to, 0) += 1
  @notes.push(Note { ..note, id: @last_ids[note.to] })
  @news.push_unique((note.to, "MAIL {note.number} {note.animal}"))
}

// Returns the notices that have been due since this was last called.
pub fn Model.take_news(edit self) -> List<(Text, Text)> { replace(edit @news, []) }

fn Model.text(edit self, writer: Str, number: Str, words: Str) -> Text {
  match @dial(writer, number) {
    :nowhere => "ERR not_in_service"
    :resting => "ERR resting"
    :moved(new_number) => "ERR moved {new_number}"
    :to(to, animal) => {
      if @notes.count(note => note.is_on(to, number)) == 20 { return "ERR full" }
      from = if @homes[animal] == writer { "foster" } else { "adopter" }
      @deliver(Note { to, id: 0, number, animal, from, time: @now, words })
      "OK"
    }
  }
}

fn Model.clear(edit self, person: Str, id: Str) -> Text {
  at = @notes.find_where(note => note.to == person and "{note.id}" == id)
  _ = @notes.remove(at else return "ERR no_message")
  "OK"
}

fn Model.inbox(self, person: Str) -> Text {
  notes = @notes.filter(note => note.to == person).sorted_by(note => note.id)
  "OK {notes.size}"
    + notes
      .map(it => {
        "\n{it.id} {it.number} {it.animal} {it.from} {it.time} {it.words}"
      })
      .join("")
}

fn Model.unread(self) -> Text {
  var rows = List<(Moment, Text)>()
  for person in people {
    for number in pool {
      :to(_, animal) = @dial(person, number) else continue
      times = @notes.filter(note => note.is_on(person, number)).map(note => note.time)
      oldest = times.min() else continue
      rows.push((oldest, "\n{person} {number} {animal} {times.size} {oldest}"))
    }
  }

  "OK {rows.size}" + rows.sorted().map(row => row.1).join("")
}

// A phone's request about messages.
pub fn Model.request(edit self, person: Str, request: Str) -> Text {
  if @removed.has(person) { return "ERR denied" }
  match request.words().list() {
    ["TEXT", number, word] => @text(person, number, word)
    ["CLEAR", id] => @clear(person, id)
    ["INBOX"] => @inbox(person)
    else => panic("the model has no such request")
  }
}

pub fn Model.usage(self) -> Text {
  var rows = List<(Int, Text)>()
  for person in people {
    held = pool.filter_map(number => @remembered(person, number))
    (live, free) = (held.count(memory => memory.ended is none), pool.size - held.size)
    if held.size > 0 {
      rows.push((free, "\n{person} live={live} resting={held.size - live} free={free}"))
    }
  }

  "OK {rows.size}" + rows.sorted().map(row => row.1).join("")
}

pub fn Model.dial(self, caller: Str, number: Str) -> Route {
  memory = @remembered(caller, number) else return :nowhere
  if memory.ended is none {
    return :to(memory.other else panic("a removal ends its person's spells"), memory.animal)
  }

  if memory.is_adopter and @number_of(caller, memory.animal) is some(current) {
    return :moved(current)
  }

  :resting
}

// What a person's phone lists.
pub fn Model.lines(self, person: Str) -> Text {
  live = @history.filter(spell => spell.has(person) and spell.ended is none)
  rows = live.map(spell => {
    side = if spell.adopter == person { "adopter" } else { "foster" }
    "\n{spell.number} {side} {spell.animal}"
  })

  "OK {rows.size}" + rows.sorted().join("")
}

// An own number is a label here, such as "ann-0" for her first, and no reply has a key.
pub fn Model.change(edit self, request: Str) -> Text {
  match request.words().list() {
    ["REMOVE" | "REKEY" | "INTRODUCE" | "END", person, ..] if @removed.has(person) =>
      "ERR no_person"
    ["PLACE", _, home] if @removed.has(home) => "ERR no_person"
    ["REMOVE", person] => @remove(person)
    ["ENROLL", person, own] => @enroll(person, own)
    ["REKEY", person, own] => @give_number(person, own)
    ["INTRODUCE", adopter, animal] => @introduce(adopter, animal)
    ["END", adopter, animal] => @end(adopter, animal)
    ["MOVE", animal, home] => @move(animal, home)
    ["PLACE", animal, home] => @place(animal, home)
    ["DISCHARGE", animal] => @discharge(animal)
    else => panic("the model has no such request")
  }
}

// ## The comparison

// A removed name is soon enrolled again, while numbers still rest for those who knew it. The caller
// chooses the own number.
pub fn Model.random_change(self) -> Text {
  if not @removed.is_empty() and Sim.below(2) == 0 { return "ENROLL {sim.one_of(@removed.keys())}" }
  (person, animal) = (sim.one_of(people), sim.one_of(animals))
  match Sim.below(15) {
    0..=5 => "INTRODUCE {person} {animal}"
    6..=7 => "END {person} {animal}"
    8..=10 => "MOVE {animal} {person}"
    11..=12 => "PLACE {animal} {person}"
    13 => "REMOVE {person}"
    else => "DISCHARGE {animal}"
  }
}

// Most texts are on a live number, and each has words of its own.
pub fn Model.random_request(self, person: Str) -> Text {
  live = pool.filter(number => @dial(person, number) is :to(_, _))
  number = sim.one_of(if live.is_empty() or Sim.below(4) == 0 { pool } else { live })
  match Sim.below(6) {
    0 => "INBOX"
    1 => "CLEAR {1 + Sim.below(1 + (@last_ids.get(person) else 0))}"
    else => "TEXT {number} {person}-{@last_ids.values().sum()}"
  }
}

// Each person's latest key.
type PhoneKeys = Map<Text, Text>

// There are few of these, so that they pass from one person to another.
const labels: List<Text> = ["ann-0", "bo-0", "cy-0", "di-0", "ed-0", "spare", "another"]

// Sends an ENROLL or a REKEY. Returns its reply without the key.
fn give_number(edit desk: Desk, edit keys: PhoneKeys, request: Str, label: Str) -> Text {
  reply = desk.send("{request} +1555900{labels.find_where(it => it == label) else panic("which?")}")
  person = request.cut(' ').1 else panic("who?")
  keys[person] = reply.strip_prefix("OK ") else return reply
  "OK"
}

fn enroll(edit desk: Desk, edit keys: PhoneKeys, person: Str) {
  expect give_number(edit desk, edit keys, "ENROLL {person}", "{person}-0") == "OK"
}

fn take_random_step(edit desk: Desk, edit keys: PhoneKeys, edit model: Model) {
  if Sim.below(8) == 0 {
    time = sim.one_of([rest / 2, rest / 2, rest, -rest / 2])  // A clock can be set back.

    // The relay may not have removed what has expired yet, unless the clock is about to go back.
    if (time < 0s or Sim.below(2) == 0) and desk.state.may_have_expired(desk.now) {
      desk.state.delete_expired(desk.now)
    }

    desk.now += time
    model.pass(time)
  } else {
    request = if Sim.below(10) == 0 { "REKEY {sim.one_of(people)}" } else { model.random_change() }
    if request.words().first() is some("ENROLL" | "REKEY") {
      left = model.left_behind.keys().map(key => key.0)
      label = sim.one_of(if left.is_empty() or Sim.below(3) == 0 { labels } else { left })
      expect give_number(edit desk, edit keys, request, label) == model.change("{request} {label}")
    } else {
      expect desk.send(request) == model.change(request)
    }
  }
}

test "every reply, every route and the usage agree with the model" {
  simulate(() => {
    var desk = Desk.new(), model = Model {}, keys = Map<Text, Text>()
    for number in pool { desk.run(["ADD {number}"]) }
    for person in people { enroll(edit desk, edit keys, person) }

    for _ in 0..100 {
      take_random_step(edit desk, edit keys, edit model)
      expect desk.send("USAGE") == model.usage()
      for caller in people {
        for number in pool {
          expect routing.route(desk.state.lines, caller, number, desk.now)
            == model.dial(caller, number)
        }
      }
    }
  })
}

test "every inbox and what's unread agree with the model" (_run: u32) {
  var desk = Desk.new(), model = Model {}, keys = Map<Text, Text>()
  for number in pool { desk.run(["ADD {number}"]) }
  for person in people { enroll(edit desk, edit keys, person) }

  for _ in 0..150 {
    take_random_step(edit desk, edit keys, edit model)
    sender = sim.one_of(people)
    for _ in 0..sim.one_of([0, 1, 1, 1, 2, 2, 3, 15]) {
      request = model.random_request(sender)
      expect desk.send_from_phone(sender, keys[sender], request) == model.request(sender, request)
    }

    expect desk.send("UNREAD") == model.unread()
    for person in people {
      expect desk.send_from_phone(person, keys[person], "INBOX") == model.request(person, "INBOX")
    }
  }
}
