// The clients of a real relay, who take the model's steps and note all that they're sent.
import tasks
import server/scenarios { close, write_bytes }
import ./call_model { Step, Transcript }
import ./model { people, pool }
import ./scene { send, sign_in_coordinator, without_times }

pub type Clients {
  own_number: fn(Str, Int) -> Text,   // A person's number, after this many rekeyings.
  sign_ins: List<(Text, Text)> = [],  // Each person and sign-in line, in the order they were given.
  open: Set<Text> = Set(),
}

// Every other rekeying keeps the number, so that only the key tells the old phone from the new.
pub fn own_number(person: Str, rekeyings: Int) -> Text {
  "+15559{people.find_where(name => name == person) else panic("who?")}0{rekeyings / 2}"
}

// Fills the pool and enrolls everyone, on a connection named "desk".
pub fn Clients.new(take own_number: fn(Str, Int) -> Text) -> Clients {
  var clients = Clients { own_number }
  clients.add_desk("desk")
  for number in pool { expect send("desk", "ADD {number}") == "OK" }
  for person in people {
    number = clients.next_number(person)
    clients.keep_key(person, number, send("desk", "ENROLL {person} {number}"))
  }

  clients
}

pub fn Clients.add_desk(edit self, connection: Str) {
  sign_in_coordinator(connection)
  @open.add(connection)
}

pub fn Clients.is_open(self, connection: Str) -> Bool { @open.has(connection) }

pub fn Clients.keys(self) -> List<Text> { @sign_ins.map(((_, line)) => "{line.last_bytes(32)}") }

// Takes these steps at the same time, each on its own connection. Returns what every connection was
// sent, including those that only listened.
pub fn Clients.take_together(edit self, steps: [Step]) -> Transcript {
  replies = tasks.map_index(steps.size, i => {
    if steps[i].line != "DROP" { return exchange(steps[i].connection, @spell_out(steps[i])) }

    close(steps[i].connection)
    Received { text: "", is_closed: true }
  })

  var transcript: Transcript = Map()
  for i, step in steps {
    var reply = copy replies[i]
    if step.line.words().list() is ["REKEY" | "ENROLL", person] and reply.text.starts_with("OK") {
      @keep_key(person, @next_number(person), reply.text.trim_end())
      reply.text = "OK\n"
    }

    @note(edit transcript, step.connection, reply)
  }

  listeners = @open.keys()
  for i, notices in tasks.map(listeners, connection => exchange(connection, "")) {
    @note(edit transcript, listeners[i], notices)
  }

  transcript
}

data Received { text: Text, is_closed: Bool }

fn exchange(connection: Str, text: Str) -> Received {
  reply = write_bytes(connection, text, if text.is_empty() { 200ms } else { 10s })
  Received { text: without_times(reply.bytes().utf8_lossy()), is_closed: reply.is_closed() }
}

fn Clients.spell_out(self, step: Step) -> Text {
  match step.line.words().list() {
    ["REKEY" | "ENROLL", person] => "{step.line} {@next_number(person)}\n"
    ["PHONE", person, key] if people.has(person) => {
      given = @sign_ins.filter(((name, _)) => name == person)
      given[(key.to_int() else panic("a key is a number")) - 1].1 + "\n"
    }
    else => "{step.line}\n"
  }
}

fn Clients.next_number(self, person: Str) -> Text {
  (@own_number)(person, @sign_ins.count(((name, _)) => name == person))
}

fn Clients.keep_key(edit self, person: Str, number: Str, reply: Str) {
  key = reply.strip_prefix("OK ") else panic("no key")
  expect key.size == 32
  @sign_ins.push((person, "PHONE {number} {key}"))
}

fn Clients.note(edit self, edit transcript: Transcript, connection: Str, received: Received) {
  if received.text != "" { transcript.get_or_insert(connection, "").add(received.text) }
  if received.is_closed { @open.swap_remove(connection) } else { @open.add(connection) }
}
