// The clients of a real relay, who take the model's steps and note all that they're sent.
import tasks
import server/scenarios { close, write_bytes }
import ./call_model { Step, Transcript }
import ./model { people, pool }
import ./scene { send, sign_in_coordinator }

pub type Clients {
  own_number: fn(Int) -> Text,        // Gives the number for the nth enrollment or rekeying.
  sign_ins: List<(Text, Text)> = [],  // Each person and sign-in line, in the order they were given.
  open: Set<Text> = Set(),
}

// Fills the pool and enrolls everyone, on a connection named "desk".
pub fn Clients.new(take own_number: fn(Int) -> Text) -> Clients {
  var clients = Clients { own_number }
  clients.add_desk("desk")
  for number in pool { expect send("desk", "ADD {number}") == "OK" }
  for person in people {
    number = clients.next_number()
    clients.keep_key(person, number, send("desk", "ENROLL {person} {number}"))
  }

  clients
}

pub fn Clients.add_desk(edit self, connection: Str) {
  sign_in_coordinator(connection)
  @open.add(connection)
}

// Takes these steps at the same time, each on its own connection. Returns what every connection was
// sent, including those that only listened.
pub fn Clients.take_together(edit self, steps: [Step]) -> Transcript {
  numbers = List.filled_by(steps.size, i => (@own_number)(@sign_ins.size + i))
  replies = tasks.map_index(steps.size, i => {
    if steps[i].line != "DROP" {
      return exchange(steps[i].connection, @spell_out(steps[i], numbers[i]))
    }

    close(steps[i].connection)
    Received { text: "", is_closed: true }
  })

  var transcript: Transcript = Map()
  for i, step in steps {
    var reply = copy replies[i]
    if step.line.strip_prefix("REKEY ") is some(person) {
      @keep_key(person, numbers[i], reply.text.trim_end())
      reply.text = "OK\n"
    }

    @note(edit transcript, step.connection, reply)
  }

  listeners = @open.keys()
  for i, notices in tasks.map(listeners, connection => exchange(connection, "")) {
    @note(edit transcript, listeners[i], notices)
  }

  transcript
}

data Received { text: Text, is_closed: Bool }

fn exchange(connection: Str, text: Str) -> Received {
  reply = write_bytes(connection, text, if text.is_empty() { 200ms } else { 10s })
  Received { text: reply.bytes().utf8_lossy(), is_closed: reply.is_closed() }
}

fn Clients.spell_out(self, step: Step, new_number: Str) -> Text {
  match step.line.words().list() {
    ["REKEY", person] => "REKEY {person} {new_number}\n"
    ["PHONE", person, key] => {
      given = @sign_ins.filter(((name, _)) => name == person)
      given[(key.to_int() else panic("a key is a number")) - 1].1 + "\n"
    }
    else => "{step.line}\n"
  }
}

fn Clients.next_number(self) -> Text { (@own_number)(@sign_ins.size) }

fn Clients.keep_key(edit self, person: Str, number: Str, reply: Str) {
  key = reply.strip_prefix("OK ") else panic("no key")
  expect key.size == 32
  @sign_ins.push((person, "PHONE {number} {key}"))
}

fn Clients.note(edit self, edit transcript: Transcript, connection: Str, received: Received) {
  if received.text != "" { transcript.get_or_insert(connection, "").add(received.text) }
  if received.is_closed { @open.swap_remove(connection) } else { @open.add(connection) }
}
