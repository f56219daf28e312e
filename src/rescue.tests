// The rescue that the scenes begin with. Its pool is +15550100 and +15550101, rex is at fay's, and
// tom is at gus's. Each scene adds the introductions that it needs.
import server/scenarios { start }
import ./scene { receive, send, sign_in_coordinator, with_relay }

// Their own numbers are +15559001 to +15559005, in this order.
pub const everyone: List<Text> = ["ann", "bo", "cy", "fay", "gus"]

// The line that each person's phone signs in with.
pub data Rescue { sign_ins: Map<Text, Text> }

pub fn Rescue.key_of(self, person: Str) -> Str { @sign_ins[person].last_bytes(32) }

// Sets up the rescue on a connection named "desk", and sends these requests. No phone signs in.
pub fn set_up_rescue(requests: [Str] = []) -> Rescue {
  sign_in_coordinator("desk")
  var sign_ins = Map<Text, Text>()
  for i, person in everyone {
    sign_ins[person] = give_key("ENROLL", person, "+1555900{i + 1}")
  }

  for line in ["ADD +15550100", "ADD +15550101", "PLACE rex fay", "PLACE tom gus"] {
    expect send("desk", line) == "OK"
  }

  run(requests)
  Rescue { sign_ins }
}

// Starts a relay with that rescue, and signs everyone in on a connection with their own name.
pub fn with_rescue(requests: [Str], flags: [Str] = [], scenario: fn(Rescue)) {
  with_relay(flags, () => {
    rescue = set_up_rescue(requests)
    for person, sign_in in rescue.sign_ins { expect send(person, sign_in) == "OK" }
    scenario(rescue)
  })
}

// Ann gets +15550100 for rex and +15550101 for tom, and bo gets +15550101.
pub const three_introductions: [Str] = [
  "INTRODUCE ann rex", "INTRODUCE bo rex", "INTRODUCE ann tom",
]

// After those, the pool also has +15550102, and kit is at cy's.
pub fn with_kit(scenario: fn(Rescue)) {
  with_rescue(three_introductions + ["ADD +15550102", "PLACE kit cy"], scenario)
}

// Starts a relay that has stopped, and signs in the desk and the phones again.
pub fn Rescue.start_again(self, except: [Str] = []) {
  start([])
  for connection in everyone + ["desk"] { _ = receive(connection) }  // It finds that it's closed.
  sign_in_coordinator("desk")
  for person, sign_in in @sign_ins {
    if not except.has(person) { expect send(person, sign_in) == "OK" }
  }
}

// ## Requests that have to succeed

// Sends these from the desk.
pub fn run(requests: [Str]) {
  for request in requests { expect send("desk", request).starts_with("OK") }
}

// Sends an ENROLL or a REKEY, and returns the line that the person's phone now signs in with.
pub fn give_key(command: Str, person: Str, number: Str) -> Text {
  reply = send("desk", "{command} {person} {number}")
  "PHONE {number} {reply.strip_prefix("OK ") else panic("no key")}"
}

// Leaves a message. It passes over any notices that came first.
pub fn text(person: Str, number: Str, words: Str) {
  _ = receive(person)
  expect send(person, "TEXT {number} {words}") == "OK"
}

pub fn connect_call(caller: Str, number: Str, callee: Str) {
  expect send(caller, "DIAL {number}") == "OK"
  expect receive(callee).starts_with("RING {number} ")
  expect send(callee, "ANSWER {number}") == "OK"
  expect receive(caller) == "ANSWERED {number}"
}
