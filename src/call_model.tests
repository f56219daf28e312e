// A plain model of all that each connection is sent, written from README.md. It keeps one record
// for each call, shares no code with the relay, and knows only when an own number changes.
import sim
import ./model { Model, people, pool }
import ./scene { without_times }

// One line on one connection. Desks are the connections whose names begin with "desk". Four
// requests are in shorthand, since the model has no numbers or keys:
// - "PHONE ann 2" signs in with the second key that ann was given.
// - "REKEY ann" gives her another, and its reply is a plain "OK". So does "ENROLL ann". Every other
//   key comes with a new own number.
// - "DROP" closes the connection.
pub data Step { connection: Text, line: Text }

// What each connection was sent. One that was sent nothing has no entry.
pub type Transcript = Map<Text, Text>

data Call {
  caller: Text,
  callee: Text,
  number: Text,
  is_answered: Bool = false,
  age: Duration = 0s,
}

fn Call.has(self, person: Str) -> Bool { person == @caller or person == @callee }

fn Call.other(self, person: Str) -> Text {
  if person == @caller { @callee } else { @caller }
}

pub type Exchange {
  rescue: Model = Model.new(),
  new_keys: List<Text> = [],             // Who was given each key, apart from everyone's first.
  connections: Map<Text, Text> = Map(),  // The connection of each person who is signed in.
  calls: List<Call> = [],
  sent: Transcript = Map(),
}

pub fn Exchange.new() -> Exchange { Exchange {} }

pub fn Exchange.pass(edit self, time: Duration) { @rescue.pass(time) }

// Returns what the connections are sent while nobody does anything for this long.
pub fn Exchange.wait(edit self, time: Duration, ring_time: Duration) -> Transcript {
  for edit call in @calls { call.age += time }
  for call in @calls.filter(call => not call.is_answered and call.age >= ring_time) {
    @tell(call.caller, "UNANSWERED {call.number}")
    @hang_up(call.caller)
  }

  @play([])
}

// Returns what the connections are sent if these steps are taken one at a time.
pub fn Exchange.play(edit self, steps: [Step]) -> Transcript {
  for step in steps {
    @take_step(step.connection, step.line)
    for (person, notice) in @rescue.take_news() {
      if @connections.has(person) { @tell(person, notice) }
    }
  }

  replace(edit @sent, Map())
}

fn Exchange.take_step(edit self, connection: Str, line: Str) {
  match line.words().list() {
    ["REKEY" | "ENROLL", person] => {
      reply = @rescue.change("{line} {person}-{@key_of(person) / 2}")
      if reply == "OK" {
        @new_keys.push(person)
        @sign_out(person)
      }

      @send(connection, reply)
    }
    ["REMOVE", person] => {
      @send(connection, @rescue.change(line))
      if @rescue.is_enrolled(person) { return }
      if @calls.find_where(call => call.has(person)) is some(at) {
        call = @calls.remove(at)
        @tell(call.other(person), "CUT {call.number}")
      }

      @sign_out(person)
    }
    ["PHONE", person, key] => if @rescue.is_enrolled(person) and key.to_int() == @key_of(person) {
      @sign_out(person)
      @connections[person] = connection
      @send(connection, "OK")
    } else {
      @send(connection, "ERR denied")
    }
    _ if connection.starts_with("desk") => {
      @send(connection, @rescue.change(line))
      @cut_calls()
    }
    else => {
      if line == "DROP" { _ = @sent.swap_remove(connection) }  // It reads no more.
      person = @connections.keys().first_where(name => @connections[name] == connection) else return
      if line == "DROP" { return @disconnect(person) }
      @send(connection, @respond(person, line))
    }
  }
}

fn Exchange.respond(edit self, person: Str, line: Str) -> Text {
  call = copy @calls.first_where(call => call.has(person))
  match line.words().list() {
    ["LINES"] => return @rescue.lines(person)
    ["TEXT" | "CLEAR" | "INBOX", ..] => return without_times(@rescue.request(person, line))
    ["DIAL", number] => return @dial(person, number)
    ["ANSWER", number] => {
      edit ringing = @calls.first_where(
        it => it.callee == person and it.number == number and not it.is_answered
      ) else return "ERR no_call"
      ringing.is_answered = true
      @tell(copy ringing.caller, "ANSWERED {number}")
    }
    ["SAY", word] if call is some(open) and open.is_answered => {
      @tell(open.other(person), "HEAR {word}")
    }
    ["HANGUP"] if call is not none => @hang_up(person)
    ["HANGUP", number] if call?.number == number => @hang_up(person)
    else => return "ERR no_call"
  }

  "OK"
}

fn Exchange.dial(edit self, caller: Str, number: Str) -> Text {
  match @rescue.dial(caller, number) {
    :nowhere => "ERR not_in_service"
    :resting => "ERR resting"
    :moved(new_number) => "ERR moved {new_number}"
    :to(callee, animal) => {
      if @calls.any(call => call.has(caller)) { return "ERR in_call" }
      if not @connections.has(callee) { return "ERR unreachable" }
      if @calls.any(call => call.has(callee)) { return "ERR busy" }
      @calls.push(Call { caller, callee, number })
      @tell(callee, "RING {number} {animal}")
      "OK"
    }
  }
}

fn Exchange.cut_calls(edit self) {
  for call in copy @calls {
    if @rescue.dial(call.caller, call.number) is :to(callee, _) and callee == call.callee {
      continue
    }

    @calls.retain(other => other != call)
    for person in [call.caller, call.callee] { @tell(person, "CUT {call.number}") }
  }
}

fn Exchange.hang_up(edit self, person: Str) {
  call = @calls.remove(@calls.find_where(call => call.has(person)) else return)
  @tell(call.other(person), "HUNGUP {call.number}")
}

fn Exchange.sign_out(edit self, person: Str) {
  if @connections.has(person) { @tell(person, "BYE signed_out") }
  @disconnect(person)
}

fn Exchange.disconnect(edit self, person: Str) {
  @hang_up(person)
  _ = @connections.swap_remove(person)
}

fn Exchange.key_of(self, person: Str) -> Int { 1 + @new_keys.count(name => name == person) }

fn Exchange.tell(edit self, person: Str, line: Str) { @send(copy @connections[person], line) }

fn Exchange.send(edit self, connection: Str, line: Str) {
  @sent.get_or_insert(connection, "").add("{line}\n")
}

// ## Random steps

// Most steps are ones that could get somewhere, or few calls would ever be answered. A sign-in
// uses the connection named `unused`.
pub fn Exchange.random_step(self, unused: Str) -> Step {
  is_in_call = not @calls.is_empty() and Sim.below(2) == 0
  call = if is_in_call { some(sim.one_of(@calls)) } else { none }
  person = if call is some(open) {
    sim.one_of([open.caller, open.callee])
  } else {
    sim.one_of(people)
  }

  key = @key_of(person) - if Sim.below(4) == 0 and @key_of(person) > 1 { 1 } else { 0 }
  sign_in = Step { connection: unused, line: "PHONE {person} {key}" }
  connection = @connections.get(person) else return sign_in

  live = pool.filter(number => @rescue.dial(person, number) is :to(_, _))
  number = sim.one_of(if live.is_empty() or Sim.below(4) == 0 { pool } else { live })
  match Sim.below(42) {
    0..=8 => Step { connection: "desk", line: @rescue.random_change() }
    9..=15 => Step { connection, line: "DIAL {number}" }
    16..=21 => Step { connection, line: "ANSWER {number}" }
    22..=26 => Step { connection, line: "SAY {person}" }
    27 => Step { connection, line: "HANGUP" }
    28 => Step { connection, line: "LINES" }
    29 => Step { connection, line: "DROP" }
    30 => Step { connection: "desk", line: "REKEY {person}" }
    31..=33 => Step { connection, line: "HANGUP {number}" }
    34..=40 => Step { connection, line: @rescue.random_request(person) }
    else => sign_in
  }
}
