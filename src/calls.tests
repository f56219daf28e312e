// A change is saved a moment before its coordinator reviews the switchboard. These tests stop the
// relay in that moment, which a scene can't do.
import keys { FakeKeys }
import ./desk { Desk }
import ./mail { Delivery }
import ./people { KeyDigest }
import ./phone_requests { parse }

with Keys, KeyChecks = FakeKeys.new()

const number = "+15550100"

// Ann has been introduced to rex, at fay's, and both of their phones are signed in.
type Relay { desk: Desk, board: Switchboard, sessions: Map<Text, Session> = Map() }

fn Relay.new() -> Relay {
  var relay = Relay { desk: Desk.after(["ADD {number}"]), board: Switchboard.new() }
  var tx = Tx.for_test()
  for i, person in ["ann", "fay", "gus"] {
    key = KeyDigest.of(relay.desk.send("ENROLL {person} +1555900{i}").trim_prefix("OK "))
    relay.sessions[person] = relay.board.sign_in(edit tx, person, key)
  }

  relay.desk.run(["PLACE rex fay", "INTRODUCE ann rex"])
  relay
}

fn Relay.send(edit self, person: Str, line: Str) -> Text {
  var tx = Tx.for_test()
  ring_until = MonotonicTime.distant_future()
  :calls(request) = parse(line) else panic("a message needs a store")
  session = @sessions[person]
  handle(edit @board, edit tx, @desk.state, session, request, @desk.now, ring_until)
  @receive(person)
}

fn Relay.receive(edit self, person: Str) -> Text {
  (@board.take_outbox(@sessions[person]) else "BYE signed_out").trim_end()
}

fn in_a_call() -> Relay {
  var relay = Relay.new()
  expect relay.send("ann", "DIAL {number}") == "OK"
  expect relay.send("fay", "ANSWER {number}") == "RING {number} rex\nOK"
  expect relay.receive("ann") == "ANSWERED {number}"
  relay
}

test "nothing is heard once an ending or a move has been saved" {
  var relay = in_a_call()
  relay.desk.run([each("END ann rex", "DISCHARGE rex", "MOVE rex gus")])
  (speaker, listener) = each(("ann", "fay"), ("fay", "ann"))
  expect relay.send(speaker, "SAY Hello?") == "CUT {number}\nERR no_call"
  expect relay.receive(listener) == "CUT {number}"
}

test "a lost phone can't speak once its rekeying has been saved" {
  var relay = in_a_call()
  relay.desk.run(["REKEY fay +15559777"])
  expect relay.send("fay", "SAY Hello?") == "BYE signed_out"
  expect relay.receive("ann") == "HUNGUP {number}"
}

test "a lost phone hears nothing once its rekeying has been saved" {
  var relay = in_a_call()
  relay.desk.run(["REKEY fay +15559777"])
  expect relay.send("ann", "SAY Hello?") == "HUNGUP {number}\nERR no_call"
  expect relay.receive("fay") == "BYE signed_out"
}

test "a lost phone isn't rung once its rekeying has been saved" {
  var relay = Relay.new()
  relay.desk.run(["REKEY fay +15559777"])
  expect relay.send("ann", "DIAL {number}") == "ERR unreachable"
  expect relay.receive("fay") == "BYE signed_out"
}

test "a lost phone is told of no message once its rekeying has been saved" {
  var relay = Relay.new(), tx = Tx.for_test()
  relay.desk.run(["REKEY fay +15559777"])
  delivery = Delivery { to: "fay", animal: "rex", numbers: [number] }
  relay.board.announce(edit tx, relay.desk.state, delivery)
  expect relay.receive("fay") == ""
}

test "a lost phone can't leave, read or clear a message once its rekeying has been saved" {
  var desk = Relay.new().desk
  lost = desk.send("REKEY fay +15559777").trim_prefix("OK ")
  key = desk.send("REKEY fay +15559777").trim_prefix("OK ")
  line = each("TEXT {number} hi", "INBOX", "CLEAR 1")
  expect desk.send_from_phone("fay", lost, line) == "ERR denied"
  expect desk.send_from_phone("fay", key, line) != "ERR denied"
}

test "a removed phone neither speaks nor hears, even if its name has been enrolled again" {
  var relay = in_a_call()
  relay.desk.run(["REMOVE ann"])
  if each(false, true) { relay.desk.run(["ENROLL ann +15559000"]) }
  if each(false, true) {
    expect relay.send("ann", "SAY Hello?") == "BYE signed_out"
    expect relay.receive("fay") == "CUT {number}"
  } else {
    expect relay.send("fay", "SAY Hello?") == "CUT {number}\nERR no_call"
    expect relay.receive("ann") == "CUT {number}"
    expect relay.send("ann", "LINES") == "BYE signed_out"
  }
}

test "a removed phone isn't rung for whoever has its name now, and can't use their messages" {
  var relay = Relay.new()
  old_key = relay.desk.send("REKEY gus +15559002").trim_prefix("OK ")
  relay.desk.run(["REMOVE ann", "REMOVE gus", "ENROLL ann +15559000", "ENROLL gus +15559002"])
  relay.desk.run(["ADD +15550101", "ADD +15550102", "INTRODUCE ann rex", "INTRODUCE gus rex"])
  expect relay.send("fay", "DIAL +15550101") == "ERR unreachable"
  expect relay.receive("ann") == "BYE signed_out"

  line = each("TEXT +15550102 hi", "INBOX", "CLEAR 1")
  expect relay.desk.send_from_phone("gus", old_key, line) == "ERR denied"
}
