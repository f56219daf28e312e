// These tests hold the clock still, or need more messages than a scene has time for.
import keys { FakeKeys }
import ./desk { Desk, desk_secret, rest }

with Keys, KeyChecks = FakeKeys.new()

const first = "+15550100"
const second = "+15550101"

// Ann is introduced to rex on the first number, and bo to tom on the second. Both are at fay's.
fn rescue() -> Desk {
  var desk = Desk.after(["ADD {first}", "ADD {second}"])
  for i, person in ["ann", "bo", "cy", "fay"] { desk.run(["ENROLL {person} +1555900{i}"]) }
  desk.run(["PLACE rex fay", "PLACE tom fay", "INTRODUCE ann rex", "INTRODUCE bo tom"])
  desk
}

fn leave(edit desk: Desk, writer: Name, number: StandIn) {
  desk.state.leave_message(writer, number, desk_secret().cipher().encrypt("hi"), desk.now)
}

fn ids(desk: Desk, person: Name) -> List<Int> {
  desk.state.mail.inbox(desk.state.lines, person, desk.now, 100).map(row => row.0)
}

test "a message is gone at the very moment that its number's rest is over" {
  var desk = rescue()
  leave(edit desk, "ann", first)
  leave(edit desk, "bo", second)
  desk.run(["DISCHARGE rex"])
  desk.now += rest - 1us
  expect ids(desk, "fay") == [1, 2]

  desk.now += 1us
  expect ids(desk, "fay") == [2]
  expect desk.state.clear_message("fay", 1, desk.now) fails :no_message
  desk.run(["INTRODUCE cy tom"])
  expect ids(desk, "fay") == [2]
}

test "the relay holds 100,000 messages, and deleted ones don't count" {
  var desk = rescue()
  leave(edit desk, "ann", first)
  desk.run(["DISCHARGE rex"])
  (lines, words) = (desk.state.lines, desk_secret().cipher().encrypt("hi"))
  var mail = copy desk.state.mail
  message = mail.rows.get(("fay", 1)) else panic("ann left it")
  for _ in 2..100_000 { mail.add("fay", Message { ..message, number: second }) }

  mail.leave(lines, "fay", second, words, desk.now)
  expect mail.leave(lines, "fay", second, words, desk.now) fails :full
  mail.clear(lines, "fay", 2, desk.now)
  mail.leave(lines, "fay", second, words, desk.now)
  expect mail.leave(lines, "fay", second, words, desk.now) fails :full
  mail.leave(lines, "fay", second, words, desk.now + rest)
  expect mail.leave(lines, "fay", second, words, desk.now + rest) fails :full
}

test "the unread are listed by their oldest time as it's shown, then by name, then by number" {
  var desk = rescue()
  for (micros, writer, number) in [
    (5_000, "fay", second),
    (2_000, "bo", second),  // The clock has been set back.
    (2_300, "ann", first),
    (2_600, "fay", first),
    (9_000, "ann", first),
    (1_000, "fay", second),
  ] {
    desk.now = Moment.epoch() + 1us * micros
    leave(edit desk, writer, number)
  }

  expect desk.send("UNREAD").lines() == [
    "OK 4",
    "bo {second} tom 2 1970-01-01T00:00:00.001Z",
    "ann {first} rex 1 1970-01-01T00:00:00.002Z",
    "fay {first} rex 2 1970-01-01T00:00:00.002Z",
    "fay {second} tom 1 1970-01-01T00:00:00.002Z",
  ]
  expect desk.send("UNREAD fay") == "ERR bad"

  // A resting number doesn't take one of the places.
  desk.run(["DISCHARGE tom"])
  expect desk.state.mail.unread(desk.state.lines, 1).map(row => row.person) == ["ann"]
}
