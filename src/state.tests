// These tests break the store's rules on purpose, which the commands never do.
import ./desk { broken_rule, Desk, rest }

const number = "+15550100"

// Each of these rescues has the one number, and rex at fay's.
fn state_after(requests: [Str]) -> State {
  var desk = Desk.after(["ADD {number}"])
  for i, person in ["ann", "bo", "fay", "gus"] { desk.run(["ENROLL {person} +1555900{i}"]) }
  desk.run(["PLACE rex fay"])
  desk.run(requests)
  desk.state
}

test "a live or resting number can't be handed to another adopter" {
  var before = state_after(["INTRODUCE ann rex"])
  if each(false, true) { before.end("ann", "rex", Moment.epoch() + rest) }

  var after = copy before
  if after.lines.number_for("ann", "rex") is not none {
    after.end("ann", "rex", Moment.epoch() + rest)
  }

  _ = after.introduce("bo", "rex", Moment.epoch() + rest)
  expect broken_rule(before, after, Moment.epoch())
    == "a number that's live or resting isn't given to a stranger"
}

test "a resting number can't be taken up by someone else of the same name" {
  before = state_after(["INTRODUCE ann rex", "END ann rex"])
  var after = copy before
  after.lines.admit(each("ann", "fay"))
  expect after.introduce("ann", "rex", Moment.epoch()) fails :exhausted

  _ = after.introduce("ann", "rex", Moment.epoch() + rest)
  expect broken_rule(before, after, Moment.epoch())
    == "a number that's live or resting isn't given to a stranger"
}

test "an introduction can't end without a rest" {
  before = state_after(["INTRODUCE ann rex"])
  var after = copy before
  after.end("ann", "rex", Moment.epoch())
  expect broken_rule(before, after, Moment.epoch())
    == "a number that's live or resting isn't given to a stranger"
}

test "only a removal deletes a line that's resting" {
  before = state_after(["INTRODUCE ann rex", "END ann rex"])
  var after = copy before
  after.lines.forget("ann")
  expect broken_rule(before, after, Moment.epoch())
    == "a number that's live or resting isn't given to a stranger"
}

test "an animal can't leave its introductions behind" {
  before = state_after(["INTRODUCE ann rex"])
  var after = copy before
  if each(false, true) {
    after.animals.remove("rex")
  } else {
    after.animals.put("rex", Animal { home: "gus" })
  }

  expect broken_rule(before, after, Moment.epoch()) == "calls about an animal go to its home"
}

test "nobody can be introduced to a home that doesn't have the animal" {
  before = state_after([])
  var after = copy before
  _ = after.lines.open(
    Introduction { adopter: "ann", foster: "gus", animal: "rex" },
    Moment.epoch(),
  )
  expect broken_rule(before, after, Moment.epoch()) == "calls about an animal go to its home"
}

test "a line can't lead back to its own person" {
  before = state_after([])
  var after = copy before
  _ = after.lines.open(
    Introduction { adopter: "fay", foster: "fay", animal: "rex" },
    Moment.epoch(),
  )
  expect broken_rule(before, after, Moment.epoch())
    == "the two lines of an introduction lead to each other"
}
