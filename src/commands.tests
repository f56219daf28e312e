import ./desk { Desk, rest }

test "a malformed request is told so" {
  var desk = Desk.new()
  expect desk.send(each("", "HELLO", "pool")) == "ERR unknown"
  expect desk.send(each("ADD", "ADD 15550100", "POOL all", "ENROLL ann", "ENROLL ann 5"))
    == "ERR bad"
}

test "a name can't carry a number" {
  var desk = Desk.new()
  expect desk.send("ENROLL ann-5550199 +15550199") == "ERR bad"
}

test "a name and a number each belong to one person" {
  var desk = Desk.after(["ENROLL ann +15559001", "ENROLL bo +15559002"])
  expect desk.send("ENROLL ann +15559003") == "ERR taken"
  expect desk.send("ENROLL cy +15559001") == "ERR taken"
  expect desk.send("REKEY bo +15559001") == "ERR taken"
  expect desk.send("REKEY cy +15559003") == "ERR no_person"

  expect desk.send("REKEY ann +15559003").starts_with("OK ")
  expect desk.send("ENROLL cy +15559001").starts_with("OK ")
}

test "each enrollment and each rekeying makes a new key" {
  var desk = Desk.new()
  first = desk.send("ENROLL ann +15559001")
  second = desk.send("REKEY ann +15559001")
  expect first.size == "OK ".size + 32 and second.size == first.size and second != first
}

test "nobody's own number is also a stand-in" {
  var desk = Desk.after(["ADD +15550100", "ENROLL ann +15559001"])
  expect desk.send("ADD +15559001") == "ERR taken"
  expect desk.send("ENROLL bo +15550100") == "ERR taken"
  expect desk.send("REKEY ann +15550100") == "ERR taken"
}

// Two numbers, the adopters ann, bo and cy, and the homes fay (with rex and tom) and gus (with
// kit).
fn rescue() -> Desk {
  var desk = Desk.after(["ADD +15550100", "ADD +15550101"])
  for i, person in ["ann", "bo", "cy", "fay", "gus"] { desk.run(["ENROLL {person} +1555900{i}"]) }
  desk.run(["PLACE rex fay", "PLACE tom fay", "PLACE kit gus"])
  desk
}

test "people who have nobody in common share a number" {
  var desk = rescue()
  expect desk.send("INTRODUCE ann rex") == "OK +15550100"
  expect desk.send("INTRODUCE bo kit") == "OK +15550100"
}

test "each of a person's introductions has its own number, even with the same home" {
  var desk = rescue()
  expect desk.send("INTRODUCE ann rex") == "OK +15550100"
  expect desk.send("INTRODUCE ann tom") == "OK +15550101"
  expect desk.send("LINES fay")
    == "OK 2\n+15550100 foster rex ann live\n+15550101 foster tom ann live"
}

test "a foster who is also an adopter doesn't use one number for both" {
  var desk = rescue()
  expect desk.send("INTRODUCE ann rex") == "OK +15550100"
  expect desk.send("INTRODUCE fay kit") == "OK +15550101"
}

test "an introduction is refused if each has a free number but they have none in common" {
  var desk = rescue()
  desk.run(["PLACE pip cy", "INTRODUCE bo kit", "INTRODUCE bo rex", "INTRODUCE ann pip"])
  expect desk.send("LINES ann") == "OK 1\n+15550100 adopter pip cy live"
  expect desk.send("LINES fay") == "OK 1\n+15550101 foster rex bo live"
  expect desk.send("INTRODUCE ann tom") == "ERR exhausted"

  desk.run(["ADD +15550102"])
  expect desk.send("INTRODUCE ann tom") == "OK +15550102"
}

test "repeating an introduction takes no second number" {
  var desk = rescue()
  for _ in 0..3 { expect desk.send("INTRODUCE ann rex") == "OK +15550100" }
  expect desk.send("LINES ann") == "OK 1\n+15550100 adopter rex fay live"
}

test "a request about the wrong person or animal is told why" {
  var desk = rescue()
  expect desk.send(each("INTRODUCE zed rex", "PLACE pip zed", "LINES zed")) == "ERR no_person"
  expect desk.send("INTRODUCE ann pip") == "ERR no_animal"
  expect desk.send("INTRODUCE fay rex") == "ERR own_animal"
  expect desk.send("PLACE rex gus") == "ERR taken"
}

test "an ended introduction's number rests for its two people, and for nobody else" {
  var desk = rescue()
  desk.run(["INTRODUCE ann rex", "END ann rex"])
  expect desk.send("LINES ann")
    == "OK 1\n+15550100 adopter rex fay resting 1970-01-02T00:00:00.000Z"
  expect desk.send("INTRODUCE ann kit") == "OK +15550101"
  expect desk.send("INTRODUCE bo rex") == "OK +15550101"
  expect desk.send("INTRODUCE cy kit") == "OK +15550100"
}

test "a number is free at the very moment that its rest is over" {
  var desk = rescue()
  desk.run(["INTRODUCE ann rex", "INTRODUCE bo rex", "END ann rex"])
  desk.now += rest - 1ms
  expect desk.send("INTRODUCE cy rex") == "ERR exhausted"
  desk.now += 1ms
  expect desk.send("LINES ann") == "OK 0"
  expect desk.send("INTRODUCE cy rex") == "OK +15550100"
}

test "only the same two people, about the same animal, can take up a resting number" {
  var desk = rescue()
  desk.run(["INTRODUCE ann rex", "INTRODUCE bo rex", "END ann rex"])
  expect desk.send("INTRODUCE ann tom") == "ERR exhausted"
  expect desk.send("INTRODUCE ann rex") == "OK +15550100"
}

test "ending an introduction twice doesn't lengthen its rest, or end the number's next one" {
  var desk = rescue()
  desk.run(["INTRODUCE ann rex", "END ann rex"])
  desk.now += rest - 1ms
  expect desk.send("END ann rex") == "ERR not_introduced"
  desk.now += 1ms
  expect desk.send("INTRODUCE bo rex") == "OK +15550100"
  expect desk.send(each("END ann rex", "END fay rex")) == "ERR not_introduced"
  expect desk.send("LINES fay") == "OK 1\n+15550100 foster rex bo live"
}

test "discharging an animal ends its introductions, and no others" {
  var desk = rescue()
  desk.run(["INTRODUCE ann rex", "INTRODUCE bo tom"])
  expect desk.send("DISCHARGE rex") == "OK 1"
  expect desk.send("LINES fay")
    == "OK 2\n+15550100 foster rex ann resting 1970-01-02T00:00:00.000Z\n+15550101 foster tom bo live"
  expect desk.send(each("INTRODUCE cy rex", "DISCHARGE rex", "END ann rex")) == "ERR no_animal"
}

test "when an animal moves, its adopters keep their numbers and the old home's rest" {
  var desk = rescue()
  desk.run(["INTRODUCE ann rex", "INTRODUCE bo tom"])
  expect desk.send("MOVE rex gus") == "OK 1\nann kept +15550100"
  expect desk.send("LINES ann") == "OK 1\n+15550100 adopter rex gus live"
  expect desk.send("LINES gus") == "OK 1\n+15550100 foster rex ann live"
  expect desk.send("LINES bo") == "OK 1\n+15550101 adopter tom fay live"
  expect desk.send("INTRODUCE cy tom") == "ERR exhausted"
  expect desk.send("INTRODUCE cy rex") == "OK +15550101"
}

test "an adopter is renumbered if their number is live or resting at the new home" {
  var desk = rescue()
  desk.run(["INTRODUCE ann rex", "INTRODUCE bo kit"])
  if each(false, true) { desk.run(["END bo kit"]) }
  expect desk.send("MOVE rex gus") == "OK 1\nann renumbered +15550101"
  expect desk.send("LINES ann")
    == "OK 2\n+15550100 adopter rex fay resting 1970-01-02T00:00:00.000Z\n+15550101 adopter rex gus live"
}

test "an adopter who can keep their number doesn't lose it to one who can't" {
  var desk = rescue()
  desk.run(["INTRODUCE ann rex", "INTRODUCE bo rex", "INTRODUCE cy kit"])
  expect desk.send("MOVE rex gus") == "OK 2\nbo kept +15550101\nann ended exhausted"
  expect desk.send("END ann rex") == "ERR not_introduced"
}

// The fourth number for ann and the third for bo would have carried both (README.md).
test "a move renumbers in order, even if another choice would have carried everyone" {
  var desk = rescue()
  desk.run(["ADD +15550102", "ADD +15550103", "ENROLL di +15559005", "ENROLL ed +15559006"])
  desk.run(["INTRODUCE cy kit", "INTRODUCE di kit", "INTRODUCE ann rex", "INTRODUCE bo rex"])

  // Bo takes the fourth number too, at a home whose first three are in use.
  desk.run(["PLACE pip ed", "INTRODUCE cy pip", "INTRODUCE di pip", "INTRODUCE fay pip"])
  expect desk.send("INTRODUCE bo pip") == "OK +15550103"

  expect desk.send("MOVE rex gus") == "OK 2\nann renumbered +15550102\nbo ended exhausted"
}

test "an animal that comes back from a weekend away keeps its numbers" {
  var desk = rescue()
  desk.run(["INTRODUCE ann rex", "MOVE rex gus"])
  expect desk.send("MOVE rex fay") == "OK 1\nann kept +15550100"
  expect desk.send("LINES fay") == "OK 1\n+15550100 foster rex ann live"
}

test "an adopter who takes the animal in isn't introduced to themself" {
  var desk = rescue()
  desk.run(["INTRODUCE ann rex", "INTRODUCE bo rex"])
  expect desk.send("MOVE rex ann") == "OK 2\nbo kept +15550101\nann ended own_animal"
}

test "a move to the same home, or to an unknown one, changes nothing" {
  var desk = rescue()
  desk.run(["INTRODUCE ann rex"])
  expect desk.send("MOVE rex fay") == "OK 0"
  expect desk.send("MOVE rex zed") == "ERR no_person"
  expect desk.send("MOVE pip gus") == "ERR no_animal"
  expect desk.send("LINES ann") == "OK 1\n+15550100 adopter rex fay live"
}

test "usage puts those who hold the most numbers first, and counts a resting one until it's free" {
  var desk = rescue()
  expect desk.send("USAGE") == "OK 0"
  desk.run(["INTRODUCE bo rex", "INTRODUCE ann tom", "END bo rex"])
  expect desk.send("USAGE").lines() == [
    "OK 3",
    "fay live=1 resting=1 free=0",
    "ann live=1 resting=0 free=1",
    "bo live=0 resting=1 free=1",
  ]

  desk.now += rest
  expect desk.send("USAGE") == "OK 2\nann live=1 resting=0 free=1\nfay live=1 resting=0 free=1"
}

test "a shortened ranking keeps the heaviest, wherever their names come" {
  var desk = rescue()
  desk.run(["INTRODUCE ann kit", "INTRODUCE bo kit", "INTRODUCE cy rex"])
  expect usage.heaviest(desk.state.lines, desk.now, 2).map(row => row.person) == ["gus", "ann"]
}
