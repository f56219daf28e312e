import ./desk { Desk }

test "a malformed request is told so" {
  var desk = Desk.new()
  expect desk.send(each("", "HELLO", "pool")) == "ERR unknown"
  expect desk.send(each("ADD", "ADD 15550100", "POOL all", "ENROLL ann", "ENROLL ann 5"))
    == "ERR bad"
}

test "a name can't carry a number" {
  var desk = Desk.new()
  expect desk.send("ENROLL ann-5550199 +15550199") == "ERR bad"
}

test "a name and a number each belong to one person" {
  var desk = Desk.after(["ENROLL ann +15559001", "ENROLL bo +15559002"])
  expect desk.send("ENROLL ann +15559003") == "ERR taken"
  expect desk.send("ENROLL cy +15559001") == "ERR taken"
  expect desk.send("REKEY bo +15559001") == "ERR taken"
  expect desk.send("REKEY cy +15559003") == "ERR missing"

  expect desk.send("REKEY ann +15559003").starts_with("OK ")
  expect desk.send("ENROLL cy +15559001").starts_with("OK ")
}

test "each enrollment and each rekeying makes a new key" {
  var desk = Desk.new()
  first = desk.send("ENROLL ann +15559001")
  second = desk.send("REKEY ann +15559001")
  expect first.size == "OK ".size + 32 and second.size == first.size and second != first
}

test "nobody's own number is also a stand-in" {
  var desk = Desk.after(["ADD +15550100", "ENROLL ann +15559001"])
  expect desk.send("ADD +15559001") == "ERR taken"
  expect desk.send("ENROLL bo +15550100") == "ERR taken"
  expect desk.send("REKEY ann +15550100") == "ERR taken"
}
