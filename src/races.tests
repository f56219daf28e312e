// Clients act at the same time, and all that they're sent has to be what the model gives for some
// order of their requests.
import server/scenarios
import ./call_model { Exchange, Step, Transcript }
import ./clients { Clients, own_number }
import ./scene { with_relay }

with scenarios

// Rex is at di's, and kit is at ed's. Everyone is signed in on a connection with their own name.
const rescue: List<Text> = [
  "ann> PHONE ann 1",
  "bo> PHONE bo 1",
  "cy> PHONE cy 1",
  "di> PHONE di 1",
  "ed> PHONE ed 1",
  "desk> PLACE rex di",
  "desk> PLACE kit ed",
  "desk> INTRODUCE ann rex",
  "desk> INTRODUCE bo rex",
]

const ringing: List<Text> = ["ann> DIAL +15550100"]
const talking: List<Text> = ["ann> DIAL +15550100", "di> ANSWER +15550100"]

// These show what a race has left behind, such as half of a call.
const aftermath: List<Text> = [
  "di> ANSWER +15550100",
  "ed> ANSWER +15550100",
  "ann> SAY again",
  "di> SAY again",
  "ann> DIAL +15550100",
  "bo> DIAL +15550101",
  "desk> INTRODUCE cy rex",
]

fn step(text: Str) -> Step {
  (connection, line) = text.cut_text("> ")
  Step { connection, line: line else panic("a step is `connection> line`") }
}

fn orders(steps: [Step]) -> List<List<Step>> {
  if steps.is_empty() { return [[]] }
  steps.flat_map(first => orders(steps.filter(other => other != first)).map(rest => [first] + rest))
}

// A phone that's signed out loses the lines that were still waiting for it (README.md).
fn agrees(sent: Transcript, expected: Transcript) -> Bool {
  bye = "BYE signed_out\n"
  sent.size == expected.size and sent.all((connection, text) => {
    whole = expected.get(connection) else return false
    start = text.strip_suffix(bye) else return text == whole
    whole.ends_with(bye) and whole[..whole.size - bye.size].starts_with(start)
  })
}

// Keeps the models in which some order of these steps gives what was sent.
fn explaining(models: [Exchange], steps: [Step], sent: Transcript) -> List<Exchange> {
  var kept = List<Exchange>()
  for model in models {
    for order in orders(steps) {
      var next = copy model
      if agrees(sent, next.play(order)) { kept.push(next) }
    }
  }

  unexplained = if kept.is_empty() { sent } else { none }
  expect unexplained is none
  kept
}

fn race(before: [Text], racers: [Str], afterward: [Text] = aftermath) {
  with_relay(() => {
    var clients = Clients.new(own_number), models: List<Exchange> = [Exchange.new()]
    clients.add_desk("desk-b")
    for line in rescue + before {
      models = explaining(models, [step(line)], clients.take_together([step(line)]))
    }

    steps = racers.map(line => step(line))
    models = explaining(models, steps, simulate(only: [], () => clients.take_together(steps)))
    for line in afterward {
      if not clients.is_open(step(line).connection) { continue }
      models = explaining(models, [step(line)], clients.take_together([step(line)]))
    }
  })
}

const changes: List<Text> = [
  "desk> END ann rex",
  "desk> DISCHARGE rex",
  "desk> MOVE rex ed",
  "desk> REKEY ann",
  "desk> REKEY di",
  "desk> REMOVE ann",
]

test "a change races with dialing" {
  race([], [each(changes), "ann> DIAL +15550100", "bo> DIAL +15550101"])
}

test "a change races with answering" {
  race(ringing, [each(changes), "di> ANSWER +15550100", each("ann> SAY hi", "ann> HANGUP")])
}

test "a change races with speech" {
  race(talking, [each(changes), "ann> SAY hi", each("di> SAY hello", "di> DROP")])
}

test "a hang-up that names its call races with that call's end, and with the next caller" {
  ending = each("ann> HANGUP +15550100", "ann> DROP", "desk> END ann rex", "desk> REMOVE ann")
  race(each(ringing, talking), [ending, "bo> DIAL +15550101", "di> HANGUP +15550100"])
}

test "a rekeying races with a sign-in by the old key, and a call" {
  race(each([], talking), [
    "desk> REKEY di",
    "thief> PHONE di 1",
    each("ann> DIAL +15550100", "ann> SAY hi"),
  ])
}

test "a removal races with a sign-in by the old key, and a call to its phone" {
  race(each([], talking), [
    "desk> REMOVE ann",
    "thief> PHONE ann 1",
    each("di> DIAL +15550100", "di> SAY hi"),
  ])
}

test "a removal races with another coordinator's change to the same person, and with their phone" {
  other = each(
    "desk-b> REMOVE ann",
    "desk-b> ENROLL ann",
    "desk-b> REKEY ann",
    "desk-b> INTRODUCE ann kit",
    "desk-b> MOVE rex ann",
    "desk-b> PLACE tom ann",
  )
  afterward: List<Text> = ["desk> INTRODUCE ann rex", "di> INBOX"]
  race([], ["desk> REMOVE ann", other, "ann> TEXT +15550100 hi"], afterward + aftermath)
}

test "two sign-ins of one phone race with a call" {
  race([], ["first> PHONE di 1", "second> PHONE di 1", "ann> DIAL +15550100"])
}

test "two coordinators race with each other and with a call" {
  other = each(
    "desk-b> END ann rex",
    "desk-b> MOVE rex cy",
    "desk-b> INTRODUCE cy rex",
    "desk-b> REKEY ed",
  )
  (before, request) = each((List<Text>(), "ann> DIAL +15550100"), (talking, "ann> SAY hi"))
  race(before, [each(changes), other, request])
}

test "one coordinator's review doesn't cut a call that another has just allowed" {
  race([], ["desk> END bo rex", "desk-b> INTRODUCE cy kit", "cy> DIAL +15550100"])
}

const texted: List<Text> = ["ann> TEXT +15550100 first", "di> TEXT +15550100 second"]
const inboxes: List<Text> = ["ann> INBOX", "di> INBOX", "ed> INBOX"]

test "a change races with messages both ways" {
  race(texted, [each(changes), "ann> TEXT +15550100 third", "di> TEXT +15550100 fourth"], inboxes)
}

test "a change races with reading and clearing" {
  race(texted, [each(changes), each("di> INBOX", "di> CLEAR 1"), "ann> CLEAR 1"], inboxes)
}
