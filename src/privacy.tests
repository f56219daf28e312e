// Plays one history on two real relays, whose people have different numbers.
import sim
import server/scenarios { checkpoint, stored_rows }
import ./call_model { Exchange, Step }
import ./clients { Clients, own_number }
import ./model
import ./scene { other_secret, secret, with_relay }

with scenarios

// These differ from `own_number`'s in their length, their order and when they change.
fn other_number(person: Str, rekeyings: Int) -> Text {
  "+44{999 - Int(person[0])}{"7".repeat(1 + person[0] % 5)}0{rekeyings}"
}

// These change just when `own_number`'s do, since a removed person's brings their rests with it.
fn number_in_step(person: Str, rekeyings: Int) -> Text { other_number(person, rekeyings / 2) }

fn other_numbers_for(steps: [Step]) -> fn(Str, Int) -> Text {
  if steps.any(step => step.line.starts_with("ENROLL")) { number_in_step } else { other_number }
}

// Among the random steps are guesses at a number, which are right in the first world only.
fn random_history() -> List<Step> {
  var exchange = Exchange.new()
  var steps = model.people.map(person => Step { connection: person, line: "PHONE {person} 1" })
  for line in ["PLACE rex di", "PLACE kit ed", "INTRODUCE ann rex", "INTRODUCE bo kit"] {
    steps.push(Step { connection: "desk", line })
  }

  _ = exchange.play(steps)
  for n in 0..72 {
    step = exchange.random_step("phone-{n}")
    guess = own_number(sim.one_of(model.people), 0)
    if step.line.starts_with("PHONE") {
      steps.push(Step { connection: "stranger-{n}", line: "PHONE {guess} wrong" })
    } else if step.connection != "desk" and Sim.below(4) == 0 {
      line = sim.one_of(["DIAL {guess}", "ANSWER {guess}", "HANGUP {guess}", "TEXT {guess} hi"])
      steps.push(Step { ..step, line })
    }

    _ = exchange.play([step])
    steps.push(step)
  }

  steps
}

fn all_that_is_sent(steps: [Step], take numbers: fn(Str, Int) -> Text) -> Text {
  var sent = ""
  with_relay(() => {
    var clients = Clients.new(copy numbers)
    for step in steps { sent.add("{clients.take_together([step])}\n") }
    sent.add("{clients.keys()}")
  })

  sent
}

test "every connection is sent the same, whatever the people's own numbers are" (_run: u32) {
  steps = random_history()
  first = sim.in_own_run(() => all_that_is_sent(steps, own_number).into_bytes())
  expect all_that_is_sent(steps, other_numbers_for(steps)) == first.utf8_lossy()
}

// Each field that's saved after any of the steps, and each word of the log.
fn all_that_is_kept(steps: [Step], take numbers: fn(Str, Int) -> Text, key: Str) -> Set<Text> {
  kept = sim.in_own_run(() => {
    var text = ""
    with_relay(["NUMBER_SECRET={key}"], () => {
      since = checkpoint()
      var clients = Clients.new(copy numbers)
      for step in steps {
        _ = clients.take_together([step])
        for row in stored_rows() { text.add("{row.key} {row.value} ") }
      }

      text.add(since.log_lines().join(" "))
    })

    text.into_bytes()
  })

  // A row's value is JSON, so its quotes part its fields.
  Set.of(kept.utf8_lossy().replace(`"`, " ").words().map(word => "{word}"))
}

// Anything else that changes with a number would let a guess be tested without the secret.
test "whatever is kept that depends on a number also depends on the secret" (_run: u32) {
  steps = random_history().filter(step => step.connection == "desk")
  kept = all_that_is_kept(steps, own_number, secret)
  about_numbers = kept.difference(all_that_is_kept(steps, other_numbers_for(steps), secret))
  expect about_numbers.size >= model.people.size
  expect about_numbers.intersection(all_that_is_kept(steps, own_number, other_secret)).keys() == []
}

// The messages pass through a move and a discharge, and one of them is cleared.
fn steps_with_words(words: Str) -> List<Step> {
  [
    ("desk", "PLACE rex di"),
    ("desk", "INTRODUCE ann rex"),
    ("ann", "PHONE ann 1"),
    ("di", "PHONE di 1"),
    ("ann", "TEXT +15550100 {words}"),
    ("di", "TEXT +15550100 {words}"),
    ("di", "INBOX"),
    ("desk", "MOVE rex ed"),
    ("ann", "CLEAR 1"),
    ("desk", "DISCHARGE rex"),
  ].map(((connection, line)) => Step { connection, line })
}

test "whatever is kept that depends on a message's words also depends on the secret" {
  (steps, other_steps) = (steps_with_words("Come on Sunday"), steps_with_words("Come on Monday"))
  kept = all_that_is_kept(steps, own_number, secret)
  about_words = kept.difference(all_that_is_kept(other_steps, own_number, secret))
  expect about_words.size >= 2
  expect about_words.intersection(all_that_is_kept(steps, own_number, other_secret)).keys() == []
}
