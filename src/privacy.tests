// Plays one history on two real relays, whose people have different numbers.
import sim
import server/scenarios
import ./call_model { Exchange, Step }
import ./clients { Clients, own_number }
import ./model
import ./scene { with_relay }

with scenarios

// These differ from `own_number`'s in their length, their order and when they change.
fn other_number(person: Str, rekeyings: Int) -> Text {
  "+44{999 - Int(person[0])}{"7".repeat(1 + person[0] % 5)}0{rekeyings}"
}

// Among the random steps are guesses at a number, which are right in the first world only.
fn random_history() -> List<Step> {
  var exchange = Exchange.new()
  var steps = model.people.map(person => Step { connection: person, line: "PHONE {person} 1" })
  for line in ["PLACE rex di", "PLACE kit ed", "INTRODUCE ann rex", "INTRODUCE bo kit"] {
    steps.push(Step { connection: "desk", line })
  }

  _ = exchange.play(steps)
  for n in 0..60 {
    step = exchange.random_step("phone-{n}")
    guess = own_number(sim.one_of(model.people), 0)
    if step.line.starts_with("PHONE") {
      steps.push(Step { connection: "stranger-{n}", line: "PHONE {guess} wrong" })
    } else if step.connection != "desk" and Sim.below(4) == 0 {
      steps.push(Step { ..step, line: "{sim.one_of(["DIAL", "ANSWER", "HANGUP"])} {guess}" })
    }

    _ = exchange.play([step])
    steps.push(step)
  }

  steps
}

fn all_that_is_sent(steps: [Step], take numbers: fn(Str, Int) -> Text) -> Text {
  var sent = ""
  with_relay(() => {
    var clients = Clients.new(copy numbers)
    for step in steps { sent.add("{clients.take_together([step])}\n") }
    sent.add("{clients.keys()}")
  })

  sent
}

test "every connection is sent the same, whatever the people's own numbers are" (_run: u32) {
  steps = random_history()
  first = sim.in_own_run(() => all_that_is_sent(steps, own_number).into_bytes())
  expect all_that_is_sent(steps, other_number) == first.utf8_lossy()
}
