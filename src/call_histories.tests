// Compares all that the real relay sends, to every phone and desk, with the model of calls.
import sim
import server/scenarios { move_clock, wait }
import ./call_model { Exchange, Step }
import ./clients { Clients, own_number }
import ./desk { rest }
import ./model { people }
import ./scene { send, with_relay }

with scenarios

// The model's steps take no time, and the relay's take under a minute in all. So for both, a ring
// outlasts one pause and ends in its second.
const ring_time = 150s
const pause = 80s

fn take_step(edit clients: Clients, edit exchange: Exchange, step: Step) {
  expect clients.take_together([step]) == exchange.play([step])
}

// Signs in everyone's phone on a connection that's named after them, and makes these requests.
fn set_up(edit clients: Clients, edit exchange: Exchange, requests: [Str]) {
  for person in people {
    take_step(edit clients, edit exchange, Step { connection: person, line: "PHONE {person} 1" })
  }

  for line in requests {
    take_step(edit clients, edit exchange, Step { connection: "desk", line })
  }
}

test "every phone is sent just what the model says, on random histories" (_run: u32) {
  with_relay(["--rest-days", "1", "--ring-seconds", "{ring_time.seconds()}"], () => {
    var clients = Clients.new(own_number), exchange = Exchange.new()
    set_up(edit clients, edit exchange, [
      "PLACE rex di", "PLACE kit ed", "INTRODUCE ann rex", "INTRODUCE bo rex", "INTRODUCE cy kit",
    ])

    for n in 0..120 {
      if Sim.below(20) == 0 {
        move_clock(rest / 2)
        exchange.pass(rest / 2)
      }

      if Sim.below(8) == 0 {
        expect send("desk", "POOL").starts_with("OK")  // A silent desk would be disconnected.
        wait(pause)
        expect clients.take_together([]) == exchange.wait(pause, ring_time)
      }

      take_step(edit clients, edit exchange, exchange.random_step("phone-{n}"))
    }
  })
}
