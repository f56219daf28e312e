// What the log says of the coordinators' changes, through the real main.
import server/scenarios { checkpoint, Checkpoint, close, set_disk_fault, wait, write_bytes }
import ./call_model { Exchange, Step }
import ./clients { Clients, own_number }
import ./model { people }
import ./rescue { with_rescue }
import ./scene { send, token, with_relay }

with scenarios

fn trail(since: Checkpoint) -> List<Text> {
  since.log_lines().filter(line => line.contains("cora") or line.contains("dana"))
}

test "a rekeying or a move adds one line to the log, with no number, key or token" {
  with_rescue(["INTRODUCE ann rex"], _ => {
    since = checkpoint()
    key = send("desk", "REKEY fay +19998887777").strip_prefix("OK ") else panic("no key")
    expect send("desk", "MOVE rex gus\nMOVE rex gus") == "OK 1\nann kept +15550100\nOK 0"
    expect send("desk", "REKEY zed +19998886666\nMOVE rex zed") == "ERR no_person\nERR no_person"
    expect send("desk", "REKEY ann +19998887777\nREKEY ann 5") == "ERR taken\nERR bad"
    expect since.log_lines() == [
      "coordinator cora sent REKEY fay and got OK",
      "coordinator cora sent MOVE rex gus and got OK",
      "coordinator cora sent MOVE rex gus and got OK",
    ]

    for hidden in ["9998887777", "9998886666", key, token] { expect not since.was_logged(hidden) }
  })
}

test "a rekeying or a move that gets ERR down is logged, since it may have been saved" {
  with_rescue(["INTRODUCE ann rex"], _ => {
    since = checkpoint()
    set_disk_fault(each(:full, :error))
    expect send("desk", "REKEY fay +19998887777") == "ERR down"
    expect send("desk", "MOVE rex gus") == "ERR down"
    expect trail(since) == [
      "coordinator cora sent REKEY fay and got ERR down",
      "coordinator cora sent MOVE rex gus and got ERR down",
    ]

    expect not since.was_logged("9998887777")
  })
}

test "the log names the coordinator who sent it, even if they leave before it's saved" {
  with_rescue(
    ["INTRODUCE ann rex"],
    ["COORDINATORS=cora:{token},dana:another-long-test-token"],
    _ => {
      since = checkpoint()
      expect send("other", "COORDINATOR another-long-test-token") == "OK"
      set_disk_fault(:slow(3s))
      expect write_bytes("other", "MOVE rex gus\n", 1s).bytes() == ""
      close("other")
      wait(1m)
      expect trail(since) == ["coordinator dana sent MOVE rex gus and got OK"]
    },
  )
}

test "on random histories, the log has each rekeying and move that was accepted, and no more" (
  _run: u32,
) {
  with_relay(() => {
    var clients = Clients.new(own_number), exchange = Exchange.new()
    var steps = people.map(person => Step { connection: person, line: "PHONE {person} 1" })
    for line in ["PLACE rex di", "PLACE kit ed"] { steps.push(Step { connection: "desk", line }) }

    for n in 0..80 {
      step = copy (steps.get(n) else exchange.random_step("phone-{n}"))
      _ = exchange.play([step])
      since = checkpoint()
      reply = clients.take_together([step]).get("desk") else ""
      is_due = step.line.words().first() is some("REKEY" | "MOVE") and reply.starts_with("OK")
      expect since.log_lines()
        == if is_due { ["coordinator cora sent {step.line} and got OK"] } else { [] }
    }
  })
}
