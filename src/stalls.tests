// Phones that stop reading, for each way that one can fall behind.
import server/scenarios { checkpoint, send_sigterm, wait, write_bytes, write_bytes_until }
import ./rescue { with_rescue }
import ./scene { receive, send }

with scenarios

// How much the simulated network holds for a client that isn't reading.
const network_buffer = 64 << 10

type Flood = speech | rings | replies | refusals | replies_then_junk | replies_then_long_line

// Leaves the relay with more for fay's phone than the network holds.
fn stall(flood: Flood) {
  match flood {
    :speech => {
      expect send("ann", "DIAL +15550100") == "OK"
      expect send("fay", "ANSWER +15550100").ends_with("OK")
      repeat_until_busy("SAY {"w".repeat(4_000)}")
    }
    :rings => repeat_until_busy("DIAL +15550100\nHANGUP\n".repeat(200).trim_end())
    :replies => send_without_reading("fay", "LINES\n".repeat(6_000))
    :refusals => send_without_reading("fay", "SAY\n".repeat(14_000))

    // These end with a line that closes the connection, while replies are still waiting.
    :replies_then_junk => send_without_reading("fay", "LINES\n".repeat(2_650) + "JUNK\nJUNK\n")
    :replies_then_long_line =>
      send_without_reading("fay", "LINES\n".repeat(2_650) + "x".repeat(5_000))
  }
}

fn repeat_until_busy(requests: Str) {
  while not send("ann", requests).contains("ERR busy") {}
}

fn send_without_reading(phone: Str, requests: Str) {
  _ = write_bytes_until(phone, requests, 0s, _ => true)
  wait(1s)
}

test "a phone that's signed out is disconnected, however far behind it is" {
  with_rescue(["INTRODUCE ann rex"], rescue => {
    stall(each(Flood.all))
    (connection, line) = each(("desk", "REKEY fay +15559777"), ("new", rescue.sign_ins["fay"]))
    expect send(connection, line).starts_with("OK")
    wait(2s)

    // It finds only what was already on its way.
    rest = write_bytes_until("fay", "", 10s, reply => reply.is_closed())
    expect rest.is_closed() and rest.bytes().size <= network_buffer
  })
}

test "a removed phone is disconnected, however far behind it is" {
  with_rescue(["INTRODUCE ann rex"], _ => {
    stall(each(Flood.all))
    expect send("desk", "MOVE rex gus\nREMOVE fay") == "OK 1\nann kept +15550100\nOK 0"
    wait(2s)
    rest = write_bytes_until("fay", "", 10s, reply => reply.is_closed())
    expect rest.is_closed() and rest.bytes().size <= network_buffer
  })
}

test "a phone that has signed in elsewhere leaves no message that it had sent ahead" {
  with_rescue(["INTRODUCE ann rex"], rescue => {
    expect send("ann", "TEXT +15550100 {"w".repeat(500)}\n".repeat(20).trim_end()).count("OK") == 20

    // The last of these listings overfills the network, so the TEXT is next when fay reads on.
    _ = receive("fay")
    send_without_reading("fay", "INBOX\n".repeat(6) + "TEXT +15550100 hi\n")
    expect send("new", rescue.sign_ins["fay"]) == "OK"
    rest = receive("fay")
    expect rest.count("OK 20") == 6 and rest.ends_with("BYE signed_out")
    expect send("ann", "INBOX") == "OK 0"
  })
}

test "a phone stays signed in, however far behind it is" {
  with_rescue(["INTRODUCE ann rex"], _ => {
    flood = each(Flood.all)
    stall(flood)
    wait(2h, jumps: 10)

    // It's sent the rest once it reads, and only its own last line can close the connection.
    rest = write_bytes("fay", "", 10s)
    expect rest.bytes().size > network_buffer
    expect rest.is_closed() == (flood is :replies_then_junk | :replies_then_long_line)
  })
}

test "a ring ends on time, though neither phone is reading" {
  with_rescue(["INTRODUCE ann rex"], _ => {
    expect send("desk", "PLACE kit ann\nINTRODUCE bo kit") == "OK\nOK +15550101"
    expect send("ann", "DIAL +15550100") == "OK"
    expect send("fay", "LINES").starts_with("RING")
    for phone in ["ann", "fay"] { send_without_reading(phone, "LINES\n".repeat(6_000)) }

    // Both tasks are stuck in a write, with nothing waiting in their outboxes.
    wait(57s)
    expect send("bo", "DIAL +15550101") == "ERR busy"
    wait(1s)
    expect send("bo", "DIAL +15550101") == "OK"
    expect receive("ann").contains("\nUNANSWERED +15550100\nRING +15550101 kit\n")
    expect receive("fay").contains("\nHUNGUP +15550100\n")
  })
}

test "a phone that's far behind doesn't hold up a shutdown" {
  with_rescue(["INTRODUCE ann rex"], _ => {
    stall(each(Flood.all))
    since = checkpoint()
    send_sigterm()
    expect since.exit_codes() == [0]
    expect checkpoint().at - since.at < 5_000
  })
}
