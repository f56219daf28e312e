// These tests run the real main on a simulated network, disk and clock.
import tasks
import server/scenarios {
  checkpoint, day, move_clock, power_loss, send_sigterm, start, write_bytes,
}

with scenarios

const token = "a-token-for-the-tests"

fn with_relay(scenario: fn()) {
  scenarios.run(
    main,
    settings: ["--listen", "127.0.0.1:8090", "COORDINATORS=cora:{token}"],
    scenario,
  )
}

// Sends a line on the named connection, which stays open, and returns what arrives.
fn send(connection: Str, line: Str) -> Text {
  write_bytes(connection, "{line}\n", 10s).bytes().utf8_lossy().trim_end()
}

fn sign_in_coordinator(connection: Str) { expect send(connection, "COORDINATOR {token}") == "OK" }

test "nothing runs without the right token" {
  with_relay(() => {
    first = each("COORDINATOR wrong", "COORDINATOR", "POOL", "")
    reply = write_bytes("stranger", "{first}\nADD +15550100\n", 1s)
    expect reply.bytes() == "ERR denied\n" and reply.is_closed()

    sign_in_coordinator("desk")
    expect send("desk", "POOL") == "OK 0"
  })
}

test "a line that isn't a command closes a coordinator's connection, and a bad argument doesn't" {
  with_relay(() => {
    sign_in_coordinator("desk")
    reply = write_bytes("desk", "ADD 5\nHELLO\nADD +15550100\n", 1s)
    expect reply.bytes() == "ERR bad\nERR unknown\n" and reply.is_closed()
  })
}

test "a line that's too long closes the connection" {
  with_relay(() => {
    reply = write_bytes("stranger", "x".repeat(5_000), 1s)
    expect reply.bytes() == "BYE too_long\n" and reply.is_closed()
  })
}

test "the pool survives a power failure" {
  with_relay(() => {
    sign_in_coordinator("before")
    expect send("before", "ADD +15550101") == "OK"
    expect send("before", "ADD +15550100") == "OK"

    power_loss()
    start([])
    sign_in_coordinator("after")
    expect send("after", "ADD +15550100") == "ERR taken"
    expect send("after", "POOL") == "OK 2\n+15550100\n+15550101"
  })
}

test "a shutdown doesn't wait for an idle client" {
  with_relay(() => {
    sign_in_coordinator("desk")
    since = checkpoint()
    send_sigterm()
    expect since.exit_codes() == [0]
    expect checkpoint().at - since.at < 1000
  })
}

// Sets up two numbers, the adopters ann and bo, and the homes fay (with rex) and gus (with kit).
fn set_up_rescue() {
  sign_in_coordinator("desk")
  for i, person in ["ann", "bo", "fay", "gus"] {
    expect send("desk", "ENROLL {person} +1555900{i}").starts_with("OK ")
  }

  for line in ["ADD +15550100", "ADD +15550101", "PLACE rex fay", "PLACE kit gus"] {
    expect send("desk", line) == "OK"
  }
}

test "coordinators who introduce at once never give one home the same number twice" {
  with_relay(() => {
    set_up_rescue()
    adopters = ["ann", "bo", "gus"]
    for adopter in adopters { sign_in_coordinator("desk-{adopter}") }

    replies = simulate(
      only: [],
      () => tasks.map(adopters, adopter => send("desk-{adopter}", "INTRODUCE {adopter} rex")),
    )
    expect replies.sorted() == ["ERR exhausted", "OK +15550100", "OK +15550101"]
  })
}

test "a rest lasts 30 days, even through a restart with a shorter one" {
  with_relay(() => {
    set_up_rescue()
    for line in ["INTRODUCE ann rex", "INTRODUCE bo rex", "END ann rex"] {
      expect send("desk", line).starts_with("OK")
    }

    power_loss()
    start(["--listen", "127.0.0.1:8090", "--rest-days", "1"])
    sign_in_coordinator("after")
    move_clock(day * 30 - 1m)
    expect send("after", "INTRODUCE gus rex") == "ERR exhausted"
    move_clock(1m)
    expect send("after", "INTRODUCE gus rex") == "OK +15550100"

    expect send("after", "END gus rex") == "OK"
    move_clock(day)
    expect send("after", "INTRODUCE ann rex") == "OK +15550100"
  })
}

// This runs many times, with a crash, a power loss or a disk fault at each step in turn.
test "whatever fails, a move happens whole or not at all, and a confirmed one is kept" {
  with_relay(() => {
    set_up_rescue()
    for line in ["INTRODUCE ann rex", "INTRODUCE bo rex"] {
      expect send("desk", line).starts_with("OK")
    }

    reply = simulate(() => send("desk", "MOVE rex gus"))

    sign_in_coordinator("after")
    both = "OK 2\n+15550100 foster rex ann live\n+15550101 foster rex bo live"
    (at_fay, at_gus) = (send("after", "LINES fay"), send("after", "LINES gus"))
    was_saved = at_gus == both and at_fay.count("resting") == 2
    was_dropped = at_fay == both and at_gus == "OK 0"
    expect was_saved or (was_dropped and not reply.starts_with("OK"))
  })
}
