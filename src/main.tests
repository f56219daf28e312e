// These tests run the real main on a simulated network, disk and clock.
import tasks
import server/scenarios {
  checkpoint, day, move_clock, power_loss, send_sigterm, start, write_bytes,
}

with scenarios

const token = "a-token-for-the-tests"

fn with_relay(scenario: fn()) {
  scenarios.run(
    main,
    settings: ["--listen", "127.0.0.1:8090", "COORDINATORS=cora:{token}"],
    scenario,
  )
}

// Sends a line on the named connection, which stays open, and returns what arrives.
fn send(connection: Str, line: Str) -> Text {
  write_bytes(connection, "{line}\n", 10s).bytes().utf8_lossy().trim_end()
}

fn sign_in_coordinator(connection: Str) { expect send(connection, "COORDINATOR {token}") == "OK" }

test "nothing runs without the right token" {
  with_relay(() => {
    first = each("COORDINATOR wrong", "COORDINATOR", "POOL", "")
    reply = write_bytes("stranger", "{first}\nADD +15550100\n", 1s)
    expect reply.bytes() == "ERR denied\n" and reply.is_closed()

    sign_in_coordinator("desk")
    expect send("desk", "POOL") == "OK 0"
  })
}

test "a line that isn't a command closes a coordinator's connection, and a bad argument doesn't" {
  with_relay(() => {
    sign_in_coordinator("desk")
    reply = write_bytes("desk", "ADD 5\nHELLO\nADD +15550100\n", 1s)
    expect reply.bytes() == "ERR bad\nERR unknown\n" and reply.is_closed()
  })
}

test "a line that's too long closes the connection" {
  with_relay(() => {
    reply = write_bytes("stranger", "x".repeat(5_000), 1s)
    expect reply.bytes() == "BYE too_long\n" and reply.is_closed()
  })
}

test "the pool survives a power failure" {
  with_relay(() => {
    sign_in_coordinator("before")
    expect send("before", "ADD +15550101") == "OK"
    expect send("before", "ADD +15550100") == "OK"

    power_loss()
    start([])
    sign_in_coordinator("after")
    expect send("after", "ADD +15550100") == "ERR taken"
    expect send("after", "POOL") == "OK 2\n+15550100\n+15550101"
  })
}

test "a shutdown doesn't wait for an idle client" {
  with_relay(() => {
    sign_in_coordinator("desk")
    since = checkpoint()
    send_sigterm()
    expect since.exit_codes() == [0]
    expect checkpoint().at - since.at < 1000
  })
}

// Sets up two numbers, the adopters ann and bo, and the homes fay (with rex) and gus (with kit).
// Returns the line that each one's phone signs in with.
fn set_up_rescue() -> Map<Text, Text> {
  sign_in_coordinator("desk")
  var sign_ins = Map<Text, Text>()
  for i, person in ["ann", "bo", "fay", "gus"] {
    key = new_key("ENROLL {person} +1555900{i}")
    sign_ins[person] = "PHONE +1555900{i} {key}"
  }

  for line in ["ADD +15550100", "ADD +15550101", "PLACE rex fay", "PLACE kit gus"] {
    expect send("desk", line) == "OK"
  }

  sign_ins
}

fn new_key(request: Str) -> Text {
  send("desk", request).strip_prefix("OK ") else panic("no key")
}

test "coordinators who introduce at once never give one home the same number twice" {
  with_relay(() => {
    _ = set_up_rescue()
    adopters = ["ann", "bo", "gus"]
    for adopter in adopters { sign_in_coordinator("desk-{adopter}") }

    replies = simulate(
      only: [],
      () => tasks.map(adopters, adopter => send("desk-{adopter}", "INTRODUCE {adopter} rex")),
    )
    expect replies.sorted() == ["ERR exhausted", "OK +15550100", "OK +15550101"]
  })
}

test "a rest lasts 30 days, even through a restart with a shorter one" {
  with_relay(() => {
    _ = set_up_rescue()
    for line in ["INTRODUCE ann rex", "INTRODUCE bo rex", "END ann rex"] {
      expect send("desk", line).starts_with("OK")
    }

    power_loss()
    start(["--listen", "127.0.0.1:8090", "--rest-days", "1"])
    sign_in_coordinator("after")
    move_clock(day * 30 - 1m)
    expect send("after", "INTRODUCE gus rex") == "ERR exhausted"
    move_clock(1m)
    expect send("after", "INTRODUCE gus rex") == "OK +15550100"

    expect send("after", "END gus rex") == "OK"
    move_clock(day)
    expect send("after", "INTRODUCE ann rex") == "OK +15550100"
  })
}

// This runs many times, with a crash, a power loss or a disk fault at each step in turn.
test "whatever fails, a move happens whole or not at all, and a confirmed one is kept" {
  with_relay(() => {
    _ = set_up_rescue()
    for line in ["INTRODUCE ann rex", "INTRODUCE bo rex"] {
      expect send("desk", line).starts_with("OK")
    }

    reply = simulate(() => send("desk", "MOVE rex gus"))

    sign_in_coordinator("after")
    both = "OK 2\n+15550100 foster rex ann live\n+15550101 foster rex bo live"
    (at_fay, at_gus) = (send("after", "LINES fay"), send("after", "LINES gus"))
    was_saved = at_gus == both and at_fay.count("resting") == 2
    was_dropped = at_fay == both and at_gus == "OK 0"
    expect was_saved or (was_dropped and not reply.starts_with("OK"))
  })
}

// ## Phones

// Returns the notices that have arrived on a connection.
fn receive(connection: Str) -> Text {
  write_bytes(connection, "", 1s).bytes().utf8_lossy().trim_end()
}

test "a wrong key, someone else's key and an unknown number get the same answer" {
  with_relay(() => {
    sign_ins = set_up_rescue()
    anns_key = sign_ins["ann"].last_bytes(32)
    for i, line in [
      "PHONE +15559000 wrong",
      "PHONE +15559001 {anns_key}",
      "PHONE +15559999 {anns_key}",
    ] {
      reply = write_bytes("stranger-{i}", "{line}\nLINES\n", 1s)
      expect reply.bytes() == "ERR denied\n" and reply.is_closed()
    }
  })
}

test "a phone lists its own live numbers, and can't act as a coordinator" {
  with_relay(() => {
    sign_ins = set_up_rescue()
    for line in ["INTRODUCE ann rex", "INTRODUCE ann kit", "INTRODUCE bo rex", "END ann rex"] {
      expect send("desk", line).starts_with("OK")
    }

    expect send("ann", sign_ins["ann"]) == "OK"
    expect send("ann", "LINES") == "OK 1\n+15550101 adopter kit"
    expect send("ann", "LINES fay") == "ERR bad"
    reply = write_bytes("ann", "USAGE\n", 1s)
    expect reply.bytes() == "ERR unknown\n" and reply.is_closed()
  })
}

test "a second sign-in replaces the first" {
  with_relay(() => {
    sign_ins = set_up_rescue()
    for connection in ["old", "new"] { expect send(connection, sign_ins["ann"]) == "OK" }
    expect receive("old") == "BYE signed_out"
    expect send("new", "LINES") == "OK 0"
  })
}

test "rekeying signs a lost phone out for good, and its owner keeps their introductions" {
  with_relay(() => {
    sign_ins = set_up_rescue()
    expect send("desk", "INTRODUCE ann rex") == "OK +15550100"
    expect send("lost", sign_ins["ann"]) == "OK"
    key = new_key("REKEY ann +15559777")
    expect receive("lost") == "BYE signed_out"
    expect send("thief", sign_ins["ann"]) == "ERR denied"
    expect send("new", "PHONE +15559777 {key}\nLINES") == "OK\nOK 1\n+15550100 adopter rex"
  })
}
