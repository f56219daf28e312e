// These tests run the real main on a simulated network, disk and clock.
import tasks
import server/scenarios {
  checkpoint, close, count_writes_containing, day, kill, main_host, move_clock, power_loss,
  run_command, send_sigterm, set_disk_fault, start, wait, write_bytes,
}
import ./rescue { connect_call, give_key, run, set_up_rescue, with_kit, with_rescue }
import ./scene { receive, send, set_free_bytes, sign_in_coordinator, with_relay }

with scenarios

test "nothing runs without the right token" {
  with_relay(() => {
    first = each("COORDINATOR wrong", "COORDINATOR", "POOL", "")
    reply = write_bytes("stranger", "{first}\nADD +15550100\n", 1s)
    expect reply.bytes() == "ERR denied\n" and reply.is_closed()

    sign_in_coordinator("desk")
    expect send("desk", "POOL") == "OK 0"
  })
}

test "a line that isn't a command closes a coordinator's connection, and a bad argument doesn't" {
  with_relay(() => {
    sign_in_coordinator("desk")
    reply = write_bytes("desk", "ADD 5\nHELLO\nADD +15550100\n", 1s)
    expect reply.bytes() == "ERR bad\nERR unknown\n" and reply.is_closed()
  })
}

test "a line that's too long closes the connection" {
  with_relay(() => {
    reply = write_bytes("stranger", "x".repeat(5_000), 1s)
    expect reply.bytes() == "BYE too_long\n" and reply.is_closed()
  })
}

test "the pool survives a power failure" {
  with_relay(() => {
    sign_in_coordinator("before")
    expect send("before", "ADD +15550101") == "OK"
    expect send("before", "ADD +15550100") == "OK"

    power_loss()
    start([])
    sign_in_coordinator("after")
    expect send("after", "ADD +15550100") == "ERR taken"
    expect send("after", "POOL") == "OK 2\n+15550100\n+15550101"
  })
}

test "numbers are compared digit by digit, whatever their length" {
  with_kit(_ => {
    run(["ADD +9999999", "ADD +100000000000000"])
    expect send("desk", "POOL").lines()
      == ["OK 5", "+100000000000000", "+15550100", "+15550101", "+15550102", "+9999999"]
    expect send("desk", "INTRODUCE bo kit") == "OK +100000000000000"
  })
}

test "a saved change is confirmed at once, though more requests are waiting behind it" {
  with_relay(() => {
    sign_in_coordinator("desk")
    set_disk_fault(:slow(3s))
    reply = write_bytes("desk", "ENROLL ann +15559000\nENROLL bo +15559001\n", 5s)
    key = reply.bytes().utf8_lossy().trim_end().strip_prefix("OK ")
    expect key is not none

    kill()
    set_disk_fault(:ok)
    start([])
    expect send("ann", "PHONE +15559000 {key else ""}") == "OK"
  })
}

test "a shutdown doesn't wait for an idle client" {
  with_relay(() => {
    sign_in_coordinator("desk")
    since = checkpoint()
    send_sigterm()
    expect since.exit_codes() == [0]
    expect checkpoint().at - since.at < 1000
  })
}

test "coordinators who introduce at once never give one home the same number twice" {
  with_relay(() => {
    _ = set_up_rescue()
    adopters = ["ann", "bo", "gus"]
    for adopter in adopters { sign_in_coordinator("desk-{adopter}") }

    replies = simulate(
      only: [],
      () => tasks.map(adopters, adopter => send("desk-{adopter}", "INTRODUCE {adopter} rex")),
    )
    expect replies.sorted() == ["ERR exhausted", "OK +15550100", "OK +15550101"]
  })
}

test "a rest lasts 30 days, even through a restart with a shorter one" {
  with_relay(() => {
    _ = set_up_rescue(["INTRODUCE ann rex", "INTRODUCE bo rex", "END ann rex"])

    power_loss()
    start(["--listen", "127.0.0.1:8090", "--rest-days", "1"])
    sign_in_coordinator("after")
    move_clock(day * 30 - 1m)
    expect send("after", "INTRODUCE gus rex") == "ERR exhausted"
    move_clock(1m)
    expect send("after", "INTRODUCE gus rex") == "OK +15550100"

    expect send("after", "END gus rex") == "OK"
    move_clock(day)
    expect send("after", "INTRODUCE ann rex") == "OK +15550100"
  })
}

test "the relay starts only with a rest of 1 to 3,650 days, and otherwise makes no folder" {
  with_relay(autostart: false, () => {
    result = run_command("--listen 127.0.0.1:8090 --data new --rest-days {each(0, 3_651)}")
    expect result.exit_code == 2 and result.stderr.contains("--rest-days")
    expect not has_folder("new")

    start(["--listen", "127.0.0.1:8090", "--data", "new", "--rest-days", "3650"])
    sign_in_coordinator("desk")
    expect has_folder("new")
  })
}

fn has_folder(path: Str) -> Bool { main_host().edit_disk(disk => disk.folders.has(path)) }

fn check_move_is_whole(replay: Str = "") {
  with_relay(() => {
    _ = set_up_rescue(["INTRODUCE ann rex", "INTRODUCE bo rex"])

    reply = simulate(replay: replay, () => send("desk", "MOVE rex gus"))

    sign_in_coordinator("after")

    // The move may still be on its way to the disk, and could land between the two listings. A
    // later change is confirmed only once it has.
    expect send("after", "ADD +15550199") == "OK"

    both = "OK 2\n+15550100 foster rex ann live\n+15550101 foster rex bo live"
    (at_fay, at_gus) = (send("after", "LINES fay"), send("after", "LINES gus"))
    was_saved = at_gus == both and at_fay.count("resting") == 2
    was_dropped = at_fay == both and at_gus == "OK 0"
    expect was_saved or (was_dropped and not reply.starts_with("OK"))
  })
}

// This runs many times, with a crash, a power loss or a disk fault at each step in turn.
test "whatever fails, a move happens whole or not at all, and a confirmed one is kept" {
  check_move_is_whole()
}

test "a move is whole if its coordinator is cut off while a slow disk saves it" {
  check_move_is_whole(
    "random_fault(step, 1), random_fault(step, 2), random_fault(step, 5), order(3770521472), dice(137324)"
  )
}

// The states of a person's lines, as in "live resting".
fn line_states(person: Str) -> Text {
  rows = send("after", "LINES {person}").lines()
  rows[1..].map(row => "{row.words().get(4) else panic("a row has a state")}").join(" ")
}

test "whatever fails, an introduction or an ending is whole, and a confirmed one is kept" {
  with_relay(() => {
    _ = set_up_rescue()
    expect send("desk", "INTRODUCE ann rex") == "OK +15550100"
    (request, outcome) = each(
      ("INTRODUCE bo rex", "live, live, live live"),
      ("END ann rex", "resting, , resting"),
      ("DISCHARGE rex", "resting, , resting"),
    )

    reply = simulate(() => send("desk", request))
    power_loss()
    start([])

    sign_in_coordinator("after")
    states = ["ann", "bo", "fay"].map(person => line_states(person)).join(", ")
    expect states == outcome or (states == "live, , live" and not reply.starts_with("OK"))
  })
}

// ## Phones

test "a wrong key, someone else's key and an unknown number get the same answer" {
  with_relay(() => {
    rescue = set_up_rescue()
    anns_key = rescue.key_of("ann")
    for i, line in [
      "PHONE +15559001 wrong",
      "PHONE +15559002 {anns_key}",
      "PHONE +15559999 {anns_key}",
    ] {
      reply = write_bytes("stranger-{i}", "{line}\nLINES\n", 1s)
      expect reply.bytes() == "ERR denied\n" and reply.is_closed()
    }
  })
}

test "a phone lists its own live numbers, and can't act as a coordinator" {
  with_relay(() => {
    rescue =
      set_up_rescue(["INTRODUCE ann rex", "INTRODUCE ann tom", "INTRODUCE bo rex", "END ann rex"])

    expect send("ann", rescue.sign_ins["ann"]) == "OK"
    expect send("ann", "LINES") == "OK 1\n+15550101 adopter tom"
    expect send("ann", "LINES fay") == "ERR bad"
    reply = write_bytes("ann", "USAGE\n", 1s)
    expect reply.bytes() == "ERR unknown\n" and reply.is_closed()
  })
}

test "a second sign-in replaces the first" {
  with_relay(() => {
    rescue = set_up_rescue()
    for connection in ["old", "new"] { expect send(connection, rescue.sign_ins["ann"]) == "OK" }
    expect receive("old") == "BYE signed_out"
    expect send("new", "LINES") == "OK 0"
  })
}

test "rekeying signs a lost phone out for good, and its owner keeps their introductions" {
  with_relay(() => {
    rescue = set_up_rescue()
    expect send("desk", "INTRODUCE ann rex") == "OK +15550100"
    expect send("lost", rescue.sign_ins["ann"]) == "OK"
    sign_in = give_key("REKEY", "ann", "+15559777")
    expect receive("lost") == "BYE signed_out"
    expect send("thief", rescue.sign_ins["ann"]) == "ERR denied"
    expect send("new", "{sign_in}\nLINES") == "OK\nOK 1\n+15550100 adopter rex"
  })
}

test "whatever fails, a lost phone can't sign in after a confirmed rekeying" {
  with_relay(() => {
    rescue = set_up_rescue()
    reply = simulate(() => send("desk", "REKEY ann +15559001"))
    power_loss()
    start([])

    if reply.strip_prefix("OK ") is some(key) {
      expect send("thief", rescue.sign_ins["ann"]) == "ERR denied"
      expect send("ann", "PHONE +15559001 {key}") == "OK"
    }
  })
}

// ## Calls

test "two calls share one number at the same time, and neither hears the other" {
  with_rescue(["INTRODUCE ann rex", "INTRODUCE bo tom"], _ => {
    connect_call("ann", "+15550100", "fay")
    connect_call("gus", "+15550100", "bo")
    expect send("ann", "SAY Is Rex  good with cats? 🐈") == "OK"
    expect send("bo", "SAY Hello") == "OK"
    expect receive("fay") == "HEAR Is Rex  good with cats? 🐈"
    expect receive("gus") == "HEAR Hello"

    expect send("fay", "HANGUP") == "OK"
    expect receive("ann") == "HUNGUP +15550100"
    expect send("ann", "SAY Wait") == "ERR no_call"
    expect send("gus", "SAY Still here") == "OK"
    expect receive("bo") == "HEAR Still here"
  })
}

test "nothing is heard until the one who was rung answers that very call" {
  with_rescue(["INTRODUCE ann rex", "INTRODUCE bo rex"], _ => {
    expect send("ann", "DIAL +15550100") == "OK"
    expect send("ann", "SAY Hi\nANSWER +15550100\nDIAL +15550100")
      == "ERR no_call\nERR no_call\nERR in_call"
    expect send("ann", "HANGUP\nHANGUP") == "OK\nERR no_call"
    expect send("bo", "DIAL +15550101") == "OK"
    expect receive("fay") == "RING +15550100 rex\nHUNGUP +15550100\nRING +15550101 rex"
    expect send("fay", "ANSWER +15550100\nSAY Hi, Ann") == "ERR no_call\nERR no_call"
    expect receive("bo") == ""
  })
}

test "a late hang-up doesn't decline the next caller" {
  with_rescue(["INTRODUCE ann rex", "INTRODUCE bo rex"], _ => {
    connect_call("ann", "+15550100", "fay")
    expect send("ann", "HANGUP +15550100") == "OK"
    expect send("bo", "DIAL +15550101") == "OK"
    expect receive("fay") == "HUNGUP +15550100\nRING +15550101 rex"

    expect send("fay", "HANGUP +15550100") == "ERR no_call"
    expect send("fay", "HANGUP 12\nHANGUP +15550101 now") == "ERR bad\nERR bad"
    expect receive("bo") == ""
    expect send("fay", "ANSWER +15550101\nHANGUP") == "OK\nOK"
    expect receive("bo") == "ANSWERED +15550101\nHUNGUP +15550101"
  })
}

test "speech can't pass for a notice" {
  with_rescue(["INTRODUCE ann rex"], _ => {
    connect_call("ann", "+15550100", "fay")
    expect send("ann", "SAY hi\rRING +15550101 tom\nSAY") == "ERR bad\nERR bad"
    expect receive("fay") == ""
  })
}

test "a resting number rings nobody, though other people still use it" {
  with_rescue(["INTRODUCE ann rex", "INTRODUCE bo tom", "END ann rex"], _ => {
    for person in ["ann", "fay"] { expect send(person, "DIAL +15550100") == "ERR resting" }
    for person in ["ann", "bo", "fay", "gus"] { expect receive(person) == "" }
    connect_call("bo", "+15550100", "gus")

    move_clock(day * 30)
    expect send("ann", "DIAL +15550100") == "ERR not_in_service"
  })
}

test "dialing doesn't show whether a number is someone's own" {
  with_rescue(["INTRODUCE ann rex"], _ => {
    for number in ["+15559004", "+15559999", "+15550101"] {
      expect send("ann", "DIAL {number}") == "ERR not_in_service"
    }
  })
}

test "after a move, the same number rings the new home" {
  with_rescue(["INTRODUCE ann rex", "MOVE rex gus"], _ => {
    expect send("fay", "DIAL +15550100") == "ERR resting"
    connect_call("ann", "+15550100", "gus")
    expect receive("fay") == ""
  })
}

test "an adopter who was renumbered learns the new number by dialing the old one" {
  with_rescue(["INTRODUCE ann rex", "INTRODUCE bo tom", "MOVE rex gus"], _ => {
    expect send("ann", "DIAL +15550100") == "ERR moved +15550101"
    connect_call("ann", "+15550101", "gus")
  })
}

test "an animal that's placed under a discharged one's name counts as the same animal" {
  with_kit(_ => {
    expect send("desk", "DISCHARGE rex\nPLACE rex cy\nINTRODUCE ann rex")
      == "OK 2\nOK\nOK +15550102"
    expect send("ann", "DIAL +15550100") == "ERR moved +15550102"
    expect send("bo", "DIAL +15550101") == "ERR resting"

    move_clock(day * 31)
    expect send("ann", "DIAL +15550100") == "ERR not_in_service"
    expect send("bo", "DIAL +15550101") == "ERR not_in_service"
  })
}

test "a dropped connection hangs up" {
  with_rescue(["INTRODUCE ann rex"], _ => {
    connect_call("ann", "+15550100", "fay")
    close("fay")
    expect receive("ann") == "HUNGUP +15550100"
    expect send("ann", "DIAL +15550100") == "ERR unreachable"
  })
}

test "when two adopters ring one home at once, one gets through and the other finds it busy" {
  with_rescue(["INTRODUCE ann rex", "INTRODUCE bo rex"], _ => {
    calls = [("ann", "+15550100"), ("bo", "+15550101")]
    replies = simulate(
      only: [],
      () => tasks.map(calls, ((caller, number)) => send(caller, "DIAL {number}")),
    )
    expect replies.sorted() == ["ERR busy", "OK"]
    expect receive("fay") == "RING {calls[if replies[0] == "OK" { 0 } else { 1 }].1} rex"
  })
}

test "a listener who falls behind stays connected, and hears all that was accepted" {
  with_rescue(["INTRODUCE ann rex"], _ => {
    connect_call("ann", "+15550100", "fay")
    words = "w".repeat(4_000)
    replies = List.filled_by(30, _ => send("ann", "SAY {words}"))
    expect replies.last() == "ERR busy"
    wait(2m)
    expect receive("fay").lines()
      == List.filled(replies.count(reply => reply == "OK"), "HEAR {words}")
    expect send("ann", "SAY Again") == "OK"
  })
}

// ## Rings that aren't answered

const short_rings: [Str] = ["--ring-seconds", "2"]

test "a ring ends on time, and leaves both phones free" {
  (flags, ms) = each((short_rings, 2_000), ([], 60_000), (["--ring-seconds", "600"], 600_000))
  with_rescue(["INTRODUCE ann rex", "INTRODUCE bo rex"], flags, _ => {
    dialed_at = checkpoint().at
    expect send("ann", "DIAL +15550100") == "OK"
    expect send("bo", "DIAL +15550101") == "ERR busy"
    expect write_bytes("ann", "", 20m).bytes() == "UNANSWERED +15550100\n"

    // A read returns 100 ms after its reply.
    expect ms <= checkpoint().at - 100 - dialed_at < ms + 1_000
    expect receive("fay") == "RING +15550100 rex\nHUNGUP +15550100"
    expect send("fay", "ANSWER +15550100") == "ERR no_call"
    (caller, number) = each(("bo", "+15550101"), ("ann", "+15550100"))
    connect_call(caller, number, "fay")
  })
}

test "each ring has its own full time, and an answered call has no limit" {
  with_rescue(["INTRODUCE ann rex"], short_rings, _ => {
    expect send("ann", "DIAL +15550100") == "OK"
    wait(1.4s)
    expect send("ann", "HANGUP\nDIAL +15550100") == "OK\nOK"
    wait(1.4s)
    expect send("fay", "ANSWER +15550100")
      == "RING +15550100 rex\nHUNGUP +15550100\nRING +15550100 rex\nOK"
    wait(4s)
    expect send("ann", "SAY hello") == "ANSWERED +15550100\nOK"
    expect receive("fay") == "HEAR hello"
  })
}

test "a ring that's cut doesn't time out as well" {
  with_rescue(["INTRODUCE ann rex"], short_rings, _ => {
    expect send("ann", "DIAL +15550100") == "OK"
    expect send("desk", "END ann rex") == "OK"
    wait(3s)
    expect receive("ann") == "CUT +15550100"
    expect receive("fay") == "RING +15550100 rex\nCUT +15550100"
  })
}

test "changing the date doesn't change how long a call rings" {
  with_rescue(["INTRODUCE ann rex"], _ => {
    expect send("ann", "DIAL +15550100") == "OK"
    move_clock(each(day, -day))
    wait(58s)
    expect receive("ann") == ""
    wait(1s)
    expect receive("ann") == "UNANSWERED +15550100"
  })
}

test "an answer that races the limit connects both phones or neither" {
  with_rescue(["INTRODUCE ann rex"], short_rings, _ => {
    delay = each(1_999ms, 2_000ms, 2_001ms, 2_002ms)
    (_, answer) = simulate(
      only: [],
      () => tasks.all(
        () => send("ann", "DIAL +15550100"),
        () => {
          wait(delay)
          send("fay", "ANSWER +15550100")
        },
      ),
    )

    wait(3s)
    seen = (answer.trim_prefix("RING +15550100 rex\n"), send("ann", "SAY hi"), receive("fay"))
    expect seen == ("OK", "ANSWERED +15550100\nOK", "HEAR hi")
      or seen == ("HUNGUP +15550100\nERR no_call", "UNANSWERED +15550100\nERR no_call", "")
  })
}

test "the relay doesn't start with a ring's time that's out of range" {
  with_relay(() => {
    send_sigterm()
    result = run_command("--listen 127.0.0.1:8090 --ring-seconds {each(0, 601)}")
    expect result.exit_code == 2 and result.stderr.contains("--ring-seconds")
  })
}

// ## Changes during a call

test "a call is cut when its introduction ends or its animal moves" {
  with_rescue(["INTRODUCE ann rex"], _ => {
    connect_call("ann", "+15550100", "fay")
    expect send("desk", each("END ann rex", "DISCHARGE rex", "MOVE rex gus")).starts_with("OK")
    for person in ["ann", "fay"] {
      expect receive(person) == "CUT +15550100"
      expect send(person, "SAY Hello?") == "ERR no_call"
    }

    expect receive("gus") == ""
  })
}

test "a call that was ringing when its introduction ended can't be answered" {
  with_rescue(["INTRODUCE ann rex"], _ => {
    expect send("ann", "DIAL +15550100") == "OK"
    expect send("desk", "END ann rex") == "OK"
    expect send("fay", "ANSWER +15550100") == "RING +15550100 rex\nCUT +15550100\nERR no_call"
  })
}

test "a change to another introduction leaves a call alone" {
  with_rescue(["INTRODUCE ann rex", "INTRODUCE bo rex", "INTRODUCE bo tom"], _ => {
    connect_call("ann", "+15550100", "fay")
    run(["END bo rex", "DISCHARGE tom"])
    expect send("ann", "SAY Hello") == "OK"
    expect receive("fay") == "HEAR Hello"
  })
}

// On this full disk every write fails, even one to the reserve.
test "an ending that a full disk refuses doesn't cut the call" {
  with_rescue(["INTRODUCE ann rex"], _ => {
    connect_call("ann", "+15550100", "fay")
    set_disk_fault(:full)
    expect send("desk", "END ann rex") == "ERR down"
    expect send("ann", "SAY Hello") == "OK"
    expect receive("fay") == "HEAR Hello"
  })
}

test "a rekeying signs the lost phone out even if its coordinator leaves before it's saved" {
  with_rescue(["INTRODUCE ann rex"], _ => {
    connect_call("ann", "+15550100", "fay")
    set_disk_fault(:slow(20s))
    expect write_bytes("desk", "REKEY fay +15559777\n", 1s).bytes() == ""
    close("desk")
    wait(2m)
    expect receive("fay") == "BYE signed_out"
    expect receive("ann") == "HUNGUP +15550100"
  })
}

test "a call that races with a move is left with the new home or with nobody" {
  with_rescue(["INTRODUCE ann rex"], _ => {
    _ = simulate(
      only: [],
      () => tasks.all(() => send("desk", "MOVE rex gus"), () => send("ann", "DIAL +15550100")),
    )

    rung = (receive("fay"), receive("gus"))
    expect rung == ("RING +15550100 rex\nCUT +15550100", "") or rung == ("", "RING +15550100 rex")
  })
}

// Two changes can be saved together, and a call is judged by where they leave its introduction.
test "a call whose introduction is ended and renewed at once is cut at both ends or at neither" {
  with_rescue(["INTRODUCE ann rex"], _ => {
    connect_call("ann", "+15550100", "fay")
    sign_in_coordinator("desk-b")
    replies = simulate(
      only: [],
      () => tasks.all(() => send("desk", "END ann rex"), () => send("desk-b", "INTRODUCE ann rex")),
    )
    expect replies == ("OK", "OK +15550100")

    is_live = send("desk", "LINES ann").ends_with("live")
    seen = (send("ann", "SAY Hello"), receive("fay"))
    expect seen == ("CUT +15550100\nERR no_call", "CUT +15550100")
      or (is_live and seen == ("OK", "HEAR Hello"))
  })
}

// ## A full disk

test "an ending and a rekeying work on a full disk, and survive a crash" {
  with_rescue(["INTRODUCE ann rex", "INTRODUCE bo rex"], _ => {
    set_free_bytes(0)
    expect send("desk", "PLACE kit fay") == "ERR down"
    expect send("desk", "END bo rex") == "OK"
    sign_in = give_key("REKEY", "ann", "+15559001")
    expect receive("ann") == "BYE signed_out"

    if each(false, true) { kill() } else { power_loss() }
    if each(false, true) { set_free_bytes(1 << 30) }
    start([])
    expect send("new", sign_in) == "OK"
    sign_in_coordinator("after")
    expect line_states("bo") == "resting"
    expect send("after", "END ann rex") == "OK"
  })
}

test "a change that only adds is refused by a full disk, even beside an ending or after one" {
  with_rescue(["INTRODUCE ann rex", "INTRODUCE bo rex"], _ => {
    sign_in_coordinator("desk-b")
    other = each(
      "ADD +15550199",
      "ENROLL eve +15559009",
      "PLACE kit fay",
      "INTRODUCE ann tom",
      "MOVE rex gus",
    )

    set_free_bytes(0)
    replies = simulate(
      only: [],
      () => tasks.all(() => send("desk", "END bo rex"), () => send("desk-b", other)),
    )
    expect replies == ("OK", "ERR down")
    expect send("desk", other) == "ERR down"
    wait(1m)
    expect send("desk", other) == "ERR down"
    expect send("desk", "END ann rex") == "OK"
  })
}

test "a discharge works on a full disk" {
  with_rescue(["INTRODUCE ann rex", "INTRODUCE bo rex"], _ => {
    set_free_bytes(0)
    expect send("desk", "PLACE kit fay") == "ERR down"
    expect send("desk", "DISCHARGE rex") == "OK 2"
  })
}

// ## Privacy

test "a person's own number and key reach no reply, no log and no file" {
  with_relay(() => {
    since = checkpoint()
    rescue = set_up_rescue()
    var heard = ""
    for person, sign_in in rescue.sign_ins { heard.add(send(person, sign_in)) }

    // These include each place where a real number could be typed by mistake.
    for (connection, line) in [
      ("desk", "INTRODUCE ann rex\nLINES ann\nLINES fay\nUSAGE\nPOOL"),
      ("desk", "ADD +15559004\nENROLL eve +15559004\nREKEY ann +15559004\nLINES +15559004"),
      ("ann", "LINES\nDIAL +15559004\nANSWER +15559004\nDIAL +15550100"),
      ("fay", "ANSWER +15550100\nSAY Hello"),
      ("desk", "MOVE rex gus\nPOOL\nPLACE +15559004 fay"),
      ("fay", "DIAL +15550100\n+15559001"),
      ("ann", "LINES"),
      ("stranger", "PHONE +15559004 wrong"),
    ] {
      heard.add(send(connection, line))
    }

    set_disk_fault(:full)
    expect send("desk", "ENROLL eve +15559009") == "ERR down"

    // The searches do find a stand-in number.
    expect heard.contains("5550100") and count_writes_containing("5550100") > 0
    for secret in ["555900", rescue.key_of("ann")] {
      expect not heard.contains(secret)
      expect since.places_reached(secret) == [] and count_writes_containing(secret) == 0
    }
  })
}
