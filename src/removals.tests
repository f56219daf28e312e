// Removing a person, through the real main on a simulated network, disk and clock.
import server/scenarios {
  close, day, kill, move_clock, power_loss, set_disk_fault, stored_rows, wait, write_bytes,
}
import ./old_folders { before_kept_rests, before_removals, with_old_folder }
import ./rescue { give_key, Rescue, run, text, three_introductions, with_kit, with_rescue }
import ./scene { ask, receive, send, set_free_bytes }

with scenarios

// Enrolls a person, and signs them in on this connection.
fn enroll(person: Str, number: Str, connection: Str) {
  expect send(connection, give_key("ENROLL", person, number)) == "OK"
}

// ## What a removal does

test "a removed person's phone is signed out for good, and their numbers rest for the others" {
  with_rescue(three_introductions, rescue => {
    expect send("desk", "REMOVE ann") == "OK 2"
    expect receive("ann") == "BYE signed_out"
    if each(false, true) {
      kill()
      rescue.start_again(except: ["ann"])
    }

    expect send("again", rescue.sign_ins["ann"]) == "ERR denied"
    expect send("fay", "DIAL +15550100") == "ERR resting"
    expect send("gus", "TEXT +15550101 hi") == "ERR resting"
    expect send("desk", "USAGE").lines() == [
      "OK 3",
      "fay live=1 resting=1 free=0",
      "bo live=1 resting=0 free=1",
      "gus live=0 resting=1 free=1",
    ]

    for request in [
      "LINES ann",
      "INTRODUCE ann rex",
      "REKEY ann +15559001",
      "REMOVE ann",
      "END ann rex",
      "PLACE kit ann",
      "MOVE rex ann",
    ] {
      expect send("desk", request) == "ERR no_person"
    }
  })
}

test "a removed person's call is cut, and its other end is free" {
  with_rescue(three_introductions, rescue => {
    // Which of the two phones signed in first makes no difference.
    if each(false, true) {
      for connection in ["other", "ann"] {
        _ = receive(connection)
        expect send(connection, rescue.sign_ins["ann"]) == "OK"
      }
    }

    (caller, callee) = each(("ann", "fay"), ("fay", "ann"))
    expect send(caller, "DIAL +15550100") == "OK" and receive(callee) == "RING +15550100 rex"
    if each(true, false) {
      expect send(callee, "ANSWER +15550100") == "OK" and receive(caller) == "ANSWERED +15550100"
    }

    run(["REMOVE ann"])
    expect receive("fay") == "CUT +15550100" and receive("ann") == "BYE signed_out"
    expect send("bo", "DIAL +15550101") == "OK" and receive("fay") == "RING +15550101 rex"
  })
}

test "a removal leaves other people's call alone" {
  with_rescue(three_introductions, _ => {
    expect send("bo", "DIAL +15550101") == "OK"
    expect send("fay", "ANSWER +15550101") == "RING +15550101 rex\nOK"
    run(["REMOVE ann"])
    expect send("fay", "SAY Go on") == "OK"
    expect receive("bo") == "ANSWERED +15550101\nHEAR Go on"
  })
}

test "a removal that's refused changes nothing" {
  with_rescue(three_introductions, _ => {
    for request in ["REMOVE", "REMOVE Ann", "REMOVE ann bo"] {
      expect send("desk", request) == "ERR bad"
    }

    expect send("desk", "REMOVE zed") == "ERR no_person"
    expect send("desk", "REMOVE fay") == "ERR has_animals"
    expect send("ann", "DIAL +15550100") == "OK" and receive("fay") == "RING +15550100 rex"
    expect send("desk", "REMOVE cy") == "OK 0"

    run(["END ann tom"])
    expect send("desk", "REMOVE gus") == "ERR has_animals"
    expect send("desk", "DISCHARGE tom\nREMOVE gus") == "OK 0\nOK 0"
  })
}

test "removing a former home leaves its adopters their messages and their introductions" {
  with_rescue(three_introductions, _ => {
    text("fay", "+15550100", "Saturday?")
    expect send("desk", "MOVE rex cy") == "OK 2\nann kept +15550100\nbo kept +15550101"
    expect send("desk", "REMOVE fay") == "OK 0"
    expect ask("ann", "INBOX") == "OK 1\n1 +15550100 rex former TIME Saturday?"
    expect send("ann", "DIAL +15550100") == "OK" and receive("cy") == "RING +15550100 rex"
  })
}

test "others lose a removed person's messages on live numbers, and keep those on resting ones" {
  with_rescue(three_introductions, _ => {
    text("ann", "+15550100", "a")
    text("bo", "+15550101", "b")
    text("fay", "+15550100", "f")
    text("ann", "+15550101", "t")
    expect send("desk", "DISCHARGE tom") == "OK 1"
    move_clock(day)
    expect send("desk", "REMOVE ann") == "OK 1"
    expect ask("fay", "INBOX") == "OK 1\n2 +15550101 rex adopter TIME b"
    expect ask("gus", "INBOX") == "OK 1\n1 +15550101 tom adopter TIME t"
    expect ask("desk", "UNREAD") == "OK 1\nfay +15550101 rex 1 TIME"

    move_clock(day * 29 - 1m)
    expect ask("gus", "INBOX") == "OK 1\n1 +15550101 tom adopter TIME t"
    move_clock(1m)
    expect ask("gus", "INBOX") == "OK 0"
  })
}

// ## Whoever has the name next

test "a removed person's name and number are free at once, and bring no key or message" {
  with_rescue(three_introductions, rescue => {
    text("fay", "+15550100", "f")
    run(["REMOVE ann"])
    enroll("ann", "+15559008", "new")
    enroll("di", "+15559001", "di")
    for number in ["+15559001", "+15559008"] {
      expect send("old{number}", "PHONE {number} {rescue.key_of("ann")}") == "ERR denied"
    }

    expect send("desk", "LINES ann") == "OK 0" and send("new", "INBOX") == "OK 0"
    expect send("desk", "PLACE kit cy\nINTRODUCE ann kit") == "OK\nOK +15550100"
    text("cy", "+15550100", "c")
    expect ask("new", "INBOX") == "OK 1\n1 +15550100 kit foster TIME c"
  })
}

test "a new adopter of the same name can't take up a number that rests for the old one's home" {
  with_rescue(three_introductions, rescue => {
    if each(false, true) { run(["END ann rex"]) }
    run(["REMOVE ann"])
    if each(false, true) {
      kill()
      rescue.start_again(except: ["ann"])
    }

    enroll("ann", each("+15559001", "+15559008"), "new")
    expect send("desk", "INTRODUCE ann rex") == "ERR exhausted"
    expect send("desk", "ADD +15550102\nINTRODUCE ann rex") == "OK\nOK +15550102"
    expect send("fay", "DIAL +15550100") == "ERR resting"

    // Her own resting number is hers to take up.
    expect send("desk", "END ann rex\nINTRODUCE ann rex") == "OK\nOK +15550102"
  })
}

test "a move doesn't give a new adopter of the same name a number that rests at a former home" {
  with_rescue(three_introductions, _ => {
    run(["MOVE rex cy", "REMOVE ann"])
    enroll("ann", "+15559008", "new")
    run(["DISCHARGE rex", "ENROLL di +15559009", "PLACE rex di"])
    expect send("desk", "INTRODUCE ann rex") == "OK +15550100"
    expect send("desk", "MOVE rex fay") == "OK 1\nann ended exhausted"
    expect send("fay", "DIAL +15550100") == "ERR resting"
  })
}

test "a new home of the same name can't take up a number that rests for the old one's adopter" {
  with_rescue(three_introductions, _ => {
    text("fay", "+15550101", "f")
    run(["DISCHARGE rex", "REMOVE fay"])
    enroll("fay", "+15559008", "new")
    expect send("desk", "PLACE rex fay\nINTRODUCE ann rex") == "OK\nERR exhausted"
    expect send("desk", "INTRODUCE bo rex") == "OK +15550100"
    expect ask("bo", "INBOX") == "OK 1\n1 +15550101 rex foster TIME f"
  })
}

// ## Whoever has the own number next

fn end_of_last_rest(person: Str) -> Text {
  send("desk", "LINES {person}").cut_last(' ').1 else panic("it has a time")
}

const anns_rests = """
  OK 2
  +15550100 adopter rex fay resting TIME
  +15550101 adopter tom gus resting TIME
  """

test "the numbers of someone who is removed and enrolled again go on resting for them" {
  with_kit(rescue => {
    text("fay", "+15550100", "f")
    expect send("desk", "REMOVE ann") == "OK 2"
    kill()
    rescue.start_again(except: ["ann"])
    move_clock(day)

    enroll("ann", "+15559001", "new")
    expect send("new", "LINES\nINBOX") == "OK 0\nOK 0"
    expect send("new", "DIAL +15550100\nTEXT +15550101 hi") == "ERR resting\nERR resting"
    expect ask("desk", "LINES ann") == anns_rests
    expect send("desk", "USAGE").lines().has("ann live=0 resting=2 free=1")

    // They end when gus's does, which is 30 days from the removal.
    expect send("desk", "LINES ann").count(" resting {end_of_last_rest("gus")}") == 2
    expect send("desk", "INTRODUCE ann kit\nINTRODUCE ann rex") == "OK +15550102\nERR exhausted"
    move_clock(day * 29 - 1m)
    expect send("desk", "INTRODUCE ann rex") == "ERR exhausted"
    move_clock(1m)
    expect send("desk", "INTRODUCE ann rex") == "OK +15550100"
  })
}

test "a removed person's rests go with their own number, and not with their name" {
  with_kit(_ => {
    run(["REMOVE ann", "ENROLL ann +15559008", "ENROLL di +15559001"])
    expect send("desk", "LINES ann") == "OK 0"
    expect send("desk", "INTRODUCE di kit\nINTRODUCE ann kit") == "OK +15550102\nOK +15550100"
  })
}

test "nobody takes on a rest that's over" {
  with_kit(_ => {
    run(["REMOVE ann"])
    move_clock(day * 31)
    run(["ENROLL ann +15559001"])
    expect send("desk", "LINES ann\nINTRODUCE ann kit") == "OK 0\nOK +15550100"
  })
}

test "a rekeying takes on a removed person's rests, except on numbers that are held already" {
  with_kit(_ => {
    run(["REMOVE ann"])
    sign_in = give_key("REKEY", "bo", "+15559001")
    expect ask("desk", "LINES bo")
      == "OK 2\n+15550100 adopter rex fay resting TIME\n+15550101 adopter rex fay live"
    expect send("new", "{sign_in}\nDIAL +15550101") == "OK\nOK"
    expect receive("fay") == "RING +15550101 rex"
  })
}

test "a person's own rest stands, even if the removed person's would end later" {
  with_kit(_ => {
    run(["END bo rex"])
    bos_end = end_of_last_rest("bo")
    move_clock(day * 10)
    expect send("desk", "REMOVE ann") == "OK 2"
    _ = give_key("REKEY", "bo", "+15559001")
    expect send("desk", "LINES bo").lines() == [
      "OK 2",
      "+15550100 adopter rex fay resting {end_of_last_rest("gus")}",
      "+15550101 adopter rex fay resting {bos_end}",
    ]

    move_clock(day * 21)
    expect send("desk", "INTRODUCE bo kit") == "OK +15550101"
  })
}

test "a removed person's own number can become a stand-in, and then can't be enrolled" {
  with_kit(_ => {
    expect send("desk", "ADD +15559001") == "ERR taken"
    expect send("desk", "REMOVE ann\nADD +15559001") == "OK 2\nOK"
    expect send("desk", "ENROLL ann +15559001\nLINES ann") == "ERR taken\nERR no_person"
  })
}

test "rests stay with an own number that passes through somebody else's hands" {
  with_kit(_ => {
    run(["REMOVE ann", "REKEY bo +15559001", "REKEY bo +15559002", "ENROLL ann +15559001"])
    expect ask("desk", "LINES ann") == anns_rests
  })
}

test "a rest that's taken on doesn't revive a message that has just expired" {
  with_kit(_ => {
    text("fay", "+15550101", "f")
    run(["DISCHARGE rex"])
    move_clock(day)
    run(["REMOVE ann"])

    // The relay fails to delete bo's message, and won't try again for a minute.
    set_disk_fault(:full)
    move_clock(day * 29)
    wait(2s)
    set_disk_fault(:ok)
    wait(20s)
    expect stored_rows().any(row => row.value.contains("left_at"))

    sign_in = give_key("REKEY", "bo", "+15559001")
    expect ask("desk", "LINES bo") == "OK 1\n+15550101 adopter tom gus resting TIME"
    expect send("new", "{sign_in}\nINBOX") == "OK\nOK 0"
  })
}

test "a former home that's enrolled again can take up its own rests" {
  with_kit(_ => {
    run(["MOVE rex cy", "REMOVE fay", "ENROLL fay +15559004"])
    expect send("desk", "MOVE rex fay") == "OK 2\nann kept +15550100\nbo kept +15550101"
  })
}

test "if two owners of a number leave rests on one stand-in, the later counts and isn't taken up" {
  with_kit(_ => {
    run(["REMOVE ann"])
    move_clock(day)
    run(["MOVE rex cy", "REKEY fay +15559001", "REMOVE fay", "ENROLL ann +15559001"])
    expect ask("desk", "LINES ann").ends_with("\n+15550101 foster rex bo resting TIME")

    // That was fay's number for bo, but ann's for gus.
    expect send("desk", "MOVE rex ann") == "OK 1\nbo renumbered +15550102"
  })
}

// ## Saving

// Whether ann can sign in again, what the others hold, and who has messages waiting.
fn describe(rescue: Rescue) -> Text {
  [send("again", rescue.sign_ins["ann"]), ask("desk", "USAGE"), ask("desk", "UNREAD")].join("\n")
}

// Ann and fay have each left the other a message.
const before_removal = """
  OK
  OK 4
  ann live=2 resting=0 free=0
  fay live=2 resting=0 free=0
  bo live=1 resting=0 free=1
  gus live=1 resting=0 free=1
  OK 2
  fay +15550100 rex 1 TIME
  ann +15550100 rex 1 TIME
  """

const after_removal = """
  ERR denied
  OK 3
  fay live=1 resting=1 free=0
  bo live=1 resting=0 free=1
  gus live=0 resting=1 free=1
  OK 0
  """

test "whatever fails, a removal happens whole or not at all, and a confirmed one is kept" {
  with_rescue(three_introductions, rescue => {
    text("ann", "+15550100", "a")
    text("fay", "+15550100", "f")
    reply = simulate(() => send("desk", "REMOVE ann"))
    power_loss()
    rescue.start_again(except: ["ann"])

    found = describe(rescue)
    expect found == after_removal or (found == before_removal and not reply.starts_with("OK"))
  })
}

test "whatever fails, a removal's rests are saved with it, and so is taking them on" {
  with_rescue(three_introductions, rescue => {
    _ = simulate(() => send("desk", "REMOVE ann\nENROLL ann +15559001"))
    power_loss()
    rescue.start_again(except: ["ann"])

    _ = send("desk", "ENROLL ann +15559001")
    is_removed = send("again", rescue.sign_ins["ann"]) == "ERR denied"
    expect ask("desk", "LINES ann")
      == if is_removed { anns_rests } else { anns_rests.replace("resting TIME", "live") }
  })
}

fn count_kept_rests() -> Int { stored_rows().count(row => row.value.contains(`"until"`)) }

test "a kept rest leaves the store once it's over, and setting the clock back doesn't revive it" {
  with_rescue(three_introductions, _ => {
    run(["END ann tom"])
    move_clock(day)
    run(["REMOVE ann"])
    if each(false, true) { set_free_bytes(0) }
    for (time, count) in [(day * 29 - 1m, 2), (1m, 1), (day, 0), (-day * 2, 0)] {
      move_clock(time)
      wait(2s)
      expect count_kept_rests() == count
    }

    set_free_bytes(1 << 30)
    wait(1m)
    run(["ENROLL ann +15559001"])
    expect send("desk", "LINES ann") == "OK 0"
  })
}

test "a removal that the disk refuses changes nothing, and a small one can use the reserve" {
  with_rescue(three_introductions, rescue => {
    text("ann", "+15550100", "a")
    text("fay", "+15550100", "f")
    if each(false, true) {
      set_disk_fault(:full)  // Every write fails, even one to the reserve.
      expect send("desk", "REMOVE ann") == "ERR down"
      expect describe(rescue) == before_removal
    } else {
      set_free_bytes(0)
      expect send("desk", "REMOVE ann") == "OK 2"
      expect describe(rescue) == after_removal
    }
  })
}

test "a removal signs its phone out even if its coordinator leaves before it's saved" {
  with_rescue(three_introductions, _ => {
    expect send("ann", "DIAL +15550100") == "OK"
    set_disk_fault(:slow(10s))
    expect write_bytes("desk", "REMOVE ann\n", 1s).bytes() == ""
    close("desk")
    expect write_bytes("ann", "TEXT +15550101 hi\n", 1s).bytes() == ""
    wait(50s)
    expect receive("ann") == "BYE signed_out"
    expect receive("fay") == "RING +15550100 rex\nCUT +15550100"
    expect send("gus", "INBOX") == "OK 0"
  })
}

test "no row is left under a removed person's name" {
  with_rescue(three_introductions, _ => {
    text("fay", "+15550100", "f")
    run(["DISCHARGE tom"])
    expect stored_rows().count(row => row.key.contains("ann")) == 6
    run(["REMOVE ann"])
    expect stored_rows().count(row => row.key.contains("ann")) == 0
  })
}

// ## Earlier relays' folders

test "in a folder from before removals, a resting number is still just for its own two people" {
  with_old_folder(before_removals, rescue => {
    rescue.start_again(except: ["ann"])
    expect ask("desk", "UNREAD") == "OK 2\nfay +15550100 rex 1 TIME\nann +15550100 rex 1 TIME"
    expect send("desk", "REMOVE fay\nREMOVE ann\nUNREAD") == "ERR has_animals\nOK 1\nOK 0"
    expect send("again", rescue.sign_ins["ann"]) == "ERR denied"

    enroll("ann", each("+15559001", "+15559008"), "new")
    expect send("desk", "INTRODUCE bo rex") == "OK +15550101"
    expect send("desk", "INTRODUCE ann rex") == "ERR exhausted"

    // Gus's other number has rested for the earlier ann since before there were serials.
    expect send("desk", "INTRODUCE cy tom\nINTRODUCE ann tom") == "OK +15550100\nERR exhausted"
  })
}

test "a folder from before rests were kept loses nothing, and its removals have left none" {
  with_old_folder(before_kept_rests, rescue => {
    rescue.start_again()

    // The simulated relay's fake cipher can't read the message's words.
    expect ask("desk", "UNREAD") == "OK 1\nfay +15550101 rex 1 TIME"
    expect ask("desk", "LINES fay")
      == "OK 2\n+15550100 foster rex ann resting TIME\n+15550101 foster rex bo live"

    run(["ENROLL ann +15559001", "REMOVE bo", "ENROLL bo +15559002"])
    expect ask("desk", "LINES ann") == "OK 0"
    expect ask("desk", "LINES bo") == "OK 1\n+15550101 adopter rex fay resting TIME"
  })
}
