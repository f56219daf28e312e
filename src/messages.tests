// Messages, through the real main on a simulated network, disk and clock.
import tasks
import server/scenarios {
  checkpoint, close, count_writes_containing, day, kill, move_clock, power_loss, set_disk_fault,
  stored_rows, wait, write_bytes,
}
import ./old_folders { before_messages, with_old_folder }
import ./rescue { everyone, give_key, run, text, with_rescue }
import ./scene { ask, files_with_hash_of, is_time, receive, send, set_free_bytes }

with scenarios

// Ann gets +15550100, and bo +15550101.
const introductions: [Str] = ["INTRODUCE ann rex", "INTRODUCE bo rex"]

// The rows of a listing, as `ask` gives them.
fn listing(connection: Str, request: Str) -> List<Text> {
  lines = ask(connection, request).lines()
  expect lines[0] == "OK {lines.size - 1}"
  lines[1..].map(row => "{row}")
}

fn inbox(person: Str) -> List<Text> { listing(person, "INBOX") }

// ## Sending and reading

test "messages wait for a phone that's off, through a crash, and no file or log gives them away" {
  with_rescue(introductions, rescue => {
    since = checkpoint()
    close("fay")
    text("ann", "+15550100", "Is Rex good with cats?")
    text("bo", "+15550101", "Ring me on +15559002")
    kill()
    rescue.start_again()

    expect inbox("fay") == [
      "1 +15550100 rex adopter TIME Is Rex good with cats?",
      "2 +15550101 rex adopter TIME Ring me on +15559002",
    ]
    expect send("fay", "INBOX") == send("fay", "INBOX")
    expect inbox("ann") == []
    expect listing("desk", "UNREAD") == ["fay +15550100 rex 1 TIME", "fay +15550101 rex 1 TIME"]

    expect files_with_hash_of(rescue.key_of("bo")) != []  // The search works.
    for words in ["Is Rex good with cats?", "Ring me on +15559002", "+15559002"] {
      expect count_writes_containing(words) == 0 and since.places_reached(words) == []
      expect files_with_hash_of(words) == []
    }
  })
}

test "the words are kept as they were written" {
  with_rescue(introductions, _ => {
    expect send("fay", "TEXT +15550100  two  spaces 🐈 \nTEXT +15550100 {"é".repeat(250)}")
      == "OK\nOK"
    expect inbox("ann") == [
      "1 +15550100 rex foster TIME  two  spaces 🐈 ",
      "2 +15550100 rex foster TIME {"é".repeat(250)}",
    ]
  })
}

test "a malformed request is refused before its number is looked up" {
  with_rescue(introductions, _ => {
    for number in ["+15550100", "+15550101"] {
      for words in ["", " ", "   ", " hi\rMAIL", " {"w".repeat(501)}", " {"é".repeat(251)}"] {
        expect send("ann", "TEXT {number}{words}") == "ERR bad"
      }
    }

    for line in ["TEXT", "TEXT 15550100 hi", "TEXT hi", "INBOX fay"] {
      expect send("ann", line) == "ERR bad"
    }

    expect send("ann", "TEXT +15550101 hi") == "ERR not_in_service"
    expect inbox("fay") == []
  })
}

test "a person has room for twenty messages on each number" {
  with_rescue(introductions, _ => {
    for _ in 0..20 { text("ann", "+15550100", "w".repeat(500)) }
    expect send("ann", "TEXT +15550100 more") == "ERR full"
    text("bo", "+15550101", "hi")
    text("fay", "+15550100", "hi")

    _ = receive("fay")
    expect send("fay", "CLEAR 1") == "OK"
    text("ann", "+15550100", "more")
    expect inbox("fay").last() == "22 +15550100 rex adopter TIME more"
  })
}

test "a message doesn't disturb a call, only its owner can clear it, and its id isn't reused" {
  with_rescue(introductions, rescue => {
    expect send("bo", "DIAL +15550101") == "OK"
    expect send("fay", "ANSWER +15550101") == "RING +15550101 rex\nOK"
    text("ann", "+15550100", "one")
    expect send("fay", "SAY Go on") == "MAIL +15550100 rex\nOK"
    expect receive("bo") == "ANSWERED +15550101\nHEAR Go on"

    expect send("ann", "CLEAR 1") == "ERR no_message"
    expect send("fay", "CLEAR x") == "ERR bad"
    expect send("fay", "CLEAR 1") == "OK"
    expect send("fay", "CLEAR 1") == "ERR no_message"

    kill()
    rescue.start_again()
    text("ann", "+15550100", "two")
    sign_in = give_key("REKEY", "fay", "+15559004")
    expect receive("fay") == "MAIL +15550100 rex\nBYE signed_out"
    expect send("new", sign_in) == "OK"
    expect inbox("new") == ["2 +15550100 rex adopter TIME two"]
  })
}

test "an id is 1 to 18 digits" {
  with_rescue(introductions, _ => {
    text("fay", "+15550100", "hi")
    expect receive("ann") == "MAIL +15550100 rex"
    for id in ["", "+1", "-1", "1.0", "1 1", "1_0", "0".repeat(18) + "1"] {
      expect send("ann", "CLEAR {id}") == "ERR bad"
    }

    for id in ["0", "9".repeat(18)] { expect send("ann", "CLEAR {id}") == "ERR no_message" }
    expect send("ann", "CLEAR {"0".repeat(17)}1") == "OK"
  })
}

test "a phone that's far behind isn't told of a message, which waits for it all the same" {
  with_rescue(introductions, _ => {
    expect send("bo", "DIAL +15550101") == "OK"
    expect send("fay", "ANSWER +15550101").ends_with("OK")
    while send("bo", "SAY {"w".repeat(4_000)}") != "ERR busy" {}
    text("ann", "+15550100", "hi")
    expect not receive("fay").contains("MAIL")
    expect inbox("fay") == ["1 +15550100 rex adopter TIME hi"]
  })
}

test "an inbox lists the first hundred" {
  with_rescue(introductions, _ => {
    for i, animal in ["a", "b", "c", "d", "e", "f"] {
      run(["ADD +1555020{i}", "PLACE {animal} fay", "INTRODUCE ann {animal}"])
      expect send("ann", "TEXT +1555020{i} hi\n".repeat(20).trim_end()).count("OK") == 20
    }

    ids = inbox("fay").map(row => row.cut(' ').0.to_int() else panic("a row begins with its id"))
    expect ids == List.filled_by(100, i => i + 1)
    expect send("fay", "CLEAR 50") == "OK"
    expect inbox("fay").last() == "101 +15550205 f adopter TIME hi"
  })
}

// ## Endings

test "an ending deletes both people's messages on that number, for good" {
  with_rescue(introductions, _ => {
    text("ann", "+15550100", "a")
    text("fay", "+15550100", "f")
    text("bo", "+15550101", "b")
    run(["END ann rex"])
    only_bos: List<Text> = ["2 +15550101 rex adopter TIME b"]
    expect inbox("ann") == [] and inbox("fay") == only_bos
    expect send("ann", "TEXT +15550100 hi") == "ERR resting"

    expect send("desk", "INTRODUCE ann rex") == "OK +15550100"
    expect inbox("ann") == [] and inbox("fay") == only_bos
    text("fay", "+15550100", "again")
    expect inbox("ann") == ["2 +15550100 rex foster TIME again"]
  })
}

test "asking for an introduction again deletes nothing" {
  with_rescue(introductions, _ => {
    text("ann", "+15550100", "a")
    run(["INTRODUCE ann rex"])
    expect inbox("fay") == ["1 +15550100 rex adopter TIME a"]
  })
}

test "after a discharge, messages stay until their number's rest is over or it's taken up again" {
  with_rescue(introductions, _ => {
    text("fay", "+15550100", "Rex has found a home")
    text("fay", "+15550101", "Rex has found a home")
    text("ann", "+15550100", "Any news?")
    before = everyone.map(person => inbox(person))
    expect send("desk", "DISCHARGE rex") == "OK 2"
    expect everyone.map(person => inbox(person)) == before
    expect send("desk", "UNREAD") == "OK 0"

    expect send("desk", "PLACE rex fay\nINTRODUCE bo rex") == "OK\nOK +15550101"
    expect inbox("bo") == []
    expect inbox("ann") == ["1 +15550100 rex foster TIME Rex has found a home"]
    expect inbox("fay") == ["1 +15550100 rex adopter TIME Any news?"]

    move_clock(day * 31)
    expect send("desk", "INTRODUCE cy rex") == "OK +15550100"
    for person in everyone { expect inbox(person) == [] }
  })
}

fn count_saved() -> Int { stored_rows().count(row => row.value.contains("left_at")) }

test "an expired message leaves the store, and setting the clock back doesn't revive it" {
  with_rescue(introductions, rescue => {
    run(["INTRODUCE cy tom"])
    text("ann", "+15550100", "a")
    text("cy", "+15550100", "c")
    run(["DISCHARGE rex"])
    move_clock(day)
    run(["DISCHARGE tom"])
    kill()
    rescue.start_again()
    expect count_saved() == 2

    for left in [1, 0] {
      move_clock(if left == 1 { day * 29 } else { day })
      wait(2s)
      expect count_saved() == left
    }

    move_clock(day * -2)
    expect inbox("fay") == [] and inbox("gus") == []
  })
}

test "an expired message is hidden while the disk fails, and is removed once it works" {
  with_rescue(introductions, _ => {
    text("ann", "+15550100", "a")
    run(["DISCHARGE rex"])
    set_disk_fault(:full)
    move_clock(day * 30)
    wait(2s)
    expect inbox("fay") == [] and count_saved() == 1

    set_disk_fault(:ok)
    wait(2m)
    expect count_saved() == 0
  })
}

// ## Moves

// Gus has +15550100 for cy. Everyone has left a message.
fn fill_both_homes() {
  expect send("desk", "INTRODUCE cy tom") == "OK +15550100"
  text("cy", "+15550100", "c")
  text("ann", "+15550100", "a")
  text("bo", "+15550101", "b")
  text("fay", "+15550100", "Saturday?")
  for person in everyone { _ = receive(person) }
}

fn times(person: Str) -> List<Text> {
  _ = receive(person)
  send(person, "INBOX").words().filter(word => is_time(word)).map(word => "{word}")
}

test "messages follow an animal to its new home, and back" {
  with_rescue(introductions, _ => {
    run(["ADD +15550102"])
    fill_both_homes()
    left_at = times("gus") + times("fay")
    expect send("desk", "MOVE rex gus") == "OK 2\nbo kept +15550101\nann renumbered +15550102"
    expect receive("gus").lines().sorted() == ["MAIL +15550101 rex", "MAIL +15550102 rex"]
    expect inbox("gus") == [
      "1 +15550100 tom adopter TIME c",
      "2 +15550102 rex adopter TIME a",
      "3 +15550101 rex adopter TIME b",
    ]
    expect times("gus") == left_at and inbox("fay") == []
    expect inbox("ann") == ["1 +15550102 rex former TIME Saturday?"]
    expect send("ann", "TEXT +15550100 hi") == "ERR moved +15550102"
    expect send("fay", "TEXT +15550100 hi") == "ERR resting"

    run(["MOVE rex fay"])
    expect inbox("fay") == ["3 +15550102 rex adopter TIME a", "4 +15550101 rex adopter TIME b"]
    expect inbox("gus") == ["1 +15550100 tom adopter TIME c"]
    expect inbox("ann") == ["1 +15550102 rex former TIME Saturday?"]
  })
}

test "if a move ends an introduction, only its adopter keeps their messages, for the rest" {
  with_rescue(introductions, _ => {
    fill_both_homes()
    expect send("desk", "MOVE rex gus") == "OK 2\nbo kept +15550101\nann ended exhausted"
    expect receive("gus") == "MAIL +15550101 rex"
    expect inbox("gus") == ["1 +15550100 tom adopter TIME c", "2 +15550101 rex adopter TIME b"]
    expect inbox("fay") == []
    expect inbox("ann") == ["1 +15550100 rex former TIME Saturday?"]
    expect listing("desk", "UNREAD") == ["gus +15550100 tom 1 TIME", "gus +15550101 rex 1 TIME"]

    move_clock(day * 29)
    expect inbox("ann") == ["1 +15550100 rex former TIME Saturday?"]
    move_clock(day * 2)
    expect inbox("ann") == []
    expect send("ann", "CLEAR 1") == "ERR no_message"
  })
}

test "an adopter who takes the animal in isn't passed their own messages" {
  with_rescue(introductions, _ => {
    fill_both_homes()
    expect send("desk", "MOVE rex ann") == "OK 2\nbo kept +15550101\nann ended own_animal"
    expect inbox("ann")
      == ["1 +15550100 rex former TIME Saturday?", "2 +15550101 rex adopter TIME b"]
    expect inbox("fay") == []
  })
}

test "a move that takes up a resting number deletes what was left on it" {
  with_rescue(introductions, _ => {
    text("ann", "+15550100", "old")
    run(["DISCHARGE rex", "PLACE rex gus"])
    move_clock(day)
    expect send("desk", "INTRODUCE bo rex") == "OK +15550100"
    expect send("desk", "MOVE rex fay") == "OK 1\nbo renumbered +15550101"
    expect inbox("fay") == ["1 +15550100 rex adopter TIME old"]

    text("bo", "+15550101", "to fay")
    text("fay", "+15550101", "to bo")
    run(["DISCHARGE rex", "PLACE rex gus", "INTRODUCE bo rex"])
    expect inbox("bo") == ["1 +15550101 rex foster TIME to bo"]
    text("bo", "+15550100", "to gus")
    text("gus", "+15550100", "from gus")
    expect send("desk", "MOVE rex fay") == "OK 1\nbo renumbered +15550101"
    expect inbox("bo") == ["2 +15550101 rex former TIME from gus"]
    expect inbox("fay")
      == ["1 +15550100 rex adopter TIME old", "3 +15550101 rex adopter TIME to gus"]
  })
}

// ## Saving

test "a folder from before messages opens, and when its disk fills they can be read and deleted" {
  with_old_folder(before_messages, rescue => {
    rescue.start_again()
    text("ann", "+15550100", "a")
    text("bo", "+15550101", "b")
    expect receive("fay") == "MAIL +15550100 rex\nMAIL +15550101 rex"

    set_free_bytes(0)
    expect send("ann", "TEXT +15550100 more") == "ERR down"
    expect send("ann", "TEXT +15550101 more") == "ERR not_in_service"
    expect send("ann", "DIAL +15550100") == "OK" and receive("fay") == "RING +15550100 rex"
    expect inbox("fay") == ["1 +15550100 rex adopter TIME a", "2 +15550101 rex adopter TIME b"]
    expect send("fay", "CLEAR 1") == "OK" and send("desk", "END bo rex") == "OK"
    expect send("ann", "TEXT +15550100 more") == "ERR down"

    if each(false, true) { kill() } else { power_loss() }
    rescue.start_again()
    expect inbox("fay") == []
  })
}

test "on a full disk, full inboxes don't stop an ending, a discharge or their own expiry" {
  with_rescue(introductions, _ => {
    run(["ADD +15550102", "INTRODUCE cy rex"])
    for i, adopter in ["ann", "bo", "cy"] {
      for writer in [adopter, "fay"] {
        requests = "TEXT +1555010{i} {"w".repeat(500)}\n".repeat(20).trim_end()
        expect send(writer, requests).count("OK") == 20
      }
    }

    set_free_bytes(0)
    expect send("desk", "MOVE rex gus") == "ERR down"
    expect send("desk", "END cy rex\nDISCHARGE rex") == "OK\nOK 2"
    expect everyone.map(person => inbox(person).size) == [20, 20, 0, 40, 0]
    move_clock(day * 30)
    wait(2s)
    expect count_saved() == 0
  })
}

// The store lets any small change that removes more rows than it adds use its reserve (README.md).
test "an introduction that deletes messages works on a full disk" {
  with_rescue(introductions, _ => {
    text("ann", "+15550100", "a")
    run(["DISCHARGE rex", "PLACE rex fay"])
    set_free_bytes(0)
    expect send("desk", "INTRODUCE bo rex\nINTRODUCE ann rex") == "ERR down\nOK +15550100"
  })
}

test "a TEXT on a number that isn't live is told why on a full disk, but not after a failed sync" {
  with_rescue(introductions, _ => {
    run(["ADD +15550102", "INTRODUCE cy tom", "MOVE rex gus"])
    has_room = each(false, true)
    set_disk_fault(if has_room { :error } else { :full })
    expect send("ann", "TEXT +15550102 hi") == "ERR down"
    for (writer, number, refusal) in [
      ("ann", "+15550100", "ERR moved +15550102"),
      ("fay", "+15550100", "ERR resting"),
      ("ann", "+15550101", "ERR not_in_service"),
    ] {
      expect send(writer, "TEXT {number} hi") == if has_room { "ERR down" } else { refusal }
    }
  })
}

test "whatever fails, messages change whole or not at all, and a confirmed change is kept" {
  with_rescue(introductions, rescue => {
    text("ann", "+15550100", "a")
    text("fay", "+15550100", "f")
    for person in ["ann", "fay"] { _ = receive(person) }

    // These are the inboxes of ann, fay and gus, and then how many of fay's lines rest.
    (a, f) = ("1 +15550100 rex adopter TIME a", "1 +15550100 rex foster TIME f")
    (connection, request, outcome) = each(
      ("bo", "TEXT +15550101 b", "{f}|{a},2 +15550101 rex adopter TIME b||0"),
      ("fay", "CLEAR 1", "{f}|||0"),
      ("desk", "END ann rex", "|||1"),
      ("desk", "MOVE rex gus", "1 +15550100 rex former TIME f||{a}|2"),
    )

    reply = simulate(() => send(connection, request))
    power_loss()
    rescue.start_again()

    inboxes = ["ann", "fay", "gus"].map(person => inbox(person).join(",")).join("|")
    found = "{inboxes}|{send("desk", "LINES fay").count("resting")}"
    expect found == outcome or (found == "{f}|{a}||0" and not reply.starts_with("OK"))
  })
}

// ## Races

// The order of the lines that one phone is sent isn't fixed here (README.md).
test "a message that races the end of its call's introduction is wholly before it or wholly after" {
  with_rescue(introductions, _ => {
    expect send("ann", "DIAL +15550100") == "OK"
    expect send("fay", "ANSWER +15550100").ends_with("OK")
    expect receive("ann") == "ANSWERED +15550100"

    // These are what ann, fay and gus are sent, and then the inboxes of fay and gus.
    (cut, mail, hi) = ("CUT +15550100", "MAIL +15550100 rex", "1 +15550100 rex adopter TIME hi")
    (change, if_before, if_after) = each(
      ("END ann rex", "{cut},OK|{cut},{mail}|||", "{cut},ERR resting|{cut}|||"),
      ("DISCHARGE rex", "{cut},OK|{cut},{mail}||{hi}|", "{cut},ERR resting|{cut}|||"),
      ("MOVE rex gus", "{cut},OK|{cut},{mail}|{mail}||{hi}", "{cut},OK|{cut}|{mail}||{hi}"),
    )

    (_, reply) = simulate(
      only: [],
      () => tasks.all(() => run([change]), () => send("ann", "TEXT +15550100 hi")),
    )

    sent = ["{reply}\n{receive("ann")}", receive("fay"), receive("gus")]
    lines = sent.map(text => text.lines().sorted().join(","))
    found = (lines + ["fay", "gus"].map(person => inbox(person).join(","))).join("|")
    expect found == if_before or found == if_after
  })
}

test "a message isn't refused for an ending or a rekeying until that has been saved" {
  with_rescue(introductions, _ => {
    (change, reply) =
      each(("END ann rex", "ERR resting"), ("REKEY ann +15559001", "BYE signed_out"))
    set_disk_fault(:slow(3s))
    expect write_bytes("desk", "{change}\n", 1s).bytes() == ""
    expect write_bytes("ann", "TEXT +15550100 hi\n", 1s).bytes() == ""
    wait(10s)
    expect receive("ann") == reply and inbox("fay") == []
  })
}

test "a writer isn't told of a new number until its move has been saved" {
  with_rescue(introductions, _ => {
    run(["ADD +15550102", "INTRODUCE cy tom"])
    set_disk_fault(:slow(3s))
    expect write_bytes("desk", "MOVE rex gus\n", 1s).bytes() == ""
    expect write_bytes("ann", "TEXT +15550100 hi\n", 1s).bytes() == ""
    wait(10s)
    expect receive("ann") == "ERR moved +15550102" and inbox("gus") == []
  })
}
