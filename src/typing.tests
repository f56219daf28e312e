// What people type, and how slowly, through the real main.
import sim
import server/scenarios { checkpoint, close, send_sigterm, wait, write_bytes }
import ./rescue { connect_call, with_kit, with_rescue }
import ./scene { receive, send, sign_in_coordinator, with_relay }

with scenarios

// Ann is talking to fay on +15550100.
fn with_call(scenario: fn()) {
  with_rescue(["INTRODUCE ann rex"], _ => {
    connect_call("ann", "+15550100", "fay")
    scenario()
  })
}

// Sends just these bytes. Returns what arrives in a second, and "(closed)" if the relay then
// closes.
fn type_in(connection: Str, bytes: [u8]) -> Text {
  reply = write_bytes(connection, bytes, 1s)
  reply.bytes().utf8_lossy() + if reply.is_closed() { "(closed)" } else { "" }
}

test "words that aren't UTF-8 are refused, and the call goes on" {
  with_call(() => {
    for start in ["SAY caf", "TEXT +15550100 caf"] {
      expect type_in("ann", concat([start, [0xE9], "\n"])) == "ERR bad\n"
    }

    expect receive("fay") == ""
    expect send("ann", "SAY hello") == "OK" and receive("fay") == "HEAR hello"
  })
}

test "any other line that isn't UTF-8 is no command" {
  with_call(() => {
    (connection, start) = each(("ann", ""), ("ann", "SAY"), ("ann", "DIAL "), ("desk", "SAY "))
    expect type_in(connection, concat([start, [0xFF], "\n"])) == "ERR unknown\n(closed)"
  })
}

test "a phone may take as long as it likes over a line, and gets its notices meanwhile" {
  with_call(() => {
    expect type_in("ann", "SAY Is Rex go") == ""
    wait(each(1m, 2h), jumps: 10)
    expect send("fay", "SAY hello?") == "OK" and receive("ann") == "HEAR hello?"
    expect send("ann", "od with cats?") == "OK"
    expect receive("fay") == "HEAR Is Rex good with cats?"
  })
}

test "a sign-in and a coordinator's line have 30 seconds, even if they keep coming" {
  with_relay(() => {
    (connection, start) = each(("new", "PHONE +1555"), ("new", "COORDINATOR a"), ("desk", "ADD +1"))
    sign_in_coordinator("desk")
    expect type_in(connection, start) == ""
    wait(26s)
    expect type_in(connection, each("", "5")) == ""
    wait(2.5s)
    expect type_in(connection, "") == "(closed)"
  })
}

test "ten minutes of silence close any connection but a signed-in phone's, with no BYE" {
  with_kit(_ => {
    expect type_in("new", "") == ""
    wait(9m + 50s)
    for connection in ["new", "desk"] { expect type_in(connection, "") == "" }
    wait(10s)
    for connection in ["new", "desk"] { expect type_in(connection, "") == "(closed)" }

    wait(1m)
    expect send("ann", "DIAL +15550100") == "OK" and receive("fay") == "RING +15550100 rex"
  })
}

test "a name is 1 to 64 lower-case letters and hyphens" {
  with_kit(_ => {
    for name in ["a".repeat(64), "-"] { expect send("desk", "PLACE {name} cy") == "OK" }
    for name in ["a".repeat(65), "zoë"] { expect send("desk", "PLACE {name} cy") == "ERR bad" }
  })
}

test "extra spaces are passed over, but not before the number of a TEXT" {
  with_kit(_ => {
    expect type_in("desk", "INTRODUCE  bo  kit \r\n") == "OK +15550100\n"
    expect send("ann", "TEXT  +15550100 hi") == "ERR bad"
    expect send("ann", "DIAL  +15550100") == "OK"
  })
}

// Ann sends these bytes in pieces, which may cut a character or a line's end in two. Between them
// she pauses, and hears fay. Returns her replies.
fn type_slowly(bytes: [u8]) -> Text {
  var at = 0, replies = ""
  while at < bytes.size {
    end = min(
      at + sim.one_of([1, 2, 9, bytes.size / 2 + 1, max(bytes.size - at - 1, 1)]),
      bytes.size,
    )
    replies.add(type_in("ann", bytes[at..end]))
    at = end
    wait(sim.one_of([0s, 0s, 31s, 11m]), jumps: 2)
    if Sim.below(4) == 0 {
      expect type_in("fay", "SAY hm\n").ends_with("OK\n") and receive("ann") == "HEAR hm"
    }
  }

  replies
}

test "no words end a call, whatever their bytes are and however they arrive" (drawn: List<u8>) {
  with_call(() => {
    words = sim.one_of([drawn.filter(byte => byte is not '\n' | '\r'), copy "café 🐈".bytes])
    line = concat([sim.one_of(["SAY ", "TEXT +15550100 "]), words.first_items(500)])
    ending = sim.one_of(["\n", "\r\n"])

    // It's answered just as it is when it comes all at once.
    reply = type_in("ann", concat([line, "\n"]))
    expect reply == "ERR bad\n" or (reply == "OK\n" and line.utf8() is not none)
    notice = receive("fay")
    expect (notice == "") == (reply == "ERR bad\n")
    expect type_slowly(concat([line, ending[..ending.size - 1]])) == ""
    expect type_in("ann", "\n") == reply and receive("fay") == notice
    expect send("ann", "SAY bye") == "OK" and receive("fay") == "HEAR bye"
  })
}

test "a phone's line has room for 4,096 bytes and its end, however it's cut" {
  with_call(() => {
    (line, cut) = ("SAY {"w".repeat(4_092)}{each("\n", "\r\n")}", each(0, 2_000, 4_096))
    expect type_in("ann", line[..cut]) == "" and type_in("ann", line[cut..line.size - 1]) == ""
    expect type_in("ann", "\nHANGUP +15550101\n" + line[..cut]) == "OK\nERR no_call\n"
    expect receive("fay") == "HEAR {line[4..4_096]}"
    expect type_in("ann", line[cut..4_096] + each("ww", "w\n", "\r\r\n"))
      == "BYE too_long\n(closed)"
  })
}

test "half of a line is never carried out, and holds up neither a sign-out nor a shutdown" {
  with_call(() => {
    expect type_in("ann", "SAY Is Rex go") == ""
    match each(0..3) {
      0 => close("ann")
      1 => expect send("desk", "REKEY ann +15559777").starts_with("OK")
        and receive("ann") == "BYE signed_out"
      else => {
        since = checkpoint()
        send_sigterm()
        expect since.exit_codes() == [0] and checkpoint().at - since.at < 5_000
      }
    }

    expect not receive("fay").contains("HEAR")
  })
}

// ## Which words are refused

test "a tab and the marks of direction are passed on unchanged" {
  with_call(() => {
    written = ["שלום\u{200F}", "\u{2068}Rex\u{2069}", "a\tb"]
    for words in written {
      expect send("ann", "SAY {words}\nTEXT +15550100 {words}") == "OK\nOK"
      expect type_in("fay", "") == "HEAR {words}\nMAIL +15550100 rex\n"
    }

    rows = send("fay", "INBOX").lines()
    expect rows.size == 4
    for i, words in written { expect rows[i + 1].ends_with("Z {words}") }
  })
}

test "words that show nothing, or that could begin a new line, are refused" {
  with_call(() => {
    for words in [
      "\u{200F}",
      "\t",
      " \u{2068}\t\u{2069}",
      "a\rb",
      "a\u{1B}b",
      "a\u{85}b",
      "a\u{2028}b",
    ] {
      expect send("ann", "SAY {words}\nTEXT +15550100 {words}") == "ERR bad\nERR bad"
    }

    expect receive("fay") == ""
  })
}
