// What people type, and how slowly, through the real main.
import server/scenarios { checkpoint, close, send_sigterm, wait, write_bytes }
import ./clients { Clients, own_number }
import ./scene { receive, send, sign_in_coordinator, with_relay }

with scenarios

// Ann is talking to di on +15550100.
fn with_call(scenario: fn()) {
  with_relay(() => {
    clients = Clients.new(own_number)
    expect send("desk", "PLACE rex di\nINTRODUCE ann rex") == "OK\nOK +15550100"
    for person in ["ann", "di"] { expect send(person, clients.sign_in_line(person)) == "OK" }
    expect send("ann", "DIAL +15550100") == "OK"
    expect send("di", "ANSWER +15550100") == "RING +15550100 rex\nOK"
    expect receive("ann") == "ANSWERED +15550100"
    scenario()
  })
}

// Sends just these bytes. Returns what arrives in a second, and "(closed)" if the relay then
// closes.
fn type_in(connection: Str, bytes: [u8]) -> Text {
  reply = write_bytes(connection, bytes, 1s)
  reply.bytes().utf8_lossy() + if reply.is_closed() { "(closed)" } else { "" }
}

test "words that aren't UTF-8 are refused, and the call goes on" {
  with_call(() => {
    for start in ["SAY caf", "TEXT +15550100 caf"] {
      expect type_in("ann", concat([start, [0xE9], "\n"])) == "ERR bad\n"
    }

    expect receive("di") == ""
    expect send("ann", "SAY hello") == "OK" and receive("di") == "HEAR hello"
  })
}

test "any other line that isn't UTF-8 is no command" {
  with_call(() => {
    (connection, start) = each(("ann", ""), ("ann", "SAY"), ("ann", "DIAL "), ("desk", "SAY "))
    expect type_in(connection, concat([start, [0xFF], "\n"])) == "ERR unknown\n(closed)"
  })
}

test "a phone may take as long as it likes over a line, and gets its notices meanwhile" {
  with_call(() => {
    expect type_in("ann", "SAY Is Rex go") == ""
    wait(each(1m, 2h), jumps: 10)
    expect send("di", "SAY hello?") == "OK" and receive("ann") == "HEAR hello?"
    expect send("ann", "od with cats?") == "OK"
    expect receive("di") == "HEAR Is Rex good with cats?"
  })
}

test "a sign-in and a coordinator's line have 30 seconds, even if they keep coming" {
  with_relay(() => {
    (connection, start) = each(("new", "PHONE +1555"), ("new", "COORDINATOR a"), ("desk", "ADD +1"))
    sign_in_coordinator("desk")
    expect type_in(connection, start) == ""
    wait(26s)
    expect type_in(connection, each("", "5")) == ""
    wait(2.5s)
    expect type_in(connection, "") == "(closed)"
  })
}
