// What the coordinators' and the phones' sides of the protocol have in common.
import server/listener
import ./mail { Delivery }
import ./names { Name, StandIn }
import ./people { RealNumber }
import ./refusal { Refusal }

pub const max_line_size = 4_096

// What has to be sent once a change is saved.
pub data Outcome { reply: Text, delivery: Delivery? = none }

// A line that isn't UTF-8 is no command.
pub fn decode(line: [u8]) -> Str { line.utf8() else fail Refusal.unknown }

pub fn name(word: Str) -> Name { Name.of(word) else fail Refusal.bad }
pub fn real_number(word: Str) -> RealNumber { RealNumber.read(word) else fail Refusal.bad }
pub fn stand_in(word: Str) -> StandIn { StandIn.of(word) else fail Refusal.bad }

pub fn refused(reason: Refusal) -> Text {
  if reason is :moved(number) { "{reason} {number}" } else { "{reason}" }
}

// A reply of several lines, which begins by saying how many follow.
pub fn listing(rows: [Text]) -> Text {
  var reply = "OK {rows.size}"
  for row in rows { reply.add("\n{row}") }
  reply
}

// Leaves nothing held back in the listener, where it would wait behind the client's next requests.
pub fn send(edit connection: listener.Connection, text: Str) {
  claim if succeeds {
    after listener.Connection.send returned _ { listener.Connection.flush returned _ }
  }

  connection.send(text)
  connection.flush()
}

pub fn send_line(edit connection: listener.Connection, line: Str) {
  send(edit connection, "{line}\n")
}
