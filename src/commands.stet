// A coordinator's requests: how each is written, what it does to the State, and its reply.
import ./names { StandIn }
import ./refusal { Refusal }
import ./state { State }
import ./wire

pub type Request = query(Query) | change(Change)
pub type Query = pool
pub type Change = add(StandIn)

pub fn parse(line: Str) -> Request {
  match line.words().list() {
    ["ADD", number] => :change(:add(wire.stand_in(number)))
    ["POOL"] => :query(:pool)
    [word, ..] if is_command(word) => fail Refusal.bad
    else => fail Refusal.unknown
  }
}

fn is_command(word: Str) -> Bool { word is "ADD" | "POOL" }

pub fn answer(state: State, query: Query) -> Text {
  match query {
    :pool => wire.listing(state.lines.numbers().map(number => "{number}"))
  }
}

// If this fails, the caller has to discard the State, which may be partly edited.
pub fn apply(edit state: State, change: Change) -> Text {
  match change {
    :add(number) => {
      state.lines.add_number(number)
      "OK"
    }
  }
}
