// A coordinator's requests: how each is written, what it does to the State, and its reply.
import ./names { Name, StandIn }
import ./people { Credentials, KeyDigest, RealNumber }
import ./refusal { Refusal }
import ./state { State }
import ./wire

pub type Request = query(Query) | change(Change)
pub type Query = pool

pub type Change =
  | add(StandIn)
  | enroll(person: Name, number: RealNumber)
  | rekey(person: Name, number: RealNumber)

pub fn parse(line: Str) -> Request {
  match line.words().list() {
    ["ADD", number] => :change(:add(wire.stand_in(number)))
    ["ENROLL", person, number] => :change(:enroll(wire.name(person), wire.real_number(number)))
    ["REKEY", person, number] => :change(:rekey(wire.name(person), wire.real_number(number)))
    ["POOL"] => :query(:pool)
    [word, ..] if is_command(word) => fail Refusal.bad
    else => fail Refusal.unknown
  }
}

fn is_command(word: Str) -> Bool { word is "ADD" | "ENROLL" | "REKEY" | "POOL" }

pub fn answer(state: State, query: Query) -> Text {
  match query {
    :pool => wire.listing(state.lines.numbers().map(number => "{number}"))
  }
}

// If this fails, the caller has to discard the State, which may be partly edited.
pub fn apply(edit state: State, change: Change) -> Text {
  match change {
    :add(number) => {
      state.add_number(number)
      "OK"
    }
    :enroll(person, number) => {
      key = people.new_key()
      state.enroll(person, Credentials { number, key: KeyDigest.of(key) })
      "OK {key}"
    }
    :rekey(person, number) => {
      key = people.new_key()
      state.rekey(person, Credentials { number, key: KeyDigest.of(key) })
      "OK {key}"
    }
  }
}
