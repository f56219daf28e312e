// A coordinator's requests: how each is written, what it does to the State, and its reply.
import ./lines { Line, Rest }
import ./moves { Fate }
import ./names { Name, StandIn }
import ./people { KeyDigest, RealNumber }
import ./refusal { Refusal }
import ./secret { Secret }
import ./state { State }
import ./usage
import ./wire { Outcome }

const max_usage_rows = 100
const max_unread_rows = 100

pub type Request = query(Query) | change(Change)
pub type Query = pool | lines(person: Name) | usage | unread

pub type Change =
  | add(StandIn)
  | enroll(person: Name, number: RealNumber)
  | rekey(person: Name, number: RealNumber)
  | remove(person: Name)
  | place(animal: Name, home: Name)
  | introduce(adopter: Name, animal: Name)
  | end(adopter: Name, animal: Name)
  | move(animal: Name, to: Name)
  | discharge(animal: Name)

pub fn parse(line: Str) -> Request {
  match line.words().list() {
    ["ADD", number] => :change(:add(wire.stand_in(number)))
    ["ENROLL", person, number] => :change(:enroll(wire.name(person), wire.real_number(number)))
    ["REKEY", person, number] => :change(:rekey(wire.name(person), wire.real_number(number)))
    ["REMOVE", person] => :change(:remove(wire.name(person)))
    ["PLACE", animal, home] => :change(:place(wire.name(animal), wire.name(home)))
    ["INTRODUCE", adopter, animal] => :change(:introduce(wire.name(adopter), wire.name(animal)))
    ["END", adopter, animal] => :change(:end(wire.name(adopter), wire.name(animal)))
    ["MOVE", animal, to] => :change(:move(wire.name(animal), wire.name(to)))
    ["DISCHARGE", animal] => :change(:discharge(wire.name(animal)))
    ["POOL"] => :query(:pool)
    ["LINES", person] => :query(:lines(wire.name(person)))
    ["USAGE"] => :query(:usage)
    ["UNREAD"] => :query(:unread)
    [word, ..] if is_command(word) => fail Refusal.bad
    else => fail Refusal.unknown
  }
}

fn is_command(word: Str) -> Bool {
  word is "ADD" | "ENROLL" | "REKEY" | "REMOVE" | "PLACE" | "INTRODUCE" | "END" | "MOVE"
    | "DISCHARGE" | "POOL" | "LINES" | "USAGE" | "UNREAD"
}

pub fn answer(state: State, query: Query, now: Moment) -> Text {
  match query {
    :pool => wire.listing(state.lines.numbers().map(number => "{number}"))
    :lines(person) => {
      state.check_enrolled(person)
      wire.listing(
        state.lines.of_person(person)
          .filter_map(((number, line)) => describe_line(number, line, now))
      )
    }
    :usage => wire.listing(usage.heaviest(state.lines, now, max_usage_rows).map(row => {
      free = state.lines.pool_size() - row.held()
      "{row.person} live={row.live} resting={row.resting} free={free}"
    }))
    :unread => wire.listing(state.mail.unread(state.lines, max_unread_rows).map(row => {
      "{row.person} {row.number} {row.animal} {row.count} {row.since}"
    }))
  }
}

// Returns none for a line whose rest is over.
fn describe_line(number: StandIn, line: Line, now: Moment) -> Text? {
  about = "{number} {line.side.name} {line.animal} {line.other}"
  rests_until = line.rests_until else return "{about} live"
  if line.is_resting(now) { "{about} resting {rests_until}" } else { none }
}

// If this fails, the caller has to discard the State, which may be partly edited.
pub fn apply(
  edit state: State,
  change: Change,
  now: Moment,
  rest: Rest,
  secret: Secret,
) -> Outcome {
  claim if (old state).hides_own_numbers(secret) and succeeds { state.hides_own_numbers(secret) }
  claim state.fingerprint == old state.fingerprint

  // These are what State.rules has to have proved, which is much quicker here.
  spec was_valid = (old state).is_valid()
  claim if was_valid and succeeds { state.is_valid() }
  claim if was_valid and (old state).has_sound_mail() and succeeds { state.has_sound_mail() }
  claim if succeeds { state.never_reuses_ids(old state) }
  claim if was_valid and (old state).has_no_leftovers() and succeeds { state.has_no_leftovers() }
  claim if succeeds { state.keeps_serials(old state) }
  claim (old state).kept_rests.spares(state.kept_rests, now)

  // Only a removal takes anybody's own lines or ids away.
  claim every person: Name {
    change == :remove(person) or not state.has_removed(old state, person)
  }

  // No other change lets a key read a message that it couldn't read before, so no other is logged.
  claim if was_valid
      and (old state).has_sound_mail()
      and (old state).has_no_leftovers()
      and succeeds
      and change is not :rekey(_, _) | :move(_, _) {
    every person: Name, id: Int {
      if state.mail.row(person, id) is some(message) {
        (old state).mail.row(person, id) == message
          and state.people.key_of(person) == (old state).people.key_of(person)
      }
    }
  }

  // At the very end of a Moment's range, adding to one doesn't move it.
  claim if was_valid and succeeds and now < now + rest { (old state).spares_strangers(state, now) }
  claim if was_valid and succeeds and now < now + rest {
    state.keeps_rests_of_the_removed(old state, now)
  }

  reply: Text = match change {
    :add(number) => {
      state.add_number(number, secret)
      "OK"
    }
    :enroll(person, number) => {
      key = people.new_key()
      state.enroll(person, number, KeyDigest.of(key), secret, now)
      "OK {key}"
    }
    :rekey(person, number) => {
      key = people.new_key()
      state.rekey(person, number, KeyDigest.of(key), secret, now)
      "OK {key}"
    }
    :remove(person) => "OK {state.remove(person, now, now + rest)}"
    :place(animal, home) => {
      state.place(animal, home)
      "OK"
    }
    :introduce(adopter, animal) => "OK {state.introduce(adopter, animal, now)}"
    :end(adopter, animal) => {
      state.end(adopter, animal, now + rest)
      "OK"
    }
    :move(animal, to) => {
      (fates, delivery) = state.move(animal, to, now, now + rest)
      rows = fates.map(((adopter, fate)) => "{adopter} {describe_fate(fate)}")
      return Outcome { reply: wire.listing(rows), delivery }
    }
    :discharge(animal) => "OK {state.discharge(animal, now + rest)}"
  }

  Outcome { reply }
}

fn describe_fate(fate: Fate) -> Text {
  match fate {
    :kept(number) => "kept {number}"
    :renumbered(number) => "renumbered {number}"
    :exhausted => "ended exhausted"
    :own_animal => "ended own_animal"
  }
}
