// The rests that removed people leave behind. Their phones still know those stand-ins, so each is
// kept under its person's own number, for whoever is given that before the rest is over.
import server/store
import ./lines { is_nobody, Line, Side }
import ./names { Name, StandIn }
import ./people { KeyedNumber }

// No person has this serial, so a line that rests for it can't be taken up.
const nobody = -1

// It keeps a change short, however many rests are over at once.
const max_deleted_at_once = 10_000

pub data KeptRest { side: Side, other: Name, other_serial: Int, animal: Name, until: Moment }

pub fn KeptRest.line(self) -> Line {
  Line {
    side: @side,
    other: @other,
    animal: @animal,
    rests_until: @until,
    other_serial: @other_serial,
  }
}

// The digest of a KeyedNumber, and a stand-in.
type Key = ([u8; 32], StandIn)

data Indexes { end: store.Index<Moment> }

Indexes is store.Indexes<Key, KeptRest> {
  fn add_keys(edit self, _key: Key, rest: KeptRest) { @end.add(rest.until) }
}

pub type KeptRests { rows: store.Table<Key, KeptRest, store.InMemory, Indexes> = store.Table() }

pub KeptRests is store.Tables { may edit }

pub fn KeptRests.new() -> KeptRests { KeptRests {} }

// ## What the claims say

pub spec fn KeptRests.row(self, own: KeyedNumber, number: StandIn) -> KeptRest? {
  @rows.row((own.digest, number))
}

// This rest lasts as long as that line's, and can be taken up only for the same person and animal,
// if at all.
pub spec fn KeptRest.covers(self, line: Line) -> Bool {
  line.rests_until is some(end)
    and end <= @until
    and (is_nobody(@other_serial)
      or (@other == line.other and @other_serial == line.other_serial and @animal == line.animal))
}

// No rest is cut short, or comes to be for somebody else.
pub spec fn KeptRests.spares(self, after: KeptRests, now: Moment) -> Bool {
  every key: Key {
    if @rows.row(key) is some(was) and now < was.until {
      after.rows.row(key) is some(rest) and rest.covers(was.line())
    }
  }
}

// No rest is for a serial that's still to be given out.
pub spec fn KeptRests.counts_serials(self, last_serial: Int) -> Bool {
  every key: Key {
    @rows.row(key) is not some(rest) or rest.other_serial <= last_serial
  }
}

// ## Reading

// An own number's rests, some of which may be over.
pub fn KeptRests.of(self, own: KeyedNumber) -> List<(StandIn, KeptRest)> {
  claim every (number, rest) in result { @row(own, number) == rest }
  claim every number: StandIn {
    if @row(own, number) is some(rest) { result.has((number, rest)) }
  }

  found = @rows.all().under(own.digest).to_list()

  // The filter drops nothing, but the prover doesn't know that of a key that begins with bytes.
  found.filter(((key, _)) => key.0 == own.digest).map(((key, rest)) => (key.1, rest))
}

pub fn KeptRests.has_expired(self, now: Moment) -> Bool {
  @rows.all_by(it => it.end).limit(1).values().any(rest => rest.until <= now)
}

// ## Changing

spec fn KeptRests.has_kept(self, own: KeyedNumber, lines: [(StandIn, Line)], now: Moment) -> Bool {
  every (number, line) in lines {
    if line.rests_until is some(end) and now < end {
      @row(own, number) is some(rest) and rest.covers(line)
    }
  }
}

// Each rest is for nobody, or for whoever it was for, or for whoever one of these lines rests for.
spec fn KeptRests.adds_only(self, before: KeptRests, lines: [(StandIn, Line)]) -> Bool {
  every key: Key {
    if @rows.row(key) is some(rest) {
      is_nobody(rest.other_serial)
        or before.rows.row(key)?.other_serial == rest.other_serial
        or any (_, line) in lines {
          line.rests_until is not none and line.other_serial == rest.other_serial
        }
    }
  }
}

// Keeps those of a removed person's lines that are resting.
pub fn KeptRests.keep(edit self, own: KeyedNumber, lines: [(StandIn, Line)], now: Moment) {
  claim (old self).spares(self, now) and @has_kept(own, lines, now)
  claim @adds_only(old self, lines)

  for (number, line) in lines {
    Line { side, other, other_serial, animal, rests_until } = line
    if rests_until is some(until) and now < until {
      @add(own, number, KeptRest { side, other, other_serial, animal, until }, now)
    }
  }
}

// An earlier owner of that number may have left a rest on the same stand-in. Then the later end
// counts, and if the two were for different people or animals, either would be a stranger to one.
fn KeptRests.add(edit self, own: KeyedNumber, number: StandIn, rest: KeptRest, now: Moment) {
  var merged = copy rest
  if @rows.get((own.digest, number)) is some(was) and now < was.until {
    if rest.until < was.until { merged = copy was }
    if (was.other, was.other_serial, was.animal) != (rest.other, rest.other_serial, rest.animal) {
      merged.other_serial = nobody
    }
  }

  @rows.put((own.digest, number), merged)
}

pub fn KeptRests.delete_expired(edit self, now: Moment) {
  claim every key: Key {
    @rows.row(key) == (old @rows).row(key)
      or (@rows.row(key) is none and (old @rows).row(key) is some(was) and was.until <= now)
  }

  for (key, rest) in @rows.all_by(it => it.end).limit(max_deleted_at_once).to_list() {
    if rest.until <= now { @rows.remove(key) }
  }
}
