// The rests that removed people leave behind. Their phones still know those stand-ins, so each is
// kept under its person's own number, for whoever is given that before the rest is over.
import server/store
import ./lines { Line, Side }
import ./names { Name, StandIn }
import ./people { KeyedNumber }

// No person has this serial, so a line that rests for it can't be taken up.
const nobody = -1

// It keeps a change short, however many rests are over at once.
const max_deleted_at_once = 10_000

pub data KeptRest { side: Side, other: Name, other_serial: Int, animal: Name, until: Moment }

pub fn KeptRest.line(self) -> Line {
  Line {
    side: @side,
    other: @other,
    animal: @animal,
    rests_until: @until,
    other_serial: @other_serial,
  }
}

// The digest of a KeyedNumber, and a stand-in.
type Key = ([u8; 32], StandIn)

data Indexes { end: store.Index<Moment> }

Indexes is store.Indexes<Key, KeptRest> {
  fn add_keys(edit self, _key: Key, rest: KeptRest) { @end.add(rest.until) }
}

pub type KeptRests { rows: store.Table<Key, KeptRest, store.InMemory, Indexes> = store.Table() }

pub KeptRests is store.Tables { may edit }

pub fn KeptRests.new() -> KeptRests { KeptRests {} }

// ## Reading

// An own number's rests, some of which may be over.
pub fn KeptRests.of(self, own: KeyedNumber) -> List<(StandIn, KeptRest)> {
  @rows.all().under(own.digest).to_list().map(((key, rest)) => (key.1, rest))
}

pub fn KeptRests.has_expired(self, now: Moment) -> Bool {
  @rows.all_by(it => it.end).limit(1).values().any(rest => rest.until <= now)
}

// ## Changing

// Keeps those of a removed person's lines that are resting.
pub fn KeptRests.keep(edit self, own: KeyedNumber, lines: [(StandIn, Line)], now: Moment) {
  for (number, line) in lines {
    Line { side, other, other_serial, animal, rests_until } = line
    if rests_until is some(until) and now < until {
      @add(own, number, KeptRest { side, other, other_serial, animal, until }, now)
    }
  }
}

// An earlier owner of that number may have left a rest on the same stand-in. Then the later end
// counts, and if the two were for different people or animals, either would be a stranger to one.
fn KeptRests.add(edit self, own: KeyedNumber, number: StandIn, rest: KeptRest, now: Moment) {
  var merged = copy rest
  if @rows.get((own.digest, number)) is some(was) and now < was.until {
    if rest.until < was.until { merged = copy was }
    if (was.other, was.other_serial, was.animal) != (rest.other, rest.other_serial, rest.animal) {
      merged.other_serial = nobody
    }
  }

  @rows.put((own.digest, number), merged)
}

pub fn KeptRests.delete_expired(edit self, now: Moment) {
  for (key, rest) in @rows.all_by(it => it.end).limit(max_deleted_at_once).to_list() {
    if rest.until <= now { @rows.remove(key) }
  }
}
