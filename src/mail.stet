// The messages that people have left for each other. Each is kept under its recipient's name, and
// belongs to that person's line on its number.
part forwarding

import server/store
import ./lines { Lines }
import ./moves { Move }
import ./names { Name, StandIn }
import ./refusal { Refusal }
import ./routing
import ./secret { Encrypted }

const max_on_one_number = 20
const max_messages = 100_000

// What the writer is to the recipient. A `former` home is one that the animal has since left.
pub type Sender = adopter | foster | former

// The recipient is never shown the writer's name.
pub data Message {
  number: StandIn,
  animal: Name,
  writer: Name,
  from: Sender,
  left_at: Moment,
  words: Encrypted,
}

// The numbers on which one change has brought a person messages.
pub data Delivery { to: Name, animal: Name, numbers: List<StandIn> }

// The messages that a person has on one live number.
pub data Unread { person: Name, number: StandIn, animal: Name, count: Int, since: Moment }

data Indexes { line: store.Index<(Name, StandIn)>, age: store.Index<(Moment, Name, StandIn)> }

Indexes is store.Indexes<(Name, Int), Message> {
  fn add_keys(edit self, key: (Name, Int), message: Message) {
    @line.add((key.0, message.number))
    @age.add((message.left_at, key.0, message.number))
  }
}

data LastId { id: Int }

pub type Mail {
  // Each message is found by its recipient and its id.
  pub readonly rows: store.Table<(Name, Int), Message, store.InMemory, Indexes> = store.Table(),
  last_ids: store.Table<Name, LastId> = store.Table(),
  // No message expires before this. When each one does is left to its line, so that a discharge
  // rewrites no message, and is still small enough for the store's reserve.
  next_expiry: Moment? = none,
}

pub Mail is store.Tables { may edit }

pub fn Mail.new() -> Mail { Mail {} }

// ## What the claims say
// These are written from the rules in README.md and NOTES.md, and share nothing with the code
// below.

pub spec fn Mail.row(self, person: Name, id: Int) -> Message? { @rows.row((person, id)) }

pub spec fn Mail.last_id(self, person: Name) -> Int { @last_ids.row(person)?.id else 0 }

// Its number's rest isn't over for this person.
pub spec fn Message.is_kept(self, lines: Lines, person: Name, now: Moment) -> Bool {
  lines.rows.row((person, @number)) is some(line)
    and (line.rests_until is not some(end) or now < end)
}

// This person's line on its number is about the same animal, and leads to its writer. Only an
// adopter can have one from somebody else, and that one says that it's from a former home.
spec fn Message.belongs_to(self, person: Name, lines: Lines) -> Bool {
  lines.rows.row((person, @number)) is some(line) and line.animal == @animal and match @from {
    :adopter => line.side is :foster and line.other == @writer
    :foster => line.side is :adopter and line.other == @writer
    :former => line.side is :adopter
  }
}

// If this message's line rests, `next_expiry` is no later than the end of that.
spec fn Mail.is_ready_for(self, lines: Lines, person: Name, message: Message) -> Bool {
  lines.rows.row((person, message.number))?.rests_until is not some(end)
    or (@next_expiry is some(next) and next <= end)
}

// Each message belongs to its recipient, has an id that has been counted, and won't expire unseen.
pub spec fn Mail.is_sound(self, lines: Lines) -> Bool {
  every person: Name, id: Int {
    if @row(person, id) is some(message) {
      message.belongs_to(person, lines)
        and id <= @last_id(person)
        and @is_ready_for(lines, person, message)
    }
  }
}

// A new message for this person has an id that they've never had.
pub spec fn Mail.reuses_no_id_of(self, before: Mail, person: Name) -> Bool {
  before.last_id(person) <= @last_id(person) and every id: Int {
    @row(person, id) is none or before.row(person, id) is not none or before.last_id(person) < id
  }
}

pub spec fn Mail.never_reuses_ids(self, before: Mail) -> Bool {
  every person: Name { @reuses_no_id_of(before, person) }
}

// Nobody else's count of ids has changed.
pub spec fn Mail.keeps_ids_but(self, before: Mail, person: Name) -> Bool {
  every other: Name { other == person or @last_id(other) == before.last_id(other) }
}

// Some messages may be gone, and nothing else has changed.
pub spec fn Mail.has_only_lost(self, earlier: Mail) -> Bool {
  identical(self, Mail { ..earlier, rows: @rows }) and every person: Name, id: Int {
    @row(person, id) is none or @row(person, id) == earlier.row(person, id)
  }
}

// These people's messages on this number are gone, and every other is as it was.
pub spec fn Mail.has_deleted_on(self, before: Mail, number: StandIn, people: [Name]) -> Bool {
  identical(self, Mail { ..before, rows: @rows }) and every person: Name, id: Int {
    if people.has(person) and before.row(person, id)?.number == number {
      @row(person, id) is none
    } else {
      @row(person, id) == before.row(person, id)
    }
  }
}

// This person has this message under their next id, and every other is as it was.
pub spec fn Mail.has_added(self, before: Mail, to: Name, message: Message) -> Bool {
  new_id = before.last_id(to) + 1
  before.row(to, new_id) is none
    and @row(to, new_id) == message
    and @last_id(to) == new_id
    and every person: Name { person == to or @last_id(person) == before.last_id(person) }
    and every person: Name, id: Int {
      (person == to and id == new_id) or @row(person, id) == before.row(person, id)
    }
}

pub spec fn Mail.has_same_ids(self, before: Mail) -> Bool { identical(@last_ids, before.last_ids) }

pub spec fn Mail.has_same_messages(self, before: Mail) -> Bool {
  identical(@rows, before.rows) and @has_same_ids(before)
}

// ## Reading

// When this person's messages on this number expire. It's none while the line is live.
fn expiry(lines: Lines, person: Name, number: StandIn) -> Moment? {
  (lines.rows.get((person, number)) else panic("a message is on a line")).rests_until
}

// Such a message counts as deleted, though its row stays until `delete_expired` runs.
fn has_expired(lines: Lines, person: Name, message: Message, now: Moment) -> Bool {
  expiry(lines, person, message.number) is some(end) and end <= now
}

pub fn Mail.may_have_expired(self, now: Moment) -> Bool { @next_expiry is some(end) and end <= now }

// A person's first messages, with their ids.
pub fn Mail.inbox(
  self,
  lines: Lines,
  person: Name,
  now: Moment,
  limit: Size,
) -> List<(Int, Message)> {
  claim every (id, message) in result {
    @row(person, id) == message and message.is_kept(lines, person, now)
  }

  var found = List<(Int, Message)>()
  for row in @rows.all().under(person) {
    if found.size == limit { break }
    message = row.value()
    if not has_expired(lines, person, message, now) { found.push((row.key().1, message)) }
  }

  found
}

// The live numbers whose messages have waited longest, with ties by name and then by number.
pub fn Mail.unread(self, lines: Lines, limit: Size) -> List<Unread> {
  var found = List<Unread>(), seen = Set<(Name, StandIn)>()
  for row in @rows.all_by(it => it.age) {
    if found.size == limit { break }
    (since, person, number) = row.walk_key()
    if seen.add((person, number)) and expiry(lines, person, number) is none {
      count = @count_on(person, number)
      found.push(Unread { person, number, animal: row.value().animal, count, since })
    }
  }

  found
}

fn Mail.has_room(self, lines: Lines, now: Moment) -> Bool {
  if @rows.size() < max_messages { return true }
  if not @may_have_expired(now) { return false }

  var kept = 0
  for row in @rows.all() {
    if not has_expired(lines, row.key().0, row.value(), now) { kept += 1 }
  }

  kept < max_messages
}

fn Mail.keys_on(self, person: Name, number: StandIn) -> List<(Name, Int)> {
  claim every p: Name, id: Int {
    result.has((p, id)) == (p == person and @row(p, id)?.number == number)
  }

  @rows.all_with_key(it => it.line, (person, number)).keys()
}

fn Mail.count_on(self, person: Name, number: StandIn) -> Int {
  @rows.count_by(it => it.line, (person, number))
}

// ## Changing

// Leaves a message at the other end of the writer's live line.
pub fn Mail.leave(
  edit self,
  lines: Lines,
  writer: Name,
  number: StandIn,
  take words: Encrypted,
  now: Moment,
) {
  claim if succeeds {
    lines.rows.row((writer, number)) is some(its_line)
      and its_line.rests_until is none
      and @row(its_line.other, @last_id(its_line.other)) is some(message)
      and @has_added(old self, its_line.other, message)
      and (message.number, message.animal, message.writer) == (number, its_line.animal, writer)
      and message.words == old words
  } else {
    identical(self, old self)
  }

  claim if (old self).is_sound(lines) and lines.are_paired() { @is_sound(lines) }

  line = lines.live_line(writer, number)
  if @count_on(line.other, number) >= max_on_one_number { fail Refusal.full }
  if not @has_room(lines, now) { fail Refusal.full }

  from: Sender = if line.side is :adopter { :adopter } else { :foster }
  left_at = now.round_down(1ms)  // Two times that are shown alike have to be a tie.
  @add(line.other, Message { number, animal: line.animal, writer, from, left_at, words })
}

pub fn Mail.clear(edit self, lines: Lines, person: Name, id: Int, now: Moment) {
  claim succeeds == ((old self).row(person, id) is some(it) and it.is_kept(lines, person, now))
  claim if succeeds { @row(person, id) is none }
  claim @rows.differs_only_at(old @rows, (person, id))
  claim identical(self, Mail { ..old self, rows: @rows })

  message = @rows.get((person, id)) else fail Refusal.no_message
  if has_expired(lines, person, message, now) { fail Refusal.no_message }
  @rows.remove((person, id))
}

pub fn Mail.delete_on(edit self, person: Name, number: StandIn) {
  claim @has_deleted_on(old self, number, [person])

  keys = @keys_on(person, number)
  for at, key in keys {
    invariant every p: Name, id: Int {
      if keys[..at].has((p, id)) {
        @row(p, id) is none
      } else {
        @row(p, id) == (old self).row(p, id)
      }
    }

    @rows.remove(key)
  }
}

// Deletes all of a removed person's messages. Whoever has their name next counts ids from 1.
pub fn Mail.forget(edit self, person: Name) {
  claim every anyone: Name, id: Int {
    @row(anyone, id) == if anyone == person { none } else { (old self).row(anyone, id) }
  }

  claim @last_id(person) == 0 and @keeps_ids_but(old self, person)
  claim @next_expiry == old @next_expiry

  _ = @rows.remove_range(:under(person))
  @last_ids.remove(person)
}

pub fn Mail.delete_expired(edit self, lines: Lines, now: Moment) {
  claim @has_same_ids(old self)
  claim if (old self).is_sound(lines) { @is_sound(lines) }
  claim every person: Name, id: Int {
    if (old self).row(person, id) is some(message) and message.is_kept(lines, person, now) {
      @row(person, id) == message
    } else {
      @row(person, id) is none
    }
  }

  @next_expiry = none
  keys = @rows.keys_in(:all)
  for at, key in keys {
    invariant every person: Name, id: Int {
      if keys[at..].has((person, id)) {
        @row(person, id) == (old self).row(person, id)
      } else if (old self).row(person, id) is some(message)
          and message.is_kept(lines, person, now) {
        @row(person, id) == message and @is_ready_for(lines, person, message)
      } else {
        @row(person, id) is none
      }
    }

    number = @rows.read(key, message => copy message.number) else panic("it was just listed")
    end = expiry(lines, key.0, number) else continue
    if end <= now { @rows.remove(key) } else { @note_rest(end) }
  }
}

// Call this when a line that keeps its messages begins to rest.
pub fn Mail.note_rest(edit self, rests_until: Moment) {
  if @next_expiry is not some(end) or rests_until < end { @next_expiry = rests_until }
}

fn Mail.add(edit self, person: Name, take message: Message) {
  claim @has_added(old self, person, old message) and @next_expiry == old @next_expiry

  id = (@last_ids.get(person)?.id else 0) + 1
  @last_ids.put(person, LastId { id })
  @rows.insert((person, id), message)
}
