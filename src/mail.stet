// The messages that people have left for each other. Each is kept under its recipient's name, and
// belongs to that person's line on its number.
import server/store
import ./lines { Lines }
import ./names { Name, StandIn }
import ./refusal { Refusal }
import ./secret { Encrypted }

const max_on_one_number = 20
const max_messages = 100_000

// What the writer is to the recipient. A `former` home is one that the animal has since left.
pub type Sender = adopter | foster | former

// The recipient is never shown the writer's name.
pub data Message {
  number: StandIn,
  animal: Name,
  writer: Name,
  from: Sender,
  left_at: Moment,
  words: Encrypted,
}

// The numbers on which one change has brought a person messages.
pub data Delivery { to: Name, animal: Name, numbers: List<StandIn> }

data Indexes { line: store.Index<(Name, StandIn)> }

Indexes is store.Indexes<(Name, Int), Message> {
  fn add_keys(edit self, key: (Name, Int), message: Message) { @line.add((key.0, message.number)) }
}

data LastId { id: Int }

pub type Mail {
  // Each message is found by its recipient and its id.
  pub readonly rows: store.Table<(Name, Int), Message, store.InMemory, Indexes> = store.Table(),
  last_ids: store.Table<Name, LastId> = store.Table(),
}

pub Mail is store.Tables { may edit }

pub fn Mail.new() -> Mail { Mail {} }

// ## Reading

// A person's first messages, with their ids.
pub fn Mail.inbox(self, person: Name, limit: Size) -> List<(Int, Message)> {
  @rows.all().under(person).limit(limit).to_list().map(((key, message)) => (key.1, message))
}

fn Mail.count_on(self, person: Name, number: StandIn) -> Int {
  @rows.count_by(it => it.line, (person, number))
}

// ## Changing

// Leaves a message at the other end of the writer's live line.
pub fn Mail.leave(
  edit self,
  lines: Lines,
  writer: Name,
  number: StandIn,
  take words: Encrypted,
  now: Moment,
) {
  line = lines.live_line(writer, number)
  if @count_on(line.other, number) >= max_on_one_number { fail Refusal.full }
  if @rows.size() >= max_messages { fail Refusal.full }

  from: Sender = if line.side is :adopter { :adopter } else { :foster }
  @add(line.other, Message { number, animal: line.animal, writer, from, left_at: now, words })
}

pub fn Mail.clear(edit self, person: Name, id: Int) {
  if not @rows.has((person, id)) { fail Refusal.no_message }
  @rows.remove((person, id))
}

fn Mail.add(edit self, person: Name, take message: Message) {
  id = (@last_ids.get(person)?.id else 0) + 1
  @last_ids.put(person, LastId { id })
  @rows.insert((person, id), message)
}
