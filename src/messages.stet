// A phone's requests about messages. A change is confirmed only when it's on disk.
import error
import server/rules
import ./mail { Delivery }
import ./names { Name, StandIn }
import ./people { KeyDigest }
import ./refusal { Refusal }
import ./routing
import ./secret { Cipher, Encrypted }
import ./state { database, State }
import ./wire { Outcome }

const max_inbox_rows = 100

pub type Words = Text where it.size <= 500

pub type MessageRequest = inbox | text(StandIn, Words) | clear(id: Int)
pub type Change = text(StandIn, Encrypted) | clear(id: Int)

pub fn respond(person: Name, key: KeyDigest, request: MessageRequest, cipher: Cipher) -> Outcome {
  match request {
    :inbox => Outcome { reply: list_inbox(database.state(), person, key, Clock.now(), cipher) }
    :text(number, words) => save(person, key, :text(number, cipher.encrypt(words)))
    :clear(id) => save(person, key, :clear(id))
  }
}

fn save(person: Name, key: KeyDigest, change: Change) -> Outcome {
  database.change(rules.no_caller(), (state, tx) => {
    if change is :clear(_) { tx.allow_when_full() }
    apply(edit state, person, key, change, tx.now)
  }) catch error.Error(failure) {
    Log.line("can't save a phone's change: {failure}")
    Outcome { reply: wire.refused(:down) }
  }
}

pub fn apply(
  edit state: State,
  person: Name,
  key: KeyDigest,
  change: Change,
  now: Moment,
) -> Outcome {
  // Only a person's present key learns a new number or changes anything, and then only messages.
  claim if succeeds or fails :moved(_) { state.people.key_of(person) == key }
  claim state.differs_only_in_mail(old state)

  // A rekeying or a removal may have just come, and not have reached the switchboard yet.
  if not state.people.has_key(person, key) { fail Refusal.denied }

  match change {
    :text(number, words) => {
      (to, animal) = routing.route(state.lines, person, number, now).destination()
      state.leave_message(person, number, words, now)
      Outcome { reply: "OK", delivery: Delivery { to, animal, numbers: [number] } }
    }
    :clear(id) => {
      state.clear_message(person, id, now)
      Outcome { reply: "OK" }
    }
  }
}

pub fn list_inbox(state: State, person: Name, key: KeyDigest, now: Moment, cipher: Cipher) -> Text {
  claim if succeeds { state.people.key_of(person) == key }

  if not state.people.has_key(person, key) { fail Refusal.denied }
  wire.listing(state.mail.inbox(state.lines, person, now, max_inbox_rows).map(((id, message)) => {
    words = cipher.decrypt(message.words) else panic("the folder's own secret encrypted them")
    "{id} {message.number} {message.animal} {message.from.name} {message.left_at} {words}"
  }))
}
