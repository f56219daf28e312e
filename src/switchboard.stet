// The phones that are connected. None of this is saved: after a restart, phones sign in again.
import shared_state { SharedState, Table, Tx, Visitor }
import tasks
import ./names { Name }
import ./people { KeyDigest }
import ./state { State }

pub shared port Board = SharedState<Switchboard>

// One sign-in of one phone. It stops being current if its person signs in again or is rekeyed.
pub type Session { pub readonly person: Name, id: Int }

// Replies go through the outbox along with notices, so that a phone sees events in their order.
data Phone { session_id: Int, key: KeyDigest, outbox: Text = "" }

pub type Switchboard { phones: Table<Name, Phone> = Table(), last_session_id: Int = 0 }

fn Switchboard.visit_tables(edit self, edit visitor: Visitor) { @phones.visit(edit visitor) }

pub fn new() -> SharedState<Switchboard> {
  shared_state.new(Switchboard {}, Switchboard.visit_tables)
}

// ## Sessions

// The newer sign-in wins, since the older one may be a connection that died without a word.
pub fn Switchboard.sign_in(edit self, edit tx: Tx, person: Name, key: KeyDigest) -> Session {
  @disconnect(edit tx, person)
  @last_session_id += 1
  @phones.put(person, Phone { session_id: @last_session_id, key })
  Session { person, id: @last_session_id }
}

pub fn Switchboard.sign_out(edit self, edit tx: Tx, session: Session) {
  if @is_current(session) { @disconnect(edit tx, session.person) }
}

pub fn Switchboard.is_current(self, session: Session) -> Bool {
  @phones.get(session.person)?.session_id == session.id
}

fn Switchboard.disconnect(edit self, edit tx: Tx, person: Name) {
  @phones.remove(person)
  tx.wake_all(news_for(person))
}

// ## Keeping up with the coordinators

// Takes away from one person's phone whatever the saved State no longer allows.
pub fn Switchboard.review(edit self, edit tx: Tx, state: State, person: Name) {
  phone = @phones.get(person) else return
  if not state.people.has_key(person, phone.key) { @disconnect(edit tx, person) }
}

pub fn Switchboard.review_all(edit self, edit tx: Tx, state: State) {
  for person in @phones.keys() { @review(edit tx, state, person) }
}

// ## Outboxes

const news = tasks.Notify.new()

pub fn news_for(person: Name) -> tasks.Notify { news.derive_from_text(person) }

pub fn Switchboard.tell(edit self, edit tx: Tx, person: Name, line: Str) {
  @phones.at_to_edit(person).outbox.add("{line}\n")
  tx.wake_all(news_for(person))
}

pub fn Switchboard.has_news(self, session: Session) -> Bool {
  not @is_current(session) or not @phones.at(session.person).outbox.is_empty()
}

// Returns none if the session is over.
pub fn Switchboard.take_outbox(edit self, session: Session) -> Text? {
  if not @is_current(session) { return none }
  replace(edit @phones.at_to_edit(session.person).outbox, "")
}
