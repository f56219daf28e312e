// The phones that are connected, and the calls between them. None of this is saved: after a
// restart, phones sign in again.
import shared_state { SharedState, Table, Tx, Visitor }
import tasks
import ./names { Name, StandIn }
import ./people { KeyDigest }
import ./refusal { Refusal }
import ./routing
import ./state { database, State }

// A phone with this much unread gets no more rings or speech. Those are refused, and the phone
// stays connected, so that nobody can knock another person off by talking fast.
const max_backlog = 16 << 10

pub shared port Board = SharedState<Switchboard>

// One sign-in of one phone. It stops being current if its person signs in again or is rekeyed.
pub type Session { pub readonly person: Name, id: Int }

type Stage = dialing | ringing | talking

// One end of a call. The phone of `other` always has the other end.
data Call { number: StandIn, other: Name, stage: Stage }

// Replies go through the outbox along with notices, so that a phone sees events in their order.
data Phone { session_id: Int, key: KeyDigest, call: Call? = none, outbox: Text = "" }

pub type Switchboard { phones: Table<Name, Phone> = Table(), last_session_id: Int = 0 }

fn Switchboard.visit_tables(edit self, edit visitor: Visitor) { @phones.visit(edit visitor) }

pub fn Switchboard.new() -> Switchboard { Switchboard {} }

pub fn new() -> SharedState<Switchboard> {
  shared_state.new(Switchboard.new(), Switchboard.visit_tables)
}

// Changes the switchboard, going by the State as it's saved at that very moment. If a task could
// wait between the two, an old State might ring a home that the animal has left, or cut a new call.
pub fn change(f: pure fn(edit Switchboard, edit Tx, State)) {
  without_waiting(() => {
    state = database.state()
    shared_state.change(Board, (board, tx) => f(edit board, edit tx, state))
  })
}

fn without_waiting(f: nonblocking fn()) { f() }

// ## Sessions

// The newer sign-in wins, since the older one may be a connection that died without a word.
pub fn Switchboard.sign_in(edit self, edit tx: Tx, person: Name, key: KeyDigest) -> Session {
  @disconnect(edit tx, person)
  @last_session_id += 1
  @phones.put(person, Phone { session_id: @last_session_id, key })
  Session { person, id: @last_session_id }
}

pub fn Switchboard.sign_out(edit self, edit tx: Tx, session: Session) {
  if @is_current(session) { @disconnect(edit tx, session.person) }
}

pub fn Switchboard.is_current(self, session: Session) -> Bool {
  @phones.get(session.person)?.session_id == session.id
}

fn Switchboard.disconnect(edit self, edit tx: Tx, person: Name) {
  _ = @drop_call(edit tx, person, "HUNGUP")
  @phones.remove(person)
  tx.wake_all(news_for(person))
}

// ## Calls
// These check before they edit, so one that fails has changed nothing.

pub fn Switchboard.ring(
  edit self,
  edit tx: Tx,
  caller: Name,
  number: StandIn,
  callee: Name,
  animal: Name,
) {
  if @call_of(caller) is not none { fail Refusal.in_call }
  phone = @phones.get(callee) else fail Refusal.unreachable
  if phone.call is not none or phone.is_behind() { fail Refusal.busy }

  @phones.at_to_edit(caller).call = Call { number, other: callee, stage: :dialing }
  @phones.at_to_edit(callee).call = Call { number, other: caller, stage: :ringing }
  @tell(edit tx, callee, "RING {number} {animal}")
}

// The phone names the number, or it could pick up a later call than the one that it saw ring.
pub fn Switchboard.answer(edit self, edit tx: Tx, person: Name, number: StandIn) {
  call = @call_of(person) else fail Refusal.no_call
  if call.stage is not :ringing or call.number != number { fail Refusal.no_call }

  @phones.at_to_edit(person).call = Call { ..call, stage: :talking }
  @phones.at_to_edit(call.other).call = Call { number, other: person, stage: :talking }
  @tell(edit tx, call.other, "ANSWERED {number}")
}

pub fn Switchboard.say(edit self, edit tx: Tx, person: Name, words: Str) {
  call = @call_of(person) else fail Refusal.no_call
  if call.stage is not :talking { fail Refusal.no_call }
  if @phones.at(call.other).is_behind() { fail Refusal.busy }
  @tell(edit tx, call.other, "HEAR {words}")
}

pub fn Switchboard.hang_up(edit self, edit tx: Tx, person: Name) {
  _ = @drop_call(edit tx, person, "HUNGUP") else fail Refusal.no_call
}

pub fn Switchboard.partner_of(self, person: Name) -> Name? { @call_of(person)?.other }

fn Switchboard.call_of(self, person: Name) -> Call? { (try @phones.get(person)).call }

// Ends a person's call, if they're in one, and sends the other end this notice.
fn Switchboard.drop_call(edit self, edit tx: Tx, person: Name, notice: Str) -> Call? {
  call = try @call_of(person)
  @phones.at_to_edit(person).call = none
  @phones.at_to_edit(call.other).call = none
  @tell(edit tx, call.other, "{notice} {call.number}")
  call
}

// ## Keeping up with the coordinators

// Takes away from one person's phone whatever the saved State no longer allows.
pub fn Switchboard.review(edit self, edit tx: Tx, state: State, person: Name) {
  phone = @phones.get(person) else return
  if not state.people.has_key(person, phone.key) { return @disconnect(edit tx, person) }

  call = phone.call else return
  if not routing.leads_to(state.lines, person, call.number, call.other) {
    _ = @drop_call(edit tx, person, "CUT")
    @tell(edit tx, person, "CUT {call.number}")
  }
}

pub fn Switchboard.review_all(edit self, edit tx: Tx, state: State) {
  for person in @phones.keys() { @review(edit tx, state, person) }
}

// ## Outboxes

const news = tasks.Notify.new()

pub fn news_for(person: Name) -> tasks.Notify { news.derive_from_text(person) }

fn Phone.is_behind(self) -> Bool { @outbox.size >= max_backlog }

pub fn Switchboard.tell(edit self, edit tx: Tx, person: Name, line: Str) {
  @phones.at_to_edit(person).outbox.add("{line}\n")
  tx.wake_all(news_for(person))
}

pub fn Switchboard.has_news(self, session: Session) -> Bool {
  not @is_current(session) or not @phones.at(session.person).outbox.is_empty()
}

// Returns none if the session is over.
pub fn Switchboard.take_outbox(edit self, session: Session) -> Text? {
  if not @is_current(session) { return none }
  replace(edit @phones.at_to_edit(session.person).outbox, "")
}
