// The phones that are connected, and the calls between them. None of this is saved: after a
// restart, phones sign in again.
import shared_state { SharedState, Table, Tx, Visitor }
import tasks
import ./mail { Delivery }
import ./names { Name, StandIn }
import ./people { KeyDigest }
import ./refusal { Refusal }
import ./routing
import ./state { database, State }

// A phone with this much unread gets no more rings, speech or news of messages. The first two are
// refused, and the phone stays connected, so that nobody can knock another person off by talking
// fast.
const max_backlog = 16 << 10

pub shared port Board = SharedState<Switchboard>

// One sign-in of one phone. It stops being current if its person signs in again, or is rekeyed or
// removed.
pub type Session { pub readonly person: Name, id: Int }

// Only a call that hasn't been answered has a time limit.
pub type Stage = dialing(until: MonotonicTime) | ringing(until: MonotonicTime) | talking

// One end of a call. The phone of `other` always has the other end.
pub data Call { number: StandIn, other: Name, stage: Stage }

// Replies go through the outbox along with notices, so that a phone sees events in their order.
data Phone { session_id: Int, key: KeyDigest, call: Call? = none, outbox: Text = "" }

pub type Switchboard { phones: Table<Name, Phone> = Table(), last_session_id: Int = 0 }
  // A call's two ends always match, so nobody is left in half of one.
  claim every person: Name {
    if @phones.get(person) is some(phone) and phone.call is some(call) {
      @phones.get(call.other) is some(far)
        and far.call == Call { number: call.number, other: person, stage: far_stage(call.stage) }
        and call.other != person
    }
  }

fn Switchboard.visit_tables(edit self, edit visitor: Visitor) { @phones.visit(edit visitor) }

pub fn Switchboard.new() -> Switchboard { Switchboard {} }

pub fn new() -> SharedState<Switchboard> {
  shared_state.new(Switchboard.new(), Switchboard.visit_tables)
}

// Changes the switchboard, going by the State as it's saved at that very moment. If a task could
// wait between the two, an old State might ring a home that the animal has left, or cut a new call.
pub fn change(f: pure fn(edit Switchboard, edit Tx, State)) {
  without_waiting(() => {
    state = database.state()
    shared_state.change(Board, (board, tx) => f(edit board, edit tx, state))
  })
}

fn without_waiting(f: nonblocking fn()) { f() }

// ## What the claims say

spec fn far_stage(stage: Stage) -> Stage {
  match stage {
    :dialing(until) => :ringing(until)
    :ringing(until) => :dialing(until)
    :talking => :talking
  }
}

// This person's end of their call.
pub spec fn Switchboard.end_of(self, person: Name) -> Call? { (try @phones.get(person)).call }

// This person's phone has been sent this one line since `before`, and is now at this end of a call.
pub spec fn Switchboard.was_sent(
  self,
  before: Switchboard,
  person: Name,
  line: [u8],
  call: Call?,
) -> Bool {
  before.phones.get(person) is some(was)
    and @phones.get(person) is some(phone)
    and phone.session_id == was.session_id
    and phone.key == was.key
    and phone.call == call
    and phone.outbox.bytes == was.outbox.bytes + line + ['\n']
}

// This person's phone has been sent nothing since `before`, and is now at this end of a call.
pub spec fn Switchboard.was_set(self, before: Switchboard, person: Name, call: Call?) -> Bool {
  before.phones.get(person) is some(was) and @phones.get(person) == Phone { ..was, call }
}

pub spec fn Switchboard.can_be_rung(self, person: Name) -> Bool {
  @phones.get(person) is some(phone) and phone.call is none and phone.outbox.size < max_backlog
}

pub spec fn Switchboard.is_unchanged(self, before: Switchboard, person: Name) -> Bool {
  @phones.get(person) == before.phones.get(person)
}

// Every phone is as it was, and has been sent nothing, apart from those of these people.
pub spec fn Switchboard.differs_only_for(self, before: Switchboard, people: [Name]) -> Bool {
  every person: Name { people.has(person) or @is_unchanged(before, person) }
}

// If this person was in a call, its other end has been sent this notice. Nobody else has been sent
// anything.
pub spec fn Switchboard.has_dropped(self, before: Switchboard, person: Name, notice: Str) -> Bool {
  call = before.end_of(person) else return @differs_only_for(before, [person])
  @was_sent(before, call.other, notice.bytes + " ".bytes + call.number.bytes, none)
    and @differs_only_for(before, [person, call.other])
}

// This person's phone signed in with the key that they have now.
pub spec fn Switchboard.has_current_key(self, state: State, person: Name) -> Bool {
  @phones.get(person) is some(phone) and state.people.key_of(person) == phone.key
}

// If this person's phone is signed in, the State allows that, and any call that it's in.
pub spec fn Switchboard.is_allowed(self, state: State, person: Name) -> Bool {
  phone = @phones.get(person) else return true
  @has_current_key(state, person)
    and (phone.call is not some(call) or state.lines.connects(person, call.number, call.other))
}

// The same goes for both this person's phone and the other end of its call.
pub spec fn Switchboard.is_undisputed(self, state: State, person: Name) -> Bool {
  @is_allowed(state, person)
    and (@end_of(person) is not some(call) or @is_allowed(state, call.other))
}

// ## Sessions

// The newer sign-in wins, since the older one may be a connection that died without a word.
pub fn Switchboard.sign_in(edit self, edit tx: Tx, person: Name, key: KeyDigest) -> Session {
  claim result.person == person and @is_current(result) and @end_of(person) is none
  claim @phones.get(person) is some(phone) and phone.key == key and phone.outbox == ""
  claim @has_dropped(old self, person, "HUNGUP")

  @disconnect(edit tx, person)
  @last_session_id += 1
  @phones.put(person, Phone { session_id: @last_session_id, key })
  Session { person, id: @last_session_id }
}

pub fn Switchboard.sign_out(edit self, edit tx: Tx, session: Session) {
  claim if (old self).is_current(session) {
    @phones.get(session.person) is none and @has_dropped(old self, session.person, "HUNGUP")
  } else {
    identical(self, old self)
  }

  if @is_current(session) { @disconnect(edit tx, session.person) }
}

pub fn Switchboard.is_current(self, session: Session) -> Bool {
  @phones.get(session.person)?.session_id == session.id
}

fn Switchboard.disconnect(edit self, edit tx: Tx, person: Name) {
  claim @phones.get(person) is none and @has_dropped(old self, person, "HUNGUP")

  _ = @drop_call(edit tx, person, "HUNGUP")
  @phones.remove(person)
  tx.wake_all(news_for(person))
  tx.wake_all(timer_of(person))
}

// ## Calls
// These check before they edit, so one that fails has changed nothing.

pub fn Switchboard.ring(
  edit self,
  edit tx: Tx,
  caller: Name,
  number: StandIn,
  callee: Name,
  animal: Name,
  until: MonotonicTime,
) {
  require caller != callee

  claim succeeds == ((old self).end_of(caller) is none and (old self).can_be_rung(callee))
  claim if succeeds {
    notice = "RING ".bytes + number.bytes + " ".bytes + animal.bytes
    @was_sent(old self, callee, notice, Call { number, other: caller, stage: :ringing(until) })
      and @was_set(old self, caller, Call { number, other: callee, stage: :dialing(until) })
      and @differs_only_for(old self, [caller, callee])
  } else {
    identical(self, old self)
  }

  if @call_of(caller) is not none { fail Refusal.in_call }
  phone = @phones.get(callee) else fail Refusal.unreachable
  if phone.call is not none or phone.is_behind() { fail Refusal.busy }

  @phones.at_to_edit(caller).call = Call { number, other: callee, stage: :dialing(until) }
  @phones.at_to_edit(callee).call = Call { number, other: caller, stage: :ringing(until) }
  @tell(edit tx, callee, "RING {number} {animal}")
  tx.wake_all(timer_of(caller))
}

// The phone names the number, or it could pick up a later call than the one that it saw ring.
pub fn Switchboard.answer(edit self, edit tx: Tx, person: Name, number: StandIn) {
  claim succeeds
    == ((old self).end_of(person) is some(call)
      and call.stage is :ringing(_)
      and call.number == number)
  claim if succeeds and (old self).end_of(person)?.other is some(other) {
    notice = "ANSWERED ".bytes + number.bytes
    @was_sent(old self, other, notice, Call { number, other: person, stage: :talking })
      and @was_set(old self, person, Call { number, other, stage: :talking })
      and @differs_only_for(old self, [person, other])
  } else {
    identical(self, old self)
  }

  call = @call_of(person) else fail Refusal.no_call
  if call.stage is not :ringing(_) or call.number != number { fail Refusal.no_call }

  @phones.at_to_edit(person).call = Call { ..call, stage: :talking }
  @phones.at_to_edit(call.other).call = Call { number, other: person, stage: :talking }
  @tell(edit tx, call.other, "ANSWERED {number}")
}

pub fn Switchboard.say(edit self, edit tx: Tx, person: Name, words: Str) {
  claim succeeds
    == ((old self).end_of(person) is some(call)
      and call.stage is :talking
      and (old @phones).get(call.other) is some(far)
      and far.outbox.size < max_backlog)
  claim if succeeds and (old self).end_of(person)?.other is some(other) {
    @was_sent(old self, other, "HEAR ".bytes + words.bytes, (old self).end_of(other))
      and @differs_only_for(old self, [other])
  } else {
    identical(self, old self)
  }

  call = @call_of(person) else fail Refusal.no_call
  if call.stage is not :talking { fail Refusal.no_call }
  if @phones.at(call.other).is_behind() { fail Refusal.busy }
  @tell(edit tx, call.other, "HEAR {words}")
}

// A phone that names no number could decline a later call than the one that it meant to end.
pub fn Switchboard.hang_up(edit self, edit tx: Tx, person: Name, number: StandIn?) {
  claim succeeds
    == ((old self).end_of(person) is some(call) and (number is none or number == call.number))
  claim if succeeds {
    @was_set(old self, person, none) and @has_dropped(old self, person, "HUNGUP")
  } else {
    identical(self, old self)
  }

  call = @call_of(person) else fail Refusal.no_call
  if number is some(named) and named != call.number { fail Refusal.no_call }
  _ = @drop_call(edit tx, person, "HUNGUP")
}

pub fn Switchboard.partner_of(self, person: Name) -> Name? { @call_of(person)?.other }

fn Switchboard.call_of(self, person: Name) -> Call? { (try @phones.get(person)).call }

// Ends a person's call, if they're in one, and sends the other end this notice.
fn Switchboard.drop_call(edit self, edit tx: Tx, person: Name, notice: Str) -> Call? {
  claim result == (old self).end_of(person)
  claim if result is not none {
    @was_set(old self, person, none) and @has_dropped(old self, person, notice)
  } else {
    identical(self, old self)
  }

  call = try @call_of(person)
  @phones.at_to_edit(person).call = none
  @phones.at_to_edit(call.other).call = none
  @tell(edit tx, call.other, "{notice} {call.number}")
  call
}

// ## Rings that aren't answered

const timers = tasks.Notify.new()

fn timer_of(person: Name) -> tasks.Notify { timers.derive_from_text(person) }

// Ends each call that this phone dials, once it has rung for its time. Returns when the session is
// over, or the task is canceled.
pub fn time_rings_until_sign_out(session: Session) {
  caller = session.person
  while not tasks.is_canceled() and shared_state.read(Board, board => board.is_current(session)) {
    now = Clock.monotonic()
    deadline = shared_state.change(Board, (board, tx) => {
      board.time_out(edit tx, caller, now)
      board.ring_deadline(caller)
    })

    _ = timer_of(caller).wait_until(
      if deadline is some(until) { until - now } else { forever },
      () => shared_state.read(
        Board,
        board => not board.is_current(session) or board.ring_deadline(caller) != deadline,
      ),
    )
  }
}

fn Switchboard.ring_deadline(self, caller: Name) -> MonotonicTime? {
  if @call_of(caller)?.stage is some(:dialing(until)) { until } else { none }
}

// The deadline is the call's own, so a timer that was set for an earlier call can't end this one.
fn Switchboard.time_out(edit self, edit tx: Tx, caller: Name, now: MonotonicTime) {
  claim if (old self).end_of(caller) is some(call)
      and call.stage is :dialing(until)
      and until <= now {
    @was_sent(old self, caller, "UNANSWERED ".bytes + call.number.bytes, none)
      and @has_dropped(old self, caller, "HUNGUP")
  } else {
    identical(self, old self)
  }

  if @ring_deadline(caller) is some(until) and until <= now {
    call = @drop_call(edit tx, caller, "HUNGUP") else panic("it's dialing")
    @tell(edit tx, caller, "UNANSWERED {call.number}")
  }
}

// ## Keeping up with the coordinators

// Takes away from one person's phone whatever the saved State no longer allows.
pub fn Switchboard.review(edit self, edit tx: Tx, state: State, person: Name) {
  claim if (old self).is_allowed(state, person) {
    identical(self, old self)
  } else if (old self).has_current_key(state, person) {
    (old self).end_of(person) is some(call)
      and @was_sent(old self, person, "CUT ".bytes + call.number.bytes, none)
      and @has_dropped(old self, person, "CUT")
  } else if (old self).end_of(person) is some(call)
      and not state.lines.connects(person, call.number, call.other) {
    @phones.get(person) is none and @has_dropped(old self, person, "CUT")
  } else {
    @phones.get(person) is none and @has_dropped(old self, person, "HUNGUP")
  }

  claim every other: Name {
    if other == person or (old self).is_allowed(state, other) { @is_allowed(state, other) }
  }

  claim every other: Name {
    @end_of(other) is none or @end_of(other) == (old self).end_of(other)
  }

  phone = @phones.get(person) else return
  (key, current_call) = (phone.key, phone.call)

  // The call goes first, so that a removed person's partner is told CUT and not HUNGUP.
  if current_call is some(call)
      and not routing.leads_to(state.lines, person, call.number, call.other) {
    _ = @drop_call(edit tx, person, "CUT")
    @tell(edit tx, person, "CUT {call.number}")
  }

  if not state.people.has_key(person, key) { @disconnect(edit tx, person) }
}

pub fn Switchboard.review_all(edit self, edit tx: Tx, state: State) {
  claim every person: Name { @is_allowed(state, person) }

  // It leaves a phone alone if that's allowed, and so is the other end of its call.
  claim every person: Name {
    if (old self).is_undisputed(state, person) { @is_unchanged(old self, person) }
  }

  people = @phones.keys()
  prove every person: Name { @phones.get(person) is none or people.has(person) }
  for at, person in people {
    invariant every other: Name { @is_allowed(state, other) or people[at..].has(other) }
    invariant every other: Name {
      if (old self).is_undisputed(state, other) {
        @is_undisputed(state, other) and @is_unchanged(old self, other)
      }
    }

    @review(edit tx, state, person)
  }
}

// ## Messages

// A phone gets all of a delivery's notices or none, even if those alone would put it far behind.
pub fn Switchboard.announce(edit self, edit tx: Tx, state: State, delivery: Delivery) {
  // Only the recipient is told, on a phone with their present key, and their call goes on.
  claim @differs_only_for(old self, [delivery.to])
  claim (old self).has_current_key(state, delivery.to) or identical(self, old self)
  claim @end_of(delivery.to) == (old self).end_of(delivery.to)

  phone = @phones.get(delivery.to) else return
  if phone.is_behind() or not state.people.has_key(delivery.to, phone.key) { return }
  for number in delivery.numbers {
    @tell(edit tx, delivery.to, "MAIL {number} {delivery.animal}")
  }
}

// ## Outboxes

const news = tasks.Notify.new()

pub fn news_for(person: Name) -> tasks.Notify { news.derive_from_text(person) }

fn Phone.is_behind(self) -> Bool { @outbox.size >= max_backlog }

// Other modules can write only to the phone whose session they hold.
pub fn Switchboard.reply(edit self, edit tx: Tx, session: Session, line: Str) {
  proved require @is_current(session)

  claim @was_sent(old self, session.person, line.bytes, (old self).end_of(session.person))
  claim @differs_only_for(old self, [session.person])

  @tell(edit tx, session.person, line)
}

fn Switchboard.tell(edit self, edit tx: Tx, person: Name, line: Str) {
  claim @was_sent(old self, person, line.bytes, (old self).end_of(person))
  claim @differs_only_for(old self, [person])

  @phones.at_to_edit(person).outbox.add("{line}\n")
  tx.wake_all(news_for(person))
}

pub fn Switchboard.has_news(self, session: Session) -> Bool {
  not @is_current(session) or not @phones.at(session.person).outbox.is_empty()
}

// Returns none if the session is over.
pub fn Switchboard.take_outbox(edit self, session: Session) -> Text? {
  // A connection gets its own person's lines, each of them once, and only while it's signed in.
  claim if (old self).is_current(session) and (old @phones).get(session.person) is some(was) {
    result == was.outbox
      and @phones.get(session.person) == Phone { ..was, outbox: "" }
      and @differs_only_for(old self, [session.person])
  } else {
    result is none and identical(self, old self)
  }

  if not @is_current(session) { return none }
  replace(edit @phones.at_to_edit(session.person).outbox, "")
}
