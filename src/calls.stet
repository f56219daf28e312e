// A phone's requests about calls. Each is carried out at once, and saves nothing.
import shared_state { Tx }
import ./lines { Lines }
import ./names { Name, StandIn }
import ./routing
import ./state { State }
import ./switchboard { Call, Session, Switchboard }
import ./wire

pub type CallRequest = lines | dial(StandIn) | answer(StandIn) | say(Text) | hang_up(StandIn?)

// It's inline so that the proof in privacy.stet can see all that it does.
pub inline fn handle(
  edit board: Switchboard,
  edit tx: Tx,
  state: State,
  session: Session,
  request: CallRequest,
  now: Moment,
  ring_until: MonotonicTime,  // When a call that this request dials stops ringing.
) {
  // A coordinator's change may have been saved since the last review, so this looks again at each
  // phone that the request could reach.
  person = session.person
  board.review(edit tx, state, person)
  if board.partner_of(person) is some(partner) { board.review(edit tx, state, partner) }
  if request is :dial(number) and state.lines.rows.get((person, number)) is some(line) {
    board.review(edit tx, state, line.other)
  }

  if not board.is_current(session) { return }

  reply = respond(edit board, edit tx, state, session, request, now, ring_until) catch reason {
    wire.refused(reason)
  }

  board.reply(edit tx, session, reply)
}

spec fn number_used(board: Switchboard, person: Name, request: CallRequest) -> StandIn? {
  match request {
    :lines => none
    :dial(number) | :answer(number) | :hang_up(some(number)) => number
    :say(_) | :hang_up(none) => board.end_of(person)?.number
  }
}

// What the other party is sent for a request, as README.md gives it.
spec fn notice(state: State, person: Name, number: StandIn, request: CallRequest) -> [u8] {
  line = state.lines.rows.row((person, number)) else return []
  match request {
    :lines => []
    :dial(_) => "RING ".bytes + number.bytes + " ".bytes + line.animal.bytes
    :answer(_) => "ANSWERED ".bytes + number.bytes
    :say(words) => "HEAR ".bytes + words.bytes
    :hang_up(_) => "HUNGUP".bytes + " ".bytes + number.bytes
  }
}

fn respond(
  edit board: Switchboard,
  edit tx: Tx,
  state: State,
  session: Session,
  request: CallRequest,
  now: Moment,
  ring_until: MonotonicTime,
) -> Text {
  spec person = session.person

  proved require board.is_current(session) and board.is_undisputed(state, session.person)
  proved require if request is :dial(number)
      and state.lines.rows.row((session.person, number)) is some(line) {
    board.is_allowed(state, line.other)
  }

  claim board.is_current(session)

  // A request reaches nobody else, or just one phone. That's at the other end of the sender's live
  // line, it has its person's present key, and it's sent the one notice that the request calls for.
  claim every other: Name {
    other == person
      or board.is_unchanged(old board, other)
      or (number_used(old board, person, request) is some(number)
        and state.lines.connects(person, number, other)
        and board.has_current_key(state, other)
        and board.was_sent(
          old board,
          other,
          notice(state, person, number, request),
          board.end_of(other),
        ))
  }

  // A call to a live line is put through, unless one of the two phones can't take it.
  claim if request is :dial(number)
      and state.lines.rows.row((person, number)) is some(line)
      and line.rests_until is none
      and (old board).end_of(person) is none
      and (old board).can_be_rung(line.other) {
    succeeds
      and board.end_of(line.other) == Call { number, other: person, stage: :ringing(ring_until) }
  }

  // A hang-up that names a number ends the sender's call on it, and leaves alone any on another.
  claim if request is :hang_up(some(number)) {
    board.end_of(person)?.number != number and every anyone: Name {
      (old board).end_of(anyone)?.number == number or board.is_unchanged(old board, anyone)
    }
  }

  match request {
    :lines => return list_lines(state.lines, session.person)
    :dial(number) => {
      (callee, animal) = routing.route(state.lines, session.person, number, now).destination()
      board.ring(edit tx, session.person, number, callee, animal, ring_until)
    }
    :answer(number) => board.answer(edit tx, session.person, number)
    :say(words) => board.say(edit tx, session.person, words)
    :hang_up(number) => board.hang_up(edit tx, session.person, number)
  }

  "OK"
}

// A phone is told which animal each number is about, but not who is at the other end.
fn list_lines(lines: Lines, person: Name) -> Text {
  live = lines.of_person(person).filter(((_, line)) => line.is_live())
  wire.listing(live.map(((number, line)) => "{number} {line.side.name} {line.animal}"))
}
