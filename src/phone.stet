// A phone's connection, once it has shown its number and key.
import shared_state { Tx }
import tasks
import server/listener
import ./lines { Lines }
import ./messages { Words }
import ./names { Name, StandIn }
import ./people { KeyDigest }
import ./refusal { Refusal }
import ./routing
import ./secret { Cipher }
import ./state { State }
import ./switchboard { Board, Call, Session, Switchboard }
import ./wire { Outcome }

// How long a phone that's been signed out has to take its last lines.
const goodbye_time = 1s

const max_id_size = 18

// A request about calls is carried out at once, and one about messages may have to wait.
pub type Command = calls(Request) | messages(messages.Request)
pub type Request = lines | dial(StandIn) | answer(StandIn) | say(Text) | hang_up(StandIn?)

pub fn parse(bytes: [u8]) -> Command {
  claim if succeeds and result is :calls(:say(words)) { stays_on_its_line(words) }
  claim if succeeds and result is :messages(:text(_, words)) { stays_on_its_line(words) }

  // Words from a terminal that's set to another encoding are a slip, and not another protocol.
  has_words = bytes.starts_with("SAY ") or bytes.starts_with("TEXT ")
  line = if has_words { bytes.utf8() else fail Refusal.bad } else { wire.decode(bytes) }
  if line.strip_prefix("SAY ") is some(words) { return :calls(:say(speech(words))) }
  if line.strip_prefix("TEXT ") is some(arguments) {
    (number, rest) = arguments.cut(' ')
    words = Words.of(speech(rest else fail Refusal.bad)) else fail Refusal.bad
    return :messages(:text(wire.stand_in(number), words))
  }

  match line.words().list() {
    ["LINES"] => :calls(:lines)
    ["INBOX"] => :messages(:inbox)
    ["DIAL", number] => :calls(:dial(wire.stand_in(number)))
    ["ANSWER", number] => :calls(:answer(wire.stand_in(number)))
    ["HANGUP"] => :calls(:hang_up(none))
    ["HANGUP", number] => :calls(:hang_up(wire.stand_in(number)))
    ["CLEAR", id] if id.size <= max_id_size => {
      :messages(:clear(id.parse_digits(10) else fail Refusal.bad))
    }
    ["LINES" | "INBOX" | "DIAL" | "ANSWER" | "SAY" | "HANGUP" | "TEXT" | "CLEAR", ..] =>
      fail Refusal.bad
    else => fail Refusal.unknown
  }
}

// These have no line break, and no control character but the tab, such as one that moves a cursor.
spec fn stays_on_its_line(words: Str) -> Bool {
  every c in words.chars {
    Int(c) is not 0x00..=0x08 | 0x0A..=0x1F | 0x7F..=0x9F | 0x2028 | 0x2029
  }
}

// With a control character, such as CR, words could pass for a notice from the relay.
fn speech(words: Str) -> Str {
  if words.chars.any(c => c.is_unsafe_to_print() and not is_tab_or_mark(c)) { fail Refusal.bad }
  if words.chars.all(c => is_tab_or_mark(c) or "{c}".is_blank()) { fail Refusal.bad }
  words
}

// A mark of direction can reorder only what follows it on its line, and words always come last.
fn is_tab_or_mark(c: Char) -> Bool {
  Int(c) is 0x09 | 0x061C | 0x200E | 0x200F | 0x202A..=0x202E | 0x2066..=0x2069
}

// However the connection ends, even in a panic, this signs its phone out.
unique type Online { session: Session } cleanup sign_out(session)

fn sign_out(session: Session) {
  shared_state.change(Board, (board, tx) => board.sign_out(edit tx, session))
}

pub fn serve(
  edit connection: listener.Connection,
  person: Name,
  key: KeyDigest,
  ring_time: Duration,
  cipher: Cipher,
) {
  online = Online {
    session: shared_state.change(Board, (board, tx) => board.sign_in(edit tx, person, key)),
  }

  // The second task goes on while the phone isn't reading. Its rings still have to end then, and if
  // it's signed out, it can't be told to go and mustn't keep its connection.
  tasks.cancel_when(
    () => converse(edit connection, online.session, key, ring_time, cipher),
    () => {
      switchboard.time_rings_until_sign_out(online.session)
      _ = tasks.sleep(goodbye_time)
    },
  )
}

fn converse(
  edit connection: listener.Connection,
  session: Session,
  key: KeyDigest,
  ring_time: Duration,
  cipher: Cipher,
) {
  wire.send_line(edit connection, "OK")

  // A phone may be silent, or stop reading, for as long as it likes. TCP drops a dead one.
  connection.idle_timeout = forever
  connection.write_timeout = forever
  var typed = List<u8>()
  loop {
    outbox = shared_state.change(Board, (board, _) => board.take_outbox(session))
      else return wire.send_line(edit connection, "BYE signed_out")
    wire.send(edit connection, outbox)
    connection.mark_idle()
    line = read_more(edit connection, edit typed, session) else continue
    command = parse(line) catch reason {
      wire.send_line(edit connection, wire.refused(reason))
      if reason is :unknown { return }
      continue
    }

    match command {
      :messages(request) => handle_messages(session, key, request, cipher)
      :calls(request) => {
        (now, ring_until) = (Clock.now(), Clock.monotonic() + ring_time)
        switchboard.change((board, tx, state) => {
          handle(edit board, edit tx, state, session, request, now, ring_until)
        })
      }
    }
  }
}

// Waits for news or for more of a line, and returns the line once it's whole. The listener has one
// time limit for all unfinished lines, so a phone's is taken from it and kept in `typed`.
fn read_more(
  edit connection: listener.Connection,
  edit typed: List<u8>,
  session: Session,
) -> List<u8>? {
  // In a burst, this lets the notice for one line go out before the next is read.
  if connection.buffered_size() > 0 { _ = tasks.sleep(0s) }

  event = connection.wait_for_input_or(
    switchboard.news_for(session.person),
    forever,
    () => shared_state.read(Board, board => board.has_news(session)),
  )
  if event is not :input { return none }

  typed.extend(connection.read_some(connection.buffered().find_or_end('\n') + 1))
  (start, rest) = typed.cut('\n')
  line = copy (start.strip_suffix("\r") else start)
  if line.size > wire.max_line_size { fail listener.EndReason.too_long }
  if rest is none { return none }
  typed.clear()
  line
}

fn handle_messages(session: Session, key: KeyDigest, request: messages.Request, cipher: Cipher) {
  if not shared_state.read(Board, board => board.is_current(session)) { return }
  outcome = messages.respond(session.person, key, request, cipher) catch reason {
    Outcome { reply: wire.refused(reason) }
  }

  switchboard.change((board, tx, state) => {
    if outcome.delivery is some(delivery) { board.announce(edit tx, state, delivery) }

    // A phone that has been rekeyed or removed meanwhile is signed out, and gets no reply.
    if not state.people.has_key(session.person, key) {
      board.review(edit tx, state, session.person)
    }

    if board.is_current(session) { board.reply(edit tx, session, outcome.reply) }
  })
}

// It's inline so that the proof in privacy.stet can see all that it does.
pub inline fn handle(
  edit board: Switchboard,
  edit tx: Tx,
  state: State,
  session: Session,
  request: Request,
  now: Moment,
  ring_until: MonotonicTime,  // When a call that this request dials stops ringing.
) {
  // A coordinator's change may have been saved since the last review, so this looks again at each
  // phone that the request could reach.
  person = session.person
  board.review(edit tx, state, person)
  if board.partner_of(person) is some(partner) { board.review(edit tx, state, partner) }
  if request is :dial(number) and state.lines.rows.get((person, number)) is some(line) {
    board.review(edit tx, state, line.other)
  }

  if not board.is_current(session) { return }

  reply = respond(edit board, edit tx, state, session, request, now, ring_until) catch reason {
    wire.refused(reason)
  }

  board.reply(edit tx, session, reply)
}

spec fn number_used(board: Switchboard, person: Name, request: Request) -> StandIn? {
  match request {
    :lines => none
    :dial(number) | :answer(number) | :hang_up(some(number)) => number
    :say(_) | :hang_up(none) => board.end_of(person)?.number
  }
}

// What the other party is sent for a request, as README.md gives it.
spec fn notice(state: State, person: Name, number: StandIn, request: Request) -> [u8] {
  line = state.lines.rows.row((person, number)) else return []
  match request {
    :lines => []
    :dial(_) => "RING ".bytes + number.bytes + " ".bytes + line.animal.bytes
    :answer(_) => "ANSWERED ".bytes + number.bytes
    :say(words) => "HEAR ".bytes + words.bytes
    :hang_up(_) => "HUNGUP".bytes + " ".bytes + number.bytes
  }
}

fn respond(
  edit board: Switchboard,
  edit tx: Tx,
  state: State,
  session: Session,
  request: Request,
  now: Moment,
  ring_until: MonotonicTime,
) -> Text {
  spec person = session.person

  proved require board.is_current(session) and board.is_undisputed(state, session.person)
  proved require if request is :dial(number)
      and state.lines.rows.row((session.person, number)) is some(line) {
    board.is_allowed(state, line.other)
  }

  claim board.is_current(session)

  // A request reaches nobody else, or just one phone. That's at the other end of the sender's live
  // line, it has its person's present key, and it's sent the one notice that the request calls for.
  claim every other: Name {
    other == person
      or board.is_unchanged(old board, other)
      or (number_used(old board, person, request) is some(number)
        and state.lines.connects(person, number, other)
        and board.has_current_key(state, other)
        and board.was_sent(
          old board,
          other,
          notice(state, person, number, request),
          board.end_of(other),
        ))
  }

  // A call to a live line is put through, unless one of the two phones can't take it.
  claim if request is :dial(number)
      and state.lines.rows.row((person, number)) is some(line)
      and line.rests_until is none
      and (old board).end_of(person) is none
      and (old board).can_be_rung(line.other) {
    succeeds
      and board.end_of(line.other) == Call { number, other: person, stage: :ringing(ring_until) }
  }

  // A hang-up that names a number ends the sender's call on it, and leaves alone any on another.
  claim if request is :hang_up(some(number)) {
    board.end_of(person)?.number != number and every anyone: Name {
      (old board).end_of(anyone)?.number == number or board.is_unchanged(old board, anyone)
    }
  }

  match request {
    :lines => return list_lines(state.lines, session.person)
    :dial(number) => match routing.route(state.lines, session.person, number, now) {
      :to(callee, animal) => board.ring(edit tx, session.person, number, callee, animal, ring_until)
      :moved(new_number) => return "ERR moved {new_number}"
      :resting => fail Refusal.resting
      :nowhere => fail Refusal.not_in_service
    }
    :answer(number) => board.answer(edit tx, session.person, number)
    :say(words) => board.say(edit tx, session.person, words)
    :hang_up(number) => board.hang_up(edit tx, session.person, number)
  }

  "OK"
}

// A phone is told which animal each number is about, but not who is at the other end.
fn list_lines(lines: Lines, person: Name) -> Text {
  live = lines.of_person(person).filter(((_, line)) => line.is_live())
  wire.listing(live.map(((number, line)) => "{number} {line.side.name} {line.animal}"))
}
