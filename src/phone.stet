// A phone's connection, once it has shown its number and key.
import shared_state
import tasks
import server/listener
import ./calls
import ./messages { MessageRequest }
import ./names { Name }
import ./people { KeyDigest }
import ./phone_requests
import ./secret { Cipher }
import ./switchboard { Board, Session }
import ./wire { Outcome }

// How long a phone that's been signed out has to take its last lines.
const goodbye_time = 1s

// However the connection ends, even in a panic, this signs its phone out.
unique type Online { session: Session } cleanup sign_out(session)

fn sign_out(session: Session) {
  shared_state.change(Board, (board, tx) => board.sign_out(edit tx, session))
}

pub fn serve(
  edit connection: listener.Connection,
  person: Name,
  key: KeyDigest,
  ring_time: Duration,
  cipher: Cipher,
) {
  online = Online {
    session: shared_state.change(Board, (board, tx) => board.sign_in(edit tx, person, key)),
  }

  // The second task goes on while the phone isn't reading. Its rings still have to end then, and if
  // it's signed out, it can't be told to go and mustn't keep its connection.
  tasks.cancel_when(
    () => converse(edit connection, online.session, key, ring_time, cipher),
    () => {
      switchboard.time_rings_until_sign_out(online.session)
      _ = tasks.sleep(goodbye_time)
    },
  )
}

fn converse(
  edit connection: listener.Connection,
  session: Session,
  key: KeyDigest,
  ring_time: Duration,
  cipher: Cipher,
) {
  wire.send_line(edit connection, "OK")

  // A phone may be silent, or stop reading, for as long as it likes. TCP drops a dead one.
  connection.idle_timeout = forever
  connection.write_timeout = forever
  var typed = List<u8>()
  loop {
    outbox = shared_state.change(Board, (board, _) => board.take_outbox(session))
      else return wire.send_line(edit connection, "BYE signed_out")
    wire.send(edit connection, outbox)
    connection.mark_idle()
    line = read_more(edit connection, edit typed, session) else continue
    parsed = phone_requests.parse(line) catch reason {
      wire.send_line(edit connection, wire.refused(reason))
      if reason is :unknown { return }
      continue
    }

    match parsed {
      :messages(request) => handle_messages(session, key, request, cipher)
      :calls(request) => {
        (now, ring_until) = (Clock.now(), Clock.monotonic() + ring_time)
        switchboard.change((board, tx, state) => {
          calls.handle(edit board, edit tx, state, session, request, now, ring_until)
        })
      }
    }
  }
}

// Waits for news or for more of a line, and returns the line once it's whole. The listener has one
// time limit for all unfinished lines, so a phone's is taken from it and kept in `typed`.
fn read_more(
  edit connection: listener.Connection,
  edit typed: List<u8>,
  session: Session,
) -> List<u8>? {
  // In a burst, this lets the notice for one line go out before the next is read.
  if connection.buffered_size() > 0 { _ = tasks.sleep(0s) }

  event = connection.wait_for_input_or(
    switchboard.news_for(session.person),
    forever,
    () => shared_state.read(Board, board => board.has_news(session)),
  )
  if event is not :input { return none }

  typed.extend(connection.read_some(connection.buffered().find_or_end('\n') + 1))
  (start, rest) = typed.cut('\n')
  line = copy (start.strip_suffix("\r") else start)
  if line.size > wire.max_line_size { fail listener.EndReason.too_long }
  if rest is none { return none }
  typed.clear()
  line
}

fn handle_messages(session: Session, key: KeyDigest, request: MessageRequest, cipher: Cipher) {
  if not shared_state.read(Board, board => board.is_current(session)) { return }
  outcome = messages.respond(session.person, key, request, cipher) catch reason {
    Outcome { reply: wire.refused(reason) }
  }

  switchboard.change((board, tx, state) => {
    if outcome.delivery is some(delivery) { board.announce(edit tx, state, delivery) }

    // A phone that has been rekeyed or removed meanwhile is signed out, and gets no reply.
    if not state.people.has_key(session.person, key) {
      board.review(edit tx, state, session.person)
    }

    if board.is_current(session) { board.reply(edit tx, session, outcome.reply) }
  })
}
