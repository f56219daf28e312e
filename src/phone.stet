// A phone's connection, once it has shown its number and key.
import shared_state { Tx }
import server/listener
import ./names { Name }
import ./people { KeyDigest }
import ./refusal { Refusal }
import ./state { database, State }
import ./switchboard { Board, Session, Switchboard }
import ./wire

type Request = lines

fn parse(line: Str) -> Request {
  match line.words().list() {
    ["LINES"] => :lines
    ["LINES", ..] => fail Refusal.bad
    else => fail Refusal.unknown
  }
}

// However the connection ends, even in a panic, this signs its phone out.
unique type Online { session: Session } cleanup sign_out(session)

fn sign_out(session: Session) {
  shared_state.change(Board, (board, tx) => board.sign_out(edit tx, session))
}

pub fn serve(edit connection: listener.Connection, person: Name, key: KeyDigest) {
  online = Online {
    session: shared_state.change(Board, (board, tx) => board.sign_in(edit tx, person, key)),
  }

  wire.send_line(edit connection, "OK")
  connection.idle_timeout = forever  // A phone waits for calls. TCP keepalive drops a dead one.
  loop {
    outbox = shared_state.change(Board, (board, _) => board.take_outbox(online.session))
      else return wire.send_line(edit connection, "BYE signed_out")
    connection.send(outbox)
    connection.mark_idle()
    line = connection.read_line_or(
      wire.max_line_size,
      switchboard.news_for(person),
      () => shared_state.read(Board, board => board.has_news(online.session)),
    ) else continue

    request = parse(wire.decode(line)) catch reason {
      wire.send_line(edit connection, wire.refused(reason))
      if reason is :unknown { return }
      continue
    }

    state = database.state()
    shared_state.change(
      Board,
      (board, tx) => respond(edit board, edit tx, state, online.session, request),
    )
  }
}

fn respond(edit board: Switchboard, edit tx: Tx, state: State, session: Session, request: Request) {
  // A coordinator's change may have been saved since the last review.
  board.review(edit tx, state, session.person)
  if not board.is_current(session) { return }

  reply = match request {
    :lines => list_lines(state, session.person)
  }

  board.tell(edit tx, session.person, reply)
}

// A phone is told which animal each number is about, but not who is at the other end.
fn list_lines(state: State, person: Name) -> Text {
  live = state.lines.of_person(person).filter(((_, line)) => line.is_live())
  wire.listing(live.map(((number, line)) => "{number} {line.side.name} {line.animal}"))
}
