// A coordinator's connection, once it has signed in. A change is confirmed only when it's on disk.
import error
import server/listener
import server/rules
import ./commands
import ./lines { Rest }
import ./secret { Secret }
import ./state { database }
import ./switchboard { Board }
import ./wire { Outcome }

pub fn serve(edit connection: listener.Connection, rest: Rest, secret: Secret) {
  wire.send_line(edit connection, "OK")
  loop {
    connection.mark_idle()
    line = connection.read_line(wire.max_line_size)
    reply = respond(line, rest, secret) catch reason {
      // The client may be speaking another protocol, so its later lines mustn't run as commands.
      if reason is :unknown { return wire.send_line(edit connection, wire.refused(reason)) }
      wire.refused(reason)
    }

    wire.send_line(edit connection, reply)
  }
}

fn respond(line: [u8], rest: Rest, secret: Secret) -> Text {
  match commands.parse(wire.decode(line)) {
    :query(query) => commands.answer(database.state(), query, Clock.now())
    :change(change) => save(change, rest, secret)
  }
}

fn save(change: commands.Change, rest: Rest, secret: Secret) -> Text {
  outcome = database.change(rules.no_caller(), (state, tx) => {
    // These are how a coordinator stops calls or a lost phone, so they may use the reserve.
    if change is :end(_, _) | :discharge(_) | :rekey(_, _) { tx.allow_when_full() }
    commands.apply(edit state, change, tx.now, rest, secret)
  }) catch error.Error(failure) {
    Log.line("can't save a change: {failure}")
    Outcome { reply: wire.refused(:down) }
  }

  // Even a change that failed may have been saved.
  switchboard.change((board, tx, saved) => {
    board.review_all(edit tx, saved)
    if outcome.delivery is some(delivery) { board.announce(edit tx, saved, delivery) }
  })

  outcome.reply
}
