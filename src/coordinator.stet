// A coordinator's connection, once it has signed in. A change is confirmed only when it's on disk.
import cores
import error
import server/listener
import server/rules
import ./commands
import ./lines { Rest }
import ./refusal { Refusal }
import ./secret { Secret }
import ./state { database }
import ./switchboard { Board }
import ./wire { Outcome }

pub fn serve(edit connection: listener.Connection, name: Str, rest: Rest, secret: Secret) {
  wire.send_line(edit connection, "OK")
  loop {
    connection.mark_idle()
    line = connection.read_line(wire.max_line_size)
    reply = respond(name, line, rest, secret) catch reason {
      // The client may be speaking another protocol, so its later lines mustn't run as commands.
      if reason is :unknown { return wire.send_line(edit connection, wire.refused(reason)) }
      wire.refused(reason)
    }

    wire.send_line(edit connection, reply)
  }
}

fn respond(name: Str, line: [u8], rest: Rest, secret: Secret) -> Text {
  match commands.parse(wire.decode(line)) {
    :query(query) => answer(query)
    :change(change) => carry_out(name, change, rest, secret)
  }
}

// A query may go through every row, so it works on a snapshot while calls and changes go on.
fn answer(query: commands.Query) -> Text {
  (state, now) = (database.state(), Clock.now())
  cores.compute(() => commands.answer(state, query, now)) else fail Refusal.down
}

fn carry_out(name: Str, change: commands.Change, rest: Rest, secret: Secret) -> Text {
  outcome = save(change, rest, secret)

  // Even a change that wasn't confirmed may have been saved.
  log_change(name, change, is_confirmed: outcome is not none)
  switchboard.change((board, tx, saved) => {
    board.review_all(edit tx, saved)
    if outcome?.delivery is some(delivery) { board.announce(edit tx, saved, delivery) }
  })

  (outcome else fail Refusal.down).reply
}

// Returns none if the store didn't confirm the change.
fn save(change: commands.Change, rest: Rest, secret: Secret) -> Outcome? {
  database.change(rules.no_caller(), (state, tx) => {
    // These are how a coordinator stops calls or a lost phone, so they may use the reserve.
    if change is :end(_, _) | :discharge(_) | :rekey(_, _) { tx.allow_when_full() }
    commands.apply(edit state, change, tx.now, rest, secret)
  }) catch error.Error(failure) {
    Log.line("can't save a change: {failure}")
    return none
  }
}

// A coordinator could use either of these to read somebody's messages.
fn log_change(name: Str, change: commands.Change, is_confirmed: Bool) {
  request: LogLine = match change {
    :rekey(person, _) => "REKEY {person}"
    :move(animal, to) => "MOVE {animal} {to}"
    else => return
  }

  reply: LogLine = if is_confirmed { "OK" } else { "{Refusal.down}" }
  Log.line("coordinator {name} sent {request} and got {reply}")
}
