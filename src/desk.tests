// A coordinator's desk for tests: it runs requests as the relay does, but with no disk or network.
import server/saved_state
import ./commands
import ./messages
import ./names { Name }
import ./people { KeyDigest }
import ./phone_requests
import ./secret { Secret }
import ./state { State }
import ./wire

pub const rest = 24h

pub fn desk_secret() -> Secret { Secret.of("s".repeat(32)) else panic("it's long enough") }

pub data Desk { state: State, now: Moment = Moment.epoch() }

pub fn Desk.new() -> Desk { Desk { state: State.new() } }

pub fn Desk.after(lines: [Str]) -> Desk {
  var desk = Desk.new()
  desk.run(lines)
  desk
}

// Sends requests that all have to succeed.
pub fn Desk.run(edit self, lines: [Str]) {
  for line in lines { expect @send(line).starts_with("OK") }
}

pub fn Desk.send(edit self, line: Str) -> Text {
  @respond(line) catch reason { wire.refused(reason) }
}

fn Desk.respond(edit self, line: Str) -> Text {
  match commands.parse(line) {
    :query(query) => commands.answer(@state, query, @now)
    :change(change) => {
      var draft = copy @state
      reply = commands.apply(edit draft, change, @now, rest, desk_secret()).reply
      expect broken_rule(@state, draft, @now) is none
      @state = draft
      reply
    }
  }
}

// Takes a request about messages from a person's phone, which signed in with this key.
pub fn Desk.send_from_phone(edit self, person: Name, key: Str, line: Str) -> Text {
  @respond_to_phone(person, key, line) catch reason { wire.refused(reason) }
}

fn Desk.respond_to_phone(edit self, person: Name, key: Str, line: Str) -> Text {
  (digest, cipher) = (KeyDigest.of(key), desk_secret().cipher())
  change: messages.Change = match phone_requests.parse(line) {
    :calls(_) => panic("a call needs a switchboard")
    :messages(:inbox) => return messages.list_inbox(@state, person, digest, @now, cipher)
    :messages(:text(number, words)) => :text(number, cipher.encrypt(words))
    :messages(:clear(id)) => :clear(id)
  }

  var draft = copy @state
  reply = messages.apply(edit draft, person, digest, change, @now).reply
  expect broken_rule(@state, draft, @now) is none
  @state = draft
  reply
}

// The rule for which the store would refuse this change, if there is one.
pub fn broken_rule(before: State, after: State, now: Moment) -> Text? {
  var tx = saved_state.fake_tx("", now)
  saved_state.run_rules(before, after, edit tx)
  (try tx.broken_rule).text()
}
