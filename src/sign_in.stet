// The start of each connection, whose first line says who is there.
import net
import server/auth_throttle
import server/config
import server/listener
import ./coordinator
import ./lines { Rest }
import ./names { Name }
import ./people { Credentials, KeyDigest }
import ./phone
import ./refusal { Refusal }
import ./secret { Cipher, Secret }
import ./state { database }
import ./wire

pub const options: listener.Options = listener.Options {
  idle_timeout: 10m,
  request_read_timeout: 30s,
  shutdown_timeout: 4s,
  files_per_connection: 0,
  memory_per_connection: 64 << 10,  // A phone has an outbox as well as its buffers.
  queues_new_callers: false,        // Signing in is cheap, however much earlier sessions have done.
}

type Client = coordinator(name: Text) | phone(person: Name, key: KeyDigest)

pub fn handle_connection(
  edit connection: listener.Connection,
  coordinators: config.Tokens,
  secret: Secret,
  cipher: Cipher,
  rest: Rest,
  ring_time: Duration,
) {
  connection.mark_idle()
  line = connection.read_line(wire.max_line_size)
  client = identify(connection.socket, line, coordinators, secret) catch reason {
    return wire.send_line(edit connection, wire.refused(reason))
  }

  match client {
    :coordinator(name) => coordinator.serve(edit connection, name, rest, secret)
    :phone(person, key) => phone.serve(edit connection, person, key, ring_time, cipher)
  }
}

fn identify(socket: net.Conn, line: [u8], coordinators: config.Tokens, secret: Secret) -> Client {
  match wire.decode(line).words().list() {
    ["COORDINATOR", token] => match auth_throttle.verify_token_text(socket, token, coordinators) {
      :valid(name) => :coordinator(name)
      :invalid => fail Refusal.denied
      :try_later => fail Refusal.down
    }
    ["PHONE", number, key] => {
      keyed = wire.real_number(number).keyed(secret)
      credentials = Credentials { number: keyed, key: KeyDigest.of(key) }
      person = database.state().people.identify(credentials) else fail Refusal.denied
      :phone(person, credentials.key)
    }
    else => fail Refusal.denied
  }
}

pub fn send_goodbye(socket: net.Conn, reason: listener.EndReason) {
  match reason {
    :full => _ = Net.write(socket, "BYE full\n")
    :too_long => _ = Net.write(socket, "BYE too_long\n")
    :draining | :idle | :stopped(_) | :closed | :aborted => {}
  }
}
