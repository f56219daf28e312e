// relay --listen HOST:PORT [--data DIR] [--rest-days N] [--ring-seconds N]
//
// Lets foster homes and adopters talk through a small pool of stand-in numbers. COORDINATORS holds
// the coordinators' tokens, as name:token pairs, and NUMBER_SECRET keys the saved hashes of
// people's numbers. README.md describes the protocol.
import cli
import net
import system
import tasks
import server/config
import server/listener
import server/saved_state
import ./calls
import ./coming_back
import ./commands
import ./coordinator
import ./expiry
import ./folder
import ./messages
import ./people
import ./phone
import ./privacy
import ./secret { Secret }
import ./sign_in
import ./state { database }
import ./switchboard { Board }
import ./wire

// Every ring, answer and word goes through the one function that's proved to send it to the right
// phone.
claim never uses switchboard.Switchboard.ring except [calls.respond]
claim never uses switchboard.Switchboard.answer except [calls.respond]
claim never uses switchboard.Switchboard.say except [calls.respond]

// Only a coordinator's change may search for a person's number. Even a search whose answer is kept
// back shows whether the number is enrolled, by how long it takes.
claim never uses people.People.owner_of except [commands.apply]

// Only these save anything, and what each does to the State has claims about people's numbers.
claim never uses saved_state.Database.change except [
  coordinator.save,
  folder.bind_to,
  messages.save,
  expiry.keep_deleting,
]

// A message's words are decrypted only for the inbox of a phone that asks for it.
claim never uses secret.Cipher.decrypt except [messages.list_inbox]
claim never uses messages.list_inbox except [messages.respond]

// Nothing that's sent is held back.
claim never uses listener.Connection.send except [wire.send]

type RestDays = Int where 1 <= it <= 3_650
type RingSeconds = Int where 1 <= it <= 600

data Options is cli.Cli {
  listen: net.Address,             // where phones and coordinators connect
  data: cli.File?,                 // the folder that holds what the relay saves (data by default)
  rest_days: RestDays = 30,        // how long the number of an ended introduction rests
  ring_seconds: RingSeconds = 60,  // how long a call rings before it ends unanswered
}

fn run_listener(options: Options, coordinators: config.Tokens, number_secret: Secret) {
  (rest, ring_time) = (24h * options.rest_days, 1s * options.ring_seconds)
  cipher = number_secret.cipher()
  has_listened = listener.serve(
    options.listen.host,
    options.listen.port,
    sign_in.options,
    port => Console.line("listening on {options.listen.line_with_port(port)}"),
    connection => sign_in.handle_connection(
      edit connection,
      coordinators,
      number_secret,
      cipher,
      rest,
      ring_time,
    ),
    sign_in.send_goodbye,
    background: expiry.keep_deleting,
  )
  if not has_listened { tasks.quit(1) }
}

pub fn main() {
  system.private_file_modes()
  options = cli.read<Options>("relay")
  coordinators = config.tokens_from_env("COORDINATORS")
  number_secret = secret.from_settings()
  data: Path = options.data?.path() else "data"
  with saved_state.Store = database.open_in(data, saved_state.Options {}),
      Board = switchboard.new() {
    database.upkeep().run(() => {
      folder.bind_to(number_secret, data)
      run_listener(options, coordinators, number_secret)
    })
  }
}
