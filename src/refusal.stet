// Why a request was refused. The client gets "ERR" and the case's name, and none of what it sent.
import ./names { StandIn }

pub type Refusal =
  | unknown         // There's no such command.
  | bad             // An argument is missing, extra or malformed.
  | denied          // The sign-in is wrong.
  | no_person       // Nobody is enrolled by that name.
  | no_animal       // No animal is placed by that name.
  | has_animals     // An animal is still placed with that person.
  | own_animal      // The adopter is the animal's foster.
  | not_introduced  // The adopter has no live introduction about that animal.
  | exhausted       // No number is free for both people.
  | not_in_service  // The number means nothing to this caller.
  | resting         // The caller's introduction on this number has ended.
  | moved(StandIn)  // The adopter now reaches that animal on this number, which follows the name.
  | unreachable     // The other person's phone isn't connected.
  | busy            // The other person is in a call, or has fallen behind in reading.
  | in_call         // The caller is in a call already.
  | no_call         // There's no call to answer, speak in or hang up.
  | no_message      // The caller has no message with that id.
  | taken           // The name or the number is already in use.
  | full            // The relay has no room for another.
  | down            // The relay can't do it now. A change may or may not have been saved.

// A reply and the log both word a refusal by this. `wire.refused` adds a number, which a LogLine
// would put in quotes.
pub Refusal is Shown {
  fn text(self) -> LogLine { "ERR {@name}" }
}
