// Where a call goes, given who is calling and which number they dialed.
import ./lines { Lines }
import ./names { Name, StandIn }
import ./refusal { Refusal }

pub type Route =
  | to(person: Name, animal: Name)
  | moved(StandIn)  // The number rests, and the caller now reaches that animal's home on this one.
  | resting
  | nowhere

// The person whom a call or a message reaches, and the animal that it's about.
pub fn Route.destination(take self) -> (Name, Name) {
  match take self {
    :to(person, animal) => (person, animal)
    :moved(number) => fail Refusal.moved(number)
    :resting => fail Refusal.resting
    :nowhere => fail Refusal.not_in_service
  }
}

pub fn route(lines: Lines, caller: Name, dialed: StandIn, now: Moment) -> Route {
  // A call is put through exactly when the caller's line is live, and to the person at its end.
  claim match lines.rows.row((caller, dialed)) {
    some(line) if line.rests_until is none => result == :to(line.other, line.animal)
    else => result is not :to(_, _)
  }

  // A caller is only ever told of a number that's their own, about the same animal.
  claim if result is :moved(number) {
    lines.rows.row((caller, dialed)) is some(line)
      and lines.is_live_on(number, caller, :adopter, line.animal)
  }

  line = lines.rows.get((caller, dialed)) else return :nowhere
  if line.is_live() { return :to(line.other, line.animal) }
  if not line.is_resting(now) { return :nowhere }
  if line.side is :adopter and lines.number_for(caller, line.animal) is some(number) {
    return :moved(number)
  }

  :resting
}

// Whether a call between these two people on this number may go on.
pub fn leads_to(lines: Lines, caller: Name, number: StandIn, other: Name) -> Bool {
  lines.rows.get((caller, number)) is some(line) and line.is_live() and line.other == other
}

// Whoever I reach on a number reaches me on it, and nobody else can reach me on it.
pub proof fn a_number_means_one_person(lines: Lines, me: Name, number: StandIn, now: Moment) {
  require lines.are_paired()

  claim every caller: Name, animal: Name {
    (route(lines, caller, number, now) == :to(me, animal))
      == (route(lines, me, number, now) == :to(caller, animal))
  }
}
