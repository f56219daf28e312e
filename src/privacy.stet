// Proves that calls and queries don't depend on anyone's own number. Each function does one
// thing twice, before and after a person's number is swapped for another, and compares the results.
// Nothing calls this code: `stet prove` proves it.
import shared_state { Tx }
import ./commands { Query }
import ./names { Name }
import ./people { KeyDigest, RealNumber }
import ./phone { Request }
import ./secret { Secret }
import ./state { State }
import ./switchboard { Session, Switchboard }
import ./wire

// A person, the key that they have, and a number that they might have had instead, under any
// secret.
pub data Swap { person: Name, key: KeyDigest, number: RealNumber, secret: Secret }

// Returns none if that isn't the person's key, or if the number is in use.
fn Swap.applied_to(self, state: State) -> State? {
  // The proofs below would say nothing if this gave up, or left the number as it was.
  claim if state.people.key_of(@person) == @key and state.is_unused(@number, @secret) {
    result is not none
  }

  claim if result is some(swapped) {
    swapped.people.number_of(@person) == @number.keyed(@secret)
      and identical(swapped.lines, state.lines)
      and every name: Name { swapped.people.key_of(name) == state.people.key_of(name) }
  }

  if not state.people.has_key(@person, @key) { return none }
  var swapped = copy state
  swapped.set_credentials(@person, @number, @key, @secret) catch _ { return none }
  swapped
}

// The switchboard holds all that each phone is sent: the reply, and the notices to others.
pub fn no_phone_request_shows_a_number(
  state: State,
  swap: Swap,
  board: Switchboard,
  edit tx: Tx,
  session: Session,
  request: Request,
  now: Moment,
  ring_until: MonotonicTime,
) -> ProofOnly<Bool> fails nothing {
  claim result

  swapped = swap.applied_to(state) else return proof_only(true)
  var first = copy board, second = copy board, other_tx = copy tx
  phone.handle(edit first, edit tx, state, session, request, now, ring_until)
  phone.handle(edit second, edit other_tx, swapped, session, request, now, ring_until)
  proof_only(identical(first, second))
}

pub fn no_review_shows_a_number(
  state: State,
  swap: Swap,
  board: Switchboard,
  edit tx: Tx,
  person: Name,
) -> ProofOnly<Bool> fails nothing {
  claim result

  swapped = swap.applied_to(state) else return proof_only(true)
  var first = copy board, second = copy board, other_tx = copy tx
  first.review(edit tx, state, person)
  second.review(edit other_tx, swapped, person)
  proof_only(identical(first, second))
}

fn reply_to(state: State, query: Query, now: Moment) -> Text {
  commands.answer(state, query, now) catch reason { wire.refused(reason) }
}

pub fn no_query_shows_a_number(state: State, swap: Swap, query: Query, now: Moment) -> Bool
    fails nothing {
  claim result

  swapped = swap.applied_to(state) else return true
  reply_to(state, query, now) == reply_to(swapped, query, now)
}
