// Proves that calls and queries don't depend on anyone's own number. Each function does one thing
// in two States whose people may have different numbers, and compares the results. Nothing calls
// this code: `stet prove` proves it.
import shared_state { Tx }
import ./calls { CallRequest }
import ./commands { Query }
import ./names { Name }
import ./people { Credentials, People }
import ./state { State }
import ./switchboard { Session, Switchboard }
import ./wire

spec fn have_same_keys(first: People, second: People) -> Bool {
  every name: Name { first.key_of(name) == second.key_of(name) }
}

// Nothing that's in use differs between the two, except perhaps people's own numbers.
spec fn look_alike(state: State, swapped: State) -> Bool {
  swapped.differs_only_in_people(state) and have_same_keys(state.people, swapped.people)
}

// The proofs below would say nothing if swapping a number for an unused one changed the keys.
pub fn a_swap_changes_no_key(edit people: People, person: Name, credentials: Credentials) {
  claim if (old people).key_of(person) == credentials.key
      and every name: Name { (old people).number_of(name) != credentials.number } {
    succeeds
      and people.number_of(person) == credentials.number
      and have_same_keys(old people, people)
  }

  people.rekey(person, credentials)
}

// The switchboard holds all that each phone is sent: the reply, and the notices to others.
pub fn no_phone_request_shows_a_number(
  state: State,
  swapped: State,
  board: Switchboard,
  edit tx: Tx,
  session: Session,
  request: CallRequest,
  now: Moment,
  ring_until: MonotonicTime,
) -> ProofOnly<Bool> fails nothing {
  proved require look_alike(state, swapped)

  claim result

  var first = copy board, second = copy board, other_tx = copy tx
  calls.handle(edit first, edit tx, state, session, request, now, ring_until)
  calls.handle(edit second, edit other_tx, swapped, session, request, now, ring_until)
  proof_only(identical(first, second))
}

pub fn no_review_shows_a_number(
  state: State,
  swapped: State,
  board: Switchboard,
  edit tx: Tx,
  person: Name,
) -> ProofOnly<Bool> fails nothing {
  proved require look_alike(state, swapped)

  claim result

  var first = copy board, second = copy board, other_tx = copy tx
  first.review(edit tx, state, person)
  second.review(edit other_tx, swapped, person)
  proof_only(identical(first, second))
}

fn reply_to(state: State, query: Query, now: Moment) -> Text {
  commands.answer(state, query, now) catch reason { wire.refused(reason) }
}

pub fn no_query_shows_a_number(state: State, swapped: State, query: Query, now: Moment) -> Bool
    fails nothing {
  proved require look_alike(state, swapped)

  claim result

  reply_to(state, query, now) == reply_to(swapped, query, now)
}
