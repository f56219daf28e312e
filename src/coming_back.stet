// Proves that a removal which is put right leads nobody to a stranger. Nothing calls this code:
// `stet prove` proves it.
import ./lines { is_nobody }
import ./names { Name, StandIn }
import ./people { KeyDigest, RealNumber }
import ./secret { Secret }
import ./state { State }

// Somebody who is removed, and enrolled again with their own number under any name, finds that each
// number which was live or resting for them is resting, and for nobody new.
pub fn old_numbers_go_on_resting(
  edit state: State,
  person: Name,
  new_name: Name,
  own: RealNumber,
  key: KeyDigest,
  secret: Secret,
  now: Moment,
  rests_until: Moment,
) {
  require now < rests_until

  claim if (old state).is_valid()
      and (old state).has_no_leftovers()
      and (old state).people.number_of(person) == own.keyed(secret)
      and succeeds {
    every number: StandIn {
      if (old state).lines.rows.row((person, number)) is some(was)
          and now < (was.rests_until else rests_until) {
        state.lines.rows.row((new_name, number)) is some(line)
          and line.rests_until is some(end)
          and (was.rests_until else rests_until) <= end
          and (is_nobody(line.other_serial)
            or (line.other == was.other and line.animal == was.animal))
      }
    }
  }

  _ = state.remove(person, now, rests_until)
  state.enroll(new_name, own, key, secret, now)
}
