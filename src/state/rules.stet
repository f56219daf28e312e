// What every change has to keep. Nothing is saved if one of these is broken. They read the rows
// themselves, and not through the functions that the commands use, so that one slip can't be in
// both. The exception is `People.has`, whose rows are private and whose answer is proved.
part of state

pub State is saved_state.Stored {
  fn rules(before: State, after: State, edit tx: saved_state.Tx) {
    (rows, old_rows) = (after.lines.rows, before.lines.rows)
    are_paired = rows.all_changes(old_rows, (key, was, _) => {
      after.is_answered(key.0, key.1)
        and (was is not some(line) or after.is_answered(line.other, key.1))
    })

    tx.guard_rule("the two lines of an introduction lead to each other", are_paired)

    no_stranger = rows.all_changes(old_rows, (key, was, line) => {
      (line is none and not after.people.has(key.0)) or after.may_become(was, line, tx.now)
    })

    tx.guard_rule("a number that's live or resting isn't given to a stranger", no_stranger)

    lines_lead_home = rows.all_changes(old_rows, (key, _, line) => {
      line is not some(new) or after.is_at_home(key.0, new)
    })

    old_homes_are_clear = after.animals.all_old_rows(before.animals, animal => {
      rows.all().under(animal.home).all(row => after.is_at_home(animal.home, row.value()))
    })

    tx.guard_rule("calls about an animal go to its home", lines_lead_home and old_homes_are_clear)

    if not tx.skips_proof {
      proved require if before.is_valid() { after.is_valid() }
      proved require if before.is_valid() { before.spares_strangers(after, tx.now) }
      proved require if before.is_valid() and before.has_sound_mail() { after.has_sound_mail() }
      proved require if before.has_sound_mail() { after.never_reuses_ids(before) }
      proved require if before.is_valid() and before.has_no_leftovers() { after.has_no_leftovers() }
      proved require after.keeps_serials(before)
      proved require before.kept_rests.spares(after.kept_rests, tx.now)
      proved require if before.is_valid() { after.keeps_rests_of_the_removed(before, tx.now) }
    }
  }
}

// If this line is live, the other person's line on that number leads back.
fn State.is_answered(self, person: Name, number: StandIn) -> Bool {
  line = @lines.rows.get((person, number)) else return true
  if line.rests_until is not none { return true }
  back = @lines.rows.get((line.other, number)) else return false
  back.rests_until is none
    and back.other == person
    and back.animal == line.animal
    and back.side != line.side
}

fn State.may_become(self, before: Line?, after: Line?, now: Moment) -> Bool {
  was = before else return true
  if was.rests_until is some(end) and end <= now { return true }
  line = after else return false
  if line.animal != was.animal { return false }
  match (was.rests_until, line.rests_until) {
    (none, none) => line.side == was.side and (line.other == was.other or was.side is :adopter)
    (none, some(end)) => line.other == was.other and now < end
    (some(_), none) => {
      serial = @lines.serials.get(line.other)?.value else 0
      line.other == was.other and was.other_serial == serial
    }
    (some(old_end), some(end)) => line.other == was.other and old_end <= end
  }
}

// If this is a foster's live line, its animal lives with them.
fn State.is_at_home(self, person: Name, line: Line) -> Bool {
  line.side is :adopter or line.rests_until is not none or @animals.get(line.animal)?.home == person
}
