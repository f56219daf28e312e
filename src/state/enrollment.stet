// Giving a person a number and a key, along with any rests that are kept for that number.
part of state

// ## What the claims say

// This person has each rest that's kept for that own number, unless it's over or they held its
// stand-in already. Every other line is as it was.
spec fn State.has_taken_on(self, before: State, name: Name, own: KeyedNumber, now: Moment) -> Bool {
  every person: Name, number: StandIn {
    if person == name and before.is_due(name, own, number, now) {
      @lines.rows.row((person, number))
        == before.kept_rests.row(own, number).map(rest => rest.line())
    } else {
      @lines.rows.row((person, number)) == before.lines.rows.row((person, number))
    }
  }
}

spec fn State.is_due(self, name: Name, own: KeyedNumber, number: StandIn, now: Moment) -> Bool {
  @kept_rests.row(own, number) is some(rest)
    and now < rest.until
    and not @lines.holds(name, number, now)
}

// Nobody has a new message, and only this person has lost any, whose rests were over.
spec fn State.loses_only_expired(self, before: State, name: Name, now: Moment) -> Bool {
  @mail.has_only_lost(before.mail) and every person: Name, id: Int {
    if before.mail.row(person, id) is some(was) and @mail.row(person, id) is none {
      person == name and not was.is_kept(before.lines, person, now)
    }
  }
}

// ## Enrolling and rekeying

pub fn State.enroll(
  edit self,
  name: Name,
  number: RealNumber,
  key: KeyDigest,
  secret: Secret,
  now: Moment,
) {
  spec credentials = Credentials { number: number.keyed(secret), key }

  claim if succeeds {
    not (old @people).has(name) and @people.has_given(old @people, name, credentials)
  }

  claim identical(self, State { ..old self, people: @people, lines: @lines, mail: @mail })
  claim @lines.keeps_serials_but(old @lines, name) and @loses_only_expired(old self, name, now)
  claim if succeeds { @has_taken_on(old self, name, credentials.number, now) }
  claim if fails { identical(self, old self) }
  claim if (old self).is_valid() { @is_valid() }
  claim if (old self).has_sound_mail() { @has_sound_mail() }
  claim if (old self).hides_own_numbers(secret) { @hides_own_numbers(secret) }

  // They get nothing from an earlier person of that name, and nobody's number rests for them.
  claim if (old self).has_no_leftovers() and succeeds {
    @has_no_leftovers() and (old self).has_nothing(name) and @lines.is_stranger(name)
  }

  claim if (old self).has_no_leftovers() and (old self).has_sound_mail() and succeeds {
    every id: Int { @mail.row(name, id) is none }
  }

  @check_not_in_pool(number)
  @people.enroll(name, Credentials { number: number.keyed(secret), key })
  @lines.admit(name)
  @take_on_rests(name, number.keyed(secret), now)
}

pub fn State.rekey(
  edit self,
  name: Name,
  number: RealNumber,
  key: KeyDigest,
  secret: Secret,
  now: Moment,
) {
  spec credentials = Credentials { number: number.keyed(secret), key }

  claim if (old @people).has(name) and (old self).is_unused(number, secret) { succeeds }
  claim if succeeds { @people.has_given(old @people, name, credentials) }
  claim identical(self, State { ..old self, people: @people, lines: @lines, mail: @mail })
  claim @lines.differs_only_in_rows(old @lines) and @loses_only_expired(old self, name, now)
  claim if succeeds { @has_taken_on(old self, name, credentials.number, now) }
  claim if (old self).is_valid() { @is_valid() }
  claim if (old self).has_sound_mail() { @has_sound_mail() }
  claim if (old self).hides_own_numbers(secret) { @hides_own_numbers(secret) }

  @check_not_in_pool(number)
  @people.rekey(name, Credentials { number: number.keyed(secret), key })
  @take_on_rests(name, number.keyed(secret), now)
}

// The rests stay kept as well, since the number may pass on again before they're over.
fn State.take_on_rests(edit self, person: Name, own: KeyedNumber, now: Moment) {
  claim identical(self, State { ..old self, lines: @lines, mail: @mail })
  claim @lines.differs_only_in_rows(old @lines) and @has_taken_on(old self, person, own, now)
  claim @loses_only_expired(old self, person, now)
  claim if (old self).has_sound_mail() { @has_sound_mail() }

  rests = @kept_rests.of(own)
  for at, (number, rest) in rests {
    invariant every anyone: Name, n: StandIn {
      if anyone == person
          and (old self).is_due(person, own, n, now)
          and @kept_rests.row(own, n) is some(due)
          and rests[..at].has((n, due)) {
        @lines.rows.row((anyone, n)) == due.line()
      } else {
        @lines.rows.row((anyone, n)) == (old @lines.rows).row((anyone, n))
      }
    }

    // The new rest would otherwise revive any messages that have only just expired on that number.
    if @lines.take_on(person, number, rest.line(), now) { @mail.delete_on(person, number) }
  }
}
