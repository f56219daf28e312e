// The changes of a folder's first start, which folder.stet makes.
part of state

// It's all one change, so a crash leaves every number keyed with this secret, or none of them.
pub fn State.take_secret(edit self, secret: Secret) {
  claim @fingerprint == secret.fingerprint() and @people.has_keyed(old @people, secret)
  claim identical(self, State { ..old self, people: @people, fingerprint: @fingerprint })
  claim if (old self).hides_own_numbers(secret) and every person: Name {
    (old @people).unkeyed_number_of(person) is not some(own) or not (old self).is_stand_in(own)
  } {
    @hides_own_numbers(secret)
  }

  @people.key_old_numbers(secret)
  @fingerprint = secret.fingerprint()
}

pub fn State.note_plain_hashes_erased(edit self) {
  claim identical(self, State { ..old self, are_plain_hashes_erased: true })

  @are_plain_hashes_erased = true
}
