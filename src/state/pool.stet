// Keeps the stand-ins and people's own numbers apart.
part of state

pub fn State.add_number(edit self, number: StandIn, secret: Secret) {
  if @people.owner_of(as_real(number).keyed(secret)) is not none { fail Refusal.taken }
  @lines.add_number(number)
}

fn State.check_not_in_pool(self, own: RealNumber) {
  if @lines.numbers().any(number => as_real(number) == own) { fail Refusal.taken }
}

fn as_real(number: StandIn) -> RealNumber {
  RealNumber.read(number) else panic("a stand-in is a phone number")
}
