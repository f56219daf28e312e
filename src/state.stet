// All that the relay saves.
import server/saved_state
import server/store
import ./lines { Lines }
import ./names { Name, StandIn }
import ./people { Credentials, People, RealNumber }
import ./refusal { Refusal }

pub type State {
  pub readonly people: People = People.new(),
  pub readonly lines: Lines = Lines.new(),
}

pub State is store.Tables

pub const database = saved_state.Database<State>.new()

pub fn State.new() -> State { State {} }

pub State is saved_state.Stored {
  fn rules(_before: State, _after: State, edit _tx: saved_state.Tx) {}
}

// ## Numbers and people
// Stand-ins are shown to everyone, so none may be a person's own number.

pub fn State.add_number(edit self, number: StandIn) {
  if @people.has_number(as_real(number)) { fail Refusal.taken }
  @lines.add_number(number)
}

pub fn State.enroll(edit self, name: Name, credentials: Credentials) {
  @check_not_in_pool(credentials.number)
  @people.enroll(name, credentials)
}

pub fn State.rekey(edit self, name: Name, credentials: Credentials) {
  @check_not_in_pool(credentials.number)
  @people.rekey(name, credentials)
}

fn State.check_not_in_pool(self, own: RealNumber) {
  if @lines.numbers().any(number => as_real(number) == own) { fail Refusal.taken }
}

fn as_real(number: StandIn) -> RealNumber {
  RealNumber.read(number) else panic("a stand-in is a phone number")
}
