// What happens to messages when their animal changes homes.
part of mail

// ## What the claims say

// The move has changed the lines from `before` to `after`, and no other home had the animal.
spec fn has_moved(move: Move, before: Lines, after: Lines) -> Bool {
  before.is_sound()
    and after.is_sound()
    and move.carries_adopters(before, after)
    and move.leaves_others_alone(before, after)
    and every home: Name, number: StandIn {
      home == move.from or not before.is_live_on(number, home, :foster, move.animal)
    }
}

// The move has opened this person's line on this number.
spec fn takes_up(move: Move, before: Lines, after: Lines, person: Name, number: StandIn) -> Bool {
  after.is_about(person, number, move.animal) and not before.is_about(person, number, move.animal)
}

// The old home has this message, on an introduction that the move affects.
spec fn Message.is_leaving(self, move: Move, before: Lines, person: Name) -> Bool {
  person == move.from and move.affects(before, @writer, @number)
}

// The old home loses its messages on those introductions. Their adopters keep theirs, as from a
// former home and on the new number if there is one. Any other is deleted only if its line is taken
// up.
pub spec fn Mail.has_settled(self, earlier: Mail, move: Move, before: Lines, after: Lines) -> Bool {
  every person: Name, id: Int {
    if earlier.row(person, id) is some(was) {
      if was.is_leaving(move, before, person) or takes_up(move, before, after, person, was.number) {
        @row(person, id) is none
      } else if move.affects(before, person, was.number) {
        @row(person, id) is some(kept)
          and kept == Message { ..was, number: kept.number, from: :former }
          and (after.joins(kept.number, person, move.to, move.animal)
            or (kept.number == was.number
              and every number: StandIn { not after.joins(number, person, move.to, move.animal) }))
      } else {
        @row(person, id) == was
      }
    }
  }
}

// The new home has each of the old one's messages whose introduction has followed the animal.
pub spec fn Mail.loses_none(self, earlier: Mail, move: Move, before: Lines, after: Lines) -> Bool {
  every id: Int, number: StandIn {
    if earlier.row(move.from, id) is some(was)
        and was.is_leaving(move, before, move.from)
        and after.joins(number, was.writer, move.to, move.animal) {
      any new_id: Int {
        new_id > earlier.last_id(move.to) and @row(move.to, new_id) == Message { ..was, number }
      }
    }
  }
}

// Nobody is given any other message.
pub spec fn Mail.adds_no_other(
  self,
  earlier: Mail,
  move: Move,
  before: Lines,
  after: Lines,
) -> Bool {
  every person: Name, new_id: Int {
    if @row(person, new_id) is some(message) and earlier.row(person, new_id) is none {
      person == move.to
        and after.joins(message.number, message.writer, move.to, move.animal)
        and any id: Int {
          earlier.row(move.from, id) is some(was)
            and was.is_leaving(move, before, move.from)
            and message == Message { ..was, number: message.number }
        }
    }
  }
}

// ## Following a move

// Takes the messages along with a move that has changed the lines from `before` to `after`.
pub fn Mail.follow(edit self, move: Move, before: Lines, after: Lines) -> Delivery {
  spec is_due = has_moved(move, before, after) and (old self).is_sound(before)

  claim if is_due { @has_settled(old self, move, before, after) }
  claim if is_due { @loses_none(old self, move, before, after) }
  claim if is_due { @adds_no_other(old self, move, before, after) }
  claim if is_due { @is_sound(after) }
  claim @never_reuses_ids(old self) and @keeps_ids_but(old self, move.to)

  new_numbers = adopters_numbers(after, move.to, move.animal)
  prove if is_due {
    every person: Name, id: Int {
      if @row(person, id) is some(was) {
        was.is_leaving(move, before, person)
          == (person == move.from and was.is_live_about(before, person, move.animal))
      }
    }
  }

  @delete_taken_up(move, before, after)
  @keep_for_adopters(move, before, new_numbers)
  prove if is_due {
    every id: Int { @row(move.from, id) == (old self).row(move.from, id) }
  }

  numbers = @pass_to_new_home(move, before, new_numbers)
  @note_rest(move.rests_until)
  prove if is_due { @is_sound(after) } by { stays_sound(self, old self, move, before, after) }
  Delivery { to: move.to, animal: move.animal, numbers }
}

proof fn stays_sound(mail: Mail, earlier: Mail, move: Move, before: Lines, after: Lines) {
  require has_moved(move, before, after) and earlier.is_sound(before)
  require mail.has_settled(earlier, move, before, after)
  require mail.adds_no_other(earlier, move, before, after)
  require every person: Name, id: Int { mail.row(person, id) is none or id <= mail.last_id(person) }
  require mail.next_expiry is some(next)
    and next <= move.rests_until
    and (earlier.next_expiry is not some(end) or next <= end)

  claim mail.is_sound(after)

  prove every person: Name, id: Int {
    if earlier.row(person, id) is some(was) and mail.row(person, id) is some(message) {
      if move.affects(before, person, was.number) {
        after.joins(message.number, person, move.to, move.animal)
          or (message.number == was.number
            and after.has_rested(before, person, was.number, move.rests_until))
      } else {
        message == was
          and after.rows.row((person, was.number)) == before.rows.row((person, was.number))
      }
    }
  }
}

// The number on which each adopter reaches this home about the animal.
fn adopters_numbers(lines: Lines, home: Name, animal: Name) -> Map<Name, StandIn> {
  claim if lines.is_sound() {
    every adopter: Name, number: StandIn {
      (result.get(adopter) == number) == lines.joins(number, adopter, home, animal)
    }
  }

  var found = Map<Name, StandIn>()
  numbers = lines.live_numbers(home, :foster, animal)
  for at, number in numbers {
    invariant if lines.is_sound() {
      every adopter: Name, n: StandIn {
        (found.get(adopter) == n)
          == (lines.joins(n, adopter, home, animal) and numbers[..at].has(n))
      }
    }

    found[lines.live_line(home, number).other] = number
  }

  found
}

// Deletes what was left from earlier on each line that the move has opened.
fn Mail.delete_taken_up(edit self, move: Move, before: Lines, after: Lines) {
  spec is_due = has_moved(move, before, after)

  claim @has_only_lost(old self)
  claim if is_due {
    every person: Name, id: Int {
      if (old self).row(person, id) is some(was) {
        (@row(person, id) is none) == takes_up(move, before, after, person, was.number)
      }
    }
  }

  numbers = after.live_numbers(move.to, :foster, move.animal)
  for at, number in numbers {
    invariant @has_only_lost(old self)
    invariant if is_due {
      every person: Name, id: Int {
        if (old self).row(person, id) is some(was) {
          (@row(person, id) is none)
            == (takes_up(move, before, after, person, was.number) and numbers[..at].has(was.number))
        }
      }
    }

    adopter = after.live_line(move.to, number).other
    @delete_on(move.to, number)
    if not routing.leads_to(before, adopter, number, move.from) { @delete_on(adopter, number) }
  }
}

spec fn Mail.has_only_edited(self, earlier: Mail) -> Bool {
  identical(self, Mail { ..earlier, rows: @rows }) and every person: Name, id: Int {
    (@row(person, id) is none) == (earlier.row(person, id) is none)
  }
}

fn Mail.keep_for_adopters(edit self, move: Move, before: Lines, new_numbers: Map<Name, StandIn>) {
  claim @has_only_edited(old self)
  claim if before.is_sound() {
    every person: Name, id: Int {
      if (old self).row(person, id) is some(was) {
        @row(person, id)
          == if move.affects(before, person, was.number) {
            Message { ..was, number: new_numbers.get(person) else was.number, from: :former }
          } else {
            was
          }
      }
    }
  }

  numbers = before.live_numbers(move.from, :foster, move.animal)
  for at, number in numbers {
    invariant if before.is_sound() {
      every person: Name, id: Int {
        if (old self).row(person, id) is some(was) {
          @row(person, id)
            == if move.affects(before, person, was.number) and numbers[..at].has(was.number) {
              Message { ..was, number: new_numbers.get(person) else was.number, from: :former }
            } else {
              was
            }
        }
      }
    }

    adopter = before.live_line(move.from, number).other
    @mark_former(adopter, number, new_numbers.get(adopter) else number)
  }
}

fn Mail.mark_former(edit self, adopter: Name, old_number: StandIn, number: StandIn) {
  claim identical(self, Mail { ..old self, rows: @rows })
  claim every person: Name, id: Int {
    if person == adopter and (old self).row(person, id) is some(was) and was.number == old_number {
      @row(person, id) == Message { ..was, number, from: :former }
    } else {
      @row(person, id) == (old self).row(person, id)
    }
  }

  keys = @keys_on(adopter, old_number)
  for at, key in keys {
    invariant every person: Name, id: Int {
      if keys[..at].has((person, id)) and (old self).row(person, id) is some(was) {
        @row(person, id) == Message { ..was, number, from: :former }
      } else {
        @row(person, id) == (old self).row(person, id)
      }
    }

    message = @rows.get(key) else panic("it was just listed")
    @rows.put(key, Message { ..message, number, from: :former })
  }
}

// Returns the new home's numbers that have brought it any.
fn Mail.pass_to_new_home(
  edit self,
  move: Move,
  before: Lines,
  new_numbers: Map<Name, StandIn>,
) -> List<StandIn> {
  claim @next_expiry == old @next_expiry and @never_reuses_ids(old self)
  claim @keeps_ids_but(old self, move.to)
  claim @has_passed(old self, move, before, new_numbers, [])

  var numbers = Set<StandIn>()
  keys = @rows.keys_in(:under(move.from))
  for at, key in keys {
    invariant @next_expiry == old @next_expiry and @never_reuses_ids(old self)
    invariant @keeps_ids_but(old self, move.to)
    invariant @has_passed(old self, move, before, new_numbers, keys[at..])

    message = @rows.get(key) else panic("it was just listed")
    if message.animal != move.animal or expiry(before, move.from, message.number) is not none {
      continue
    }

    @rows.remove(key)
    number = new_numbers.get(message.writer) else continue
    @add(move.to, Message { ..message, number })
    numbers.add(number)
  }

  numbers.keys()
}

spec fn Message.is_live_about(self, lines: Lines, person: Name, animal: Name) -> Bool {
  @animal == animal and lines.rows.row((person, @number))?.rests_until is none
}

// The old home's messages have been dealt with, apart from those that are `left`, and nothing else
// has changed.
spec fn Mail.has_passed(
  self,
  earlier: Mail,
  move: Move,
  before: Lines,
  new_numbers: Map<Name, StandIn>,
  left: [(Name, Int)],
) -> Bool {
  every person: Name, id: Int {
    if earlier.row(person, id) is some(was) {
      if person == move.from
          and not left.has((person, id))
          and was.is_live_about(before, person, move.animal) {
        @row(person, id) is none
          and (new_numbers.get(was.writer) is not some(number) or any new_id: Int {
            new_id > earlier.last_id(move.to) and @row(move.to, new_id) == Message { ..was, number }
          })
      } else {
        @row(person, id) == was
      }
    } else if @row(person, id) is some(message) {
      person == move.to
        and id <= @last_id(person)
        and new_numbers.get(message.writer) == message.number
        and any old_id: Int {
          earlier.row(move.from, old_id) is some(was)
            and was.is_live_about(before, move.from, move.animal)
            and message == Message { ..was, number: message.number }
        }
    }
  }
}
