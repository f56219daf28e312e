import ./desk { desk_secret }
import ./people { RealNumber }

test "rests that are over are deleted a batch at a time, and the others stay" {
  var kept = KeptRests.new()
  (now, end) = (Moment.epoch(), Moment.epoch() + 1h)
  for person in 0..=11 {
    own = (RealNumber.read("+1555900{person}") else panic("it's a number")).keyed(desk_secret())
    rests_until = if person == 11 { end + 1ms } else { end }
    line = Line { side: :adopter, other: "fay", animal: "rex", rests_until }
    kept.keep(own, List.filled_by(1_000, n => (StandIn("+1555{n.zero_pad(4)}"), copy line)), now)
  }

  expect not kept.has_expired(end - 1ms)
  for left in [2_000, 1_000] {
    expect kept.has_expired(end)
    kept.delete_expired(end)
    expect kept.rows.size() == left
  }

  expect not kept.has_expired(end) and kept.has_expired(end + 1ms)
}
