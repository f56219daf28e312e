// Who is exhausting the pool. It runs out for one person at a time: somebody who holds most of its
// numbers has few left in common with anyone.
import ./lines { Lines }
import ./names { Name }

pub data Usage { person: Name, live: Int = 0, resting: Int = 0 }

pub fn Usage.held(self) -> Int { @live + @resting }

// Returns the `limit` people who hold the most numbers, with ties in the order of their names.
pub fn heaviest(lines: Lines, now: Moment, limit: Size) -> List<Usage> {
  var ranking = List<Usage>(), current: Usage? = none

  // A person's rows are next to each other, so only one total is open at a time.
  for row in lines.rows.all() {
    (person, _) = row.key()
    if current?.person != person {
      if current is some(finished) { rank(edit ranking, finished, limit) }
      current = Usage { person }
    }

    edit usage = current else panic("it was set for this person")
    line = row.value()
    if line.is_live() { usage.live += 1 }
    if line.is_resting(now) { usage.resting += 1 }
  }

  if current is some(last) { rank(edit ranking, last, limit) }
  ranking
}

fn rank(edit ranking: List<Usage>, usage: Usage, limit: Size) {
  if usage.held() == 0 { return }
  ranking.insert(ranking.partition_point(other => other.held() >= usage.held()), usage)
  ranking.truncate(limit)
}
