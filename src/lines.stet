// The pool of stand-in numbers.
import server/store
import ./names { StandIn }
import ./refusal { Refusal }

const max_pool_size = 1_000

data InPool {}

pub type Lines { pool: store.Table<StandIn, InPool> = store.Table() }
pub Lines is store.Tables { may edit }

pub fn Lines.new() -> Lines { Lines {} }

pub fn Lines.numbers(self) -> List<StandIn> { @pool.all().keys() }

pub fn Lines.add_number(edit self, number: StandIn) {
  if @pool.has(number) { fail Refusal.taken }
  if @pool.size() >= max_pool_size { fail Refusal.full }
  @pool.insert(number, InPool {})
}
