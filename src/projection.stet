// Projects a group's waste onto pools of other sizes.

// A pool needs two workers to waste anything. The most is four doublings of the most threads that
// Linux can have, which is the largest pool that's projected by default.
pub type PoolSize = Int where 2 <= it <= 16 * 4_194_304

// Returns the needless wakeups for each job in a pool of `projected` idle workers, given that a job
// woke `woken` of `measured`. Both amounts are in hundredths. One worker is needed, and each of the
// others is taken to be as likely to wake as the measured ones were.
pub fn needless_wakeups(woken: Int, measured: PoolSize, projected: PoolSize) -> Int {
  require 100 <= woken <= 100 * measured

  claim 0 <= result <= 100 * (projected - 1)
  claim if projected == measured { result == woken - 100 }
  claim if woken == 100 * measured { result == 100 * (projected - 1) }

  (woken - 100) * (projected - 1) / (measured - 1)
}

pub proof fn larger_pools_waste_no_less(
  woken: Int,
  measured: PoolSize,
  smaller: PoolSize,
  larger: PoolSize,
) {
  require 100 <= woken <= 100 * measured, smaller <= larger

  claim needless_wakeups(woken, measured, smaller) <= needless_wakeups(woken, measured, larger)
}

// Returns the sizes to show, in order: the measured one, and those asked for or else four
// doublings.
pub fn pool_sizes(measured: PoolSize, asked: [PoolSize]) -> List<PoolSize> {
  var sizes: List<PoolSize> = [measured]
  sizes.extend(asked)
  if asked.is_empty() {
    for factor in [2, 4, 8, 16] { sizes.push(PoolSize(measured * factor)) }
  }

  sizes.sort()
  sizes.dedup()
  sizes
}

expect needless_wakeups(800, 8, 64) == 6300
expect needless_wakeups(300, 5, 9) == 400
expect pool_sizes(3, []) == [3, 6, 12, 24, 48]
expect pool_sizes(8, [100, 4, 8]) == [4, 8, 100]
