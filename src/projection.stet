// Projects a group's waste onto pools of other sizes.
import ./history { History }
import ./trials { ThreadId }

// A pool needs two workers to waste anything. The most is four doublings of the most threads that
// Linux can have, which is the largest pool that's projected by default.
pub type PoolSize = Int where 2 <= it <= 16 * 4_194_304

// Returns the needless wakeups for each job in a pool of `projected` idle workers, given that there
// were `needless` in one of `measured`. Both amounts are in hundredths. Each worker but one is
// taken to be as likely to wake needlessly as the measured ones were.
pub fn needless_wakeups(needless: Int, measured: PoolSize, projected: PoolSize) -> Int {
  require 0 <= needless <= 100 * (measured - 1)

  claim 0 <= result <= 100 * (projected - 1)
  claim if projected == measured { result == needless }
  claim if needless == 100 * (measured - 1) { result == 100 * (projected - 1) }

  needless * (projected - 1) / (measured - 1)
}

// Returns the processor time that a job wastes in a pool of `projected` idle workers, given that it
// wasted `wasted_ns` in one of `measured`. Each worker but one is taken to cost as much as those
// did.
pub fn needless_ns(wasted_ns: Size, measured: PoolSize, projected: PoolSize) -> i128 {
  claim never panics
  claim if projected == measured { result == wasted_ns }
  claim 0 <= wasted_ns * (projected - 1) - result * (measured - 1) < measured - 1

  i128(wasted_ns) * (projected - 1) / (measured - 1)
}

pub proof fn larger_pools_waste_no_less(
  needless: Int,
  wasted_ns: Size,
  measured: PoolSize,
  smaller: PoolSize,
  larger: PoolSize,
) {
  require 0 <= needless <= 100 * (measured - 1), smaller <= larger

  claim needless_wakeups(needless, measured, smaller)
    <= needless_wakeups(needless, measured, larger)
  claim needless_ns(wasted_ns, measured, smaller) <= needless_ns(wasted_ns, measured, larger)
}

// Returns the sizes to show, in order: the measured one, and those asked for or else four
// doublings.
pub fn pool_sizes(measured: PoolSize, asked: [PoolSize]) -> List<PoolSize> {
  claim result.has(measured) and every size in asked { result.has(size) }

  var sizes: List<PoolSize> = [measured]
  sizes.extend(asked)
  if asked.is_empty() {
    for factor in [2, 4, 8, 16] { sizes.push(PoolSize(measured * factor)) }
  }

  sizes.sort()
  sizes.dedup()
  sizes
}

// What each job wastes in one pool. `wakeups` is in hundredths.
pub data Waste { pool: PoolSize, wakeups: Int, cpu_ns: i128? }

// Projects what was measured of a group onto each of the sizes to show. If `is_fixed`, every
// size wastes what the measured one did.
pub fn project(
  history: History,
  group: [ThreadId],
  asked: [PoolSize],
  is_fixed: Bool,
) -> List<Waste> {
  claim any waste in result { waste.pool == group.size }
  claim every size in asked {
    any waste in result { waste.pool == size }
  }

  // A group's wakeups are never said to cost nothing.
  claim every waste in result {
    if waste.cpu_ns is some(ns) { ns > 0 }
  }

  claim every waste in result {
    like = if is_fixed { PoolSize(group.size) } else { waste.pool }
    waste.wakeups == needless_wakeups(history.needless_per_job(group), PoolSize(group.size), like)
      and match history.wasted_per_job(group) {
        :measured(ns) => waste.cpu_ns == needless_ns(ns, PoolSize(group.size), like)
        :hidden | :unreported => waste.cpu_ns is none
      }
  }

  size = PoolSize(group.size)
  needless = history.needless_per_job(group)
  cpu_time = history.wasted_per_job(group)
  pool_sizes(size, asked).map(pool => {
    like = if is_fixed { size } else { pool }
    Waste {
      pool,
      wakeups: needless_wakeups(needless, size, like),
      cpu_ns: if cpu_time is :measured(ns) { needless_ns(ns, size, like) } else { none },
    }
  })
}

expect needless_ns(30_000, 4, 101) == 1_000_000
expect needless_wakeups(700, 8, 64) == 6300
expect needless_wakeups(200, 5, 9) == 400
expect pool_sizes(3, []) == [3, 6, 12, 24, 48]
expect pool_sizes(8, [100, 4, 8]) == [4, 8, 100]
