// Compares the waste at two pool sizes, and projects it from them.
import ./projection { PoolSize, Waste }
import ./tally { Tally, Total }

// What was measured at one pool size. `threads` is how many the service had.
pub data Run { workers: PoolSize, threads: Int, tally: Tally }

pub type Doubt =
  | inconclusive(workers: PoolSize)
  | no_more_threads
  | too_close(smaller: Total, larger: Total)

pub type Growth = grows | flat | unsettled(Doubt)

pub data Comparison { smaller: Run, larger: Run } where smaller.workers < larger.workers

// Picks the largest size, and the largest that's at most half of it. There has to be one.
pub fn Comparison.of(runs: [Run]) -> Comparison {
  larger = runs.max_by(run => run.workers) else panic("there are two sizes")
  smaller = runs.filter(run => 2 * run.workers <= larger.workers).max_by(run => run.workers)
    else panic("the largest size is at least twice the smallest")
  Comparison { smaller, larger }
}

// A cleared size counts as wasting nothing.
fn Run.total(self) -> Total? {
  match @tally {
    :cleared => Total { wakeups: 0, least: 0, most: 0, cpu_time: :measured(0) }
    :inconclusive => none
    :found(total) => total
  }
}

// The waste grows if it's over one and a half times as much, wherever in its range each size's is.
pub fn Comparison.growth(self) -> Growth {
  smaller = @smaller.total() else return :unsettled(:inconclusive(@smaller.workers))
  larger = @larger.total() else return :unsettled(:inconclusive(@larger.workers))
  if @larger.threads <= @smaller.threads {
    :unsettled(:no_more_threads)
  } else if 2 * larger.least > 3 * smaller.most {
    :grows
  } else if 2 * larger.most <= 3 * smaller.least {
    :flat
  } else {
    :unsettled(:too_close(smaller, larger))
  }
}

// Returns what an amount gains from the larger size to `pool`, along the straight line through its
// values at the two sizes. It never falls.
fn Comparison.gain(self, at_smaller: Size, at_larger: Size, pool: PoolSize) -> i128 {
  i128(max(at_larger - at_smaller, 0)) * (pool - @larger.workers)
    / (@larger.workers - @smaller.workers)
}

// Returns none if it's unsettled whether the waste grows.
fn Comparison.waste_at(self, pool: PoolSize) -> Waste? {
  require pool > @larger.workers

  (smaller, larger) = (try @smaller.total(), try @larger.total())
  is_growing = match @growth() {
    :grows => true
    :flat => false
    :unsettled(_) => return none
  }

  added_wakeups = if is_growing {
    Int(min(@gain(smaller.wakeups, larger.wakeups, pool), 100 * (pool - @larger.workers)))
  } else {
    0
  }

  cpu_ns: i128? = match (smaller.cpu_time, larger.cpu_time) {
    _ if @larger.tally is :cleared => none
    (:measured(before), :measured(ns)) if is_growing => ns + @gain(before, ns, pool)
    (:measured(_), :measured(ns)) => i128(ns)
    else => none
  }

  Waste { pool, wakeups: larger.wakeups + added_wakeups, cpu_ns }
}

// Projects the waste onto each pool that was asked for, or else four doublings of the larger size.
pub fn Comparison.project(self, asked: [PoolSize]) -> List<Waste> {
  projection.pool_sizes(@larger.workers, asked)
    .filter(pool => pool > @larger.workers)
    .filter_map(pool => @waste_at(pool))
}
