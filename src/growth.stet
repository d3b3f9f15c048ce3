// Compares the waste at two pool sizes, and projects it from them.
import ./projection { PoolSize, Waste }
import ./tally { Tally, Total }

// What was measured at one pool size. `threads` is how many the service had.
pub data Run { workers: PoolSize, threads: Int, tally: Tally }

pub type Doubt =
  | inconclusive(workers: PoolSize)
  | no_more_threads
  | too_close(smaller: Total, larger: Total)

pub type Growth = grows | flat | unsettled(Doubt)

pub data Comparison { smaller: Run, larger: Run } where smaller.workers < larger.workers

// Picks the largest size, and the largest that's at most half of it. There has to be one.
pub fn Comparison.of(runs: [Run]) -> Comparison {
  claim runs.has(result.smaller) and runs.has(result.larger)
  claim 2 * result.smaller.workers <= result.larger.workers
  claim every run in runs {
    run.workers <= result.larger.workers
      and (run.workers <= result.smaller.workers or 2 * run.workers > result.larger.workers)
  }

  larger = runs.max_by(run => run.workers) else panic("there are two sizes")
  smaller = runs.filter(run => 2 * run.workers <= larger.workers).max_by(run => run.workers)
    else panic("the largest size is at least twice the smallest")
  Comparison { smaller, larger }
}

// A cleared size counts as wasting nothing.
fn Run.total(self) -> Total? {
  match @tally {
    :cleared => Total { wakeups: 0, least: 0, most: 0, cpu_time: :measured(0) }
    :inconclusive => none
    :found(total) => total
  }
}

// Says that a size's run allows its real needless wakeups to be this many hundredths.
spec fn Run.allows(self, wakeups: Int) -> Bool {
  match @tally {
    :cleared => wakeups == 0
    :inconclusive => true
    :found(total) => total.least <= wakeups <= total.most
  }
}

// The needless wakeups that the summary gives for a size.
spec fn Run.wakeups(self) -> Int {
  if @tally is :found(total) { total.wakeups } else { 0 }
}

// Its processor time, unless that was withheld.
spec fn Run.cpu_ns(self) -> Size? {
  match @tally {
    :cleared => 0
    :found(total) if total.cpu_time is :measured(ns) => ns
    :found(_) | :inconclusive => none
  }
}

spec fn Comparison.is_comparable(self) -> Bool {
  @smaller.tally is not :inconclusive
    and @larger.tally is not :inconclusive
    and @larger.threads > @smaller.threads
}

// The waste grows if it's over one and a half times as much, wherever in its range each size's is.
pub fn Comparison.growth(self) -> Growth {
  claim (result is :grows)
    == (@is_comparable() and every before: Int {
      every after: Int {
        if @smaller.allows(before) and @larger.allows(after) { 2 * after > 3 * before }
      }
    })

  claim (result is :flat)
    == (@is_comparable() and every before: Int {
      every after: Int {
        if @smaller.allows(before) and @larger.allows(after) { 2 * after <= 3 * before }
      }
    })

  // The answer never contradicts the figures that are shown above it.
  claim if result is :grows { 2 * @larger.wakeups() > 3 * @smaller.wakeups() }
  claim if result is :flat { 2 * @larger.wakeups() <= 3 * @smaller.wakeups() }

  smaller = @smaller.total() else return :unsettled(:inconclusive(@smaller.workers))
  larger = @larger.total() else return :unsettled(:inconclusive(@larger.workers))
  prove @smaller.allows(smaller.least) and @smaller.allows(smaller.most)
  prove @larger.allows(larger.least) and @larger.allows(larger.most)
  if @larger.threads <= @smaller.threads {
    :unsettled(:no_more_threads)
  } else if 2 * larger.least > 3 * smaller.most {
    :grows
  } else if 2 * larger.most <= 3 * smaller.least {
    :flat
  } else {
    :unsettled(:too_close(smaller, larger))
  }
}

// Returns what an amount gains from the larger size to `pool`, along the straight line through its
// values at the two sizes. It never falls.
fn Comparison.gain(self, at_smaller: Size, at_larger: Size, pool: PoolSize) -> i128 {
  i128(max(at_larger - at_smaller, 0)) * (pool - @larger.workers)
    / (@larger.workers - @smaller.workers)
}

// Says that the waste follows the rules for a projection.
spec fn Comparison.projects(self, waste: Waste) -> Bool {
  added = waste.pool - @larger.workers
  span = @larger.workers - @smaller.workers
  is_growing = @growth() is :grows
  rise = if is_growing { (@larger.wakeups() - @smaller.wakeups()) * added / span } else { 0 }
  added > 0
    and waste.wakeups == @larger.wakeups() + min(rise, 100 * added)
    and match (@smaller.cpu_ns(), @larger.cpu_ns()) {
      (some(before), some(after)) if @larger.tally is not :cleared => waste.cpu_ns is some(ns)
        and ns
          == after + if is_growing and after > before { (after - before) * added / span } else { 0 }
      else => waste.cpu_ns is none
    }
}

// Returns none if it's unsettled whether the waste grows.
fn Comparison.waste_at(self, pool: PoolSize) -> Waste? {
  require pool > @larger.workers

  claim (result is none) == (@growth() is :unsettled(_))
  claim if result is some(waste) { waste.pool == pool and @projects(waste) }

  // Adding workers is never said to save anything, or to cost over a wakeup each.
  claim if result is some(waste) {
    0 <= waste.wakeups - @larger.wakeups() <= 100 * (pool - @larger.workers)
      and (if waste.cpu_ns is some(ns) { @larger.cpu_ns() is some(today) and ns >= today })
  }

  (smaller, larger) = (try @smaller.total(), try @larger.total())
  is_growing = match @growth() {
    :grows => true
    :flat => false
    :unsettled(_) => return none
  }

  added_wakeups = if is_growing {
    Int(min(@gain(smaller.wakeups, larger.wakeups, pool), 100 * (pool - @larger.workers)))
  } else {
    0
  }

  cpu_ns: i128? = match (smaller.cpu_time, larger.cpu_time) {
    _ if @larger.tally is :cleared => none
    (:measured(before), :measured(ns)) if is_growing => ns + @gain(before, ns, pool)
    (:measured(_), :measured(ns)) => i128(ns)
    else => none
  }

  Waste { pool, wakeups: larger.wakeups + added_wakeups, cpu_ns }
}

// Projects the waste onto each pool that was asked for, or else four doublings of the larger size.
pub fn Comparison.project(self, asked: [PoolSize]) -> List<Waste> {
  claim every waste in result { @projects(waste) }
  claim if @growth() is :unsettled(_) {
    result.is_empty()
  } else {
    every pool in asked {
      pool <= @larger.workers or any waste in result { waste.pool == pool }
    }
  }

  projection.pool_sizes(@larger.workers, asked)
    .filter(pool => pool > @larger.workers)
    .filter_map(pool => @waste_at(pool))
}
