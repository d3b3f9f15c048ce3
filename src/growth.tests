import random
import ./report { Style }
import ./sample_runs { Layout, Pool, Timer, Wakes }
import ./waste { CpuTime }

// A size whose needless wakeups, in hundredths, are known to within `doubt`.
fn found(workers: PoolSize, wakeups: Size, cpu_time: CpuTime = :hidden, doubt: Size = 0) -> Run {
  total = Total { wakeups, least: wakeups - doubt, most: wakeups + doubt, cpu_time }
  Run { workers, threads: workers + 1, tally: :found(total) }
}

fn without_group(workers: PoolSize, tally: Tally) -> Run {
  Run { workers, threads: workers + 1, tally }
}

fn growth_of(runs: [Run]) -> Growth { Comparison.of(runs).growth() }

fn rows_of(runs: [Run], asked: [PoolSize]) -> List<(Int, Int, i128?)> {
  Comparison.of(runs).project(asked).map(waste => (waste.pool, waste.wakeups, waste.cpu_ns))
}

test "a herd's waste grows along the line through its two sizes" {
  runs = [found(4, 300, :measured(70_000)), found(16, 1500, :measured(160_000))]
  expect growth_of(runs) == :grows
  expect rows_of(runs, [64, 20, 64]) == [(20, 1900, 190_000), (64, 6300, 520_000)]
}

test "waste that doesn't grow repeats the largest size's row, at four doublings" {
  runs = [found(4, 100, :measured(9000)), found(16, 120, :measured(12_000))]
  expect growth_of(runs) == :flat
  expect rows_of(runs, [])
    == [(32, 120, 12_000), (64, 120, 12_000), (128, 120, 12_000), (256, 120, 12_000)]
}

test "the largest size is compared with the largest that's at most half of it" {
  expect growth_of([found(2, 100), found(4, 300), found(8, 300)]) == :flat

  runs = [found(2, 100), without_group(4, :inconclusive), found(6, 300)]
  expect growth_of(runs) == :grows and rows_of(runs, [10]) == [(10, 500, none)]
}

test "the whole of each range has to be on one side of one and a half times" {
  expect growth_of([found(4, 200), found(8, 300)]) == :flat
  expect growth_of([found(4, 200), found(8, 301)]) == :grows
  expect growth_of([found(4, 200, doubt: 20), found(8, 250, doubt: 20)]) == :flat
  expect growth_of([found(4, 200, doubt: 20), found(8, 351, doubt: 20)]) == :grows
  expect growth_of([found(4, 200, doubt: 20), found(8, each(251, 350), doubt: 20)])
    is :unsettled(:too_close(_, _))
}

test "a cleared size counts as no wakeups and no time, and none is shown for it" {
  grown = [without_group(4, :cleared), found(8, 200, :measured(40_000), doubt: 199)]
  expect growth_of(grown) == :grows and rows_of(grown, [16]) == [(16, 600, 120_000)]

  gone = [each(without_group(4, :cleared), found(4, 300, :measured(9))), without_group(8, :cleared)]
  expect growth_of(gone) == :flat and rows_of(gone, [16]) == [(16, 0, none)]
}

test "an inconclusive size leaves it unsettled, and nothing is projected" {
  (runs, workers) = each(
    ([without_group(4, :inconclusive), found(8, 700)], 4),
    ([found(4, 300), without_group(8, :inconclusive)], 8),
  )
  expect growth_of(runs) == :unsettled(:inconclusive(workers)) and rows_of(runs, []).is_empty()
}

test "so does a larger size with no more threads, even if both were cleared" {
  tally = each(Tally.cleared, found(4, 700).tally)
  runs = [Run { workers: 4, threads: 9, tally }, Run { workers: 16, threads: each(8, 9), tally }]
  expect growth_of(runs) == :unsettled(:no_more_threads) and rows_of(runs, []).is_empty()
}

test "a projection gains at most one wakeup for each added worker, and its time never falls" {
  runs = [found(4, 300, :measured(90_000)), found(8, 1500, :measured(80_000))]
  expect rows_of(runs, [10]) == [(10, 1700, 80_000)]
}

test "time isn't projected if either size's was withheld" {
  (first, second) =
    each((CpuTime.hidden, CpuTime.measured(9)), (CpuTime.measured(9), CpuTime.hidden))
  expect rows_of([found(4, 300, first), found(8, each(300, 700), second)], [16])[0].2 is none
}

test "the largest sizes and times can be projected" {
  runs = [found(2_097_152, 1, :measured(1)), found(4_194_304, 419_430_300, :measured(1 << 50))]
  expect rows_of(runs, []).map(row => row.0) == [1 << 23, 1 << 24, 1 << 25, 1 << 26]
}

// Draws twenty pairs of runs, and returns what each says.
fn drawn(smaller: Pool, larger: Pool, trials: Int) -> List<Growth> {
  var rng = random.new(1)
  List.filled_by(20, _ => growth_of([smaller, larger].map(subject => {
    survey = subject.draw(trials, edit rng)
    verdict = report.write(survey, [], 0, Style { entry_name: "port 80" }).verdict
    Run { workers: subject.workers, threads: survey.threads.size, tally: tally.of(survey, verdict) }
  })))
}

const timers: List<Timer> = [
  :together(1000),
  :together(60),
  :together(20),
  :apart(250),
  :staggered(100),
  :restarted(100),
  :restarted(30),
  :random(100),
  :random(30),
  :random(5),
]

test "whatever its timers, a herd's waste is never said not to grow" {
  timer = each(timers)
  for layout in Layout.all {
    for (workers, trials) in [(2, 40), (8, 10), (8, 40)] {
      // The background is worst if only the larger size has it.
      larger = Pool { workers: 2 * workers, wakes: :all, timer, layout }
      for smaller in [Pool { ..larger, workers }, Pool { ..larger, workers, timer: :quiet }] {
        expect (smaller, drawn(smaller, larger, trials).has(:flat)) == (smaller, false)
      }
    }
  }
}

test "nor is waste that stays the same said to grow, though timers hide it at the smaller size" {
  smaller = Pool { workers: 6, wakes: :in_turn(4), timer: each(timers) }
  for timer in [smaller.timer, :quiet] {
    expect not drawn(smaller, Pool { ..smaller, workers: 16, timer }, 40).has(:grows)
  }
}

test "a quiet service is settled in ten trials, and one with slow timers in more" {
  (timer, trials) = each((Timer.quiet, 10), (Timer.apart(1000), 200), (Timer.together(1000), 200))
  for (wakes, growth) in [(Wakes.all, Growth.grows), (:in_turn(3), :flat), (:first, :flat)] {
    smaller = Pool { workers: 4, wakes, timer }
    settled = drawn(smaller, Pool { ..smaller, workers: 8 }, trials).count(each => each == growth)
    expect (wakes, settled >= 18) == (wakes, true)
  }
}
