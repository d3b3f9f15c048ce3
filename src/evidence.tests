import random

fn repeated(times: Int, trial: ThreadCount, control: ThreadCount) -> List<Sample> {
  List.filled(times, Sample { trial, control })
}

test "a pool that always wakes is found, given ten samples" {
  size = each(2, 8, 5000)
  expect wakes_together(repeated(min_samples, size, 0))
  expect not wakes_together(repeated(min_samples - 1, size, 0))
  expect woken_per_job(repeated(min_samples, size, 0), size) == 100 * size
}

test "one thread for each job responds, but isn't a group" {
  expect responds(repeated(40, 1, 0))
  expect not wakes_together(repeated(40, 1, 0))
}

test "threads that wake just as often without a job aren't blamed" {
  expect not responds(repeated(40, 8, 8))
  expect not wakes_together(repeated(40, 8, 7))
  expect woken_per_job(repeated(40, 8, 8), 8) == 0
  expect woken_per_job(repeated(40, 0, 8), 8) == 0
}

test "a few large bursts that land in trials aren't evidence" {
  expect not wakes_together(repeated(37, 1, 0) + repeated(3, 1000, 0))
}

test "one worker's response shows through a timer that sometimes wakes them all" {
  samples = repeated(46, 1, 0) + repeated(9, 8, 0) + repeated(5, 1, 8)
  expect responds(samples)
  expect not may_wake_together(samples)
}

test "five trials that wake two threads are a reason for doubt" {
  expect may_wake_together(repeated(5, 2, 0) + repeated(35, 1, 0))
  expect not may_wake_together(repeated(4, 2, 0) + repeated(36, 1, 0))
}

test "a burst wakes two or more, and over twice as many as the busiest control period" {
  (busiest, least) = each((0, 2), (1, 3), (3, 7), (24, 49))
  expect bursts(repeated(4, least, 0) + repeated(5, least - 1, 0) + repeated(1, 1, busiest)) == 4
}

test "no samples show nothing" {
  expect bursts([]) == 0
  expect not responds([])
  expect woken_per_job([], 8) == 0
}

test "the estimate allows for threads that the background had already woken" {
  // A timer wakes all eight in a quarter of the periods.
  expect woken_per_job(repeated(30, 8, 0) + repeated(10, 8, 8), 8) == 800
  expect woken_per_job(repeated(30, 1, 0) + repeated(10, 8, 8), 8) == 100
}

test "a thread wakes for most jobs only if it's seen to sleep without them" {
  expect wakes_for_most_jobs(repeated(17, 1, 0) + repeated(100, 1, 1), 16)
  expect not wakes_for_most_jobs(repeated(16, 1, 0) + repeated(100, 1, 1), 16)
  expect not wakes_for_most_jobs(repeated(500, 1, 0) + repeated(500, 0, 0), 16)
  expect not wakes_for_most_jobs([], 16)

  // Among many threads, chance would pass one sooner.
  expect wakes_for_most_jobs(repeated(26, 1, 0), 2000)
  expect not wakes_for_most_jobs(repeated(25, 1, 0), 2000)
}

test "regulars wake together only if the background sometimes leaves two of them asleep" {
  expect regulars_wake_together(repeated(17, 2, 0) + repeated(500, 2, 2), 2)
  expect not regulars_wake_together(repeated(16, 2, 0) + repeated(500, 2, 2), 2)
  expect not regulars_wake_together(repeated(500, 2, 1), 2)
}

// Counts the runs, of 1,000, that find a group among 64 workers. One timer wakes them all in 40% of
// the periods.
fn runs_with_a_group(woken_by_job: ThreadCount) -> Int {
  var rng = random.new(1), found = 0
  for _ in 0..1000 {
    samples = List.filled_by(40, _ => Sample {
      trial: if rng.below(10) < 4 { 64 } else { woken_by_job },
      control: if rng.below(10) < 4 { 64 } else { 0 },
    })

    if wakes_together(samples) { found += 1 }
  }

  found
}

test "a shared timer is seldom taken for a group, and seldom hides one" {
  expect runs_with_a_group(1) <= 3
  expect runs_with_a_group(64) >= 997
}
