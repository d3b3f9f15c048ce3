// Decides whether jobs wake a set of threads, from how many of them woke in each period.

// A number of threads. Linux can't have more than this (PID_MAX_LIMIT).
pub type ThreadCount = Int where 0 <= it <= 4_194_304

// How many threads of one set woke in a trial, and how many in the control period beside it.
pub data Sample { trial: ThreadCount, control: ThreadCount }

pub fn Sample.is_together(self) -> Bool { @trial - @control > 1 }

// No test here can pass with fewer samples.
pub const min_samples = 10

// Tests whether trials wake more than `margin` threads beyond what their control periods do.
//
// A trial and its control period run in random order, so if jobs add only the margin, each excess
// is as likely to be negative as positive. Their sum then has a standard deviation of the root of
// the sum of their squares, however the background is distributed. It has to be over `deviations`
// of those. Chance passes three about once in a thousand tests, and two about once in forty.
fn exceeds(samples: [Sample], margin: ThreadCount, deviations: Int = 3) -> Bool {
  spec total_of_all = total_excess(samples, margin)
  spec squares_of_all = squared_excess(samples, margin)
  claim result
    == (total_of_all > 0 and total_of_all * total_of_all > deviations * deviations * squares_of_all)

  claim if deviations == 3 {
    result == is_significant(total_excess(samples, margin), squared_excess(samples, margin))
  }

  claim if result and deviations >= 3 {
    is_significant(total_excess(samples, margin), squared_excess(samples, margin))
  }

  var total = 0, squares = 0
  for sample in samples {
    excess = sample.trial - sample.control - margin
    total += excess
    squares += excess * excess
  }

  total > 0 and total * total > deviations * deviations * squares
}

// Whether jobs wake any thread of the set. It only asks which period of each round woke more, since
// a timer that now and then wakes them all would drown out a job that wakes one.
pub fn responds(samples: [Sample]) -> Bool {
  claim if result {
    any sample in samples { sample.trial > sample.control }
  }

  claim if result {
    samples.count(sample => sample.trial > sample.control) >= min_samples
  }

  winners = samples.map(each => Sample {
    trial: Int(each.trial > each.control),
    control: Int(each.control > each.trial),
  })

  proof needs_ten_samples(winners, 0)
  exceeds(winners, 0)
}

// Whether the set seems to wake together, though perhaps not clearly enough to blame it.
pub fn may_wake_together(samples: [Sample]) -> Bool { exceeds(samples, 1, deviations: 2) }

// Whether the jobs that reach the set are seen to wake just one of it. With no background, that
// takes five such jobs at two deviations, and ten at three.
pub fn wakes_one_at_a_time(samples: [Sample], deviations: Int) -> Bool {
  lone =
    samples.map(each => Sample { trial: Int(each.trial == 1), control: Int(each.control == 1) })
  exceeds(lone, 0, deviations)
}

// This many bursts are a reason for doubt, though not for blame.
pub const min_bursts = 3

// Counts the trials that woke two or more of the set, and over twice as many as any control period.
//
// Just beating the control periods wouldn't do, since chance puts the three busiest periods in
// trials in one run of eight, however long. Doubling them gets rarer as a run goes on.
pub fn bursts(samples: [Sample]) -> Int {
  claim if samples.all(each => each.control == 0) {
    result == samples.count(each => each.trial >= 2)
  }

  busiest = samples.map(each => each.control).max() else return 0
  samples.count(each => each.trial >= 2 and each.trial > 2 * busiest)
}

// Whether a job wakes more of the set than the one thread that it needs.
pub fn wakes_together(samples: [Sample]) -> Bool {
  // It takes ten trials that each woke at least two more threads than their control period did.
  claim if result {
    samples.count(sample => sample.trial - sample.control > 1) >= min_samples
  }

  // And over the whole run, jobs must have added more than one thread each to the background.
  claim if result {
    samples.sum(sample => sample.trial) - samples.sum(sample => sample.control) > samples.size
  }

  proof needs_ten_samples(samples, 1)
  exceeds(samples, 1)
}

// Whether one thread wakes for over half of the jobs, which shows as its sleeping through trials
// less than half as often as through control periods. The background only slows this test down.
//
// Each of the service's `thread_count` threads takes it, so it's strict. Chance passes four
// deviations for about one idle thread in a million, and five for one in five hundred million.
pub fn wakes_for_most_jobs(samples: [Sample], thread_count: Int) -> Bool {
  claim if result {
    2 * samples.sum(each => 1 - each.trial) < samples.sum(each => 1 - each.control)
  }

  claim if samples.all(each => each.trial == 1 and each.control <= 1)
      and samples.count(each => each.control == 0) >= 26 {
    result
  }

  doubled = samples.map(each => Sample { trial: 2 * each.trial, control: each.control })
  exceeds(doubled, 1, deviations: if thread_count <= 16 { 4 } else { 5 })
}

// Like `wakes_together`, for `size` threads that each wake for most jobs. It doesn't hold it
// against them that a job can add nothing when the background has woken them all.
pub fn regulars_wake_together(samples: [Sample], size: ThreadCount) -> Bool {
  require size >= 2, samples.all(sample => sample.trial <= size)

  claim if result {
    samples.count(sample => sample.trial - sample.control > 1) >= min_samples
  }

  capped = samples.map(each => Sample { trial: each.trial, control: min(each.control, size - 1) })
  proof needs_ten_samples(capped, 1)
  exceeds(capped, 1, deviations: 4)
}

// The test of `exceeds`, for amounts that aren't whole threads.
fn stands_out(amounts: [F64], deviations: F64) -> Bool {
  amounts.sum() > deviations * amounts.sum(amount => amount * amount).sqrt()
}

// Returns the amount that under a tenth of these are below. A timer that fires in half of the
// periods can raise the median, and the least would let one late timer spoil a steady count.
pub fn floor_of(amounts: [Size]) -> Size {
  claim 10 * amounts.count(each => each <= result) >= amounts.size
  claim amounts.is_empty() or 10 * amounts.count(each => each < result) < amounts.size

  if amounts.is_empty() { return 0 }
  amounts.sorted()[(amounts.size - 1) / 10]
}

// What one round says against a group. A thread's floor is the count of switches that it seldom
// goes under in a control period, which is 0 if it sleeps through a tenth of them.
pub data Sighting {
  is_lone: Bool,  // The trial took at most one thread of the set above its floor.
  has_dip: Bool,  // Some thread was under its floor in the control period.
  woken: F64,     // An estimate of how many threads the job woke.
}

// Whether the trials show that a job doesn't wake two threads of the set.
//
// If it did, a trial could only be lone when the background had left one of the two under its
// floor, so there would be no more lone trials than dips. Many separate timers leave no trial lone,
// and then it takes the estimate, which needs more trials.
pub fn rules_out_a_group(sightings: [Sighting]) -> Bool {
  // Some jobs may wake a group though others don't.
  if stands_out(sightings.map(each => each.woken - 1.0), 2.0) { return false }

  lone = sightings.map(each => Sample { trial: Int(each.is_lone), control: Int(each.has_dip) })
  exceeds(lone, 0) or stands_out(sightings.map(each => 2.0 - each.woken), 3.0)
}

// Returns the least and the most of a set's `size` threads that a job could be waking, in
// hundredths. They're three standard errors either side of the mean of the rounds' estimates.
pub fn woken_range(sightings: [Sighting], size: ThreadCount) -> (Int, Int) {
  require sightings.size >= min_samples

  rounds = F64(sightings.size)
  mean = sightings.sum(each => each.woken) / rounds
  variance = sightings.sum(each => (each.woken - mean).powi(2)) / (rounds - 1.0)
  margin = 3.0 * (variance / rounds).sqrt()
  (
    (100.0 * (mean - margin)).round().to_int_clamped(0, 100 * size),
    (100.0 * (mean + margin)).round().to_int_clamped(0, 100 * size),
  )
}

// Estimates how many of the set's `size` threads a job wakes, in hundredths of a thread.
//
// A thread that the background woke can't be seen to wake for the job as well. So this takes the
// share that jobs woke of the threads that the background left asleep, and applies it to them all.
pub fn woken_per_job(samples: [Sample], size: ThreadCount) -> Int {
  require every sample in samples { sample.trial <= size }

  claim 0 <= result <= 100 * size

  // It's at least one thread if jobs added more than one each, or woke over half of two or more.
  spec added = samples.sum(sample => sample.trial) - samples.sum(sample => sample.control)
  spec asleep = size * samples.size - samples.sum(sample => sample.control)
  claim if added > samples.size or (size >= 2 and 2 * added > asleep) { result >= 100 }
  claim if added > 0 { (result + 1) * samples.size > 100 * added }

  in_trials: Int = samples.sum(sample => sample.trial)
  in_controls: Int = samples.sum(sample => sample.control)

  // Without this, the case of no added wakeups takes a long search.
  prove in_trials <= size * samples.size
  if in_trials <= in_controls { return 0 }
  left_asleep = size * samples.size - in_controls
  proof share_is_a_thread(in_trials - in_controls, left_asleep, size, samples.size)
  100 * size * (in_trials - in_controls) / left_asleep
}

proof fn share_is_a_thread(added: Int, asleep: Int, size: Int, rounds: Int) {
  require 0 < added <= asleep <= size * rounds, size >= 0

  claim 0 <= 100 * size * added / asleep <= 100 * size
  claim if added > rounds or (size >= 2 and 2 * added > asleep) {
    100 * size * added / asleep >= 100
  }

  claim (100 * size * added / asleep + 1) * rounds > 100 * added

  // Without this, the proof takes a long search.
  prove (added <= rounds or size * added >= size * rounds)
    and (size < 2 or size * added >= 2 * added)
}

// Whether every thread of a set slept through a trial, and through the control period beside it.
pub data Idle { trial: Bool, control: Bool }

// A job that missed a set only shows if the background left it asleep too. This counts the periods
// in which that could have been seen, and is at least one.
fn chances_to_miss(rounds: [Idle]) -> Int {
  max(max(rounds.count(idle => idle.control), rounds.count(idle => idle.trial)), 1)
}

// Estimates how many of the set's `size` threads a job needs, given how many it wakes. Both are in
// hundredths. A job needs one if it wakes any, so this is the share of the jobs that do.
pub fn needed_per_job(rounds: [Idle], woken: Int, size: ThreadCount) -> Int {
  require size > 0, 0 <= woken <= 100 * size

  claim woken - 100 * (size - 1) <= result <= 100
  claim if rounds.all(idle => not idle.trial) { result == 100 }

  // A job that woke none of the set is never said to need one.
  claim result <= woken / size
    or result * rounds.size <= 100 * (rounds.size - rounds.count(idle => idle.trial))

  // A busy background leaves few chances, but fewer jobs than woken / size couldn't wake that many.
  chances = chances_to_miss(rounds)
  max(100 * (chances - rounds.count(idle => idle.trial)) / chances, woken / size)
}

// Returns each round's estimate of the share of jobs that miss the set. The control periods' term
// adds up to nothing, and is there so that the estimates vary as much as their mean does.
pub fn missed_jobs(rounds: [Idle]) -> List<F64> {
  chances = F64(chances_to_miss(rounds))
  share = F64(rounds.count(idle => idle.trial)) / chances
  usual = F64(rounds.count(idle => idle.control)) / F64(rounds.size)
  rounds.map(idle => {
    (F64(Int(idle.trial)) - share * (F64(Int(idle.control)) - usual)) * F64(rounds.size) / chances
  })
}

spec fn excess_of(sample: Sample, margin: Int) -> Int { sample.trial - sample.control - margin }

spec fn total_excess(samples: [Sample], margin: Int) -> Int {
  samples.sum(sample => excess_of(sample, margin))
}

spec fn squared_excess(samples: [Sample], margin: Int) -> Int {
  samples.sum(sample => excess_of(sample, margin) * excess_of(sample, margin))
}

spec fn is_significant(total: Int, squares: Int) -> Bool {
  total > 0 and total * total > 9 * squares
}

spec fn count_above(samples: [Sample], margin: Int) -> Int {
  samples.count(sample => sample.trial - sample.control > margin)
}

// Adds up (9 * excess - t)² >= 0 over the samples whose excess is positive.
proof fn excess_is_bounded(samples: [Sample], margin: Int, t: Int) {
  require t >= 0

  claim 18 * t * total_excess(samples, margin)
    <= 81 * squared_excess(samples, margin) + count_above(samples, margin) * t * t

  if samples.last() is some(last) {
    excess_is_bounded(samples[..samples.size - 1], margin, t)
    prove (9 * excess_of(last, margin) - t) * (9 * excess_of(last, margin) - t) >= 0
  }
}

proof fn needs_ten_samples(samples: [Sample], margin: Int) {
  claim if is_significant(total_excess(samples, margin), squared_excess(samples, margin)) {
    count_above(samples, margin) >= min_samples
  }

  if total_excess(samples, margin) > 0 {
    excess_is_bounded(samples, margin, total_excess(samples, margin))
  }
}

proof fn sums_of_bounded_excesses(samples: [Sample], least: Int, most: Int) {
  require least >= 0, every sample in samples { least <= excess_of(sample, 1) <= most }

  claim total_excess(samples, 1) >= samples.size * least
  claim squared_excess(samples, 1) <= total_excess(samples, 1) * most

  if samples.last() is some(last) {
    sums_of_bounded_excesses(samples[..samples.size - 1], least, most)
  }
}

// Says that a run is long enough to find a group of which each job wakes from `fewest` to `most`.
// If that's always the same number, ten trials are enough.
pub spec fn are_enough_trials(trials: Int, fewest: Int, most: Int) -> Bool {
  2 <= fewest <= most and trials * (fewest - 1) > 9 * (most - 1)
}

// If every job wakes two or more threads beyond the background, enough trials find that.
pub proof fn group_is_found(samples: [Sample], fewest: Int, most: Int) {
  require are_enough_trials(samples.size, fewest, most)
  require every sample in samples { fewest <= sample.trial - sample.control <= most }

  claim wakes_together(samples)

  sums_of_bounded_excesses(samples, fewest - 1, most - 1)
}
