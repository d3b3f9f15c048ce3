// Compares each thread's context switches with its own background.
part history_terms, history_lemmas

import ./evidence { Idle, Sample, Sighting, ThreadCount }
import ./trials { Counters, Rounds, ThreadId }
import ./waste { Cost, CpuTime }

// One thread's counters, with an item in each list for each round that was kept.
pub data Track {
  trials: List<Counters>,
  controls: List<Counters>,
  allowance: Size,  // The thread counts as woken only in a period with more switches than this.
  floor: Size,      // It has fewer switches than this in under a tenth of the control periods.
  baseline: Size?,  // The least count that most jobs take it above. A thread with one is a regular.
}

// What the threads did in the rounds that were kept.
pub type History {
  pub readonly round_count: Size,
  pub readonly tracks: Map<ThreadId, Track>,  // Only those that lived through every round have one.
  pub readonly woken: Set<ThreadId>,          // All that woke in any trial, with a track or not.
}
  claim every _, track in @tracks { is_sound(track, @round_count) }

// Returns a thread's usual number of switches in a control period, which is the lower median. The
// largest would let one stray wakeup hide a thread that every job wakes once.
fn usual_switches(switches: [Size]) -> Size {
  claim 2 * switches.count(each => each <= result) >= switches.size
  claim if not switches.is_empty() {
    switches.has(result) and 2 * switches.count(each => each < result) < switches.size
  }

  if switches.is_empty() { return 0 }
  switches.sorted()[(switches.size - 1) / 2]
}

fn baseline_of(trials: [Counters], controls: [Counters], thread_count: Int) -> Size? {
  proved require trials.size == controls.size

  claim if result is some(level) {
    2 * count_up_to(trials, level) < count_up_to(controls, level)
  }

  claim if count_up_to(trials, 0) == 0 and count_up_to(controls, 0) >= 26 { result is not none }

  spec always_woke = count_up_to(trials, 0) == 0 and count_up_to(controls, 0) >= 26
  levels = Set.of(controls.map(each => each.voluntary)).keys().sorted()
  prove if always_woke { levels.has(0) }
  for level in levels {
    samples = List.filled_by(trials.size, round => Sample {
      trial: Int(trials[round].voluntary > level),
      control: Int(controls[round].voluntary > level),
    })

    prove if always_woke and level == 0 {
      samples.all(each => each.trial == 1 and each.control <= 1)
        and samples.count(each => each.control == 0) == count_up_to(controls, 0)
    }

    if evidence.wakes_for_most_jobs(samples, thread_count) { return level }
  }

  none
}

fn track_of(rounds: Rounds, thread: ThreadId, thread_count: Int) -> Track? {
  claim (result is not none) == lived_through(rounds, thread)
  claim if result is some(track) {
    is_record_of(track, rounds, thread) and is_sound(track, rounds.kept.size)
  }

  var trials = List<Counters>(), controls = List<Counters>()
  for round in rounds.kept {
    trials.push(try round.trial.activity.get(thread))
    controls.push(try round.control.activity.get(thread))
  }

  background = controls.map(each => each.voluntary)
  baseline = baseline_of(trials, controls, thread_count)
  Track {
    trials,
    controls,
    allowance: usual_switches(background),
    floor: evidence.floor_of(background),
    baseline,
  }
}

pub fn History.of(rounds: Rounds) -> History {
  claim result.round_count == rounds.kept.size
  claim every thread, track in result.tracks { is_record_of(track, rounds, thread) }
  claim every thread: ThreadId {
    result.tracks.has(thread) == (not rounds.kept.is_empty() and lived_through(rounds, thread))
  }

  claim every round in rounds.kept {
    (every thread in round.trial.ended { result.woken.has(thread) })
      and every thread, counters in round.trial.activity {
        if counters.voluntary > 0 { result.woken.has(thread) }
      }
  }

  threads = if rounds.kept.first() is some(first) { first.trial.activity.keys() } else { [] }
  tracks =
    threads.sorted().filter_map(thread => (thread, try track_of(rounds, thread, threads.size)))
  prove every thread in threads { threads.sorted().has(thread) }
  prove every thread in threads.sorted() {
    if lived_through(rounds, thread) {
      any pair in tracks { pair.0 == thread }
    }
  }

  woken = Set.of(rounds.kept.flat_map(round => round.trial.woken()))
  History { round_count: rounds.kept.size, tracks: Map.of_pairs(tracks), woken }
}

fn Track.woke_in_trial(self, round: Int) -> Bool { @trials[round].voluntary > @allowance }

fn Track.woke_in_control(self, round: Int) -> Bool { @controls[round].voluntary > @allowance }

fn Track.ever_woke(self) -> Bool {
  @trials.any(period => period.voluntary > @allowance)
    or @controls.any(period => period.voluntary > @allowance)
}

fn History.track(self, thread: ThreadId) -> read Track {
  @tracks.get(thread) else panic("only measured threads are asked about")
}

// Counts how many of the threads woke in each round's two periods.
pub fn History.samples(self, threads: [ThreadId]) -> List<Sample> {
  claim every round, sample in result {
    sample.trial == threads.count(id => @is_above_allowance(id, round, in_trial: true))
      and sample.control == threads.count(id => @is_above_allowance(id, round, in_trial: false))
  }

  claim result.sum(each => each.trial) - result.sum(each => each.control) == @wakeups_added(threads)

  // A steady background hides nothing.
  claim if every thread in threads { @is_steady(thread) } {
    every round, sample in result {
      sample.control == 0
        and sample.trial == threads.count(thread => @woke_more_in_trial(thread, round))
    }
  }

  claim result.size == @round_count
  claim every round, sample in result {
    sample.trial - sample.control <= threads.count(thread => @woke_more_in_trial(thread, round))
  }

  claim result.count(sample => sample.trial - sample.control > 1) <= @trials_that_woke_two(threads)

  List.filled_by(@round_count, round => Sample {
    trial: threads.count(thread => @track(thread).woke_in_trial(round)),
    control: threads.count(thread => @track(thread).woke_in_control(round)),
  })
}

// Like `samples`, but a trial that woke none of the threads counts as waking one. Its job went
// elsewhere and needed none of them, so it's no more against a group than a job that woke just one.
pub fn History.padded_samples(self, threads: [ThreadId]) -> List<Sample> {
  claim result.size == @round_count
  claim result.count(sample => sample.trial - sample.control > 1) <= @trials_that_woke_two(threads)
  claim result.sum(each => each.trial) - result.sum(each => each.control)
    <= @wakeups_added(threads) + @missed_trials(threads)

  claim if @every_trial_woke(threads) { result == @samples(threads) }

  samples = @samples(threads)
  idle = @idle_periods(threads)
  padded = List.filled_by(@round_count, round => if idle[round].trial {
    Sample { ..samples[round], trial: 1 }
  } else {
    samples[round]
  })

  proof padding_adds_little(samples, idle, padded)
  padded
}

// Counts the trials that woke at least two more of the threads than their control periods did.
pub fn History.trials_together(self, threads: [ThreadId]) -> Int {
  @samples(threads).count(each => each.is_together())
}

// Whether the jobs that reach the threads are seen to wake just one, with no sign that some wake
// more.
pub fn History.wakes_one_at_a_time(self, threads: [ThreadId], deviations: Int) -> Bool {
  // An allowance that a timer has raised could hide all but one of the threads that a job woke.
  above_floors = List.filled_by(@round_count, round => Sample {
    trial: threads.count(id => @track(id).trials[round].voluntary > @track(id).floor),
    control: threads.count(id => @track(id).controls[round].voluntary > @track(id).floor),
  })

  evidence.wakes_one_at_a_time(above_floors, deviations)
    and not evidence.may_wake_together(@padded_samples(threads))
}

// Whether some trial woke two or more of each set, beyond what its control period did.
pub fn History.share_a_job(self, first: [ThreadId], second: [ThreadId]) -> Bool {
  (ours, theirs) = (@samples(first), @samples(second))
  for round, sample in ours {
    if sample.is_together() and theirs[round].is_together() { return true }
  }

  false
}

// Counts the trials that woke none of the threads.
pub fn History.missed_trials(self, threads: [ThreadId]) -> Int {
  @idle_periods(threads).count(idle => idle.trial)
}

// Whether the background woke the threads too often to show how many jobs miss them.
pub fn History.hides_misses(self, threads: [ThreadId]) -> Bool {
  @idle_periods(threads).count(idle => idle.control) < evidence.min_samples
}

// Whether jobs wake any of the threads.
pub fn History.responds(self, threads: [ThreadId]) -> Bool {
  claim if result {
    any thread in threads { @ever_woke_more_in_trial(thread) }
  }

  evidence.responds(@samples(threads))
}

// Counts the trials that woke several of the threads, as no control period did.
pub fn History.bursts(self, threads: [ThreadId]) -> Int {
  claim if every thread in threads { @is_steady(thread) } {
    result == @trials_that_woke_two(threads)
  }

  evidence.bursts(@samples(threads))
}

// Whether the thread wakes for most jobs.
pub fn History.is_regular(self, thread: ThreadId) -> Bool {
  claim if result { @ever_woke_more_in_trial(thread) }

  @track(thread).baseline is not none
}

fn Track.is_above_baseline(self, period: Counters) -> Bool {
  @baseline is some(level) and period.voluntary > level
}

// Counts how many of the regulars among the threads woke in each round's two periods.
pub fn History.regulars_samples(self, threads: [ThreadId]) -> List<Sample> {
  claim every round, sample in result {
    sample.trial == threads.count(id => @is_lifted(id, round, in_trial: true))
      and sample.control == threads.count(id => @is_lifted(id, round, in_trial: false))
  }

  claim result.size == @round_count
  claim every round, sample in result {
    sample.trial - sample.control <= threads.count(thread => @woke_more_in_trial(thread, round))
  }

  claim result.count(sample => sample.trial - sample.control > 1) <= @trials_that_woke_two(threads)

  List.filled_by(@round_count, round => Sample {
    trial: threads.count(id => @track(id).is_above_baseline(@track(id).trials[round])),
    control: threads.count(id => @track(id).is_above_baseline(@track(id).controls[round])),
  })
}

// Whether the thread woke in every trial, and slept through `quiet` control periods or more.
pub fn History.woke_in_every_trial(self, thread: ThreadId, quiet: Int) -> Bool {
  claim result == @always_woke(thread, quiet)

  track = @track(thread)
  track.trials.all(period => period.voluntary > 0)
    and track.controls.count(period => period.voluntary == 0) >= quiet
}

// Whether the thread woke in nearly every control period, which means over nine in ten.
pub fn History.has_fast_timer(self, thread: ThreadId) -> Bool {
  claim result == @seldom_rested(thread)

  10 * @track(thread).controls.count(period => period.voluntary > 0) > 9 * @round_count
}

// Whether every job may have woken the thread, if only in place of a timer.
pub fn History.may_wake_for_every_job(self, thread: ThreadId) -> Bool {
  claim result == (@seldom_rested(thread) or @always_woke(thread, 0))

  @has_fast_timer(thread) or @woke_in_every_trial(thread, quiet: 0)
}

fn History.sightings(self, threads: [ThreadId]) -> List<Sighting> {
  var sightings = List.filled_by(@round_count, round => Sighting {
    is_lone: threads.count(id => @track(id).trials[round].voluntary > @track(id).floor) <= 1,
    has_dip: threads.any(id => @track(id).controls[round].voluntary < @track(id).floor),
    woken: 0.0,
  })

  for thread in threads {
    // A wakeup only shows when it lifts a thread off its floor, so the less often the thread is
    // there, the more wakeups each one stands for. Going by the control periods alone would let
    // chance lower the estimate more than it raises it.
    track = @track(thread)
    at_floor = max(
      track.trials.count(period => period.voluntary == track.floor),
      track.controls.count(period => period.voluntary == track.floor),
    )

    for round, edit sighting in sightings {
      lift = Int(track.trials[round].voluntary > track.floor)
        - Int(track.controls[round].voluntary > track.floor)
      sighting.woken += F64(lift * @round_count) / F64(at_floor)
    }
  }

  sightings
}

// Whether the trials gave evidence that jobs don't wake these threads together.
pub fn History.rules_out_a_group(self, threads: [ThreadId]) -> Bool {
  threads.size < 2 or evidence.rules_out_a_group(@sightings(threads))
}

// Says for each round whether all of the threads slept through its trial, and its control period.
fn History.idle_periods(self, threads: [ThreadId]) -> List<Idle> {
  claim result.size == @round_count
  claim every round, idle in result { idle.trial == @trial_missed(threads, round) }

  List.filled_by(@round_count, round => Idle {
    trial: threads.all(id => @track(id).trials[round].voluntary == 0),
    control: threads.all(id => @track(id).controls[round].voluntary == 0),
  })
}

// Returns the least and the most of the threads that a job could be seen to wake, in hundredths.
// A job that missed one of `groups` counts as waking one thread of it, so that each needs just one.
pub fn History.woken_range(self, threads: [ThreadId], groups: [List<ThreadId>]) -> (Int, Int) {
  var sightings = @sightings(threads)
  for group in groups {
    missed = evidence.missed_jobs(@idle_periods(group))
    for round, edit sighting in sightings { sighting.woken += missed[round] }
  }

  evidence.woken_range(sightings, ThreadCount(threads.size))
}

// Estimates how many of the threads a job wakes, in hundredths of a thread.
pub fn History.woken_per_job(self, threads: [ThreadId]) -> Int {
  claim 0 <= result <= 100 * threads.size
  claim if threads.count(thread => @tracks.get(thread)?.baseline is not none) >= 2 { result >= 100 }
  claim if @wakeups_added(threads) > @round_count { result >= 100 }
  claim if @wakeups_added(threads) > 0 {
    (result + 1) * @round_count > 100 * @wakeups_added(threads)
  }

  // Threads that never woke would water down the correction for the background.
  active = threads.filter(thread => @track(thread).ever_woke())
  regulars = threads.filter(thread => @is_regular(thread))

  regulars_samples = @regulars_samples(regulars)
  proof active_threads_count_alike(self, threads, active)
  prove regulars.size == threads.count(thread => @tracks.get(thread)?.baseline is not none)
  proof regulars_wake_over_half(self, regulars, regulars_samples)

  // Both can only miss wakeups. The first does if a timer has raised the allowances.
  max(
    evidence.woken_per_job(@samples(active), ThreadCount(active.size)),
    evidence.woken_per_job(regulars_samples, ThreadCount(regulars.size)),
  )
}

// Estimates the needless wakeups among the threads, in hundredths for each job. A job needs one of
// them only if it wakes any.
pub fn History.needless_per_job(self, threads: [ThreadId]) -> Int {
  require not threads.is_empty()

  claim result <= 100 * (threads.size - 1)
  claim result >= @woken_per_job(threads) - 100
  claim if @every_trial_woke(threads) { result == @woken_per_job(threads) - 100 }

  // It isn't negative if jobs added more than one thread for each trial that woke any.
  claim if @wakeups_added(threads) > @round_count - @missed_trials(threads) { result >= 0 }

  woken = @woken_per_job(threads)
  woken - evidence.needed_per_job(@idle_periods(threads), woken, ThreadCount(threads.size))
}

// Returns the processor time of a thread's steady background, which is the floor of its times.
fn History.steady_ns(self, thread: ThreadId) -> Size {
  evidence.floor_of(@track(thread).controls.filter_map(period => period.cpu_ns))
}

// Returns each thread's cost in each round, or none if the kernel didn't say.
fn History.costs(self, threads: [ThreadId]) -> List<List<Cost>>? {
  claim (result is not none) == every round in 0..@round_count { @has_times(threads, round) }
  claim if result is some(rounds) {
    rounds.size == @round_count
      and every round, costs in rounds { @are_costs(costs, threads, round) }
  }

  steady = threads.map(thread => @steady_ns(thread))
  var rounds = List<List<Cost>>()
  for round in 0..@round_count { rounds.push(try @costs_in(round, threads, steady)) }

  rounds
}

fn History.costs_in(self, round: Int, threads: [ThreadId], steady: [Size]) -> List<Cost>? {
  require 0 <= round < @round_count
  proved require steady == threads.map(thread => @steady_ns(thread))

  claim (result is not none) == @has_times(threads, round)
  claim if result is some(costs) { @are_costs(costs, threads, round) }

  var costs = List<Cost>()
  for at, thread in threads {
    invariant @are_costs(costs, threads[..at], round)

    track = @track(thread)
    costs.push(Cost {
      trial: (try track.trials[round].cpu_ns) - steady[at],
      control: (try track.controls[round].cpu_ns) - steady[at],
    })
  }

  costs
}

// Estimates the processor time that a job costs the threads that didn't do it.
pub fn History.wasted_per_job(self, threads: [ThreadId]) -> CpuTime {
  claim (result is not :unreported) == every round in 0..@round_count { @has_times(threads, round) }
  claim if @costs(threads) is some(costs) { result == waste.per_job(costs, threads.size) }
  claim if result is :measured(ns) { ns >= threads.size - 1 }

  costs = @costs(threads) else return :unreported
  waste.per_job(costs, threads.size)
}
