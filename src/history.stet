// Compares each thread's context switches with its own background.
part history_lemmas

import ./evidence { Sample, Sighting, ThreadCount }
import ./trials { Counters, Rounds, ThreadId }

// One thread's counters, with an item in each list for each round that was kept.
pub data Track {
  trials: List<Counters>,
  controls: List<Counters>,
  allowance: Size,  // The thread counts as woken only in a period with more switches than this.
  floor: Size,      // It has fewer switches than this in under a tenth of the control periods.
  baseline: Size?,  // The least count that most jobs take it above. A thread with one is a regular.
}

// The tracks of the threads that lived through every round that was kept.
pub type History { pub readonly round_count: Size, pub readonly tracks: Map<ThreadId, Track> }
  claim every _, track in @tracks { is_sound(track, @round_count) }

// Says that a track has every round, and that its allowance is its usual background.
spec fn is_sound(track: Track, round_count: Int) -> Bool {
  track.trials.size == round_count
    and track.controls.size == round_count
    and 2 * count_up_to(track.controls, track.allowance) >= round_count
    and (round_count == 0 or any period in track.controls { period.voluntary == track.allowance })
    and match track.baseline {
      some(level) => is_mostly_above(track, level)
      none => count_up_to(track.trials, 0) > 0 or count_up_to(track.controls, 0) < 26
    }
}

// Says that a thread stayed at or under a level in less than half as many trials as control
// periods.
pub spec fn is_mostly_above(track: Track, level: Int) -> Bool {
  2 * count_up_to(track.trials, level) < count_up_to(track.controls, level)
}

// The number of periods in which a thread went to sleep no more than `level` times.
pub spec fn count_up_to(periods: [Counters], level: Int) -> Int {
  periods.count(period => period.voluntary <= level)
}

// Says that a track has just what the thread did in each round that was kept.
pub spec fn is_record_of(track: Track, rounds: Rounds, thread: ThreadId) -> Bool {
  track.trials.size == rounds.kept.size
    and track.controls.size == rounds.kept.size
    and every at, round in rounds.kept {
      round.trial.activity.get(thread) == track.trials[at]
        and round.control.activity.get(thread) == track.controls[at]
    }
}

pub spec fn lived_through(rounds: Rounds, thread: ThreadId) -> Bool {
  every round in rounds.kept {
    round.trial.activity.has(thread) and round.control.activity.has(thread)
  }
}

// Returns a thread's usual number of switches in a control period, which is the lower median. The
// largest would let one stray wakeup hide a thread that every job wakes once.
fn usual_switches(switches: [Size]) -> Size {
  claim 2 * switches.count(each => each <= result) >= switches.size
  claim if not switches.is_empty() {
    switches.has(result) and 2 * switches.count(each => each < result) < switches.size
  }

  if switches.is_empty() { return 0 }
  switches.sorted()[(switches.size - 1) / 2]
}

// Returns a thread's floor. A timer that fires in half of the periods can raise the median, and a
// job's wakeup would then pass for none. The least would let one late timer spoil a steady count.
fn floor_of(switches: [Size]) -> Size {
  if switches.is_empty() { return 0 }
  switches.sorted()[(switches.size - 1) / 10]
}

fn baseline_of(trials: [Counters], controls: [Counters], thread_count: Int) -> Size? {
  proved require trials.size == controls.size

  claim if result is some(level) {
    2 * count_up_to(trials, level) < count_up_to(controls, level)
  }

  claim if count_up_to(trials, 0) == 0 and count_up_to(controls, 0) >= 26 { result is not none }

  spec always_woke = count_up_to(trials, 0) == 0 and count_up_to(controls, 0) >= 26
  levels = Set.of(controls.map(each => each.voluntary)).keys().sorted()
  prove if always_woke { levels.has(0) }
  for at, level in levels {
    invariant if always_woke { not levels[..at].has(0) }

    samples = List.filled_by(trials.size, round => Sample {
      trial: Int(trials[round].voluntary > level),
      control: Int(controls[round].voluntary > level),
    })

    prove if always_woke and level == 0 {
      samples.all(each => each.trial == 1 and each.control <= 1)
        and samples.count(each => each.control == 0) == count_up_to(controls, 0)
    }

    if evidence.wakes_for_most_jobs(samples, thread_count) { return level }
  }

  none
}

fn track_of(rounds: Rounds, thread: ThreadId, thread_count: Int) -> Track? {
  claim (result is not none) == lived_through(rounds, thread)
  claim if result is some(track) {
    is_record_of(track, rounds, thread) and is_sound(track, rounds.kept.size)
  }

  var trials = List<Counters>(), controls = List<Counters>()
  for round in rounds.kept {
    trials.push(try round.trial.activity.get(thread))
    controls.push(try round.control.activity.get(thread))
  }

  background = controls.map(each => each.voluntary)
  baseline = baseline_of(trials, controls, thread_count)
  Track {
    trials,
    controls,
    allowance: usual_switches(background),
    floor: floor_of(background),
    baseline,
  }
}

pub fn History.of(rounds: Rounds) -> History {
  claim result.round_count == rounds.kept.size
  claim every thread, track in result.tracks { is_record_of(track, rounds, thread) }
  claim every thread: ThreadId {
    result.tracks.has(thread) == (not rounds.kept.is_empty() and lived_through(rounds, thread))
  }

  threads = if rounds.kept.first() is some(first) { first.trial.activity.keys() } else { [] }
  tracks =
    threads.sorted().filter_map(thread => (thread, try track_of(rounds, thread, threads.size)))
  prove every thread in threads { threads.sorted().has(thread) }
  prove every thread in threads.sorted() {
    if lived_through(rounds, thread) {
      any pair in tracks { pair.0 == thread }
    }
  }

  History { round_count: rounds.kept.size, tracks: Map.of_pairs(tracks) }
}

fn Track.woke_in_trial(self, round: Int) -> Bool { @trials[round].voluntary > @allowance }

fn Track.woke_in_control(self, round: Int) -> Bool { @controls[round].voluntary > @allowance }

fn Track.ever_woke(self) -> Bool {
  @trials.any(period => period.voluntary > @allowance)
    or @controls.any(period => period.voluntary > @allowance)
}

fn History.track(self, thread: ThreadId) -> read Track {
  @tracks.get(thread) else panic("only measured threads are asked about")
}

// Says that the thread slept more often in a round's trial than in its control period.
pub spec fn History.woke_more_in_trial(self, thread: ThreadId, round: Int) -> Bool {
  @tracks.get(thread) is some(track)
    and 0 <= round < @round_count
    and track.trials[round].voluntary > track.controls[round].voluntary
}

pub spec fn History.ever_woke_more_in_trial(self, thread: ThreadId) -> Bool {
  any round in 0..@round_count { @woke_more_in_trial(thread, round) }
}

// Says that the thread slept equally often in every control period, as one with no timer does.
pub spec fn History.is_steady(self, thread: ThreadId) -> Bool {
  @tracks.get(thread) is some(track)
    and every period in track.controls { period.voluntary == track.controls[0].voluntary }
}

// The number of trials that woke two or more of the threads beyond their control period.
pub spec fn History.trials_that_woke_two(self, threads: [ThreadId]) -> Int {
  range_list(0, @round_count)
    .count(round => threads.count(thread => @woke_more_in_trial(thread, round)) >= 2)
}

// Counts how many of the threads woke in each round's two periods.
pub fn History.samples(self, threads: [ThreadId]) -> List<Sample> {
  claim every round, sample in result {
    sample.trial == threads.count(id => @is_above_allowance(id, round, in_trial: true))
      and sample.control == threads.count(id => @is_above_allowance(id, round, in_trial: false))
  }

  claim result.sum(each => each.trial) - result.sum(each => each.control) == @wakeups_added(threads)

  // A steady background hides nothing.
  claim if every thread in threads { @is_steady(thread) } {
    every round, sample in result {
      sample.control == 0
        and sample.trial == threads.count(thread => @woke_more_in_trial(thread, round))
    }
  }

  claim result.size == @round_count
  claim every round, sample in result {
    sample.trial - sample.control <= threads.count(thread => @woke_more_in_trial(thread, round))
  }

  claim result.count(sample => sample.trial - sample.control > 1) <= @trials_that_woke_two(threads)

  List.filled_by(@round_count, round => Sample {
    trial: threads.count(thread => @track(thread).woke_in_trial(round)),
    control: threads.count(thread => @track(thread).woke_in_control(round)),
  })
}

// Whether jobs wake any of the threads.
pub fn History.responds(self, threads: [ThreadId]) -> Bool {
  claim if result {
    any thread in threads { @ever_woke_more_in_trial(thread) }
  }

  evidence.responds(@samples(threads))
}

// Whether the thread wakes for most jobs.
pub fn History.is_regular(self, thread: ThreadId) -> Bool {
  claim if result { @ever_woke_more_in_trial(thread) }

  proof regular_woke_more(self, thread)
  @track(thread).baseline is not none
}

pub proof fn regular_woke_more(history: History, thread: ThreadId) {
  claim if history.tracks.get(thread)?.baseline is not none {
    history.ever_woke_more_in_trial(thread)
  }

  if history.tracks.get(thread) is some(track) and track.baseline is some(level) {
    differ_in_a_round(track.trials, track.controls, level)
  }
}

proof fn differ_in_a_round(trials: [Counters], controls: [Counters], level: Int) {
  require trials.size == controls.size, count_up_to(trials, level) < count_up_to(controls, level)

  claim any round in 0..trials.size { trials[round].voluntary > controls[round].voluntary }

  last = trials.size - 1
  if trials[last].voluntary <= controls[last].voluntary {
    differ_in_a_round(trials[..last], controls[..last], level)
  }
}

// Says that each of two threads has a level that most jobs take it above, and that some trial took
// both of them above theirs.
pub spec fn History.woke_for_one_job(self, first: ThreadId, second: ThreadId) -> Bool {
  @tracks.get(first) is some(a)
    and a.baseline is some(a_level)
    and is_mostly_above(a, a_level)
    and @tracks.get(second) is some(b)
    and b.baseline is some(b_level)
    and is_mostly_above(b, b_level)
    and any round in 0..@round_count {
      a.trials[round].voluntary > a_level and b.trials[round].voluntary > b_level
    }
}

// Two threads that each wake for over half of the jobs have to share one.
pub proof fn regulars_share_a_job(history: History, first: ThreadId, second: ThreadId) {
  require history.tracks.get(first)?.baseline is not none
  require history.tracks.get(second)?.baseline is not none

  claim history.woke_for_one_job(first, second)

  if history.tracks.get(first) is some(a)
      and a.baseline is some(a_level)
      and history.tracks.get(second) is some(b)
      and b.baseline is some(b_level) {
    share_a_round(a.trials, a_level, b.trials, b_level)
  }
}

proof fn share_a_round(a: [Counters], a_level: Int, b: [Counters], b_level: Int) {
  require a.size == b.size, count_up_to(a, a_level) + count_up_to(b, b_level) < a.size

  claim any round in 0..a.size {
    a[round].voluntary > a_level and b[round].voluntary > b_level
  }

  last = a.size - 1
  if a[last].voluntary <= a_level or b[last].voluntary <= b_level {
    share_a_round(a[..last], a_level, b[..last], b_level)
  }
}

fn Track.is_above_baseline(self, period: Counters) -> Bool {
  @baseline is some(level) and period.voluntary > level
}

// Counts how many of the regulars among the threads woke in each round's two periods.
pub fn History.regulars_samples(self, threads: [ThreadId]) -> List<Sample> {
  claim every round, sample in result {
    sample.trial == threads.count(id => @is_lifted(id, round, in_trial: true))
      and sample.control == threads.count(id => @is_lifted(id, round, in_trial: false))
  }

  claim result.size == @round_count
  claim every round, sample in result {
    sample.trial - sample.control <= threads.count(thread => @woke_more_in_trial(thread, round))
  }

  claim result.count(sample => sample.trial - sample.control > 1) <= @trials_that_woke_two(threads)

  List.filled_by(@round_count, round => Sample {
    trial: threads.count(id => @track(id).is_above_baseline(@track(id).trials[round])),
    control: threads.count(id => @track(id).is_above_baseline(@track(id).controls[round])),
  })
}

// Says that the thread woke in every trial, though it slept through `quiet` control periods or
// more.
pub spec fn History.always_woke(self, thread: ThreadId, quiet: Int) -> Bool {
  @tracks.get(thread) is some(track)
    and count_up_to(track.trials, 0) == 0
    and count_up_to(track.controls, 0) >= quiet
}

// Whether the thread woke in every trial, though it slept through some control period.
fn History.slept_only_without_jobs(self, thread: ThreadId) -> Bool {
  claim result == @always_woke(thread, 1)

  track = @track(thread)
  track.trials.all(period => period.voluntary > 0)
    and track.controls.any(period => period.voluntary == 0)
}

fn History.sightings(self, threads: [ThreadId]) -> List<Sighting> {
  var sightings = List.filled_by(@round_count, round => Sighting {
    is_lone: threads.count(id => @track(id).trials[round].voluntary > @track(id).floor) <= 1,
    has_dip: threads.any(id => @track(id).controls[round].voluntary < @track(id).floor),
    woken: 0.0,
  })

  for thread in threads {
    // A wakeup only shows when it lifts a thread off its floor, so the less often the thread is
    // there, the more wakeups each one stands for. Going by the control periods alone would let
    // chance lower the estimate more than it raises it.
    track = @track(thread)
    at_floor = max(
      track.trials.count(period => period.voluntary == track.floor),
      track.controls.count(period => period.voluntary == track.floor),
    )

    for round, edit sighting in sightings {
      lift = Int(track.trials[round].voluntary > track.floor)
        - Int(track.controls[round].voluntary > track.floor)
      sighting.woken += F64(lift * @round_count) / F64(at_floor)
    }
  }

  sightings
}

// Whether the trials gave evidence that jobs don't wake these threads together.
pub fn History.rules_out_a_group(self, threads: [ThreadId]) -> Bool {
  claim if result { threads.count(thread => @always_woke(thread, 1)) < 2 }

  if threads.size < 2 { return true }

  // A job's wakeup can take the place of a timeout's, and then it hardly shows in the counts.
  threads.count(thread => @slept_only_without_jobs(thread)) < 2
    and evidence.rules_out_a_group(@sightings(threads))
}

// Estimates how many of the threads a job wakes, in hundredths of a thread.
pub fn History.woken_per_job(self, threads: [ThreadId]) -> Int {
  claim 0 <= result <= 100 * threads.size
  claim if threads.count(thread => @tracks.get(thread)?.baseline is not none) >= 2 { result >= 100 }
  claim if @wakeups_added(threads) > @round_count { result >= 100 }

  // Threads that never woke would water down the correction for the background.
  active = threads.filter(thread => @track(thread).ever_woke())
  regulars = threads.filter(thread => @is_regular(thread))

  regulars_samples = @regulars_samples(regulars)
  proof active_threads_count_alike(self, threads, active)
  prove regulars.size == threads.count(thread => @tracks.get(thread)?.baseline is not none)
  proof regulars_wake_over_half(self, regulars, regulars_samples)

  // Both can only miss wakeups. The first does if a timer has raised the allowances.
  max(
    evidence.woken_per_job(@samples(active), ThreadCount(active.size)),
    evidence.woken_per_job(regulars_samples, ThreadCount(regulars.size)),
  )
}

// The processor time of a thread's trial, and of its control period.
spec fn History.trial_ns(self, thread: ThreadId, round: Int) -> Int? {
  @tracks.get(thread)?.trials.get(round)?.cpu_ns.map(ns => Int(ns))
}

spec fn History.control_ns(self, thread: ThreadId, round: Int) -> Int? {
  @tracks.get(thread)?.controls.get(round)?.cpu_ns.map(ns => Int(ns))
}

spec fn History.has_times(self, threads: [ThreadId], round: Int) -> Bool {
  threads.size > 0 and every thread in threads {
    @trial_ns(thread, round) is not none and @control_ns(thread, round) is not none
  }
}

spec fn History.extra_ns(self, thread: ThreadId, round: Int) -> Int {
  (@trial_ns(thread, round) else 0) - (@control_ns(thread, round) else 0)
}

// What a trial cost beyond its control period, apart from the thread that was busiest in it.
spec fn History.needless_ns(self, threads: [ThreadId], round: Int) -> Int {
  busiest = threads.find_max_by(thread => @trial_ns(thread, round) else 0) else return 0
  threads.sum(thread => @extra_ns(thread, round)) - @extra_ns(threads[busiest], round)
}

fn History.wasted_ns_in(self, threads: [ThreadId], round: Int) -> Int? {
  require 0 <= round < @round_count

  claim (result is not none) == @has_times(threads, round)
  claim if result is some(ns) { ns == @needless_ns(threads, round) }

  var costs = List<(Size, Size)>()
  for at, thread in threads {
    invariant costs.size == at and every index, cost in costs {
      @trial_ns(threads[index], round) == cost.0 and @control_ns(threads[index], round) == cost.1
    }

    track = @track(thread)
    costs.push((try track.trials[round].cpu_ns, try track.controls[round].cpu_ns))
  }

  (in_trial, in_control) = try costs.max_by(cost => cost.0)
  costs.sum(cost => cost.0 - cost.1) - (in_trial - in_control)
}

// Estimates the processor time, in nanoseconds, that a job costs the threads that didn't do it. In
// each trial the busiest thread is taken to have done it. Returns none if the kernel didn't say.
pub fn History.wasted_ns_per_job(self, threads: [ThreadId]) -> Size? {
  require @round_count > 0

  claim (result is not none) == every round in 0..@round_count { @has_times(threads, round) }
  claim if result is some(ns) {
    ns
      == max(range_list(0, @round_count).sum(round => @needless_ns(threads, round)), 0)
        / @round_count
  }

  var total = 0
  for round in 0..@round_count { total += try @wasted_ns_in(threads, round) }

  // Noise can make the control periods cost more than the trials did.
  Size(max(total, 0) / @round_count)
}
