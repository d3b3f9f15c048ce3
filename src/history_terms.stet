// The terms that claims about a history use. They read the counts directly, and call none of the
// code that they judge.
part of history

// Says that a track has every round, and that its allowance is its usual background.
spec fn is_sound(track: Track, round_count: Int) -> Bool {
  track.trials.size == round_count
    and track.controls.size == round_count
    and 2 * count_up_to(track.controls, track.allowance) >= round_count
    and (round_count == 0 or 2 * count_up_to(track.controls, track.allowance - 1) < round_count)
    and (round_count == 0 or any period in track.controls { period.voluntary == track.allowance })
    and match track.baseline {
      some(level) => is_mostly_above(track, level)
      none => count_up_to(track.trials, 0) > 0 or count_up_to(track.controls, 0) < 26
    }
}

// Says that a thread stayed at or under a level in less than half as many trials as control
// periods.
pub spec fn is_mostly_above(track: Track, level: Int) -> Bool {
  2 * count_up_to(track.trials, level) < count_up_to(track.controls, level)
}

// The number of periods in which a thread went to sleep no more than `level` times.
pub spec fn count_up_to(periods: [Counters], level: Int) -> Int {
  periods.count(period => period.voluntary <= level)
}

// Says that a track has just what the thread did in each round that was kept.
pub spec fn is_record_of(track: Track, rounds: Rounds, thread: ThreadId) -> Bool {
  track.trials.size == rounds.kept.size
    and track.controls.size == rounds.kept.size
    and every at, round in rounds.kept {
      round.trial.activity.get(thread) == track.trials[at]
        and round.control.activity.get(thread) == track.controls[at]
    }
}

pub spec fn lived_through(rounds: Rounds, thread: ThreadId) -> Bool {
  every round in rounds.kept {
    round.trial.activity.has(thread) and round.control.activity.has(thread)
  }
}

// Says that the thread slept more often in a round's trial than in its control period.
pub spec fn History.woke_more_in_trial(self, thread: ThreadId, round: Int) -> Bool {
  @tracks.get(thread) is some(track)
    and 0 <= round < @round_count
    and track.trials[round].voluntary > track.controls[round].voluntary
}

pub spec fn History.ever_woke_more_in_trial(self, thread: ThreadId) -> Bool {
  any round in 0..@round_count { @woke_more_in_trial(thread, round) }
}

// Says that the thread slept equally often in every control period, as one with no timer does.
pub spec fn History.is_steady(self, thread: ThreadId) -> Bool {
  @tracks.get(thread) is some(track)
    and every period in track.controls { period.voluntary == track.controls[0].voluntary }
}

// The number of trials that woke two or more of the threads beyond their control period.
pub spec fn History.trials_that_woke_two(self, threads: [ThreadId]) -> Int {
  range_list(0, @round_count)
    .count(round => threads.count(thread => @woke_more_in_trial(thread, round)) >= 2)
}

// Says that each of two threads has a level that most jobs take it above, and that some trial took
// both of them above theirs.
pub spec fn History.woke_for_one_job(self, first: ThreadId, second: ThreadId) -> Bool {
  @tracks.get(first) is some(a)
    and a.baseline is some(a_level)
    and is_mostly_above(a, a_level)
    and @tracks.get(second) is some(b)
    and b.baseline is some(b_level)
    and is_mostly_above(b, b_level)
    and any round in 0..@round_count {
      a.trials[round].voluntary > a_level and b.trials[round].voluntary > b_level
    }
}

// Says that the thread woke in every trial, though it slept through `quiet` control periods or
// more.
pub spec fn History.always_woke(self, thread: ThreadId, quiet: Int) -> Bool {
  @tracks.get(thread) is some(track)
    and count_up_to(track.trials, 0) == 0
    and count_up_to(track.controls, 0) >= quiet
}

// Says that none of the threads woke in a round's trial.
pub spec fn History.trial_missed(self, threads: [ThreadId], round: Int) -> Bool {
  every id in threads { @tracks.get(id)?.trials.get(round)?.voluntary == 0 }
}

pub spec fn History.every_trial_woke(self, threads: [ThreadId]) -> Bool {
  every round in 0..@round_count { not @trial_missed(threads, round) }
}

// Says that the thread woke in over nine tenths of the control periods.
pub spec fn History.seldom_rested(self, thread: ThreadId) -> Bool {
  @tracks.get(thread) is some(track) and 10 * count_up_to(track.controls, 0) < @round_count
}

// The processor time of a thread's trial, and of its control period.
spec fn History.trial_ns(self, thread: ThreadId, round: Int) -> Int? {
  @tracks.get(thread)?.trials.get(round)?.cpu_ns.map(ns => Int(ns))
}

spec fn History.control_ns(self, thread: ThreadId, round: Int) -> Int? {
  @tracks.get(thread)?.controls.get(round)?.cpu_ns.map(ns => Int(ns))
}

spec fn History.has_times(self, threads: [ThreadId], round: Int) -> Bool {
  every thread in threads {
    @trial_ns(thread, round) is not none and @control_ns(thread, round) is not none
  }
}

// Says that these are what the threads computed in a round, beyond their steady backgrounds.
spec fn History.are_costs(self, costs: [Cost], threads: [ThreadId], round: Int) -> Bool {
  costs.size == threads.size and every at, thread in threads {
    @trial_ns(thread, round) is some(in_trial)
      and @control_ns(thread, round) is some(in_control)
      and costs[at].trial == in_trial - @steady_ns(thread)
      and costs[at].control == in_control - @steady_ns(thread)
  }
}

spec fn History.is_above_allowance(self, id: ThreadId, round: Int, in_trial: Bool) -> Bool {
  @tracks.get(id) is some(track)
    and 0 <= round < @round_count
    and (if in_trial { track.trials[round] } else { track.controls[round] }).voluntary
      > track.allowance
}

spec fn History.is_lifted(self, id: ThreadId, round: Int, in_trial: Bool) -> Bool {
  @tracks.get(id) is some(track)
    and 0 <= round < @round_count
    and track.baseline is some(level)
    and (if in_trial { track.trials[round] } else { track.controls[round] }).voluntary > level
}

spec fn History.added_in(self, threads: [ThreadId], round: Int) -> Int {
  threads.count(id => @is_above_allowance(id, round, in_trial: true))
    - threads.count(id => @is_above_allowance(id, round, in_trial: false))
}

// How many more of the threads woke in trials than in control periods, over the whole run.
pub spec fn History.wakeups_added(self, threads: [ThreadId]) -> Int {
  range_list(0, @round_count).sum(round => @added_in(threads, round))
}
