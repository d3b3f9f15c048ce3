// The reasoning behind the claims in history.stet.
part of history

pub proof fn regular_woke_more(history: History, thread: ThreadId) {
  claim if history.tracks.get(thread)?.baseline is not none {
    history.ever_woke_more_in_trial(thread)
  }
}

// Two threads that each wake for over half of the jobs have to share one.
pub proof fn regulars_share_a_job(history: History, first: ThreadId, second: ThreadId) {
  require history.tracks.get(first)?.baseline is not none
  require history.tracks.get(second)?.baseline is not none

  claim history.woke_for_one_job(first, second)

  if history.tracks.get(first) is some(a)
      and a.baseline is some(a_level)
      and history.tracks.get(second) is some(b)
      and b.baseline is some(b_level) {
    share_a_round(a.trials, a_level, b.trials, b_level)
  }
}

proof fn share_a_round(a: [Counters], a_level: Int, b: [Counters], b_level: Int) {
  require a.size == b.size, count_up_to(a, a_level) + count_up_to(b, b_level) < a.size

  claim any round in 0..a.size {
    a[round].voluntary > a_level and b[round].voluntary > b_level
  }

  last = a.size - 1
  if a[last].voluntary <= a_level or b[last].voluntary <= b_level {
    share_a_round(a[..last], a_level, b[..last], b_level)
  }
}

// This adds up to more than 0 if a thread is above its baseline for most jobs.
spec fn History.lift(self, id: ThreadId, round: Int) -> Int {
  2 * Int(@is_lifted(id, round, in_trial: true)) - Int(@is_lifted(id, round, in_trial: false)) - 1
}

proof fn regular_is_lifted(history: History, id: ThreadId) {
  require history.tracks.get(id)?.baseline is not none

  claim range_list(0, history.round_count).sum(round => history.lift(id, round)) > 0

  if history.tracks.get(id) is some(track) and track.baseline is some(level) {
    prove every n in 0..=history.round_count {
      range_list(0, n).sum(round => history.lift(id, round))
        == count_up_to(track.controls[..n], level) - 2 * count_up_to(track.trials[..n], level)
    }
  }
}

// Jobs wake over half of the regulars that the background leaves asleep.
proof fn regulars_wake_over_half(history: History, regulars: [ThreadId], samples: [Sample]) {
  require every id in regulars { history.tracks.get(id)?.baseline is not none }
  require samples.size == history.round_count
  require every round, sample in samples {
    sample.trial == regulars.count(id => history.is_lifted(id, round, in_trial: true))
      and sample.control == regulars.count(id => history.is_lifted(id, round, in_trial: false))
  }

  claim regulars.size == 0
    or 2 * samples.sum(each => each.trial) - samples.sum(each => each.control)
      > regulars.size * samples.size

  rounds = range_list(0, history.round_count)
  prove every id in regulars { rounds.sum(round => history.lift(id, round)) > 0 } by {
    regular_is_lifted(history, id)
  }

  sum_by_rows_or_columns(
    regulars,
    rounds,
    (id, round) => history.lift(id, round),
    id => rounds.sum(round => history.lift(id, round)),
    round => regulars.sum(id => history.lift(id, round)),
  )
  prove every round, sample in samples {
    regulars.sum(id => history.lift(id, round)) == 2 * sample.trial - sample.control - regulars.size
  }

  prove rounds.sum(round => regulars.sum(id => history.lift(id, round)))
    == samples.sum(each => 2 * each.trial - each.control - regulars.size)
}

spec fn History.ever_woke(self, id: ThreadId) -> Bool {
  @tracks.get(id) is some(track)
    and ((any period in track.trials { period.voluntary > track.allowance })
      or any period in track.controls { period.voluntary > track.allowance })
}

proof fn sleepers_add_nothing(history: History, threads: [ThreadId], round: Int, in_trial: Bool) {
  claim threads
      .filter(id => history.ever_woke(id))
      .count(id => history.is_above_allowance(id, round, in_trial))
    == threads.count(id => history.is_above_allowance(id, round, in_trial))

  if threads.last() is some(last) {
    sleepers_add_nothing(history, threads[..threads.size - 1], round, in_trial)
  }
}

// Leaving out the threads that never woke changes no count.
proof fn active_threads_count_alike(history: History, threads: [ThreadId], active: [ThreadId]) {
  require active == threads.filter(id => history.ever_woke(id))

  claim history.wakeups_added(active) == history.wakeups_added(threads)

  prove every round in 0..history.round_count {
    history.added_in(active, round) == history.added_in(threads, round)
  } by {
    sleepers_add_nothing(history, threads, round, in_trial: true)
    sleepers_add_nothing(history, threads, round, in_trial: false)
  }
}

proof fn padding_adds_little(samples: [Sample], idle: [Idle], padded: [Sample]) {
  require idle.size == samples.size, padded.size == samples.size
  require every round, sample in samples {
    padded[round].trial <= sample.trial + Int(idle[round].trial)
      and padded[round].control == sample.control
  }

  claim padded.sum(each => each.trial) - padded.sum(each => each.control)
    <= samples.sum(each => each.trial)
      - samples.sum(each => each.control)
      + idle.count(each => each.trial)

  last = samples.size - 1
  if last >= 0 {
    padding_adds_little(samples[..last], idle[..last], padded[..last])
  }
}
