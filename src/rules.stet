// What's proved of whole runs: which pools are always found, and which are never blamed.
part of groups

// If a pool's background is steady and every job wakes two or more of it, enough trials find it.
pub proof fn steady_pool_is_found(survey: Survey, pool: [ThreadId], fewest: Int, most: Int) {
  require evidence.are_enough_trials(survey.history.round_count, fewest, most)
  require every thread in pool { survey.history.is_steady(thread) }
  require every round in 0..survey.history.round_count {
    fewest <= pool.count(thread => survey.history.woke_more_in_trial(thread, round)) <= most
  }

  claim if survey.woke_together(pool) returns is_found { is_found }

  samples = survey.history.samples(pool)
  prove every round in 0..samples.size { samples[round].control == 0 }
  prove every round in 0..samples.size { fewest <= samples[round].trial <= most }
  evidence.group_is_found(samples, fewest, most)
}

// Whatever the background, a pool is found if two of it are told of every job and woke in every
// trial, once each has slept through 26 control periods.
pub proof fn told_pair_is_found(
  survey: Survey,
  pool: [ThreadId],
  first: ThreadId,
  second: ThreadId,
) {
  require first != second, pool.has(first), pool.has(second)
  require survey.hears_of_every_job(first), survey.history.always_woke(first, 26)
  require survey.hears_of_every_job(second), survey.history.always_woke(second, 26)

  claim if survey.woke_together(pool) returns is_found { is_found }
}
