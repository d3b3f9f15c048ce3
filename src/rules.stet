// What's proved of whole runs: which pools are always found, and which are never blamed.
part of groups

// If a pool's background is steady and every job wakes two or more of it, enough trials find it.
pub proof fn steady_pool_is_found(survey: Survey, pool: [ThreadId], fewest: Int, most: Int) {
  require evidence.are_enough_trials(survey.history.round_count, fewest, most)
  require every thread in pool { survey.history.is_steady(thread) }
  require every round in 0..survey.history.round_count {
    fewest <= pool.count(thread => survey.history.woke_more_in_trial(thread, round)) <= most
  }

  claim if survey.woke_together(pool) returns is_found { is_found }

  prove survey.history.every_trial_woke(pool)

  samples = survey.history.samples(pool)
  evidence.group_is_found(samples, fewest, most)
}

// Whatever the background, a pool is found if two of it are told of every job and woke in every
// trial, once each has slept through 26 control periods.
pub proof fn told_pair_is_found(
  survey: Survey,
  pool: [ThreadId],
  first: ThreadId,
  second: ThreadId,
) {
  require first != second, pool.has(first), pool.has(second)
  require survey.hears_of_every_job(first), survey.history.always_woke(first, 26)
  require survey.hears_of_every_job(second), survey.history.always_woke(second, 26)

  claim if survey.woke_together(pool) returns is_found { is_found }

  prove survey.is_told_regular(first) and survey.is_told_regular(second)
}

// Whatever wakes a pool in trials and control periods alike, it isn't blamed if only one of its
// threads ever slept more often in a trial than in the control period beside it.
pub proof fn background_is_never_blamed(survey: Survey, pool: [ThreadId]) {
  require pool.count(thread => survey.history.ever_woke_more_in_trial(thread)) <= 1

  claim if survey.woke_together(pool) returns is_blamed { not is_blamed }

  prove every round in 0..survey.history.round_count {
    pool.count(thread => survey.history.woke_more_in_trial(thread, round))
      <= pool.count(thread => survey.history.ever_woke_more_in_trial(thread))
  }

  prove survey.history.trials_that_woke_two(pool) == 0
  prove every first in pool {
    every second in pool {
      first == second or not survey.history.woke_for_one_job(first, second)
    }
  } by {
    history.regular_woke_more(survey.history, first)
    history.regular_woke_more(survey.history, second)
  }
}

// Nor is a pool with a steady background, if each job wakes just one of it.
pub proof fn taking_turns_is_never_blamed(survey: Survey, pool: [ThreadId]) {
  require every thread in pool { survey.history.is_steady(thread) }
  require every round in 0..survey.history.round_count {
    pool.count(thread => survey.history.woke_more_in_trial(thread, round)) <= 1
  }

  claim if survey.woke_together(pool) returns is_blamed { not is_blamed }

  prove every first in pool {
    every second in pool {
      if survey.history.woke_for_one_job(first, second) {
        any round in 0..survey.history.round_count {
          survey.history.woke_more_in_trial(first, round)
            and survey.history.woke_more_in_trial(second, round)
        }
      }
    }
  }

  prove every round in 0..survey.history.round_count {
    every first in pool {
      every second in pool {
        first == second
          or not survey.history.woke_more_in_trial(first, round)
          or not survey.history.woke_more_in_trial(second, round)
      }
    }
  }

  prove not survey.shows_a_herd(pool)
}
