// Estimates the processor time of a group's needless wakeups, apart from its chores. A chore is
// whatever a thread computes now and then with or without a job.
import ./evidence { Sample }

// What one thread computed in a round's two periods, in nanoseconds beyond its steady background.
pub data Cost { trial: Int, control: Int }

// The processor time that a job wastes.
pub type CpuTime =
  | measured(ns: Size)
  | hidden      // The background was too heavy to tell.
  | unreported  // The kernel didn't say.

spec fn in_trials_between(rounds: [List<Cost>], over: Int, up_to: Int) -> Int {
  rounds.sum(costs => costs.count(cost => over < cost.trial <= up_to))
}

spec fn in_controls_between(rounds: [List<Cost>], over: Int, up_to: Int) -> Int {
  rounds.sum(costs => costs.count(cost => over < cost.control <= up_to))
}

// Whether jobs are seen to cause costs above a level. It takes little evidence for those up to four
// times the level, since letting in a chore of that size does little harm.
fn jobs_exceed(rounds: [List<Cost>], level: Int) -> Bool {
  spec near = in_trials_between(rounds, level, 4 * level)
  claim if near > 2 * in_controls_between(rounds, level, 8 * level) { result }
  claim if result {
    near > 2 * in_controls_between(rounds, level, 4 * level)
      or rounds.count(
        costs => costs.count(cost => cost.trial > level) > costs.count(cost => cost.control > level)
      ) >= 10
  }

  in_trials = rounds.sum(costs => costs.count(cost => level < cost.trial <= 4 * level))

  // If few trials have such a cost, it may be a job's, with a larger chore taken for the job.
  reach = if 2 * in_trials > rounds.size { 4 * level } else { 8 * level }
  in_controls = rounds.sum(costs => costs.count(cost => level < cost.control <= reach))

  prove every costs in rounds {
    costs.count(cost => level < cost.control <= 4 * level)
      <= costs.count(cost => level < cost.control <= 8 * level)
  }

  in_trials > 2 * in_controls or evidence.responds(rounds.map(costs => Sample {
    trial: costs.count(cost => cost.trial > level),
    control: costs.count(cost => cost.control > level),
  }))
}

// Returns a cost that's too low to be a chore's, unless nine tenths of the trials' costs are.
fn low_cost(rounds: [List<Cost>]) -> Int {
  claim result > 0

  spent = rounds.flat_map(costs => costs.filter_map(cost => Size.of(cost.trial)))
  max(evidence.floor_of(spent.filter(ns => ns > 0)), 1)
}

// Says that a level is reached by doubling a low cost for as long as jobs exceed it.
spec fn is_reached(rounds: [List<Cost>], level: Int) -> Bool {
  if level <= low_cost(rounds) { return level == low_cost(rounds) }
  level % 2 == 0 and jobs_exceed(rounds, level / 2) and is_reached(rounds, level / 2)
}

// Returns the cost above which a thread is taken to have done a chore. A fixed multiple of the
// median wouldn't do, since one wakeup can cost ten times as much as the next.
fn ceiling_of(rounds: [List<Cost>]) -> Int {
  claim result % 2 == 0 and is_reached(rounds, result / 2) and not jobs_exceed(rounds, result / 2)

  var level = low_cost(rounds)
  while jobs_exceed(rounds, level) { level *= 2 }

  2 * level
}

spec fn is_under(cost: Cost, ceiling: Int) -> Bool {
  max(cost.trial.abs(), cost.control.abs()) <= ceiling
}

// Leaves out a thread if either of its periods had a chore, so that the two stay a fair match.
fn without_chores(costs: [Cost], ceiling: Int) -> List<Cost> {
  claim result == costs.filter(cost => is_under(cost, ceiling))

  costs.filter(cost => -ceiling <= cost.trial <= ceiling and -ceiling <= cost.control <= ceiling)
}

// Leaves out the thread that did the job, which is taken to be the busiest that did no chore.
fn without_job(costs: [Cost], ceiling: Int) -> List<Cost> {
  claim if costs.all(cost => cost.trial > ceiling) {
    result.is_empty()
  } else {
    any job in costs {
      job.trial <= ceiling
        and (every cost in costs { cost.trial <= job.trial or cost.trial > ceiling })
        and every cost: Cost {
          result.count(each => each == cost)
            == if is_under(cost, ceiling) {
              costs.count(each => each == cost) - Int(cost == job)
            } else {
              0
            }
        }
    }
  }

  candidates = costs.filter(cost => cost.trial <= ceiling)
  busiest = candidates.find_max_by(cost => cost.trial) else return []
  spec job = candidates[busiest]
  others = candidates[..busiest] + candidates[busiest + 1..]
  prove costs.has(job) and every cost in costs { cost.trial <= job.trial or cost.trial > ceiling }

  prove every cost: Cost {
    candidates.count(each => each == cost)
      == if cost.trial <= ceiling { costs.count(each => each == cost) } else { 0 }
  }

  spec kept = others.filter(cost => is_under(cost, ceiling))
  prove every cost: Cost {
    kept.count(each => each == cost)
      == if is_under(cost, ceiling) { others.count(each => each == cost) } else { 0 }
  }

  without_chores(others, ceiling)
}

// Returns the costs of the threads that did neither the job nor a chore.
fn needless_costs(rounds: [List<Cost>]) -> List<Cost> {
  spec jobless = rounds.map(costs => without_job(costs, ceiling_of(rounds)))
  claim result
    == jobless.flat_map(costs => costs).filter(cost => is_under(cost, ceiling_of(jobless)))

  // A chore that costs more than a job has to go first, or it would be taken for the job. One that
  // costs less only stands out once the job has gone.
  job_ceiling = ceiling_of(rounds)
  others = rounds.map(costs => without_job(costs, job_ceiling))
  without_chores(others.flat_map(costs => costs), ceiling_of(others))
}

// Estimates what a job wastes among `size` threads, given each one's cost in each round.
//
// The estimate is only given if the background was under one thread's share of it in two fifths of
// the threads' control periods. Otherwise too little is left, and much of that is noise.
pub fn per_job(rounds: [List<Cost>], size: Int) -> CpuTime {
  spec kept = needless_costs(rounds)
  spec mean = kept.sum(cost => cost.trial - cost.control) / max(kept.size, 1)
  spec calm = rounds.sum(costs => costs.count(cost => cost.control < mean))
  claim if mean > 0 and 5 * calm >= 2 * rounds.sum(costs => costs.size) {
    result is :measured(ns) and ns == mean * (size - 1)
  } else {
    result is :hidden
  }

  // Noise is never given as no waste.
  claim if result is :measured(ns) { ns >= size - 1 }

  needless = needless_costs(rounds)
  if needless.is_empty() { return :hidden }
  share = needless.sum(cost => cost.trial - cost.control) / needless.size
  calm = rounds.sum(costs => costs.count(cost => cost.control < share))
  if share <= 0 or 5 * calm < 2 * rounds.sum(costs => costs.size) { return :hidden }
  :measured(Size(share * (size - 1)))
}
