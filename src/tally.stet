// Adds up the groups of one run, and says how far off chance or the background could have put that.
import ./groups { Survey }
import ./history { History }
import ./report { Verdict }
import ./trials { ThreadId }
import ./waste { CpuTime }

// What a job wastes in a whole service. `wakeups` is the estimate of its needless wakeups, which
// could really be anything from `least` to `most`. All three are in hundredths.
pub data Total { wakeups: Size, least: Size, most: Size, cpu_time: CpuTime }
  where least <= wakeups <= most

pub type Tally = cleared | inconclusive | found(Total)

fn total_time(times: [CpuTime]) -> CpuTime {
  var total: Size = 0
  for time in times {
    :measured(ns) = time else return time
    total += ns
  }

  :measured(total)
}

// Returns the most of the threads that a job could be waking, in hundredths. A job's wakeup can
// take the place of a timer's, so a thread that seldom sleeps through a period counts in full.
fn most_woken(history: History, threads: [ThreadId]) -> Int {
  visible = threads.filter(id => not history.may_wake_for_every_job(id))
  (_, most) = history.woken_range(visible)
  100 * (threads.size - visible.size) + most
}

fn total_of(survey: Survey) -> Total {
  history = survey.history
  found = survey.find_groups()
  members = found.flat_map(group => group.members)
  needed = 100 * found.size
  wakeups = found.sum(group => history.woken_per_job(group.members) - 100)
  (least, _) = history.woken_range(members)

  // Finding one group doesn't show that there's no other, or that it has all of its threads.
  unmeasured = history.woken.count(id => not survey.threads.has(id))
  most = most_woken(history, members + survey.uncleared_beside(Set.of(members))) + 100 * unmeasured

  Total {
    wakeups,
    // A group is itself evidence that some wakeups are needless.
    least: min(wakeups, max(least - needed, 1)),
    most: max(wakeups, most - needed),
    cpu_time: total_time(found.map(group => history.wasted_per_job(group.members))),
  }
}

// `verdict` is that of the survey's report.
pub fn of(survey: Survey, verdict: Verdict) -> Tally {
  match verdict {
    :no_group => :cleared
    :inconclusive => :inconclusive
    :group_found => :found(total_of(survey))
  }
}
