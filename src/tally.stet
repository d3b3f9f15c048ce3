// Adds up the groups of one run, and says how far off chance or the background could have put that.
import ./groups { Survey }
import ./history { History }
import ./report { Verdict }
import ./trials { ThreadId }
import ./waste { CpuTime }

// What a job wastes in a whole service. `wakeups` is the estimate of its needless wakeups, which
// could really be anything from `least` to `most`. All three are in hundredths.
pub data Total { wakeups: Size, least: Size, most: Size, cpu_time: CpuTime }
  where least <= wakeups <= most

pub type Tally = cleared | inconclusive | found(Total)

fn total_time(times: [CpuTime]) -> CpuTime {
  claim (result is :measured(_)) == every time in times { time is :measured(_) }
  claim if result is :measured(ns) {
    ns == times.sum(time => if time is :measured(each) { each } else { 0 })
  }

  var total: Size = 0
  for time in times {
    :measured(ns) = time else return time
    total += ns
  }

  :measured(total)
}

// Returns the most of the threads that a job could be waking, in hundredths. A job's wakeup can
// take the place of a timer's, so a thread that seldom sleeps through a period counts in full.
fn most_woken(history: History, threads: [ThreadId], groups: [List<ThreadId>]) -> Int {
  claim result >= 100 * threads.count(id => history.always_woke(id, 0) or history.seldom_rested(id))

  visible = threads.filter(id => not history.may_wake_for_every_job(id))
  (_, most) = history.woken_range(visible, groups)
  100 * (threads.size - visible.size) + most
}

fn total_of(survey: Survey) -> Total {
  spec groups = survey.find_groups()
  claim result.wakeups == groups.sum(group => survey.history.needless_per_job(group.members))

  // Whatever the background, the range allows for each of these that woke in every trial, or in
  // nearly every control period.
  spec placed = groups.flat_map(group => group.members)
  spec suspects = placed + survey.uncleared_beside(Set.of(placed)).keys()
  claim result.most + 100 * groups.size
    >= 100
      * suspects.count(id => survey.history.always_woke(id, 0) or survey.history.seldom_rested(id))

  history = survey.history
  found = survey.find_groups()
  pools = found.map(group => group.members)
  members = found.flat_map(group => group.members)
  needed = 100 * found.size
  wakeups = found.sum(group => history.needless_per_job(group.members))
  (least, _) = history.woken_range(members, pools)

  // Finding one group doesn't show that there's no other, or that it has all of its threads.
  unmeasured = history.woken.count(id => not survey.threads.has(id))
  uncleared = survey.uncleared_beside(Set.of(members))
  most = most_woken(history, members + uncleared.keys(), pools)
    + 100 * unmeasured
    + survey.waste_untold(pools)

  Total {
    wakeups,
    // A group is itself evidence that some wakeups are needless.
    least: min(wakeups, max(least - needed, 1)),
    most: max(wakeups, most - needed),
    cpu_time: total_time(found.map(group => history.wasted_per_job(group.members))),
  }
}

// `verdict` is that of the survey's report.
pub fn of(survey: Survey, verdict: Verdict) -> Tally {
  match verdict {
    :no_group => :cleared
    :inconclusive => :inconclusive
    :group_found => :found(total_of(survey))
  }
}
