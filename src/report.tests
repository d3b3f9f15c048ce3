import ./history { History }
import ./sample_runs { quiet_history, rounds_of, survey_of, watched }
import ./trials { Rounds }

const pool: List<Int> = [1, 2, 3, 4]

fn report_on(survey: Survey) -> Report { write(survey, [], 0, Style { entry_name: "port 80" }) }

expect id_ranges([9, 3, 4, 5, 11, 12]) == "3-5, 9, 11-12"

test "a herd on the job's descriptor" {
  survey = survey_of(quiet_history(5, (_, id) => id < 5), [watched(0, pool), watched(1, pool)])
  style = Style { entry_name: "port 80", pools: [101], jobs_per_second: 500 }
  report = write(survey, [:still_busy, :other_traffic, :still_busy], 0, style)
  expect report.verdict == :group_found
  expect report.text == """
    Kept 20 of 23 trials, each with a control period.
      Discarded 2 because the service was still busy.
      Discarded 1 because someone else sent a job.
    Each job wakes about 4.0 of 5 threads, allowing for the background.

    Group 1: each job wakes 4.0 of 4 threads
      Threads: 1-4
      They woke together in 20 of 20 trials.
      Cause: port 80 (fd 5 in process 100, 4 watchers)
        4 registered it without EPOLLEXCLUSIVE. Add that flag, or give each its own.
      Waste, if the workers are idle and the same share of them wakes:
         pool  needless/job  CPU us/job  % of a core at 500 jobs/s
      (now) 4           3.0          30                        1.5
          101         100.0        1000                       50.0

    Shared, but not blamed:
      eventfd 1 (fd 5 in process 100, 4 watchers)
        Its watchers' wakeups are explained above.

    """
}

test "a pool that takes turns, with a timer" {
  rounds = rounds_of(4, (_, _) => 2, (round, thread) => Int(thread == round % 4 + 1))
  survey = survey_of(History.of(rounds), [watched(0, pool, :exclusive)])
  report = write(survey, [], 1, Style { entry_name: "port 80", lists_threads: true })
  expect report.verdict == :no_group
  expect report.text == """
    Kept 20 of 20 trials, each with a control period.
    Each job wakes about 1.0 of 4 threads, allowing for the background.

    No group of threads woke together.

    Shared, but not blamed:
      port 80 (fd 5 in process 100, 4 watchers)
        Its watchers weren't seen to wake together.

    Mean context switches in a period:
    thread  process  name    trial  control  allowance  preempted
         1      100  worker   2.25     2.00          2  0.00/0.00
         2      100  worker   2.25     2.00          2  0.00/0.00
         3      100  worker   2.25     2.00          2  0.00/0.00
         4      100  worker   2.25     2.00          2  0.00/0.00

    Note: 4 threads woke in most control periods. That can hide some of a job's wakeups.
    Note: left out 1 thread that came or went during the run.

    """
}

test "suspects and unlinked groups aren't given a cause" {
  history = quiet_history(4, (_, _) => true)
  suspected = report_on(survey_of(history, [watched(1, pool), watched(2, pool)])).text
  expect suspected.count("Suspect: eventfd") == 2 and not suspected.contains("Cause:")

  unlinked = report_on(survey_of(history, [], :poll)).text
  expect unlinked.contains("They sleep in poll or select.") and not unlinked.contains("Cause:")
}

test "a service isn't cleared without evidence" {
  expect report_on(survey_of(History.of(Rounds.new()), [])).verdict == :inconclusive

  unresponsive = quiet_history(4, (_, _) => false)
  expect report_on(survey_of(unresponsive, [watched(0, pool)])).verdict == :inconclusive

  occasional = quiet_history(4, (round, thread) => thread == 1 or round < 6)
  expect report_on(survey_of(occasional, [watched(each(0, 1), pool)])).verdict == :inconclusive
}

test "two workers that wake for every job aren't cleared when a timer wakes them too" {
  rounds = rounds_of(2, (round, _) => round % 2, (_, _) => 1)
  expect report_on(survey_of(History.of(rounds), [watched(0, [1, 2])])).verdict is not :no_group
}

test "any run can be reported" (switches: [u8; 16], watchers: Set<u8>) {
  rounds = rounds_of(
    4,
    (round, thread) => switches[(round + thread) % 8] % 3,
    (round, thread) => switches[8 + (round * thread) % 8] % 2,
  )

  threads = pool.filter(id => watchers.has(u8(id)))
  objects: List<Watched> = if threads.is_empty() { [] } else { [watched(0, threads)] }
  report = report_on(survey_of(History.of(rounds), objects))
  expect (report.verdict is :group_found) == report.text.contains("Group 1")
}
