import random
import ./history { History }
import ./sample_runs { Layout, Pool, Timer, Wakes, quiet_history, rounds_of, survey_of, watched }
import ./trials { Period, Round, Rounds }
import ./waits { Thread, Wait }

const pool: List<Int> = [1, 2, 3, 4]

fn report_on(survey: Survey) -> Report { write(survey, [], 0, Style { entry_name: "port 80" }) }

expect Verdict.all.map(verdict => (verdict, verdict.exit_code))
  == [(:no_group, 0), (:group_found, 1), (:inconclusive, 3)]

expect id_ranges([9, 3, 4, 5, 11, 12]) == "3-5, 9, 11-12"

test "a herd on the job's descriptor" {
  survey = survey_of(quiet_history(5, (_, id) => id < 5), [watched(0, pool), watched(1, pool)])
  style = Style { entry_name: "port 80", pools: [101], jobs_per_second: 500 }
  report = write(survey, [:still_busy, :other_traffic, :still_busy], 0, style)
  expect report.verdict == :group_found
  expect report.text == """
    Kept 20 of 23 trials, each with a control period.
      Discarded 2 because the service was still busy.
      Discarded 1 because someone else sent a job.
    Each job wakes about 4.0 of 5 threads, allowing for the background.

    Group 1: each job wakes 4.0 of 4 threads
      Threads: 1-4
      They woke together in 20 of 20 trials.
      Cause: port 80 (fd 5 in process 100, 4 watchers)
        4 registered it without EPOLLEXCLUSIVE. Add that flag, or give each its own.
      Waste, if the workers are idle and the same share of them wakes:
         pool  needless/job  CPU us/job  % of a core at 500 jobs/s
      (now) 4           3.0          30                        1.5
          101         100.0        1000                       50.0

    Shared, but not blamed:
      eventfd 1 (fd 5 in process 100, 4 watchers)
        Its watchers' wakeups are explained above.

    """
}

test "a warm-up adds a first line to any report, and changes nothing else" {
  (warm_up_jobs, count) = each((1, "1 job"), (50, "50 jobs"), (1_000_000, "1000000 jobs"))
  history = if each(true, false) {
    quiet_history(4, (_, _) => true)
  } else {
    History.of(Rounds.new())
  }

  survey = survey_of(history, [])
  cold = report_on(survey)
  expect cold.text.starts_with("Kept ")
  expect write(survey, [], 0, Style { entry_name: "port 80", warm_up_jobs })
    == Report { ..cold, text: "Warmed up with {count}.\n{cold.text}" }
}

test "without processor times, only the wakeups are projected" {
  var rounds = Rounds.new()
  for _ in 0..10 {
    rounds.add(Round {
      trial: Period { activity: Map.of(pool, id => (id, Counters { voluntary: 1 })) },
      control: Period { activity: Map.of(pool, id => (id, Counters {})) },
    })
  }

  lines = report_on(survey_of(History.of(rounds), [watched(0, pool)])).text
    .lines()
    .map(line => line.words().list().join(" "))
  expect lines.last_items(5) == ["(now) 4 3.0", "8 7.0", "16 15.0", "32 31.0", "64 63.0"]
}

test "a report on one of several sizes has no projected rows" {
  survey = survey_of(quiet_history(4, (_, _) => true), [watched(0, pool)])
  style = Style { entry_name: "port 80", pools: each([], [101]), projects_groups: false }
  expect write(survey, [], 0, style).text.lines().last_items(2) == [
    "     pool  needless/job  CPU us/job  % of a core at 100 jobs/s",
    "  (now) 4           3.0          30                        0.3",
  ]
}

test "a pool that takes turns, one of which has a timer" {
  rounds = rounds_of(
    4,
    (_, thread) => 2 * Int(thread == 1),
    (round, thread) => Int(thread == round % 4 + 1),
  )
  survey = survey_of(History.of(rounds), [watched(0, pool, :exclusive)])
  report = write(survey, [], 1, Style { entry_name: "port 80", lists_threads: true })
  expect report.verdict == :no_group
  expect report.text == """
    Kept 20 of 20 trials, each with a control period.
    Each job wakes about 1.0 of 4 threads, allowing for the background.

    No group of threads woke together.

    Shared, but not blamed:
      port 80 (fd 5 in process 100, 4 watchers)
        Its watchers weren't seen to wake together.

    Mean context switches in a period:
    thread  process  name    trial  control  allowance  preempted
         1      100  worker   2.25     2.00          2  0.00/0.00
         2      100  worker   0.25     0.00          0  0.00/0.00
         3      100  worker   0.25     0.00          0  0.00/0.00
         4      100  worker   0.25     0.00          0  0.00/0.00

    Note: 1 thread woke in most control periods. That can hide some of a job's wakeups.
    Note: left out 1 thread that came or went during the run.

    """
}

test "suspects and unlinked groups aren't given a cause" {
  history = quiet_history(4, (_, _) => true)
  suspected = report_on(survey_of(history, [watched(1, pool), watched(2, pool)])).text
  expect suspected.count("Suspect: eventfd") == 2 and not suspected.contains("Cause:")

  unlinked = report_on(survey_of(history, [], :poll)).text
  expect unlinked.contains("They sleep in poll or select.") and not unlinked.contains("Cause:")
}

test "a service isn't cleared without evidence" {
  expect report_on(survey_of(History.of(Rounds.new()), [])).verdict == :inconclusive

  unresponsive = quiet_history(4, (_, _) => false)
  expect report_on(survey_of(unresponsive, [watched(0, pool)])).verdict == :inconclusive

  occasional = quiet_history(4, (round, thread) => thread == 1 or round < 6)
  expect report_on(survey_of(occasional, [watched(each(0, 1), pool)])).verdict == :inconclusive
}

test "a job that's seen to wake the entry's watchers clears them, whatever other threads do" {
  // Thread 5 wakes in 11 control periods and no trial, which hides the jobs in the service's total.
  var rounds = Rounds.new()
  for round in 0..40 {
    rounds.add(Round {
      trial: Period {
        activity: Map.of(
          pool + [5],
          id => (id, Counters { voluntary: Int(id == round % 4 + 1 and round < 12) }),
        ),
      },
      control: Period {
        activity: Map.of(
          pool + [5],
          id => (id, Counters { voluntary: Int(id == 5 and round < 11) }),
        ),
      },
    })
  }

  expect report_on(survey_of(History.of(rounds), [watched(0, pool, :exclusive)])).verdict
    == :no_group
}

test "a worker that every job wakes is cleared, though its timer has raised its allowance" {
  var rounds = Rounds.new()
  for round in 0..60 {
    rounds.add(Round {
      trial: Period { activity: Map.of_pairs([(1, Counters { voluntary: 1 })]) },
      control: Period { activity: Map.of_pairs([(1, Counters { voluntary: Int(round < 40) })]) },
    })
  }

  expect report_on(survey_of(History.of(rounds), [watched(0, [1])])).verdict == :no_group
}

test "two workers that wake for every job aren't cleared when a timer wakes them too" {
  rounds = rounds_of(2, (round, _) => round % 2, (_, _) => 1)
  expect report_on(survey_of(History.of(rounds), [watched(0, [1, 2])])).verdict is not :no_group
}

test "with more trials, those two workers are found" {
  var rounds = rounds_of(2, (round, _) => round % 2, (_, _) => 1)
  for round in copy rounds.kept { rounds.add(round) }
  report = report_on(survey_of(History.of(rounds), [watched(0, [1, 2])]))
  expect report.verdict == :group_found
  expect report.text.contains("""
    Group 1: each job wakes 2.0 of 2 threads
      Threads: 1-2
      They woke together in 40 of 40 trials.
      Cause: port 80 (fd 5 in process 100, 2 watchers)
    """)
}

test "too little evidence either way says what to try" {
  // A timer wakes them all in 12 of the 20 rounds, and only the other 8 show anything.
  rounds = rounds_of(
    4,
    (round, _) => if round < 12 { 1 + round % 3 } else { 0 },
    (_, thread) => 9 * Int(thread == 1),
  )
  report = report_on(survey_of(History.of(rounds), [], each(Wait.poll, :futex, :other(230))))
  expect report.verdict == :inconclusive and not report.text.contains("No group")
  expect report.text.contains(
    "Inconclusive: there's too little evidence for or against a group. "
      + "Try more --trials, or a shorter --window.\n"
  )
}

test "a worker whose timer leaves it with no usual wait still counts with its pool" {
  var survey = survey_of(quiet_history(2, (_, _) => true), [], :poll)
  survey.threads[2] = Thread { process: 100, name: "worker", wait: :running }
  expect report_on(survey).verdict == :inconclusive
}

test "and the other half of its pair isn't cleared for being the entry's only watcher" {
  var survey = survey_of(quiet_history(2, (_, _) => true), [watched(0, [1])])
  survey.threads[2] = Thread { process: 100, name: "worker", wait: :running }
  expect report_on(survey).verdict == :inconclusive
}

test "a thread that's left out stops a service from being cleared, unless no trial woke it" {
  (switches, is_ended, verdict) = each(
    (1, false, Verdict.inconclusive),
    (0, true, Verdict.inconclusive),
    (0, false, Verdict.no_group),
  )

  // Thread 2 is only there for the last round.
  var rounds = rounds_of(1, (_, _) => 0, (_, _) => 1)
  var last = copy rounds.kept[0]
  last.control.activity[2] = Counters {}
  if is_ended {
    last.trial.ended = [2]
  } else {
    last.trial.activity[2] = Counters { voluntary: switches }
  }

  rounds.add(last)
  expect report_on(survey_of(History.of(rounds), [watched(0, [1])])).verdict == verdict
}

test "any run can be reported" (switches: [u8; 16], watchers: Set<u8>) {
  rounds = rounds_of(
    4,
    (round, thread) => switches[(round + thread) % 8] % 3,
    (round, thread) => switches[8 + (round * thread) % 8] % 2,
  )

  threads = pool.filter(id => watchers.has(u8(id)))
  objects: List<Watched> = if threads.is_empty() { [] } else { [watched(0, threads)] }
  report = report_on(survey_of(History.of(rounds), objects))
  expect (report.verdict is :group_found) == report.text.contains("Group 1")
}

// Counts the runs of a pool that get a verdict.
fn runs_with(verdict: Verdict, subject: Pool, trials: Int, runs: Int = 20) -> Int {
  var rng = random.new(1), count = 0
  for _ in 0..runs {
    count += Int(report_on(subject.draw(trials, edit rng)).verdict == verdict)
  }

  count
}

const timers: List<Timer> = [
  :together(1000),
  :together(100),
  :together(60),
  :together(33),
  :together(20),
  :apart(250),
  :apart(100),
  :staggered(100),
  :staggered(20),
  :restarted(100),
  :restarted(30),
  :random(100),
  :random(30),
  :random(5),
]

test "whatever its timers, a pool that wakes for every job isn't cleared" {
  timer = each(timers)
  for layout in Layout.all {
    for (workers, bystanders, job_sleeps) in [
      (2, 0, 1),
      (2, 0, 3),
      (2, 3, 1),
      (4, 0, 1),
      (8, 0, 3),
    ] {
      subject = Pool { workers, wakes: :all, timer, layout, job_sleeps, bystanders }
      for trials in [10, 20, 40, 200] {
        expect (subject, trials, runs_with(:no_group, subject, trials)) == (subject, trials, 0)
      }
    }
  }
}

test "nor is one in which each job wakes a different two" {
  subject = Pool {
    workers: each(3, 8),
    wakes: :in_turn(2),
    timer: each(timers),
    layout: :dispatched,
  }

  expect runs_with(:no_group, subject, each(40, 200)) == 0
}

test "nor is a pair whose jobs mostly take the place of a timeout" {
  subject = Pool {
    workers: 2,
    wakes: :all,
    timer: :restarted(60),
    layout: each(Layout.all),
    job_sleeps: 2,
  }

  expect runs_with(:no_group, subject, 40, runs: 100) == 0
}

test "nor is a pair that wakes together for only half of the jobs" {
  var rounds =
    rounds_of(2, (round, _) => round % 2, (round, thread) => Int(thread == 1 or round % 4 < 2))
  for _ in 0..2 {
    for round in copy rounds.kept { rounds.add(round) }
  }

  expect report_on(survey_of(History.of(rounds), [watched(0, [1, 2])])).verdict is not :no_group
}

test "nor is a pool that only a few jobs wake together, if its background never does" {
  (workers, timer) = each((2, Timer.quiet), (8, Timer.apart(1000)), (50, Timer.random(500)))
  subject = Pool { workers, wakes: :all_at_times(each(5, 10, 19)), timer, layout: each(Layout.all) }
  expect runs_with(:no_group, subject, each(40, 80)) == 0
}

test "an innocent pool is seldom doubted for its background's bursts, and not in a long run" {
  timer = each(Timer.together(1000), :together(2000), :apart(1000), :random(500), :random(100))
  subject = Pool { workers: each(2, 8, 50), wakes: :in_turn(1), timer }
  var rng = random.new(1)
  for (trials, runs, most) in [(40, 100, 10), (400, 20, 0)] {
    doubted = List
      .filled_by(runs, _ => report_on(subject.draw(trials, edit rng)).text)
      .count(text => text.contains("trials woke several"))
    expect doubted <= most
  }
}

test "whatever its timers, a pool that wakes one worker for each job isn't blamed" {
  timer = each(timers)
  var blamed = 0
  for wakes in [Wakes.first, :in_turn(1), :latest] {
    for layout in [Layout.epoll, :dispatched, :cluster] {
      for (workers, job_sleeps) in [(2, 1), (2, 2), (3, 5), (8, 1), (8, 2)] {
        subject = Pool { workers, wakes, timer, layout, job_sleeps }
        for trials in [40, 200] { blamed += runs_with(:group_found, subject, trials) }
      }
    }
  }

  expect blamed <= 3  // That's of 1,800 runs, and chance blames about one in a thousand.
}

test "a pool that wakes one worker for each job is cleared when quiet, and usually with a timer" {
  (wakes, layout) = each(
    (Wakes.first, Layout.epoll),
    (Wakes.in_turn(1), Layout.dispatched),
    (Wakes.in_turn(1), Layout.cluster),
  )
  subject = Pool { workers: each(2, 8), wakes, timer: :quiet, layout, job_sleeps: each(1, 3) }
  expect runs_with(:no_group, subject, 10) == 20
  for timer in [Timer.together(1000), :together(250), :apart(1000)] {
    expect runs_with(:no_group, Pool { ..subject, timer }, 40) >= 15
  }

  expect runs_with(:inconclusive, Pool { ..subject, timer: :together(25) }, 40) == 20

  for timer in [Timer.together(100), :together(60), :apart(250), :staggered(100)] {
    expect runs_with(:no_group, Pool { ..subject, timer }, 200) >= 15
  }
}

test "with enough trials, a pool that wakes for every job is found, even a pool of two" {
  timer = each(timers.filter(timer => timer != :random(5)) + [Timer.restarted(60)])
  var rng = random.new(1)
  for layout in Layout.all {
    // Behind a dispatcher, these timers make a pair look just like one worker that sleeps twice.
    is_masked = layout.has_dispatcher() and timer is :staggered(_) | :apart(100)
    for (workers, bystanders) in [(2, 0), (2, 3), (8, 0)] {
      if is_masked and workers == 2 { continue }
      subject = Pool { workers, wakes: :all, timer, layout, bystanders }
      survey = subject.draw(1000, edit rng)
      pool_ids = List.filled_by(workers, index => index + 1)
      expect (subject, survey.find_groups().map(group => group.members)) == (subject, [pool_ids])
      expect survey.history.woken_per_job(pool_ids) >= 90 * workers
      expect report_on(survey).verdict == :group_found
    }
  }
}

test "workers that take turns in select aren't blamed, however long the run" {
  subject = Pool { workers: each(2, 3), wakes: :in_turn(1), timer: each(timers), layout: :select }
  expect runs_with(:group_found, subject, 1000, runs: 2) == 0
}

test "a dispatcher that hands each job to one worker is cleared, though they all sleep in epoll" {
  history = quiet_history(5, (round, thread) => thread == 5 or thread == round % 4 + 1)
  report = report_on(survey_of(history, [watched(0, [5])] + pool.map(id => watched(id, [id]))))
  expect report.verdict == :no_group
  expect report.text.contains("Each job wakes about 2.0 of 5 threads")
}

test "it's cleared though it watches the workers' stop pipe too" {
  history = quiet_history(5, (round, thread) => thread == 5 or thread == round % 4 + 1)
  own = [watched(0, [5])] + pool.map(id => watched(id, [id]))
  report = report_on(survey_of(history, own + [watched(9, pool + [5])]))
  expect report.verdict == :no_group
  expect report.text.contains("Each job wakes about 2.0 of 5 threads")
  expect report.text.contains("""
    Shared, but not blamed:
      eventfd 9 (fd 5 in process 100, 5 watchers)
        Its watchers weren't seen to wake together.
    """)
}

test "whatever else a dispatcher watches, the verdict is the same and it's in no group" {
  subject = Pool {
    workers: each(2, 8),
    wakes: each(Wakes.first, :in_turn(1), :in_turn(2), :all_at_times(10), :all),
    timer: each(Timer.quiet, :together(250), :random(100), :together(25)),
    layout: :cluster,
  }

  var rng = random.new(1)
  var survey = subject.draw(40, edit rng)
  dispatcher = subject.workers + 1
  survey.watched.push(watched(99, List.filled_by(each(1, subject.workers), index => index + 1)))
  verdict = report_on(survey).verdict
  for at in reverse 1..survey.watched.size {
    survey.watched[at].watchers.append(watched(0, [dispatcher]).watchers)
    expect report_on(survey).verdict == verdict
    expect survey.find_groups().all(group => not group.members.has(dispatcher))
  }
}

test "a pair isn't cleared when a job's wakeup leaves a worker's count as its timer would have" {
  // Each job wakes both, but the second one's wakeup takes the place of a timeout's.
  first_timer = each(0, 2)
  rounds = rounds_of(
    2,
    (_, thread) => if thread == 1 { first_timer } else { 2 },
    (_, thread) => Int(thread == 1),
  )

  report = report_on(survey_of(History.of(rounds), [watched(each(0, 1), [1, 2])]))
  expect report.verdict == :inconclusive and report.text.contains("shorter --window")
}

test "two threads that woke in over nine tenths of the control periods need a shorter window" {
  (busy_rounds, is_refused) = each((20, true), (19, true), (18, false))
  rounds = rounds_of(
    each(3, 1000),
    (round, thread) => Int(thread <= 2 and round < busy_rounds),
    (_, thread) => Int(thread == 3),
  )

  report = report_on(survey_of(History.of(rounds), []))
  expect report.text.contains(
    "Inconclusive: two or more threads woke in nearly every control period, which can hide a group. "
      + "Try a shorter --window.\n"
  ) == is_refused
  expect not is_refused or report.verdict == :inconclusive
}

test "one fast timer doesn't stop a pool from being cleared if the kernel picks one for each job" {
  rounds = rounds_of(4, (_, thread) => 2 * Int(thread == 4), (_, thread) => Int(thread == 1))
  (manner, verdict) = each(
    (Manner.exclusive, Verdict.no_group),
    (Manner.blocking, Verdict.no_group),
    (Manner.own_epoll, Verdict.inconclusive),
  )

  var entry = watched(0, pool[1..], :exclusive)
  entry.watchers.append(watched(0, [1], manner).watchers)
  expect report_on(survey_of(History.of(rounds), [entry])).verdict == verdict
}

test "three trials that wake a quiet pool together are enough for doubt" {
  (workers, bursts) = (each(2, 8, 50), each(2, 3, 4))
  history = quiet_history(workers, (round, thread) => thread == 1 or round < bursts)
  everyone = history.tracks.keys()
  report =
    report_on(survey_of(history, if each(true, false) { [watched(0, everyone)] } else { [] }))
  if bursts == 2 {
    expect report.verdict == :no_group
  } else {
    expect report.verdict == :inconclusive
    expect report.text.contains(
      "Inconclusive: {bursts} trials woke several threads together, as no control period did. "
        + "Try more --trials, or a longer --warm-up.\n"
    )
  }
}

test "a run that needs both a shorter window and more trials asks for both" {
  rounds = rounds_of(4, (_, _) => 1, (round, thread) => Int(thread == 1 or round < 3))
  text = report_on(survey_of(History.of(rounds), [watched(0, pool)])).text
  expect text.contains("Try a shorter --window.") and text.contains("3 trials woke several")
}

// Reads the first group's processor time at today's size, in microseconds.
fn cpu_figure(report: Report) -> F64? {
  row = report.text.lines().first_where(line => line.contains("(now)")) else panic("no group")
  (try row.words().get(3)).to_float()
}

test "a little housekeeping doesn't cancel the cost of a herd" {
  // Each wakeup costs 10 us. In every third period, one worker also computes for 1 ms.
  periods = List.filled_by(80, number => Period {
    activity: Map.of(pool, id => {
      (wakeups, chores) = (number % 2, Int(number % 3 == 0 and id == number / 6 % 4 + 1))
      (id, Counters { voluntary: wakeups + chores, cpu_ns: wakeups * 10_000 + chores * 1_000_000 })
    }),
  })

  var rounds = Rounds.new()
  for pair in periods.chunks(2) { rounds.add(Round { control: pair[0], trial: pair[1] }) }
  expect cpu_figure(report_on(survey_of(History.of(rounds), [watched(0, pool)]))) == 30.0
}

// Returns what a job costs a pool with no timers, less its busiest worker, in microseconds.
fn quiet_us(subject: Pool) -> F64 {
  var rng = random.new(1)
  history = Pool { ..subject, timer: :quiet }.draw(70, edit rng).history
  wasted_ns = List.filled_by(70, round => {
    times = history.tracks.values().filter_map(track => track.trials[round].cpu_ns)
    times.sum() - (times.max() else 0)
  })

  F64(wasted_ns.sum()) / 70_000.0
}

// Returns the figures of 20 runs of a pool, as multiples of what its needless wakeups cost.
fn figures_of(subject: Pool, trials: Int) -> List<F64?> {
  true_us = quiet_us(subject)
  var rng = random.new(1)
  List
    .filled_by(20, _ => report_on(subject.draw(trials, edit rng)))
    .filter(report => report.verdict is :group_found)
    .map(report => cpu_figure(report).map(us => us / true_us))
}

fn close_runs(figures: [F64?]) -> Int {
  figures.count(figure => figure is some(ratio) and 0.5 <= ratio <= 2.0)
}

test "housekeeping in a minority of periods leaves the figure close, whatever the job's own work" {
  (workers, timer) = each(
    (2, Timer.random(500)),
    (2, Timer.apart(250)),
    (8, Timer.random(1000)),
    (8, Timer.together(1000)),
    (8, Timer.together(200)),
    (8, Timer.apart(1000)),
    (8, Timer.restarted(300)),
    (64, Timer.random(1000)),
  )

  for (job_us, chore_us) in [(60, 0), (60, 1000), (60, 20_000), (800, 1000), (5000, 1000)] {
    subject = Pool { workers, wakes: :all, timer, job_us, chore_us }
    for trials in [40, 200] {
      figures = figures_of(subject, trials)
      expect close_runs(figures) >= 18 and not figures.has(some(0.0))
    }
  }
}

test "the figure is an average over all jobs, including those that wake one worker" {
  (workers, wakes) =
    each((8, Wakes.all_at_times(10)), (50, Wakes.all_at_times(10)), (8, Wakes.in_turn(2)))

  subject = Pool {
    workers,
    wakes,
    timer: each(Timer.quiet, :random(2000)),
    layout: :dispatched,
    job_us: each(0, 60, 5000),
    chore_us: 1000,
  }

  expect close_runs(figures_of(subject, 200)) >= 18
}

test "whatever the background, a figure is near the truth or isn't given" {
  subject = Pool { workers: each(2, 8), wakes: :all, timer: each(timers), chore_us: 1000 }
  figures = figures_of(subject, each(40, 200)).filter_map(figure => figure)
  expect figures.count(ratio => ratio < 1.0 / 3.0 or ratio > 3.0) <= 2 and not figures.has(0.0)
}

test "a heavy background hides the processor time, and nothing else" {
  var rng = random.new(1)
  subject = Pool { workers: 8, wakes: :all, timer: :random(30), chore_us: 1000 }
  report = report_on(subject.draw(200, edit rng))
  expect report.verdict == :group_found and report.text.contains("Cause: port 80")
  expect cpu_figure(report) is none and report.text.contains("(now) 8           7.0\n")
  expect report.text.contains(
    "127.0\n  The background hid the processor time. Try a shorter --window, or slower timers.\n"
  )
}

test "a waste of under a microsecond isn't rounded to 0" {
  var rounds = Rounds.new()
  for _ in 0..10 {
    rounds.add(Round {
      trial: Period { activity: Map.of(pool, id => (id, Counters { voluntary: 1, cpu_ns: 100 })) },
      control: Period { activity: Map.of(pool, id => (id, Counters { cpu_ns: 0 })) },
    })
  }

  expect cpu_figure(report_on(survey_of(History.of(rounds), [watched(0, pool)]))) == 0.3
}

test "four listeners that share the jobs out are found in the default trials" {
  // They get 14, 11, 8 and 7 of the jobs.
  reached = List.filled(14, 0) + List.filled(11, 1) + List.filled(8, 2) + List.filled(7, 3)
  history = quiet_history(16, (round, id) => (id - 1) / 4 == reached[round], trials: 40)
  listeners = List.filled_by(4, at => watched(at, pool.map(id => 4 * at + id)))
  survey = Survey { ..survey_of(history, listeners), entry: listeners.map(each => each.object) }
  expect report_on(survey).text.contains("""
    Group 1: each job wakes 4.0 of 16 threads
      Threads: 1-16
      They woke together in 40 of 40 trials.
      Cause: port 80 (fd 5 in process 100, 4 watchers)
        4 registered it without EPOLLEXCLUSIVE. Add that flag, or give each its own.
      Cause: port 80 (fd 5 in process 100, 4 watchers)
        4 registered it without EPOLLEXCLUSIVE. Add that flag, or give each its own.
      Waste, if the workers are idle and the same share of them wakes:
          pool  needless/job  CPU us/job  % of a core at 100 jobs/s
      (now) 16           3.0          30                        0.3
    """)

  expect report_on(survey).text.ends_with("""
    Shared, but not blamed:
      port 80 (fd 5 in process 100, 4 watchers)
        Too few jobs reached it to tell. Try more --trials.
      port 80 (fd 5 in process 100, 4 watchers)
        Too few jobs reached it to tell. Try more --trials.

    """)
}
