import random
import ./report { Style }
import ./sample_runs { Layout, Pool, Timer, quiet_history, rounds_of, survey_of, watched }
import ./trials { Counters, Period, Round, Rounds }
import ./projection

fn tally_of(survey: Survey) -> Tally {
  of(survey, report.write(survey, [], 0, Style { entry_name: "port 80" }).verdict)
}

// Returns the least, the estimate and the most, for a survey that has a group.
fn range_of(survey: Survey) -> (Int, Int, Int) {
  :found(total) = tally_of(survey) else panic("no group was found")
  (total.least, total.wakeups, total.most)
}

expect total_time([:measured(30), :measured(12)]) == :measured(42)
expect total_time([:measured(30), :hidden]) == :hidden
expect total_time([:unreported, :unreported]) == :unreported

test "a run without a group has no total" {
  in_turn = quiet_history(4, (round, id) => id == round % 4 + 1)
  expect tally_of(survey_of(in_turn, [watched(0, [1, 2, 3, 4], :exclusive)])) == :cleared
  expect tally_of(survey_of(quiet_history(4, (_, _) => false), [])) == :inconclusive
}

test "a quiet service's groups add up exactly, each with one thread that's needed" {
  objects = [watched(0, [1, 2, 3, 4]), watched(1, [5, 6, 7])]
  expect tally_of(survey_of(quiet_history(8, (_, id) => id < 8), objects))
    == :found(Total { wakeups: 500, least: 500, most: 500, cpu_time: :measured(50_000) })
}

test "a job that goes to one of two herds needs one thread, and not two" {
  history = quiet_history(12, (round, id) => (id - 1) / 6 == round % 2, trials: 60)
  objects = [watched(1, [1, 2, 3, 4, 5, 6]), watched(2, [7, 8, 9, 10, 11, 12])]
  expect tally_of(survey_of(history, objects))
    == :found(Total { wakeups: 500, least: 500, most: 500, cpu_time: :measured(50_000) })
}

// How many of each of three pools of six a job wakes.
type Woken = Int where 0 <= it <= 6
type Jobs = List<[Woken; 3]> where 1 <= it.size <= 5

test "whomever jobs wake, the waste is all that each woke of a group but one" (jobs: Jobs) {
  history = quiet_history(
    18,
    (round, id) => (id - 1) % 6 < jobs[round % jobs.size][(id - 1) / 6],
    trials: 120,
  )

  survey = survey_of(
    history,
    List.filled_by(3, pool => watched(pool + 1, List.filled_by(6, at => 6 * pool + at + 1))),
  )

  :found(total) = tally_of(survey) else return
  groups = survey.find_groups()
  needless = groups.map(group => jobs.sum(job => {
    max(group.members.count(id => (id - 1) % 6 < job[(id - 1) / 6]) - 1, 0)
  }))

  // Each group's figures are in whole hundredths.
  truth = 100 * needless.sum() / jobs.size
  expect (total.wakeups - truth).abs() <= 2 * groups.size
  expect total.least <= truth + 1 and truth <= total.most + 1

  for at, group in groups {
    now = projection.project(history, group.members, [], is_fixed: false)[0]
    expect (now.wakeups - 100 * needless[at] / jobs.size).abs() <= 2
    expect now.cpu_ns is some(ns) and (ns - 10_000 * needless[at] / jobs.size).abs() <= 18
  }
}

test "the worker that a job needs doesn't widen the range of its helpers' group" {
  is_in_turn = each(false, true)
  history =
    quiet_history(6, (round, id) => id > 4 or id == if is_in_turn { round % 4 + 1 } else { 1 })
  objects = [watched(0, [1, 2, 3, 4], :exclusive), watched(1, [5, 6])]
  expect range_of(survey_of(history, objects)) == (100, 100, 100)
}

test "jobs that differ give three standard errors either way" {
  // Jobs wake 3 and 5 in turn, so the standard error is the root of 1/19.
  history = quiet_history(6, (round, id) => id <= 3 + 2 * (round % 2))
  expect range_of(survey_of(history, [watched(0, [1, 2, 3, 4, 5, 6])])) == (231, 300, 369)
}

test "a group's threads with fast timers may all be waking" {
  rounds = rounds_of(6, (_, id) => 2 * Int(id > 2), (_, id) => Int(id <= 2))
  expect range_of(survey_of(History.of(rounds), [watched(0, [1, 2, 3, 4, 5, 6])]))
    == (100, 100, 500)
}

test "so may threads outside the groups, unless one is linked to no other that wakes" {
  (timed, is_linked, most) = each((3, true, 400), (3, false, 400), (1, true, 200), (1, false, 100))
  rounds = rounds_of(2 + timed, (_, id) => 2 * Int(id > 2), (_, id) => Int(id <= 2))
  survey =
    survey_of(History.of(rounds), [watched(0, [1, 2])], if is_linked { :epoll(4) } else { :futex })
  expect range_of(survey) == (100, 100, most)
}

test "so may a pool that too few jobs woke for it to be found" {
  history = quiet_history(22, (round, id) => id <= 2 or round < 3)
  (least, wakeups, most) = range_of(survey_of(history, [watched(0, [1, 2])]))
  expect least == 100 and wakeups == 100 and most >= 400
}

test "so may threads that came or went" {
  var rounds = Rounds.new()
  for round in 0..20 {
    rounds.add(Round {
      trial: Period {
        activity: Map.of([1, 2], id => (id, Counters { voluntary: 1 })),
        ended: if round < 3 { [10 + round] } else { [] },
      },
      control: Period { activity: Map.of([1, 2], id => (id, Counters {})) },
    })
  }

  expect range_of(survey_of(History.of(rounds), [watched(0, [1, 2])])) == (100, 100, 400)
}

const timers: List<Timer> = [
  :quiet,
  :together(1000),
  :together(60),
  :together(20),
  :apart(250),
  :staggered(100),
  :restarted(100),
  :restarted(30),
  :random(100),
  :random(30),
  :random(5),
]

test "whatever its timers, a herd's true waste is in the range" {
  timer = each(timers)
  var rng = random.new(1)
  for layout in Layout.all {
    for workers in [2, 4, 16] {
      subject = Pool { workers, wakes: :all, timer, layout }
      for trials in [10, 40, 40, 40, 200] {
        :found(total) = tally_of(subject.draw(trials, edit rng)) else continue
        expect (subject, total.least <= 100 * (workers - 1) <= total.most) == (subject, true)
      }
    }
  }
}

test "and so nearly always is that of a pool in which each job wakes a different few" {
  var rng = random.new(1), found = 0, missed = 0
  for timer in timers {
    subject = Pool { workers: 12, wakes: :in_turn(4), timer }
    for _ in 0..40 {
      :found(total) = tally_of(subject.draw(60, edit rng)) else continue
      found += 1
      missed += Int(not (total.least <= 300 <= total.most))
    }
  }

  expect found > 200 and 100 * missed <= found
}
