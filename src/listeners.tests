// Draws services whose jobs are shared out among copies, each with a listener of its own.
import random
import ./report { Report, Style }
import ./sample_runs { Layout, Pool, Timer, Wakes, side_by_side, survey_of, watched }
import ./tally { Tally }

// The first `herds` of the copies are like `pool`, and the others wake one worker for each job.
data Copies {
  count: Int,
  herds: Int,
  pool: Pool,
  has_bell: Bool = false,  // A copy's workers all watch one more eventfd.
}

// `jobs` is how many jobs each copy got.
data Drawn { survey: Survey, jobs: List<Int>, report: Report, tally: Tally }

fn Copies.draw(self, trials: Int, edit rng: random.Rng) -> Drawn {
  reached = List.filled_by(trials, _ => rng.below(@count))
  survey = side_by_side(List.filled_by(@count, at => {
    pool = if at < @herds { @pool } else { Pool { ..@pool, wakes: :in_turn(1) } }
    one = pool.draw_copy(reached.map(each => each == at), edit rng)
    if not @has_bell { return one }
    survey_of(one.history, one.watched + [watched(99, List.filled_by(pool.workers, id => id + 1))])
  }))

  written = report.write(survey, [], 0, Style { entry_name: "port 80" })
  jobs = List.filled_by(@count, at => reached.count(each => each == at))
  Drawn { survey, jobs, report: written, tally: tally.of(survey, written.verdict) }
}

// The needless wakeups that the drawn jobs really had, in hundredths.
fn Copies.truth(self, run: Drawn) -> Int {
  100 * (@pool.workers - 1) * run.jobs[..@herds].sum() / run.jobs.sum()
}

// Returns the line that a report has under a copy's listener, if that isn't blamed.
fn Drawn.excuse_for(self, at: Int) -> Str? {
  unblamed = try @report.text.cut_text("Shared, but not blamed:\n").1
  after = try unblamed.cut_text("  port 80 (fd 5 in process {100 + at},").1
  (try after.lines().first_where(line => line.starts_with("    "))).trim()
}

test "however a quiet service's jobs are shared out, its waste is what they really had" {
  layout = each(Layout.epoll, :select, :dispatched)
  var rng = random.new(1)
  for (count, herds) in [(2, 2), (3, 3), (4, 4), (8, 8), (16, 16), (2, 1), (4, 3)] {
    for workers in [2, 3, 4, 8] {
      copies = Copies { count, herds, pool: Pool { workers, wakes: :all, timer: :quiet, layout } }
      for trials in [40, 40, 40, 200] {
        run = copies.draw(trials, edit rng)
        :found(total) = run.tally else panic("nothing was found in {copies}")
        expect (copies, (total.wakeups - copies.truth(run)).abs() <= 2 * count) == (copies, true)
      }
    }
  }
}

test "a quiet listener is the cause just if ten jobs woke its watchers together" {
  (count, herds) = each((2, 1), (4, 4), (4, 2), (8, 1), (8, 8), (16, 12))
  var rng = random.new(1)
  for workers in [2, 4, 8] {
    copies = Copies { count, herds, pool: Pool { workers, wakes: :all, timer: :quiet } }
    for trials in [10, 40, 40, 200] {
      run = copies.draw(trials, edit rng)
      for at, jobs in run.jobs {
        is_cause = run.report.text.contains("Cause: port 80 (fd 5 in process {100 + at},")
        expect is_cause == (at < herds and jobs >= 10)
      }

      members = run.survey.find_groups().flat_map(group => group.members)
      expect members.all(id => id < 100 * herds)
    }
  }
}

const timers: List<Timer> = [:quiet, :together(1000), :apart(1000), :random(500), :apart(100)]

test "whatever its timers, a herd's listener isn't called innocent, and nor is its service" {
  timer = each(timers)
  var rng = random.new(1), excused = 0
  for (count, herds) in [(4, 4), (4, 1), (16, 1), (16, 16)] {
    for workers in [2, 4, 8] {
      copies = Copies { count, herds, pool: Pool { workers, wakes: :all, timer } }
      for trials in [10, 40, 40, 200] {
        run = copies.draw(trials, edit rng)
        expect run.report.verdict is not :no_group
        for at in 0..herds {
          excused += Int(run.excuse_for(at) == "Its watchers weren't seen to wake together.")
        }
      }
    }
  }

  expect excused == 0
}

test "whatever its timers, the range nearly always has what an equal share of the jobs would waste" {
  timer = each(timers)
  var rng = random.new(1), found = 0, missed = 0
  for (count, herds) in [(2, 1), (4, 4), (4, 3), (8, 8)] {
    for workers in [2, 4, 8] {
      copies = Copies { count, herds, pool: Pool { workers, wakes: :all, timer } }
      for trials in [40, 40, 200, 200] {
        :found(total) = copies.draw(trials, edit rng).tally else continue
        found += 1
        missed += Int(not (total.least <= 100 * (workers - 1) * herds / count <= total.most))
      }
    }
  }

  expect found >= 20 and missed <= 1
}

test "if no listener has enough jobs, they're one group with no cause, or else inconclusive" {
  var rng = random.new(1)
  pool = Pool { workers: 3, wakes: :all, timer: :quiet }
  expect Copies { count: 16, herds: 16, pool }.draw(40, edit rng).report.text.contains(
    "  No cause is named, since too few jobs reached each of their listeners. Try more --trials.\n"
  )

  lone = Copies { count: 16, herds: 1, pool }.draw(40, edit rng)
  expect lone.tally == :inconclusive
  expect lone.excuse_for(0) == "Too few jobs reached it to tell. Try more --trials."
  expect lone.report.text.contains(
    "Inconclusive: too few jobs reached 1 of the 16 listeners to tell. Try more --trials.\n"
  )
}

test "the range allows for a large pool that no job happened to reach" {
  var rng = random.new(1)
  small = Pool { workers: 3, wakes: :all, timer: :quiet }.draw(40, edit rng)
  large =
    Pool { workers: 21, wakes: :all, timer: :quiet }.draw_copy(List.filled(40, false), edit rng)
  :found(total) = tally.of(side_by_side([small, large]), :group_found) else panic("it has a total")
  expect total.least == 200 and total.wakeups == 200 and total.most >= (200 + 2000) / 2
}

test "so it does for hundreds of small ones, and adds nothing if they're like those that were reached" {
  var rng = random.new(1)
  (workers, most) = each((2, 100), (3, 195))
  copies = List.filled_by(200, at => {
    pool = Pool { workers: if at < 10 { 2 } else { workers }, wakes: :all, timer: :quiet }
    pool.draw_copy(List.filled_by(10, round => round == at), edit rng)
  })

  :found(total) = tally.of(side_by_side(copies), :group_found) else panic("it has a total")
  expect total.wakeups == 100 and total.most == most
}

test "if fast timers hide the jobs that miss a group, its range allows for them, unless none can" {
  var rng = random.new(1)
  pool = Pool { workers: 8, wakes: :all, timer: :together(10) }
  (herds, allowed) = each((1, 100), (2, 0))
  survey = Copies { count: 2, herds, pool }.draw(200, edit rng).survey
  expect survey.waste_untold(survey.find_groups().map(group => group.members)) == allowed
}

test "copies that wake one worker for each job aren't blamed, and are cleared when quiet" {
  timer = each(timers)
  var rng = random.new(1)
  for (count, workers) in [(2, 8), (4, 1), (4, 4), (16, 2)] {
    copies = Copies { count, herds: 0, pool: Pool { workers, wakes: :all, timer } }
    for trials in [40, 40, 40, 200] {
      verdict = copies.draw(trials, edit rng).report.verdict
      expect verdict is not :group_found and (timer is not :quiet or verdict is :no_group)
    }
  }
}

test "nor are copies blamed whose watchers only look as if they'd all be woken" {
  pool = Pool { workers: each(2, 8), wakes: :latest, timer: each(timers) }
  var rng = random.new(1)
  for (count, trials) in [(4, 40), (4, 200), (16, 40), (16, 200)] {
    expect Copies { count, herds: count, pool }.draw(trials, edit rng).report.verdict
      is not :group_found
  }
}

test "copies that each hand a job from a dispatcher to one worker are cleared" {
  var rng = random.new(1)
  pool = Pool { workers: 4, wakes: :in_turn(1), timer: :quiet, layout: :cluster }
  expect Copies { count: 2, herds: 0, pool }.draw(40, edit rng).report.verdict == :no_group
}

// Returns the needless wakeups that a run is said to have, in hundredths.
fn Drawn.wakeups(self) -> Int? {
  match @tally {
    :cleared => 0
    :inconclusive => none
    :found(total) => Int(total.wakeups)
  }
}

test "several copies of any quiet pool are said to waste what one does" {
  (layout, has_bell) = (each(Layout.all), each(false, true))
  var rng = random.new(1)
  for (workers, wakes) in [
    (4, Wakes.first),
    (4, :in_turn(1)),
    (4, :in_turn(2)),
    (3, :all),
    (8, :all),
  ] {
    pool = Pool { workers, wakes, timer: :quiet, layout }
    alone = Copies { count: 1, herds: 1, pool, has_bell }.draw(40, edit rng).wakeups()
      else panic("one quiet copy is settled")

    for (count, trials) in [(2, 40), (3, 40), (4, 40), (4, 40), (4, 40), (8, 40), (4, 200)] {
      copies = Copies { count, herds: count, pool, has_bell }
      shared = copies.draw(trials, edit rng).wakeups()
      expect (copies, shared is some(wakeups) and (wakeups - alone).abs() <= 2 * count)
        == (copies, true)
    }
  }
}
