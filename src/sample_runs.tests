// Builds measurements for tests.
import random
import ./groups { Survey }
import ./history { History }
import ./trials { Counters, Period, Round, Rounds }
import ./waits { Look, Thread, Wait }
import ./watchers { Manner, Object, Watched, Watcher }

fn period(thread_count: Int, switches: fn(Int) -> Size) -> Period {
  Period {
    activity: Map.of_pairs(List.filled_by(thread_count, index => {
      voluntary = switches(index + 1)
      (index + 1, Counters { voluntary, cpu_ns: voluntary * 10_000 })
    })),
  }
}

// Returns rounds for threads that are numbered from 1. Both functions take a round and a thread,
// and return a number of switches. Each switch costs 10 microseconds.
pub fn rounds_of(
  thread_count: Int,
  background: fn(Int, Int) -> Size,
  job: fn(Int, Int) -> Size,
  trials: Int = 20,
) -> Rounds {
  var rounds = Rounds.new()
  for round in 0..trials {
    rounds.add(Round {
      trial: period(thread_count, thread => background(round, thread) + job(round, thread)),
      control: period(thread_count, thread => background(round, thread)),
    })
  }

  rounds
}

// The same, for a service with no background, where `wakes` says whom a round's job wakes.
pub fn quiet_history(thread_count: Int, wakes: fn(Int, Int) -> Bool, trials: Int = 20) -> History {
  History.of(rounds_of(thread_count, (_, _) => 0, (round, id) => Int(wakes(round, id)), trials))
}

// An eventfd, which each of the threads watches as its descriptor 5.
pub fn watched(id: Int, threads: [Int], manner: Manner = :own_epoll) -> Watched {
  Watched {
    object: :eventfd(id),
    watchers: threads.map(thread => Watcher { thread, process: 100, descriptor: 5, manner }),
  }
}

// Jobs come in through eventfd 0. Threads that watch nothing sleep in `wait`.
pub fn survey_of(history: History, objects: List<Watched>, wait: Wait = :futex) -> Survey {
  threads = Map.of(history.tracks.keys(), id => {
    is_watcher = objects.any(object => object.threads().has(id))
    (id, Thread { process: 100, name: "worker", wait: if is_watcher { :epoll(4) } else { wait } })
  })

  Survey { history, threads, watched: objects, entry: [:eventfd(0)] }
}

// What wakes a worker when there's no job. Each has a period in milliseconds.
pub type Timer =
  | quiet
  | together(Int)   // All the workers' timers fire at once.
  | apart(Int)      // Each has a phase of its own.
  | staggered(Int)  // Their phases are evenly spread.
  | restarted(Int)  // A timeout, which a job's wakeup starts again.
  | random(Int)     // Each wait has an exponential timeout with this mean.

// Whom a job wakes. The first of them does it.
pub type Wakes =
  | all
  | first
  | in_turn(Int)  // This many, and the next job wakes the ones after them.
  | all_at_times(Int)  // All of them for one job in this many, and otherwise one in turn.
  | latest  // The one whose timer fired last, as with an epoll instance that a fork shares.

// How the workers hear of a job.
pub type Layout =
  | epoll       // They watch the entry.
  | select      // They watch the entry, but /proc doesn't show it.
  | dispatched  // They sleep on futexes, and one more thread watches the entry.
  | cluster     // Each watches a descriptor of its own, and so sleeps like that thread.

pub fn Layout.has_dispatcher(self) -> Bool { self is :dispatched | :cluster }

pub data Pool {
  workers: Int,
  wakes: Wakes,
  timer: Timer,
  layout: Layout = :epoll,
  job_sleeps: Size = 1,  // How often the worker that does a job goes to sleep.
  bystanders: Int = 0,   // Threads that sleep like the workers and have timers, but take no jobs.
  job_us: Size = 60,     // How long a job computes.
  chore_us: Size = 0,    // How long a worker computes each time its timer fires.
}

const window_ms = 50.5  // A real period runs a little over.

// What a wakeup costs, as measured on a real herd. The first on each core costs the most.
const wakeup_us = [3, 25, 5, 41, 4, 12, 8]

// Returns how long each thread's timer has to go, at a moment that's picked at random.
fn Pool.times_to_go(self, phases: [F64], edit rng: random.Rng) -> List<F64> {
  now = rng.float()
  List.filled_by(phases.size, index => {
    (ms, phase) = match @timer {
      :quiet => return F64.infinity()
      :random(mean) => return -F64(mean) * (1.0 - rng.float()).ln()
      :together(ms) => (ms, now)
      // A job that wakes them all lines their timeouts up.
      :restarted(ms) if @wakes is :all and index < @workers => (ms, now)
      :apart(ms) | :restarted(ms) => (ms, now + phases[index])
      :staggered(ms) => (ms, now + F64(index) / F64(phases.size))
    }

    F64(ms) * (phase - phase.floor())
  })
}

fn Timer.firings(self, first_ms: F64, edit rng: random.Rng) -> Size {
  var count: Size = 0, at = first_ms
  while at < window_ms {
    count += 1
    at += match self {
      :quiet => F64.infinity()
      :random(mean) => -F64(mean) * (1.0 - rng.float()).ln()
      :together(ms) | :apart(ms) | :staggered(ms) | :restarted(ms) => F64(ms)
    }
  }

  count
}

fn Pool.draw_period(
  self,
  round: Int,
  has_job: Bool,
  phases: [F64],
  edit rng: random.Rng,
) -> Period {
  to_go = @times_to_go(phases, edit rng)
  woken: List<Int> = match @wakes {
    _ if not has_job => []
    :all => List.filled_by(@workers, index => index)
    :first => [0]
    :in_turn(few) => List.filled_by(few, at => (round * few + at) % @workers)
    :all_at_times(jobs) if round % jobs == 0 => List.filled_by(@workers, at => at)
    :all_at_times(_) => [round % @workers]
    :latest => [to_go[..@workers].find_max_by(ms => ms) else panic("a pool has workers")]
  }

  counters = List.filled_by(to_go.size + Int(@layout.has_dispatcher()), index => {
    if index == to_go.size { return Counters { voluntary: Int(has_job), cpu_ns: 0 } }
    is_woken = woken.has(index)
    first_ms = if is_woken and @timer is :restarted(ms) { F64(ms) } else { to_go[index] }
    firings = @timer.firings(first_ms, edit rng)
    (sleeps, work_us) = if woken.first() == index {
      (@job_sleeps, @job_us)
    } else {
      (Int(is_woken), 0)
    }

    wakeups_us = (firings + Int(is_woken)) * wakeup_us[(round + index) % wakeup_us.size]
    Counters {
      voluntary: firings + sleeps,
      cpu_ns: 1000 * (wakeups_us + firings * @chore_us + work_us),
    }
  })

  Period { activity: Map.of_pairs(List.filled_by(counters.size, at => (at + 1, counters[at]))) }
}

// Draws a run. The workers are numbered from 1, and then come the bystanders and any dispatcher.
pub fn Pool.draw(self, trials: Int, edit rng: random.Rng) -> Survey {
  @draw_copy(List.filled(trials, true), edit rng)
}

// The same, for one of several copies. `is_reached` says which rounds' jobs come to this one.
pub fn Pool.draw_copy(self, is_reached: [Bool], edit rng: random.Rng) -> Survey {
  phases = List.filled_by(@workers + @bystanders, _ => rng.float())
  var rounds = Rounds.new()
  for round, has_job in is_reached {
    trial = @draw_period(round, has_job, phases, edit rng)
    rounds.add(Round { trial, control: @draw_period(round, has_job: false, phases, edit rng) })
  }

  history = History.of(rounds)
  manner: Manner = match @wakes {
    :all => :own_epoll
    :latest => :own_edge_epoll
    :first | :in_turn(_) | :all_at_times(_) => :exclusive
  }

  match @layout {
    :epoll => survey_of(history, [watched(0, List.filled_by(@workers, index => index + 1), manner)])
    :select => survey_of(history, [], :poll)
    :dispatched => survey_of(history, [watched(0, [phases.size + 1], :blocking)])
    :cluster => survey_of(
      history,
      [watched(0, [phases.size + 1])]
        + List.filled_by(phases.size, at => watched(at + 1, [at + 1])),
    )
  }
}

// Joins copies into one service, in which each has a listener. Their threads and descriptors are
// numbered on from 0, 100, 200 and so on.
pub fn side_by_side(copies: [Survey]) -> Survey {
  empty = Period { activity: Map() }
  var kept = List.filled(copies[0].history.round_count, Round { trial: empty, control: empty })
  var threads = Look(), objects = List<Watched>()
  for at, one in copies {
    for id, thread in one.threads { threads[100 * at + id] = thread }
    for id, track in one.history.tracks {
      for number, edit round in kept {
        round.trial.activity[100 * at + id] = track.trials[number]
        round.control.activity[100 * at + id] = track.controls[number]
      }
    }

    for each in one.watched {
      :eventfd(number) = each.object else panic("samples watch only eventfds")
      objects.push(Watched {
        object: :eventfd(100 * at + number),
        watchers: each.watchers.map(watcher => Watcher {
          ..watcher,
          thread: 100 * at + watcher.thread,
          process: 100 + at,
        }),
      })
    }
  }

  var rounds = Rounds.new()
  for round in kept { rounds.add(round) }
  entry = List.filled_by(copies.size, at => Object.eventfd(100 * at))
  Survey { history: History.of(rounds), threads, watched: objects, entry }
}
