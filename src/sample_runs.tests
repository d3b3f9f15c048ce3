// Builds measurements for tests.
import ./groups { Survey }
import ./history { History }
import ./trials { Counters, Period, Round, Rounds }
import ./waits { Thread, Wait }
import ./watchers { Manner, Watched, Watcher }

fn period(thread_count: Int, switches: fn(Int) -> Size) -> Period {
  Period {
    activity: Map.of_pairs(List.filled_by(thread_count, index => {
      voluntary = switches(index + 1)
      (index + 1, Counters { voluntary, cpu_ns: voluntary * 10_000 })
    })),
  }
}

// Returns 20 rounds for threads that are numbered from 1. Both functions take a round and a thread,
// and return a number of switches. Each switch costs 10 microseconds.
pub fn rounds_of(
  thread_count: Int,
  background: fn(Int, Int) -> Size,
  job: fn(Int, Int) -> Size,
) -> Rounds {
  var rounds = Rounds.new()
  for round in 0..20 {
    rounds.add(Round {
      trial: period(thread_count, thread => background(round, thread) + job(round, thread)),
      control: period(thread_count, thread => background(round, thread)),
    })
  }

  rounds
}

// The same, for a service with no background, where `wakes` says whom a round's job wakes.
pub fn quiet_history(thread_count: Int, wakes: fn(Int, Int) -> Bool) -> History {
  History.of(rounds_of(thread_count, (_, _) => 0, (round, thread) => Int(wakes(round, thread))))
}

// An eventfd, which each of the threads watches as its descriptor 5.
pub fn watched(id: Int, threads: [Int], manner: Manner = :own_epoll) -> Watched {
  Watched {
    object: :eventfd(id),
    watchers: threads.map(thread => Watcher { thread, process: 100, descriptor: 5, manner }),
  }
}

// Jobs come in through eventfd 0. Threads that watch nothing sleep in `wait`.
pub fn survey_of(history: History, objects: List<Watched>, wait: Wait = :futex) -> Survey {
  threads = Map.of(history.tracks.keys(), id => {
    is_watcher = objects.any(object => object.threads().has(id))
    (id, Thread { process: 100, name: "worker", wait: if is_watcher { :epoll(4) } else { wait } })
  })

  Survey { history, threads, watched: objects, entry: [:eventfd(0)] }
}
