// Builds measurements for tests.
import ./history { History }
import ./trials { Counters, Period, Round, Rounds }

fn period(thread_count: Int, switches: fn(Int) -> Size) -> Period {
  Period {
    activity: Map.of_pairs(List.filled_by(thread_count, index => {
      voluntary = switches(index + 1)
      (index + 1, Counters { voluntary, cpu_ns: voluntary * 10_000 })
    })),
  }
}

// Returns 20 rounds for threads that are numbered from 1. Both functions take a round and a thread,
// and return a number of switches. Each switch costs 10 microseconds.
pub fn rounds_of(
  thread_count: Int,
  background: fn(Int, Int) -> Size,
  job: fn(Int, Int) -> Size,
) -> Rounds {
  var rounds = Rounds.new()
  for round in 0..20 {
    rounds.add(Round {
      trial: period(thread_count, thread => background(round, thread) + job(round, thread)),
      control: period(thread_count, thread => background(round, thread)),
    })
  }

  rounds
}

// The same, for a service with no background, where `wakes` says whom a round's job wakes.
pub fn quiet_history(thread_count: Int, wakes: fn(Int, Int) -> Bool) -> History {
  History.of(rounds_of(thread_count, (_, _) => 0, (round, thread) => Int(wakes(round, thread))))
}
