// Keeps the trials that can be trusted, each with its control period.

pub type ThreadId = Int

// What the kernel counts for a thread: since it started, or over one period.
pub data Counters {
  voluntary: Size = 0,    // It went to sleep, so it had been awake.
  involuntary: Size = 0,  // It was preempted.
  cpu_ns: Size? = none,   // A kernel without schedstat doesn't say.
}

pub table Overlap | description: Str {
  still_busy      | "the service was still busy"
  other_traffic   | "someone else sent a job"
}

pub data Period {
  activity: Map<ThreadId, Counters>,
  ended: List<ThreadId> = [],  // They were there at the start, and so had to wake in order to end.
  moved: List<ThreadId> = [],  // At the end, they weren't in their usual waits.
  overlap: Overlap? = none,
}

// Returns the threads that woke at all.
pub fn Period.woken(self) -> List<ThreadId> {
  @activity.filter_map((id, counters) => if counters.voluntary > 0 { some(id) } else { none })
    + @ended
}

// A period with one job, and an equally long one with none.
pub data Round { trial: Period, control: Period }

pub type Rounds { pub readonly kept: List<Round> = [], pub readonly discarded: List<Overlap> = [] }
  claim every round in @kept {
    round.trial.overlap is none and round.control.overlap is none
  }

pub fn Rounds.new() -> Rounds { Rounds {} }

pub fn Rounds.add(edit self, take round: Round) {
  spec is_clean = (old round).trial.overlap is none and (old round).control.overlap is none

  // The round is kept as it was given, or else one of its overlaps is noted. Nothing else changes.
  claim if is_clean {
    identical(@kept, old @kept + [old round]) and @discarded == old @discarded
  } else {
    identical(@kept, old @kept) and any overlap: Overlap {
      @discarded == old @discarded + [overlap]
        and ((old round).trial.overlap == overlap or (old round).control.overlap == overlap)
    }
  }

  if (round.trial.overlap else round.control.overlap) is some(overlap) {
    @discarded.push(overlap)
  } else {
    @kept.push(round)
  }
}

// Returns every thread that lived through a trial that was kept.
pub fn Rounds.threads_seen(self) -> Set<ThreadId> {
  Set.of(@kept.flat_map(round => round.trial.activity.keys()))
}

// Returns the threads that were seen to have swapped waits. A period that's kept ends at rest.
pub fn Rounds.threads_moved(self) -> Set<ThreadId> {
  Set.of(@kept.flat_map(round => round.trial.moved + round.control.moved))
}

// Returns none if a counter went down, which means that a new thread has been given the same id.
fn Counters.since(self, before: Counters) -> Counters? {
  Counters {
    voluntary: try Size.of(@voluntary - before.voluntary),
    involuntary: try Size.of(@involuntary - before.involuntary),
    cpu_ns: if (@cpu_ns, before.cpu_ns) is (some(end), some(start)) {
      try Size.of(end - start)
    } else {
      none
    },
  }
}

// Returns what each thread did between two readings. One that started or ended is left out.
pub fn activity_between(
  before: Map<ThreadId, Counters>,
  after: Map<ThreadId, Counters>,
) -> Map<ThreadId, Counters> {
  // A thread is charged with just the sleeps between its own two readings.
  claim every thread, counters in result {
    before.get(thread) is some(start)
      and after.get(thread) is some(end)
      and counters.voluntary == end.voluntary - start.voluntary
  }

  Map.of_pairs(after.filter_map((thread, end) => (thread, try end.since(try before.get(thread)))))
}
