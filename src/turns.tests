// Measures simulated pools in which one worker at a time waits on the entry.
import ./measure { Plan, Subject }
import ./procfs { Descriptor }
import ./report { Style }
import ./trials { Counters, ThreadId }
import ./waits { JobEnd, Look, Thread, Wait }
import ./tally

// Who waits on the entry after a job.
type Order =
  | fair   // the one that has waited longest
  | stack  // the one that had the turn before, so that the rest never get one
  | drawn
  | same  // The turn never moves. The next in line does the job, as behind a dispatcher.

// `queue` has the workers, the first of which has the turn. Thread 0 is their idle parent, which
// sleeps like them, but not on their lock.
type TurnPool {
  queue: List<ThreadId>,
  order: Order,
  wakes_all: Bool,
  on_turn: Wait = :input(3),
  off_turn: Wait = :futex,
  sleeps: Map<ThreadId, Int> = Map(),
}

fn TurnPool.of(workers: Int, order: Order, wakes_all: Bool) -> TurnPool {
  TurnPool { queue: List.filled_by(workers, at => at + 1), order, wakes_all }
}

TurnPool is Subject {
  fn look(self) -> Look {
    var look =
      Map.of_pairs([(0, Thread { process: 1, name: "parent", wait: @off_turn, argument: 1 })])
    for id in @queue.sorted() {
      wait = if id == @queue[0] { @on_turn } else { @off_turn }
      look[id] = Thread {
        process: 1,
        name: "worker",
        wait,
        argument: if @wakes_all { 100 + id } else { 100 },
      }
    }

    look
  }

  fn read_counters(self, threads: [ThreadId]) -> Map<ThreadId, Counters> {
    Map.of(threads, id => {
      sleeps = Size(@sleeps.get(id) else 0)
      (id, Counters { voluntary: sleeps, cpu_ns: 10_000 * sleeps })
    })
  }

  fn send_job(edit self) {
    if @order is :drawn { @queue.swap(1, 1 + Random.below(@queue.size - 1)) }
    for id in if @wakes_all { @queue[..] } else { @queue[..2] } { @sleeps.increment(id) }
    if @order is :stack {
      @queue.swap(0, 1)
    } else {
      last = @queue.remove(Int(@order is :same))
      @queue.push(last)
    }
  }

  fn await_job(edit self, _deadline: MonotonicTime) -> Bool { true }
  fn has_unread_job(self) -> Bool { false }
  fn job_end(self) -> JobEnd { :closed }
  fn start_watching_traffic(edit self) {}
  fn saw_other_traffic(self) -> Bool { false }
}

fn survey_on(take pool: TurnPool) -> Survey {
  var subject = pool
  measurement = measure.run(edit subject, Plan { rounds: 40, window: 50ms, patience: 5s })
  table = Map.of_pairs([(3, Descriptor { mount: 9, inode: "7" })])
  Survey.of(measurement, Map.of_pairs([(1, table)]), [:file(9, "7")])
}

// Returns the needless wakeups in each row of a report's tables.
fn rows_of(survey: Survey) -> List<F64> {
  text = report.write(survey, [], 0, Style { entry_name: "port 80", pools: [256] }).text
  text.replace("(now)", "").lines().filter_map(line => {
    [size, wakeups, _, _] = line.words().list() else return none
    _ = try size.to_int()
    wakeups.to_float()
  })
}

test "however the turn moves, a pool of any size is one group, and wastes all that a job woke but one" {
  (order, wakes_all) = (each(Order.fair, :stack, :drawn), each(false, true))
  (on_turn, off_turn) =
    each((Wait.input(3), Wait.futex), (Wait.input(3), Wait.other(73)), (Wait.poll, Wait.futex))
  for workers in [2, 3, 16, 64] {
    pool = TurnPool { ..TurnPool.of(workers, order, wakes_all), on_turn, off_turn }
    survey = survey_on(pool)
    [group] = survey.find_groups() else panic("{workers} workers aren't one group")
    expect group.members == pool.queue and group.cause is not :descriptors(_)

    :found(total) = tally.of(survey, :group_found) else panic("it has a total")
    needless = if wakes_all { workers - 1 } else { 1 }
    expect total.least == 100 * needless and total.most == 100 * needless

    // In a pool of two, waking the next in line is waking them all.
    expect rows_of(survey) == [F64(needless), if needless > 1 { 255.0 } else { 1.0 }]
  }
}

test "a thread that always has the turn is a dispatcher, and is in no group" {
  (workers, wakes_all) = (each(3, 16), each(false, true))
  pool = TurnPool.of(workers, :same, wakes_all)
  expect survey_on(pool).find_groups().map(group => group.members)
    == if wakes_all { [copy pool.queue[1..]].list() } else { [] }
}
