import sim
import ./history { History }
import ./report { Style, Verdict }
import ./sample_runs { survey_of, watched }
import ./waits { Thread, Wait }

// When a job was sent, and how many watches for traffic had started by then.
data Send { since_start: Duration, watches: Int }

// A pool on the simulated clock. Every job wakes every worker, and keeps worker 0 busy for a while.
type FakePool {
  job_times: List<Duration> = [1ms],  // Jobs take these times in turn.
  is_answered: Bool = false,          // Only the connection shows a job, as with an event loop.
  stranger_every: Duration? = none,   // Somebody else sends jobs, this often.
  time_to_send: Duration = 0s,
  // A job's time is spent unread in the pipe, with every thread at rest.
  is_read_late: Bool = false,
  workers: Int = 3,
  grows_at_job: Int? = none,
  on_demand: List<Wait> = [],  // Each of the first jobs starts a thread, which stays in this wait.
  job_thread: Wait? = none,  // A job runs on a thread of its own, in this wait.
  replaced_at_job: Int? = none,  // All the workers but the first then get new ids.
  started: MonotonicTime,
  jobs: Size = 0,
  jobs_sent_while_busy: Int = 0,
  busy_until: MonotonicTime = MonotonicTime.distant_past(),
  strangers_at_watch: Int = 0,
  watches: Int = 0,
  sends: List<Send> = [],
}

fn FakePool.strangers(self) -> Int {
  (Clock.monotonic() - @started) / (@stranger_every else return 0)
}

fn FakePool.is_busy(self) -> Bool { Clock.monotonic() < @busy_until }

fn FakePool.ids(self) -> List<ThreadId> {
  is_replaced = @replaced_at_job is some(job) and @jobs >= job
  List.filled_by(@workers, index => if is_replaced and index > 0 { 100 + index } else { index })
}

FakePool is Subject {
  fn look(self) -> Look {
    var look = Map.of_pairs(@ids().map(id => {
      is_running =
        id == 0 and @is_busy() and not @is_answered and not @is_read_late and @job_thread is none
      wait: Wait = if is_running { :running } else { :epoll(4) }
      (id, Thread { process: 1, name: "worker", wait })
    }))

    for index, wait in @on_demand.first_items(@jobs) {
      look[200 + index] = Thread { process: 1, name: "late", wait }
    }

    if @is_busy() and @job_thread is some(wait) {
      look[1000 + @jobs] = Thread { process: 1, name: "job", wait }
    }

    look
  }

  fn read_counters(self, threads: [ThreadId]) -> Map<ThreadId, Counters> {
    // The processor time follows the clock, so that it gives each period's length.
    cpu_ns = Size((Clock.monotonic() - @started).micros() * 1000)
    Map.of(
      threads.filter(id => @ids().has(id)),
      id => (id, Counters { voluntary: @jobs + @strangers(), cpu_ns }),
    )
  }

  fn send_job(edit self) {
    if @is_busy() { @jobs_sent_while_busy += 1 }
    @busy_until = Clock.monotonic() + @job_times[@jobs % @job_times.size]
    @jobs += 1
    @sends.push(Send { since_start: Clock.monotonic() - @started, watches: @watches })
    pause(@time_to_send)
    if @grows_at_job == @jobs { @workers += 1 }
  }

  fn await_job(edit self, deadline: MonotonicTime) -> Bool {
    if not @is_answered { return true }
    pause(min(deadline, @busy_until) - Clock.monotonic())
    not @is_busy()
  }

  fn has_unread_job(self) -> Bool { @is_read_late and @is_busy() }

  fn job_end(self) -> JobEnd {
    if @is_answered { :closed } else { :read }
  }

  fn start_watching_traffic(edit self) {
    @strangers_at_watch = @strangers()
    @watches += 1
  }

  fn saw_other_traffic(self) -> Bool { @strangers() != @strangers_at_watch }
}

const plan = Plan { rounds: 20, window: 50ms, patience: 5s }

fn has_one_job_in_each_trial(rounds: Rounds) -> Bool {
  rounds.kept.all(
    round => round.trial.activity.all((_, counters) => counters.voluntary == 1)
      and round.control.activity.all((_, counters) => counters.voluntary == 0)
  )
}

test "each trial has one job, and each control period none" {
  var pool = FakePool { is_answered: each(false, true), started: Clock.monotonic() }
  rounds = run(edit pool, plan).rounds
  expect rounds.kept.size == 20 and pool.jobs == 21
  expect has_one_job_in_each_trial(rounds)
}

test "trials and control periods are equally long, however soon a job is over" {
  var pool = FakePool { is_answered: each(false, true), started: Clock.monotonic() }
  for round in run(edit pool, plan).rounds.kept {
    expect round.trial.activity.get(0)?.cpu_ns == 50_000_000
    expect round.control.activity.get(0)?.cpu_ns == 50_000_000
  }
}

// The simulated clock only moves by whole milliseconds. This one moves by just what's slept.
type ExactClock { time: MonotonicTime }

ExactClock is Clock {
  forward now, monotonic_micros

  fn monotonic(self) -> MonotonicTime { @time }
}

ExactClock is Timer {
  fn sleep(edit self, time: Duration) -> Timer.sleep {
    @time += time
    :woke
  }

  fn block_core(edit self, time: Duration) { @time += time }
}

test "they're equally long even if a job takes a fraction of a millisecond to send" {
  var clock = ExactClock { time: Clock.monotonic() }
  var pool = FakePool { time_to_send: each(300us, 1700us), started: Clock.monotonic() }
  with Clock, Timer = edit clock {
    kept = run(edit pool, plan).rounds.kept
    expect kept.size == 20
    for round in kept {
      expect round.trial.activity.get(0)?.cpu_ns == 50_000_000
      expect round.control.activity.get(0)?.cpu_ns == 50_000_000
    }
  }
}

test "a trial is as likely to come first as second, and no timer can keep step with the jobs" {
  var pool = FakePool { started: Clock.monotonic() }
  _ = run(edit pool, Plan { ..plan, rounds: 400 })

  // Each period starts one watch, and the first period isn't part of a round.
  expect 150 <= pool.sends.count(send => send.watches % 2 == 0) <= 250
  for timer_ms in [10, 25, 50, 100] {
    early = pool.sends.count(send => 2 * (send.since_start.ms() % timer_ms) < timer_ms - 1)
    expect 130 <= early <= 270
  }
}

type Millis = Int where 0 <= it <= 120
type JobTimes = List<Millis> where 1 <= it.size <= 4
type StrangerMillis = Int where 20 <= it <= 500

test "whatever the timing, jobs never overlap, and a kept trial has one whole job" (
  job_times: JobTimes,
  time_to_send: Millis,
  stranger_every: StrangerMillis?,
  is_answered: Bool,
) {
  var pool = FakePool {
    job_times: job_times.map(ms => Duration.from_ms(ms)),
    time_to_send: Duration.from_ms(time_to_send),
    stranger_every: stranger_every.map(ms => Duration.from_ms(ms)),
    is_answered,
    started: Clock.monotonic(),
  }

  rounds = run(edit pool, plan).rounds
  expect pool.jobs == 21 and pool.jobs_sent_while_busy == 0 and not pool.is_busy()
  expect rounds.kept.size + rounds.discarded.size == 20 and has_one_job_in_each_trial(rounds)

  in_time = List
    .filled_by(20, round => job_times[(round + 1) % job_times.size])
    .count(ms => ms <= 50 and time_to_send <= 50)
  expect if stranger_every is none {
    rounds.kept.size == in_time
  } else {
    rounds.kept.size <= in_time
  }
}

test "a job that outlasts its trial is discarded, and the next waits for it" {
  var pool = FakePool {
    job_times: [1ms, 700ms],
    is_answered: each(false, true),
    started: Clock.monotonic(),
  }

  rounds = run(edit pool, plan).rounds
  expect rounds.kept.size == 10 and rounds.discarded == List.filled(10, Overlap.still_busy)
  expect pool.jobs_sent_while_busy == 0
}

test "a job that takes longer than a trial to send is discarded" {
  var pool = FakePool { time_to_send: 80ms, started: Clock.monotonic() }
  expect run(edit pool, plan).rounds.discarded == List.filled(20, Overlap.still_busy)
}

test "somebody else's job discards the round" {
  var pool = FakePool { stranger_every: 300ms, started: Clock.monotonic() }
  rounds = run(edit pool, plan).rounds
  expect rounds.discarded.has(:other_traffic) and not rounds.discarded.has(:still_busy)
  expect not rounds.kept.is_empty() and has_one_job_in_each_trial(rounds)
}

test "a job that never ends stops the run" {
  var pool = FakePool {
    job_times: [1h],
    is_answered: each(false, true),
    started: Clock.monotonic(),
  }

  expect run(edit pool, plan) fails Problem { .. }
  expect pool.jobs == 1
}

test "a pool that grows costs one round" {
  var pool = FakePool { grows_at_job: 5, started: Clock.monotonic() }
  measurement = run(edit pool, plan)
  expect measurement.rounds.kept.size == 19 and measurement.rest.threads.size == 4
}

test "a trial lists the threads that ended in it" {
  var pool = FakePool { replaced_at_job: 5, started: Clock.monotonic() }
  kept = run(edit pool, plan).rounds.kept
  expect kept[3].trial.ended == [1, 2]
  expect kept.sum(round => round.trial.ended.size + round.control.ended.size) == 2
}

test "workers that were replaced before the first trial are part of the rest" {
  var pool = FakePool { replaced_at_job: 1, started: Clock.monotonic() }
  expect run(edit pool, plan).rest.threads.keys() == [0, 101, 102]
}

type JobNumber = Int where 1 <= it <= 21

test "however the pool changes, the rest that's returned has the threads that are there at the end" (
  grows_at_job: JobNumber?,
  replaced_at_job: JobNumber?,
) {
  var pool = FakePool { grows_at_job, replaced_at_job, started: Clock.monotonic() }
  threads = run(edit pool, plan).rest.threads
  expect threads == pool.look()
}

test "warm-up jobs are sent back to back" {
  sim.set_max_delay(0ms)
  var pool = FakePool { is_answered: each(false, true), started: Clock.monotonic() }
  _ = run(edit pool, Plan { ..plan, warm_up_jobs: 500 })
  expect pool.jobs == 521
  expect pool.sends[499].since_start - pool.sends[0].since_start == 499ms
}

test "a job that never ends is put down to the warm-up just if it's one of its jobs" {
  (stuck_job, is_in_warm_up) = each((1, true), (3, true), (4, false))
  var pool = FakePool {
    job_times: List.filled(stuck_job - 1, 1ms) + [1h],
    is_answered: each(false, true),
    started: Clock.monotonic(),
  }

  _ = run(edit pool, Plan { ..plan, warm_up_jobs: 3 }) catch problem {
    expect problem.is_in_warm_up == is_in_warm_up and pool.jobs == stuck_job
    return
  }

  panic("the run should have stopped")
}

test "warm-up jobs don't pile up in a pipe" {
  var pool = FakePool { job_times: [30ms], is_read_late: true, started: Clock.monotonic() }
  _ = run(edit pool, Plan { ..plan, warm_up_jobs: 50 })
  expect pool.jobs == 71 and pool.jobs_sent_while_busy == 0
}

test "a job that's never read stops a warm-up, and nothing else" {
  var pool = FakePool { job_times: [1h], is_read_late: true, started: Clock.monotonic() }
  if each(false, true) {
    expect run(edit pool, plan).rounds.kept.size == 20
  } else {
    expect run(edit pool, Plan { ..plan, warm_up_jobs: 50 }) fails Problem {
      message: "a job was still unread in the pipe after 5s. Try a longer --patience",
      is_in_warm_up: true,
    }

    expect pool.jobs == 1
  }
}

test "workers that a warm-up starts are part of the rest, and cost no round" {
  var pool = FakePool {
    on_demand: [:epoll(4), :epoll(5), :epoll(6), :input(3), :poll, :futex, :futex, :futex],
    is_answered: each(false, true),
    started: Clock.monotonic(),
  }

  measurement = run(edit pool, Plan { ..plan, warm_up_jobs: each(8, 50) })
  expect measurement.rounds.kept.size == 20 and measurement.rest.threads == pool.look()

  // With a pipe, each of the last five has to outlast the patience.
  expect Clock.monotonic() - pool.started < if pool.is_answered { 10s } else { 35s }
}

test "they're part of it even if the window is longer than the patience" {
  var pool = FakePool { on_demand: [:epoll(5)], started: Clock.monotonic() }
  measurement = run(edit pool, Plan { ..plan, window: 6s, warm_up_jobs: 1 })
  expect measurement.rounds.kept.size == 20 and measurement.rest.threads == pool.look()
}

test "a thread that's doing a pipe's warm-up job isn't taken for a new worker" {
  wait = each(Wait.futex, Wait.input(9), Wait.poll, Wait.other(230), Wait.running)
  var pool = FakePool { job_thread: wait, job_times: [each(30ms, 3s)], started: Clock.monotonic() }
  measurement = run(edit pool, Plan { ..plan, warm_up_jobs: 5 })
  expect pool.jobs == 26 and pool.jobs_sent_while_busy == 0 and measurement.rest.threads.size == 3
}

type FewJobs = Int where 0 <= it <= 12

test "whatever the timing, warm-up jobs never overlap, and leave the rounds as they'd have been" (
  warm_up_jobs: FewJobs,
  job_times: JobTimes,
  is_answered: Bool,
) {
  var pool = FakePool {
    job_times: job_times.map(ms => Duration.from_ms(ms)),
    is_answered,
    started: Clock.monotonic(),
  }

  rounds = run(edit pool, Plan { ..plan, warm_up_jobs }).rounds
  expect pool.jobs == warm_up_jobs + 21 and pool.jobs_sent_while_busy == 0
  expect has_one_job_in_each_trial(rounds)

  late = List
    .filled_by(20, round => job_times[(warm_up_jobs + 1 + round) % job_times.size])
    .count(ms => ms > 50)
  expect rounds.kept.size == 20 - late and rounds.discarded == List.filled(late, Overlap.still_busy)
}

// A worker had gone to sleep `sleeps` times when its last job came, and did so again at
// `asleep_at`.
data Worker { sleeps: Size = 0, asleep_at: Duration = 0s }

// A pair of workers with timers, on the simulated clock. The first of them does every job.
type TimedPair {
  timer: Duration,
  is_restarted: Bool,  // It's a timeout, which starts again at each wakeup.
  job_time: Duration,
  job_sleeps: Size,
  woken_by_job: Int,
  delay: Duration = 0s,       // How long a dispatcher takes to pass a job on.
  untimed: ThreadId? = none,  // This one has no timer after all.
  started: MonotonicTime,
  workers: List<Worker> = [Worker {}, Worker {}],
}

fn TimedPair.now(self) -> Duration { Clock.monotonic() - @started }

fn TimedPair.is_awake(self, id: ThreadId) -> Bool { @now() < @workers[id].asleep_at }

fn TimedPair.sleeps(self, id: ThreadId) -> Size {
  Worker { sleeps, asleep_at } = @workers[id]
  if @is_awake(id) { return sleeps }
  firings = if @untimed == id {
    0
  } else if @is_restarted {
    (@now() - asleep_at) / @timer
  } else {
    @now() / @timer - asleep_at / @timer
  }

  Size(sleeps + 1 + firings)
}

TimedPair is Subject {
  fn look(self) -> Look {
    Map.of_pairs(List.filled_by(2, id => {
      wait: Wait = if @is_awake(id) { :running } else { :epoll(4) }
      (id, Thread { process: 1, name: "worker", wait })
    }))
  }

  fn read_counters(self, threads: [ThreadId]) -> Map<ThreadId, Counters> {
    Map.of(threads, id => (id, Counters { voluntary: @sleeps(id) }))
  }

  fn send_job(edit self) {
    pause(@delay)
    @workers[0] = Worker {
      sleeps: Size(@sleeps(0) + @job_sleeps - 1),
      asleep_at: @now() + @job_time,
    }

    if @woken_by_job == 2 {
      @workers[1] = Worker { sleeps: @sleeps(1), asleep_at: @now() }
    }
  }

  fn await_job(edit self, _deadline: MonotonicTime) -> Bool { true }
  fn has_unread_job(self) -> Bool { false }
  fn job_end(self) -> JobEnd { :read }
  fn start_watching_traffic(edit self) {}
  fn saw_other_traffic(self) -> Bool { false }
}

fn verdict_on(take pair: TimedPair, window: Duration = 50ms) -> Verdict {
  var subject = pair
  rounds = run(edit subject, Plan { ..plan, rounds: 40, window }).rounds
  survey = survey_of(History.of(rounds), [watched(0, [0, 1])])
  report.write(survey, rounds.discarded, 0, Style { entry_name: "the pipe" }).verdict
}

test "a pair that wakes for every job isn't cleared, whatever its timer and however long its job" {
  (is_restarted, job_time, job_sleeps) = (each(false, true), each(0s, 5ms, 30ms), each(1, 2))
  (delay, untimed) = (each(0s, 8ms), each(none, some(0), some(1)))
  for ms in 1..=120 {
    timer = Duration.from_ms(ms) + 100us  // A real timer runs a little over.
    pair = TimedPair {
      timer,
      is_restarted,
      job_time,
      job_sleeps,
      woken_by_job: 2,
      delay,
      untimed,
      started: Clock.monotonic(),
    }

    expect (timer, verdict_on(pair)) != (timer, :no_group)
  }
}

test "a pair of which each job wakes one is only cleared in a window that's shorter than its timer" {
  pair = TimedPair {
    timer: each(10ms, 25ms, 50ms),
    is_restarted: false,
    job_time: 0s,
    job_sleeps: each(1, 2),
    woken_by_job: 1,
    started: Clock.monotonic(),
  }

  expect verdict_on(pair) == :inconclusive
  expect verdict_on(pair, window: pair.timer / 5) == :no_group
}
