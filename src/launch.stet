// Starts a service from the user's command, waits until it's ready, and stops it.
import exec
import sockets
import tasks
import ./measure
import ./problem { Problem }
import ./service
import ./trials { ThreadId }
import ./waits { Look, Rest }

pub const placeholder = `{workers}`

// A tree has every process that the command starts, even an orphan or one in a new session, and no
// other. If the command ends by itself, the tree stops the rest as `stop` would.
fn start(command: Str, workers: Int, patience: Duration) -> exec.Child {
  line = "exec >&2; {command.replace(placeholder, "{workers}")}"
  options = exec.Start { error: :inherit, group: :tree(0s), ends_group: :after(patience) }
  match exec.start(exec.any_program("/bin/sh", ["-c", line]), options) {
    :started(child) => child
    :not_runnable => fail Problem { message: "/bin/sh couldn't run the command" }
    :failed(cause) => fail Problem { message: "the command couldn't be started: {cause}" }
  }
}

// Returns how the command ended, if it had before it was told to.
fn stop(child: exec.Child, patience: Duration) -> exec.StopResult? {
  tasks.uncanceled(forever, () => {
    // If /proc can't say, the command is signaled anyway.
    is_running = service.is_running(Exec.pid(child)) catch _ { true }
    if not is_running { return exec.wait_for_end(child) }

    // A large service can take longer to die than `exec.stop` waits.
    if exec.stop(child, :term, patience) is :timed_out { _ = exec.wait_for_end(child) }
    none
  })
}

table describe(ending: exec.StopResult) -> Text {
  :exited(code)       => "the command ended early, with exit code {code}"
  :killed(signal)     => "the command ended early, by signal {signal}"
  :gone or :timed_out => "the command ended early"
}

const signaled = "interrupted by a signal"

// Starts the command, and gives its process to `work`. However that ends, the service is gone by
// the time that this returns.
pub fn run<R>(
  command: Str,
  workers: Int,
  patience: Duration,
  work: fn(Int) -> R fails Problem,
) -> R {
  claim after start returned _ { stop returned _ }

  child = start(command, workers, patience)
  outcome = work(Exec.pid(child)) catch problem {
    // A signal or the command's end can make the work fail in any way, so they come first.
    ending = stop(child, patience)
    if tasks.is_canceled() { fail Problem { ..problem, message: signaled } }
    fail Problem { ..problem, message: describe(ending else fail problem) }
  }

  _ = stop(child, patience)
  if tasks.is_canceled() { fail Problem { message: signaled } }
  outcome
}

// Cancels `work` if this program is told to end. Unlike with `sockets.until_signal`, a second
// Ctrl-C doesn't cut the service's stop short.
pub fn cancel_on_signal<R: Owned>(work: fn() -> R fails Problem) -> R {
  sockets.receive_signals([:int, :term, :hup, :quit], signals => tasks.cancel_when(work, () => {
    _ = signals.next()
  }))
}

const steady_time = 1s
const look_interval = 25ms

// How a starting service looks.
pub data Glance {
  threads: Look,
  watchers: Int = 0,          // How many of them are seen to wait on the entry.
  obstacle: Problem? = none,  // Why it can't be seen to hold the entry, if it can't.
}

// Whether a service's workers seem to have loaded, given its usual waits. A loading worker sleeps
// just as an idle parent does, so it takes the pool's size to tell that one is missing.
fn Glance.has_loaded(self, usual: Rest, workers: Int) -> Bool {
  resting = usual.threads.values()

  // With no descriptors, poll and select are only a way to sleep.
  in_poll = resting.count(thread => thread.wait is :poll and thread.argument != 0)
  pools = [
    in_poll,
    resting.count(thread => thread.wait is :epoll(_)),
    resting.count(thread => thread.wait is :input(_)),
    // One of the workers may be holding an accept lock.
    resting.count(thread => thread.wait is :futex) + Int(@watchers == 1),
  ]

  usual.is_idle(@threads)
    and resting.all(thread => thread.wait is not :running)
    and (@watchers > 0 or in_poll > 0)
    and pools.any(size => size >= workers)
}

// Waits until the service holds the entry, and has gained or lost no thread for a second. While
// there's time, it also waits for its workers to load.
pub fn await_ready(patience: Duration, workers: Int, look: fn() -> Glance fails Problem) {
  started = Clock.monotonic()
  var known = Set<ThreadId>(), changed_at = started, unheld_at = started
  var recent = List<(MonotonicTime, Look)>(), was_steady = false
  loop {
    now = Clock.monotonic()
    glance = look()
    (threads, obstacle) = (Set.of(glance.threads.keys()), glance.obstacle)
    if threads != known { (known, changed_at) = (threads, Clock.monotonic()) }
    if obstacle is not none { unheld_at = now }
    recent.retain(((time, _)) => now - time < steady_time)
    recent.push((now, glance.threads))

    // Workers are often started just after the entry is opened, so while there's time to spare,
    // opening it counts as a change too.
    is_late = now - started >= patience
    steady_since = if is_late { changed_at } else { max(changed_at, unheld_at) }
    if obstacle is none and now - steady_since >= steady_time {
      if glance.has_loaded(Rest.learn(recent.map(each => each.1)), workers) { return }
      was_steady = true
    }

    if is_late {
      // Some services never look loaded, such as one with a thread that always computes.
      if was_steady and obstacle is none { return }
      reason = obstacle?.message else "it hadn't kept the same threads for a second"
      fail Problem {
        message: "the service wasn't ready within {patience}: {reason}. If it's slow to start, try a longer --patience",
      }
    }

    measure.pause(look_interval)
  }
}
