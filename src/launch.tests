import exec { FakeExec, FakeStreams, Script, Scripts }
import sim
import sockets
import system { FakeDisk }
import unix
import ./waits { Thread, Wait }

with Exec, Scripts = FakeExec.new(),
  Net = FakeStreams.new(),
  Fs, Disk, FileInfo, FileControl = FakeDisk.new()

// SIGCONT lets a paused service act on SIGTERM, and SIGKILL is for whatever is left.
const stopping: List<unix.SignalKind> = [:term, :cont, :kill]

fn show_as_running(process: Int) {
  Fs.files["/proc/{process}/task/{process}/status"] = copy "VmSize:\t1 kB\n".bytes
}

test "each placeholder becomes the size, and the service is stopped after the work" {
  Exec.register("/bin/sh", Script { steps: [:sleep(1h)] })
  answer = run(`serve -n {workers} ${HOME} # {workers}`, 12, 5s, process => {
    show_as_running(process)
    expect Exec.signals.is_empty()
    42
  })

  expect answer == 42 and Exec.signals == stopping
  expect Exec.calls == [["/bin/sh", "-c", `exec >&2; serve -n 12 ${HOME} # 12`]]
}

test "whenever a signal comes, a service that ignores SIGTERM gets its patience and is then killed"
    with Signals = sockets.FakeSignals.new() {
  sim.set_max_delay(0ms)
  Exec.register("/bin/sh", Script { steps: [:sleep(1h)], ignores_signals: true })
  signaled_at = each(1s, 15s)  // During the work, or the stop.
  Signals.after(signaled_at, each(:int, :term, :hup, :quit))
  Signals.after(signaled_at + 1s, :int)
  started = Clock.monotonic()
  expect cancel_on_signal(() => run("serve", 4, 20s, process => {
    show_as_running(process)
    measure.pause(10s)
  })) fails Problem { message: "interrupted by a signal", is_in_warm_up: false }

  expect Exec.signals == stopping and Clock.monotonic() - started == min(signaled_at, 10s) + 20s
}

test "a command that has ended is the reason for a failure" {
  Exec.register("/bin/sh", Script { code: 7 })
  expect run<Int>("serve", 4, 5s, _ => fail Problem { message: "no threads" }) fails Problem {
    message: "the command ended early, with exit code 7",
    is_in_warm_up: false,
  }
}

test "a command that ended in the warm-up is still said to have" {
  Exec.register("/bin/sh", Script { code: 7 })
  problem = Problem { message: "no threads", is_in_warm_up: true }
  expect run<Int>("serve", 4, 5s, _ => fail problem) fails Problem {
    message: "the command ended early, with exit code 7",
    is_in_warm_up: true,
  }
}

fn idle_workers(ids: [ThreadId]) -> Glance {
  threads = Map.of(ids, id => (id, Thread { process: 1, name: "worker", wait: :epoll(4) }))
  Glance { threads, watchers: ids.size }
}

// Returns when a service is found ready, given when it opens the entry and starts each thread.
fn ready_after(opens: Duration, starts: [Duration]) -> Duration {
  started = Clock.monotonic()
  await_ready(5s, 1, () => {
    now = Clock.monotonic() - started
    glance = idle_workers(starts.filter(time => time <= now).map(time => time.ms()))
    Glance { ..glance, obstacle: if now < opens { Problem { message: "no entry" } } else { none } }
  })

  Clock.monotonic() - started
}

test "a service is ready a second after its last new thread" {
  expect ready_after(0s, [0s]) == 1s
  expect ready_after(0s, [0s, 900ms, 1800ms]) == 2800ms
  expect ready_after(0s, [0s, 900ms, 1800ms, 2700ms, 3600ms, 4s]) == 5s
}

test "workers that follow a slow opening are waited for, but only while there's time" {
  expect ready_after(2s, [0s, 2200ms]) == 3200ms
  expect ready_after(4800ms, [0s]) == 5s
}

test "a service that isn't ready in time says what was missing" {
  (opens, reason) = each((6s, "no entry"), (4500ms, "it hadn't kept the same threads for a second"))
  expect ready_after(opens, [0s, 4500ms]) fails Problem {
    message: "the service wasn't ready within 5s: {reason}. If it's slow to start, try a longer --patience",
    is_in_warm_up: false,
  }
}

test "a thread that's replaced is a change, though the count is the same" {
  started = Clock.monotonic()
  await_ready(5s, 1, () => idle_workers([Int(Clock.monotonic() - started >= 500ms)]))
  expect Clock.monotonic() - started == 1500ms
}

// What a thread may be doing, and the first argument of its call.
table Pastime | wait: Wait  | argument: Int {
  computing   | :running    | 0
  sleeping    | :other(230) | 1
  selecting   | :poll       | 0  // on no descriptors, as some runtimes sleep
  joining     | :futex      | 9
  reading     | :input(7)   | 7
}

fn Pastime.thread(self) -> Thread {
  Thread { process: 1, name: "", wait: @wait, argument: @argument }
}

type LoadMillis = Int where 0 <= it <= 9000
type LoadTimes = List<LoadMillis> where 2 <= it.size <= 6

// Returns when a service is found ready. Its workers all start at once, and load for these times.
fn loaded_after(times: [LoadMillis], loading: Pastime, parent: Pastime, serving: Wait) -> Duration {
  started = Clock.monotonic()
  await_ready(10s, times.size, () => {
    now = (Clock.monotonic() - started).ms()
    var threads = Map.of_pairs([(100, parent.thread())])
    for id, ms in times {
      threads[id] = if now < ms {
        loading.thread()
      } else {
        Thread { process: 1, name: "", wait: serving }
      }
    }

    Glance { threads, watchers: if serving is :poll { 0 } else { times.count(ms => ms <= now) } }
  })

  Clock.monotonic() - started
}

test "whenever each worker loads, a service is ready within a second of the last, and not before" (
  times: LoadTimes,
) {
  sim.set_max_delay(0ms)
  loading = each(Pastime.computing, :sleeping, :selecting)
  serving = each(Wait.epoll(4), Wait.input(3), Wait.poll)
  last = Duration.from_ms(times.max() else 0)
  expect last <= loaded_after(times, loading, :sleeping, serving) <= last + 1s
}

test "workers that load together are waited for, whatever they and their parent do" (
  ms: LoadMillis,
) {
  sim.set_max_delay(0ms)
  (loading, parent) = (each(Pastime.all), each(Pastime.sleeping, :joining))
  last = Duration.from_ms(ms)
  expect last <= loaded_after([ms, ms, ms], loading, parent, :epoll(4)) <= last + 1s
}

test "a service that never looks loaded is measured as it is once the patience has run out" {
  sim.set_max_delay(0ms)
  expect loaded_after([0, 0], :sleeping, :computing, :epoll(4)) == 10s
  expect loaded_after([0, 0], :sleeping, :sleeping, :other(73)) == 10s
}

test "a pool behind a dispatcher or an accept lock isn't kept waiting" {
  sim.set_max_delay(0ms)
  var glance = idle_workers([0])
  for id in 1..=each(3, 4) { glance.threads[id] = Pastime.joining.thread() }
  started = Clock.monotonic()
  await_ready(5s, 4, () => glance)
  expect Clock.monotonic() - started == 1s
}

test "a worker that loads just in time may start a thread as it does" {
  sim.set_max_delay(0ms)
  started = Clock.monotonic()
  await_ready(5s, 2, () => {
    if Clock.monotonic() - started >= 4500ms { return idle_workers([0, 1, 2]) }
    var glance = idle_workers([0])
    glance.threads[1] = Pastime.sleeping.thread()
    glance
  })

  expect Clock.monotonic() - started == 5s
}
