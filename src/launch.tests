import exec { FakeExec, FakeStreams, Script, Scripts }
import sim
import sockets
import system { FakeDisk }
import unix

with Exec, Scripts = FakeExec.new(),
  Net = FakeStreams.new(),
  Fs, Disk, FileInfo, FileControl = FakeDisk.new()

// SIGCONT lets a paused service act on SIGTERM, and SIGKILL is for whatever is left.
const stopping: List<unix.SignalKind> = [:term, :cont, :kill]

fn show_as_running(process: Int) {
  Fs.files["/proc/{process}/task/{process}/status"] = copy "VmSize:\t1 kB\n".bytes
}

test "each placeholder becomes the size, and the service is stopped after the work" {
  Exec.register("/bin/sh", Script { steps: [:sleep(1h)] })
  answer = run(`serve -n {workers} ${HOME} # {workers}`, 12, 5s, process => {
    show_as_running(process)
    expect Exec.signals.is_empty()
    42
  })

  expect answer == 42 and Exec.signals == stopping
  expect Exec.calls == [["/bin/sh", "-c", `exec >&2; serve -n 12 ${HOME} # 12`]]
}

test "whenever a signal comes, a service that ignores SIGTERM gets its patience and is then killed"
    with Signals = sockets.FakeSignals.new() {
  sim.set_max_delay(0ms)
  Exec.register("/bin/sh", Script { steps: [:sleep(1h)], ignores_signals: true })
  signaled_at = each(1s, 15s)  // During the work, or the stop.
  Signals.after(signaled_at, each(:int, :term, :hup, :quit))
  Signals.after(signaled_at + 1s, :int)
  started = Clock.monotonic()
  expect cancel_on_signal(() => run("serve", 4, 20s, process => {
    show_as_running(process)
    measure.pause(10s)
  })) fails Problem { message: "interrupted by a signal", is_in_warm_up: false }

  expect Exec.signals == stopping and Clock.monotonic() - started == min(signaled_at, 10s) + 20s
}

test "a command that has ended is the reason for a failure" {
  Exec.register("/bin/sh", Script { code: 7 })
  expect run<Int>("serve", 4, 5s, _ => fail Problem { message: "no threads" }) fails Problem {
    message: "the command ended early, with exit code 7",
    is_in_warm_up: false,
  }
}

test "a command that ended in the warm-up is still said to have" {
  Exec.register("/bin/sh", Script { code: 7 })
  problem = Problem { message: "no threads", is_in_warm_up: true }
  expect run<Int>("serve", 4, 5s, _ => fail problem) fails Problem {
    message: "the command ended early, with exit code 7",
    is_in_warm_up: true,
  }
}

// Returns when a service is found ready, given when it opens the entry and starts each thread.
fn ready_after(opens: Duration, starts: [Duration]) -> Duration {
  started = Clock.monotonic()
  await_ready(5s, () => {
    now = Clock.monotonic() - started
    threads = Set.of(starts.filter(time => time <= now).map(time => time.ms()))
    (threads, if now < opens { Problem { message: "no entry" } } else { none })
  })

  Clock.monotonic() - started
}

test "a service is ready a second after its last new thread" {
  expect ready_after(0s, [0s]) == 1s
  expect ready_after(0s, [0s, 900ms, 1800ms]) == 2800ms
  expect ready_after(0s, [0s, 900ms, 1800ms, 2700ms, 3600ms, 4s]) == 5s
}

test "workers that follow a slow opening are waited for, but only while there's time" {
  expect ready_after(2s, [0s, 2200ms]) == 3200ms
  expect ready_after(4800ms, [0s]) == 5s
}

test "a service that isn't ready in time says what was missing" {
  (opens, reason) = each((6s, "no entry"), (4500ms, "it hadn't kept the same threads for a second"))
  expect ready_after(opens, [0s, 4500ms]) fails Problem {
    message: "the service wasn't ready within 5s: {reason}. If it's slow to start, try a longer --patience",
    is_in_warm_up: false,
  }
}

test "a thread that's replaced is a change, though the count is the same" {
  started = Clock.monotonic()
  await_ready(5s, () => (Set.of([Int(Clock.monotonic() - started >= 500ms)]), none))
  expect Clock.monotonic() - started == 1500ms
}
