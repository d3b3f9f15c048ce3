# Notes

## Open questions about the spec
None.

## Rules that must always hold
1. Nobody is blamed for wakeups that would have happened without the job.
2. A trial in which jobs were seen to overlap never counts, and no job is sent while the last is seen
   to be running. `--window` has to cover any work that a service puts off, and other people's jobs
   that /proc can't show count as background.
3. A descriptor is named as the cause only when its watchers really did wake together.
4. Given enough trials, a pool that wakes for every job is found, even a pool of two. But it may stay
   inconclusive if its counts match an innocent pair's, if it replaces its workers, or if its timers
   need a shorter `--window`, and a dispatcher isn't one of the pool. No thread is in two groups.
5. A projection agrees with what was measured. A group's never wastes more workers than the pool has.
   A summary's counts helper threads too, and gains at most one wakeup for each added worker.
6. Jobs go only to a local pipe or socket that the service holds, and can read. With `--start`, that's
   the service that was started for that size. Another process can still get some if it waits there
   unseen, or starts to listen just as one is sent.
7. A service is never cleared just because its background made the jobs hard to see, with two
   exceptions, which README.md lists as limits. One is a lone thread with a fast timer that every job
   wakes along with a different worker each time. The other is a pool that only a few jobs wake
   together, if some control period woke half as many of its threads.
8. Nobody is blamed just for handing a job from the entry to one worker, if the dispatcher can be
   seen. A worker that only has its turn on the entry is no dispatcher.
9. Processor time that the workers would have spent without the job neither adds to a group's waste
   nor cancels it, within the limits in README.md. If the background is too heavy for that, no time is
   given. Noise is never shown as a waste of 0.
10. Unless herd is killed outright, nothing that it started outlives it, short of detaching itself. It
    never signals a process that it didn't start, directly or through the command.
11. Waste is never said not to grow just because the background hid it. A cleared size counts as
    zero, so rule 7's exceptions carry over.
12. Warm-up jobs count in no figure, and aren't taken for somebody else's.
13. Sharing jobs out among listeners neither hides waste nor invents it, within the limits in README.md.

## Other rules
- A job needs one thread of each group that it woke, and the rest are needless. A service that means
  to tell every worker of every job is reported too.
- An overlapping job is one that's still running when its period ends, or one that somebody else sent
  during a period. Either discards the trial along with its control period.
- A local socket is a Unix stream socket, or a TCP port on the loopback address.
- One job is sent before the trials, after any warm-up, and isn't counted.
- Rules 2 and 6 hold in a warm-up too. So "back to back" means as soon as the last job is seen to be
  over, and on a pipe it has to have been read. Each job has `--patience` for that.
- In a warm-up, a new thread in epoll, `poll`, `select`, a read or a futex is an idle worker, if the
  older threads are at rest. That's decided a window after the job. On a pipe the thread could be doing
  the job, so it has to outlast `--patience`, unless it's in epoll or a read that the rest has too.
- A warm-up lasts from the first look at the service's rest until it's at rest after the last job.
  Whatever stops the run in that time is said to be during it, even a signal under `--start`.
- Fewer than ten kept trials are inconclusive. So is a run that finds no group, if its jobs woke
  nobody, or if any set of watchers or of threads that sleep alike lacks evidence against a group.
  A set lacks it if its jobs seem to wake more than one thread, by two standard deviations.
- If the service isn't back at rest within `--patience`, the run stops. But if it has only gained or
  lost idle threads, its rest is learned again. A new thread on a futex counts as idle.
- Only threads that lived through every kept round are measured. If a kept trial woke or ended any
  other, a run that finds no group is inconclusive.
- A thread with no usual wait is measured, but isn't a watcher and can't make the service look busy.
  Before a service is cleared, that thread is tested along with the sleepers of each kind, and also
  with any dispatcher, since it may be a second watcher of the entry (rule 7).
- A group's estimate, and its count of trials that woke it together, are the larger of what the two
  tests in README.md see.
- A descriptor is the cause if the workers on it wait on nothing else, whatever a dispatcher that also
  watches it waits on.
- A thread that could be in several groups goes to the one that takes turns on the entry, then to the
  entry's, and then to the descriptor with the fewest watchers. Watchers that are left over can make a
  group, with their descriptor as a suspect.
- Each job on a socket has a new connection. It's half-closed when the reply begins, or at once with
  `--no-reply`, and the job is over when the service closes it.
- The service has to be in this program's network namespace, and hold every listener that a job
  could reach. A Unix socket that was bound by a relative path or through a link is matched by its
  file name. No job is sent until a connection is seen to be open at the service's listener.
- A service may close a connection without reading the job, and the trial still counts. If that's too
  soon for the connection to be seen, a Unix listener is known by its path. If that was relative, one
  of the service's processes has to have begun the listening, or the run stops.
- The run is refused if a process that wasn't named is asleep on the pipe or listener, in `read`,
  `accept`, `splice` or the like, or in epoll. One that only holds it, as a supervisor does, is allowed.
- It's also refused if such a process is waiting to open the pipe. That only shows once herd has opened
  it, so that process and the service may then see the pipe's end, though they get no job.
- If a socket's listeners change during a run, they're checked again before the next job, and the run
  stops unless the service holds them all.
- A named pipe is opened once, so a reader with no other writer sees its end when the run finishes.
- A cured listener that too few jobs reached is reported as such, but doesn't stop a service from being
  cleared. Only one that's registered to wake two of its watchers does.
- An epoll instance that's shared by a fork looks like one for each process, which affects the advice
  and whether the entry is the cause or a suspect. So with EPOLLET or EPOLLONESHOT, a thread with an
  instance of its own isn't taken to be told of every job.
- Processor time is left out of a projection if the kernel has no schedstat. The report doesn't
  blame the background for that.
- A larger size with no more threads leaves growth unsettled even if both sizes were cleared. A size's
  threads are all that the service had at the end of its run, including the command's shell.
- Only the two compared sizes decide growth. Any other may be inconclusive.
- Waste of exactly one and a half times the smaller size's doesn't grow.
- The second without a change of threads has to fit in `--patience`. If there's time, herd also waits
  until the entry has been held for a second, in case the workers are started after it's opened.
  Once there has been such a second, a later change while the workers load doesn't stop the run.
- If a size leaves jobs unread in a pipe that another process holds open, the next isn't started.
- SIGHUP and SIGQUIT stop a run with `--start` as SIGINT does. A further signal doesn't hurry the stop.
