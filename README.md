# herd

Measures how many of a service's idle threads wake for each job, links the needless wakeups to the
descriptor that they all wait on, and projects the waste at larger pool sizes. It can also start the
service at several sizes, and say whether the waste grows.

It sends real jobs, so point it at an idle **test copy** of the service. It needs Linux 5.14 or
later, and the right to trace the service (usually root), though it only reads /proc to measure it.

## Running it

    stet build
    python3 test/pool.py epoll 8 jobs.fifo --lifetime 30 &    # a sample service
    sleep 1
    tmp/main $! --pipe jobs.fifo --pool 64; rm jobs.fifo

```
Kept 40 of 40 trials, each with a control period.
Each job wakes about 8.0 of 9 threads, allowing for the background.

Group 1: each job wakes 8.0 of 8 threads
  Threads: 4098-4105
  They woke together in 40 of 40 trials.
  Cause: the pipe jobs.fifo (fd 3 in process 4098, 8 watchers)
    8 registered it without EPOLLEXCLUSIVE. Add that flag, or give each its own.
  Waste, if the workers are idle and the same share of them wakes:
     pool  needless/job  CPU us/job  % of a core at 100 jobs/s
  (now) 8           7.0         311                        3.1
       64          63.0        2803                       28.0

Shared, but not blamed:
  the pipe or socket with inode 12075 (fd 4 in process 4098, 8 watchers)
    Its watchers' wakeups are explained above.
```

Try `exclusive` in place of `epoll` to see the cure. Name one or more processes, whose descendants
are included, and one way in: `--pipe PATH`, `--unix PATH` or `--port N`. The job is a line
(`--job`) or exact bytes (`--job-file`), such as an HTTP request. `--window` has to be longer than a
job takes, including any work that the service puts off. `--threads` lists every thread's context
switches, and `--help` has the rest.

It exits with 0 if the trials gave evidence against a group, 1 if a group woke together, and 2 if it
couldn't measure. With too little evidence either way it exits with 3, and says what to try.

## Warming up

A worker's first jobs often wake its runtime's helper threads, which can leave a run inconclusive.
`--warm-up N` first sends N of the usual job, from 0 (the default) to 1000000. They count in no
figure, and the report begins with a line such as "Warmed up with 50 jobs." The service is measured as
they leave it, with any workers that it has started. With `--start`, each size gets its own warm-up.

They're sent back to back: each goes as soon as the last one's connection has closed, or it has left
the pipe, and the service is at rest. For a small pool that's about 1 ms a job, or 5 to 10 ms through
a port. A job that starts workers adds about seven windows, or on a pipe sometimes `--patience`. If a
job isn't over within `--patience`, or the service ends, herd exits with 2 and says that it was during
the warm-up.

A service that queues work while it looks idle (see "What /proc can't show") can fall behind in a
warm-up. It gets about seven windows to catch up, and what's left then counts as background.

## Several pool sizes

One size can't show whether adding workers costs anything. To find out, give `--start` in place of
the processes, and two or more sizes, the largest at least twice the smallest:

    tmp/main --start 'python3 test/pool.py epoll {workers} 8123' --port 8123 \
      --workers 4 --workers 16 --pool 64

It prints a report for each size, and then adds up their groups:

```
   workers  needless/job  CPU us/job  % of a core at 100 jobs/s
         4           3.0         159                        1.6
        16          15.0         378                        3.8
(proj.) 64          63.0        1254                       12.5
The waste grows with the pool.
```

It exits with 1 if the waste grows, with 0 if it doesn't, even if there are groups, and with 3 if
that isn't settled. It exits with 2 if a size couldn't be measured, or at SIGINT or SIGTERM.

The command is run by /bin/sh for each size, smallest first, with no input, and with its output on
standard error. The service is ready once it holds the entry and has gained or lost no thread for a
second. After its report, all of its processes get SIGTERM, and any that are left get SIGKILL.
`--patience` is the time for getting ready, and again for stopping.

Within that time, herd also waits for the workers to **load**. They have once all of this is so:

- Every thread has been in one wait for most of the last second, so none is still computing.
- Some thread waits on the entry, or in `poll` or `select`.
- As many threads as the size wait for work in one way: in epoll, in a read or `accept`, in `poll` or
  `select`, or on futexes. The entry's only watcher counts with the last, since it may hold a lock.

If the patience runs out first, the service is measured as it is.

### The test for growth

It compares the largest size with the largest that's at most half of it. Each has a **range** for its
needless wakeups. The waste **grows** if the bottom of the larger size's range is over one and a half
times the top of the smaller's. It **doesn't** if the top of the larger's is at most one and a half
times the bottom of the smaller's. Otherwise it isn't settled, and nor is it if either size was
inconclusive, or if the larger had no more threads.

A cleared size's range is just 0. For a size with groups:

1. Each round gives an estimate of how many of the groups' threads its job woke, from the trial less
   its control period. The range is three standard errors either side of their mean, less one thread
   for each group that it woke. It's widened to hold the figure in the summary, and starts above 0.
2. A job's wakeup can take the place of a timer's. So for the top, a thread that woke in every trial
   or in nearly every control period counts as woken by every job.
3. The background can hide a second group, or part of the first. So the top also counts the threads
   outside the groups, in any set where they couldn't be cleared (steps 7 to 9 below), and a lone
   thread with a fast timer that's in a set with a group's. Each thread that woke in a trial but came
   or went during the run adds one.
4. With several listeners, the top allows for each doubtful one getting an equal share of the jobs,
   and waking all of its watchers. It also gains one for each group that slept through fewer than ten
   control periods, since the jobs that missed it can't be counted, unless it watches every listener.

If a service is quiet and its jobs are alike, each range is a single figure. Timers widen them, so
such a service may need more `--trials` or a shorter `--window`.

Waste that doesn't grow is projected as the largest size's row. Waste that grows goes on along the
straight line through the two sizes, but gains at most one wakeup for each added worker, and its time
never falls. No time is projected if either size's was withheld.

### Limits

- **The service has to stay in the foreground.** If the command ends, as it does when a service
  detaches itself, the run stops. A process whose parent has ended isn't measured, though it's still
  stopped. One that the command has something else start, such as systemd or Docker, is neither.
- **A process that can't be killed,** such as one under sudo, is given up on with a message.
- **No file is removed,** so the command has to cope with a pipe or socket that the last size left.
- **Workers that start over a second apart, or only on demand,** can be missed, once there are as
  many idle threads as the size.
- **A loading worker can pass for an idle one** if it waits on a futex, a read or a `poll`, or if other
  idle threads make up the number. If the entry seems to be watched by then, the run starts early. It
  then stops with exit 2 when that worker moves, or misses it. Have the command open the entry last.
- **A service that never looks loaded takes all of `--patience`** at each size. That's one with a
  thread that always computes, with fewer threads than the size, or whose workers rest in other calls.
- **A cleared size counts as wasting nothing,** so all of "How far to trust exit 0" holds here too,
  and for the threads outside a size's groups.
- **Only wakeups decide growth,** and only between those two sizes. Waste that levels off above the
  largest is projected too high, and waste that sets in there is missed.
- **Each size is started once,** so the ranges don't cover what differs from one start to the next.

## How it works

1. It learns which system call each thread rests in, and starts each period only from that rest.
2. It runs a trial with one job and a control period with none, in random order. Both are discarded
   if the service is still busy at the end of either, or somebody else sent a job.
3. A thread woke if it went to sleep more often than in its median control period. A set of threads
   wakes together if trials wake over one more of them than control periods do, by three standard
   deviations. Chance does that to an innocent set about once in a thousand runs. A trial that woke
   none of the set counts as waking one, so a job that went elsewhere isn't held against it.
4. A timer can hide a small pool from that test, so a second asks which threads each wake for over
   half of the jobs. Two or more of those are a group if they're seen to wake together, or if the
   kernel tells them all of every job. It takes four or five deviations, so chance hardly ever
   passes it. A pair with a timer every 100 ms needs 40 to 300 trials.
5. Epoll registrations, and blocking reads and accepts, say who watches each object. One whose
   watchers woke together is the **cause** if jobs come in through it and it's registered to wake
   them all, or if they wait on nothing else. Otherwise it's a **suspect**.
6. Threads that sleep in the same way are tested too, since /proc can't show every link. But if just
   one thread is seen to wait on the entry, and it keeps that place, it's the **dispatcher**. It's in no
   group, and its wakeups count neither for nor against any descriptor's watchers. It's still in the
   number of watchers that's shown, and in the total for each job. It's also tested along with any
   thread that has no usual wait, before a service is cleared.
7. A service is cleared only on evidence that jobs don't wake two threads, among the watchers of each
   object and among the threads that sleep in each way. Either enough trials left all but one of
   them as quiet as in their quieter control periods, or the estimate is under two. Both take three
   standard deviations.
8. A job's wakeup can take the place of a timer's, and add no sleep. So a set is never cleared while
   two of its threads woke in **nearly every** control period, which means over nine in ten. The
   report asks for a shorter `--window`. Nor is it cleared if two woke in every trial, which catches
   a pair with just one such timer. A thread that never slept through a control period is excused
   from that if it takes turns on the entry, by EPOLLEXCLUSIVE or by blocking.
9. Some pools wake together for only a few jobs. A trial is a **burst** if it woke two or more of a
   set, and over twice as many as any control period did. Three bursts blame nobody, but the set
   isn't cleared, and the report asks for more `--trials`. A rare timer does that to an innocent pool
   in up to one run of twenty, until the run is long enough for control periods to show it too.
   So can each worker's first job, if it wakes a runtime's helper threads, so use `--warm-up`.

## Several listeners

With SO_REUSEPORT, each job reaches just one of a port's listeners. A job needs one thread of a group
only if it woke that group, and every figure is an average over all jobs. The share of jobs that miss
a group comes from the trials in which none of it woke, against such control periods.

Each listener is judged by its own watchers:

- If they woke together, which takes ten jobs or more, it can be a cause.
- It's called innocent only if jobs were seen to wake just one of them, with no sign that some woke
  more. In a quiet service that takes ten jobs, or five if the kernel picks one watcher anyway, as
  with EPOLLEXCLUSIVE. Timers make it take more, or a shorter `--window`.
- Otherwise the report says that too few jobs reached it, and asks for more `--trials`. If it's
  registered to wake several watchers, it's **doubtful**, and the service isn't cleared.

The listeners of the first kind make one group, along with those of the last that some job seemed to
wake together. Other descriptors that got too few jobs, such as an eventfd in each copy, join a group
that their jobs missed. A listener's only watcher is a dispatcher, unless such threads wake together.

If timers hardly ever leave a whole group asleep, the jobs that missed it can't be seen. If there are
any, its needless wakeups can be up to one too low. A listener that no job reached isn't doubtful if
/proc doesn't show its watchers, as with `poll` and `select`.

## Accept locks

Workers may take turns to hold a lock and wait on the entry. At any moment that looks just like a
dispatcher and its pool, so herd looks again at the end of each period. **The turn has moved** if the
service is at rest, but the thread that rested on the entry has swapped waits with another. That
thread is then no dispatcher. One group has the threads that swapped, those asleep on the same lock,
and any others that sleep as they do and that jobs wake.

A job wakes the lock's holder and the next in line, which is one needless wakeup. So if the group has
under 1.5, it's projected as the same at every size. Otherwise it's projected like any other.

- **If the turn is never seen to move,** its holder is taken for a dispatcher. That happens if it always
  takes the lock back first, or if the workers all stay in epoll and only their registrations change.
- **If a dispatcher swaps with another thread even once,** it's taken for a worker.
- **A pool of two** can't show whether releasing the lock would wake more than the next in line.

## How the processor time is reached

It's what the needless wakeups cost, averaged over all jobs. It leaves out the job's own work, and
*chores*, which are whatever the workers compute now and then without a job.

1. A thread's *cost* in a period is its processor time above its steady background, which is the
   time that under a tenth of its control periods fall below.
2. A cost over a *ceiling* is taken for a chore. The search for one starts from a low cost, and
   doubles it for as long as trials have clearly more costs above it than control periods do. The
   ceiling is twice where that stops. A thread's round is left out if either period had a chore.
3. The busiest thread under the ceiling in each trial is taken to have done the job, and is left out.
   A second ceiling is found from the rest, for chores that cost less than a job.
4. A thread's *share* is the mean of what the remaining trials cost beyond their control periods,
   whether or not the thread woke. The figure is that share for each thread of the group but one.

The figure is **withheld** unless the share is above 0, and above the cost of two fifths of the
threads' control periods. The report then says that the background hid the processor time, and still
gives the needless wakeups. So a waste is never shown as 0. One under a microsecond gets decimals.

With chores in a minority of periods, it's nearly always from half to twice the quiet service's
figure. These can still skew it:

- **Needless wakeups that are seldom far costlier than the rest** pass for chores, so it's too low,
  until ten or more trials have one. Use more `--trials`.
- **Chores that cost about as much as a costly wakeup** can't be told from one. If they fall in a
  third of the periods or more, the figure can be under half, mostly for a pair or timers in step.
- **Chores that cost a little more than a job** can be taken for it, and the job's work is then
  counted as waste. That can double or triple the figure in an odd run.
- **Work that a wakeup sets off,** such as a check of overdue timers, counts as its cost. A small
  timeout that a job's wakeup puts off counts against it.
- **The machine.** A wakeup costs several times as much on an idle core as on a busy one.

## How far to trust exit 0

Chance clears a pool that wakes for every job about once in a thousand runs, or less. If it has
timers and each job wakes a different two of its workers, that can rise to five in a thousand. These
rates come from simulated pools. These things can still hide a group more often than that:

- **A lone thread whose timer is about as short as the window, or shorter,** if each job wakes it
  and just one other thread, and that isn't always the same one. Use a shorter `--window`.
- **A pool that wakes together for only some jobs,** if fewer than three of them fall in the trials,
  or if any control period woke half as many of its threads. For a pair, one stray wakeup does that.
- **Wakeups that the service puts off** until after the window, while it looks idle.
- **A worker that's taken for the dispatcher,** because it's the only one that's seen to wait on its
  listener or pipe. If each job wakes it and one other thread, they're cleared, even if a descriptor
  that they share woke both. A larger group is reported one thread short. A real dispatcher's own
  needless wakeups are never counted either.

A service that replaces its workers during the run isn't cleared, and its group may never be found,
so turn that off in the test copy.

Other backgrounds make a run inconclusive, and more `--trials` or a shorter `--window` usually
settles it. An innocent pool with separate timers of 100 ms or less takes about 200 trials to clear.
Some pools need the shorter window, or their timers slowed: those whose timers are about as short as
the window, those that give each job to the worker that woke last, and a pair whose timers take turns,
behind a dispatcher or in edge-triggered epoll. Its counts match an innocent pair's. So can an
innocent pool that always picks the same worker, beside one thread with a fast timer (step 8).
A busy virtual machine can wake threads several milliseconds late. That lengthens every period and
spreads out timers, so a short window may need more `--trials` there.

## What /proc can't show

- The descriptors of `poll` and `select`. Such a group is reported with no cause, as is one on futexes.
- That two processes share a timerfd, a signalfd or an inotify descriptor. Their group gets no cause.
- Another process that could take the jobs, if it's in `poll` or `select`, is busy when the run
  starts, comes later, or can't be read without root. Any other that waits on the pipe or listener
  is refused, so name all of the service. So is one that's waiting to open the pipe, but herd has to open
  it to find that out. No job is sent, but that process and the service may see the pipe's end.
- Whether a thread that woke did useful work. Only a dispatcher is excused, so some hand-offs still
  look like a group if the threads sleep alike: later stages, several threads that take jobs in from
  one listener, and a dispatcher in `poll` or `select`.
- A pipe's job that leaves every thread in its usual kind of wait, as one on an event loop's timer
  does. A socket's job is followed until its connection closes.
- Somebody else's job on a connection that was already open, or on one that opens and closes within
  a period and leaves no trace, as a Unix connection does, or one from another address. It falls on
  trials and control periods alike, and counts as background. So does one that reuses the port of a
  connection from the last minute, as some do after a warm-up of thousands of jobs.

## What's proved, and what's tested

The proofs start from the counts, waits and descriptors that were read, and end at the verdict and
the numbers that go into the report. They're about runs that don't panic. Below, a *set* is the
watchers of one descriptor, or the threads that sleep in one way, in each case without a dispatcher. A
background is *steady* if a thread slept equally often in every control period. A job *wakes* a
thread here only if it makes it sleep more often. Unless a rule says so, it doesn't cover a wakeup
that takes the place of a timer's, or a thread that didn't live through every kept round. No rule
covers a thread that starts and ends within one period, as one for each request may. It's never seen.

Nothing proves that the figures are the service's real waste. That sharing jobs out among listeners
neither hides waste nor invents it is only tested.

Proved about the trials:
- No job is sent unless, since the last one, the wait for its end has succeeded and the service has
  been judged idle. A pipe has no end to wait for, so there it's only judged idle. Idle means as many
  threads in each wait as at rest, apart from those that never settled. Learning the rest, and seeing
  a connection close, are only tested.
- That rule covers warm-up jobs too. A warm-up that finishes has run the step that sends a job just N
  times, and no trial or control period starts until it has finished. With 0 there's no warm-up.
  That doesn't prove that the service has done those jobs: it may have queued them, and look idle.
  Waiting for a pipe to be read, telling new workers from a job's threads, and that warm-up jobs aren't
  taken for somebody else's, are only tested.
- A round with a period that's marked as overlapping is never kept. Every other is kept as it was,
  and each thread that lived through them all is judged on just its own counts in those rounds.
  Marking a period is only tested.
- The background that's allowed for in each thread is its median control period.

Proved about blame:
- Every group passed a test of waking together, and so did the set of every descriptor that's
  given as its cause or as a suspect. Choosing between cause and suspect is only tested.
- Threads pass only if ten trials each woke two or more of them beyond their control period, or if
  two of them that are told of every job each wake for most jobs, and did so in the same trial.
  Waking for most jobs means being quiet in under half as many trials as control periods. A thread
  counts as told of every job if it has the entry in a level-triggered epoll instance of its own,
  without EPOLLEXCLUSIVE, or is in `poll` or `select` when nobody's seen to watch the entry.
- So a set never passes if only one of its threads ever woke more in a trial than in its control
  period, or if its background is steady and each job wakes at most one of it.
- If two of a group's threads watch a descriptor whose set passed, the group has a cause or a suspect.
- A dispatcher is in no group, and a thread that was marked as having swapped waits is never taken for
  one. Marking it, and which workers then make its group, are only tested.
- No thread is in two groups, or is listed twice among a descriptor's watchers.

Proved about finding a group:
- A set with a steady background passes if every job wakes two or more of it. That takes ten trials
  if it's always the same number, and never more than nine for each thread of the set. A set that
  only some jobs wake may never pass.
- Whatever the background, a set passes if two of it are told of every job and woke in every trial,
  once each has slept through 26 control periods. Finding any other pool with timers is only tested.
- If a set passes, some group has at least one of its threads. That it has all the right ones is only
  tested.

Proved about the verdict:
- Fewer than ten kept trials are inconclusive. With ten or more, the verdict is that a group was
  found just when one was.
- A service isn't cleared unless some thread woke more in a trial than in its control period.
- Nor is it cleared if a kept trial woke or ended a thread that's left out of the report. Noticing
  that a thread ended is only tested.
- Whatever the background, it isn't cleared if two threads of a set woke in every trial, even in
  place of a timer. One that takes turns on the entry only counts if it slept through some control
  period.
- It isn't cleared while a listener is doubtful. Finding those that are is only tested.
- It isn't cleared if two threads of a set each woke in over nine tenths of the control periods.
- It isn't cleared if three trials each woke two or more of a set with a steady background. For a set
  of sleepers, any thread with no usual wait has to be steady too. Other bursts are only tested.
- The rest of the evidence against a group is only tested, and so is that an innocent pool is ever
  cleared.

Proved about a projection:
- A group's estimate is at most all of its threads. How close it is is only tested.
- Needless wakeups are never negative, and never exceed the pool less one. At today's size they're that
  estimate less at most one, and less just one if every trial woke the group. How much less they are
  if some didn't is only tested.
- Wasted processor time at today's size is the share for each thread but one. The share is the mean
  of what trials cost beyond their control periods, without the costs over either ceiling and each
  trial's busiest thread under the first. At other sizes it's in proportion to the pool less one, or
  the same for a group that only wakes the next in line. Telling that it's such a group is only tested.
- That time is never 0. It's left out just when a thread's time is missing, or by the test for
  withholding it.
- A ceiling is twice the level where its search stops. The search only passes a level if trials have
  over twice as many costs just above it (up to four times it) as control periods do, or if ten trials
  had more costs above it than their control periods. It always passes if trials have over twice as
  many just above it as control periods have up to eight times it. The rest of that choice, where the
  search starts, and how close the figure comes, are only tested.
- Neither the wakeups nor the time falls as the pool grows. There's a row for today's size, and for
  each one that was asked for.

Proved about several sizes:
- Whenever the command is started, the step that stops it is run to its end before the next start,
  and before herd exits. Nothing else starts a process, and herd has no way to signal any process
  but through its own child. That the step ends every process, with the right signals at the right
  times, is only tested. So are readiness, loading, interruptions, and checking a pipe for leftover jobs.
- For a size with groups, the needless wakeups are the sum of theirs. Its time, and taking a size as
  cleared or inconclusive from its report, are only tested.
- The top of its range counts every thread of a group that woke in every trial or in nearly every
  control period, less one for each group. It also counts such threads outside the groups, if a set
  has two of them. The rest of the range, and how often it holds the truth, are only tested.
- The largest size is compared with the largest that's at most half of it. The waste is said to grow,
  or not to, just when that's so everywhere in both ranges, neither size was inconclusive and the
  larger had more threads. That never contradicts the two sizes' figures in the summary, and the
  summary's exit code follows it.
- A projection follows the rules in "The test for growth", before it's rounded for the table. There's
  none if growth is unsettled, and otherwise there's one for each `--pool`. The default sizes are
  only tested.

Checked at run time: that the service holds the pipe or socket. A pipe is checked once, and stays
open. A socket's listeners are looked at before each period, and checked again before the next job if
they've changed. A copy that starts to listen between that look and the job can get that one job.
It's proved that no job is sent after a change was seen and not checked, and that the check passes
only if the service has a descriptor that can read the pipe's inode, or one for every listener that
was found. Finding those listeners, confirming where a Unix socket's path leads, looking for other
processes that wait on the entry or to open it, and refusing when a check fails, are only tested.

Also only tested: reading /proc, finding the watchers and how they wait, that periods are equally
long and in random order, how often chance blames or clears a pool, the share of a core, the report's
text and exit code, and the code in src/main.stet that joins these steps. The tests draw runs of
pools with many kinds of timer, and the scripts in test/ measure real pools of up to 2,000 threads.
The scripts in slow/ have the longer runs, and are run by hand.
The system call numbers for processors other than x86-64 haven't been tried on a real machine.
