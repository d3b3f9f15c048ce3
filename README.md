# herd

Measures how many of a service's idle threads wake for each job, links the needless wakeups to the
descriptor that they all wait on, and projects the waste at larger pool sizes.

It sends real jobs, so point it at an idle **test copy** of the service. It needs Linux 5.14 or
later, and the right to trace the service (usually root), though it only reads /proc.

## Running it

    stet build
    python3 test/pool.py epoll 8 jobs.fifo --lifetime 30 &    # a sample service
    sleep 1
    tmp/main $! --pipe jobs.fifo --pool 64; rm jobs.fifo

```
Kept 40 of 40 trials, each with a control period.
Each job wakes about 8.0 of 9 threads, allowing for the background.

Group 1: each job wakes 8.0 of 8 threads
  Threads: 4098-4105
  They woke together in 40 of 40 trials.
  Cause: the pipe jobs.fifo (fd 3 in process 4098, 8 watchers)
    8 registered it without EPOLLEXCLUSIVE. Add that flag, or give each its own.
  Waste, if the workers are idle and the same share of them wakes:
     pool  needless/job  CPU us/job  % of a core at 100 jobs/s
  (now) 8           7.0         311                        3.1
       64          63.0        2803                       28.0

Shared, but not blamed:
  the pipe or socket with inode 12075 (fd 4 in process 4098, 8 watchers)
    Its watchers' wakeups are explained above.
```

Try `exclusive` in place of `epoll` to see the cure. Name one or more processes, whose descendants
are included, and one way in: `--pipe PATH`, `--unix PATH` or `--port N`. The job is a line
(`--job`) or exact bytes (`--job-file`), such as an HTTP request. `--window` has to be longer than a
job takes. `--threads` lists every thread's context switches, and `--help` has the rest.

It exits with 0 if the trials gave evidence against a group, 1 if a group woke together, and 2 if it
couldn't measure. With too little evidence either way it exits with 3, and says what to try.

## How it works

1. It learns which system call each thread rests in, and starts each period only from that rest.
2. It runs a trial with one job and a control period with none, in random order. Both are discarded
   if the service is still busy at the end of either, or somebody else sent a job.
3. A thread woke if it went to sleep more often than in its median control period. A set of threads
   wakes together if trials wake over one more of them than control periods do, by three standard
   deviations. Chance does that to an innocent set about once in a thousand runs.
4. A timer can hide a small pool from that test, so a second asks which threads each wake for over
   half of the jobs. Two or more of those are a group if they're seen to wake together, or if the
   kernel tells them all of every job. It takes four or five deviations, so chance hardly ever
   passes it. A pair with a timer every 100 ms needs 40 to 300 trials.
5. Epoll registrations, and blocking reads and accepts, say who watches each object. One whose
   watchers woke together is the **cause** if jobs come in through it and it's registered to wake
   them all, or if they wait on nothing else. Otherwise it's a **suspect**.
6. A service is cleared only on evidence that jobs don't wake two threads, among the watchers of each
   object and among the threads that sleep in each way. Either enough trials left all but one of
   them as quiet as in their quieter control periods, or the estimate is under two. Both take three
   standard deviations.

## How far to trust exit 0

Chance clears a pool that wakes for every job about once in a thousand runs, or less. If it has
timers and each job wakes a different two of its workers, that can rise to five in a thousand. These
rates come from simulated pools. Two things can still hide a group more often than that:

- **A timeout that starts again at each wakeup,** if the window is just short of a whole number of
  them, as the default is for 51 to 60 ms or for 26 ms. A job's wakeup then takes the place of a
  timeout's. A pair with a 60 ms timeout was cleared in one simulated run of six with 10 trials, and
  in one of a thousand with 40. Use a `--window` that's well under the timeout.
- **A pool that wakes together for only some jobs,** since a job then wakes under two on average.

Other backgrounds make a run inconclusive, and more `--trials` or a shorter `--window` usually
settles it. An innocent pool with separate timers of 100 ms or less takes about 200 trials to clear.
Some pools need the shorter window, or their timers slowed: those with random timeouts of a few
milliseconds, those that give each job to the worker that woke last, and a pair behind a dispatcher
whose timers take turns.

## What /proc can't show

- The descriptors of `poll` and `select`. Such a group is reported with no cause, as is one on futexes.
- Whether a thread that woke did useful work. Stages that hand a job along look like a group.
- A pipe's job that leaves every thread in its usual kind of wait, as one on an event loop's timer
  does. A socket's job is followed until its connection closes.
- Somebody else's job on a connection that was already open, or on a Unix connection that opens and
  closes within one period. It falls on trials and control periods alike, and counts as background.

## What's proved, and what's tested

Proved:
- A trial or control period that's marked as overlapping is never kept, and every other round is.
- The step that sends a job is reached only with a look at the service that was judged idle.
- Every group passed one of the two tests of waking together, and so did the watchers of every
  descriptor that's given as its cause or as a suspect.
- Passing the first takes at least ten trials that each woke two or more threads beyond their control
  period, and more than one extra thread for each job over the whole run. Ten or more trials that
  each woke the same number of extra threads, two or more, always pass.
- In the second, a thread wakes for most jobs only if it was quiet in under half as many trials as
  control periods. Being seen to wake together takes ten trials that each woke two or more such
  threads beyond their control period. Which threads the kernel tells of every job is only tested.
- Whatever the background, a service isn't cleared if two threads that watch one descriptor, or sleep
  in the same way, woke in every trial and each slept through some control period. Picking those
  threads out of the counts is only tested.
- Projected needless wakeups match the estimate at today's size, never fall as the pool grows, and
  never exceed the pool less one.

Only tested: reading /proc, judging the service idle, noticing an overlap, each thread's allowance
and the counting of who woke, finding the watchers, that a herd is reported with no thread in two
groups, the rest of the evidence against a group, that an innocent pool is cleared, how often chance
blames or clears a pool, the estimates, and the report's text. The tests draw runs of pools with many
kinds of timer, and the scripts in test/ measure real pools of up to 2,000 threads. That the service
holds the pipe or socket is checked at the start of each run. The system call numbers for processors
other than x86-64 haven't been tried on a real machine.
