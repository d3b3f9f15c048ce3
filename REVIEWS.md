# Reviews

## 2027-01-09, at fab0796

Tried, on the built program:

- Node clusters, and Go, Java and Python HTTP servers, each after a warm-up.
- Warm-ups of 7,000 jobs through a port and 20,000 through a Unix socket. No trial was discarded.
- Pools that start workers or helpers on demand, queue their jobs, share an epoll instance by a fork,
  or share a port by SO_REUSEPORT.
- A pipe reached through a link, an empty job and one of 200 KB, a PID given twice, and extreme options.
- `--start` with a closed or full output, and with herd killed. Nothing was left running.

That found four bugs. The commands run from the project's top.

### Bug 1. With several listeners on a port, the growth verdict is wrong in both directions

Each copy of test/pool.py has its own SO_REUSEPORT listener, so a job wakes the workers of one copy.

    tmp/main --port 8123 --workers 9 --workers 18 --trials 200 --start \
      'for i in 1 2 3; do python3 test/pool.py epoll $(({workers}/3)) 8123 & done; wait'

**Right:** each job wakes 3 workers and then 6, as the reports' own "Each job wakes about" lines say,
and needs one. So the needless wakeups go from 2.0 to 5.0, the waste grows, and the exit is 1.

**Seen:** 2.0 and 3.0, "The waste doesn't grow with the pool.", and exit 0. It projects 3.0 for 288
workers, where there would be 95. Four listeners with 16 and 32 workers and 400 trials also gave exit
0, with 3.0 and 4.0 for a true 3 and 7.

    tmp/main --port 8123 --workers 6 --workers 24 --trials 200 --start \
      'for i in $(seq $(({workers}/3))); do python3 test/pool.py epoll 3 8123 & done; wait'

**Right:** each job wakes 3 workers at both sizes, so it's 2.0 and 2.0, and exit 0.

**Seen:** 1.0 and 2.0, "The waste grows with the pool.", and exit 1.

Both were seen in every run, with no warning. One size's report is wrong too: four listeners of eight
workers, with 400 trials, gave four groups of about 1.0 needless wakeups each, where a job has 7.
NOTES.md takes one thread of each group to be needed for a job, but here most groups never get that
job. A real waste that grows by two and a half times is called flat, against README.md's test.

### Bug 2. The same service's listeners are called innocent, and its workers are left out

    tmp/main --port 8123 --workers 16 --workers 32 --start \
      'for i in 1 2 3 4; do python3 test/pool.py epoll $(({workers}/4)) 8123 & done; wait'

**Right:** with 16 workers, all 16 are in groups, there are 3.0 needless wakeups, and the listeners
are the cause. Jobs come in through them, they lack EPOLLEXCLUSIVE, and each one's four watchers wake
together whenever it gets a job (SPEC.md, and step 5 of README.md).

**Seen:** one group of 8 threads with 1.3 needless wakeups, and 1.4 in a second run. The report says
"No cause is named, since /proc shows no descriptor that links them". With the same layout and PIDs,
it added that the wakeups may be "needed after all", and said of each listener "Its watchers weren't
seen to wake together." With 400 trials the group had all 16, and still had no cause.

### Bug 3. A warm-up fails if the workers that it starts take a moment to get ready

This herd of two starts six more workers at its first job, and each is ready a second later.

```python
import select, socket, threading, time
listener = socket.create_server(("127.0.0.1", 8123)); listener.setblocking(False)
def start(delay): threading.Thread(target=work, args=[delay], daemon=True).start()
def work(delay):
    threading.Event().wait(delay)  # set-up, such as waiting for a database
    poll = select.epoll(); poll.register(listener, select.EPOLLIN)
    while poll.poll():
        try: client = listener.accept()[0]
        except BlockingIOError: continue
        client.recv(99)
        while spare: start(spare.pop())
        client.close()
spare = [1] * 6
start(0); start(0); time.sleep(60)
```

Run `tmp/main PID --port 8123 --warm-up 500`.

**Right:** a group of eight with 7.0 needless wakeups, and exit 1. The ticket measures the service
"with any workers that it has started by then", and they're all idle well within `--patience`. That's
the answer if the set-up is `time.sleep(delay)`, or if herd is run again on the same process.

**Seen:** exit 2 in four runs of four, with "during the warm-up: the service didn't come back to rest
within 5s", after it had been idle for about five seconds. A like service failed with half a second in
`select`, and with `--patience 20s`, though `--window 200ms` got it through. With `--warm-up 50` it
failed just after the warm-up.

### Bug 4. Outside a warm-up, one new idle worker stops the run

    python3 test/pool.py threads 2 8123 --on-demand 1 &
    sleep 1; tmp/main $! --port 8123

**Right:** the run goes on. NOTES.md says that if a service "has only gained or lost idle threads, its
rest is learned again". The third worker is idle in epoll like the other two.

**Seen:** exit 2, with "the service didn't come back to rest within 5s. It has to be idle when the run
starts." A second run on the same process finds the group of three. `--on-demand 6` with `--warm-up 3`
fails in the same way.

### Known gaps that could hurt, for the owner to decide

README.md or NOTES.md names each of these. All were tried.

- **Queued warm-up jobs do count in figures,** though the ticket says that they must not. An event loop
  read its pipe at once, and passed a job to a herd of eight every 20 ms. Cold, the herd and its cause
  were found. After `--warm-up 500` it was "0.1 of 9 threads" and exit 3, with advice to shorten
  `--window`. Nothing pointed to the warm-up.
- **A helper that the first job starts, and that loops on `sleep`,** ends a warm-up with exit 2, unless
  an older thread sleeps that way too. A second run on the same process works, but `--start` has none.
- **Another reader of the pipe that waits in `select`** isn't refused, and a warm-up multiplies what it
  can get. One took jobs in 408 reads of a run with 541 jobs, and the run ended with exit 0.
- **A herd is cleared if its wakeups are put off or rare.** One that woke 300 ms after a job got exit 0
  in three runs of three. So did one that woke for one job in 30, in its one run.
- **Workers that share one epoll instance by a fork** are told to add EPOLLEXCLUSIVE. With that flag,
  they still had 2.1 needless wakeups, against 2.0 without.

## 2027-01-09, at 0f7fe5a

A second look at the same code, away from warm-ups and SO_REUSEPORT. Tried, on the built program:

- Pools with an accept lock, a shared epoll instance, a new instance for each wait, or a slow start.
- Timers on just some threads, overlapping sets of watchers, and 64 threads on 4,000 descriptors.
- Strangers in `open` and `splice`, and on the same port at another address.
- Jobs of 300 KB to 20 MB, a pipe replaced and a worker killed during a run, and `nohup`.

That found seven more bugs, numbered on from the last review's. Save each script under the name in its
first line. The commands run from the project's top.

### Bug 5. A stranger that's waiting to open the pipe isn't refused, and takes the jobs

```python
# reader.py
import os, select
pipe = os.open("jobs.fifo", os.O_RDONLY | os.O_NONBLOCK)
poll = select.epoll(); poll.register(pipe, select.EPOLLIN)
while poll.poll():
    try:
        if not os.read(pipe, 99): break
    except BlockingIOError: pass
```

    mkfifo jobs.fifo; python3 reader.py & service=$!
    cat jobs.fifo > taken &
    sleep 1; tmp/main $service --pipe jobs.fifo; wc -l taken; rm jobs.fifo

**Right:** exit 2, and no job is sent. `cat` is asleep on the pipe before the run starts. It's none of
the exceptions in README.md, which says "Any other that waits on the pipe or listener is refused".

**Seen:** `cat` got 40 or 41 of the 41 jobs in every run, and the service was cleared with exit 0 and no
warning. A stranger asleep in `splice` wasn't refused either, and got 35. NOTES.md only promises to
refuse `read`, `accept` and epoll, but `open` is where an ordinary reader waits while there's no writer.

### Bug 6. A pool with an accept lock is said to waste more as it grows

This is the classic cure for a herd. A job wakes the lock's holder, and then the next in line.

```python
# lock.py
import socket, sys, threading
listener = socket.create_server(("127.0.0.1", 8123)); lock = threading.Lock()
def work():
    while True:
        with lock: client = listener.accept()[0]
        client.recv(99); client.close()
for _ in range(int(sys.argv[1])): threading.Thread(target=work).start()
```

    tmp/main --port 8123 --workers 3 --workers 32 --trials 100 --start 'python3 lock.py {workers}'

**Right:** the waste doesn't grow, and the exit is 0. Both reports say "Each job wakes about 2.0", and
so does one for 256 workers. A hand-off may look like a group, but it's the same at every size.

**Seen:** 0.3 and 0.9 needless wakeups, "The waste grows with the pool.", and exit 1, in three runs of
three. It projects 11 for 512 workers. Sizes 2 and 16 at the default trials also gave exit 1 every
time, and projected 16 for 256 workers, where a real run has 1.0.

### Bug 7. The timers of threads that no job wakes are counted as a job's needless wakeups

Each job wakes eight workers. The other 32 only time out, and all 40 watch a descriptor that never fires.

```python
# timers.py
import os, random, select, socket, threading
listener = socket.create_server(("127.0.0.1", 8123))
stop, bells = os.eventfd(0), [os.eventfd(0) for _ in range(40)]
def work(i):
    poll = select.epoll(); poll.register(bells[i], select.EPOLLIN); poll.register(stop, select.EPOLLIN)
    poll.poll(random.random() / 8)
    while True:
        if poll.poll(None if i < 8 else 0.12): os.eventfd_read(bells[i])
for i in range(40): threading.Thread(target=work, args=[i]).start()
while True:
    client = listener.accept()[0]; client.recv(99)
    for bell in bells[:8]: os.eventfd_write(bell, 1)
    client.close()
```

Run `tmp/main PID --port 8123`.

**Right:** about 7.0 needless wakeups, which is the answer without the timers. SPEC.md has the
background allowed for, and rule 1 in NOTES.md blames nobody for wakeups that would have happened anyway.

**Seen:** 10.7 to 12.8 in four runs. It's not chance: 200 and 400 trials both gave 11.3, with no note.
The projection is too high in proportion. The report's second line has the same fault even if the
timers share no descriptor. A herd of eight beside 60 threads that loop on `sleep(0.12)` got "Each job
wakes about 12.6 of 69 threads, allowing for the background", with 300 trials.

### Bug 8. `--start` fails on workers that take two seconds to load, whatever the patience

As in a prefork server, the parent listens and forks at once, and each worker then loads the app.

```python
# prefork.py
import os, select, socket, sys, time
listener = socket.create_server(("127.0.0.1", 8123)); listener.setblocking(False)
for _ in range(int(sys.argv[1])):
    if os.fork(): continue
    time.sleep(2)
    poll = select.epoll(); poll.register(listener, select.EPOLLIN)
    while poll.poll():
        try: client = listener.accept()[0]
        except BlockingIOError: continue
        client.recv(99); client.close()
time.sleep(300)
```

    tmp/main --port 8123 --workers 4 --workers 8 --patience 20s --start 'python3 prefork.py {workers}'

**Right:** 3.0 and 7.0 needless wakeups, the listener as the cause, and exit 1. `--help` gives
`--patience` as "how long the service may take to start". Unlike in bugs 3 and 4, no thread comes or goes.

**Seen:** exit 2, with "the service didn't come back to rest within 20s", though it had been idle for
all of that time. `--warm-up 50` fails too, and `--window 500ms` gets through. If the workers compute
for the two seconds instead, the run finishes but names no cause. It says that they "sleep in other
calls" and "never settled into one wait", though they were in epoll for every trial.

### Bug 9. Descriptors that never fire split a herd, and halve its waste

One eventfd wakes every worker for each job. Each pair also has an eventfd to stop it, which is never used.

```python
# pairs.py
import os, select, socket, sys, threading
listener = socket.create_server(("127.0.0.1", 8123)); bell = os.eventfd(0)
def work(stop):
    poll = select.epoll(); poll.register(bell, select.EPOLLIN | select.EPOLLET)
    poll.register(stop, select.EPOLLIN)
    while poll.poll(): pass
for _ in range(int(sys.argv[1]) // 2):
    stop = os.eventfd(0)
    for _ in range(2): threading.Thread(target=work, args=[stop]).start()
while True:
    client = listener.accept()[0]; client.recv(99); os.eventfd_write(bell, 1); client.close()
```

    tmp/main --port 8123 --workers 8 --workers 16 --pool 256 --start 'python3 pairs.py {workers}'

**Right:** 7.0 and 15.0 needless wakeups, and 255.0 projected. That's the answer if they all share one
eventfd to stop, and the wakeups are just the same.

**Seen:** 4.0, 8.0 and 128.0, from four groups of two and then eight, with no warning. It follows from
two rules in NOTES.md, on the fewest watchers and on one needed thread in each group.

### Bug 10. Jobs for another service, on the same port at another address, discard every trial

    python3 test/pool.py threads 4 8123 --host 127.0.0.2 --hang-up answered --lifetime 15 &
    python3 test/pool.py epoll 8 8123 --lifetime 15 & service=$!
    sleep 1
    for i in $(seq 400); do bash -c 'cat </dev/tcp/127.0.0.2/8123' >/dev/null; sleep 0.02; done &
    tmp/main $service --port 8123

**Right:** 40 trials kept, the herd found, and exit 1. The test copy on 127.0.0.1 gets no job but herd's.

**Seen:** "Discarded 40 because someone else sent a job.", and exit 3. It takes a neighbor that closes
its connections first, as many HTTP servers do.

### Bug 11. A large job deadlocks with a service that replies as it reads

```python
# echo.py
import socket
listener = socket.create_server("echo.sock", family=socket.AF_UNIX)
while True:
    with listener.accept()[0] as client:
        while data := client.recv(65536): client.sendall(data)
```

    head -c 500000 /dev/zero > job.bin; python3 echo.py &
    sleep 1; tmp/main $! --unix echo.sock --job-file job.bin; rm echo.sock job.bin

**Right:** it's cleared, with exit 0, as it is with 300 KB. No limit on a job's size is given, and
another client finishes this one in a millisecond.

**Seen:** exit 2, with "couldn't send a job: the peer timed out". A longer `--window` and `--patience`
don't help. A job of 20 MB did the same through a port.

### More known gaps that could hurt, for the owner to decide

README.md or NOTES.md allows each of these. All were tried.

- **The cure that the report advises can still be blamed.** Eight threads shared an epoll instance that
  also had their connections. With EPOLLET or EPOLLONESHOT, one accepts and another reads. That got
  exit 1, a projection of 18 needless wakeups for 128 workers, and the listener as the *cause*, above
  "8 registered it to be woken one at a time."
- **Jobs can pile up unread in a pipe during the trials,** though a warm-up looks for that. A service
  that noticed each job at once, but read the pipe once a second, had up to eight waiting. All 40
  trials were kept, and it was cleared. SPEC.md has trials with overlapping jobs discarded.
- **The usual way to read a named pipe can't be measured.** `while :; do cat jobs.fifo; done` waits in
  `open`, so it's refused with "the service doesn't have jobs.fifo open for reading".
