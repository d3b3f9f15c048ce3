# Reviews

## 2027-01-09, at fab0796

Tried, on the built program:

- Node clusters, and Go, Java and Python HTTP servers, each after a warm-up.
- Warm-ups of 7,000 jobs through a port and 20,000 through a Unix socket. No trial was discarded.
- Pools that start workers or helpers on demand, queue their jobs, share an epoll instance by a fork,
  or share a port by SO_REUSEPORT.
- A pipe reached through a link, an empty job and one of 200 KB, a PID given twice, and extreme options.
- `--start` with a closed or full output, and with herd killed. Nothing was left running.

That found four bugs. The commands run from the project's top.

### Bug 1. With several listeners on a port, the growth verdict is wrong in both directions

Each copy of test/pool.py has its own SO_REUSEPORT listener, so a job wakes the workers of one copy.

    tmp/main --port 8123 --workers 9 --workers 18 --trials 200 --start \
      'for i in 1 2 3; do python3 test/pool.py epoll $(({workers}/3)) 8123 & done; wait'

**Right:** each job wakes 3 workers and then 6, as the reports' own "Each job wakes about" lines say,
and needs one. So the needless wakeups go from 2.0 to 5.0, the waste grows, and the exit is 1.

**Seen:** 2.0 and 3.0, "The waste doesn't grow with the pool.", and exit 0. It projects 3.0 for 288
workers, where there would be 95. Four listeners with 16 and 32 workers and 400 trials also gave exit
0, with 3.0 and 4.0 for a true 3 and 7.

    tmp/main --port 8123 --workers 6 --workers 24 --trials 200 --start \
      'for i in $(seq $(({workers}/3))); do python3 test/pool.py epoll 3 8123 & done; wait'

**Right:** each job wakes 3 workers at both sizes, so it's 2.0 and 2.0, and exit 0.

**Seen:** 1.0 and 2.0, "The waste grows with the pool.", and exit 1.

Both were seen in every run, with no warning. One size's report is wrong too: four listeners of eight
workers, with 400 trials, gave four groups of about 1.0 needless wakeups each, where a job has 7.
NOTES.md takes one thread of each group to be needed for a job, but here most groups never get that
job. A real waste that grows by two and a half times is called flat, against README.md's test.

### Bug 2. The same service's listeners are called innocent, and its workers are left out

    tmp/main --port 8123 --workers 16 --workers 32 --start \
      'for i in 1 2 3 4; do python3 test/pool.py epoll $(({workers}/4)) 8123 & done; wait'

**Right:** with 16 workers, all 16 are in groups, there are 3.0 needless wakeups, and the listeners
are the cause. Jobs come in through them, they lack EPOLLEXCLUSIVE, and each one's four watchers wake
together whenever it gets a job (SPEC.md, and step 5 of README.md).

**Seen:** one group of 8 threads with 1.3 needless wakeups, and 1.4 in a second run. The report says
"No cause is named, since /proc shows no descriptor that links them". With the same layout and PIDs,
it added that the wakeups may be "needed after all", and said of each listener "Its watchers weren't
seen to wake together." With 400 trials the group had all 16, and still had no cause.

### Bug 3. A warm-up fails if the workers that it starts take a moment to get ready

This herd of two starts six more workers at its first job, and each is ready a second later.

```python
import select, socket, threading, time
listener = socket.create_server(("127.0.0.1", 8123)); listener.setblocking(False)
def start(delay): threading.Thread(target=work, args=[delay], daemon=True).start()
def work(delay):
    threading.Event().wait(delay)  # set-up, such as waiting for a database
    poll = select.epoll(); poll.register(listener, select.EPOLLIN)
    while poll.poll():
        try: client = listener.accept()[0]
        except BlockingIOError: continue
        client.recv(99)
        while spare: start(spare.pop())
        client.close()
spare = [1] * 6
start(0); start(0); time.sleep(60)
```

Run `tmp/main PID --port 8123 --warm-up 500`.

**Right:** a group of eight with 7.0 needless wakeups, and exit 1. The ticket measures the service
"with any workers that it has started by then", and they're all idle well within `--patience`. That's
the answer if the set-up is `time.sleep(delay)`, or if herd is run again on the same process.

**Seen:** exit 2 in four runs of four, with "during the warm-up: the service didn't come back to rest
within 5s", after it had been idle for about five seconds. A like service failed with half a second in
`select`, and with `--patience 20s`, though `--window 200ms` got it through. With `--warm-up 50` it
failed just after the warm-up.

### Bug 4. Outside a warm-up, one new idle worker stops the run

    python3 test/pool.py threads 2 8123 --on-demand 1 &
    sleep 1; tmp/main $! --port 8123

**Right:** the run goes on. NOTES.md says that if a service "has only gained or lost idle threads, its
rest is learned again". The third worker is idle in epoll like the other two.

**Seen:** exit 2, with "the service didn't come back to rest within 5s. It has to be idle when the run
starts." A second run on the same process finds the group of three. `--on-demand 6` with `--warm-up 3`
fails in the same way.

### Known gaps that could hurt, for the owner to decide

README.md or NOTES.md names each of these. All were tried.

- **Queued warm-up jobs do count in figures,** though the ticket says that they must not. An event loop
  read its pipe at once, and passed a job to a herd of eight every 20 ms. Cold, the herd and its cause
  were found. After `--warm-up 500` it was "0.1 of 9 threads" and exit 3, with advice to shorten
  `--window`. Nothing pointed to the warm-up.
- **A helper that the first job starts, and that loops on `sleep`,** ends a warm-up with exit 2, unless
  an older thread sleeps that way too. A second run on the same process works, but `--start` has none.
- **Another reader of the pipe that waits in `select`** isn't refused, and a warm-up multiplies what it
  can get. One took jobs in 408 reads of a run with 541 jobs, and the run ended with exit 0.
- **A herd is cleared if its wakeups are put off or rare.** One that woke 300 ms after a job got exit 0
  in three runs of three. So did one that woke for one job in 30, in its one run.
- **Workers that share one epoll instance by a fork** are told to add EPOLLEXCLUSIVE. With that flag,
  they still had 2.1 needless wakeups, against 2.0 without.
