// What threads sleep in, and whether a service has come back to rest.
import ./trials { ThreadId }

pub type Wait =
  | running
  | epoll(Int)  // epoll_wait, on this descriptor
  | input(Int)  // read, accept or the like, on this descriptor
  | poll        // poll or select, whose descriptors /proc doesn't list
  | futex
  | other(Int)  // any other system call, by its number

// `argument` is the low half of its system call's first argument, such as a futex's address.
pub data Thread { process: Int, name: Text, wait: Wait, argument: Int? = none }

// Every thread of the service, at one moment.
pub type Look = Map<ThreadId, Thread>

// How the service looks when it has no job. Each thread has the wait that it's usually in. One that
// has no such wait is restless, and is listed as running.
pub data Rest { threads: Look }

// Learns the service's rest from several looks. A thread has to be in the same wait in three
// quarters of them, so that a timer's brief work doesn't make it restless.
pub fn Rest.learn(looks: [Look]) -> Rest {
  require not looks.is_empty()

  var threads = copy looks[looks.size - 1]
  for id, edit thread in threads {
    waits = looks.filter_map(look => look.get(id)?.wait)
    usual = waits.first_where(wait => 4 * waits.count(each => each == wait) >= 3 * waits.size)
    thread.wait = usual else :running
  }

  Rest { threads }
}

pub fn Rest.is_restless(self, id: ThreadId) -> Bool { @threads.get(id)?.wait == :running }

spec fn Rest.is_in(self, wait: Wait, id: ThreadId, thread: Thread) -> Bool {
  thread.wait == wait and @threads.get(id)?.wait != :running
}

spec fn Rest.threads_in(self, wait: Wait, look: Look) -> Int {
  look.count((id, thread) => @is_in(wait, id, thread))
}

fn Rest.count_waits(self, look: Look) -> Map<Wait, Int> {
  claim every wait: Wait {
    match result.get(wait) {
      some(count) => count > 0 and count == @threads_in(wait, look)
      none => @threads_in(wait, look) == 0
    }
  }

  var counts = Map<Wait, Int>()
  for id, thread in look {
    invariant every wait: Wait {
      counts.get(wait) != 0
        and (counts.get(wait) else 0)
          == @threads_in(wait, look)
            - _rest.entry_list().count(each => @is_in(wait, each.key, each.value))
    }

    if not @is_restless(id) { counts.increment(thread.wait) }
  }

  counts
}

// Whether as many threads are in each wait as at rest. It counts them, since threads that take
// turns at listening swap their waits. An extra thread may be doing a job, so it isn't idle either.
pub fn Rest.is_idle(self, look: Look) -> Bool {
  claim result == every wait: Wait { @threads_in(wait, look) == @threads_in(wait, @threads) }

  // A thread that's running makes the service busy, unless it never settled.
  claim if result {
    every id, thread in look {
      if thread.wait is :running { @threads.get(id)?.wait == :running }
    }
  }

  @count_waits(look) == @count_waits(@threads)
}

// Returns the threads that are out of their usual wait. In an idle service, they've swapped waits.
pub fn Rest.moved_in(self, look: Look) -> List<ThreadId> {
  look.keys().filter(id => {
    @threads.has(id) and not @is_restless(id) and @threads.get(id)?.wait != look.get(id)?.wait
  })
}

pub fn Rest.has_same_threads(self, look: Look) -> Bool {
  look.size == @threads.size and look.all((id, _) => @threads.has(id))
}

// Whether a service that isn't idle has only gained or lost threads that wait for work. A new one
// on a futex counts, since that's where a pool that starts its threads on demand keeps them.
pub fn Rest.is_resized(self, look: Look) -> Bool {
  at_rest = @count_waits(@threads)
  not @has_same_threads(look)
    and @count_waits(look).all((wait, _) => wait is :futex or at_rest.has(wait))
}

// What shows that a warm-up job is over.
pub type JobEnd =
  | read     // It has left the pipe.
  | closed   // The service has closed its connection.
  | overdue  // The patience has run out.

// Whether a new thread is taken for an idle worker, though it could be doing the job. `is_usual`
// says that some thread rests in the same wait.
table is_worker(wait: Wait, is_usual: Bool, end: JobEnd) -> Bool {
  :epoll(_)                    | _    | _                   => true
  :input(_)                    | true | _                   => true
  :input(_) or :poll or :futex | _    | :closed or :overdue => true
  :other(_)                    | true | :overdue            => true
  _                            | _    | _                   => false
}

// Whether threads came or went, those that stayed are at rest, and the new ones are idle workers.
pub fn Rest.has_changed_workers(self, look: Look, end: JobEnd) -> Bool {
  var before = copy @threads, after = copy look
  before.retain((id, _) => look.has(id))
  after.retain((id, _) => @threads.has(id))
  at_rest = @count_waits(@threads)
  not @has_same_threads(look)
    and Rest { threads: before }.is_idle(after)
    and look.all(
      (id, thread) => @threads.has(id) or is_worker(thread.wait, at_rest.has(thread.wait), end)
    )
}
