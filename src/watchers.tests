import ./waits { Thread, Wait }

const pipe = Descriptor { mount: 20, inode: "700" }
const pipe_object: Object = :file(20, "700")

fn on_pipe(descriptor: Int, events: Int = 0x19) -> Registration {
  Registration { descriptor, events, inode: "700" }
}

fn on_anonymous(descriptor: Int) -> Registration {
  Registration { descriptor, events: 0x19, inode: "1" }
}

fn anonymous(kind: procfs.Kind) -> Descriptor { Descriptor { mount: 21, inode: "1", kind } }

fn epoll(registrations: List<Registration>) -> Descriptor { anonymous(:epoll(registrations)) }

// Threads are given as their process and wait, and processes as their tables. Both count from 0.
fn watched_by(
  threads: [(Int, Wait)],
  tables: [List<(Int, Descriptor)>],
) -> List<(Object, List<(ThreadId, Manner)>)> {
  look = Map.of_pairs(
    List.filled_by(
      threads.size,
      id => (id, Thread { process: threads[id].0, name: "", wait: threads[id].1 }),
    )
  )
  by_process = Map.of_pairs(List.filled_by(tables.size, id => (id, Map.of_pairs(copy tables[id]))))
  find_watched(look, by_process)
    .map(each => (each.object, each.watchers.map(watcher => (watcher.thread, watcher.manner))))
}

test "one pipe is found behind different descriptors" {
  expect watched_by(
    [(0, :epoll(4)), (1, :epoll(4)), (2, :input(0))],
    [
      [(3, pipe), (4, epoll([on_pipe(3)]))],
      [(9, pipe), (4, epoll([on_pipe(9, 0x1000_0019)]))],
      [(0, pipe)],
    ],
  ) == [(pipe_object, [(0, :own_epoll), (1, :exclusive), (2, :blocking)])]
}

test "an instance that reports each event once is told apart, since a fork may share it" {
  events = each(0x8000_0019, 0x4000_0019)
  expect watched_by([(0, :epoll(4))], [[(3, pipe), (4, epoll([on_pipe(3, events)]))]])
    == [(pipe_object, [(0, :own_edge_epoll)])]
}

test "threads that share an epoll instance" {
  (events, manner) = each((0x19, Manner.shared_epoll), (0x8000_0019, Manner.exclusive))
  expect watched_by(
    [(0, :epoll(4)), (0, :epoll(4))],
    [[(3, pipe), (4, epoll([on_pipe(3, events)]))]],
  ) == [(pipe_object, [(0, manner), (1, manner)])]
}

test "an instance is shared however many threads wait on it, and any kind of input counts" {
  threads = List.filled(each(2, 3, 9), (0, Wait.epoll(4)))
  expect watched_by(threads, [[(3, pipe), (4, epoll([on_pipe(3, each(0x1, 0x2, 0x40))]))]])
    == [(pipe_object, List.filled_by(threads.size, id => (id, Manner.shared_epoll)))]
}

test "holding a descriptor, or waiting to write to it, isn't watching it" {
  expect watched_by(
    [(0, :futex), (0, :poll), (0, :epoll(5))],
    [[(3, pipe), (4, epoll([on_pipe(3)])), (5, epoll([on_pipe(3, 0x1c)]))]],
  ).is_empty()
}

test "eventfds and timers aren't confused, though they have one inode" {
  table: List<(Int, Descriptor)> = [
    (4, epoll([on_anonymous(5), on_anonymous(6)])),
    (6, anonymous(:anonymous)),
  ]

  found = watched_by(
    [(0, :epoll(4)), (1, :epoll(4)), (2, :input(5))],
    [
      table + [(5, anonymous(:eventfd(1)))],
      table + [(5, anonymous(:eventfd(2)))],
      [(5, anonymous(:eventfd(1)))],
    ],
  )

  expect found.map(((object, watchers)) => (object, watchers.size))
    == [(:eventfd(1), 2), (:local(0, 6), 1), (:eventfd(2), 1), (:local(1, 6), 1)]
}

test "each process's empty epoll instance is its own, though its fdinfo looks like a file's" {
  table: List<(Int, Descriptor)> = [(4, epoll([on_anonymous(5)])), (5, anonymous(:file))]
  expect watched_by([(0, :epoll(4)), (1, :epoll(4))], [table, table])
    == [(:local(0, 5), [(0, :own_epoll)]), (:local(1, 5), [(1, :own_epoll)])]
}

test "two processes share an anonymous descriptor only if it's the same eventfd" (
  first: procfs.Kind,
  second: procfs.Kind,
) {
  found = watched_by(
    [(0, :epoll(4)), (1, :epoll(4))],
    [
      [(4, epoll([on_anonymous(5)])), (5, anonymous(first))],
      [(4, epoll([on_anonymous(5)])), (5, anonymous(second))],
    ],
  )

  expect found.any(((_, watchers)) => watchers.size == 2)
    == (first is :eventfd(_) and first == second)
}

test "nested instances are followed, and a thread is listed once" {
  expect watched_by(
    [(0, :epoll(4))],
    [
      [
        (2, pipe),
        (3, pipe),
        (4, epoll([on_anonymous(5)])),
        (5, epoll([on_pipe(2), on_pipe(3), on_anonymous(4)])),
      ],
    ],
  ) == [(pipe_object, [(0, :own_epoll)])]
}

test "a registration whose number was reused isn't blamed on the new file" {
  reused: List<(Int, Descriptor)> = [
    (3, Descriptor { mount: 20, inode: "9" }),
    (4, epoll([on_pipe(3)])),
  ]
  expect watched_by([(0, :epoll(4))], [reused]).is_empty()
  expect watched_by([(0, :epoll(4))], [reused + [(8, pipe)]]) == [(pipe_object, [(0, :own_epoll)])]
}
