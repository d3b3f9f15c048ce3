// Finds which threads wait on the same kernel object, whatever their descriptors for it are.
import ./procfs { Descriptor, Registration }
import ./trials { ThreadId }
import ./waits { Look }

// One process's open descriptors, by number.
pub type Table = Map<Int, Descriptor>

pub type Object =
  | file(mount: Int, inode: Text)
  | eventfd(id: Int)
  // /proc doesn't identify it, so it's only known to be shared within one process.
  | local(process: Int, descriptor: Int)

// How a thread waits, and whether an event can then wake it along with the others.
pub table Manner | invites_a_herd: Bool {
  own_epoll      | true   // Every epoll instance is told of each event.
  own_edge_epoll | true   // With EPOLLET or EPOLLONESHOT. If a fork shares it, it wakes just one.
  shared_epoll   | true   // It wakes its next thread for as long as the event is ready.
  exclusive      | false  // EPOLLEXCLUSIVE, or a shared instance with EPOLLET or EPOLLONESHOT
  blocking       | false  // It's in read or accept itself.
}

pub data Watcher { thread: ThreadId, process: Int, descriptor: Int, manner: Manner }
pub data Watched { object: Object, watchers: List<Watcher> }

pub fn Watched.threads(self) -> List<ThreadId> { @watchers.map(watcher => watcher.thread) }

pub fn Watched.threads_except(self, excused: Set<ThreadId>) -> List<ThreadId> {
  claim every id: ThreadId {
    result.has(id) == (@threads().has(id) and not excused.has(id))
  }

  @threads().filter(id => not excused.has(id))
}

pub fn Watched.has_one_thread(self) -> Bool {
  claim every id in @threads() {
    result == every watcher in @watchers { watcher.thread == id }
  }

  @watchers.all(watcher => watcher.thread == @watchers[0].thread)
}

// Returns the threads that watch any of the objects.
pub fn threads_of(objects: [Watched]) -> Set<ThreadId> {
  claim every id: ThreadId {
    result.has(id) == any watched in objects { watched.threads().has(id) }
  }

  Set.of(objects.flat_map(watched => watched.threads()))
}

// Whether one event can wake two of its watchers.
pub fn Watched.invites_a_herd(self) -> Bool {
  @watchers.count(watcher => watcher.manner.invites_a_herd) >= 2
}

const epoll_input = 0x1 | 0x2 | 0x40              // EPOLLIN, EPOLLPRI, EPOLLRDNORM
const epoll_exclusive = 1 << 28                   // EPOLLEXCLUSIVE
const epoll_reports_once = (1 << 30) | (1 << 31)  // EPOLLONESHOT, EPOLLET

fn manner_of(events: Int, is_instance_shared: Bool) -> Manner {
  if not is_instance_shared {
    if (events & epoll_exclusive) != 0 { return :exclusive }
    return if (events & epoll_reports_once) != 0 { :own_edge_epoll } else { :own_epoll }
  }

  if (events & epoll_reports_once) != 0 { :exclusive } else { :shared_epoll }
}

// Returns the mount and inode that anonymous descriptors have. Some, such as an empty epoll
// instance, have nothing else to tell them from a file.
fn anonymous_inodes(tables: Map<Int, Table>) -> Set<(Int, Text)> {
  var inodes = Set<(Int, Text)>()
  for _, table in tables {
    for _, descriptor in table {
      if descriptor.kind is not :file { inodes.add((descriptor.mount, descriptor.inode)) }
    }
  }

  inodes
}

fn object_of(
  process: Int,
  number: Int,
  descriptor: Descriptor,
  anonymous: Set<(Int, Text)>,
) -> Object {
  match descriptor.kind {
    :file if anonymous.has((descriptor.mount, descriptor.inode)) => :local(process, number)
    :file => :file(descriptor.mount, descriptor.inode)
    :eventfd(id) => :eventfd(id)
    :epoll(_) | :anonymous => :local(process, number)
  }
}

// A registration lasts as long as its file does, so its number may have been closed or reused. This
// then looks for a duplicate of the descriptor.
fn resolve(table: Table, registration: Registration) -> Int? {
  if table.get(registration.descriptor)?.inode == registration.inode {
    return registration.descriptor
  }

  for number, descriptor in table {
    if descriptor.kind is :file and descriptor.inode == registration.inode { return number }
  }

  none
}

// Returns the descriptors whose input wakes an epoll instance, each with its events. It includes
// those of the instances that are registered with this one.
fn inputs_of(table: Table, instance: Int) -> Map<Int, Int> {
  var inputs = Map<Int, Int>(), seen = Set.of([instance]), pending: List<Int> = [instance]
  while pending.pop() is some(next) {
    some(:epoll(registrations)) = table.get(next)?.kind else continue
    for registration in registrations {
      if (registration.events & epoll_input) == 0 { continue }
      number = resolve(table, registration) else continue
      if table.get(number)?.kind is not some(:epoll(_)) {
        inputs[number] = registration.events
      } else if not seen.has(number) {
        seen.add(number)
        pending.push(number)
      }
    }
  }

  inputs
}

// Says that there are some watchers, and that each is a different thread that's asleep on input.
pub spec fn is_well_listed(watchers: [Watcher], threads: Look) -> Bool {
  watchers.size > 0
    and watchers.all_distinct(watcher => watcher.thread)
    and every watcher in watchers {
      threads.get(watcher.thread)?.wait is some(:epoll(_) | :input(_))
    }
}

// Lists every object that a thread is asleep on. Holding a descriptor isn't watching it.
pub fn find_watched(threads: Look, tables: Map<Int, Table>) -> List<Watched> {
  // No thread watches an object twice, or it could pass for a group by itself.
  claim every watched in result { is_well_listed(watched.watchers, threads) }

  var sleepers = Map<(Int, Int), Int>()
  for _, thread in threads {
    if thread.wait is :epoll(instance) { sleepers.increment((thread.process, instance)) }
  }

  anonymous = anonymous_inodes(tables)
  var by_object = Map<Object, List<Watcher>>()
  spec var done = List<ThreadId>()
  for id, thread in threads {
    invariant every _, watchers in by_object {
      is_well_listed(watchers, threads) and every watcher in watchers { done.has(watcher.thread) }
    }

    invariant every each in done { not _rest.has(each) }

    spec earlier = done
    spec done = done + [id]
    table = tables.get(thread.process) else continue
    inputs: List<(Int, Manner)> = match thread.wait {
      :epoll(instance) => {
        is_shared = sleepers.get((thread.process, instance)) != 1
        inputs_of(table, instance).map((number, events) => (number, manner_of(events, is_shared)))
      }
      :input(number) => [(number, :blocking)]
      :running | :poll | :futex | :other(_) => []
    }

    for (number, manner) in inputs {
      invariant every _, watchers in by_object {
        is_well_listed(watchers, threads) and every at, watcher in watchers {
          if watcher.thread == id { at == watchers.size - 1 } else { earlier.has(watcher.thread) }
        }
      }

      object = object_of(thread.process, number, table.get(number) else continue, anonymous)
      edit watchers = by_object.get_or_insert(object, [])
      if watchers.last()?.thread == id { continue }  // It has registered a duplicate too.
      watchers.push(Watcher { thread: id, process: thread.process, descriptor: number, manner })
    }
  }

  by_object.map((object, watchers) => Watched { object, watchers })
}
