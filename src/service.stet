// Reads a running service from /proc. It never signals or traces the service, which would wake it.
import io
import tasks
import unix
import ./problem { Problem }
import ./procfs { Numbering }
import ./trials { Counters, ThreadId }
import ./waits { Look, Thread, Wait }
import ./watchers { Table, Watched, Watcher }

// Some processes and all of their descendants, apart from this program.
pub data Service { roots: List<Int>, numbering: Numbering }

fn unreadable(error: io.Error) -> Problem {
  hint = if error.reason is :denied {
    ". Run as root, or with the right to trace the service"
  } else {
    ""
  }

  Problem { message: "{error.unquoted()}{hint}" }
}

fn malformed(file: Str) -> Problem {
  Problem { message: "/proc/{file} isn't in the form that Linux 5.14 and later use" }
}

// Returns none if the file has gone. The read of one whose thread ends after it's opened fails
// with ESRCH, which is reported as `other`.
pub fn read_if_present(path: Path) -> Text? {
  bytes = io.read(path) catch e {
    if e.reason is :missing | :other { return none }
    fail unreadable(e)
  }

  bytes.utf8_lossy()
}

// Lists the numbered entries of a folder, of which there are none if it has gone.
fn numbers_in(folder: Path) -> List<Int> {
  names = io.list_names(folder) catch e {
    if e.reason is :missing | :other { return [] }
    fail unreadable(e)
  }

  names.filter_map(name => name.parse_digits(10)).sorted()
}

fn live_status(thread: ThreadId) -> Text? {
  status = try read_if_present("/proc/{thread}/task/{thread}/status")
  if procfs.is_live(status) { status } else { none }
}

// Whether any of the process's threads has yet to end.
pub fn is_running(process: Int) -> Bool {
  numbers_in("/proc/{process}/task").any(thread => live_status(thread) is not none)
}

// Returns the children of every process that this user can see.
fn read_children() -> Map<Int, List<Int>> {
  var children = Map<Int, List<Int>>()
  for process in numbers_in("/proc") {
    stat = io.read("/proc/{process}/stat") catch e {
      if e.reason is :missing | :other | :denied { continue }
      fail unreadable(e)
    }

    parent = procfs.parse_parent(stat.utf8_lossy()) else fail malformed("{process}/stat")
    children.get_or_insert(parent, []).push(process)
  }

  children
}

fn Service.processes(self) -> List<Int> {
  children = read_children()
  var found = Set<Int>(), pending = copy @roots
  while pending.pop() is some(process) {
    if process == Process.pid() or found.has(process) { continue }
    found.add(process)
    if children.get(process) is some(below) { pending.extend(below) }
  }

  found.keys().sorted()
}

pub fn Service.find(roots: [Int]) -> Service {
  running = numbers_in("/proc")
  for root in roots {
    if not running.has(root) { fail Problem { message: "there is no process {root}" } }
  }

  :ok(machine) = Process.uname(:machine)
    else fail Problem { message: "can't identify this machine" }
  numbering = procfs.numbering_of(machine)
    else fail Problem { message: "the system calls of {machine} aren't known" }

  Service { roots, numbering }
}

// Returns a thread's wait and its first argument, or none if the thread has ended.
fn Service.read_wait(self, thread: ThreadId) -> (Wait, Int?)? {
  syscall = read_if_present("/proc/{thread}/task/{thread}/syscall") catch problem {
    // The files of a thread that's exiting pass to root.
    if live_status(thread) is none { return none }
    fail problem
  }

  text = try syscall
  wait = procfs.parse_wait(text, @numbering) else fail malformed("{thread}/syscall")
  (wait, procfs.parse_first_argument(text))
}

fn Service.read_threads(self, processes: [Int]) -> Look {
  var look = Look()
  for process in processes {
    for id in numbers_in("/proc/{process}/task") {
      status = live_status(id) else continue
      name = procfs.field(status, "Name") else fail malformed("{id}/status")
      (wait, argument) = @read_wait(id) else continue
      look[id] = Thread { process, name, wait, argument }
    }
  }

  look
}

pub fn Service.look(self) -> Look {
  var look = @read_threads(@processes())
  if look.is_empty() {
    fail Problem { message: "the service has no threads left to measure" }
  }

  // A timer's work is brief, so a thread that was caught awake gets more chances to be seen asleep.
  for _ in 0..3 {
    if not look.any((_, thread) => thread.wait is :running) { break }
    _ = tasks.sleep(500us)
    for id, edit thread in look {
      if thread.wait is :running and @read_wait(id) is some((wait, argument)) {
        (thread.wait, thread.argument) = (wait, argument)
      }
    }
  }

  look
}

// Leaves out the threads that have ended.
pub fn read_counters(threads: [ThreadId]) -> Map<ThreadId, Counters> {
  var counters = Map<ThreadId, Counters>()
  for id in threads {
    // This comes first, so that it can only be missing for a live thread if the kernel lacks it.
    schedstat = read_if_present("/proc/{id}/task/{id}/schedstat")
    status = live_status(id) else continue
    counters[id] = procfs.parse_counters(status, schedstat) else fail malformed("{id}/status")
  }

  counters
}

fn read_table(thread: ThreadId) -> Table {
  var table = Table()
  for number in numbers_in("/proc/{thread}/fdinfo") {
    fdinfo = read_if_present("/proc/{thread}/fdinfo/{number}") else continue
    table[number] = procfs.parse_descriptor(fdinfo) else fail malformed("{thread}/fdinfo/{number}")
  }

  table
}

// Returns each process's descriptors. They're read through a live thread, since a process whose
// first thread has ended shows none of its own.
pub fn read_tables(look: Look) -> Map<Int, Table> {
  var tables = Map<Int, Table>()
  for id, thread in look {
    if not tables.has(thread.process) { tables[thread.process] = read_table(id) }
  }

  tables
}

// Returns the threads of the machine's other processes, a process at a time. It passes over any
// that can't be read, as most can't without root.
fn Service.read_others(self) -> List<Look> {
  // This comes first, so that a worker that starts meanwhile isn't taken for an outsider.
  running = numbers_in("/proc")
  members = Set.of(@processes())
  running.filter_map(process => {
    if members.has(process) or process == Process.pid() { return none }
    some(@read_threads([process]) catch _ { return none })
  })
}

// Returns what the machine's other processes are asleep on.
pub fn Service.read_outsiders(self) -> List<Watched> {
  @read_others().flat_map(process => {
    var threads = copy process
    threads.retain((_, thread) => thread.wait is :epoll(_) | :input(_))
    watchers.find_watched(threads, read_tables(threads) catch _ { return [] })
  })
}

// Another process's thread that was asleep in open, and the descriptors that it had then.
pub type Opener { id: ThreadId, process: Int, table: Table }

pub fn Service.read_openers(self) -> List<Opener> {
  @read_others().flat_map(threads => threads.filter_map((id, thread) => {
    if not procfs.is_opening(thread.wait, @numbering) { return none }
    {
      if not procfs.is_asleep(try live_status(id)) { return none }
      some(Opener { id, process: thread.process, table: read_table(id) })
    } catch _ {
      none
    }
  }))
}

// Returns the files that it has opened to read since, once it's asleep again or at the deadline.
pub fn Opener.await_files(self, deadline: MonotonicTime) -> List<Watched> {
  table = {
    while live_status(@id) is some(status)
        and not procfs.is_asleep(status)
        and Clock.monotonic() < deadline {
      if tasks.sleep(1ms) is not :woke { break }
    }

    read_table(@id)
  } catch _ {
    return []
  }

  table.filter_map((number, file) => {
    if file.kind is not :file or not file.can_read or @table.get(number) == file { return none }
    watcher = Watcher { thread: @id, process: @process, descriptor: number, manner: :blocking }
    some(Watched { object: :file(file.mount, file.inode), watchers: [watcher] })
  })
}
