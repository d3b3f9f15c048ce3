// The real service that's measured, and the way in for its jobs.
import tasks
import unix
import ./endpoints { Holdings, Mount }
import ./measure { Subject }
import ./pipe_entry { PipeEntry }
import ./service { Service }
import ./socket_entry { SocketEntry }
import ./trials { Counters, ThreadId }
import ./waits { JobEnd, Look }
import ./watchers { Object, Watched }

pub type Entry = pipe(PipeEntry) | socket(SocketEntry)

pub fn Entry.objects(self) -> List<Object> {
  match self {
    :pipe(pipe) => pipe.objects
    :socket(socket) => socket.objects()
  }
}

// Mount ids are unique across namespaces. This program's own list covers a service in a chroot.
fn read_mounts(processes: [Int]) -> Map<Int, Mount> {
  var mountinfo = ""
  for process in [Process.pid()] + processes {
    if service.read_if_present("/proc/{process}/mountinfo") is some(text) { mountinfo.add(text) }
  }

  endpoints.parse_mounts(mountinfo)
}

// Leaves out who else is waiting, which takes a look at every thread on the machine.
pub fn read_own_holdings(running: Service, look: Look) -> Holdings {
  Holdings { tables: service.read_tables(look), mounts: read_mounts(running.roots) }
}

// `opened` has any files that other processes are known to be about to read.
pub fn read_holdings(running: Service, opened: [Watched] = []) -> Holdings {
  tables = service.read_tables(running.look())
  inodes = Set.of(tables.values().flat_map(table => table.map((_, descriptor) => descriptor.inode)))
  outsiders = (running.read_outsiders() + opened).filter(
    each => each.object is :file(_, inode) and inodes.has(inode)
  )
  mounts = read_mounts(running.roots + outsiders.map(each => each.watchers[0].process))
  Holdings { tables, mounts, outsiders }
}

// A process that's waiting in open for the pipe's first writer has no descriptor yet, and /proc
// doesn't show its path. So it can only be refused once this has opened the pipe, and let it in.
pub fn open_pipe(path: Path, running: Service, patience: Duration) -> PipeEntry {
  openers = running.read_openers()
  pipe = PipeEntry.open(path, read_holdings(running))
  if not openers.is_empty() {
    deadline = Clock.monotonic() + patience
    opened = openers.flat_map(opener => opener.await_files(deadline))
    read_holdings(running, opened).refuse_outsiders(pipe.objects, "{path}")
  }

  pipe
}

pub data Target { service: Service, entry: Entry, job: List<u8>, patience: Duration }

pub Target is Subject {
  fn look(self) -> Look { @service.look() }

  fn read_counters(self, threads: [ThreadId]) -> Map<ThreadId, Counters> {
    service.read_counters(threads)
  }

  fn send_job(edit self) {
    tasks.limit_waits(@patience, () => match edit @entry {
      :pipe(pipe) => pipe.send_job(@job)
      :socket(socket) => {
        // Another copy of the service may have started since the last job.
        if not socket.is_checked() { socket.check_again(read_holdings(@service)) }
        socket.send_job(@job)
      }
    })
  }

  fn await_job(edit self, deadline: MonotonicTime) -> Bool {
    match edit @entry {
      :pipe(_) => true
      :socket(socket) => socket.await_job(deadline)
    }
  }

  fn has_unread_job(self) -> Bool { @entry is :pipe(pipe) and pipe.has_unread_job() }

  fn job_end(self) -> JobEnd {
    if @entry is :pipe(_) { :read } else { :closed }
  }

  fn start_watching_traffic(edit self) {
    match edit @entry {
      :pipe(pipe) => pipe.start_watching_traffic()
      :socket(socket) => socket.start_watching_traffic()
    }
  }

  fn saw_other_traffic(self) -> Bool {
    match @entry {
      :pipe(pipe) => pipe.saw_other_traffic()
      :socket(socket) => socket.saw_other_traffic()
    }
  }
}
