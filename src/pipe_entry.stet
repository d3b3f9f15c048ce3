// Sends jobs through a named pipe.
import exec
import io
import net
import system { FileTime }
import ./endpoints { Holdings }
import ./problem { Problem }
import ./watchers { Object }

// The pipe stays open for the whole run, since the last writer's close wakes every reader.
pub type PipeEntry {
  pub readonly objects: List<Object>,
  path: Path,
  writer: net.Conn,
  // Every write sets a named pipe's modification time, which is how other people's jobs show.
  last_write: FileTime,
  had_stranger: Bool = false,
}

fn stat_pipe(path: Path) -> io.Stat {
  stat = io.stat(path) catch e { fail Problem { message: e.unquoted() } }
  if stat is some(found) and found.kind is :pipe { return found }
  fail Problem { message: "{path} isn't a named pipe" }
}

// Fails unless the service holds the pipe. It doesn't open it.
pub fn check_path(path: Path, holdings: Holdings) -> List<Object> {
  stat = stat_pipe(path)
  objects = holdings.pipe(stat.device, stat.inode)
    else fail Problem { message: "the service doesn't have {path} open for reading" }
  holdings.refuse_outsiders(objects, "{path}")
  objects
}

// Looks into the pipe, and takes nothing out. That wakes nobody while the service has it open.
fn has_input(path: Path) -> Bool {
  reader = match take Exec.open_stream(path, :reads) {
    :ok(reader) => reader
    :failed(:missing) => return false
    :failed(reason) => fail Problem { message: io.error(path, reason).unquoted() }
  }

  Net.peek(reader) is :has_input
}

// Fails if a service that has stopped left jobs in the pipe, which the next one would get. They're
// only kept there while some other process has it open.
pub fn refuse_leftovers(path: Path) {
  if has_input(path) {
    fail Problem {
      message: "the last size left jobs unread in {path}, and another process is holding it open",
    }
  }
}

pub fn PipeEntry.open(path: Path, holdings: Holdings) -> PipeEntry {
  objects = check_path(path, holdings)
  match take Exec.open_stream(path, :writes) {
    :ok(writer) => PipeEntry { objects, path, writer, last_write: stat_pipe(path).modified }
    :failed(:closed) => fail Problem { message: "nobody is reading {path}" }
    :failed(reason) => fail Problem { message: io.error(path, reason).unquoted() }
  }
}

pub fn PipeEntry.has_unread_job(self) -> Bool { has_input(@path) }

pub fn PipeEntry.start_watching_traffic(edit self) {
  @last_write = stat_pipe(@path).modified
  @had_stranger = false
}

pub fn PipeEntry.saw_other_traffic(self) -> Bool {
  @had_stranger or stat_pipe(@path).modified != @last_write
}

pub fn PipeEntry.send_job(edit self, job: [u8]) {
  @had_stranger = @saw_other_traffic()
  @writer.add(job) catch e {
    fail Problem { message: "couldn't write a job to {@path}: {e}" }
  }

  @last_write = stat_pipe(@path).modified
}
