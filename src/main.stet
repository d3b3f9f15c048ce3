// herd (PID... | --start COMMAND --workers N...) (--pipe PATH | --unix PATH | --port N)
//
// Sends single jobs to a service, and reports the threads that wake together for them. If it starts
// the service itself, it does so at several pool sizes, and says whether the waste grows.
import cli
import io
import net
import system
import unix
import ./endpoints { Holdings }
import ./evidence
import ./groups { Survey }
import ./growth { Run }
import ./launch { Glance }
import ./measure { Plan }
import ./pipe_entry
import ./problem { Problem }
import ./projection { PoolSize }
import ./report { Report, Style }
import ./service { Service }
import ./socket_entry { SocketEntry }
import ./summary
import ./tally
import ./target { Entry, Target }
import ./waits { Look }
import ./watchers { Object }

// No job is sent until the last one is over, and the service's latest look was judged idle.
claim before Target.send_job(_) {
  last Target.await_job returned true
    and last waits.Rest.is_idle returned true
    and after Target.send_job(_) returned _ {
      Target.await_job returned true and Target.look called and waits.Rest.is_idle returned true
    }
}

// And there's no other way to send one.
claim never uses Net.write except [Target.send_job]

// A service is only started once the last has been stopped.
claim before launch.start(_, _, _) {
  after launch.start(_, _, _) returned _ { launch.stop returned _ }
}

// Nothing else starts a process, and only a child can be signaled.
claim never uses Exec.spawn except [launch.start]
claim never uses unix.ProcessControl
claim never uses Exec.adopt_orphans

type Workers = Int where 2 <= it <= 4_194_304
type TrialCount = Int where it >= evidence.min_samples
type WarmUpJobs = Int where 0 <= it <= 1_000_000
type Rate = Int where it >= 1
type Timespan = Duration where it > 0s, "has to be more than 0s"

// Measures how many threads wake for each job. It sends real jobs, so use a test copy of the
// service, and name its processes. Their descendants are included. Or give --start and --workers,
// to see whether the waste grows with the pool.
data Options {
  processes: List<Int>,
  start: Text?,             // run the service by this shell command, with {workers} as its size
  workers: List<Workers>,   // a pool size to start it at
  pipe: cli.File?,          // send jobs through this named pipe
  unix: cli.File?,          // send jobs through this Unix stream socket
  port: net.Port?,          // send jobs to this TCP port on loopback
  no_reply: Bool,           // hang up once a job is sent, without waiting for a reply to begin
  job: Text?,               // the job, as one line (default: job)
  job_file: cli.File?,      // the job, as a file of exact bytes
  warm_up: WarmUpJobs = 0,  // how many jobs to send first, back to back, without measuring them
  trials: TrialCount = 40,  // how many jobs to measure
  window: Timespan = 50ms,  // the length of each trial and control period
  patience: Timespan = 5s,  // how long the service may take to start, come to rest or stop
  pools: List<PoolSize>,    // a pool size to project (default: four doublings)
  rate: Rate = 100,         // the jobs per second to project
  threads: Bool,            // also list every thread's context switches
}
  where processes.is_empty() == (start is not none), "give either PIDs or --start",
    workers.is_empty() == (start is none), "give --start and --workers together",
    start?.contains(launch.placeholder) != false,
    "the --start command has to have \{workers} in it",
    workers.is_empty() or workers.any(size => 2 * size <= largest(workers)),
    "give --workers for two or more sizes, the largest at least twice the smallest",
    pools.all(pool => pool > largest(workers)), "each --pool has to be above the largest --workers",
    Int(pipe is not none) + Int(unix is not none) + Int(port is not none) == 1,
    "give one of --pipe, --unix and --port",
    job is none or job_file is none, "give only one of --job and --job-file"

Options is cli.Cli {
  processes as "PID"
  start as "--start COMMAND"
  pipe as "--pipe PATH"
  unix as "--unix PATH"
  job as "--job TEXT"
  pools as "--pool N"
}

fn largest(sizes: [Workers]) -> Int { sizes.max() else 0 }

fn read_job(options: Options) -> List<u8> {
  file = options.job_file else return concat([options.job else "job", "\n"])
  io.read(file.path()) catch e { fail Problem { message: e.unquoted() } }
}

fn socket_of(options: Options, holdings: Holdings) -> SocketEntry {
  expects_reply = not options.no_reply
  if options.unix is some(socket) {
    return SocketEntry.at_path(socket.path(), expects_reply, holdings)
  }

  port = options.port else panic("the options have one entry")
  SocketEntry.at_port(port, expects_reply, holdings)
}

fn open_entry(options: Options, running: Service) -> Entry {
  pipe = options.pipe else return :socket(socket_of(options, target.read_holdings(running)))
  :pipe(target.open_pipe(pipe.path(), running, options.patience))
}

// Fails unless the service holds the entry. A pipe isn't opened, since closing it again could end
// the service's input.
fn check_entry(options: Options, holdings: Holdings) -> List<Object> {
  if options.pipe is some(pipe) { return pipe_entry.check_path(pipe.path(), holdings) }
  socket_of(options, holdings).objects()
}

fn entry_name(options: Options) -> Text {
  if options.pipe is some(pipe) { return "the pipe {pipe.path()}" }
  if options.unix is some(socket) { return "the socket {socket.path()}" }
  "the listener on port {options.port else panic("the options have one entry")}"
}

fn style_of(options: Options) -> Style {
  Style {
    entry_name: entry_name(options),
    pools: options.pools,
    jobs_per_second: options.rate,
    lists_threads: options.threads,
    projects_groups: options.start is none,
    warm_up_jobs: options.warm_up,
  }
}

// `threads` is how many the service had at the end, whether or not they were measured.
data Findings { survey: Survey, report: Report, threads: Int }

fn examine(options: Options, running: Service, job: [u8]) -> Findings {
  entry = open_entry(options, running)
  var subject = Target { service: running, entry, job, patience: options.patience }
  plan = Plan {
    rounds: options.trials,
    window: options.window,
    patience: options.patience,
    warm_up_jobs: options.warm_up,
  }

  measurement = measure.run(edit subject, plan)

  tables = service.read_tables(measurement.rest.threads)
  survey = Survey.of(measurement, tables, subject.entry.objects())
  unmeasured = measurement.rounds.threads_seen().size - survey.threads.size
  written = report.write(survey, measurement.rounds.discarded, unmeasured, style_of(options))
  Findings { survey, report: written, threads: measurement.rest.threads.size }
}

fn print(text: Str) {
  io.write_stdout(text) catch e { fail Problem { message: "the report was lost: {e}" } }
}

fn look_at_start(options: Options, running: Service) -> Glance {
  var threads = Look()
  {
    threads = running.look()
    holdings = target.read_own_holdings(running, threads)
    entry = check_entry(options, holdings)
    on_entry =
      watchers.find_watched(threads, holdings.tables).filter(each => entry.has(each.object))
    Glance { threads, watchers: watchers.threads_of(on_entry).size }
  } catch problem {
    // A script's early steps may be unreadable, so only the command's end is final.
    if not running.roots.any(root => service.is_running(root)) { fail problem }
    Glance { threads, obstacle: problem }
  }
}

fn run_size(options: Options, command: Str, workers: Workers, job: [u8]) -> Run {
  launch.run(command, workers, options.patience, process => {
    running = Service.find([process])
    launch.await_ready(options.patience, workers, () => look_at_start(options, running))
    findings = examine(options, running, job)
    print("With {workers} workers:\n{findings.report.text}\n")
    Run {
      workers,
      threads: findings.threads,
      tally: tally.of(findings.survey, findings.report.verdict),
    }
  })
}

fn run_sizes(options: Options, command: Str, job: [u8]) -> u8 {
  var runs = List<Run>()
  for workers in Set.of(options.workers).keys().sorted() {
    {
      if options.pipe is some(pipe) and not runs.is_empty() {
        pipe_entry.refuse_leftovers(pipe.path())
      }

      runs.push(run_size(options, command, workers, job))
    } catch problem {
      fail Problem { message: "with {workers} workers: {problem.describe()}" }
    }
  }

  written = summary.write(runs, style_of(options))
  print(written.text)
  written.exit_code
}

fn run(options: Options) -> u8 {
  job = read_job(options)
  if options.start is some(command) {
    return launch.cancel_on_signal(() => run_sizes(options, command, job))
  }

  findings = examine(options, Service.find(options.processes), job)
  print(findings.report.text)
  findings.report.verdict.exit_code
}

fn main() -> u8 {
  // However the run goes, no service is left unstopped.
  claim after launch.start(_, _, _) returned _ { launch.stop returned _ }

  options = cli.read<Options>("herd") catch e { return cli.report(e) }
  run(options) catch problem {
    io.report(2, "herd: {system.unquoted_line(problem.describe())}")
  }
}
