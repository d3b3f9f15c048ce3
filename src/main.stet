// herd PID... (--pipe PATH | --unix PATH | --port N)
//
// Sends single jobs to a running service, and reports the threads that wake together for them.
import cli
import io
import net
import system
import ./evidence
import ./groups { Survey }
import ./history { History }
import ./measure { Measurement, Plan }
import ./pipe_entry { PipeEntry }
import ./problem { Problem }
import ./projection { PoolSize }
import ./report { Report, Style }
import ./service { Service }
import ./socket_entry { SocketEntry }
import ./target { Entry, Target }
import ./waits
import ./watchers { Object }

// No job is sent until the last one is over, and the service's latest look was judged idle.
claim before Target.send_job(_) {
  last Target.await_job returned true
    and last waits.Rest.is_idle returned true
    and after Target.send_job(_) returned _ {
      Target.await_job returned true and Target.look called and waits.Rest.is_idle returned true
    }
}

// And there's no other way to send one.
claim never uses Net.write except [Target.send_job]

type Processes = List<Int> where it.size > 0
type TrialCount = Int where it >= evidence.min_samples
type Rate = Int where it >= 1
type Timespan = Duration where it > 0s, "has to be more than 0s"

// Measures how many threads wake for each job. It sends real jobs, so use a test copy of the
// service, and name its processes. Their descendants are included.
data Options {
  processes: Processes,
  pipe: cli.File?,          // send jobs through this named pipe
  unix: cli.File?,          // send jobs through this Unix stream socket
  port: net.Port?,          // send jobs to this TCP port on loopback
  no_reply: Bool,           // hang up once a job is sent, without waiting for a reply to begin
  job: Text?,               // the job, as one line (default: job)
  job_file: cli.File?,      // the job, as a file of exact bytes
  trials: TrialCount = 40,  // how many jobs to measure
  window: Timespan = 50ms,  // the length of each trial and control period
  patience: Timespan = 5s,  // how long the service may take to come back to rest
  pools: List<PoolSize>,    // a pool size to project (default: four doublings)
  rate: Rate = 100,         // the jobs per second to project
  threads: Bool,            // also list every thread's context switches
}
  where Int(pipe is not none) + Int(unix is not none) + Int(port is not none) == 1,
    "give one of --pipe, --unix and --port",
    job is none or job_file is none, "give only one of --job and --job-file"

Options is cli.Cli {
  processes as "PID"
  pipe as "--pipe PATH"
  unix as "--unix PATH"
  job as "--job TEXT"
  pools as "--pool N"
}

fn read_job(options: Options) -> List<u8> {
  file = options.job_file else return concat([options.job else "job", "\n"])
  io.read(file.path()) catch e { fail Problem { message: e.unquoted() } }
}

// Returns the way in for jobs, and what the report calls it.
fn open_entry(options: Options, running: Service) -> (Entry, Text) {
  holdings = target.read_holdings(running)
  if options.pipe is some(pipe) {
    return (:pipe(PipeEntry.open(pipe.path(), holdings)), "the pipe {pipe.path()}")
  }

  expects_reply = not options.no_reply
  if options.unix is some(socket) {
    entry = SocketEntry.at_path(socket.path(), expects_reply, holdings)
    return (:socket(entry), "the socket {socket.path()}")
  }

  port = options.port else panic("the options have one entry")
  (:socket(SocketEntry.at_port(port, expects_reply, holdings)), "the listener on port {port}")
}

// Links the threads that were measured to what they wait on.
fn survey_of(measurement: Measurement, entry: List<Object>) -> Survey {
  history = History.of(measurement.rounds)
  var threads = copy measurement.rest.threads
  threads.retain((id, _) => history.tracks.has(id))
  watched = watchers.find_watched(threads, service.read_tables(threads))
  Survey { history, threads, watched, entry }
}

fn run(options: Options) -> Report {
  job = read_job(options)
  running = Service.find(options.processes)
  (entry, entry_name) = open_entry(options, running)
  var subject = Target { service: running, entry, job, patience: options.patience }
  plan = Plan { rounds: options.trials, window: options.window, patience: options.patience }
  measurement = measure.run(edit subject, plan)

  survey = survey_of(measurement, subject.entry.objects())
  unmeasured = measurement.rounds.threads_seen().size - survey.threads.size
  style = Style {
    entry_name,
    pools: options.pools,
    jobs_per_second: options.rate,
    lists_threads: options.threads,
  }

  report.write(survey, measurement.rounds.discarded, unmeasured, style)
}

fn main() -> u8 {
  options = cli.read<Options>("herd") catch e { return cli.report(e) }
  findings = run(options) catch problem {
    return io.report(2, "herd: {system.unquoted_line(problem.message)}")
  }

  io.write_stdout(findings.text) catch e { return io.report(2, "herd: the report was lost: {e}") }
  findings.verdict.exit_code
}
