// Runs the trials and their control periods.
import ./problem { Problem }
import ./trials { Counters, Overlap, Period, Round, Rounds, ThreadId }
import ./waits { JobEnd, Look, Rest }

// A service, and the way that jobs get into it.
pub trait Subject {
  look(self) -> Look fails Problem

  // Leaves out the threads that have ended.
  read_counters(self, threads: [ThreadId]) -> Map<ThreadId, Counters> fails Problem
  send_job(edit self) fails Problem

  // Returns false if a job's connection is still open at the deadline.
  await_job(edit self, deadline: MonotonicTime) -> Bool fails Problem

  // Whether a job is still in the pipe.
  has_unread_job(self) -> Bool fails Problem
  job_end(self) -> JobEnd
  start_watching_traffic(edit self) fails Problem

  // Whether anybody else has sent a job since the watch started.
  saw_other_traffic(self) -> Bool fails Problem
}

pub data Plan {
  rounds: Int,
  window: Duration,    // The length of each trial and control period.
  patience: Duration,  // How long the service may take to come back to rest.
  warm_up_jobs: Int = 0,
}

pub data Measurement { rounds: Rounds, rest: Rest }

const looks_at_rest = 12

// `tasks.sleep` would round up to a whole millisecond. A trial sleeps for the odd time that its job
// leaves, so it would outlast its control period, and catch more of the background.
pub fn pause(time: Duration) {
  if time > 0s and Timer.sleep(time) is not :woke { fail Problem { message: "interrupted" } }
}

// Waits for a random part of a window, so that no timer in the service can keep step with the run.
fn pause_at_random(plan: Plan) { pause(plan.window * (1 + Random.below(100)) / 100) }

fn learn_rest(subject: any Subject, plan: Plan) -> Rest {
  Rest.learn(List.filled_by(looks_at_rest, _ => {
    pause_at_random(plan)
    subject.look()
  }))
}

type Stage = warm_up | trials

// The warm-up measures nothing, so it only pauses if the service was busy, and for this long.
const warm_up_pause = 1ms

// Waits until the last job is over and the service is at rest, and returns how it looked then.
fn settle(edit subject: any Subject, edit rest: Rest, plan: Plan, stage: Stage) -> Look {
  claim if succeeds { rest.is_idle(result) }

  var deadline = Clock.monotonic() + plan.patience
  if not subject.await_job(deadline) {
    fail Problem {
      message: "a job's connection was still open after {plan.patience}. Check the job's text, "
        + "and try --no-reply or a longer --patience",
    }
  }

  started = Clock.monotonic()
  var has_relearned = false
  loop {
    if stage is :trials { pause_at_random(plan) }
    subject.start_watching_traffic()

    // A service that reads its pipe on a timer looks idle. Jobs that came back to back would pile
    // up there, and be done during the trials.
    is_unread = stage is :warm_up and subject.has_unread_job()
    look = subject.look()
    if not is_unread and rest.is_idle(look) { return look }
    if stage is :warm_up {
      pause(warm_up_pause)

      // A pool may start a worker for each of many jobs, so that mustn't take all the patience.
      is_due = plan.window <= Clock.monotonic() - started < plan.patience
      if is_due and not is_unread and rest.has_changed_workers(look, subject.job_end()) {
        rest = learn_rest(subject, plan)
        deadline = Clock.monotonic() + plan.patience
      }
    }

    if Clock.monotonic() < deadline { continue }

    if is_unread {
      fail Problem {
        message: "a job was still unread in the pipe after {plan.patience}. Try a longer --patience",
      }
    }

    is_resized =
      rest.is_resized(look) or (stage is :warm_up and rest.has_changed_workers(look, :overdue))
    if has_relearned or not is_resized {
      fail Problem {
        message: "the service didn't come back to rest within {plan.patience}. It has to be idle "
          + "when the run starts. If its jobs are slow, try a longer --window and --patience",
      }
    }

    rest = learn_rest(subject, plan)
    has_relearned = true
    deadline = Clock.monotonic() + plan.patience
  }
}

fn send_job_at_rest(edit subject: any Subject, rest: Rest, last_look: Look) {
  proved require rest.is_idle(last_look)

  subject.send_job()
}

fn run_period(edit subject: any Subject, edit rest: Rest, plan: Plan, has_job: Bool) -> Period {
  look = settle(edit subject, edit rest, plan, :trials)
  threads = look.keys()
  before = subject.read_counters(threads)
  end = Clock.monotonic() + plan.window
  if has_job { send_job_at_rest(edit subject, rest, look) }

  // A send that blocked has made the trial longer than its control period.
  is_on_time = not has_job or Clock.monotonic() <= end
  is_answered = subject.await_job(end)
  pause(end - Clock.monotonic())
  after = subject.read_counters(threads)

  last_look = subject.look()
  is_over = is_on_time and is_answered and rest.is_idle(last_look)
  overlap: Overlap? = if subject.saw_other_traffic() {
    :other_traffic
  } else if is_over {
    none
  } else {
    :still_busy
  }

  activity = trials.activity_between(before, after)
  ended = threads.filter(id => not activity.has(id))
  Period { activity, ended, moved: rest.moved_in(last_look), overlap }
}

// Sends each job as soon as the one before it is over, and waits for the last.
fn warm_up(edit subject: any Subject, plan: Plan) {
  require plan.warm_up_jobs > 0

  claim if succeeds { send_job_at_rest.calls.size == plan.warm_up_jobs }

  var rest = learn_rest(subject, plan)
  for _ in 0..plan.warm_up_jobs {
    look = settle(edit subject, edit rest, plan, :warm_up)
    send_job_at_rest(edit subject, rest, look)
  }

  _ = settle(edit subject, edit rest, plan, :warm_up)
}

pub fn run(edit subject: any Subject, plan: Plan) -> Measurement {
  // No period starts until the warm-up is over, so none has a warm-up job sent in it.
  claim before run_period(_, _, _, _) { plan.warm_up_jobs <= 0 or warm_up returned _ }
  claim before warm_up(_, _) { run_period never called }
  claim if plan.warm_up_jobs == 0 { warm_up never called }

  if plan.warm_up_jobs > 0 {
    warm_up(edit subject, plan) catch problem { fail Problem { ..problem, is_in_warm_up: true } }
  }

  var rest = learn_rest(subject, plan), rounds = Rounds.new()

  // The first job pays for page faults and lazy setup, so it isn't counted.
  _ = run_period(edit subject, edit rest, plan, has_job: true)

  for _ in 0..plan.rounds {
    is_trial_first = Random.below(2) == 0
    first = run_period(edit subject, edit rest, plan, has_job: is_trial_first)
    second = run_period(edit subject, edit rest, plan, has_job: not is_trial_first)
    rounds.add(
      if is_trial_first {
        Round { trial: first, control: second }
      } else {
        Round { trial: second, control: first }
      }
    )
  }

  // A service that replaces a worker still looks idle, so the rest may not know of the new one.
  look = settle(edit subject, edit rest, plan, :trials)
  if not rest.has_same_threads(look) { rest = learn_rest(subject, plan) }
  Measurement { rounds, rest }
}
