// Compares each thread's context switches with its own background.
import ./evidence { Sample, ThreadCount }
import ./trials { Counters, Rounds, ThreadId }

// One thread's counters, with an item in each list for each round that was kept.
pub data Track {
  trials: List<Counters>,
  controls: List<Counters>,
  allowance: Size,  // The thread counts as woken only in a period with more switches than this.
}

// The tracks of the threads that lived through every round that was kept.
pub type History { pub readonly round_count: Size, pub readonly tracks: Map<ThreadId, Track> }

// Returns a thread's usual number of switches in a control period, which is the lower median. The
// largest would let one stray wakeup hide a thread that every job wakes once.
fn usual_switches(switches: [Size]) -> Size {
  if switches.is_empty() { return 0 }
  switches.sorted()[(switches.size - 1) / 2]
}

fn track_of(rounds: Rounds, thread: ThreadId) -> Track? {
  var trials = List<Counters>(), controls = List<Counters>()
  for round in rounds.kept {
    trials.push(try round.trial.activity.get(thread))
    controls.push(try round.control.activity.get(thread))
  }

  Track { trials, controls, allowance: usual_switches(controls.map(each => each.voluntary)) }
}

pub fn History.of(rounds: Rounds) -> History {
  threads = if rounds.kept.first() is some(first) { first.trial.activity.keys() } else { [] }
  tracks = threads.sorted().filter_map(thread => (thread, try track_of(rounds, thread)))
  History { round_count: rounds.kept.size, tracks: Map.of_pairs(tracks) }
}

fn Track.woke_in_trial(self, round: Int) -> Bool { @trials[round].voluntary > @allowance }

fn Track.woke_in_control(self, round: Int) -> Bool { @controls[round].voluntary > @allowance }

fn Track.ever_woke(self) -> Bool {
  (@trials + @controls).any(period => period.voluntary > @allowance)
}

fn History.track(self, thread: ThreadId) -> read Track {
  @tracks.get(thread) else panic("only measured threads are asked about")
}

// Counts how many of the threads woke in each round's two periods.
pub fn History.samples(self, threads: [ThreadId]) -> List<Sample> {
  List.filled_by(@round_count, round => Sample {
    trial: threads.count(thread => @track(thread).woke_in_trial(round)),
    control: threads.count(thread => @track(thread).woke_in_control(round)),
  })
}

// Estimates how many of the threads a job wakes, in hundredths of a thread.
pub fn History.woken_per_job(self, threads: [ThreadId]) -> Int {
  // Threads that never woke would water down the correction for the background.
  active = threads.filter(thread => @track(thread).ever_woke())
  evidence.woken_per_job(@samples(active), ThreadCount(active.size))
}

// Estimates the processor time, in nanoseconds, that a job costs the threads that didn't do it. In
// each trial the busiest thread is taken to have done it. Returns none if the kernel didn't say.
pub fn History.wasted_ns_per_job(self, threads: [ThreadId]) -> Int? {
  require @round_count > 0

  var total = 0
  for round in 0..@round_count {
    var costs = List<(Size, Size)>()
    for thread in threads {
      track = @track(thread)
      costs.push((try track.trials[round].cpu_ns, try track.controls[round].cpu_ns))
    }

    worker = try costs.find_max_by(((in_trial, _)) => in_trial)
    for index, (in_trial, in_control) in costs {
      if index != worker { total += in_trial - in_control }
    }
  }

  // Noise can make the control periods cost more than the trials did.
  max(total, 0) / @round_count
}
