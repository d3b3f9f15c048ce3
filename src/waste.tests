// Returns 40 rounds of four threads. The function gives a thread's trial and control, in us.
fn rounds_with(times: fn(Int, Int) -> (Int, Int)) -> List<List<Cost>> {
  List.filled_by(40, round => List.filled_by(4, thread => {
    (trial, control) = times(round, thread)
    Cost { trial: 1000 * trial, control: 1000 * control }
  }))
}

test "wakeups that cost far more than the rest still count, if jobs cause them" {
  expect per_job(rounds_with((_, thread) => ([5, 5, 890, 2000][thread], 0)), 4)
    == :measured(900_000)
  expect per_job(rounds_with((round, _) => (if round % 4 == 0 { 1010 } else { 10 }, 0)), 4)
    == :measured(780_000)
}

test "a rare chore is left out, even if no control period shows one" {
  expect per_job(rounds_with((round, _) => (if round < 4 { 1010 } else { 10 }, 0)), 4)
    == :measured(30_000)
}

test "a chore isn't taken for the job, and doesn't make the job's work look like waste" {
  (job, chore) = (each(60, 800, 5000), 1000)
  rounds = rounds_with(
    (round, thread) => (
      if thread == 0 { job } else { 10 + chore * Int(thread == 1 and round % 3 == 0) },
      chore * Int(thread == 2 and round % 3 == 1),
    )
  )

  expect per_job(rounds, 4) == :measured(30_000)
}

test "a figure needs two fifths of the control periods to be calm" {
  (calm, time) = each((16, CpuTime.measured(30_000)), (15, CpuTime.hidden))
  expect per_job(rounds_with((round, _) => (10, 1000 * Int(round >= calm))), 4) == time
}

test "trials that cost no more than their control periods give no figure" {
  expect per_job(rounds_with((round, _) => (10 * (round % 2), 10 * (round % 2))), 4) == :hidden
  expect per_job([], 4) == :hidden
}

test "any costs can be summed up" (times: List<[(i32, i32); 3]>) {
  rounds = times.map(round => round.map(((trial, control)) => Cost { trial, control }))
  expect per_job(rounds, 3) is not (:measured(0) | :unreported)
}
