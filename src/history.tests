import ./sample_runs { quiet_history, rounds_of }
import ./trials { Period, Round }

const pool = [1, 2, 3, 4]

test "a steady timer is allowed for" {
  idle = History.of(rounds_of(4, (_, thread) => thread * 5, (_, _) => 0))
  expect idle.samples(pool) == List.filled(20, Sample { trial: 0, control: 0 })

  woken = History.of(rounds_of(4, (_, thread) => thread * 5, (_, _) => 1))
  expect woken.samples(pool) == List.filled(20, Sample { trial: 4, control: 0 })
}

test "a rare background wakeup doesn't hide the job's" {
  history = History.of(rounds_of(4, (round, _) => if round == 7 { 3 } else { 0 }, (_, _) => 1))
  expect history.woken_per_job(pool) == 400
}

test "threads that never wake don't change the estimate" {
  rounds =
    rounds_of(9, (round, thread) => Int(thread <= 4 and round < 8), (_, thread) => Int(thread <= 4))

  expect History.of(rounds).woken_per_job([1, 2, 3, 4, 5, 6, 7, 8, 9]) == 400
}

test "a thread that sleeps many times for one job counts once" {
  history = History.of(rounds_of(4, (_, _) => 0, (_, thread) => if thread == 2 { 9 } else { 0 }))
  expect history.woken_per_job(pool) == 100
  expect history.wasted_per_job(pool) == :hidden
}

test "waste leaves out the job itself and the background" {
  rounds =
    rounds_of(4, (_, _) => 2, (round, thread) => if thread == round % 4 + 1 { 50 } else { 1 })
  expect History.of(rounds).wasted_per_job(pool) == :measured(30_000)
}

test "waste is unknown without processor times" {
  period = Period { activity: Map.of_pairs([(1, Counters {}), (2, Counters {})]) }
  var rounds = Rounds.new()
  rounds.add(Round { trial: period, control: period })
  expect History.of(rounds).wasted_per_job([1, 2]) == :unreported
}

test "a thread that missed a period has no track" {
  var rounds = rounds_of(4, (_, _) => 0, (_, _) => 1)
  period = Period { activity: Map.of_pairs([(2, Counters {}), (5, Counters {})]) }
  rounds.add(Round { trial: period, control: period })
  expect History.of(rounds).tracks.keys() == [2]
  expect History.of(Rounds.new()).tracks.is_empty()
  expect quiet_history(4, (_, _) => true).tracks.keys() == [1, 2, 3, 4]
}

test "the allowance covers at least half of the control periods, and no less would" (
  switches: List<Size>,
) {
  allowance = usual_switches(switches)
  expect 2 * switches.count(each => each <= allowance) >= switches.size
  expect switches.is_empty() or 2 * switches.count(each => each < allowance) < switches.size
}

test "under a tenth of the control periods are below the floor, and no higher one would do" (
  switches: List<Size>,
) {
  floor = evidence.floor_of(switches)
  expect switches.is_empty() or 10 * switches.count(each => each < floor) < switches.size
  expect 10 * switches.count(each => each <= floor) >= switches.size
}

test "it takes more to be a regular in a large service" {
  expect quiet_history(16, (_, _) => true).is_regular(1)
  expect not quiet_history(17, (_, _) => true).is_regular(1)
}
