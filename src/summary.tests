import ./projection { PoolSize }
import ./tally { Tally, Total }
import ./waste { CpuTime }

fn exactly(wakeups: Size, cpu_time: CpuTime = :hidden) -> Tally {
  :found(Total { wakeups, least: wakeups, most: wakeups, cpu_time })
}

fn summary_of(sizes: [(PoolSize, Tally)], pools: List<PoolSize> = []) -> Summary {
  runs = sizes.map(((workers, tally)) => Run { workers, threads: workers, tally })
  write(runs, Style { entry_name: "port 80", pools })
}

test "waste that grows" {
  sizes: List<(PoolSize, Tally)> = [
    (4, exactly(300, :measured(70_000))),
    (16, exactly(1500, :measured(160_000))),
  ]
  expect summary_of(sizes, [64]) == Summary {
    exit_code: 1,
    text: """
         workers  needless/job  CPU us/job  % of a core at 100 jobs/s
               4           3.0          70                        0.7
              16          15.0         160                        1.6
      (proj.) 64          63.0         520                        5.2
      The waste grows with the pool.

      """,
  }
}

test "sizes that were cleared, inconclusive or had their time withheld" {
  expect summary_of([(2, exactly(100)), (4, :cleared), (6, :inconclusive), (8, :cleared)], [9])
    == Summary {
      exit_code: 0,
      text: """
          workers  needless/job  CPU us/job  % of a core at 100 jobs/s
                2           1.0
                4           0.0
                6  inconclusive
                8           0.0
        (proj.) 9           0.0
        The waste doesn't grow with the pool.

        """,
    }
}

test "an unsettled summary has no projection, and says why and what to try" {
  vague: Tally = :found(Total { wakeups: 400, least: 250, most: 700, cpu_time: :hidden })
  (tally, threads, reason) = each(
    (Tally.inconclusive, 8, "The run with 8 workers was inconclusive. Try"),
    (exactly(700), 4, "no more threads than the smaller: 4 with 8 workers, and 4 with 4.\nCheck"),
    (vague, 8, "3.0 to 3.0 needless wakeups with 4 workers, and 2.5 to 7.0 with 8.\nTry more"),
  )
  runs = [Run { workers: 4, threads: 4, tally: exactly(300) }, Run { workers: 8, threads, tally }]
  Summary { exit_code, text } = write(runs, Style { entry_name: "port 80" })
  expect exit_code == 3 and text.lines()[3] == "Whether the waste grows isn't settled."
  expect text.contains(reason)
}

test "no row seems to gain more wakeups than workers, however it's rounded" {
  for wakeups in 1100..1300 {
    rows = summary_of([(8, exactly(100)), (16, exactly(wakeups))]).text.lines()[2..7].map(line => {
      [pool, shown] = line.words().list().last_items(2) else panic("a row has two numbers")
      (pool.to_int() else panic("a pool"), shown.replace(".", "").to_int() else panic("tenths"))
    })

    for at in 1..rows.size {
      expect rows[at].1 - rows[at - 1].1 <= 10 * (rows[at].0 - rows[at - 1].0)
    }
  }
}
