fn period(overlap: Overlap?) -> Period { Period { activity: Map(), overlap } }

test "an overlap in either period discards the round" {
  var rounds = Rounds.new()
  rounds.add(Round { trial: period(:still_busy), control: period(none) })
  rounds.add(Round { trial: period(none), control: period(none) })
  rounds.add(Round { trial: period(none), control: period(:other_traffic) })
  expect rounds.kept == [Round { trial: period(none), control: period(none) }]
  expect rounds.discarded == [:still_busy, :other_traffic]
}

test "activity leaves out threads that started, ended or were replaced" {
  before = Map.of_pairs([
    (1, Counters { voluntary: 5, involuntary: 1, cpu_ns: 100 }),
    (2, Counters { voluntary: 5 }),
    (3, Counters { voluntary: 5 }),
  ])

  after = Map.of_pairs([
    (1, Counters { voluntary: 7, involuntary: 2, cpu_ns: 350 }),
    (3, Counters { voluntary: 1 }),
    (4, Counters { voluntary: 9 }),
  ])

  expect activity_between(before, after)
    == Map.of_pairs([(1, Counters { voluntary: 2, involuntary: 1, cpu_ns: 250 })])
}
