fn look_of(waits: [Wait]) -> Look {
  Map.of_pairs(
    List.filled_by(waits.size, id => (id, Thread { process: 1, name: "", wait: waits[id] }))
  )
}

fn rest_of(waits: [Wait]) -> Rest { Rest.learn([look_of(waits)]) }

test "a worker that's anywhere but its own wait is busy" {
  rest = rest_of([:input(3), :input(3)])
  expect rest.is_idle(look_of([:input(3), :input(3)]))
  expect not rest.is_idle(look_of([:input(3), each(Wait.running, :other(230), :input(9), :futex)]))
}

test "threads may swap their waits" {
  expect rest_of([:epoll(3), :futex, :futex]).is_idle(look_of([:futex, :epoll(3), :futex]))
}

test "a thread that was started for a job is busy" {
  rest = rest_of([:input(3)])
  look = look_of([:input(3), :other(230)])
  expect not rest.is_idle(look) and not rest.is_resized(look)
}

test "a pool that grew or shrank is told from a busy one" {
  rest = rest_of([:input(3), :input(3)])
  expect rest.is_resized(look_of([:input(3)]))
  expect rest.is_resized(look_of([:input(3), :input(3), each(Wait.input(3), :futex)]))
  expect not rest.is_resized(look_of([:input(3), :futex]))
}

test "a worker that was once caught running is still watched" {
  asleep = look_of([:epoll(3), :epoll(3)])
  one_running = look_of([:epoll(3), :running])
  rest = Rest.learn([asleep, asleep, asleep, one_running])
  expect rest.is_idle(asleep) and not rest.is_idle(one_running)
}

test "a restless thread neither looks busy nor stands in for a worker" {
  rest = Rest.learn([look_of([:futex, :futex]), look_of([:futex, :poll])])
  expect rest.is_restless(1) and not rest.is_restless(0)
  expect rest.is_idle(look_of([:futex, :running]))
  expect not rest.is_idle(look_of([:running, :futex]))
}
