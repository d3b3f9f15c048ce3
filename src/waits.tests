fn look_of(waits: [Wait]) -> Look {
  Map.of_pairs(
    List.filled_by(waits.size, id => (id, Thread { process: 1, name: "", wait: waits[id] }))
  )
}

fn rest_of(waits: [Wait]) -> Rest { Rest.learn([look_of(waits)]) }

test "a worker that's anywhere but its own wait is busy" {
  rest = rest_of([:input(3), :input(3)])
  expect rest.is_idle(look_of([:input(3), :input(3)]))
  expect not rest.is_idle(look_of([:input(3), each(Wait.running, :other(230), :input(9), :futex)]))
}

test "threads may swap their waits" {
  expect rest_of([:epoll(3), :futex, :futex]).is_idle(look_of([:futex, :epoll(3), :futex]))
}

test "a thread that was started for a job is busy" {
  rest = rest_of([:input(3)])
  look = look_of([:input(3), :other(230)])
  expect not rest.is_idle(look) and not rest.is_resized(look)
}

test "a pool that grew or shrank is told from a busy one" {
  rest = rest_of([:input(3), :input(3)])
  expect rest.is_resized(look_of([:input(3)]))
  expect rest.is_resized(look_of([:input(3), :input(3), each(Wait.input(3), :futex)]))
  expect not rest.is_resized(look_of([:input(3), :futex]))
}

test "workers may come and go, but those that stay have to be at rest" {
  (rest, end) = (rest_of([:epoll(3), :input(4)]), each(JobEnd.all))
  added = each(Wait.epoll(5), Wait.input(4))
  expect rest.has_changed_workers(look_of([:epoll(3), :input(4), added]), end)
  expect rest.has_changed_workers(look_of([:epoll(3)]), end)
  expect not rest.has_changed_workers(look_of([:epoll(3), :input(4)]), end)
  expect not rest.has_changed_workers(look_of([:epoll(3), :futex, added]), end)
}

test "a new thread that could be doing the job needs more of a sign that it's over" {
  rest = rest_of([:other(230)])
  ends_for = [Wait.input(9), :poll, :futex, :other(230), :other(61), :running].map(
    added => JobEnd.all.filter(
      end => rest.has_changed_workers(look_of([:other(230), :epoll(4), added]), end)
    )
  )
  expect ends_for
    == [[:closed, :overdue], [:closed, :overdue], [:closed, :overdue], [:overdue], [], []]
}

test "a worker that was once caught running is still watched" {
  asleep = look_of([:epoll(3), :epoll(3)])
  one_running = look_of([:epoll(3), :running])
  rest = Rest.learn([asleep, asleep, asleep, one_running])
  expect rest.is_idle(asleep) and not rest.is_idle(one_running)
}

test "a restless thread neither looks busy nor stands in for a worker" {
  rest = Rest.learn([look_of([:futex, :futex]), look_of([:futex, :poll])])
  expect rest.is_restless(1) and not rest.is_restless(0)
  expect rest.is_idle(look_of([:futex, :running]))
  expect not rest.is_idle(look_of([:running, :futex]))
}
