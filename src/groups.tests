import ./sample_runs { quiet_history, rounds_of, survey_of, watched }
import ./watchers { Manner }

const pool: List<Int> = [1, 2, 3, 4]

test "the job's descriptor is the cause, and not another that the same workers share" {
  survey = survey_of(quiet_history(4, (_, _) => true), [watched(1, pool), watched(0, pool)])
  expect survey.find_groups() == [Group { members: pool, cause: :descriptors([watched(0, pool)]) }]
}

test "workers that take turns aren't a group, whatever they share" {
  history = quiet_history(4, (round, thread) => thread == round % 4 + 1)
  expect survey_of(history, [watched(0, pool), watched(1, pool)]).find_groups().is_empty()
}

test "workers that a timer wakes together aren't a group" {
  rounds = rounds_of(4, (round, _) => 3 + round % 2, (_, thread) => Int(thread == 1))
  expect survey_of(History.of(rounds), [watched(0, pool)]).find_groups().is_empty()
}

test "behind a dispatcher, the only descriptor that workers wait on is the cause" {
  survey = survey_of(quiet_history(5, (_, _) => true), [watched(0, [5]), watched(1, pool)])
  expect survey.find_groups() == [Group { members: pool, cause: :descriptors([watched(1, pool)]) }]
}

test "a dispatcher is the entry's only watcher, however many listeners the entry has" {
  (first, second, dispatchers) = each((1, 1, [1].list()), (1, 2, List<Int>()))
  var survey =
    survey_of(quiet_history(2, (_, _) => true), [watched(0, [first]), watched(1, [second])])
  survey.entry.push(:eventfd(1))
  expect survey.dispatchers().keys() == dispatchers
}

test "each listener has a dispatcher of its own, if a job wakes just one of them" {
  history = quiet_history(4, (round, id) => id == round % 4 + 1)
  objects = [watched(0, [1]), watched(1, [2]), watched(2, [3, 4]), watched(3, [4])]
  survey = Survey { ..survey_of(history, objects), entry: objects.map(each => each.object) }
  expect survey.dispatchers().keys() == [1, 2]
}

test "a dispatcher isn't one of the group on another descriptor, but is still listed as a watcher" {
  history = quiet_history(3, (_, _) => true)
  expect survey_of(history, [watched(0, [1]), watched(1, [1, 2])]).find_groups().is_empty()

  bell = watched(1, [1, 2, 3])
  expect survey_of(history, [watched(0, [1]), bell]).find_groups()
    == [Group { members: [2, 3], cause: :descriptors([bell]) }]
}

test "descriptors that can't be told apart are only suspects" {
  everyone = watched(2, pool + [5])
  survey =
    survey_of(quiet_history(5, (_, _) => true), [watched(0, [5]), everyone, watched(1, pool)])
  expect survey.find_groups()
    == [Group { members: pool, cause: :suspects([watched(1, pool), everyone]) }]
}

test "beside another descriptor, the entry is the cause only if it can wake two of its watchers" {
  (manner, is_cause) = each(
    (Manner.own_epoll, true),
    (Manner.own_edge_epoll, true),
    (Manner.shared_epoll, true),
    (Manner.exclusive, false),
    (Manner.blocking, false),
  )
  count = each(1, 2)
  var entry = watched(0, pool[..count], manner)
  entry.watchers.append(watched(0, pool[count..], :exclusive).watchers)
  objects: List<Watched> = [entry, watched(1, pool)]
  cause: Cause = if is_cause and count == 2 { :descriptors([entry]) } else { :suspects(objects) }
  expect survey_of(quiet_history(4, (_, _) => true), objects).find_groups()
    == [Group { members: pool, cause }]
}

test "one pool's descriptors aren't suspects for another's wakeups" {
  first: List<Watched> = [watched(1, [1, 2]), watched(2, [1, 2])]
  second: List<Watched> = [watched(3, [3, 4]), watched(4, [3, 4])]
  expect survey_of(quiet_history(4, (_, _) => true), first + second).find_groups() == [
    Group { members: [1, 2], cause: :suspects(first) },
    Group { members: [3, 4], cause: :suspects(second) },
  ]
}

test "an exclusive entry isn't the cause when something else could have woken its watchers" {
  objects: List<Watched> = [watched(0, pool, :exclusive), watched(1, pool)]
  expect survey_of(quiet_history(4, (_, _) => true), objects).find_groups()
    == [Group { members: pool, cause: :suspects(objects) }]
}

test "a shared descriptor isn't the cause when each worker has one of its own too" {
  objects = pool.map(id => watched(10 + id, [id])) + [watched(1, pool)]
  expect survey_of(quiet_history(4, (_, _) => true), objects).find_groups()
    == [Group { members: pool, cause: :suspects([watched(1, pool)]) }]
}

test "workers that are left over from a smaller group are still linked to what they all wait on" {
  bell = watched(1, pool)
  pair = watched(2, [1, 2])
  expect survey_of(quiet_history(4, (_, _) => true), [bell, pair]).find_groups() == [
    Group { members: [1, 2], cause: :suspects([pair, bell]) },
    Group { members: [3, 4], cause: :suspects([bell]) },
  ]
}

test "a pool that got too few jobs joins a group, unless the same jobs woke both" {
  (first, second) = (watched(1, [1, 2]), watched(2, [3, 4]))
  (from, members) = each((15, pool), (14, [1, 2].list()))
  history = quiet_history(4, (round, id) => if id <= 2 { round < 15 } else { round >= from })
  expect survey_of(history, [first, second]).find_groups()
    == [Group { members, cause: :descriptors([first]) }]
}

test "a group with no descriptor has only the threads that woke" {
  (wait, sleep) = each(
    (Wait.futex, Sleep.futex),
    (Wait.poll, Sleep.poll),
    (Wait.input(3), Sleep.input),
    (Wait.other(230), Sleep.other),
  )
  survey = survey_of(quiet_history(7, (_, thread) => thread <= 5), [watched(0, [5])], wait)
  expect survey.find_groups() == [Group { members: pool, cause: :unseen(sleep) }]
}

test "a pool in which each job wakes a different few is a group" {
  history = quiet_history(21, (round, thread) => (thread - 1) / 2 == round % 10)
  expect survey_of(history, []).find_groups()
    == [Group { members: List.filled_by(20, index => index + 1), cause: :unseen(:futex) }]
}

type Member = Int where 1 <= it <= 6

test "any service's groups are apart, and name only descriptors with two watchers that woke" (
  woken: Set<Member>,
  watcher_sets: List<(Set<Member>, Manner)>,
) {
  objects = List.filled_by(
    watcher_sets.size,
    id => watched(id, watcher_sets[id].0.keys().map(each => Int(each)), watcher_sets[id].1),
  )
  history = quiet_history(6, (_, thread) => woken.any(each => each == thread))
  groups = survey_of(history, objects).find_groups()
  members = groups.flat_map(group => group.members)
  expect Set.of(members).size == members.size

  for group in groups {
    named: List<Watched> = match group.cause {
      :descriptors(linked) | :suspects(linked) => linked
      :unseen(_) | :too_few_jobs | :turns => []
    }

    for object in named { expect woken.count(id => object.threads().has(id)) >= 2 }
  }

  if objects.first() is some(entry) and woken.count(id => entry.threads().has(id)) >= 2 {
    expect groups.first()?.members == entry.threads()
  }
}
