// Judges a service whose jobs are shared out among several listeners, as by SO_REUSEPORT.
part of groups

pub fn Survey.has_several_listeners(self) -> Bool { @entry.size > 1 }

// Whether this is one of several listeners, and too few jobs reached it to show either that its
// watchers wake together or that they wake one at a time. The second takes less evidence if the
// kernel picks one of them anyway.
pub fn Survey.is_untold(self, watched: Watched) -> Bool {
  @has_several_listeners()
    and @is_entry(watched)
    and watched.watchers.size >= 2
    and not @woke_together(watched.threads())
    and not @history.wakes_one_at_a_time(
      watched.threads(),
      if watched.invites_a_herd() { 3 } else { 2 },
    )
}

// Returns the untold listeners that could be hiding a herd. The kernel wakes just one watcher of
// any other.
pub fn Survey.doubtful_listeners(self) -> List<Watched> {
  @watched.filter(each => each.invites_a_herd() and @is_untold(each))
}

// Returns the listeners whose watchers are tested as one pool: those that woke together, and the
// untold ones that some job seemed to wake together. Between them they may have enough jobs.
fn Survey.herd_listeners(self) -> List<Watched> {
  @watched.filter(each => if not @is_untold(each) {
    @is_entry(each) and @woke_together(each.threads())
  } else if each.invites_a_herd() {
    @history.trials_together(each.threads()) > 0
  } else {
    @history.bursts(each.threads()) > 0
  })
}

// Returns a descriptor, and any others whose workers seem to wake together for jobs that missed its
// own, but got too few to make a group. Each copy of a service may have such a descriptor.
fn Survey.with_peers(self, watched: Watched, placed: Set<ThreadId>) -> List<Watched> {
  claim result.has(watched)
  claim every each in result { each == watched or not shares_a_thread(each, placed) }

  var pool: List<Watched> = [watched]
  if @history.missed_trials(@workers_of(pool)) == 0 { return pool }
  dispatchers = @dispatchers()
  for other in @watched {
    workers = other.threads_except(dispatchers)
    if not shares_a_thread(other, placed)
        and @history.bursts(workers) > 0
        and not @woke_together(workers)
        and not @history.share_a_job(workers, @workers_of(pool)) {
      pool.push(other)
    }
  }

  pool
}

// Makes a group of a descriptor's workers, and its peers' too if they all pass as one pool.
fn Survey.group_with_peers(
  self,
  watched: Watched,
  placed: Set<ThreadId>,
  candidates: [Watched],
) -> Group {
  proved require @woke_together(@workers_on(watched)) and @are_candidates(candidates)
  proved require every id in @workers_on(watched) { not placed.has(id) }

  claim is_founded(self, result) and spares_the_dispatcher(self, result)
  claim every id in @workers_on(watched) { result.members.has(id) }
  claim every id in result.members { not placed.has(id) }

  pool = @with_peers(watched, placed)
  workers = @workers_of(pool)
  prove every each in pool {
    every id in @workers_on(each) { not placed.has(id) }
  }

  if @woke_together(workers) { return @group_on(pool, workers, candidates) }
  @group_on([watched], watched.threads_except(@dispatchers()), candidates)
}

// Whether the jobs that missed a family's `responders` may have gone to its other threads, which
// had too few each to be seen to respond.
fn Survey.shares_jobs_out(self, family: [ThreadId], responders: [ThreadId]) -> Bool {
  seen = Set.of(responders)
  @history.missed_trials(responders) > 0
    and (@has_several_listeners() or @history.bursts(family.filter(id => not seen.has(id))) > 0)
}

fn Survey.has_every_listener(self, members: [ThreadId]) -> Bool {
  threads = Set.of(members)
  @watched.count(each => @is_entry(each) and shares_a_thread(each, threads)) == @entry.size
}

// Returns how many more needless wakeups a job could have than the trials show, in hundredths,
// because jobs are shared out. `groups` has each group's threads.
pub fn Survey.waste_untold(self, groups: [List<ThreadId>]) -> Size {
  if not @has_several_listeners() { return 0 }

  // A doubtful listener is due an equal share of the jobs, and each could wake all of its watchers.
  placed = Set.of(groups.flat_map(members => members))
  doubtful = @doubtful_listeners()
  due = 100 * doubtful.sum(each => each.watchers.size - 1) / @entry.size
  seen = doubtful
    .map(each => each.threads())
    .filter(threads => threads.all(id => placed.has(id)))
    .sum(threads => @history.woken_per_job(threads) * (threads.size - 1) / threads.size)

  // A group may have been charged its needed thread for jobs that never reached it.
  unsure =
    groups.count(members => not @has_every_listener(members) and @history.hides_misses(members))
  Size(max(due - seen, 0) + 100 * unsure)
}
