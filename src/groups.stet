// Finds the groups of threads that wake together, and what links each of them.
part listeners, turns, rules

import ./evidence { ThreadCount }
import ./history { History }
import ./measure { Measurement }
import ./trials { ThreadId }
import ./waits { Look, Thread, Wait }
import ./watchers { Object, Table, Watched, threads_of }

pub table Sleep | description: Str {
  epoll         | "in epoll_wait"
  input         | "in read or accept"
  poll          | "in poll or select"
  futex         | "on futexes"
  other         | "in other calls"
}

pub type Cause =
  | descriptors(List<Watched>)  // There's more than one if jobs are shared out among them.
  | suspects(List<Watched>)  // Their watchers woke together, but something else could explain it.
  | unseen(Sleep)  // No descriptor that /proc shows explains it.
  | too_few_jobs  // None of their listeners had enough jobs to be judged by itself.
  | turns  // They take turns to wait on the entry.

pub data Group { members: List<ThreadId>, cause: Cause }

// What's known of a service: how its threads woke, what they wait on, and where jobs come in.
// `threads` and `watched` have only threads that were measured.
pub data Survey {
  history: History,
  threads: Look,
  watched: List<Watched>,
  entry: List<Object>,
  moved: Set<ThreadId> = Set(),  // They were seen to swap waits while the service was at rest.
}

// Links the threads that were measured to what they wait on. `tables` has each process's
// descriptors.
pub fn Survey.of(measurement: Measurement, tables: Map<Int, Table>, entry: List<Object>) -> Survey {
  history = History.of(measurement.rounds)
  var threads = copy measurement.rest.threads
  threads.retain((id, _) => history.tracks.has(id))
  watched = watchers.find_watched(threads, tables)
  Survey { history, threads, watched, entry, moved: measurement.rounds.threads_moved() }
}

// Says that the thread stays on the entry, and that no other is seen to wait on the same listener.
spec fn Survey.watches_alone(self, id: ThreadId) -> Bool {
  not @moved.has(id)
    and (any watched in @watched { @entry.has(watched.object) and watched.threads().has(id) })
    and every watched in @watched {
      if @entry.has(watched.object) and watched.threads().has(id) {
        every watcher in watched.watchers { watcher.thread == id }
      }
    }
}

spec fn Survey.is_dispatcher(self, id: ThreadId) -> Bool {
  @watches_alone(id) and not @woke_together(@lone_watchers())
}

// Says that the kernel tells the thread of every job, or is taken to.
spec fn Survey.hears_of_every_job(self, id: ThreadId) -> Bool {
  if (any watched in @watched {
    @entry.has(watched.object) and not watched.watchers.is_empty()
  }) {
    any watched in @watched {
      @entry.has(watched.object) and any watcher in watched.watchers {
        watcher.thread == id and watcher.manner is :own_epoll
      }
    }
  } else {
    @threads.get(id)?.wait == :poll
  }
}

spec fn Survey.is_told_regular(self, id: ThreadId) -> Bool {
  @hears_of_every_job(id) and @history.tracks.get(id)?.baseline is not none
}

// What the counts have to show before any threads are blamed.
spec fn Survey.shows_a_herd(self, threads: [ThreadId]) -> Bool {
  @history.trials_that_woke_two(threads) >= 10 or any first in threads {
    any second in threads {
      first != second
        and @hears_of_every_job(first)
        and @hears_of_every_job(second)
        and @history.woke_for_one_job(first, second)
    }
  }
}

pub fn Survey.woke_together(self, threads: [ThreadId]) -> Bool {
  claim if result { threads.size >= 2 and @shows_a_herd(threads) }

  // A group's estimate is at least the threads that jobs need, so its waste can be projected.
  claim if result {
    if @history.needless_per_job(threads) returns needless { needless >= 0 }
  }

  // Two regulars that are told of every job are enough.
  claim result or every first in threads {
    every second in threads {
      first == second or not @is_told_regular(first) or not @is_told_regular(second)
    }
  }

  if evidence.wakes_together(@history.padded_samples(threads)) { return true }

  // A background can hide a small group from that test, however many trials there are. But two
  // threads that each wake for most jobs have to share some.
  regulars = threads.filter(thread => @history.is_regular(thread))
  prove every id in threads {
    if @is_told_regular(id) { regulars.has(id) }
  }

  prove regulars.size == threads.count(id => @history.tracks.get(id)?.baseline is not none)
  if regulars.size < 2 { return false }

  prove @history.trials_that_woke_two(regulars) <= @history.trials_that_woke_two(threads) by {
    prove every round in 0..@history.round_count {
      regulars.count(thread => @history.woke_more_in_trial(thread, round))
        <= threads.count(thread => @history.woke_more_in_trial(thread, round))
    }
  }

  // If each job goes to the one whose timer fired last, which would have slept through the trial,
  // they only seem to wake for most jobs. That has to be ruled out, unless nothing picks one.
  samples = @history.regulars_samples(regulars)
  if evidence.regulars_wake_together(samples, ThreadCount(regulars.size)) { return true }

  told = @told_of_every_job().intersection(Set.of(regulars))
  prove every id in threads {
    if @is_told_regular(id) { told.has(id) }
  }

  if told.size < 2 { return false }
  spec first = told.keys()[0]
  spec second = told.keys()[1]
  prove first != second and regulars.has(first) and regulars.has(second)
  prove threads.has(first) and threads.has(second)
  prove @hears_of_every_job(first) and @hears_of_every_job(second)
  proof history.regulars_share_a_job(@history, first, second)
  true
}

// Returns the threads that the kernel tells of each job without picking one. If nobody's seen to
// watch the entry, those in poll or select are taken to.
fn Survey.told_of_every_job(self) -> Set<ThreadId> {
  claim every id: ThreadId { result.has(id) == @hears_of_every_job(id) }

  watchers = @watched.filter(each => @is_entry(each)).flat_map(each => each.watchers)
  if watchers.is_empty() {
    return Set.of(@threads.keys().filter(id => @threads.get(id)?.wait == :poll))
  }

  Set.of(watchers.filter(each => each.manner is :own_epoll).map(each => each.thread))
}

pub fn Survey.is_entry(self, watched: Watched) -> Bool { @entry.has(watched.object) }

fn Survey.lone_watchers(self) -> List<ThreadId> {
  claim every id: ThreadId { result.has(id) == @watches_alone(id) }

  listeners = @watched.filter(each => @is_entry(each))
  alone = threads_of(listeners.filter(each => each.has_one_thread()))
  sharing = threads_of(listeners.filter(each => not each.has_one_thread()))
  alone.keys().filter(id => not sharing.has(id) and not @moved.has(id))
}

// Returns each listener's only watcher. Every job that comes in there has to pass through it, so
// its wakeup is needed. But a job comes in at just one, so there are none if they wake together.
pub fn Survey.dispatchers(self) -> Set<ThreadId> {
  claim every id: ThreadId { result.has(id) == @is_dispatcher(id) }

  alone = @lone_watchers()
  if @woke_together(alone) { Set() } else { Set.of(alone) }
}

// The watchers that a descriptor is judged by. A dispatcher wakes for every job whatever else it
// watches, so it says nothing about them.
spec fn Survey.workers_on(self, watched: Watched) -> [ThreadId] {
  watched.threads_except(@dispatchers())
}

fn shares_a_thread(watched: Watched, threads: Set<ThreadId>) -> Bool {
  claim result or every id in watched.threads() { not threads.has(id) }

  watched.watchers.any(watcher => threads.has(watcher.thread))
}

// Workers often share descriptors that never fire, such as a pipe that tells them to stop, and
// /proc doesn't say which one did. So waking together isn't enough to convict one. It must also
// be known to wake them all when a job arrives, or be the only thing that they wait on.
fn Survey.is_convicted(self, watched: Watched) -> Bool {
  members = Set.of(watched.threads_except(@dispatchers()))
  (@is_entry(watched) and watched.invites_a_herd())
    or @watched.count(other => shares_a_thread(other, members)) == 1
}

// Says that a group woke together, and that so did the workers on any descriptor that it names. If
// it names none, no such descriptor has two of its threads.
spec fn is_founded(survey: Survey, group: Group) -> Bool {
  survey.woke_together(group.members) and match group.cause {
    :descriptors(causes) => not causes.is_empty() and every watched in causes {
      survey.woke_together(survey.workers_on(watched))
        and every id in survey.workers_on(watched) { group.members.has(id) }
    }
    :suspects(suspects) => every watched in suspects {
      survey.woke_together(survey.workers_on(watched))
    }
    :unseen(_) | :too_few_jobs | :turns => every watched in survey.watched {
      if survey.woke_together(survey.workers_on(watched)) {
        watched.watchers.count(watcher => group.members.has(watcher.thread)) < 2
      }
    }
  }
}

// Returns the watchers of any of the descriptors, apart from a dispatcher.
fn Survey.workers_of(self, pool: [Watched]) -> List<ThreadId> {
  claim every id: ThreadId {
    result.has(id) == any watched in pool { @workers_on(watched).has(id) }
  }

  claim every id in result { not @is_dispatcher(id) }

  dispatchers = @dispatchers()
  threads_of(pool).keys().filter(id => not dispatchers.has(id))
}

// Says that these are all of the descriptors whose workers woke together.
spec fn Survey.are_candidates(self, candidates: [Watched]) -> Bool {
  (every candidate in candidates { @woke_together(@workers_on(candidate)) })
    and every watched in @watched {
      if @woke_together(@workers_on(watched)) { candidates.has(watched) }
    }
}

// Makes one group of the workers on some descriptors, among which jobs are shared out. Each is
// still judged by its own workers.
fn Survey.group_on(self, pool: [Watched], members: [ThreadId], candidates: [Watched]) -> Group {
  proved require @woke_together(members) and @are_candidates(candidates)
  proved require every watched in pool {
    every id in @workers_on(watched) { members.has(id) }
  }

  claim is_founded(self, result) and result.members == members

  causes = pool.filter(each => candidates.has(each) and @is_convicted(each))
  if not causes.is_empty() { return Group { members, cause: :descriptors(causes) } }
  member_set = Set.of(members)
  suspects = candidates.filter(each => shares_a_thread(each, member_set))
  prove every watched in candidates {
    suspects.has(watched) or watched.watchers.count(watcher => members.has(watcher.thread)) == 0
  }

  Group { members, cause: if suspects.is_empty() { :too_few_jobs } else { :suspects(suspects) } }
}

table sleep_of(wait: Wait) -> Sleep {
  :epoll(_)             => :epoll
  :input(_)             => :input
  :poll                 => :poll
  :futex                => :futex
  :running or :other(_) => :other
}

// Returns the threads whose usual sleep this is, apart from a dispatcher.
fn Survey.sleepers(self, sleep: Sleep) -> List<ThreadId> {
  claim result.all_distinct(id => id)
  claim every id: ThreadId {
    result.has(id)
      == (@threads.get(id) is some(thread)
        and sleep_of(thread.wait) == sleep
        and not @is_dispatcher(id))
  }

  dispatchers = @dispatchers()
  @threads.filter_map(
    (id, thread) => if sleep_of(thread.wait) == sleep and not dispatchers.has(id) {
      some(id)
    } else {
      none
    }
  )
}

// Makes a group of threads that weren't found by a descriptor. They may still share one, such as
// one whose other watchers went to an earlier group. If not, they have `link` as their cause.
fn Survey.group_of(self, members: [ThreadId], take link: Cause) -> Group {
  proved require @woke_together(members)
  proved require link is :unseen(_) | :turns

  claim is_founded(self, result) and result.members == members

  member_set = Set.of(members)
  dispatchers = @dispatchers()
  suspects = @watched.filter(
    each => each.watchers.count(watcher => member_set.has(watcher.thread)) >= 2
      and @woke_together(each.threads_except(dispatchers))
  )

  Group { members, cause: if suspects.is_empty() { link } else { :suspects(suspects) } }
}

// Looks for a group among the threads that sleep in one way and aren't in a group yet.
fn Survey.unlinked_group(self, sleep: Sleep, placed: Set<ThreadId>) -> Group? {
  claim if result is some(group) {
    is_founded(self, group)
      and group.members.size >= 2
      and group.members.all_distinct(id => id)
      and every id in group.members { @sleepers(sleep).has(id) and not placed.has(id) }
  }

  claim if result is none and @woke_together(@sleepers(sleep)) {
    any id in @sleepers(sleep) { placed.has(id) }
  }

  // All of them are tested first. Picking the responders first would favor threads that chance
  // had woken in trials.
  family = @sleepers(sleep).filter(id => not placed.has(id))
  if not @woke_together(family) { return none }
  prove family.all_distinct(id => id)
  responders = family.filter(id => @history.is_regular(id) or @history.responds([id]))
  if @woke_together(responders) and not @shares_jobs_out(family, responders) {
    return @group_of(responders, :unseen(sleep))
  }

  // If each job wakes a different few of a large pool, not all of them stand out by themselves.
  members = family.filter(id => @history.woken_per_job([id]) > 0)
  prove members.all_distinct(id => id)
  @group_of(if @woke_together(members) { members } else { family }, :unseen(sleep))
}

spec fn is_in_a_group(id: ThreadId, groups: [Group]) -> Bool {
  any group in groups { group.members.has(id) }
}

pub fn members_of(groups: [Group]) -> Set<ThreadId> {
  claim every id: ThreadId { result.has(id) == is_in_a_group(id, groups) }

  Set.of(groups.flat_map(group => group.members))
}

spec fn are_apart(groups: [Group]) -> Bool {
  every at, group in groups {
    every earlier in 0..at {
      every id in group.members { not groups[earlier].members.has(id) }
    }
  }
}

spec fn reaches(groups: [Group], threads: [ThreadId]) -> Bool {
  any id in threads { is_in_a_group(id, groups) }
}

spec fn spares_the_dispatcher(survey: Survey, group: Group) -> Bool {
  every id in group.members { not survey.is_dispatcher(id) }
}

// Returns the group of the workers that take turns on the entry, and that of its listeners' other
// watchers, if they woke together.
fn Survey.entry_groups(self, candidates: [Watched]) -> List<Group> {
  proved require @are_candidates(candidates)

  claim every group in result {
    is_founded(self, group) and spares_the_dispatcher(self, group)
  }

  claim are_apart(result)

  var groups = List<Group>(), placed = Set<ThreadId>()
  rota = @rota()
  if @woke_together(rota) {
    groups.push(@group_of(rota, :turns))
    placed.extend(rota)
  }

  listeners = @herd_listeners().filter(each => not shares_a_thread(each, placed))
  workers = @workers_of(listeners)
  prove every each in listeners {
    every id in @workers_on(each) { not placed.has(id) }
  }

  prove every id in workers { not placed.has(id) }
  if @woke_together(workers) { groups.push(@group_on(listeners, workers, candidates)) }
  groups
}

pub fn Survey.find_groups(self) -> List<Group> {
  claim every group in result { is_founded(self, group) }
  claim every group in result { spares_the_dispatcher(self, group) }

  // No thread is in two groups.
  claim are_apart(result)

  // Watchers or sleepers that woke together are never passed over. They may be split among groups.
  claim every watched in @watched {
    if @woke_together(@workers_on(watched)) { reaches(result, @workers_on(watched)) }
  }

  claim every sleep: Sleep {
    if @woke_together(@sleepers(sleep)) { reaches(result, @sleepers(sleep)) }
  }

  // The job's own descriptor has the first claim on a thread. After that, a descriptor with fewer
  // watchers explains more than one that the whole service shares.
  dispatchers = @dispatchers()
  candidates = @watched
    .sorted_by(watched => (not @is_entry(watched), watched.watchers.size))
    .filter(watched => @woke_together(watched.threads_except(dispatchers)))

  var groups = @entry_groups(candidates)
  var placed = members_of(groups)
  for at, watched in candidates {
    // Both loops keep the claims true of the groups so far, and never lose a group.
    invariant every group in groups { is_founded(self, group) }
    invariant are_apart(groups)
    invariant every id: ThreadId { placed.has(id) == is_in_a_group(id, groups) }
    invariant every group in groups { spares_the_dispatcher(self, group) }
    invariant every done in candidates[..at] { reaches(groups, @workers_on(done)) }

    workers = watched.threads_except(dispatchers)
    if workers.any(id => placed.has(id)) { continue }
    spec earlier = groups
    spec member = workers[0]
    group = @group_with_peers(watched, placed, candidates)
    placed.extend(group.members)
    groups.push(group)
    prove is_in_a_group(member, groups)
    prove every id: ThreadId {
      if is_in_a_group(id, earlier) { is_in_a_group(id, groups) }
    }
  }

  spec linked = groups
  for at, sleep in Sleep.all {
    invariant every group in groups { is_founded(self, group) }
    invariant every group in groups { spares_the_dispatcher(self, group) }
    invariant are_apart(groups) and linked.size <= groups.size
    invariant every id: ThreadId {
      if is_in_a_group(id, linked) { is_in_a_group(id, groups) }
    }

    invariant every group in groups {
      every id in group.members {
        placed.has(id) or (@threads.get(id) is some(thread) and Int(sleep_of(thread.wait)) < at)
      }
    }

    invariant every done: Sleep {
      if Int(done) < at and @woke_together(@sleepers(done)) { reaches(groups, @sleepers(done)) }
    }

    spec earlier = groups
    if @unlinked_group(sleep, placed) is some(group) {
      spec member = group.members[0]
      groups.push(group)
      prove is_in_a_group(member, groups) and @sleepers(sleep).has(member)
      prove every id: ThreadId {
        if is_in_a_group(id, earlier) { is_in_a_group(id, groups) }
      }
    }

    prove if @woke_together(@sleepers(sleep)) { reaches(groups, @sleepers(sleep)) }
  }

  groups
}

spec fn Survey.may_sleep(self, id: ThreadId, sleep: Sleep) -> Bool {
  @threads.get(id) is some(thread)
    and (thread.wait is :running or sleep_of(thread.wait) == sleep)
    and not @is_dispatcher(id)
}

spec fn Survey.may_listen(self, id: ThreadId) -> Bool {
  @threads.get(id) is some(thread) and (thread.wait is :running or @is_dispatcher(id))
}

// Says that two workers share a descriptor or may sleep in the same way, or that two threads may
// both watch the entry.
spec fn Survey.are_linked(self, first: ThreadId, second: ThreadId) -> Bool {
  (any watched in @watched {
    @workers_on(watched).has(first) and @workers_on(watched).has(second)
  })
    or (any sleep: Sleep { @may_sleep(first, sleep) and @may_sleep(second, sleep) })
    or (@may_listen(first) and @may_listen(second))
}

// Says that the thread shares the entry with others, and that the kernel picks one for each job.
spec fn Survey.takes_turns(self, id: ThreadId) -> Bool {
  any watched in @watched {
    @entry.has(watched.object)
      and watched.watchers.size >= 2
      and watched.threads().has(id)
      and every watcher in watched.watchers { watcher.manner is :exclusive | :blocking }
  }
}

// Says that the thread woke in every trial. If it takes turns, it also has to have slept through a
// control period, or a timer is the likelier reason.
spec fn Survey.always_woke(self, id: ThreadId) -> Bool {
  @history.always_woke(id, quiet: Int(@takes_turns(id)))
}

pub spec fn Survey.has_two_that_always_woke(self) -> Bool {
  any first: ThreadId {
    any second: ThreadId {
      first != second
        and @are_linked(first, second)
        and @always_woke(first)
        and @always_woke(second)
    }
  }
}

pub spec fn Survey.has_two_that_seldom_rested(self) -> Bool {
  any first: ThreadId {
    any second: ThreadId {
      first != second
        and @are_linked(first, second)
        and @history.seldom_rested(first)
        and @history.seldom_rested(second)
    }
  }
}

// Returns the threads that may sleep in one way, apart from a dispatcher. A timer with much to do
// can leave a worker with no usual wait, so it could belong with any of the others.
fn Survey.possible_sleepers(self, sleep: Sleep) -> List<ThreadId> {
  claim every id: ThreadId { result.has(id) == @may_sleep(id, sleep) }

  dispatchers = @dispatchers()
  @threads.filter_map((id, thread) => {
    may_sleep = thread.wait is :running or sleep_of(thread.wait) == sleep
    if may_sleep and not dispatchers.has(id) { some(id) } else { none }
  })
}

// Returns any dispatcher, and the threads with no usual wait. One of those could watch the entry
// unseen, and the dispatcher would then be just the other half of a pair.
fn Survey.possible_listeners(self) -> List<ThreadId> {
  claim every id: ThreadId { result.has(id) == @may_listen(id) }

  dispatchers = @dispatchers()
  @threads.filter_map((id, thread) => if thread.wait is :running or dispatchers.has(id) {
    some(id)
  } else {
    none
  })
}

// Returns every set of threads that has to be looked at before a service is cleared.
pub fn Survey.sets(self) -> List<List<ThreadId>> {
  claim every watched in @watched { result.has(@workers_on(watched)) }
  claim every sleep: Sleep { result.has(@possible_sleepers(sleep)) }
  claim result.has(@rota())
  claim every first: ThreadId {
    every second: ThreadId {
      if @are_linked(first, second) {
        any set in result { set.has(first) and set.has(second) }
      }
    }
  }

  dispatchers = @dispatchers()
  var sets = @watched.map(watched => watched.threads_except(dispatchers))
  sets.append(Sleep.all.map(sleep => @possible_sleepers(sleep)))
  sets.push(@possible_listeners())
  sets.push(@rota())
  sets
}

// Whether some set has two of these threads.
fn Survey.has_two_of(self, threads: Set<ThreadId>) -> Bool {
  claim result or every first in threads {
    every second in threads { first == second or not @are_linked(first, second) }
  }

  @sets().any(set => set.count(id => threads.has(id)) >= 2)
}

// Whether some set has two threads with fast timers. A job's wakeup can take the place of a
// timer's and add no sleep, so the counts can't clear them.
pub fn Survey.is_masked(self) -> Bool {
  claim if @has_two_that_seldom_rested() { result }

  timed = Set.of(@history.tracks.keys().filter(id => @history.has_fast_timer(id)))
  prove every id: ThreadId { timed.has(id) == @history.seldom_rested(id) }
  @has_two_of(timed)
}

// Returns the watchers of an entry that wakes just one of them for each job.
fn Survey.turn_takers(self) -> Set<ThreadId> {
  claim every id: ThreadId { result.has(id) == @takes_turns(id) }

  entries = @watched.filter(
    each => @is_entry(each)
      and each.watchers.size >= 2
      and each.watchers.all(watcher => not watcher.manner.invites_a_herd)
  )

  Set.of(entries.flat_map(each => each.threads()))
}

// Returns the threads that every job may have woken. A fast timer is no excuse, since one is enough
// to hide half of a pair, unless the kernel picks just one of them for each job.
fn Survey.always_woken(self) -> Set<ThreadId> {
  claim every id: ThreadId { result.has(id) == @always_woke(id) }

  takers = @turn_takers()
  Set.of(
    @history.tracks.keys()
      .filter(id => @history.woke_in_every_trial(id, quiet: Int(takers.has(id))))
  )
}

// Whether there's evidence against a group in every set.
pub fn Survey.rules_out_groups(self) -> Bool {
  claim if result { not @has_two_that_always_woke() }

  not @has_two_of(@always_woken()) and @sets().all(set => @history.rules_out_a_group(set))
}

// Says that if every job may have woken two of a set that are in no group, `uncleared` has all of
// the set that's in none.
spec fn Survey.covers_masked_pairs(
  self,
  uncleared: Set<ThreadId>,
  set: [ThreadId],
  placed: Set<ThreadId>,
) -> Bool {
  set.count(
    id => not placed.has(id) and (@history.always_woke(id, 0) or @history.seldom_rested(id))
  ) < 2 or every id in set { placed.has(id) or uncleared.has(id) }
}

// Returns the threads outside the groups that could still be waking needlessly. `placed` has the
// groups' threads.
pub fn Survey.uncleared_beside(self, placed: Set<ThreadId>) -> Set<ThreadId> {
  claim every id in result { not placed.has(id) }
  claim every set in @sets() { @covers_masked_pairs(result, set, placed) }

  var uncleared = Set<ThreadId>()
  sets = @sets()
  for at, set in sets {
    invariant every id in uncleared { not placed.has(id) }
    invariant every done in sets[..at] { @covers_masked_pairs(uncleared, done, placed) }

    others = set.filter(id => not placed.has(id))
    masked = others.filter(id => @history.may_wake_for_every_job(id))
    prove masked.size == set.count(
      id => not placed.has(id) and (@history.always_woke(id, 0) or @history.seldom_rested(id))
    )
    if masked.size >= 2
        or @history.bursts(others) >= evidence.min_bursts
        or not @history.rules_out_a_group(others) {
      uncleared.extend(others)
    } else if others.size < set.size {
      // One thread is no group, but it may belong to one in its set. If it's seen to wake for jobs,
      // then it wasn't the background that kept it out.
      uncleared.extend(
        masked.filter(id => not @history.is_regular(id) and not @history.responds([id]))
      )
    }
  }

  uncleared
}
