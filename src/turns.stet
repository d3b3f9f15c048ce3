// Judges a pool whose workers take turns to wait on the entry, as they do with an accept lock.
part of groups

// Returns the threads that rest on the entry. If none is seen to, those in poll or select are taken
// to.
fn Survey.resting_on_entry(self) -> Set<ThreadId> {
  watching = threads_of(@watched.filter(each => @is_entry(each)))
  if not watching.is_empty() { return watching }
  Set.of(@threads.keys().filter(id => @threads.get(id)?.wait == :poll))
}

// Returns the workers that take turns on the entry. There are none unless the turn was seen to
// move.
fn Survey.rota(self) -> List<ThreadId> {
  claim every id in result { not @is_dispatcher(id) }

  holders = @resting_on_entry()
  if not holders.has_any(@moved) { return [] }

  // In a large pool, many never get a turn. They wait on the same lock as those that did, or else
  // each on one of its own, and then they only show if jobs wake them.
  in_line = @moved.difference(holders).keys().filter_map(id => copy @threads.get(id))
  locks = Set.of(in_line.map(thread => (thread.wait, thread.argument)))
  waits = Set.of(in_line.map(thread => thread.wait))
  dispatchers = @dispatchers()
  @threads.filter_map((id, thread) => {
    is_worker = @moved.has(id)
      or locks.has((thread.wait, thread.argument))
      or (waits.has(thread.wait) and (@history.is_regular(id) or @history.responds([id])))
    if is_worker and not dispatchers.has(id) { some(id) } else { none }
  })
}

// Whether a group's waste is just that of passing on the turn, which wakes one at any size.
pub fn Survey.wakes_next_in_line(self, group: Group) -> Bool {
  group.members == @rota() and @history.needless_per_job(group.members) < 150
}
