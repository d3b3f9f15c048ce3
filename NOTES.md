# Notes

## Open questions about the spec
- **Which wakeup is needed?** The spec doesn't say. One thread of each group is taken to be needed
  for a job, and the rest are needless. A service that means to tell every worker of every job is
  reported too.
- **What is an overlapping job?** Here it's a job that's still running when its period ends, or one
  that somebody else sent during a period. Either discards the trial along with its control period.
- **What is a local socket?** A Unix stream socket, or a TCP port on the loopback address.

## Rules that must always hold
1. Nobody is blamed for wakeups that would have happened without the job.
2. A trial in which jobs overlapped never counts, and no job is sent while the last is running.
3. A descriptor is named as the cause only when its watchers really did wake together.
4. A pool that wakes for every job is found, and no thread is counted in two groups.
5. A projection agrees with what was measured, and never wastes more workers than the pool has.
6. Jobs go only to a local pipe or socket that the named service holds.
