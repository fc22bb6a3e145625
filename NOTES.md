# Notes

## Open questions about the spec
- **What is a task's state before chunk 0?** The spec doesn't say, and to assume one would be a
  guess. So every task starts unknown, and a switch to a task that hasn't been seen is an
  inconsistency. A real trace will have a few of those at its start.
- **What is a task's state after an inconsistent switch?** It's running, since the event says so.
  No wakeup is made up for it, and no response time is counted.
- **Is a reused pid the same task?** An exit ends any wait, so no response time spans two tasks. But
  histograms are kept by pid, so two tasks that had the same one share a histogram.

## Rules that must always hold
1. No worker gets a chunk before the previous chunk's ending states are recorded, and it gets
   exactly those states.
2. A chunk's results are counted once, however many times it was issued.
3. An event changes only the tasks that it names.
4. A switch to a task that wasn't runnable is reported as an inconsistency, and is never measured.
5. Every response time runs from a wakeup of a task to that task's next switch-in, and is never
   negative.
6. If a worker vanishes, its chunk is issued again.
7. A chunk or a report that the server has confirmed is still there after a crash.
