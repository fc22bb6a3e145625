# Notes

## Open questions about the spec
None.

## Rules that must always hold
1. No worker gets a chunk before the previous chunk's ending states are recorded, and it gets
   exactly those states.
2. A chunk's results are counted once, however many times it was issued.
3. An event changes only the tasks that it names.
4. A switch to a task that wasn't runnable is reported as an inconsistency, and is never measured.
5. Every response time runs from a wakeup of a task to that task's next switch-in, and is never
   negative.
6. If a worker vanishes, its chunk is issued again.
7. A chunk or a report that the server has confirmed is still there after a crash.
8. A chunk that's sent again is called a retry only if its events are those that were added, and a
   true retry is never told that it differs. README.md has the one exception, for an earlier build's
   data.
9. A restart changes no trace's states, waiting chunks or results, however large it is.
10. When `analyze` succeeds, the trace holds just the recording's events, once each and in order,
    however often either end was stopped. That's apart from those it counts in `left_out`.
11. A task's name never changes how a line of a recording is read, but for the limits that README.md
    gives.
12. `WORST` gives a wait that was really counted for that task, as long as its worst in `TASKS`, also
    after a restart.
13. `analyze` accepts a file that lost events only with `--allow-lost`, and no wait that it has
    measured then overlaps a loss's gap. A wait that overlaps none is measured as if the loss's line
    weren't there.
14. If a file lost no events, `--allow-lost` changes nothing but the answer's `losses 0`.

## Other rules
- Every task starts unknown, so a switch to one that hasn't been seen is an inconsistency. A real
  trace will have a few of those at its start.
- A task is running after an inconsistent switch to it. No wakeup is made up for it.
- Tasks that had the same pid share a histogram. An exit ends any wait, so no response time spans two.
- The server trusts a worker's numbers, beyond the checks that README.md lists. So rules 4 and 5 hold
  only with a correct worker, such as the bundled one.
- A task that's woken twice before it runs is measured from the first wakeup.
- A wakeup of a running or preempted task changes nothing. The wait after a preemption isn't a
  response time.
- Events are replayed in the order given, whatever their times. A switch that's timed before its
  task's wakeup is the inconsistency `not_yet_woken`.
- Only the task that's switched to can be inconsistent. The one that leaves the CPU takes the state
  that the event gives it, and any wait that it had ends unmeasured.
- An exit or a `dead` switch removes a task from the states, but its histogram stays.
- Workers are served in the order that they asked, and traces take turns. A chunk is issued again at
  once if its worker disconnects or its report is refused, and there's no limit on its attempts.
- A worker may still report for ten minutes after its lease has expired. The first report is counted.
- A report on a dropped trace is refused, even if a new trace has taken its name.
- Every reissue is logged. So are a chunk's first 20 inconsistencies, and a count of the rest.
  `INCONSISTENCIES` has them all, even those that a crash or a failing disk kept out of the log.
- A chunk is refused for lack of memory if there's no room for it at any point as it arrives.
- A dropped trace stays on disk until the next snapshot, which a clean shutdown also takes. `DROP` is
  a write, so it's refused while the disk is full.
- A connection is closed after ten silent minutes between requests, or one in the middle of a request.
- The bundled worker never gives up. It reconnects after any failure, or two silent minutes from the
  server, and waits at most 5 s between attempts.
- `analyze` refuses a file for a bad event, or one that's timed in ticks, even if it's pid 0's or would
  be left out. So it does for a loss, without `--allow-lost`.
- A wakeup is left out only if its wait would otherwise be measured, and tasks keep their other states
  across a loss.
- A gap goes by the order of the lines, and not by their times. A wakeup that's left out still counts
  as its CPU's last event. If a loss's CPU can't be read, its gap starts where the analyzed events do.
- If a file has grown since an earlier run, so that a wait now overlaps a gap, its chunks may differ
  from those that were sent, and the name is then said to be taken.
- A line with no `[CPU]` isn't an event's line, so it's skipped. Only a line's first 64 KB are read.
- `analyze` ignores what's appended to its file after the check, and stops before sending a chunk
  whose events have changed.
- `analyze` says that the name is taken if the trace has a chunk that was counted before there were
  fingerprints, since it can't tell whose that is.
- `--patience` has to be more than 0s, and doesn't run while the file is being read. Comparing the
  chunk before one that's being tried again doesn't renew it.
- `analyze` connects again after 30 silent seconds, and waits at most 1 s between attempts.
