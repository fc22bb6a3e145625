# Notes

## Open questions about the spec
None.

## Rules that must always hold
1. No worker gets a chunk before the previous chunk's ending states are recorded, and it gets
   exactly those states.
2. If a worker vanishes, its chunk is issued again. A chunk's results are counted once, however many
   times it was issued.
3. An event changes only the tasks that it names.
4. Every response time runs from a wakeup of a task to that task's next switch-in, and is never
   negative. A switch to a task that wasn't runnable is reported as an inconsistency, and is never
   measured. This needs a correct worker, such as the bundled one.
5. `WORST` gives a wait that was really counted for that task, as long as its worst in `TASKS`.
6. No crash or restart loses a chunk or a report that the server has confirmed, or changes a trace's
   states, waiting chunks or results, however large it is.
7. A chunk that's sent again is called a retry only if its events are those that were added, and a
   true retry is never told that it differs. README.md has the one exception, for an earlier build's
   data.
8. When `analyze` succeeds, the trace holds just the recording's events, once each and in order,
   however often either end was stopped. That's apart from those it counts in `left_out`.
9. A task's name never changes how a line of a recording is read, but for the limits that README.md
   gives.
10. `analyze` accepts a file that lost events only with `--allow-lost`, and no wait that it has
    measured then overlaps a loss's gap. A wait that overlaps none is measured as if the loss's line
    weren't there, so with no losses the option only adds `losses 0` to the answer.

## Other rules
### Replaying
- Every task starts unknown, so a real trace will have a few inconsistencies at its start. Only the
  task that's switched to can be inconsistent, and never the one that leaves the CPU.
- Events are replayed in the order given, whatever their times. A switch that's timed before its
  task's wakeup is the inconsistency `not_yet_woken`.

### The server and its workers
- Workers are served in the order that they asked, and traces take turns. A chunk is issued again at
  once if its worker disconnects or its report is refused, and there's no limit on its attempts.
- A worker may still report for ten minutes after its lease has expired. The first report is counted.
- Every reissue is logged. So are a chunk's first 20 inconsistencies, and a count of the rest.
  `INCONSISTENCIES` has them all, even those that a crash or a failing disk kept out of the log.
- A chunk is refused for lack of memory if there's no room for it at any point as it arrives.
- A dropped trace stays on disk until the next snapshot, which a clean shutdown also takes. `DROP` is
  a write, so it's refused while the disk is full.
- A connection is closed after ten silent minutes between requests, or one in the middle of a request.
- The bundled worker never gives up. It reconnects after any failure, or two silent minutes from the
  server, and waits at most 5 s between attempts.

### `analyze`
- A line with no `[CPU]` isn't an event's line, so it's skipped. Only a line's first 64 KB are read.
- A bad event, or one that's timed in ticks, refuses the file even if it's pid 0's or would be left
  out. Without `--allow-lost`, so does a loss among the events that would be left out.
- A gap goes by the order of the lines, and not by their times. A wakeup that's left out still counts
  as its CPU's last event. If a loss's CPU can't be read, its gap starts where the analyzed events do.
- A wakeup is left out for a gap only if its wait would otherwise be measured, and tasks keep their
  other states across a loss.
- What's appended to the file after the check is ignored. A later run reads it, and if a wait then
  overlaps a gap, the chunks may differ from those that were sent, and the name is said to be taken.
- `--patience` has to be more than 0s, and doesn't run while the file is being read. Comparing the
  chunk before one that's being tried again doesn't renew it.
- It connects again after 30 silent seconds, and waits at most 1 s between attempts.
