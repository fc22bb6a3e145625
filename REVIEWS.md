# Reviews

## 2027-01-07, of 205eb21
**No bug found.** The gaps below were seen in the built program. The tickets or NOTES.md allow each of
them, but they could hurt a user.

### What was tried
- 600 random recordings with losses, buffer starts, ties and times out of order, in chunks of 1 to
  100, against a separate model. Every answer matched.
- Three `analyze` commands at once on 1.4 million events, two of them on one trace, with nine random
  kills, pauses and restarts meanwhile. All three answers matched the model.
- Files that were cut short, doubled, linked or piped, or had CRLF, 200 KB lines or a quoted loss.
  Files that were replaced, overwritten, truncated or appended to in use, and a `DROP` while sending.
- 12 million events in chunks of a million (17 s), 10,000 traces, the largest pid and time, and
  100,000 to 500,000 short-lived tasks on a 128 MB server. Only the last didn't fit, and it said so.
- A worker that left in mid-report, a `PUT` that was cut off, two servers on one folder, a linked
  folder, and an earlier build's data.

No real kernel's recording was used, and the disk was never full.

### For the owner to decide, worst first
The inputs are ftrace's lines in short, with times in seconds.

1. **A stall that's wholly after a loss can vanish.** Task 7 is woken at 1.0, runs at 1.00001 and is
   preempted. Then come `CPU:0 [LOST 31 EVENTS]`, a wakeup of 7 at 2.0, and its switch-in at 2.5. It
   ran and slept during the loss, and both ends of its 500 ms wait were recorded. `--allow-lost` prints
   `left_out 0`, `inconsistencies 0 losses 1` and `task 7 count 1 worst 10000`. If 7 was running before
   the loss, the wait isn't measured either, but there's an inconsistency. If it was asleep, the wait
   is measured. Should a wakeup after a loss start a wait, whatever the task was before it?
2. **trace-cmd's notice of a loss is skipped.** With a wakeup of 7 at 1.0, `CPU:0 [31 EVENTS DROPPED]`,
   a wakeup at 2.0 and a switch-in at 2.00001, the file is accepted without the option, and shows a
   false stall: `worst 1000010000`. With `CPU:0 [EVENTS DROPPED]` and the option, it shows the same
   stall and `losses 0`. The tickets name only ftrace's and perf's own text, but trace-cmd is a common
   way to run ftrace. Its wording is from memory, since it wasn't at hand. Should that count as a loss?
3. **A false stall just before a loss's line** (the second question in NOTES.md). Task 7 is woken at
   1.0, and runs unseen on CPU 0. It's woken at 2.0 and runs at 2.00001 on CPU 1, and then CPU 0's loss
   is written. `--allow-lost` prints `worst 1000010000 at 1.000000`, for a wait that never happened.
4. **A real stall is left out for a loss on any CPU** (the first question in NOTES.md). A wakeup at 1.0
   and a switch-in at 2.0 on CPU 0, with `CPU:3 [LOST 1 EVENTS]` between them, give `left_out 1`, one
   inconsistency and no task. The ticket's "one trace" would give a wait of 1 s.
5. **A reused pid puts a stall under another program's name.** `db`, pid 7, waits 1 s and exits. `ls`
   gets pid 7 and waits 5 us. The answer is `task 7 count 2 worst 1000000000 at 1.000000 ls`.
6. **One newline in a task's name refuses the whole file,** even with `--allow-lost`: `line 3 has an
   event that can't be read`. `echo backup > /proc/$$/comm` gives a shell such a name. The ticket rules
   those names out, but README.md's limits and rule 11 don't mention it.
7. **A wait that never ends isn't shown.** A task that's woken at 1.00002, and still hasn't run when the
   file ends at 10.0, is in no line or count of the answer.
8. **Two recordings in one file are joined.** A wakeup at 1.00003 ends the first. After a second
   `# tracer: nop`, the task is woken at 60.0 and runs 10 us later. That shows as a 59 s stall.
9. **The server trusts whoever connects, and its own files.** Another connection added to a trace,
   reported an invented wait, which was counted, and dropped the trace, as README.md warns. A journal
   that was cut in half by hand still started, without its later confirmed chunks and reports. The only
   sign was a log line about 14 torn bytes.

## 2027-01-07, second review, of 091eb95
**One small bug found.** It shows only in perf's text with columns left out, and not with README.md's
commands. The gaps above are still open.

### Bug: a task's name in brackets refuses the file, if perf doesn't print pids
Input: what perf 6.1 prints for `perf script --ns -F comm,cpu,time,event,trace`, or for `-F -tid`, with
its padding shortened here. Run `analyze --trace z FILE` on it.

```
  swapper [002] 77.000000100: sched:sched_waking: comm=[TS_MAIN] pid=42 prio=120 target_cpu=002
  swapper [002] 77.000000350: sched:sched_switch: prev_comm=swapper/2 prev_pid=0 prev_prio=120 prev_state=R ==> next_comm=[TS_MAIN] next_pid=42 next_prio=120
[TS_MAIN] [002] 77.000005000: sched:sched_switch: prev_comm=[TS_MAIN] prev_pid=42 prev_prio=120 prev_state=S ==> next_comm=swapper/2 next_pid=0 next_prio=120
```

- **The right answer** is `events 3 left_out 0 chunks 1 inconsistencies 0`, and then
  `task 42 count 1 worst 250 at 77.000000100 [TS_MAIN]`. Rule 11 in NOTES.md says that a task's name
  never changes how a line is read. The same recording gives those numbers if the task is named
  `TS_MAIN`, or if perf prints pids.
- **The program** exits with 1: `line 3 has an event that can't be read`. So one such task refuses the
  whole recording. The name `pool [idle]` does the same.
- The rule also fails with `-F -cpu`, whose lines NOTES.md says are skipped. The file is rightly refused
  for having no events if the task is named `x1x`. If it's named `[1]`, the program exits with 0, and
  prints `events 1 left_out 0 chunks 1 inconsistencies 0`.

### What was tried
- A hand-built perf.data, printed by the real `perf script` in eleven ways, with and without a loss.
  The kernel's own recording still wasn't available.
- Nine runs on 480,000 events from a simulated scheduler, while the server's writes, syncs and reads
  were made to fail with ENOSPC, EDQUOT or EIO, with kills and restarts. Every answer matched the true
  waits. A server with a full disk answered queries, compared chunks, and went on once there was room.
  Those errors were injected, so no disk was really filled.
- Both quotas filled at once in 2 GB, and then a kill. All 10,000 traces were counted in 12 s.
- Servers of 128 to 512 MB, filled with states, histograms or inconsistencies, and given up to 40 large
  requests at once. None crashed. Requests were reset or refused as README.md says, and `DROP` made room.
- A report 150 s late, reports on a dropped trace whose name was reused, a `PUT` that took 140 s, 100 MB
  behind an `ERR differs`, a half-closed connection, `ERR busy`, and lines of 256 and 257 bytes.
- Odd trace names, file names and durations, read errors in the recording, and a full standard output.

### For the owner to decide, worst first
These go on from the list above.

10. **A recording of only some CPUs can show a false stall,** as `perf record -C 0` would make. Task 7
    is woken at 1.0 with `target_cpu=001`, and runs there unseen. It's woken at 9.0, and runs on CPU 0 at
    9.00001. The answer is `inconsistencies 0` and `worst 8000010000 at 1.000000`. Should README.md's
    limits say that every CPU has to be recorded?
11. **With the defaults, `analyze` gives up just before a silent worker's chunk is issued again.** The
    lease and the patience are both 60 s. With one worker paused and a healthy one idle, it exited with
    1 after 60 s: `no worker has finished the next chunk`. Run again 2 s later, it succeeded at once.
    Should the default patience be longer than the default lease?
