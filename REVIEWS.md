# Reviews

## 2027-01-07, of 205eb21
**No bug found.** The gaps below were seen in the built program. The tickets or NOTES.md allow each of
them, but they could hurt a user.

### What was tried
- 600 random recordings with losses, buffer starts, ties and times out of order, in chunks of 1 to
  100, against a separate model. Every answer matched.
- Three `analyze` commands at once on 1.4 million events, two of them on one trace, with nine random
  kills, pauses and restarts meanwhile. All three answers matched the model.
- Files that were cut short, doubled, linked or piped, or had CRLF, 200 KB lines or a quoted loss.
  Files that were replaced, overwritten, truncated or appended to in use, and a `DROP` while sending.
- 12 million events in chunks of a million (17 s), 10,000 traces, the largest pid and time, and
  100,000 to 500,000 short-lived tasks on a 128 MB server. Only the last didn't fit, and it said so.
- A worker that left in mid-report, a `PUT` that was cut off, two servers on one folder, a linked
  folder, and an earlier build's data.

No real kernel's recording was used, and the disk was never full.

### For the owner to decide, worst first
The inputs are ftrace's lines in short, with times in seconds.

1. **A stall that's wholly after a loss can vanish.** Task 7 is woken at 1.0, runs at 1.00001 and is
   preempted. Then come `CPU:0 [LOST 31 EVENTS]`, a wakeup of 7 at 2.0, and its switch-in at 2.5. It
   ran and slept during the loss, and both ends of its 500 ms wait were recorded. `--allow-lost` prints
   `left_out 0`, `inconsistencies 0 losses 1` and `task 7 count 1 worst 10000`. If 7 was running before
   the loss, the wait isn't measured either, but there's an inconsistency. If it was asleep, the wait
   is measured. Should a wakeup after a loss start a wait, whatever the task was before it?
2. **trace-cmd's notice of a loss is skipped.** With a wakeup of 7 at 1.0, `CPU:0 [31 EVENTS DROPPED]`,
   a wakeup at 2.0 and a switch-in at 2.00001, the file is accepted without the option, and shows a
   false stall: `worst 1000010000`. With `CPU:0 [EVENTS DROPPED]` and the option, it shows the same
   stall and `losses 0`. The tickets name only ftrace's and perf's own text, but trace-cmd is a common
   way to run ftrace. Its wording is from memory, since it wasn't at hand. Should that count as a loss?
3. **A false stall just before a loss's line** (the second question in NOTES.md). Task 7 is woken at
   1.0, and runs unseen on CPU 0. It's woken at 2.0 and runs at 2.00001 on CPU 1, and then CPU 0's loss
   is written. `--allow-lost` prints `worst 1000010000 at 1.000000`, for a wait that never happened.
4. **A real stall is left out for a loss on any CPU** (the first question in NOTES.md). A wakeup at 1.0
   and a switch-in at 2.0 on CPU 0, with `CPU:3 [LOST 1 EVENTS]` between them, give `left_out 1`, one
   inconsistency and no task. The ticket's "one trace" would give a wait of 1 s.
5. **A reused pid puts a stall under another program's name.** `db`, pid 7, waits 1 s and exits. `ls`
   gets pid 7 and waits 5 us. The answer is `task 7 count 2 worst 1000000000 at 1.000000 ls`.
6. **One newline in a task's name refuses the whole file,** even with `--allow-lost`: `line 3 has an
   event that can't be read`. `echo backup > /proc/$$/comm` gives a shell such a name. The ticket rules
   those names out, but README.md's limits and rule 11 don't mention it.
7. **A wait that never ends isn't shown.** A task that's woken at 1.00002, and still hasn't run when the
   file ends at 10.0, is in no line or count of the answer.
8. **Two recordings in one file are joined.** A wakeup at 1.00003 ends the first. After a second
   `# tracer: nop`, the task is woken at 60.0 and runs 10 us later. That shows as a 59 s stall.
9. **The server trusts whoever connects, and its own files.** Another connection added to a trace,
   reported an invented wait, which was counted, and dropped the trace, as README.md warns. A journal
   that was cut in half by hand still started, without its later confirmed chunks and reports. The only
   sign was a log line about 14 torn bytes.
