# chunkd
chunkd finds out how long each task on a Linux machine had to wait for a CPU. You give it a
recording of the kernel's scheduler events, from ftrace or perf, and it tells you each task's worst
wait and when that began. A *wait*, or response time, runs from the wakeup of a sleeping task until
the task next runs. The time that a task spends preempted isn't counted.

The program has three commands. `analyze` cuts a recording into chunks, sends them to a server and
prints the results. `serve` is that server, which keeps each recording under a name, as a *trace*.
`work` is a worker, which takes chunks from the server and replays them to measure the waits.

**No real kernel's recording has been tried.** The example below and the tests' recordings were all
written by hand or generated.

## Trying it
Run these commands in bash, at the top of a fresh checkout. They don't need root.

```bash
stet build
tmp/main serve --listen 127.0.0.1:7400 --data data &
sleep 1
tmp/main work --server 127.0.0.1:7400 &
tmp/main analyze --server 127.0.0.1:7400 --trace demo examples/browser.txt
```

The first time, the server warns that it's starting with no data. It says that it's listening, and
then `analyze` prints this:

```
events 9 left_out 0 chunks 1 inconsistencies 0
task 9 count 1 worst 300000 at 100.000100 kworker/0:1
task 7 count 2 worst 50000 at 100.000010 Web Content
```

The first line says how many events were analyzed, how many were left out, how many chunks they
made, and how many inconsistencies they had. An *inconsistency* is a switch to a task that wasn't
known to be runnable, which is reported and not measured.

Each measured task then has a line, worst first. Here task 7, whose name is `Web Content`, waited
twice. Its worst wait took 50,000 nanoseconds, and began with a wakeup at 100.000010, so you can
search the file for that time to find the spike. A name is shown with `?` for each byte that isn't
printable ASCII.

When you're done, `kill %1 %2` stops the server and the worker. The trace stays in the folder
`data`.

## Analyzing your own recording
Making a recording does need root. This records ten seconds with ftrace:

```bash
cd /sys/kernel/tracing
echo 0 > tracing_on
echo mono > trace_clock
echo 65536 > buffer_size_kb
echo sched_waking sched_wakeup sched_wakeup_new sched_switch sched_process_exit > set_event
echo 1 > tracing_on; sleep 10; echo 0 > tracing_on
cat trace > ~/boot.txt
```

This does the same with perf:

```bash
perf record -a -e sched:sched_waking,sched:sched_wakeup,sched:sched_wakeup_new \
  -e sched:sched_switch,sched:sched_process_exit -- sleep 10
perf script --ns --show-lost-events > ~/boot.txt
```

Without `--show-lost-events`, perf's text doesn't show that events were lost. Pass the file to
`analyze` as above, with a new name after `--trace`. If an option is bad, it exits with 2. After any
other failure it exits with 1, and prints only its reason, on standard error.

### What is read
The five events above are read, and other lines are skipped, as are wakeups and exits of
pid 0. A `prev_state` of `R` or `R+` is preempted, `X` or `Z` is dead, and any other is sleeping. The
events before the last `##### CPU 3 buffer started ####` are left out, since others among them were
overwritten. Before anything is sent, a file is refused if one of the five can't be read or has a time
with no decimal point, a line says that events were lost and there's no `--allow-lost`, or no events
are left.

### Lost events
With `--allow-lost`, the events before and after a line that says that some were lost
are analyzed as one trace. The answer's first line then ends with `losses N`, which counts all such
lines in the file, and may be 0. Unless it is, the recording is incomplete, and may hide a worse wait.
The lines are ftrace's `CPU:0 [LOST 31 EVENTS]` and trace-cmd's `CPU:0 [31 EVENTS DROPPED]`, with or
without the count, and perf's `PERF_RECORD_LOST`.

A CPU only writes such a line once it can record again. So a loss's *gap* runs from just after that
CPU's last event before the line, up to the line. Skipped lines aren't events. If the CPU has had none,
the gap starts where the analyzed events do.

No wait is measured if any part of it is in a gap, on any CPU, since the task may have run unseen.
So true waits go with the false ones, and a real stall may be among them. Such a wait's wakeups from
before the line are left out, and counted in `left_out`. If the task is woken again after the line,
it's measured from there. Otherwise its switch-in is an inconsistency, and `INCONSISTENCIES` gives
its time, so that you can look at it in the file.

### Sending, and trying again
`--chunk` sets how many events go in a chunk, from 1 to 1,000,000, and is 100,000 by default. Run
the same command again to carry on where it stopped. If the trace holds anything but this file's
first chunks, nothing is added, and the name is said to be taken. `analyze` tries again while the
server is full, unavailable, busy or away, and waits until every chunk is counted. It stops if it
finds its trace dropped, or when `--patience`, by default 150s, passes with no chunk added, compared
or counted. Keep that longer than the server's `--lease`, or it may give up before a silent worker's
chunk is issued again. The default outlasts two default leases.

### What the answer can get wrong
- Every CPU has to be recorded. Otherwise a task that ran unseen can show a false stall.
- Two recordings in one file are joined, so a wakeup at the end of the first can show a false stall.
- Only a loss that has a line is known. If the recording ends before a CPU can write one, a wait near
  the end can still be too long.
- A wait that's still open when the file ends isn't shown.
- The first wait after a loss is missed if its task was running or preempted before the loss.
- Tasks that had the same pid share one line, under the last name, and one histogram.

### Limits
- The fields have to be as the kernel writes them, as in `comm=sshd pid=7 prio=120`. A perf whose
  plugin shortens them to `sshd:7 [120]` makes a file that's refused.
- A newline in a task's name splits its event's line, which can refuse the file.
- A task's name may have 15 bytes, and a pid is at most 4,194,304. A time is in seconds, with one to
  nine decimals, and at most 9223372036.854775807. So a `trace_clock` that counts ticks or cycles, such
  as `counter` or `x86-tsc`, makes a file that's refused.
- perf's text needs its CPUs and times, and may leave out its pids. With neither pids nor CPUs, a name
  such as `x [1]` can't be told from `x` on CPU 1, nor `x [y]` from `x` on a CPU that can't be read. So
  such a file may be accepted, or refused for one line, though it has no events.
- The file has to be a plain one, and not a pipe. It's read three times: to check it, to send it, and
  to compare the trace with it once the results are in. If it lost events, the check reads it up to
  twice more.
- The file can be of any size. `analyze` keeps two chunks, each task's name and results, and 32 bytes
  for each chunk. Sending 12.6 million events took 15 s and 15 MB for 1,000 tasks, and 48 s and 730 MB
  for four million tasks in chunks of a million. It also keeps each loss, and at worst each wait that
  overlaps a gap. With 4,000 of those, the first run took 21 s, and with 4.2 million, 28 s and 145 MB.
  A task's waits that are left out one after another take the room of one.
- A chunk has to fit in the server's memory. If `analyze` gives up on `ERR unavailable`, try smaller
  ones.
- Don't drop a trace while it's being sent. A `PUT` has only the trace's name, so `analyze` may make
  the trace anew, or add to another that has taken the name and reached just the same length. It then
  exits with 1, and that trace may need dropping again.

## Running the server and its workers
A task's state at the start of a chunk is whatever the chunk before it left. So the server releases
a chunk only when the one before it has reported its ending task states, and those go with it. One
trace's chunks therefore run in turn, and a pool of workers speeds up several traces. The server
merges the workers' response times into a histogram for each task, which can be queried while the
run goes on. Chunks and results survive a restart.

If a worker vanishes, its chunk is issued again. That also happens if the worker hasn't reported
within its *lease* of 60 s. To change the lease, pass a time of at least 1s, as in `serve --lease 5m`.

There's no sign-in, so anyone who can connect can read, drop or report on any trace. Listen on a
trusted network.

A line may have 256 bytes, a chunk a million events, and a trace's name 64 letters, digits, dots,
dashes or underscores. A pid is at most 4,194,304. The server holds up to 10,000 traces and 10
million waiting events, all in memory. Allow it 2 GB for those, and more for millions of tasks.

The server's memory limit is `STET_MEMORY`, as in `STET_MEMORY=2G`, or else the container's or the
machine's. Results stay until their trace is dropped. A chunk that would take the data past about
60% of the limit gets `ERR unavailable`, and so does every report from 70%. `DROP` and queries still
work, and the run goes on once there's room. A request that needs more memory than is left has its
connection reset, as can happen when many of the largest come at once.

## The protocol
You only need the protocol to query a trace yourself, or to write your own sender or worker. With
the server and the worker from the first example running, this sends a trace of two chunks from
bash:

```bash
exec 3<> /dev/tcp/127.0.0.1/7400
printf 'PUT boot 0\nwakeup 100 7\nEND\n' >&3
printf 'PUT boot 1\nswitch 150 0 preempted 7\nEND\n' >&3
sleep 1
printf 'STATUS boot\nHISTOGRAM boot 7\n' >&3
head -n 6 <&3
```

Task 7 was woken in one chunk and ran 50 ns later in the next, so the server replies:

```
OK
OK
OK done 2 of 2 inconsistencies 0
OK
bucket 32 63 1
END
```

Requests and replies are lines of text over TCP. A message with a body ends with the line `END`.
Times are in nanoseconds.

| Request | Reply |
|-|-|
| `PUT trace n`, events, `END` | `OK`, once it's on disk. Chunks are numbered from 0, and added in order |
| `STATUS trace` | `OK done COUNTED of ADDED inconsistencies COUNT` |
| `TASKS trace` | `OK`, `task PID count COUNT worst TIME` for each measured task, worst first, `END` |
| `WORST trace` | `OK`, `response PID WOKEN_AT RUNNING_AT` for each task's worst wait in the order of `TASKS`, `END` |
| `HISTOGRAM trace pid` | `OK`, `bucket LOWEST HIGHEST COUNT` for each bucket that isn't empty, `END` |
| `INCONSISTENCIES trace [skip]` | `OK`, up to 10,000 inconsistencies after the first `skip`, `END` |
| `DROP trace` | `OK`. The trace's chunks and results are deleted |
| `TAKE` | `CHUNK trace n`, starting states, events, `END`. Or `NONE`, after 30 s with no work |
| `REPORT`, ending states, findings, `END` | `OK`, once it's on disk. It must be the next request after a `CHUNK` |

| Line | Forms |
|-|-|
| An event | `wakeup TIME PID`, `exit TIME PID`, or `switch TIME FROM HOW TO`. HOW says how FROM left the CPU: `preempted`, `sleeping` or `dead`. In a switch, pid 0 is an idle CPU |
| A state | `task PID running`, `task PID woken TIME`, `task PID preempted` or `task PID sleeping` |
| A finding | `response PID WOKEN_AT RUNNING_AT`, or `inconsistency PID TIME CAUSE`. CAUSE is what the task was when it was switched to: `unknown`, `sleeping`, `running` or `not_yet_woken` |

| `ERR …` | Meaning |
|-|-|
| `exists` | That chunk has already been added, with the same events |
| `differs` | That chunk has already been added, with other events. The connection is then closed, and no request behind it is carried out |
| `gap` | The chunk before it hasn't been added |
| `full` | There are too many traces, or too many events are waiting for workers |
| `no_trace` | There's no such trace, or it has been dropped |
| `counted` | Another worker reported on this chunk first |
| `misfit` | The report changes or has a finding for a task that the chunk doesn't name |
| `unavailable` | The disk or memory is full or failing. A write may or may not have been saved, and it's safe to send a `PUT` again |
| `malformed`, `too_large`, `busy` | A bad line, one of the sizes above, or too many connections. The connection is then closed |

A chunk that's sent again changes nothing, and is compared with its first copy, even while there's
no room for new chunks. The events and their order count, and spaces, leading zeros and line endings
don't. A counted chunk is compared by its SHA-256 fingerprint, whose 32 bytes stay until `DROP`. To
reuse a trace's name, drop it first. The server can't tell when a sender starts at the next free
number with another recording's events.

While the disk is failing, and not just full, a chunk may get `ERR unavailable` without being compared.
The connection is then closed, and no request behind it is carried out.

Of a task's equal waits, `WORST` gives the one woken earliest.

## Upgrading from an earlier build
Stop the server with SIGTERM before you upgrade it. After a kill or a crash, only the same build
starts on its data. A build from before `WORST` can't read the data that this one saves.

This build reads what earlier ones saved, with these differences:
- A chunk that was counted by a build from before fingerprints can't be compared, and gets
  `ERR exists` whatever its events. `analyze` can't tell whose chunk that is, so it says that the
  name is taken.
- A worst wait that was counted by a build from before `WORST` has no known time. Until its task has
  a longer one, `WORST` leaves the task out, and `analyze` prints `at unknown`.
- An earlier build left out fewer wakeups around a loss. So the name of a trace that it sent from
  the same file may be said to be taken.

It's proved that a chunk with no fingerprint always gets `exists`, and that counting a report never
leaves a new worst wait without its time. That earlier builds' snapshots load is only tested.

## What's proved
In short, it's proved that a replay measures each wait from a wakeup to that task's next switch-in,
however the events are cut into chunks, and that the server's rules release chunks in order and count
each one once. Reading a recording, handling lost events, and using the network and the disk are only
tested. `stet prove` checks the proofs, and `stet test --scripts` runs the tests.

The proofs are about the events as they were sent. They don't show that a file was read correctly, or
that it has all that the kernel did, so lost events can still hide a wait or make one too long. Nor do
they rule out a crash, or cover the network or the disk. While the disk or memory is full, a chunk or a
report may be turned away even where a rule below says that it's taken. The rules for `WORST` and for
a chunk that's sent again have the exceptions that the section on upgrading gives.

These rules are proved of the replay that the bundled worker runs (src/replay.stet and
src/replay_rules.stet):
- An event changes only the tasks that it names. A switch leaves one task running, and the other
  preempted, asleep or forgotten, as it says. An exit forgets its task. A wakeup starts a wait if
  its task was asleep or unknown, and otherwise changes nothing.
- Every response time runs from a wakeup of a task to that task's next switch-in, and is never
  negative, even if the wakeup was in an earlier chunk.
- Every wait is measured at its task's next switch-in, unless the task first exits or is switched out,
  or the switch-in is timed before the wakeup. The waits that are passed on to the next chunk are just
  those that haven't ended. One that's still open at the end of the trace is never measured.
- A report has one response for each switch to a task that had been woken by then, and one
  inconsistency, with its cause, for each switch to a task that wasn't runnable. It has no others.
- It makes no difference where or how often a trace is cut. If each chunk is replayed from the ending
  states of the one before, the reports add up to the report on the whole trace.

These are proved of how the server adds, releases and counts chunks, and drops traces
(src/state.stet, src/trace.stet and src/histogram.stet):
- A request changes only its own trace. One that these rules refuse changes nothing.
- A chunk is added exactly when it's the next one, and there's room within 10,000 traces and 10
  million waiting events. A counted chunk's events don't use up that room. The chunks already waiting
  are kept, and a new trace starts with no states or results.
- Only a trace's first uncounted chunk can be released, and it always can be. It goes with the states
  that the last report gave.
- Only one report is taken for a chunk. It adds each response once, to its own task's bucket, count
  and worst time, and adds its inconsistencies. Only that, or dropping the trace, changes the results.
- The wait that's kept for `WORST` was counted for that task, is as long as its worst time, and was
  woken earliest of those that long.
- A correct report on a trace's first uncounted chunk is always taken. No report, from any worker,
  changes the state of a task that its chunk doesn't name.
- Once a trace is dropped, its chunks are never released or counted, even if its name is used again.

These are proved of a chunk that's sent again (src/state.stet, src/trace.stet and
src/fingerprint.stet):
- It gets `differs` if its fingerprint isn't that of its first copy, and otherwise `exists`, even
  when there's no room for it. A new chunk gets neither.
- Counting a chunk keeps its fingerprint, and nothing but `DROP` changes what it's compared with.
- Two chunks have the same fingerprint only if they have the same events in the same order, barring a
  collision in SHA-256.

These are proved of the snapshots that the server saves, of any size (src/snapshot.stet,
src/state.stet and src/trace.stet):
- A snapshot holds every trace, with its progress, waiting chunks, task states, histograms,
  inconsistencies and fingerprints.
- If it comes back from the disk as it was written, loading it gives the state that was saved.

These are proved of queries, and the leases that give a worker time for a chunk (src/state.stet,
src/queries.stet and src/dispatch.stet):
- A query's numbers are those that its own trace has recorded.
- Each time the server looks for work to hand out, it offers every chunk that can be released, unless a
  worker's lease on it is still running. A lease is never extended, and giving one up puts its chunk
  back on offer. That the server keeps looking, and wakes a worker, is only tested.

Of `analyze` (src/analyze.stet), it's only proved that it doesn't connect to the server until its
check of the file has passed. That the check reads the whole file, and what it refuses, are only
tested.

## What's only tested
Tests, and not proofs, are all that show the following:
- The connections and the bundled worker read and write the protocol faithfully, pass the right
  chunk and report to the proved functions, and sort and word the answers. A generated test compares
  the real server and worker with one replay of each whole trace.
- `analyze` reads a file as described above, and a task's name never changes how a line is read, but
  for the limits above. That's tried with generated names in three of ftrace's layouts, and with or
  without perf's pids, CPUs and times.
- `--allow-lost` counts every loss, measures no wait that overlaps a gap, and keeps the other waits
  that the replay finds. That's tried on generated histories of three CPUs that each lose events.
- A successful `analyze` leaves just the recording's events in its trace, even with simulated
  crashes and with other senders. It tries again, gives up and words its answer as described above.
- The server keeps track of which chunks are ready, and wakes waiting workers, so that a lost chunk
  really is issued again. Workers and traces take turns in order.
- Each refusal gets the right `ERR`. That's proved only for `exists`, `differs`, and `no_trace` for
  a dropped trace's chunk.
- The server keeps its limits on lines, chunks, connections and time, and logs what it should.
- `ERR differs` closes the connection, as does a chunk that couldn't be compared. A chunk that
  there's no room for is still fingerprinted as it arrives, and compared.
- The rules hold across crashes, power failures and a bad disk, which are simulated.
- A server whose memory is full keeps answering, and finishes its chunks once there's room.
- A snapshot's rows reach the disk and come back in order, and loading them finishes, even when
  memory is full or a trace has a million tasks.

## What's checked as it runs
The server doesn't replay chunks itself. If you write your own worker, the server checks on every
report that no time is negative and that only the chunk's tasks are touched, and trusts the rest.
When it loads a snapshot, it checks each trace's serial number, and that no trace, task state or
histogram comes twice.

`analyze` checks each chunk against the file as it first read it, before sending it. It has the server
compare every chunk again before it prints anything.
