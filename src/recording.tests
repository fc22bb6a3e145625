import system { FakeDisk }
import ./events { Action }
import ./line_reader { max_line_start }
import ./replay { Response }

with Fs, Disk, FileInfo, FileControl = FakeDisk.new()

const restart = "##### CPU 1 buffer started ####\n"

fn wakeup_line(second: Int, name: Str = "sshd") -> Text {
  "bash-5 [000] d..3. {second}.000000: sched_wakeup: comm={name} pid=7 prio=120\n"
}

fn checked(text: Str, chunk_size: Size = 2, allow_lost: Bool = false) -> Recording {
  io.save("recording", text)
  check("recording", chunk_size, allow_lost)
}

// The second that each event of each chunk came in.
fn seconds_in(recording: Recording) -> List<List<Int>> {
  var chunks = List<List<Int>>()
  recording.each_chunk((number, events) => {
    expect number == chunks.size
    chunks.push(events.map(event => event.time / 1_000_000_000))
  })

  chunks
}

type Row = event | comment | restart
type SmallSize = Int where 1 <= it <= 4

test "the events after the last restart of a buffer are cut into chunks, in the file's order" (
  rows: List<Row>,
  chunk_size: SmallSize,
  has_crlf: Bool,
  has_last_ending: Bool,
) {
  var text = "", kept = List<Int>()
  for index, row in rows {
    second = rows.size - index
    text.add(match row {
      :event => wakeup_line(second)
      :comment => "# nothing\n"
      :restart => restart
    })

    if row is :event { kept.push(second) }
    if row is :restart { kept.clear() }
  }

  if not has_last_ending { _ = text.pop() }
  if has_crlf { text = text.replace("\n", "\r\n") }
  if kept.is_empty() {
    expect checked(text, chunk_size) fails Problem.no_events
    return
  }

  recording = checked(text, chunk_size)
  expect seconds_in(recording) == kept.chunks(chunk_size).map(chunk => copy chunk)
  expect recording.chunk_count() == kept.size.ceil_div(chunk_size)
  expect recording.event_count() == kept.size
  expect recording.left_out == rows.count(row => row is :event) - kept.size
}

test "a bad line is refused by its number, even among events that are left out" {
  (line, problem) = each(
    ("a-1 [0] 1.0: sched_waking: comm=a\n", Problem.unreadable(3)),
    ("CPU:0 [LOST 31 EVENTS]\n", Problem.lost(3)),
  )
  text = wakeup_line(1) + "\n" + line + restart + wakeup_line(2)
  expect checked(text) fails Problem(found) and found == problem
}

// The last is skipped, if it can be read.
const five_events: List<Text> = [
  "sched_waking: comm=a pid=7 prio=1",
  "sched_wakeup: comm=a pid=7 prio=1",
  "sched_wakeup_new: comm=a pid=7 prio=1",
  "sched:sched_process_exit: comm=a pid=7 prio=1",
  "sched_switch: prev_comm=a prev_pid=7 prev_prio=1 prev_state=S ==> next_comm=a next_pid=9 next_prio=1",
  "sched_waking: comm=a pid=0 prio=1",
]

test "a count of any size is never taken for an event's time, and doesn't matter on other lines" (
  count: u64,
  line_number: SmallSize,
  is_left_out: Bool,
  allow_lost: Bool,
) {
  start = wakeup_line(1).repeat(line_number - 1) + "a-1 [000] d..3. {count}:"
  ending = if is_left_out { restart + wakeup_line(2) } else { wakeup_line(2) }
  for event in five_events {
    expect checked("{start} {event}\n{ending}", 2, allow_lost) fails Problem(found)
      and "{found}".starts_with("line {line_number} ")
      and "{found}".contains("trace_clock")
  }

  expect checked("{start} print: hello\n{ending}", 2, allow_lost) succeeds
}

test "a task keeps the last name that it's given" {
  recording = checked(wakeup_line(1, "a longer name") + wakeup_line(2, "sh"))
  expect recording.name_of(7) == "sh".bytes and recording.name_of(5) is none
}

test "a line of any length is one line" {
  filler = "x".repeat(each(max_line_start - 1, max_line_start, 5 * max_line_start))
  text = "{wakeup_line(1).trim_end()} {filler}\n{filler}CPU:0 [LOST 1 EVENTS]\n{wakeup_line(2)}"
  expect seconds_in(checked(text)) == [[1, 2]]
  expect checked(text + "CPU:0 [LOST 1 EVENTS]") fails Problem.lost(4)
}

test "only the events that were checked are passed on" {
  start = wakeup_line(1) + wakeup_line(2)
  recording = checked(start + wakeup_line(3))
  file = io.open_to_write("recording")
  file.write_at(file.size(), wakeup_line(4))
  expect seconds_in(recording) == [[1, 2], [3]]

  if each(true, false) {
    file.write_at(start.size, wakeup_line(9))
  } else {
    file.resize(start.size)
  }

  expect recording.each_chunk((number, _) => { expect number == 0 }) fails Problem.changed
}

// ## Lost events

// Each way in which a tool tells of a loss.
type Notice = ftrace | ftrace_without_count | trace_cmd | trace_cmd_without_count | perf

fn Notice.line(self, cpu: Int) -> Text {
  match self {
    :ftrace => "CPU:{cpu} [LOST 31 EVENTS]\n"
    :ftrace_without_count => "CPU:{cpu} [LOST EVENTS]\n"
    :trace_cmd => "CPU:{cpu} [31 EVENTS DROPPED]\n"
    :trace_cmd_without_count => "CPU:{cpu} [EVENTS DROPPED]\n"
    :perf => "a 1 [{cpu.zero_pad(3)}] 1.000000: PERF_RECORD_LOST lost 31\n"
  }
}

// Task 7 runs, and goes back to sleep.
fn run_lines(second: Int) -> Text {
  start = "a-1 [000] {second}.000000: sched_switch: prev_comm=a"
  "{start} prev_pid=0 prev_prio=1 prev_state=R ==> next_comm=a next_pid=7 next_prio=1\n"
    + "{start} prev_pid=7 prev_prio=1 prev_state=S ==> next_comm=a next_pid=0 next_prio=1\n"
}

type LossyRow = wakeup | run | loss | restart

// Each row's second is its index. A wakeup is left out if a loss comes between it and the next run.
fn seconds_kept(rows: [LossyRow]) -> List<Int> {
  var kept = List<Int>()
  for index, row in rows {
    later = rows[index..]
    match row {
      :wakeup if later.find(:run) is some(run) and later[..run].has(:loss) => {}
      :wakeup => kept.push(index)
      :run => kept.extend([index, index])
      :loss => {}
      :restart => kept.clear()
    }
  }

  kept
}

test "every loss is counted, and refuses the file unless losses are allowed" (
  rows: List<LossyRow>,
  chunk_size: SmallSize,
  notice: Notice,
  allow_lost: Bool,
) {
  loss = notice.line(0)
  var text = ""
  for index, row in rows {
    if row is :loss and not allow_lost {
      first_loss = Problem.lost(text.count("\n") + 1)
      expect checked(text + loss + run_lines(index)) fails Problem(found) and found == first_loss
      return
    }

    text.add(match row {
      :wakeup => wakeup_line(index)
      :run => run_lines(index)
      :loss => loss
      :restart => restart
    })
  }

  kept = seconds_kept(rows)
  if kept.is_empty() {
    expect checked(text, chunk_size, allow_lost) fails Problem.no_events
    return
  }

  recording = checked(text, chunk_size, allow_lost)
  expect seconds_in(recording) == kept.chunks(chunk_size).map(chunk => copy chunk)
  expect recording.event_count() == kept.size
  expect recording.left_out == text.count("sched_") - kept.size
  expect recording.loss_count == rows.count(row => row is :loss)
}

// ## Machines whose CPUs lose events

type FewCpus = Int where 0 <= it <= 2
type FewPids = Int where 1 <= it <= 2
type Deed = wake | run | sleep | wake_idle | restart
data Step { cpu: FewCpus, pid: FewPids, deed: Deed, is_lost: Bool }

// Both times are outside it. A loss's line comes just before any event at `until`.
data Gap { after: Int, until: Int }

fn Gap.overlaps(self, wait: Response) -> Bool {
  @after < wait.running_at and wait.woken_at < @until
}

// A file, and what it has since the last restart of a buffer.
type Written { text: Text = "", events: List<Event> = [], gaps: List<Gap> = [] }

fn line_of(step: Step, time: Int) -> Text {
  start = "a-1 [{step.cpu.zero_pad(3)}] 0.{time.zero_pad(9)}:"
  (from, to) = if step.deed is :run { (0, step.pid) } else { (step.pid, 0) }
  match step.deed {
    :wake => "{start} sched_waking: comm=a pid={step.pid} prio=1\n"
    :wake_idle => "{start} sched_waking: comm=a pid=0 prio=1\n"
    :run | :sleep => "{start} sched_switch: prev_comm=a prev_pid={from} prev_prio=1 prev_state=S "
      + "==> next_comm=a next_pid={to} next_prio=1\n"
    :restart => restart
  }
}

fn action_of(step: Step) -> Action? {
  match step.deed {
    :wake => :wakeup(step.pid)
    :run => :switch(none, :sleeping, step.pid)
    :sleep => :switch(step.pid, :sleeping, none)
    :wake_idle | :restart => none
  }
}

// Each step happens at the time of its index. As in a kernel, a CPU only tells of a loss when it
// next records something, which each does after the last step.
fn record(steps: [Step], notice: Notice) -> Written {
  var written = Written {}, last_event = [-1; 3], has_lost = [false; 3]
  last_steps = List.filled_by(3, cpu => Step { cpu, pid: 1, deed: :wake_idle, is_lost: false })
  for time, step in steps + last_steps {
    if step.is_lost {
      has_lost[step.cpu] = true
      continue
    }

    if replace(edit has_lost[step.cpu], false) {
      written.text.add(notice.line(step.cpu))
      written.gaps.push(Gap { after: last_event[step.cpu], until: time })
    }

    written.text.add(line_of(step, time))
    if step.deed is :restart { written = Written { text: written.text } }
    if action_of(step) is some(action) {
      written.events.push(Event { time, action })
      last_event[step.cpu] = time
    }
  }

  written
}

fn expect_only_true_waits(steps: [Step], notice: Notice, chunk_size: Size) {
  written = record(steps, notice)
  if written.events.is_empty() {
    expect checked(written.text, chunk_size, true) fails Problem.no_events
    return
  }

  var sent = List<Event>()
  checked(written.text, chunk_size, true).each_chunk((_, events) => sent.extend(events))
  measured = replay.replay(Map(), sent).responses

  // No task is said to have waited while it ran, even if the recording missed that.
  for wait in measured {
    during = steps[wait.woken_at..wait.running_at]
    expect not during.any(step => step.pid == wait.pid and step.deed is :run)
    expect not written.gaps.any(gap => gap.overlaps(wait))
  }

  // A wait that overlaps a gap loses its wakeups from before that loss's line. All else is sent.
  var kept = copy written.events
  for wait in replay.replay(Map(), written.events).responses {
    gaps = written.gaps.filter(gap => gap.overlaps(wait))
    if gaps.is_empty() { expect measured.has(wait) }
    for gap in gaps {
      until = min(gap.until, wait.running_at)
      kept.retain(
        event => event.action != :wakeup(wait.pid) or not (wait.woken_at <= event.time < until)
      )
    }
  }

  expect sent == kept
}

test "whatever each CPU loses, only true waits are measured, and all that overlap no gap" (
  steps: List<Step>,
  notice: Notice,
  chunk_size: SmallSize,
) {
  expect_only_true_waits(steps, notice, chunk_size)
}

test "only true waits are measured for one task on two CPUs, in every order of five steps" {
  var choices = List<Step>()
  for cpu in 0..2 {
    for (deed, is_lost) in [(Deed.wake, false), (Deed.run, false), (Deed.run, true)] {
      choices.push(Step { cpu, pid: 1, deed, is_lost })
    }
  }

  for code in 0..6.pow(5) {
    expect_only_true_waits(List.filled_by(5, index => choices[code / 6.pow(index) % 6]), :ftrace, 2)
  }
}
