import system { FakeDisk }

with Fs, Disk, FileInfo, FileControl = FakeDisk.new()

const restart = "##### CPU 1 buffer started ####\n"

fn wakeup_line(second: Int, name: Str = "sshd") -> Text {
  "bash-5 [000] d..3. {second}.000000: sched_wakeup: comm={name} pid=7 prio=120\n"
}

fn checked(text: Str, chunk_size: Size = 2, allow_lost: Bool = false) -> Recording {
  io.save("recording", text)
  check("recording", chunk_size, allow_lost)
}

// The second that each event of each chunk came in.
fn seconds_in(recording: Recording) -> List<List<Int>> {
  var chunks = List<List<Int>>()
  recording.each_chunk((number, events) => {
    expect number == chunks.size
    chunks.push(events.map(event => event.time / 1_000_000_000))
  })

  chunks
}

type Row = event | comment | restart
type SmallSize = Int where 1 <= it <= 4

test "the events after the last restart of a buffer are cut into chunks, in the file's order" (
  rows: List<Row>,
  chunk_size: SmallSize,
  has_crlf: Bool,
  has_last_ending: Bool,
) {
  var text = "", kept = List<Int>()
  for index, row in rows {
    second = rows.size - index
    text.add(match row {
      :event => wakeup_line(second)
      :comment => "# nothing\n"
      :restart => restart
    })

    if row is :event { kept.push(second) }
    if row is :restart { kept.clear() }
  }

  if not has_last_ending { _ = text.pop() }
  if has_crlf { text = text.replace("\n", "\r\n") }
  if kept.is_empty() {
    expect checked(text, chunk_size) fails Problem.no_events
    return
  }

  recording = checked(text, chunk_size)
  expect seconds_in(recording) == kept.chunks(chunk_size).map(chunk => copy chunk)
  expect recording.chunk_count() == kept.size.ceil_div(chunk_size)
  expect recording.event_count == kept.size
  expect recording.left_out == rows.count(row => row is :event) - kept.size
}

test "a bad line is refused by its number, even among events that are left out" {
  (line, problem) = each(
    ("a-1 [0] 1.0: sched_waking: comm=a\n", Problem.unreadable(3)),
    ("CPU:0 [LOST 31 EVENTS]\n", Problem.lost(3)),
  )
  text = wakeup_line(1) + "\n" + line + restart + wakeup_line(2)
  expect checked(text) fails Problem(found) and found == problem
}

test "a task keeps the last name that it's given" {
  recording = checked(wakeup_line(1, "a longer name") + wakeup_line(2, "sh"))
  expect recording.name_of(7) == "sh".bytes and recording.name_of(5) is none
}

test "a line of any length is one line" {
  filler = "x".repeat(each(max_line_start - 1, max_line_start, 5 * max_line_start))
  text = "{wakeup_line(1).trim_end()} {filler}\n{filler}CPU:0 [LOST 1 EVENTS]\n{wakeup_line(2)}"
  expect seconds_in(checked(text)) == [[1, 2]]
  expect checked(text + "CPU:0 [LOST 1 EVENTS]") fails Problem.lost(4)
}

test "only the events that were checked are passed on" {
  start = wakeup_line(1) + wakeup_line(2)
  recording = checked(start + wakeup_line(3))
  file = io.open_to_write("recording")
  file.write_at(file.size(), wakeup_line(4))
  expect seconds_in(recording) == [[1, 2], [3]]

  if each(true, false) {
    file.write_at(start.size, wakeup_line(9))
  } else {
    file.resize(start.size)
  }

  expect recording.each_chunk((number, _) => { expect number == 0 }) fails Problem.changed
}

// ## Lost events

const loss = "CPU:0 [LOST 31 EVENTS]\n"

// Task 7 runs, and goes back to sleep.
fn run_lines(second: Int) -> Text {
  start = "a-1 [000] {second}.000000: sched_switch: prev_comm=a"
  "{start} prev_pid=0 prev_prio=1 prev_state=R ==> next_comm=a next_pid=7 next_prio=1\n"
    + "{start} prev_pid=7 prev_prio=1 prev_state=S ==> next_comm=a next_pid=0 next_prio=1\n"
}

type LossyRow = wakeup | run | loss | restart

// Each row's second is its index. A wakeup is left out if a loss comes between it and the next run.
fn seconds_kept(rows: [LossyRow]) -> List<Int> {
  var kept = List<Int>()
  for index, row in rows {
    later = rows[index..]
    match row {
      :wakeup if later.find(:run) is some(run) and later[..run].has(:loss) => {}
      :wakeup => kept.push(index)
      :run => kept.extend([index, index])
      :loss => {}
      :restart => kept.clear()
    }
  }

  kept
}

test "every loss is counted, and refuses the file unless that's allowed" (
  rows: List<LossyRow>,
  chunk_size: SmallSize,
  allow_lost: Bool,
) {
  var text = ""
  for index, row in rows {
    if row is :loss and not allow_lost {
      first_loss = Problem.lost(text.count("\n") + 1)
      expect checked(text + loss + run_lines(index)) fails Problem(found) and found == first_loss
      return
    }

    text.add(match row {
      :wakeup => wakeup_line(index)
      :run => run_lines(index)
      :loss => loss
      :restart => restart
    })
  }

  kept = seconds_kept(rows)
  if kept.is_empty() {
    expect checked(text, chunk_size, allow_lost) fails Problem.no_events
    return
  }

  recording = checked(text, chunk_size, allow_lost)
  expect seconds_in(recording) == kept.chunks(chunk_size).map(chunk => copy chunk)
  expect recording.event_count == kept.size
  expect recording.left_out == text.count("sched_") - kept.size
  expect recording.loss_count == rows.count(row => row is :loss)
}
