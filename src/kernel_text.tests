const heading = "  bash-5 [000] d..3. 1.000000:"

fn event_in(line: [u8]) -> Event? {
  :event(event, _, _, _) = read_line(line) else return none
  event
}

fn at_one_second(action: Action) -> Event { Event { time: 1_000_000_000, action } }

fn switch_line(state: Str) -> Text {
  "{heading} sched_switch: prev_comm=a prev_pid=7 prev_prio=120 prev_state={state} ==> "
    + "next_comm=swapper/0 next_pid=0 next_prio=-1"
}

test "the kernel's three wakeups and its exit are read as events, and skipped for pid 0" {
  prefix = each("", "sched:")
  (name, action) = each<(Str, Action)>(
    ("sched_waking", :wakeup(4_194_304)),
    ("sched_wakeup", :wakeup(4_194_304)),
    ("sched_wakeup_new", :wakeup(4_194_304)),
    ("sched_process_exit", :exit(4_194_304)),
  )
  later = each("", " success=1 target_cpu=000", " group_dead=true pid=9 prio=1")
  expect event_in("{heading} {prefix}{name}: comm=a pid=4194304 prio=120{later}")
    == at_one_second(action)
  expect read_line("{heading} {prefix}{name}: comm=a pid=0 prio=120{later}") is :other
}

test "a switch's prev_state says how the task left" {
  (states, departure) = each(
    ("R R+", Departure.preempted),
    ("X Z", Departure.dead),
    ("S D I D|K T t x P RR R|K 0x100", Departure.sleeping),
  )
  for state in states.words() {
    expect event_in(switch_line(state)) == at_one_second(:switch(7, departure, none))
  }
}

test "times become nanoseconds exactly" {
  (seconds, time) = each(
    ("0.0", 0),
    ("7.5", 7_500_000_000),
    ("100.000010", 100_000_010_000),
    ("9876543.210987653", 9_876_543_210_987_653),
    ("9223372036.854775807", Int.max_value()),
  )
  expect event_in("a-1 [0] {seconds}: sched_waking: comm=a pid=1 prio=1")?.time == time
}

test "an event with a bad time, CPU or field can't be read" {
  whole = switch_line("S")
  (part, damaged) = each(
    ("1.000000", "1.0000000001"),
    ("1.000000", "9223372036.854775808"),
    ("1.000000", "9223372037.0"),
    ("1.000000", ""),
    ("1.000000", "-1"),
    ("1.000000", "-1.0"),
    ("1.000000", "1.-5"),
    ("1.000000", "1."),
    ("1.000000:", "1.000000"),
    ("[000]", "[0x0]"),
    ("prev_comm=a", "prev_comm=sixteen_bytes_16"),
    ("prev_pid=7", "prev_pid=4194305"),
    ("prev_pid=7", "prev_pid=-1"),
    ("prev_pid=7", "prev_pid= 7"),
    ("prev_prio=120", "prev_prio=high"),
    ("prev_state=S", "prev_state="),
    ("==>", "=>"),
    ("next_prio=-1", "next_prio=-1x"),
  )
  expect read_line(whole.replace(part, damaged)) is :unreadable
}

test "a time with no decimal point is a count of ticks, however large" {
  count = each("0", "9223372037", "18446744073709551616")
  expect read_line(switch_line("S").replace("1.000000", count)) is :ticks
}

test "an event that's cut off anywhere after its name can't be read" {
  whole = switch_line("S")
  for size in "{heading} sched_switch".size..whole.size {
    expect read_line(whole[..size]) is :unreadable
  }
}

test "a damaged pid isn't made up for by one in the task's name" {
  fields = each("pid=4194305 prio=120", "pid=42")
  expect read_line("{heading} sched_waking: comm=a pid=5 prio=1 {fields}") is :unreadable
}

expect read_line("##### CPU 13 buffer started ####") is :buffer_started
expect read_line("CPU:0 [LOST 31 EVENTS]") == :lost(0)
expect read_line("CPU:12 [LOST EVENTS]") == :lost(12)
expect read_line("CPU:? [LOST EVENTS]") == :lost(none)
expect read_line("swapper 0 [002] 9876543.211000000: PERF_RECORD_LOST lost 31") == :lost(2)
expect read_line("swapper 0 [-01] 9876543.211000000: PERF_RECORD_LOST lost 31") == :lost(none)

expect read_line("a-1 [012] 1.0: sched_waking: comm=a pid=1 prio=1 target_cpu=003")
  is :event(_, 12, _, _)

test "a line that's no scheduler event or notice is skipped, even if it quotes one" {
  quoted = each<Text>(
    "sched_switch: frame 3",
    switch_line("S"),
    "##### CPU 1 buffer started ####",
    "CPU:0 [LOST 31 EVENTS]",
    "CPU:0 [31 EVENTS DROPPED]",
    "PERF_RECORD_LOST lost 31",
  )
  expect read_line("{heading} tracing_mark_write: {quoted}") is :other

  line = each(
    "",
    "# tracer: nop",
    "# [31 EVENTS DROPPED]",
    "# event : name = sched:sched_switch, , id = 4, type = 2",
    "\tffffffff81c0a2f1 __schedule+0x2f1 ([kernel.kallsyms])",
    "  bash-5 [000] d..3. 1.000000: sched_wakeup_fast: comm=a pid=7 prio=120",
    "  bash 5 [000] 1.000000: other:sched_wakeup: comm=a pid=7 prio=120",
  )
  expect read_line(line) is :other
}

// ## Names that look like other parts of a line

const lookalikes: List<Text> = [
  " ", "-", "7", ":", "#", "\t", "\r", "[1]", "[1] ", " 2.0:", " z:", "[1] 2.0: z:", "-1 [1] 2: ",
  " pid=5", " prio=1", " pid=5 prio=1", " prev_pid=5", " next_pid=5", " next_comm=", "comm=",
  " prev_state=R", " ==> ", "sched_waking:", "sched:", "##### CPU 1 ", "CPU:0 [LOST ",
  "PERF_RECORD_", " [x]", " -1/-1",
]

type Piece = lookalike(u8) | byte(u8)
type Format = ftrace | ftrace_without_flags | ftrace_with_tgid | perf | perf_with_stacks | terse

fn name_of(pieces: [Piece]) -> List<u8> {
  var name = List<u8>()
  for piece in pieces {
    match piece {
      :lookalike(index) => name.extend(lookalikes[index % lookalikes.size])
      :byte(byte) => if byte != '\n' { name.push(byte) }
    }
  }

  name.truncate(15)
  name
}

fn heading_in(format: Format, name: [u8]) -> List<u8> {
  padding = " ".repeat(16 - name.size)
  match format {
    :ftrace => concat([padding, name, "-7       [000] d..2.     1.000000: "])
    :ftrace_without_flags => concat([padding, name, "-7     [000]     1.000000: "])
    :ftrace_with_tgid => concat([padding, name, "-7       (      7) [000] d..2.     1.000000: "])
    :perf => concat([padding, name, "     7 [000]     1.000000000:       sched:"])
    :perf_with_stacks => concat([name, " -1/-1 [000] 1.000000: sched:"])
    :terse => concat([name, " 7 [0] 1.000000: "])
  }
}

fn expect_names_ignored(current: [u8], from: [u8], to: [u8]) {
  for format in Format.all {
    start = heading_in(format, current)
    wakeup = concat([start, "sched_waking: comm=", to, " pid=9 prio=1 target_cpu=000"])
    expect read_line(wakeup)
      == :event(at_one_second(:wakeup(9)), 0, Naming { pid: 9, name: to }, none)

    switch = concat([
      start,
      "sched_switch: prev_comm=",
      from,
      " prev_pid=7 prev_prio=1 prev_state=S ==> next_comm=",
      to,
      " next_pid=9 next_prio=1",
    ])
    expect read_line(switch) == :event(
      at_one_second(:switch(7, :sleeping, 9)),
      0,
      Naming { pid: 7, name: from },
      Naming { pid: 9, name: to },
    )

    expect read_line(concat([start, "sched_waking: comm=", to, " pid=9"])) is :unreadable
    expect read_line(concat([start, "print: ", switch])) is :other
  }

  expect read_line(concat([current, " 7 [000] 1.000000: PERF_RECORD_LOST lost 1"])) == :lost(0)
}

test "a task's name never changes how a line is read, in ftrace's or perf's usual layouts" (
  current: List<Piece>,
  from: List<Piece>,
  to: List<Piece>,
) {
  expect_names_ignored(name_of(current), name_of(from), name_of(to))
}

test "no name that's made of three lookalikes changes how a line is read" {
  count = u8(lookalikes.size)
  for first in 0..count {
    for second in 0..count {
      for third in 0..count {
        name = name_of([:lookalike(first), :lookalike(second), :lookalike(third)])
        expect_names_ignored(name, name, name)
      }
    }
  }
}

// The columns that `perf script -F` is asked for.
data Columns { pids: Pids, has_cpu: Bool, has_mode: Bool, has_time: Bool }
type Pids = absent | thread | both | unknown

fn perf_heading(columns: Columns, name: [u8]) -> List<u8> {
  pids = match columns.pids {
    :absent => ""
    :thread => "    7 "
    :both => "    7/8     "
    :unknown => "   -1 "
  }

  cpu = if columns.has_cpu { "[002] " } else { "" }
  mode = if columns.has_mode { "K     " } else { "" }
  time = if columns.has_time { "    1.000000000: " } else { "" }
  concat([" ".repeat(16 - name.size), name, " ", pids, cpu, mode, time])
}

fn expect_name_ignored_in(columns: Columns, name: [u8]) {
  // With neither, `x [1]` can't be told from `x` on CPU 1.
  if columns.pids is :absent and not columns.has_cpu { return }

  start = perf_heading(columns, name)
  wakeup = concat([start, "sched:sched_waking: comm=", name, " pid=9 prio=1 target_cpu=000"])
  loss = concat([start, "PERF_RECORD_LOST lost 1"])
  if columns.has_cpu and columns.has_time {
    expect read_line(wakeup) == :event(at_one_second(:wakeup(9)), 2, Naming { pid: 9, name }, none)
    expect read_line(loss) == :lost(2)
    expect read_line(concat([start, "print: ", wakeup])) is :other
  } else {
    expect read_line(wakeup) is :other and read_line(loss) is :other
  }
}

test "a task's name never changes how a line is read, whichever columns perf prints" (
  columns: Columns,
  pieces: List<Piece>,
) {
  expect_name_ignored_in(columns, name_of(pieces))
}

test "no name of two lookalikes changes how a line is read, whichever columns perf prints" {
  columns = Columns {
    pids: each(Pids.all),
    has_cpu: each(true, false),
    has_mode: each(false, true),
    has_time: each(true, false),
  }

  count = u8(lookalikes.size)
  for first in 0..count {
    for second in 0..count {
      expect_name_ignored_in(columns, name_of([:lookalike(first), :lookalike(second)]))
    }
  }
}
