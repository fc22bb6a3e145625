// Reads one line of the text that ftrace, trace-cmd or `perf script` prints. A task's name can
// look like any part of a line, and all that tells it apart is that it's short.
must not panic

import ./events { Action, Departure, Event, Nanos, Pid }

const max_name_size = 15
const nanos_per_second = 1_000_000_000
const max_decimals = 9
const brackets = ascii_set("[]")

pub type Cpu = Int where 0 <= it

// The name that an event's fields give a task.
pub data Naming { pid: Pid?, name: [u8] }

pub type Line =
  | event(Event, cpu: Cpu, first: Naming, second: Naming?)
  | buffer_started   // The events before this were partly overwritten.
  | lost(cpu: Cpu?)  // It's still a loss if its CPU can't be read.
  | ticks            // The event's time is a count, and not in seconds.
  | unreadable
  | other

pub fn read_line(line: [u8]) -> Line {
  text = line.trim()
  heading = find_heading(text) else return read_notice(text)
  match heading.kind {
    :wakeup | :exit | :switch => read_event(heading)
    :loss => :lost(parse_cpu(heading.cpu))
    :other => :other
  }
}

// ## Headings

type Kind = wakeup | exit | switch | loss | other

// What follows the running task's name and pid, as in `[001] d..2. 7.000010: sched_switch:`.
// `fields` is the rest of the line.
data Heading { cpu: [u8], time: [u8], kind: Kind, fields: [u8] }

// The first heading that isn't in the task's name. Any later one is only quoted by its event.
inline fn find_heading(text: [u8]) -> Heading? {
  var words = Words { rest: text }
  while not words.rest.is_empty() {
    word = words.take_word()
    if not is_in_brackets(word) { continue }

    heading = parse_heading(word.trim_chars(brackets), words.rest) else continue
    if not starts_in_name(text, words.rest, heading) { return heading }
  }

  none
}

fn parse_heading(cpu: [u8], after_cpu: [u8]) -> Heading? {
  var words = Words { rest: after_cpu }
  time = words.take_time()
  event = words.take_word()
  kind = kind_of(event)

  // One of our events is known by its name, even if its time is damaged. Others have only colons.
  if kind is :other and not (time.ends_with(":") and event.ends_with(":")) { return none }
  Heading { cpu, time, kind, fields: words.rest }
}

fn kind_of(event: [u8]) -> Kind {
  if event.starts_with("PERF_RECORD_LOST") { return :loss }

  name = event.strip_prefix("sched:") else event
  text = (name.strip_suffix(":") else name).utf8() else return :other
  match text {
    "sched_waking" | "sched_wakeup" | "sched_wakeup_new" => :wakeup
    "sched_process_exit" => :exit
    "sched_switch" => :switch
    else => :other
  }
}

// A name can hold what looks like a whole heading, as `[1] 2.0: z:` does, or just its CPU, as
// `x [1]` does. The name begins the text, and a real heading is too long to end within its reach.
fn starts_in_name(text: [u8], after_cpu: [u8], heading: Heading) -> Bool {
  is_within_reach(text, heading.fields) or has_later_pid_or_cpu(text, after_cpu)
}

// Whether the text before `rest` is short enough to be a name.
fn is_within_reach(text: [u8], rest: [u8]) -> Bool { text.size - rest.size <= max_name_size }

// In perf's text, the name comes just before the pid, or the CPU if there are no pids. It may hold
// words that look like those too, so it ends at the last within reach.
fn has_later_pid_or_cpu(text: [u8], rest: [u8]) -> Bool {
  var words = Words { rest }
  while not words.rest.is_empty() and is_within_reach(text, words.rest) {
    word = words.take_word()
    if is_in_brackets(word) or is_perf_pid(word) { return true }
  }

  false
}

fn is_in_brackets(word: [u8]) -> Bool { word.starts_with("[") and word.ends_with("]") }

// Such as 42, -1 or 41/42.
fn is_perf_pid(word: [u8]) -> Bool { word.split('/').all(part => part.to_int() is not none) }

// ## Lines with no heading

fn read_notice(text: [u8]) -> Line {
  notice = text.utf8_lossy()
  cpu = match notice.words().list() {
    ["#####", "CPU", _, "buffer", "started", "####"] => return :buffer_started
    [word, "[LOST", _, "EVENTS]"] | [word, "[LOST", "EVENTS]"] => word
    [word, count, "EVENTS", "DROPPED]"] if count.starts_with("[") => word
    [word, "[EVENTS", "DROPPED]"] => word
    else => return :other
  }

  :lost(parse_cpu(cpu.strip_prefix("CPU:") else return :other))
}

// ## Events

fn read_event(heading: Heading) -> Line {
  cpu = parse_cpu(heading.cpu) else return :unreadable
  stamp = heading.time.strip_suffix(":") else return :unreadable
  if not stamp.is_empty() and stamp.all(byte => byte.is_digit()) { return :ticks }

  time = parse_seconds(stamp) else return :unreadable
  if heading.kind is :switch {
    (from, departure, to) = parse_switch(heading.fields) else return :unreadable
    return :event(Event { time, action: :switch(from.pid, departure, to.pid) }, cpu, from, to)
  }

  var words = Words { rest: heading.fields }
  task = words.take_task("comm=", " pid=", "prio=") else return :unreadable
  pid = task.pid else return :other
  action: Action = if heading.kind is :exit { :exit(pid) } else { :wakeup(pid) }
  :event(Event { time, action }, cpu, task, none)
}

fn parse_switch(fields: [u8]) -> (Naming, Departure, Naming)? {
  var words = Words { rest: fields }
  from = try words.take_task("prev_comm=", " prev_pid=", "prev_prio=")
  departure = try departure_of(try words.take_word().strip_prefix("prev_state="))
  if words.take_word() != "==>".bytes { return none }
  to = try words.take_task("next_comm=", " next_pid=", "next_prio=")
  (from, departure, to)
}

// ## Words and numbers

// The part of a line that hasn't been read yet.
type Words { rest: [u8] }

fn Words.take_word(edit self) -> [u8] {
  text = @rest.trim_start()
  size = text.find_or_end(' ')
  @rest = text[size..]
  text[..size]
}

// A time ends with a colon, and may have one word before it: ftrace's flags, or perf's mode.
fn Words.take_time(edit self) -> [u8] {
  word = @take_word()
  if word.ends_with(":") { word } else { @take_word() }
}

// As calls, this and `find_heading` make checking a file take 7% more instructions.
inline fn Words.take_task(edit self, name_key: Str, pid_key: Str, priority_key: Str) -> Naming? {
  text = try @rest.trim_start().strip_prefix(name_key)
  name = text[..try name_size(text, pid_key)]
  (digits, some(later)) = (try text[name.size..].strip_prefix(pid_key)).cut(' ') else return none
  @rest = later
  number = try digits.parse_digits(10)
  _ = try (try @take_word().strip_prefix(priority_key)).to_int()
  Naming { pid: if number == 0 { none } else { try Pid.of(number) }, name }
}

// Finds the key that ends a name. The name may hold that key too, so it's the last within reach.
fn name_size(text: [u8], key: [u8]) -> Size? {
  for size in reverse 0..=min(text.size, max_name_size) {
    if text[size..].starts_with(key) { return size }
  }

  none
}

fn departure_of(state: [u8]) -> Departure? {
  match state {
    [] => none
    ['R'] | ['R', '+'] => :preempted
    ['X'] | ['Z'] => :dead
    else => :sleeping
  }
}

fn parse_cpu(digits: [u8]) -> Cpu? { Cpu.of(try digits.parse_digits(10)) }

fn parse_seconds(text: [u8]) -> Nanos? {
  (whole, some(decimals)) = text.cut('.') else return none
  if decimals.size > max_decimals { return none }
  nanos = try (try whole.parse_digits(10)).checked_mul(nanos_per_second)
  scale = try 10.checked_pow(max_decimals - decimals.size)
  Nanos.of(try nanos.checked_add(try (try decimals.parse_digits(10)).checked_mul(scale)))
}
