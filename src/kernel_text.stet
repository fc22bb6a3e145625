// Reads one line of the text that ftrace, trace-cmd or `perf script` prints. A task's name can
// look like any part of a line, and all that tells it apart is that it's short.
must not panic

import ./events { Action, Departure, Event, Nanos, Pid }

const max_name_size = 15
const nanos_per_second = 1_000_000_000
const max_decimals = 9
const brackets = ascii_set("[]")

pub type Cpu = Int where 0 <= it

// The name that an event's fields give a task.
pub data Naming { pid: Pid?, name: [u8] }

pub type Line =
  | event(Event, cpu: Cpu, first: Naming, second: Naming?)
  | buffer_started   // The events before this were partly overwritten.
  | lost(cpu: Cpu?)  // It's still a loss if its CPU can't be read.
  | ticks            // The event's time is a count, and not in seconds.
  | unreadable
  | other

type Kind = wakeup | exit | switch

pub fn read_line(line: [u8]) -> Line {
  text = line.trim()
  var words = Words { rest: text }
  while not words.rest.is_empty() {
    word = words.take_word()
    if not is_in_brackets(word) or is_in_name(text, words.rest) { continue }
    cpu = word.trim_chars(brackets)

    // This may still be part of the task's name, so `words` stays where it is.
    var ahead = Words { rest: words.rest }
    flags = ahead.take_word()
    time = if flags.ends_with(":") { flags } else { ahead.take_word() }
    event = ahead.take_word()

    // A task's name has no room for a heading that ends in one of these.
    if event.starts_with("PERF_RECORD_LOST") { return :lost(parse_cpu(cpu)) }
    if kind_of(event) is some(kind) {
      return read_event(kind, cpu, time, ahead.rest) else :unreadable
    }

    // Nor does it reach this far. What follows is another event's, even if it looks like a heading.
    if time.ends_with(":")
        and event.ends_with(":")
        and text.size - ahead.rest.size > max_name_size {
      return :other
    }
  }

  read_notice(text)
}

// Whether all of the text before `rest` is part of the task's name. In perf's text, the name comes
// just before the pid, or the CPU if there are no pids. It may hold words that look like those too,
// so it ends at the last within reach.
fn is_in_name(text: [u8], rest: [u8]) -> Bool {
  var words = Words { rest }
  while not words.rest.is_empty() and text.size - words.rest.size <= max_name_size {
    word = words.take_word()
    if is_in_brackets(word) or is_perf_pid(word) { return true }
  }

  false
}

fn is_in_brackets(word: [u8]) -> Bool { word.starts_with("[") and word.ends_with("]") }

// Such as 42, -1 or 41/42.
fn is_perf_pid(word: [u8]) -> Bool { word.split('/').all(part => part.to_int() is not none) }

fn read_notice(text: [u8]) -> Line {
  notice = text.utf8_lossy()
  cpu = match notice.words().list() {
    ["#####", "CPU", _, "buffer", "started", "####"] => return :buffer_started
    [word, "[LOST", _, "EVENTS]"] | [word, "[LOST", "EVENTS]"] => word
    [word, count, "EVENTS", "DROPPED]"] if count.starts_with("[") => word
    [word, "[EVENTS", "DROPPED]"] => word
    else => return :other
  }

  :lost(parse_cpu(cpu.strip_prefix("CPU:") else return :other))
}

fn kind_of(word: [u8]) -> Kind? {
  name = word.strip_prefix("sched:") else word
  match try (name.strip_suffix(":") else name).utf8() {
    "sched_waking" | "sched_wakeup" | "sched_wakeup_new" => :wakeup
    "sched_process_exit" => :exit
    "sched_switch" => :switch
    else => none
  }
}

fn read_event(kind: Kind, cpu_digits: [u8], time_word: [u8], fields: [u8]) -> Line? {
  cpu = try parse_cpu(cpu_digits)
  stamp = try time_word.strip_suffix(":")
  if not stamp.is_empty() and stamp.all(byte => byte.is_digit()) { return :ticks }

  time = try parse_seconds(stamp)
  var words = Words { rest: fields }
  if kind is :switch {
    from = try words.take_task("prev_comm=", " prev_pid=", "prev_prio=")
    departure = try departure_of(try words.take_word().strip_prefix("prev_state="))
    if words.take_word() != "==>".bytes { return none }
    to = try words.take_task("next_comm=", " next_pid=", "next_prio=")
    return :event(Event { time, action: :switch(from.pid, departure, to.pid) }, cpu, from, to)
  }

  task = try words.take_task("comm=", " pid=", "prio=")
  pid = task.pid else return :other
  action: Action = if kind is :exit { :exit(pid) } else { :wakeup(pid) }
  :event(Event { time, action }, cpu, task, none)
}

// The part of a line that hasn't been read yet.
type Words { rest: [u8] }

fn Words.take_word(edit self) -> [u8] {
  text = @rest.trim_start()
  size = text.find_or_end(' ')
  @rest = text[size..]
  text[..size]
}

fn Words.take_task(edit self, name_key: Str, pid_key: Str, priority_key: Str) -> Naming? {
  text = try @rest.trim_start().strip_prefix(name_key)
  name = text[..try name_size(text, pid_key)]
  (digits, some(later)) = (try text[name.size..].strip_prefix(pid_key)).cut(' ') else return none
  @rest = later
  number = try digits.parse_digits(10)
  _ = try (try @take_word().strip_prefix(priority_key)).to_int()
  Naming { pid: if number == 0 { none } else { try Pid.of(number) }, name }
}

// Finds the key that ends a name. The name may hold that key too, so it's the last within reach.
fn name_size(text: [u8], key: [u8]) -> Size? {
  for size in reverse 0..=min(text.size, max_name_size) {
    if text[size..].starts_with(key) { return size }
  }

  none
}

fn departure_of(state: [u8]) -> Departure? {
  match state {
    [] => none
    ['R'] | ['R', '+'] => :preempted
    ['X'] | ['Z'] => :dead
    else => :sleeping
  }
}

fn parse_cpu(digits: [u8]) -> Cpu? { Cpu.of(try digits.parse_digits(10)) }

fn parse_seconds(text: [u8]) -> Nanos? {
  (whole, some(decimals)) = text.cut('.') else return none
  if decimals.size > max_decimals { return none }
  nanos = try (try whole.parse_digits(10)).checked_mul(nanos_per_second)
  scale = try 10.checked_pow(max_decimals - decimals.size)
  Nanos.of(try nanos.checked_add(try (try decimals.parse_digits(10)).checked_mul(scale)))
}
