// Reads and writes the lines of the protocol, which README.md describes.
import ./events { Departure, Event, Nanos, Pid }
import ./state { TraceName }

pub const max_line_size = 256
pub const max_chunk_events = 1_000_000

pub type Request = put(name: TraceName, number: Size)

pub fn parse_request(line: Str) -> Request? {
  match line.words().list() {
    ["PUT", name, number] => :put(try TraceName.of(name), try parse_size(number))
    else => none
  }
}

pub fn parse_event(line: Str) -> Event? {
  match line.words().list() {
    ["wakeup", time, pid] => Event {
      time: try parse_nanos(time),
      action: :wakeup(try parse_pid(pid)),
    }
    ["exit", time, pid] => Event { time: try parse_nanos(time), action: :exit(try parse_pid(pid)) }
    ["switch", time, from, departure, to] => Event {
      time: try parse_nanos(time),
      action: :switch(
        if from == "0" { none } else { try parse_pid(from) },
        try Departure.from_name(departure),
        if to == "0" { none } else { try parse_pid(to) },
      ),
    }
    else => none
  }
}

fn parse_size(word: Str) -> Size? { Size.of(try word.parse_digits(10)) }
fn parse_nanos(word: Str) -> Nanos? { Nanos.of(try word.parse_digits(10)) }
fn parse_pid(word: Str) -> Pid? { Pid.of(try word.parse_digits(10)) }
