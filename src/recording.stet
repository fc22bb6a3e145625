// A kernel's recording in a file, which needn't fit in memory. It's read through once to check it,
// and then again a chunk at a time.
import io
import ./events { Event, Pid }
import ./fingerprint { Fingerprint, Hasher }
import ./kernel_text { Line, Naming }
import ./losses { Doubts, Gaps, Search }

// An event's fields end long before this. The rest of a longer line isn't kept.
const max_line_start = 64 << 10

pub type Problem =
  | not_a_file
  | unreadable(line: Int)
  | ticks(line: Int)
  | lost(line: Int)
  | no_events
  | changed

pub Problem is Shown {
  fn text(self) -> LogLine {
    match self {
      :not_a_file => "the recording is read more than once, so it has to be a plain file"
      :unreadable(line) => "line {line} has an event that can't be read"
      :ticks(line) => "line {line} has a time that isn't in seconds; set trace_clock to mono"
      :lost(line) => "line {line} says that events were lost; use --allow-lost to go on past it"
      :no_events => "the file has no events to analyze"
      :changed => "the file changed after it was checked"
    }
  }
}

pub type Recording {
  file: io.File,
  chunk_size: Size,
  start: Size = 0,                // The events before this offset are left out.
  doubts: Doubts = Doubts.new(),  // So are these wakeups.
  pub readonly left_out: Size = 0,
  pub readonly loss_count: Size = 0,
  pub readonly event_count: Size = 0,
  fingerprints: List<Fingerprint> = [],  // Of each chunk, as it was when the file was checked.
  names: Map<Pid, List<u8>> = Map(),
}

// Reads the whole file, and fails if it isn't fit to be analyzed.
pub fn check(path: Path, chunk_size: Size, allow_lost: Bool) -> Recording {
  require chunk_size > 0

  file = io.open(path)
  if file.stat().kind is not :file { fail Problem.not_a_file }

  var reader = file.reader(), tally = Tally { chunk_size }, line_number = 0
  var recording = Recording { file, chunk_size }, gaps = Gaps.new()
  while reader.fill(max_line_start) > 0 {
    line_number += 1
    match next_line(reader) {
      :event(event, cpu, first, second) => {
        recording.keep_name(first)
        if second is some(naming) { recording.keep_name(naming) }
        tally.add(event)
        gaps.add_event(cpu)
      }
      :buffer_started => {
        recording.start = reader.position()
        recording.left_out += tally.event_count
        tally = Tally { chunk_size }
        gaps = Gaps.new()
      }
      :unreadable => fail Problem.unreadable(line_number)
      :ticks => fail Problem.ticks(line_number)
      :lost(cpu) => {
        if not allow_lost { fail Problem.lost(line_number) }
        recording.loss_count += 1
        gaps.add_loss(cpu)
      }
      :other => {}
    }

    skip_line(edit reader)
  }

  if tally.event_count == 0 { fail Problem.no_events }
  recording.set_chunks(tally)
  if not gaps.is_empty() { recording.leave_out(recording.find_doubts(gaps)) }
  recording
}

fn Recording.find_doubts(self, take gaps: Gaps) -> Doubts {
  var search = Search.new(gaps)
  @each_chunk((_, events) => for event in events { search.add(event) })
  search.doubts
}

// Cuts the chunks again, without the wakeups that are in doubt.
fn Recording.leave_out(edit self, take doubts: Doubts) {
  if doubts.is_empty() { return }

  var tally = Tally { chunk_size: @chunk_size }
  @each_chunk(
    (number, events) => for index, event in events {
      if not doubts.covers(number * @chunk_size + index, event) { tally.add(event) }
    }
  )

  @doubts = doubts
  @left_out += @event_count - tally.event_count
  @set_chunks(tally)
}

// Counts events, and fingerprints each chunk that they fill.
type Tally {
  chunk_size: Size,
  event_count: Size = 0,
  fingerprints: List<Fingerprint> = [],
  hasher: Hasher = Hasher.new(),
}

fn Tally.add(edit self, event: Event) {
  @hasher.add(event)
  @event_count += 1
  if @event_count % @chunk_size == 0 {
    @fingerprints.push(replace(edit @hasher, Hasher.new()).fingerprint())
  }
}

fn Recording.set_chunks(edit self, take tally: Tally) {
  @event_count = tally.event_count
  @fingerprints = tally.fingerprints
  if @event_count % @chunk_size != 0 { @fingerprints.push(tally.hasher.fingerprint()) }
}

fn Recording.keep_name(edit self, naming: Naming) {
  pid = naming.pid else return
  edit name = @names.get_or_insert(pid, [])
  name.clear()
  name.extend(naming.name)
}

pub fn Recording.chunk_count(self) -> Size { @fingerprints.size }

// The last name that the events give a task.
pub fn Recording.name_of(self, pid: Pid) -> [u8]? { (try @names.get(pid))[..] }

// Passes on each chunk's number and events, in order. It fails before one that has changed.
pub fn Recording.each_chunk<E>(self, handle: fn(Size, [Event]) fails E) {
  var reader = @file.reader(at: @start), events = List<Event>(), position = 0
  for number, checked in @fingerprints {
    size = min(@chunk_size, @event_count - number * @chunk_size)
    events.clear()
    while events.size < size and reader.fill(max_line_start) > 0 {
      if next_line(reader) is :event(event, _, _, _) {
        if not @doubts.covers(position, event) { events.push(event) }
        position += 1
      }

      skip_line(edit reader)
    }

    if fingerprint.of(events) != checked { fail Problem.changed }
    handle(number, events)
  }
}

fn next_line(reader: io.Reader) -> Line {
  kernel_text.read_line(reader.buffered().first_items(max_line_start).cut('\n').0)
}

fn skip_line(edit reader: io.Reader) {
  while reader.fill(1) > 0 {
    if reader.buffered().find('\n') is some(end) { return reader.skip(end + 1) }
    reader.skip(reader.buffered().size)
  }
}
