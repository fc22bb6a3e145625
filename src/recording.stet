// A kernel's recording in a file, which needn't fit in memory. It's read through once to check it,
// and then again a chunk at a time.
import io
import ./events { Event, Pid }
import ./fingerprint { Fingerprint, Hasher }
import ./kernel_text { Naming }
import ./line_reader { LineReader, Place, Position }
import ./losses { Doubts, Gaps, Search }

pub type Problem =
  | not_a_file
  | unreadable(line: Int)
  | ticks(line: Int)
  | lost(line: Int)
  | no_events
  | changed

pub Problem is Shown {
  fn text(self) -> LogLine {
    match self {
      :not_a_file => "the recording is read more than once, so it has to be a plain file"
      :unreadable(line) => "line {line} has an event that can't be read"
      :ticks(line) => "line {line} has a time that isn't in seconds; set trace_clock to mono"
      :lost(line) => "line {line} says that events were lost; use --allow-lost to go on past it"
      :no_events => "the file has no events to analyze"
      :changed => "the file changed after it was checked"
    }
  }
}

pub type Recording {
  file: io.File,
  chunk_size: Size,
  start: Place = Place {},        // The events before this are left out.
  doubts: Doubts = Doubts.new(),  // So are these wakeups.
  pub readonly left_out: Size = 0,
  pub readonly loss_count: Size = 0,
  pub readonly event_count: Size = 0,
  fingerprints: List<Fingerprint> = [],  // Of each chunk, as it was when the file was checked.
  names: Map<Pid, List<u8>> = Map(),
}

// Reads the whole file, and fails if it isn't fit to be analyzed.
pub fn check(path: Path, chunk_size: Size, allow_lost: Bool) -> Recording {
  require chunk_size > 0

  file = io.open(path)
  if file.stat().kind is not :file { fail Problem.not_a_file }

  var reader = LineReader.new(file), tally = Tally { chunk_size }, line_number = 0
  var recording = Recording { file, chunk_size }, gaps = Gaps.new()
  while reader.read((place, line) => {
    line_number += 1
    match line {
      :event(event, cpu, first, second) => {
        recording.keep_name(first)
        if second is some(naming) { recording.keep_name(naming) }
        tally.add(event)
        gaps.add_event(place.position, cpu)
      }
      :buffer_started => {
        recording.start = place
        recording.left_out += tally.event_count
        tally = Tally { chunk_size }
        gaps = Gaps.new()
      }
      :unreadable => fail Problem.unreadable(line_number)
      :ticks => fail Problem.ticks(line_number)
      :lost(cpu) => {
        if not allow_lost { fail Problem.lost(line_number) }
        recording.loss_count += 1
        gaps.add_loss(place.position, cpu)
      }
      :other => {}
    }
  }) {}

  if tally.event_count == 0 { fail Problem.no_events }
  recording.set_chunks(tally)
  if not gaps.is_empty() { recording.leave_out(recording.find_doubts(gaps)) }
  recording
}

fn Recording.find_doubts(self, take gaps: Gaps) -> Doubts {
  var search = Search.new(gaps)
  @each_event((position, event) => search.add(position, event))
  search.doubts
}

// Cuts the chunks again, without the wakeups that are in doubt.
fn Recording.leave_out(edit self, take doubts: Doubts) {
  if doubts.is_empty() { return }

  var tally = Tally { chunk_size: @chunk_size }
  @each_event((position, event) => if not doubts.covers(position, event) { tally.add(event) })
  @doubts = doubts
  @left_out += @event_count - tally.event_count
  @set_chunks(tally)
}

// Counts events, and fingerprints each chunk that they fill.
type Tally {
  chunk_size: Size,
  event_count: Size = 0,
  fingerprints: List<Fingerprint> = [],
  hasher: Hasher = Hasher.new(),
}

fn Tally.add(edit self, event: Event) {
  @hasher.add(event)
  @event_count += 1
  if @event_count % @chunk_size == 0 {
    @fingerprints.push(replace(edit @hasher, Hasher.new()).fingerprint())
  }
}

fn Recording.set_chunks(edit self, take tally: Tally) {
  @event_count = tally.event_count
  @fingerprints = tally.fingerprints
  if @event_count % @chunk_size != 0 { @fingerprints.push(tally.hasher.fingerprint()) }
}

fn Recording.keep_name(edit self, naming: Naming) {
  pid = naming.pid else return
  edit name = @names.get_or_insert(pid, [])
  name.clear()
  name.extend(naming.name)
}

pub fn Recording.chunk_count(self) -> Size { @fingerprints.size }

// The last name that the events give a task.
pub fn Recording.name_of(self, pid: Pid) -> [u8]? { (try @names.get(pid))[..] }

// Passes on each chunk's number and events, in order. It fails before one that has changed.
pub fn Recording.each_chunk<E>(self, handle: fn(Size, [Event]) fails E) {
  var reader = LineReader.new(@file, @start), events = List<Event>()
  for number in 0..@chunk_count() {
    events.clear()
    @read_chunk(edit reader, number, (_, event) => events.push(event))
    handle(number, events)
  }
}

fn Recording.each_event(self, handle: fn(Position, Event)) {
  var reader = LineReader.new(@file, @start)
  for number in 0..@chunk_count() { @read_chunk(edit reader, number, handle) }
}

// Passes on the events of the chunk that the reader has come to, and then fails if they've changed.
fn Recording.read_chunk(self, edit reader: LineReader, number: Size, handle: fn(Position, Event)) {
  var hasher = Hasher.new(), missing = min(@chunk_size, @event_count - number * @chunk_size)
  while missing > 0 {
    has_read = reader.read((place, line) => {
      if line is :event(event, _, _, _) and not @doubts.covers(place.position, event) {
        handle(place.position, event)
        hasher.add(event)
        missing -= 1
      }
    })

    if not has_read { fail Problem.changed }
  }

  if hasher.fingerprint() != @fingerprints[number] { fail Problem.changed }
}
