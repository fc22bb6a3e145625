// A kernel's recording in a file, which needn't fit in memory. It's read through once to check it,
// and then again a chunk at a time.
import io
import ./chunks { Chunks }
import ./events { Event, Pid }
import ./fingerprint { Hasher }
import ./kernel_text { Naming }
import ./line_reader { LineReader, Place, Position }
import ./losses { Doubts, Gaps, Search }

pub type Problem =
  | not_a_file
  | unreadable(line: Int)
  | ticks(line: Int)
  | lost(line: Int)
  | no_events
  | changed

pub Problem is Shown {
  fn text(self) -> LogLine {
    match self {
      :not_a_file => "the recording is read more than once, so it has to be a plain file"
      :unreadable(line) => "line {line} has an event that can't be read"
      :ticks(line) => "line {line} has a time that isn't in seconds; set trace_clock to mono"
      :lost(line) => "line {line} says that events were lost; use --allow-lost to go on past it"
      :no_events => "the file has no events to analyze"
      :changed => "the file changed after it was checked"
    }
  }
}

pub type Recording {
  file: io.File,
  start: Place,    // The events before this are left out.
  doubts: Doubts,  // So are these wakeups.
  chunks: Chunks,  // The other events, as they were when the file was checked.
  names: Map<Pid, List<u8>>,
  pub readonly left_out: Size,
  pub readonly loss_count: Size,
}

// Reads the whole file, and fails if it isn't fit to be analyzed.
pub fn check(path: Path, chunk_size: Size, allow_lost: Bool) -> Recording {
  require chunk_size > 0

  file = io.open(path)
  if file.stat().kind is not :file { fail Problem.not_a_file }

  survey = survey_of(file, chunk_size, allow_lost)
  if survey.chunks.event_count == 0 { fail Problem.no_events }

  events_in_file = survey.start.position + survey.chunks.event_count
  doubts = survey.find_doubts(file)
  chunks = if doubts.is_empty() { take survey.chunks } else { survey.cut_without(doubts, file) }
  left_out = events_in_file - chunks.event_count
  Recording {
    file,
    start: survey.start,
    doubts,
    chunks,
    names: take survey.names,
    left_out,
    loss_count: survey.loss_count,
  }
}

pub fn Recording.event_count(self) -> Size { @chunks.event_count }
pub fn Recording.chunk_count(self) -> Size { @chunks.count() }

// The last name that the events give a task.
pub fn Recording.name_of(self, pid: Pid) -> [u8]? { (try @names.get(pid))[..] }

// Passes on each chunk's number and events, in order. It fails before one that has changed.
pub fn Recording.each_chunk<E>(self, handle: fn(Size, [Event]) fails E) {
  var reader = LineReader.new(@file, @start), events = List<Event>()
  for number in 0..@chunks.count() {
    events.clear()
    reread_chunk(edit reader, @chunks, number, @doubts, (_, event) => events.push(event))
    handle(number, events)
  }
}

// ## The first reading

type Survey {
  start: Place = Place {},  // The last line to say that a buffer started, or else the first.
  chunks: Chunks,           // All of the events from there on.
  gaps: Gaps = Gaps.new(),  // The gaps among those.
  loss_count: Size = 0,
  names: Map<Pid, List<u8>> = Map(),
}

fn survey_of(file: io.File, chunk_size: Size, allow_lost: Bool) -> Survey {
  var survey = Survey { chunks: Chunks.new(chunk_size) }, line_number = 0
  line_reader.each_line(file, (place, line) => {
    line_number += 1
    match line {
      :event(event, cpu, first, second) => {
        survey.keep_name(first)
        if second is some(naming) { survey.keep_name(naming) }
        survey.chunks.add(event)
        survey.gaps.add_event(place.position, cpu)
      }
      :buffer_started => {
        survey.start = place
        survey.chunks = Chunks.new(chunk_size)
        survey.gaps = Gaps.new()
      }
      :unreadable => fail Problem.unreadable(line_number)
      :ticks => fail Problem.ticks(line_number)
      :lost(cpu) => {
        if not allow_lost { fail Problem.lost(line_number) }
        survey.loss_count += 1
        survey.gaps.add_loss(place.position, cpu)
      }
      :other => {}
    }
  })

  survey
}

fn Survey.keep_name(edit self, naming: Naming) {
  pid = naming.pid else return
  edit name = @names.get_or_insert(pid, [])
  name.clear()
  name.extend(naming.name)
}

// ## Reading it again

fn Survey.find_doubts(self, file: io.File) -> Doubts {
  if @gaps.is_empty() { return Doubts.new() }

  var search = Search.new(@gaps)
  @each_event(file, (position, event) => search.add(position, event))
  search.into_doubts()
}

fn Survey.cut_without(self, doubts: Doubts, file: io.File) -> Chunks {
  var kept = Chunks.new(@chunks.chunk_size)
  @each_event(file, (position, event) => if not doubts.covers(position, event) { kept.add(event) })
  kept
}

fn Survey.each_event(self, file: io.File, handle: fn(Position, Event)) {
  var reader = LineReader.new(file, @start)
  no_doubts = Doubts.new()
  for number in 0..@chunks.count() {
    reread_chunk(edit reader, @chunks, number, no_doubts, handle)
  }
}

// Passes on the events of the chunk that the reader has come to, and then fails if they've changed.
// `doubts` are the wakeups that the chunks were cut without.
fn reread_chunk(
  edit reader: LineReader,
  chunks: Chunks,
  number: Size,
  doubts: Doubts,
  handle: fn(Position, Event),
) {
  var hasher = Hasher.new(), missing = chunks.size_of(number)
  while missing > 0 {
    has_read = reader.read((place, line) => {
      if line is :event(event, _, _, _) and not doubts.covers(place.position, event) {
        handle(place.position, event)
        hasher.add(event)
        missing -= 1
      }
    })

    if not has_read { fail Problem.changed }
  }

  if hasher.fingerprint() != chunks.fingerprint_of(number) { fail Problem.changed }
}
