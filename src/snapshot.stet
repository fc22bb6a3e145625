// What a snapshot's rows stand for. `State.save_rows` is proved to save rows that add up to the
// whole state, and `State.restore` to add each row to the state in just that way.
import bytes
import ./events { Event, Pid }
import ./fingerprint { Fingerprint }
import ./histogram { Histogram }
import ./replay { Inconsistency, TaskState }
import ./state { SavedRow, TraceName }
import ./trace { Heading, Part, Trace }

// A claim can't name a callback's calls, so every row is saved through this. Its image is what the
// rows so far add up to, and isn't there at run time.
pub type Writer { pub readonly image: ProofOnly<Image> = proof_only(Image { next_serial: 0 }) }

pub fn Writer.new() -> Writer { Writer {} }

pub fn Writer.write(edit self, take row: SavedRow, save: fn(take SavedRow)) {
  claim identical(@image, with_row(old @image, old row))

  @image = proof_only(with_row(@image, row))
  save(row)
}

pub fn Writer.write_part(edit self, take part: Part, save: fn(take SavedRow)) {
  @write(:part(part), save)
}

// Nothing calls this. Its claim shows that a row which is written is really saved.
pub fn rows_saved_by_write(edit writer: Writer, row: SavedRow) -> List<SavedRow> {
  claim result.size == 1 and identical(result[0], row)

  var saved = List<SavedRow>()
  writer.write(row, each => saved.push(each))
  saved
}

pub proof fn a_row_reads_back(row: SavedRow) {
  claim bytes.try_decode<SavedRow>(bytes.encode(row)) == row
}

// ## Terms for the claims

// All that a State holds, and all that a Trace does, as lists that rows can be added to.
pub spec data Image {
  next_serial: Size,
  names: List<TraceName> = [],
  traces: List<TraceImage> = [],
}

pub spec data TraceImage {
  heading: Heading,
  waiting: List<List<Event>> = [],
  states: List<MapEntry<Pid, TaskState>> = [],
  histograms: List<MapEntry<Pid, Histogram>> = [],
  inconsistencies: List<Inconsistency> = [],
  fingerprints: List<Fingerprint> = [],
}

pub spec fn image_of(trace: Trace) -> TraceImage {
  TraceImage {
    heading: Heading { serial: trace.serial, done: trace.done, times_issued: trace.times_issued },
    waiting: trace.waiting.items(),
    states: trace.states.entry_list(),
    histograms: trace.histograms.entry_list(),
    inconsistencies: trace.inconsistencies,
    fingerprints: trace.fingerprints,
  }
}

// This fails if Trace gets a field that its image leaves out.
pub proof fn an_image_is_the_whole_trace(one: Trace, other: Trace) {
  require identical(image_of(one), image_of(other))
  claim one == other
}

// Whether the rows since `start` have brought its last trace to `last`, and changed nothing else.
pub spec fn Writer.is_at(self, start: Image, last: TraceImage) -> Bool {
  identical(@image, with_last(start, last))
}

pub spec fn with_row(image: Image, row: SavedRow) -> Image {
  match row {
    :next_serial(next_serial) => Image { next_serial }
    :trace(name, heading) => Image {
      ..image,
      names: image.names + [name],
      traces: image.traces + [TraceImage { heading }],
    }
    :part(part) => {
      last = image.traces.last() else return image
      with_last(image, with_part(last, part))
    }
  }
}

spec fn with_last(image: Image, last: TraceImage) -> Image {
  if image.traces.is_empty() { return image }
  Image { ..image, traces: image.traces[..image.traces.size - 1] + [last] }
}

pub spec fn with_part(image: TraceImage, part: Part) -> TraceImage {
  match part {
    :chunk(_) => TraceImage { ..image, waiting: image.waiting + [[]] }
    :events(events) => {
      last = image.waiting.last() else return image
      TraceImage { ..image, waiting: image.waiting[..image.waiting.size - 1] + [last + events] }
    }
    :task(key, value) => TraceImage { ..image, states: image.states + [MapEntry { key, value }] }
    :histogram(key, value) => TraceImage {
      ..image,
      histograms: image.histograms + [MapEntry { key, value }],
    }
    :inconsistencies(batch) => TraceImage {
      ..image,
      inconsistencies: image.inconsistencies + batch,
    }
    :fingerprint(counted) => TraceImage { ..image, fingerprints: image.fingerprints + [counted] }
  }
}
