// Everything that survives a restart, and the commands that change it. The engine runs one command
// at a time, and answers once it's on disk. It undoes nothing, so each command checks before it
// edits.
import bytes { Bytes }
import server/state_machine
import ./events { Event }
import ./fingerprint { Fingerprint, digest_of }
import ./queries { Question, View }
import ./refusal { Refusal }
import ./replay { Report }
import ./snapshot { Image, Writer, with_row }
import ./trace {
  Heading, Part, Trace, Work, has_added, has_issued, has_recorded, is_blank, is_ready,
  is_true_report, is_verdict,
}

const max_name_size = 64
const name_characters = ascii_set_where(c => c.is_letter() or c.is_digit() or c is '.' | '_' | '-')

pub type TraceName = Text
  where 1 <= it.size <= max_name_size and it.bytes.all(c => name_characters.has(c))

pub data ChunkId { name: TraceName, serial: Size, number: Size }

data Quota { traces: Size, waiting_events: Size }

// All of this is kept in memory.
const quota = Quota { traces: 10_000, waiting_events: 10_000_000 }

pub type State { traces: Map<TraceName, Trace> = Map(), next_serial: Size = 0 }
  claim every _, each in @traces { each.serial < @next_serial }

pub type Command =
  | add_chunk(name: TraceName, number: Size, events: List<Event>)
  | issue(ChunkId)
  | record(ChunkId, Report)
  | drop(TraceName)

pub Command is Bytes

pub type Answer = done | issued(work: Work, attempt: Size)

pub type Query =
  | ready_chunks
  | about(TraceName, Question)
  | compare(name: TraceName, number: Size, sent: Fingerprint)

pub type Found = ready_chunks(List<ChunkId>) | view(View) | no_trace | compared(Refusal) | not_added

pub shared port Engine = state_machine.Machine<State, Command, Query, Answer, Refusal, Found>

pub fn new() -> State { State {} }

// Refuses a chunk before the engine spends a write on it.
pub fn precheck(state: State, command: Command) fails Refusal {
  // It refuses nothing that `execute` would take.
  claim fails
    == (command is :add_chunk(name, number, events)
      and not can_add(state, name, number, events.size))

  // A chunk is compared exactly when its number has been used.
  claim if command is :add_chunk(name, number, events) {
    if is_added(state, name, number) {
      fails Refusal(refusal) and is_verdict(refusal, state.traces[name], number, digest_of(events))
    } else {
      not (fails Refusal.exists or fails Refusal.differs)
    }
  }

  if command is :add_chunk(name, number, events) {
    state.check_can_add(name, number, events, quota)
  }
}

// These are refused when memory is full. A chunk's results can take more room than its events did.
pub fn may_grow(command: Command) -> Bool { command is :add_chunk(_, _, _) | :record(_, _) }

pub fn execute(edit state: State, command: Command) -> Answer fails Refusal {
  // A command leaves the other traces alone, and one that's refused changes nothing at all.
  claim every name: TraceName {
    name == target_of(command) or identical(state.traces.get(name), (old state).traces.get(name))
  }

  claim if fails { identical(state, old state) }

  // What it does to its own trace.
  claim if command is :add_chunk(name, number, events) {
    succeeds == can_add(old state, name, number, events.size)
      and if succeeds { has_taken_chunk(old state, state, name, events) }
  }

  claim if command is :add_chunk(name, number, events) {
    if is_added(old state, name, number) {
      fails Refusal(refusal)
        and is_verdict(refusal, (old state).traces[name], number, digest_of(events))
    } else {
      not (fails Refusal.exists or fails Refusal.differs)
    }
  }

  claim if command is :issue(chunk) {
    succeeds == (trace_for(old state, chunk) is some(before) and is_ready(before, chunk.number))
      and if succeeds {
        result is :issued(work, attempt)
          and trace_for(old state, chunk) is some(before)
          and trace_for(state, chunk) is some(after)
          and has_issued(before, after, work)
          and attempt == after.times_issued
      }
  }

  claim if command is :record(chunk, report) {
    (if trace_for(old state, chunk) is some(before)
        and is_true_report(before, chunk.number, report) {
      succeeds
    })
      and if succeeds {
        trace_for(old state, chunk) is some(before)
          and trace_for(state, chunk) is some(after)
          and is_ready(before, chunk.number)
          and has_recorded(before, after, report)
      }
  }

  claim if command is :drop(name) {
    succeeds == (old state).traces.has(name) and not state.traces.has(name)
  }

  // A chunk of a dropped trace can never be issued or counted, even if its name is used again.
  claim if command is :drop(name) {
    every chunk: ChunkId {
      if chunk.name == name and trace_for(old state, chunk) is not none { is_dropped(state, chunk) }
    }
  }

  claim every chunk: ChunkId {
    if is_dropped(old state, chunk) { is_dropped(state, chunk) }
  }

  claim if command is :issue(chunk) | :record(chunk, _) and is_dropped(old state, chunk) {
    fails Refusal.no_trace
  }

  match command {
    :add_chunk(name, number, events) => {
      state.check_can_add(name, number, events, quota)
      if not state.traces.has(name) {
        state.traces[name] = Trace.new(state.next_serial)
        state.next_serial += 1
      }

      state.traces[name].add_chunk(number, events)
      :done
    }
    :issue(chunk) => {
      edit trace = state.trace_of(chunk) else fail Refusal.no_trace
      work = trace.issue(chunk.number)
      :issued(work, trace.times_issued)
    }
    :record(chunk, report) => {
      edit trace = state.trace_of(chunk) else fail Refusal.no_trace
      trace.record(chunk.number, report)
      :done
    }
    :drop(name) => {
      if state.traces.swap_remove(name) is none { fail Refusal.no_trace }
      :done
    }
  }
}

pub fn look_up(state: State, query: Query) -> Found {
  // Every chunk that can be released is offered to the workers, and no other.
  claim if query is :ready_chunks {
    result is :ready_chunks(chunks)
      and (every chunk in chunks {
        trace_for(state, chunk) is some(found) and is_ready(found, chunk.number)
      })
      and every name, found in state.traces {
        if found.waiting.size > 0 {
          chunks.has(ChunkId { name, serial: found.serial, number: found.done })
        }
      }
  }

  // A question is answered from its own trace.
  claim if query is :about(name, question) {
    match state.traces.get(name) {
      some(found) => result is :view(view) and queries.is_answer(view, found, question)
      none => result is :no_trace
    }
  }

  // A chunk that there's no room for is compared just as a command would compare it.
  claim if query is :compare(name, number, sent) {
    if is_added(state, name, number) {
      result is :compared(refusal) and is_verdict(refusal, state.traces[name], number, sent)
    } else {
      result is :not_added
    }
  }

  match query {
    :ready_chunks => :ready_chunks(state.traces.filter_map((name, trace) => ChunkId {
      name,
      serial: trace.serial,
      number: try trace.ready_chunk(),
    }))
    :about(name, question) => {
      trace = state.traces.get(name) else return :no_trace
      :view(queries.answer(trace, question))
    }
    :compare(name, number, sent) => {
      trace = state.traces.get(name) else return :not_added
      if number < trace.chunk_count() { :compared(trace.compare(number, sent)) } else { :not_added }
    }
  }
}

fn State.trace_of(self, chunk: ChunkId) -> edit Trace? {
  if @traces.get(chunk.name)?.serial != chunk.serial { return none }
  @traces.get(chunk.name)
}

fn State.check_can_add(self, name: TraceName, number: Size, events: [Event], limits: Quota) {
  claim if limits == quota { succeeds == can_add(self, name, number, events.size) }

  if @traces.get(name) is some(trace) {
    trace.check_is_next(number, events)
  } else {
    if number != 0 { fail Refusal.gap }
    if @traces.size >= limits.traces { fail Refusal.full }
  }

  var waiting_events: Int = events.size
  for _, trace in @traces { waiting_events += trace.waiting_events }

  if waiting_events > limits.waiting_events { fail Refusal.full }
}

// ## Snapshots

// A snapshot that's written whole needs several times the state's memory, so ours is made of rows.
// `next_serial` comes first, and a part belongs to the last trace before it.
pub type SavedRow = next_serial(Size) | trace(TraceName, Heading) | part(Part)

pub SavedRow is Bytes

// The snapshot of a build from before there were rows.
type WholeState { traces: Map<TraceName, Trace> = Map(), next_serial: Size = 0 }
  claim every _, each in @traces { each.serial < @next_serial }

WholeState is Bytes

pub State is state_machine.InRows {
  Row = SavedRow

  fn each_row(self, save: fn(take SavedRow)) { _ = @save_rows(save) }

  fn restore(edit self, row: SavedRow) {
    claim identical(image_of(self), with_row(image_of(old self), row))

    match row {
      :next_serial(next_serial) => self = State { next_serial }
      :trace(name, heading) => {
        if heading.serial >= @next_serial { panic("a saved trace's serial has been given out") }
        if @traces.has(name) { panic("a trace was saved twice") }
        @traces[name] = Trace.from_heading(heading)
      }
      :part(part) => @traces.value_at(@traces.size - 1).restore(part)
    }
  }

  fn restore_whole(edit self, saved: [u8]) -> Bool {
    WholeState { traces, next_serial } = bytes.try_decode<WholeState>(saved) else return false
    self = State { traces, next_serial }
    true
  }
}

fn State.save_rows(self, save: fn(take SavedRow)) -> Writer {
  // The rows add up to the whole state.
  claim identical(result.image, image_of(self))

  spec whole = image_of(self)
  var writer = Writer.new()
  writer.write(:next_serial(@next_serial), save)
  for index in 0..@traces.size {
    invariant identical(writer.image, Image {
      ..whole,
      names: whole.names[..index],
      traces: whole.traces[..index],
    })

    trace = @traces.value_at(index)
    writer.write(:trace(@traces.key_at(index), trace.heading()), save)
    trace.each_part(edit writer, save)
  }

  writer
}

// ## Terms for the claims

spec fn image_of(state: State) -> Image {
  Image {
    next_serial: state.next_serial,
    names: state.traces.keys(),
    traces: state.traces.values().map(each => snapshot.image_of(each)),
  }
}

// This fails if State gets a field that its image leaves out.
pub proof fn an_image_is_the_whole_state(one: State, other: State) {
  require identical(image_of(one), image_of(other))
  claim one == other
}

spec fn target_of(command: Command) -> TraceName {
  match command {
    :add_chunk(name, _, _) | :drop(name) => name
    :issue(chunk) | :record(chunk, _) => chunk.name
  }
}

// The trace that a chunk belongs to, which isn't a later one with the same name.
spec fn trace_for(state: State, chunk: ChunkId) -> Trace? {
  found = try state.traces.get(chunk.name)
  if found.serial == chunk.serial { found } else { none }
}

spec fn is_dropped(state: State, chunk: ChunkId) -> Bool {
  chunk.serial < state.next_serial and trace_for(state, chunk) is none
}

spec fn is_added(state: State, name: TraceName, number: Int) -> Bool {
  state.traces.get(name) is some(found) and number < found.done + found.waiting.size
}

// The limits are README.md's, and are written out so that a slip in `quota` is caught.
spec fn can_add(state: State, name: TraceName, number: Int, event_count: Int) -> Bool {
  is_next = match state.traces.get(name) {
    some(found) => number == found.done + found.waiting.size
    none => number == 0 and state.traces.size < 10_000
  }

  is_next and state.traces.values().sum(each => each.waiting_events) + event_count <= 10_000_000
}

// A chunk joins its trace, or else begins one that inherits nothing.
spec fn has_taken_chunk(before: State, after: State, name: TraceName, events: [Event]) -> Bool {
  now = after.traces.get(name) else return false
  match before.traces.get(name) {
    some(was) => has_added(was, now, events)
    none => is_blank(now) and now.waiting.size == 1 and now.waiting[0] == events
  }
}
