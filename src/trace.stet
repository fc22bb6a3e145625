// One trace, and how far its analysis has got. Other modules can't write its fields, so these
// methods are the only way to release a chunk or to count one.
import bytes { Bytes }
import ./events { Event, Pid, is_named }
import ./fingerprint { Fingerprint, digest_of }
import ./histogram { Histogram, Histograms }
import ./refusal { Refusal }
import ./replay { Inconsistency, Report, TaskState, TaskTable }
import ./snapshot { TraceImage, Writer, image_of, with_part }
import ./state { SavedRow }

pub type Trace {
  pub readonly serial: Size,  // Tells this trace from a dropped one that had the same name.
  // How many chunks have been counted, which is also the number of the first one in `waiting`.
  pub readonly done: Size = 0,
  pub readonly waiting: Deque<List<Event>> = Deque(),
  pub readonly waiting_events: Size = 0,   // In all of those chunks.
  pub readonly times_issued: Size = 0,     // Of the first chunk in `waiting`.
  pub readonly states: TaskTable = Map(),  // As the last chunk that was counted left them.
  pub readonly histograms: Histograms = Map(),
  pub readonly inconsistencies: List<Inconsistency> = [],
  // Of the counted chunks, up to the latest. A build from before there were any may have counted
  // the first few, which have none.
  pub readonly fingerprints: List<Fingerprint> = [],
}
  // Progress never goes back, and the states and results change only when it moves on by a chunk.
  // `restore` has a claim of its own.
  claim every method except [restore] {
    @done == old @done + 1
      or (@done == old @done
        and identical(@states, old @states)
        and identical(@histograms, old @histograms)
        and @inconsistencies == old @inconsistencies)
  }

  // What a chunk is compared with never changes, even as it's counted and its events are let go.
  claim every method except [restore] {
    every number in 0..old @done + old @waiting.size {
      first_copy(self, number) == first_copy(old self, number)
    }
  }

  claim every method { @serial == old @serial }
  claim @waiting_events == @waiting.map(events => events.size).sum()

pub Trace is Bytes  // To read a snapshot that an earlier build wrote whole.

// What a worker needs in order to replay a chunk.
pub data Work { starting: TaskTable, events: List<Event> }

pub fn Trace.new(serial: Size) -> Trace {
  claim result.serial == serial and is_blank(result) and result.waiting.is_empty()

  Trace { serial }
}

// How many chunks have been added, which is also the number that the next one must have.
pub fn Trace.chunk_count(self) -> Int { @done + @waiting.size }

pub fn Trace.check_is_next(self, number: Size, events: [Event]) {
  if number < @chunk_count() { fail @compare(number, fingerprint.of(events)) }
  if number > @chunk_count() { fail Refusal.gap }
}

// What to tell the sender of a chunk that has already been added.
pub fn Trace.compare(self, number: Size, sent: Fingerprint) -> Refusal {
  require number < @chunk_count()
  claim is_verdict(result, self, number, sent)

  first = if number >= @done {
    fingerprint.of(@waiting[number - @done])
  } else {
    @fingerprints.get(@fingerprints.size - (@done - number)) else return :exists
  }

  if first == sent { :exists } else { :differs }
}

pub fn Trace.add_chunk(edit self, number: Size, events: [Event]) {
  claim succeeds == (number == old @done + old @waiting.size)
  claim if fails { identical(self, old self) }
  claim if succeeds { has_added(old self, self, events) }

  @check_is_next(number, events)
  @waiting.push_back(copy events)
  @waiting_events += events.size
}

// The one chunk that can be worked on now, if there is one.
pub fn Trace.ready_chunk(self) -> Size? {
  if @waiting.is_empty() { none } else { @done }
}

fn Trace.check_is_ready(self, number: Size) {
  if number < @done { fail Refusal.counted }
  if @ready_chunk() != number { fail Refusal.not_ready }
}

pub fn Trace.issue(edit self, number: Size) -> Work {
  // A chunk is released exactly when all before it are recorded, and with the recorded states.
  claim succeeds == is_ready(old self, number)
  claim if fails { identical(self, old self) } else { has_issued(old self, self, result) }

  @check_is_ready(number)
  @times_issued += 1
  Work { starting: @states, events: @waiting[0] }
}

pub fn Trace.record(edit self, number: Size, report: Report) {
  // Only the first report for a chunk is taken, since `done` then moves past its number for good.
  claim succeeds == (is_ready(old self, number) and fits(report, old @states, (old @waiting)[0]))
  claim if fails { identical(self, old self) } else { has_recorded(old self, self, report) }

  // A true report is never refused, which would hold up its trace for good.
  claim if is_true_report(old self, number, report) { succeeds }

  @check_is_ready(number)
  if not fits(report, @states, @waiting[0]) { fail Refusal.misfit }
  histogram.merge(edit @histograms, report.responses)
  @inconsistencies.extend(report.inconsistencies)
  @states = report.ending
  @fingerprints.push(fingerprint.of(@waiting[0]))
  @waiting_events -= @waiting[0].size
  @waiting.pop_front()
  @done += 1
  @times_issued = 0
}

// Catches a faulty worker that has lost or invented a task, which would spoil every later chunk. To
// check the rest of its report would mean replaying the chunk here.
fn fits(report: Report, starting: TaskTable, events: [Event]) -> Bool {
  claim if replay.is_report_on(report, starting, events) { result }
  claim if result {
    every response in report.responses { is_named(response.pid, events) }
  }

  claim if result {
    every inconsistency in report.inconsistencies { is_named(inconsistency.pid, events) }
  }

  proof replay.only_named_tasks_are_touched(starting, events)
  named = named_tasks(events)
  starting.all((pid, state) => named.has(pid) or report.ending.get(pid) == state)
    and report.ending.all((pid, _) => named.has(pid) or starting.has(pid))
    and report.responses.all(response => named.has(response.pid))
    and report.inconsistencies.all(inconsistency => named.has(inconsistency.pid))
}

fn named_tasks(events: [Event]) -> Set<Pid> {
  claim every pid: Pid { result.has(pid) == is_named(pid, events) }

  var named = Set<Pid>()
  for event in events {
    match event.action {
      :wakeup(pid) | :exit(pid) => _ = named.add(pid)
      :switch(from, _, to) => {
        if from is some(pid) { named.add(pid) }
        if to is some(pid) { named.add(pid) }
      }
    }
  }

  named
}

// ## Snapshots

// A trace is saved as its heading, and then as many small parts.
pub data Heading { serial: Size, done: Size, times_issued: Size }
pub Heading is Bytes

pub type Part =
  | chunk(event_count: Size)
  | events(List<Event>)  // More of the last chunk's.
  | task(Pid, TaskState)
  | histogram(Pid, Histogram)
  | inconsistencies(List<Inconsistency>)
  | fingerprint(Fingerprint)

pub Part is Bytes

// A part is copied as it's written and again as it's read back, when memory may be nearly full.
const max_items_per_part = 1_000

pub fn Trace.heading(self) -> Heading {
  Heading { serial: @serial, done: @done, times_issued: @times_issued }
}

pub fn Trace.each_part(self, edit writer: Writer, save: fn(take SavedRow)) {
  // After the trace's heading, these parts add up to all the rest of it, however large it is.
  proved require identical(
    writer.image.traces.last(),
    some(TraceImage { heading: image_of(self).heading }),
  )
  claim writer.is_at(old writer.image, image_of(self))

  spec start = writer.image
  spec whole = image_of(self)
  spec var saved = TraceImage { heading: whole.heading }
  for index, events in @waiting {
    invariant writer.is_at(start, TraceImage { ..saved, waiting: whole.waiting[..index] })

    writer.write_part(:chunk(events.size), save)
    for at in 0..events.size by max_items_per_part {
      invariant writer.is_at(start, TraceImage {
        ..saved,
        waiting: whole.waiting[..index] + [events.first_items(at)],
      })

      writer.write_part(:events(batch_at(at, events)), save)
    }
  }

  spec saved = TraceImage { ..saved, waiting: whole.waiting }
  for index in 0..@states.size {
    invariant writer.is_at(start, TraceImage { ..saved, states: whole.states[..index] })

    writer.write_part(:task(@states.key_at(index), @states.value_at(index)), save)
  }

  spec saved = TraceImage { ..saved, states: whole.states }
  for index in 0..@histograms.size {
    invariant writer.is_at(start, TraceImage { ..saved, histograms: whole.histograms[..index] })

    writer.write_part(:histogram(@histograms.key_at(index), @histograms.value_at(index)), save)
  }

  spec saved = TraceImage { ..saved, histograms: whole.histograms }
  for at in 0..@inconsistencies.size by max_items_per_part {
    invariant writer.is_at(start, TraceImage {
      ..saved,
      inconsistencies: @inconsistencies.first_items(at),
    })

    writer.write_part(:inconsistencies(batch_at(at, @inconsistencies)), save)
  }

  for index, counted in @fingerprints {
    invariant writer.is_at(start, TraceImage { ..whole, fingerprints: @fingerprints[..index] })

    writer.write_part(:fingerprint(counted), save)
  }
}

fn batch_at<T: Copy>(at: Size, items: [T]) -> List<T> {
  copy items[at..].first_items(max_items_per_part)
}

pub fn Trace.from_heading(heading: Heading) -> Trace {
  claim identical(image_of(result), TraceImage { heading })

  Trace { serial: heading.serial, done: heading.done, times_issued: heading.times_issued }
}

pub fn Trace.restore(edit self, part: Part) {
  claim identical(image_of(self), with_part(image_of(old self), part))

  match part {
    :chunk(event_count) => {
      var events = List<Event>()
      events.reserve(event_count)
      @waiting.push_back(events)
    }
    :events(events) => {
      @waiting[@waiting.size - 1].extend(events)
      @waiting_events += events.size
    }
    :task(pid, state) => if @states.put(pid, state) is not none { panic("a state was saved twice") }
    :histogram(pid, times) => if @histograms.put(pid, times) is not none {
      panic("a histogram was saved twice")
    }
    :inconsistencies(batch) => @inconsistencies.extend(batch)
    :fingerprint(counted) => @fingerprints.push(counted)
  }
}

// ## Terms for the claims, here and on the server's commands

// Whether the chunk has been added, and all before it are recorded and it isn't.
pub spec fn is_ready(trace: Trace, number: Int) -> Bool {
  number == trace.done and trace.waiting.size > 0
}

pub spec fn is_true_report(trace: Trace, number: Int, report: Report) -> Bool {
  is_ready(trace, number) and replay.is_report_on(report, trace.states, trace.waiting[0])
}

// The fingerprint of a chunk that has been added, unless an earlier build counted it.
pub spec fn first_copy(trace: Trace, number: Int) -> [u8]? {
  if number >= trace.done { return digest_of(try trace.waiting.get(number - trace.done)) }
  oldest = trace.done - trace.fingerprints.size
  if number < oldest { none } else { trace.fingerprints[number - oldest][..] }
}

// A chunk that's sent again differs exactly when it's known to, and is otherwise a retry.
pub spec fn is_verdict(refusal: Refusal, trace: Trace, number: Int, sent: [u8]) -> Bool {
  if first_copy(trace, number) is some(first) and first != sent {
    refusal is :differs
  } else {
    refusal is :exists
  }
}

pub spec fn is_blank(trace: Trace) -> Bool {
  trace.done == 0
    and trace.times_issued == 0
    and trace.states.is_empty()
    and trace.histograms.is_empty()
    and trace.inconsistencies.is_empty()
    and trace.fingerprints.is_empty()
}

spec fn has_same_progress(before: Trace, after: Trace) -> Bool {
  after.serial == before.serial
    and after.done == before.done
    and identical(after.states, before.states)
    and identical(after.histograms, before.histograms)
    and after.inconsistencies == before.inconsistencies
    and after.fingerprints == before.fingerprints
}

// The new chunk is last, and those that were already waiting are kept, with their numbers.
pub spec fn has_added(before: Trace, after: Trace, events: [Event]) -> Bool {
  has_same_progress(before, after)
    and after.times_issued == before.times_issued
    and after.waiting.size == before.waiting.size + 1
    and after.waiting[before.waiting.size] == events
    and every index in 0..before.waiting.size { after.waiting[index] == before.waiting[index] }
}

// The first waiting chunk goes out with the recorded states, and stays until it's counted.
pub spec fn has_issued(before: Trace, after: Trace, work: Work) -> Bool {
  before.waiting.size > 0
    and work.starting == before.states
    and work.events == before.waiting[0]
    and has_same_progress(before, after)
    and after.waiting == before.waiting
    and after.times_issued == before.times_issued + 1
}

// The report is counted once, and the chunks behind it keep their numbers. Whatever a worker sends,
// a task that the chunk doesn't name keeps its state.
pub spec fn has_recorded(before: Trace, after: Trace, report: Report) -> Bool {
  after.serial == before.serial
    and after.done == before.done + 1
    and after.times_issued == 0
    and after.states == report.ending
    and histogram.has_gained(before.histograms, after.histograms, report.responses)
    and histogram.has_summed_up(before.histograms, after.histograms, report.responses)
    and histogram.has_timed_worst(before.histograms, after.histograms, report.responses)
    and after.inconsistencies == before.inconsistencies + report.inconsistencies
    and after.waiting.size == before.waiting.size - 1
    and after.fingerprints.size == before.fingerprints.size + 1
    and after.fingerprints[..before.fingerprints.size] == before.fingerprints
    and after.fingerprints[before.fingerprints.size] == digest_of(before.waiting[0])
    and (every index in 0..after.waiting.size { after.waiting[index] == before.waiting[index + 1] })
    and every pid: Pid {
      is_named(pid, before.waiting[0]) or after.states.get(pid) == before.states.get(pid)
    }
}
