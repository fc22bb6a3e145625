// One trace, and how far its analysis has got. Other modules can't write its fields, so these
// methods are the only way to release a chunk or to count one.
import bytes { Bytes }
import ./events { Event, Pid, is_named }
import ./histogram { Histograms }
import ./refusal { Refusal }
import ./replay { Inconsistency, Report, TaskTable }

pub type Trace {
  pub readonly serial: Size,  // Tells this trace from a dropped one that had the same name.
  // How many chunks have been counted, which is also the number of the first one in `waiting`.
  pub readonly done: Size = 0,
  pub readonly waiting: Deque<List<Event>> = Deque(),
  pub readonly waiting_events: Size = 0,   // In all of those chunks.
  pub readonly times_issued: Size = 0,     // Of the first chunk in `waiting`.
  pub readonly states: TaskTable = Map(),  // As the last chunk that was counted left them.
  pub readonly histograms: Histograms = Map(),
  pub readonly inconsistencies: List<Inconsistency> = [],
}
  // Progress never goes back, and the states and results change only when it moves on by a chunk.
  claim every method {
    @done == old @done + 1
      or (@done == old @done
        and identical(@states, old @states)
        and identical(@histograms, old @histograms)
        and @inconsistencies == old @inconsistencies)
  }

  claim every method { @serial == old @serial }
  claim @waiting_events == @waiting.map(events => events.size).sum()

pub Trace is Bytes

// What a worker needs in order to replay a chunk.
pub data Work { starting: TaskTable, events: List<Event> }

pub fn Trace.new(serial: Size) -> Trace {
  claim result.serial == serial and result.done == 0 and result.waiting.is_empty()
  claim result.states.is_empty() and result.histograms.is_empty()
  claim result.inconsistencies.is_empty() and result.times_issued == 0

  Trace { serial }
}

// How many chunks have been added, which is also the number that the next one must have.
pub fn Trace.chunk_count(self) -> Int { @done + @waiting.size }

pub fn Trace.check_is_next(self, number: Size) {
  if number < @chunk_count() { fail Refusal.exists }
  if number > @chunk_count() { fail Refusal.gap }
}

pub fn Trace.add_chunk(edit self, number: Size, events: [Event]) {
  claim succeeds == (number == old @done + old @waiting.size)
  claim if fails { identical(self, old self) }
  claim @done == old @done and @times_issued == old @times_issued
  claim if succeeds { @waiting[number - @done] == events }

  // The chunks that were already waiting are kept, with their numbers.
  claim if succeeds {
    @waiting.size == old @waiting.size + 1
      and every index in 0..old @waiting.size { @waiting[index] == (old @waiting)[index] }
  }

  @check_is_next(number)
  @waiting.push_back(copy events)
  @waiting_events += events.size
}

// The one chunk that can be worked on now, if there is one.
pub fn Trace.ready_chunk(self) -> Size? {
  if @waiting.is_empty() { none } else { @done }
}

fn Trace.check_is_ready(self, number: Size) {
  if number < @done { fail Refusal.counted }
  if @ready_chunk() != number { fail Refusal.not_ready }
}

pub fn Trace.issue(edit self, number: Size) -> Work {
  // A chunk is released exactly when all before it are recorded, and with the recorded states.
  claim succeeds == (number == old @done and old @waiting.size > 0)
  claim if succeeds {
    result.starting == old @states and result.events == (old @waiting)[0]
  }

  claim @done == old @done and @waiting == old @waiting
  claim if fails { identical(self, old self) } else { @times_issued == old @times_issued + 1 }

  @check_is_ready(number)
  @times_issued += 1
  Work { starting: @states, events: @waiting[0] }
}

pub fn Trace.record(edit self, number: Size, report: Report) {
  // Only the first report for a chunk is taken, since `done` then moves past its number for good.
  claim succeeds
    == (number == old @done
      and old @waiting.size > 0
      and fits(report, old @states, (old @waiting)[0]))
  claim if fails { identical(self, old self) }
  claim if succeeds {
    @done == number + 1 and @states == report.ending and @times_issued == 0
  }

  // A true report is never refused, which would hold up its trace for good.
  claim if number == old @done
      and old @waiting.size > 0
      and replay.is_report_on(report, old @states, (old @waiting)[0]) {
    succeeds
  }

  claim if succeeds {
    histogram.has_gained(old @histograms, @histograms, report.responses)
      and histogram.has_summed_up(old @histograms, @histograms, report.responses)
  }

  claim if succeeds {
    @inconsistencies == old @inconsistencies + report.inconsistencies
  }

  // Whatever a worker sends, a task that the chunk doesn't name keeps its state.
  claim if succeeds {
    every pid: Pid {
      is_named(pid, (old @waiting)[0]) or @states.get(pid) == (old @states).get(pid)
    }
  }

  // The chunks behind it keep their numbers.
  claim if succeeds {
    @waiting.size == old @waiting.size - 1
      and every index in 0..@waiting.size { @waiting[index] == (old @waiting)[index + 1] }
  }

  @check_is_ready(number)
  if not fits(report, @states, @waiting[0]) { fail Refusal.misfit }
  histogram.merge(edit @histograms, report.responses)
  @inconsistencies.extend(report.inconsistencies)
  @states = report.ending
  @waiting_events -= @waiting[0].size
  @waiting.pop_front()
  @done += 1
  @times_issued = 0
}

// Catches a faulty worker that has lost or invented a task, which would spoil every later chunk. To
// check the rest of its report would mean replaying the chunk here.
fn fits(report: Report, starting: TaskTable, events: [Event]) -> Bool {
  claim if replay.is_report_on(report, starting, events) { result }
  claim if result {
    every response in report.responses { is_named(response.pid, events) }
  }

  claim if result {
    every inconsistency in report.inconsistencies { is_named(inconsistency.pid, events) }
  }

  proof replay.only_named_tasks_are_touched(starting, events)
  named = named_tasks(events)
  starting.all((pid, state) => named.has(pid) or report.ending.get(pid) == state)
    and report.ending.all((pid, _) => named.has(pid) or starting.has(pid))
    and report.responses.all(response => named.has(response.pid))
    and report.inconsistencies.all(inconsistency => named.has(inconsistency.pid))
}

fn named_tasks(events: [Event]) -> Set<Pid> {
  claim every pid: Pid { result.has(pid) == is_named(pid, events) }

  var named = Set<Pid>()
  for event in events {
    match event.action {
      :wakeup(pid) | :exit(pid) => _ = named.add(pid)
      :switch(from, _, to) => {
        if from is some(pid) { named.add(pid) }
        if to is some(pid) { named.add(pid) }
      }
    }
  }

  named
}
