// Finds the wakeups of the waits that overlap a gap, where a CPU lost events. The task may have run
// and slept again among those, so the next switch-in that was recorded needn't be the one that
// ended its wait.
import ./events { Event, Pid }
import ./kernel_text { Cpu }
import ./line_reader { Position }
import ./replay { TaskTable }

// The positions from `start` to just before `end`.
data Span { start: Position, end: Position }

// A CPU only tells of a loss once it can record again. So a loss's gap runs from just after that
// CPU's last event to the loss's line, and holds what the other CPUs recorded meanwhile.
pub type Gaps {
  silent_since: Map<Cpu, Position> = Map(),
  spans: List<Span> = [],  // Both their starts and their ends are in order.
}

pub fn Gaps.new() -> Gaps { Gaps {} }
pub fn Gaps.is_empty(self) -> Bool { @spans.is_empty() }

pub fn Gaps.add_event(edit self, position: Position, cpu: Cpu) { @silent_since[cpu] = position + 1 }

pub fn Gaps.add_loss(edit self, position: Position, cpu: Cpu?) {
  start = if cpu is some(known) { @silent_since.get(known) else 0 } else { 0 }

  // The gaps that start no earlier are inside this one.
  @spans.truncate(@spans.partition_point(gap => gap.start < start))
  @spans.push(Span { start, end: position })
}

// A wait that overlaps a gap loses its wakeups from before that loss's line. Of several gaps, the
// last to start also ends last.
fn Gaps.part_in_doubt(self, wait: Span) -> Span? {
  gap = try @spans[..@spans.partition_point(gap => gap.start <= wait.end)].last()
  if gap.end <= wait.start { return none }
  Span { start: wait.start, end: min(gap.end, wait.end) }
}

pub type Doubts { spans: Map<Pid, List<Span>> = Map() }  // Each task's are in order.

pub fn Doubts.new() -> Doubts { Doubts {} }
pub fn Doubts.is_empty(self) -> Bool { @spans.is_empty() }

// Whether the event at this position has to be left out.
pub fn Doubts.covers(self, position: Position, event: Event) -> Bool {
  :wakeup(pid) = event.action else return false
  spans = @spans.get(pid) else return false
  next = spans.get(spans.partition_point(span => span.end <= position)) else return false
  next.start <= position
}

// Is told, in order, which of each task's wakeups are left out and when any are kept. One gap can
// hold most of a recording, so it joins a task's spans where none that's kept comes between them.
type Collector {
  doubts: Doubts = Doubts {},
  last_left_out: Set<Pid> = Set(),  // The tasks that have had no wakeup kept since their last span.
}

fn Collector.keep(edit self, pid: Pid) { @last_left_out.swap_remove(pid) }

fn Collector.leave_out(edit self, pid: Pid, span: Span) {
  edit spans = @doubts.spans.get_or_insert(pid, [])
  if @last_left_out.add(pid) { spans.push(span) } else { spans[spans.size - 1].end = span.end }
}

// Replays a recording as a worker would, to see which waits would be measured.
pub type Search {
  gaps: read Gaps,
  tasks: TaskTable = Map(),
  wait_starts: Map<Pid, Position> = Map(),
  collector: Collector = Collector {},
}

pub fn Search.new(gaps: Gaps) -> Search { Search { gaps } }
pub fn Search.into_doubts(take self) -> Doubts { @collector.doubts }

pub fn Search.add(edit self, position: Position, event: Event) {
  if event.action is :wakeup(pid) and @tasks.get(pid) is not some(:woken(_)) {
    @start_wait(position, pid)
  }

  if replay.apply(edit @tasks, event) is some(:response(response)) {
    @end_wait(position, response.pid)
  }
}

fn Search.start_wait(edit self, position: Position, pid: Pid) {
  // A wait that was never measured keeps its wakeups.
  if @wait_starts.put(pid, position) is not none { @collector.keep(pid) }
}

fn Search.end_wait(edit self, position: Position, pid: Pid) {
  start = @wait_starts.swap_remove(pid) else panic("a measured wait had no wakeup")
  wait = Span { start, end: position }
  doubt = @gaps.part_in_doubt(wait)
  if doubt is some(span) { @collector.leave_out(pid, span) }
  if doubt != wait { @collector.keep(pid) }
}
