// Finds the wakeups of the waits that overlap a gap, where a CPU lost events. The task may have run
// and slept again among those, so the next switch-in that was recorded needn't be the one that
// ended its wait.
import ./events { Event, Pid }
import ./kernel_text { Cpu }
import ./line_reader { Position }
import ./replay { TaskTable }

// The positions from `start` to just before `end`.
data Span { start: Position, end: Position }

// A CPU only tells of a loss once it can record again. So a loss's gap runs from just after that
// CPU's last event to the loss's line, and holds what the other CPUs recorded meanwhile.
pub type Gaps {
  silent_since: Map<Cpu, Position> = Map(),
  spans: List<Span> = [],  // Both their starts and their ends are in order.
}

pub fn Gaps.new() -> Gaps { Gaps {} }
pub fn Gaps.is_empty(self) -> Bool { @spans.is_empty() }

pub fn Gaps.add_event(edit self, position: Position, cpu: Cpu) { @silent_since[cpu] = position + 1 }

pub fn Gaps.add_loss(edit self, position: Position, cpu: Cpu?) {
  start = if cpu is some(known) { @silent_since.get(known) else 0 } else { 0 }

  // The gaps that start no earlier are inside this one.
  @spans.truncate(@spans.partition_point(gap => gap.start < start))
  @spans.push(Span { start, end: position })
}

// A wait that overlaps a gap loses its wakeups from before that loss's line. Of several gaps, the
// last to start also ends last.
fn Gaps.part_in_doubt(self, wait: Span) -> Span? {
  gap = try @spans[..@spans.partition_point(gap => gap.start <= wait.end)].last()
  if gap.end <= wait.start { return none }
  Span { start: wait.start, end: min(gap.end, wait.end) }
}

pub type Doubts { spans: Map<Pid, List<Span>> = Map() }  // Each task's are in order.

pub fn Doubts.new() -> Doubts { Doubts {} }
pub fn Doubts.is_empty(self) -> Bool { @spans.is_empty() }

// Whether the event at this position has to be left out.
pub fn Doubts.covers(self, position: Position, event: Event) -> Bool {
  :wakeup(pid) = event.action else return false
  spans = @spans.get(pid) else return false
  next = spans.get(spans.partition_point(span => span.end <= position)) else return false
  next.start <= position
}

// One gap can hold most of a recording, so a task's spans are joined where no wakeup that's kept
// comes between them. `earlier_wakeup` is the task's last one before this span, if that's known.
fn Doubts.add(edit self, pid: Pid, span: Span, earlier_wakeup: Position?) {
  edit spans = @spans.get_or_insert(pid, [])
  if edit spans.last() is some(last) and earlier_wakeup is some(earlier) and earlier < last.end {
    last.end = span.end
  } else {
    spans.push(span)
  }
}

// Where a task's latest wait had its first and last wakeups, and where the one before those came.
data Wakeups { first: Position, last: Position, earlier: Position? }

// Replays a recording as a worker would, to see which waits would be measured.
pub type Search {
  gaps: read Gaps,
  tasks: TaskTable = Map(),
  wakeups: Map<Pid, Wakeups> = Map(),  // A task is forgotten after a wait that isn't in doubt.
  pub readonly doubts: Doubts = Doubts {},
}

pub fn Search.new(gaps: Gaps) -> Search { Search { gaps } }

pub fn Search.add(edit self, position: Position, event: Event) {
  if event.action is :wakeup(pid) { @note_wakeup(position, pid) }

  some(:response(response)) = replay.apply(edit @tasks, event) else return
  wakeups = @wakeups.get(response.pid) else panic("a measured wait had no wakeup")
  match @gaps.part_in_doubt(Span { start: wakeups.first, end: position }) {
    some(span) => @doubts.add(response.pid, span, wakeups.earlier)
    none => _ = @wakeups.swap_remove(response.pid)
  }
}

fn Search.note_wakeup(edit self, position: Position, pid: Pid) {
  if @tasks.get(pid) is some(:woken(_)) {
    @wakeups[pid].last = position
  } else {
    @wakeups[pid] = Wakeups { first: position, last: position, earlier: @wakeups.get(pid)?.last }
  }
}
