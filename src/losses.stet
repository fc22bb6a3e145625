// Finds the wakeups of the waits that overlap a gap, where a CPU lost events. The task may have run
// and slept again among those, so the next switch-in that was recorded needn't be the one that
// ended its wait.
import ./events { Event, Pid }
import ./kernel_text { Cpu }
import ./line_reader { Position }
import ./replay { TaskTable }

// The positions from `start` to just before `end`.
data Span { start: Position, end: Position }

// A CPU only tells of a loss once it can record again. So a loss's gap runs from just after that
// CPU's last event to the loss's line, and holds what the other CPUs recorded meanwhile.
pub type Gaps {
  silent_since: Map<Cpu, Position> = Map(),
  spans: List<Span> = [],  // Both their starts and their ends are in order.
}

pub fn Gaps.new() -> Gaps { Gaps {} }
pub fn Gaps.is_empty(self) -> Bool { @spans.is_empty() }

pub fn Gaps.add_event(edit self, position: Position, cpu: Cpu) { @silent_since[cpu] = position + 1 }

pub fn Gaps.add_loss(edit self, position: Position, cpu: Cpu?) {
  start = if cpu is some(known) { @silent_since.get(known) else 0 } else { 0 }

  // The gaps that start no earlier are inside this one.
  @spans.truncate(@spans.partition_point(gap => gap.start < start))
  @spans.push(Span { start, end: position })
}

// Where the last gap to have started by this position ends, which may be later.
fn Gaps.last_end(self, position: Position) -> Position? {
  @spans[..@spans.partition_point(gap => gap.start <= position)].last()?.end
}

pub type Doubts { spans: Map<Pid, List<Span>> = Map() }  // Each task's are in order.

pub fn Doubts.new() -> Doubts { Doubts {} }
pub fn Doubts.is_empty(self) -> Bool { @spans.is_empty() }

// Whether the event at this position has to be left out.
pub fn Doubts.covers(self, position: Position, event: Event) -> Bool {
  :wakeup(pid) = event.action else return false
  spans = @spans.get(pid) else return false
  next = spans.get(spans.partition_point(span => span.end <= position)) else return false
  next.start <= position
}

// One gap can hold most of a recording, so a task's spans are joined where no wakeup that's kept
// comes between them.
fn Doubts.add(edit self, pid: Pid, span: Span, can_join: Bool) {
  edit spans = @spans.get_or_insert(pid, [])
  if can_join and edit spans.last() is some(last) { last.end = span.end } else { spans.push(span) }
}

// Replays a recording as a worker would, to see which waits would be measured.
pub type Search {
  gaps: read Gaps,
  tasks: TaskTable = Map(),
  wait_starts: Map<Pid, Position> = Map(),
  joinable: Set<Pid> = Set(),  // No wakeup of these has been kept since their last span.
  pub readonly doubts: Doubts = Doubts {},
}

pub fn Search.new(gaps: Gaps) -> Search { Search { gaps } }

pub fn Search.add(edit self, position: Position, event: Event) {
  if event.action is :wakeup(pid) and @tasks.get(pid) is not some(:woken(_)) {
    if @wait_starts.has(pid) { @joinable.swap_remove(pid) }  // Its last wakeup was never measured.
    @wait_starts[pid] = position
  }

  if replay.apply(edit @tasks, event) is some(:response(response)) {
    pid = response.pid
    start = @wait_starts.swap_remove(pid) else panic("a measured wait had no wakeup")
    can_join = @joinable.swap_remove(pid)
    if @gaps.last_end(position) is some(end) and start < end {
      @doubts.add(pid, Span { start, end: min(end, position) }, can_join)
      if position <= end { @joinable.add(pid) }
    }
  }
}
