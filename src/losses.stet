// Finds the wakeups that would be measured across a loss of events. The task may have run and slept
// again among those, so the next switch-in that was recorded needn't be the one that ended its
// wait.
//
// The position of an event or a loss is the number of events before it.
import ./events { Event, Pid }
import ./replay { TaskTable }

// From a wait's first wakeup to the last loss before its switch-in.
data Span { start: Size, end: Size }

pub type Doubts { spans: Map<Pid, List<Span>> = Map() }  // Each task's are in order.

pub fn Doubts.new() -> Doubts { Doubts {} }
pub fn Doubts.is_empty(self) -> Bool { @spans.is_empty() }

// Whether the event at this position has to be left out.
pub fn Doubts.covers(self, position: Size, event: Event) -> Bool {
  :wakeup(pid) = event.action else return false
  spans = @spans.get(pid) else return false
  next = spans.get(spans.partition_point(span => span.end <= position)) else return false
  next.start <= position
}

// Replays a recording as a worker would, to see which waits would be measured.
pub type Search {
  losses: List<Size>,  // Their positions, in order.
  position: Size = 0,
  tasks: TaskTable = Map(),
  wait_starts: Map<Pid, Size> = Map(),
  pub readonly doubts: Doubts = Doubts {},
}

pub fn Search.new(take losses: List<Size>) -> Search { Search { losses } }

pub fn Search.add(edit self, event: Event) {
  if event.action is :wakeup(pid) and @tasks.get(pid) is not some(:woken(_)) {
    @wait_starts[pid] = @position
  }

  if replay.apply(edit @tasks, event) is some(:response(response)) {
    start = @wait_starts.swap_remove(response.pid) else panic("a measured wait had no wakeup")
    if @last_loss() is some(end) and start < end {
      @doubts.spans.get_or_insert(response.pid, []).push(Span { start, end })
    }
  }

  @position += 1
}

fn Search.last_loss(self) -> Size? {
  @losses[..@losses.partition_point(loss => loss <= @position)].last()
}
