// One trace, and how far its analysis has got.
import bytes { Bytes }
import ./events { Event }
import ./refusal { Refusal }

pub type Trace {
  // The chunks that have no results yet, in order.
  pub readonly waiting: Deque<List<Event>> = Deque(),
}

pub Trace is Bytes

pub fn Trace.new() -> Trace { Trace {} }

// How many chunks have been added, which is also the number that the next one must have.
pub fn Trace.chunk_count(self) -> Int { @waiting.size }

pub fn Trace.check_is_next(self, number: Size) {
  if number < @chunk_count() { fail Refusal.exists }
  if number > @chunk_count() { fail Refusal.gap }
}

pub fn Trace.add_chunk(edit self, number: Size, events: [Event]) {
  @check_is_next(number)
  @waiting.push_back(copy events)
}
