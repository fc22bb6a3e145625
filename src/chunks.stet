// Cuts events into chunks. It keeps only what's needed to know those chunks again.
import ./events { Event }
import ./fingerprint { Fingerprint, Hasher }

pub type Chunks {
  pub readonly chunk_size: Size,
  pub readonly event_count: Size = 0,
  full: List<Fingerprint> = [],
  rest: Hasher = Hasher.new(),  // The events since the last full chunk.
} where chunk_size > 0

pub fn Chunks.new(chunk_size: Size) -> Chunks {
  require chunk_size > 0

  Chunks { chunk_size }
}

pub fn Chunks.add(edit self, event: Event) {
  @rest.add(event)
  @event_count += 1
  if @event_count % @chunk_size == 0 { @full.push(replace(edit @rest, Hasher.new()).fingerprint()) }
}

pub fn Chunks.count(self) -> Size { @event_count.ceil_div(@chunk_size) }

pub fn Chunks.size_of(self, number: Size) -> Size {
  require number < @count()

  min(@chunk_size, @event_count - number * @chunk_size)
}

pub fn Chunks.fingerprint_of(self, number: Size) -> Fingerprint {
  require number < @count()

  @full.get(number) else @rest.fingerprint()
}
