// Decides which worker gets which chunk. None of this is saved, because a restart ends every
// connection, and so every lease. Its list of ready chunks may be a little out of date, which is
// safe, since the engine has the last word on whether a chunk is issued.
import server/waiters
import ./state { ChunkId }

// Any worker can replay any chunk, so they all wait in one queue.
pub const queue_key = "chunks"

pub shared port Dispatch = Dispatcher { refresh, lease, release, forget, answer_waiter }

// Keeps other workers off a chunk until it expires, or its worker's session ends for any reason.
pub unique type Lease { pub readonly chunk: ChunkId, pub readonly duration: Duration, id: Size }
  cleanup Dispatch.release(chunk, id)

data Holder { lease_id: Size, expires: MonotonicTime }

pub type Dispatcher {
  lease_time: Duration,
  // Chunks join at the back, so that neither a long trace nor a chunk that kills its workers can
  // hold up the others.
  free: Deque<ChunkId> = Deque(),
  held: Map<ChunkId, Holder> = Map(),
  lease_count: Size = 0,
  workers: waiters.Waiters = waiters.Waiters.new(),
}
  // Nothing extends a lease, which would let a silent worker keep its chunk for good.
  claim every method {
    every chunk, holder in @held {
      (old @held).get(chunk) == holder or holder.lease_id > old @lease_count
    }
  }

pub fn Dispatcher.new(lease_time: Duration) -> Dispatcher { Dispatcher { lease_time } }

// Takes a new list of all the chunks that are ready, and ends the leases that have expired.
pub fn Dispatcher.refresh(edit self, ready: [ChunkId], now: MonotonicTime) {
  // No chunk is stranded: it's on offer, or else its worker still has time on the same lease.
  claim every chunk in ready {
    @free.has(chunk)
      or (@held.get(chunk) is some(holder)
        and (old @held).get(chunk) == holder
        and now < holder.expires)
  }

  still_ready = Set.of(ready)
  @free.retain(chunk => still_ready.has(chunk))
  @held.retain((chunk, holder) => still_ready.has(chunk) and now < holder.expires)

  already_free = Set.of(@free.map(chunk => chunk))
  for index, chunk in ready {
    invariant every each in already_free { @free.has(each) }
    invariant every each in ready[..index] { @free.has(each) or @held.has(each) }

    if not already_free.has(chunk) and not @held.has(chunk) { @free.push_back(chunk) }
  }

  @workers.wake(queue_key, @free.size)
}

pub fn Dispatcher.lease(edit self, now: MonotonicTime) -> Lease? {
  claim (result is none) == (old @free).is_empty()
  claim if result is some(lease) {
    lease.chunk == (old @free)[0]
      and @held.get(lease.chunk) == Holder { lease_id: lease.id, expires: now + @lease_time }
  }

  chunk = try @free.pop_front()
  @lease_count += 1
  @held[chunk] = Holder { lease_id: @lease_count, expires: now + @lease_time }
  Lease { chunk, duration: @lease_time, id: @lease_count }
}

// Does nothing for a lease that has expired, since another worker may hold the chunk by now.
pub fn Dispatcher.release(edit self, chunk: ChunkId, lease_id: Size) {
  claim if (old @held).get(chunk)?.lease_id == lease_id {
    @free.has(chunk) and not @held.has(chunk)
  } else {
    @free == old @free and identical(@held, old @held)
  }

  if @held.get(chunk)?.lease_id != lease_id { return }
  @held.swap_remove(chunk)
  @free.push_back(chunk)
  @workers.wake(queue_key, @free.size)
}

// Stops offering a chunk that needs no more work, without waiting for the next refresh.
pub fn Dispatcher.forget(edit self, chunk: ChunkId) {
  @held.swap_remove(chunk)
  @free.retain(other => other != chunk)
}

pub fn Dispatcher.answer_waiter(edit self, query: waiters.Query) -> waiters.Reply {
  free_count = @free.size
  @workers.answer(query, _ => free_count)
}
