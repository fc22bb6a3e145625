// Tells whether two chunks have the same events, once those have left memory.
import sha256 { Sha256 }
import ./events { Event }

pub type Fingerprint = [u8; 32]

pub fn of(events: [Event]) -> Fingerprint {
  claim result == digest_of(events)

  var hasher = Hasher.new()
  for index, event in events {
    invariant hasher.hash.has_input(hashed_bytes(events[..index]))

    hasher.add(event)
  }

  hasher.fingerprint()
}

// Takes a chunk's events one at a time, so that they needn't be kept.
pub type Hasher { hash: Sha256 }

pub fn Hasher.new() -> Hasher { Hasher { hash: Sha256.new() } }
pub fn Hasher.add(edit self, event: Event) { @hash.add(encoded(event)) }
pub fn Hasher.fingerprint(self) -> Fingerprint { @hash.digest() }

// Fingerprints are saved, so if this layout changed, a true retry would be told that it differs.
fn encoded(event: Event) -> [u8; 17] {
  (kind, first, second): (u8, Int, Int) = match event.action {
    :wakeup(pid) => (0, pid, 0)
    :exit(pid) => (1, pid, 0)
    :switch(from, :preempted, to) => (2, Int(from else 0), Int(to else 0))
    :switch(from, :sleeping, to) => (3, Int(from else 0), Int(to else 0))
    :switch(from, :dead, to) => (4, Int(from else 0), Int(to else 0))
  }

  var out: [u8; 17] = [kind; 17]
  out.store_be64(1, u64(event.time))
  out.store_be32(9, u32(first))
  out.store_be32(13, u32(second))
  out
}

// ## Terms for the claims

pub spec fn digest_of(events: [Event]) -> [u8] {
  opaque
  sha256.sha256_of(hashed_bytes(events))
}

spec fn hashed_bytes(events: [Event]) -> [u8] {
  claim result.size == 17 * events.size

  last = events.last() else return []
  hashed_bytes(events[..events.size - 1]) + encoded(last)
}

// So two chunks can only match through a collision in SHA-256 itself.
pub proof fn only_the_same_events_are_hashed_alike(one: [Event], other: [Event]) {
  require hashed_bytes(one) == hashed_bytes(other)
  claim one == other

  if one.size > 0 {
    last = one.size - 1
    only_the_same_events_are_hashed_alike(one[..last], other[..last])
    prove encoded(one[last]) == hashed_bytes(one)[17 * last..]
    prove one[last] == other[last]
  }
}
