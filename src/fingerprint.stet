// Tells whether two chunks have the same events, once those have left memory.
import sha256 { Sha256 }
import ./events { Event }

pub type Fingerprint = [u8; 32]

pub fn of(events: [Event]) -> Fingerprint {
  var hasher = Hasher.new()
  for event in events { hasher.add(event) }

  hasher.fingerprint()
}

// Takes a chunk's events one at a time, so that they needn't be kept.
pub type Hasher { hash: Sha256 }

pub fn Hasher.new() -> Hasher { Hasher { hash: Sha256.new() } }
pub fn Hasher.add(edit self, event: Event) { @hash.add(encoded(event)) }
pub fn Hasher.fingerprint(self) -> Fingerprint { @hash.digest() }

// Fingerprints are saved, so if this layout changed, a true retry would be told that it differs.
fn encoded(event: Event) -> [u8; 17] {
  (kind, first, second): (u8, Int, Int) = match event.action {
    :wakeup(pid) => (0, pid, 0)
    :exit(pid) => (1, pid, 0)
    :switch(from, :preempted, to) => (2, Int(from else 0), Int(to else 0))
    :switch(from, :sleeping, to) => (3, Int(from else 0), Int(to else 0))
    :switch(from, :dead, to) => (4, Int(from else 0), Int(to else 0))
  }

  var out: [u8; 17] = [kind; 17]
  out.store_be64(1, u64(event.time))
  out.store_be32(9, u32(first))
  out.store_be32(13, u32(second))
  out
}
