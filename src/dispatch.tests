with Dispatch = Dispatcher.new(60s)

const boot = ChunkId { name: "boot", serial: 0, number: 0 }
const idle = ChunkId { name: "idle", serial: 0, number: 0 }

fn lease() -> Lease {
  Dispatch.lease(Clock.monotonic()) else panic("no chunk is free")
}

fn has_none_free() -> Bool { Dispatch.lease(Clock.monotonic()) is none }

test "a chunk has one worker at a time, and goes to the back when it's given up" {
  Dispatch.refresh([boot, idle], Clock.monotonic())
  expect lease().chunk == boot

  first = lease()
  second = lease()
  Dispatch.refresh([boot, idle], Clock.monotonic() + 59s)
  expect has_none_free()
  expect first.chunk == idle and second.chunk == boot
}

test "the end of an expired lease doesn't free the chunk from its new worker" {
  Dispatch.refresh([boot], Clock.monotonic())
  late = lease()
  Dispatch.refresh([boot], Clock.monotonic() + 60s)
  current = lease()

  Dispatch.release(late.chunk, late.id)
  expect has_none_free()
  expect current.chunk == boot
}

test "a chunk that's no longer ready isn't offered" {
  Dispatch.refresh([boot, idle], Clock.monotonic())
  finished = lease()
  Dispatch.forget(finished.chunk)
  Dispatch.release(finished.chunk, finished.id)
  for _ in 0..2 { expect lease().chunk == idle }

  Dispatch.refresh([], Clock.monotonic())
  expect has_none_free()
}
