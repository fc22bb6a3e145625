const small = Quota { traces: 2, waiting_events: 5 }
const wakeup = Event { time: 100, action: :wakeup(7) }

fn state_with_three_events() -> State {
  var state = new()
  _ = execute(edit state, :add_chunk("boot", 0, [wakeup, wakeup]))
  _ = execute(edit state, :add_chunk("idle", 0, [wakeup]))
  state
}

test "there's room for more events once a chunk is counted" {
  var state = state_with_three_events()
  state.check_can_add("idle", 1, 2, small)
  expect state.check_can_add("idle", 1, 3, small) fails :full

  _ = execute(edit state, :record(ChunkId { name: "boot", serial: 0, number: 0 }, Report {}))
  state.check_can_add("idle", 1, 4, small)
  expect state.check_can_add("idle", 1, 5, small) fails :full
}

test "there's room for another trace once one is dropped" {
  var state = state_with_three_events()
  expect state.check_can_add("third", 0, 0, small) fails :full

  _ = execute(edit state, :drop("boot"))
  state.check_can_add("third", 0, 4, small)
}
