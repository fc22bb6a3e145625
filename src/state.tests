import codec
import ./histogram { Bucket, Histogram }
import ./replay { Inconsistency, Response }

const small = Quota { traces: 2, waiting_events: 5 }
const wakeup = Event { time: 100, action: :wakeup(7) }

fn state_with_three_events() -> State {
  var state = new()
  _ = execute(edit state, :add_chunk("boot", 0, [wakeup, wakeup]))
  _ = execute(edit state, :add_chunk("idle", 0, [wakeup]))
  state
}

test "there's room for more events once a chunk is counted" {
  var state = state_with_three_events()
  state.check_can_add("idle", 1, List.filled(2, wakeup), small)
  expect state.check_can_add("idle", 1, List.filled(3, wakeup), small) fails :full

  _ = execute(edit state, :record(ChunkId { name: "boot", serial: 0, number: 0 }, Report {}))
  state.check_can_add("idle", 1, List.filled(4, wakeup), small)
  expect state.check_can_add("idle", 1, List.filled(5, wakeup), small) fails :full
}

test "there's room for another trace once one is dropped" {
  var state = state_with_three_events()
  expect state.check_can_add("third", 0, List.filled(0, wakeup), small) fails :full

  _ = execute(edit state, :drop("boot"))
  state.check_can_add("third", 0, List.filled(4, wakeup), small)
}

// ## Snapshots

fn restored(state: State) -> State {
  var loaded = new()
  state.each_row(row => {
    loaded.restore(bytes.try_decode<SavedRow>(bytes.encode(row)) else panic("an unreadable row"))
  })

  loaded
}

// Every field of a trace has something in it, in one of these two.
fn state_with_results() -> State {
  var state = state_with_three_events()
  report = Report {
    ending: Map.of_pairs([(7, :woken(100))]),
    responses: [Response { pid: 7, woken_at: 1, running_at: 6 }],
    inconsistencies: [Inconsistency { time: 9, pid: 7, cause: :unknown }],
  }

  _ = execute(edit state, :record(ChunkId { name: "boot", serial: 0, number: 0 }, report))
  _ = execute(edit state, :issue(ChunkId { name: "idle", serial: 1, number: 0 }))
  state
}

type Name = boot | idle
type Step = put(Name, List<Event>) | issue(Name) | finish(Name) | drop(Name)

fn take_step(edit state: State, step: Step) {
  :put(name, _) | :issue(name) | :finish(name) | :drop(name) = step
  trace = state.traces.get(name.name) else Trace.new(0)
  chunk = ChunkId { name: name.name, serial: trace.serial, number: trace.done }
  command: Command = match step {
    :put(_, events) => :add_chunk(chunk.name, trace.chunk_count(), events)
    :issue(_) => :issue(chunk)
    :finish(_) => :record(chunk, replay.replay(trace.states, trace.waiting.first() else return))
    :drop(_) => :drop(chunk.name)
  }

  _ = execute(edit state, command) catch :no_trace | :not_ready { return }
}

test "a snapshot's rows rebuild the state that was saved" (steps: List<Step>) {
  var state = each(new(), state_with_results())
  for step in steps { take_step(edit state, step) }

  expect restored(state) == state
}

test "a long chunk and its inconsistencies are saved in small rows" {
  size = each(999, 1_000, 1_001, 20_000)
  events = List.filled_by(size, time => Event { time, action: :switch(none, :preempted, 7) })
  var state = new()
  for _ in 0..3 { take_step(edit state, :put(:boot, events)) }

  take_step(edit state, :finish(:boot))
  expect restored(state) == state
  state.each_row(row => { expect bytes.encode(row).size < 32_000 })
}

// Leaves four tasks, each in a different state, a response and an inconsistency.
fn events_of_round(round: Size) -> List<Event> {
  pid = 4 * round + 1
  [
    Event { time: round, action: :wakeup(pid) },
    Event { time: round, action: :wakeup(pid + 1) },
    Event { time: 3 * round, action: :switch(pid + 2, :sleeping, pid + 1) },
    Event { time: 4 * round, action: :switch(pid + 1, :preempted, pid + 3) },
  ]
}

test "a snapshot's rows rebuild a trace that has thousands of every part" {
  size = 5_001
  var state = new()
  for round in 0..size {
    take_step(edit state, :put(:boot, [Event { time: round, action: :exit(1) }]))
    take_step(edit state, :finish(:boot))
  }

  take_step(edit state, :put(:boot, List.filled_by(size, events_of_round).flat_map(each => each)))
  take_step(edit state, :finish(:boot))
  for round in 0..size { take_step(edit state, :put(:boot, events_of_round(round))) }

  trace = state.traces["boot"]
  expect trace.states.size == 4 * size and trace.fingerprints.size > size
  expect trace.histograms.size == size and trace.inconsistencies.size == size
  expect restored(state) == state
}

data EarlierHistogram { counts: Map<Bucket, Size>, worst: Int }
EarlierHistogram is Bytes

fn without_time(times: Histogram) -> Histogram {
  saved = bytes.encode(EarlierHistogram { counts: times.counts, worst: times.worst })
  bytes.try_decode<Histogram>(saved) else panic("an unreadable histogram")
}

// `state_with_results`, as it was saved before there were fingerprints or times of worst waits.
fn state_of_an_earlier_build() -> State {
  var state = new()
  state_with_results().each_row(row => match row {
    :part(:fingerprint(_)) => {}
    :part(:histogram(pid, times)) => state.restore(:part(:histogram(pid, without_time(times))))
    else => state.restore(row)
  })

  state
}

test "a snapshot that an earlier build wrote whole is loaded" {
  saved = codec.from_hex(
    "8227da04fa6444626f6f7488b4162d3d60626c71a48982a68ccf72e8006207c19a311864"
      + "6207821aad7ae205620301000001a1038e1a6294d8c6c0cc040709604469646c6588b416"
      + "2d3d60626c71a48982a68ccf72e80160600101006061a102d8c69bea1864c1b5cc0702"
  ) else panic("bad hex")
  var state = new()
  expect state.restore_whole(saved) and state == state_of_an_earlier_build()
  expect not state.restore_whole(saved[..saved.size - 1])
}

test "an earlier build's rows are loaded, and all but the chunks that it counted are compared" {
  rows = """
    c104fa02 c293f444626f6f7483b416a48982a6000001 c16c4ac2247c07c19a311864
    c16c4ac21c7707821aad7ae205620301 c16c4ac18ccfa1038e1a6294d8c6c0cc040709
    c293f44469646c6583b416a48982a6010100 c16c4ac17dbd01 c16c4ac15cf1a102d8c69bea1864c1b5cc07
    """
  var state = new()
  for row in rows.words() {
    saved = codec.from_hex(row) else panic("bad hex")
    state.restore(bytes.try_decode<SavedRow>(saved) else panic("an unreadable row"))
  }

  expect state == state_of_an_earlier_build()
  expect state.traces["boot"].histograms[7].worst_woken_at is none

  take_step(edit state, :put(:boot, [wakeup]))
  if each(false, true) {
    for name in Name.all { take_step(edit state, :finish(name)) }
  }

  state = restored(state)
  expect execute(edit state, :add_chunk("boot", 0, [])) fails :exists
  for (name, number) in [(Name.boot, 1), (Name.idle, 0)] {
    expect execute(edit state, :add_chunk(name.name, number, [wakeup])) fails :exists
    expect execute(edit state, :add_chunk(name.name, number, [])) fails :differs
  }
}
