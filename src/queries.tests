import ./events { Event }

test "inconsistencies come a page at a time, in the trace's order" {
  var trace = Trace.new(0)
  trace.add_chunk(0, List.filled_by(10_002, time => Event {
    time,
    action: :switch(none, :preempted, 7),
  }))

  work = trace.issue(0)
  trace.record(0, replay.replay(work.starting, work.events))

  all = trace.inconsistencies
  expect answer(trace, :inconsistencies(0)) == :inconsistencies(copy all[..10_000])
  expect answer(trace, :inconsistencies(10_000)) == :inconsistencies([all[10_000], all[10_001]])
  expect answer(trace, :inconsistencies(each(10_002, 10_003))) == :inconsistencies([])
}
