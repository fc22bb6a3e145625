const wakeup = Event { time: 100, action: :wakeup(7) }
const switch_in = Event { time: 150, action: :switch(none, :preempted, 7) }

// Task 7 is woken in chunk 0, and gets its CPU in chunk 1.
fn two_chunks() -> Trace {
  var trace = Trace.new(0)
  trace.add_chunk(0, [wakeup])
  trace.add_chunk(1, [switch_in])
  trace
}

fn report_on(work: Work) -> Report { replay.replay(work.starting, work.events) }

test "a chunk waits for the one before it, and starts from its ending states" {
  var trace = two_chunks()
  first = trace.issue(0)
  expect first == Work { starting: Map(), events: [wakeup] }
  expect trace.issue(1) fails :not_ready
  expect trace.record(1, Report {}) fails :not_ready

  trace.record(0, report_on(first))
  expect trace.issue(1) == Work { starting: Map.of_pairs([(7, :woken(100))]), events: [switch_in] }
}

test "a chunk that was issued twice is counted once" {
  var trace = two_chunks()
  trace.record(0, report_on(trace.issue(0)))
  first = trace.issue(1)
  expect trace.issue(1) == first and trace.times_issued == 2

  trace.record(1, report_on(first))
  expect trace.record(1, report_on(first)) fails :counted
  expect trace.issue(1) fails :counted
  expect trace.histograms[7].total() == 1 and trace.histograms[7].worst == 50
}

test "a trace that has caught up goes on when its next chunk is added" {
  var trace = two_chunks()
  for number in 0..2 { trace.record(number, report_on(trace.issue(number))) }

  expect trace.ready_chunk() is none
  expect trace.issue(2) fails :not_ready
  expect trace.add_chunk(1, [switch_in]) fails :exists
  expect trace.add_chunk(1, []) fails :differs
  trace.add_chunk(2, [])
  expect trace.issue(2).starting == Map.of_pairs([(7, :running)])
}

test "a report can't lose, change or invent a task that its chunk doesn't name" {
  var trace = Trace.new(0)
  trace.add_chunk(0, [wakeup])
  trace.add_chunk(1, [Event { time: 120, action: :wakeup(8) }])
  trace.record(0, report_on(trace.issue(0)))

  honest = report_on(trace.issue(1))
  faulty = each(
    Report { ending: Map.of_pairs([(8, :woken(120))]) },
    Report { ending: Map.of_pairs([(7, :woken(101)), (8, :woken(120))]) },
    Report { ending: Map.of_pairs([(7, :woken(100)), (8, :woken(120)), (9, :running)]) },
    Report { ..honest, responses: [replay.Response { pid: 7, woken_at: 100, running_at: 120 }] },
    Report { ..honest, inconsistencies: [Inconsistency { time: 120, pid: 9, cause: :unknown }] },
  )
  expect trace.record(1, faulty) fails :misfit
  trace.record(1, honest)
}

test "a true replay always fits its chunk" (work: Work) {
  expect fits(report_on(work), work.starting, work.events)
}
