// What an engineer relies on, proved of whole replays. Nothing here is built into the program.
part of replay

// ## Nothing is lost

// Whether none of these events switches the task in or out, or ends it.
spec fn is_undisturbed(pid: Pid, events: [Event]) -> Bool {
  every event in events { event.action is :wakeup(_) or not event.names(pid) }
}

// Whether a wait is in the report, given the events that came after it began.
spec fn is_accounted_for(pid: Pid, woken_at: Nanos, later: [Event], report: Report) -> Bool {
  (if is_undisturbed(pid, later) { report.ending.get(pid) == :woken(woken_at) })
    and every index, event in later {
      if switches_in(event, pid)
          and is_undisturbed(pid, later[..index])
          and woken_at <= event.time {
        report.responses.has(Response { pid, woken_at, running_at: event.time })
      }
    }
}

// A wait that a chunk inherits is measured at the task's next switch-in, or else passed on.
pub proof fn inherited_wait_is_kept(starting: TaskTable, events: [Event], pid: Pid, time: Nanos) {
  require starting.get(pid) == :woken(time)

  claim is_accounted_for(pid, time, events, replay(starting, events))

  wait_is_kept(starting, events, 0, pid, time, replay(starting, events))
}

// So is a wait that begins in the chunk, with the wakeup of a task that's asleep or unknown.
pub proof fn new_wait_is_kept(starting: TaskTable, events: [Event], at: Size, pid: Pid) {
  require at < events.size and events[at].action == :wakeup(pid)
  require state_at_end(pid, starting, events[..at]) is none | some(:sleeping)

  claim is_accounted_for(pid, events[at].time, events[at + 1..], replay(starting, events))

  wait_is_kept(starting, events, at + 1, pid, events[at].time, replay(starting, events))
}

// Every switch to a task that wasn't runnable reaches the report.
pub proof fn bad_switch_is_reported(starting: TaskTable, events: [Event], at: Size, pid: Pid) {
  require at < events.size and switches_in(events[at], pid)
  require not is_runnable(state_at_end(pid, starting, events[..at]), events[at].time)

  claim any found in replay(starting, events).inconsistencies {
    found.pid == pid and found.time == events[at].time
  }
}

proof fn wait_is_kept(
  starting: TaskTable,
  events: [Event],
  from: Int,
  pid: Pid,
  time: Nanos,
  report: Report,
) {
  require 0 <= from <= events.size and state_at_end(pid, starting, events[..from]) == :woken(time)
  require is_report_on(report, starting, events)

  claim is_accounted_for(pid, time, events[from..], report)

  wait_lasts(starting, events, from, events.size, pid, time)
  prove every index, event in events[from..] {
    if switches_in(event, pid)
        and is_undisturbed(pid, events[from..][..index])
        and time <= event.time {
      report.responses.has(Response { pid, woken_at: time, running_at: event.time })
    }
  } by {
    wait_lasts(starting, events, from, from + index, pid, time)
  }
}

proof fn wait_lasts(
  starting: TaskTable,
  events: [Event],
  from: Int,
  to: Int,
  pid: Pid,
  time: Nanos,
) {
  require 0 <= from <= to <= events.size
  require state_at_end(pid, starting, events[..from]) == :woken(time)
  decreases to

  claim if is_undisturbed(pid, events[from..to]) {
    state_at_end(pid, starting, events[..to]) == :woken(time)
  }

  if to > from { wait_lasts(starting, events, from, to - 1, pid, time) }
}

// ## Cuts

// It makes no difference where a trace is cut.
pub proof fn cut_changes_nothing(starting: TaskTable, events: [Event], cut: Size) {
  require cut <= events.size

  claim {
    whole = replay(starting, events)
    early = replay(starting, events[..cut])
    late = replay(early.ending, events[cut..])
    whole.ending == late.ending
      and whole.responses == early.responses + late.responses
      and whole.inconsistencies == early.inconsistencies + late.inconsistencies
  }

  carries_on(starting, events[..cut], replay(starting, events[..cut]).ending, events[cut..])
}

// Nor how often: if each chunk is replayed from the ending states of the one before, then the
// reports add up to the one on the whole trace.
pub proof fn chunks_add_up(chunks: [List<Event>], reports: [Report], whole: Report) {
  require chunks.size == reports.size and chunks.size > 0
  require is_run(chunks, reports)
  require is_report_on(whole, Map(), chunks.flat_map(chunk => chunk))

  claim whole.ending == reports[reports.size - 1].ending
  claim whole.responses == reports.flat_map(report => report.responses)
  claim whole.inconsistencies == reports.flat_map(report => report.inconsistencies)

  run_adds_up(chunks, reports)
}

spec fn is_run(chunks: [List<Event>], reports: [Report]) -> Bool {
  chunks.size == reports.size and every number, report in reports {
    is_report_on(
      report,
      if number == 0 { Map() } else { reports[number - 1].ending },
      chunks[number],
    )
  }
}

proof fn run_adds_up(chunks: [List<Event>], reports: [Report]) {
  require is_run(chunks, reports) and chunks.size > 0

  spec events = chunks.flat_map(chunk => chunk)
  claim every pid: Pid {
    reports[reports.size - 1].ending.get(pid) == state_at_end(pid, Map(), events)
  }

  claim reports.flat_map(report => report.responses) == responses_in(Map(), events)
  claim reports.flat_map(report => report.inconsistencies) == inconsistencies_in(Map(), events)

  last = chunks.size - 1
  if last > 0 {
    run_adds_up(chunks[..last], reports[..last])
    carries_on(
      Map(),
      chunks[..last].flat_map(chunk => chunk),
      reports[last - 1].ending,
      chunks[last],
    )
  }
}

proof fn carries_on(starting: TaskTable, early: [Event], middle: TaskTable, late: [Event]) {
  require every pid: Pid { middle.get(pid) == state_at_end(pid, starting, early) }

  claim every pid: Pid {
    state_at_end(pid, starting, early + late) == state_at_end(pid, middle, late)
  }

  claim responses_in(starting, early + late)
    == responses_in(starting, early) + responses_in(middle, late)
  claim inconsistencies_in(starting, early + late)
    == inconsistencies_in(starting, early) + inconsistencies_in(middle, late)

  if late.size > 0 { carries_on(starting, early, middle, late[..late.size - 1]) }
}

// ## Tasks that a chunk doesn't name

pub proof fn only_named_tasks_are_touched(starting: TaskTable, events: [Event]) {
  claim every pid: Pid {
    is_named(pid, events) or state_at_end(pid, starting, events) == starting.get(pid)
  }

  claim every response in responses_in(starting, events) { is_named(response.pid, events) }
  claim every found in inconsistencies_in(starting, events) { is_named(found.pid, events) }

  if events.size > 0 {
    only_named_tasks_are_touched(starting, events[..events.size - 1])
  }
}
