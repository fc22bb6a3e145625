// Rebuilds task states from events, and measures response times. This is a worker's whole job.
must not panic

part replay_rules

import bytes { Bytes }
import ./events { Event, Nanos, Pid, is_named }

pub type TaskState =
  | running
  | woken(Nanos)  // Runnable, and waiting for a CPU since a wakeup at this time.
  | preempted     // Runnable, but not because of a wakeup, so its wait isn't a response time.
  | sleeping

// A task that isn't in the table hasn't been seen yet, or has exited.
pub type TaskTable = Map<Pid, TaskState>

pub data Response { pid: Pid, woken_at: Nanos, running_at: Nanos } where woken_at <= running_at

pub fn Response.time(self) -> Nanos {
  claim result == @running_at - @woken_at and result >= 0

  @running_at - @woken_at
}

// What was wrong with a task that was switched to. `not_yet_woken` means that its wakeup has a
// later time than the switch.
pub type Cause = unknown | sleeping | running | not_yet_woken

pub data Inconsistency { time: Nanos, pid: Pid, cause: Cause }
pub Inconsistency is Bytes

pub type Finding = response(Response) | inconsistency(Inconsistency)

// The results of one chunk.
pub data Report {
  ending: TaskTable = Map(),
  responses: List<Response> = [],
  inconsistencies: List<Inconsistency> = [],
}

pub Report is Bytes

pub fn Report.add(edit self, finding: Finding) {
  match finding {
    :response(response) => @responses.push(response)
    :inconsistency(inconsistency) => @inconsistencies.push(inconsistency)
  }
}

pub fn replay(starting: TaskTable, events: [Event]) -> Report {
  // The report has all that the events show, in their order, and nothing else.
  claim is_report_on(result, starting, events)

  // Every response time runs from a wakeup of a task to that task's next switch-in.
  claim every response in result.responses { is_in_trace(response, starting, events) }

  // A wait that's passed on to the next chunk began with a real wakeup, and hasn't ended.
  claim has_only_real_waits(result.ending, starting, events)

  var report = Report { ending: starting }
  for index, event in events {
    invariant is_report_on(report, starting, events[..index])
    invariant has_only_real_waits(report.ending, starting, events[..index])

    if apply(edit report.ending, event) is some(finding) { report.add(finding) }
  }

  report
}

pub fn apply(edit tasks: TaskTable, event: Event) -> Finding? {
  // An event changes only the tasks that it names.
  claim every pid: Pid { event.names(pid) or tasks.get(pid) == (old tasks).get(pid) }

  // It leaves each of those in the state that it shows.
  claim every pid: Pid {
    tasks.get(pid) == state_after(event, pid, (old tasks).get(pid))
  }

  // A switch to a task that wasn't runnable is reported, and nothing else is.
  claim every pid: Pid {
    if switches_in(event, pid) {
      (result is some(:inconsistency(found)) and found.pid == pid and found.time == event.time)
        == not is_runnable((old tasks).get(pid), event.time)
    }
  }

  claim if result is some(:inconsistency(found)) {
    found.cause == cause_of((old tasks).get(found.pid))
  }

  claim if result is not none { event.action is :switch(_, _, some(_)) }

  // A switch to a task that was woken is measured, and nothing else is.
  claim if result is some(:response(found)) {
    switches_in(event, found.pid)
      and found.running_at == event.time
      and (old tasks).get(found.pid) == :woken(found.woken_at)
  }

  claim every pid: Pid {
    if switches_in(event, pid) and (old tasks).get(pid) is some(:woken(at)) and at <= event.time {
      result is some(:response(_))
    }
  }

  match event.action {
    :wakeup(pid) => {
      // A task that's runnable or running has nothing to wake from, so a wait keeps its start.
      if tasks.get(pid) is none | some(:sleeping) { tasks[pid] = :woken(event.time) }
      none
    }
    :exit(pid) => {
      tasks.swap_remove(pid)
      none
    }
    :switch(from, departure, to) => {
      finding = if to is some(pid) {
        judge_switch_in(pid, tasks.get(pid), event.time)
      } else {
        none
      }

      if from is some(pid) {
        match departure {
          :preempted => tasks[pid] = :preempted
          :sleeping => tasks[pid] = :sleeping
          :dead => _ = tasks.swap_remove(pid)
        }
      }

      // Even after an inconsistency, the event shows that the task is running now.
      if to is some(pid) { tasks[pid] = :running }
      finding
    }
  }
}

fn judge_switch_in(pid: Pid, before: TaskState?, time: Nanos) -> Finding? {
  cause: Cause = match before {
    some(:woken(woken_at)) if woken_at <= time => {
      return :response(Response { pid, woken_at, running_at: time })
    }
    some(:preempted) => return none
    some(:woken(_)) => :not_yet_woken
    some(:running) => :running
    some(:sleeping) => :sleeping
    none => :unknown
  }

  :inconsistency(Inconsistency { time, pid, cause })
}

// ## Terms for the claims

spec fn switches_in(event: Event, pid: Pid) -> Bool {
  event.action is :switch(_, _, to) and to == pid
}

spec fn is_runnable(state: TaskState?, time: Nanos) -> Bool {
  state is some(:preempted) or (state is some(:woken(at)) and at <= time)
}

// What's wrong with switching to a task in this state, given that it isn't runnable.
spec fn cause_of(state: TaskState?) -> Cause {
  match state {
    none => :unknown
    some(:sleeping) => :sleeping
    some(:running) => :running
    else => :not_yet_woken
  }
}

// One task's state after an event, from its state before.
spec fn state_after(event: Event, pid: Pid, before: TaskState?) -> TaskState? {
  match event.action {
    :switch(_, _, to) if to == pid => :running
    :switch(from, :preempted, _) if from == pid => :preempted
    :switch(from, :sleeping, _) if from == pid => :sleeping
    :switch(from, :dead, _) if from == pid => none
    :exit(exited) if exited == pid => none
    :wakeup(woken) if woken == pid and before is none | some(:sleeping) => :woken(event.time)
    else => before
  }
}

// One task's state after all of these events.
spec fn state_at_end(pid: Pid, starting: TaskTable, events: [Event]) -> TaskState? {
  last = events.last() else return starting.get(pid)
  state_after(last, pid, state_at_end(pid, starting, events[..events.size - 1]))
}

// One response for each switch to a task that had been woken by then.
spec fn responses_in(starting: TaskTable, events: [Event]) -> [Response] {
  last = events.last() else return []
  earlier = events[..events.size - 1]
  if last.action is :switch(_, _, some(pid))
      and state_at_end(pid, starting, earlier) is some(:woken(woken_at))
      and woken_at <= last.time {
    responses_in(starting, earlier) + [Response { pid, woken_at, running_at: last.time }]
  } else {
    responses_in(starting, earlier)
  }
}

// One inconsistency for each switch to a task that wasn't runnable.
spec fn inconsistencies_in(starting: TaskTable, events: [Event]) -> [Inconsistency] {
  last = events.last() else return []
  earlier = events[..events.size - 1]
  :switch(_, _, some(pid)) = last.action else return inconsistencies_in(starting, earlier)
  before = state_at_end(pid, starting, earlier)
  if is_runnable(before, last.time) { return inconsistencies_in(starting, earlier) }
  inconsistencies_in(starting, earlier)
    + [Inconsistency { time: last.time, pid, cause: cause_of(before) }]
}

pub spec fn is_report_on(report: Report, starting: TaskTable, events: [Event]) -> Bool {
  report.responses == responses_in(starting, events)
    and report.inconsistencies == inconsistencies_in(starting, events)
    and every pid: Pid {
      report.ending.get(pid) == state_at_end(pid, starting, events)
    }
}

// Whether the task was woken at `woken_at`, in these events or before them, and hasn't been
// switched in or out, or exited, since.
spec fn is_waiting(pid: Pid, woken_at: Nanos, starting: TaskTable, events: [Event]) -> Bool {
  last = events.last() else return starting.get(pid) == :woken(woken_at)
  was_waiting = is_waiting(pid, woken_at, starting, events[..events.size - 1])
  match last.action {
    :wakeup(woken) => was_waiting or (woken == pid and last.time == woken_at)
    :switch(from, _, to) => was_waiting and from != pid and to != pid
    :exit(exited) => was_waiting and exited != pid
  }
}

spec fn has_only_real_waits(tasks: TaskTable, starting: TaskTable, events: [Event]) -> Bool {
  every pid, state in tasks {
    if state is :woken(woken_at) { is_waiting(pid, woken_at, starting, events) }
  }
}

spec fn is_in_trace(response: Response, starting: TaskTable, events: [Event]) -> Bool {
  any index in 0..events.size {
    switches_in(events[index], response.pid)
      and events[index].time == response.running_at
      and is_waiting(response.pid, response.woken_at, starting, events[..index])
  }
}
