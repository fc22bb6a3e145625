// Rebuilds task states from events, and measures response times. This is a worker's whole job.
must not panic

import bytes { Bytes }
import ./events { Event, Nanos, Pid }

pub type TaskState =
  | running
  | woken(Nanos)  // Runnable, and waiting for a CPU since a wakeup at this time.
  | preempted     // Runnable, but not because of a wakeup, so its wait isn't a response time.
  | sleeping

// A task that isn't in the table hasn't been seen yet, or has exited.
pub type TaskTable = Map<Pid, TaskState>

pub data Response { pid: Pid, woken_at: Nanos, running_at: Nanos } where woken_at <= running_at

pub fn Response.time(self) -> Nanos {
  claim result == @running_at - @woken_at and result >= 0

  @running_at - @woken_at
}

// What was wrong with a task that was switched to. `not_yet_woken` means that its wakeup has a
// later time than the switch.
pub type Cause = unknown | sleeping | running | not_yet_woken

pub data Inconsistency { time: Nanos, pid: Pid, cause: Cause }
pub Inconsistency is Bytes

pub type Finding = response(Response) | inconsistency(Inconsistency)

// The results of one chunk.
pub data Report {
  ending: TaskTable = Map(),
  responses: List<Response> = [],
  inconsistencies: List<Inconsistency> = [],
}

pub Report is Bytes

pub fn Report.add(edit self, finding: Finding) {
  match finding {
    :response(response) => @responses.push(response)
    :inconsistency(inconsistency) => @inconsistencies.push(inconsistency)
  }
}

pub fn replay(starting: TaskTable, events: [Event]) -> Report {
  var report = Report { ending: starting }
  for event in events {
    if apply(edit report.ending, event) is some(finding) { report.add(finding) }
  }

  report
}

pub fn apply(edit tasks: TaskTable, event: Event) -> Finding? {
  // An event changes only the tasks that it names.
  claim every pid: Pid { event.names(pid) or tasks.get(pid) == (old tasks).get(pid) }

  match event.action {
    :wakeup(pid) => {
      // A task that's runnable or running has nothing to wake from, so a wait keeps its start.
      if tasks.get(pid) is none | some(:sleeping) { tasks[pid] = :woken(event.time) }
      none
    }
    :exit(pid) => {
      tasks.swap_remove(pid)
      none
    }
    :switch(from, departure, to) => {
      finding = if to is some(pid) {
        judge_switch_in(pid, tasks.get(pid), event.time)
      } else {
        none
      }

      if from is some(pid) {
        match departure {
          :preempted => tasks[pid] = :preempted
          :sleeping => tasks[pid] = :sleeping
          :dead => _ = tasks.swap_remove(pid)
        }
      }

      // Even after an inconsistency, the event shows that the task is running now.
      if to is some(pid) { tasks[pid] = :running }
      finding
    }
  }
}

fn judge_switch_in(pid: Pid, before: TaskState?, time: Nanos) -> Finding? {
  cause: Cause = match before {
    some(:woken(woken_at)) if woken_at <= time => {
      return :response(Response { pid, woken_at, running_at: time })
    }
    some(:preempted) => return none
    some(:woken(_)) => :not_yet_woken
    some(:running) => :running
    some(:sleeping) => :sleeping
    none => :unknown
  }

  :inconsistency(Inconsistency { time, pid, cause })
}
