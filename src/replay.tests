import ./events { Departure }
import ./protocol

fn replay_lines(lines: [Str]) -> Report {
  replay(Map(), lines.map(line => protocol.parse_event(line) else panic("a bad event")))
}

fn times(lines: [Str]) -> List<Int> { replay_lines(lines).responses.map(each => Int(each.time())) }

fn causes(lines: [Str]) -> List<Cause> {
  replay_lines(lines).inconsistencies.map(each => each.cause)
}

test "a response time runs from a wakeup to the task's next switch-in" {
  report = replay_lines([
    "wakeup 100 7",
    "wakeup 110 8",
    "switch 130 0 preempted 8",
    "switch 150 8 sleeping 7",
    "wakeup 160 9",
  ])
  expect report.responses == [
    Response { pid: 8, woken_at: 110, running_at: 130 },
    Response { pid: 7, woken_at: 100, running_at: 150 },
  ]
  expect report.inconsistencies.is_empty()
  expect report.ending == Map.of_pairs([(7, :running), (8, :sleeping), (9, :woken(160))])
}

test "a second wakeup doesn't restart the wait, and a tie takes no time" {
  expect times(["wakeup 100 7", "wakeup 120 7", "switch 150 0 preempted 7"]) == [50]
  expect times(["wakeup 100 7", "switch 100 0 preempted 7"]) == [0]
  expect times(["wakeup 0 7", "switch 9223372036854775807 0 preempted 7"]) == [Int.max_value()]
}

test "a wait after preemption isn't a response time, even with a stray wakeup" {
  report = replay_lines([
    "wakeup 1 7",
    "switch 2 0 preempted 7",
    "wakeup 3 7",
    "switch 4 7 preempted 0",
    "wakeup 5 7",
    "switch 9 0 preempted 7",
  ])
  expect report.responses == [Response { pid: 7, woken_at: 1, running_at: 2 }]
  expect report.inconsistencies.is_empty()
}

test "a switch to a task that wasn't runnable is reported, and not measured" {
  switch_in = "switch 50 0 preempted 7"
  expect causes([switch_in]) == [:unknown]
  expect causes([switch_in, switch_in]) == [:unknown, :running]
  expect causes(["switch 10 7 sleeping 0", switch_in]) == [:sleeping]
  expect causes(["wakeup 10 7", "exit 20 7", switch_in]) == [:unknown]
  expect causes(["wakeup 60 7", switch_in]) == [:not_yet_woken]
  expect causes(["switch 10 7 sleeping 0", "switch 50 7 preempted 7"]) == [:sleeping]
  expect times(["wakeup 60 7", switch_in]).is_empty()
}

test "a task that has exited is forgotten, and its pid can be used again" {
  lines: List<Str> = ["wakeup 1 7", "switch 2 0 preempted 7", "exit 3 7", "switch 4 7 dead 0"]
  expect replay_lines(lines).ending.is_empty()
  expect times(lines + ["wakeup 10 7", "switch 15 0 preempted 7"]) == [1, 5]
}

// Few pids, so that events often meet.
type FewPids = Int where 1 <= it <= 3

type Step =
  | wakeup(time: u8, pid: FewPids)
  | switch(time: u8, from: FewPids?, departure: Departure, to: FewPids?)
  | exit(time: u8, pid: FewPids)

fn event_of(step: Step) -> Event {
  match step {
    :wakeup(time, pid) => Event { time, action: :wakeup(pid) }
    :exit(time, pid) => Event { time, action: :exit(pid) }
    :switch(time, from, departure, to) => Event {
      time,
      action: :switch(from.map(pid => Pid(pid)), departure, to.map(pid => Pid(pid))),
    }
  }
}

test "where a trace is cut makes no difference" (first: List<Step>, second: List<Step>) {
  whole = replay(Map(), (first + second).map(event_of))
  early = replay(Map(), first.map(event_of))
  late = replay(early.ending, second.map(event_of))
  expect whole.ending == late.ending
  expect whole.responses == early.responses + late.responses
  expect whole.inconsistencies == early.inconsistencies + late.inconsistencies
}

// A model with no task table. It looks back from a switch-in for the task's first wakeup since it
// last went to sleep or exited.
fn wakeup_behind(earlier: [Step], pid: FewPids) -> Int? {
  var first_wakeup: Int? = none
  for _, step in reverse earlier {
    match step {
      :wakeup(time, woken) if woken == pid => first_wakeup = time
      :switch(_, _, _, to) if to == pid => return none
      :switch(_, from, :preempted, _) if from == pid => return none
      :switch(_, from, _, _) if from == pid => break
      :exit(_, exited) if exited == pid => break
      else => {}
    }
  }

  first_wakeup
}

test "the responses are those that looking back from each switch finds" (steps: List<Step>) {
  var expected = List<Response>()
  for index, step in steps {
    :switch(time, _, _, some(pid)) = step else continue
    woken_at = wakeup_behind(steps[..index], pid) else continue
    if woken_at <= time { expected.push(Response { pid, woken_at, running_at: time }) }
  }

  expect replay(Map(), steps.map(event_of)).responses == expected
}
