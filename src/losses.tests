import ./events { Action, Departure }
import ./protocol
import ./replay { Response }

fn kept_of(events: [Event], gaps: Gaps) -> List<Event> {
  var search = Search.new(gaps), kept = List<Event>()
  for position, event in events { search.add(position, event) }

  doubts = search.into_doubts()
  for position, event in events {
    if not doubts.covers(position, event) { kept.push(event) }
  }

  kept
}

// The times of the events that are left out. A line is CPU 0's unless it ends in one like " on 1".
fn left_out(lines: [Str]) -> List<Int> {
  var recorded = List<Event>(), gaps = Gaps.new()
  for line in lines {
    (text, place) = line.cut_text(" on ")
    cpu = (place else "0").to_int().map(number => Cpu(number))
    if text == "lost" {
      gaps.add_loss(recorded.size, cpu)
    } else {
      gaps.add_event(recorded.size, cpu else panic("a bad CPU"))
      recorded.push(protocol.parse_event(text) else panic("a bad event"))
    }
  }

  kept = kept_of(recorded, gaps)
  recorded.filter(event => not kept.has(event)).map(event => Int(event.time))
}

const switch_in = "switch 50 0 preempted 7"

test "a wait that spans losses loses each of its wakeups from before the last loss" {
  expect left_out(["wakeup 1 7", "lost", switch_in]) == [1]
  expect left_out(["wakeup 50 7", "lost", switch_in]) == [50]
  expect left_out(["wakeup 1 7", "wakeup 2 8", "wakeup 3 7", "lost", "lost", switch_in]) == [1, 3]
  expect left_out(["wakeup 1 7", "lost", "wakeup 2 7", "lost", "wakeup 3 7", switch_in]) == [1, 2]
}

test "nothing is left out unless it would be measured across a loss" {
  expect left_out(["lost", "wakeup 1 7", switch_in, "lost"]) == []
  expect left_out(["wakeup 1 7", "lost"]) == []
  expect left_out(["wakeup 1 7", "lost", "exit 2 7", "wakeup 3 7", switch_in]) == []
  expect left_out(["wakeup 51 7", "lost", switch_in]) == []
  expect left_out(["switch 1 7 preempted 0", "wakeup 2 7", "lost", switch_in]) == []
}

test "a wait that ends in a gap loses all of its wakeups, and the task's others are kept" {
  expect left_out(["wakeup 1 7", "wakeup 2 7", switch_in, "wakeup 51 7", "lost on 1"]) == [1, 2]
  expect left_out(["wakeup 1 7", "lost", "wakeup 2 7", switch_in, "lost on 1"]) == [1, 2]
  expect left_out(["wakeup 1 7", switch_in, "exit 51 8 on 1", "lost on 1"]) == []
}

test "a gap isn't cut short by another loss, and one whose CPU isn't known starts at the start" {
  expect left_out(["wakeup 1 7", switch_in, "exit 51 8", "lost", "lost on 1", "lost"]) == [1]
  expect left_out(["wakeup 1 7", switch_in, "lost on ?"]) == [1]
}

test "a task's waits in one gap take one span, unless a wakeup that's kept comes between them" {
  var gaps = Gaps.new()
  gaps.add_loss(300, 0)
  var search = Search.new(gaps)
  for time in 0..100 {
    for index, action in [
      Action.wakeup(7),
      :switch(none, :sleeping, 7),
      :switch(7, :sleeping, none),
    ] {
      search.add(3 * time + index, Event { time, action })
    }
  }

  expect search.into_doubts().spans[7].size == 1

  sleep = "switch 50 7 sleeping 0"
  expect left_out([
    "wakeup 1 7",
    switch_in,
    "wakeup 2 7",
    sleep,
    "wakeup 3 7",
    switch_in,
    "lost on 1",
  ]) == [1, 3]
  expect left_out([
    "wakeup 1 7",
    "lost",
    "wakeup 2 7",
    switch_in,
    sleep,
    "wakeup 3 7",
    "lost",
    switch_in,
  ]) == [1, 3]
}

// ## Recordings of one CPU that miss parts of what happened

type FewPids = Int where 1 <= it <= 2
type Deed = wake | run | leave(Departure) | exit
data Step { pid: FewPids, deed: Deed, is_lost: Bool }

fn action_of(step: Step) -> Action {
  match step.deed {
    :wake => :wakeup(step.pid)
    :run => :switch(none, :preempted, step.pid)
    :leave(departure) => :switch(step.pid, departure, none)
    :exit => :exit(step.pid)
  }
}

// Each step happens at the time of its index.
fn expect_only_true_waits(steps: [Step]) {
  var recorded = List<Event>(), gaps = Gaps.new()
  for time, step in steps {
    if step.is_lost {
      gaps.add_loss(recorded.size, 0)
    } else {
      gaps.add_event(recorded.size, 0)
      recorded.push(Event { time, action: action_of(step) })
    }
  }

  whole = replay.replay(Map(), recorded)
  report = replay.replay(Map(), kept_of(recorded, gaps))
  expect report.ending == whole.ending

  // No task is said to have waited while it ran, even if the recording missed that.
  for wait in report.responses {
    during = steps[wait.woken_at..wait.running_at]
    expect not during.any(step => step.pid == wait.pid and step.deed is :run)
  }

  // Each wait is measured from its first wakeup that has no loss after it, if there is one.
  expect report.responses == whole.responses.filter_map(wait => {
    during = steps[wait.woken_at..wait.running_at]
    intact = if during.find_last_where(step => step.is_lost) is some(at) { at + 1 } else { 0 }
    wakeup = try during[intact..].find(Step { pid: wait.pid, deed: :wake, is_lost: false })
    Response { ..wait, woken_at: wait.woken_at + intact + wakeup }
  })
}

test "when one CPU loses events, only true waits are measured, and all that no loss falls in" (
  steps: List<Step>,
) {
  expect_only_true_waits(steps)
}

test "only true waits are measured for one task on one CPU, in every order of eight steps" {
  choices = [
    Step { pid: 1, deed: :wake, is_lost: false },
    Step { pid: 1, deed: :run, is_lost: false },
    Step { pid: 1, deed: :leave(:sleeping), is_lost: false },
    Step { pid: 1, deed: :run, is_lost: true },
  ]
  for code in 0..4.pow(8) {
    expect_only_true_waits(List.filled_by(8, index => choices[code / 4.pow(index) % 4]))
  }
}
