// Runs generated requests through the real server and a real worker, and compares every answer with
// one replay of each whole trace. This covers the sessions and messages between the proved parts.
import server/scenarios { close, kill, power_loss, send_sigterm, wait }
import ./events { Departure }
import ./protocol
import ./replay { Report }
import ./scenes { ask, put, put_request, send, start_and_reconnect, start_worker, with_server }

with scenarios

// Few names and pids, so that requests and events often meet.
type Name = boot | idle
type FewPids = Int where 1 <= it <= 2

type Line =
  | wakeup(time: u8, pid: FewPids)
  | switch(time: u8, from: FewPids?, departure: Departure, to: FewPids?)
  | exit(time: u8, pid: FewPids)

type Lines = List<Line> where it.size <= 8

// How a chunk that's sent again is made from its first copy. Positions wrap around.
type Change = nothing | insert(u8, Line) | replace(u8, Line) | remove(u8) | swap(u8, u8)

type Step =
  | put(Name, Lines)
  | put_again(Name, number: u8, change: Change, is_respelled: Bool)
  | drop(Name)
  | crash(has_lost_power: Bool)
  | restart

type Steps = List<Step> where it.size <= 10

data ModelTrace { chunks: List<List<Line>> = [] }

fn text_of(line: Line) -> Text {
  match line {
    :wakeup(time, pid) => "wakeup {time} {pid}\n"
    :exit(time, pid) => "exit {time} {pid}\n"
    :switch(time, from, departure, to) => {
      "switch {time} {Int(from else 0)} {departure.name} {Int(to else 0)}\n"
    }
  }
}

// The same line, with more spaces, a zero before each number, and CR LF.
fn respelled(line: Line) -> Text {
  text = text_of(line)
  words = text.words().map(word => if word.bytes[0].is_digit() { "0{word}" } else { copy word })
  " {words.join("  ")} \r\n"
}

fn changed(first: [Line], change: Change) -> List<Line> {
  var lines = copy first
  size = lines.size
  match change {
    :insert(at, line) => lines.insert(at % (size + 1), line)
    :replace(at, line) if size > 0 => lines[at % size] = line
    :remove(at) if size > 0 => _ = lines.remove(at % size)
    :swap(at, other) if size > 0 => lines.swap(at % size, other % size)
    else => {}
  }

  lines
}

fn times_of(whole: Report, pid: Int) -> List<Int> {
  whole.responses.filter(each => each.pid == pid).map(each => each.running_at - each.woken_at)
}

fn expected_tasks(whole: Report) -> Text {
  measured = [1, 2].filter_map(pid => (try times_of(whole, pid).max(), pid))
  measured
    .sorted_by(((worst, pid)) => (-worst, pid))
    .map(((worst, pid)) => "task {pid} count {times_of(whole, pid).size} worst {worst}\n")
    .join("")
}

// A task's longest wait, and of several, the one woken earliest.
fn expected_worst(whole: Report) -> Text {
  waits =
    whole.responses.sorted_by(each => (each.woken_at - each.running_at, each.pid, each.woken_at))
  var text = "", shown = Set<Int>()
  for wait in waits {
    if shown.add(wait.pid) {
      text.add("response {wait.pid} {wait.woken_at} {wait.running_at}\n")
    }
  }

  text
}

fn expected_buckets(times: [Int]) -> Text {
  var text = ""
  for highest in [0, 1, 3, 7, 15, 31, 63, 127, 255] {
    lowest = (highest + 1) / 2
    count = times.count(time => lowest <= time <= highest)
    if count > 0 { text.add("bucket {lowest} {highest} {count}\n") }
  }

  text
}

fn expect_answers(name: Str, model: ModelTrace) {
  events = model.chunks.flat_map(lines => {
    lines.map(line => protocol.parse_event(text_of(line)) else panic("a bad event"))
  })

  whole = replay.replay(Map(), events)
  progress = "done {model.chunks.size} of {model.chunks.size}"
  expect ask("STATUS {name}") == "OK {progress} inconsistencies {whole.inconsistencies.size}\n"
  expect ask("TASKS {name}") == "OK\n{expected_tasks(whole)}END\n"
  expect ask("WORST {name}") == "OK\n{expected_worst(whole)}END\n"
  for pid in 1..=2 {
    expect ask("HISTOGRAM {name} {pid}") == "OK\n{expected_buckets(times_of(whole, pid))}END\n"
  }

  found =
    whole.inconsistencies.map(each => "inconsistency {each.pid} {each.time} {each.cause.name}\n")
  expect ask("INCONSISTENCIES {name}") == "OK\n{found.join("")}END\n"
}

fn expect_all_answers(traces: Map<Name, ModelTrace>) {
  for name in Name.all {
    match traces.get(name) {
      some(model) => expect_answers(name.name, model)
      none => expect ask("STATUS {name.name}") == "ERR no_trace\n"
    }
  }
}

// Only the same events are a retry. Behind any others, even the next chunk isn't added.
fn put_again(name: Str, model: ModelTrace, number: Int, change: Change, is_respelled: Bool) {
  lines = changed(model.chunks[number], change)
  body = lines.map(line => if is_respelled { respelled(line) } else { text_of(line) }).join("")
  if lines == model.chunks[number] {
    expect put(name, number, body) == "ERR exists\n"
  } else {
    both = put_request(name, number, body) + put_request(name, model.chunks.size, "")
    expect send("engineer", both) == "ERR differs\n"
    close("engineer")
  }
}

fn run_steps(steps: [Step]) {
  with_server(() => {
    _ = start_worker()
    var traces = Map<Name, ModelTrace>()
    expect_all_answers(traces)
    for step in steps {
      match step {
        :put(name, lines) => {
          edit model = traces.get_or_insert(name, ModelTrace {})
          body = lines.map(text_of).join("")
          expect put(name.name, model.chunks.size, body) == "OK\n"
          model.chunks.push(lines)
        }
        :put_again(name, number, change, is_respelled) => if traces.get(name) is some(model) {
          put_again(name.name, model, number % model.chunks.size, change, is_respelled)
        }
        :drop(name) => {
          expected = if traces.swap_remove(name) is none { "ERR no_trace\n" } else { "OK\n" }
          expect ask("DROP {name.name}") == expected
        }
        :crash(has_lost_power) => {
          if has_lost_power { power_loss() } else { kill() }
          start_and_reconnect()

          // After a power failure the worker's connection is silent, and has to time out.
          wait(if has_lost_power { 2m + 5s } else { 5s })
        }
        :restart => {
          send_sigterm()  // This takes a snapshot, which the next start loads.
          start_and_reconnect()
          wait(5s)
        }
      }

      expect_all_answers(traces)
    }
  })
}

test "the server's answers are those of one replay of each whole trace" (steps: Steps) {
  run_steps(steps)
}

test "a chunk is a retry exactly when its events are the same" (
  first: Lines,
  second: Lines,
  number: u8,
  change: Change,
  is_respelled: Bool,
) {
  again: Step = :put_again(:boot, number, change, is_respelled)
  run_steps([:put(:boot, first), :put(:boot, second), again, :restart, again])
}

test "a retry may write an idle CPU with a leading zero" {
  run_steps([
    :put(:boot, [:switch(5, none, :preempted, none)]),
    :put_again(:boot, 0, :nothing, true),
  ])
}

test "two traces that use the same pid keep their own waits across chunks and a restart" {
  run_steps([
    :put(:boot, [:wakeup(10, 1), :wakeup(20, 2)]),
    :put(:idle, [:wakeup(90, 1)]),
    each<Step>(:crash(true), :crash(false), :restart),
    :put(:boot, [:switch(100, none, :preempted, 1), :switch(110, 1, :dead, 2)]),
    :put(:idle, [:switch(100, none, :preempted, 1), :switch(110, 1, :dead, 2)]),
    :drop(:boot),
    :put(:boot, [:switch(120, none, :preempted, 2)]),
  ])
}
