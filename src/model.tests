// Runs generated requests through the real server and a real worker, and compares every answer with
// one replay of each whole trace. This covers the sessions and messages between the proved parts.
import server/scenarios { close, host, kill, power_loss, send_sigterm, start, wait, write_bytes }
import ./events { Departure }
import ./main
import ./protocol
import ./replay { Report }

with scenarios

// Few names and pids, so that requests and events often meet.
type Name = boot | idle
type FewPids = Int where 1 <= it <= 2

type Line =
  | wakeup(time: u8, pid: FewPids)
  | switch(time: u8, from: FewPids?, departure: Departure, to: FewPids?)
  | exit(time: u8, pid: FewPids)

type Lines = List<Line> where it.size <= 8
type Step = put(Name, Lines) | drop(Name) | crash(has_lost_power: Bool) | restart
type Steps = List<Step> where it.size <= 10

data ModelTrace { chunk_count: Int = 0, lines: List<Text> = [] }

fn text_of(line: Line) -> Text {
  match line {
    :wakeup(time, pid) => "wakeup {time} {pid}\n"
    :exit(time, pid) => "exit {time} {pid}\n"
    :switch(time, from, departure, to) => {
      "switch {time} {Int(from else 0)} {departure.name} {Int(to else 0)}\n"
    }
  }
}

fn send(text: Str) -> Text { write_bytes("engineer", text, 1s).bytes().utf8_lossy() }

fn times_of(whole: Report, pid: Int) -> List<Int> {
  whole.responses.filter(each => each.pid == pid).map(each => each.running_at - each.woken_at)
}

fn expected_tasks(whole: Report) -> Text {
  measured = [1, 2].filter_map(pid => (try times_of(whole, pid).max(), pid))
  measured
    .sorted_by(((worst, pid)) => (-worst, pid))
    .map(((worst, pid)) => "task {pid} count {times_of(whole, pid).size} worst {worst}\n")
    .join("")
}

fn expected_buckets(times: [Int]) -> Text {
  var text = ""
  for highest in [0, 1, 3, 7, 15, 31, 63, 127, 255] {
    lowest = (highest + 1) / 2
    count = times.count(time => lowest <= time <= highest)
    if count > 0 { text.add("bucket {lowest} {highest} {count}\n") }
  }

  text
}

fn expect_answers(name: Str, model: ModelTrace) {
  events = model.lines.map(line => protocol.parse_event(line) else panic("a bad event"))
  whole = replay.replay(Map(), events)
  progress = "done {model.chunk_count} of {model.chunk_count}"
  expect send("STATUS {name}\n") == "OK {progress} inconsistencies {whole.inconsistencies.size}\n"
  expect send("TASKS {name}\n") == "OK\n{expected_tasks(whole)}END\n"
  for pid in 1..=2 {
    expect send("HISTOGRAM {name} {pid}\n") == "OK\n{expected_buckets(times_of(whole, pid))}END\n"
  }

  found =
    whole.inconsistencies.map(each => "inconsistency {each.pid} {each.time} {each.cause.name}\n")
  expect send("INCONSISTENCIES {name}\n") == "OK\n{found.join("")}END\n"
}

fn expect_all_answers(traces: Map<Name, ModelTrace>) {
  for name in Name.all {
    match traces.get(name) {
      some(model) => expect_answers(name.name, model)
      none => expect send("STATUS {name.name}\n") == "ERR no_trace\n"
    }
  }
}

fn run_steps(steps: [Step]) {
  settings: [Str] = ["serve", "--listen", "0.0.0.0:8090", "--data", "data"]
  scenarios.run(main.main, settings: settings, () => {
    worker = host("analysis").start_command("work --server server:8090")
    var traces = Map<Name, ModelTrace>()
    expect_all_answers(traces)
    for step in steps {
      match step {
        :put(name, lines) => {
          edit model = traces.get_or_insert(name, ModelTrace {})
          texts = lines.map(text_of)
          expect send("PUT {name.name} {model.chunk_count}\n{texts.join("")}END\n") == "OK\n"
          model.chunk_count += 1
          model.lines.extend(texts)
        }
        :drop(name) => {
          expected = if traces.swap_remove(name) is none { "ERR no_trace\n" } else { "OK\n" }
          expect send("DROP {name.name}\n") == expected
        }
        :crash(has_lost_power) => {
          if has_lost_power { power_loss() } else { kill() }
          start([])
          close("engineer")

          // After a power failure the worker's connection is silent, and has to time out.
          wait(if has_lost_power { 2m + 5s } else { 5s })
        }
        :restart => {
          send_sigterm()  // This takes a snapshot, which the next start loads.
          start([])
          close("engineer")
          wait(5s)
        }
      }

      expect_all_answers(traces)
    }

    worker.signal(:kill)
  })
}

test "the server's answers are those of one replay of each whole trace" (steps: Steps) {
  run_steps(steps)
}

test "two traces that use the same pid keep their own waits across chunks and a restart" {
  run_steps([
    :put(:boot, [:wakeup(10, 1), :wakeup(20, 2)]),
    :put(:idle, [:wakeup(90, 1)]),
    each<Step>(:crash(true), :crash(false), :restart),
    :put(:boot, [:switch(100, none, :preempted, 1), :switch(110, 1, :dead, 2)]),
    :put(:idle, [:switch(100, none, :preempted, 1), :switch(110, 1, :dead, 2)]),
    :drop(:boot),
    :put(:boot, [:switch(120, none, :preempted, 2)]),
  ])
}
