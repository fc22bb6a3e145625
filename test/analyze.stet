// Runs the built `analyze` on large files, on a pipe, and against a server that's really out of
// room. PROGRAM is the program's path, and PORT is a free port.
import exec
import io
import net
import settings
import tasks
import ./harness { Client, connect, start_worker, with_server }

fn analyze_words(port: net.Port) -> List<Text> {
  ["analyze", "--server", "127.0.0.1:{port}", "--trace", "d"]
}

fn start_analyze(port: net.Port, arguments: [Text], memory: Setting = "1G") -> exec.Child {
  harness.start(analyze_words(port) + arguments, memory)
}

fn expect_answer(take child: exec.Child, expected: Str) {
  var answer = List<u8>()
  output = Exec.stream(child, :output) else panic("analyze has no output")
  while output.next() is some(piece) { answer.extend(piece) }

  if answer != expected.bytes { panic("analyze printed {answer.utf8_lossy()}") }
  if exec.wait_for_end(child) is not :exited(0) { panic("analyze failed") }
}

const round: List<Text> = [
  "          <idle>-0       [000] d.h3.   100.000010: sched_wakeup: comm=Web Content pid=7 prio=120 target_cpu=000",
  "          <idle>-0       [000] d..2.   100.000060: sched_switch: prev_comm=swapper/0 prev_pid=0 prev_prio=120 prev_state=R ==> next_comm=Web Content next_pid=7 next_prio=120",
  "     Web Content-7       [000] d..3.   100.000100: sched_waking: comm=kworker/0:1 pid=9 prio=120 target_cpu=000",
  "     Web Content-7       [000] d..4.   100.000102: sched_wakeup: comm=kworker/0:1 pid=9 prio=120 target_cpu=000",
  "     Web Content-7       [000] .....   100.000110: tracing_mark_write: sched_switch: frame 3",
  "     Web Content-7       [000] d..2.   100.000400: sched_switch: prev_comm=Web Content prev_pid=7 prev_prio=120 prev_state=R+ ==> next_comm=kworker/0:1 next_pid=9 next_prio=120",
  "     kworker/0:1-9       [000] d..2.   100.000500: sched_switch: prev_comm=kworker/0:1 prev_pid=9 prev_prio=120 prev_state=I ==> next_comm=Web Content next_pid=7 next_prio=120",
  "           <...>-7       [000] d..2.   100.000600: sched_switch: prev_comm=Web Content prev_pid=7 prev_prio=120 prev_state=D|K ==> next_comm=swapper/0 next_pid=0 next_prio=120",
]

fn write_rounds(count: Int, lines: [Text] = round) {
  text = lines.join("\n") + "\n"
  io.save_with("recording", add => for _ in 0..count { add(text) }, durable: false)
}

fn answer_for(rounds: Int, chunks: Int) -> Text {
  "events {7 * rounds} left_out 0 chunks {chunks} inconsistencies 0\n"
    + "task 9 count {rounds} worst 300000 at 100.000100 kworker/0:1\n"
    + "task 7 count {rounds} worst 50000 at 100.000010 Web Content\n"
}

fn wait_for_memory(port: net.Port) {
  write_rounds(2_000)
  var client = connect(port)
  events = "exit 0 1\n".repeat(8_000)
  var count = 0
  while client.ask("PUT t{count} 0\n{events}END\n") == "OK" { count += 1 }

  client.expect_reply("PUT t{count} 0\n{events}END\n", "ERR unavailable")
  child = start_analyze(port, ["recording"])
  _ = tasks.sleep(1s)
  worker = start_worker(port)
  expect_answer(child, answer_for(2_000, 1))
  _ = take worker
}

// Connections get half of the memory, at 1 MB each.
fn wait_for_a_connection(port: net.Port) {
  write_rounds(1)
  var clients = List.filled_by(32, _ => connect(port))
  for edit client in clients { client.expect_reply("STATUS d\n", "ERR no_trace") }

  child = start_analyze(port, ["recording"])
  _ = tasks.sleep(1s)
  clients[0].expect_reply("STATUS d\n", "ERR no_trace")
  clients.clear()
  worker = start_worker(port)
  expect_answer(child, answer_for(1, 1))
  _ = take worker
}

// The file is larger than the command's memory, and only its first chunk fits in the server's
// quota. The first run is killed while it waits.
fn wait_for_the_backlog(port: net.Port) {
  write_rounds(300_000)
  var client = connect(port)
  million = "exit 0 1\n".repeat(1_000_000)
  for number in 0..9 {
    client.expect_reply("PUT other {number}\n{million}END\n", "OK")
  }

  arguments: List<Text> = ["--chunk", "1000000", "recording"]
  first = start_analyze(port, arguments, "256M")
  for _ in 0..600 {
    if client.ask("STATUS d\n") != "ERR no_trace" { break }
    _ = tasks.sleep(100ms)
  }

  _ = exec.stop(first, :kill, 10s)
  second = start_analyze(port, arguments, "256M")
  _ = tasks.sleep(5s)
  client.expect_reply("STATUS d\n", "OK done 0 of 1 inconsistencies 0")
  worker = start_worker(port)
  expect_answer(second, answer_for(300_000, 3))
  _ = take worker
}

// The file is larger than the command's memory, and each of task 9's waits spans a loss.
fn go_past_losses(port: net.Port) {
  loss: Text = "CPU:0 [LOST 31 EVENTS]"
  write_rounds(250_000, round[..4] + [loss] + round[4..])
  child = start_analyze(port, ["--allow-lost", "--chunk", "1000000", "recording"], "200M")
  worker = start_worker(port)
  expect_answer(
    child,
    "events 1250000 left_out 500000 chunks 2 inconsistencies 250000 losses 250000\n"
      + "task 7 count 250000 worst 50000 at 100.000010 Web Content\n",
  )
  _ = take worker
}

// The command's standard input is a pipe that carries a good recording.
fn refuse_a_folder_and_a_pipe(port: net.Port) {
  io.make_folders("folder")
  files: List<Text> = ["folder", "/dev/stdin"]
  for file in files {
    run = exec.run(
      harness.command(analyze_words(port) + [file]),
      exec.Start { input_permit: exec.any_input() },
      timeout: 30s,
      input: (round.join("\n") + "\n").bytes,
    )
    if run.status is not :exited(1) or not run.unchecked_output.is_empty() {
      panic("{file} wasn't refused")
    }

    if not run.error.contains("plain file") { panic("{file} gave {run.error.utf8_lossy()}") }
  }

  var client = connect(port)
  client.expect_reply("STATUS d\n", "ERR no_trace")
}

fn main() {
  port = settings.port("PORT") else panic("PORT isn't set")
  with_server(port, "refused", "128M", () => refuse_a_folder_and_a_pipe(port))
  with_server(port, "memory", "128M", () => wait_for_memory(port))
  with_server(port, "connections", "64M", () => wait_for_a_connection(port))
  with_server(port, "backlog", "2G", () => wait_for_the_backlog(port))
  with_server(port, "losses", "2G", () => go_past_losses(port))
}
