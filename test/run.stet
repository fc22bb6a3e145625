// Runs the built server and a pool of built workers on chunks of the largest size, and kills the
// server partway through. PROGRAM is the program's path, and PORT is a free port.
import exec
import settings
import tasks
import ./harness { connect, start_server, start_worker, stop_server }

const chunk_count = 3
const events_per_chunk = 1_000_000
const task_count = 1_000

// The trace wakes each task in turn and runs it `pid` ns later. An exit comes first, so that every
// cut falls between a wakeup and its switch.
fn event_line(index: Int) -> Text {
  if index == 0 { return "exit 0 4194304\n" }
  turn = (index - 1) / 2
  pid = turn % task_count + 1
  if index % 2 == 1 { return "wakeup {turn * 10_000} {pid}\n" }
  previous = if turn == 0 { 0 } else { (turn - 1) % task_count + 1 }
  "switch {turn * 10_000 + pid} {previous} sleeping {pid}\n"
}

fn put_message(number: Int, event_count: Int) -> Text {
  var message = "PUT big {number}\n"
  for index in 0..event_count { message.add(event_line(number * events_per_chunk + index)) }

  message + "END\n"
}

fn main() {
  port = settings.port("PORT") else panic("PORT isn't set")
  first_server = start_server(port, "data")
  _workers = List.filled_by(20, _ => start_worker(port))

  var refused = connect(port)
  refused.expect_reply(put_message(0, events_per_chunk + 1), "ERR too_large")

  var client = connect(port)
  for number in 0..chunk_count {
    client.expect_reply(put_message(number, events_per_chunk), "OK")
  }

  _ = exec.stop(first_server, :kill, 10s)
  server = start_server(port, "data")
  client = connect(port)
  finished = "OK done {chunk_count} of {chunk_count} inconsistencies 0"
  for _ in 0..300 {
    if client.ask("STATUS big\n") == finished { break }
    _ = tasks.sleep(200ms)
  }

  client.expect_reply("STATUS big\n", finished)

  // The trace ends with a wakeup of the last task, which never runs.
  turns = chunk_count * events_per_chunk / 2 / task_count
  var expected: List<Text> = ["task {task_count} count {turns - 1} worst {task_count}"]
  for pid in reverse 1..task_count { expected.push("task {pid} count {turns} worst {pid}") }

  client.expect_reply("TASKS big\n", "OK")
  client.expect_lines(expected + ["END"])

  // The chunk's last event is a wakeup. The sender of the other copy reads only when it has sent
  // all its chunks.
  first_copy = put_message(0, events_per_chunk)
  other_copy = first_copy.replace("wakeup 4999990000 1000\nEND", "wakeup 4999990001 1000\nEND")
  client.expect_reply(first_copy, "ERR exists")

  var other = connect(port)
  other.expect_reply(other_copy + put_message(chunk_count, events_per_chunk), "ERR differs")
  client.expect_reply("STATUS big\n", finished)
  stop_server(server)
}
