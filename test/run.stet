// Runs the built server and a pool of built workers on chunks of the largest size, and kills the
// server partway through. PROGRAM is the program's path, and PORT is a free port.
import exec
import net
import settings
import tasks
import server/listener

const chunk_count = 3
const events_per_chunk = 1_000_000
const task_count = 1_000

// The trace wakes each task in turn and runs it `pid` ns later. An exit comes first, so that every
// cut falls between a wakeup and its switch.
fn event_line(index: Int) -> Text {
  if index == 0 { return "exit 0 4194304\n" }
  turn = (index - 1) / 2
  pid = turn % task_count + 1
  if index % 2 == 1 { return "wakeup {turn * 10_000} {pid}\n" }
  previous = if turn == 0 { 0 } else { (turn - 1) % task_count + 1 }
  "switch {turn * 10_000 + pid} {previous} sleeping {pid}\n"
}

fn put_message(number: Int, event_count: Int) -> Text {
  var message = "PUT big {number}\n"
  for index in 0..event_count { message.add(event_line(number * events_per_chunk + index)) }

  message + "END\n"
}

// Sends a request on a new connection, and returns the reply's first lines.
fn ask(port: net.Port, request: Str, line_count: Int = 1) -> List<Text> {
  socket = net.connect("127.0.0.1", port)
  var connection = listener.wrap_outgoing(socket.id(), 60s)
  connection.send(request)
  List.filled_by(line_count, _ => connection.read_line(256).utf8_lossy())
}

fn expect_reply(port: net.Port, request: Str, expected: [Text]) {
  reply = ask(port, request, expected.size)
  if reply != expected { panic("{request.cut('\n').0} gave {reply.first_items(3)}") }
}

fn start(arguments: [Text]) -> exec.Child {
  program = Env.get("PROGRAM") else panic("PROGRAM isn't set")
  command = exec.any_program(program, arguments)
  :started(child) = exec.start(command, exec.Start { output: :pipe, error: :inherit })
    else panic("the program didn't start")
  child
}

fn start_server(port: net.Port) -> exec.Child {
  server = start(["serve", "--listen", "127.0.0.1:{port}", "--data", "data"])
  if Exec.stream(server, :output)?.next() is none { panic("the server didn't start") }
  server
}

fn main() {
  port = settings.port("PORT") else panic("PORT isn't set")
  first_server = start_server(port)
  _workers = List.filled_by(20, _ => start(["work", "--server", "127.0.0.1:{port}"]))

  expect_reply(port, put_message(0, events_per_chunk + 1), ["ERR too_large"])
  for number in 0..chunk_count {
    expect_reply(port, put_message(number, events_per_chunk), ["OK"])
  }

  _ = exec.stop(first_server, :kill, 10s)
  server = start_server(port)
  finished = "OK done {chunk_count} of {chunk_count} inconsistencies 0"
  for _ in 0..300 {
    if ask(port, "STATUS big\n") == [finished] { break }
    _ = tasks.sleep(200ms)
  }

  expect_reply(port, "STATUS big\n", [finished])

  // The trace ends with a wakeup of the last task, which never runs.
  turns = chunk_count * events_per_chunk / 2 / task_count
  var expected: List<Text> = ["OK", "task {task_count} count {turns - 1} worst {task_count}"]
  for pid in reverse 1..task_count { expected.push("task {pid} count {turns} worst {pid}") }

  expect_reply(port, "TASKS big\n", expected + ["END"])

  // The chunk's last event is a wakeup. The sender of the other copy reads only when it has sent
  // all its chunks.
  first_copy = put_message(0, events_per_chunk)
  other_copy = first_copy.replace("wakeup 4999990000 1000\nEND", "wakeup 4999990001 1000\nEND")
  expect_reply(port, first_copy, ["ERR exists"])
  expect_reply(port, other_copy + put_message(chunk_count, events_per_chunk), ["ERR differs"])
  expect_reply(port, "STATUS big\n", [finished])
  if exec.stop(server, :term, 30s) is not :exited(0) { panic("the server didn't stop cleanly") }
}
