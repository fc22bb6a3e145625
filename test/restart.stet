// Restarts the built server between each step of a trace whose chunks name a million tasks. PROGRAM
// is the program's path, and PORT is a free port.
import net
import settings
import tasks
import ./harness { Client, connect, start_worker, with_server }

const task_count = 1_000_000

fn put_message(number: Int, line_for: fn(Int) -> Text) -> Text {
  var message = "PUT wide {number}\n"
  for pid in 1..=task_count { message.add(line_for(pid)) }

  message + "END\n"
}

fn count_next_chunk(port: net.Port, done: Int) {
  var client = connect(port)
  worker = start_worker(port)
  for _ in 0..600 {
    if client.ask("STATUS wide\n").starts_with("OK done {done} ") { break }
    _ = tasks.sleep(200ms)
  }

  client.expect_reply("STATUS wide\n", "OK done {done} of {done} inconsistencies 0")
  _ = take worker
}

fn main() {
  port = settings.port("PORT") else panic("PORT isn't set")

  // Each task waits for `pid` ns.
  wakeups = put_message(0, pid => "wakeup {pid} {pid}\n")
  switches = put_message(1, pid => "switch {2 * pid} 0 preempted {pid}\n")
  with_server(port, "data", "2G", () => {
    var client = connect(port)
    client.expect_reply(wakeups, "OK")
    count_next_chunk(port, 1)
  })

  with_server(port, "data", "2G", () => {
    var client = connect(port)
    client.expect_reply(switches, "OK")
  })

  with_server(port, "data", "2G", () => count_next_chunk(port, 2))

  with_server(port, "data", "2G", () => {
    var client = connect(port)
    client.expect_reply("TASKS wide\n", "OK")
    for pid in reverse 1..=task_count {
      line = client.read_line()
      if line != "task {pid} count 1 worst {pid}" { panic("task {pid} was shown as {line}") }
    }

    if client.read_line() != "END" { panic("too many tasks were shown") }
    client.expect_reply("WORST wide\n", "OK")
    for pid in reverse 1..=task_count {
      line = client.read_line()
      if line != "response {pid} {pid} {2 * pid}" { panic("task {pid}'s wait was shown as {line}") }
    }

    if client.read_line() != "END" { panic("too many waits were shown") }
    client.expect_reply(wakeups, "ERR exists")
    client.expect_reply(switches, "ERR exists")
    client.expect_reply(switches.replace("switch 2000000 ", "switch 2000001 "), "ERR differs")
  })
}
