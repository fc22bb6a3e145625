// Starts the built server, whose path is in PROGRAM, and talks to it.
import exec
import net
import server/listener

pub unique type Client { socket: net.Conn, connection: listener.Connection }

pub fn connect(port: net.Port) -> Client {
  socket = net.connect("127.0.0.1", port)
  connection = listener.wrap_outgoing(socket.id(), 60s)
  Client { socket, connection }
}

pub fn Client.read_line(edit self) -> Text { @connection.read_line(256).utf8_lossy() }

pub fn Client.ask(edit self, request: Str) -> Text {
  @connection.send(request)
  @read_line()
}

pub fn Client.expect_reply(edit self, request: Str, expected: Str) {
  reply = @ask(request)
  if reply != expected {
    panic("{request.cut('\n').0} gave {reply}, and not {expected}")
  }
}

pub fn Client.expect_closed(edit self) {
  line = @read_line() catch :closed { return }
  panic("the connection should have closed, but gave {line}")
}

pub fn with_server<E>(port: net.Port, folder: Str, memory: Setting, check: fn() fails E) {
  program = Env.get("PROGRAM") else panic("PROGRAM isn't set")
  command = exec.any_program(program, ["serve", "--listen", "127.0.0.1:{port}", "--data", folder])
  start = exec.Start {
    output: :pipe,
    error: :inherit,
    settings: [exec.EnvVar { name: "STET_MEMORY", value: memory }],
  }

  :started(server) = exec.start(command, start) else panic("the program didn't start")
  if Exec.stream(server, :output)?.next() is none { panic("the server didn't start") }
  check()
  if exec.stop(server, :term, 30s) is not :exited(0) { panic("the server didn't stop cleanly") }
}

// The worker is killed when the result is dropped.
pub fn start_worker(port: net.Port) -> exec.Child {
  program = Env.get("PROGRAM") else panic("PROGRAM isn't set")
  command = exec.any_program(program, ["work", "--server", "127.0.0.1:{port}"])
  :started(worker) = exec.start(command, exec.Start {}) else panic("the worker didn't start")
  worker
}
