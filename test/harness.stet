// Starts the built program, whose path is in PROGRAM, and talks to its server.
import exec
import net
import server/listener

pub unique type Client { socket: net.Conn, connection: listener.Connection }

pub fn connect(port: net.Port) -> Client {
  socket = net.connect("127.0.0.1", port)
  connection = listener.wrap_outgoing(socket.id(), 60s)
  Client { socket, connection }
}

pub fn Client.read_line(edit self) -> Text { @connection.read_line(256).utf8_lossy() }

pub fn Client.ask(edit self, request: Str) -> Text {
  @connection.send(request)
  @read_line()
}

pub fn Client.expect_reply(edit self, request: Str, expected: Str) {
  reply = @ask(request)
  if reply != expected {
    panic("{request.cut('\n').0} gave {reply}, and not {expected}")
  }
}

// Expects the next lines of a reply that has several.
pub fn Client.expect_lines(edit self, lines: [Text]) {
  for expected in lines {
    line = @read_line()
    if line != expected { panic("a reply had {line}, and not {expected}") }
  }
}

pub fn Client.expect_closed(edit self) {
  line = @read_line() catch :closed { return }
  panic("the connection should have closed, but gave {line}")
}

// ## Processes

pub fn command(arguments: [Text]) -> Command {
  exec.any_program(Env.get("PROGRAM") else panic("PROGRAM isn't set"), arguments)
}

// The process is killed when the result is dropped. With no `memory`, its limit is the machine's.
pub fn start(arguments: [Text], memory: Setting? = none) -> exec.Child {
  var options = exec.Start { output: :pipe, error: :inherit }
  if memory is some(value) {
    options.settings.push(exec.EnvVar { name: "STET_MEMORY", value })
  }

  :started(child) =
    exec.start(command(arguments), options) else panic("{arguments[0]} didn't start")
  child
}

// Returns once the server is listening.
pub fn start_server(port: net.Port, folder: Str, memory: Setting? = none) -> exec.Child {
  server = start(["serve", "--listen", "127.0.0.1:{port}", "--data", folder], memory)
  if Exec.stream(server, :output)?.next() is none { panic("the server didn't start") }
  server
}

pub fn stop_server(take server: exec.Child) {
  if exec.stop(server, :term, 30s) is not :exited(0) { panic("the server didn't stop cleanly") }
}

pub fn with_server<E>(port: net.Port, folder: Str, memory: Setting, check: fn() fails E) {
  server = start_server(port, folder, memory)
  check()
  stop_server(server)
}

pub fn start_worker(port: net.Port) -> exec.Child {
  start(["work", "--server", "127.0.0.1:{port}"])
}
