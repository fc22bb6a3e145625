// What the tests that run the real main on a simulated network, disk and clock have in common.
import server/scenarios { HostProcess, close, host, start, write_bytes }
import ./main

// Runs a scene with the server listening at server:8090. `options` are added to its command line.
pub fn with_server(options: [Str] = [], scene: fn()) {
  usual: [Str] = ["serve", "--listen", "0.0.0.0:8090", "--data", "data"]
  scenarios.run(main.main, settings: usual + options, () => {
    scene()
    host("analysis").kill()  // A worker never stops by itself.
  })
}

// Workers have a machine of their own, so that a crash of the server's spares them.
pub fn start_worker(machine: Str = "analysis") -> HostProcess {
  host(machine).start_command("work --server server:8090")
}

// Sends text on the named connection, which stays open, and returns what arrives in time.
pub fn send(connection: Str, text: Str, timeout: Duration = 1s) -> Text {
  write_bytes(connection, text, timeout).bytes().utf8_lossy()
}

pub fn put_request(name: Str, number: Int, events: Str) -> Text {
  "PUT {name} {number}\n{events}END\n"
}

// ## The engineer's connection

pub fn ask(request: Str) -> Text { send("engineer", "{request}\n") }

pub fn put(name: Str, number: Int, events: Str) -> Text {
  send("engineer", put_request(name, number, events))
}

// Starts a server that was stopped, and drops the connection that the engineer had to it.
pub fn start_and_reconnect() {
  start([])
  close("engineer")
}
