// Fills the built server to each of its real limits, which are too large for a simulated one.
// PROGRAM is the program's path, and PORT is a free port.
import net
import settings
import tasks
import ./harness { Client, connect, with_server }

// Each refusal leaves the connection open, and the chunk can be sent again once there's room.
fn fill_with_events(port: net.Port) {
  var client = connect(port)
  million = "exit 0 1\n".repeat(1_000_000)
  client.expect_reply("PUT small 0\nexit 0 1\nEND\n", "OK")
  for number in 0..9 {
    client.expect_reply("PUT big {number}\n{million}END\n", "OK")
  }

  client.expect_reply("PUT big 9\n{million}END\n", "ERR full")
  client.expect_reply("STATUS big\n", "OK done 0 of 9 inconsistencies 0")

  client.expect_reply("TAKE\n", "CHUNK small 0")
  while client.read_line() != "END" {}
  client.expect_reply("REPORT\nEND\n", "OK")
  client.expect_reply("PUT big 9\n{million}END\n", "OK")
  client.expect_reply("PUT other 0\nexit 0 1\nEND\n", "ERR full")
  client.expect_reply("STATUS other\n", "ERR no_trace")
  client.expect_reply("PUT big 9\n{million}END\n", "ERR exists")

  client.expect_reply("DROP big\n", "OK")
  client.expect_reply("PUT other 0\nexit 0 1\nEND\n", "OK")
}

fn fill_with_traces(port: net.Port) {
  // Writes that arrive together share a sync.
  _ = tasks.map_index(100, engineer => {
    var client = connect(port)
    for index in 0..100 { client.expect_reply("PUT {engineer}-{index} 0\nEND\n", "OK") }
  })

  var client = connect(port)
  client.expect_reply("PUT extra 0\nEND\n", "ERR full")
  client.expect_reply("PUT 0-0 1\nEND\n", "OK")
  client.expect_reply("DROP 0-0\n", "OK")
  client.expect_reply("PUT extra 0\nEND\n", "OK")
}

// Connections get half of the memory, at 1 MB each.
fn fill_with_connections(port: net.Port) {
  var clients = List<Client>()
  for _ in 0..32 {
    var client = connect(port)
    client.expect_reply("STATUS boot\n", "ERR no_trace")
    clients.push(client)
  }

  var refused = connect(port)
  refused.expect_reply("PUT boot 0\nEND\n", "ERR busy")
  refused.expect_closed()

  for edit client in clients { client.expect_reply("STATUS boot\n", "ERR no_trace") }

  // The server ends this one, so its place is known to be free before the next client comes.
  clients[0].expect_reply("HELLO\n", "ERR malformed")
  clients[0].expect_closed()
  var later = connect(port)
  later.expect_reply("PUT boot 0\nEND\n", "OK")
}

fn main() {
  port = settings.port("PORT") else panic("PORT isn't set")
  with_server(port, "events", "2G", () => fill_with_events(port))
  with_server(port, "traces", "2G", () => fill_with_traces(port))
  with_server(port, "connections", "64M", () => fill_with_connections(port))
}
