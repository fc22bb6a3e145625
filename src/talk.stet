// Handles one client's connection.
import error
import logging
import net
import runtime
import server/config
import server/listener
import server/state_machine
import ./blocks { Violation }
import ./events { Event }
import ./handout
import ./protocol
import ./refusal { Refusal }
import ./state { Engine, TraceName }

pub const options: listener.Options = listener.Options {
  idle_timeout: 10m,
  read_timeout: 60s,
  shutdown_timeout: 4s,
  files_per_connection: 0,
  memory_per_connection: 1 << 20,
}

// An event takes 32 bytes, and is copied twice on its way to the disk.
const bytes_to_save_an_event = 3 * 32

pub fn handle_connection(edit connection: listener.Connection) {
  loop {
    connection.mark_idle()  // A shutdown doesn't wait for a connection that is between requests.
    serve_request(edit connection) catch e {
      match e {
        Refusal(reason) => connection.send("ERR {reason.name}\n")
        Violation(reason) => return connection.send("ERR {reason.name}\n")
        listener.EndReason(reason) => fail reason
        error.Error(failure) => {
          logging.error("storage is unavailable", [("reason", "{failure}")])
          connection.send("ERR unavailable\n")
        }
      }
    }
  }
}

// The listener calls this whenever a connection ends, unless handle_connection returned normally.
pub fn send_goodbye(socket: net.Conn, reason: listener.EndReason) {
  match reason {
    :full => _ = Net.write(socket, "ERR busy\n")
    :too_long => _ = Net.write(socket, "ERR too_large\n")
    :draining | :idle | :stopped(_) | :closed | :aborted => {}
  }
}

fn serve_request(edit connection: listener.Connection) {
  line = blocks.read_text_line(edit connection)
  request = protocol.parse_request(line) else fail Violation.malformed
  match request {
    :put(name, number) => receive_chunk(edit connection, name, number)
    :drop(name) => {
      _ = state_machine.execute(Engine, :drop(name))
      connection.send("OK\n")
    }
    :take_chunk => handout.serve_worker(edit connection)
    :ask(name, question) => {
      :view(view) = state_machine.look_up(Engine, :about(name, question)) else fail Refusal.no_trace
      connection.send(protocol.view_message(view))
    }
  }
}

fn receive_chunk(edit connection: listener.Connection, name: TraceName, number: Size) {
  var events = List<Event>()
  blocks.read_body(edit connection, protocol.max_chunk_events, line => {
    events.push(protocol.parse_event(line) else return false)
    true
  })

  if not has_memory_for_chunk(events.size) { fail error.new(507, "memory is too full for a chunk") }
  _ = state_machine.execute(Engine, :add_chunk(name, number, events))
  connection.send("OK\n")
}

// Chunks are refused a tenth of the memory limit sooner than reports are. Otherwise a backlog could
// shut out the reports that would clear it.
fn has_memory_for_chunk(event_count: Size) -> Bool {
  limit = runtime.read(:memory_limit) else return true
  config.has_memory_for_growth(limit / 10 + event_count * bytes_to_save_an_event)
}
