// Handles one client's connection.
import error
import logging
import net
import runtime
import server/config
import server/listener
import server/state_machine
import ./blocks { Violation }
import ./events { Event }
import ./fingerprint { Hasher }
import ./handout
import ./protocol
import ./refusal { Refusal }
import ./state { Engine, TraceName }

pub const options: listener.Options = listener.Options {
  idle_timeout: 10m,
  read_timeout: 60s,
  shutdown_timeout: 4s,
  files_per_connection: 0,
  memory_per_connection: 1 << 20,
}

// An event takes 32 bytes, and is copied twice on its way to the disk.
const bytes_to_save_an_event = 3 * 32
const events_per_memory_check = 1_024

// The disk is failing, so there's no telling whether a chunk differs from a first copy.
type NotCompared { failure: error.Error }

pub fn handle_connection(edit connection: listener.Connection) {
  loop {
    connection.mark_idle()  // A shutdown doesn't wait for a connection that is between requests.
    serve_request(edit connection) catch e {
      match e {
        // The chunks behind this one are another recording's too.
        Refusal(:differs) => return connection.send("ERR differs\n")
        Refusal(reason) => connection.send("ERR {reason.name}\n")
        Violation(reason) => return connection.send("ERR {reason.name}\n")
        listener.EndReason(reason) => fail reason
        error.Error(failure) => send_unavailable(edit connection, failure)
        NotCompared { failure } => return send_unavailable(edit connection, failure)
      }
    }
  }
}

fn send_unavailable(edit connection: listener.Connection, failure: error.Error) {
  logging.error("storage is unavailable", [("reason", "{failure}")])
  connection.send("ERR unavailable\n")
}

// The listener calls this whenever a connection ends, unless handle_connection returned normally.
pub fn send_goodbye(socket: net.Conn, reason: listener.EndReason) {
  match reason {
    :full => _ = Net.write(socket, "ERR busy\n")
    :too_long => _ = Net.write(socket, "ERR too_large\n")
    :draining | :idle | :stopped(_) | :closed | :aborted => {}
  }
}

fn serve_request(edit connection: listener.Connection) {
  line = blocks.read_text_line(edit connection)
  request = protocol.parse_request(line) else fail Violation.malformed
  match request {
    :put(name, number) => receive_chunk(edit connection, name, number)
    :drop(name) => {
      _ = state_machine.execute(Engine, :drop(name))
      connection.send("OK\n")
    }
    :take_chunk => handout.serve_worker(edit connection)
    :ask(name, question) => {
      :view(view) = state_machine.look_up(Engine, :about(name, question)) else fail Refusal.no_trace
      connection.send(protocol.view_message(view))
    }
  }
}

fn receive_chunk(edit connection: listener.Connection, name: TraceName, number: Size) {
  // The events are let go if there's no room for them, so that any chunk can still be compared.
  var kept: List<Event>? = List<Event>(), hasher = Hasher.new()
  blocks.read_body(edit connection, protocol.max_chunk_events, line => {
    event = protocol.parse_event(line) else return false
    hasher.add(event)
    if edit kept is some(events) {
      events.push(event)
      if events.size % events_per_memory_check == 0 and not has_memory_for_chunk(events.size) {
        kept = none
      }
    }

    true
  })

  // A 507 means that the disk or memory had no room, and that the chunk wasn't compared.
  add_chunk(name, number, kept) catch error.Error(failure) {
    if failure.status != 507 { fail NotCompared { failure } }
    found = state_machine.look_up(Engine, :compare(name, number, hasher.fingerprint())) catch e {
      fail NotCompared { failure: e }
    }

    if found is :compared(refusal) { fail refusal }
    fail failure
  }

  connection.send("OK\n")
}

fn add_chunk(name: TraceName, number: Size, take kept: List<Event>?) {
  match take kept {
    some(events) if has_memory_for_chunk(events.size) =>
      _ = state_machine.execute(Engine, :add_chunk(name, number, events))
    else => fail error.new(507, "memory is too full for a chunk")
  }
}

// Chunks are refused a tenth of the memory limit sooner than reports are. Otherwise a backlog could
// shut out the reports that would clear it.
fn has_memory_for_chunk(event_count: Size) -> Bool {
  limit = runtime.read(:memory_limit) else return true
  config.has_memory_for_growth(limit / 10 + event_count * bytes_to_save_an_event)
}
