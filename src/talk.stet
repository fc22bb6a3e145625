// Handles one client's connection.
import error
import logging
import net
import runtime
import server/config
import server/listener
import server/state_machine
import ./blocks { Violation }
import ./events { Event }
import ./fingerprint { Fingerprint, Hasher }
import ./handout
import ./protocol
import ./refusal { Refusal }
import ./state { Engine, TraceName }

pub const options: listener.Options = listener.Options {
  idle_timeout: 10m,
  read_timeout: 60s,
  shutdown_timeout: 4s,
  files_per_connection: 0,
  memory_per_connection: 1 << 20,
}

// An event takes 32 bytes, and is copied twice on its way to the disk.
const bytes_to_save_an_event = 3 * 32
const events_per_memory_check = 1_024

// The status of the engine's error when the disk or memory is full.
const insufficient_storage = 507

// There's no room for a chunk, in memory or on the disk.
type NoRoom { reason: LogLine }

// The disk is failing, so there's no telling whether a chunk differs from a first copy.
type NotCompared { failure: error.Error }

type Afterward = stay_open | close

pub fn handle_connection(edit connection: listener.Connection) {
  loop {
    connection.mark_idle()  // A shutdown doesn't wait for a connection that is between requests.
    serve_request(edit connection) catch e {
      (word, afterward): (Text, Afterward) = match e {
        Refusal(:differs) => ("differs", :close)  // The chunks behind it are another recording's.
        Refusal(reason) => (reason.name, :stay_open)
        Violation(reason) => (reason.name, :close)
        NoRoom { reason } => (log_unavailable(reason), :stay_open)
        NotCompared { failure } => (log_unavailable("{failure}"), :close)
        error.Error(failure) => (log_unavailable("{failure}"), :stay_open)
        listener.EndReason(reason) => fail reason
      }

      connection.send("ERR {word}\n")
      if afterward is :close { return }
    }
  }
}

// The reason only goes to the log. Returns what the client is told.
fn log_unavailable(reason: LogLine) -> Text {
  logging.error("storage is unavailable", [("reason", reason)])
  "unavailable"
}

// The listener calls this whenever a connection ends, unless handle_connection returned normally.
pub fn send_goodbye(socket: net.Conn, reason: listener.EndReason) {
  match reason {
    :full => _ = Net.write(socket, "ERR busy\n")
    :too_long => _ = Net.write(socket, "ERR too_large\n")
    :draining | :idle | :stopped(_) | :closed | :aborted => {}
  }
}

fn serve_request(edit connection: listener.Connection) {
  line = blocks.read_text_line(edit connection)
  request = protocol.parse_request(line) else fail Violation.malformed
  match request {
    :put(name, number) => receive_chunk(edit connection, name, number)
    :drop(name) => {
      _ = state_machine.execute(Engine, :drop(name))
      connection.send("OK\n")
    }
    :take_chunk => handout.serve_worker(edit connection)
    :ask(name, question) => {
      :view(view) = state_machine.look_up(Engine, :about(name, question)) else fail Refusal.no_trace
      connection.send(protocol.view_message(view))
    }
  }
}

// A chunk that there's no room for may still be one that's being sent again.
fn receive_chunk(edit connection: listener.Connection, name: TraceName, number: Size) {
  var hasher = Hasher.new()
  add_chunk(name, number, read_events(edit connection, edit hasher)) catch NoRoom(no_room) {
    if compare(name, number, hasher.fingerprint()) is some(refusal) { fail refusal }
    fail no_room
  }

  connection.send("OK\n")
}

// If memory runs short, the events are let go. They're all still read and hashed before this fails.
fn read_events(edit connection: listener.Connection, edit hasher: Hasher) -> List<Event> {
  var events = List<Event>(), has_room = true
  blocks.read_body(edit connection, protocol.max_chunk_events, line => {
    event = protocol.parse_event(line) else return false
    hasher.add(event)
    if has_room {
      events.push(event)
      if events.size % events_per_memory_check == 0 and not has_memory_for_chunk(events.size) {
        has_room = false
        events = []
      }
    }

    true
  })

  if not has_room or not has_memory_for_chunk(events.size) {
    fail NoRoom { reason: "memory is too full for a chunk" }
  }

  events
}

fn add_chunk(name: TraceName, number: Size, take events: List<Event>) {
  _ = state_machine.execute(Engine, :add_chunk(name, number, events)) catch error.Error(failure) {
    if failure.status == insufficient_storage { fail NoRoom { reason: "{failure}" } }
    fail NotCompared { failure }
  }
}

// Returns `exists` or `differs` if the trace already has a chunk with this number.
fn compare(name: TraceName, number: Size, sent: Fingerprint) -> Refusal? {
  found = state_machine.look_up(Engine, :compare(name, number, sent)) catch failure {
    fail NotCompared { failure }
  }

  if found is :compared(refusal) { refusal } else { none }
}

// Chunks are refused a tenth of the memory limit sooner than reports are. Otherwise a backlog could
// shut out the reports that would clear it.
fn has_memory_for_chunk(event_count: Size) -> Bool {
  limit = runtime.read(:memory_limit) else return true
  config.has_memory_for_growth(limit / 10 + event_count * bytes_to_save_an_event)
}
