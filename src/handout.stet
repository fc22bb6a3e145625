// The server's side of a worker's turn: it waits for a chunk, sends it, and records the report.
import logging
import server/listener
import server/state_machine
import server/waiters
import ./blocks { Violation }
import ./dispatch { Dispatch, Lease }
import ./protocol
import ./refusal { Refusal }
import ./replay { Inconsistency, Report }
import ./state { ChunkId, Engine }

// After this a waiting worker is told NONE, which shows that we're still here.
const max_wait = 30s
const expiry_check_interval = 1s
const max_logged_per_chunk = 20

// Keeps the dispatcher up to date. It watches the engine, and doesn't rely on sessions to tell it,
// since a command can be saved after its session has gone.
pub fn track_ready_chunks() {
  loop {
    end = state_machine.on_change().watch(watch => {
      refresh_dispatcher()
      watch.wait(expiry_check_interval)
    })

    if end is :canceled { return }
  }
}

fn refresh_dispatcher() {
  // While the disk is failing nothing can be issued anyway, and the next refresh tries again.
  found = state_machine.look_up(Engine, :ready_chunks) catch _ { return }
  :ready_chunks(ready) = found else panic("this query is answered with a list of chunks")
  Dispatch.refresh(ready, Clock.monotonic())
}

pub fn serve_worker(edit connection: listener.Connection) {
  loop {
    lease = wait_for_lease(edit connection) else {
      connection.send("NONE\n")

      // In a shutdown every wait ends at once, so a worker would ask again until it was cut off.
      if listener.is_draining() {
        connection.mark_idle()
        fail listener.EndReason.draining
      }

      return
    }

    max_report_lines = send_chunk(edit connection, lease.chunk) catch Refusal(_) {
      Dispatch.forget(lease.chunk)  // The dispatcher was out of date.
      continue
    }

    report = receive_report(edit connection, lease, max_report_lines)
    _ = state_machine.execute(Engine, :record(lease.chunk, report))
    Dispatch.forget(lease.chunk)
    log_inconsistencies(lease.chunk, report.inconsistencies)
    return connection.send("OK\n")
  }
}

fn wait_for_lease(edit connection: listener.Connection) -> Lease? {
  waiters.wait_in_queue(
    edit connection,
    [dispatch.queue_key],
    max_wait,
    waiters.WaitOptions {},
    query => Dispatch.answer_waiter(query),
    _ => Dispatch.lease(Clock.monotonic()),
  )
}

// Returns the most lines that a report on the chunk can need.
fn send_chunk(edit connection: listener.Connection, chunk: ChunkId) -> Int {
  :issued(work, attempt) =
    state_machine.execute(Engine, :issue(chunk)) else panic("an issue is answered with its work")
  if attempt > 1 {
    logging.log(
      :warn,
      "chunk reissued",
      [("trace", "{chunk.name}")],
      [("chunk", chunk.number), ("attempt", attempt)],
    )
  }

  connection.send(protocol.chunk_message(chunk, work))

  // An event adds at most two tasks and one finding.
  work.starting.size + 3 * work.events.size
}

fn receive_report(edit connection: listener.Connection, lease: Lease, max_lines: Int) -> Report {
  // A slow worker may report after its lease has expired. If every worker is that slow, cutting
  // them off would mean that the chunk was never counted.
  usual_timeout = connection.idle_timeout
  connection.idle_timeout = usual_timeout + lease.duration
  connection.mark_idle()
  if blocks.read_text_line(edit connection).trim() != "REPORT" { fail Violation.malformed }
  connection.idle_timeout = usual_timeout

  var report = Report {}
  blocks.read_body(edit connection, max_lines, line => protocol.read_report_line(edit report, line))
  report
}

fn log_inconsistencies(chunk: ChunkId, inconsistencies: [Inconsistency]) {
  for inconsistency in inconsistencies.first_items(max_logged_per_chunk) {
    logging.log(
      :warn,
      "trace inconsistency",
      [("trace", "{chunk.name}"), ("cause", "{inconsistency.cause.name}")],
      [("chunk", chunk.number), ("pid", inconsistency.pid), ("at", inconsistency.time)],
    )
  }

  if inconsistencies.size > max_logged_per_chunk {
    logging.log(
      :warn,
      "more trace inconsistencies",
      [("trace", "{chunk.name}")],
      [("chunk", chunk.number), ("count", inconsistencies.size - max_logged_per_chunk)],
    )
  }
}
