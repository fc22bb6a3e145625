// An analysis worker. It keeps nothing between chunks, so it's safe to kill at any time.
import backoff
import error
import logging
import net
import settings
import tasks
import server/listener
import ./blocks { Violation }
import ./events
import ./protocol
import ./replay
import ./trace { Work }

const server_timeout = 2m  // A server with no work says so every 30 s.
const max_chunk_lines = events.max_pid + protocol.max_chunk_events

type UnexpectedReply { line: Text }

// Works until it's stopped, and reconnects whenever something goes wrong.
pub fn run(server: settings.Peer) {
  var failures = 0
  loop {
    work_on_connection(server, () => failures = 0) catch e {
      reason: LogLine = match e {
        UnexpectedReply(reply) => "the server said {reply.line}"
        Violation(violation) => "the server's message was {violation.name}"
        listener.EndReason(end) => "{end}"
        error.Error(failure) => "{failure}"
      }

      logging.warn("reconnecting", [("reason", reason)])
    }

    failures += 1
    if tasks.sleep(backoff.delay_after(failures, 100ms, 5s)) is not :woke { return }
  }
}

fn work_on_connection(server: settings.Peer, on_success: fn()) {
  socket = net.connect(server.host, server.port)
  var connection = listener.wrap_outgoing(socket.id(), server_timeout)
  loop {
    take_turn(edit connection)
    on_success()
  }
}

fn take_turn(edit connection: listener.Connection) {
  connection.send("TAKE\n")
  heading = blocks.read_text_line(edit connection)
  if heading == "NONE" { return }
  if not heading.starts_with("CHUNK ") { fail UnexpectedReply { line: heading } }

  var work = Work { starting: Map(), events: [] }
  blocks.read_body(
    edit connection,
    max_chunk_lines,
    line => protocol.read_work_line(edit work, line),
  )
  connection.send(protocol.report_message(replay.replay(work.starting, work.events)))

  match blocks.read_text_line(edit connection) {
    "OK" => {}
    "ERR counted" | "ERR no_trace" => {}  // Another worker was first, or the trace was dropped.
    line => fail UnexpectedReply { line }
  }
}
