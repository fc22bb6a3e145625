// The engineer's side of the protocol, for one trace that's to hold one recording.
import error
import net
import settings
import tasks
import server/listener
import ./blocks { Violation }
import ./events { Event }
import ./patience { Patience }
import ./protocol { Reply }
import ./queries { TaskSummary }
import ./state { TraceName }

const server_timeout = 30s  // A server that has lost power doesn't close its connections.

// Something that may pass, so it's worth trying again.
pub type Setback = uncounted | refused(reply: Text) | unreachable(error.Error) | disconnected

pub Setback is Shown {
  fn text(self) -> LogLine {
    match self {
      :uncounted => "no worker has finished the next chunk"
      :refused(reply) => "the server said {reply}"
      :unreachable(failure) => "{failure}"
      :disconnected => "the server didn't answer"
    }
  }
}

pub data Progress { chunk_count: Size, added: Size, counted: Size }

pub type Problem = taken | dropped | unexpected(reply: Text) | gave_up(Progress, Setback)

pub Problem is Shown {
  fn text(self) -> LogLine {
    match self {
      :taken => "the name is taken by a trace that isn't known to hold this file's first chunks"
      :dropped => "the trace was dropped"
      :unexpected(reply) => "the server said {reply}"
      :gave_up(progress, setback) => {
        Progress { chunk_count, added, counted } = progress
        "gave up with {added} of {chunk_count} chunks added and {counted} counted: {setback}"
      }
    }
  }
}

unique type Link { socket: net.Conn, connection: listener.Connection }

pub unique type Sender {
  server: settings.Peer,
  name: TraceName,
  chunk_count: Size,  // In the recording.
  patience: Duration,
  link: Link? = none,
  last_put: Text = "",  // The message for the chunk before the one that's being sent.
  // What the trace is known to have had. Only a DROP makes these go back.
  added: Size = 0,
  counted: Size = 0,
  pub readonly inconsistencies: Size = 0,
}

pub fn Sender.new(
  server: settings.Peer,
  name: TraceName,
  chunk_count: Size,
  patience: Duration,
) -> Sender {
  Sender { server, name, chunk_count, patience }
}

// A chunk that was counted before there were fingerprints gets `ERR exists` whatever is sent, so it
// could be any recording's. If a trace has those, chunk 0 is one. No chunk of ours is empty, so an
// empty copy has to be told that it differs.
pub fn Sender.check_can_compare(edit self) {
  @keep_trying((sender, _) => {
    sender.update_progress()
    if sender.counted == 0 { return }
    reply = sender.ask(protocol.put_message(sender.name, 0, []))
    match reply.kind {
      :differs => sender.link = none  // The server has closed it.
      :exists => fail Problem.taken
      :ok => fail Problem.dropped
      else => fail problem_with(reply)
    }
  })
}

// Returns once the trace has this chunk. Call it for each chunk in order, so that none is added
// until all before it have been compared.
pub fn Sender.send_chunk(edit self, number: Size, events: [Event]) {
  previous = replace(edit @last_put, "")
  message = protocol.put_message(@name, number, events)
  @keep_trying((sender, is_retry) => {
    // While the server is full, this is how we see that chunks are being counted.
    if number == 0 or is_retry { sender.update_progress() }

    // While we waited, another recording may have taken the name, and reached the same length.
    if is_retry and 0 < number and number == sender.added { sender.put(number - 1, previous) }
    sender.put(number, message)
  })

  @last_put = message
}

pub fn Sender.wait_until_counted(edit self) {
  @keep_trying((sender, _) => {
    sender.update_progress()
    if sender.counted < sender.chunk_count { fail Setback.uncounted }
  })
}

// What TASKS and WORST show, in their order.
pub fn Sender.read_tasks(edit self) -> List<TaskSummary> {
  totals = @keep_trying((sender, _) => sender.read_list("TASKS", protocol.parse_totals))
  waits = @keep_trying((sender, _) => sender.read_list("WORST", protocol.parse_response))
  woken_at = Map.of(waits, wait => (wait.pid, wait.woken_at))
  totals.map(task => TaskSummary {
    pid: task.pid,
    count: task.count,
    worst: task.worst,
    worst_woken_at: woken_at.get(task.pid),
  })
}

// ## Trying again

type Outcome<T> = worked(T) | failed(Setback)

// Repeats an attempt until it works, or the trace has stood still for as long as our patience
// lasts. The attempt is told whether it follows a setback.
fn Sender.keep_trying<T: Owned>(
  edit self,
  attempt: fn(edit Sender, Bool) -> T fails Problem | Setback,
) -> T {
  var patience = Patience.new(@patience), seen = @progress()
  var reason = match take outcome_of(patience, () => attempt(edit self, false)) {
    :worked(result) => return result
    :failed(setback) => setback
  }

  loop {
    if @progress() != seen {
      seen = @progress()
      patience.renew()
    }

    if not patience.wait_to_retry() { fail Problem.gave_up(seen, reason) }

    match take outcome_of(patience, () => attempt(edit self, true)) {
      :worked(result) => return result
      // An attempt that our own deadline cut short says less than the one before it.
      :failed(setback) => if not patience.has_run_out() { reason = setback }
    }
  }
}

fn outcome_of<T: Owned>(
  patience: Patience,
  attempt: fn() -> T fails Problem | Setback,
) -> Outcome<T> {
  result = tasks.limit_waits(patience.time_left(), attempt) catch Setback(setback) {
    return :failed(setback)
  }

  :worked(result)
}

fn Sender.progress(self) -> Progress {
  Progress { chunk_count: @chunk_count, added: @added, counted: @counted }
}

// ## Requests

// Records how far the trace has got, and fails if that shows that it's no longer ours.
fn Sender.update_progress(edit self) {
  reply = @ask("STATUS {@name}\n")
  if reply.kind is :no_trace and @added == 0 { return }
  status = protocol.parse_status(reply.line) else fail problem_with(reply)
  if status.added < @added or status.counted < @counted { fail Problem.dropped }
  if status.added > @chunk_count { fail Problem.taken }
  @added = status.added
  @counted = status.counted
  @inconsistencies = status.inconsistencies
}

fn Sender.put(edit self, number: Size, message: Str) {
  reply = @ask(message)
  match reply.kind {
    :ok => if number < @added { fail Problem.dropped }
    :exists => {}
    else => fail problem_with(reply)
  }

  @added = max(@added, number + 1)
}

fn Sender.read_list<T: Owned>(edit self, request: Str, parse: fn(Str) -> T?) -> List<T> {
  reply = @ask("{request} {@name}\n")
  if reply.kind is not :ok { fail problem_with(reply) }

  var items = List<T>()
  @use_connection(connection => blocks.read_body(edit connection, events.max_pid, line => {
    items.push(parse(line) else return false)
    true
  }))

  items
}

fn problem_with(reply: Reply) -> Problem {
  match reply.kind {
    :differs => :taken
    :no_trace | :gap => :dropped
    else => :unexpected(reply.line)
  }
}

// ## The connection

fn Sender.ask(edit self, request: Str) -> Reply {
  if @link is none { @connect() }

  reply = @use_connection(connection => {
    connection.send(request)
    protocol.parse_reply(blocks.read_text_line(edit connection))
  })

  if reply.kind is :no_room {
    @link = none  // The server may have closed it.
    fail Setback.refused(reply.line)
  }

  reply
}

fn Sender.connect(edit self) {
  socket = net.connect(@server.host, @server.port) catch e { fail Setback.unreachable(e) }
  connection = listener.wrap_outgoing(socket.id(), server_timeout)
  @link = Link { socket, connection }
}

// A connection that fails is dropped, so that the next request makes a new one.
fn Sender.use_connection<T: Owned>(
  edit self,
  use: fn(edit listener.Connection) -> T fails Violation | listener.EndReason,
) -> T {
  edit link = @link else panic("there's no connection")
  use(edit link.connection) catch e {
    @link = none
    match e {
      Violation(violation) => fail Problem.unexpected("something {violation.name}")
      listener.EndReason(_) => fail Setback.disconnected
    }
  }
}
