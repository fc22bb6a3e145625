// The engineer's side of the protocol, for one trace that's to hold one recording.
import net
import settings
import tasks
import server/listener
import ./blocks
import ./events { Event }
import ./protocol
import ./queries { TaskSummary }
import ./state { TraceName }

const server_timeout = 30s
const poll_interval = 100ms

pub type Problem = taken | dropped | unexpected(reply: Text)

pub Problem is Shown {
  fn text(self) -> LogLine {
    match self {
      :taken => "the name is taken by a trace that isn't known to hold this file's first chunks"
      :dropped => "the trace was dropped"
      :unexpected(reply) => "the server said {reply}"
    }
  }
}

unique type Link { socket: net.Conn, connection: listener.Connection }

pub unique type Sender {
  server: settings.Peer,
  name: TraceName,
  chunk_count: Size,  // In the recording.
  link: Link? = none,
  // What the trace is known to have had. Only a DROP makes these go back.
  added: Size = 0,
  counted: Size = 0,
  pub readonly inconsistencies: Size = 0,
}

pub fn Sender.new(server: settings.Peer, name: TraceName, chunk_count: Size) -> Sender {
  Sender { server, name, chunk_count }
}

// Returns once the trace has this chunk. Call it for each chunk in order, so that none is added
// until all before it have been compared.
pub fn Sender.send_chunk(edit self, number: Size, events: [Event]) {
  if number == 0 { @check_status() }
  @put(number, protocol.put_message(@name, number, events))
}

pub fn Sender.wait_until_counted(edit self) {
  loop {
    @check_status()
    if @counted == @chunk_count { return }
    _ = tasks.sleep(poll_interval)
  }
}

// What TASKS and WORST show, in their order.
pub fn Sender.read_tasks(edit self) -> List<TaskSummary> {
  summaries = @read_list("TASKS", protocol.parse_summary)
  waits = @read_list("WORST", protocol.parse_response)
  woken_at = Map.of(waits, wait => (wait.pid, wait.woken_at))
  summaries.map(task => TaskSummary { ..task, worst_woken_at: woken_at.get(task.pid) })
}

// ## Requests

fn Sender.check_status(edit self) {
  reply = @ask("STATUS {@name}\n")
  if reply == "ERR no_trace" and @added == 0 { return }
  (counted, added, inconsistencies) = protocol.parse_status(reply) else fail problem_with(reply)
  if added < @added or counted < @counted { fail Problem.dropped }
  if added > @chunk_count { fail Problem.taken }
  @added = added
  @counted = counted
  @inconsistencies = inconsistencies
}

fn Sender.put(edit self, number: Size, message: Str) {
  match @ask(message) {
    "OK" => if number < @added { fail Problem.dropped }
    "ERR exists" => {}
    reply => fail problem_with(reply)
  }

  @added = max(@added, number + 1)
}

fn Sender.read_list<T: Owned>(edit self, request: Str, parse: fn(Str) -> T?) -> List<T> {
  reply = @ask("{request} {@name}\n")
  if reply != "OK" { fail problem_with(reply) }

  var items = List<T>()
  edit link = @link else panic("a reply came on no connection")
  blocks.read_body(edit link.connection, events.max_pid, line => {
    items.push(parse(line) else return false)
    true
  })

  items
}

fn problem_with(reply: Str) -> Problem {
  match reply {
    "ERR differs" => :taken
    "ERR no_trace" | "ERR gap" => :dropped
    else => :unexpected(reply)
  }
}

// Returns the first line of the reply.
fn Sender.ask(edit self, request: Str) -> Text {
  if @link is none {
    socket = net.connect(@server.host, @server.port)
    connection = listener.wrap_outgoing(socket.id(), server_timeout)
    @link = Link { socket, connection }
  }

  edit link = @link else panic("the connection was just made")
  link.connection.send(request)
  blocks.read_text_line(edit link.connection)
}
