// Reads and writes the lines of the protocol, which README.md describes.
import ./events { Departure, Event, Nanos, Pid }
import ./histogram
import ./queries { Question, TaskSummary, View }
import ./replay { Cause, Inconsistency, Report, Response, TaskState, TaskTable }
import ./state { ChunkId, TraceName }
import ./trace { Work }

pub const max_line_size = 256
pub const max_chunk_events = 1_000_000

pub type Request =
  | put(name: TraceName, number: Size)
  | drop(TraceName)
  | take_chunk
  | ask(name: TraceName, question: Question)

pub fn parse_request(line: Str) -> Request? {
  match line.words().list() {
    ["PUT", name, number] => :put(try TraceName.of(name), try parse_size(number))
    ["DROP", name] => :drop(try TraceName.of(name))
    ["TAKE"] => :take_chunk
    ["STATUS", name] => :ask(try TraceName.of(name), :status)
    ["TASKS", name] => :ask(try TraceName.of(name), :tasks)
    ["WORST", name] => :ask(try TraceName.of(name), :worst)
    ["HISTOGRAM", name, pid] => :ask(try TraceName.of(name), :histogram(try parse_pid(pid)))
    ["INCONSISTENCIES", name] => :ask(try TraceName.of(name), :inconsistencies(0))
    ["INCONSISTENCIES", name, skipped] => {
      :ask(try TraceName.of(name), :inconsistencies(try parse_size(skipped)))
    }
    else => none
  }
}

// ## Chunks

pub fn parse_event(line: Str) -> Event? {
  match line.words().list() {
    ["wakeup", time, pid] => Event {
      time: try parse_nanos(time),
      action: :wakeup(try parse_pid(pid)),
    }
    ["exit", time, pid] => Event { time: try parse_nanos(time), action: :exit(try parse_pid(pid)) }
    ["switch", time, from, departure, to] => Event {
      time: try parse_nanos(time),
      action: :switch(
        if parse_size(from) == 0 { none } else { try parse_pid(from) },
        try Departure.from_name(departure),
        if parse_size(to) == 0 { none } else { try parse_pid(to) },
      ),
    }
    else => none
  }
}

fn event_line(event: Event) -> Text {
  match event.action {
    :wakeup(pid) => "wakeup {event.time} {pid}\n"
    :exit(pid) => "exit {event.time} {pid}\n"
    :switch(from, departure, to) => {
      "switch {event.time} {Int(from else 0)} {departure.name} {Int(to else 0)}\n"
    }
  }
}

pub fn put_message(name: TraceName, number: Size, events: [Event]) -> Text {
  var message = "PUT {name} {number}\n"
  for event in events { message.add(event_line(event)) }

  message + "END\n"
}

pub fn chunk_message(chunk: ChunkId, work: Work) -> Text {
  var message = "CHUNK {chunk.name} {chunk.number}\n"
  add_task_lines(edit message, work.starting)
  for event in work.events { message.add(event_line(event)) }

  message + "END\n"
}

// Adds a line of a CHUNK's body to `work`, or returns false if it isn't one.
pub fn read_work_line(edit work: Work, line: Str) -> Bool {
  event = parse_event(line) else return read_task_line(edit work.starting, line)
  work.events.push(event)
  true
}

// ## Reports

pub fn report_message(report: Report) -> Text {
  var message = "REPORT\n"
  add_task_lines(edit message, report.ending)
  for response in report.responses {
    message.add("response {response.pid} {response.woken_at} {response.running_at}\n")
  }

  for inconsistency in report.inconsistencies { message.add(inconsistency_line(inconsistency)) }

  message + "END\n"
}

fn inconsistency_line(inconsistency: Inconsistency) -> Text {
  "inconsistency {inconsistency.pid} {inconsistency.time} {inconsistency.cause.name}\n"
}

// Adds a line of a REPORT's body to `report`, or returns false if it isn't one.
pub fn read_report_line(edit report: Report, line: Str) -> Bool {
  finding = parse_finding(line) else return read_task_line(edit report.ending, line)
  report.add(finding)
  true
}

fn parse_finding(line: Str) -> replay.Finding? {
  match line.words().list() {
    ["response", pid, start, end] => {
      woken_at = try parse_nanos(start)
      running_at = try parse_nanos(end)
      if running_at < woken_at { return none }
      :response(Response { pid: try parse_pid(pid), woken_at, running_at })
    }
    ["inconsistency", pid, time, cause] => :inconsistency(Inconsistency {
      pid: try parse_pid(pid),
      time: try parse_nanos(time),
      cause: try Cause.from_name(cause),
    })
    else => none
  }
}

// ## Answers to engineers

pub fn view_message(view: View) -> Text {
  var body = ""
  match view {
    :status(done, added, inconsistencies) => {
      return "OK done {done} of {added} inconsistencies {inconsistencies}\n"
    }
    :tasks(summaries) => {
      for task in worst_first(summaries) {
        body.add("task {task.pid} count {task.count} worst {task.worst}\n")
      }
    }
    :worst(summaries) => {
      for task in worst_first(summaries) {
        woken_at = task.worst_woken_at else continue
        body.add("response {task.pid} {woken_at} {woken_at + task.worst}\n")
      }
    }
    :histogram(counts) => {
      for bucket in counts.keys().sorted() {
        body.add(
          "bucket {histogram.lowest_in(bucket)} {histogram.highest_in(bucket)} {counts[bucket]}\n"
        )
      }
    }
    :inconsistencies(page) => for inconsistency in page {
      body.add(inconsistency_line(inconsistency))
    }
  }

  "OK\n{body}END\n"
}

fn worst_first(summaries: [TaskSummary]) -> List<TaskSummary> {
  summaries.sorted_by(task => (-task.worst, task.pid))
}

// ## Answers, as a sender reads them

// `no_room` is any refusal that may pass.
pub type ReplyKind = ok | exists | differs | no_trace | gap | no_room | other

// A reply's first line.
pub data Reply { line: Text, kind: ReplyKind }

pub fn parse_reply(take line: Text) -> Reply {
  kind: ReplyKind = match line {
    "OK" => :ok
    "ERR exists" => :exists
    "ERR differs" => :differs
    "ERR no_trace" => :no_trace
    "ERR gap" => :gap
    "ERR full" | "ERR unavailable" | "ERR busy" => :no_room
    else => :other
  }

  Reply { line, kind }
}

// An answer to STATUS. `counted` and `added` are numbers of chunks.
pub data Status { counted: Size, added: Size, inconsistencies: Size }

pub fn parse_status(line: Str) -> Status? {
  ["OK", "done", done, "of", added, "inconsistencies", found] = line.words().list() else return none
  Status {
    counted: try parse_size(done),
    added: try parse_size(added),
    inconsistencies: try parse_size(found),
  }
}

// A line of an answer to TASKS.
pub data TaskTotals { pid: Pid, count: Size, worst: Nanos }

pub fn parse_totals(line: Str) -> TaskTotals? {
  ["task", pid, "count", count, "worst", worst] = line.words().list() else return none
  TaskTotals {
    pid: try parse_pid(pid),
    count: try parse_size(count),
    worst: try parse_nanos(worst),
  }
}

// A line of an answer to WORST.
pub fn parse_response(line: Str) -> Response? {
  :response(response) = try parse_finding(line) else return none
  response
}

// ## Task states

fn add_task_lines(edit message: Text, tasks: TaskTable) {
  for pid, state in tasks {
    message.add(match state {
      :running => "task {pid} running\n"
      :woken(time) => "task {pid} woken {time}\n"
      :preempted => "task {pid} preempted\n"
      :sleeping => "task {pid} sleeping\n"
    })
  }
}

// A task can have only one state, so a second line for it is refused.
fn read_task_line(edit tasks: TaskTable, line: Str) -> Bool {
  (pid, state) = parse_task(line) else return false
  tasks.put(pid, state) is none
}

fn parse_task(line: Str) -> (Pid, TaskState)? {
  match line.words().list() {
    ["task", pid, "running"] => (try parse_pid(pid), :running)
    ["task", pid, "woken", time] => (try parse_pid(pid), :woken(try parse_nanos(time)))
    ["task", pid, "preempted"] => (try parse_pid(pid), :preempted)
    ["task", pid, "sleeping"] => (try parse_pid(pid), :sleeping)
    else => none
  }
}

// ## Numbers

fn parse_size(word: Str) -> Size? { Size.of(try word.parse_digits(10)) }
fn parse_nanos(word: Str) -> Nanos? { Nanos.of(try word.parse_digits(10)) }
fn parse_pid(word: Str) -> Pid? { Pid.of(try word.parse_digits(10)) }
