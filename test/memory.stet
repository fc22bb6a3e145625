// Fills the built server's memory, which a simulated one doesn't run out of. PROGRAM is the
// program's path, and PORT is a free port.
import io
import net
import settings
import tasks
import ./harness { Client, connect, start_worker, with_server }

const time = 1_790_000_000_000_000_000

// These events take a quarter of the 256 MB, and are well within the quota.
fn keep_a_large_backlog(port: net.Port) {
  events = List
    .filled_by(50_000, turn => {
      woken_at = time + turn * 1_000
      pid = 3_000_000 + turn % 100
      "wakeup {woken_at} {pid}\nswitch {woken_at + 77} {pid - 1} sleeping {pid}\n"
    })
    .join("")
  with_server(port, "backlog", "256M", () => {
    var client = connect(port)
    for number in 0..19 { client.expect_reply("PUT big {number}\n{events}END\n", "OK") }
  })

  with_server(port, "backlog", "256M", () => {
    var client = connect(port)
    client.expect_reply("STATUS big\n", "OK done 0 of 19 inconsistencies 0")
  })
}

// What a trace's events leave in memory once they've been replayed.
type Residue = nothing | states | histograms | inconsistencies

const memory: Setting = "64M"

fn events_leaving(residue: Residue, task_count: Size = 4_000) -> Text {
  List
    .filled_by(task_count, index => {
      pid = index + 1
      match residue {
        :nothing => "exit {time} {pid}\n"
        :states => "wakeup {time} {pid}\n"
        :histograms =>
          "wakeup {time} {pid}\nswitch {time + 5} 0 dead {pid}\nexit {time + 9} {pid}\n"
        :inconsistencies => "switch {time} 0 preempted 7\n"
      }
    })
    .join("")
}

// Adds traces of one chunk each until memory is full, and returns how many were taken.
fn fill(edit client: Client, events: Str, waits_for_each: Bool) -> Int {
  var count = 0
  loop {
    reply = client.ask("PUT t{count} 0\n{events}END\n")
    if reply == "ERR unavailable" { return count }
    if reply != "OK" { panic("chunk {count} gave {reply}") }

    if waits_for_each { wait_until_counted(edit client, count) }
    count += 1
  }
}

fn is_counted(edit client: Client, trace: Int) -> Bool {
  client.ask("STATUS t{trace}\n").starts_with("OK done 1 of 1 ")
}

fn wait_until_counted(edit client: Client, trace: Int) {
  for _ in 0..30_000 {
    if is_counted(edit client, trace) { return }
    _ = tasks.sleep(1ms)
  }

  panic("trace {trace} was never counted")
}

// Each trace's status, and the first one's tasks.
fn answers(port: net.Port, trace_count: Int) -> List<Text> {
  var client = connect(port)
  var lines = List.filled_by(trace_count, trace => client.ask("STATUS t{trace}\n"))
  client.expect_reply("TASKS t0\n", "OK")
  while lines.last() != "END" { lines.push(client.read_line()) }

  lines
}

// Whatever the server has taken, it can put in a snapshot and load again. Only a snapshot takes a
// dropped trace off the disk.
fn save_a_full_server(port: net.Port, residue: Residue) {
  folder = "saved-{residue.name}"
  var count = 0, before = List<Text>()
  with_server(port, folder, memory, () => {
    var client = connect(port)
    client.expect_reply("PUT short-lived 0\nEND\n", "OK")
    if residue is :nothing {
      count = fill(edit client, events_leaving(residue), waits_for_each: false)
    } else {
      worker = start_worker(port)
      count = fill(edit client, events_leaving(residue), waits_for_each: true)
      _ = take worker
    }

    if count < 20 {
      panic("only {count} traces that leave {residue.name} were taken")
    }

    client.expect_reply("DROP short-lived\n", "OK")
    before = answers(port, count)
  })

  for file in io.walk("./{folder}", _ => true) {
    if io.read(file.path).contains("short-lived") { panic("{folder} got no last snapshot") }
  }

  with_server(port, folder, memory, () => {
    if answers(port, count) != before { panic("a restart changed the answers in {folder}") }
  })
}

// A full server still answers, and every chunk that it has taken gets counted. An engineer has to
// drop finished traces to make room for more results, but never for chunks that leave nothing.
fn finish_a_full_backlog(port: net.Port, residue: Residue, task_count: Size) {
  with_server(port, "backlog-{residue.name}-{task_count}", memory, () => {
    var client = connect(port)
    count = fill(edit client, events_leaving(residue, task_count), waits_for_each: false)
    if count < 3 {
      panic("only {count} chunks that leave {residue.name} were taken")
    }

    workers = List.filled_by(4, _ => start_worker(port))
    var unfinished = List.filled_by(count, trace => trace), finished = List<Int>()
    for _ in 0..120 {
      _ = tasks.sleep(500ms)
      newly_finished = unfinished.filter(trace => is_counted(edit client, trace))
      unfinished.retain(trace => not newly_finished.has(trace))
      if unfinished.is_empty() { break }

      finished.extend(newly_finished)
      if newly_finished.is_empty() and residue is not :nothing {
        while finished.pop() is some(trace) { client.expect_reply("DROP t{trace}\n", "OK") }
      }
    }

    if not unfinished.is_empty() { panic("{unfinished.size} chunks were never counted") }
    _ = take workers
  })
}

// These results take more memory than their events did, and more than the server has.
fn outgrow_memory_with_results(port: net.Port) {
  with_server(port, "results", memory, () => {
    var client = connect(port)
    events = List
      .filled_by(4_000, index => {
        "wakeup {time} {index + 1}\nswitch {time + 5} 0 sleeping {index + 1}\n"
      })
      .join("")

    _ = fill(edit client, events, waits_for_each: false)
    worker = start_worker(port)
    _ = tasks.sleep(5s)
    var later = connect(port)
    later.expect_reply("DROP t0\n", "OK")
    _ = take worker
  })
}

// A sender can learn whether its chunk was saved, even one that there's no room to read in again.
fn compare_on_a_full_server(port: net.Port) {
  with_server(port, "compared", "128M", () => {
    var client = connect(port)
    client.expect_reply("PUT big 0\n{events_leaving(:nothing, 400_000)}END\n", "OK")
    _ = fill(edit client, events_leaving(:nothing, 8_000), waits_for_each: false)
    for (name, size) in [("t0", 8_000), ("big", 400_000)] {
      var sender = connect(port)
      events = events_leaving(:nothing, size)
      sender.expect_reply("PUT {name} 1\n{events}END\n", "ERR unavailable")
      sender.expect_reply("PUT {name} 0\n{events}END\n", "ERR exists")
      sender.expect_reply("PUT {name} 0\n{events_leaving(:nothing, size - 1)}END\n", "ERR differs")
      sender.expect_closed()
    }
  })
}

fn main() {
  port = settings.port("PORT") else panic("PORT isn't set")
  for residue in Residue.all {
    save_a_full_server(port, residue)
    finish_a_full_backlog(port, residue, 4_000)
  }

  finish_a_full_backlog(port, :nothing, 100_000)
  keep_a_large_backlog(port)
  outgrow_memory_with_results(port)
  compare_on_a_full_server(port)
}
