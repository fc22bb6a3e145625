// These tests run the real command, server and worker on simulated machines.
import codec
import runtime
import tasks
import server/scenarios {
  CommandResult, HostProcess, checkpoint, close, host, kill, listen_at, power_loss, send_sigterm,
  start, wait,
}
import ./samples {
  browser, browser_answer, browser_chunks, loss_between_waits, overwritten_start,
  perf_loss_between_waits, perf_odd_names, perf_wait_ends_in_gap, perf_without_cpus,
  perf_without_pids, text_of, timed_in_ticks, wait_ends_in_gap, waits_around_gap,
}
import ./scenes { ask, put, put_request, send, start_and_reconnect, start_worker, with_server }

with scenarios

fn with_desk(scene: fn()) {
  with_server(() => {
    host("desk").write_file("browser.txt", text_of(browser))
    scene()
  })
}

fn analyze(arguments: Str) -> CommandResult {
  host("desk").run_command("analyze --server server:8090 {arguments}")
}

fn analyze_text(options: Str, text: [u8]) -> CommandResult {
  host("desk").write_file("other", text)
  analyze("{options} other")
}

fn expect_failure(run: CommandResult, reason: Str) {
  expect run.exit_code == 1 and run.stdout == ""
  expect run.stderr.contains(reason)
}

expect [0, 1_000, 1_001, 100_000_010_000].map(time => seconds_text(time))
  == ["0.000000", "0.000001", "0.000001001", "100.000010"]

expect printable([0, 0x1b, 0x1f, ' ', '~', 0x7f, 0xff]) == "??? ~??"

test "ftrace's recording is analyzed, and its worst waits outlast a restart" {
  with_desk(() => {
    _ = start_worker()
    expect analyze("--trace a --chunk 4 browser.txt") == CommandResult { stdout: browser_answer }

    worst = "OK\nresponse 9 100000100000 100000400000\nresponse 7 100000010000 100000060000\nEND\n"
    expect ask("WORST a") == worst
    kill()
    start_and_reconnect()
    expect ask("WORST a") == worst
    send_sigterm()
    start_and_reconnect()
    expect ask("WORST a") == worst
  })
}

test "perf's recording is analyzed, even if a name is cut in the middle of a character" {
  with_desk(() => {
    _ = start_worker()
    (size, name) = each((2, "caf??"), (1, "caf?"))
    expect analyze_text("--trace a", text_of(perf_odd_names).bytes.replace("é", "é".bytes[..size]))
      == CommandResult {
        stdout: "events 5 left_out 0 chunks 1 inconsistencies 1\n"
          + "task 42 count 1 worst 7 at 9876543.210987653 {name}\n",
      }

    expect ask("INCONSISTENCIES a") == "OK\ninconsistency 50 9876543210992000 unknown\nEND\n"
  })
}

test "perf's text with no pids gets the same numbers, whatever a task is named" {
  with_desk(() => {
    _ = start_worker()
    name = each("TS_MAIN", "[TS_MAIN]", "pool [idle]")
    expect analyze_text("--trace a", text_of(perf_without_pids).replace("[TS_MAIN]", name))
      == CommandResult {
        stdout: "events 3 left_out 0 chunks 1 inconsistencies 0\n"
          + "task 42 count 1 worst 250 at 77.000000100 {name}\n",
      }
  })
}

test "perf's text with no CPUs has no events, whatever a task is named" {
  with_desk(() => {
    _ = start_worker()
    name = each("x1x", "[1]", "[TS_MAIN]")
    expect_failure(
      analyze_text("--trace a", text_of(perf_without_cpus).replace("[1]", name)),
      "no events",
    )
    expect ask("STATUS a") == "ERR no_trace\n"
  })
}

test "events from before a buffer's start are left out" {
  with_desk(() => {
    _ = start_worker()
    expect analyze_text("--trace a", text_of(overwritten_start)) == CommandResult {
      stdout: "events 2 left_out 1 chunks 1 inconsistencies 0\n"
        + "task 7 count 1 worst 4000 at 3.000000 sshd\n",
    }
  })
}

test "nothing is sent from a file that's refused" {
  with_desk(() => {
    (text, reason) = each<(Text, Str)>(
      (text_of(browser).trim_suffix(" next_prio=120\n"), "line 11 "),
      (text_of(browser).replace_first("pid=9", "pid=4194305"), "line 4 "),
      (text_of(browser) + "CPU:0 [LOST 31 EVENTS]\n", "line 12 "),
      (
        text_of(perf_odd_names) + "swapper 0 [002] 9876543.211000000: PERF_RECORD_LOST lost 31\n",
        "line 8 ",
      ),
      (text_of(browser[..1]), "no events"),
    )
    expect_failure(analyze_text("--trace a --chunk 1", text), reason)
    expect ask("STATUS a") == "ERR no_trace\n"
  })
}

test "a file whose clock counts ticks is refused" {
  with_desk(() => {
    _ = start_worker()
    refused = analyze_text(each("--trace a", "--trace a --allow-lost"), text_of(timed_in_ticks))
    expect_failure(refused, "line 1 ")
    expect refused.stderr.contains("trace_clock")
    expect ask("STATUS a") == "ERR no_trace\n"
  })
}

test "bad options exit with 2, and a missing file with 1" {
  with_desk(() => {
    for arguments in [
      "--trace a --chunk 0 browser.txt",
      "--trace a --chunk 1000001 browser.txt",
      "--trace a/b browser.txt",
      "--trace a --patience 0s browser.txt",
      "--trace a",
      "browser.txt",
    ] {
      run = analyze(arguments)
      expect run.exit_code == 2 and run.stdout == ""
    }

    expect_failure(analyze("--trace a missing"), "no such file")
  })
}

test "a trace is carried on only if it holds just the file's first chunks" {
  with_desk(() => {
    _ = start_worker()
    for _ in 0..2 {
      expect analyze("--trace a --chunk 4 browser.txt") == CommandResult { stdout: browser_answer }
    }

    first_ten = text_of(browser[..10])
    expect_failure(analyze_text("--trace a", text_of(perf_odd_names)), "name is taken")
    expect_failure(analyze("--trace a --chunk 5 browser.txt"), "name is taken")
    expect_failure(analyze_text("--trace a --chunk 4", first_ten), "name is taken")
    expect ask("STATUS a") == "OK done 3 of 3 inconsistencies 0\n"

    expect analyze_text("--trace b --chunk 4", first_ten).exit_code == 0
    for (old_time, new_time) in [("100.000010", "100.000011"), ("100.000700", "100.000701")] {
      other = text_of(browser).replace(old_time, new_time)
      expect_failure(analyze_text("--trace b --chunk 4", other), "name is taken")
    }

    expect ask("STATUS b") == "OK done 2 of 2 inconsistencies 0\n"
    expect analyze("--trace b --chunk 4 browser.txt") == CommandResult { stdout: browser_answer }
  })
}

// ## Lost events

const tasks_around_loss = "task 9 count 1 worst 200000 at 201.000000 cron\n"
  + "task 7 count 2 worst 30000 at 200.000010 sshd\n"

fn with_line_after_loss(line: Text) -> Text {
  text_of(loss_between_waits[..5] + [line] + loss_between_waits[5..])
}

test "a file that lost events is analyzed only with --allow-lost, also after a restart" {
  with_desk(() => {
    _ = start_worker()
    refused = analyze_text("--trace a", text_of(loss_between_waits))
    expect_failure(refused, "line 5 ")
    expect refused.stderr.contains("--allow-lost")
    expect ask("STATUS a") == "ERR no_trace\n"

    for _ in 0..2 {
      expect analyze_text("--trace a --chunk 4 --allow-lost", text_of(loss_between_waits))
        == CommandResult {
          stdout: "events 7 left_out 0 chunks 2 inconsistencies 0 losses 1\n{tasks_around_loss}",
        }

      expect ask("STATUS a") == "OK done 2 of 2 inconsistencies 0\n"
      expect ask("WORST a")
        == "OK\nresponse 9 201000000000 201000200000\nresponse 7 200000010000 200000040000\nEND\n"
      kill()
      start_and_reconnect()
    }
  })
}

test "each form of loss is counted, even before a buffer's start" {
  with_desk(() => {
    _ = start_worker()
    (text, answer) = each<(Text, Text)>(
      (
        text_of(perf_loss_between_waits),
        "events 5 left_out 0 chunks 1 inconsistencies 0 losses 1\n"
          + "task 42 count 2 worst 900 at 77.500000101 nginx\n",
      ),
      (
        with_line_after_loss("CPU:0 [LOST EVENTS]"),
        "events 7 left_out 0 chunks 1 inconsistencies 0 losses 2\n{tasks_around_loss}",
      ),
      (
        with_line_after_loss("##### CPU 1 buffer started ####"),
        "events 4 left_out 3 chunks 1 inconsistencies 0 losses 1\n"
          + "task 9 count 1 worst 200000 at 201.000000 cron\n"
          + "task 7 count 1 worst 10000 at 201.000300 sshd\n",
      ),
    )
    expect analyze_text("--trace a --allow-lost", text) == CommandResult { stdout: answer }
  })
}

test "--allow-lost only adds `losses 0` if nothing was lost" {
  with_desk(() => {
    _ = start_worker()
    text = text_of(loss_between_waits[..4] + loss_between_waits[5..])
    totals = "events 7 left_out 0 chunks 1 inconsistencies 0"
    expect analyze_text("--trace a", text)
      == CommandResult { stdout: "{totals}\n{tasks_around_loss}" }
    expect analyze_text("--trace a --allow-lost", text)
      == CommandResult { stdout: "{totals} losses 0\n{tasks_around_loss}" }
  })
}

test "--allow-lost still refuses an event that can't be read, and a file with no events" {
  with_desk(() => {
    (text, reason) = each<(Text, Str)>(
      (text_of(loss_between_waits).trim_suffix(" next_prio=120\n"), "line 9 "),
      (text_of(loss_between_waits[4..5]), "no events"),
    )
    expect_failure(analyze_text("--trace a --allow-lost", text), reason)
    expect ask("STATUS a") == "ERR no_trace\n"
  })
}

test "--allow-lost takes no value, and is in the help" {
  with_desk(() => {
    expect analyze("--trace a --allow-lost=yes browser.txt").exit_code == 2
    expect analyze("--help").stdout.contains("--allow-lost  ")
  })
}

// sshd ran after 30 microseconds, but that was lost, as were its sleep and its next wakeup.
test "a switch-in that was lost doesn't become a stall, and a later run carries on" {
  with_desk(() => {
    text = text_of(loss_between_waits[..2] + loss_between_waits[4..7] + loss_between_waits[8..])
    options = "--trace a --chunk 2 --patience 5s --allow-lost"
    expect_failure(analyze_text(options, text), "2 of 2 chunks added and 0 counted")

    _ = start_worker()
    expect analyze_text(options, text) == CommandResult {
      stdout: "events 3 left_out 1 chunks 2 inconsistencies 1 losses 1\n"
        + "task 9 count 1 worst 200000 at 201.000000 cron\n",
    }

    expect ask("WORST a") == "OK\nresponse 9 201000000000 201000200000\nEND\n"
    expect ask("INCONSISTENCIES a") == "OK\ninconsistency 7 201000310000 unknown\nEND\n"
  })
}

test "a task that's woken on both sides of a loss is measured from the later wakeup" {
  with_desk(() => {
    _ = start_worker()
    expect analyze_text(
      "--trace a --allow-lost",
      text_of(loss_between_waits[..2] + loss_between_waits[4..]),
    )
      == CommandResult {
        stdout: "events 4 left_out 1 chunks 1 inconsistencies 0 losses 1\n"
          + "task 9 count 1 worst 200000 at 201.000000 cron\n"
          + "task 7 count 1 worst 10000 at 201.000300 sshd\n",
      }
  })
}

// ## A loss's gap

const answer_around_gap = "events 9 left_out 1 chunks 3 inconsistencies 1 losses 1\n"
  + "task 9 count 1 worst 50000 at 400.000020 cron\n"
  + "task 7 count 2 worst 40000 at 400.200000 sshd\n"

test "a wait that ends in a gap, before the loss's line, doesn't become a stall" {
  with_desk(() => {
    _ = start_worker()
    expect analyze_text("--trace a --allow-lost", text_of(wait_ends_in_gap)) == CommandResult {
      stdout: "events 3 left_out 1 chunks 1 inconsistencies 1 losses 1\n"
        + "task 9 count 1 worst 200000 at 300.600000 cron\n",
    }

    expect ask("INCONSISTENCIES a") == "OK\ninconsistency 7 300500020000 unknown\nEND\n"
    expect analyze_text("--trace b --allow-lost", text_of(perf_wait_ends_in_gap))
      == CommandResult { stdout: "events 1 left_out 1 chunks 1 inconsistencies 1 losses 1\n" }
  })
}

test "the waits on either side of a gap are measured, also after a restart" {
  with_desk(() => {
    _ = start_worker()
    for _ in 0..2 {
      expect analyze_text("--trace a --chunk 4 --allow-lost", text_of(waits_around_gap))
        == CommandResult { stdout: answer_around_gap }
      expect ask("INCONSISTENCIES a") == "OK\ninconsistency 7 400100900000 sleeping\nEND\n"
      kill()
      start_and_reconnect()
    }
  })
}

test "a gap starts after its own CPU's last event, or else with the first event" {
  with_desk(() => {
    _ = start_worker()
    (cpu, answer) = each<(Str, Text)>(
      (
        "CPU:1",
        "events 10 left_out 0 chunks 1 inconsistencies 0 losses 1\n"
          + "task 7 count 3 worst 900000 at 400.100000 sshd\n"
          + "task 9 count 1 worst 50000 at 400.000020 cron\n",
      ),
      (
        "CPU:2",
        "events 7 left_out 3 chunks 1 inconsistencies 3 losses 1\n"
          + "task 7 count 1 worst 40000 at 400.200000 sshd\n",
      ),
    )
    expect analyze_text("--trace a --allow-lost", text_of(waits_around_gap).replace("CPU:0", cpu))
      == CommandResult { stdout: answer }
  })
}

test "trace-cmd's notice of a loss refuses the file, and has a gap with --allow-lost" {
  with_desk(() => {
    _ = start_worker()
    notice = each("CPU:0 [31 EVENTS DROPPED]", "CPU:0 [EVENTS DROPPED]")
    text = text_of(waits_around_gap).replace("CPU:0 [LOST 31 EVENTS]", notice)
    refused = analyze_text("--trace a", text)
    expect_failure(refused, "line 9 ")
    expect refused.stderr.contains("--allow-lost")
    expect ask("STATUS a") == "ERR no_trace\n"
    expect analyze_text("--trace a --chunk 4 --allow-lost", text)
      == CommandResult { stdout: answer_around_gap }
  })
}

// ## Trying again

fn start_analyze(arguments: Str) -> HostProcess {
  host("desk").start_command("analyze --server server:8090 {arguments}")
}

fn result_of(process: HostProcess, timeout: Duration) -> CommandResult {
  exit_code = process.wait_for_exit(timeout) else panic("analyze is still running")
  CommandResult { exit_code, stdout: process.stdout(), stderr: process.stderr() }
}

test "it gives up when no worker comes, and a later run waits for the server and carries on" {
  with_desk(() => {
    since = checkpoint()
    expect_failure(
      analyze("--trace a --chunk 4 --patience 2s browser.txt"),
      "gave up with 3 of 3 chunks added and 0 counted: no worker",
    )
    expect 2_000 <= checkpoint().at - since.at < 2_500
    expect ask("STATUS a") == "OK done 0 of 3 inconsistencies 0\n"

    kill()
    process = start_analyze("--trace a --chunk 4 browser.txt")
    wait(2s)
    start([])
    _ = start_worker()
    expect result_of(process, 5s) == CommandResult { stdout: browser_answer }
  })
}

type Trouble = no_server | no_memory | no_network | silent_server

fn begin(trouble: Trouble) {
  match trouble {
    :no_server => kill()
    :no_memory => runtime.simulate_memory_shortage(true)
    :no_network => scenarios.partition([host("desk")])
    :silent_server => scenarios.main_host().pause(40s)
  }
}

test "it gives up on time, whatever is wrong with the server" {
  with_desk(() => {
    (trouble, reason) = each(
      (Trouble.no_server, "refused"),
      (Trouble.no_memory, "ERR unavailable"),
      (Trouble.no_network, "timed_out"),
      (Trouble.silent_server, "didn't answer"),
    )
    begin(trouble)
    since = checkpoint()
    run = analyze("--trace a --chunk 4 --patience 5s browser.txt")
    expect 5_000 <= checkpoint().at - since.at < 5_500
    expect_failure(run, "gave up with 0 of 3 chunks added and 0 counted")
    expect run.stderr.contains(reason)
  })
}

test "it outlasts trouble that ends within its patience" {
  with_desk(() => {
    trouble = each(Trouble.all)
    begin(trouble)
    process = start_analyze("--trace a --chunk 4 browser.txt")
    wait(45s)
    runtime.simulate_memory_shortage(false)
    scenarios.heal_network()
    if trouble is :no_server { start([]) }
    _ = start_worker()
    expect result_of(process, 15s) == CommandResult { stdout: browser_answer }
  })
}

test "it connects again when a power failure leaves its connection silent" {
  with_desk(() => {
    process = start_analyze("--trace a --chunk 4 browser.txt")
    wait(1s)
    power_loss()
    start([])
    _ = start_worker()
    expect result_of(process, 35s) == CommandResult { stdout: browser_answer }
  })
}

test "each chunk that's counted renews its patience" {
  with_desk(() => {
    process = start_analyze("--trace a --chunk 1 --patience 2s browser.txt")
    for _ in 0..9 {
      wait(1500ms)
      expect process.exit_code() is none
      expect ask("TAKE\nREPORT\nEND").ends_with("END\nOK\n")
    }

    expect result_of(process, 1s)
      == CommandResult { stdout: "events 9 left_out 0 chunks 9 inconsistencies 0\n" }
  })
}

test "with the defaults, it outlasts a worker that's paused" {
  with_desk(() => {
    _ = start_worker("stuck")
    wait(1s)
    host("stuck").pause(10m)
    _ = start_worker()
    expect result_of(start_analyze("--trace a --chunk 4 browser.txt"), 70s)
      == CommandResult { stdout: browser_answer }
    host("stuck").kill()
  })
}

type FewWorkers = Int where 0 <= it <= 2

// Asks until this connection is given a chunk.
fn take_chunk(connection: Str) {
  for _ in 0..3 {
    if send(connection, "TAKE\n", 31s).starts_with("CHUNK") { return }
  }

  panic("no chunk was issued")
}

test "with the defaults, it outlasts up to two silent workers in a row, on any of its chunks" (
  silent_counts: [FewWorkers; 3],
) {
  with_desk(() => {
    process = start_analyze("--trace a --chunk 4 browser.txt")
    for chunk, count in silent_counts {
      for number in 0..count { take_chunk("silent {chunk} {number}") }

      take_chunk("healthy")
      expect process.exit_code() is none
      expect send("healthy", "REPORT\nEND\n", 5s) == "OK\n"
    }

    expect result_of(process, 5s)
      == CommandResult { stdout: "events 9 left_out 0 chunks 3 inconsistencies 0\n" }
  })
}

test "the help gives the default patience and lease" {
  with_desk(() => {
    expect analyze("--help").stdout.contains("compared or counted (150s by default)")
    expect host("desk").run_command("serve --help").stdout.contains("issued again (60s by default)")
  })
}

test "it stops when its trace is dropped, and doesn't make it again" {
  with_desk(() => {
    expect analyze_text("--trace a --chunk 4 --patience 1s", text_of(browser[..5])).exit_code == 1
    runtime.simulate_memory_shortage(each(false, true))
    process = start_analyze("--trace a --chunk 4 browser.txt")
    wait(3s)
    expect ask("DROP a") == "OK\n"
    runtime.simulate_memory_shortage(false)
    expect_failure(result_of(process, 2s), "dropped")
    expect ask("STATUS a") == "ERR no_trace\n"
  })
}

// Plays a server that gives each of these replies on a connection of its own.
fn answer_with(replies: [Text]) {
  for reply in replies {
    listen_at("stand-in", 9000)
    expect send("stand-in", "", 2s) == "STATUS a\n"
    _ = send("stand-in", reply, 1ms)
  }
}

test "it tries again after full, unavailable, busy or half a reply, and after nothing else" {
  with_desk(() => {
    process = host("desk").start_command("analyze --server server:9000 --trace a browser.txt")
    answer_with(["ERR full\n", "ERR unavailable\n", "ERR busy\n", "OK done 1", "ERR malformed\n"])
    expect_failure(result_of(process, 1s), "ERR malformed")
  })
}

// ## Other senders

test "it prints nothing of a trace that took its own one's place, whichever chunk differs" {
  with_desk(() => {
    process = start_analyze("--trace a --chunk 4 browser.txt")
    wait(1s)
    host("desk").pause(5s)
    expect ask("DROP a") == "OK\n"
    changed = each(0..3)
    for number, events in browser_chunks {
      expect put("a", number, if number == changed { "exit 5 7\n{events}" } else { events })
        == "OK\n"
    }

    _ = start_worker()
    expect_failure(result_of(process, 10s), "name is taken")
  })
}

test "it adds nothing to a trace that took its own one's place while it waited to try again" {
  with_desk(() => {
    expect put("a", 0, browser_chunks[0]) == "OK\n"
    runtime.simulate_memory_shortage(true)
    process = start_analyze("--trace a --chunk 4 browser.txt")
    wait(1s)
    host("desk").pause(5s)
    runtime.simulate_memory_shortage(false)
    if each(false, true) {
      kill()
      start_and_reconnect()
    }

    expect ask("DROP a") == "OK\n"
    expect put("a", 0, "exit 5 7\n") == "OK\n"
    expect_failure(result_of(process, 10s), "name is taken")
    expect ask("STATUS a") == "OK done 0 of 1 inconsistencies 0\n"
  })
}

test "a trace whose first chunk can't be compared isn't taken for this file's" {
  with_desk(() => {
    listen_at("stand-in", 9000)
    process = host("desk").start_command("analyze --server server:9000 --trace a browser.txt")
    expect send("stand-in", "", 2s) == "STATUS a\n"
    expect send("stand-in", "OK done 1 of 1 inconsistencies 0\n", 2s) == "PUT a 0\nEND\n"
    expect send("stand-in", "ERR exists\n", 2s).is_empty()
    expect_failure(result_of(process, 1s), "name is taken")
  })
}

test "a slow server is waited for, and a chunk that's added during the last comparison is noticed" {
  with_desk(() => {
    listen_at("stand-in", 9000)
    process = host("desk")
      .start_command("analyze --server server:9000 --trace a --chunk 4 --patience 3s browser.txt")
    finished = "OK done 3 of 3 inconsistencies 0\n"
    var turns: List<(Text, Text)> = [
      ("STATUS a\n", "ERR no_trace\n"),
      ("STATUS a\n", "ERR no_trace\n"),
    ]
    for number, events in browser_chunks { turns.push((put_request("a", number, events), "OK\n")) }

    turns.push(("STATUS a\n", finished))
    turns.push(("TASKS a\n", "OK\nEND\n"))
    turns.push(("WORST a\n", "OK\nEND\n"))
    turns.push(("STATUS a\n", finished))
    for number, events in browser_chunks {
      turns.push((put_request("a", number, events), "ERR exists\n"))
    }

    turns.push(("STATUS a\n", "OK done 3 of 4 inconsistencies 0\n"))
    var received = send("stand-in", "", 2s)
    for (request, reply) in turns {
      expect received == request
      wait(1s)
      received = send("stand-in", reply, 2s)
    }

    expect_failure(result_of(process, 1s), "name is taken")
  })
}

fn expect_browser_trace() {
  expect ask("STATUS a") == "OK done 3 of 3 inconsistencies 0\n"
  for number, events in browser_chunks { expect put("a", number, events) == "ERR exists\n" }
}

test "of the commands that race for a name, only those with the winner's file succeed" {
  with_desk(() => {
    _ = start_worker()
    host("desk").write_file("twin.txt", text_of(browser).replace("100.000600", "100.000601"))
    files: List<Text> = ["browser.txt", "twin.txt", "browser.txt", "twin.txt"]
    runs = simulate(only: [], () => tasks.map(files, file => analyze("--trace a --chunk 4 {file}")))

    winner = if put("a", 1, browser_chunks[1]) == "ERR exists\n" {
      "browser.txt"
    } else {
      "twin.txt"
    }

    close("engineer")  // The server has closed it, if the chunk differed.
    for index, run in runs {
      if files[index] == winner {
        expect run == CommandResult { stdout: browser_answer }
      } else {
        expect_failure(run, "name is taken")
      }
    }

    expect ask("STATUS a") == "OK done 3 of 3 inconsistencies 0\n"
  })
}

test "whatever fails at either end, a run that succeeds is right, and a later one finishes" {
  with_desk(() => {
    _ = start_worker()
    first = simulate(() => analyze("--trace a --chunk 4 --patience 10s browser.txt"))
    if first.exit_code == 0 {
      expect first.stdout == browser_answer
      expect_browser_trace()
    } else {
      expect not first.stderr.contains("taken") and not first.stderr.contains("dropped")
    }

    _ = start_worker()  // A fault may have killed the first.
    expect analyze("--trace a --chunk 4 browser.txt") == CommandResult { stdout: browser_answer }
    expect_browser_trace()
  })
}

// ## An earlier build's data

// What the build before WORST left after counting `browser_chunks[0]` and getting SIGTERM.
fn write_earlier_data() {
  hex = """
    0a0a0a0a0a0a0a0a0a0a0a0a0a0a0a0a0a0a0a0a0a0a0a0a0a0a0a0a0a0a0a0a0a0a0a0a0a0a0a0a0a0a0a0a
    0a0a31373432383237383637202332203139390a0a3137383834353431303020302052c104fa01c293f44161
    83b416a48982a6000001c16c4ac2247c07c032a3c16c4ac2247c09c19a311ca06e784817c16c4ac21c770782
    1aad7ae21950c3621001c16c4ac1f7fe582080a24f2790d156e4fb4a8e010f79b036f4dbe5b49369b8be15b3
    f2de514b4b41e00a0a323138343231333439362031200a
    """
  scenarios.write_file("data/state_machine.0", "\n{"-".repeat(62)}\n")
  scenarios.write_file(
    "data/state_machine.1",
    codec.from_hex(hex.replace("\n", "")) else panic("bad hex"),
  )
}

test "a worst wait that an earlier build counted has no time until a longer one comes" {
  with_desk(() => {
    send_sigterm()
    write_earlier_data()
    start([])
    _ = start_worker()
    expect ask("STATUS a") == "OK done 1 of 1 inconsistencies 0\n"
    expect analyze("--trace a --chunk 4 browser.txt")
      == CommandResult { stdout: browser_answer.replace("at 100.000010", "at unknown") }

    if each(false, true) { start_and_reconnect() }
    known = "response 9 100000100000 100000400000\n"
    expect ask("WORST a") == "OK\n{known}END\n"

    longer =
      "switch 100000800000 7 sleeping 0\nwakeup 100000900000 7\nswitch 100000950001 0 preempted 7\n"
    expect put("a", 3, longer) == "OK\n"
    wait(5s)
    expect ask("WORST a") == "OK\n{known}response 7 100000900000 100000950001\nEND\n"
  })
}
