// How `analyze` tries again, and when it gives up, while the server or its workers are in trouble.
import runtime
import server/scenarios {
  CommandResult, checkpoint, host, kill, listen_at, power_loss, start, wait,
}
import ./desk { analyze, analyze_text, expect_failure, result_of, start_analyze, with_desk }
import ./samples { browser, browser_answer, browser_chunks, text_of }
import ./scenes { ask, put, send, start_worker }

with scenarios

test "analyze gives up when no worker comes, and a later run waits for the server and carries on" {
  with_desk(() => {
    since = checkpoint()
    expect_failure(
      analyze("--trace a --chunk 4 --patience 2s browser.txt"),
      "gave up with 3 of 3 chunks added and 0 counted: no worker",
    )
    expect 2_000 <= checkpoint().at - since.at < 2_500
    expect ask("STATUS a") == "OK done 0 of 3 inconsistencies 0\n"

    kill()
    process = start_analyze("--trace a --chunk 4 browser.txt")
    wait(2s)
    start([])
    _ = start_worker()
    expect result_of(process, 5s) == CommandResult { stdout: browser_answer }
  })
}

type Trouble = no_server | no_memory | no_network | silent_server

fn begin(trouble: Trouble) {
  match trouble {
    :no_server => kill()
    :no_memory => runtime.simulate_memory_shortage(true)
    :no_network => scenarios.partition([host("desk")])
    :silent_server => scenarios.main_host().pause(40s)
  }
}

test "analyze gives up on time, whatever is wrong with the server" {
  with_desk(() => {
    (trouble, reason) = each(
      (Trouble.no_server, "refused"),
      (Trouble.no_memory, "ERR unavailable"),
      (Trouble.no_network, "timed_out"),
      (Trouble.silent_server, "didn't answer"),
    )
    begin(trouble)
    since = checkpoint()
    run = analyze("--trace a --chunk 4 --patience 5s browser.txt")
    expect 5_000 <= checkpoint().at - since.at < 5_500
    expect_failure(run, "gave up with 0 of 3 chunks added and 0 counted")
    expect run.stderr.contains(reason)
  })
}

test "analyze outlasts trouble that ends within its patience" {
  with_desk(() => {
    trouble = each(Trouble.all)
    begin(trouble)
    process = start_analyze("--trace a --chunk 4 browser.txt")
    wait(45s)
    runtime.simulate_memory_shortage(false)
    scenarios.heal_network()
    if trouble is :no_server { start([]) }
    _ = start_worker()
    expect result_of(process, 15s) == CommandResult { stdout: browser_answer }
  })
}

test "analyze connects again when a power failure leaves its connection silent" {
  with_desk(() => {
    process = start_analyze("--trace a --chunk 4 browser.txt")
    wait(1s)
    power_loss()
    start([])
    _ = start_worker()
    expect result_of(process, 35s) == CommandResult { stdout: browser_answer }
  })
}

test "each chunk that's counted renews analyze's patience" {
  with_desk(() => {
    process = start_analyze("--trace a --chunk 1 --patience 2s browser.txt")
    for _ in 0..9 {
      wait(1500ms)
      expect process.exit_code() is none
      expect ask("TAKE\nREPORT\nEND").ends_with("END\nOK\n")
    }

    expect result_of(process, 1s)
      == CommandResult { stdout: "events 9 left_out 0 chunks 9 inconsistencies 0\n" }
  })
}

test "with the defaults, analyze outlasts a worker that's paused" {
  with_desk(() => {
    _ = start_worker("stuck")
    wait(1s)
    host("stuck").pause(10m)
    _ = start_worker()
    expect result_of(start_analyze("--trace a --chunk 4 browser.txt"), 70s)
      == CommandResult { stdout: browser_answer }
    host("stuck").kill()
  })
}

type FewWorkers = Int where 0 <= it <= 2

// Asks until this connection is given a chunk.
fn take_chunk(connection: Str) {
  for _ in 0..3 {
    if send(connection, "TAKE\n", 31s).starts_with("CHUNK") { return }
  }

  panic("no chunk was issued")
}

test "with the defaults, analyze outlasts up to two silent workers in a row, on any of its chunks" (
  silent_counts: [FewWorkers; 3],
) {
  with_desk(() => {
    process = start_analyze("--trace a --chunk 4 browser.txt")
    for chunk, count in silent_counts {
      for number in 0..count { take_chunk("silent {chunk} {number}") }

      take_chunk("healthy")
      expect process.exit_code() is none
      expect send("healthy", "REPORT\nEND\n", 5s) == "OK\n"
    }

    expect result_of(process, 5s)
      == CommandResult { stdout: "events 9 left_out 0 chunks 3 inconsistencies 0\n" }
  })
}

test "analyze stops when its trace is dropped, and doesn't make it again" {
  with_desk(() => {
    expect analyze_text("--trace a --chunk 4 --patience 1s", text_of(browser[..5])).exit_code == 1
    runtime.simulate_memory_shortage(each(false, true))
    process = start_analyze("--trace a --chunk 4 browser.txt")
    wait(3s)
    expect ask("DROP a") == "OK\n"
    runtime.simulate_memory_shortage(false)
    expect_failure(result_of(process, 2s), "dropped")
    expect ask("STATUS a") == "ERR no_trace\n"
  })
}

// Plays a server that gives each of these replies on a connection of its own.
fn answer_with(replies: [Text]) {
  for reply in replies {
    listen_at("stand-in", 9000)
    expect send("stand-in", "", 2s) == "STATUS a\n"
    _ = send("stand-in", reply, 1ms)
  }
}

test "analyze tries again after full, unavailable, busy or half a reply, and after nothing else" {
  with_desk(() => {
    process = host("desk").start_command("analyze --server server:9000 --trace a browser.txt")
    answer_with(["ERR full\n", "ERR unavailable\n", "ERR busy\n", "OK done 1", "ERR malformed\n"])
    expect_failure(result_of(process, 1s), "ERR malformed")
  })
}

fn expect_browser_trace() {
  expect ask("STATUS a") == "OK done 3 of 3 inconsistencies 0\n"
  for number, events in browser_chunks { expect put("a", number, events) == "ERR exists\n" }
}

test "whatever fails at either end, a run that succeeds is right, and a later one finishes" {
  with_desk(() => {
    _ = start_worker()
    first = simulate(() => analyze("--trace a --chunk 4 --patience 10s browser.txt"))
    if first.exit_code == 0 {
      expect first.stdout == browser_answer
      expect_browser_trace()
    } else {
      expect not first.stderr.contains("taken") and not first.stderr.contains("dropped")
    }

    _ = start_worker()  // A fault may have killed the first.
    expect analyze("--trace a --chunk 4 browser.txt") == CommandResult { stdout: browser_answer }
    expect_browser_trace()
  })
}
