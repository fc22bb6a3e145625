// These tests run the real main on a simulated network, disk and clock.
import io
import runtime
import server/scenarios {
  checkpoint, close, power_loss, send_sigterm, set_disk_fault, start, wait, write_bytes,
  write_bytes_until,
}
import ./scenes { ask, put, send, start_and_reconnect, start_worker, with_server }

with scenarios

test "a trace's chunks are added in order, and each only once" {
  with_server(() => {
    expect put("boot", 1, "") == "ERR gap\n"
    expect put("boot", 0, "wakeup 100 7\n") == "OK\n"
    expect put("boot", 0, "wakeup 100 7\n") == "ERR exists\n"
    expect put("boot", 2, "") == "ERR gap\n"
    expect put("boot", 1, "") == "OK\n"
    expect put("other", 0, "") == "OK\n"
  })
}

test "a bad line closes the connection, and its chunk isn't added" {
  with_server(() => {
    (text, expected) = each(
      ("HELLO\nPUT boot 0\nEND\n", "ERR malformed\n"),
      ("PUT boot 0\nwakeup 1 7\nyawn 2 7\nEND\n", "ERR malformed\n"),
      ("PUT boot 0\n{"x".repeat(300)}\nEND\n", "ERR too_large\n"),
    )
    reply = write_bytes_until("stranger", text, 20s, _ => false)
    expect reply.bytes() == expected.bytes
    expect reply.is_closed()
    expect put("boot", 0, "") == "OK\n"
  })
}

test "a line may have 256 bytes, and has to be text" {
  with_server(() => {
    expect ask("STATUS boot".pad_end(256)) == "ERR no_trace\n"
    expect ask("STATUS boot".pad_end(257)) == "ERR too_large\n"
    expect write_bytes("stranger", [0xff, '\n'], 1s).bytes() == "ERR malformed\n".bytes
  })
}

test "a confirmed chunk survives a power failure and a shutdown" {
  with_server(() => {
    expect put("boot", 0, "wakeup 100 7\n") == "OK\n"
    power_loss()
    start([])
    expect send("second", "PUT boot 1\nEND\n") == "OK\n"

    since = checkpoint()
    send_sigterm()
    expect since.exit_codes() == [0]
    start([])
    expect send("third", "PUT boot 1\nEND\n") == "ERR exists\n"
  })
}

test "a chunk that can't be saved isn't confirmed" {
  with_server(() => {
    set_disk_fault(:full)
    since = checkpoint()
    expect send("engineer", "PUT boot 0\nEND\n", 30s) == "ERR unavailable\n"
    expect since.was_logged("storage is unavailable reason=it can't be saved now: full")
    set_disk_fault(:ok)
    wait(10s)
    expect put("boot", 0, "") == "OK\n"
  })
}

// ## Workers

// In this trace, task 7 is woken in chunk 0 and gets its CPU in chunk 1.
const first_chunk = "CHUNK boot 0\nwakeup 100 7\nEND\n"
const first_report = "REPORT\ntask 7 woken 100\nEND\n"
const second_chunk = "CHUNK boot 1\ntask 7 woken 100\nswitch 150 0 preempted 7\nEND\n"
const second_report = "REPORT\ntask 7 running\nresponse 7 100 150\nEND\n"

fn put_boot_trace() {
  expect put("boot", 0, "wakeup 100 7\n") == "OK\n"
  expect put("boot", 1, "switch 150 0 preempted 7\n") == "OK\n"
}

fn receive(connection: Str) -> Text { send(connection, "") }

test "a worker waits for the previous chunk's states, and gets them with its chunk" {
  with_server(() => {
    expect send("ann", "TAKE\n") == ""
    expect send("bo", "TAKE\n") == ""
    put_boot_trace()
    expect receive("ann") == first_chunk
    expect receive("bo") == ""

    expect send("ann", first_report) == "OK\n"
    expect receive("bo") == second_chunk
    expect send("bo", second_report) == "OK\n"

    expect send("ann", "TAKE\n") == ""
    wait(30s)
    expect receive("ann") == "NONE\n"
  })
}

test "separate traces are worked on at the same time" {
  with_server(() => {
    put_boot_trace()
    expect put("idle", 0, "") == "OK\n"
    replies = simulate(only: [], () => tasks.map_index(3, i => send("worker-{i}", "TAKE\n")))
    expect replies.sorted() == ["", first_chunk, "CHUNK idle 0\nEND\n"]
  })
}

test "traces take turns, even when one has more chunks waiting" {
  with_server(() => {
    for name in ["a", "b"] {
      for number in 0..2 { expect put(name, number, "") == "OK\n" }
    }

    for heading in ["a 0", "b 0", "a 1", "b 1"] {
      expect send("ann", "TAKE\n") == "CHUNK {heading}\nEND\n"
      expect send("ann", "REPORT\nEND\n") == "OK\n"
    }
  })
}

test "the longest report that a chunk can need is accepted" {
  with_server(() => {
    expect put("boot", 0, "wakeup 100 7\n") == "OK\n"
    expect put("boot", 1, "switch 110 8 sleeping 9\n") == "OK\n"
    expect send("ann", "TAKE\n") == first_chunk
    expect send("ann", first_report) == "OK\n"
    _ = send("ann", "TAKE\n")
    states = "task 7 woken 100\ntask 8 sleeping\ntask 9 running\n"
    expect send("ann", "REPORT\n{states}inconsistency 9 110 unknown\nEND\n") == "OK\n"
  })
}

test "a chunk is issued again at once if its worker leaves or breaks the protocol" {
  with_server(() => {
    put_boot_trace()
    since = checkpoint()
    expect send("ann", "TAKE\n") == first_chunk
    expect send("bo", "TAKE\n") == ""
    expect not since.was_logged("chunk reissued")

    (last_words, reply) = each(
      ("", ""),
      ("REPORT\ntask 7 running\n", ""),
      ("REPORT\ntask 8 running\nEND\n", "ERR misfit\n"),
      ("TAKE\n", "ERR malformed\n"),
      ("REPORT\nresponse 7 100 99\nEND\n", "ERR malformed\n"),
      ("REPORT\n{"response 7 1 2\n".repeat(4)}END\n", "ERR too_large\n"),
    )
    expect send("ann", last_words) == reply
    close("ann")
    expect receive("bo") == first_chunk
    expect since.was_logged(`chunk reissued trace="boot" chunk=0 attempt=2`)
  })
}

test "a silent worker's chunk is issued again, and whichever reports first is counted" {
  with_server(() => {
    put_boot_trace()
    expect send("ann", "TAKE\n") == first_chunk
    wait(55s)
    expect send("bo", "TAKE\n") == ""
    wait(5s)
    expect receive("bo") == first_chunk

    (winner, loser) = each(("ann", "bo"), ("bo", "ann"))
    expect send(winner, first_report) == "OK\n"
    expect send(loser, "REPORT\ntask 7 sleeping\nEND\n") == "ERR counted\n"
    expect send(loser, "TAKE\n") == second_chunk
  })
}

test "only a worker that was given a chunk can report on it" {
  with_server(() => {
    put_boot_trace()
    expect send("stranger", first_report) == "ERR malformed\n"
    expect send("ann", "TAKE\n") == first_chunk
  })
}

test "a restart issues the chunk that was out again, with the same states" {
  with_server(() => {
    put_boot_trace()
    expect send("ann", "TAKE\n") == first_chunk
    expect send("ann", first_report) == "OK\n"
    expect send("ann", "TAKE\n") == second_chunk

    since = checkpoint()
    if each(true, false) { power_loss() } else { send_sigterm() }
    start([])
    expect send("bo", "TAKE\n") == second_chunk
    expect since.was_logged(`chunk reissued trace="boot" chunk=1 attempt=2`)
  })
}

test "a shutdown doesn't wait for a worker that holds a chunk" {
  with_server(() => {
    put_boot_trace()
    expect send("ann", "TAKE\n") == first_chunk
    since = checkpoint()
    send_sigterm()
    expect since.exit_codes() == [0]
    expect checkpoint().at - since.at < 1000
  })
}

// The queue of waiters looks for a shutdown once a second.
test "a shutdown ends a worker's wait" {
  with_server(() => {
    expect send("ann", "TAKE\n") == ""
    since = checkpoint()
    send_sigterm()
    expect since.exit_codes() == [0]
    expect checkpoint().at - since.at < 1100
    expect receive("ann") == "NONE\n"
  })
}

test "a chunk's first inconsistencies are logged, and the rest are counted" {
  with_server(() => {
    expect put("boot", 0, "switch 150 0 preempted 7\n".repeat(23)) == "OK\n"
    _ = send("ann", "TAKE\n")
    since = checkpoint()
    findings = "inconsistency 7 150 unknown\n" + "inconsistency 7 150 running\n".repeat(22)
    expect send("ann", "REPORT\ntask 7 running\n{findings}END\n") == "OK\n"
    expect since.was_logged(`trace inconsistency trace="boot" cause="unknown" chunk=0 pid=7 at=150`)
    expect since.was_logged(`more trace inconsistencies trace="boot" chunk=0 count=3`)
    expect since.log_lines().size == 21
  })
}

test "a worker that sends TAKE along with its report hears about the report first" {
  with_server(() => {
    expect put("boot", 0, "wakeup 100 7\n") == "OK\n"
    expect send("ann", "TAKE\n") == first_chunk
    expect send("ann", first_report + "TAKE\n") == "OK\n"
  })
}

test "a report on a dropped trace isn't counted for a new one with the same name" {
  with_server(() => {
    put_boot_trace()
    expect send("ann", "TAKE\n") == first_chunk
    expect send("engineer", "DROP boot\n") == "OK\n"
    expect send("engineer", "DROP boot\n") == "ERR no_trace\n"
    expect send("bo", "TAKE\n") == ""

    expect put("boot", 0, "wakeup 999 7\n") == "OK\n"
    expect receive("bo") == "CHUNK boot 0\nwakeup 999 7\nEND\n"
    expect send("ann", first_report) == "ERR no_trace\n"
    expect ask("STATUS boot") == "OK done 0 of 1 inconsistencies 0\n"
  })
}

test "a report and a TAKE that race with a DROP leave the new trace untouched" {
  with_server(() => {
    put_boot_trace()
    expect send("ann", "TAKE\n") == first_chunk
    delay = each(0ms, 500ms)
    (reported, taken, replaced) = simulate(
      only: [],
      () => tasks.all(
        () => send("ann", first_report),
        () => send("bo", "TAKE\n"),
        () => {
          _ = tasks.sleep(delay)
          send("engineer", "DROP boot\nPUT boot 0\nwakeup 999 7\nEND\n")
        },
      ),
    )

    expect replaced == "OK\nOK\n"
    expect reported is "OK\n" | "ERR no_trace\n"
    new_chunk = "CHUNK boot 0\nwakeup 999 7\nEND\n"
    if taken != new_chunk {
      expect taken == second_chunk and reported == "OK\n"
      expect send("bo", second_report + "TAKE\n") == "ERR no_trace\n{new_chunk}"
    }

    expect ask("STATUS boot") == "OK done 0 of 1 inconsistencies 0\n"
  })
}

test "a worker that's offered a chunk as its trace is dropped gets another trace's" {
  with_server(() => {
    put_boot_trace()
    expect put("idle", 0, "") == "OK\n"
    set_disk_fault(:slow(3s))
    expect ask("DROP boot") == ""
    reply = write_bytes("ann", "TAKE\n", 20s)
    expect reply.bytes() == "CHUNK idle 0\nEND\n".bytes
  })
}

test "a report that's refused for lack of memory is counted once there's room" {
  with_server(() => {
    put_boot_trace()
    expect put("idle", 0, "") == "OK\n"
    expect send("ann", "TAKE\n") == first_chunk

    runtime.simulate_memory_shortage(true)
    since = checkpoint()
    expect put("boot", 2, "") == "ERR unavailable\n"
    expect since.was_logged("storage is unavailable reason=memory is too full for a chunk")
    expect send("ann", first_report) == "ERR unavailable\n"
    expect ask("STATUS boot") == "OK done 0 of 2 inconsistencies 0\n"
    expect ask("DROP idle") == "OK\n"

    runtime.simulate_memory_shortage(false)
    expect send("ann", "TAKE\n") == first_chunk
    expect send("ann", first_report) == "OK\n"
    expect ask("STATUS boot") == "OK done 1 of 2 inconsistencies 0\n"
  })
}

// ## Queries

test "an engineer sees the results so far while the run goes on" {
  with_server(() => {
    expect ask("STATUS boot") == "ERR no_trace\n"
    events = """
      wakeup 0 7
      wakeup 10 8
      switch 40 0 preempted 7
      switch 910 7 sleeping 8
      wakeup 920 7
      switch 925 8 sleeping 7
      switch 930 7 sleeping 8
      """
    expect put("boot", 0, "{events}\n") == "OK\n"
    expect put("boot", 1, "") == "OK\n"
    _ = send("ann", "TAKE\n")
    expect ask("STATUS boot") == "OK done 0 of 2 inconsistencies 0\n"
    expect ask("TASKS boot") == "OK\nEND\n"
    expect ask("WORST boot") == "OK\nEND\n"
    expect ask("WORST nothing") == "ERR no_trace\n"

    report = """
      REPORT
      task 7 sleeping
      task 8 running
      response 7 0 40
      response 8 10 910
      response 7 920 925
      inconsistency 8 930 sleeping
      END
      """
    expect send("ann", "{report}\n") == "OK\n"
    expect ask("STATUS boot") == "OK done 1 of 2 inconsistencies 1\n"
    expect ask("TASKS boot") == "OK\ntask 8 count 1 worst 900\ntask 7 count 2 worst 40\nEND\n"
    expect ask("WORST boot") == "OK\nresponse 8 10 910\nresponse 7 0 40\nEND\n"
    expect ask("HISTOGRAM boot 7") == "OK\nbucket 4 7 1\nbucket 32 63 1\nEND\n"
    expect ask("HISTOGRAM boot 9") == "OK\nEND\n"
    expect ask("INCONSISTENCIES boot") == "OK\ninconsistency 8 930 sleeping\nEND\n"
    expect ask("INCONSISTENCIES boot 1") == "OK\nEND\n"
  })
}

test "two workers that report the same chunk at once are counted once" {
  with_server(() => {
    expect put("boot", 0, "wakeup 100 7\nswitch 150 0 preempted 7\n") == "OK\n"
    chunk = send("ann", "TAKE\n")
    wait(61s)
    expect send("bo", "TAKE\n") == chunk

    replies = simulate(only: [], () => tasks.map(["ann", "bo"], name => send(name, second_report)))
    expect replies.sorted() == ["ERR counted\n", "OK\n"]
    expect ask("HISTOGRAM boot 7") == "OK\nbucket 32 63 1\nEND\n"
  })
}

// ## Time limits

// Says nothing more, and expects the server to hang up, silently, within 2 s of `limit`.
fn expect_closed_after(connection: Str, limit: Duration) {
  early = write_bytes_until(connection, "", limit - 2s, _ => false)
  expect early.bytes().is_empty() and not early.is_closed()
  late = write_bytes_until(connection, "", 4s, _ => false)
  expect late.bytes().is_empty() and late.is_closed()
}

test "a connection is closed after ten silent minutes between requests" {
  with_server(() => {
    expect ask("STATUS boot") == "ERR no_trace\n"
    wait(5m)
    expect ask("STATUS boot") == "ERR no_trace\n"
    expect_closed_after("engineer", 10m)
  })
}

test "a connection is closed after one silent minute in a request, and its chunk isn't added" {
  with_server(() => {
    expect ask("STATUS boot") == "ERR no_trace\n"
    expect send("engineer", each("PUT bo", "PUT boot 0\n", "PUT boot 0\nwakeup 100 7\nEN")) == ""
    expect_closed_after("engineer", 59s)  // `send` has waited for a second.
    expect send("other", "STATUS boot\n") == "ERR no_trace\n"
  })
}

test "a request may take over a minute, as long as it keeps arriving" {
  with_server(() => {
    for line in ["PUT boot 0\n", "wakeup 100 7\n"] {
      expect send("engineer", line) == ""
      wait(55s)
    }

    expect send("engineer", "END\n") == "OK\n"
  })
}

test "a worker may report for ten minutes after its lease, and then has the usual limit again" {
  with_server(() => {
    put_boot_trace()
    expect send("ann", "TAKE\n") == first_chunk
    wait(60s + 10m - 2s)
    expect send("ann", first_report) == "OK\n"
    expect_closed_after("ann", 10m)
  })
}

test "a worker is cut off ten minutes after its lease, or after one silent minute in its report" {
  with_server(() => {
    put_boot_trace()
    expect send("ann", "TAKE\n") == first_chunk
    (last_words, limit) = each(("", 60s + 10m), ("REP", 60s), ("REPORT\ntask 7 woken 100\n", 60s))
    expect send("ann", last_words) == ""
    expect_closed_after("ann", limit - 1s)
    expect send("bo", "TAKE\n") == first_chunk
  })
}

test "--lease sets when a chunk is issued again, and how long its first worker may report" {
  with_server(["--lease", "5m"], () => {
    put_boot_trace()
    expect send("ann", "TAKE\n") == first_chunk
    wait(5m - 3s)
    expect send("bo", "TAKE\n") == ""
    wait(3s)
    expect receive("bo") == first_chunk
    expect_closed_after("ann", 10m - 1s)
  })
}

test "a lease of under a second is refused before the data folder is made" {
  with_server(() => {
    run = scenarios.run_command("serve --listen 0.0.0.0:8091 --data new --lease 999ms")
    expect run.exit_code == 2 and run.stderr.contains("at least 1s")
    expect scenarios.main_host().run_function(() => io.exists("data") and not io.exists("new"))
  })
}

// ## The real worker

test "real workers carry a wait across chunks, and report an inconsistency" {
  with_server(() => {
    workers = [start_worker(), start_worker()]
    wait(45s)  // They're told NONE, and ask again.
    expect put("boot", 0, "wakeup 100 7\nswitch 110 8 sleeping 0\n") == "OK\n"
    expect put("boot", 1, "") == "OK\n"
    expect put("boot", 2, "switch 150 0 preempted 7\nswitch 160 7 dead 8\n") == "OK\n"

    expect ask("STATUS boot") == "OK done 3 of 3 inconsistencies 1\n"
    expect ask("TASKS boot") == "OK\ntask 7 count 1 worst 50\nEND\n"
    expect ask("INCONSISTENCIES boot") == "OK\ninconsistency 8 160 sleeping\nEND\n"
    for process in workers { expect process.stderr() == "" }
  })
}

test "a real worker carries on after the server restarts" {
  with_server(() => {
    process = start_worker()
    expect put("boot", 0, "wakeup 100 7\n") == "OK\n"
    scenarios.kill()
    wait(20s)
    start([])

    expect send("later", "PUT boot 1\nswitch 150 0 preempted 7\nEND\n") == "OK\n"
    wait(5s)
    expect send("later", "TASKS boot\n") == "OK\ntask 7 count 1 worst 50\nEND\n"
    expect process.stderr().contains("reconnecting")
  })
}

test "the largest pid and the longest and shortest waits are measured, and outlast a restart" {
  with_server(() => {
    _ = start_worker()
    expect put("edge", 0, "wakeup 0 7\nwakeup 5 4194304\nswitch 5 0 preempted 4194304\n") == "OK\n"
    expect put("edge", 1, "switch 9223372036854775807 4194304 dead 7\n") == "OK\n"
    for _ in 0..2 {
      expect ask("STATUS edge") == "OK done 2 of 2 inconsistencies 0\n"
      expect ask("TASKS edge")
        == "OK\ntask 7 count 1 worst 9223372036854775807\ntask 4194304 count 1 worst 0\nEND\n"
      expect ask("WORST edge")
        == "OK\nresponse 7 0 9223372036854775807\nresponse 4194304 5 5\nEND\n"
      expect ask("HISTOGRAM edge 7")
        == "OK\nbucket 4611686018427387904 9223372036854775807 1\nEND\n"
      expect ask("HISTOGRAM edge 4194304") == "OK\nbucket 0 0 1\nEND\n"
      send_sigterm()
      start_and_reconnect()
    }
  })
}

test "the waits of 5,000 tasks are all measured across a restart" {
  with_server(() => {
    _ = start_worker()
    pids = List.filled_by(5_000, index => index + 1)
    expect put("wide", 0, pids.map(pid => "wakeup 100 {pid}\n").join("")) == "OK\n"
    wait(5s)
    expect ask("STATUS wide") == "OK done 1 of 1 inconsistencies 0\n"
    send_sigterm()
    start_and_reconnect()

    expect put("wide", 1, pids.map(pid => "switch 150 0 preempted {pid}\n").join("")) == "OK\n"
    wait(10s)
    expect ask("STATUS wide") == "OK done 2 of 2 inconsistencies 0\n"
    tasks_seen = pids.map(pid => "task {pid} count 1 worst 50\n").join("")
    expected = "OK\n{tasks_seen}END\n"
    reply = write_bytes_until("engineer", "TASKS wide\n", 5s, _ => false)
    expect reply.bytes().utf8_lossy() == expected
  })
}

test "a real worker is back within 5 s, however long the server was away" {
  with_server(() => {
    _ = start_worker()
    expect put("boot", 0, "") == "OK\n"
    scenarios.kill()
    wait(each(3m, 3m + 2s, 3m + 4s))
    start([])

    expect send("later", "PUT boot 1\nEND\n") == "OK\n"
    wait(5s)
    expect send("later", "STATUS boot\n") == "OK done 2 of 2 inconsistencies 0\n"
  })
}

test "a real worker reconnects after two minutes of silence from the server" {
  with_server(() => {
    process = start_worker()
    expect put("boot", 0, "") == "OK\n"
    wait(1s)
    scenarios.partition([scenarios.host("analysis")])
    wait(115s)
    expect process.stderr() == ""
    wait(5s)
    expect process.stderr().contains("reconnecting")

    scenarios.heal_network()
    expect put("boot", 1, "") == "OK\n"
    wait(15s)
    expect ask("STATUS boot") == "OK done 2 of 2 inconsistencies 0\n"
  })
}

test "a worker that keeps asking for a chunk can't hold up a shutdown" {
  with_server(() => {
    expect send("ann", "TAKE\nTAKE\nTAKE\n") == ""
    send_sigterm()
    expect receive("ann") == "NONE\n"
  })
}

// ## Chunks that are sent again

// Sends text on a new connection, which is told that a chunk differs, and nothing more.
fn expect_differs(text: Str) {
  reply = write_bytes_until("second sender", text, 20s, _ => false)
  expect reply.bytes().utf8_lossy() == "ERR differs\n"
  expect reply.is_closed()
  close("second sender")
}

test "a second recording under the same name is refused until the first is dropped" {
  with_server(() => {
    _ = start_worker()
    second_recording =
      "PUT boot 0\nwakeup 9000 7\nEND\nPUT boot 1\nswitch 9005 0 preempted 7\nEND\n"
    expect put("boot", 0, "wakeup 100 7\n") == "OK\n"
    expect_differs(second_recording)
    expect ask("STATUS boot") == "OK done 1 of 1 inconsistencies 0\n"
    expect ask("TASKS boot") == "OK\nEND\n"

    expect send("engineer", "PUT boot 0\r\nwakeup  0100 7\r\nEND\r\n") == "ERR exists\n"
    expect put("boot", 1, "switch 150 0 preempted 7\n") == "OK\n"
    expect ask("TASKS boot") == "OK\ntask 7 count 1 worst 50\nEND\n"

    expect ask("DROP boot") == "OK\n"
    expect send("engineer", second_recording) == "OK\nOK\n"
    wait(1s)
    expect ask("TASKS boot") == "OK\ntask 7 count 1 worst 5\nEND\n"
  })
}

type Stage = waiting | with_a_worker | counted
type Interruption = nothing | kill | sigterm
type Shortage = nothing | memory | disk

test "a chunk is compared wherever its first copy is, after any restart, and with no room left" {
  with_server(() => {
    woken = "wakeup 1 2\n"
    switched = "switch 4 3 sleeping 2\n"
    expect put("pair", 0, woken + switched) == "OK\n"

    stage = each(Stage.all)
    if stage is not :waiting { expect send("ann", "TAKE\n").starts_with("CHUNK pair 0\n") }
    if stage is :counted {
      expect send("ann", "REPORT\ntask 2 running\ntask 3 sleeping\nresponse 2 1 4\nEND\n") == "OK\n"
    }

    interruption = each(Interruption.all)
    if interruption is not :nothing {
      if interruption is :kill { scenarios.kill() } else { send_sigterm() }
      start_and_reconnect()
    }

    shortage = each(Shortage.all)
    if shortage is :memory { runtime.simulate_memory_shortage(true) }
    if shortage is :disk { set_disk_fault(:full) }
    if shortage is not :nothing {
      expect send("engineer", "PUT pair 1\nEND\n", 30s) == "ERR unavailable\n"
    }

    before = ask("STATUS pair") + ask("TASKS pair")
    others: List<Text> = [
      switched + woken,
      woken,
      woken + switched + switched,
      woken + "switch 4 3 dead 2\n",
      "",
    ]
    for events in others {
      expect_differs("PUT pair 0\n{events}END\nPUT pair 1\nEND\nDROP pair\n")
    }

    expect put("pair", 0, woken + switched) == "ERR exists\n"
    expect ask("STATUS pair") + ask("TASKS pair") == before
    set_disk_fault(:ok)
  })
}

test "of the senders that race for a chunk's number, only those with the winner's events go on" {
  with_server(() => {
    recordings = [100, 100, 9000, 9000].map(time => {
      "PUT boot 0\nwakeup {time} 7\nEND\nPUT boot 1\nswitch {time + 5} 0 preempted 7\nEND\n"
    })

    replies = simulate(only: [], () => tasks.map_index(4, i => {
      write_bytes_until("sender-{i}", recordings[i], 5s, _ => false).bytes().utf8_lossy()
    }))

    winner = if replies[0] == "ERR differs\n" { 2 } else { 0 }
    expect replies[2 - winner] == "ERR differs\n" and replies[3 - winner] == "ERR differs\n"
    expect (replies[winner] + replies[winner + 1]).lines().sorted()
      == ["ERR exists", "ERR exists", "OK", "OK"]

    _ = start_worker()
    wait(1s)
    expect ask("TASKS boot") == "OK\ntask 7 count 1 worst 5\nEND\n"
  })
}

test "a chunk that can't be compared closes the connection, so the next one isn't added" {
  with_server(() => {
    expect put("boot", 0, "wakeup 100 7\n") == "OK\n"
    set_disk_fault(:error)
    expect send("other", "PUT idle 0\nEND\n", 30s) == "ERR unavailable\n"

    if each(false, true) { runtime.simulate_memory_shortage(true) }
    second_recording = "PUT boot 0\nwakeup 9000 7\nEND\nPUT boot 1\nEND\n"
    reply = write_bytes_until("second sender", second_recording, 60s, _ => false)
    expect reply.bytes().utf8_lossy() == "ERR unavailable\n"
    expect reply.is_closed()

    set_disk_fault(:ok)
    wait(30s)
    expect ask("STATUS boot") == "OK done 0 of 1 inconsistencies 0\n"
  })
}
