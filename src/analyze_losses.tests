// What `analyze` makes of a recording that lost events.
import server/scenarios { CommandResult, kill }
import ./desk { analyze_text, expect_failure, with_desk }
import ./samples {
  loss_between_waits, perf_loss_between_waits, perf_wait_ends_in_gap, running_before_loss, text_of,
  wait_ends_in_gap, waits_around_gap,
}
import ./scenes { ask, start_and_reconnect, start_worker }

with scenarios

const tasks_around_loss = "task 9 count 1 worst 200000 at 201.000000 cron\n"
  + "task 7 count 2 worst 30000 at 200.000010 sshd\n"

fn with_line_after_loss(line: Text) -> Text {
  text_of(loss_between_waits[..5] + [line] + loss_between_waits[5..])
}

test "a file that lost events is analyzed only with --allow-lost, also after a restart" {
  with_desk(() => {
    _ = start_worker()
    refused = analyze_text("--trace a", text_of(loss_between_waits))
    expect_failure(refused, "line 5 ")
    expect refused.stderr.contains("--allow-lost")
    expect ask("STATUS a") == "ERR no_trace\n"

    for _ in 0..2 {
      expect analyze_text("--trace a --chunk 4 --allow-lost", text_of(loss_between_waits))
        == CommandResult {
          stdout: "events 7 left_out 0 chunks 2 inconsistencies 0 losses 1\n{tasks_around_loss}",
        }

      expect ask("STATUS a") == "OK done 2 of 2 inconsistencies 0\n"
      expect ask("WORST a")
        == "OK\nresponse 9 201000000000 201000200000\nresponse 7 200000010000 200000040000\nEND\n"
      kill()
      start_and_reconnect()
    }
  })
}

test "each form of loss is counted, even before a buffer's start" {
  with_desk(() => {
    _ = start_worker()
    (text, answer) = each<(Text, Text)>(
      (
        text_of(perf_loss_between_waits),
        "events 5 left_out 0 chunks 1 inconsistencies 0 losses 1\n"
          + "task 42 count 2 worst 900 at 77.500000101 nginx\n",
      ),
      (
        with_line_after_loss("CPU:0 [LOST EVENTS]"),
        "events 7 left_out 0 chunks 1 inconsistencies 0 losses 2\n{tasks_around_loss}",
      ),
      (
        with_line_after_loss("##### CPU 1 buffer started ####"),
        "events 4 left_out 3 chunks 1 inconsistencies 0 losses 1\n"
          + "task 9 count 1 worst 200000 at 201.000000 cron\n"
          + "task 7 count 1 worst 10000 at 201.000300 sshd\n",
      ),
    )
    expect analyze_text("--trace a --allow-lost", text) == CommandResult { stdout: answer }
  })
}

test "--allow-lost only adds `losses 0` if nothing was lost" {
  with_desk(() => {
    _ = start_worker()
    text = text_of(loss_between_waits[..4] + loss_between_waits[5..])
    totals = "events 7 left_out 0 chunks 1 inconsistencies 0"
    expect analyze_text("--trace a", text)
      == CommandResult { stdout: "{totals}\n{tasks_around_loss}" }
    expect analyze_text("--trace a --allow-lost", text)
      == CommandResult { stdout: "{totals} losses 0\n{tasks_around_loss}" }
  })
}

test "--allow-lost still refuses an event that can't be read, and a file with no events" {
  with_desk(() => {
    (text, reason) = each<(Text, Str)>(
      (text_of(loss_between_waits).trim_suffix(" next_prio=120\n"), "line 9 "),
      (text_of(loss_between_waits[4..5]), "no events"),
    )
    expect_failure(analyze_text("--trace a --allow-lost", text), reason)
    expect ask("STATUS a") == "ERR no_trace\n"
  })
}

// sshd ran after 30 microseconds, but that was lost, as were its sleep and its next wakeup.
test "a switch-in that was lost doesn't become a stall, and a later run carries on" {
  with_desk(() => {
    text = text_of(loss_between_waits[..2] + loss_between_waits[4..7] + loss_between_waits[8..])
    options = "--trace a --chunk 2 --patience 5s --allow-lost"
    expect_failure(analyze_text(options, text), "2 of 2 chunks added and 0 counted")

    _ = start_worker()
    expect analyze_text(options, text) == CommandResult {
      stdout: "events 3 left_out 1 chunks 2 inconsistencies 1 losses 1\n"
        + "task 9 count 1 worst 200000 at 201.000000 cron\n",
    }

    expect ask("WORST a") == "OK\nresponse 9 201000000000 201000200000\nEND\n"
    expect ask("INCONSISTENCIES a") == "OK\ninconsistency 7 201000310000 unknown\nEND\n"
  })
}

test "a task that's woken on both sides of a loss is measured from the later wakeup" {
  with_desk(() => {
    _ = start_worker()
    text = text_of(loss_between_waits[..2] + loss_between_waits[4..])
    expect analyze_text("--trace a --allow-lost", text) == CommandResult {
      stdout: "events 4 left_out 1 chunks 1 inconsistencies 0 losses 1\n"
        + "task 9 count 1 worst 200000 at 201.000000 cron\n"
        + "task 7 count 1 worst 10000 at 201.000300 sshd\n",
    }
  })
}

test "the first wait after a loss is missed if its task was running before the loss" {
  with_desk(() => {
    _ = start_worker()
    expect analyze_text("--trace a --allow-lost", text_of(running_before_loss)) == CommandResult {
      stdout: "events 4 left_out 0 chunks 1 inconsistencies 1 losses 1\n"
        + "task 7 count 1 worst 10000 at 600.000000 sshd\n",
    }

    expect ask("INCONSISTENCIES a") == "OK\ninconsistency 7 601500000000 running\nEND\n"
  })
}

// ## A loss's gap

const answer_around_gap = "events 9 left_out 1 chunks 3 inconsistencies 1 losses 1\n"
  + "task 9 count 1 worst 50000 at 400.000020 cron\n"
  + "task 7 count 2 worst 40000 at 400.200000 sshd\n"

test "a wait that ends in a gap, before the loss's line, doesn't become a stall" {
  with_desk(() => {
    _ = start_worker()
    expect analyze_text("--trace a --allow-lost", text_of(wait_ends_in_gap)) == CommandResult {
      stdout: "events 3 left_out 1 chunks 1 inconsistencies 1 losses 1\n"
        + "task 9 count 1 worst 200000 at 300.600000 cron\n",
    }

    expect ask("INCONSISTENCIES a") == "OK\ninconsistency 7 300500020000 unknown\nEND\n"
    expect analyze_text("--trace b --allow-lost", text_of(perf_wait_ends_in_gap))
      == CommandResult { stdout: "events 1 left_out 1 chunks 1 inconsistencies 1 losses 1\n" }
  })
}

test "the waits on either side of a gap are measured, also after a restart" {
  with_desk(() => {
    _ = start_worker()
    for _ in 0..2 {
      expect analyze_text("--trace a --chunk 4 --allow-lost", text_of(waits_around_gap))
        == CommandResult { stdout: answer_around_gap }
      expect ask("INCONSISTENCIES a") == "OK\ninconsistency 7 400100900000 sleeping\nEND\n"
      kill()
      start_and_reconnect()
    }
  })
}

test "a gap starts after its own CPU's last event, or else with the first event" {
  with_desk(() => {
    _ = start_worker()
    (cpu, answer) = each<(Str, Text)>(
      (
        "CPU:1",
        "events 10 left_out 0 chunks 1 inconsistencies 0 losses 1\n"
          + "task 7 count 3 worst 900000 at 400.100000 sshd\n"
          + "task 9 count 1 worst 50000 at 400.000020 cron\n",
      ),
      (
        "CPU:2",
        "events 7 left_out 3 chunks 1 inconsistencies 3 losses 1\n"
          + "task 7 count 1 worst 40000 at 400.200000 sshd\n",
      ),
    )
    expect analyze_text("--trace a --allow-lost", text_of(waits_around_gap).replace("CPU:0", cpu))
      == CommandResult { stdout: answer }
  })
}

test "trace-cmd's notice of a loss refuses the file, and has a gap with --allow-lost" {
  with_desk(() => {
    _ = start_worker()
    notice = each("CPU:0 [31 EVENTS DROPPED]", "CPU:0 [EVENTS DROPPED]")
    text = text_of(waits_around_gap).replace("CPU:0 [LOST 31 EVENTS]", notice)
    refused = analyze_text("--trace a", text)
    expect_failure(refused, "line 9 ")
    expect refused.stderr.contains("--allow-lost")
    expect ask("STATUS a") == "ERR no_trace\n"
    expect analyze_text("--trace a --chunk 4 --allow-lost", text)
      == CommandResult { stdout: answer_around_gap }
  })
}
