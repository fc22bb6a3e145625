// What `analyze` makes of a file and its options, with the real server and worker.
import codec
import server/scenarios { CommandResult, host, kill, send_sigterm, start, wait }
import ./desk { analyze, analyze_text, expect_failure, with_desk }
import ./samples {
  browser, browser_answer, overwritten_start, padded_fields, reused_pid, perf_odd_names,
  perf_without_cpus, perf_without_pids, text_of, timed_in_ticks,
}
import ./scenes { ask, put, start_and_reconnect, start_worker }

with scenarios

expect [0, 1_000, 1_001, 100_000_010_000].map(time => seconds_text(time))
  == ["0.000000", "0.000001", "0.000001001", "100.000010"]

expect printable([0, 0x1b, 0x1f, ' ', '~', 0x7f, 0xff]) == "??? ~??"

// ## Reading a recording

const readme: Str = embed "../README.md"

test "README.md shows what analyze prints for its example" {
  with_desk(() => {
    _ = start_worker()
    run = analyze("--trace demo browser.txt")
    expect run.exit_code == 0 and readme.contains("```\n{run.stdout}```\n")
  })
}

test "ftrace's recording is analyzed, and its worst waits outlast a restart" {
  with_desk(() => {
    _ = start_worker()
    expect analyze("--trace a --chunk 4 browser.txt") == CommandResult { stdout: browser_answer }

    worst = "OK\nresponse 9 100000100000 100000400000\nresponse 7 100000010000 100000060000\nEND\n"
    expect ask("WORST a") == worst
    kill()
    start_and_reconnect()
    expect ask("WORST a") == worst
    send_sigterm()
    start_and_reconnect()
    expect ask("WORST a") == worst
  })
}

test "perf's recording is analyzed, even if a name is cut in the middle of a character" {
  with_desk(() => {
    _ = start_worker()
    (size, name) = each((2, "caf??"), (1, "caf?"))
    expect analyze_text("--trace a", text_of(perf_odd_names).bytes.replace("é", "é".bytes[..size]))
      == CommandResult {
        stdout: "events 5 left_out 0 chunks 1 inconsistencies 1\n"
          + "task 42 count 1 worst 7 at 9876543.210987653 {name}\n",
      }

    expect ask("INCONSISTENCIES a") == "OK\ninconsistency 50 9876543210992000 unknown\nEND\n"
  })
}

test "perf's text with no pids gets the same numbers, whatever a task is named" {
  with_desk(() => {
    _ = start_worker()
    name = each("TS_MAIN", "[TS_MAIN]", "pool [idle]")
    expect analyze_text("--trace a", text_of(perf_without_pids).replace("[TS_MAIN]", name))
      == CommandResult {
        stdout: "events 3 left_out 0 chunks 1 inconsistencies 0\n"
          + "task 42 count 1 worst 250 at 77.000000100 {name}\n",
      }
  })
}

test "perf's text with no CPUs has no events, whatever a task is named" {
  with_desk(() => {
    _ = start_worker()
    name = each("x1x", "[1]", "[TS_MAIN]")
    expect_failure(
      analyze_text("--trace a", text_of(perf_without_cpus).replace("[1]", name)),
      "no events",
    )
    expect ask("STATUS a") == "ERR no_trace\n"
  })
}

test "events from before a buffer's start are left out" {
  with_desk(() => {
    _ = start_worker()
    expect analyze_text("--trace a", text_of(overwritten_start)) == CommandResult {
      stdout: "events 2 left_out 1 chunks 1 inconsistencies 0\n"
        + "task 7 count 1 worst 4000 at 3.000000 sshd\n",
    }
  })
}

test "tasks that had the same pid share a line, and a wait that never ends isn't shown" {
  with_desk(() => {
    _ = start_worker()
    expect analyze_text("--trace a", text_of(reused_pid)) == CommandResult {
      stdout: "events 7 left_out 0 chunks 1 inconsistencies 1\n"
        + "task 7 count 2 worst 1000000000 at 1.000000 ls\n",
    }

    expect ask("INCONSISTENCIES a") == "OK\ninconsistency 5 2000200000 unknown\nEND\n"
  })
}

test "a recording with no flags and with padded fields is analyzed" {
  with_desk(() => {
    _ = start_worker()
    expect analyze_text("--trace a", text_of(padded_fields)) == CommandResult {
      stdout: "events 2 left_out 0 chunks 1 inconsistencies 0\n"
        + "task 7 count 1 worst 30000 at 500.000010 sshd\n",
    }
  })
}

// ## Refusing a file

test "nothing is sent from a file that's refused" {
  with_desk(() => {
    (text, reason) = each<(Text, Str)>(
      (text_of(browser).trim_suffix(" next_prio=120\n"), "line 11 "),
      (text_of(browser).replace_first("pid=9", "pid=4194305"), "line 4 "),
      (text_of(browser) + "CPU:0 [LOST 31 EVENTS]\n", "line 12 "),
      (
        text_of(perf_odd_names) + "swapper 0 [002] 9876543.211000000: PERF_RECORD_LOST lost 31\n",
        "line 8 ",
      ),
      (text_of(browser[..1]), "no events"),
    )
    expect_failure(analyze_text("--trace a --chunk 1", text), reason)
    expect ask("STATUS a") == "ERR no_trace\n"
  })
}

test "a file whose clock counts ticks is refused" {
  with_desk(() => {
    _ = start_worker()
    refused = analyze_text(each("--trace a", "--trace a --allow-lost"), text_of(timed_in_ticks))
    expect_failure(refused, "line 1 ")
    expect refused.stderr.contains("trace_clock")
    expect ask("STATUS a") == "ERR no_trace\n"
  })
}

test "shortened fields, or a newline in a task's name, refuse the file" {
  with_desk(() => {
    fields = "comm=sshd pid=7 prio=120 target_cpu=001"
    (text, reason) = each<(Text, Str)>(
      (text_of(padded_fields).replace(fields, "sshd:7 [120] CPU:001"), "line 2 "),
      (text_of(reused_pid).replace("comm=cron", "comm=cron\n"), "line 7 "),
    )
    expect_failure(analyze_text(each("--trace a", "--trace a --allow-lost"), text), reason)
    expect ask("STATUS a") == "ERR no_trace\n"
  })
}

// ## Options

test "bad options exit with 2, and a missing file with 1" {
  with_desk(() => {
    for arguments in [
      "--trace a --chunk 0 browser.txt",
      "--trace a --chunk 1000001 browser.txt",
      "--trace a/b browser.txt",
      "--trace a --patience 0s browser.txt",
      "--trace a",
      "browser.txt",
    ] {
      run = analyze(arguments)
      expect run.exit_code == 2 and run.stdout == ""
    }

    expect_failure(analyze("--trace a missing"), "no such file")
  })
}

test "--allow-lost takes no value, and is in the help" {
  with_desk(() => {
    expect analyze("--trace a --allow-lost=yes browser.txt").exit_code == 2
    expect analyze("--help").stdout.contains("--allow-lost  ")
  })
}

test "the help gives the default patience and lease" {
  with_desk(() => {
    expect analyze("--help").stdout.contains("compared or counted (150s by default)")
    expect host("desk").run_command("serve --help").stdout.contains("issued again (60s by default)")
  })
}

// ## An earlier build's data

// What the build before WORST left after counting `browser_chunks[0]` and getting SIGTERM.
fn write_earlier_data() {
  hex = """
    0a0a0a0a0a0a0a0a0a0a0a0a0a0a0a0a0a0a0a0a0a0a0a0a0a0a0a0a0a0a0a0a0a0a0a0a0a0a0a0a0a0a0a0a
    0a0a31373432383237383637202332203139390a0a3137383834353431303020302052c104fa01c293f44161
    83b416a48982a6000001c16c4ac2247c07c032a3c16c4ac2247c09c19a311ca06e784817c16c4ac21c770782
    1aad7ae21950c3621001c16c4ac1f7fe582080a24f2790d156e4fb4a8e010f79b036f4dbe5b49369b8be15b3
    f2de514b4b41e00a0a323138343231333439362031200a
    """
  scenarios.write_file("data/state_machine.0", "\n{"-".repeat(62)}\n")
  scenarios.write_file(
    "data/state_machine.1",
    codec.from_hex(hex.replace("\n", "")) else panic("bad hex"),
  )
}

test "a worst wait that an earlier build counted has no time until a longer one comes" {
  with_desk(() => {
    send_sigterm()
    write_earlier_data()
    start([])
    _ = start_worker()
    expect ask("STATUS a") == "OK done 1 of 1 inconsistencies 0\n"
    expect analyze("--trace a --chunk 4 browser.txt")
      == CommandResult { stdout: browser_answer.replace("at 100.000010", "at unknown") }

    if each(false, true) { start_and_reconnect() }
    known = "response 9 100000100000 100000400000\n"
    expect ask("WORST a") == "OK\n{known}END\n"

    longer =
      "switch 100000800000 7 sleeping 0\nwakeup 100000900000 7\nswitch 100000950001 0 preempted 7\n"
    expect put("a", 3, longer) == "OK\n"
    wait(5s)
    expect ask("WORST a") == "OK\n{known}response 7 100000900000 100000950001\nEND\n"
  })
}
