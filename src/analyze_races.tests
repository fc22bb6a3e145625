// What `analyze` does when another sender has used its trace's name, before it or meanwhile.
import runtime
import tasks
import server/scenarios { CommandResult, close, host, kill, listen_at, wait }
import ./desk { analyze, analyze_text, expect_failure, result_of, start_analyze, with_desk }
import ./samples { browser, browser_answer, browser_chunks, perf_odd_names, text_of }
import ./scenes { ask, put, put_request, send, start_and_reconnect, start_worker }

with scenarios

test "a trace is carried on only if it holds just the file's first chunks" {
  with_desk(() => {
    _ = start_worker()
    for _ in 0..2 {
      expect analyze("--trace a --chunk 4 browser.txt") == CommandResult { stdout: browser_answer }
    }

    first_ten = text_of(browser[..10])
    expect_failure(analyze_text("--trace a", text_of(perf_odd_names)), "name is taken")
    expect_failure(analyze("--trace a --chunk 5 browser.txt"), "name is taken")
    expect_failure(analyze_text("--trace a --chunk 4", first_ten), "name is taken")
    expect ask("STATUS a") == "OK done 3 of 3 inconsistencies 0\n"

    expect analyze_text("--trace b --chunk 4", first_ten).exit_code == 0
    for (old_time, new_time) in [("100.000010", "100.000011"), ("100.000700", "100.000701")] {
      other = text_of(browser).replace(old_time, new_time)
      expect_failure(analyze_text("--trace b --chunk 4", other), "name is taken")
    }

    expect ask("STATUS b") == "OK done 2 of 2 inconsistencies 0\n"
    expect analyze("--trace b --chunk 4 browser.txt") == CommandResult { stdout: browser_answer }
  })
}

test "analyze prints nothing of a trace that took its own one's place, whichever chunk differs" {
  with_desk(() => {
    process = start_analyze("--trace a --chunk 4 browser.txt")
    wait(1s)
    host("desk").pause(5s)
    expect ask("DROP a") == "OK\n"
    changed = each(0..3)
    for number, events in browser_chunks {
      expect put("a", number, if number == changed { "exit 5 7\n{events}" } else { events })
        == "OK\n"
    }

    _ = start_worker()
    expect_failure(result_of(process, 10s), "name is taken")
  })
}

test "analyze adds nothing to a trace that took its own one's place while it waited to try again" {
  with_desk(() => {
    expect put("a", 0, browser_chunks[0]) == "OK\n"
    runtime.simulate_memory_shortage(true)
    process = start_analyze("--trace a --chunk 4 browser.txt")
    wait(1s)
    host("desk").pause(5s)
    runtime.simulate_memory_shortage(false)
    if each(false, true) {
      kill()
      start_and_reconnect()
    }

    expect ask("DROP a") == "OK\n"
    expect put("a", 0, "exit 5 7\n") == "OK\n"
    expect_failure(result_of(process, 10s), "name is taken")
    expect ask("STATUS a") == "OK done 0 of 1 inconsistencies 0\n"
  })
}

test "a trace whose first chunk can't be compared isn't taken for this file's" {
  with_desk(() => {
    listen_at("stand-in", 9000)
    process = host("desk").start_command("analyze --server server:9000 --trace a browser.txt")
    expect send("stand-in", "", 2s) == "STATUS a\n"
    expect send("stand-in", "OK done 1 of 1 inconsistencies 0\n", 2s) == "PUT a 0\nEND\n"
    expect send("stand-in", "ERR exists\n", 2s).is_empty()
    expect_failure(result_of(process, 1s), "name is taken")
  })
}

test "a slow server is waited for, and a chunk that's added during the last comparison is noticed" {
  with_desk(() => {
    listen_at("stand-in", 9000)
    process = host("desk")
      .start_command("analyze --server server:9000 --trace a --chunk 4 --patience 3s browser.txt")
    finished = "OK done 3 of 3 inconsistencies 0\n"
    var turns: List<(Text, Text)> = [
      ("STATUS a\n", "ERR no_trace\n"),
      ("STATUS a\n", "ERR no_trace\n"),
    ]
    for number, events in browser_chunks { turns.push((put_request("a", number, events), "OK\n")) }

    turns.push(("STATUS a\n", finished))
    turns.push(("TASKS a\n", "OK\nEND\n"))
    turns.push(("WORST a\n", "OK\nEND\n"))
    turns.push(("STATUS a\n", finished))
    for number, events in browser_chunks {
      turns.push((put_request("a", number, events), "ERR exists\n"))
    }

    turns.push(("STATUS a\n", "OK done 3 of 4 inconsistencies 0\n"))
    var received = send("stand-in", "", 2s)
    for (request, reply) in turns {
      expect received == request
      wait(1s)
      received = send("stand-in", reply, 2s)
    }

    expect_failure(result_of(process, 1s), "name is taken")
  })
}

test "of the commands that race for a name, only those with the winner's file succeed" {
  with_desk(() => {
    _ = start_worker()
    host("desk").write_file("twin.txt", text_of(browser).replace("100.000600", "100.000601"))
    files: List<Text> = ["browser.txt", "twin.txt", "browser.txt", "twin.txt"]
    runs = simulate(only: [], () => tasks.map(files, file => analyze("--trace a --chunk 4 {file}")))

    winner = if put("a", 1, browser_chunks[1]) == "ERR exists\n" {
      "browser.txt"
    } else {
      "twin.txt"
    }

    close("engineer")  // The server has closed it, if the chunk differed.
    for index, run in runs {
      if files[index] == winner {
        expect run == CommandResult { stdout: browser_answer }
      } else {
        expect_failure(run, "name is taken")
      }
    }

    expect ask("STATUS a") == "OK done 3 of 3 inconsistencies 0\n"
  })
}
