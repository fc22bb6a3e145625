expect parse_event("wakeup 5 7") == Event { time: 5, action: :wakeup(7) }
expect parse_event("exit 0 4194304") == Event { time: 0, action: :exit(4_194_304) }

expect parse_event("switch 5 7 sleeping 0")
  == Event { time: 5, action: :switch(7, :sleeping, none) }

expect parse_event(" switch  9223372036854775807\t0 preempted 7")
  == Event { time: Int.max_value(), action: :switch(none, :preempted, 7) }

test "leading zeros don't count, however many there are" {
  zeros = "0".repeat(each(1, 60))
  expect parse_event("switch {zeros}5 {zeros}0 dead {zeros}7")
    == Event { time: 5, action: :switch(none, :dead, 7) }
  expect parse_event("switch {zeros}0 {zeros}7 dead {zeros}0")
    == Event { time: 0, action: :switch(7, :dead, none) }
}

test "a line that isn't an event is refused" {
  line = each(
    "",
    "wakeup 5",
    "wakeup 5 7 8",
    "wakeup -5 7",
    "wakeup 9223372036854775808 7",
    "wakeup 5 0",
    "exit 5 4194305",
    "switch 5 7 napping 8",
    "switch 5 x sleeping 8",
    "switch 5 7 sleeping -8",
  )
  expect parse_event(line) is none
}

test "a request needs a plain name and a number" {
  expect parse_request("PUT boot-2.a_b 3") == :put("boot-2.a_b", 3)
  expect parse_request(each("PUT a/b 0", "PUT {"a".repeat(65)} 0", "PUT a -1", "PUT a")) is none
}

// The lines between a block's first line and its END.
fn body_of(message: Str) -> List<Text> {
  lines = message.lines()
  expect lines.last() == "END"
  lines[1..lines.size - 1].map(line => copy line)
}

test "a worker reads exactly the states and events that were sent" (work: Work) {
  var received = Work { starting: Map(), events: [] }
  for line in body_of(chunk_message(ChunkId { name: "boot", serial: 0, number: 3 }, work)) {
    expect read_work_line(edit received, line)
  }

  expect received == work
}

test "the server reads exactly the report that was sent" (report: Report) {
  var received = Report {}
  for line in body_of(report_message(report)) { expect read_report_line(edit received, line) }

  expect received == report
}

test "a report can't hold a negative response time, or two states for a task" {
  var report = Report {}
  expect read_report_line(edit report, "task 7 woken 5")
  expect read_report_line(edit report, "response 7 5 5")

  line = each("response 7 6 5", "response 7 -1 5", "task 7 running", "task 8 woken", "wakeup 5 7")
  expect not read_report_line(edit report, line)
}
