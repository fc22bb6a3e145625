expect parse_event("wakeup 5 7") == Event { time: 5, action: :wakeup(7) }
expect parse_event("exit 0 4194304") == Event { time: 0, action: :exit(4_194_304) }

expect parse_event("switch 5 7 sleeping 0")
  == Event { time: 5, action: :switch(7, :sleeping, none) }

expect parse_event(" switch  9223372036854775807\t0 preempted 7")
  == Event { time: Int.max_value(), action: :switch(none, :preempted, 7) }

test "a line that isn't an event is refused" {
  line = each(
    "",
    "wakeup 5",
    "wakeup 5 7 8",
    "wakeup -5 7",
    "wakeup 9223372036854775808 7",
    "wakeup 5 0",
    "exit 5 4194305",
    "switch 5 7 napping 8",
    "switch 5 x sleeping 8",
    "switch 5 7 sleeping -8",
  )
  expect parse_event(line) is none
}

test "a request needs a plain name and a number" {
  expect parse_request("PUT boot-2.a_b 3") == :put("boot-2.a_b", 3)
  expect parse_request(each("PUT a/b 0", "PUT {"a".repeat(65)} 0", "PUT a -1", "PUT a")) is none
}
