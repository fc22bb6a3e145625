import codec

// Python's hashlib gave this digest.
test "a chunk's fingerprint is the one that earlier builds saved" {
  chunk = [
    Event { time: 100, action: :wakeup(7) },
    Event { time: Int.max_value(), action: :exit(4_194_304) },
    Event { time: 150, action: :switch(none, :preempted, 7) },
    Event { time: 160, action: :switch(7, :sleeping, 8) },
    Event { time: 170, action: :switch(8, :dead, none) },
  ]
  expect codec.hex(of(chunk)) == "53542764e11b9e9ef7e98b3ea8e7fd2f0c3a871fd6a6a871e3710921750e8373"
}
