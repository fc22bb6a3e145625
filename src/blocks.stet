// A message of several lines is a block, whose last line is END.
import server/listener
import ./protocol

// The peer has broken the protocol. Nothing more that it sends can be trusted.
pub type Violation = malformed | too_large

pub fn read_text_line(edit connection: listener.Connection) -> Text {
  connection.read_line(protocol.max_line_size).into_text() else fail Violation.malformed
}

// Reads the rest of a block, and passes each line to `accept`, which returns false for a bad one.
pub fn read_body(edit connection: listener.Connection, max_lines: Int, accept: fn(Str) -> Bool) {
  var line_count = 0
  loop {
    line = read_text_line(edit connection)
    if line.trim() == "END" { return }
    if line_count == max_lines { fail Violation.too_large }
    if not accept(line) { fail Violation.malformed }
    line_count += 1
  }
}
