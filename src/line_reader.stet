// Reads a recording's lines in order. Every reading of the file goes through here, so they all give
// an event the same position.
import io
import ./kernel_text { Line }

// An event's fields end long before this. The rest of a longer line isn't kept.
pub const max_line_start = 64 << 10

// How many of the file's events come before a line, whether or not they're left out.
pub type Position = Size

// Where a line begins.
pub data Place { offset: Size = 0, position: Position = 0 }

pub fn each_line<E>(file: io.File, handle: fn(Place, Line) fails E) {
  var reader = LineReader.new(file, Place {})
  while reader.read(handle) {}
}

pub unique type LineReader { input: io.Reader, position: Position }

pub fn LineReader.new(file: io.File, start: Place) -> LineReader {
  LineReader { input: file.reader(at: start.offset), position: start.position }
}

// Passes on the next line and moves past it, or returns false at the file's end.
pub fn LineReader.read<E>(edit self, handle: fn(Place, Line) fails E) -> Bool {
  if @input.fill(max_line_start) == 0 { return false }

  line = kernel_text.read_line(@input.buffered().first_items(max_line_start).cut('\n').0)
  handle(Place { offset: @input.position(), position: @position }, line)
  if line is :event(_, _, _, _) { @position += 1 }
  @skip_line()
  true
}

fn LineReader.skip_line(edit self) {
  while @input.fill(1) > 0 {
    if @input.buffered().find('\n') is some(end) { return @input.skip(end + 1) }
    @input.skip(@input.buffered().size)
  }
}
