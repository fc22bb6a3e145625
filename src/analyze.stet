// Takes a kernel's recording through the server, and prints each task's worst wait.
import io
import net
import settings
import ./events { Nanos }
import ./recording { Recording }
import ./sender { Sender }
import ./state { TraceName }

pub fn run(
  server: settings.Peer,
  name: TraceName,
  file: Path,
  chunk_size: Size,
  patience: Duration,
  allow_lost: Bool,
) {
  // The server hears nothing of a file that's refused.
  claim before net.connect(_, _) { recording.check returned _ }

  checked = recording.check(file, chunk_size, allow_lost)
  var trace = Sender.new(server, name, checked.chunk_count(), patience)
  trace.check_can_compare()
  send_chunks(edit trace, checked)
  trace.wait_until_counted()
  summaries = trace.read_tasks()

  // The trace may have been dropped and replaced between any two requests. Comparing it all again
  // shows that those results are this recording's. That takes a while, so we then look for chunks
  // that someone has added meanwhile.
  send_chunks(edit trace, checked)
  trace.wait_until_counted()

  var answer = "events {checked.event_count()} left_out {checked.left_out} "
    + "chunks {checked.chunk_count()} inconsistencies {trace.inconsistencies}"
  if allow_lost { answer.add(" losses {checked.loss_count}") }
  answer.add("\n")
  for task in summaries {
    task_name = printable(checked.name_of(task.pid) else fail sender.Problem.taken)
    at = if task.worst_woken_at is some(time) { seconds_text(time) } else { "unknown" }
    answer.add("task {task.pid} count {task.count} worst {task.worst} at {at} {task_name}\n")
  }

  io.write_stdout(answer)
}

fn send_chunks(edit trace: Sender, checked: Recording) {
  checked.each_chunk((number, events) => trace.send_chunk(number, events))
}

// As a kernel writes it, so that it can be searched for.
fn seconds_text(time: Nanos) -> Text {
  nanos = time % 1_000_000_000
  decimals = if nanos % 1_000 == 0 { (nanos / 1_000).zero_pad(6) } else { nanos.zero_pad(9) }
  "{time / 1_000_000_000}.{decimals}"
}

fn printable(name: [u8]) -> Text {
  name.map(byte => if byte is ' '..='~' { byte } else { u8('?') }).utf8_lossy()
}
