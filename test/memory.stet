// Fills the built server's memory, which a simulated one doesn't run out of. PROGRAM is the
// program's path, and PORT is a free port.
import net
import settings
import ./harness { connect, with_server }

const time = 1_790_000_000_000_000_000

// These events take a quarter of the 256 MB, and are well within the quota.
fn keep_a_large_backlog(port: net.Port) {
  events = List
    .filled_by(50_000, turn => {
      woken_at = time + turn * 1_000
      pid = 3_000_000 + turn % 100
      "wakeup {woken_at} {pid}\nswitch {woken_at + 77} {pid - 1} sleeping {pid}\n"
    })
    .join("")
  with_server(port, "backlog", "256M", () => {
    var client = connect(port)
    for number in 0..19 { client.expect_reply("PUT big {number}\n{events}END\n", "OK") }
  })

  with_server(port, "backlog", "256M", () => {
    var client = connect(port)
    client.expect_reply("STATUS big\n", "OK done 0 of 19 inconsistencies 0")
  })
}

fn main() {
  port = settings.port("PORT") else panic("PORT isn't set")
  keep_a_large_backlog(port)
}
