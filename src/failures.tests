// Runs a trace through the real server while it crashes, loses power and has a bad disk, and while
// workers vanish. The workers here are scripted, so that the test sees all that they're sent.
import tasks
import server/scenarios { becomes_true, close }
import ./scenes { put_request, send, start_worker, with_server }

// Task 7's first wait spans all three chunks, so it's only measured if the states are passed on.
const chunks: List<Text> = [
  "wakeup 100 7\nwakeup 110 8\nswitch 112 0 preempted 8\n",
  "switch 120 8 sleeping 9\n",
  "switch 150 9 sleeping 7\n",
]

const ending_states: List<Text> = [
  "task 7 woken 100\ntask 8 running\n",
  "task 7 woken 100\ntask 8 sleeping\ntask 9 running\n",
  "task 7 running\ntask 8 sleeping\ntask 9 sleeping\n",
]

const findings: List<Text> = [
  "response 8 110 112\n",
  "inconsistency 9 120 unknown\n",
  "response 7 100 150\n",
]

// `known_done` is how many chunks the server had shown to be recorded when the worker asked.
data Release { number: Size, body: Text, known_done: Int }

type History { releases: List<Release> = [], reported: Set<Int> = Set(), known_done: Int = 0 }

shared port Witness = History { saw_release, will_report, saw_confirmation, done, is_in_order }

fn History.saw_release(edit self, release: Release) {
  @releases.push(release)
  @known_done = max(@known_done, release.number)
}

fn History.will_report(edit self, number: Int) { @reported.add(number) }
fn History.saw_confirmation(edit self, number: Int) { @known_done = max(@known_done, number + 1) }
fn History.done(self) -> Int { @known_done }

// Each chunk came after a report on the one before, with that report's states. And those states
// were really on disk, or some crash would have brought an earlier chunk back.
fn History.is_in_order(self) -> Bool {
  @releases.all(release => {
    number = release.number
    starting = if number == 0 { "" } else { ending_states[number - 1] }
    (number == 0 or @reported.has(number - 1))
      and release.body == "{starting}{chunks[number]}END\n"
      and number >= release.known_done
  })
}

with scenarios, Witness = History {}

// A client here waits for longer than a lease, so it can be given the chunk that a slow worker
// holds.
const short_lease: [Str] = ["--lease", "2s"]
const reply_time = 3s

fn send_chunk(connection: Str, number: Int) -> Text {
  send(connection, put_request("boot", number, chunks[number]), reply_time)
}

type Habit = prompt | slow | vanishing

fn take_turn(name: Str, habit: Habit) {
  known_done = Witness.done()
  (heading, rest) = send(name, "TAKE\n", reply_time).cut('\n')
  if heading.strip_prefix("CHUNK boot ") is some(digits) {
    number = Size.of(digits.to_int() else -1) else panic("a bad chunk number")
    Witness.saw_release(Release { number, body: rest else "", known_done })
    if habit is :slow { _ = tasks.sleep(4s) }
    if habit is not :vanishing {
      Witness.will_report(number)
      reply = send(name, "REPORT\n{ending_states[number]}{findings[number]}END\n", reply_time)
      if reply is "OK\n" | "ERR counted\n" { Witness.saw_confirmation(number) }
    }
  }

  close(name)
}

fn expect_each_chunk_counted_once() {
  expect send("reader", "STATUS boot\n", reply_time) == "OK done 3 of 3 inconsistencies 1\n"
  expect send("reader", "TASKS boot\n", reply_time)
    == "OK\ntask 7 count 1 worst 50\ntask 8 count 1 worst 2\nEND\n"
  expect send("reader", "WORST boot\n", reply_time)
    == "OK\nresponse 7 100 150\nresponse 8 110 112\nEND\n"
}

test "whatever fails, no chunk is released ahead of its predecessor's states, or counted twice" {
  with_server(short_lease, () => {
    for number in 0..chunks.size { expect send_chunk("engineer", number) == "OK\n" }

    always(
      () => Witness.is_in_order(),
      () => {
        simulate(() => {
          _ = tasks.map(Habit.all, habit => for _ in 0..2 { take_turn(habit.name, habit) })
        })

        for _ in 0..chunks.size { take_turn("last", :prompt) }
      },
    )

    expect_each_chunk_counted_once()
  })
}

test "whatever fails, a confirmed chunk is kept, and real workers finish the trace" {
  with_server(short_lease, () => {
    replies = simulate(() => {
      for _ in 0..2 { _ = start_worker() }

      List.filled_by(chunks.size, number => send_chunk("engineer-{number}", number))
    })

    for number, reply in replies {
      again = send_chunk("retry", number)
      expect again == "ERR exists\n" or (again == "OK\n" and reply != "OK\n")
    }

    // A fault may have killed both workers.
    _ = start_worker()
    expect becomes_true(
      20s,
      () => send("reader", "STATUS boot\n", reply_time).starts_with("OK done 3"),
    )
    expect_each_chunk_counted_once()
  })
}
