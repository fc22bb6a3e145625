// When to try again, and when to give up.
import backoff
import tasks

const first_delay = 10ms
const max_delay = 1s

pub type Patience { length: Duration, deadline: MonotonicTime, failures: Int = 0 }

pub fn Patience.new(length: Duration) -> Patience {
  Patience { length, deadline: Clock.monotonic() + length }
}

pub fn Patience.renew(edit self) { self = Patience.new(@length) }
pub fn Patience.time_left(self) -> Duration { @deadline - Clock.monotonic() }
pub fn Patience.has_run_out(self) -> Bool { Clock.monotonic() >= @deadline }

// Sleeps after a failure, and returns whether there's still time for another attempt.
pub fn Patience.wait_to_retry(edit self) -> Bool {
  @failures += 1

  // The delay is a small part of our patience, so that we see progress in time.
  delay = min(backoff.delay_after(@failures, first_delay, max_delay), @length / 20)
  tasks.sleep(delay) is :woke and not @has_run_out()
}
