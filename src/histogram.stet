// Response times, counted by task in buckets that double in width.
import bytes { Bytes }
import ./events { Nanos, Pid }
import ./replay { Response }

// Bucket 0 holds a time of 0, and bucket n holds those that need n bits.
pub type Bucket = Int where 0 <= it <= 63

pub fn bucket_of(time: Nanos) -> Bucket {
  claim lowest_in(result) <= time <= highest_in(result)

  time.bit_width()
}

pub fn lowest_in(bucket: Bucket) -> Nanos {
  if bucket == 0 { 0 } else { 1 << (bucket - 1) }
}

pub fn highest_in(bucket: Bucket) -> Nanos { Int.max_value() >> (63 - bucket) }

pub type Histogram {
  pub readonly counts: Map<Bucket, Size> = Map(),  // Empty buckets are left out.
  pub readonly worst: Nanos = 0,
  // When the worst wait began. It's none if a build that didn't keep this counted that wait.
  pub readonly worst_woken_at: Nanos? = none,
}

pub Histogram is Bytes

pub fn Histogram.total(self) -> Int { @counts.values().sum() }

fn Histogram.add(edit self, response: Response) {
  time = response.time()
  @counts.get_or_insert(bucket_of(time), 0) += 1
  if time > @worst {
    @worst = time
    @worst_woken_at = response.woken_at
  } else if time == @worst and @worst_woken_at is some(woken_at) {
    @worst_woken_at = min(woken_at, response.woken_at)
  }
}

pub type Histograms = Map<Pid, Histogram>

pub fn merge(edit histograms: Histograms, responses: [Response]) {
  claim has_gained(old histograms, histograms, responses)
  claim has_summed_up(old histograms, histograms, responses)
  claim has_timed_worst(old histograms, histograms, responses)

  for index, response in responses {
    invariant has_gained(old histograms, histograms, responses[..index])
    invariant has_summed_up(old histograms, histograms, responses[..index])
    invariant has_timed_worst(old histograms, histograms, responses[..index])

    // A task's first wait is its worst, even if it took no time.
    histograms.get_or_insert(response.pid, Histogram { worst_woken_at: response.woken_at })
      .add(response)
  }
}

// Whether each response was counted once, for its own task and bucket, and nothing else was.
pub spec fn has_gained(before: Histograms, after: Histograms, responses: [Response]) -> Bool {
  every pid: Pid {
    every bucket: Bucket {
      count_in(after, pid, bucket)
        == count_in(before, pid, bucket)
          + responses.count(each => each.pid == pid and bucket_of(each.time()) == bucket)
    }
  }
}

// Whether each task's count and worst time took in its own responses, and no others. A task has a
// histogram only once it has been measured.
pub spec fn has_summed_up(before: Histograms, after: Histograms, responses: [Response]) -> Bool {
  every pid: Pid {
    after.has(pid) == (before.has(pid) or responses.any(each => each.pid == pid))
      and total_in(after, pid) == total_in(before, pid) + responses.count(each => each.pid == pid)
      and worst_in(after, pid) == max(worst_in(before, pid), longest(responses, pid))
  }
}

// Whether each task's worst wait is one that was counted for it, and the earliest woken of that
// length. Its time is unknown only if it was before, and no longer wait has come.
pub spec fn has_timed_worst(before: Histograms, after: Histograms, responses: [Response]) -> Bool {
  every pid: Pid {
    worst = worst_in(after, pid)
    is_as_long = before.has(pid) and worst_in(before, pid) == worst
    match woken_in(after, pid) {
      some(at) => ((is_as_long and woken_in(before, pid) == at) or any each in responses {
        each.pid == pid and each.time() == worst and each.woken_at == at
      })
        and (every each in responses {
          each.pid != pid or each.time() != worst or at <= each.woken_at
        })
        and if is_as_long { woken_in(before, pid) is some(earlier) and at <= earlier }
      none => not after.has(pid) or (is_as_long and woken_in(before, pid) is none)
    }
  }
}

// The longest of a task's response times, or 0 if it has none.
spec fn longest(responses: [Response], pid: Pid) -> Int {
  claim result >= 0
  claim every each in responses { each.pid != pid or each.time() <= result }
  claim result == 0 or any each in responses { each.pid == pid and each.time() == result }

  last = responses.last() else return 0
  earlier = longest(responses[..responses.size - 1], pid)
  if last.pid == pid { max(earlier, last.time()) } else { earlier }
}

pub spec fn total_in(histograms: Histograms, pid: Pid) -> Int {
  histogram = histograms.get(pid) else return 0
  histogram.counts.values().sum()
}

pub spec fn worst_in(histograms: Histograms, pid: Pid) -> Int { histograms.get(pid)?.worst else 0 }

pub spec fn woken_in(histograms: Histograms, pid: Pid) -> Nanos? {
  histograms.get(pid)?.worst_woken_at
}

pub spec fn count_in(histograms: Histograms, pid: Pid, bucket: Bucket) -> Int {
  histogram = histograms.get(pid) else return 0
  histogram.counts.get(bucket) else 0
}
