expect [0, 1, 2, 3, 4, 1023, 1024].map(time => Int(bucket_of(time))) == [0, 1, 2, 2, 3, 10, 11]
expect bucket_of(Int.max_value()) == 63

test "the buckets cover every time, with no overlap" {
  expect lowest_in(0) == 0 and highest_in(63) == Int.max_value()
  for bucket in 1..=63 { expect lowest_in(bucket) == highest_in(bucket - 1) + 1 }
}

fn response(pid: Pid, time: Nanos) -> Response { Response { pid, woken_at: 0, running_at: time } }

test "each task's responses are merged into its own histogram" {
  var histograms: Histograms = Map()
  merge(edit histograms, [response(7, 5), response(8, 900), response(7, 40)])
  merge(edit histograms, [response(7, 6)])

  expect histograms[7].counts == Map.of_pairs([(3, 2), (6, 1)])
  expect histograms[7].total() == 3 and histograms[7].worst == 40
  expect histograms[8].total() == 1 and histograms[8].worst == 900
}

fn wait(woken_at: Nanos, running_at: Nanos) -> Response {
  Response { pid: 7, woken_at, running_at }
}

test "of equal waits the one woken earliest is kept, whichever is counted first" {
  time = each(0, 5)
  var histograms: Histograms = Map()
  merge(edit histograms, [wait(20, 20 + time)])
  expect histograms[7].worst_woken_at == 20

  merge(edit histograms, [wait(10, 10 + time), wait(30, 30 + time)])
  expect histograms[7].worst_woken_at == 10

  merge(edit histograms, [wait(40, 46), wait(1, 2)])
  expect histograms[7].worst_woken_at == 40
}

test "a worst wait that an earlier build counted has no time until a longer one comes" {
  worst = each(0, 5)
  var histograms: Histograms = Map()
  histograms[7] = Histogram { counts: Map.of_pairs([(bucket_of(worst), 1)]), worst }
  merge(edit histograms, [wait(0, 0), wait(10, 10 + worst)])
  expect histograms[7].worst_woken_at is none

  merge(edit histograms, [wait(20, 21 + worst)])
  expect histograms[7].worst_woken_at == 20
}
