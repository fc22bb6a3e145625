expect [0, 1, 2, 3, 4, 1023, 1024].map(time => Int(bucket_of(time))) == [0, 1, 2, 2, 3, 10, 11]
expect bucket_of(Int.max_value()) == 63

test "the buckets cover every time, with no overlap" {
  expect lowest_in(0) == 0 and highest_in(63) == Int.max_value()
  for bucket in 1..=63 { expect lowest_in(bucket) == highest_in(bucket - 1) + 1 }
}

fn response(pid: Pid, time: Nanos) -> Response { Response { pid, woken_at: 0, running_at: time } }

test "each task's responses are merged into its own histogram" {
  var histograms: Histograms = Map()
  merge(edit histograms, [response(7, 5), response(8, 900), response(7, 40)])
  merge(edit histograms, [response(7, 6)])

  expect histograms[7].counts == Map.of_pairs([(3, 2), (6, 1)])
  expect histograms[7].total() == 3 and histograms[7].worst == 40
  expect histograms[8].total() == 1 and histograms[8].worst == 900
}
