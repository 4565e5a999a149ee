fn bin_of(gap: Span) -> Bin { Bin { index: bin_index(gap), count: 1 } }

test "a gap lies in its bin, which is at most 5% or a millisecond wide" (gap: Span) {
  bin = bin_of(gap)
  expect bin.start() <= gap
  expect gap < bin.end() or bin.end() == edges.last()
  expect bin.end() - bin.start() <= max(bin.start() / 20, 1ms)
}

test "an edge belongs to the bin above it" {
  for index in 1..edges.size - 1 {
    expect bin_index(edges[index]) == index
    expect bin_index(edges[index] - 1us) == index - 1
  }
}

test "the shortest and the longest gaps have bins" {
  longest = MonotonicTime.distant_future() - MonotonicTime.distant_past()
  expect bin_of(0s).start() == 0s
  expect bin_of(longest).end() == longest
}

test "the bins count just the latest gaps" (seconds: List<u8>) {
  capacity = each(1, 3, 100)
  gaps = seconds.map(count => Duration.from_seconds(count))
  var histogram = Histogram.new()
  for gap in gaps { histogram.record(gap, Capacity(capacity)) }

  latest = gaps.last_items(capacity)
  expect histogram.gap_count() == latest.size
  expect histogram.bins.sum(bin => Int(bin.count)) == latest.size
  expect histogram.bins.map(bin => bin.start()).is_sorted()
  for bin in histogram.bins {
    expect bin.count > 0
    expect bin.count == latest.count(gap => bin.start() <= gap < bin.end())
  }
}

test "the bins are those that saves of version 1 refer to" {
  expect edges.size == 714 and edges[..2] == [0s, 1ms]
  for index in 2..713 {
    expect edges[index] == edges[index - 1] + edges[index - 1] / 20
  }
}
