// A histogram of a key's latest idle gaps.
//
// Each bin is 5% longer than the one before, so a pattern of seconds and a pattern of days are both
// seen in the same detail, with no range to configure.

pub type Span = Duration where it >= 0s

// Bin i holds the gaps from edges[i] up to, but not including, edges[i + 1]. A save holds each gap
// as its bin's index, so the edges can't change without a new version of that format.
const edges: List<Duration> = make_edges()

fn make_edges() -> List<Duration> {
  longest = MonotonicTime.distant_future() - MonotonicTime.distant_past()
  var found: List<Duration> = [0s], edge = 1ms
  while edge < longest {
    found.push(edge)
    edge += edge / 20
  }

  found + [longest]
}

pub type BinIndex = u16 where it < edges.size - 1

// The longest gap that a Duration can hold has no edge above it, and so joins the last bin.
fn bin_index(gap: Span) -> BinIndex {
  BinIndex(edges[1..edges.size - 1].partition_point(edge => edge <= gap))
}

pub type Bin { index: u16, pub readonly count: u32 }
  claim @index < edges.size - 1

pub fn Bin.start(self) -> Duration { edges[@index] }

pub fn Bin.end(self) -> Duration { edges[Int(@index) + 1] }

pub type Capacity = u32 where it >= 1

pub type Histogram {
  pub readonly bins: List<Bin> = [],  // Only those that hold a gap, with the shortest first.
  recent: Deque<BinIndex> = Deque(),  // The bin of each gap, with the oldest first.
}
  claim every later in 0..@bins.size {
    every earlier in 0..later { @bins[earlier].index < @bins[later].index }
  }

pub fn Histogram.new() -> Histogram { Histogram {} }

// Undoes `in_order`, keeping only the latest gaps if there are too many.
pub fn Histogram.restore(gaps: [BinIndex], capacity: Capacity) -> Histogram {
  claim result.gap_count() == min(gaps.size, capacity)

  var histogram = Histogram.new()
  for index in gaps.last_items(capacity) { histogram.add(index) }
  histogram
}

pub fn Histogram.gap_count(self) -> Size { @recent.size }

// The bin of each gap, with the oldest first.
pub fn Histogram.in_order(self) -> List<BinIndex> { @recent.map(index => index) }

// Records a gap. A full histogram drops its oldest, so that it follows a pattern that changes.
pub fn Histogram.record(edit self, gap: Span, capacity: Capacity) {
  claim if (old self).gap_count() <= capacity {
    @gap_count() == min((old self).gap_count() + 1, capacity)
  }

  if @recent.size >= capacity and @recent.pop_front() is some(oldest) { @remove(oldest) }
  @add(bin_index(gap))
}

fn Histogram.add(edit self, index: BinIndex) {
  @recent.push_back(index)
  at = @position(index)
  if @bins.get(at)?.index == index {
    @bins[at].count += 1
  } else {
    @bins.insert(at, Bin { index, count: 1 })
  }
}

fn Histogram.remove(edit self, index: u16) {
  at = @position(index)
  @bins[at].count -= 1
  if @bins[at].count == 0 { _ = @bins.remove(at) }
}

fn Histogram.position(self, index: u16) -> Int { @bins.partition_point(bin => bin.index < index) }

pub proof fn bins_end_in_order(histogram: Histogram) {
  spec bins = histogram.bins
  claim every later in 0..bins.size {
    every earlier in 0..later { bins[earlier].end() <= bins[later].end() }
  }

  prove every later in 0..bins.size {
    every earlier in 0..later { bins[earlier].end() <= bins[later].end() }
  } by {
    edges_ascend(Int(bins[earlier].index) + 1, Int(bins[later].index) + 1)
  }
}

proof fn edges_ascend(earlier: Int, later: Int) {
  require 0 <= earlier <= later < edges.size
  claim edges[earlier] <= edges[later]
  decreases later

  if earlier < later {
    edges_ascend(earlier, later - 1)
    prove edges[later - 1] <= edges[later]
  }
}
