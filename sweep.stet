// Walks along a list, and keeps track of the spans that cover each position in turn.

pub data Span { start: Size, end: Size }

pub type Sweep {
  spans: List<Span>,
  // The spans' indexes, in the order of their starts.
  by_start: List<Int>,
  // How many of those have been reached.
  started: Size = 0,
  // The indexes of the spans that cover the latest position.
  pub readonly covering: List<Size> = [],
}

pub fn Sweep.new(take spans: List<Span>) -> Sweep {
  by_start = spans.sorted_indexes((a, b) => a.start < b.start)
  Sweep { spans, by_start }
}

// Positions have to be visited in ascending order.
pub fn Sweep.move_to(edit self, position: Size) {
  while @started < @by_start.size and @spans[@by_start[@started]].start <= position {
    @covering.push(@by_start[@started])
    @started += 1
  }

  @covering.retain(index => position < @spans[index].end)
}
