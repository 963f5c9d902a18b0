// Walks along a list, and keeps track of the spans that cover each position in turn.

pub data Span { start: Size, end: Size }

pub type Sweep {
  spans: List<Span>,
  // The spans before this index have started.
  started: Size = 0,
  // The indexes of the spans that cover the latest position, in ascending order.
  pub readonly covering: List<Size> = [],
}

// The spans have to be in the order of their starts.
pub fn Sweep.new(take spans: List<Span>) -> Sweep { Sweep { spans } }

// Positions have to be visited in ascending order.
pub fn Sweep.move_to(edit self, position: Size) {
  while @started < @spans.size and @spans[@started].start <= position {
    @covering.push(@started)
    @started += 1
  }

  @covering.retain(index => position < @spans[index].end)
}
