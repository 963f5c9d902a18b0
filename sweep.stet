// Walks along a list, and keeps track of the spans that cover each position in turn.

pub data Span { start: Size, end: Size }

pub type Sweep {
  pub readonly spans: List<Span>,
  // The spans' indexes, in the order of their starts.
  pub readonly by_start: List<Int>,
  // How many of those have been reached.
  started: Size = 0,
  pub readonly position: Size = 0,
  // The indexes of the spans that cover `position`, after the first move.
  pub readonly covering: List<Size> = [],
}
  claim @started <= @by_start.size and every index in @by_start { 0 <= index < @spans.size }
  claim every index in 0..@spans.size { @by_start.has(index) }
  claim every later in 0..@by_start.size {
    every earlier in 0..later {
      @by_start[earlier] != @by_start[later]
        and @spans[@by_start[earlier]].start <= @spans[@by_start[later]].start
    }
  }
  claim every index in @covering { index < @spans.size and @spans[index].start <= @position }
  claim @covering.all_distinct(index => index)
  claim every later in 0..@covering.size {
    every earlier in 0..later {
      @spans[@covering[earlier]].start <= @spans[@covering[later]].start
    }
  }
  claim every index in @covering {
    every at in @started..@by_start.size { @spans[index].start <= @spans[@by_start[at]].start }
  }
  claim every at in 0..@by_start.size {
    @covering.has(@by_start[at]) == (at < @started and @position < @spans[@by_start[at]].end)
  }

pub fn Sweep.new(take spans: List<Span>) -> Sweep {
  claim result.spans == old spans and result.position == 0

  var by_start = List.filled_by(spans.size, index => index)
  by_start.sort_by_int(index => spans[index].start)
  Sweep { spans, by_start }
}

pub fn Sweep.move_to(edit self, position: Size) {
  require @position <= position

  claim @spans == old @spans and @position == position
  claim every index, span in @spans { @covering.has(index) == (span.start <= position < span.end) }

  while @started < @by_start.size and @spans[@by_start[@started]].start <= position {
    invariant every at in @started..@by_start.size { not @covering.has(@by_start[at]) }
    invariant every at in 0..@started {
      if position < @spans[@by_start[at]].end { @covering.has(@by_start[at]) }
    }

    invariant every later in 0..@covering.size {
      every earlier in 0..later {
        @spans[@covering[earlier]].start <= @spans[@covering[later]].start
      }
    }

    invariant every index in @covering {
      every at in @started..@by_start.size { @spans[index].start <= @spans[@by_start[at]].start }
    }

    @covering.push(@by_start[@started])
    @started += 1
  }

  @covering.retain(index => position < @spans[index].end)
  @position = position
}

// Moves to `start`, and fills `found` with the indexes of the spans that have any position from
// there up to `end`, in the order of their starts.
pub fn Sweep.gather(edit self, start: Size, end: Size, edit found: List<Size>) {
  require @position <= start < end

  claim @spans == old @spans
  claim every index in found { index < @spans.size }
  claim every index, span in @spans {
    if span.start < end and start < span.end { found.has(index) }
  }

  claim every later in 0..found.size {
    every earlier in 0..later { @spans[found[earlier]].start <= @spans[found[later]].start }
  }

  @move_to(start)
  found.clear()
  found.extend(@covering)
  for index in @by_start[@started..] {
    if end <= @spans[index].start { break }
    found.push(index)
  }
}

// Goes back to before the first move. That's much quicker than making a new sweep.
pub fn Sweep.rewind(edit self) {
  claim @spans == old @spans and @position == 0

  @started = 0
  @position = 0
  @covering.clear()
}
