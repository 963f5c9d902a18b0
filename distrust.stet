// Which of a window's items to trust.

part of stitch

// How many of each window's first items are distrusted, and how many of its last. A count doesn't
// apply at an edge that's also an end of the list.
pub data Distrust { first: Size = 0, last: Size = 0 }

// Whether the window is trusted on this item of its own, in a list of `size` items.
fn Distrust.trusts(self, window: Place, position: Size, size: Size) -> Bool {
  claim if window.start <= position < window.end {
    result == @spares(position, window.start, window.end, size)
  }

  (window.start == 0 or position - window.start >= @first)
    and (window.end == size or window.end - position > @last)
}

// The position is in a window from `start` up to `end`, and isn't among its distrusted items.
pub spec fn Distrust.spares(self, position: Int, start: Int, end: Int, size: Int) -> Bool {
  (if start == 0 { 0 } else { start + @first }) <= position
    and position < if end == size { size } else { end - @last }
}
