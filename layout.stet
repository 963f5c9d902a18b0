// Says where to put windows, so that every item is trusted in one.

part of stitch

// Why a layout was refused.
pub type LayoutProblem = nothing_shared | step_below_one

LayoutProblem is Shown {
  fn text(self) -> Text {
    match self {
      :nothing_shared => "neighboring windows have to share at least one trusted item"
      :step_below_one => "a window has to be wider than its distrusted and shared items together"
    }
  }
}

// Returns where to put windows of `width` items on a list of `size`, in order, so that neighbors
// share at least `shared_items` that both trust. The last is moved back to end where the list does.
// A list that's no longer than the width gets one window of its own size, or none if it's empty.
pub fn layout(size: Size, width: Int, distrust: Distrust, shared_items: Int = 1) -> List<Span>
    fails LayoutProblem {
  spec stride = width - distrust.first - distrust.last - shared_items

  claim fails == (shared_items < 1 or stride < 1)
  claim if succeeds { result.is_empty() == (size == 0) }

  // Each window is a step after the one before, until one would reach the list's end.
  claim if succeeds {
    every index, span in result {
      if index < result.size - 1 {
        span.start == index * stride and span.end == span.start + width and span.end < size
      } else {
        size <= index * stride + width and span.end == size and span.start == max(size - width, 0)
      }
    }
  }

  // Nothing is left to a distrusted reading: neither an item, nor the place where two items meet.
  claim if succeeds {
    every position in 0..size {
      any span in result { distrust.spares_up_to(position, span, size) }
    }
  }

  // Without a shared item, no window could tell one stretch from two that meet there.
  if shared_items < 1 { fail :nothing_shared }
  if width <= shared_items or width - shared_items <= distrust.first + distrust.last {
    fail :step_below_one
  }

  step = width - shared_items - distrust.first - distrust.last
  var spans = List<Span>(), start = 0
  while start < size - width {
    invariant start == spans.size * step

    // The windows so far are trusted up to the next one's first trusted item, and on it too.
    invariant every position in 0..if start == 0 { 0 } else { start + distrust.first + 1 } {
      any span in spans { distrust.spares_up_to(position, span, size) }
    }

    decreases size - start

    spans.push(Span { start, end: start + width })
    start += step
  }

  if size > 0 { spans.push(Span { start: max(size - width, 0), end: size }) }

  spans
}

// The window is trusted on this item, and on the one before it, if there is one.
spec fn Distrust.spares_up_to(self, position: Int, window: Span, size: Int) -> Bool {
  @spares(position, window.start, window.end, size)
    and (position == 0 or @spares(position - 1, window.start, window.end, size))
}
