// Says which readings are set aside, in the plainest way, for tests to compare against.
import stitch { Distrust, Span, StretchWindow }
import ./plain_windows { seen_through, span_of, spans_where }

// Where some windows lie on a list, and what's distrusted of them.
pub data Trust { size: Size, windows: List<Span>, distrust: Distrust }

pub fn Trust.is_trusted(self, window: Span, position: Int) -> Bool {
  items = List.filled_by(window.end - window.start, offset => window.start + offset)
  items.has(position)
    and (window.start == 0 or not items.first_items(@distrust.first).has(position))
    and (window.end == @size or not items.last_items(@distrust.last).has(position))
}

pub fn Trust.is_doubtful(self, position: Int) -> Bool {
  @windows.any(window => window.start <= position < window.end)
    and not @windows.any(window => @is_trusted(window, position))
}

// Whether the window has a reading of this position that isn't set aside.
pub fn Trust.remains(self, window: Span, position: Int) -> Bool {
  window.start <= position < window.end
    and (@is_trusted(window, position) or @is_doubtful(position))
}

// Each run of a window's items that aren't set aside, as a window of its own with the same `run`.
pub fn remaining_parts(
  size: Size,
  windows: [StretchWindow<Char>],
  distrust: Distrust,
) -> List<StretchWindow<Char>> {
  trust = Trust { size, windows: windows.map(span_of), distrust }
  windows.flat_map(window => {
    spans_where(size, at => trust.remains(span_of(window), at)).map(span => StretchWindow {
      start: span.start,
      size: span.end - span.start,
      stretches: seen_through(window.stretches, span.start - window.start, span.end - window.start),
      run: window.run,
    })
  })
}
