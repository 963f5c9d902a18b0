// Says which readings are set aside, in the plainest way, for tests to compare against.
import random
import stitch { Distrust, Span }

// Where some windows lie on a list, and what's distrusted of them.
pub data Trust { size: Size, windows: List<Span>, distrust: Distrust }

pub fn random_distrust(edit rng: random.Rng) -> Distrust {
  Distrust { first: rng.below(5), last: rng.below(5) }
}

pub fn Trust.is_trusted(self, window: Span, position: Int) -> Bool {
  items = List.filled_by(window.end - window.start, offset => window.start + offset)
  items.has(position)
    and (window.start == 0 or not items.first_items(@distrust.first).has(position))
    and (window.end == @size or not items.last_items(@distrust.last).has(position))
}

pub fn Trust.is_doubtful(self, position: Int) -> Bool {
  @windows.any(window => window.start <= position < window.end)
    and not @windows.any(window => @is_trusted(window, position))
}

// Whether the window has a reading of this position that isn't set aside.
pub fn Trust.remains(self, window: Span, position: Int) -> Bool {
  window.start <= position < window.end
    and (@is_trusted(window, position) or @is_doubtful(position))
}

// The longest runs of positions that pass a test.
pub fn spans_where(size: Size, is_marked: fn(Int) -> Bool) -> List<Span> {
  runs = List.filled_by(size, position => position).chunks_by(is_marked).map(run => run.list())
  runs.filter(run => is_marked(run[0])).map(run => Span { start: run[0], end: run[0] + run.size })
}
