// Answers questions about windows in the plainest way, for tests to compare against.
import stitch { Span, Stretch, StretchWindow, Window }

pub fn span_of(window: StretchWindow<Char>) -> Span {
  Span { start: window.start, end: window.start + window.size }
}

pub fn sees(window: StretchWindow<Char>, position: Int) -> Bool {
  window.start <= position < window.start + window.size
}

// What a window sees of some stretches of the whole list.
pub fn seen_through(truth: [Stretch<Char>], start: Int, end: Int) -> List<Stretch<Char>> {
  truth.filter(each => max(each.start, start) < min(each.end, end)).map(each => {
    Stretch { ..each, start: max(each.start, start) - start, end: min(each.end, end) - start }
  })
}

// The window at this place, if its analysis makes no mistake.
pub fn window_onto(truth: [Stretch<Char>], place: Span) -> StretchWindow<Char> {
  stretches = seen_through(truth, place.start, place.end)
  StretchWindow { start: place.start, size: place.end - place.start, stretches }
}

// The window's stretches, with their ends counted from the start of the list.
pub fn stretches_of(window: StretchWindow<Char>) -> List<Stretch<Char>> {
  window.stretches.map(each => {
    Stretch { ..each, start: window.start + each.start, end: window.start + each.end }
  })
}

// Those that overlap a stretch of the whole list, and have its label.
pub fn versions_in(window: StretchWindow<Char>, stretch: Stretch<Char>) -> List<Stretch<Char>> {
  stretches_of(window).filter(each => {
    each.label == stretch.label and each.start < stretch.end and stretch.start < each.end
  })
}

// The stretch that has this position, with its ends counted from the start of the list.
pub fn stretch_at(window: StretchWindow<Char>, position: Int) -> Stretch<Char>? {
  found = try window.stretches.first_where(each => each.start <= position - window.start < each.end)
  Stretch { ..found, start: window.start + found.start, end: window.start + found.end }
}

pub fn label_at(window: StretchWindow<Char>, position: Int) -> Char? {
  stretch_at(window, position)?.label
}

// These two take a stretch whose ends count from the start of the list.
pub fn is_cut_at_start(window: StretchWindow<Char>, stretch: Stretch<Char>, slack: Size) -> Bool {
  before = List.filled_by(stretch.start - window.start, at => label_at(window, window.start + at))
  window.start > 0 and before.size <= slack and before.all(label => label is none)
}

pub fn is_cut_at_end(
  size: Size,
  window: StretchWindow<Char>,
  stretch: Stretch<Char>,
  slack: Size,
) -> Bool {
  end = window.start + window.size
  after = List.filled_by(end - stretch.end, at => label_at(window, stretch.end + at))
  end < size and after.size <= slack and after.all(label => label is none)
}

// The window has two stretches with one label, which meet just before the item.
pub fn splits_at(window: StretchWindow<Char>, position: Int) -> Bool {
  stretch_at(window, position) is some(own)
    and own.start == position
    and label_at(window, position - 1) == own.label
}

// A fragment with the label is cut off just before the item, where it meets another window's
// stretch with that label. That window saw all of the fragment, and gave none of it the label. And
// no window found two such stretches meeting there.
pub fn is_seam(
  size: Size,
  windows: [StretchWindow<Char>],
  slack: Size,
  position: Int,
  label: Char,
) -> Bool {
  is_split = windows.any(each => splits_at(each, position) and label_at(each, position) == label)
  not is_split and windows.any(one => windows.any(other => {
    left = stretch_at(one, position - 1) else return false
    right = stretch_at(other, position) else return false
    (left.end, left.label, right.start, right.label) == (position, label, position, label)
      and ((is_cut_at_end(size, one, left, slack) and missed_all_of(other, left))
        or (is_cut_at_start(other, right, slack) and missed_all_of(one, right)))
  }))
}

fn missed_all_of(window: StretchWindow<Char>, stretch: Stretch<Char>) -> Bool {
  sees(window, stretch.start)
    and sees(window, stretch.end - 1)
    and versions_in(window, stretch).is_empty()
}

// The same window, with a label or none for each item.
pub fn by_item(window: StretchWindow<Char>) -> Window<Char?> {
  values = List.filled_by(window.size, offset => label_at(window, window.start + offset))
  Window { start: window.start, values, run: window.run }
}

// The longest runs of positions that pass a test.
pub fn spans_where(size: Size, is_marked: fn(Int) -> Bool) -> List<Span> {
  runs = List.filled_by(size, position => position).chunks_by(is_marked).map(run => run.list())
  runs.filter(run => is_marked(run[0])).map(run => Span { start: run[0], end: run[0] + run.size })
}
