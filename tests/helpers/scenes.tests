// Draws windows at random, and answers plain questions about them.
import random
import stitch { Distrust, JudgedStretches, Reading, Span, Stretch, StretchWindow, Widening, Window }
import ./plain_distrust { Trust, spans_where }

pub data Scene { truth: List<Stretch<Char>>, windows: List<StretchWindow<Char>> }

pub fn random_stretches(edit rng: random.Rng, items: Size) -> List<Stretch<Char>> {
  var stretches = List<Stretch<Char>>(), start = rng.below(3)
  longest = 1 + rng.below(14)
  while start < items {
    end = min(start + 1 + rng.below(longest), items)
    stretches.push(Stretch { start, end, label: if rng.below(3) == 0 { 'B' } else { 'A' } })
    start = end + rng.below(3)
  }

  stretches
}

// What a window sees of some stretches of the whole list.
pub fn seen_through(truth: [Stretch<Char>], start: Int, end: Int) -> List<Stretch<Char>> {
  truth.filter(each => max(each.start, start) < min(each.end, end)).map(each => {
    Stretch { ..each, start: max(each.start, start) - start, end: min(each.end, end) - start }
  })
}

// Each window reports the truth, or with the given chance, stretches of its own.
pub fn random_scene(edit rng: random.Rng, size: Size, percent_wrong: Int) -> Scene {
  truth = random_stretches(edit rng, size)
  var windows = List<StretchWindow<Char>>()
  for run in 0..rng.below(9) {
    start = max(rng.below(size + 4) - 4, 0)
    end = min(start + rng.below(16), size)
    stretches = if rng.below(100) < percent_wrong {
      random_stretches(edit rng, end - start)
    } else {
      seen_through(truth, start, end)
    }

    windows.push(StretchWindow { start, size: end - start, stretches, run })
  }

  Scene { truth, windows }
}

// What an analysis makes of the items from `start` up to `end`, if it moves each end of a stretch
// by up to `error` items, and now and then misses a stretch or gets its label wrong.
fn sloppy_stretches(
  edit rng: random.Rng,
  truth: [Stretch<Char>],
  start: Int,
  end: Int,
  error: Size,
) -> List<Stretch<Char>> {
  var moved = List<Stretch<Char>>(), done = 0
  for index, stretch in truth {
    is_adjacent = index > 0 and truth[index - 1].end == stretch.start
    first = if is_adjacent {
      done
    } else {
      max(done, stretch.start + rng.below(2 * error + 1) - error)
    }

    done = max(first, stretch.end + rng.below(2 * error + 1) - error)
    match rng.below(12) {
      0 => {}
      1 => moved.push(Stretch { start: first, end: done, label: 'C' })
      else => moved.push(Stretch { start: first, end: done, label: stretch.label })
    }
  }

  seen_through(moved, start, end)
}

// The window, with a label of its own for one item.
pub fn relabeled(window: StretchWindow<Char>, offset: Int, label: Char) -> StretchWindow<Char> {
  after = seen_through(window.stretches, offset + 1, window.size).map(each => {
    Stretch { ..each, start: each.start + offset + 1, end: each.end + offset + 1 }
  })

  own: List<Stretch<Char>> = [Stretch { start: offset, end: offset + 1, label }]
  StretchWindow { ..window, stretches: seen_through(window.stretches, 0, offset) + own + after }
}

// Evenly spaced windows that mostly see the same stretches, but differ on their ends, and are often
// wrong in their outermost items. In half of the scenes, every item is in a stretch.
pub fn sloppy_windows(edit rng: random.Rng, size: Size) -> List<StretchWindow<Char>> {
  var truth = random_stretches(edit rng, size), windows = List<StretchWindow<Char>>()
  if rng.below(2) == 0 {
    for index in 1..truth.size { truth[index - 1].end = truth[index].start }
  }

  stride = 2 + rng.below(size / 3)
  length = stride + rng.below(size / 2)
  error = 1 + rng.below(2)
  for start in 0..size by stride {
    end = min(start + length, size)
    stretches = sloppy_stretches(edit rng, truth, start, end, error)
    var window = StretchWindow { start, size: end - start, stretches, run: windows.size }
    for offset in [0, end - start - 1] {
      if rng.below(3) == 0 {
        window = relabeled(window, offset, ['A', 'B', 'C'][rng.below(3)])
      }
    }

    windows.push(window)
    if end == size { break }
  }

  windows
}

pub fn sees(window: StretchWindow<Char>, position: Int) -> Bool {
  window.start <= position < window.start + window.size
}

// The window's stretches, with their ends counted from the start of the list.
pub fn stretches_of(window: StretchWindow<Char>) -> List<Stretch<Char>> {
  window.stretches.map(each => {
    Stretch { ..each, start: window.start + each.start, end: window.start + each.end }
  })
}

// Those that overlap a stretch of the whole list, and have its label.
pub fn versions_in(window: StretchWindow<Char>, stretch: Stretch<Char>) -> List<Stretch<Char>> {
  stretches_of(window).filter(each => {
    each.label == stretch.label and each.start < stretch.end and stretch.start < each.end
  })
}

// The stretch that has this position, with its ends counted from the start of the list.
pub fn stretch_at(window: StretchWindow<Char>, position: Int) -> Stretch<Char>? {
  found = try window.stretches.first_where(each => each.start <= position - window.start < each.end)
  Stretch { ..found, start: window.start + found.start, end: window.start + found.end }
}

pub fn label_at(window: StretchWindow<Char>, position: Int) -> Char? {
  stretch_at(window, position)?.label
}

// These two take a stretch whose ends count from the start of the list.
pub fn is_cut_at_start(window: StretchWindow<Char>, stretch: Stretch<Char>, slack: Size) -> Bool {
  before = List.filled_by(stretch.start - window.start, at => label_at(window, window.start + at))
  window.start > 0 and before.size <= slack and before.all(label => label is none)
}

pub fn is_cut_at_end(
  size: Size,
  window: StretchWindow<Char>,
  stretch: Stretch<Char>,
  slack: Size,
) -> Bool {
  end = window.start + window.size
  after = List.filled_by(end - stretch.end, at => label_at(window, stretch.end + at))
  end < size and after.size <= slack and after.all(label => label is none)
}

// The window has two stretches with one label, which meet just before the item.
pub fn splits_at(window: StretchWindow<Char>, position: Int) -> Bool {
  stretch_at(window, position) is some(own)
    and own.start == position
    and label_at(window, position - 1) == own.label
}

// A fragment with the label is cut off just before the item, where it meets another window's
// stretch with that label. That window saw all of the fragment, and gave none of it the label. And
// no window found two such stretches meeting there.
pub fn is_seam(
  size: Size,
  windows: [StretchWindow<Char>],
  slack: Size,
  position: Int,
  label: Char,
) -> Bool {
  is_split = windows.any(each => splits_at(each, position) and label_at(each, position) == label)
  not is_split and windows.any(one => windows.any(other => {
    left = stretch_at(one, position - 1) else return false
    right = stretch_at(other, position) else return false
    (left.end, left.label, right.start, right.label) == (position, label, position, label)
      and ((is_cut_at_end(size, one, left, slack) and missed_all_of(other, left))
        or (is_cut_at_start(other, right, slack) and missed_all_of(one, right)))
  }))
}

fn missed_all_of(window: StretchWindow<Char>, stretch: Stretch<Char>) -> Bool {
  sees(window, stretch.start)
    and sees(window, stretch.end - 1)
    and versions_in(window, stretch).is_empty()
}

// The same window, with a label or none for each item.
pub fn by_item(window: StretchWindow<Char>) -> Window<Char?> {
  values = List.filled_by(window.size, offset => label_at(window, window.start + offset))
  Window { start: window.start, values, run: window.run }
}

// Rules that a caller might pass. The last changes its mind at every item, and sometimes asks for a
// label that no window gave.
pub type Rule = most_central | most_common | least_central | any_label | no_label | fickle

pub fn Rule.choose(self, readings: [Reading<Char?>]) -> Char? {
  match self {
    :most_central => stitch.most_central(readings)
    :most_common => stitch.most_common(readings)
    :least_central => readings[readings.size - 1].value
    :any_label => readings.filter_map(each => each.value).first()
    :no_label => none
    :fickle => ['A', 'B'].get(readings[0].position % 3)
  }
}

// What a caller can choose about a call.
pub data Options { rule: Rule, slack: Size }

// A third of the time, these are the defaults.
pub fn random_options(edit rng: random.Rng) -> Options {
  if rng.below(3) == 0 { return Options { rule: :most_central, slack: 0 } }
  Options { rule: Rule.all[rng.below(Rule.all.size)], slack: rng.below(4) }
}

pub fn Options.stitch(
  self,
  size: Size,
  windows: [StretchWindow<Char>],
  widening: Widening = Widening {},
) -> stitch.Stitched<Char> {
  stitch.stretches(size, windows, readings => @rule.choose(readings), @slack, widening)
}

pub fn Options.judge(
  self,
  size: Size,
  windows: [StretchWindow<Char>],
  distrust: Distrust,
  widening: Widening = Widening {},
) -> JudgedStretches<Char> {
  stitch.stretches_with_distrust(
    size,
    windows,
    distrust,
    all => @rule.choose(all),
    @slack,
    widening,
  )
}

pub fn span_of(window: StretchWindow<Char>) -> Span {
  Span { start: window.start, end: window.start + window.size }
}

// Each run of a window's items that aren't set aside, as a window of its own with the same `run`.
pub fn remaining_parts(
  size: Size,
  windows: [StretchWindow<Char>],
  distrust: Distrust,
) -> List<StretchWindow<Char>> {
  trust = Trust { size, windows: windows.map(span_of), distrust }
  windows.flat_map(window => {
    spans_where(size, at => trust.remains(span_of(window), at)).map(span => StretchWindow {
      start: span.start,
      size: span.end - span.start,
      stretches: seen_through(window.stretches, span.start - window.start, span.end - window.start),
      run: window.run,
    })
  })
}
