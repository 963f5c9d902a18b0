// Draws windows at random. Stet's own generated lists are short and busy, so most tests draw whole
// scenes from a seed.
import random
import stitch { Span, Stretch, StretchWindow }
import ./plain_windows { seen_through }

pub data Scene { truth: List<Stretch<Char>>, windows: List<StretchWindow<Char>> }

pub fn random_stretches(edit rng: random.Rng, items: Size) -> List<Stretch<Char>> {
  var stretches = List<Stretch<Char>>(), start = rng.below(3)
  longest = 1 + rng.below(14)
  while start < items {
    end = min(start + 1 + rng.below(longest), items)
    stretches.push(Stretch { start, end, label: if rng.below(3) == 0 { 'B' } else { 'A' } })
    start = end + rng.below(3)
  }

  stretches
}

// The places of windows of `width` items that start every `stride`, up to the first that reaches
// the list's end. With `has_tail`, shorter ones follow that.
pub fn evenly_spaced(size: Size, width: Int, stride: Int, has_tail: Bool = false) -> List<Span> {
  var places = List<Span>()
  for start in 0..size by stride {
    places.push(Span { start, end: min(start + width, size) })
    if start + width >= size and not has_tail { break }
  }

  places
}

// The same windows in any order, with the first two repeated.
pub fn shuffled_with_repeats<T: Copy + Owned>(edit rng: random.Rng, windows: [T]) -> List<T> {
  var shuffled = windows.list() + windows.first_items(2).list()
  rng.shuffle(edit shuffled)
  shuffled
}

// Each window reports the truth, or with the given chance, stretches of its own.
pub fn random_scene(edit rng: random.Rng, size: Size, percent_wrong: Int) -> Scene {
  truth = random_stretches(edit rng, size)
  var windows = List<StretchWindow<Char>>()
  for run in 0..rng.below(9) {
    start = max(rng.below(size + 4) - 4, 0)
    end = min(start + rng.below(16), size)
    stretches = if rng.below(100) < percent_wrong {
      random_stretches(edit rng, end - start)
    } else {
      seen_through(truth, start, end)
    }

    windows.push(StretchWindow { start, size: end - start, stretches, run })
  }

  Scene { truth, windows }
}

// What an analysis makes of the items from `start` up to `end`, if it moves each end of a stretch
// by up to `error` items, and now and then misses a stretch or gets its label wrong.
fn sloppy_stretches(
  edit rng: random.Rng,
  truth: [Stretch<Char>],
  start: Int,
  end: Int,
  error: Size,
) -> List<Stretch<Char>> {
  var moved = List<Stretch<Char>>(), done = 0
  for index, stretch in truth {
    is_adjacent = index > 0 and truth[index - 1].end == stretch.start
    first = if is_adjacent {
      done
    } else {
      max(done, stretch.start + rng.below(2 * error + 1) - error)
    }

    done = max(first, stretch.end + rng.below(2 * error + 1) - error)
    match rng.below(12) {
      0 => {}
      1 => moved.push(Stretch { start: first, end: done, label: 'C' })
      else => moved.push(Stretch { start: first, end: done, label: stretch.label })
    }
  }

  seen_through(moved, start, end)
}

// The window, with a label of its own for one item.
pub fn relabeled(window: StretchWindow<Char>, offset: Int, label: Char) -> StretchWindow<Char> {
  after = seen_through(window.stretches, offset + 1, window.size).map(each => {
    Stretch { ..each, start: each.start + offset + 1, end: each.end + offset + 1 }
  })

  own: List<Stretch<Char>> = [Stretch { start: offset, end: offset + 1, label }]
  StretchWindow { ..window, stretches: seen_through(window.stretches, 0, offset) + own + after }
}

// Evenly spaced windows that mostly see the same stretches, but differ on their ends, and are often
// wrong in their outermost items. In half of the scenes, every item is in a stretch.
pub fn sloppy_windows(edit rng: random.Rng, size: Size) -> List<StretchWindow<Char>> {
  var truth = random_stretches(edit rng, size), windows = List<StretchWindow<Char>>()
  if rng.below(2) == 0 {
    for index in 1..truth.size { truth[index - 1].end = truth[index].start }
  }

  stride = 2 + rng.below(size / 3)
  length = stride + rng.below(size / 2)
  error = 1 + rng.below(2)
  for Span { start, end } in evenly_spaced(size, length, stride) {
    stretches = sloppy_stretches(edit rng, truth, start, end, error)
    var window = StretchWindow { start, size: end - start, stretches, run: windows.size }
    for offset in [0, end - start - 1] {
      if rng.below(3) == 0 {
        window = relabeled(window, offset, ['A', 'B', 'C'][rng.below(3)])
      }
    }

    windows.push(window)
  }

  windows
}
