// What each call refuses, and how it says so.
import random
import stitch { Distrust, Problem, Stretch, StretchWindow, Window }
import ./helpers/options { random_distrust }
import ./helpers/pictures { two_and_two, window_of, windows_of }

test "a window that isn't inside the list is refused" {
  inside = Window { start: 0, values: [1, 2] }
  outside = Window { start: each(-1, 3, Int.max_value(), Int.min_value()), values: [1, 2] }
  expect stitch.values(4, [inside, outside]) fails :window_outside_list(1)
}

test "a window that arrives twice counts once, and is refused if it has changed" {
  window = Window { start: 0, values: [1, 2] }
  changed = Window { start: 0, values: [1, 3] }
  expect stitch.values(2, [window, window], readings => readings.size) == [:agreed(1), :agreed(1)]
  expect stitch.values(2, [window, window, changed]) fails :conflicting_windows(0, 2)
}

test "a window of stretches that isn't inside the list is refused" {
  (start, items) = each((-1, 2), (3, 2), (2, -1), (1, Int.max_value()), (Int.max_value(), 1))
  window = StretchWindow<Char> { start, size: items, stretches: [] }
  expect stitch.stretches(4, [window]) fails :window_outside_list(0)
}

test "two windows at one place are refused if their stretches differ" {
  window = window_of("Aa.Bb")
  expect stitch.stretches(5, [window, window_of("Aa.B.")]) fails :conflicting_windows(0, 1)
}

test "two windows at one place are refused, in either order, however little they differ" {
  one = window_of(".Aaaa.....")
  other = window_of(each(".Aaa......", "..Aaa.....", "..Aaaa....", ".Bbbb.....", ".AaAa....."))
  windows = each([one, other], [other, one])
  expect stitch.stretches(10, windows) fails :conflicting_windows(0, 1)
}

// Stitches two windows, the second of which has four items, with a stretch at 0..2 and this one.
fn stitch_with(start: Int, end: Int) {
  var window = window_of("  Aa..")
  window.stretches.push(Stretch { start, end, label: 'B' })
  _ = stitch.stretches(9, [window_of("..."), window])
}

test "a stretch that's outside its window, empty or overlapping is refused" {
  expect stitch_with(3, each(5, Int.max_value())) fails :stretch_outside_window(1, 1)
  expect stitch_with(each(-1, Int.min_value()), 0) fails :stretch_outside_window(1, 1)
  expect stitch_with(3, each(3, 2)) fails :empty_stretch(1, 1)
  expect stitch_with(each(0, 1), 2) fails :overlapping_stretches(1, 0, 1)
}

test "a window of values is refused even if the trouble is in items that would be set aside" {
  one_and_one = Distrust { first: 1, last: 1 }
  var windows: List<Window<F64>> = [
    Window { start: 0, values: [1.0, 1.0, 1.0, 1.0, 1.0, 9.0] },
    Window { start: 2, values: [9.0, 1.0, 3.0, 3.0, 3.0, 3.0] },
  ]

  windows.push(Window { start: 0, values: [1.0, 1.0, 1.0, 1.0, 1.0, 8.0] })
  expect stitch.values_with_distrust(8, windows, one_and_one) fails :conflicting_windows(0, 2)
  expect stitch.values_with_distrust(7, windows, one_and_one) fails :window_outside_list(1)
}

test "a window of stretches is refused even if the trouble is in items that would be set aside" {
  var windows = [window_of("..AaaaaB"), window_of("   Aaaaaaa..")].list()
  expect stitch.stretches_with_distrust(
    12,
    windows + [window_of("..AaaaaC")],
    two_and_two,
  ) fails :conflicting_windows(0, 2)

  windows[0].stretches.push(Stretch { start: 7, end: 8, label: 'C' })
  expect stitch.stretches_with_distrust(12, windows, two_and_two) fails :overlapping_stretches(
    0,
    1,
    2,
  )
}

test "a layout with a step below 1 is refused, whatever the list's size" {
  items = each(20, 3, 0)
  expect stitch.layout(items, each(5, 0, Int.min_value()), two_and_two) fails :step_below_one
  expect stitch.layout(items, 10, two_and_two, each(6, Int.max_value())) fails :step_below_one
}

test "a layout is refused unless neighbors share an item" {
  expect stitch.layout(20, 10, two_and_two, each(0, -1, Int.min_value())) fails :nothing_shared
}

const size = 5

// Usually inside `0..items`, but now and then empty, backward or a little outside.
fn random_range(edit rng: random.Rng, items: Int) -> (Int, Int) {
  if items <= 0 or rng.below(12) == 0 { return (rng.below(size + 2) - 1, rng.below(size + 2)) }
  start = rng.below(items)
  (start, start + 1 + rng.below(items - start))
}

// Many of the windows share a place, so that they repeat or conflict.
fn random_windows(edit rng: random.Rng) -> List<StretchWindow<Int>> {
  var windows = List<StretchWindow<Int>>(), place = (0, size)
  for _ in 0..1 + rng.below(3) {
    if rng.below(3) == 0 { place = random_range(edit rng, size) }
    var stretches = List<Stretch<Int>>()
    for _ in 0..rng.below(3) {
      (start, end) = random_range(edit rng, place.1 - place.0)
      stretches.push(Stretch { start, end, label: rng.below(2) })
    }

    run = Int(rng.below(4) == 0)
    windows.push(StretchWindow { start: place.0, size: place.1 - place.0, stretches, run })
  }

  windows
}

// Every problem that the windows have, any of which may be the one that's reported.
fn problems_of(windows: [StretchWindow<Int>]) -> List<Problem> {
  var problems = List<Problem>()
  for index, window in windows {
    if not (0 <= window.start <= window.start + window.size <= size) {
      problems.push(:window_outside_list(index))
    }

    for at, stretch in window.stretches {
      if stretch.start >= stretch.end { problems.push(:empty_stretch(index, at)) }
      if stretch.start < 0 or stretch.end > window.size {
        problems.push(:stretch_outside_window(index, at))
      }

      for other_at, other in window.stretches {
        if other != stretch and max(stretch.start, other.start) < min(stretch.end, other.end) {
          problems.push(:overlapping_stretches(index, at, other_at))
        }
      }
    }

    for other_index, other in windows {
      if (window.start, window.size, window.run) == (other.start, other.size, other.run)
          and Set.of(window.stretches) != Set.of(other.stretches) {
        problems.push(:conflicting_windows(index, other_index))
      }
    }
  }

  problems
}

fn refusal_of(windows: [StretchWindow<Int>]) -> Problem? {
  _ = stitch.stretches(size, windows) catch problem { return problem }
  none
}

test "stretches are refused just when there's a problem, and it's named" (seed: u64) {
  var rng = random.new(seed)
  for _ in 0..100 {
    windows = random_windows(edit rng)
    problems = problems_of(windows)
    expect if refusal_of(windows) is some(named) {
      problems.has(named)
    } else {
      problems.is_empty()
    }
  }
}

fn refusal_with(distrust: Distrust, windows: [StretchWindow<Int>]) -> Problem? {
  _ = stitch.stretches_with_distrust(size, windows, distrust) catch problem { return problem }
  none
}

test "distrust doesn't change what's refused, or why" (seed: u64) {
  var rng = random.new(seed)
  for _ in 0..100 {
    windows = random_windows(edit rng)
    expect refusal_with(random_distrust(edit rng), windows) == refusal_of(windows)
  }
}

test "a refusal's text names the trouble" {
  expect stitch.stretches(10, windows_of(["....", "      ......"])) fails outside
    and "{outside}" == "window 1 isn't inside the list"

  var windows = windows_of(["....", "    Aaa..."])
  windows[1].stretches.push(Stretch { start: 2, end: 5, label: 'B' })
  expect stitch.stretches(10, windows) fails overlap
    and "{overlap}" == "stretches 0 and 1 of window 1 overlap"

  expect stitch.layout(20, 5, two_and_two) fails narrow
    and "{narrow}" == "a window has to be wider than its distrusted and shared items together"
}
