// Values without distrust.
import random
import stitch { Cell, Window }
import ./helpers/scenes { shuffled_with_repeats }

test "each item comes from the window where it's most central" {
  windows = [
    Window { start: 0, values: [1, 1, 1, 1, 1, 1] },
    Window { start: 2, values: [2, 2, 1, 2, 2, 2] },
  ]

  cells = stitch.values(9, windows)
  expect cells[..4] == [:agreed(1), :agreed(1), :disputed(1), :disputed(1)]
  expect cells[4..] == [:agreed(1), :disputed(2), :agreed(2), :agreed(2), :uncovered]
  expect cells[5].value() == 2 and cells[8].value() is none
}

test "a tie goes to the longer window, then the earlier one, then the lower run" {
  short = Window<Text> { start: 0, values: ["short"] }
  early = Window<Text> { start: 0, values: List.filled(3, "early") }
  late = Window<Text> { start: 1, values: List.filled(3, "late") }
  rerun = Window<Text> { start: 1, values: List.filled(3, "rerun"), run: 1 }
  expect stitch.values(4, [short, early])[0] == :disputed("early")
  expect stitch.values(4, [rerun, late])[2] == :disputed("late")

  left = Window<Text> { start: 0, values: ["left", "left"] }
  right = Window<Text> { start: 1, values: ["right", "right"] }
  expect stitch.values(3, [right, left])[1] == :disputed("left")
}

test "an empty list, no windows and empty windows are all fine" {
  expect stitch.values(0, List<Window<Int>>()).is_empty()
  expect stitch.values(2, List<Window<Int>>()) == [:uncovered, :uncovered]
  expect stitch.values(1, [Window<Int> { start: each(0, 1), values: [] }]) == [:uncovered]
}

test "the caller says what counts as agreement" {
  windows = [Window { start: 0, values: [10, 10] }, Window { start: 0, values: [11, 20], run: 1 }]
  expect stitch.values(2, windows, agree: (a, b) => (a - b).abs() <= 1)
    == [:agreed(10), :disputed(10)]
}

test "`agree` is given the most central value first, and then each of the others" {
  windows = List.filled_by(3, run => Window { start: 0, values: [[10, 9, 11][run]], run })
  expect stitch.values(1, windows, agree: (a, b) => (a - b).abs() <= 1) == [:agreed(10)]
  expect stitch.values(1, windows, agree: (a, _) => a == 10) == [:agreed(10)]
  expect stitch.values(1, windows, agree: (_, b) => b != 11) == [:disputed(10)]
}

test "a NaN is disputed wherever windows overlap, and a repeat of its window is refused" {
  window = Window { start: 0, values: [0.0 / 0.0, 0.0 / 0.0] }
  expect stitch.values(3, [window, Window { ..window, start: 1 }]).map(cell => cell is :disputed(_))
    == [false, true, false]
  expect stitch.values(3, [window, window]) fails :conflicting_windows(0, 1)
}

test "windows that differ only in the sign of a zero count as a repeat" {
  windows = [Window { start: 0, values: [-0.0] }, Window { start: 0, values: [0.0] }]
  expect stitch.values(1, windows, all => all.map(each => 1.0 / each.value < 0.0))
    == [:agreed([true])]
}

data Undecided { position: Int }

test "a rule's failure reaches the caller" {
  windows = [Window { start: 0, values: [1, 1] }, Window { start: 1, values: [2, 2] }]
  expect stitch.values(3, windows, readings => {
    [only] = readings else fail Undecided { position: readings[0].position }
    only.value
  }) fails Undecided { position: 1 }
}

// Few colors and starts, so that generated windows often overlap, agree and tie.
type Color = red | green | blue
type Start = Int where 0 <= it <= 8

// Gives each window its own run, so that none conflict.
fn in_own_runs(drawn: [(Start, List<Color>)]) -> List<Window<Color>> {
  List.filled_by(drawn.size, run => Window { start: drawn[run].0, values: drawn[run].1, run })
}

fn size_that_fits(windows: [Window<Color>]) -> Size {
  (windows.map(window => window.start + window.values.size).max() else 0) + 1
}

// The plain version, which counts the items on each side of the position in every window.
fn plain_cell(windows: [Window<Color>], position: Int) -> Cell<Color> {
  var seen = List<((Int, Int, Int, Int), Color)>()
  for window in windows {
    for before, color in window.values {
      if window.start + before != position { continue }
      after = window.values[before + 1..].size
      seen.push(((min(before, after), max(before, after), -window.start, -window.run), color))
    }
  }

  (_, best) = seen.max_by(each_seen => each_seen.0) else return :uncovered
  if seen.all(each_seen => each_seen.1 == best) { :agreed(best) } else { :disputed(best) }
}

test "it matches the plain version, in any order" (drawn: List<(Start, List<Color>)>, seed: u64) {
  windows = in_own_runs(drawn)
  size = size_that_fits(windows)
  expected = List.filled_by(size, position => plain_cell(windows, position))
  expect stitch.values(size, windows) == expected

  readings = stitch.values(size, windows, all => all.list())
  var rng = random.new(seed)
  shuffled = shuffled_with_repeats(edit rng, windows)
  expect stitch.values(size, shuffled) == expected
  expect stitch.values(size, shuffled, all => all.list()) == readings
}
