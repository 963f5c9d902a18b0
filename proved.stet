// The package's rules in a caller's terms. This file is only here for its proofs, and can't be
// imported.
import ./stitch {
  Cell, Distrust, JudgedStretches, JudgedValues, Reading, Stitched, Stretch, StretchWindow,
  Widening, Window, are_all_in, are_valid, are_valid_stretch_windows, have_same_items,
}

spec fn value_at(window: Window<Int>, position: Int) -> Int? {
  window.values.get(position - window.start)
}

// How many items the window has on the shorter side of the position. It's negative outside.
spec fn depth(window: Window<Int>, position: Int) -> Int {
  min(position - window.start, window.start + window.values.size - position - 1)
}

pub fn stitch_by_default(size: Size, windows: [Window<Int>]) -> List<Cell<Int>> {
  claim succeeds == are_valid(size, windows)
  claim if succeeds { result.size == size }

  // Every covered position gets a value, and no other does.
  claim if succeeds {
    every position, cell in result {
      (cell is :uncovered) == every window in windows { value_at(window, position) is none }
    }
  }

  // The value is from a window in which the position is as far from an edge as in any.
  claim if succeeds {
    every position, cell in result {
      if cell is :agreed(value) | :disputed(value) {
        any best in windows {
          value_at(best, position) == value
            and every other in windows { depth(other, position) <= depth(best, position) }
        }
      }
    }
  }

  // No disagreement is hidden, and none is made up.
  claim if succeeds {
    every position, cell in result {
      if cell is :agreed(value) | :disputed(value) {
        (cell is :disputed(_))
          == any window in windows { value_at(window, position) is some(other) and other != value }
      }
    }
  }

  stitch.values(size, windows)
}

// This rule returns all that it's given, so no other could tell the two orders apart either.
fn all_readings(readings: [Reading<Int>]) -> List<Reading<Int>> { readings.list() }

// The order of the windows never matters, and nor do repeats.
pub fn order_is_ignored(size: Size, a: [Window<Int>], b: [Window<Int>]) -> Bool {
  proved require have_same_items(a, b)

  claim succeeds == are_valid(size, a)
  claim if succeeds { result }

  from_a = stitch.values(size, a, all_readings)
  from_b = stitch.values(size, b, all_readings)
  prove every position in 0..size { from_a[position] == from_b[position] } by {
    prove every x: List<Reading<Int>> {
      every y: List<Reading<Int>> {
        if stitch.are_readings_at(position, x, a) and stitch.are_readings_at(position, y, b) {
          x == y
        }
      }
    } by {
      same_readings(size, position, x, a, y, b)
    }
  }

  from_a == from_b
}

proof fn same_readings(
  size: Size,
  position: Size,
  x: [Reading<Int>],
  a: [Window<Int>],
  y: [Reading<Int>],
  b: [Window<Int>],
) {
  require are_valid(size, a), have_same_items(a, b)
  require stitch.are_readings_at(position, x, a), stitch.are_readings_at(position, y, b)
  claim x == y

  same_members_sorted(x, y, (p, q) => p.window.rank(position) < q.window.rank(position))
}

// The claims on `stretches` are proved for the calls that the package makes. This one stands for
// every rule that has no effects and can't fail.
pub fn stitch_stretches(
  size: Size,
  windows: [StretchWindow<Int>],
  rule: pure fn([Reading<Int?>]) -> Int?,
  edge_slack: Size,
  widening: Widening,
) -> Stitched<Int> {
  stitch.stretches(size, windows, rule, edge_slack, widening)
}

// The stretch's positions count from the start of the list.
spec fn saw(window: StretchWindow<Int>, stretch: Stretch<Int>) -> Bool {
  any own in window.stretches {
    (window.start + own.start, window.start + own.end, own.label)
      == (stretch.start, stretch.end, stretch.label)
  }
}

// The simplest case of "reported once", with none of the package's own terms. If two windows both
// saw a stretch, it's a finding, and no other finding has any of its items.
pub fn stitch_two(
  size: Size,
  windows: [StretchWindow<Int>],
  stretch: ProofOnly<Stretch<Int>>,
  edge_slack: Size,
) -> Stitched<Int> {
  proved require windows.size == 2 and saw(windows[0], stretch) and saw(windows[1], stretch)

  claim succeeds == are_valid_stretch_windows(size, windows)
  claim if succeeds {
    any index, finding in result.findings {
      (finding.start, finding.end, finding.label) == (stretch.start, stretch.end, stretch.label)
        and every other_index, other in result.findings {
          other_index == index or other.end <= stretch.start or stretch.end <= other.start
        }
    }
  }

  stitch.stretches(size, windows, edge_slack: edge_slack)
}

// The order of the windows never matters to stretches either, and nor does the order of a window's
// own stretches, or any repeat.
pub fn order_of_stretches_is_ignored(
  size: Size,
  a: [StretchWindow<Int>],
  b: [StretchWindow<Int>],
  rule: pure fn([Reading<Int?>]) -> Int?,
  edge_slack: Size,
  widening: Widening,
) -> Bool {
  proved require are_all_in(a, b) and are_all_in(b, a)

  claim succeeds == are_valid_stretch_windows(size, a)
  claim if succeeds { result }

  proof stitch.pieces_ignore_order(size, a, b, edge_slack)
  stitch.stretches(size, a, rule, edge_slack, widening)
    == stitch.stretches(size, b, rule, edge_slack, widening)
}

// The window gave the position a value, and either is trusted on it, or no window is.
spec fn counts(
  window: Window<Int>,
  position: Int,
  windows: [Window<Int>],
  distrust: Distrust,
  size: Int,
) -> Bool {
  value_at(window, position) is not none
    and (is_trusted(window, position, distrust, size)
      or every other in windows { not is_trusted(other, position, distrust, size) })
}

spec fn is_trusted(window: Window<Int>, position: Int, distrust: Distrust, size: Int) -> Bool {
  distrust.spares(position, window.start, window.start + window.values.size, size)
}

pub fn distrust_by_default(
  size: Size,
  windows: [Window<Int>],
  distrust: Distrust,
) -> JudgedValues<Int> {
  claim succeeds == are_valid(size, windows)
  claim if succeeds { result.cells.size == size }

  // Every covered position gets a value, whatever is distrusted, and no other does.
  claim if succeeds {
    every position, cell in result.cells {
      (cell is :uncovered) == every window in windows { value_at(window, position) is none }
    }
  }

  // The value is from the most central of the windows that count, by their real edges.
  claim if succeeds {
    every position, cell in result.cells {
      if cell is :agreed(value) | :disputed(value) {
        any best in windows {
          counts(best, position, windows, distrust, size)
            and value_at(best, position) == value
            and every other in windows {
              if counts(other, position, windows, distrust, size) {
                depth(other, position) <= depth(best, position)
              }
            }
        }
      }
    }
  }

  // It's disputed just if a window that counts gave another value.
  claim if succeeds {
    every position, cell in result.cells {
      if cell is :agreed(value) | :disputed(value) {
        (cell is :disputed(_)) == any window in windows {
          counts(window, position, windows, distrust, size) and value_at(window, position) != value
        }
      }
    }
  }

  // No disagreement is hidden: it's overruled just if only the other windows did.
  claim if succeeds {
    every position, cell in result.cells {
      stitch.is_marked(position, result.overruled)
        == (cell is :agreed(value) and any window in windows {
          value_at(window, position) is some(other) and other != value
        })
    }
  }

  stitch.values_with_distrust(size, windows, distrust)
}

// Each of `a`'s windows is in `b`, though perhaps with other values for the items that are set
// aside.
spec fn are_all_kept_in(a: [Window<Int>], b: [Window<Int>], distrust: Distrust, size: Int) -> Bool {
  every one in a {
    any other in b {
      (one.start, one.values.size, one.run) == (other.start, other.values.size, other.run)
        and every position in 0..size {
          if counts(one, position, a, distrust, size) {
            value_at(one, position) == value_at(other, position)
          }
        }
    }
  }
}

// Neither the order of the windows, nor repeats, nor what's set aside changes what a rule is given.
pub fn set_aside_values_are_ignored(
  size: Size,
  a: [Window<Int>],
  b: [Window<Int>],
  distrust: Distrust,
) -> (JudgedValues<List<Reading<Int>>>, JudgedValues<List<Reading<Int>>>) {
  proved require are_all_kept_in(a, b, distrust, size) and are_all_kept_in(b, a, distrust, size)

  claim succeeds == (are_valid(size, a) and are_valid(size, b))
  claim if succeeds {
    result.0.cells == result.1.cells and result.0.doubtful == result.1.doubtful
  }

  // Only what's set aside can change what's overruled.
  claim if succeeds and have_same_items(a, b) { result.0.overruled == result.1.overruled }

  from_a = stitch.values_with_distrust(size, a, distrust, all_readings)
  from_b = stitch.values_with_distrust(size, b, distrust, all_readings)
  prove every position in 0..size { from_a.cells[position] == from_b.cells[position] } by {
    prove every x: List<Reading<Int>> {
      every y: List<Reading<Int>> {
        if stitch.are_remaining_at(position, x, a, distrust, size)
            and stitch.are_remaining_at(position, y, b, distrust, size) {
          x == y
        }
      }
    } by {
      same_remaining(size, position, x, a, y, b, distrust)
    }
  }

  proof stitch.runs_are_equal(from_a.doubtful, from_b.doubtful, size)
  prove if have_same_items(a, b) { from_a.overruled == from_b.overruled } by {
    prove every position in 0..size {
      stitch.is_marked(position, from_a.overruled) == stitch.is_marked(position, from_b.overruled)
    } by {
      prove every x: List<Reading<Int>> {
        every y: List<Reading<Int>> {
          if stitch.are_readings_at(position, x, a) and stitch.are_readings_at(position, y, b) {
            x == y
          }
        }
      } by {
        same_readings(size, position, x, a, y, b)
      }
    }

    stitch.runs_are_equal(from_a.overruled, from_b.overruled, size)
  }

  (from_a, from_b)
}

proof fn same_remaining(
  size: Size,
  position: Size,
  x: [Reading<Int>],
  a: [Window<Int>],
  y: [Reading<Int>],
  b: [Window<Int>],
  distrust: Distrust,
) {
  require are_valid(size, a), are_valid(size, b), position < size
  require are_all_kept_in(a, b, distrust, size), are_all_kept_in(b, a, distrust, size)
  require stitch.are_remaining_at(position, x, a, distrust, size),
    stitch.are_remaining_at(position, y, b, distrust, size)
  claim x == y

  same_members_sorted(x, y, (p, q) => p.window.rank(position) < q.window.rank(position))
}

// With the layout, an analysis that's right about every trusted item gives back the truth.
pub fn layout_gives_true_values(
  truth: [Int],
  width: Int,
  shared_items: Int,
  windows: [Window<Int>],
  distrust: Distrust,
) -> (List<stitch.Span>, JudgedValues<Int>) {
  proved require every window in windows {
    every position in 0..truth.size {
      if is_trusted(window, position, distrust, truth.size) {
        value_at(window, position) == truth[position]
      }
    }
  }

  claim (fails stitch.LayoutProblem) or succeeds == are_valid(truth.size, windows)
  claim if succeeds and are_laid_out(windows, result.0) {
    result.1.cells.size == truth.size
      and result.1.doubtful.is_empty()
      and every position, cell in result.1.cells { cell == :agreed(truth[position]) }
  }

  spans = stitch.layout(truth.size, width, distrust, shared_items)
  judged = stitch.values_with_distrust(truth.size, windows, distrust)
  prove if are_laid_out(windows, spans) {
    every position in 0..truth.size {
      any window in windows { is_trusted(window, position, distrust, truth.size) }
    }
  }

  prove if judged.doubtful.first() is some(span) { stitch.is_marked(span.start, judged.doubtful) }
  (spans, judged)
}

spec fn are_laid_out(windows: [Window<Int>], spans: [stitch.Span]) -> Bool {
  every span in spans {
    any window in windows {
      (window.start, window.start + window.values.size) == (span.start, span.end)
    }
  }
}

// What's set aside only changes what's overruled. Like `stitch_stretches`, this stands for every
// rule that has no effects and can't fail.
pub fn set_aside_stretches_are_ignored(
  size: Size,
  a: [StretchWindow<Int>],
  b: [StretchWindow<Int>],
  distrust: Distrust,
  rule: pure fn([Reading<Int?>]) -> Int?,
  edge_slack: Size,
  widening: Widening,
) -> (JudgedStretches<Int>, JudgedStretches<Int>) {
  proved require stitch.are_all_alike_in(a, b, distrust, size)
  proved require stitch.are_all_alike_in(b, a, distrust, size)

  claim succeeds == (are_valid_stretch_windows(size, a) and are_valid_stretch_windows(size, b))
  claim if succeeds { result.0.findings == result.1.findings }
  claim if succeeds { result.0.disputed == result.1.disputed }
  claim if succeeds { result.0.doubtful == result.1.doubtful }
  claim if succeeds { result.0.uncovered == result.1.uncovered }

  narrow_a = stitch.stretches_with_distrust(size, a, distrust, rule, edge_slack)
  narrow_b = stitch.stretches_with_distrust(size, b, distrust, rule, edge_slack)
  proof stitch.remains_are_alike(size, a, b, distrust, edge_slack)
  proof stitch.runs_are_equal(narrow_a.uncovered, narrow_b.uncovered, size)
  prove narrow_a.findings == narrow_b.findings

  from_a = stitch.stretches_with_distrust(size, a, distrust, rule, edge_slack, widening)
  from_b = stitch.stretches_with_distrust(size, b, distrust, rule, edge_slack, widening)
  proof stitch.judging_keeps_widening(from_a, narrow_a, widening, size)
  proof stitch.judging_keeps_widening(from_b, narrow_b, widening, size)
  proof stitch.are_widened_alike(from_a, narrow_a, from_b, narrow_b, widening, size)
  (from_a, from_b)
}

// The order of the windows doesn't even change that, and nor do repeats.
pub fn order_is_ignored_with_distrust(
  size: Size,
  a: [StretchWindow<Int>],
  b: [StretchWindow<Int>],
  distrust: Distrust,
  rule: pure fn([Reading<Int?>]) -> Int?,
  edge_slack: Size,
  widening: Widening,
) -> Bool {
  proved require are_all_in(a, b) and are_all_in(b, a)

  claim succeeds == are_valid_stretch_windows(size, a)
  claim if succeeds { result }

  proof stitch.pieces_ignore_order(size, a, b, 0)
  (from_a, from_b) =
    set_aside_stretches_are_ignored(size, a, b, distrust, rule, edge_slack, widening)
  proof stitch.runs_are_equal(from_a.overruled, from_b.overruled, size)
  from_a == from_b
}

// Returns the answer without widening, and then with it. Like `stitch_stretches`, this and the next
// stand for every rule that has no effects and can't fail.
pub fn widening_only_moves_ends(
  size: Size,
  windows: [StretchWindow<Int>],
  rule: pure fn([Reading<Int?>]) -> Int?,
  edge_slack: Size,
  widening: Widening,
) -> (Stitched<Int>, Stitched<Int>) {
  claim succeeds == are_valid_stretch_windows(size, windows)
  claim if succeeds { result.1.is_widened_from(result.0, widening, size) }
  claim if succeeds and (widening.before, widening.after) == (0, 0) { result.0 == result.1 }

  narrow = stitch.stretches(size, windows, rule, edge_slack)
  (narrow, stitch.stretches(size, windows, rule, edge_slack, widening))
}

pub fn widening_only_moves_ends_with_distrust(
  size: Size,
  windows: [StretchWindow<Int>],
  distrust: Distrust,
  rule: pure fn([Reading<Int?>]) -> Int?,
  edge_slack: Size,
  widening: Widening,
) -> (JudgedStretches<Int>, JudgedStretches<Int>) {
  claim succeeds == are_valid_stretch_windows(size, windows)
  claim if succeeds { result.1.is_widened_from(result.0, widening, size) }
  claim if succeeds and (widening.before, widening.after) == (0, 0) { result.0 == result.1 }

  narrow = stitch.stretches_with_distrust(size, windows, distrust, rule, edge_slack)
  wide = stitch.stretches_with_distrust(size, windows, distrust, rule, edge_slack, widening)
  proof stitch.judging_keeps_widening(wide, narrow, widening, size)
  (narrow, wide)
}
