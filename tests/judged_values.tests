// Values with distrust.
import random
import stitch { Cell, Distrust, JudgedValues, Reading, Span, Window }
import ./helpers/options { random_distrust }
import ./helpers/pictures { text_of }
import ./helpers/plain_distrust { Trust }
import ./helpers/plain_windows { spans_where }
import ./helpers/scenes { shuffled_with_repeats }

const one_and_one = Distrust { first: 1, last: 1 }

fn values_of<T: Copy + Owned>(judged: JudgedValues<T>) -> List<T> {
  judged.cells.filter_map(cell => cell.value())
}

// The disputed, doubtful and overruled positions.
fn marks_of<T>(judged: JudgedValues<T>) -> (Text, Text, Text) {
  disputed = spans_where(judged.cells.size, position => judged.cells[position] is :disputed(_))
  (text_of(disputed), text_of(judged.doubtful), text_of(judged.overruled))
}

fn wrong_at_their_ends() -> List<Window<F64>> {
  [
    Window { start: 0, values: [1.0, 1.0, 1.0, 1.0, 1.0, 9.0] },
    Window { start: 2, values: [9.0, 1.0, 3.0, 3.0, 3.0, 3.0] },
  ]
}

test "a distrusted reading that disagrees is overruled, and isn't blended in" {
  central = stitch.values_with_distrust(8, wrong_at_their_ends(), one_and_one)
  expect values_of(central) == [1.0, 1.0, 1.0, 1.0, 3.0, 3.0, 3.0, 3.0]
  expect marks_of(central) == ("4..5", "", "2..3 5..6")

  blended = stitch.values_with_distrust(8, wrong_at_their_ends(), one_and_one, stitch.blend)
  expect values_of(blended).map(value => value.to_fixed(9))
    == [1.0, 1.0, 1.0, 1.0, 2.2, 3.0, 3.0, 3.0].map(value => value.to_fixed(9))
  expect marks_of(blended) == marks_of(central)
}

test "a position with only distrusted readings keeps them all, and is doubtful" {
  windows = [
    Window { start: 0, values: List.filled(5, 1) },
    Window { start: 3, values: List.filled(6, 2) },
  ]

  judged = stitch.values_with_distrust(10, windows, Distrust { first: 2, last: 2 })
  expect values_of(judged) == [1, 1, 1, 1, 2, 2, 2, 2, 2] and judged.cells[9] is :uncovered
  expect marks_of(judged) == ("3..5", "3..5 7..9", "")
}

test "a trusted reading wins over a more central one" {
  windows = [
    Window { start: 0, values: List.filled(6, 1) },
    Window { start: 2, values: List.filled(7, 2) },
  ]

  judged = stitch.values_with_distrust(9, windows, Distrust { first: 4 })
  expect values_of(judged) == [1, 1, 1, 1, 1, 1, 2, 2, 2]
  expect marks_of(judged) == ("", "", "2..6")
}

test "a count may be larger than any window, but doesn't apply at an end of the list" {
  huge = Distrust { first: 1 << 56, last: 1 << 56 }
  expect marks_of(stitch.values_with_distrust(8, wrong_at_their_ends(), huge))
    == ("2..3 4..6", "0..8", "")
  expect marks_of(stitch.values_with_distrust(6, wrong_at_their_ends()[..1], huge)) == ("", "", "")
}

test "the caller's idea of agreement also decides what's overruled" {
  judged = stitch.values_with_distrust(
    8,
    wrong_at_their_ends(),
    one_and_one,
    agree: (a, b) => (a - b).abs() <= 6.0,
  )

  expect marks_of(judged) == ("", "", "2..3")
}

data Unwanted {}

test "a rule can't fail on a reading that's set aside" {
  expect stitch.values_with_distrust(8, wrong_at_their_ends(), one_and_one, readings => {
    if readings.any(reading => reading.value == 9.0) { fail Unwanted {} }
    0
  }) succeeds
}

const size = 16

fn random_windows(edit rng: random.Rng) -> List<Window<Int>> {
  List.filled_by(rng.below(7), run => {
    start = max(rng.below(size + 3) - 3, 0)
    values = List.filled_by(min(rng.below(13), size - start), _ => rng.below(3))
    Window { start, values, run }
  })
}

fn span_of(window: Window<Int>) -> Span {
  Span { start: window.start, end: window.start + window.values.size }
}

// Works from all the readings that a rule is given without distrust.
fn plain_version(windows: [Window<Int>], distrust: Distrust) -> JudgedValues<List<Reading<Int>>> {
  trust = Trust { size, windows: windows.map(span_of), distrust }
  before = stitch.values(size, windows, all => all.list())
  cells: List<Cell<List<Reading<Int>>>> = before.map(cell => {
    all = cell.value() else return :uncovered
    left = all.filter(reading => {
      trust.remains(Span { start: reading.window.start, end: reading.window.end }, reading.position)
    })

    if left.all(each => each.value == left[0].value) { :agreed(left) } else { :disputed(left) }
  })

  JudgedValues {
    cells,
    doubtful: spans_where(size, at => trust.is_doubtful(at)),
    overruled: spans_where(size, at => before[at] is :disputed(_) and cells[at] is :agreed(_)),
  }
}

test "readings and marks match the plain version, in any order and with repeats" (seed: u64) {
  var rng = random.new(seed)
  for _ in 0..40 {
    windows = random_windows(edit rng)
    distrust = random_distrust(edit rng)
    shuffled = shuffled_with_repeats(edit rng, windows)
    expect stitch.values_with_distrust(size, shuffled, distrust, all => all.list())
      == plain_version(windows, distrust)
  }
}

test "with both counts 0, the values are those without distrust" (seed: u64) {
  var rng = random.new(seed)
  windows = random_windows(edit rng)
  expect stitch.values_with_distrust(size, windows, Distrust {})
    == JudgedValues { cells: stitch.values(size, windows), doubtful: [], overruled: [] }
}

test "the layout gives back the true values, whatever the distrusted items say" {
  distrust = Distrust { first: each(0..3), last: each(0..3) }
  shared_items = each(1, 2)
  width = distrust.first + distrust.last + shared_items + each(1, 2, 5)
  for items in 0..20 {
    trust = Trust {
      size: items,
      windows: stitch.layout(items, width, distrust, shared_items),
      distrust,
    }

    windows = trust.windows.map(span => {
      values = List.filled_by(span.end - span.start, offset => {
        if trust.is_trusted(span, span.start + offset) { span.start + offset } else { -1 }
      })

      Window { start: span.start, values }
    })

    judged = stitch.values_with_distrust(items, windows, distrust)
    expect judged.cells == List.filled_by(items, position => Cell.agreed(position))
    expect judged.doubtful.is_empty()
  }
}
