import stitch { Place, Reading, Window }

// Readings of position 100, each from a window with this margin on both sides.
fn readings_of<T: Copy + Owned>(margins_and_values: [(Size, T)]) -> List<Reading<T>> {
  margins_and_values.map(((margin, value)) => {
    Reading { value, position: 100, window: Place { start: 100 - margin, end: 101 + margin } }
  })
}

test "two windows outvote a more central one" {
  windows = [
    Window { start: 0, values: ['a', 'a', 'b'] },
    Window { start: 1, values: ['a', 'c', 'd'] },
    Window { start: 2, values: ['b', 'd', 'd'] },
  ]

  expect stitch.values(5, windows)[2] == :disputed('c')
  expect stitch.values(5, windows, stitch.most_common)[2] == :disputed('b')
}

test "a tied vote goes to the most central reading" {
  expect stitch.most_common(readings_of([(4, 'a'), (3, 'b'), (2, 'c'), (1, 'c'), (0, 'b')])) == 'b'
}

test "a vote uses the caller's weights" {
  readings = readings_of([(5, 'a'), (1, 'b'), (0, 'b')])
  expect stitch.vote(readings, reading => reading.margin() + 1) == 'a'
  expect stitch.vote(readings, reading => if reading.value == 'a' { 0.5 } else { 0.3 }) == 'b'
}

type Color = red | green | blue

test "no value weighs more than a vote's winner" (first: (u8, Color), rest: List<(u8, Color)>) {
  readings =
    readings_of(([first].list() + rest).map(((margin, color)) => (Size(margin % 4), color)))
  totals = readings.map(reading => {
    readings.filter(other => other.value == reading.value).sum(other => other.margin())
  })

  heaviest =
    totals.find_where(total => totals.all(other => other <= total)) else panic("no readings")
  expect stitch.vote(readings, reading => reading.margin()) == readings[heaviest].value
}

test "a blend fades from one window to the next" {
  windows = [
    Window { start: 0, values: List.filled(6, 0.0) },
    Window { start: 3, values: List.filled(6, 8.0) },
  ]

  cells = stitch.values(9, windows, stitch.blend)
  expect cells[2..7] == [:agreed(0.0), :disputed(2.0), :disputed(4.0), :disputed(6.0), :agreed(8.0)]
}

test "a blend keeps a value that every window gave" (value: F64, first: u8, rest: List<u8>) {
  readings = readings_of(([first].list() + rest).map(margin => (Size(margin % 100), value)))
  blended = stitch.blend(readings)
  expect if value.is_nan() { blended.is_nan() } else { blended == value }
}

test "a blend doesn't overflow, or hide a NaN" {
  huge = F64.max_value()
  expect stitch.blend(readings_of([(9, huge), (9, -huge)])) == 0.0
  expect stitch.blend(readings_of([(9, 1.0), (0, 0.0 / 0.0)])).is_nan()
}
