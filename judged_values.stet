// Stitches windows that have one value for each item, and whose ends are distrusted.

part of stitch

// The spans of each list are in order, and never overlap or touch.
pub data JudgedValues<T> {
  cells: List<Cell<T>>,
  // What no window is trusted on, and so was settled from distrusted readings.
  doubtful: List<Span>,
  // What would be disputed with nothing distrusted, and now isn't.
  overruled: List<Span>,
}

// Like `values`, but a distrusted reading is set aside if its position has a trusted one.
//
// `rule` is given only the readings that remain. `agree` may be given the others too, to find
// what's overruled.
pub fn values_with_distrust<T: Equal + Copy + Owned, R: Owned, E>(
  size: Size,
  windows: [Window<T>],
  distrust: Distrust,
  rule: fn([Reading<T>]) -> R fails E = most_central,
  agree: fn(T, T) -> Bool = are_equal,
) -> JudgedValues<R> fails Problem | E {
  distinct = distinct_windows(size, windows)
  var sweep = Sweep(distinct.map(index => windows[index].span()))
  var cells = List<Cell<R>>(), doubtful = List<Span>(), overruled = List<Span>()
  cells.reserve(size)
  for position in 0..size {
    sweep.move_to(position)
    var readings = sweep.covering.map(index => windows[distinct[index]].reading_at(position))
    readings.sort_by(reading => reading.window.rank(position))
    var was_disputed = false
    if readings.any(reading => not distrust.trusts(reading.window, position, size)) {
      if readings.any(reading => distrust.trusts(reading.window, position, size)) {
        was_disputed = not are_agreed(readings, agree)
        readings.retain(reading => distrust.trusts(reading.window, position, size))
      } else {
        add_position(edit doubtful, position)
      }
    }

    cell = settle(readings, rule, agree)
    if was_disputed and cell is :agreed(_) { add_position(edit overruled, position) }
    cells.push(cell)
  }

  JudgedValues { cells, doubtful, overruled }
}
