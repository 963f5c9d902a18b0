// Stitches windows that have one value for each item.

part of stitch

// `values[0]` is for the item at `start`. Set `run` only if the same items were analyzed more than
// once, and each analysis should count.
pub data Window<T> { start: Int, values: List<T>, run: Int = 0 }

// The result for one position. It's disputed if the windows that cover it disagree.
pub type Cell<T> = uncovered | agreed(T) | disputed(T)

// Returns none if the position is uncovered.
pub fn Cell.value(self) -> read T? {
  match self {
    :uncovered => none
    :agreed(value) | :disputed(value) => value
  }
}

// Returns a cell for each of the list's `size` items.
//
// `rule` makes a covered position's value from its readings, which come most central first. The
// position is disputed if `agree` is false of the first reading's value and any other.
pub fn values<T: Equal + Copy + Owned, R: Owned, E>(
  size: Size,
  windows: [Window<T>],
  rule: fn([Reading<T>]) -> R fails E = most_central,
  agree: fn(T, T) -> Bool = are_equal,
) -> List<Cell<R>> fails Problem | E {
  var places = List<Place>()
  for index, window in windows {
    place = place_in_list(size, window.start, window.values.size, window.run)
    places.push(place else fail Problem.window_outside_list(index))
  }

  order = distinct_in_order(places, (a, b) => windows[a].values == windows[b].values)
  var sweep = Sweep(order.map(index => Span { start: places[index].start, end: places[index].end }))
  var cells = List<Cell<R>>(), readings = List<Reading<T>>()
  cells.reserve(size)
  for position in 0..size {
    sweep.move_to(position)
    readings.clear()
    for covering in sweep.covering {
      window = places[order[covering]]
      value = windows[order[covering]].values[position - window.start]
      readings.push(Reading { value, position, window })
    }

    readings.sort_by(reading => reading.window.rank(position))
    cells.push(settle(readings, rule, agree))
  }

  cells
}

fn settle<T, R, E>(
  readings: [Reading<T>],
  rule: fn([Reading<T>]) -> R fails E,
  agree: fn(T, T) -> Bool,
) -> Cell<R> fails E {
  if readings.is_empty() { return :uncovered }
  value = rule(readings)
  is_agreed = readings[1..].all(other => agree(readings[0].value, other.value))
  if is_agreed { :agreed(value) } else { :disputed(value) }
}

// The default test of whether two windows agree.
pub fn are_equal<T: Equal>(a: T, b: T) -> Bool { a == b }
