// Stitches windows that have one value for each item.

part of stitch

// `values[0]` is for the item at `start`. Set `run` only if the same items were analyzed more than
// once, and each analysis should count.
pub data Window<T> { start: Int, values: List<T>, run: Int = 0 }

// The result for one position. It's disputed if the windows that cover it disagree.
pub type Cell<T> = uncovered | agreed(T) | disputed(T)

// Returns none if the position is uncovered.
pub fn Cell.value(self) -> read T? {
  match self {
    :uncovered => none
    :agreed(value) | :disputed(value) => value
  }
}

// Returns a cell for each of the list's `size` items.
//
// `rule` makes a covered position's value from its readings, which come most central first. The
// position is disputed if `agree` is false of the first reading's value and any other.
pub fn values<T: Equal + Copy + Owned, R: Owned, E>(
  size: Size,
  windows: [Window<T>],
  rule: fn([Reading<T>]) -> R fails E = most_central,
  agree: fn(T, T) -> Bool = are_equal,
) -> List<Cell<R>> fails Problem | E {
  claim (fails Problem) == not are_valid(size, windows)
  claim if succeeds { result.size == size }

  // Each cell is settled from the readings of its position, and from nothing else.
  claim if succeeds {
    every position, cell in result {
      any readings: List<Reading<T>> {
        are_readings_at(position, readings, windows)
          and settle(readings, rule, agree) returns expected
          and identical(cell, expected)
      }
    }
  }

  var reader = Reader(size, windows)
  var cells = List<Cell<R>>(), readings = List<Reading<T>>()
  cells.reserve(size)
  for position in 0..size {
    reader.gather(position, edit readings)
    cells.push(settle(readings, rule, agree))
  }

  cells
}

// Goes along the list, and gathers each position's readings. The sweep has a span for each of the
// windows that `distinct` names.
type Reader<T> { windows: [Window<T>], distinct: List<Int>, sweep: Sweep }
  claim are_one_for_each_place(@distinct, @windows)
  claim @sweep.spans.size == @distinct.size and every at, span in @sweep.spans {
    window = @windows[@distinct[at]]
    (span.start, span.end) == (window.start, window.start + window.values.size)
  }

fn Reader.new<T: Equal>(size: Size, windows: [Window<T>]) -> Reader<T> {
  claim succeeds == are_valid(size, windows)
  claim if succeeds {
    identical(result.windows, windows) and result.sweep.position == 0
  }

  distinct = distinct_windows(size, windows)
  sweep = Sweep(distinct.map(index => windows[index].span()))
  Reader { windows, distinct, sweep }
}

// Fills `readings` with the position's, most central first. Positions have to come in order.
inline fn Reader.gather<T: Copy + Owned>(
  edit self,
  position: Size,
  edit readings: List<Reading<T>>,
) {
  claim identical(@windows, old @windows) and are_readings_at(position, readings, @windows)

  @sweep.move_to(position)
  readings.clear()
  for index in @sweep.covering {
    readings.push(@windows[@distinct[index]].reading_at(position))
  }

  readings.sort_by(reading => reading.window.rank(position))
}

// Returns the indexes of the windows, without those that repeat another.
fn distinct_windows<T: Equal>(size: Size, windows: [Window<T>]) -> List<Int> {
  claim succeeds == are_valid(size, windows)
  claim if succeeds { are_one_for_each_place(result, windows) }

  for index, window in windows {
    if not is_in_list(size, window.start, window.values.size) {
      fail Problem.window_outside_list(index)
    }
  }

  distinct_in_order(
    windows.map(window => window.place()),
    (a, b) => windows[a].values == windows[b].values,
  )
}

fn Window.place(self) -> Place {
  Place { start: @start, end: @start + @values.size, run: @run }
}

fn Window.span(self) -> Span { Span { start: @start, end: @start + @values.size } }

fn Window.reading_at<T: Copy + Owned>(self, position: Size) -> Reading<T> {
  Reading { value: @values[position - @start], position, window: @place() }
}

fn settle<T, R, E>(
  readings: [Reading<T>],
  rule: fn([Reading<T>]) -> R fails E,
  agree: fn(T, T) -> Bool,
) -> Cell<R> fails E {
  if readings.is_empty() { return :uncovered }
  value = rule(readings)
  if are_agreed(readings, agree) { :agreed(value) } else { :disputed(value) }
}

fn are_agreed<T>(readings: [Reading<T>], agree: fn(T, T) -> Bool) -> Bool {
  readings.is_empty() or readings[1..].all(other => agree(readings[0].value, other.value))
}

// The default test of whether two windows agree.
pub fn are_equal<T: Equal>(a: T, b: T) -> Bool { a == b }

// The claims above are written in terms of these definitions, which are never compiled.

spec fn Window.covers(self, position: Int) -> Bool { @start <= position < @start + @values.size }

spec fn Window.is_at(self, place: Place) -> Bool {
  place.start == @start and place.end == @start + @values.size and place.run == @run
}

spec fn Window.shares_place_with(self, other: Window<T>) -> Bool {
  (@start, @values.size, @run) == (other.start, other.values.size, other.run)
}

// These are indexes of windows. Each of the windows' places is that of just one of them.
spec fn are_one_for_each_place<T>(indexes: [Int], windows: [Window<T>]) -> Bool {
  (every index in indexes { 0 <= index < windows.size })
    and (every window in windows {
      any index in indexes { windows[index].shares_place_with(window) }
    })
    and every later in 0..indexes.size {
      every earlier in 0..later {
        not windows[indexes[earlier]].shares_place_with(windows[indexes[later]])
      }
    }
}

// There's one reading for each place at which a window covers the position, in order of rank.
pub spec fn are_readings_at<T>(
  position: Size,
  readings: [Reading<T>],
  windows: [Window<T>],
) -> Bool {
  (every reading in readings {
    reading.position == position and any window in windows {
      window.covers(position)
        and window.is_at(reading.window)
        and identical(reading.value, window.values[position - window.start])
    }
  })
    and (every window in windows {
      if window.covers(position) {
        any reading in readings { window.is_at(reading.window) }
      }
    })
    and every later in 0..readings.size {
      every earlier in 0..later {
        readings[earlier].window.rank(position) < readings[later].window.rank(position)
      }
    }
}

// Each window is inside the list, and any two of the same items and run have the same values.
pub spec fn are_valid<T: Equal>(size: Size, windows: [Window<T>]) -> Bool {
  every index, one in windows {
    0 <= one.start <= size - one.values.size and every other_index, other in windows {
      if index != other_index
          and (one.start, one.values.size, one.run) == (other.start, other.values.size, other.run) {
        one.values == other.values
      }
    }
  }
}
