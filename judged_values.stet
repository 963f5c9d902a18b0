// Stitches windows that have one value for each item, and whose ends are distrusted.

part of stitch

// The spans of each list are in order, and never overlap or touch.
pub data JudgedValues<T> {
  cells: List<Cell<T>>,
  // What no window is trusted on, and so was settled from distrusted readings.
  doubtful: List<Span>,
  // What would be disputed with nothing distrusted, and now isn't.
  overruled: List<Span>,
}

// Like `values`, but a distrusted reading is set aside if its position has a trusted one.
//
// `rule` is given only the readings that remain. `agree` may be given the others too, to find
// what's overruled.
pub fn values_with_distrust<T: Equal + Copy + Owned, R: Owned, E>(
  size: Size,
  windows: [Window<T>],
  distrust: Distrust,
  rule: fn([Reading<T>]) -> R fails E = most_central,
  agree: fn(T, T) -> Bool = are_equal,
) -> JudgedValues<R> fails Problem | E {
  claim (fails Problem) == not are_valid(size, windows)
  claim if succeeds { result.cells.size == size }
  claim if succeeds {
    are_runs(result.doubtful, size) and are_runs(result.overruled, size)
  }

  // Each cell is settled from the readings of its position that remain, and from nothing else.
  claim if succeeds {
    every position, cell in result.cells {
      any readings: List<Reading<T>> {
        are_remaining_at(position, readings, windows, distrust, size)
          and settle(readings, rule, agree) returns expected
          and identical(cell, expected)
      }
    }
  }

  claim if succeeds {
    every position in 0..size {
      is_marked(position, result.doubtful) == is_value_doubtful(position, windows, distrust, size)
    }
  }

  // A position is overruled just if its cell is agreed, and all of its readings together aren't.
  claim if succeeds {
    every position, cell in result.cells {
      any all: List<Reading<T>> {
        are_readings_at(position, all, windows)
          and is_marked(position, result.overruled)
            == (cell is :agreed(_) and not are_agreed(all, agree))
      }
    }
  }

  var reader = Reader(size, windows)
  var cells = List<Cell<R>>(), doubtful = List<Span>(), overruled = List<Span>()
  var readings = List<Reading<T>>()
  cells.reserve(size)
  for position in 0..size {
    invariant are_runs(doubtful, position) and are_runs(overruled, position)
    invariant every done in 0..position {
      is_marked(done, doubtful) == is_value_doubtful(done, windows, distrust, size)
    }

    reader.gather(position, edit readings)
    spec before = readings
    var was_disputed = false
    if readings.any(reading => not distrust.trusts(reading.window, position, size)) {
      if readings.any(reading => distrust.trusts(reading.window, position, size)) {
        was_disputed = not are_agreed(readings, agree)
        readings.retain(reading => distrust.trusts(reading.window, position, size))
      } else {
        add_position(edit doubtful, position)
      }
    }

    proof trusted_readings_remain(position, readings, before, windows, distrust, size)
    cell = settle(readings, rule, agree)
    if was_disputed and cell is :agreed(_) { add_position(edit overruled, position) }
    cells.push(cell)
  }

  JudgedValues { cells, doubtful, overruled }
}

// The claims above are written in terms of these definitions, which are never compiled.

spec fn Window.is_trusted_on(self, position: Int, distrust: Distrust, size: Int) -> Bool {
  distrust.spares(position, @start, @start + @values.size, size)
}

// Some window covers the position, and none is trusted on it.
pub spec fn is_value_doubtful<T>(
  position: Int,
  windows: [Window<T>],
  distrust: Distrust,
  size: Int,
) -> Bool {
  (any window in windows { window.covers(position) })
    and every window in windows { not window.is_trusted_on(position, distrust, size) }
}

// The window has a reading of this position, and it isn't set aside.
pub spec fn Window.keeps(
  self,
  position: Int,
  windows: [Window<T>],
  distrust: Distrust,
  size: Int,
) -> Bool {
  @covers(position)
    and (@is_trusted_on(position, distrust, size)
      or is_value_doubtful(position, windows, distrust, size))
}

// There's one reading for each place at which a window keeps the position, in order of rank.
pub spec fn are_remaining_at<T>(
  position: Size,
  readings: [Reading<T>],
  windows: [Window<T>],
  distrust: Distrust,
  size: Int,
) -> Bool {
  (every reading in readings {
    reading.position == position and any window in windows {
      window.keeps(position, windows, distrust, size)
        and window.is_at(reading.window)
        and identical(reading.value, window.values[position - window.start])
    }
  })
    and (every window in windows {
      if window.keeps(position, windows, distrust, size) {
        any reading in readings { window.is_at(reading.window) }
      }
    })
    and every later in 0..readings.size {
      every earlier in 0..later {
        readings[earlier].window.rank(position) < readings[later].window.rank(position)
      }
    }
}
