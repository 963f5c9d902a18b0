// Rules that settle what the windows say about one position.
//
// A rule is given at least one reading, with the most central first.

part of stitch

// What one window said about one position of the list.
pub data Reading<T> { value: T, position: Size, window: Place }

// How many items the window saw between this one and its nearer edge. It's 0 at an edge.
pub fn Reading.margin(self) -> Int { @window.margin(@position) }

// Takes the value from the window where the item is furthest from an edge. A tie goes to the longer
// window, then to the one that starts first, and then to the lower run.
pub fn most_central<T: Copy>(readings: [Reading<T>]) -> T {
  require not readings.is_empty()

  readings[0].value
}

// Takes the value that the most windows gave. A tie goes to the most central of them.
pub fn most_common<T: Equal + Copy>(readings: [Reading<T>]) -> T {
  require not readings.is_empty()

  vote(readings, _ => 1)
}

// Takes the value whose readings weigh the most in all. A tie goes to the most central of them.
pub fn vote<T: Equal + Copy, N: Number>(readings: [Reading<T>], weight: fn(Reading<T>) -> N) -> T {
  require not readings.is_empty()

  var tallies = List<Tally<N>>()
  for index, reading in readings {
    if edit tallies.first_where(each => readings[each.first].value == reading.value)
        is some(tally) {
      tally.total += weight(reading)
    } else {
      tallies.push(Tally { first: index, total: weight(reading) })
    }
  }

  winner = tallies.max_by(tally => tally.total) else panic("each reading is in a tally")
  readings[winner.first].value
}

// The votes for one value. `first` is the index of its most central reading.
type Tally<N> { first: Size, total: N }

// Takes a mean in which each reading weighs its margin plus one, so that a window fades out toward
// its edges. If any reading is a NaN, so is the result.
pub fn blend(readings: [Reading<F64>]) -> F64 {
  require not readings.is_empty()

  total_weight = F64(readings.sum(reading => reading.margin() + 1))
  var mean = 0.0, lowest = readings[0].value, highest = readings[0].value
  for reading in readings {
    mean += reading.value * (F64(reading.margin() + 1) / total_weight)
    lowest = min(lowest, reading.value)
    highest = max(highest, reading.value)
  }

  // Rounding could otherwise change a value that the windows agree on, or take a probability
  // past 1.
  min(max(mean, lowest), highest)
}
