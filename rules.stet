// Rules that settle what the windows say about one position.
//
// A rule is given at least one reading, with the most central first.

part of stitch

// What one window said about one position of the list.
pub data Reading<T> { value: T, position: Size, window: Place }

// How many items the window saw between this one and its nearer edge. It's 0 at an edge.
pub fn Reading.margin(self) -> Int { @window.margin(@position) }

// Takes the value from the window where the item is furthest from an edge. A tie goes to the longer
// window, then to the one that starts first, and then to the lower run.
pub fn most_central<T: Copy>(readings: [Reading<T>]) -> T {
  require not readings.is_empty()

  readings[0].value
}
