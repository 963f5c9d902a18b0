// Where windows lie, and which of them to prefer.

part of stitch

// The items that a window covers. `run` tells apart several analyses of the same items.
pub data Place { start: Size, end: Size, run: Int = 0 }

Place is Ordered

// How many items the window saw between this position and its nearer edge.
fn Place.margin(self, position: Size) -> Int { min(position - @start, @end - 1 - position) }

// Sorts the window where a position is most central first. Different places never tie, or the order
// of arrival would decide.
fn Place.rank(self, position: Size) -> (Int, Int, Int, Int) {
  (-@margin(position), @start - @end, @start, @run)
}

// Returns none unless the window is inside the list.
fn place_in_list(list_size: Size, start: Int, size: Int, run: Int) -> Place? {
  if start < 0 or size < 0 or start > list_size - size { return none }
  Place { start, end: start + size, run }
}

// Returns the windows' indexes in the order of their places, with one index for each place. Two
// windows at one place have to have the same results, since only their order could choose one.
fn distinct_in_order(places: [Place], have_same_results: fn(Int, Int) -> Bool) -> List<Int> {
  var distinct = List<Int>()
  for window in places.sorted_indexes((a, b) => a < b) {
    if distinct.last() is some(kept) and places[kept] == places[window] {
      if not have_same_results(kept, window) { fail Problem.conflicting_windows(kept, window) }
    } else {
      distinct.push(window)
    }
  }

  distinct
}
