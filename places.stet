// Where windows lie, and which of them to prefer.

part of stitch

// The items that a window covers. `run` tells apart several analyses of the same items.
pub data Place { start: Size, end: Size, run: Int = 0 }

Place is Ordered

// How many items the window saw between this position and its nearer edge.
fn Place.margin(self, position: Size) -> Int { min(position - @start, @end - 1 - position) }

// Sorts the window where a position is most central first. Different places never tie, or the order
// of arrival would decide.
internal fn Place.rank(self, position: Size) -> (Int, Int, Int, Int) {
  (-@margin(position), @start - @end, @start, @run)
}

fn is_in_list(list_size: Size, start: Int, size: Int) -> Bool {
  size >= 0 and 0 <= start <= list_size - size
}

// Returns the windows' indexes in the order of their places, with one index for each place. Two
// windows at one place have to have the same results, since only their order could choose one.
fn distinct_in_order(places: [Place], have_same_results: fn(Int, Int) -> Bool) -> List<Int> {
  claim fails == any a in 0..places.size {
    any b in 0..places.size {
      a != b and places[a] == places[b] and not have_same_results(a, b)
    }
  }

  claim if succeeds {
    every index in result { 0 <= index < places.size }
  }

  claim if succeeds {
    every place in places {
      any index in result { places[index] == place }
    }
  }

  claim if succeeds {
    every later in 0..result.size {
      every earlier in 0..later { places[result[earlier]] < places[result[later]] }
    }
  }

  var distinct = List<Int>()
  sorted = places.sorted_indexes((a, b) => a < b)
  for at, window in sorted {
    invariant every index in distinct { 0 <= index < places.size }
    invariant every index in distinct { sorted[..at].has(index) }
    invariant every later in 0..distinct.size {
      every earlier in 0..later { places[distinct[earlier]] < places[distinct[later]] }
    }

    invariant if at > 0 {
      distinct.size > 0 and places[distinct[distinct.size - 1]] == places[sorted[at - 1]]
    }

    invariant every done in 0..at {
      any index in distinct {
        places[index] == places[sorted[done]]
          and (index == sorted[done] or have_same_results(index, sorted[done]))
      }
    }

    if distinct.last() is some(kept) and places[kept] == places[window] {
      if not have_same_results(kept, window) { fail Problem.conflicting_windows(kept, window) }
    } else {
      distinct.push(window)
    }
  }

  distinct
}
