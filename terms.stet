// The terms in which `stretches` makes its claims. They only speak of what a caller passes and gets
// back, and are never compiled.

part of stitch

// Each window is valid, and any two of the same items and run have the same stretches.
pub spec fn are_valid_stretch_windows<L: Equal>(size: Size, windows: [StretchWindow<L>]) -> Bool {
  (every window in windows { window.is_valid(size) }) and every one in windows {
    every other in windows {
      if (one.start, one.size, one.run) == (other.start, other.size, other.run) {
        have_same_items(one.stretches, other.stretches)
      }
    }
  }
}

spec fn StretchWindow.is_valid<L: Equal>(self, size: Int) -> Bool {
  0 <= @start <= @start + @size <= size and fit_in(@size, @stretches)
}

// No stretch is empty or outside the items, and no two overlap, unless one repeats the other.
spec fn fit_in<L: Equal>(items: Int, stretches: [Stretch<L>]) -> Bool {
  (every stretch in stretches { 0 <= stretch.start < stretch.end <= items })
    and every one in stretches {
      every other in stretches {
        one == other or one.end <= other.start or other.end <= one.start
      }
    }
}

// The items may be in any order, and each may be there any number of times.
pub spec fn have_same_items<T: Equal>(a: [T], b: [T]) -> Bool {
  (every item in a { b.has(item) }) and every item in b { a.has(item) }
}
