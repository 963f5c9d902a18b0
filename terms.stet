// The terms in which claims.stet says what `stretches` returns. They only speak of what a caller
// passes and gets back, and are never compiled.

part of stitch

// Each window is valid, and any two of the same items and run have the same stretches.
pub spec fn are_valid_stretch_windows<L: Equal>(size: Size, windows: [StretchWindow<L>]) -> Bool {
  (every window in windows { window.is_valid(size) }) and every one in windows {
    every other in windows {
      if (one.start, one.size, one.run) == (other.start, other.size, other.run) {
        have_same_items(one.stretches, other.stretches)
      }
    }
  }
}

spec fn StretchWindow.is_valid<L: Equal>(self, size: Int) -> Bool {
  0 <= @start <= @start + @size <= size and fit_in(@size, @stretches)
}

// No stretch is empty or outside the items, and no two overlap, unless one repeats the other.
spec fn fit_in<L: Equal>(items: Int, stretches: [Stretch<L>]) -> Bool {
  (every stretch in stretches { 0 <= stretch.start < stretch.end <= items })
    and every one in stretches {
      every other in stretches {
        one == other or one.end <= other.start or other.end <= one.start
      }
    }
}

// The items may be in any order, and each may be there any number of times.
pub spec fn have_same_items<T: Equal>(a: [T], b: [T]) -> Bool {
  (every item in a { b.has(item) }) and every item in b { a.has(item) }
}

spec fn StretchWindow.covers(self, position: Int) -> Bool { @start <= position < @start + @size }

spec fn StretchWindow.is_at(self, place: Place) -> Bool {
  place.start == @start and place.end == @start + @size and place.run == @run
}

// Whether a position of the list is in one of this window's stretches.
spec fn StretchWindow.has_in(self, stretch: Stretch<L>, position: Int) -> Bool {
  @start + stretch.start <= position < @start + stretch.end
}

spec fn StretchWindow.gives<L: Equal>(self, label: L, position: Int) -> Bool {
  any stretch in @stretches { stretch.label == label and @has_in(stretch, position) }
}

// One window gives the item a label that another over it doesn't.
spec fn differ_on_label<L: Equal>(position: Int, windows: [StretchWindow<L>]) -> Bool {
  any one in windows {
    any stretch in one.stretches {
      one.has_in(stretch, position) and any other in windows {
        other.covers(position) and not other.gives(stretch.label, position)
      }
    }
  }
}

// The window has two stretches with one label, which meet just before the item.
spec fn StretchWindow.splits_at<L: Equal>(self, position: Int) -> Bool {
  any left in @stretches {
    any right in @stretches {
      left.label == right.label and left.end == right.start and @start + right.start == position
    }
  }
}

// The window has one stretch with both the item and the one before it.
spec fn StretchWindow.goes_on_at(self, position: Int) -> Bool {
  any stretch in @stretches {
    @has_in(stretch, position - 1) and @has_in(stretch, position)
  }
}

spec fn disagree_at<L: Equal>(position: Int, windows: [StretchWindow<L>]) -> Bool {
  differ_on_label(position, windows)
    or ((any one in windows { one.splits_at(position) })
      and any other in windows { other.goes_on_at(position) })
}

// The findings are in order and inside the list, none is empty, and no item is in two.
spec fn are_apart<L>(findings: [Finding<L>], size: Int) -> Bool {
  (every finding in findings { finding.start < finding.end <= size })
    and every later in 0..findings.size {
      every earlier in 0..later { findings[earlier].end <= findings[later].start }
    }
}

pub spec fn is_marked(position: Int, spans: [Span]) -> Bool {
  any span in spans { span.start <= position < span.end }
}

// The spans are in order and inside the list, none is empty, and no two overlap or touch.
spec fn are_runs(spans: [Span], size: Int) -> Bool {
  (every span in spans { span.start < span.end <= size }) and every later in 0..spans.size {
    every earlier in 0..later { spans[earlier].end < spans[later].start }
  }
}

// The stretch is the window's first, and is within the slack of an edge that the list goes on past.
spec fn StretchWindow.cuts_start_of(self, stretch: Stretch<L>, edge_slack: Int) -> Bool {
  @start > 0
    and stretch.start <= edge_slack
    and every other in @stretches { stretch.start <= other.start }
}

spec fn StretchWindow.cuts_end_of(self, stretch: Stretch<L>, size: Int, edge_slack: Int) -> Bool {
  @start + @size < size
    and @size - stretch.end <= edge_slack
    and every other in @stretches { other.end <= stretch.end }
}

// The stretch has the finding's label, and either has all of its items or has some and was cut off.
spec fn StretchWindow.accounts_for<L: Equal>(
  self,
  stretch: Stretch<L>,
  finding: Finding<L>,
  size: Int,
  edge_slack: Int,
) -> Bool {
  has_all = @has_in(stretch, finding.start) and @has_in(stretch, finding.end - 1)
  has_some = @start + stretch.start < finding.end and finding.start < @start + stretch.end
  is_cut = (stretch.start <= edge_slack and @start > 0)
    or (@size - stretch.end <= edge_slack and @start + @size < size)
  stretch.label == finding.label and (has_all or (has_some and is_cut))
}

// If the window saw any of the items from `start` up to `end`, it reported just those as one
// stretch with this label.
spec fn StretchWindow.confirms<L: Equal>(self, start: Int, end: Int, label: L) -> Bool {
  seen_start = max(start - @start, 0)
  seen_end = min(end - @start, @size)
  seen_end <= seen_start or any stretch in @stretches {
    stretch.start == seen_start and stretch.end == seen_end and stretch.label == label
  }
}

spec fn StretchWindow.saw_start_of<L: Equal>(self, finding: Finding<L>, edge_slack: Int) -> Bool {
  any stretch in @stretches {
    stretch.label == finding.label
      and @start + stretch.start == finding.start
      and not @cuts_start_of(stretch, edge_slack)
  }
}

spec fn StretchWindow.saw_end_of<L: Equal>(
  self,
  finding: Finding<L>,
  size: Int,
  edge_slack: Int,
) -> Bool {
  any stretch in @stretches {
    stretch.label == finding.label
      and @start + stretch.end == finding.end
      and not @cuts_end_of(stretch, size, edge_slack)
  }
}

// A finding is disputed just if some window reported its part of it differently, and partial just
// if no window saw one of its ends.
spec fn Finding.is_marked_right<L: Equal>(
  self,
  windows: [StretchWindow<L>],
  size: Int,
  edge_slack: Int,
) -> Bool {
  is_start_seen = any window in windows { window.saw_start_of(self, edge_slack) }
  is_end_seen = any window in windows { window.saw_end_of(self, size, edge_slack) }
  @is_disputed == (any window in windows { not window.confirms(@start, @end, @label) })
    and @is_partial != (is_start_seen and is_end_seen)
}

// Each of `a`'s windows is in `b`, perhaps with its stretches in another order, or some repeated.
pub spec fn are_all_in<L: Equal>(a: [StretchWindow<L>], b: [StretchWindow<L>]) -> Bool {
  every one in a {
    any other in b {
      (one.start, one.size, one.run) == (other.start, other.size, other.run)
        and have_same_items(one.stretches, other.stretches)
    }
  }
}

// Some window saw the item, and each one that did gave it this label.
spec fn all_give<L: Equal>(label: L, position: Int, windows: [StretchWindow<L>]) -> Bool {
  (any window in windows { window.covers(position) }) and every window in windows {
    if window.covers(position) { window.gives(label, position) }
  }
}

spec fn is_reported<L: Equal>(label: L, position: Int, findings: [Finding<L>]) -> Bool {
  any finding in findings {
    finding.start <= position < finding.end and finding.label == label
  }
}

// Each item of this stretch of the whole list was seen, and each window that saw any of them
// reported just its part of the stretch.
spec fn all_confirm<L: Equal>(stretch: Stretch<L>, windows: [StretchWindow<L>]) -> Bool {
  stretch.start < stretch.end
    and (every position in stretch.start..stretch.end {
      any window in windows { window.covers(position) }
    })
    and every window in windows { window.confirms(stretch.start, stretch.end, stretch.label) }
}

// One window ends just where another starts.
spec fn touch_at<L>(position: Int, windows: [StretchWindow<L>]) -> Bool {
  (any left in windows { left.start + left.size == position })
    and any right in windows { right.start == position }
}

// The window saw all of these items, and gave none of them the label.
spec fn StretchWindow.missed<L: Equal>(self, start: Int, end: Int, label: L) -> Bool {
  @start <= start and end <= @start + @size and every own in @stretches {
    own.label != label or @start + own.end <= start or end <= @start + own.start
  }
}

// The window has a stretch with the label that ends just before the position, and the other window
// has one that starts there. One of the two was cut off there, and the window that doesn't have it
// missed it.
spec fn StretchWindow.meets_at_cut<L: Equal>(
  self,
  other: StretchWindow<L>,
  position: Int,
  label: L,
  size: Int,
  edge_slack: Int,
) -> Bool {
  any left in @stretches {
    any right in other.stretches {
      left.label == label
        and right.label == label
        and @start + left.end == position
        and other.start + right.start == position
        and ((@cuts_end_of(left, size, edge_slack)
            and other.missed(@start + left.start, position, label))
          or (other.cuts_start_of(right, edge_slack)
            and @missed(position, other.start + right.end, label)))
    }
  }
}

// A fragment is cut off just where it meets a stretch with its label, whose window missed all of
// it. And no window found two such stretches meeting there.
spec fn has_seam<L: Equal>(
  position: Int,
  label: L,
  windows: [StretchWindow<L>],
  size: Int,
  edge_slack: Int,
) -> Bool {
  (any one in windows {
    any other in windows { one.meets_at_cut(other, position, label, size, edge_slack) }
  })
    and every window in windows {
      not (window.splits_at(position) and window.gives(label, position))
    }
}

// The finding is the stretch. Where two windows only touch, or at a seam, it may go on into a
// neighbor.
spec fn Finding.reports<L: Equal>(
  self,
  stretch: Stretch<L>,
  windows: [StretchWindow<L>],
  size: Int,
  edge_slack: Int,
) -> Bool {
  may_start_sooner =
    touch_at(stretch.start, windows) or has_seam(stretch.start, @label, windows, size, edge_slack)
  may_end_later =
    touch_at(stretch.end, windows) or has_seam(stretch.end, @label, windows, size, edge_slack)
  @label == stretch.label
    and (@start == stretch.start or (@start < stretch.start and may_start_sooner))
    and (@end == stretch.end or (stretch.end < @end and may_end_later))
}

// No two findings with the label have any of the items from `start` up to `end`.
spec fn is_reported_at_most_once<L: Equal>(
  start: Int,
  end: Int,
  label: L,
  findings: [Finding<L>],
) -> Bool {
  every later, one in findings {
    every other in findings[..later] {
      not (one.is_of(start, end, label) and other.is_of(start, end, label))
    }
  }
}

spec fn Finding.is_of<L: Equal>(self, start: Int, end: Int, label: L) -> Bool {
  @label == label and @start < end and start < @end
}

// One of the window's own stretches has the label, and some of the items from `start` up to `end`.
spec fn StretchWindow.has_as_version<L: Equal>(
  self,
  own: Stretch<L>,
  start: Int,
  end: Int,
  label: L,
) -> Bool {
  own.label == label and @start + own.start < end and start < @start + own.end
}

// The window saw this stretch of its own whole, and saw every item of its versions. No window has
// two.
spec fn StretchWindow.has_unambiguous<L: Equal>(
  self,
  own: Stretch<L>,
  windows: [StretchWindow<L>],
  size: Int,
  edge_slack: Int,
) -> Bool {
  (start, end) = (@start + own.start, @start + own.end)
  not @cuts_start_of(own, edge_slack)
    and not @cuts_end_of(own, size, edge_slack)
    and every other in windows {
      every version in other.stretches {
        if other.has_as_version(version, start, end, own.label) {
          @covers(other.start + version.start)
            and @covers(other.start + version.end - 1)
            and every second in other.stretches {
              if other.has_as_version(second, start, end, own.label) { second == version }
            }
        }
      }
    }
}

// The first is one of the window's own stretches, and the second is a stretch of the whole list.
spec fn StretchWindow.places<L: Equal>(self, own: Stretch<L>, stretch: Stretch<L>) -> Bool {
  (@start + own.start, @start + own.end) == (stretch.start, stretch.end)
    and own.label == stretch.label
}

// The window reported all of the stretch, and didn't have it cut off at both ends.
spec fn StretchWindow.saw_an_end_of<L: Equal>(
  self,
  stretch: Stretch<L>,
  size: Int,
  edge_slack: Int,
) -> Bool {
  any own in @stretches {
    @places(own, stretch)
      and not (@cuts_start_of(own, edge_slack) and @cuts_end_of(own, size, edge_slack))
  }
}

// Whatever the window found among the stretch's items is either just its part of the stretch, or
// has another label and lies inside it.
spec fn StretchWindow.keeps_to_ends_of<L: Equal>(self, stretch: Stretch<L>) -> Bool {
  every own in @stretches {
    start = @start + own.start
    end = @start + own.end
    if start < stretch.end and stretch.start < end {
      if own.label == stretch.label {
        start == max(stretch.start, @start) and end == min(stretch.end, @start + @size)
      } else {
        stretch.start <= start and end <= stretch.end
      }
    }
  }
}

// If the finding has the stretch's label and some of its items, it doesn't stop short of an end
// that was seen by a window that reported the whole stretch, unless there's a seam at that end.
spec fn Finding.reaches_seen_ends_of<L: Equal>(
  self,
  stretch: Stretch<L>,
  windows: [StretchWindow<L>],
  size: Int,
  edge_slack: Int,
) -> Bool {
  if @label == stretch.label and @start < stretch.end and stretch.start < @end {
    every window in windows {
      every own in window.stretches {
        if window.places(own, stretch) {
          (@start <= stretch.start
              or window.cuts_start_of(own, edge_slack)
              or has_seam(stretch.start, @label, windows, size, edge_slack))
            and (stretch.end <= @end
              or window.cuts_end_of(own, size, edge_slack)
              or has_seam(stretch.end, @label, windows, size, edge_slack))
        }
      }
    }
  }
}
