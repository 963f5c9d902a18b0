// The terms in which claims.stet says what `stretches_with_distrust` returns. They're never
// compiled.

part of stitch

spec fn StretchWindow.is_trusted_on(self, position: Int, distrust: Distrust, size: Int) -> Bool {
  distrust.spares(position, @start, @start + @size, size)
}

// Some window covers the position, and none is trusted on it.
spec fn is_label_doubtful<L>(
  position: Int,
  windows: [StretchWindow<L>],
  distrust: Distrust,
  size: Int,
) -> Bool {
  (any window in windows { window.covers(position) })
    and every window in windows { not window.is_trusted_on(position, distrust, size) }
}

// The window has a reading of this position, and it isn't set aside.
spec fn StretchWindow.keeps(
  self,
  position: Int,
  windows: [StretchWindow<L>],
  distrust: Distrust,
  size: Int,
) -> Bool {
  @covers(position)
    and (@is_trusted_on(position, distrust, size)
      or is_label_doubtful(position, windows, distrust, size))
}

// It's the other stretch's items from `start` up to `end`, counted from `start`.
spec fn Stretch.is_clip_of<L: Equal>(self, other: Stretch<L>, start: Int, end: Int) -> Bool {
  @label == other.label
    and start + @start == max(other.start, start)
    and start + @end == min(other.end, end)
    and @start < @end
}

spec fn are_clips_of<L: Equal>(
  clips: [Stretch<L>],
  stretches: [Stretch<L>],
  start: Int,
  end: Int,
) -> Bool {
  (every clip in clips {
    any stretch in stretches { clip.is_clip_of(stretch, start, end) }
  })
    and every stretch in stretches {
      if start < stretch.end and stretch.start < end {
        any clip in clips { clip.is_clip_of(stretch, start, end) }
      }
    }
}

// It's a longest run of items that `whole` keeps, with just what `whole` found in them.
spec fn StretchWindow.is_part_of<L: Equal>(
  self,
  whole: StretchWindow<L>,
  windows: [StretchWindow<L>],
  distrust: Distrust,
  size: Int,
) -> Bool {
  end = @start + @size
  whole.start <= @start < end <= whole.start + whole.size
    and (every position in @start..end { whole.keeps(position, windows, distrust, size) })
    and not whole.keeps(@start - 1, windows, distrust, size)
    and not whole.keeps(end, windows, distrust, size)
    and are_clips_of(@stretches, whole.stretches, @start - whole.start, end - whole.start)
}

// These are just the windows' places, in order and without repeats.
spec fn are_places_of<L>(places: [Place], windows: [StretchWindow<L>]) -> Bool {
  (every place in places {
    any window in windows { window.is_at(place) }
  })
    and (every window in windows {
      any place in places { window.is_at(place) }
    })
    and every later in 0..places.size {
      every earlier in 0..later { places[earlier] < places[later] }
    }
}

// Each of `parts` is a part of the window that its run names.
spec fn are_parts_of<L: Equal>(
  parts: [StretchWindow<L>],
  wholes: [Place],
  windows: [StretchWindow<L>],
  distrust: Distrust,
  size: Int,
) -> Bool {
  every own in parts {
    0 <= own.run < wholes.size and any window in windows {
      window.is_at(wholes[own.run]) and own.is_part_of(window, windows, distrust, size)
    }
  }
}

// Each item that the window at this place keeps is in a part with this run.
spec fn have_all_of<L>(
  parts: [StretchWindow<L>],
  run: Int,
  whole: Place,
  windows: [StretchWindow<L>],
  distrust: Distrust,
  size: Int,
) -> Bool {
  every position in whole.start..whole.end {
    if distrust.spares(position, whole.start, whole.end, size)
        or is_label_doubtful(position, windows, distrust, size) {
      any own in parts { own.run == run and own.covers(position) }
    }
  }
}

// It has all that remains of the windows, and nothing else.
spec fn Remains.is_of<L: Equal>(
  self,
  windows: [StretchWindow<L>],
  distrust: Distrust,
  size: Int,
) -> Bool {
  are_places_of(@wholes, windows)
    and are_parts_of(@parts, @wholes, windows, distrust, size)
    and (every run, whole in @wholes { have_all_of(@parts, run, whole, windows, distrust, size) })
    and @is_doubtful.size == size
    and every position, is_doubtful in @is_doubtful {
      is_doubtful == is_label_doubtful(position, windows, distrust, size)
    }
}

// It's the same result, with the marks that only distrust gives.
spec fn JudgedStretches.adds_marks_to<L: Equal>(self, stitched: Stitched<L>) -> Bool {
  @disputed == stitched.disputed
    and @findings.size == stitched.findings.size
    and every index, judged in @findings {
      plain = stitched.findings[index]
      (judged.start, judged.end, judged.is_disputed, judged.is_partial)
          == (plain.start, plain.end, plain.is_disputed, plain.is_partial)
        and judged.label == plain.label
    }
}

// Each of `a`'s windows is in `b`, though it may say anything there of items that are set aside.
pub spec fn are_all_alike_in<L: Equal>(
  a: [StretchWindow<L>],
  b: [StretchWindow<L>],
  distrust: Distrust,
  size: Int,
) -> Bool {
  every one in a {
    any other in b {
      (one.start, one.size, one.run) == (other.start, other.size, other.run)
        and every position in 0..size {
          if one.keeps(position, a, distrust, size) {
            one.labels_like(other, position)
              and (not one.keeps(position - 1, a, distrust, size)
                or one.goes_on_at(position) == other.goes_on_at(position))
          }
        }
    }
  }
}

// The two windows give the item the same label, or both give it none.
spec fn StretchWindow.labels_like<L: Equal>(self, other: StretchWindow<L>, position: Int) -> Bool {
  every label: L { @gives(label, position) == other.gives(label, position) }
}
