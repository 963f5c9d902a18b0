// Works out what remains of windows of stretches, once their distrusted readings are set aside.

part of stitch

data Remains<L> {
  // The places of the caller's windows, in order and without repeats.
  wholes: List<Place>,
  // Each run of a window's items that remain, as a window of its own. A window has several if items
  // between them are set aside. A part's `run` is the index of its whole.
  parts: List<StretchWindow<L>>,
  // For each position, whether it has readings and they're all distrusted.
  is_doubtful: List<Bool>,
}

fn remains_of<L: Equal + Copy + Owned>(
  size: Size,
  windows: [StretchWindow<L>],
  distrust: Distrust,
) -> Remains<L> {
  proved require are_valid_stretch_windows(size, windows)

  claim succeeds and result.is_of(windows, distrust, size)

  // Windows that conflict have been refused by now.
  places = windows.map(window => window.place())
  order = distinct_in_order(places, (_, _) => true)
  wholes = order.map(index => places[index])
  is_doubtful = doubts(size, wholes, distrust)
  prove are_places_of(wholes, windows)
  prove every position in 0..size {
    is_doubtful[position] == is_label_doubtful(position, windows, distrust, size)
  }

  var parts = List<StretchWindow<L>>()
  for run, index in order {
    invariant are_parts_of(parts, wholes, windows, distrust, size)
    invariant every done in 0..run {
      have_all_of(parts, done, wholes[done], windows, distrust, size)
    }

    whole = wholes[run]
    stretches = checked_stretches(index, windows[index])
    remaining = spans_where(whole.start, whole.end, position => {
      distrust.trusts(whole, position, size) or is_doubtful[position]
    })

    prove every position in 0..size {
      is_marked(position, remaining) == windows[index].keeps(position, windows, distrust, size)
    }

    for at, span in remaining {
      invariant are_parts_of(parts, wholes, windows, distrust, size)
      invariant every done in 0..run {
        have_all_of(parts, done, wholes[done], windows, distrust, size)
      }

      invariant every done in 0..at {
        any own in parts {
          own.run == run
            and own.start == remaining[done].start
            and own.start + own.size == remaining[done].end
        }
      }

      next = StretchWindow {
        start: span.start,
        size: span.end - span.start,
        stretches: clipped(stretches, span.start - whole.start, span.end - whole.start),
        run,
      }

      prove not is_marked(span.start - 1, remaining) and not is_marked(span.end, remaining)
      prove next.is_part_of(windows[index], windows, distrust, size)
      parts.push(next)
    }
  }

  Remains { wholes, parts, is_doubtful }
}

fn doubts(size: Size, places: [Place], distrust: Distrust) -> List<Bool> {
  claim result.size == size
  claim every position, is_doubtful in result {
    is_doubtful
      == ((any place in places { place.start <= position < place.end })
        and every place in places { not distrust.spares(position, place.start, place.end, size) })
  }

  var sweep = Sweep(places.map(place => Span { start: place.start, end: place.end }))
  var is_doubtful = List<Bool>()
  for position in 0..size {
    sweep.move_to(position)
    is_trusted = sweep.covering.any(index => distrust.trusts(places[index], position, size))
    is_doubtful.push(not is_trusted and not sweep.covering.is_empty())
  }

  is_doubtful
}

// Returns what lies from `start` up to `end` of some stretches in order, counted from `start`.
fn clipped<L: Equal + Copy + Owned>(
  stretches: [Stretch<L>],
  start: Int,
  end: Int,
) -> List<Stretch<L>> {
  proved require start < end and are_in_order(stretches)
  proved require every stretch in stretches { stretch.start < stretch.end }

  claim are_clips_of(result, stretches, start, end)

  first = stretches.partition_point(stretch => stretch.end <= start)
  last = stretches.partition_point(stretch => stretch.start < end)
  stretches[first..last].map(stretch => Stretch {
    start: max(stretch.start, start) - start,
    end: min(stretch.end, end) - start,
    label: stretch.label,
  })
}
