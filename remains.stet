// Works out what remains of windows of stretches, once their distrusted readings are set aside.

part of stitch

data Remains<L> {
  // The places of the caller's windows, in order and without repeats.
  wholes: List<Place>,
  // Each run of a window's items that remain, as a window of its own. A window has several if items
  // between them are set aside. A part's `run` is the index of its whole.
  parts: List<StretchWindow<L>>,
  // For each position, whether it has readings and they're all distrusted.
  is_doubtful: List<Bool>,
}

fn remains_of<L: Equal + Copy + Owned>(
  size: Size,
  windows: [StretchWindow<L>],
  distrust: Distrust,
) -> Remains<L> {
  places = windows.map(window => {
    Place { start: window.start, end: window.start + window.size, run: window.run }
  })

  // Windows that conflict have been refused by now.
  order = distinct_in_order(places, (_, _) => true)
  wholes = order.map(index => places[index])
  is_doubtful = doubts(size, wholes, distrust)
  var parts = List<StretchWindow<L>>()
  for run, index in order {
    whole = wholes[run]
    stretches = checked_stretches(index, windows[index])
    remaining = spans_where(whole.start, whole.end, position => {
      distrust.trusts(whole, position, size) or is_doubtful[position]
    })

    for span in remaining {
      parts.push(StretchWindow {
        start: span.start,
        size: span.end - span.start,
        stretches: clipped(stretches, span.start - whole.start, span.end - whole.start),
        run,
      })
    }
  }

  Remains { wholes, parts, is_doubtful }
}

fn doubts(size: Size, places: [Place], distrust: Distrust) -> List<Bool> {
  var sweep = Sweep(places.map(place => Span { start: place.start, end: place.end }))
  var is_doubtful = List<Bool>()
  for position in 0..size {
    sweep.move_to(position)
    is_trusted = sweep.covering.any(index => distrust.trusts(places[index], position, size))
    is_doubtful.push(not is_trusted and not sweep.covering.is_empty())
  }

  is_doubtful
}

// Returns what lies from `start` up to `end` of some stretches in order, counted from `start`.
fn clipped<L: Copy + Owned>(stretches: [Stretch<L>], start: Int, end: Int) -> List<Stretch<L>> {
  first = stretches.partition_point(stretch => stretch.end <= start)
  last = stretches.partition_point(stretch => stretch.start < end)
  stretches[first..last].map(stretch => Stretch {
    start: max(stretch.start, start) - start,
    end: min(stretch.end, end) - start,
    label: stretch.label,
  })
}
