// Checks windows of stretches, and divides them into pieces.

part of stitch

// One of a window's stretches, or a blank between them, which has no label. Each item of a window
// is in exactly one of its pieces. Positions count from the start of the list.
type Piece<L> {
  start: Size,
  end: Size,
  label: L?,
  window: Place,
  is_cut_at_start: Bool = false,
  is_cut_at_end: Bool = false,
  // The window has another stretch with this label, which ends where this one starts.
  follows_same_label: Bool = false,
}

// Returns all the windows' pieces, sorted by their windows' places and then by their starts.
// Nothing after this can depend on the order in which the windows arrived.
fn pieces_in_order<L: Equal + Copy + Owned>(
  size: Size,
  windows: [StretchWindow<L>],
  edge_slack: Size,
) -> List<Piece<L>> {
  claim if succeeds {
    every piece in result {
      any window in windows { piece.is_from(window, size, edge_slack) }
    }
  }

  var places = List<Place>(), pieces_by_window = List<List<Piece<L>>>()
  for index, window in windows {
    invariant places.size == index and pieces_by_window.size == index
    invariant every done in 0..index {
      every piece in pieces_by_window[done] { piece.is_from(windows[done], size, edge_slack) }
    }

    if not is_in_list(size, window.start, window.size) { fail Problem.window_outside_list(index) }
    place = Place { start: window.start, end: window.start + window.size, run: window.run }
    places.push(place)
    pieces_by_window.push(divide(size, place, checked_stretches(index, window), edge_slack))
  }

  order = distinct_in_order(places, (a, b) => pieces_by_window[a] == pieces_by_window[b])
  var pieces = List<Piece<L>>()
  for index in order {
    invariant pieces_by_window.size == windows.size
    invariant every at in 0..windows.size {
      every piece in pieces_by_window[at] { piece.is_from(windows[at], size, edge_slack) }
    }

    invariant every piece in pieces {
      any window in windows { piece.is_from(window, size, edge_slack) }
    }

    pieces.append(replace(edit pieces_by_window[index], []))
  }

  pieces
}

// Returns a window's stretches in order, without repeats.
fn checked_stretches<L: Equal + Copy + Owned>(
  window_index: Int,
  window: StretchWindow<L>,
) -> List<Stretch<L>> {
  claim if succeeds {
    every stretch in result { window.stretches.has(stretch) }
  }

  var checked = List<Stretch<L>>(), previous_index = 0
  for index in window.stretches.sorted_indexes((a, b) => a.start < b.start) {
    stretch = window.stretches[index]
    if stretch.end <= stretch.start { fail Problem.empty_stretch(window_index, index) }
    if stretch.start < 0 or stretch.end > window.size {
      fail Problem.stretch_outside_window(window_index, index)
    }

    if checked.last() is some(previous) and stretch.start < previous.end {
      if stretch == previous { continue }

      // The items in both would have two labels.
      fail Problem.overlapping_stretches(window_index, previous_index, index)
    }

    checked.push(stretch)
    previous_index = index
  }

  checked
}

fn divide<L: Equal + Copy + Owned>(
  list_size: Size,
  window: Place,
  stretches: [Stretch<L>],
  edge_slack: Size,
) -> List<Piece<L>> {
  claim every piece in result {
    piece.is_made_of(stretches, window.start, window.end, list_size, edge_slack)
  }

  var pieces = List<Piece<L>>(), done = window.start
  for index, stretch in stretches {
    start = window.start + stretch.start
    end = window.start + stretch.end
    if done < start {
      pieces.push(Piece { start: done, end: start, label: none, window })
    }

    // Nothing is cut off by an edge that's also the end of the list.
    is_cut_at_start = index == 0 and start - window.start <= edge_slack and window.start > 0
    is_cut_at_end =
      index == stretches.size - 1 and window.end - end <= edge_slack and window.end < list_size
    label: L? = stretch.label
    follows_same_label = pieces.last() is some(previous) and previous.label == label
    pieces.push(Piece {
      start,
      end,
      label,
      window,
      is_cut_at_start,
      is_cut_at_end,
      follows_same_label,
    })

    done = end
  }

  if done < window.end {
    pieces.push(Piece { start: done, end: window.end, label: none, window })
  }

  pieces
}

fn sweep_over<L>(pieces: [Piece<L>]) -> Sweep {
  Sweep(pieces.map(piece => Span { start: piece.start, end: piece.end }))
}

// Whether the item before `position`, read from `left`, and the item at it, read from `right`, are
// in one finding.
fn are_one_finding<L: Equal>(left: Piece<L>, right: Piece<L>, position: Size) -> Bool {
  run_together(left, right, position)
    and (left.is_cut_at_end
      or right.is_cut_at_start
      or (left.start, left.end) == (right.start, right.end))
}

// Whether two stretches have one label, and neither's window saw it stop just before `position`.
fn run_together<L: Equal>(left: Piece<L>, right: Piece<L>, position: Size) -> Bool {
  left.label is not none
    and left.label == right.label
    and (position < left.end or position == left.window.end)
    and (right.start < position or position == right.window.start)
}
