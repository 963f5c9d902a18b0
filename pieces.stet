// Checks windows of stretches, and divides them into pieces.

part of stitch

// One of a window's stretches, or a blank between them, which has no label. Each item of a window
// is in exactly one of its pieces. Positions count from the start of the list.
type Piece<L> {
  start: Size,
  end: Size,
  label: L?,
  window: Place,
  is_cut_at_start: Bool = false,
  is_cut_at_end: Bool = false,
  // The window has another stretch with this label, which ends where this one starts.
  follows_same_label: Bool = false,
}

// A set of labels. It holds the index of a piece with each, since a label may be slow to copy.
type Labels { examples: List<Size> = [] }

fn Labels.has<L: Equal>(self, label: L?, pieces: [Piece<L>]) -> Bool {
  claim result == @holds(label, pieces)

  @examples.any(index => pieces[index].label == label)
}

// Adds the label of the piece at `index`.
fn Labels.add<L: Equal>(edit self, index: Size, pieces: [Piece<L>]) {
  claim every label: L? {
    @holds(label, pieces) == ((old self).holds(label, pieces) or label == pieces[index].label)
  }

  if not @has(pieces[index].label, pieces) { @examples.push(index) }
}

fn Labels.clear(edit self) { @examples.clear() }

// Returns all the windows' pieces, sorted by their windows' places and then by their starts.
// Nothing after this can depend on the order in which the windows arrived.
fn pieces_in_order<L: Equal + Copy + Owned>(
  size: Size,
  windows: [StretchWindow<L>],
  edge_slack: Size,
) -> List<Piece<L>> {
  claim succeeds == are_valid_stretch_windows(size, windows)
  claim if succeeds { are_pieces_of(result, windows, size, edge_slack) }

  var places = List<Place>(), pieces_by_window = List<List<Piece<L>>>()
  for index, window in windows {
    invariant places.size == index and pieces_by_window.size == index
    invariant every done in 0..index {
      windows[done].is_valid(size) and windows[done].is_at(places[done])
    }

    invariant every done in 0..index {
      windows[done].divides_into(pieces_by_window[done], size, edge_slack)
    }

    if not is_in_list(size, window.start, window.size) { fail Problem.window_outside_list(index) }
    place = window.place()
    places.push(place)
    stretches = checked_stretches(index, window)
    divided = divide(size, place, stretches, edge_slack)
    prove every piece in divided { piece.is_from(window, size, edge_slack) } by {
      stretch_order_is_ignored(piece, stretches, window.stretches, size, edge_slack)
    }

    prove window.divides_into(divided, size, edge_slack)
    pieces_by_window.push(divided)
  }

  prove every a in 0..windows.size {
    every b in 0..windows.size {
      if places[a] == places[b] {
        (pieces_by_window[a] == pieces_by_window[b])
          == have_same_items(windows[a].stretches, windows[b].stretches)
      }
    }
  } by {
    pieces_tell_windows_apart(
      windows[a],
      pieces_by_window[a],
      windows[b],
      pieces_by_window[b],
      size,
      edge_slack,
    )
  }

  order = distinct_in_order(places, (a, b) => pieces_by_window[a] == pieces_by_window[b])
  prove are_valid_stretch_windows(size, windows)
  var pieces = List<Piece<L>>()
  for at, index in order {
    invariant pieces_by_window.size == windows.size
    invariant every later in at..order.size {
      windows[order[later]].divides_into(pieces_by_window[order[later]], size, edge_slack)
    }

    invariant every piece in pieces {
      every later in at..order.size { piece.window < places[order[later]] }
    }

    invariant are_sorted(pieces)
    invariant every done in 0..at { windows[order[done]].is_filled_by(pieces) }
    invariant every piece in pieces {
      any window in windows { piece.is_from(window, size, edge_slack) }
    }

    pieces.append(replace(edit pieces_by_window[index], []))
  }

  pieces
}

// Returns a window's stretches in order, without repeats.
fn checked_stretches<L: Equal + Copy + Owned>(
  window_index: Int,
  window: StretchWindow<L>,
) -> List<Stretch<L>> {
  claim succeeds == fit_in(window.size, window.stretches)
  claim if succeeds {
    have_same_items(result, window.stretches) and are_in_order(result)
  }

  var checked = List<Stretch<L>>(), previous_index = 0
  sorted = window.stretches.sorted_indexes((a, b) => a.start < b.start)
  for at, index in sorted {
    invariant are_in_order(checked)
    invariant every stretch in checked {
      0 <= stretch.start < stretch.end <= window.size and window.stretches.has(stretch)
    }

    invariant every done in 0..at { checked.has(window.stretches[sorted[done]]) }
    invariant every stretch in checked {
      every later in at..sorted.size { stretch.start <= window.stretches[sorted[later]].start }
    }

    stretch = window.stretches[index]
    if stretch.end <= stretch.start { fail Problem.empty_stretch(window_index, index) }
    if stretch.start < 0 or stretch.end > window.size {
      fail Problem.stretch_outside_window(window_index, index)
    }

    if checked.last() is some(previous) and stretch.start < previous.end {
      if stretch == previous { continue }

      // The items in both would have two labels.
      fail Problem.overlapping_stretches(window_index, previous_index, index)
    }

    checked.push(stretch)
    previous_index = index
  }

  checked
}

fn divide<L: Equal + Copy + Owned>(
  list_size: Size,
  window: Place,
  stretches: [Stretch<L>],
  edge_slack: Size,
) -> List<Piece<L>> {
  proved require window.start <= window.end and are_in_order(stretches)
  proved require every stretch in stretches {
    0 <= stretch.start < stretch.end <= window.end - window.start
  }

  claim are_sorted(result)
  claim every piece in result {
    piece.window == window and piece.is_made_of(stretches, list_size, edge_slack)
  }

  claim every position in window.start..window.end {
    any piece in result { piece.has(position) }
  }

  var pieces = List<Piece<L>>(), done = window.start
  for index, stretch in stretches {
    invariant done == window.start + if index == 0 { 0 } else { stretches[index - 1].end }
    invariant (pieces.size == 0) == (index == 0)
    invariant if index > 0 {
      pieces[pieces.size - 1].label == some(stretches[index - 1].label)
    }

    invariant every piece in pieces { piece.window == window and piece.end <= done }
    invariant are_sorted(pieces)
    invariant every position in window.start..done {
      any piece in pieces { piece.has(position) }
    }

    start = window.start + stretch.start
    end = window.start + stretch.end
    if done < start {
      pieces.push(Piece { start: done, end: start, label: none, window })
    }

    // Nothing is cut off by an edge that's also the end of the list.
    is_cut_at_start = index == 0 and start - window.start <= edge_slack and window.start > 0
    is_cut_at_end =
      index == stretches.size - 1 and window.end - end <= edge_slack and window.end < list_size
    label: L? = stretch.label
    follows_same_label = pieces.last() is some(previous) and previous.label == label
    pieces.push(Piece {
      start,
      end,
      label,
      window,
      is_cut_at_start,
      is_cut_at_end,
      follows_same_label,
    })

    done = end
  }

  if done < window.end {
    pieces.push(Piece { start: done, end: window.end, label: none, window })
  }

  pieces
}

fn sweep_over<L>(pieces: [Piece<L>]) -> Sweep {
  Sweep(pieces.map(piece => Span { start: piece.start, end: piece.end }))
}

fn is_followed_by_same_label<L>(pieces: [Piece<L>], index: Size) -> Bool {
  pieces.get(index + 1) is some(next) and next.follows_same_label
}

// Whether the window gives the label to an item before `end`, among those of its pieces that
// `later` begins with.
fn Place.finds_before<L: Equal>(self, end: Size, label: L?, later: [Piece<L>]) -> Bool {
  for piece in later {
    if piece.window != self or end <= piece.start { break }
    if piece.label == label { return true }
  }

  false
}

// The mirror image of finds_before.
fn Place.finds_from<L: Equal>(self, start: Size, label: L?, earlier: [Piece<L>]) -> Bool {
  for piece in reverse earlier {
    if piece.window != self or piece.end <= start { break }
    if piece.label == label { return true }
  }

  false
}

// Pieces are only ever joined if they have the same ends, or one was cut off on the side that faces
// the other.
fn may_be_one<L>(left: Piece<L>, right: Piece<L>) -> Bool {
  left.is_cut_at_end or right.is_cut_at_start or (left.start, left.end) == (right.start, right.end)
}

// Whether two stretches have one label, and neither's window saw it stop just before `position`. If
// they share no item, their windows have to touch there.
fn run_together<L: Equal>(left: Piece<L>, right: Piece<L>, position: Size) -> Bool {
  if left.label is none or left.label != right.label { return false }
  match (position < left.end, right.start < position) {
    (true, true) => true
    (true, false) => right.is_cut_at_start
    (false, true) => left.is_cut_at_end
    (false, false) => left.window.end == right.window.start
  }
}
