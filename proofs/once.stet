// Proves that a stretch that every window over it saw alike is reported once. A route that split it
// would have a break, and reading more of it from one window would save that break. None of this
// is compiled.

part of stitch

// A stretch that reaches an edge of its window is cut off, unless the list ends there.
spec fn are_cut_at_edges<L>(pieces: [Piece<L>], size: Int) -> Bool {
  every piece in pieces {
    if piece.label is not none {
      (piece.is_cut_at_start or piece.window.start < piece.start or piece.start == 0)
        and (piece.is_cut_at_end or piece.end < piece.window.end or piece.end >= size)
    }
  }
}

// The route, but with the items from `start` up to `end` read from one piece.
spec fn rerouted(route: [Size?], start: Int, end: Int, piece: Size?) -> [Size?] {
  claim result.size == route.size
  claim every position in 0..route.size {
    result[position] == if start <= position < end { piece } else { route[position] }
  }

  decreases end - start

  if end <= start { return route }
  rest = rerouted(route, start, end - 1, piece)
  if 0 < end <= route.size { rest.with_item_at(end - 1, piece) } else { rest }
}

// A route has fewer breaks than another if it avoids one of them, and adds none.
proof fn has_fewer_breaks<L: Equal + Copy>(
  end: Int,
  better: [Size?],
  route: [Size?],
  avoided: Int,
  pieces: [Piece<L>],
  comparisons: [Comparison],
) {
  require better.size == route.size, 0 <= end <= route.size, 0 <= avoided
  require every position in 0..route.size {
    route_breaks_at(position, better, pieces, comparisons) + Int(position == avoided)
      <= route_breaks_at(position, route, pieces, comparisons)
  }

  claim route_breaks_before(end, better, pieces, comparisons) + Int(avoided < end)
    <= route_breaks_before(end, route, pieces, comparisons)

  decreases end

  if end > 0 {
    has_fewer_breaks(end - 1, better, route, avoided, pieces, comparisons)
  }
}

// The route is the best there is, for these pieces.
spec fn is_best<L: Equal + Copy>(
  route: [Size?],
  pieces: [Piece<L>],
  comparisons: [Comparison],
) -> Bool {
  are_tidy(pieces)
    and are_comparisons_of(comparisons, pieces)
    and is_route(route, pieces)
    and has_fewest_breaks(route, pieces, comparisons)
}

// If it costs no more to get into a stretch at `start` and out of it at `end`, the best route has
// no break in between, or reading that part of the stretch would have been better.
proof fn has_no_break_within<L: Equal + Copy>(
  position: Int,
  start: Int,
  end: Int,
  index: Size,
  route: [Size?],
  pieces: [Piece<L>],
  comparisons: [Comparison],
) {
  require is_best(route, pieces, comparisons), index < pieces.size, pieces[index].label is not none
  require 0 <= start <= position <= end <= route.size, start < end, position < route.size
  require pieces[index].start <= start, end <= pieces[index].end

  spec way_in =
    breaks_of_step(start, route.get(start - 1) else none, some(index), pieces, comparisons)
  spec way_out = breaks_of_step(end, some(index), route.get(end) else none, pieces, comparisons)

  require way_in <= route_breaks_at(start, route, pieces, comparisons)
  require end == route.size or way_out <= route_breaks_at(end, route, pieces, comparisons)

  claim route_breaks_at(position, route, pieces, comparisons)
    == if position == start { way_in } else if position == end { way_out } else { 0 }

  better = rerouted(route, start, end, some(index))

  prove is_route(better, pieces)
  if route_breaks_at(position, better, pieces, comparisons)
      < route_breaks_at(position, route, pieces, comparisons) {
    has_fewer_breaks(route.size, better, route, position, pieces, comparisons)
  }
}

// Two stretches that share an item are joined for free, if they may be joined at all.
proof fn is_joined_for_free<L: Equal + Copy>(
  position: Int,
  left: Size,
  right: Size,
  pieces: [Piece<L>],
  comparisons: [Comparison],
) {
  require are_tidy(pieces), left < pieces.size, right < pieces.size
  require pieces[left].runs_into(pieces[right], position), pieces[left].may_join(pieces[right])
  require pieces[left].has(position - 1),
    pieces[right].has(position),
    pieces[left].has(position) or pieces[right].has(position - 1)
  claim breaks_of_step(position, some(left), some(right), pieces, comparisons) == 0
}

proof fn is_joined_inside<L: Equal + Copy>(
  position: Int,
  stretch: Stretch<L>,
  route: [Size?],
  pieces: [Piece<L>],
  comparisons: [Comparison],
) {
  require is_best(route, pieces, comparisons), are_cut_at_edges(pieces, route.size)
  require not is_disputed_before(stretch.end, stretch.start, stretch.end, stretch.label, pieces)
  require 0 <= stretch.start < position < stretch.end <= route.size
  require every at in stretch.start..stretch.end { is_in_a_piece(at, pieces) }
  claim is_joined_at(position, route, pieces)

  prove every at in stretch.start..stretch.end {
    route[at] is some(index) and pieces[index].is_clip_of(stretch.start, stretch.end, stretch.label)
  }

  if not is_joined_at(position, route, pieces)
      and route[position] is some(right)
      and route[stretch.start] is some(first)
      and route[stretch.end - 1] is some(last) {
    prove route_breaks_at(position, route, pieces, comparisons) > 0
    prove pieces[right].start == stretch.start and stretch.start + 1 < stretch.end
    if pieces[first].may_join(pieces[right]) {
      // The route could have passed to the right piece after the stretch's first item.
      is_joined_for_free(stretch.start + 1, first, right, pieces, comparisons)
      has_no_break_within(position, stretch.start + 1, position, right, route, pieces, comparisons)
    } else {
      // The first piece has all of the stretch, so the route could have kept to it until the last
      // item.
      is_joined_for_free(stretch.end - 1, first, last, pieces, comparisons)
      has_no_break_within(
        position,
        stretch.start,
        stretch.end - 1,
        first,
        route,
        pieces,
        comparisons,
      )
    }
  }
}

// A finding only runs on past an end of the stretch where two windows touch, or at a seam.
proof fn runs_on_only_if_cut<L: Equal + Copy>(
  position: Int,
  stretch: Stretch<L>,
  route: [Size?],
  pieces: [Piece<L>],
  windows: [StretchWindow<L>],
  size: Size,
  edge_slack: Int,
) {
  require are_valid_stretch_windows(size, windows), are_pieces_of(pieces, windows, size, edge_slack)
  require is_route(route, pieces)
  require not is_disputed_before(stretch.end, stretch.start, stretch.end, stretch.label, pieces)
  require stretch.start < stretch.end, position == stretch.start or position == stretch.end
  claim if is_joined_at(position, route, pieces) {
    touch_at(position, windows) or has_seam(position, stretch.label, windows, size, edge_slack)
  }

  seams_are_alike(position, stretch.label, pieces, windows, size, edge_slack)
}

proof fn is_reported_once<L: Equal + Copy>(
  stretch: Stretch<L>,
  findings: [Finding<L>],
  route: [Size?],
  pieces: [Piece<L>],
  comparisons: [Comparison],
  windows: [StretchWindow<L>],
  size: Size,
  edge_slack: Size,
) {
  require are_valid_stretch_windows(size, windows), are_pieces_of(pieces, windows, size, edge_slack)
  require route.size == size,
    is_route(route, pieces),
    has_fewest_breaks(route, pieces, comparisons),
    are_comparisons_of(comparisons, pieces)
  require are_along(findings, route, pieces), all_confirm(stretch, windows)
  claim any finding in findings { finding.reports(stretch, windows, size, edge_slack) }

  // All that's needed of the windows is how their pieces lie, and that each one over the stretch is
  // just its part of it.
  prove are_tidy(pieces) and are_cut_at_edges(pieces, size)

  confirm_alike(stretch.start, stretch.end, stretch.label, pieces, windows, size, edge_slack)
  prove every position in stretch.start..stretch.end {
    is_in_a_piece(position, pieces) and 0 <= position < size
  }

  prove is_in_a_piece(stretch.start, pieces)
    and is_in_a_piece(stretch.end - 1, pieces)
    and 0 <= stretch.start
    and stretch.end <= size
  prove every position in stretch.start + 1..stretch.end {
    is_joined_at(position, route, pieces)
  } by {
    is_joined_inside(position, stretch, route, pieces, comparisons)
  }

  runs_on_only_if_cut(stretch.start, stretch, route, pieces, windows, size, edge_slack)
  runs_on_only_if_cut(stretch.end, stretch, route, pieces, windows, size, edge_slack)
  prove piece_at(stretch.start, route, pieces)?.label == some(stretch.label)
}
