// Proves two things of a stretch that some windows missed, if one reported all of it and saw an
// end. A finding of it doesn't stop short of that end, unless there's a seam there. And seam or no
// seam, it isn't split. Either would be a break, and reading more of the stretch from one window
// would save that break. None of this is compiled.

part of stitch

// Each labeled piece among the stretch's items is either its window's part of the stretch, or has
// another label and lies inside it.
spec fn keep_to_ends_of<L: Equal>(stretch: Stretch<L>, pieces: [Piece<L>]) -> Bool {
  every piece in pieces {
    if piece.label is some(label) and piece.overlaps(stretch.start, stretch.end) {
      stretch.start <= piece.start
        and piece.end <= stretch.end
        and (label != stretch.label or piece.is_clip_of(stretch.start, stretch.end, stretch.label))
    }
  }
}

spec fn Piece.is_all_of<L: Equal>(self, stretch: Stretch<L>) -> Bool {
  @label is some(label)
    and label == stretch.label
    and (@start, @end) == (stretch.start, stretch.end)
}

// Each version of the stretch that isn't cut off at an end has that end in common with the others.
// So none has a fringe, and none could be longer.
proof fn has_no_fringe<L: Equal + Copy>(
  index: Size,
  stretch: Stretch<L>,
  size: Int,
  terrain: Terrain<L>,
) {
  spec pieces = terrain.pieces

  require are_cut_at_edges(pieces, size), keep_to_ends_of(stretch, pieces)
  require 0 <= stretch.start, stretch.end <= size, index < pieces.size
  require pieces[index].label == some(stretch.label),
    pieces[index].overlaps(stretch.start, stretch.end)

  claim terrain.comparisons[index].first_fringe == 0 and terrain.comparisons[index].last_fringe == 0
  claim if pieces[index].start == stretch.start {
    not terrain.comparisons[index].could_start_sooner
  }

  claim if pieces[index].end == stretch.end { not terrain.comparisons[index].could_end_later }
}

// No stretch lies across an end of this one, so a change there only breaks one by leaving out an
// item that it could have had, or by meeting at a seam.
proof fn is_free_to_change<L: Equal + Copy>(
  position: Int,
  left: Size?,
  right: Size?,
  terrain: Terrain<L>,
) {
  spec pieces = terrain.pieces

  require every piece in pieces { not piece.crosses(position) }
  require left is none or may_read(left, position - 1, pieces), may_read(right, position, pieces)
  require not (label_of(left, pieces) == label_of(right, pieces)
    and is_seam_at(position, label_of(left, pieces), pieces))
  require not (left is some(one)
    and right is some(other)
    and pieces[one].window.end == pieces[other].window.start)

  claim breaks_of_change(position, left, right, terrain) == 0
}

// The best route goes on with the stretch, once it has read one of its items.
proof fn is_joined_to_the_next<L: Equal + Copy>(
  position: Int,
  whole: Size,
  left: Size,
  stretch: Stretch<L>,
  route: [Size?],
  terrain: Terrain<L>,
) {
  spec pieces = terrain.pieces

  require is_best(route, terrain),
    are_cut_at_edges(pieces, route.size),
    keep_to_ends_of(stretch, pieces)
  require 0 <= stretch.start < position < stretch.end <= route.size
  require whole < pieces.size, pieces[whole].is_all_of(stretch), not pieces[whole].is_cut_at_end
  require route[position - 1] == some(left), left < pieces.size
  require pieces[left].label == some(stretch.label),
    not is_seam_at(stretch.end, some(stretch.label), pieces)

  claim is_joined_at(position, route, pieces)

  rest = if pieces[left].is_cut_at_end { whole } else { left }
  if not is_joined_at(position, route, pieces) {
    // Stopping here is a break, since the whole piece goes on to an end that was seen.
    has_no_fringe(left, stretch, route.size, terrain)
    prove breaks_by_stopping(position, some(left), route[position], terrain)

    // Going on to that end breaks nothing, so that route would have been better.
    prove pieces[rest].end == stretch.end and not pieces[rest].is_cut_at_end
    is_joined_for_free(position, left, rest, terrain)
    if stretch.end < route.size {
      is_free_to_change(stretch.end, some(rest), route[stretch.end], terrain)
    }

    has_no_break_within(position, position, stretch.end, rest, route, terrain)
  }
}

// The mirror image of is_joined_to_the_next.
proof fn is_joined_to_the_last<L: Equal + Copy>(
  position: Int,
  whole: Size,
  right: Size,
  stretch: Stretch<L>,
  route: [Size?],
  terrain: Terrain<L>,
) {
  spec pieces = terrain.pieces

  require is_best(route, terrain),
    are_cut_at_edges(pieces, route.size),
    keep_to_ends_of(stretch, pieces)
  require 0 <= stretch.start < position < stretch.end <= route.size
  require whole < pieces.size, pieces[whole].is_all_of(stretch), not pieces[whole].is_cut_at_start
  require route[position] == some(right), right < pieces.size
  require pieces[right].label == some(stretch.label),
    not is_seam_at(stretch.start, some(stretch.label), pieces)

  claim is_joined_at(position, route, pieces)

  rest = if pieces[right].is_cut_at_start { whole } else { right }
  if not is_joined_at(position, route, pieces) {
    prove breaks_by_starting(position, route[position - 1], some(right), terrain)
    is_joined_for_free(position, rest, right, terrain)
    is_free_to_change(stretch.start, route.get(stretch.start - 1) else none, some(rest), terrain)
    has_no_break_within(position, stretch.start, position, rest, route, terrain)
  }
}

proof fn reaches_the_ends_of_a_piece<L: Equal + Copy>(
  finding: Finding<L>,
  whole: Size,
  stretch: Stretch<L>,
  findings: [Finding<L>],
  route: [Size?],
  terrain: Terrain<L>,
) {
  spec pieces = terrain.pieces

  require are_cut_at_edges(pieces, route.size), keep_to_ends_of(stretch, pieces)
  require is_route(route, pieces), has_fewest_breaks(route, terrain)
  require are_along(findings, route, pieces), findings.has(finding)
  require whole < pieces.size, pieces[whole].is_all_of(stretch), stretch.end <= route.size
  require finding.label == stretch.label, finding.start < stretch.end, stretch.start < finding.end

  claim finding.start <= stretch.start
    or pieces[whole].is_cut_at_start
    or is_seam_at(stretch.start, some(stretch.label), pieces)
  claim stretch.end <= finding.end
    or pieces[whole].is_cut_at_end
    or is_seam_at(stretch.end, some(stretch.label), pieces)

  if stretch.start < finding.start
      and not pieces[whole].is_cut_at_start
      and not is_seam_at(stretch.start, some(stretch.label), pieces)
      and route[finding.start] is some(right) {
    is_joined_to_the_last(finding.start, whole, right, stretch, route, terrain)
  }

  if finding.end < stretch.end
      and not pieces[whole].is_cut_at_end
      and not is_seam_at(stretch.end, some(stretch.label), pieces)
      and route[finding.end - 1] is some(left) {
    is_joined_to_the_next(finding.end, whole, left, stretch, route, terrain)
  }
}

proof fn reaches_seen_ends<L: Equal + Copy>(
  finding: Finding<L>,
  stretch: Stretch<L>,
  findings: [Finding<L>],
  route: [Size?],
  terrain: Terrain<L>,
  windows: [StretchWindow<L>],
  size: Size,
  edge_slack: Size,
) {
  spec pieces = terrain.pieces

  require are_valid_stretch_windows(size, windows), are_pieces_of(pieces, windows, size, edge_slack)
  require route.size == size, is_route(route, pieces), has_fewest_breaks(route, terrain)
  require are_along(findings, route, pieces), findings.has(finding)
  require every window in windows { window.keeps_to_ends_of(stretch) }

  claim finding.reaches_seen_ends_of(stretch, windows, size, edge_slack)

  prove keep_to_ends_of(stretch, pieces)

  seams_are_alike(stretch.start, stretch.label, pieces, windows, size, edge_slack)
  seams_are_alike(stretch.end, stretch.label, pieces, windows, size, edge_slack)

  if finding.label == stretch.label
      and finding.start < stretch.end
      and stretch.start < finding.end {
    prove every window in windows {
      every own in window.stretches {
        if window.places(own, stretch) {
          (finding.start <= stretch.start
              or window.cuts_start_of(own, edge_slack)
              or is_seam_at(stretch.start, some(stretch.label), pieces))
            and (stretch.end <= finding.end
              or window.cuts_end_of(own, size, edge_slack)
              or is_seam_at(stretch.end, some(stretch.label), pieces))
        }
      }
    } by {
      stretch_has_a_piece(own, window, pieces, windows, size, edge_slack)
      if pieces.find_where(piece => piece.stands_for(own, window, size, edge_slack))
          is some(whole) {
        reaches_the_ends_of_a_piece(finding, whole, stretch, findings, route, terrain)
      }
    }
  }
}

// The route is the best, the windows keep to the stretch's ends, and the piece at `whole` is all of
// it.
spec fn is_best_over<L: Equal + Copy>(
  stretch: Stretch<L>,
  whole: Size,
  route: [Size?],
  terrain: Terrain<L>,
) -> Bool {
  is_best(route, terrain)
    and are_cut_at_edges(terrain.pieces, route.size)
    and keep_to_ends_of(stretch, terrain.pieces)
    and whole < terrain.pieces.size
    and terrain.pieces[whole].is_all_of(stretch)
    and stretch.end <= route.size
}

// The route reads one of the stretch's items from the piece at `index`, which has its label.
spec fn reads_as<L: Equal>(
  stretch: Stretch<L>,
  position: Int,
  index: Size,
  route: [Size?],
  pieces: [Piece<L>],
) -> Bool {
  stretch.start <= position < stretch.end
    and route.get(position) == some(some(index))
    and index < pieces.size
    and pieces[index].label == some(stretch.label)
}

// The route could change to the piece at `index` here, with no more breaks than it has here now.
spec fn may_enter_at<L: Equal + Copy>(
  position: Int,
  index: Size,
  route: [Size?],
  terrain: Terrain<L>,
) -> Bool {
  breaks_of_step(position, route.get(position - 1) else none, some(index), terrain)
    <= route_breaks_at(position, route, terrain)
}

// The same, for changing from that piece back to the route.
spec fn may_leave_at<L: Equal + Copy>(
  position: Int,
  index: Size,
  route: [Size?],
  terrain: Terrain<L>,
) -> Bool {
  breaks_of_step(position, some(index), route.get(position) else none, terrain)
    <= route_breaks_at(position, route, terrain)
}

// If the left piece doesn't have the stretch's start, it may not be joined to the whole piece. But
// the route then got to it from one that may, or else by a break, since `seen` saw the start. So
// there's an earlier place to change to the whole piece.
proof fn whole_can_be_entered<L: Equal + Copy>(
  position: Int,
  left: Size,
  seen: Size,
  whole: Size,
  stretch: Stretch<L>,
  route: [Size?],
  terrain: Terrain<L>,
) {
  spec pieces = terrain.pieces

  require is_best_over(stretch, whole, route, terrain), position < stretch.end
  require reads_as(stretch, position - 1, left, route, pieces)
  require seen < pieces.size,
    pieces[seen].label == some(stretch.label),
    not pieces[seen].is_cut_at_start
  require pieces[seen].start == stretch.start, position <= pieces[seen].end

  claim if pieces[left].start == stretch.start or pieces[left].is_cut_at_end {
    breaks_of_step(position, some(left), some(whole), terrain) == 0
  } else {
    any start in stretch.start + 1..position { may_enter_at(start, whole, route, terrain) }
  }

  decreases position

  if pieces[left].start == stretch.start or pieces[left].is_cut_at_end {
    is_joined_for_free(position, left, whole, terrain)
  } else {
    // The left piece is a fragment, and its window starts inside the stretch.
    prove pieces[left].is_cut_at_start and stretch.start < position - 1
    if route[position - 2] is some(earlier) and pieces[earlier].label == some(stretch.label) {
      whole_can_be_entered(position - 1, earlier, seen, whole, stretch, route, terrain)
    } else {
      // It's a break to start with a fragment here, and no worse to start with the whole piece.
      prove breaks_by_starting(position - 1, route[position - 2], some(left), terrain)
      prove may_enter_at(position - 1, whole, route, terrain)
    }
  }
}

// The mirror image of whole_can_be_entered.
proof fn whole_can_be_left<L: Equal + Copy>(
  position: Int,
  right: Size,
  seen: Size,
  whole: Size,
  stretch: Stretch<L>,
  route: [Size?],
  terrain: Terrain<L>,
) {
  spec pieces = terrain.pieces

  require is_best_over(stretch, whole, route, terrain), stretch.start < position
  require reads_as(stretch, position, right, route, pieces)
  require seen < pieces.size,
    pieces[seen].label == some(stretch.label),
    not pieces[seen].is_cut_at_end
  require pieces[seen].end == stretch.end, pieces[seen].start <= position

  claim if pieces[right].end == stretch.end or pieces[right].is_cut_at_start {
    breaks_of_step(position, some(whole), some(right), terrain) == 0
  } else {
    any end in position + 1..stretch.end { may_leave_at(end, whole, route, terrain) }
  }

  decreases stretch.end - position

  if pieces[right].end == stretch.end or pieces[right].is_cut_at_start {
    is_joined_for_free(position, whole, right, terrain)
  } else {
    prove pieces[right].is_cut_at_end and position + 1 < stretch.end
    if route[position + 1] is some(later) and pieces[later].label == some(stretch.label) {
      whole_can_be_left(position + 1, later, seen, whole, stretch, route, terrain)
    } else {
      prove may_leave_at(position + 1, whole, route, terrain)
    }
  }
}

// Between two of the stretch's items that the best route gives the label, at `first` and `last`, it
// only has a break where it joins. This never reroutes an end of the stretch, so a seam there
// doesn't matter.
proof fn has_no_break_between<L: Equal + Copy>(
  position: Int,
  first: Int,
  left: Size,
  last: Int,
  right: Size,
  whole: Size,
  stretch: Stretch<L>,
  route: [Size?],
  terrain: Terrain<L>,
) {
  spec pieces = terrain.pieces

  require is_best_over(stretch, whole, route, terrain), first < position <= last
  require reads_as(stretch, first, left, route, pieces),
    reads_as(stretch, last, right, route, pieces)

  claim is_joined_at(position, route, pieces) or route_breaks_at(position, route, terrain) == 0

  prove pieces[left].has(first)
    and pieces[left].is_clip_of(stretch.start, stretch.end, stretch.label)
  prove pieces[right].has(last)
    and pieces[right].is_clip_of(stretch.start, stretch.end, stretch.label)
  prove pieces[left].is_cut_at_end or pieces[left].end == stretch.end
  prove pieces[right].is_cut_at_start or pieces[right].start == stretch.start
  if not pieces[left].may_join(pieces[right]) {
    // The left piece saw the stretch's end and the right one its start, so the whole piece can take
    // over from somewhere before the one to somewhere after the other.
    whole_can_be_entered(first + 1, left, right, whole, stretch, route, terrain)
    whole_can_be_left(last, right, left, whole, stretch, route, terrain)
    prove every start in stretch.start + 1..first + 2 {
      every end in last..stretch.end {
        if start < end
            and may_enter_at(start, whole, route, terrain)
            and may_leave_at(end, whole, route, terrain) {
          route_breaks_at(position, route, terrain)
            == if position == start {
              breaks_of_step(start, route.get(start - 1) else none, some(whole), terrain)
            } else if position == end {
              breaks_of_step(end, some(whole), route.get(end) else none, terrain)
            } else {
              0
            }
        }
      }
    } by {
      has_no_break_within(position, start, end, whole, route, terrain)
    }

    prove if pieces[left].start == stretch.start { may_enter_at(first + 1, whole, route, terrain) }
    prove if pieces[right].end == stretch.end { may_leave_at(last, whole, route, terrain) }
  } else if first + 1 < last {
    // One of the three pieces has all the items between, and may be joined to the other two.
    between = if not pieces[left].is_cut_at_end {
      left
    } else if not pieces[right].is_cut_at_start {
      right
    } else {
      whole
    }

    has_no_break_within(position, first + 1, last, between, route, terrain)
  } else {
    // The two items are neighbors, so the route has joined them already.
    prove pieces[left].runs_into(pieces[right], position)
  }
}

// No finding of the stretch comes after another. The first would stop short of the end, and the
// second start after the start, and one of those is a break if the whole piece saw that end.
proof fn piece_is_not_split<L: Equal + Copy>(
  one: Finding<L>,
  other: Finding<L>,
  whole: Size,
  stretch: Stretch<L>,
  findings: [Finding<L>],
  route: [Size?],
  terrain: Terrain<L>,
) {
  spec pieces = terrain.pieces

  require is_best_over(stretch, whole, route, terrain)
  require not (pieces[whole].is_cut_at_start and pieces[whole].is_cut_at_end)
  require are_along(findings, route, pieces), findings.has(one), findings.has(other)
  require one.is_of(stretch.start, stretch.end, stretch.label),
    other.is_of(stretch.start, stretch.end, stretch.label)

  claim other.start < one.end

  prove follows(one, route, pieces) and follows(other, route, pieces)
  if one.end <= other.start
      and route[one.end - 1] is some(left)
      and route[other.start] is some(right) {
    if pieces[whole].is_cut_at_end {
      prove breaks_by_starting(other.start, route[other.start - 1], some(right), terrain)
      has_no_break_between(
        other.start,
        one.end - 1,
        left,
        other.start,
        right,
        whole,
        stretch,
        route,
        terrain,
      )
    } else {
      prove breaks_by_stopping(one.end, some(left), route[one.end], terrain)
      has_no_break_between(
        one.end,
        one.end - 1,
        left,
        other.start,
        right,
        whole,
        stretch,
        route,
        terrain,
      )
    }
  }
}

// Puts that in the caller's terms.
proof fn missed_stretches_are_not_split<L: Equal + Copy>(
  findings: [Finding<L>],
  route: [Size?],
  terrain: Terrain<L>,
  windows: [StretchWindow<L>],
  size: Size,
  edge_slack: Size,
) {
  spec pieces = terrain.pieces

  require are_valid_stretch_windows(size, windows), are_pieces_of(pieces, windows, size, edge_slack)
  require route.size == size, is_best(route, terrain), are_along(findings, route, pieces)

  claim never_split_missed_stretches(findings, windows, size, edge_slack)

  prove are_cut_at_edges(pieces, size)
  prove every stretch: Stretch<L> {
    every window in windows {
      every own in window.stretches {
        if (every other in windows { other.keeps_to_ends_of(stretch) })
            and window.places(own, stretch)
            and not (window.cuts_start_of(own, edge_slack)
              and window.cuts_end_of(own, size, edge_slack)) {
          is_reported_at_most_once(stretch.start, stretch.end, stretch.label, findings)
        }
      }
    }
  } by {
    stretch_has_a_piece(own, window, pieces, windows, size, edge_slack)
    if pieces.find_where(piece => piece.stands_for(own, window, size, edge_slack)) is some(whole) {
      prove every one in findings {
        every other in findings {
          if one.is_of(stretch.start, stretch.end, stretch.label)
              and other.is_of(stretch.start, stretch.end, stretch.label) {
            other.start < one.end
          }
        }
      } by {
        piece_is_not_split(one, other, whole, stretch, findings, route, terrain)
      }
    }
  }
}
