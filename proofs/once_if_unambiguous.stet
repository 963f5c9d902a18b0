// Proves that an unambiguous stretch is reported at most once, however windows differ on its ends,
// and that no findings meet at a seam. None of this is compiled.

part of stitch

// What's known of the findings, in the terms of the pieces.
spec fn are_best<L: Equal + Copy>(
  findings: [Finding<L>],
  size: Int,
  route: [Size?],
  terrain: Terrain<L>,
) -> Bool {
  route.size == size
    and is_best(route, terrain)
    and fill_their_windows(terrain.pieces)
    and are_along(findings, route, terrain.pieces)
    and every piece in terrain.pieces { piece.end <= size }
}

spec fn Finding.is_of_piece<L: Equal>(self, stretch: Piece<L>) -> Bool {
  stretch.label == some(@label) and @start < stretch.end and stretch.start < @end
}

proof fn has_the_anchor<L: Equal + Copy>(
  finding: Finding<L>,
  index: Size,
  anchor: Size,
  findings: [Finding<L>],
  size: Size,
  route: [Size?],
  terrain: Terrain<L>,
) {
  spec pieces = terrain.pieces

  require are_best(findings, size, route, terrain), findings.has(finding), index < pieces.size
  require terrain.comparisons[index].anchor == some(anchor), finding.is_of_piece(pieces[index])

  claim finding.start <= anchor < finding.end

  prove terrain.comparisons[index].has_anchor_of(pieces[index], pieces)
    and follows(finding, route, pieces)

  if anchor < finding.start {
    nothing_is_forbidden(finding.start, size, route, terrain)
  } else if finding.end <= anchor {
    nothing_is_forbidden(finding.end, size, route, terrain)
    stops_at_its_end(finding, findings, route, pieces)
    prove pieces[index].crosses_to_anchor(
      finding.end,
      label_of(route[finding.end - 1], pieces),
      terrain.comparisons[index],
    )
  }
}

// If a whole stretch's versions are all alike, the best route leaves no gap between two of them.
proof fn has_no_gap<L: Equal + Copy>(
  end: Int,
  start: Int,
  left: Size,
  right: Size,
  whole: Piece<L>,
  route: [Size?],
  terrain: Terrain<L>,
) {
  spec pieces = terrain.pieces

  require is_best(route, terrain), pieces.has(whole), whole.label is not none
  require not whole.is_cut(), whole.has_like_versions(pieces)
  require 0 <= whole.start < end <= start < whole.end <= route.size
  require route[end - 1] == some(left), left < pieces.size, pieces[left].label == whole.label
  require route[start] == some(right), right < pieces.size, pieces[right].label == whole.label

  claim is_joined_at(end, route, pieces)

  prove pieces[left].is_version_of(whole) and pieces[right].is_version_of(whole)

  if end < start and not is_joined_at(end, route, pieces) {
    prove breaks_by_stopping(end, some(left), route[end], terrain)
    has_no_break_within(end, end, start, left, route, terrain)
  }
}

proof fn unambiguous_piece_is_reported_once<L: Equal + Copy>(
  one: Finding<L>,
  other: Finding<L>,
  index: Size,
  findings: [Finding<L>],
  size: Size,
  route: [Size?],
  terrain: Terrain<L>,
) {
  spec pieces = terrain.pieces

  require are_best(findings, size, route, terrain), findings.has(one), findings.has(other)
  require index < pieces.size, pieces[index].is_unambiguous(pieces)
  require one.is_of_piece(pieces[index]), other.is_of_piece(pieces[index])

  claim other.start < one.end

  if terrain.comparisons[index].anchor is some(anchor) {
    has_the_anchor(one, index, anchor, findings, size, route, terrain)
    has_the_anchor(other, index, anchor, findings, size, route, terrain)
  } else if one.end <= other.start
      and route[one.end - 1] is some(left)
      and route[other.start] is some(right) {
    has_no_gap(one.end, other.start, left, right, pieces[index], route, terrain)
    stops_at_its_end(one, findings, route, pieces)
  }
}

proof fn are_unambiguous_alike<L: Equal>(
  piece: Piece<L>,
  own: Stretch<L>,
  window: StretchWindow<L>,
  pieces: [Piece<L>],
  windows: [StretchWindow<L>],
  size: Size,
  edge_slack: Int,
) {
  require are_valid_stretch_windows(size, windows), are_pieces_of(pieces, windows, size, edge_slack)
  require windows.has(window),
    window.stretches.has(own),
    piece.stands_for(own, window, size, edge_slack)
  require window.has_unambiguous(own, windows, size, edge_slack)
  claim piece.is_unambiguous(pieces)
}

// Puts both rules in the caller's terms.
proof fn nothing_is_counted_twice<L: Equal + Copy>(
  findings: [Finding<L>],
  route: [Size?],
  terrain: Terrain<L>,
  windows: [StretchWindow<L>],
  size: Size,
  edge_slack: Size,
) {
  spec pieces = terrain.pieces

  require are_valid_stretch_windows(size, windows), are_pieces_of(pieces, windows, size, edge_slack)
  require route.size == size, is_best(route, terrain), are_along(findings, route, pieces)

  claim report_unambiguous_stretches_once(findings, windows, size, edge_slack)
  claim never_meet_at_a_seam(findings, windows, size, edge_slack)

  prove fill_their_windows(pieces) and every piece in pieces { piece.end <= size }
  prove every window in windows {
    every own in window.stretches {
      if window.has_unambiguous(own, windows, size, edge_slack) {
        is_reported_at_most_once(
          window.start + own.start,
          window.start + own.end,
          own.label,
          findings,
        )
      }
    }
  } by {
    stretch_has_a_piece(own, window, pieces, windows, size, edge_slack)
    if pieces.find_where(piece => piece.stands_for(own, window, size, edge_slack)) is some(index) {
      are_unambiguous_alike(pieces[index], own, window, pieces, windows, size, edge_slack)
      prove every one in findings {
        every other in findings {
          if one.is_of_piece(pieces[index]) and other.is_of_piece(pieces[index]) {
            other.start < one.end
          }
        }
      } by {
        unambiguous_piece_is_reported_once(one, other, index, findings, size, route, terrain)
      }
    }
  }

  prove every one in findings {
    every other in findings {
      if one.end == other.start and one.label == other.label {
        not has_seam(one.end, one.label, windows, size, edge_slack)
      }
    }
  } by {
    nothing_is_forbidden(one.end, size, route, terrain)
    seams_are_alike(one.end, one.label, pieces, windows, size, edge_slack)
  }
}
