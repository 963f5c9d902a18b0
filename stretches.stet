// Stitches windows that have labeled stretches.

part of stitch

// Something that an analysis found. Its positions count from the start of its window.
pub data Stretch<L> { start: Int, end: Int, label: L }

// The `size` items from `start`, and what was found in them. The stretches may be in any order, but
// mustn't overlap. `run` is as in Window.
pub data StretchWindow<L> { start: Int, size: Int, stretches: List<Stretch<L>>, run: Int = 0 }

fn StretchWindow.place(self) -> Place { Place { start: @start, end: @start + @size, run: @run } }

// A stretch of the whole list. Its positions count from the start of the list.
pub data Finding<L> {
  start: Size,
  end: Size,
  label: L,
  // Some window saw part of it, and reported that part differently.
  is_disputed: Bool = false,
  // No window saw it start here, or none saw it end here, so it may be part of something longer.
  is_partial: Bool = false,
}

// Each list is in order, and its items never overlap.
pub data Stitched<L> {
  findings: List<Finding<L>>,
  // Where the windows disagree about an item's label or whether it has one, or about whether two
  // stretches with one label meet just before it.
  disputed: List<Span>,
  // What no window saw. An item that's neither here nor in a finding was settled as having no
  // label, or is disputed and was left out.
  uncovered: List<Span>,
}

// Returns the findings in a list of `size` items.
//
// `rule` says which label it prefers for a covered position, or none for no label. Its readings
// come most central first. It's followed as far as it can be without breaking a stretch, and an
// item only ever gets a label that some window gave it. So that a stretch isn't reported twice, an
// item on which windows differ may be trimmed from a finding's end, or left out.
//
// A stretch counts as cut off if it reaches an edge of its window. For an analysis that tends to
// stop a little short, set `edge_slack` to the number of unlabeled items that may lie between the
// two.
//
// `widening` adds items to the findings once they've been settled and marked. A finding stops at an
// end of the list, at a position that no window saw, and where it meets another.
pub fn stretches<L: Equal + Copy + Owned, E>(
  size: Size,
  windows: [StretchWindow<L>],
  rule: fn([Reading<L?>]) -> L? fails E = most_central,
  edge_slack: Size = 0,
  widening: Widening = Widening {},
) -> Stitched<L> fails Problem | E {
  claim (fails Problem) == not are_valid_stretch_windows(size, windows)

  // claims.stet lists these, and proved.stet says how a widened answer differs from one that isn't.
  claim if succeeds { result.is_right_however_widened(windows, size) }
  claim if succeeds and widening == Widening {} { result.is_right_for(windows, size, edge_slack) }

  var stitched = stitch_parts(size, windows, rule, edge_slack, window => window)
  stitched.widen(widening, size)
  stitched
}

// Stitches in five passes. Each needs all of the one before, since a choice at one item can depend
// on items far ahead of it.
// 1. pieces.stet checks the windows, and divides each into stretches and blanks, in a fixed order.
// 2. preferences.stet asks the rule which label it prefers for each item. Nothing else calls the
//    rule.
// 3. versions.stet compares each stretch with other windows' versions of it, to find its fringes,
//    anchor and seams. It needs the preferences to place an anchor where versions share no item.
// 4. route.stet chooses a piece for each item, so as to break the fewest stretches and then follow
//    the preferences.
// 5. The findings are read off that route, and marks.stet marks them and the positions. It only
//    goes by the pieces, so the route can't hide a disagreement.
//
// The last four each rewind one sweep, which says what pieces lie over a position.
//
// With distrust, each window may be just part of one of the caller's, which `whole_of` returns.
fn stitch_parts<L: Equal + Copy + Owned, E>(
  size: Size,
  windows: [StretchWindow<L>],
  rule: fn([Reading<L?>]) -> L? fails E,
  edge_slack: Size,
  whole_of: fn(Place) -> Place,
) -> Stitched<L> fails Problem | E {
  claim (fails Problem) == not are_valid_stretch_windows(size, windows)
  claim if succeeds { result.is_right_for(windows, size, edge_slack) }

  pieces = pieces_in_order(size, windows, edge_slack)
  var sweep = sweep_over(pieces)
  preferred = preferred_pieces(size, pieces, edit sweep, rule, whole_of)
  terrain = compare_versions(pieces, edit sweep, preferred)
  route = cheapest_route(size, terrain, edit sweep, preferred, whole_of)
  var findings = findings_along(terrain, route)
  mark_findings(edit findings, pieces, edit sweep)
  proof findings_are_right(findings, route, terrain, windows, size, edge_slack)
  prove every finding in findings { finding.is_marked_right(windows, size, edge_slack) } by {
    findings_are_marked_alike(finding, pieces, windows, size, edge_slack)
  }

  (disputed, uncovered) = marked_positions(size, pieces, edit sweep)
  prove every position in 0..size {
    pieces_disagree_at(position, pieces) == disagree_at(position, windows)
  } by {
    disputes_are_alike(position, pieces, windows, size, edge_slack)
  }

  Stitched { findings, disputed, uncovered }
}

// A route has the index of the piece that each position is read from, or none if it's uncovered or
// left out.
fn findings_along<L: Equal + Copy + Owned>(
  terrain: Terrain<L>,
  route: [Size?],
) -> List<Finding<L>> {
  proved require is_route(route, terrain.pieces)

  claim are_along(result, route, terrain.pieces)
  claim every finding in result { not finding.is_disputed }

  var findings = List<Finding<L>>()
  for position, step in route {
    invariant are_apart(findings, position)
    invariant every finding in findings { follows(finding, route, terrain.pieces) }
    invariant every done in 0..position {
      if piece_at(done, route, terrain.pieces)?.label is not none { is_found(done, findings) }
    }

    invariant if position > 0
        and route[position - 1] is some(last)
        and terrain.pieces[last].label is not none {
      findings.size > 0 and findings[findings.size - 1].end == position
    }

    index = step else continue
    label = terrain.pieces[index].label else continue
    is_joined = position > 0
      and route[position - 1] is some(left)
      and terrain.are_joined(left, index, position)

    if is_joined {
      findings[findings.size - 1].end = position + 1
    } else {
      findings.push(Finding { start: position, end: position + 1, label })
    }
  }

  findings
}
