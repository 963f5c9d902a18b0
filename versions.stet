// Compares each stretch with its versions, which are the stretches that overlap it and have its
// label. Here a stretch counts as one of its own versions.
//
// A stretch is unambiguous if its window saw it whole, and saw all of its versions, and no window
// has two of those. It then has to be reported at most once.

part of stitch

// What a route goes over: all the windows' pieces, and how each compares with its versions. Other
// code names a piece by its index in both lists.
type Terrain<L: Equal> { pieces: [Piece<L>], comparisons: List<Comparison> }
  claim are_tidy(@pieces) and are_comparisons_of(@comparisons, @pieces)

// What comes of comparing a piece with its versions. The fringes give a finding with its label more
// places to start and stop, and the other fields give it fewer.
type Comparison {
  // If the stretch is unambiguous and its versions differ, an item that any finding of it has to
  // have. No item is in two findings, so there's then just one.
  anchor: Size? = none,
  // How many of its first items, and of its last, are its fringe. They lie beyond an end of another
  // version, where that version's window has no more of the stretch, and are at most half of it. An
  // end that's cut off neither has a fringe nor makes one.
  first_fringe: Size = 0,
  last_fringe: Size = 0,
  // A version has the item before the stretch, or the item after it, and could stand in for it: it
  // has all of the stretch, or most of it lies beyond.
  could_start_sooner: Bool = false,
  could_end_later: Bool = false,
  // It has a seam for its label at that end, as is_seam explains.
  starts_at_seam: Bool = false,
  ends_at_seam: Bool = false,
}

// What's true of the versions of the piece at index `of`, and so of any with its ends and label.
// `reach` goes from the first item of any of them to the last. The comparison's anchor only applies
// if a window saw the stretch whole, and saw all of that.
type Versions { of: Size, reach: Span, comparison: Comparison }

// Compares every piece with its versions. `preferred` is from preferred_pieces.
fn compare_versions<L: Equal + Copy>(
  pieces: [Piece<L>],
  edit sweep: Sweep,
  preferred: [Size?],
) -> Terrain<L> {
  from pieces
  proved require are_tidy(pieces) and is_over(pieces, sweep)

  claim identical(result.pieces, pieces) and sweep.spans == old sweep.spans

  sweep.rewind()
  var comparisons = List.filled(pieces.size, Comparison {})
  var near = List<Size>(), known = List<Versions>()
  net_preferences = pieces.map(piece => net_preference_for(piece, pieces, preferred))
  order = copy sweep.by_start
  for at, index in order {
    invariant is_over(pieces, sweep) and comparisons.size == pieces.size
    invariant every each in known {
      each.of < pieces.size and each.are_of(pieces[each.of], pieces)
    }

    invariant every other, piece in pieces {
      if piece.label is none { comparisons[other] == Comparison {} }
    }

    invariant every done in 0..at {
      if pieces[order[done]].label is not none {
        comparisons[order[done]].is_of(pieces[order[done]], pieces)
      }
    }

    piece = pieces[index]
    if piece.label is none { continue }

    // Where windows overlap deeply, hundreds may have the very same stretch.
    known.retain(each => pieces[each.of].start == piece.start)
    if not known.any(each => pieces[each.of].is_like(piece)) {
      sweep.gather(max(piece.start - 1, 0), piece.end + 1, edit near)
      known.push(versions_of(index, near, pieces, preferred, net_preferences))
    }

    // A NaN isn't even like itself.
    versions = known.first_where(each => pieces[each.of].is_like(piece)) else continue
    proof versions_are_shared(versions, pieces[versions.of], piece, pieces)
    comparisons[index] = versions.comparison_for(piece, proof_only(pieces))
  }

  Terrain { pieces, comparisons }
}

// Takes account of where the piece's own window ends.
fn Versions.comparison_for<L: Equal>(
  self,
  piece: Piece<L>,
  pieces: ProofOnly<[Piece<L>]>,
) -> Comparison {
  proved require @are_of(piece, pieces) and piece.label is not none

  claim result.is_of(piece, pieces)

  var comparison = @comparison
  is_whole = not piece.is_cut_at_start and not piece.is_cut_at_end
  saw_all = piece.window.start <= @reach.start and @reach.end <= piece.window.end
  if not (is_whole and saw_all) { comparison.anchor = none }

  // A finding that has a fragment may begin anywhere in it, and so inside any of its versions.
  if piece.is_cut_at_start {
    comparison.first_fringe = 0
    comparison.could_end_later = piece.end < @reach.end
  }

  if piece.is_cut_at_end {
    comparison.last_fringe = 0
    comparison.could_start_sooner = @reach.start < piece.start
  }

  comparison
}

fn Piece.has_in_fringe(self, position: Size, comparison: Comparison) -> Bool {
  position < @start + comparison.first_fringe or @end - comparison.last_fringe <= position
}

fn Piece.is_like<L: Equal>(self, other: Piece<L>) -> Bool {
  (@start, @end) == (other.start, other.end) and @label == other.label
}

// How many more of a stretch's items the rule prefers its label for than not.
fn net_preference_for<L: Equal>(piece: Piece<L>, pieces: [Piece<L>], preferred: [Size?]) -> Int {
  if piece.label is none { return 0 }
  preferred_items =
    preferred[piece.start..piece.end].count(choice => is_preferred(piece.label, choice, pieces))
  2 * preferred_items - (piece.end - piece.start)
}

// `near` has the indexes of the pieces that overlap or meet the stretch, in the order of their
// starts.
fn versions_of<L: Equal + Copy>(
  index: Size,
  near: [Size],
  pieces: [Piece<L>],
  preferred: [Size?],
  net_preferences: [Int],
) -> Versions {
  proved require are_tidy(pieces) and index < pieces.size and pieces[index].label is not none
  proved require are_near(near, pieces[index].start, pieces[index].end, pieces)

  claim result.of == index and result.are_of(pieces[index], pieces)

  stretch = pieces[index]
  versions = near.filter(at => {
    pieces[at].start < stretch.end
      and stretch.start < pieces[at].end
      and pieces[at].label == stretch.label
  })

  prove are_versions_of(versions, stretch, pieces)
  var comparison = Comparison {
    starts_at_seam: is_seam(stretch.start, stretch.label, near, pieces),
    ends_at_seam: is_seam(stretch.end, stretch.label, near, pieces),
  }

  var reach = Span { start: stretch.start, end: stretch.end }, common = reach
  for count, at in versions {
    invariant comparison.is_borne_out(stretch, pieces)
      and comparison.has_seams_of(stretch, pieces)
      and comparison.anchor is none
    invariant reach.start <= stretch.start <= common.start
      and common.end <= stretch.end <= reach.end
    invariant every done in 0..count {
      reach.start <= pieces[versions[done]].start <= common.start
        and common.end <= pieces[versions[done]].end <= reach.end
    }

    invariant any other in pieces { other.is_version_of(stretch) and other.start == reach.start }
    invariant any other in pieces { other.is_version_of(stretch) and other.end == reach.end }
    invariant any other in pieces { other.is_version_of(stretch) and other.start == common.start }
    invariant any other in pieces { other.is_version_of(stretch) and other.end == common.end }

    version = pieces[at]
    reach = Span { start: min(reach.start, version.start), end: max(reach.end, version.end) }
    common = Span { start: max(common.start, version.start), end: min(common.end, version.end) }
    comparison.add_version(at, stretch, pieces)
  }

  // Versions that all have the same ends need no anchor, since reading on through a gap between two
  // findings would always break fewer stretches.
  if reach == common or has_two_in_a_window(stretch, versions, pieces) {
    return Versions { of: index, reach, comparison }
  }

  // An item that every window gave the label has to be in a finding anyway, and one that's in every
  // version rules none of them out. Only if there's neither does the anchor have to take sides.
  comparison.anchor = if first_unanimous(stretch, near, pieces) is some(item) {
    item
  } else if common.start < common.end {
    (common.start + common.end) / 2
  } else {
    most_preferred_item(stretch, versions, pieces, preferred, net_preferences)
  }

  Versions { of: index, reach, comparison }
}

fn has_two_in_a_window<L: Equal>(stretch: Piece<L>, versions: [Size], pieces: [Piece<L>]) -> Bool {
  proved require are_tidy(pieces) and are_versions_of(versions, stretch, pieces)

  claim result == stretch.has_two_versions_in_a_window(pieces)

  versions.any(at => pieces[at].window.finds_before(stretch.end, stretch.label, pieces[at + 1..]))
}

// Returns the stretch's first item that every window over it gave its label.
fn first_unanimous<L: Equal>(stretch: Piece<L>, near: [Size], pieces: [Piece<L>]) -> Size? {
  proved require are_near(near, stretch.start, stretch.end, pieces)

  claim if result is some(item) {
    stretch.has(item) and is_unanimous(item, stretch.label, pieces)
  }

  claim if result is none {
    every position in stretch.start..stretch.end {
      not is_unanimous(position, stretch.label, pieces)
    }
  }

  var item = stretch.start
  for at in near {
    other = pieces[at]
    if item < other.start { break }
    if other.label != stretch.label { item = max(item, other.end) }
  }

  if item < stretch.end { item } else { none }
}

// A seam is where a fragment is cut off just as it meets a stretch with its label, whose window saw
// all of the fragment and gave none of it that label. The two are then taken for one thing, unless
// some window found two stretches meeting there. `near` has the pieces on both sides of the
// position.
fn is_seam<L: Equal>(position: Size, label: L?, near: [Size], pieces: [Piece<L>]) -> Bool {
  proved require are_tidy(pieces)
    and are_near(near, position, position, pieces)
    and label is not none

  claim result == is_seam_at(position, label, pieces)

  is_cut_before = near.any(at => {
    fragment = pieces[at]
    fragment.is_cut_at_end
      and fragment.end == position
      and fragment.label == label
      and near.any(other => follows_and_missed(other, fragment, pieces))
  })

  prove is_cut_before == is_cut_just_before(position, label, pieces)
  is_cut_after = near.any(at => {
    fragment = pieces[at]
    fragment.is_cut_at_start
      and fragment.start == position
      and fragment.label == label
      and near.any(other => precedes_and_missed(other, fragment, pieces))
  })

  prove is_cut_after == is_cut_just_after(position, label, pieces)
  (is_cut_before or is_cut_after) and not near.any(at => {
    pieces[at].start == position and pieces[at].follows_same_label and pieces[at].label == label
  })
}

// The piece at `index` has the fragment's label and starts where it ends, and its window missed it.
fn follows_and_missed<L: Equal>(index: Size, fragment: Piece<L>, pieces: [Piece<L>]) -> Bool {
  claim if are_tidy(pieces) and fragment.start < fragment.end {
    result == fragment.is_missed_before(pieces[index], pieces)
  }

  met = pieces[index]
  met.start == fragment.end
    and met.window.start <= fragment.start
    and met.label == fragment.label
    and not met.window.finds_from(fragment.start, fragment.label, pieces[..index])
}

// The mirror image of follows_and_missed.
fn precedes_and_missed<L: Equal>(index: Size, fragment: Piece<L>, pieces: [Piece<L>]) -> Bool {
  claim if are_tidy(pieces) and fragment.start < fragment.end {
    result == fragment.is_missed_after(pieces[index], pieces)
  }

  met = pieces[index]
  met.end == fragment.start
    and fragment.end <= met.window.end
    and met.label == fragment.label
    and not met.window.finds_before(fragment.end, fragment.label, pieces[index + 1..])
}

// Takes account of the stretch's version at `index`.
fn Comparison.add_version<L: Equal>(edit self, index: Size, stretch: Piece<L>, pieces: [Piece<L>]) {
  proved require index < pieces.size
    and pieces[index].is_version_of(stretch)
    and @is_borne_out(stretch, pieces)

  claim @is_borne_out(stretch, pieces)
  claim (@anchor, @starts_at_seam, @ends_at_seam)
    == (old @anchor, old @starts_at_seam, old @ends_at_seam)

  version = pieces[index]
  (before, after) = (version.start - stretch.start, stretch.end - version.end)
  half = (stretch.end - stretch.start) / 2

  // If the version's window doesn't give the label to the items beyond the version, they may be as
  // much as half of the stretch. If it does, in a neighbor that reaches in, that neighbor is a
  // version too, and they have to be fewer. Otherwise a window that splits the stretch down the
  // middle would make a fringe of each half, and so of all of it.
  if @first_fringe < before <= half
      and not version.is_cut_at_start
      and (not version.window.finds_from(stretch.start, stretch.label, pieces[..index])
        or (before < half and pieces[index - 1].start < stretch.start)) {
    @first_fringe = before
  }

  if @last_fringe < after <= half
      and not version.is_cut_at_end
      and (not version.window.finds_before(stretch.end, stretch.label, pieces[index + 1..])
        or (after < half and stretch.end < pieces[index + 1].end)) {
    @last_fringe = after
  }

  version_half = (version.end - version.start) / 2
  if before < 0 and (after <= 0 or -before > version_half) { @could_start_sooner = true }
  if after < 0 and (before <= 0 or -after > version_half) { @could_end_later = true }
}

// Returns an item of the stretch that's in the version that the rule prefers most. If it can be,
// it's one for which the rule prefers the label. It's near the middle, since ends may be trimmed.
fn most_preferred_item<L: Equal + Copy>(
  stretch: Piece<L>,
  versions: [Size],
  pieces: [Piece<L>],
  preferred: [Size?],
  net_preferences: [Int],
) -> Size {
  claim stretch.has(result)

  best = versions.max_by(at => {
    version = pieces[at]
    shared = preferred[max(stretch.start, version.start)..min(stretch.end, version.end)]
    has_preferred_item = shared.any(choice => is_preferred(stretch.label, choice, pieces))
    (has_preferred_item, net_preferences[at], -version.start, -version.end)
  }) else panic("a stretch is one of its own versions")

  start = max(stretch.start, pieces[best].start)
  end = min(stretch.end, pieces[best].end)
  List.filled_by(end - start, offset => start + offset).min_by(item => {
    (not is_preferred(stretch.label, preferred[item], pieces), (item - (start + end) / 2).abs())
  }) else panic("a version overlaps its stretch")
}
