// Compares each stretch with its versions, which are the stretches that overlap it and have its
// label. Here a stretch counts as one of its own versions.

part of stitch

// What a piece's versions say about where findings with its label may start and stop.
type Leeway {
  // If the stretch may only be reported once, an item that any finding of it has to have. No item
  // is in two findings, so there's then just one.
  anchor: Size? = none,
  // How many of its first items, and of its last, are its fringe. They lie beyond an end of another
  // version, where that version's window has no more of the stretch, and are at most half of it. An
  // end that's cut off neither has a fringe nor makes one.
  first_fringe: Size = 0,
  last_fringe: Size = 0,
  // A version has the item before the stretch, or the item after it, and could stand in for it: it
  // has all of the stretch, or most of it lies beyond.
  could_start_sooner: Bool = false,
  could_end_later: Bool = false,
  // It has a seam for its label at that end, as is_seam explains.
  starts_at_seam: Bool = false,
  ends_at_seam: Bool = false,
}

// What's true of the versions of the piece at index `of`, and so of any with its ends and label.
// `reach` goes from the first item of any of them to the last. The leeway's anchor only applies if
// a window saw the stretch whole, and saw all of that.
type Versions { of: Size, reach: Span, leeway: Leeway }

// Returns each piece's leeway. `preferred` is from preferred_pieces.
fn leeways_of<L: Equal + Copy>(
  pieces: [Piece<L>],
  edit sweep: Sweep,
  preferred: [Size?],
) -> List<Leeway> {
  sweep.rewind()
  var leeways = List.filled(pieces.size, Leeway {})
  var near = List<Size>(), known = List<Versions>()
  favors = pieces.map(piece => favor_of(piece, pieces, preferred))
  for index in copy sweep.by_start {
    piece = pieces[index]
    if piece.label is none { continue }

    // Where windows overlap deeply, hundreds may have the very same stretch.
    known.retain(each => pieces[each.of].start == piece.start)
    if not known.any(each => pieces[each.of].is_like(piece)) {
      sweep.gather(max(piece.start - 1, 0), piece.end + 1, edit near)
      known.push(versions_of(index, near, pieces, preferred, favors))
    }

    versions = known.first_where(each => pieces[each.of].is_like(piece)) else continue
    is_whole = not piece.is_cut_at_start and not piece.is_cut_at_end
    saw_all = piece.window.start <= versions.reach.start and versions.reach.end <= piece.window.end
    leeways[index] = versions.leeway
    if not (is_whole and saw_all) { leeways[index].anchor = none }

    // A finding that has a fragment may begin anywhere in it, and so inside any of its versions.
    if piece.is_cut_at_start {
      leeways[index].first_fringe = 0
      leeways[index].could_end_later = piece.end < versions.reach.end
    }

    if piece.is_cut_at_end {
      leeways[index].last_fringe = 0
      leeways[index].could_start_sooner = versions.reach.start < piece.start
    }
  }

  leeways
}

fn Piece.has_in_fringe(self, position: Size, leeway: Leeway) -> Bool {
  position < @start + leeway.first_fringe or @end - leeway.last_fringe <= position
}

fn Piece.overlaps_with(self, other: Piece<L>) -> Bool { @start < other.end and other.start < @end }

fn Piece.is_like<L: Equal>(self, other: Piece<L>) -> Bool {
  (@start, @end) == (other.start, other.end) and @label == other.label
}

// How many more of a stretch's items the rule prefers its label for than not.
fn favor_of<L: Equal>(piece: Piece<L>, pieces: [Piece<L>], preferred: [Size?]) -> Int {
  if piece.label is none { return 0 }
  preferred[piece.start..piece.end].sum(choice => if is_preferred(piece.label, choice, pieces) {
    1
  } else {
    -1
  })
}

// `near` has the indexes of the pieces that overlap or meet the stretch, in the order of their
// starts.
fn versions_of<L: Equal + Copy>(
  index: Size,
  near: [Size],
  pieces: [Piece<L>],
  preferred: [Size?],
  favors: [Int],
) -> Versions {
  stretch = pieces[index]
  var reach = Span { start: stretch.start, end: stretch.end }, common = reach
  var first_unanimous = stretch.start, has_two = false
  var leeway = Leeway {
    starts_at_seam: is_seam(stretch.start, stretch.label, near, pieces),
    ends_at_seam: is_seam(stretch.end, stretch.label, near, pieces),
  }

  for at in near {
    other = pieces[at]
    if not other.overlaps_with(stretch) { continue }
    if other.label != stretch.label {
      if other.start <= first_unanimous { first_unanimous = max(first_unanimous, other.end) }
      continue
    }

    reach = Span { start: min(reach.start, other.start), end: max(reach.end, other.end) }
    common = Span { start: max(common.start, other.start), end: min(common.end, other.end) }
    has_two = has_two or other.window.finds_before(stretch.end, stretch.label, pieces[at + 1..])
    leeway.allow_for(at, stretch, pieces)
  }

  // Versions that all have the same ends need no anchor, since reading on through a gap between two
  // findings would always break fewer stretches.
  if has_two or reach == common { return Versions { of: index, reach, leeway } }

  // An item that every window gave the label has to be in a finding anyway, and one that's in every
  // version rules none of them out. Only if there's neither does the anchor have to take sides.
  leeway.anchor = if first_unanimous < stretch.end {
    first_unanimous
  } else if common.start < common.end {
    (common.start + common.end) / 2
  } else {
    favored_item(stretch, near, pieces, preferred, favors)
  }

  Versions { of: index, reach, leeway }
}

// A seam is where a fragment is cut off just as it meets a stretch with its label, whose window saw
// all of the fragment and gave none of it that label. The two are then taken for one thing, unless
// some window found two stretches meeting there. `near` has the pieces on both sides of the
// position.
fn is_seam<L: Equal>(position: Size, label: L?, near: [Size], pieces: [Piece<L>]) -> Bool {
  is_missed_on_the_left = near.any(at => {
    fragment = pieces[at]
    fragment.is_cut_at_end
      and fragment.end == position
      and fragment.label == label
      and near.any(other => {
        met = pieces[other]
        met.start == position
          and met.window.start <= fragment.start
          and met.label == label
          and not met.window.finds_from(fragment.start, label, pieces[..other])
      })
  })

  is_missed_on_the_right = near.any(at => {
    fragment = pieces[at]
    fragment.is_cut_at_start
      and fragment.start == position
      and fragment.label == label
      and near.any(other => {
        met = pieces[other]
        met.end == position
          and fragment.end <= met.window.end
          and met.label == label
          and not met.window.finds_before(fragment.end, label, pieces[other + 1..])
      })
  })

  (is_missed_on_the_left or is_missed_on_the_right) and not near.any(at => {
    pieces[at].start == position and pieces[at].follows_same_label and pieces[at].label == label
  })
}

// Takes account of the stretch's version at `index`.
fn Leeway.allow_for<L: Equal>(edit self, index: Size, stretch: Piece<L>, pieces: [Piece<L>]) {
  version = pieces[index]
  (before, after) = (version.start - stretch.start, stretch.end - version.end)
  half = (stretch.end - stretch.start) / 2

  // A neighbor with the same label that only reaches a little way into the stretch isn't more of
  // it.
  if @first_fringe < before <= half
      and not version.is_cut_at_start
      and (not version.window.finds_from(stretch.start, stretch.label, pieces[..index])
        or (before < half and pieces[index - 1].start < stretch.start)) {
    @first_fringe = before
  }

  if @last_fringe < after <= half
      and not version.is_cut_at_end
      and (not version.window.finds_before(stretch.end, stretch.label, pieces[index + 1..])
        or (after < half and stretch.end < pieces[index + 1].end)) {
    @last_fringe = after
  }

  version_half = (version.end - version.start) / 2
  if before < 0 and (after <= 0 or -before > version_half) { @could_start_sooner = true }
  if after < 0 and (before <= 0 or -after > version_half) { @could_end_later = true }
}

// Returns an item of the stretch that's in the version that the rule favors most. If it can be,
// it's one for which the rule prefers the label. It's near the middle, since ends may be trimmed.
fn favored_item<L: Equal + Copy>(
  stretch: Piece<L>,
  near: [Size],
  pieces: [Piece<L>],
  preferred: [Size?],
  favors: [Int],
) -> Size {
  best = near
      .filter(at => pieces[at].overlaps_with(stretch) and pieces[at].label == stretch.label)
      .max_by(at => {
        version = pieces[at]
        shared = preferred[max(stretch.start, version.start)..min(stretch.end, version.end)]
        is_wanted = shared.any(choice => is_preferred(stretch.label, choice, pieces))
        (is_wanted, favors[at], -version.start, -version.end)
      })
    else panic("a stretch is one of its own versions")

  start = max(stretch.start, pieces[best].start)
  end = min(stretch.end, pieces[best].end)
  List.filled_by(end - start, offset => start + offset).min_by(item => {
    (not is_preferred(stretch.label, preferred[item], pieces), (item - (start + end) / 2).abs())
  }) else panic("a version overlaps its stretch")
}
