// Says what it costs to read one item from one piece, and the next item from another. The head of
// route.stet lists the breaks, and proofs/breaks.stet defines them for the claims.

part of stitch

// What could count one thing twice is forbidden, and so costs more breaks than a whole list could
// have. Some route always avoids it: the one that reports no more than it has to.
const forbidden = 1 << 60

// Whether the item before `position`, read from the left piece, and the item at it, read from the
// right one, are in one finding.
fn Terrain.are_joined<L: Equal>(self, left: Size, right: Size, position: Size) -> Bool {
  proved require may_read(left, position - 1, @pieces) and may_read(right, position, @pieces)

  claim result == @pieces[left].joins(@pieces[right], position, @pieces)

  (before, after) = (@pieces[left], @pieces[right])
  may_be_one(before, after)
    and (run_together(before, after, position)
      or (@comparisons[right].starts_at_seam
        and (before.end, after.start) == (position, position)
        and before.label == after.label))
}

// How many breaks it costs to read the item before the crossing from the left piece, and the item
// after it from the right one.
fn Terrain.count_breaks_of_change<L: Equal + Copy>(
  self,
  left_index: Size?,
  right_index: Size?,
  crossing: Crossing,
) -> Int {
  proved require crossing.is_over(self)
  proved require left_index is none or may_read(left_index, crossing.position - 1, @pieces)
  proved require may_read(right_index, crossing.position, @pieces)

  claim result == breaks_of_change(crossing.position, left_index, right_index, self)

  if left_index is some(left)
      and right_index is some(right)
      and @are_joined(left, right, crossing.position) {
    // Two windows that only touch can't tell one stretch from two, so they defer to one that can.
    return Int(
      @pieces[left].window.end == @pieces[right].window.start
        and crossing.seen_across.has(@pieces[right].label, @pieces)
    )
  }

  if (right_index is some(right) and crossing.from_anchor.has(@pieces[right].label, @pieces))
      or (left_index is some(left) and crossing.to_anchor.has(@pieces[left].label, @pieces))
      or (left_index is some(left)
        and right_index is some(right)
        and crossing.seams.has(@pieces[left].label, @pieces)
        and @pieces[left].label == @pieces[right].label) {
    return forbidden
  }

  Int(
    (right_index is some(right) and @starts_badly(left_index, right, crossing))
      or (left_index is some(left) and @stops_badly(left, right_index, crossing))
      or (left_index is some(left)
        and right_index is some(right)
        and @meet_badly(left, right, crossing))
  )
}

// How many breaks it costs at least, to start a finding here with the piece at `index`.
fn Terrain.least_breaks_to_start<L: Equal + Copy>(self, index: Size, crossing: Crossing) -> Int {
  proved require crossing.is_over(self)
  proved require may_read(index, crossing.position, @pieces)

  claim every left: Size {
    if left < @pieces.size and not @pieces[left].may_join(@pieces[index]) {
      result <= breaks_of_change(crossing.position, left, index, self)
    }
  }

  piece = @pieces[index]
  if crossing.from_anchor.has(piece.label, @pieces) { return forbidden }
  Int(piece.is_under_way(crossing.position, @comparisons[index]))
}

// The position is past the stretch's start and its fringe, so a finding that starts with it here
// would break it.
fn Piece.is_under_way(self, position: Size, comparison: Comparison) -> Bool {
  @label is not none and not @is_cut_at_start and position - @start > comparison.first_fringe
}

// Whether it splits a stretch in two, if findings from these pieces meet. It does if they're
// versions of each other, or if they meet inside a third and neither's window saw two stretches.
fn Terrain.meet_badly<L: Equal + Copy>(self, left: Size, right: Size, crossing: Crossing) -> Bool {
  proved require crossing.is_over(self)
  proved require may_read(left, crossing.position - 1, @pieces)
    and may_read(right, crossing.position, @pieces)

  claim result == breaks_by_meeting(crossing.position, left, right, @pieces)

  label = @pieces[left].label
  run_together(@pieces[left], @pieces[right], crossing.position)
    or (label == @pieces[right].label
      and (crossing.from_seen_start.has(label, @pieces) or crossing.to_seen_end.has(label, @pieces))
      and not @pieces[right].follows_same_label
      and not is_followed_by_same_label(@pieces, left))
}

// How many items of their fringes two stretches lose, if they meet here.
fn Terrain.trimmed_between<L: Equal>(
  self,
  left_index: Size?,
  right_index: Size?,
  position: Size,
) -> Int {
  proved require left_index is none or may_read(left_index, position - 1, @pieces)
  proved require may_read(right_index, position, @pieces)

  left = left_index else return 0
  right = right_index else return 0
  if @are_joined(left, right, position) { return 0 }

  (after, before) = (@pieces[left].end - position, position - @pieces[right].start)
  (if after <= @comparisons[left].last_fringe { after } else { 0 })
    + (if before <= @comparisons[right].first_fringe { before } else { 0 })
}

// Whether it spoils a stretch to stop reading the piece at `index` at the crossing.
fn Terrain.stops_badly<L: Equal + Copy>(
  self,
  index: Size,
  next: Size?,
  crossing: Crossing,
) -> Bool {
  proved require crossing.is_over(self)
  proved require may_read(index, crossing.position - 1, @pieces)
    and may_read(next, crossing.position, @pieces)

  claim result == breaks_by_stopping(crossing.position, index, next, self)

  piece = @pieces[index]
  if piece.label is none { return false }

  // A fragment can't stand in for a stretch that another window followed to its real end.
  if piece.is_cut_at_end and crossing.to_seen_end.has(piece.label, @pieces) { return true }
  if crossing.position == piece.end { return next is none and @comparisons[index].could_end_later }

  // It may lose some of its fringe to the next stretch, since windows differ on where the two meet.
  // If that has the same label, its own window has to have seen two stretches as well.
  right = next else return true
  if piece.end - crossing.position <= @comparisons[index].last_fringe
      and @pieces[right].label is not none
      and (@pieces[right].label != piece.label or is_followed_by_same_label(@pieces, index)) {
    return false
  }

  // The cut end of a fragment is its least reliable part, so it may give way to the next window.
  // But if that window saw all of the fragment's items, the fragment is kept or dropped as a whole.
  // And if it finds the same label in what would be trimmed, the two should be joined, as they
  // should at a seam.
  window = @pieces[right].window
  not piece.is_cut_at_end
    or @comparisons[index].ends_at_seam
    or window.start <= piece.start
    or window.finds_before(piece.end, piece.label, @pieces[right..])
}

// The mirror image of stops_badly.
fn Terrain.starts_badly<L: Equal + Copy>(
  self,
  previous: Size?,
  index: Size,
  crossing: Crossing,
) -> Bool {
  proved require crossing.is_over(self)
  proved require previous is none or may_read(previous, crossing.position - 1, @pieces)
  proved require may_read(index, crossing.position, @pieces)

  claim result == breaks_by_starting(crossing.position, previous, index, self)

  piece = @pieces[index]
  if piece.label is none { return false }
  if piece.is_cut_at_start and crossing.from_seen_start.has(piece.label, @pieces) { return true }
  if crossing.position == piece.start {
    return previous is none and @comparisons[index].could_start_sooner
  }

  left = previous else return true
  if crossing.position - piece.start <= @comparisons[index].first_fringe
      and @pieces[left].label is not none
      and (@pieces[left].label != piece.label or piece.follows_same_label) {
    return false
  }

  window = @pieces[left].window
  not piece.is_cut_at_start
    or @comparisons[index].starts_at_seam
    or piece.end <= window.end
    or window.finds_from(piece.start, piece.label, @pieces[..left + 1])
}
