// The terms and the lemma that the claims about stretches use. None of this is compiled.

part of stitch

// The findings are in order and inside the list, none is empty, and no item is in two.
spec fn are_apart<L>(findings: [Finding<L>], size: Int) -> Bool {
  (every finding in findings { finding.start < finding.end <= size })
    and every later in 0..findings.size {
      every earlier in 0..later { findings[earlier].end <= findings[later].start }
    }
}

// The stretch has the finding's label, and either has all of its items or has some and was cut off.
spec fn StretchWindow.accounts_for<L: Equal>(
  self,
  stretch: Stretch<L>,
  finding: Finding<L>,
  size: Int,
  edge_slack: Int,
) -> Bool {
  has_all = @has_in(stretch, finding.start) and @has_in(stretch, finding.end - 1)
  has_some = @start + stretch.start < finding.end and finding.start < @start + stretch.end
  is_cut = (stretch.start <= edge_slack and @start > 0)
    or (@size - stretch.end <= edge_slack and @start + @size < size)
  stretch.label == finding.label and (has_all or (has_some and is_cut))
}

// The same, for a piece.
spec fn Piece.accounts_for<L: Equal>(self, finding: Finding<L>) -> Bool {
  has_all = @start <= finding.start and finding.end <= @end
  has_some = @start < finding.end and finding.start < @end
  @label == some(finding.label) and (has_all or (has_some and @is_cut()))
}

spec fn Piece.is_cut(self) -> Bool { @is_cut_at_start or @is_cut_at_end }

spec fn Finding.differs_only_in_marks<L: Equal>(self, other: Finding<L>) -> Bool {
  @start == other.start and @end == other.end and identical(@label, other.label)
}

spec fn may_read<L>(piece: Size?, position: Int, pieces: [Piece<L>]) -> Bool {
  index = piece else return true
  index < pieces.size and pieces[index].start <= position < pieces[index].end
}

// Each position is read from a piece that has it.
spec fn is_route<L>(route: [Size?], pieces: [Piece<L>]) -> Bool {
  every position, piece in route { may_read(piece, position, pieces) }
}

// Each step is in a piece that has its position, and leads back to the position before.
spec fn are_linked<L>(steps: [Step], pieces: [Piece<L>]) -> Bool {
  every step in steps {
    step.position < 0
      or (may_read(step.piece, step.position, pieces)
        and step.previous < steps.size
        and steps[step.previous].position == step.position - 1)
  }
}

// There's at least one candidate, and they all end at this position.
spec fn are_at(position: Int, candidates: [Candidate], steps: [Step]) -> Bool {
  candidates.size > 0 and every candidate in candidates {
    candidate.step < steps.size and steps[candidate.step].position == position
  }
}

spec fn piece_at<L: Copy>(position: Int, route: [Size?], pieces: [Piece<L>]) -> Piece<L>? {
  try pieces.get(try try route.get(position))
}

// The items on both sides are read from the same stretch, or from two of which one was cut off.
spec fn may_join_at<L: Copy>(position: Int, route: [Size?], pieces: [Piece<L>]) -> Bool {
  left = piece_at(position - 1, route, pieces) else return false
  right = piece_at(position, route, pieces) else return false
  (left.start, left.end) == (right.start, right.end) or left.is_cut_at_end or right.is_cut_at_start
}

// Each item of the finding is read from a stretch with its label, and each join in it is allowed.
spec fn follows<L: Equal + Copy>(finding: Finding<L>, route: [Size?], pieces: [Piece<L>]) -> Bool {
  (every position in finding.start..finding.end {
    piece_at(position, route, pieces)?.label == some(finding.label)
  }) and every position in finding.start + 1..finding.end { may_join_at(position, route, pieces) }
}

proof fn one_stretch_or_a_cut<L: Copy>(pieces: [Piece<L>], route: [Size?], first: Int, last: Int) {
  require first <= last,
    every position in first + 1..last + 1 { may_join_at(position, route, pieces) }
  claim piece_at(first, route, pieces)?.start == piece_at(last, route, pieces)?.start
    or any position in first..last + 1 {
      piece_at(position, route, pieces) is some(piece) and piece.is_cut()
    }

  decreases last - first

  if first < last { one_stretch_or_a_cut(pieces, route, first, last - 1) }
}
