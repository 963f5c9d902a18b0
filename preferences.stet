// Works out what the rule prefers for each item, and how far each choice for the item is from that.

part of stitch

// How an item's reading differs from what the rule prefers. It's only misplaced if it lies on the
// wrong side of a boundary that windows differ on.
type Mistake = mislabeled | misplaced

// How the windows' labels clash on some item. This only guides the route. The disputed mark is
// wider, and marks.stet works it out.
type Clash {
  position: Size = 0,
  // What preferred_pieces returned for it.
  preferred: Size? = none,
  // They each gave it a label, but not all the same one. Only then may it be left out.
  is_between_labels: Bool = false,
  // If so, these are the labels of the stretches that have it in their fringe.
  fringes: Labels = Labels {},
  // They only differ on a boundary. So the earlier version of one stretch, and the later version of
  // the next, may both be reported without it. If just one of the two has versions, that goes only
  // for its outermost item.
  is_over_boundary: Bool = false,
}

// Asks the rule about each covered position, once and in order. Returns the index of a piece there
// with the label that it prefers, or none if there's no such piece.
//
// A piece's window may be just part of one of the caller's, which `whole_of` returns. Stretches are
// cut by the part's edges, but readings and margins go by the whole's.
fn preferred_pieces<L: Equal + Copy + Owned, E>(
  size: Size,
  pieces: [Piece<L>],
  edit sweep: Sweep,
  rule: fn([Reading<L?>]) -> L? fails E,
  whole_of: fn(Place) -> Place,
) -> List<Size?> fails E {
  claim sweep.spans == old sweep.spans

  sweep.rewind()
  var preferred = List<Size?>.filled(size, none)
  var covering = List<Size>(), readings = List<Reading<L?>>()
  for position in 0..size {
    sweep.move_to(position)
    if sweep.covering.is_empty() { continue }

    covering.clear()
    covering.extend(sweep.covering)
    covering.sort_by(index => whole_of(pieces[index].window).rank(position))
    readings.clear()
    for index in covering {
      window = whole_of(pieces[index].window)
      readings.push(Reading { value: pieces[index].label, position, window })
    }

    label = rule(readings)
    preferred[position] = covering.first_where(index => pieces[index].label == label)
  }

  preferred
}

fn is_preferred<L: Equal>(label: L?, preferred: Size?, pieces: [Piece<L>]) -> Bool {
  preferred is some(index) and pieces[index].label == label
}

fn Clash.move_to<L: Equal>(
  edit self,
  position: Size,
  preferred: Size?,
  terrain: Terrain<L>,
  covering: [Size],
) {
  proved require are_covering(covering, position, terrain.pieces)

  claim @position == position and @is_over(terrain)

  Terrain { pieces, comparisons } = terrain
  @position = position
  @preferred = preferred
  @fringes.clear()
  @is_over_boundary = false
  @is_between_labels = covering.all(index => pieces[index].label is not none)
    and covering[1..].any(index => pieces[index].label != pieces[covering[0]].label)
  if not @is_between_labels { return }

  for at, index in covering {
    invariant every each in @fringes.examples { is_in_fringe(position, each, terrain) }
    invariant @fringes.examples.size <= 1
      or (@is_over_boundary
        and pieces[@fringes.examples[0]].label != pieces[@fringes.examples[1]].label)
    invariant if @is_over_boundary { is_over_boundary(position, terrain) }
    invariant @is_over_boundary or every done in 0..at {
      if is_in_fringe(position, covering[done], terrain) {
        @fringes.holds(pieces[covering[done]].label, pieces)
          and pieces[covering[done]].start < position < pieces[covering[done]].end - 1
      }
    }

    piece = pieces[index]
    if not piece.has_in_fringe(position, comparisons[index]) { continue }
    @fringes.add(index, pieces)
    if @fringes.examples.size > 1 or position == piece.start or position == piece.end - 1 {
      @is_over_boundary = true
    }
  }
}

// Fills `choices` with the pieces that the item may be read from, and then none if it may be left
// out.
fn Clash.list_choices<L: Equal>(
  self,
  edit choices: List<Size?>,
  covering: [Size],
  terrain: ProofOnly<Terrain<L>>,
) {
  proved require @is_over(terrain) and are_covering(covering, @position, terrain.pieces)
  proved require not covering.is_empty()

  claim choices.size > 0
  claim every choice: Size? {
    choices.has(choice) == may_read(choice, @position, terrain.pieces)
  }

  choices.clear()
  for at, index in covering {
    invariant choices.size == at and every done in 0..at { choices[done] == some(covering[done]) }

    choices.push(index)
  }

  if @is_between_labels { choices.push(none) }
}

// Judges reading the item from the piece at `index`, or leaving it out.
fn Clash.mistake_of<L: Equal>(self, index: Size?, terrain: Terrain<L>) -> Mistake? {
  Terrain { pieces, comparisons } = terrain
  at = @preferred else return :mislabeled
  preferred_piece = pieces[at]
  own = index else {
    return if @fringes.has(preferred_piece.label, pieces) { :misplaced } else { :mislabeled }
  }

  piece = pieces[own]
  if piece.label != preferred_piece.label {
    is_at_boundary =
      @fringes.has(preferred_piece.label, pieces) and @fringes.has(piece.label, pieces)
    return if is_at_boundary { :misplaced } else { :mislabeled }
  }

  // It's as wrong to split a fragment off a stretch that a more central window goes on with, unless
  // that window has much the same boundary.
  is_split_off = piece.start == @position
    and piece.follows_same_label
    and (piece.is_cut_at_end or pieces[own - 1].is_cut_at_start)
    and preferred_piece.start + comparisons[at].first_fringe < @position
    and @position < preferred_piece.end - comparisons[at].last_fringe
  if is_split_off { :mislabeled } else { none }
}
