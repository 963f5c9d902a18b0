// Chooses which window to read each position from.
//
// Taking each item from its most central window would change windows in the middle of stretches. If
// one window saw "New York" as a place and the next as a team, "New" could come out as a place and
// "York" as a team. So the choice is made for the list as a whole, as the cheapest route through
// the windows' pieces (the Viterbi algorithm).

part of stitch

// What's wrong with a route. Each field outweighs those after it.
data Cost {
  // The changes of window that break a stretch, or leave out an item without need.
  breaks: Int = 0,
  // The items with each kind of Mistake. They're counted apart, so that a boundary never decides
  // about anything else.
  mislabeled: Int = 0,
  // Trimmed items count here too, or ends would be trimmed where a whole version does as well.
  misplaced: Int = 0,
  left_out: Int = 0,
  trimmed: Int = 0,
  // The items' margins in all, but negative, since more is better.
  minus_margins: Int = 0,
}

Cost is Ordered

// What could count one thing twice is forbidden, and so costs more breaks than a whole list could
// have. Some route always avoids it: the one that reports no more than it has to.
const forbidden = 1 << 60

// A position of some route. `piece` is none if it's uncovered or left out, and `previous` is the
// index of the step for the position before it. `breaks` counts those of the route so far.
type Step { piece: Size?, previous: Size, position: ProofOnly<Int>, breaks: ProofOnly<Int> }

// The cheapest route that ends with the step at this index.
type Candidate { step: Size, cost: Cost }

// The labels of the stretches that have both the item at some position and the one before it.
type Crossing<L> {
  // Those whose windows saw them start, and those whose windows saw them end.
  from_seen_start: List<L?> = [],
  to_seen_end: List<L?> = [],
  // Those with an anchor before the position, and those with one at it or after it.
  from_anchor: List<L?> = [],
  to_anchor: List<L?> = [],
  // These labels have a seam at the position, so no two findings with one of them may meet there.
  seams: List<L?> = [],
}

// How the windows differ on some item.
type Dispute<L> {
  // They each gave it a label, but not all the same one. Only then may it be left out.
  is_between_labels: Bool = false,
  // If so, these are the labels of the stretches that have it in their fringe.
  fringes: List<L?> = [],
  // They only differ on a boundary. So the earlier version of one stretch, and the later version of
  // the next, may both be reported without it. If just one of the two has versions, that goes only
  // for its outermost item.
  is_over_boundary: Bool = false,
}

// Asks the rule about each covered position, once and in order. Returns the index of a piece there
// with the label that it prefers, or none if there's no such piece.
//
// A piece's window may be just part of one of the caller's, which `whole_of` returns. Stretches are
// cut by the part's edges, but readings and margins go by the whole's.
fn preferred_pieces<L: Equal + Copy + Owned, E>(
  size: Size,
  pieces: [Piece<L>],
  rule: fn([Reading<L?>]) -> L? fails E,
  whole_of: fn(Place) -> Place,
) -> List<Size?> fails E {
  var preferred = List<Size?>.filled(size, none), sweep = sweep_over(pieces)
  var covering = List<Size>(), readings = List<Reading<L?>>()
  for position in 0..size {
    sweep.move_to(position)
    if sweep.covering.is_empty() { continue }

    covering.clear()
    covering.extend(sweep.covering)
    covering.sort_by(index => whole_of(pieces[index].window).rank(position))
    readings.clear()
    for index in covering {
      window = whole_of(pieces[index].window)
      readings.push(Reading { value: pieces[index].label, position, window })
    }

    label = rule(readings)
    preferred[position] = covering.first_where(index => pieces[index].label == label)
  }

  preferred
}

fn is_preferred<L: Equal>(label: L?, preferred: Size?, pieces: [Piece<L>]) -> Bool {
  preferred is some(index) and pieces[index].label == label
}

// Returns the index of the piece to read each position from, or none where it's uncovered or left
// out.
fn cheapest_route<L: Equal + Copy + Owned>(
  size: Size,
  pieces: [Piece<L>],
  leeways: [Leeway],
  preferred: [Size?],
  whole_of: fn(Place) -> Place,
) -> List<Size?> {
  proved require are_tidy(pieces)

  claim result.size == size and is_route(result, pieces)
  claim has_fewest_breaks(result, pieces)

  // The first step stands before the list, so that every other has one before it.
  var steps: List<Step> = [
    Step { piece: none, previous: 0, position: proof_only(-1), breaks: proof_only(0) },
  ]
  var candidates: List<Candidate> = [Candidate { step: 0, cost: Cost {} }]
  var sweep = sweep_over(pieces), next = List<Candidate>()
  var crossing = Crossing<L> {}, dispute = Dispute<L> {}
  for position in 0..size {
    invariant are_ends_at(position - 1, candidates, steps, pieces) and are_by_cost(candidates)
    invariant are_unbeaten(position, size, candidates, steps, pieces)

    sweep.move_to(position)
    if sweep.covering.is_empty() {
      steps.push(Step {
        piece: none,
        previous: candidates[0].step,
        position: proof_only(position),
        breaks: proof_only(candidates[0].cost.breaks),
      })

      candidates.truncate(1)
      candidates[0].step = steps.size - 1
      continue
    }

    covering = sweep.covering[..]
    prove are_covering(covering, position, pieces)
    crossing.move_to(position, pieces, leeways, covering)
    dispute.move_to(position, pieces, leeways, covering)
    next.clear()
    for at, index in covering {
      invariant next.size == at and (at == 0 or are_ends_at(position, next, steps, pieces))
      invariant are_ends_at(position - 1, candidates, steps, pieces)
      invariant are_unbeaten(position, size, candidates, steps, pieces)
      invariant every done in 0..at {
        steps[next[done].step].piece == some(covering[done])
          and is_least_way_in(
            next[done].cost.breaks,
            covering[done],
            position,
            candidates,
            steps,
            pieces,
          )
      }

      piece = pieces[index]
      is_seen_across = piece.window.start == position
        and covering.any(
          other => pieces[other].window.start < position and pieces[other].label == piece.label
        )

      var (previous, cost) = cheapest_way_in(
        candidates, steps, pieces, leeways, index, position, crossing, is_seen_across,
      )
      cost.add(dispute.mistake_of(index, position, preferred[position], pieces, leeways))
      cost.minus_margins -= whole_of(piece.window).margin(position)
      next.push(Candidate { step: steps.size, cost })
      steps.push(Step {
        piece: index,
        previous,
        position: proof_only(position),
        breaks: proof_only(cost.breaks),
      })
    }

    if dispute.is_between_labels {
      var (previous, cost) =
        cheapest_way_in(candidates, steps, pieces, leeways, none, position, crossing, false)
      cost.breaks += Int(not dispute.is_over_boundary)
      cost.add(dispute.mistake_of(none, position, preferred[position], pieces, leeways))
      cost.left_out += 1
      next.push(Candidate { step: steps.size, cost })
      steps.push(Step {
        piece: none,
        previous,
        position: proof_only(position),
        breaks: proof_only(cost.breaks),
      })
    }

    proof next_are_unbeaten(position, size, candidates, next, covering, steps, pieces)

    next.sort_with((a, b) => {
      if a.cost != b.cost { return a.cost < b.cost }
      steps[a.step].rank(position, pieces, whole_of)
        < steps[b.step].rank(position, pieces, whole_of)
    })

    swap(edit candidates, edit next)
  }

  route_ending_at<L>(steps, candidates[0].step, size, proof_only(pieces))
}

// How an item's reading differs from what the rule prefers. It's only misplaced if it lies on the
// wrong side of a boundary that windows differ on.
type Mistake = mislabeled | misplaced

fn Cost.add(edit self, mistake: Mistake?) {
  if mistake == :mislabeled { @mislabeled += 1 }
  if mistake == :misplaced { @misplaced += 1 }
}

// Judges reading the item from the piece at `index`, or leaving it out.
fn Dispute.mistake_of<L: Equal>(
  self,
  index: Size?,
  position: Size,
  preferred: Size?,
  pieces: [Piece<L>],
  leeways: [Leeway],
) -> Mistake? {
  at = preferred else return :mislabeled
  wish = pieces[at]
  own = index else return if @fringes.has(wish.label) { :misplaced } else { :mislabeled }
  piece = pieces[own]
  if piece.label != wish.label {
    is_at_boundary = @fringes.has(wish.label) and @fringes.has(piece.label)
    return if is_at_boundary { :misplaced } else { :mislabeled }
  }

  // It's as wrong to split a fragment off a stretch that a more central window goes on with, unless
  // that window has much the same boundary.
  is_split_off = piece.start == position
    and piece.follows_same_label
    and (piece.is_cut_at_end or pieces[own - 1].is_cut_at_start)
  is_wished_whole = wish.start + leeways[at].first_fringe < position
    and position < wish.end - leeways[at].last_fringe
  if is_split_off and is_wished_whole { :mislabeled } else { none }
}

fn Dispute.move_to<L: Equal + Copy + Owned>(
  edit self,
  position: Size,
  pieces: [Piece<L>],
  leeways: [Leeway],
  covering: [Size],
) {
  @fringes.clear()
  @is_over_boundary = false
  @is_between_labels = covering.all(index => pieces[index].label is not none)
    and covering[1..].any(index => pieces[index].label != pieces[covering[0]].label)
  if not @is_between_labels { return }

  for index in covering {
    piece = pieces[index]
    if not piece.has_in_fringe(position, leeways[index]) { continue }
    @fringes.push_unique(piece.label)
    if @fringes.size > 1 or position == piece.start or position == piece.end - 1 {
      @is_over_boundary = true
    }
  }
}

// Sorts the step in the more central window first, and one with no piece last.
fn Step.rank<L>(
  self,
  position: Size,
  pieces: [Piece<L>],
  whole_of: fn(Place) -> Place,
) -> (Int, Int, Int, Int) {
  index = @piece else return (1, 0, 0, 0)
  whole_of(pieces[index].window).rank(position)
}

fn Crossing.move_to<L: Equal + Copy + Owned>(
  edit self,
  position: Size,
  pieces: [Piece<L>],
  leeways: [Leeway],
  covering: [Size],
) {
  proved require are_covering(covering, position, pieces)

  claim @is_at(position, pieces)

  @from_seen_start.clear()
  @to_seen_end.clear()
  @from_anchor.clear()
  @to_anchor.clear()
  @seams.clear()
  for at, index in covering {
    invariant every label: L? {
      @from_seen_start.has(label) == any done in 0..at {
        pieces[covering[done]].crosses_from_seen_start(position, label)
      }
    }

    invariant every label: L? {
      @to_seen_end.has(label)
        == any done in 0..at { pieces[covering[done]].crosses_to_seen_end(position, label) }
    }

    piece = pieces[index]
    if piece.start == position and leeways[index].starts_at_seam { @seams.push_unique(piece.label) }
    if piece.label is none or piece.start == position { continue }
    if not piece.is_cut_at_start { @from_seen_start.push_unique(piece.label) }
    if not piece.is_cut_at_end { @to_seen_end.push_unique(piece.label) }
    anchor = leeways[index].anchor else continue
    if anchor < position {
      @from_anchor.push_unique(piece.label)
    } else {
      @to_anchor.push_unique(piece.label)
    }
  }
}

// Returns the best step from which to go on to the piece at `index`, or to leaving the item out,
// and the cost so far.
fn cheapest_way_in<L: Equal + Copy>(
  candidates: [Candidate],
  steps: [Step],
  pieces: [Piece<L>],
  leeways: [Leeway],
  index: Size?,
  position: Size,
  crossing: Crossing<L>,
  is_seen_across: Bool,
) -> (Size, Cost) {
  var best = candidates[0]
  for at, candidate in candidates {
    if at > 0 and candidate.cost >= best.cost { break }
    left = steps[candidate.step].piece
    breaks = breaks_between(pieces, leeways, left, index, position, crossing, is_seen_across)
    trimmed = if breaks == 0 { trimmed_between(pieces, leeways, left, index, position) } else { 0 }
    var cost = candidate.cost
    cost.breaks += breaks
    cost.misplaced += trimmed
    cost.trimmed += trimmed
    if at == 0 or cost < best.cost { best = Candidate { step: candidate.step, cost } }
  }

  (best.step, best.cost)
}

fn route_ending_at<L: Equal + Copy>(
  steps: [Step],
  last: Size,
  size: Size,
  pieces: ProofOnly<[Piece<L>]>,
) -> List<Size?> {
  proved require are_linked(steps, pieces)
    and are_counted(steps, pieces)
    and last < steps.size
    and steps[last].position == size - 1

  claim result.size == size and is_route(result, pieces)
  claim breaks_before(size, result, pieces) == steps[last].breaks

  var route = List<Size?>.filled(size, none), step = last
  for position in reverse 0..size {
    // Each link goes back by exactly one position.
    invariant step < steps.size and steps[step].position == position - 1
    invariant route.size == size
      and step == step_back(size - position, last, steps)
      and is_read_from(position, route, last, steps)

    route[position] = steps[step].piece
    step = steps[step].previous
  }

  proof breaks_are_as_counted(size, route, last, steps, pieces)
  route
}

// Whether the item before `position`, read from the left piece, and the item at it, read from the
// right one, are in one finding.
fn are_joined<L: Equal>(
  pieces: [Piece<L>],
  leeways: [Leeway],
  left: Size,
  right: Size,
  position: Size,
) -> Bool {
  (before, after) = (pieces[left], pieces[right])
  are_one_finding(before, after, position)
    or (leeways[right].starts_at_seam
      and (before.end, after.start) == (position, position)
      and (before.is_cut_at_end or after.is_cut_at_start)
      and before.label == after.label)
}

// How many breaks it costs to read the item before `position` from the left piece, and the item at
// it from the right one. `is_seen_across` says that the right one's window starts here, and that
// another window saw both items and gave this one the same label.
fn breaks_between<L: Equal>(
  pieces: [Piece<L>],
  leeways: [Leeway],
  left_index: Size?,
  right_index: Size?,
  position: Size,
  crossing: Crossing<L>,
  is_seen_across: Bool,
) -> Int {
  var is_split = false
  if left_index is some(left) and right_index is some(right) {
    if are_joined(pieces, leeways, left, right, position) {
      // Two windows that only touch can't tell one stretch from two, so they defer to one that can.
      return Int(is_seen_across and pieces[left].window.end == pieces[right].window.start)
    }

    label = pieces[left].label
    if label is not none and label == pieces[right].label {
      if crossing.seams.has(label) { return forbidden }

      // Two findings shouldn't meet inside one stretch, if neither's window saw them meet.
      is_split = run_together(pieces[left], pieces[right], position)
        or ((crossing.from_seen_start.has(label) or crossing.to_seen_end.has(label))
          and not pieces[right].follows_same_label
          and not is_followed_by_same_label(pieces, left))
    }
  }

  if left_index is some(left) and crossing.to_anchor.has(pieces[left].label) { return forbidden }
  if right_index is some(right) and crossing.from_anchor.has(pieces[right].label) {
    return forbidden
  }

  is_break = is_split
    or (left_index is some(left)
      and stops_badly(pieces, leeways, left, right_index, position, crossing))
    or (right_index is some(right)
      and starts_badly(pieces, leeways, left_index, right, position, crossing))
  Int(is_break)
}

// How many items of their fringes two stretches lose, if they meet here.
fn trimmed_between<L: Equal>(
  pieces: [Piece<L>],
  leeways: [Leeway],
  left_index: Size?,
  right_index: Size?,
  position: Size,
) -> Int {
  left = left_index else return 0
  right = right_index else return 0
  if are_joined(pieces, leeways, left, right, position) { return 0 }

  (after, before) = (pieces[left].end - position, position - pieces[right].start)
  (if after <= leeways[left].last_fringe { after } else { 0 })
    + (if before <= leeways[right].first_fringe { before } else { 0 })
}

// Whether it spoils a stretch to stop reading the piece at `index` just before `position`.
fn stops_badly<L: Equal>(
  pieces: [Piece<L>],
  leeways: [Leeway],
  index: Size,
  next: Size?,
  position: Size,
  crossing: Crossing<L>,
) -> Bool {
  piece = pieces[index]
  if piece.label is none { return false }

  // A fragment can't stand in for a stretch that another window followed to its real end.
  if piece.is_cut_at_end and crossing.to_seen_end.has(piece.label) { return true }
  if position == piece.end { return next is none and leeways[index].could_end_later }

  // It may lose some of its fringe to the next stretch, since windows differ on where the two meet.
  // If that has the same label, its own window has to have seen two stretches as well.
  right = next else return true
  if piece.end - position <= leeways[index].last_fringe
      and pieces[right].label is not none
      and (pieces[right].label != piece.label or is_followed_by_same_label(pieces, index)) {
    return false
  }

  // The cut end of a fragment is its least reliable part, so it may give way to the next window.
  // But if that window saw all of the fragment's items, the fragment is kept or dropped as a whole.
  // And if it finds the same label in what would be trimmed, the two should be joined, as they
  // should at a seam.
  window = pieces[right].window
  not piece.is_cut_at_end
    or leeways[index].ends_at_seam
    or window.start <= piece.start
    or window.finds_before(piece.end, piece.label, pieces[right..])
}

// The mirror image of stops_badly.
fn starts_badly<L: Equal>(
  pieces: [Piece<L>],
  leeways: [Leeway],
  previous: Size?,
  index: Size,
  position: Size,
  crossing: Crossing<L>,
) -> Bool {
  piece = pieces[index]
  if piece.label is none { return false }
  if piece.is_cut_at_start and crossing.from_seen_start.has(piece.label) { return true }
  if position == piece.start {
    return previous is none and leeways[index].could_start_sooner
  }

  left = previous else return true
  if position - piece.start <= leeways[index].first_fringe
      and pieces[left].label is not none
      and (pieces[left].label != piece.label or piece.follows_same_label) {
    return false
  }

  window = pieces[left].window
  not piece.is_cut_at_start
    or leeways[index].starts_at_seam
    or piece.end <= window.end
    or window.finds_from(piece.start, piece.label, pieces[..left + 1])
}
