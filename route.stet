// Chooses which window to read each position from.
//
// Taking each item from its most central window would change windows in the middle of stretches. If
// one window saw "New York" as a place and the next as a team, "New" could come out as a place and
// "York" as a team. So the choice is made for the list as a whole, as the cheapest route through
// the windows' pieces (the Viterbi algorithm).

part of stitch

// What's wrong with a route. Each field outweighs those after it.
data Cost {
  // The changes of window that break a stretch.
  breaks: Int = 0,
  // The items that don't get the label that the rule prefers.
  mislabeled: Int = 0,
  // How much nearer to an edge the items are than in their most central windows.
  margin_lost: Int = 0,
}

Cost is Ordered

// A position of some route. `piece` is none if it's uncovered, and `previous` is the index of the
// step for the position before it.
type Step { piece: Size?, previous: Size }

// The cheapest route that ends with the step at this index.
type Candidate { step: Size, cost: Cost }

// Returns the index of the piece to read each position from, or none where it's uncovered.
fn cheapest_route<L: Equal + Copy + Owned, E>(
  size: Size,
  pieces: [Piece<L>],
  rule: fn([Reading<L?>]) -> L? fails E,
) -> List<Size?> fails E {
  // The first step stands before the list, so that every other has one before it.
  var steps: List<Step> = [Step { piece: none, previous: 0 }]
  var candidates: List<Candidate> = [Candidate { step: 0, cost: Cost {} }]
  var sweep = sweep_over(pieces), next = List<Candidate>()
  var covering = List<Size>(), readings = List<Reading<L?>>()
  for position in 0..size {
    sweep.move_to(position)
    if sweep.covering.is_empty() {
      steps.push(Step { piece: none, previous: candidates[0].step })
      candidates.truncate(1)
      candidates[0].step = steps.size - 1
      continue
    }

    covering.clear()
    covering.extend(sweep.covering)
    covering.sort_by(index => pieces[index].window.rank(position))
    readings.clear()
    for index in covering {
      readings.push(Reading { value: pieces[index].label, position, window: pieces[index].window })
    }

    preferred = rule(readings)
    next.clear()
    for index in covering {
      piece = pieces[index]
      is_seen_across = piece.window.start == position
        and readings.any(other => other.window.start < position and other.value == piece.label)

      var (previous, cost) = cheapest_way_in(candidates, step => {
        left = steps[step].piece else return false
        breaks_stretch(pieces[left], piece, position, is_seen_across)
      })

      cost.mislabeled += Int(piece.label != preferred)
      cost.margin_lost += readings[0].margin() - piece.window.margin(position)
      next.push(Candidate { step: steps.size, cost })
      steps.push(Step { piece: index, previous })
    }

    next.sort_by(candidate => candidate.cost)
    swap(edit candidates, edit next)
  }

  route_ending_at(steps, candidates[0].step, size)
}

// Returns the best step to come from, and the cost so far. The candidates are sorted by cost.
fn cheapest_way_in(candidates: [Candidate], breaks_from: fn(Size) -> Bool) -> (Size, Cost) {
  cheapest = candidates[0]
  cost_with_break = Cost { ..cheapest.cost, breaks: cheapest.cost.breaks + 1 }
  for candidate in candidates {
    if candidate.cost >= cost_with_break { break }
    if not breaks_from(candidate.step) { return (candidate.step, candidate.cost) }
  }

  (cheapest.step, cost_with_break)
}

fn route_ending_at(steps: [Step], last: Size, size: Size) -> List<Size?> {
  var route = List<Size?>.filled(size, none), step = last
  for position in reverse 0..size {
    route[position] = steps[step].piece
    step = steps[step].previous
  }

  route
}

// Whether it spoils a stretch to read the item before `position` from `left`, and the item at it
// from `right`. `is_seen_across` says that `right`'s window starts here, and that another window
// saw both items and gave this one the same label.
fn breaks_stretch<L: Equal>(
  left: Piece<L>,
  right: Piece<L>,
  position: Size,
  is_seen_across: Bool,
) -> Bool {
  if run_together(left, right, position) {
    // Two windows that only touch can't tell one stretch from two, so they defer to one that can.
    is_guess = is_seen_across and left.window.end == right.window.start
    return is_guess or not are_one_finding(left, right, position)
  }

  // The cut end of a fragment is its least reliable part, so it may give way to the other window.
  // But if that window saw all of the fragment's items, the fragment is kept or dropped as a whole.
  may_trim_left = left.is_cut_at_end and left.start < right.window.start
  may_trim_right = right.is_cut_at_start and right.end > left.window.end
  breaks_left = left.label is not none and position < left.end and not may_trim_left
  breaks_right = right.label is not none and right.start < position and not may_trim_right
  breaks_left or breaks_right
}
