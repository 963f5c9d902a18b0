// Chooses which window to read each position from.
//
// Taking each item from its most central window would change windows in the middle of stretches. If
// one window saw "New York" as a place and the next as a team, "New" could come out as a place and
// "York" as a team. So the choice is made for the list as a whole, as the cheapest route through
// the windows' pieces (the Viterbi algorithm).

part of stitch

// What's wrong with a route. Each field outweighs those after it.
data Cost {
  // The changes of window that break a stretch, or leave out an item without need.
  breaks: Int = 0,
  // The items with each kind of Mistake. They're counted apart, so that a boundary never decides
  // about anything else.
  mislabeled: Int = 0,
  // Trimmed items count here too, or ends would be trimmed where a whole version does as well.
  misplaced: Int = 0,
  left_out: Int = 0,
  trimmed: Int = 0,
  // The items' margins in all, but negative, since more is better.
  minus_margins: Int = 0,
}

Cost is Ordered

// A position of some route. `piece` is none if it's uncovered or left out, and `previous` is the
// index of the step for the position before it. `breaks` counts those of the route so far.
type Step { piece: Size?, previous: Size, position: ProofOnly<Int>, breaks: ProofOnly<Int> }

// The cheapest route that ends with the step at this index.
type Candidate { step: Size, cost: Cost }

// Returns the index of the piece to read each position from, or none where it's uncovered or left
// out.
fn cheapest_route<L: Equal + Copy + Owned>(
  size: Size,
  terrain: Terrain<L>,
  edit sweep: Sweep,
  take preferred: List<Size?>,
  whole_of: fn(Place) -> Place,
) -> List<Size?> {
  proved require is_over(terrain.pieces, sweep)

  claim result.size == size and is_route(result, terrain.pieces)
  claim has_fewest_breaks(result, terrain) and sweep.spans == old sweep.spans

  // The first step stands before the list, so that every other has one before it.
  var steps: List<Step> = [
    Step { piece: none, previous: 0, position: proof_only(-1), breaks: proof_only(0) },
  ]
  var candidates: List<Candidate> = [Candidate { step: 0, cost: Cost {} }]
  sweep.rewind()
  var next = List<Candidate>(), ways = List<(Size, Cost)>()
  var crossing = Crossing {}, clash = Clash {}
  for position in 0..size {
    invariant are_ends_at(position - 1, candidates, steps, terrain) and are_by_cost(candidates)
    invariant are_unbeaten(position, size, candidates, steps, terrain)

    sweep.move_to(position)
    if sweep.covering.is_empty() {
      prove every candidate in candidates {
        breaks_of_step(position, steps[candidate.step].piece, none, terrain) == 0
      } by {
        nothing_is_broken_by_a_gap(position, steps[candidate.step].piece, terrain)
      }

      steps.push(Step {
        piece: none,
        previous: candidates[0].step,
        position: proof_only(position),
        breaks: proof_only(candidates[0].cost.breaks),
      })

      candidates.truncate(1)
      candidates[0].step = steps.size - 1
      continue
    }

    covering = sweep.covering[..]
    crossing.move_to(position, terrain, covering)
    clash.move_to(position, terrain, covering)
    find_ways_in(edit ways, candidates, steps, terrain, covering, crossing)
    next.clear()
    for at, index in covering {
      invariant next.size == at and (at == 0 or are_ends_at(position, next, steps, terrain))
      invariant are_ends_at(position - 1, candidates, steps, terrain)

      invariant every done in 0..at {
        steps[next[done].step].piece == some(covering[done])
          and is_least_way_in(
            next[done].cost.breaks,
            covering[done],
            position,
            candidates,
            steps,
            terrain,
          )
      }

      var (previous, cost) = ways[at]
      cost.add(clash.mistake_of(index, position, preferred[position], terrain))
      cost.minus_margins -= whole_of(terrain.pieces[index].window).margin(position)
      next.push(Candidate { step: steps.size, cost })
      steps.push(Step {
        piece: index,
        previous,
        position: proof_only(position),
        breaks: proof_only(cost.breaks),
      })
    }

    if clash.is_between_labels {
      var (previous, cost) = cheapest_way_in(candidates, steps, terrain, none, crossing)
      cost.breaks += Int(not clash.is_over_boundary)
      cost.add(clash.mistake_of(none, position, preferred[position], terrain))
      cost.left_out += 1
      next.push(Candidate { step: steps.size, cost })
      steps.push(Step {
        piece: none,
        previous,
        position: proof_only(position),
        breaks: proof_only(cost.breaks),
      })

      prove is_reached(none, position, next, candidates, steps, terrain)
    }

    prove every index in covering {
      is_reached(index, position, next, candidates, steps, terrain)
    }

    proof next_are_unbeaten(position, size, candidates, next, steps, terrain)

    next.sort_with((a, b) => {
      if a.cost != b.cost { return a.cost < b.cost }
      steps[a.step].rank(position, terrain.pieces, whole_of)
        < steps[b.step].rank(position, terrain.pieces, whole_of)
    })

    swap(edit candidates, edit next)
  }

  drop(preferred)
  route_ending_at<L>(steps, candidates[0].step, size, proof_only(terrain))
}

fn Cost.add(edit self, mistake: Mistake?) {
  if mistake == :mislabeled { @mislabeled += 1 }
  if mistake == :misplaced { @misplaced += 1 }
}

// Sorts the step in the more central window first, and one with no piece last.
fn Step.rank<L>(
  self,
  position: Size,
  pieces: [Piece<L>],
  whole_of: fn(Place) -> Place,
) -> (Int, Int, Int, Int) {
  index = @piece else return (1, 0, 0, 0)
  whole_of(pieces[index].window).rank(position)
}

// Fills `ways` with what cheapest_way_in returns for each of the covering pieces.
fn find_ways_in<L: Equal + Copy>(
  edit ways: List<(Size, Cost)>,
  candidates: [Candidate],
  steps: [Step],
  terrain: Terrain<L>,
  covering: [Size],
  crossing: Crossing,
) {
  proved require are_covering(covering, crossing.position, terrain.pieces)
  proved require are_ends_at(crossing.position - 1, candidates, steps, terrain)
    and are_by_cost(candidates)
  proved require crossing.is_over(terrain)

  claim ways.size == covering.size
  claim every at, way in ways {
    is_way_in(way.0, way.1.breaks, covering[at], crossing.position, candidates, steps, terrain)
  }

  ways.clear()
  for at, index in covering {
    invariant ways.size == at and every done, way in ways {
      is_way_in(way.0, way.1.breaks, covering[done], crossing.position, candidates, steps, terrain)
    }

    // Where windows overlap deeply, hundreds may have the very same stretch.
    if find_twin(index, covering[..at], crossing.position, terrain) is some(twin) {
      proof twins_cost_the_same(crossing.position, index, covering[twin], terrain)
      ways.push(ways[twin])
      continue
    }

    ways.push(cheapest_way_in(candidates, steps, terrain, index, crossing))
  }
}

// Finds a piece among `earlier` that costs the same to get into as the one at `index`.
fn find_twin<L: Equal>(index: Size, earlier: [Size], position: Size, terrain: Terrain<L>) -> Size? {
  claim if result is some(at) {
    at < earlier.size and are_twins(position, index, earlier[at], terrain)
  }

  Terrain { pieces, comparisons } = terrain
  piece = pieces[index]
  if not piece.is_under_way(position, comparisons[index]) { return none }
  for at, other in reverse earlier {
    if pieces[other].start != piece.start { break }
    if pieces[other].is_like(piece) and pieces[other].is_under_way(position, comparisons[other]) {
      return at
    }
  }

  none
}

// Returns the best step from which to go on to the piece at `index`, or to leaving the item out,
// and the cost so far.
fn cheapest_way_in<L: Equal + Copy>(
  candidates: [Candidate],
  steps: [Step],
  terrain: Terrain<L>,
  index: Size?,
  crossing: Crossing,
) -> (Size, Cost) {
  proved require may_read(index, crossing.position, terrain.pieces)
  proved require are_ends_at(crossing.position - 1, candidates, steps, terrain)
    and are_by_cost(candidates)
  proved require crossing.is_over(terrain)

  spec for_item = breaks_of_leaving_out(crossing.position, index, terrain)

  claim is_way_in(
    result.0,
    result.1.breaks + for_item,
    index,
    crossing.position,
    candidates,
    steps,
    terrain,
  )

  // Where windows overlap deeply, this lets most candidates be passed over at a glance.
  least_unjoined = if index is some(right) {
    terrain.least_breaks_to_start(right, crossing)
  } else {
    0
  }

  var best = candidates[0]
  for at, candidate in candidates {
    invariant at == 0 or any done in 0..at {
      candidates[done].step == best.step
        and best.cost.breaks + for_item
          == candidates[done].breaks_if_followed_by(index, crossing.position, steps, terrain)
    }

    invariant every done in 0..at {
      best.cost.breaks + for_item
        <= candidates[done].breaks_if_followed_by(index, crossing.position, steps, terrain)
    }

    if at > 0 and candidate.cost >= best.cost { break }
    left = steps[candidate.step].piece
    if at > 0
        and least_unjoined > 0
        and candidate.cost.breaks + least_unjoined >= best.cost.breaks
        and left is some(before)
        and index is some(right)
        and not may_be_one(terrain.pieces[before], terrain.pieces[right]) {
      continue
    }

    breaks = terrain.count_breaks_of_change(left, index, crossing)
    trimmed = if breaks == 0 { terrain.trimmed_between(left, index, crossing.position) } else { 0 }

    var cost = candidate.cost
    cost.breaks += breaks
    cost.misplaced += trimmed
    cost.trimmed += trimmed
    if at == 0 or cost < best.cost { best = Candidate { step: candidate.step, cost } }
  }

  (best.step, best.cost)
}

fn route_ending_at<L: Equal + Copy>(
  steps: [Step],
  last: Size,
  size: Size,
  terrain: ProofOnly<Terrain<L>>,
) -> List<Size?> {
  proved require are_linked(steps, terrain.pieces)
    and are_counted(steps, terrain)
    and last < steps.size
    and steps[last].position == size - 1

  claim result.size == size and is_route(result, terrain.pieces)
  claim route_breaks_before(size, result, terrain) == steps[last].breaks

  var route = List<Size?>.filled(size, none), step = last
  for position in reverse 0..size {
    // Each link goes back by exactly one position.
    invariant step < steps.size and steps[step].position == position - 1
    invariant route.size == size
      and step == step_back(size - position, last, steps)
      and is_read_from(position, route, last, steps)

    route[position] = steps[step].piece
    step = steps[step].previous
  }

  proof breaks_are_as_counted(size, route, last, steps, terrain)
  route
}
