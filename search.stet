// Keeps the cheapest routes so far, and extends them by one position at a time.

part of stitch

// `candidates` has a route for each choice at the latest position, with the cheapest first. The
// routes share their earlier `steps`.
type Search { steps: List<Step>, candidates: List<Candidate> }

// A position of some route. `piece` is none if it's uncovered or left out, and `previous` is the
// index of the step for the position before it. `breaks` counts those of the route so far.
type Step { piece: Size?, previous: Size, position: ProofOnly<Int>, breaks: ProofOnly<Int> }

// The cheapest route that ends with the step at this index.
type Candidate { step: Size, cost: Cost }

// A way to extend a route, by going on from the step at `previous` to `piece`. The cost is that of
// the whole route.
type Way { piece: Size?, previous: Size, cost: Cost }

fn Way.step_at(self, position: Size) -> Step {
  Step {
    piece: @piece,
    previous: @previous,
    position: proof_only(position),
    breaks: proof_only(@cost.breaks),
  }
}

// The first step stands before the list, so that every other has one before it.
fn Search.new() -> Search {
  Search {
    steps: [Step { piece: none, previous: 0, position: proof_only(-1), breaks: proof_only(0) }],
    candidates: [Candidate { step: 0, cost: Cost {} }],
  }
}

// Fills `ways` with the cheapest way into each of the choices. Their costs don't yet count the item
// itself.
fn Search.find_ways_in<L: Equal + Copy>(
  self,
  edit ways: List<Way>,
  choices: [Size?],
  terrain: Terrain<L>,
  crossing: Crossing,
) {
  spec position = crossing.position

  proved require @has_reached(position, terrain) and crossing.is_over(terrain)
  proved require every choice in choices { may_read(choice, position, terrain.pieces) }

  claim ways.size == choices.size
  claim every at, way in ways {
    way.piece == choices[at] and @is_best_way_in(way, way.cost.breaks, position, terrain)
  }

  ways.clear()
  for at, choice in choices {
    invariant ways.size == at and every done, way in ways {
      way.piece == choices[done] and @is_best_way_in(way, way.cost.breaks, position, terrain)
    }

    // Where windows overlap deeply, hundreds may have the very same stretch.
    if choice is some(index) and terrain.find_twin(index, ways, crossing.position) is some(twin) {
      proof twins_cost_the_same(position, index, ways[twin].piece, terrain)
      ways.push(Way { ..ways[twin], piece: choice })
    } else {
      ways.push(@cheapest_way_in(choice, terrain, crossing))
    }
  }
}

// Finds a way whose piece costs the same to get into as the one at `index`.
fn Terrain.find_twin<L: Equal>(self, index: Size, ways: [Way], position: Size) -> Size? {
  claim if result is some(at) {
    at < ways.size and are_twins(position, index, ways[at].piece, self)
  }

  piece = @pieces[index]
  if not piece.is_under_way(position, @comparisons[index]) { return none }
  for at, way in reverse ways {
    other = way.piece else break
    if @pieces[other].start != piece.start { break }
    if @pieces[other].is_like(piece)
        and @pieces[other].is_under_way(position, @comparisons[other]) {
      return at
    }
  }

  none
}

// Finds the candidate from which it's cheapest to go on to this choice. A tie goes to the first.
fn Search.cheapest_way_in<L: Equal + Copy>(
  self,
  choice: Size?,
  terrain: Terrain<L>,
  crossing: Crossing,
) -> Way {
  proved require @has_reached(crossing.position, terrain) and crossing.is_over(terrain)
  proved require may_read(choice, crossing.position, terrain.pieces)

  claim result.piece == choice
  claim @is_best_way_in(result, result.cost.breaks, crossing.position, terrain)

  // Where windows overlap deeply, this lets most candidates be passed over at a glance.
  least_unjoined = if choice is some(right) {
    terrain.least_breaks_to_start(right, crossing)
  } else {
    0
  }

  (position, pieces, steps) = (crossing.position, terrain.pieces, @steps[..])
  var best = @candidates[0]
  for at, candidate in @candidates {
    invariant at == 0 or any done in 0..at {
      @candidates[done].step == best.step
        and best.cost.breaks == @breaks_by_way_of(@candidates[done], choice, position, terrain)
    }

    invariant every done in 0..at {
      best.cost.breaks <= @breaks_by_way_of(@candidates[done], choice, position, terrain)
    }

    if at > 0 and candidate.cost >= best.cost { break }
    left = steps[candidate.step].piece
    if at > 0
        and least_unjoined > 0
        and candidate.cost.breaks + least_unjoined >= best.cost.breaks
        and left is some(before)
        and choice is some(right)
        and not may_be_one(pieces[before], pieces[right]) {
      continue
    }

    breaks = terrain.count_breaks_of_change(left, choice, crossing)
    trimmed = if breaks == 0 { terrain.trimmed_between(left, choice, position) } else { 0 }
    var cost = candidate.cost
    cost.breaks += breaks
    cost.misplaced += trimmed
    cost.trimmed += trimmed
    if at == 0 or cost < best.cost { best = Candidate { step: candidate.step, cost } }
  }

  Way { piece: choice, previous: best.step, cost: best.cost }
}

// Takes each of the ways into the position, cheapest first, and so makes them the candidates.
fn Search.advance<L: Equal + Copy>(
  edit self,
  ways: [Way],
  position: Size,
  terrain: ProofOnly<Terrain<L>>,
) {
  proved require @has_reached(position, terrain) and @are_best_ways(ways, position, terrain)
  proved require ways.size > 0 and every later in 0..ways.size {
    every earlier in 0..later { ways[earlier].cost <= ways[later].cost }
  }

  claim @has_reached(position + 1, terrain)

  proof best_ways_are_unbeaten(self, ways, position, terrain)
  @candidates.clear()
  for at, way in ways {
    invariant every each in ways { each.leads_on_from(@steps, position, terrain) }
    invariant @candidates.size == at and every done, candidate in @candidates {
      candidate.ends_at(position, @steps)
        and candidate.cost == ways[done].cost
        and @steps[candidate.step].piece == ways[done].piece
    }

    @candidates.push(Candidate { step: @steps.size, cost: way.cost })
    @steps.push(way.step_at(position))
  }
}

// Goes past a position that no window saw. That breaks nothing, so the cheapest route stays so.
fn Search.skip_uncovered<L: Equal + Copy>(
  edit self,
  position: Size,
  terrain: ProofOnly<Terrain<L>>,
) {
  proved require @has_reached(position, terrain) and not is_in_a_piece(position, terrain.pieces)

  claim @has_reached(position + 1, terrain)

  prove every candidate in @candidates {
    breaks_of_step(position, @steps[candidate.step].piece, none, terrain) == 0
  }

  way = Way { piece: none, previous: @candidates[0].step, cost: @candidates[0].cost }
  @candidates.truncate(1)
  @candidates[0].step = @steps.size
  @steps.push(way.step_at(position))
}

// Follows the cheapest candidate back to the start of the list.
fn Search.best_route<L: Equal + Copy>(
  self,
  size: Size,
  terrain: ProofOnly<Terrain<L>>,
) -> List<Size?> {
  proved require @has_reached(size, terrain)

  claim result.size == size and is_best(result, terrain)

  last = @candidates[0].step
  var route = List<Size?>.filled(size, none), step = last
  for position in reverse 0..size {
    // Each link goes back by exactly one position.
    invariant step < @steps.size and @steps[step].position == position - 1
    invariant route.size == size
      and step == step_back(size - position, last, @steps)
      and is_read_from(position, route, last, @steps)

    route[position] = @steps[step].piece
    step = @steps[step].previous
  }

  proof breaks_are_as_counted(size, route, last, @steps, terrain)
  route
}
