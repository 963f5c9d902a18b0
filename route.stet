// Chooses which window to read each position from.
//
// Taking each item from its most central window would change windows in the middle of stretches. If
// one window saw "New York" as a place and the next as a team, "New" could come out as a place and
// "York" as a team. So the choice is made for the list as a whole, as the cheapest route through
// the windows' pieces (the Viterbi algorithm, in search.stet).
//
// A route reads each item from one piece. Where it passes from a piece to another, the two are
// either joined in one finding, or one finding stops and the next starts. Its main cost is its
// breaks, which breaks.stet counts. These are breaks:
// - Stopping or starting inside a stretch. But a fragment may lose its cut end to a window that
//   couldn't see its other end, and doesn't find its label in what's lost.
// - Stopping a fragment inside a stretch with its label whose end was seen, or starting one inside
//   a stretch whose start was seen.
// - Passing between overlapping versions of a stretch that may not be joined. So is having two
//   findings meet inside a stretch with their label and a seen end, unless one's window saw two.
// - Joining fragments where two windows only touch, if a third saw across that place and has their
//   label just after it.
//
// Windows seldom agree on just where a stretch ends. With breaks alone, one such difference could
// get a stretch reported twice, or tie the route to one window for a whole overlap. Four things
// prevent that. versions.stet works out the first three:
// - A fringe is the few items at an end of a stretch that another version doesn't have. They may be
//   lost to the neighboring stretch without a break, so the route can change windows there.
// - An anchor is an item that every finding of an unambiguous stretch has to have, so that there
//   can't be two. It's forbidden to stop short of it, or to start past it.
// - A seam is where a fragment is cut off just as it meets a stretch with its label, whose window
//   missed it. The two may be joined, and it's forbidden for them to meet as two findings. A
//   fragment can't lose its cut end there without a break.
// - Leaving an item out gives it no label, though every window gave it one. It's only a choice
//   where those labels clash. It lets the route pass from a version that ends early to a neighbor
//   that starts late, and it's a break anywhere else, or if a version could have taken the item.
//
// Among the routes with the fewest breaks, the rest of Cost decides, starting with what the rule
// prefers (preferences.stet).

part of stitch

// What's wrong with a route. Each field outweighs those after it.
data Cost {
  // The changes of window that break a stretch, or leave out an item without need.
  breaks: Int = 0,
  // The items with each kind of Mistake. They're counted apart, so that a boundary never decides
  // about anything else.
  mislabeled: Int = 0,
  // Trimmed items count here too, or ends would be trimmed where a whole version does as well.
  misplaced: Int = 0,
  left_out: Int = 0,
  trimmed: Int = 0,
  // The items' margins in all, but negative, since more is better.
  minus_margins: Int = 0,
}

Cost is Ordered

// Returns the index of the piece to read each position from, or none where it's uncovered or left
// out.
fn cheapest_route<L: Equal + Copy + Owned>(
  size: Size,
  terrain: Terrain<L>,
  edit sweep: Sweep,
  take preferred: List<Size?>,
  whole_of: fn(Place) -> Place,
) -> List<Size?> {
  proved require is_over(terrain.pieces, sweep)

  claim result.size == size and is_best(result, terrain) and sweep.spans == old sweep.spans

  sweep.rewind()
  var search = Search(), crossing = Crossing {}, clash = Clash {}
  var choices = List<Size?>(), ways = List<Way>()
  for position in 0..size {
    invariant search.has_reached(position, terrain)

    sweep.move_to(position)
    if sweep.covering.is_empty() {
      search.skip_uncovered<L>(position, proof_only(terrain))
      continue
    }

    crossing.move_to(position, terrain, sweep.covering)
    clash.move_to(position, preferred[position], terrain, sweep.covering)
    clash.list_choices<L>(edit choices, sweep.covering, proof_only(terrain))
    search.find_ways_in(edit ways, choices, terrain, crossing)
    for edit way in ways { way.add_cost_of_item(clash, terrain, whole_of) }
    prove search.are_best_ways(ways, position, terrain)
    ways.sort_with((a, b) => {
      if a.cost != b.cost { return a.cost < b.cost }
      a.rank(position, terrain.pieces, whole_of) < b.rank(position, terrain.pieces, whole_of)
    })

    search.advance<L>(ways, position, proof_only(terrain))
  }

  // This is as long as the route, so freeing it first lowers the peak of memory.
  drop(preferred)
  search.best_route<L>(size, proof_only(terrain))
}

// Adds what it costs to read the item from the way's piece, or to leave it out.
fn Way.add_cost_of_item<L: Equal>(
  edit self,
  clash: Clash,
  terrain: Terrain<L>,
  whole_of: fn(Place) -> Place,
) {
  proved require clash.is_over(terrain) and (@piece is not none or clash.is_between_labels)

  claim @piece == old @piece and @previous == old @previous
  claim @cost.breaks == old @cost.breaks + breaks_of_leaving_out(clash.position, @piece, terrain)

  mistake = clash.mistake_of(@piece, terrain)
  if mistake == :mislabeled { @cost.mislabeled += 1 }
  if mistake == :misplaced { @cost.misplaced += 1 }
  if @piece is some(index) {
    @cost.minus_margins -= whole_of(terrain.pieces[index].window).margin(clash.position)
  } else {
    @cost.breaks += Int(not clash.is_over_boundary)
    @cost.left_out += 1
  }
}

// Sorts the way into the more central window first, and leaving the item out last.
fn Way.rank<L>(
  self,
  position: Size,
  pieces: [Piece<L>],
  whole_of: fn(Place) -> Place,
) -> (Int, Int, Int, Int) {
  index = @piece else return (1, 0, 0, 0)
  whole_of(pieces[index].window).rank(position)
}
