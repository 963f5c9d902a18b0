// Gathers what lies across a position, so that each change of window there can be judged quickly.

part of stitch

// What lies across the place just before the item at `position`.
type Crossing {
  position: Size = 0,
  // The labels of the stretches that have both the item there and the one before it, and whose
  // windows saw them start, or saw them end.
  from_seen_start: Labels = Labels {},
  to_seen_end: Labels = Labels {},
  // The labels of those with an anchor before the position, and with one at it or after it.
  from_anchor: Labels = Labels {},
  to_anchor: Labels = Labels {},
  // The labels that have a seam there.
  seams: Labels = Labels {},
  // The labels of the stretches whose windows start there, if another window saw both items and
  // gave the second that label.
  seen_across: Labels = Labels {},
}

fn Crossing.move_to<L: Equal>(edit self, position: Size, terrain: Terrain<L>, covering: [Size]) {
  proved require are_covering(covering, position, terrain.pieces)

  claim @position == position and @is_over(terrain)

  Terrain { pieces, comparisons } = terrain
  @position = position
  @from_seen_start.clear()
  @to_seen_end.clear()
  @from_anchor.clear()
  @to_anchor.clear()
  @seams.clear()
  @seen_across.clear()
  for at, index in covering {
    invariant every label: L? {
      @from_seen_start.holds(label, pieces) == any done in 0..at {
        pieces[covering[done]].crosses_from_seen_start(position, label)
      }
    }

    invariant every label: L? {
      @to_seen_end.holds(label, pieces)
        == any done in 0..at { pieces[covering[done]].crosses_to_seen_end(position, label) }
    }

    invariant every label: L? {
      @from_anchor.holds(label, pieces) == any done in 0..at {
        pieces[covering[done]].crosses_from_anchor(position, label, comparisons[covering[done]])
      }
    }

    invariant every label: L? {
      @to_anchor.holds(label, pieces) == any done in 0..at {
        pieces[covering[done]].crosses_to_anchor(position, label, comparisons[covering[done]])
      }
    }

    invariant every label: L? {
      @seams.holds(label, pieces)
        == (is_seam_at(position, label, pieces) and any done in 0..at {
          pieces[covering[done]].start == position and pieces[covering[done]].label == label
        })
    }

    invariant every label: L? {
      @seen_across.holds(label, pieces)
        == (is_seen_across_at(position, label, pieces)
          and any done in 0..at { pieces[covering[done]].opens_window_at(position, label) })
    }

    piece = pieces[index]
    if piece.label is none { continue }
    if piece.start == position {
      if comparisons[index].starts_at_seam { @seams.add(index, pieces) }
      if piece.window.start == position and covering.any(other => {
        pieces[other].window.start < position and pieces[other].label == piece.label
      }) {
        @seen_across.add(index, pieces)
      }

      continue
    }

    if not piece.is_cut_at_start { @from_seen_start.add(index, pieces) }
    if not piece.is_cut_at_end { @to_seen_end.add(index, pieces) }
    anchor = comparisons[index].anchor else continue
    if anchor < position { @from_anchor.add(index, pieces) } else { @to_anchor.add(index, pieces) }
  }
}
