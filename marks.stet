// Marks what's disputed, partial or uncovered among stitched stretches.

part of stitch

// Returns the disputed positions, and the uncovered ones.
fn marked_positions<L: Equal>(
  size: Size,
  pieces: [Piece<L>],
  edit sweep: Sweep,
) -> (List<Span>, List<Span>) {
  proved require is_over(pieces, sweep)

  claim are_runs(result.0, size) and are_runs(result.1, size)
  claim every position in 0..size {
    is_marked(position, result.0) == pieces_disagree_at(position, pieces)
  }

  claim every position in 0..size {
    is_marked(position, result.1) != is_in_a_piece(position, pieces)
  }

  sweep.rewind()
  var disputed = List<Span>(), uncovered = List<Span>()
  for position in 0..size {
    invariant are_runs(disputed, position) and are_runs(uncovered, position)
    invariant every done in 0..position {
      is_marked(done, disputed) == pieces_disagree_at(done, pieces)
    }

    invariant every done in 0..position {
      is_marked(done, uncovered) != is_in_a_piece(done, pieces)
    }

    sweep.move_to(position)
    if sweep.covering.is_empty() {
      add_position(edit uncovered, position)
    } else if is_disputed_at(position, pieces, sweep.covering) {
      add_position(edit disputed, position)
    }
  }

  (disputed, uncovered)
}

fn is_disputed_at<L: Equal>(position: Size, pieces: [Piece<L>], covering: [Size]) -> Bool {
  proved require are_covering(covering, position, pieces)

  claim result == pieces_disagree_at(position, pieces)

  labels_differ = covering.any(index => pieces[index].label != pieces[covering[0]].label)
  one_splits =
    covering.any(index => pieces[index].start == position and pieces[index].follows_same_label)
  labels_differ or (one_splits and covering.any(index => pieces[index].start < position))
}

fn add_position(edit spans: List<Span>, position: Size) {
  proved require are_runs(spans, position)

  claim are_runs(spans, position + 1)
  claim every other in 0..position + 1 {
    is_marked(other, spans) == (other == position or is_marked(other, old spans))
  }

  if edit spans.last() is some(last) and last.end == position {
    last.end = position + 1
  } else {
    spans.push(Span { start: position, end: position + 1 })
  }
}

// Returns the longest runs of positions that pass a test, from `start` up to `end`.
fn spans_where(start: Size, end: Size, passes: pure fn(Size) -> Bool) -> List<Span> {
  claim are_runs(result, end) and every span in result { start <= span.start }
  claim every position in start..end { is_marked(position, result) == passes(position) }

  var spans = List<Span>()
  for position in start..end {
    invariant are_runs(spans, position) and every span in spans { start <= span.start }
    invariant every done in start..position { is_marked(done, spans) == passes(done) }

    if passes(position) { add_position(edit spans, position) }
  }

  spans
}

// Returns the positions that are in one of `spans`, and in none of `removed`.
fn spans_without(size: Size, spans: [Span], removed: [Span]) -> List<Span> {
  claim are_runs(result, size)
  claim every position in 0..size {
    is_marked(position, result) == (is_marked(position, spans) and not is_marked(position, removed))
  }

  var kept = Sweep(spans.list()), dropped = Sweep(removed.list()), rest = List<Span>()
  for position in 0..size {
    invariant kept.spans == spans and dropped.spans == removed and are_runs(rest, position)
    invariant every done in 0..position {
      is_marked(done, rest) == (is_marked(done, spans) and not is_marked(done, removed))
    }

    kept.move_to(position)
    dropped.move_to(position)

    // Without these, the invariant is only proved by the longer search.
    prove kept.covering.is_empty() != is_marked(position, spans)
    prove dropped.covering.is_empty() != is_marked(position, removed)
    if not kept.covering.is_empty() and dropped.covering.is_empty() {
      add_position(edit rest, position)
    }
  }

  rest
}

// Sets each finding's `is_disputed` and `is_partial`.
fn mark_findings<L: Equal>(edit findings: [Finding<L>], pieces: [Piece<L>], edit sweep: Sweep) {
  proved require is_over(pieces, sweep)
  proved require every finding in findings { not finding.is_disputed }

  claim findings.size == old findings.size and is_over(pieces, sweep)
  claim every finding in findings { finding.is_marked_by(pieces) }
  claim every index, finding in findings { finding.differs_only_in_marks((old findings)[index]) }

  sweep.rewind()
  for at, edit finding in findings {
    invariant every done in 0..at { findings[done].is_marked_by(pieces) }
    invariant every later in at..findings.size { not findings[later].is_disputed }

    spec start = finding.start
    spec end = finding.end
    var is_start_seen = false, is_end_seen = false
    for position in finding.start..finding.end {
      invariant finding.is_disputed
        == is_disputed_before(position, start, end, finding.label, pieces)
      invariant is_start_seen == is_start_seen_before(position, start, finding.label, pieces)
      invariant is_end_seen == is_end_seen_before(position, start, end, finding.label, pieces)

      sweep.move_to(position)
      prove are_covering(sweep.covering, position, pieces)
      spec was_disputed = finding.is_disputed
      spec was_start_seen = is_start_seen
      spec was_end_seen = is_end_seen
      for count, index in sweep.covering {
        invariant finding.is_disputed
          == (was_disputed or any done in 0..count {
            not pieces[sweep.covering[done]].is_clip_of(start, end, finding.label)
          })

        invariant is_start_seen
          == (was_start_seen or any done in 0..count {
            pieces[sweep.covering[done]].sees_start(start, finding.label)
          })

        invariant is_end_seen
          == (was_end_seen
            or any done in 0..count { pieces[sweep.covering[done]].sees_end(end, finding.label) })

        piece = pieces[index]
        if not piece.confirms(finding) { finding.is_disputed = true }
        if not piece.has_label_of(finding) { continue }
        if piece.start == finding.start and not piece.is_cut_at_start { is_start_seen = true }
        if piece.end == finding.end and not piece.is_cut_at_end { is_end_seen = true }
      }
    }

    finding.is_partial = not (is_start_seen and is_end_seen)
  }
}

// Whether this is just the part of the finding that its window could see.
fn Piece.confirms<L: Equal>(self, finding: Finding<L>) -> Bool {
  @has_label_of(finding)
    and @start == max(finding.start, @window.start)
    and @end == min(finding.end, @window.end)
}

fn Piece.has_label_of<L: Equal>(self, finding: Finding<L>) -> Bool {
  @label is some(label) and label == finding.label
}
