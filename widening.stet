// Widens findings by a few items, once they've been stitched.

part of stitch

// How many items to add before each finding, and how many after it.
pub data Widening { before: Size = 0, after: Size = 0 }

fn Stitched.widen(edit self, widening: Widening, size: Size) {
  proved require can_be_widened(@spans(), @uncovered, size)

  claim @is_widened_from(old self, widening, size) and are_apart(@findings, size)
  claim if widening == Widening {} { identical(self, old self) }

  if widening == Widening {} { return }

  narrow = @findings.map(finding => Span { start: finding.start, end: finding.end })
  wide = widening.apply_to(narrow, @uncovered, size)
  for index, edit finding in @findings {
    finding.start = wide[index].start
    finding.end = wide[index].end
  }

  prove @spans() == wide and (old self).spans() == narrow
}

// Returns where findings that lie at `narrow` lie once they're widened.
fn Widening.apply_to(self, narrow: [Span], uncovered: [Span], size: Size) -> List<Span> {
  proved require can_be_widened(narrow, uncovered, size)

  claim @turns_into(narrow, result, uncovered, size)

  spec var reaches: [Span] = []
  var wide = List<Span>()
  for index, own in narrow {
    invariant reaches.size == index and wide.size == index
    invariant every done in 0..index { @has_reach(narrow[done], reaches[done], uncovered, size) }
    invariant every done, span in wide { is_share(span, done, narrow, reaches) }

    var span = @reach_of(own, uncovered, size)
    spec reaches = reaches + [span]

    // No item may be in two findings, so one that both reach goes to the nearer, or in a tie to the
    // earlier.
    if edit wide.last() is some(previous) and span.start < previous.end {
      middle = (narrow[index - 1].end + own.start + 1) / 2
      span.start = middle.clamp(span.start, previous.end)
      previous.end = span.start
    }

    wide.push(span)
  }

  proof shares_are_right(self, narrow, reaches, wide, uncovered, size)
  wide
}

// Returns what a finding at this span would grow to, if there were no others.
fn Widening.reach_of(self, own: Span, uncovered: [Span], size: Size) -> Span {
  proved require own.start < own.end <= size and are_runs(uncovered, size)
  proved require every position in own.start..own.end { not is_marked(position, uncovered) }

  claim @has_reach(own, result, uncovered, size)

  next = uncovered.partition_point(span => span.end <= own.start)
  seen_start = if next > 0 { uncovered[next - 1].end } else { 0 }
  seen_end = if next < uncovered.size { uncovered[next].start } else { size }

  // Each limit is next to a position that no window saw, so nothing beyond it is reached.
  prove if next > 0 { is_marked(seen_start - 1, uncovered) }
  prove if next < uncovered.size { is_marked(seen_end, uncovered) }
  Span { start: max(own.start - @before, seen_start), end: min(own.end + @after, seen_end) }
}
