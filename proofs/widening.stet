// The terms and lemmas that the claims about widening use. None of this is compiled.

part of stitch

// The findings are apart, and some window saw each of their items.
spec fn can_be_widened(narrow: [Span], uncovered: [Span], size: Int) -> Bool {
  are_spans_apart(narrow) and are_runs(uncovered, size) and every own in narrow {
    own.start < own.end <= size
      and every position in own.start..own.end { not is_marked(position, uncovered) }
  }
}

// `reach` has just the items that a finding at `own` reaches, which include its own.
spec fn Widening.has_reach(self, own: Span, reach: Span, uncovered: [Span], size: Int) -> Bool {
  reach.start <= own.start < own.end <= reach.end <= size and every position: Int {
    (reach.start <= position < reach.end) == @reaches(position, own, uncovered, size)
  }
}

// The first item that's nearer to the finding at this index than to the one before it.
spec fn middle_before(index: Int, narrow: [Span]) -> Int {
  require 0 < index < narrow.size

  (narrow[index - 1].end + narrow[index].start + 1) / 2
}

// A finding grows to its reach, but gives up what a neighbor reaches on its own side of the middle.
// `reaches` only has those of the findings that have been widened so far.
spec fn is_share(span: Span, index: Int, narrow: [Span], reaches: [Span]) -> Bool {
  0 <= index < reaches.size <= narrow.size
    and span.start
      == (if index == 0 {
        reaches[index].start
      } else {
        max(reaches[index].start, min(middle_before(index, narrow), reaches[index - 1].end))
      })
    and span.end
      == if index == reaches.size - 1 {
        reaches[index].end
      } else {
        min(reaches[index].end, max(middle_before(index + 1, narrow), reaches[index + 1].start))
      }
}

spec fn Widening.has_shares(
  self,
  narrow: [Span],
  reaches: [Span],
  wide: [Span],
  uncovered: [Span],
  size: Int,
) -> Bool {
  narrow.size == reaches.size == wide.size
    and are_spans_apart(narrow)
    and (every index, own in narrow { @has_reach(own, reaches[index], uncovered, size) })
    and every index, span in wide { is_share(span, index, narrow, reaches) }
}

// If a finding reaches an item and doesn't get it, a neighbor has a better right to it.
proof fn has_an_owner(
  position: Int,
  index: Int,
  widening: Widening,
  narrow: [Span],
  reaches: [Span],
  wide: [Span],
  uncovered: [Span],
  size: Int,
) {
  require widening.has_shares(narrow, reaches, wide, uncovered, size), 0 <= index < narrow.size
  require widening.reaches(position, narrow[index], uncovered, size)
  claim any owner, span in wide {
    span.start <= position < span.end
      and (distance_to(position, narrow[owner]), owner)
        <= (distance_to(position, narrow[index]), index)
  }

  decreases 2 * distance_to(position, narrow[index])
    + if position < narrow[index].start { 1 } else { 0 }

  if position < wide[index].start {
    has_an_owner(position, index - 1, widening, narrow, reaches, wide, uncovered, size)
  } else if wide[index].end <= position {
    has_an_owner(position, index + 1, widening, narrow, reaches, wide, uncovered, size)
  }
}

proof fn shares_are_right(
  widening: Widening,
  narrow: [Span],
  reaches: [Span],
  wide: [Span],
  uncovered: [Span],
  size: Int,
) {
  require widening.has_shares(narrow, reaches, wide, uncovered, size)
  claim widening.turns_into(narrow, wide, uncovered, size)

  prove every index, own in narrow {
    every position in 0..size {
      if widening.reaches(position, own, uncovered, size) {
        any owner, span in wide {
          span.start <= position < span.end
            and (distance_to(position, narrow[owner]), owner) <= (distance_to(position, own), index)
        }
      }
    }
  } by {
    has_an_owner(position, index, widening, narrow, reaches, wide, uncovered, size)
  }
}

// If one judgment is added to a result before widening and after, only the findings' ends differ.
internal proof fn judging_keeps_widening<L: Equal>(
  wide: JudgedStretches<L>,
  narrow: JudgedStretches<L>,
  widening: Widening,
  size: Int,
) {
  claim every judgment: Judgment {
    every before: Stitched<L> {
      every after: Stitched<L> {
        if narrow.is_made_of(before, judgment)
            and wide.is_made_of(after, judgment)
            and after.is_widened_from(before, widening, size) {
          wide.is_widened_from(narrow, widening, size)
        }
      }
    }
  }
}

// What's claimed of widening leaves only one answer.
internal proof fn are_widened_alike<L: Equal>(
  a: JudgedStretches<L>,
  narrow_a: JudgedStretches<L>,
  b: JudgedStretches<L>,
  narrow_b: JudgedStretches<L>,
  widening: Widening,
  size: Int,
) {
  require a.is_widened_from(narrow_a, widening, size), b.is_widened_from(narrow_b, widening, size)
  require narrow_a.findings == narrow_b.findings, narrow_a.uncovered == narrow_b.uncovered
  require every finding in narrow_a.findings { finding.start < finding.end }
  claim a.findings == b.findings

  prove every index in 0..a.findings.size { a.spans()[index] == b.spans()[index] } by {
    is_within(index, a.spans(), b.spans(), widening, narrow_a.spans(), narrow_a.uncovered, size)
    is_within(index, b.spans(), a.spans(), widening, narrow_a.spans(), narrow_a.uncovered, size)
  }
}

// Of two right answers, each gives an item to the same finding, since only one has the best right.
proof fn is_within(
  index: Int,
  a: [Span],
  b: [Span],
  widening: Widening,
  narrow: [Span],
  uncovered: [Span],
  size: Int,
) {
  require widening.turns_into(narrow, a, uncovered, size),
    widening.turns_into(narrow, b, uncovered, size)
  require 0 <= index < narrow.size, narrow[index].start < narrow[index].end
  claim b[index].start <= a[index].start and a[index].end <= b[index].end
}
