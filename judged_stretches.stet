// Stitches windows that have labeled stretches, and whose ends are distrusted.

part of stitch

// A Finding with one more mark.
pub data JudgedFinding<L> {
  start: Size,
  end: Size,
  label: L,
  is_disputed: Bool = false,
  is_partial: Bool = false,
  // One of its positions is doubtful.
  is_doubtful: Bool = false,
}

// A Stitched, with the two further marks that JudgedValues has.
pub data JudgedStretches<L> {
  findings: List<JudgedFinding<L>>,
  disputed: List<Span>,
  uncovered: List<Span>,
  doubtful: List<Span>,
  overruled: List<Span>,
}

// Like `stretches`, but a distrusted reading is set aside if its position has a trusted one.
//
// A stretch that reaches items that are set aside is cut off there, and `edge_slack` counts from
// there. `rule` is given only the readings that remain, with the margins of their whole windows.
pub fn stretches_with_distrust<L: Equal + Copy + Owned, E>(
  size: Size,
  windows: [StretchWindow<L>],
  distrust: Distrust,
  rule: fn([Reading<L?>]) -> L? fails E = most_central,
  edge_slack: Size = 0,
  widening: Widening = Widening {},
) -> JudgedStretches<L> fails Problem | E {
  claim (fails Problem) == not are_valid_stretch_windows(size, windows)

  // claims.stet lists these, and proved.stet says how a widened answer differs from one that isn't.
  claim if succeeds { result.is_right_however_widened(windows, distrust, size) }
  claim if succeeds and widening == Widening {} {
    result.is_right_for(windows, distrust, size, edge_slack)
  }

  var judged = judge_stretches(size, windows, distrust, rule, edge_slack)
  judged.widen(widening, size)
  judged
}

// Returns the answer before any widening.
fn judge_stretches<L: Equal + Copy + Owned, E>(
  size: Size,
  windows: [StretchWindow<L>],
  distrust: Distrust,
  rule: fn([Reading<L?>]) -> L? fails E,
  edge_slack: Size,
) -> JudgedStretches<L> fails Problem | E {
  claim (fails Problem) == not are_valid_stretch_windows(size, windows)
  claim if succeeds { result.is_right_for(windows, distrust, size, edge_slack) }
  claim if succeeds { can_be_widened(result.spans(), result.uncovered, size) }

  (once_disputed, uncovered) = marked_without_distrust(size, windows)
  remains = remains_of(size, windows, distrust)
  proof parts_are_valid(remains.parts, remains.wholes, windows, distrust, size)
  wholes = remains.wholes
  stitched = stitch_parts(size, remains.parts, rule, edge_slack, place => wholes[place.run])

  // A finding's items were seen by a part, and so by its whole window.
  prove every own in remains.parts {
    every position in own.start..own.start + own.size { not is_marked(position, uncovered) }
  }

  prove every finding in stitched.findings {
    every position in finding.start..finding.end { not is_marked(position, uncovered) }
  }

  findings = stitched.findings.map(finding => JudgedFinding {
    start: finding.start,
    end: finding.end,
    label: finding.label,
    is_disputed: finding.is_disputed,
    is_partial: finding.is_partial,
    is_doubtful: remains.is_doubtful[finding.start..finding.end].has(true),
  })

  JudgedStretches {
    findings,
    disputed: stitched.disputed,
    uncovered,
    doubtful: spans_where(0, size, position => remains.is_doubtful[position]),
    overruled: spans_without(size, once_disputed, stitched.disputed),
  }
}

// Returns the disputed positions and the uncovered ones, and refuses just what `stretches` does.
fn marked_without_distrust<L: Equal + Copy + Owned>(
  size: Size,
  windows: [StretchWindow<L>],
) -> (List<Span>, List<Span>) {
  claim succeeds == are_valid_stretch_windows(size, windows)
  claim if succeeds { mark_the_disputed(result.0, windows, size) }
  claim if succeeds { mark_the_uncovered(result.1, windows, size) }

  pieces = pieces_in_order(size, windows, 0)
  prove every position in 0..size {
    pieces_disagree_at(position, pieces) == disagree_at(position, windows)
  } by {
    disputes_are_alike(position, pieces, windows, size, 0)
  }

  var sweep = sweep_over(pieces)
  marked_positions(size, pieces, edit sweep)
}
