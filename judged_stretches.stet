// Stitches windows that have labeled stretches, and whose ends are distrusted.

part of stitch

// A Finding with one more mark.
pub data JudgedFinding<L> {
  start: Size,
  end: Size,
  label: L,
  is_disputed: Bool = false,
  is_partial: Bool = false,
  // One of its positions is doubtful.
  is_doubtful: Bool = false,
}

// A Stitched, with the two further marks that JudgedValues has.
pub data JudgedStretches<L> {
  findings: List<JudgedFinding<L>>,
  disputed: List<Span>,
  uncovered: List<Span>,
  doubtful: List<Span>,
  overruled: List<Span>,
}

// Like `stretches`, but a distrusted reading is set aside if its position has a trusted one.
//
// A stretch that reaches items that are set aside is cut off there, and `edge_slack` counts from
// there. `rule` is given only the readings that remain, with the margins of their whole windows.
pub fn stretches_with_distrust<L: Equal + Copy + Owned, E>(
  size: Size,
  windows: [StretchWindow<L>],
  distrust: Distrust,
  rule: fn([Reading<L?>]) -> L? fails E = most_central,
  edge_slack: Size = 0,
) -> JudgedStretches<L> fails Problem | E {
  // This looks at the whole windows, so it also refuses just what `stretches` does.
  (once_disputed, uncovered) = marked_positions(size, pieces_in_order(size, windows, edge_slack))
  remains = remains_of(size, windows, distrust)
  stitched = stitch_parts(size, remains.parts, rule, edge_slack, place => remains.wholes[place.run])
  findings = stitched.findings.map(finding => JudgedFinding {
    start: finding.start,
    end: finding.end,
    label: finding.label,
    is_disputed: finding.is_disputed,
    is_partial: finding.is_partial,
    is_doubtful: remains.is_doubtful[finding.start..finding.end].has(true),
  })

  JudgedStretches {
    findings,
    disputed: stitched.disputed,
    uncovered,
    doubtful: spans_where(0, size, position => remains.is_doubtful[position]),
    overruled: spans_without(size, once_disputed, stitched.disputed),
  }
}
