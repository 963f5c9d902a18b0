// Stitches windows that have labeled stretches, and whose ends are distrusted.

part of stitch

// A Finding with one more mark.
pub data JudgedFinding<L> {
  start: Size,
  end: Size,
  label: L,
  is_disputed: Bool = false,
  is_partial: Bool = false,
  // One of its positions is doubtful.
  is_doubtful: Bool = false,
}

// A Stitched, with the two further marks that JudgedValues has.
pub data JudgedStretches<L> {
  findings: List<JudgedFinding<L>>,
  disputed: List<Span>,
  uncovered: List<Span>,
  doubtful: List<Span>,
  overruled: List<Span>,
}

// Like `stretches`, but a distrusted reading is set aside if its position has a trusted one.
//
// A stretch that reaches items that are set aside is cut off there, and `edge_slack` counts from
// there. `rule` is given only the readings that remain, with the margins of their whole windows.
pub fn stretches_with_distrust<L: Equal + Copy + Owned, E>(
  size: Size,
  windows: [StretchWindow<L>],
  distrust: Distrust,
  rule: fn([Reading<L?>]) -> L? fails E = most_central,
  edge_slack: Size = 0,
  widening: Widening = Widening {},
) -> JudgedStretches<L> fails Problem | E {
  claim (fails Problem) == not are_valid_stretch_windows(size, windows)

  // claims.stet lists these, and proved.stet says how a widened answer differs from one that isn't.
  claim if succeeds { result.is_right_however_widened(windows, distrust, size) }
  claim if succeeds and widening == Widening {} {
    result.is_right_for(windows, distrust, size, edge_slack)
  }

  var (stitched, judgment) = stitch_remains(size, windows, distrust, rule, edge_slack)
  stitched.widen(widening, size)
  judgment.added_to(stitched)
}

// The marks that only distrust gives. They're kept apart from the findings until those have been
// widened, since widening mustn't change them.
type Judgment { is_finding_doubtful: List<Bool>, doubtful: List<Span>, overruled: List<Span> }

fn Judgment.added_to<L: Copy + Owned>(take self, take stitched: Stitched<L>) -> JudgedStretches<L> {
  proved require @is_finding_doubtful.size == stitched.findings.size

  claim result.is_made_of(old stitched, old self)

  findings = List.filled_by(stitched.findings.size, index => {
    Finding { start, end, label, is_disputed, is_partial } = stitched.findings[index]
    JudgedFinding {
      start,
      end,
      label,
      is_disputed,
      is_partial,
      is_doubtful: @is_finding_doubtful[index],
    }
  })

  JudgedStretches {
    findings,
    disputed: stitched.disputed,
    uncovered: stitched.uncovered,
    doubtful: @doubtful,
    overruled: @overruled,
  }
}

// Stitches what remains of the windows, once their distrusted readings are set aside.
fn stitch_remains<L: Equal + Copy + Owned, E>(
  size: Size,
  windows: [StretchWindow<L>],
  distrust: Distrust,
  rule: fn([Reading<L?>]) -> L? fails E,
  edge_slack: Size,
) -> (Stitched<L>, Judgment) fails Problem | E {
  claim (fails Problem) == not are_valid_stretch_windows(size, windows)
  claim if succeeds {
    any remains: Remains<L> {
      remains.is_of(windows, distrust, size)
        and result.0.is_right_for(remains.parts, size, edge_slack)
    }
  }

  claim if succeeds { result.1.is_of(result.0, windows, distrust, size) }
  claim if succeeds { mark_the_uncovered(result.0.uncovered, windows, size) }
  claim if succeeds { can_be_widened(result.0.spans(), result.0.uncovered, size) }

  once_disputed = disputed_without_distrust(size, windows)
  remains = remains_of(size, windows, distrust)
  proof parts_are_valid(remains.parts, remains.wholes, windows, distrust, size)
  wholes = remains.wholes
  stitched = stitch_parts(size, remains.parts, rule, edge_slack, place => wholes[place.run])

  // Some reading remains of each item that a window saw.
  prove every position in 0..size {
    (any own in remains.parts { own.covers(position) })
      == any window in windows { window.covers(position) }
  }

  judgment = Judgment {
    is_finding_doubtful: stitched.findings.map(
      finding => remains.is_doubtful[finding.start..finding.end].has(true)
    ),
    doubtful: spans_where(0, size, position => remains.is_doubtful[position]),
    overruled: spans_without(size, once_disputed, stitched.disputed),
  }

  (stitched, judgment)
}

// Returns the positions that `stretches` would mark disputed, and refuses just what it does.
fn disputed_without_distrust<L: Equal + Copy + Owned>(
  size: Size,
  windows: [StretchWindow<L>],
) -> List<Span> {
  claim succeeds == are_valid_stretch_windows(size, windows)
  claim if succeeds { mark_the_disputed(result, windows, size) }

  pieces = pieces_in_order(size, windows, 0)
  prove every position in 0..size {
    pieces_disagree_at(position, pieces) == disagree_at(position, windows)
  } by {
    disputes_are_alike(position, pieces, windows, size, 0)
  }

  var sweep = sweep_over(pieces)
  marked_positions(size, pieces, edit sweep).0
}
