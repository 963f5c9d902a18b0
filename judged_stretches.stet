// Stitches windows that have labeled stretches, and whose ends are distrusted.

part of stitch

// A Finding with one more mark.
pub data JudgedFinding<L> {
  start: Size,
  end: Size,
  label: L,
  is_disputed: Bool = false,
  is_partial: Bool = false,
  // One of its positions is doubtful.
  is_doubtful: Bool = false,
}

// A Stitched, with the two further marks that JudgedValues has.
pub data JudgedStretches<L> {
  findings: List<JudgedFinding<L>>,
  disputed: List<Span>,
  uncovered: List<Span>,
  doubtful: List<Span>,
  overruled: List<Span>,
}

// Like `stretches`, but a distrusted reading is set aside if its position has a trusted one.
//
// A stretch that reaches items that are set aside is cut off there, and `edge_slack` counts from
// there. `rule` is given only the readings that remain, with the margins of their whole windows.
pub fn stretches_with_distrust<L: Equal + Copy + Owned, E>(
  size: Size,
  windows: [StretchWindow<L>],
  distrust: Distrust,
  rule: fn([Reading<L?>]) -> L? fails E = most_central,
  edge_slack: Size = 0,
  widening: Widening = Widening {},
) -> JudgedStretches<L> fails Problem | E {
  // proved.stet says how a widened answer differs from one that isn't.
  spec is_unwidened = widening == Widening {}

  claim (fails Problem) == not are_valid_stretch_windows(size, windows)

  // No item is in two findings, however far they're widened.
  claim if succeeds { are_spans_apart(result.spans()) }

  // All that `stretches` claims is true of what remains of the windows.
  claim if succeeds and is_unwidened {
    any remains: Remains<L> {
      remains.is_of(windows, distrust, size) and any stitched: Stitched<L> {
        stitched.is_right_for(remains.parts, size, edge_slack) and result.adds_marks_to(stitched)
      }
    }
  }

  claim if succeeds {
    are_runs(result.uncovered, size)
      and are_runs(result.doubtful, size)
      and are_runs(result.overruled, size)
  }

  claim if succeeds {
    every position in 0..size {
      is_marked(position, result.uncovered)
        == every window in windows { not window.covers(position) }
    }
  }

  claim if succeeds {
    every position in 0..size {
      is_marked(position, result.doubtful) == is_label_doubtful(position, windows, distrust, size)
    }
  }

  claim if succeeds and is_unwidened {
    every finding in result.findings {
      finding.is_doubtful == any position in finding.start..finding.end {
        is_label_doubtful(position, windows, distrust, size)
      }
    }
  }

  // No disagreement is hidden: one that isn't marked disputed is marked overruled.
  claim if succeeds {
    every position in 0..size {
      is_marked(position, result.overruled)
        == (disagree_at(position, windows) and not is_marked(position, result.disputed))
    }
  }

  var judged = judge_stretches(size, windows, distrust, rule, edge_slack)
  judged.widen(widening, size)
  judged
}

// Returns the answer before any widening.
fn judge_stretches<L: Equal + Copy + Owned, E>(
  size: Size,
  windows: [StretchWindow<L>],
  distrust: Distrust,
  rule: fn([Reading<L?>]) -> L? fails E,
  edge_slack: Size,
) -> JudgedStretches<L> fails Problem | E {
  claim (fails Problem) == not are_valid_stretch_windows(size, windows)
  claim if succeeds { result.is_right_for(windows, distrust, size, edge_slack) }
  claim if succeeds { can_be_widened(result.spans(), result.uncovered, size) }

  (once_disputed, uncovered) = marked_without_distrust(size, windows)
  remains = remains_of(size, windows, distrust)
  proof parts_are_valid(remains.parts, remains.wholes, windows, distrust, size)
  wholes = remains.wholes
  stitched = stitch_parts(size, remains.parts, rule, edge_slack, place => wholes[place.run])

  // A finding's items were seen by a part, and so by its whole window.
  prove every own in remains.parts {
    every position in own.start..own.start + own.size { not is_marked(position, uncovered) }
  }

  prove every finding in stitched.findings {
    every position in finding.start..finding.end { not is_marked(position, uncovered) }
  }

  findings = stitched.findings.map(finding => JudgedFinding {
    start: finding.start,
    end: finding.end,
    label: finding.label,
    is_disputed: finding.is_disputed,
    is_partial: finding.is_partial,
    is_doubtful: remains.is_doubtful[finding.start..finding.end].has(true),
  })

  JudgedStretches {
    findings,
    disputed: stitched.disputed,
    uncovered,
    doubtful: spans_where(0, size, position => remains.is_doubtful[position]),
    overruled: spans_without(size, once_disputed, stitched.disputed),
  }
}

// Returns the disputed positions and the uncovered ones, and refuses just what `stretches` does.
fn marked_without_distrust<L: Equal + Copy + Owned>(
  size: Size,
  windows: [StretchWindow<L>],
) -> (List<Span>, List<Span>) {
  claim succeeds == are_valid_stretch_windows(size, windows)
  claim if succeeds { are_runs(result.1, size) }
  claim if succeeds {
    every position in 0..size {
      is_marked(position, result.0) == disagree_at(position, windows)
        and is_marked(position, result.1) == every window in windows { not window.covers(position) }
    }
  }

  pieces = pieces_in_order(size, windows, 0)
  prove every position in 0..size {
    pieces_disagree_at(position, pieces) == disagree_at(position, windows)
  } by {
    disputes_are_alike(position, pieces, windows, size, 0)
  }

  var sweep = sweep_over(pieces)
  marked_positions(size, pieces, edit sweep)
}
