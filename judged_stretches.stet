// Stitches windows that have labeled stretches, and whose ends are distrusted.

part of stitch

// A Finding with one more mark.
pub data JudgedFinding<L> {
  start: Size,
  end: Size,
  label: L,
  is_disputed: Bool = false,
  is_partial: Bool = false,
  // One of its positions is doubtful.
  is_doubtful: Bool = false,
}

// A Stitched, with the two further marks that JudgedValues has.
pub data JudgedStretches<L> {
  findings: List<JudgedFinding<L>>,
  disputed: List<Span>,
  uncovered: List<Span>,
  doubtful: List<Span>,
  overruled: List<Span>,
}

// Like `stretches`, but a distrusted reading is set aside if its position has a trusted one.
//
// A stretch that reaches items that are set aside is cut off there, and `edge_slack` counts from
// there. `rule` is given only the readings that remain, with the margins of their whole windows.
pub fn stretches_with_distrust<L: Equal + Copy + Owned, E>(
  size: Size,
  windows: [StretchWindow<L>],
  distrust: Distrust,
  rule: fn([Reading<L?>]) -> L? fails E = most_central,
  edge_slack: Size = 0,
  widening: Widening = Widening {},
) -> JudgedStretches<L> fails Problem | E {
  claim (fails Problem) == not are_valid_stretch_windows(size, windows)

  // All that `stretches` claims is true of what remains of the windows.
  claim if succeeds {
    any remains: Remains<L> {
      remains.is_of(windows, distrust, size) and any stitched: Stitched<L> {
        stitched.is_right_for(remains.parts, size, edge_slack) and result.adds_marks_to(stitched)
      }
    }
  }

  claim if succeeds {
    are_runs(result.uncovered, size)
      and are_runs(result.doubtful, size)
      and are_runs(result.overruled, size)
  }

  claim if succeeds {
    every position in 0..size {
      is_marked(position, result.uncovered)
        == every window in windows { not window.covers(position) }
    }
  }

  claim if succeeds {
    every position in 0..size {
      is_marked(position, result.doubtful) == is_label_doubtful(position, windows, distrust, size)
    }
  }

  claim if succeeds {
    every finding in result.findings {
      finding.is_doubtful == any position in finding.start..finding.end {
        is_label_doubtful(position, windows, distrust, size)
      }
    }
  }

  // No disagreement is hidden: one that isn't marked disputed is marked overruled.
  claim if succeeds {
    every position in 0..size {
      is_marked(position, result.overruled)
        == (disagree_at(position, windows) and not is_marked(position, result.disputed))
    }
  }

  (once_disputed, uncovered) = marked_without_distrust(size, windows)
  remains = remains_of(size, windows, distrust)
  proof parts_are_valid(remains.parts, remains.wholes, windows, distrust, size)
  wholes = remains.wholes
  var stitched = stitch_parts(size, remains.parts, rule, edge_slack, place => wholes[place.run])

  // This comes first, since a finding isn't doubtful for growing over a doubtful position.
  are_doubtful = stitched.findings.map(each => remains.is_doubtful[each.start..each.end].has(true))
  widen(edit stitched.findings, widening, uncovered, size)
  findings = List.filled_by(stitched.findings.size, index => {
    finding = stitched.findings[index]
    JudgedFinding {
      start: finding.start,
      end: finding.end,
      label: finding.label,
      is_disputed: finding.is_disputed,
      is_partial: finding.is_partial,
      is_doubtful: are_doubtful[index],
    }
  })

  JudgedStretches {
    findings,
    disputed: stitched.disputed,
    uncovered,
    doubtful: spans_where(0, size, position => remains.is_doubtful[position]),
    overruled: spans_without(size, once_disputed, stitched.disputed),
  }
}

// Returns the disputed positions and the uncovered ones, and refuses just what `stretches` does.
fn marked_without_distrust<L: Equal + Copy + Owned>(
  size: Size,
  windows: [StretchWindow<L>],
) -> (List<Span>, List<Span>) {
  claim succeeds == are_valid_stretch_windows(size, windows)
  claim if succeeds { are_runs(result.1, size) }
  claim if succeeds {
    every position in 0..size {
      is_marked(position, result.0) == disagree_at(position, windows)
        and is_marked(position, result.1) == every window in windows { not window.covers(position) }
    }
  }

  pieces = pieces_in_order(size, windows, 0)
  prove every position in 0..size {
    pieces_disagree_at(position, pieces) == disagree_at(position, windows)
  } by {
    disputes_are_alike(position, pieces, windows, size, 0)
  }

  marked_positions(size, pieces)
}
