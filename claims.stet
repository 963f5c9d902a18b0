// All that `stretches` and `stretches_with_distrust` claim of their results. They and their helpers
// name these lists, so each claim is written once. None of this is compiled.
//
// The terms are in terms.stet and judged_terms.stet, but for `break_the_fewest`, which is about the
// route. proved.stet has the claims that compare two calls, such as those about order and widening.

part of stitch

// What's true of a result of `stretches`, however far it's widened.
spec fn Stitched.is_right_however_widened<L: Equal>(
  self,
  windows: [StretchWindow<L>],
  size: Int,
) -> Bool {
  are_apart(@findings, size)
    and keep_agreed_labels(@findings, windows, size)
    and mark_the_uncovered(@uncovered, windows, size)
    and mark_the_disputed(@disputed, windows, size)
}

// What's true of one that isn't widened.
spec fn Stitched.is_right_for<L: Equal + Copy>(
  self,
  windows: [StretchWindow<L>],
  size: Int,
  edge_slack: Int,
) -> Bool {
  @is_right_however_widened(windows, size)
    and have_given_labels(@findings, windows)
    and join_only_fragments(@findings, windows, size, edge_slack)
    and report_stretches_seen_alike_once(@findings, windows, size, edge_slack)
    and never_split_missed_stretches(@findings, windows, size, edge_slack)
    and reach_seen_ends_of_missed_stretches(@findings, windows, size, edge_slack)
    and report_unambiguous_stretches_once(@findings, windows, size, edge_slack)
    and never_meet_at_a_seam(@findings, windows, size, edge_slack)
    and break_the_fewest(@findings, windows, size, edge_slack)
    and every finding in @findings { finding.is_marked_right(windows, size, edge_slack) }
}

// What's true of a result of `stretches_with_distrust`, however far it's widened.
spec fn JudgedStretches.is_right_however_widened<L: Equal>(
  self,
  windows: [StretchWindow<L>],
  distrust: Distrust,
  size: Int,
) -> Bool {
  are_spans_apart(@spans())
    and mark_the_uncovered(@uncovered, windows, size)
    and mark_the_doubtful(@doubtful, windows, distrust, size)
    and mark_the_overruled(@overruled, @disputed, windows, size)
}

// What's true of one that isn't widened. All that `stretches` claims is true of what remains of the
// windows, and a finding is doubtful just if one of its positions is.
spec fn JudgedStretches.is_right_for<L: Equal + Copy>(
  self,
  windows: [StretchWindow<L>],
  distrust: Distrust,
  size: Int,
  edge_slack: Int,
) -> Bool {
  @is_right_however_widened(windows, distrust, size)
    and (any remains: Remains<L> {
      remains.is_of(windows, distrust, size) and any stitched: Stitched<L> {
        stitched.is_right_for(remains.parts, size, edge_slack) and @adds_marks_to(stitched)
      }
    })
    and every finding in @findings {
      finding.is_doubtful == any position in finding.start..finding.end {
        is_label_doubtful(position, windows, distrust, size)
      }
    }
}

// An item keeps a label that every window over it gave it.
spec fn keep_agreed_labels<L: Equal>(
  findings: [Finding<L>],
  windows: [StretchWindow<L>],
  size: Int,
) -> Bool {
  every position in 0..size {
    every label: L {
      if all_give(label, position, windows) { is_reported(label, position, findings) }
    }
  }
}

// Each item of a finding was given that label by some window.
spec fn have_given_labels<L: Equal>(findings: [Finding<L>], windows: [StretchWindow<L>]) -> Bool {
  every finding in findings {
    every position in finding.start..finding.end {
      any window in windows { window.gives(finding.label, position) }
    }
  }
}

// A finding is no more than one stretch that a window reported, unless it has a fragment in it that
// was cut off.
spec fn join_only_fragments<L: Equal>(
  findings: [Finding<L>],
  windows: [StretchWindow<L>],
  size: Int,
  edge_slack: Int,
) -> Bool {
  every finding in findings {
    any window in windows {
      any stretch in window.stretches { window.accounts_for(stretch, finding, size, edge_slack) }
    }
  }
}

// A stretch that every window over it saw alike is reported whole, however their edges cut it. No
// item is in two findings, so it's reported only once.
spec fn report_stretches_seen_alike_once<L: Equal>(
  findings: [Finding<L>],
  windows: [StretchWindow<L>],
  size: Int,
  edge_slack: Int,
) -> Bool {
  every stretch: Stretch<L> {
    if all_confirm(stretch, windows) {
      any finding in findings { finding.reports(stretch, windows, size, edge_slack) }
    }
  }
}

// A stretch isn't reported twice because some windows missed it, or gave it another label, if a
// window reported all of it and saw an end. That end may be at a seam.
spec fn never_split_missed_stretches<L: Equal>(
  findings: [Finding<L>],
  windows: [StretchWindow<L>],
  size: Int,
  edge_slack: Int,
) -> Bool {
  every stretch: Stretch<L> {
    if (every window in windows { window.keeps_to_ends_of(stretch) })
        and any window in windows { window.saw_an_end_of(stretch, size, edge_slack) } {
      is_reported_at_most_once(stretch.start, stretch.end, stretch.label, findings)
    }
  }
}

// Any finding of such a stretch reaches the end that was seen, unless there's a seam at that end.
spec fn reach_seen_ends_of_missed_stretches<L: Equal>(
  findings: [Finding<L>],
  windows: [StretchWindow<L>],
  size: Int,
  edge_slack: Int,
) -> Bool {
  every stretch: Stretch<L> {
    if every window in windows { window.keeps_to_ends_of(stretch) } {
      every finding in findings {
        finding.reaches_seen_ends_of(stretch, windows, size, edge_slack)
      }
    }
  }
}

// However windows differ on its ends, a stretch that one saw whole is reported at most once, if
// that window also saw all of the others' versions, and none has two.
spec fn report_unambiguous_stretches_once<L: Equal>(
  findings: [Finding<L>],
  windows: [StretchWindow<L>],
  size: Int,
  edge_slack: Int,
) -> Bool {
  every window in windows {
    every own in window.stretches {
      if window.has_unambiguous(own, windows, size, edge_slack) {
        is_reported_at_most_once(
          window.start + own.start,
          window.start + own.end,
          own.label,
          findings,
        )
      }
    }
  }
}

// A fragment isn't reported beside a stretch with its label whose window missed it.
spec fn never_meet_at_a_seam<L: Equal>(
  findings: [Finding<L>],
  windows: [StretchWindow<L>],
  size: Int,
  edge_slack: Int,
) -> Bool {
  every one in findings {
    every other in findings {
      if one.end == other.start and one.label == other.label {
        not has_seam(one.end, one.label, windows, size, edge_slack)
      }
    }
  }
}

// A position is marked uncovered just if no window saw it.
spec fn mark_the_uncovered<L>(spans: [Span], windows: [StretchWindow<L>], size: Int) -> Bool {
  are_runs(spans, size) and every position in 0..size {
    is_marked(position, spans) == every window in windows { not window.covers(position) }
  }
}

// A position is marked disputed just if two windows disagree there.
spec fn mark_the_disputed<L: Equal>(spans: [Span], windows: [StretchWindow<L>], size: Int) -> Bool {
  are_runs(spans, size)
    and every position in 0..size { is_marked(position, spans) == disagree_at(position, windows) }
}

// A position is marked doubtful just if it has readings, and they're all distrusted.
spec fn mark_the_doubtful<L>(
  spans: [Span],
  windows: [StretchWindow<L>],
  distrust: Distrust,
  size: Int,
) -> Bool {
  are_runs(spans, size) and every position in 0..size {
    is_marked(position, spans) == is_label_doubtful(position, windows, distrust, size)
  }
}

// No disagreement is hidden: a position is marked overruled just if it has one that isn't marked
// disputed.
spec fn mark_the_overruled<L: Equal>(
  spans: [Span],
  disputed: [Span],
  windows: [StretchWindow<L>],
  size: Int,
) -> Bool {
  are_runs(spans, size) and every position in 0..size {
    is_marked(position, spans)
      == (disagree_at(position, windows) and not is_marked(position, disputed))
  }
}
