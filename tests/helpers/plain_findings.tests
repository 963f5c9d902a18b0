// Says in the plainest way which joins are allowed and what should be marked, for tests to compare
// against.
import stitch { Finding, Stretch, StretchWindow }
import ./plain_windows { is_cut_at_end, is_cut_at_start, label_at, seen_through, sees, stretch_at }

pub fn without_marks(finding: Finding<Char>) -> Stretch<Char> {
  Stretch { start: finding.start, end: finding.end, label: finding.label }
}

// The findings that overlap a stretch of the whole list, and have its label.
pub fn reports_of(stretch: Stretch<Char>, findings: [Finding<Char>]) -> List<Finding<Char>> {
  findings.filter(each => {
    each.label == stretch.label and each.start < stretch.end and stretch.start < each.end
  })
}

// Whether a finding can be read from left to right out of stretches with its label, going from one
// to another only if an edge cut one of them off.
pub fn is_made_by_allowed_joins(
  size: Size,
  finding: Finding<Char>,
  windows: [StretchWindow<Char>],
  slack: Size,
) -> Bool {
  var reached = List<(Stretch<Char>, Bool)>()
  for position in finding.start..finding.end {
    var next = List<(Stretch<Char>, Bool)>()
    for window in windows {
      stretch = stretch_at(window, position) else continue
      can_reach = position == finding.start or reached.any(((before, was_cut)) => {
        before == stretch or was_cut or is_cut_at_start(window, stretch, slack)
      })

      is_cut = is_cut_at_end(size, window, stretch, slack)
      if stretch.label == finding.label and can_reach { next.push((stretch, is_cut)) }
    }

    reached = next
  }

  not reached.is_empty()
}

pub fn is_disputed_at(windows: [StretchWindow<Char>], position: Int) -> Bool {
  over = windows.filter(window => sees(window, position))
  over.any(one => over.any(other => {
    label = label_at(one, position)
    one_splits = label is not none
      and label_at(one, position - 1) == label
      and stretch_at(one, position - 1) != stretch_at(one, position)

    other_goes_on = stretch_at(other, position - 1) == stretch_at(other, position)
    label != label_at(other, position) or (one_splits and other_goes_on)
  }))
}

pub fn expect_plain_marks(
  size: Size,
  finding: Finding<Char>,
  windows: [StretchWindow<Char>],
  slack: Size,
) {
  expect finding.is_disputed == windows.any(window => {
    parts = seen_through([without_marks(finding)], window.start, window.start + window.size)
    not parts.all(each => window.stretches.has(each))
  })

  is_start_seen = windows.any(window => {
    stretch = stretch_at(window, finding.start) else return false
    (stretch.start, stretch.label) == (finding.start, finding.label)
      and not is_cut_at_start(window, stretch, slack)
  })

  is_end_seen = windows.any(window => {
    stretch = stretch_at(window, finding.end - 1) else return false
    (stretch.end, stretch.label) == (finding.end, finding.label)
      and not is_cut_at_end(size, window, stretch, slack)
  })

  expect finding.is_partial == not (is_start_seen and is_end_seen)
}
