import random
import stitch { Finding, Span, Stretch, StretchWindow }
import ./helpers/options { Rule, random_distrust, random_options }
import ./helpers/pictures { without_doubts }
import ./helpers/plain_distrust { Trust, remaining_parts }
import ./helpers/plain_windows {
  by_item, is_cut_at_end, is_cut_at_start, is_seam, label_at, reports_of, seen_through, sees,
  span_of, spans_where, stretch_at, without_marks,
}
import ./helpers/scenes { Scene, evenly_spaced, random_scene, shuffled_with_repeats }

const scenes_per_seed = 120
const size = 24

// The truth without the items that no window saw. Neighbors with one label can only be told apart
// by a window that saw where they meet.
fn visible_truth(scene: Scene) -> List<Stretch<Char>> {
  var visible = List<Stretch<Char>>()
  for stretch in scene.truth {
    for position in stretch.start..stretch.end {
      if not scene.windows.any(window => sees(window, position)) { continue }
      is_seen_to_start = position == stretch.start
        and scene.windows.any(window => sees(window, position - 1) and sees(window, position))

      if edit visible.last() is some(last)
          and (last.end, last.label) == (position, stretch.label)
          and not is_seen_to_start {
        last.end += 1
      } else {
        visible.push(Stretch { start: position, end: position + 1, label: stretch.label })
      }
    }
  }

  visible
}

test "windows that agree give back just what they saw" (seed: u64) {
  var rng = random.new(seed)
  for _ in 0..scenes_per_seed {
    scene = random_scene(edit rng, size, 0)
    options = random_options(edit rng)
    expect options.stitch(size, scene.windows).findings.map(without_marks) == visible_truth(scene)
  }
}

// Each window finds nothing in up to `slack` items at each edge that the list goes on past. They
// overlap by enough that what's left of each shares an item with what's left of the next.
fn shortsighted_windows(
  edit rng: random.Rng,
  truth: [Stretch<Char>],
  slack: Size,
) -> List<StretchWindow<Char>> {
  var windows = List<StretchWindow<Char>>()
  stride = 1 + rng.below(8)
  length = stride + 2 * slack + 1 + rng.below(2)
  for Span { start, end } in evenly_spaced(size, length, stride) {
    skipped = if start == 0 { 0 } else { rng.below(slack + 1) }
    last = if end == size { end } else { end - rng.below(slack + 1) }
    stretches = seen_through(truth, start + skipped, last).map(each => {
      Stretch { ..each, start: each.start + skipped, end: each.end + skipped }
    })

    windows.push(StretchWindow { start, size: end - start, stretches })
  }

  windows
}

test "with slack, an analysis that stops short of its edges still gives the truth" (seed: u64) {
  var rng = random.new(seed)
  for _ in 0..scenes_per_seed {
    truth = random_scene(edit rng, size, 0).truth
    slack = rng.below(4)
    windows = shortsighted_windows(edit rng, truth, slack)
    expect stitch.stretches(size, windows, edge_slack: slack).findings.map(without_marks) == truth
  }
}

test "the order of the windows doesn't matter, and nor do repeats" (seed: u64) {
  var rng = random.new(seed)
  for _ in 0..scenes_per_seed {
    windows = random_scene(edit rng, size, 60).windows
    shuffled = shuffled_with_repeats(edit rng, windows)
    expect stitch.stretches(size, shuffled) == stitch.stretches(size, windows)
    voted = stitch.stretches(size, windows, stitch.most_common)
    expect stitch.stretches(size, shuffled, stitch.most_common) == voted
    options = random_options(edit rng)
    expect options.stitch(size, shuffled) == options.stitch(size, windows)
  }
}

// Whether a finding can be read from left to right out of stretches with its label, going from one
// to another only if an edge cut one of them off.
fn is_made_by_allowed_joins(
  finding: Finding<Char>,
  windows: [StretchWindow<Char>],
  slack: Size,
) -> Bool {
  var reached = List<(Stretch<Char>, Bool)>()
  for position in finding.start..finding.end {
    var next = List<(Stretch<Char>, Bool)>()
    for window in windows {
      stretch = stretch_at(window, position) else continue
      can_reach = position == finding.start or reached.any(((before, was_cut)) => {
        before == stretch or was_cut or is_cut_at_start(window, stretch, slack)
      })

      is_cut = is_cut_at_end(size, window, stretch, slack)
      if stretch.label == finding.label and can_reach { next.push((stretch, is_cut)) }
    }

    reached = next
  }

  not reached.is_empty()
}

test "whatever the windows say, findings are apart and come from allowed joins" (seed: u64) {
  var rng = random.new(seed)
  for _ in 0..scenes_per_seed {
    windows = random_scene(edit rng, size, 60).windows
    options = random_options(edit rng)
    findings = options.stitch(size, windows).findings
    for index, finding in findings {
      expect finding.start < finding.end
      expect index == 0 or findings[index - 1].end <= finding.start
      expect is_made_by_allowed_joins(finding, windows, options.slack)
    }
  }
}

test "a stretch is reported once if every window over it saw it the same way" (seed: u64) {
  var rng = random.new(seed)
  for _ in 0..scenes_per_seed {
    scene = random_scene(edit rng, size, 30)
    findings = random_options(edit rng).stitch(size, scene.windows).findings
    for stretch in scene.truth {
      positions = List.filled_by(stretch.end - stretch.start, offset => stretch.start + offset)
      is_covered = positions.all(at => scene.windows.any(window => sees(window, at)))
      is_unanimous = scene.windows.all(window => {
        positions.all(at => {
          not sees(window, at)
            or stretch_at(window, at) == Stretch {
              ..stretch,
              start: max(stretch.start, window.start),
              end: min(stretch.end, window.start + window.size),
            }
        })
      })

      if not (is_covered and is_unanimous) { continue }
      [only] = findings.filter(each => each.start < stretch.end and stretch.start < each.end) else {
        panic("{stretch} isn't reported once")
      }

      expect only.start <= stretch.start and stretch.end <= only.end and only.label == stretch.label
    }
  }
}

// Evenly spaced windows, each of which may miss a stretch or give it another label.
fn forgetful_windows(edit rng: random.Rng, truth: [Stretch<Char>]) -> List<StretchWindow<Char>> {
  var windows = List<StretchWindow<Char>>()
  length = 3 + rng.below(12)
  stride = 1 + rng.below(4)
  for Span { start, end } in evenly_spaced(size, length, stride, has_tail: true) {
    var stretches = List<Stretch<Char>>()
    for stretch in seen_through(truth, start, end) {
      match rng.below(5) {
        0 => {}
        1 => stretches.push(Stretch { ..stretch, label: 'C' })
        else => stretches.push(stretch)
      }
    }

    windows.push(StretchWindow { start, size: end - start, stretches })
  }

  windows
}

test "a stretch is never reported twice or in part, because some windows missed it" (seed: u64) {
  var rng = random.new(seed)
  for _ in 0..scenes_per_seed {
    truth = random_scene(edit rng, size, 0).truth
    windows = forgetful_windows(edit rng, truth)
    options = random_options(edit rng)
    findings = options.stitch(size, windows).findings
    for stretch in truth {
      finders = windows.filter(window => stretch_at(window, stretch.start) == stretch)
      is_start_seen = finders.any(window => not is_cut_at_start(window, stretch, options.slack))
      is_end_seen = finders.any(window => not is_cut_at_end(size, window, stretch, options.slack))
      reports = reports_of(stretch, findings)
      if is_start_seen or is_end_seen { expect reports.size <= 1 }
      if is_start_seen { expect reports.all(each => each.start <= stretch.start) }
      if is_end_seen { expect reports.all(each => stretch.end <= each.end) }
    }
  }
}

fn is_disputed_at(windows: [StretchWindow<Char>], position: Int) -> Bool {
  over = windows.filter(window => sees(window, position))
  over.any(one => over.any(other => {
    label = label_at(one, position)
    one_splits = label is not none
      and label_at(one, position - 1) == label
      and stretch_at(one, position - 1) != stretch_at(one, position)

    other_goes_on = stretch_at(other, position - 1) == stretch_at(other, position)
    label != label_at(other, position) or (one_splits and other_goes_on)
  }))
}

test "disputed and uncovered positions match the plain version" (seed: u64) {
  var rng = random.new(seed)
  for _ in 0..scenes_per_seed {
    windows = random_scene(edit rng, size, 30).windows
    result = random_options(edit rng).stitch(size, windows)
    expect result.disputed == spans_where(size, at => is_disputed_at(windows, at))
    expect result.uncovered == spans_where(size, at => not windows.any(window => sees(window, at)))
  }
}

fn expect_plain_marks(finding: Finding<Char>, windows: [StretchWindow<Char>], slack: Size) {
  expect finding.is_disputed == windows.any(window => {
    parts = seen_through([without_marks(finding)], window.start, window.start + window.size)
    not parts.all(each => window.stretches.has(each))
  })

  is_start_seen = windows.any(window => {
    stretch = stretch_at(window, finding.start) else return false
    (stretch.start, stretch.label) == (finding.start, finding.label)
      and not is_cut_at_start(window, stretch, slack)
  })

  is_end_seen = windows.any(window => {
    stretch = stretch_at(window, finding.end - 1) else return false
    (stretch.end, stretch.label) == (finding.end, finding.label)
      and not is_cut_at_end(size, window, stretch, slack)
  })

  expect finding.is_partial == not (is_start_seen and is_end_seen)
}

test "each finding's marks match the plain version" (seed: u64) {
  var rng = random.new(seed)
  for _ in 0..scenes_per_seed {
    windows = random_scene(edit rng, size, 30).windows
    options = random_options(edit rng)
    for finding in options.stitch(size, windows).findings {
      expect_plain_marks(finding, windows, options.slack)
    }
  }
}

test "with distrust, the joins and marks are those of what remains" (seed: u64) {
  var rng = random.new(seed)
  for _ in 0..scenes_per_seed / 4 {
    windows = random_scene(edit rng, size, 40).windows
    options = random_options(edit rng)
    distrust = random_distrust(edit rng)
    trust = Trust { size, windows: windows.map(span_of), distrust }
    parts = remaining_parts(size, windows, distrust)
    judged = options.judge(size, windows, distrust)
    expect judged.disputed == spans_where(size, at => is_disputed_at(parts, at))
    expect judged.uncovered == spans_where(size, at => not windows.any(each => sees(each, at)))
    expect judged.doubtful == spans_where(size, at => trust.is_doubtful(at))
    expect judged.overruled
      == spans_where(size, at => is_disputed_at(windows, at) and not is_disputed_at(parts, at))

    for index, finding in without_doubts(judged).findings {
      expect is_made_by_allowed_joins(finding, parts, options.slack)
      expect_plain_marks(finding, parts, options.slack)
      expect judged.findings[index].is_doubtful
        == judged.doubtful.any(span => span.start < finding.end and finding.start < span.end)
    }
  }
}

// A stretch of one item can't be broken, so here only a seam keeps the rule from being followed.
test "stretches of single items get the labels that values would" (seed: u64) {
  var rng = random.new(seed)
  for _ in 0..scenes_per_seed {
    var windows = random_scene(edit rng, size, 100).windows
    for edit window in windows {
      for edit stretch in window.stretches { stretch.end = stretch.start + 1 }
    }

    // A rule can only be followed if it picks a label that some window gave.
    rule = [Rule.most_central, :most_common, :least_central, :any_label][rng.below(4)]
    cells = stitch.values(size, windows.map(by_item), all => rule.choose(all))
    findings = stitch.stretches(size, windows, all => rule.choose(all)).findings
    for position, cell in cells {
      label = findings.first_where(each => each.start <= position < each.end)?.label
      if label == (cell.value() else none) { continue }

      // An item can't always be joined on both sides, so at a seam it or a neighbor may be dropped.
      wish = (cell.value() else none) else panic("{position} has a label that the rule didn't want")
      expect [-1, 0, 1, 2].any(offset => is_seam(size, windows, 0, position + offset, wish))
    }
  }
}

test "an item that isn't disputed keeps the label that its windows gave it" (seed: u64) {
  var rng = random.new(seed)
  for _ in 0..scenes_per_seed {
    windows = random_scene(edit rng, size, 60).windows
    findings = random_options(edit rng).stitch(size, windows).findings
    for position in 0..size {
      if is_disputed_at(windows, position) { continue }
      label = findings.first_where(each => each.start <= position < each.end)?.label
      expect windows.all(
        window => not sees(window, position) or label_at(window, position) == label
      )
    }
  }
}
