import random
import stitch { Finding, Reading, Span, Stretch, StretchWindow, Window }

// Stet's own generated lists are short and busy, so these tests draw whole scenes from a seed.
const scenes_per_seed = 40
const size = 24

type Scene { truth: List<Stretch<Char>>, windows: List<StretchWindow<Char>> }

fn random_stretches(edit rng: random.Rng, items: Size) -> List<Stretch<Char>> {
  var stretches = List<Stretch<Char>>(), start = rng.below(3)
  longest = 1 + rng.below(14)
  while start < items {
    end = min(start + 1 + rng.below(longest), items)
    stretches.push(Stretch { start, end, label: if rng.below(3) == 0 { 'B' } else { 'A' } })
    start = end + rng.below(3)
  }

  stretches
}

// What a window sees of some stretches of the whole list.
fn seen_through(truth: [Stretch<Char>], start: Int, end: Int) -> List<Stretch<Char>> {
  truth.filter(each => max(each.start, start) < min(each.end, end)).map(each => {
    Stretch { ..each, start: max(each.start, start) - start, end: min(each.end, end) - start }
  })
}

// Each window reports the truth, or with the given chance, stretches of its own.
fn random_scene(edit rng: random.Rng, percent_wrong: Int) -> Scene {
  truth = random_stretches(edit rng, size)
  var windows = List<StretchWindow<Char>>()
  for run in 0..rng.below(9) {
    start = max(rng.below(size + 4) - 4, 0)
    end = min(start + rng.below(16), size)
    stretches = if rng.below(100) < percent_wrong {
      random_stretches(edit rng, end - start)
    } else {
      seen_through(truth, start, end)
    }

    windows.push(StretchWindow { start, size: end - start, stretches, run })
  }

  Scene { truth, windows }
}

fn sees(window: StretchWindow<Char>, position: Int) -> Bool {
  window.start <= position < window.start + window.size
}

// The stretch that has this position, with its ends counted from the start of the list.
fn stretch_at(window: StretchWindow<Char>, position: Int) -> Stretch<Char>? {
  found = try window.stretches.first_where(each => each.start <= position - window.start < each.end)
  Stretch { ..found, start: window.start + found.start, end: window.start + found.end }
}

fn plain(finding: Finding<Char>) -> Stretch<Char> {
  Stretch { start: finding.start, end: finding.end, label: finding.label }
}

// The truth without the items that no window saw. Neighbors with one label can only be told apart
// by a window that saw where they meet.
fn visible_truth(scene: Scene) -> List<Stretch<Char>> {
  var visible = List<Stretch<Char>>()
  for stretch in scene.truth {
    for position in stretch.start..stretch.end {
      if not scene.windows.any(window => sees(window, position)) { continue }
      is_seen_to_start = position == stretch.start
        and scene.windows.any(window => sees(window, position - 1) and sees(window, position))

      if edit visible.last() is some(last)
          and (last.end, last.label) == (position, stretch.label)
          and not is_seen_to_start {
        last.end += 1
      } else {
        visible.push(Stretch { start: position, end: position + 1, label: stretch.label })
      }
    }
  }

  visible
}

test "windows that agree give back just what they saw" (seed: u64) {
  var rng = random.new(seed)
  for _ in 0..scenes_per_seed {
    scene = random_scene(edit rng, 0)
    expect stitch.stretches(size, scene.windows).findings.map(plain) == visible_truth(scene)
  }
}

test "the order of the windows doesn't matter, and nor do repeats" (seed: u64) {
  var rng = random.new(seed)
  for _ in 0..scenes_per_seed {
    windows = random_scene(edit rng, 60).windows
    var shuffled = windows + windows.first_items(2).list()
    rng.shuffle(edit shuffled)
    expect stitch.stretches(size, shuffled) == stitch.stretches(size, windows)
    voted = stitch.stretches(size, windows, stitch.most_common)
    expect stitch.stretches(size, shuffled, stitch.most_common) == voted
  }
}

// Whether a finding can be read from left to right out of stretches with its label, going from one
// to another only if an edge cut one of them off.
fn is_made_by_allowed_joins(finding: Finding<Char>, windows: [StretchWindow<Char>]) -> Bool {
  var reached = List<(Stretch<Char>, Bool)>()
  for position in finding.start..finding.end {
    var next = List<(Stretch<Char>, Bool)>()
    for window in windows {
      stretch = stretch_at(window, position) else continue
      can_reach = position == finding.start or reached.any(((before, was_cut)) => {
        before == stretch or was_cut or (stretch.start == window.start and window.start > 0)
      })

      is_cut = stretch.end == window.start + window.size and stretch.end < size
      if stretch.label == finding.label and can_reach { next.push((stretch, is_cut)) }
    }

    reached = next
  }

  not reached.is_empty()
}

test "whatever the windows say, findings are apart and come from allowed joins" (seed: u64) {
  var rng = random.new(seed)
  for _ in 0..scenes_per_seed {
    windows = random_scene(edit rng, 60).windows
    findings = stitch.stretches(size, windows).findings
    for index, finding in findings {
      expect finding.start < finding.end
      expect index == 0 or findings[index - 1].end <= finding.start
      expect is_made_by_allowed_joins(finding, windows)
    }
  }
}

test "a stretch is reported once if every window over it saw it the same way" (seed: u64) {
  var rng = random.new(seed)
  for _ in 0..scenes_per_seed {
    scene = random_scene(edit rng, 30)
    findings = stitch.stretches(size, scene.windows).findings
    for stretch in scene.truth {
      positions = List.filled_by(stretch.end - stretch.start, offset => stretch.start + offset)
      is_covered = positions.all(at => scene.windows.any(window => sees(window, at)))
      is_unanimous = scene.windows.all(window => {
        positions.all(at => {
          not sees(window, at)
            or stretch_at(window, at) == Stretch {
              ..stretch,
              start: max(stretch.start, window.start),
              end: min(stretch.end, window.start + window.size),
            }
        })
      })

      if not (is_covered and is_unanimous) { continue }
      [only] = findings.filter(each => each.start < stretch.end and stretch.start < each.end) else {
        panic("{stretch} isn't reported once")
      }

      expect only.start <= stretch.start and stretch.end <= only.end and only.label == stretch.label
    }
  }
}

fn label_at(window: StretchWindow<Char>, position: Int) -> Char? {
  stretch_at(window, position)?.label
}

fn is_disputed_at(windows: [StretchWindow<Char>], position: Int) -> Bool {
  over = windows.filter(window => sees(window, position))
  over.any(one => over.any(other => {
    label = label_at(one, position)
    one_splits = label is not none
      and label_at(one, position - 1) == label
      and stretch_at(one, position - 1) != stretch_at(one, position)

    other_goes_on = stretch_at(other, position - 1) == stretch_at(other, position)
    label != label_at(other, position) or (one_splits and other_goes_on)
  }))
}

// The longest runs of positions that pass a test.
fn spans_where(is_marked: fn(Int) -> Bool) -> List<Span> {
  runs = List.filled_by(size, position => position).chunks_by(is_marked).map(run => run.list())
  runs.filter(run => is_marked(run[0])).map(run => Span { start: run[0], end: run[0] + run.size })
}

test "disputed and uncovered positions match the plain version" (seed: u64) {
  var rng = random.new(seed)
  for _ in 0..scenes_per_seed {
    windows = random_scene(edit rng, 30).windows
    result = stitch.stretches(size, windows)
    expect result.disputed == spans_where(at => is_disputed_at(windows, at))
    expect result.uncovered == spans_where(at => not windows.any(window => sees(window, at)))
  }
}

test "each finding's marks match the plain version" (seed: u64) {
  var rng = random.new(seed)
  for _ in 0..scenes_per_seed {
    windows = random_scene(edit rng, 30).windows
    for finding in stitch.stretches(size, windows).findings {
      expect finding.is_disputed == windows.any(window => {
        parts = seen_through([plain(finding)], window.start, window.start + window.size)
        not parts.all(each => window.stretches.has(each))
      })

      is_start_seen = windows.any(window => {
        stretch = stretch_at(window, finding.start) else return false
        (stretch.start, stretch.label) == (finding.start, finding.label)
          and (finding.start == 0 or sees(window, finding.start - 1))
      })

      is_end_seen = windows.any(window => {
        stretch = stretch_at(window, finding.end - 1) else return false
        (stretch.end, stretch.label) == (finding.end, finding.label)
          and (finding.end == size or sees(window, finding.end))
      })

      expect finding.is_partial == not (is_start_seen and is_end_seen)
    }
  }
}

// A stretch of one item can't be broken, so here nothing keeps the rule from being followed.
test "stretches of single items get the labels that values would" (seed: u64, is_voted: Bool) {
  var rng = random.new(seed)
  for _ in 0..scenes_per_seed {
    var windows = random_scene(edit rng, 100).windows
    for edit window in windows {
      for edit stretch in window.stretches { stretch.end = stretch.start + 1 }
    }

    by_item = windows.map(window => {
      values = List.filled_by(window.size, offset => label_at(window, window.start + offset))
      Window { start: window.start, values, run: window.run }
    })

    cells = stitch.values(size, by_item, all => label_by(is_voted, all))
    findings = stitch.stretches(size, windows, all => label_by(is_voted, all)).findings
    for position, cell in cells {
      label = findings.first_where(each => each.start <= position < each.end)?.label
      expect label == (cell.value() else none)
    }
  }
}

fn label_by(is_voted: Bool, readings: [Reading<Char?>]) -> Char? {
  if is_voted { stitch.most_common(readings) } else { stitch.most_central(readings) }
}

test "an item that isn't disputed keeps the label that its windows gave it" (seed: u64) {
  var rng = random.new(seed)
  for _ in 0..scenes_per_seed {
    windows = random_scene(edit rng, 60).windows
    findings = stitch.stretches(size, windows, edge_slack: rng.below(3)).findings
    for position in 0..size {
      if is_disputed_at(windows, position) { continue }
      label = findings.first_where(each => each.start <= position < each.end)?.label
      expect windows.all(
        window => not sees(window, position) or label_at(window, position) == label
      )
    }
  }
}
