// Stretches with distrust.
import random
import stitch { Distrust, JudgedFinding, JudgedStretches, Place, Stretch, StretchWindow }
import ./helpers/options { random_distrust, random_options }
import ./helpers/pictures { judged, stitched, text_of, window_of, without_doubts }
import ./helpers/plain_distrust { Trust, remaining_parts }
import ./helpers/plain_findings { expect_plain_marks, is_disputed_at, is_made_by_allowed_joins }
import ./helpers/plain_windows { sees, span_of, spans_where, window_onto }
import ./helpers/scenes { evenly_spaced, random_scene, random_stretches }

// The disputed, doubtful, overruled and uncovered positions.
fn marks_of(result: JudgedStretches<Char>) -> [Text; 4] {
  [
    text_of(result.disputed),
    text_of(result.doubtful),
    text_of(result.overruled),
    text_of(result.uncovered),
  ]
}

test "a long stretch comes back whole, though each window mislabeled an item at its edge" {
  pictures = ["..AaaaaaaaaaaaaB", "        BAaaaaaaaaaaaa.."]

  expect judged(pictures).findings == [JudgedFinding { start: 2, end: 22, label: 'A' }]
  expect marks_of(judged(pictures)) == ["", "", "8..9 15..16", ""]
  expect stitched(pictures).findings.map(each => (each.start, each.end)) == [(2, 12), (12, 22)]
}

test "a finding is doubtful if one of its positions is" {
  result = judged(["..Bb..Aaaa", "         Aaa......"], size: 20)
  expect result.findings == [
    JudgedFinding { start: 2, end: 4, label: 'B' },
    JudgedFinding { start: 6, end: 12, label: 'A', is_doubtful: true },
  ]

  expect marks_of(result) == ["", "8..11 16..18", "", "18..20"]
}

test "slack counts from the items that are set aside" {
  pictures = ["..Aaaaaaaaaaa...", "        ...Aaaaaaaaaaa.."]

  result = judged(pictures, slack: 1)
  expect result.findings == [JudgedFinding { start: 2, end: 22, label: 'A', is_disputed: true }]
  expect marks_of(result) == ["10..11 13..14", "", "8..10 14..16", ""]
}

test "a finding may be both disputed and doubtful" {
  result = judged(["...Aaa", "     ......"])
  expect result.findings.map(each => (each.is_disputed, each.is_doubtful)) == [(true, true)]
}

test "a stretch that reaches items that are set aside is cut off, even if it ends there" {
  result = judged(["..Aaaa..", "    ........"])
  expect result.findings == [JudgedFinding { start: 2, end: 6, label: 'A', is_partial: true }]
  expect marks_of(result) == ["", "", "4..6", ""]
}

test "a window keeps its doubtful items, beyond some that are set aside" {
  result = judged([".AaaaBAa", "    AaaaBb"], size: 11, distrust: Distrust { last: 4 })
  expect marks_of(result) == ["", "6..10", "5..6", "10..11"]
  expect result.findings[0] == JudgedFinding { start: 1, end: 8, label: 'A', is_doubtful: true }
}

test "a split that only a distrusted reading made is overruled" {
  result = judged(["..AaaaaA", "   Aaaaaaa.."])
  expect result.findings == [JudgedFinding { start: 2, end: 10, label: 'A' }]
  expect marks_of(result) == ["", "", "7..8", ""]
}

// README.md gives this as a limit.
test "neighbors with one label are joined, where what remains of their windows only touches" {
  result = judged([".....AaaAa", "      AaAaa....."])
  expect result.findings == [JudgedFinding { start: 5, end: 11, label: 'A' }]
  expect marks_of(result) == ["", "", "", ""]
}

// README.md gives this as a limit too.
test "a fragment stays beside its stretch, if the other window didn't see all of it" {
  result = judged([
    "......Aaaa",       // 0..10
    "     ...Aaaaa..",  // 5..15
  ])

  expect result.findings == [
    JudgedFinding { start: 6, end: 8, label: 'A', is_disputed: true, is_partial: true },
    JudgedFinding { start: 8, end: 13, label: 'A' },
  ]

  expect marks_of(result) == ["7..8", "", "6..7", ""]
}

test "a fragment is joined to its stretch, if a wider overlap lets the other window see all of it" {
  result = judged([
    "......Aaaaaa",     // 0..12
    "   .....Aaaaa..",  // 3..15
  ])

  expect result.findings == [JudgedFinding { start: 6, end: 13, label: 'A', is_disputed: true }]
  expect marks_of(result) == ["6..8", "", "", ""]
}

data Given { readings: List<(Place, Int)> }

test "a rule's readings have the windows, margins and order of the real edges" {
  windows = [window_of("..........", 7), window_of("    ............", 3)]
  expect stitch.stretches_with_distrust(16, windows, Distrust { first: 3 }, readings => {
    if readings.size < 2 { return none }
    fail Given { readings: readings.map(each => (each.window, each.margin())) }
  }) fails Given {
    readings: [(Place { start: 4, end: 16, run: 3 }, 3), (Place { start: 0, end: 10, run: 7 }, 2)],
  }
}

const scenes_per_seed = 30
const size = 24

// The window with made-up stretches in place of what it said of the items that aren't kept. Where
// they meet a kept stretch with their label, the two may become one.
fn garbled(
  edit rng: random.Rng,
  window: StretchWindow<Char>,
  is_kept: fn(Int) -> Bool,
) -> StretchWindow<Char> {
  noise = random_stretches(edit rng, window.size)
  var stretches = List<Stretch<Char>>()
  for at in 0..window.size {
    is_real = is_kept(window.start + at)
    source = if is_real { window.stretches } else { noise }
    stretch = source.first_where(each => each.start <= at < each.end) else continue
    goes_on = if is_real == is_kept(window.start + at - 1) {
      stretch.start < at
    } else {
      rng.below(2) == 0
    }

    if goes_on
        and edit stretches.last() is some(last)
        and (last.end, last.label) == (at, stretch.label) {
      last.end += 1
    } else {
      stretches.push(Stretch { start: at, end: at + 1, label: stretch.label })
    }
  }

  StretchWindow { ..window, stretches }
}

test "what was said of items that are set aside only changes what's overruled" (seed: u64) {
  var rng = random.new(seed)
  for _ in 0..scenes_per_seed {
    windows = random_scene(edit rng, size, 40).windows
    options = random_options(edit rng)
    trust = Trust { size, windows: windows.map(span_of), distrust: random_distrust(edit rng) }
    others = windows.map(each => garbled(edit rng, each, at => trust.remains(span_of(each), at)))
    judged = options.judge(size, windows, trust.distrust)
    expect judged == JudgedStretches {
      ..options.judge(size, others, trust.distrust),
      overruled: judged.overruled,
    }
  }
}

test "the layout gives back the true stretches, whatever the distrusted items say" (seed: u64) {
  var rng = random.new(seed)
  for _ in 0..scenes_per_seed {
    items = rng.below(40)
    truth = random_stretches(edit rng, items)
    distrust = random_distrust(edit rng)
    shared_items = 1 + rng.below(3)
    width = distrust.first + distrust.last + shared_items + 1 + rng.below(6)
    spans = stitch.layout(items, width, distrust, shared_items)
    trust = Trust { size: items, windows: spans, distrust }
    windows = spans.map(span => {
      garbled(edit rng, window_onto(truth, span), at => trust.is_trusted(span, at))
    })

    judged = stitch.stretches_with_distrust(items, windows, distrust)
    expect judged.findings
      == truth.map(each => JudgedFinding { start: each.start, end: each.end, label: each.label })
    expect judged.disputed.is_empty() and judged.doubtful.is_empty() and judged.uncovered.is_empty()
  }
}

test "with both counts 0, the stretches are those without distrust" (seed: u64) {
  var rng = random.new(seed)
  for _ in 0..scenes_per_seed {
    windows = random_scene(edit rng, size, 60).windows
    options = random_options(edit rng)
    judged = options.judge(size, windows, Distrust {})
    expect without_doubts(judged) == options.stitch(size, windows)
    expect judged.doubtful.is_empty() and judged.overruled.is_empty()
    expect not judged.findings.any(finding => finding.is_doubtful)
  }
}

test "long stretches come back right from windows of 128 every 64, with four bad items at each edge" {
  var rng = random.new(1)
  items = 20 * 64
  truth = List.filled_by(6, at => Stretch { start: at * 210 + 3, end: at * 210 + 200, label: 'A' })
  windows = evenly_spaced(items, 128, 64).map(span => {
    garbled(edit rng, window_onto(truth, span), at => {
      (span.start == 0 or span.start + 4 <= at) and (span.end == items or at < span.end - 4)
    })
  })

  expect stitch.stretches(items, windows).findings.any(finding => finding.is_disputed)
  expect stitch.stretches_with_distrust(items, windows, Distrust { first: 4, last: 4 }).findings
    == truth.map(each => JudgedFinding { start: each.start, end: each.end, label: each.label })
}

test "with distrust, the joins and marks are those of what remains" (seed: u64) {
  var rng = random.new(seed)
  for _ in 0..scenes_per_seed {
    windows = random_scene(edit rng, size, 40).windows
    options = random_options(edit rng)
    distrust = random_distrust(edit rng)
    trust = Trust { size, windows: windows.map(span_of), distrust }
    parts = remaining_parts(size, windows, distrust)
    judged = options.judge(size, windows, distrust)
    expect judged.disputed == spans_where(size, at => is_disputed_at(parts, at))
    expect judged.uncovered == spans_where(size, at => not windows.any(each => sees(each, at)))
    expect judged.doubtful == spans_where(size, at => trust.is_doubtful(at))
    expect judged.overruled
      == spans_where(size, at => is_disputed_at(windows, at) and not is_disputed_at(parts, at))

    for index, finding in without_doubts(judged).findings {
      expect is_made_by_allowed_joins(size, finding, parts, options.slack)
      expect_plain_marks(size, finding, parts, options.slack)
      expect judged.findings[index].is_doubtful
        == judged.doubtful.any(span => span.start < finding.end and finding.start < span.end)
    }
  }
}
