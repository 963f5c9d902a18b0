// Which positions and findings are marked disputed, partial or uncovered.
import random
import stitch { Finding, Span, Stitched, StretchWindow }
import ./helpers/options { random_options }
import ./helpers/pictures { stitched }
import ./helpers/plain_findings { expect_plain_marks, is_disputed_at }
import ./helpers/plain_windows { sees, spans_where }
import ./helpers/scenes { random_scene }

test "windows that agree leave nothing marked" {
  expect stitched(["Aa.Bbb", "    BbbB"]) == Stitched<Char> {
    findings: [
      Finding { start: 0, end: 2, label: 'A' },
      Finding { start: 3, end: 7, label: 'B' },
      Finding { start: 7, end: 8, label: 'B' },
    ],
    disputed: [],
    uncovered: [],
  }
}

test "a finding beside a gap is partial, and the gap is uncovered" {
  result = stitched([" .Aa", "      Aa.B."])
  expect result.uncovered == [Span { start: 0, end: 1 }, Span { start: 4, end: 6 }]
  expect result.findings.map(finding => finding.is_partial) == [true, true, false]
  expect result.disputed.is_empty()
}

test "with no windows the whole list is uncovered" {
  expect stitch.stretches(5, List<StretchWindow<Char>>()).uncovered == [Span { start: 0, end: 5 }]
  expect stitch.stretches(0, List<StretchWindow<Char>>()).uncovered.is_empty()
}

test "a stretch that lost leaves its positions disputed" {
  result = stitched([
    "........Aa",
    "    ..........",
  ])

  expect result.findings.is_empty() and result.disputed == [Span { start: 8, end: 10 }]
}

test "a finding is disputed if another window saw it as longer" {
  result = stitched([
    ".....Aa.....",
    "    .Aaa........",
  ])

  expect result.findings == [Finding { start: 5, end: 7, label: 'A', is_disputed: true }]
  expect result.disputed == [Span { start: 7, end: 8 }]
}

test "a position is disputed if only one window splits a stretch there" {
  expect stitched([".AaAa.", ".Aaaa."]).disputed == [Span { start: 3, end: 4 }]
}

const scenes_per_seed = 120
const size = 24

test "disputed and uncovered positions match the plain version" (seed: u64) {
  var rng = random.new(seed)
  for _ in 0..scenes_per_seed {
    windows = random_scene(edit rng, size, 30).windows
    result = random_options(edit rng).stitch(size, windows)
    expect result.disputed == spans_where(size, at => is_disputed_at(windows, at))
    expect result.uncovered == spans_where(size, at => not windows.any(window => sees(window, at)))
  }
}

test "each finding's marks match the plain version" (seed: u64) {
  var rng = random.new(seed)
  for _ in 0..scenes_per_seed {
    windows = random_scene(edit rng, size, 30).windows
    options = random_options(edit rng)
    for finding in options.stitch(size, windows).findings {
      expect_plain_marks(size, finding, windows, options.slack)
    }
  }
}
