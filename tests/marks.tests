import stitch { Finding, Span, Stitched, StretchWindow }
import ./helpers/pictures { stitched }

test "windows that agree leave nothing marked" {
  expect stitched(["Aa.Bbb", "    BbbB"]) == Stitched<Char> {
    findings: [
      Finding { start: 0, end: 2, label: 'A' },
      Finding { start: 3, end: 7, label: 'B' },
      Finding { start: 7, end: 8, label: 'B' },
    ],
    disputed: [],
    uncovered: [],
  }
}

test "a finding beside a gap is partial, and the gap is uncovered" {
  result = stitched([" .Aa", "      Aa.B."])
  expect result.uncovered == [Span { start: 0, end: 1 }, Span { start: 4, end: 6 }]
  expect result.findings.map(finding => finding.is_partial) == [true, true, false]
  expect result.disputed.is_empty()
}

test "with no windows the whole list is uncovered" {
  expect stitch.stretches(5, List<StretchWindow<Char>>()).uncovered == [Span { start: 0, end: 5 }]
  expect stitch.stretches(0, List<StretchWindow<Char>>()).uncovered.is_empty()
}

test "a stretch that lost leaves its positions disputed" {
  result = stitched([
    "........Aa",
    "    ..........",
  ])

  expect result.findings.is_empty() and result.disputed == [Span { start: 8, end: 10 }]
}

test "a finding is disputed if another window saw it as longer" {
  result = stitched([
    ".....Aa.....",
    "    .Aaa........",
  ])

  expect result.findings == [Finding { start: 5, end: 7, label: 'A', is_disputed: true }]
  expect result.disputed == [Span { start: 7, end: 8 }]
}

test "a position is disputed if only one window splits a stretch there" {
  expect stitched([".AaAa.", ".Aaaa."]).disputed == [Span { start: 3, end: 4 }]
}
