// Widening, with and without distrust.
import random
import stitch { Finding, JudgedFinding, JudgedStretches, Span, Stitched, StretchWindow, Widening }
import ./helpers/options { random_distrust, random_options }
import ./helpers/pictures { drawn, findings_of, judged, stitched, text_of }
import ./helpers/plain_windows { sees, spans_where }
import ./helpers/scenes { random_scene }

test "a finding's start moves back by the first number, and its end forward by the second" {
  pictures = ["....Aaa......Bb....."]
  expect stitched(pictures, widening: Widening { before: 2, after: 1 }).findings
    == [Finding { start: 2, end: 8, label: 'A' }, Finding { start: 11, end: 16, label: 'B' }]
  expect stitched(pictures, widening: Widening { before: 0, after: 0 }).findings
    == [Finding { start: 4, end: 7, label: 'A' }, Finding { start: 13, end: 15, label: 'B' }]
}

test "widening stops at the ends of the list, however large the numbers" {
  count = each(3, 1_000_000_000, 1 << 56)
  expect stitched([".Aaaaaaa.."], widening: Widening { before: count, after: count }).findings
    == [Finding { start: 0, end: 10, label: 'A' }]
}

test "widening stops at a position that no window saw, and doesn't jump over it" {
  widening = Widening { before: 4, after: 4 }
  result = stitched(["  .Aaaaaa.", "           ........."], widening: widening)
  expect result.findings == [Finding { start: 2, end: 10, label: 'A' }]
  expect text_of(result.uncovered) == "0..2 10..11"
}

test "fragments are joined first, and then widened" {
  widening = Widening { before: 1, after: 2 }
  result = stitched(["......Aaaa", "        Aaaa......"], size: 20, widening: widening)
  expect result.findings == [Finding { start: 5, end: 14, label: 'A' }]
  expect text_of(result.uncovered) == "18..20"
}

test "a partial finding is still partial" {
  widening = Widening { before: 2, after: 2 }
  result = stitched([".......Aaa"], size: 20, widening: widening)
  expect result.findings == [Finding { start: 5, end: 10, label: 'A', is_partial: true }]
  expect text_of(result.uncovered) == "10..20"
}

test "a finding isn't disputed for growing over a disputed position" {
  widening = Widening { before: 0, after: 2 }
  result = stitched([".....Aa.....", "    .AaB........"], widening: widening)
  expect result.findings == [Finding { start: 5, end: 9, label: 'A' }]
  expect text_of(result.disputed) == "7..8"
}

test "an item that two findings reach goes to the nearer, or in a tie to the earlier" {
  expect drawn(["..Aaa...Bb..."], widening: Widening { before: 2, after: 2 }) == "AaaaaaaBbbbb."
  expect drawn(["A....B"], widening: Widening { before: 3, after: 3 }) == "AaaBbb"
}

test "an item that only one finding reaches goes to it, even if another is nearer" {
  expect drawn(["A......B"], widening: Widening { before: 1, after: 9 }) == "AaaaaaBb"
  expect drawn(["A......B"], widening: Widening { before: 9, after: 1 }) == "AaBbbbbb"
  expect drawn(["A......B"], widening: Widening { before: 0, after: 9 }) == "AaaaaaaB"
}

test "findings that meet keep their own items, and stay apart even if they have one label" {
  expect drawn(["..AaBA..A.."], widening: Widening { before: 9, after: 9 }) == "AaaaBAaAaaa"
}

test "widening takes an item that was left out" {
  pictures = [
    "BbbbbbbbbbbbbbbbbAaaaaaBbbbbbX",            // 0..30
    "          XBbbbbbbAaaaaaBbbbbbbbbbbbbbbb",  // 10..40
  ]

  (after, expected) = each((0, "B 0..17, A 17..24, B 24..40"), (1, "B 0..18, A 18..24, B 24..40"))
  result = stitched(pictures, widening: Widening { before: 1, after })
  expect findings_of(result) == expected and result.findings.all(finding => finding.is_disputed)
  expect text_of(result.disputed) == "10..11 17..18 23..24 29..30" and result.uncovered.is_empty()
}

test "a finding isn't doubtful for growing over a doubtful position" {
  widening = Widening { before: 1, after: 3 }
  result = judged(["....Bbb...", "         ........."], size: 20, widening: widening)
  expect result.findings == [JudgedFinding { start: 3, end: 10, label: 'B' }]
  expect (text_of(result.doubtful), text_of(result.uncovered)) == ("8..11 16..18", "18..20")
  expect result.disputed.is_empty() and result.overruled.is_empty()
}

test "widening leaves what's overruled alone" {
  widening = Widening { before: 1, after: 1 }
  result = judged(["..AaaaaaaaaaaaaB", "        BAaaaaaaaaaaaa.."], widening: widening)
  expect result.findings == [JudgedFinding { start: 1, end: 23, label: 'A' }]
  expect text_of(result.overruled) == "8..9 15..16"
  expect result.disputed.is_empty() and result.doubtful.is_empty() and result.uncovered.is_empty()
}

const scenes_per_seed = 30
const size = 24

// The plain version of widening settles one item at a time. This is how many steps the finding
// takes to get to this item, or none if it never does.
fn steps_to(
  position: Int,
  finding: Span,
  widening: Widening,
  windows: [StretchWindow<Char>],
) -> Int? {
  if not (finding.start - widening.before <= position < finding.end + widening.after) {
    return none
  }

  for passed in min(position, finding.start)..max(position + 1, finding.end) {
    if not windows.any(window => sees(window, passed)) { return none }
  }

  max(max(finding.start - position, position + 1 - finding.end), 0)
}

// Each item goes to the first finding that gets to it in the fewest steps.
fn plainly_widened(
  findings: [Span],
  widening: Widening,
  windows: [StretchWindow<Char>],
) -> List<Span> {
  owners = List.filled_by(size, position => {
    steps = findings.map(finding => steps_to(position, finding, widening, windows))
    steps.find(some(try steps.filter_map(each => each).min()))
  })

  List.filled_by(findings.size, index => {
    [span] = spans_where(size, position => owners[position] == index) else panic("it isn't one run")
    span
  })
}

// Some stretches are left out, so that the gaps between findings have all sizes.
fn sparse_windows(edit rng: random.Rng) -> List<StretchWindow<Char>> {
  var windows = random_scene(edit rng, size, 60).windows
  for edit window in windows { window.stretches.retain(_ => rng.below(3) > 0) }
  windows
}

fn random_widening(edit rng: random.Rng) -> Widening {
  counts: [Size; 7] = [0, 0, 1, 2, 3, 5, 1_000_000_000]
  Widening { before: counts[rng.below(counts.size)], after: counts[rng.below(counts.size)] }
}

test "widening moves the findings' ends as the plain version does, and nothing else" (seed: u64) {
  var rng = random.new(seed)
  for _ in 0..scenes_per_seed {
    windows = sparse_windows(edit rng)
    options = random_options(edit rng)
    widening = random_widening(edit rng)
    narrow = options.stitch(size, windows)
    spans = plainly_widened(
      narrow.findings.map(each => Span { start: each.start, end: each.end }),
      widening,
      windows,
    )

    findings = List.filled_by(spans.size, at => {
      Finding { ..narrow.findings[at], start: spans[at].start, end: spans[at].end }
    })

    expect options.stitch(size, windows, widening) == Stitched { ..narrow, findings }
  }
}

test "with distrust too, widening only moves the findings' ends" (seed: u64) {
  var rng = random.new(seed)
  for _ in 0..scenes_per_seed {
    windows = sparse_windows(edit rng)
    options = random_options(edit rng)
    distrust = random_distrust(edit rng)
    widening = random_widening(edit rng)
    narrow = options.judge(size, windows, distrust)
    spans = plainly_widened(
      narrow.findings.map(each => Span { start: each.start, end: each.end }),
      widening,
      windows,
    )

    findings = List.filled_by(spans.size, at => {
      JudgedFinding { ..narrow.findings[at], start: spans[at].start, end: spans[at].end }
    })

    expect options.judge(size, windows, distrust, widening)
      == JudgedStretches { ..narrow, findings }
  }
}
