// Compares widening with a plain version that settles one item at a time, on generated windows.
import random
import stitch { Finding, JudgedFinding, JudgedStretches, Span, Stitched, StretchWindow, Widening }
import ./helpers/options { random_distrust, random_options }
import ./helpers/plain_windows { sees, spans_where }
import ./helpers/scenes { random_scene }

const scenes_per_seed = 30
const size = 24

// How many steps the finding takes to get to this item, or none if it never does.
fn steps_to(
  position: Int,
  finding: Span,
  widening: Widening,
  windows: [StretchWindow<Char>],
) -> Int? {
  if not (finding.start - widening.before <= position < finding.end + widening.after) {
    return none
  }

  for passed in min(position, finding.start)..max(position + 1, finding.end) {
    if not windows.any(window => sees(window, passed)) { return none }
  }

  max(max(finding.start - position, position + 1 - finding.end), 0)
}

// Each item goes to the first finding that gets to it in the fewest steps.
fn plainly_widened(
  findings: [Span],
  widening: Widening,
  windows: [StretchWindow<Char>],
) -> List<Span> {
  owners = List.filled_by(size, position => {
    steps = findings.map(finding => steps_to(position, finding, widening, windows))
    steps.find(some(try steps.filter_map(each => each).min()))
  })

  List.filled_by(findings.size, index => {
    [span] = spans_where(size, position => owners[position] == index) else panic("it isn't one run")
    span
  })
}

// Some stretches are left out, so that the gaps between findings have all sizes.
fn sparse_windows(edit rng: random.Rng) -> List<StretchWindow<Char>> {
  var windows = random_scene(edit rng, size, 60).windows
  for edit window in windows { window.stretches.retain(_ => rng.below(3) > 0) }
  windows
}

fn random_widening(edit rng: random.Rng) -> Widening {
  counts: [Size; 7] = [0, 0, 1, 2, 3, 5, 1_000_000_000]
  Widening { before: counts[rng.below(counts.size)], after: counts[rng.below(counts.size)] }
}

test "widening moves the findings' ends as the plain version does, and nothing else" (seed: u64) {
  var rng = random.new(seed)
  for _ in 0..scenes_per_seed {
    windows = sparse_windows(edit rng)
    options = random_options(edit rng)
    widening = random_widening(edit rng)
    narrow = options.stitch(size, windows)
    spans = plainly_widened(
      narrow.findings.map(each => Span { start: each.start, end: each.end }),
      widening,
      windows,
    )

    findings = List.filled_by(spans.size, at => {
      Finding { ..narrow.findings[at], start: spans[at].start, end: spans[at].end }
    })

    expect options.stitch(size, windows, widening) == Stitched { ..narrow, findings }
  }
}

test "with distrust too, widening only moves the findings' ends" (seed: u64) {
  var rng = random.new(seed)
  for _ in 0..scenes_per_seed {
    windows = sparse_windows(edit rng)
    options = random_options(edit rng)
    distrust = random_distrust(edit rng)
    widening = random_widening(edit rng)
    narrow = options.judge(size, windows, distrust)
    spans = plainly_widened(
      narrow.findings.map(each => Span { start: each.start, end: each.end }),
      widening,
      windows,
    )

    findings = List.filled_by(spans.size, at => {
      JudgedFinding { ..narrow.findings[at], start: spans[at].start, end: spans[at].end }
    })

    expect options.judge(size, windows, distrust, widening)
      == JudgedStretches { ..narrow, findings }
  }
}
