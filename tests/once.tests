// Nothing is counted twice. These say so in a caller's words, and know nothing of how the findings
// are chosen.
import random
import stitch { Finding, Span, Stretch, StretchWindow }
import ./helpers/options { random_distrust, random_options }
import ./helpers/pictures { without_doubts }
import ./helpers/plain_distrust { remaining_parts }
import ./helpers/plain_windows {
  is_cut_at_end, is_cut_at_start, is_seam, reports_of, sees, stretches_of, versions_in, window_onto,
  without_marks,
}
import ./helpers/scenes { evenly_spaced, random_scene, random_stretches, relabeled, sloppy_windows }

const scenes_per_seed = 60
const size = 24

// What came of a call. With distrust, `windows` are what remained of them.
data Outcome { windows: List<StretchWindow<Char>>, slack: Size, findings: List<Finding<Char>> }

fn random_outcome(edit rng: random.Rng) -> Outcome {
  windows = if rng.below(3) == 0 {
    random_scene(edit rng, size, 60).windows
  } else {
    sloppy_windows(edit rng, size)
  }

  options = random_options(edit rng)
  if rng.below(4) > 0 {
    return Outcome {
      windows,
      slack: options.slack,
      findings: options.stitch(size, windows).findings,
    }
  }

  distrust = random_distrust(edit rng)
  Outcome {
    windows: remaining_parts(size, windows, distrust),
    slack: options.slack,
    findings: without_doubts(options.judge(size, windows, distrust)).findings,
  }
}

// The window saw the stretch whole, and saw all of its versions, and no window has two of those.
fn Outcome.settles(self, window: StretchWindow<Char>, stretch: Stretch<Char>) -> Bool {
  not is_cut_at_start(window, stretch, @slack)
    and not is_cut_at_end(size, window, stretch, @slack)
    and @windows.all(other => {
      versions = versions_in(other, stretch)
      versions.size <= 1
        and versions.all(each => sees(window, each.start) and sees(window, each.end - 1))
    })
}

test "a stretch that a window saw whole is reported at most once" (seed: u64) {
  set_time_limit(120s)
  var rng = random.new(seed)
  for _ in 0..scenes_per_seed {
    outcome = random_outcome(edit rng)
    for window in outcome.windows {
      for stretch in stretches_of(window) {
        if outcome.settles(window, stretch) {
          expect reports_of(stretch, outcome.findings).size <= 1
        }
      }
    }
  }
}

test "a fragment isn't reported beside the stretch that it meets, if that one's window missed it" (
  seed: u64,
) {
  set_time_limit(120s)
  var rng = random.new(seed)
  for _ in 0..scenes_per_seed {
    outcome = random_outcome(edit rng)
    for index in 1..outcome.findings.size {
      (left, right) = (outcome.findings[index - 1], outcome.findings[index])
      if (left.end, left.label) == (right.start, right.label) {
        expect not is_seam(size, outcome.windows, outcome.slack, right.start, right.label)
      }
    }
  }
}

// Stretches of about these lengths that fill the list. Neighbors have different labels.
fn random_turns(
  edit rng: random.Rng,
  items: Size,
  shortest: Size,
  longest: Size,
) -> List<Stretch<Char>> {
  var turns = List<Stretch<Char>>(), start = 0, speaker = 0
  while start < items {
    length = shortest + rng.below(longest - shortest + 1)
    end = if items - start < shortest + longest { items } else { start + length }
    speaker = (speaker + 1 + rng.below(2)) % 3
    turns.push(Stretch { start, end, label: ['A', 'B', 'C'][speaker] })
    start = end
  }

  turns
}

// The window moves each boundary by up to `error` items. It takes one of the three items at each
// edge for an X, unless the list ends there.
fn shaky_window(
  edit rng: random.Rng,
  truth: [Stretch<Char>],
  place: Span,
  error: Size,
) -> StretchWindow<Char> {
  var moved = copy truth
  for index in 1..moved.size {
    moved[index].start += rng.below(2 * error + 1) - error
    moved[index - 1].end = moved[index].start
  }

  var window = window_onto(moved, place)
  if place.start > 0 { window = relabeled(window, rng.below(3), 'X') }
  if place.end < truth[truth.size - 1].end {
    window = relabeled(window, window.size - 1 - rng.below(3), 'X')
  }

  window
}

fn expect_true_turns(
  edit rng: random.Rng,
  truth: [Stretch<Char>],
  width: Size,
  stride: Size,
  error: Size,
) {
  items = truth[truth.size - 1].end
  windows =
    evenly_spaced(items, width, stride).map(place => shaky_window(edit rng, truth, place, error))
  findings = stitch.stretches(items, windows).findings
  expect findings.map(each => each.label) == truth.map(each => each.label)
  for index, finding in findings {
    // A version that starts or ends beside an X is one item short, and may still win.
    expect -error <= finding.start - truth[index].start <= error + 1
    expect -error <= truth[index].end - finding.end <= error + 1
  }
}

test "windows that differ on every boundary, and err near their edges, give the true stretches" (
  seed: u64,
) {
  set_time_limit(120s)
  var rng = random.new(seed)
  for _ in 0..scenes_per_seed / 4 {
    (stride, error) = ([32, 48, 56][rng.below(3)], 1 + rng.below(2))
    truth = random_turns(edit rng, 96 + 3 * stride, 8, 15)
    expect_true_turns(edit rng, truth, 96, stride, error)
  }
}

test "so do hundreds of windows of 512, every 256 items or every 384" {
  set_time_limit(120s)
  var rng = random.new(1)
  stride = each(256, 384)
  truth = random_turns(edit rng, 512 + 300 * stride, 20, 100)
  expect_true_turns(edit rng, truth, 512, stride, 1)
}

test "a rule that always prefers one run gets just that run's stretches" (seed: u64) {
  var rng = random.new(seed)
  for _ in 0..scenes_per_seed {
    windows = List.filled_by(2 + rng.below(4), run => {
      StretchWindow { start: 0, size, stretches: random_stretches(edit rng, size), run }
    })

    findings = stitch.stretches(size, windows).findings
    expect findings.map(without_marks) == windows[0].stretches
  }
}
