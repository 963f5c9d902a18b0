// What must hold of stretches with distrust, on generated windows.
import random
import stitch { Distrust, JudgedFinding, JudgedStretches, Stretch, StretchWindow }
import ./helpers/options { random_distrust, random_options }
import ./helpers/pictures { without_doubts }
import ./helpers/plain_distrust { Trust }
import ./helpers/plain_windows { span_of, window_onto }
import ./helpers/scenes { evenly_spaced, random_scene, random_stretches, shuffled_with_repeats }

const scenes_per_seed = 30
const size = 24

// The window with made-up stretches in place of what it said of the items that aren't kept. Where
// they meet a kept stretch with their label, the two may become one.
fn garbled(
  edit rng: random.Rng,
  window: StretchWindow<Char>,
  is_kept: fn(Int) -> Bool,
) -> StretchWindow<Char> {
  noise = random_stretches(edit rng, window.size)
  var stretches = List<Stretch<Char>>()
  for at in 0..window.size {
    is_real = is_kept(window.start + at)
    source = if is_real { window.stretches } else { noise }
    stretch = source.first_where(each => each.start <= at < each.end) else continue
    goes_on = if is_real == is_kept(window.start + at - 1) {
      stretch.start < at
    } else {
      rng.below(2) == 0
    }

    if goes_on
        and edit stretches.last() is some(last)
        and (last.end, last.label) == (at, stretch.label) {
      last.end += 1
    } else {
      stretches.push(Stretch { start: at, end: at + 1, label: stretch.label })
    }
  }

  StretchWindow { ..window, stretches }
}

test "what was said of items that are set aside only changes what's overruled" (seed: u64) {
  var rng = random.new(seed)
  for _ in 0..scenes_per_seed {
    windows = random_scene(edit rng, size, 40).windows
    options = random_options(edit rng)
    trust = Trust { size, windows: windows.map(span_of), distrust: random_distrust(edit rng) }
    others = windows.map(each => garbled(edit rng, each, at => trust.remains(span_of(each), at)))
    judged = options.judge(size, windows, trust.distrust)
    expect judged == JudgedStretches {
      ..options.judge(size, others, trust.distrust),
      overruled: judged.overruled,
    }
  }
}

test "the layout gives back the true stretches, whatever the distrusted items say" (seed: u64) {
  var rng = random.new(seed)
  for _ in 0..scenes_per_seed {
    items = rng.below(40)
    truth = random_stretches(edit rng, items)
    distrust = random_distrust(edit rng)
    shared_items = 1 + rng.below(3)
    width = distrust.first + distrust.last + shared_items + 1 + rng.below(6)
    spans = stitch.layout(items, width, distrust, shared_items)
    trust = Trust { size: items, windows: spans, distrust }
    windows = spans.map(span => {
      garbled(edit rng, window_onto(truth, span), at => trust.is_trusted(span, at))
    })

    judged = stitch.stretches_with_distrust(items, windows, distrust)
    expect judged.findings
      == truth.map(each => JudgedFinding { start: each.start, end: each.end, label: each.label })
    expect judged.disputed.is_empty() and judged.doubtful.is_empty() and judged.uncovered.is_empty()
  }
}

test "with both counts 0, the stretches are those without distrust" (seed: u64) {
  var rng = random.new(seed)
  for _ in 0..scenes_per_seed {
    windows = random_scene(edit rng, size, 60).windows
    options = random_options(edit rng)
    judged = options.judge(size, windows, Distrust {})
    expect without_doubts(judged) == options.stitch(size, windows)
    expect judged.doubtful.is_empty() and judged.overruled.is_empty()
    expect not judged.findings.any(finding => finding.is_doubtful)
  }
}

test "with distrust, the order of the windows doesn't matter, and nor do repeats" (seed: u64) {
  var rng = random.new(seed)
  for _ in 0..scenes_per_seed {
    windows = random_scene(edit rng, size, 60).windows
    var shuffled = shuffled_with_repeats(edit rng, windows)
    for edit window in shuffled { rng.shuffle(edit window.stretches) }
    options = random_options(edit rng)
    distrust = random_distrust(edit rng)
    expect options.judge(size, shuffled, distrust) == options.judge(size, windows, distrust)
  }
}

test "long stretches come back right from windows of 128 every 64, with four bad items at each edge" {
  var rng = random.new(1)
  items = 20 * 64
  truth = List.filled_by(6, at => Stretch { start: at * 210 + 3, end: at * 210 + 200, label: 'A' })
  windows = evenly_spaced(items, 128, 64).map(span => {
    garbled(edit rng, window_onto(truth, span), at => {
      (span.start == 0 or span.start + 4 <= at) and (span.end == items or at < span.end - 4)
    })
  })

  expect stitch.stretches(items, windows).findings.any(finding => finding.is_disputed)
  expect stitch.stretches_with_distrust(items, windows, Distrust { first: 4, last: 4 }).findings
    == truth.map(each => JudgedFinding { start: each.start, end: each.end, label: each.label })
}
