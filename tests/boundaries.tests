// A difference over one boundary doesn't decide the rest of an overlap.
import random
import stitch { Span, Stretch, StretchWindow }
import ./helpers/pictures { findings_of, stitched, text_of }
import ./helpers/plain_windows { window_onto }
import ./helpers/scenes { evenly_spaced, relabeled }

test "a boundary that's later in the second window doesn't hand the overlap to the first" {
  result = stitched([
    "AaaaaaaaaaaaaaaaBbbbbbAaaaXxAa",            // 0..30
    "          XAaaaaaBbbbbbAaaaaaaaaaaaaaaaa",  // 10..40
  ])

  expect findings_of(result) is "A 0..16, B 16..22, A 23..40" | "A 0..16, B 17..23, A 23..40"
  expect text_of(result.disputed) == "10..11 16..17 22..23 26..28"
}

test "a boundary that's earlier in the second window doesn't decide the overlap, or leave a gap" {
  result = stitched([
    "AaaaaaaaaaaaaaaaaBbbbbbAaaXxAa",            // 0..30
    "          XAaaaaBbbbbbAaaaaaaaaaaaaaaaaa",  // 10..40
  ])

  expect findings_of(result) == "A 0..17, B 17..22, A 22..40"
}

test "a boundary that's off by more items than a mistake has doesn't get the mistake reported" {
  result = stitched([
    "AaaaaaaaaaaaaaaBbbbbbbbbbbbXBb",            // 0..30
    "          XAaaaaaaBbbbbbbbbbbbbbbbbbbbbb",  // 10..40
  ])

  expect findings_of(result) == "A 0..15, B 18..40"
}

test "a boundary between two stretches with one label doesn't decide the overlap" {
  result = stitched([
    "AaaaaaaaaaaaaaaaaAaaaaaaaaXxAa",            // 0..30
    "          XAaaaaAaaaaaaaaaaaaaaaaaaaaaaa",  // 10..40
  ])

  expect findings_of(result) == "A 0..17, A 17..40"
}

test "a window's last item isn't split off from its stretch, to save trimming a boundary" {
  result = stitched([
    "BbbbbbbbbbbbbbbAaaaaaaaaaaaaaA",            // 0..30
    "          XBbbAaaaaaaaaaaaaaaaBbbbbbbbbb",  // 10..40
  ])

  expect findings_of(result) == "B 0..15, A 15..30, B 30..40"
}

test "no end is trimmed where a whole version does as well" {
  result = stitched([
    "BbbbbbbbbbbbbbbbAaaaaaaaCccccc",            // 0..30
    "          BbbbbAaaaaaaaCcccccccccccccccc",  // 10..40
  ])

  expect findings_of(result) is "B 0..16, A 16..24, C 24..40" | "B 0..15, A 15..23, C 23..40"
}

// Stretches of about these lengths that fill the list. Neighbors have different labels.
fn random_turns(
  edit rng: random.Rng,
  items: Size,
  shortest: Size,
  longest: Size,
) -> List<Stretch<Char>> {
  var turns = List<Stretch<Char>>(), start = 0, speaker = 0
  while start < items {
    length = shortest + rng.below(longest - shortest + 1)
    end = if items - start < shortest + longest { items } else { start + length }
    speaker = (speaker + 1 + rng.below(2)) % 3
    turns.push(Stretch { start, end, label: ['A', 'B', 'C'][speaker] })
    start = end
  }

  turns
}

// The window moves each boundary by up to `error` items. It takes one of the three items at each
// edge for an X, unless the list ends there.
fn shaky_window(
  edit rng: random.Rng,
  truth: [Stretch<Char>],
  place: Span,
  error: Size,
) -> StretchWindow<Char> {
  var moved = copy truth
  for index in 1..moved.size {
    moved[index].start += rng.below(2 * error + 1) - error
    moved[index - 1].end = moved[index].start
  }

  var window = window_onto(moved, place)
  if place.start > 0 { window = relabeled(window, rng.below(3), 'X') }
  if place.end < truth[truth.size - 1].end {
    window = relabeled(window, window.size - 1 - rng.below(3), 'X')
  }

  window
}

fn expect_true_turns(
  edit rng: random.Rng,
  truth: [Stretch<Char>],
  width: Size,
  stride: Size,
  error: Size,
) {
  items = truth[truth.size - 1].end
  windows =
    evenly_spaced(items, width, stride).map(place => shaky_window(edit rng, truth, place, error))
  findings = stitch.stretches(items, windows).findings
  expect findings.map(each => each.label) == truth.map(each => each.label)
  for index, finding in findings {
    // A version that starts or ends beside an X is one item short, and may still win.
    expect -error <= finding.start - truth[index].start <= error + 1
    expect -error <= truth[index].end - finding.end <= error + 1
  }
}

test "windows that differ on every boundary, and err near their edges, give the true stretches" (
  seed: u64,
) {
  set_time_limit(120s)
  var rng = random.new(seed)
  for _ in 0..15 {
    (stride, error) = ([32, 48, 56][rng.below(3)], 1 + rng.below(2))
    truth = random_turns(edit rng, 96 + 3 * stride, 8, 15)
    expect_true_turns(edit rng, truth, 96, stride, error)
  }
}

test "hundreds of shaky windows of 512, every 256 items or every 384, give the true stretches" {
  set_time_limit(120s)
  var rng = random.new(1)
  stride = each(256, 384)
  truth = random_turns(edit rng, 512 + 300 * stride, 20, 100)
  expect_true_turns(edit rng, truth, 512, stride, 1)
}
