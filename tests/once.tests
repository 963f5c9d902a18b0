// Nothing is counted twice. These say so in a caller's words, and know nothing of how the findings
// are chosen.
import random
import stitch { Distrust, Finding, Span, Stretch, StretchWindow }
import ./helpers/options { random_distrust, random_options }
import ./helpers/pictures {
  drawn, findings_of, judged, picture_of, stitched, text_of, windows_of, without_doubts,
}
import ./helpers/plain_distrust { remaining_parts }
import ./helpers/plain_findings { reports_of }
import ./helpers/plain_windows {
  is_cut_at_end, is_cut_at_start, is_seam, seen_through, sees, stretch_at, stretches_of,
  versions_in,
}
import ./helpers/scenes { evenly_spaced, random_scene, sloppy_windows }

test "a stretch that two windows saw is reported once" {
  expect drawn([
    ".Aa..Bbbb.",
    "    .Bbbb...Cc",
  ]) == ".Aa..Bbbb...Cc"
}

test "a stretch that two windows saw isn't reported twice, when windows between them missed it" {
  expect drawn([
    "....A",
    " .....",
    "  ..Aaa",
    "   .....",
    "    Aaa..",
  ]) == "....Aaa.."
}

test "a stretch that ends at a seam isn't split by windows that missed its middle and outvote it" {
  windows = windows_of([
    "..Aaaaaaaaa.....",  // 0..16
    "     ...",          // 5..8
    "     ...",          // 5..8
    "           Aaa..",  // 11..16
  ])

  expect is_seam(16, windows, 0, 11, 'A')
  expect picture_of(16, stitch.stretches(16, windows, stitch.most_common)) == "..Aaaaaaaaa....."
}

test "a stretch that two windows saw doesn't lose an end, though one of them had it at an edge" {
  expect drawn([
    "......",
    " .Aaaaa",
    "  Aaaaa.",
  ]) == "..Aaaaa."
  expect drawn([
    ".Aaaaa",
    " Aaaaa.",
    "  ......",
  ]) == ".Aaaaa.."
}

test "two versions of a stretch are neither joined nor both reported, if no edge cut them" {
  expect drawn([
    ".....Aaaa...",
    "    ..Aaaa......",
  ]) == ".....Aaaa......."
}

test "uncut stretches that each reach past the other's window are both kept" {
  expect drawn([
    "..Aaaaaaa.",
    "     .Aaaaaaa..",
  ]) == "..AaaaaaAaaaa.."
}

test "two windows' edge items don't split a stretch in the middle of a window that saw it whole" {
  result = stitched([
    "BbbbbbbbbbbbbbbAaaaX",                      // 0..20
    "          XBbbAaaaaaaaaaaaBbbX",            // 10..30
    "                    XAaaaBbbbbbbbbbbbbbb",  // 20..40
  ])

  [_, middle, _] = result.findings else panic("not three: {findings_of(result)}")
  (start, end) = (middle.start, middle.end)
  expect start is 14 | 15 and end is 25 | 26
  expect findings_of(result) == "B 0..{start}, A {start}..{end}, B {end}..40"
  expect text_of(result.disputed) == "10..11 14..15 19..21 25..26 29..30"
}

test "a stretch that both windows saw whole isn't cut in two" {
  result = stitched([
    "BbbbbbbbbbbbbbbbbAaaaaaBbbbbbX",            // 0..30
    "          XBbbbbbbAaaaaaBbbbbbbbbbbbbbbb",  // 10..40
  ])

  expect findings_of(result) is "B 0..17, A 17..23, B 24..40" | "B 0..17, A 18..24, B 24..40"
  expect text_of(result.disputed) == "10..11 17..18 23..24 29..30"
}

test "a stretch that two windows saw whole is reported once, though two others saw less of it" {
  result = stitched([
    ".....Aaaaa..",           // 0..12
    "   ....Aaaaaaa.",        // 3..15
    "      .Aaaaaaa....",     // 6..18
    "         ..Aaa.......",  // 9..21
  ])

  expect findings_of(result) == "A 7..14" and result.findings[0].is_disputed
  expect text_of(result.disputed) == "5..7 9..12"
}

// The picture of a window that's too long to write out, and has one stretch.
fn lone_stretch(window: (Int, Int), stretch: (Int, Int)) -> Text {
  " ".repeat(window.0)
    .pad_end(stretch.0, '.')
    .pad_end(stretch.0 + 1, 'A')
    .pad_end(stretch.1, 'a')
    .pad_end(window.1, '.')
}

test "a long stretch is reported once, though its neighbors' versions stop short of their edges" {
  result = stitched([
    lone_stretch(window: (0, 512), stretch: (300, 511)),
    lone_stretch(window: (256, 768), stretch: (300, 700)),
    lone_stretch(window: (512, 1024), stretch: (513, 703)),
  ])

  expect findings_of(result) == "A 300..700" and result.findings[0].is_disputed
  expect text_of(result.disputed) == "511..513 700..703"
}

test "two versions of a stretch aren't both reported, even far from any edge" {
  pictures: [Str; 4] = [
    lone_stretch(window: (0, 512), stretch: (446, 449)),
    lone_stretch(window: (128, 640), stretch: (446, 449)),
    lone_stretch(window: (256, 768), stretch: (447, 451)),
    lone_stretch(window: (384, 896), stretch: (446, 447)),
  ]

  with_distrust = judged(pictures, slack: 2, distrust: Distrust { first: 8, last: 8 })
  result = each(stitched(pictures), without_doubts(with_distrust))
  expect findings_of(result) is "A 446..449" | "A 447..451" and result.findings[0].is_disputed
  expect text_of(result.disputed) == "446..451"
}

test "the last item that remains of a window isn't an extra finding beside the real one" {
  result = without_doubts(judged([
    ".......Aaa",
    "     ...Aaaaa..",
  ]))

  expect findings_of(result) is "A 7..13" | "A 8..13"
  expect text_of(result.disputed) == "7..8"
}

test "a window's last item isn't an extra finding beside one that starts with the next window" {
  result = stitched([
    "BbbbbbbbbbbbbbbbbbbA",                      // 0..20
    "          CBbbbbbbbbAaaaaaBbbb",            // 10..30
    "                    AaaaaaBbbbbbbbbbbbbb",  // 20..40
  ])

  expect findings_of(result) is "B 0..19, A 19..26, B 26..40" | "B 0..19, A 20..26, B 26..40"
  expect text_of(result.disputed) == "10..11 19..20"
}

const scenes_per_seed = 120
const size = 24

test "a stretch is reported once if every window over it saw it the same way" (seed: u64) {
  var rng = random.new(seed)
  for _ in 0..scenes_per_seed {
    scene = random_scene(edit rng, size, 30)
    findings = random_options(edit rng).stitch(size, scene.windows).findings
    for stretch in scene.truth {
      positions = List.filled_by(stretch.end - stretch.start, offset => stretch.start + offset)
      is_covered = positions.all(at => scene.windows.any(window => sees(window, at)))
      is_unanimous = scene.windows.all(window => {
        positions.all(at => {
          not sees(window, at)
            or stretch_at(window, at) == Stretch {
              ..stretch,
              start: max(stretch.start, window.start),
              end: min(stretch.end, window.start + window.size),
            }
        })
      })

      if not (is_covered and is_unanimous) { continue }
      [only] = findings.filter(each => each.start < stretch.end and stretch.start < each.end) else {
        panic("{stretch} isn't reported once")
      }

      expect only.start <= stretch.start and stretch.end <= only.end and only.label == stretch.label
    }
  }
}

// Evenly spaced windows, each of which may miss a stretch or give it another label.
fn forgetful_windows(edit rng: random.Rng, truth: [Stretch<Char>]) -> List<StretchWindow<Char>> {
  var windows = List<StretchWindow<Char>>()
  length = 3 + rng.below(12)
  stride = 1 + rng.below(4)
  for Span { start, end } in evenly_spaced(size, length, stride, has_tail: true) {
    var stretches = List<Stretch<Char>>()
    for stretch in seen_through(truth, start, end) {
      match rng.below(5) {
        0 => {}
        1 => stretches.push(Stretch { ..stretch, label: 'C' })
        else => stretches.push(stretch)
      }
    }

    windows.push(StretchWindow { start, size: end - start, stretches })
  }

  windows
}

test "a stretch is never reported twice or in part, because some windows missed it" (seed: u64) {
  var rng = random.new(seed)
  for _ in 0..scenes_per_seed {
    truth = random_scene(edit rng, size, 0).truth
    windows = forgetful_windows(edit rng, truth)
    options = random_options(edit rng)
    findings = options.stitch(size, windows).findings
    for stretch in truth {
      finders = windows.filter(window => stretch_at(window, stretch.start) == stretch)
      is_start_seen = finders.any(window => not is_cut_at_start(window, stretch, options.slack))
      is_end_seen = finders.any(window => not is_cut_at_end(size, window, stretch, options.slack))
      reports = reports_of(stretch, findings)
      if is_start_seen or is_end_seen { expect reports.size <= 1 }
      if is_start_seen { expect reports.all(each => each.start <= stretch.start) }
      if is_end_seen { expect reports.all(each => stretch.end <= each.end) }
    }
  }
}

// What came of a call. With distrust, `windows` are what remained of them.
data Outcome { windows: List<StretchWindow<Char>>, slack: Size, findings: List<Finding<Char>> }

fn random_outcome(edit rng: random.Rng) -> Outcome {
  windows = if rng.below(3) == 0 {
    random_scene(edit rng, size, 60).windows
  } else {
    sloppy_windows(edit rng, size)
  }

  options = random_options(edit rng)
  if rng.below(4) > 0 {
    return Outcome {
      windows,
      slack: options.slack,
      findings: options.stitch(size, windows).findings,
    }
  }

  distrust = random_distrust(edit rng)
  Outcome {
    windows: remaining_parts(size, windows, distrust),
    slack: options.slack,
    findings: without_doubts(options.judge(size, windows, distrust)).findings,
  }
}

// The window saw the stretch whole, and saw all of its versions, and no window has two of those.
fn Outcome.has_unambiguous(self, window: StretchWindow<Char>, stretch: Stretch<Char>) -> Bool {
  not is_cut_at_start(window, stretch, @slack)
    and not is_cut_at_end(size, window, stretch, @slack)
    and @windows.all(other => {
      versions = versions_in(other, stretch)
      versions.size <= 1
        and versions.all(each => sees(window, each.start) and sees(window, each.end - 1))
    })
}

test "a stretch that a window saw whole is reported at most once" (seed: u64) {
  set_time_limit(120s)
  var rng = random.new(seed)
  for _ in 0..scenes_per_seed / 2 {
    outcome = random_outcome(edit rng)
    for window in outcome.windows {
      for stretch in stretches_of(window) {
        if outcome.has_unambiguous(window, stretch) {
          expect reports_of(stretch, outcome.findings).size <= 1
        }
      }
    }
  }
}

test "a fragment isn't reported beside the stretch that it meets, if that one's window missed it" (
  seed: u64,
) {
  set_time_limit(120s)
  var rng = random.new(seed)
  for _ in 0..scenes_per_seed / 2 {
    outcome = random_outcome(edit rng)
    for index in 1..outcome.findings.size {
      (left, right) = (outcome.findings[index - 1], outcome.findings[index])
      if (left.end, left.label) == (right.start, right.label) {
        expect not is_seam(size, outcome.windows, outcome.slack, right.start, right.label)
      }
    }
  }
}
