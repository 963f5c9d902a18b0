// The rules that come with the package, and what any rule can and can't do to stretches.
import random
import stitch { Finding, Place, Reading, Stitched, StretchWindow, Window }
import ./helpers/options { Rule }
import ./helpers/pictures { picture_of, text_of, window_of, windows_of }
import ./helpers/plain_findings { without_marks }
import ./helpers/plain_windows { by_item, is_seam }
import ./helpers/scenes { random_scene, random_stretches }

// Readings of position 100, each from a window with this margin on both sides.
fn readings_of<T: Copy + Owned>(margins_and_values: [(Size, T)]) -> List<Reading<T>> {
  margins_and_values.map(((margin, value)) => {
    Reading { value, position: 100, window: Place { start: 100 - margin, end: 101 + margin } }
  })
}

test "two windows outvote a more central one" {
  windows = [
    Window { start: 0, values: ['a', 'a', 'b'] },
    Window { start: 1, values: ['a', 'c', 'd'] },
    Window { start: 2, values: ['b', 'd', 'd'] },
  ]

  expect stitch.values(5, windows)[2] == :disputed('c')
  expect stitch.values(5, windows, stitch.most_common)[2] == :disputed('b')
}

test "a tied vote goes to the most central reading" {
  expect stitch.most_common(readings_of([(4, 'a'), (3, 'b'), (2, 'c'), (1, 'c'), (0, 'b')])) == 'b'
}

test "a vote uses the caller's weights" {
  readings = readings_of([(5, 'a'), (1, 'b'), (0, 'b')])
  expect stitch.vote(readings, reading => reading.margin() + 1) == 'a'
  expect stitch.vote(readings, reading => if reading.value == 'a' { 0.5 } else { 0.3 }) == 'b'
}

type Color = red | green | blue

test "no value weighs more than a vote's winner" (first: (u8, Color), rest: List<(u8, Color)>) {
  readings =
    readings_of(([first].list() + rest).map(((margin, color)) => (Size(margin % 4), color)))
  totals = readings.map(reading => {
    readings.filter(other => other.value == reading.value).sum(other => other.margin())
  })

  heaviest =
    totals.find_where(total => totals.all(other => other <= total)) else panic("no readings")
  expect stitch.vote(readings, reading => reading.margin()) == readings[heaviest].value
}

test "a blend fades from one window to the next" {
  windows = [
    Window { start: 0, values: List.filled(6, 0.0) },
    Window { start: 3, values: List.filled(6, 8.0) },
  ]

  cells = stitch.values(9, windows, stitch.blend)
  expect cells[2..7] == [:agreed(0.0), :disputed(2.0), :disputed(4.0), :disputed(6.0), :agreed(8.0)]
}

test "a blend keeps a value that every window gave" (value: F64, first: u8, rest: List<u8>) {
  readings = readings_of(([first].list() + rest).map(margin => (Size(margin % 100), value)))
  blended = stitch.blend(readings)
  expect if value.is_nan() { blended.is_nan() } else { blended == value }
}

test "a blend doesn't overflow, or hide a NaN" {
  huge = F64.max_value()
  expect stitch.blend(readings_of([(9, huge), (9, -huge)])) == 0.0
  expect stitch.blend(readings_of([(9, 1.0), (0, 0.0 / 0.0)])).is_nan()
}

test "windows can outvote the most central one on a stretch" {
  windows = windows_of([
    ".....Bb.",
    "  ...Aa...",
    "    .Bb.....",
  ])

  expect picture_of(12, stitch.stretches(12, windows)) == ".....Aa....."
  expect picture_of(12, stitch.stretches(12, windows, stitch.most_common)) == ".....Bb....."
}

test "a vote decides which version of a stretch wins" {
  windows = windows_of([
    "........Aaaa........",  // 0..20
    "  .......Aaaa.",        // 2..14
    "       ..Aaaa.......",  // 7..20
  ])

  central = stitch.stretches(20, windows)
  expect central.findings == [Finding { start: 8, end: 12, label: 'A', is_disputed: true }]
  expect text_of(central.disputed) == "8..9 12..13" and central.uncovered.is_empty()
  expect stitch.stretches(20, windows, stitch.most_common)
    == Stitched { ..central, findings: [Finding { ..central.findings[0], start: 9, end: 13 }] }
}

test "a vote doesn't decide where stretches divide" {
  result = stitch.stretches(3, windows_of(["Aaa", "AaA", "AaA"]), stitch.most_common)
  expect result.findings == [Finding { start: 0, end: 3, label: 'A', is_disputed: true }]
  expect text_of(result.disputed) == "2..3" and result.uncovered.is_empty()
}

test "a rule can keep whatever any window found" {
  windows = windows_of([
    "........A.",
    "    .B........",
  ])

  found = stitch.stretches(14, windows, readings => readings.filter_map(each => each.value).first())
  expect picture_of(14, found) == ".....B..A....."
  expect picture_of(14, stitch.stretches(14, windows)) == ".............."
}

test "a rule can't make up a label" {
  expect picture_of(4, stitch.stretches(4, [window_of(".Aa.")], _ => 'B')) == ".Aa."
}

data Undecided {}

test "a rule's failure stops the stitching of stretches" {
  expect stitch.stretches(1, [window_of("A")], _ => fail Undecided {}) fails Undecided {}
}

const scenes_per_seed = 120
const size = 24

// A stretch of one item can't be broken, so here only a seam keeps the rule from being followed.
test "stretches of single items get the labels that values would" (seed: u64) {
  var rng = random.new(seed)
  for _ in 0..scenes_per_seed {
    var windows = random_scene(edit rng, size, 100).windows
    for edit window in windows {
      for edit stretch in window.stretches { stretch.end = stretch.start + 1 }
    }

    // A rule can only be followed if it picks a label that some window gave.
    rule = [Rule.most_central, :most_common, :least_central, :any_label][rng.below(4)]
    cells = stitch.values(size, windows.map(by_item), all => rule.choose(all))
    findings = stitch.stretches(size, windows, all => rule.choose(all)).findings
    for position, cell in cells {
      label = findings.first_where(each => each.start <= position < each.end)?.label
      if label == (cell.value() else none) { continue }

      // An item can't always be joined on both sides, so at a seam it or a neighbor may be dropped.
      preferred =
        (cell.value() else none) else panic("{position} has a label that the rule didn't prefer")
      expect [-1, 0, 1, 2].any(offset => is_seam(size, windows, 0, position + offset, preferred))
    }
  }
}

test "a rule that always prefers one run gets just that run's stretches" (seed: u64) {
  var rng = random.new(seed)
  for _ in 0..scenes_per_seed / 2 {
    windows = List.filled_by(2 + rng.below(4), run => {
      StretchWindow { start: 0, size, stretches: random_stretches(edit rng, size), run }
    })

    findings = stitch.stretches(size, windows).findings
    expect findings.map(without_marks) == windows[0].stretches
  }
}
