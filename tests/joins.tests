// When fragments are joined, and when they stay apart.
import random
import stitch { Finding, Span, Stretch, StretchWindow }
import ./helpers/options { random_options }
import ./helpers/pictures { drawn, stitched, text_of, window_of }
import ./helpers/plain_findings { is_made_by_allowed_joins, without_marks }
import ./helpers/plain_windows { seen_through, sees }
import ./helpers/scenes { Scene, evenly_spaced, random_scene }

const scenes_per_seed = 120
const size = 24

test "a stretch is rejoined across several edges" {
  expect drawn([
    "..Aaaa",
    "    Aaaaaa",
    "        Aaaa..",
  ]) == "..Aaaaaaaaaa.."
}

test "windows that only touch are joined if both fragments reach the edge" {
  expect drawn(["..Aa", "    Aa.."]) == "..Aaaa.."
  expect drawn([".Aa.", "    Aa.."]) == ".Aa.Aa.."
}

test "an empty window doesn't keep fragments apart" {
  result = stitched(["..Aa", "    ", "    Aa.."], size: 10)
  expect result.findings == [Finding { start: 2, end: 6, label: 'A' }]
  expect result.disputed.is_empty() and text_of(result.uncovered) == "8..10"
}

test "fragments with different labels aren't joined" {
  expect drawn(["..Aa", "    Bb.."]) == "..AaBb.."
}

test "fragments aren't joined across items that no window saw" {
  expect drawn(["..Aa", "     Aa.."]) == "..Aa.Aa.."
}

test "neighbors with one label stay apart if a window saw where they meet" {
  expect drawn(["..AaAa.."]) == "..AaAa.."
  expect drawn(["...Aaa", "    AaAaa..."]) == "...AaaAaa..."
}

test "a window that saw across an edge decides whether the fragments there are one stretch" {
  expect drawn(["..Aa", "    Aa..", "   AA"]) == "..AaAa.."
  expect drawn(["..Aa", "    Aa..", "   Aa"]) == "..Aaaa.."
}

test "a window that saw nothing across an edge doesn't overrule the fragments there" {
  expect drawn(["...A", "    A...", "   .."]) == "...Aa..."
}

test "a window that saw a stretch start at an edge doesn't keep the fragment before it apart" {
  expect drawn(["...A", "    A...", "   .A"]) is "...Aa..." | "....A..."
}

test "a window that saw only the last item of a stretch at an edge doesn't keep fragments apart" {
  expect drawn(["...A", "    A...", "   A."]) == "...Aa..."
}

test "a fragment is joined to the other window's version of it, however little they share" {
  expect drawn([
    "..Aaaaaaaaaa",
    "    ......Aaaa..",
  ]) == "..Aaaaaaaaaaaa.."
  expect drawn([
    "..Aaaa......",
    "    Aaaaaaaaaa..",
  ]) == "..Aaaaaaaaaaaa.."
}

test "with slack, a stretch that stops just short of an edge counts as cut off" {
  short_at_end = [
    "..Aaaaaa..",
    "   ...Aaaaaaa..",
  ]

  short_at_start = [
    "..Aaaaaaa...",
    "     ..Aaaaaa..",
  ]

  pictures = each(short_at_end, short_at_start)
  expect drawn(pictures, slack: 2) == "..Aaaaaaaaaaa.."
  expect drawn(pictures, slack: 1).count("A") == 2
}

test "with slack, fragments are joined even if they share only one item" {
  short_at_end = [
    "..Aaaaaa..",
    "    ...Aaaaaa..",
  ]

  short_at_start = [
    "..Aaaaaa...",
    "     ..Aaaaaa..",
  ]

  short_at_both = [
    "..Aaaaaa..",
    "     ..Aaaaaa..",
  ]

  expect drawn(each(short_at_end, short_at_start, short_at_both), slack: 2) == "..Aaaaaaaaaaa.."
}

test "slack doesn't join fragments that meet without sharing an item" {
  expect drawn(["..Aaaaaa..", "      ..Aaaaaa.."], slack: 2) == "..AaaaaaAaaaaa.."
}

test "slack never labels an item that no window labeled" {
  expect drawn([".Aa.", "    .Aa."], slack: 2) == ".Aa..Aa."
}

test "slack doesn't reach past another stretch" {
  result = stitch.stretches(9, [window_of(" .ABC.")], edge_slack: 4)
  expect result.findings.map(finding => finding.is_partial) == [true, false, true]
}

test "a stretch whose label is a NaN comes back as a disputed finding for each item" {
  stretch = Stretch { start: 1, end: 3, label: 0.0 / 0.0 }
  result = stitch.stretches(4, [StretchWindow { start: 0, size: 4, stretches: [stretch] }])
  expect result.findings.map(each => (each.start, each.is_disputed)) == [(1, true), (2, true)]
}

// The truth without the items that no window saw. Neighbors with one label can only be told apart
// by a window that saw where they meet.
fn visible_truth(scene: Scene) -> List<Stretch<Char>> {
  var visible = List<Stretch<Char>>()
  for stretch in scene.truth {
    for position in stretch.start..stretch.end {
      if not scene.windows.any(window => sees(window, position)) { continue }
      is_seen_to_start = position == stretch.start
        and scene.windows.any(window => sees(window, position - 1) and sees(window, position))

      if edit visible.last() is some(last)
          and (last.end, last.label) == (position, stretch.label)
          and not is_seen_to_start {
        last.end += 1
      } else {
        visible.push(Stretch { start: position, end: position + 1, label: stretch.label })
      }
    }
  }

  visible
}

test "windows that agree give back just what they saw" (seed: u64) {
  var rng = random.new(seed)
  for _ in 0..scenes_per_seed {
    scene = random_scene(edit rng, size, 0)
    options = random_options(edit rng)
    expect options.stitch(size, scene.windows).findings.map(without_marks) == visible_truth(scene)
  }
}

// Each window finds nothing in up to `slack` items at each edge that the list goes on past. They
// overlap by enough that what's left of each shares an item with what's left of the next.
fn shortsighted_windows(
  edit rng: random.Rng,
  truth: [Stretch<Char>],
  slack: Size,
) -> List<StretchWindow<Char>> {
  var windows = List<StretchWindow<Char>>()
  stride = 1 + rng.below(8)
  length = stride + 2 * slack + 1 + rng.below(2)
  for Span { start, end } in evenly_spaced(size, length, stride) {
    skipped = if start == 0 { 0 } else { rng.below(slack + 1) }
    last = if end == size { end } else { end - rng.below(slack + 1) }
    stretches = seen_through(truth, start + skipped, last).map(each => {
      Stretch { ..each, start: each.start + skipped, end: each.end + skipped }
    })

    windows.push(StretchWindow { start, size: end - start, stretches })
  }

  windows
}

test "with slack, an analysis that stops short of its edges still gives the truth" (seed: u64) {
  var rng = random.new(seed)
  for _ in 0..scenes_per_seed {
    truth = random_scene(edit rng, size, 0).truth
    slack = rng.below(4)
    windows = shortsighted_windows(edit rng, truth, slack)
    expect stitch.stretches(size, windows, edge_slack: slack).findings.map(without_marks) == truth
  }
}

test "whatever the windows say, findings are apart and come from allowed joins" (seed: u64) {
  var rng = random.new(seed)
  for _ in 0..scenes_per_seed {
    windows = random_scene(edit rng, size, 60).windows
    options = random_options(edit rng)
    findings = options.stitch(size, windows).findings
    for index, finding in findings {
      expect finding.start < finding.end
      expect index == 0 or findings[index - 1].end <= finding.start
      expect is_made_by_allowed_joins(size, finding, windows, options.slack)
    }
  }
}
