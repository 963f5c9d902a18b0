import stitch { Stretch, StretchWindow }
import ./helpers { picture_of, size_of, stitched, window_of, windows_of }

test "a stretch that two windows saw is reported once" {
  expect stitched([
    ".Aa..Bbbb.",
    "    .Bbbb...Cc",
  ]) == ".Aa..Bbbb...Cc"
}

test "a stretch is rejoined across several edges" {
  expect stitched([
    "..Aaaa",
    "    Aaaaaa",
    "        Aaaa..",
  ]) == "..Aaaaaaaaaa.."
}

test "windows that only touch are joined if both fragments reach the edge" {
  expect stitched(["..Aa", "    Aa.."]) == "..Aaaa.."
  expect stitched([".Aa.", "    Aa.."]) == ".Aa.Aa.."
}

test "fragments with different labels aren't joined" {
  expect stitched(["..Aa", "    Bb.."]) == "..AaBb.."
}

test "fragments aren't joined across items that no window saw" {
  expect stitched(["..Aa", "     Aa.."]) == "..Aa.Aa.."
}

test "neighbors with one label stay apart if a window saw where they meet" {
  expect stitched(["..AaAa.."]) == "..AaAa.."
  expect stitched(["...Aaa", "    AaAaa..."]) == "...AaaAaa..."
}

test "a fragment at an edge gives way to a more central window" {
  expect stitched([
    "........Aa",
    "    ..........",
  ]) == ".............."
}

test "stretches may come in any order, and a repeat counts once" {
  window = window_of("Aa.Bb")
  shuffled = StretchWindow { ..window, stretches: window.stretches.reversed() + window.stretches }
  expect picture_of(5, stitch.stretches(5, [shuffled, window])) == "Aa.Bb"
  expect stitch.stretches(5, [window, window_of("Aa.B.")]) fails :conflicting_windows(0, 1)
}

test "two windows at one place are refused, in either order, however little they differ" {
  one = window_of(".Aaaa.....")
  other = window_of(each(".Aaa......", "..Aaa.....", "..Aaaa....", ".Bbbb.....", ".AaAa....."))
  windows = each([one, other], [other, one])
  expect stitch.stretches(10, windows) fails :conflicting_windows(0, 1)
}

test "a window of stretches that isn't inside the list is refused" {
  (start, size) = each((-1, 2), (3, 2), (2, -1), (1, Int.max_value()), (Int.max_value(), 1))
  window = StretchWindow<Char> { start, size, stretches: [] }
  expect stitch.stretches(4, [window]) fails :window_outside_list(0)
}

// Stitches two windows, the second of which has four items, with a stretch at 0..2 and this one.
fn stitch_with(start: Int, end: Int) {
  var window = window_of("  Aa..")
  window.stretches.push(Stretch { start, end, label: 'B' })
  _ = stitch.stretches(9, [window_of("..."), window])
}

test "a stretch that's outside its window, empty or overlapping is refused" {
  expect stitch_with(3, each(5, Int.max_value())) fails :stretch_outside_window(1, 1)
  expect stitch_with(each(-1, Int.min_value()), 0) fails :stretch_outside_window(1, 1)
  expect stitch_with(3, each(3, 2)) fails :empty_stretch(1, 1)
  expect stitch_with(each(0, 1), 2) fails :overlapping_stretches(1, 0, 1)
}

test "a stretch gets one label, even where the most central window changes inside it" {
  expect stitched([
    "......Aaa...",
    "    ..Bbb.......",
  ]) == "......Aaa......."
  expect stitched([
    ".......Aaa..",
    "    ...Bbb......",
  ]) == ".......Bbb......"
}

test "a stretch that another window missed is kept or dropped as a whole" {
  blank = "    ............"
  expect stitched(["......Aaa...", blank]) == "......Aaa......."
  expect stitched([".......Aaa..", blank]) == "................"
  expect stitched([".......Aaaaa", blank]) == "................"
}

test "a stretch that two windows saw isn't reported twice, when windows between them missed it" {
  expect stitched([
    "....A",
    " .....",
    "  ..Aaa",
    "   .....",
    "    Aaa..",
  ]) == "....Aaa.."
}

test "a stretch that two windows saw doesn't lose an end, though one of them had it at an edge" {
  expect stitched([
    "......",
    " .Aaaaa",
    "  Aaaaa.",
  ]) == "..Aaaaa."
  expect stitched([
    ".Aaaaa",
    " Aaaaa.",
    "  ......",
  ]) == ".Aaaaa.."
}

test "a fragment isn't reported in place of a stretch that another window saw whole" {
  expect stitched([
    "......Aa",
    "  ....Aaaaa.",
    "    ..........",
  ]) == ".............."
  expect stitched([
    "....Aaaa",
    "  ..Aaaaaaa.",
    "    ..........",
  ]) == "....Aaaaaaa..."
}

test "a stretch that no edge cut off isn't trimmed, at either end" {
  expect stitched([
    "Bbb..",
    " .Aaa.",
  ]) == "Bbb..."
  expect stitched([
    "..Aaaaaaaaa.",
    "    ..........",
  ]) == "..Aaaaaaaaa..."
  expect stitched([
    "..........",
    "  .Aaaaaaaaa..",
  ]) == "...Aaaaaaaaa.."
}

test "a fragment isn't trimmed, at either end, by a window that saw all of it" {
  expect stitched([
    "...Aaaaaaa",
    "   ..........",
  ]) == "...Aaaaaaa..."
  expect stitched([
    "..........",
    "   Aaaaaaa...",
  ]) == "............."
}

test "two versions of a stretch are neither joined nor both reported, if no edge cut them" {
  expect stitched([
    ".....Aaaa...",
    "    ..Aaaa......",
  ]) == ".....Aaaa......."
}

test "uncut stretches that each reach past the other's window are both kept" {
  expect stitched([
    "..Aaaaaaa.",
    "     .Aaaaaaa..",
  ]) == "..AaaaaaAaaaa.."
}

test "long fragments that disagree meet where the most central window changes" {
  expect stitched([
    "..Aaaaaaaaaa",
    "    Bbbbbbbbbb..",
  ]) == "..AaaaaaBbbbbb.."
  expect stitched([
    "..Aaaaaaaaaa",
    "    .....Bb.....",
  ]) == "..Aaaaaa.Bb....."
}

test "a stretch that no window saw whole is divided, if a more central window disagrees" {
  first = "..Aaaaaaaaaa"
  last = "        Aaaaaaaaaa.."
  expect stitched([first, "    ............", last]) == "..Aaaaaa....Aaaaaa.."
  expect stitched([first, "    Bbbbbbbbbbbb", last]) == "..AaaaaaBbbbAaaaaa.."

  windows = windows_of([first, each("    ............", "    Bbbbbbbbbbbb"), last])
  halves = stitch.stretches(20, windows).findings.filter(finding => finding.label == 'A')
  expect halves.map(finding => finding.is_disputed) == [true, true]
}

test "a window that saw across an edge decides whether the fragments there are one stretch" {
  expect stitched(["..Aa", "    Aa..", "   AA"]) == "..AaAa.."
  expect stitched(["..Aa", "    Aa..", "   Aa"]) == "..Aaaa.."
}

test "windows can outvote the most central one on a stretch" {
  windows = windows_of([
    ".....Bb.",
    "  ...Aa...",
    "    .Bb.....",
  ])

  expect picture_of(12, stitch.stretches(12, windows)) == ".....Aa....."
  expect picture_of(12, stitch.stretches(12, windows, stitch.most_common)) == ".....Bb....."
}

test "a rule can keep whatever any window found" {
  windows = windows_of([
    "........A.",
    "    .B........",
  ])

  found = stitch.stretches(14, windows, readings => readings.filter_map(each => each.value).first())
  expect picture_of(14, found) == ".....B..A....."
  expect picture_of(14, stitch.stretches(14, windows)) == ".............."
}

test "a rule can't make up a label" {
  expect picture_of(4, stitch.stretches(4, [window_of(".Aa.")], _ => 'B')) == ".Aa."
}

test "a stretch whose label is a NaN comes back as a disputed finding for each item" {
  stretch = Stretch { start: 1, end: 3, label: 0.0 / 0.0 }
  result = stitch.stretches(4, [StretchWindow { start: 0, size: 4, stretches: [stretch] }])
  expect result.findings.map(each => (each.start, each.is_disputed)) == [(1, true), (2, true)]
}

data Undecided {}

test "a rule's failure stops the stitching of stretches" {
  expect stitch.stretches(1, [window_of("A")], _ => fail Undecided {}) fails Undecided {}
}

test "a window that saw nothing across an edge doesn't overrule the fragments there" {
  expect stitched(["...A", "    A...", "   .."]) == "...Aa..."
}

test "a window that saw a stretch start at an edge doesn't keep the fragment before it apart" {
  expect stitched(["...A", "    A...", "   .A"]) is "...Aa..." | "....A..."
}

test "a window that saw only the last item of a stretch at an edge doesn't keep fragments apart" {
  expect stitched(["...A", "    A...", "   A."]) == "...Aa..."
}

test "a fragment is joined to the other window's version of it, however little they share" {
  expect stitched([
    "..Aaaaaaaaaa",
    "    ......Aaaa..",
  ]) == "..Aaaaaaaaaaaa.."
  expect stitched([
    "..Aaaa......",
    "    Aaaaaaaaaa..",
  ]) == "..Aaaaaaaaaaaa.."
}

fn with_slack(edge_slack: Size, pictures: [Str]) -> Text {
  size = size_of(pictures)
  picture_of(size, stitch.stretches(size, windows_of(pictures), edge_slack: edge_slack))
}

test "with slack, a stretch that stops just short of an edge counts as cut off" {
  short_at_end = [
    "..Aaaaaa..",
    "   ...Aaaaaaa..",
  ]

  short_at_start = [
    "..Aaaaaaa...",
    "     ..Aaaaaa..",
  ]

  pictures = each(short_at_end, short_at_start)
  expect with_slack(2, pictures) == "..Aaaaaaaaaaa.."
  expect with_slack(1, pictures).count("A") == 2
}

test "with slack, fragments are joined even if they share only one item" {
  short_at_end = [
    "..Aaaaaa..",
    "    ...Aaaaaa..",
  ]

  short_at_start = [
    "..Aaaaaa...",
    "     ..Aaaaaa..",
  ]

  short_at_both = [
    "..Aaaaaa..",
    "     ..Aaaaaa..",
  ]

  expect with_slack(2, each(short_at_end, short_at_start, short_at_both)) == "..Aaaaaaaaaaa.."
}

test "slack doesn't join fragments that meet without sharing an item" {
  expect with_slack(2, ["..Aaaaaa..", "      ..Aaaaaa.."]) == "..AaaaaaAaaaaa.."
}

test "slack never labels an item that no window labeled" {
  expect with_slack(2, [".Aa.", "    .Aa."]) == ".Aa..Aa."
}

test "slack doesn't reach past another stretch" {
  result = stitch.stretches(9, [window_of(" .ABC.")], edge_slack: 4)
  expect result.findings.map(finding => finding.is_partial) == [true, false, true]
}
