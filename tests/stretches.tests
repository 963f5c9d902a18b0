import stitch { Stretch, StretchWindow }
import ./helpers/pictures { drawn, picture_of, window_of, windows_of }

test "a stretch that two windows saw is reported once" {
  expect drawn([
    ".Aa..Bbbb.",
    "    .Bbbb...Cc",
  ]) == ".Aa..Bbbb...Cc"
}

test "a stretch is rejoined across several edges" {
  expect drawn([
    "..Aaaa",
    "    Aaaaaa",
    "        Aaaa..",
  ]) == "..Aaaaaaaaaa.."
}

test "windows that only touch are joined if both fragments reach the edge" {
  expect drawn(["..Aa", "    Aa.."]) == "..Aaaa.."
  expect drawn([".Aa.", "    Aa.."]) == ".Aa.Aa.."
}

test "fragments with different labels aren't joined" {
  expect drawn(["..Aa", "    Bb.."]) == "..AaBb.."
}

test "fragments aren't joined across items that no window saw" {
  expect drawn(["..Aa", "     Aa.."]) == "..Aa.Aa.."
}

test "neighbors with one label stay apart if a window saw where they meet" {
  expect drawn(["..AaAa.."]) == "..AaAa.."
  expect drawn(["...Aaa", "    AaAaa..."]) == "...AaaAaa..."
}

test "a fragment at an edge gives way to a more central window" {
  expect drawn([
    "........Aa",
    "    ..........",
  ]) == ".............."
}

test "stretches may come in any order, and a repeat counts once" {
  window = window_of("Aa.Bb")
  shuffled = StretchWindow { ..window, stretches: window.stretches.reversed() + window.stretches }
  expect picture_of(5, stitch.stretches(5, [shuffled, window])) == "Aa.Bb"
  expect stitch.stretches(5, [window, window_of("Aa.B.")]) fails :conflicting_windows(0, 1)
}

test "two windows at one place are refused, in either order, however little they differ" {
  one = window_of(".Aaaa.....")
  other = window_of(each(".Aaa......", "..Aaa.....", "..Aaaa....", ".Bbbb.....", ".AaAa....."))
  windows = each([one, other], [other, one])
  expect stitch.stretches(10, windows) fails :conflicting_windows(0, 1)
}

test "a window of stretches that isn't inside the list is refused" {
  (start, size) = each((-1, 2), (3, 2), (2, -1), (1, Int.max_value()), (Int.max_value(), 1))
  window = StretchWindow<Char> { start, size, stretches: [] }
  expect stitch.stretches(4, [window]) fails :window_outside_list(0)
}

// Stitches two windows, the second of which has four items, with a stretch at 0..2 and this one.
fn stitch_with(start: Int, end: Int) {
  var window = window_of("  Aa..")
  window.stretches.push(Stretch { start, end, label: 'B' })
  _ = stitch.stretches(9, [window_of("..."), window])
}

test "a stretch that's outside its window, empty or overlapping is refused" {
  expect stitch_with(3, each(5, Int.max_value())) fails :stretch_outside_window(1, 1)
  expect stitch_with(each(-1, Int.min_value()), 0) fails :stretch_outside_window(1, 1)
  expect stitch_with(3, each(3, 2)) fails :empty_stretch(1, 1)
  expect stitch_with(each(0, 1), 2) fails :overlapping_stretches(1, 0, 1)
}

test "a stretch gets one label, even where the most central window changes inside it" {
  expect drawn([
    "......Aaa...",
    "    ..Bbb.......",
  ]) == "......Aaa......."
  expect drawn([
    ".......Aaa..",
    "    ...Bbb......",
  ]) == ".......Bbb......"
}

test "a stretch that another window missed is kept or dropped as a whole" {
  blank = "    ............"
  expect drawn(["......Aaa...", blank]) == "......Aaa......."
  expect drawn([".......Aaa..", blank]) == "................"
  expect drawn([".......Aaaaa", blank]) == "................"
}

test "a stretch that two windows saw isn't reported twice, when windows between them missed it" {
  expect drawn([
    "....A",
    " .....",
    "  ..Aaa",
    "   .....",
    "    Aaa..",
  ]) == "....Aaa.."
}

test "a stretch that two windows saw doesn't lose an end, though one of them had it at an edge" {
  expect drawn([
    "......",
    " .Aaaaa",
    "  Aaaaa.",
  ]) == "..Aaaaa."
  expect drawn([
    ".Aaaaa",
    " Aaaaa.",
    "  ......",
  ]) == ".Aaaaa.."
}

test "a fragment isn't reported in place of a stretch that another window saw whole" {
  expect drawn([
    "......Aa",
    "  ....Aaaaa.",
    "    ..........",
  ]) == ".............."
  expect drawn([
    "....Aaaa",
    "  ..Aaaaaaa.",
    "    ..........",
  ]) == "....Aaaaaaa..."
}

test "a stretch that no edge cut off isn't trimmed, at either end" {
  expect drawn([
    "Bbb..",
    " .Aaa.",
  ]) == "Bbb..."
  expect drawn([
    "..Aaaaaaaaa.",
    "    ..........",
  ]) == "..Aaaaaaaaa..."
  expect drawn([
    "..........",
    "  .Aaaaaaaaa..",
  ]) == "...Aaaaaaaaa.."
}

test "a fragment isn't trimmed, at either end, by a window that saw all of it" {
  expect drawn([
    "...Aaaaaaa",
    "   ..........",
  ]) == "...Aaaaaaa..."
  expect drawn([
    "..........",
    "   Aaaaaaa...",
  ]) == "............."
}

test "two versions of a stretch are neither joined nor both reported, if no edge cut them" {
  expect drawn([
    ".....Aaaa...",
    "    ..Aaaa......",
  ]) == ".....Aaaa......."
}

test "uncut stretches that each reach past the other's window are both kept" {
  expect drawn([
    "..Aaaaaaa.",
    "     .Aaaaaaa..",
  ]) == "..AaaaaaAaaaa.."
}

test "long fragments that disagree meet where the most central window changes" {
  expect drawn([
    "..Aaaaaaaaaa",
    "    Bbbbbbbbbb..",
  ]) == "..AaaaaaBbbbbb.."
  expect drawn([
    "..Aaaaaaaaaa",
    "    .....Bb.....",
  ]) == "..Aaaaaa.Bb....."
}

test "a stretch that no window saw whole is divided, if a more central window disagrees" {
  first = "..Aaaaaaaaaa"
  last = "        Aaaaaaaaaa.."
  expect drawn([first, "    ............", last]) == "..Aaaaaa....Aaaaaa.."
  expect drawn([first, "    Bbbbbbbbbbbb", last]) == "..AaaaaaBbbbAaaaaa.."

  windows = windows_of([first, each("    ............", "    Bbbbbbbbbbbb"), last])
  halves = stitch.stretches(20, windows).findings.filter(finding => finding.label == 'A')
  expect halves.map(finding => finding.is_disputed) == [true, true]
}

test "a window that saw across an edge decides whether the fragments there are one stretch" {
  expect drawn(["..Aa", "    Aa..", "   AA"]) == "..AaAa.."
  expect drawn(["..Aa", "    Aa..", "   Aa"]) == "..Aaaa.."
}

test "windows can outvote the most central one on a stretch" {
  windows = windows_of([
    ".....Bb.",
    "  ...Aa...",
    "    .Bb.....",
  ])

  expect picture_of(12, stitch.stretches(12, windows)) == ".....Aa....."
  expect picture_of(12, stitch.stretches(12, windows, stitch.most_common)) == ".....Bb....."
}

test "a rule can keep whatever any window found" {
  windows = windows_of([
    "........A.",
    "    .B........",
  ])

  found = stitch.stretches(14, windows, readings => readings.filter_map(each => each.value).first())
  expect picture_of(14, found) == ".....B..A....."
  expect picture_of(14, stitch.stretches(14, windows)) == ".............."
}

test "a rule can't make up a label" {
  expect picture_of(4, stitch.stretches(4, [window_of(".Aa.")], _ => 'B')) == ".Aa."
}

test "a stretch whose label is a NaN comes back as a disputed finding for each item" {
  stretch = Stretch { start: 1, end: 3, label: 0.0 / 0.0 }
  result = stitch.stretches(4, [StretchWindow { start: 0, size: 4, stretches: [stretch] }])
  expect result.findings.map(each => (each.start, each.is_disputed)) == [(1, true), (2, true)]
}

data Undecided {}

test "a rule's failure stops the stitching of stretches" {
  expect stitch.stretches(1, [window_of("A")], _ => fail Undecided {}) fails Undecided {}
}

test "a window that saw nothing across an edge doesn't overrule the fragments there" {
  expect drawn(["...A", "    A...", "   .."]) == "...Aa..."
}

test "a window that saw a stretch start at an edge doesn't keep the fragment before it apart" {
  expect drawn(["...A", "    A...", "   .A"]) is "...Aa..." | "....A..."
}

test "a window that saw only the last item of a stretch at an edge doesn't keep fragments apart" {
  expect drawn(["...A", "    A...", "   A."]) == "...Aa..."
}

test "a fragment is joined to the other window's version of it, however little they share" {
  expect drawn([
    "..Aaaaaaaaaa",
    "    ......Aaaa..",
  ]) == "..Aaaaaaaaaaaa.."
  expect drawn([
    "..Aaaa......",
    "    Aaaaaaaaaa..",
  ]) == "..Aaaaaaaaaaaa.."
}

test "with slack, a stretch that stops just short of an edge counts as cut off" {
  short_at_end = [
    "..Aaaaaa..",
    "   ...Aaaaaaa..",
  ]

  short_at_start = [
    "..Aaaaaaa...",
    "     ..Aaaaaa..",
  ]

  pictures = each(short_at_end, short_at_start)
  expect drawn(pictures, slack: 2) == "..Aaaaaaaaaaa.."
  expect drawn(pictures, slack: 1).count("A") == 2
}

test "with slack, fragments are joined even if they share only one item" {
  short_at_end = [
    "..Aaaaaa..",
    "    ...Aaaaaa..",
  ]

  short_at_start = [
    "..Aaaaaa...",
    "     ..Aaaaaa..",
  ]

  short_at_both = [
    "..Aaaaaa..",
    "     ..Aaaaaa..",
  ]

  expect drawn(each(short_at_end, short_at_start, short_at_both), slack: 2) == "..Aaaaaaaaaaa.."
}

test "slack doesn't join fragments that meet without sharing an item" {
  expect drawn(["..Aaaaaa..", "      ..Aaaaaa.."], slack: 2) == "..AaaaaaAaaaaa.."
}

test "slack never labels an item that no window labeled" {
  expect drawn([".Aa.", "    .Aa."], slack: 2) == ".Aa..Aa."
}

test "slack doesn't reach past another stretch" {
  result = stitch.stretches(9, [window_of(" .ABC.")], edge_slack: 4)
  expect result.findings.map(finding => finding.is_partial) == [true, false, true]
}
