// Windows that differ on where a stretch starts or ends, or are wrong in their outermost item.
import stitch { Distrust }
import ./helpers/pictures { findings_of, judged, stitched, text_of, without_doubts }

test "two windows' edge items don't split a stretch in the middle of a window that saw it whole" {
  result = stitched([
    "BbbbbbbbbbbbbbbAaaaX",                      // 0..20
    "          XBbbAaaaaaaaaaaaBbbX",            // 10..30
    "                    XAaaaBbbbbbbbbbbbbbb",  // 20..40
  ])

  [_, middle, _] = result.findings else panic("not three: {findings_of(result)}")
  (start, end) = (middle.start, middle.end)
  expect start is 14 | 15 and end is 25 | 26
  expect findings_of(result) == "B 0..{start}, A {start}..{end}, B {end}..40"
  expect text_of(result.disputed) == "10..11 14..15 19..21 25..26 29..30"
}

test "a stretch that both windows saw whole isn't cut in two" {
  result = stitched([
    "BbbbbbbbbbbbbbbbbAaaaaaBbbbbbX",            // 0..30
    "          XBbbbbbbAaaaaaBbbbbbbbbbbbbbbb",  // 10..40
  ])

  expect findings_of(result) is "B 0..17, A 17..23, B 24..40" | "B 0..17, A 18..24, B 24..40"
  expect text_of(result.disputed) == "10..11 17..18 23..24 29..30"
}

test "a boundary that's later in the second window doesn't hand the overlap to the first" {
  result = stitched([
    "AaaaaaaaaaaaaaaaBbbbbbAaaaXxAa",            // 0..30
    "          XAaaaaaBbbbbbAaaaaaaaaaaaaaaaa",  // 10..40
  ])

  expect findings_of(result) is "A 0..16, B 16..22, A 23..40" | "A 0..16, B 17..23, A 23..40"
  expect text_of(result.disputed) == "10..11 16..17 22..23 26..28"
}

test "nor does one that's earlier, and then no item is left out" {
  result = stitched([
    "AaaaaaaaaaaaaaaaaBbbbbbAaaXxAa",            // 0..30
    "          XAaaaaBbbbbbAaaaaaaaaaaaaaaaaa",  // 10..40
  ])

  expect findings_of(result) == "A 0..17, B 17..22, A 22..40"
}

test "nor does one that's off by more items than the first window's mistake has" {
  result = stitched([
    "AaaaaaaaaaaaaaaBbbbbbbbbbbbXBb",            // 0..30
    "          XAaaaaaaBbbbbbbbbbbbbbbbbbbbbb",  // 10..40
  ])

  expect findings_of(result) == "A 0..15, B 18..40"
}

test "nor does one between two stretches with one label" {
  result = stitched([
    "AaaaaaaaaaaaaaaaaAaaaaaaaaXxAa",            // 0..30
    "          XAaaaaAaaaaaaaaaaaaaaaaaaaaaaa",  // 10..40
  ])

  expect findings_of(result) == "A 0..17, A 17..40"
}

test "nor is a window's last item reported, to save trimming a boundary, if it has the label before it" {
  result = stitched([
    "BbbbbbbbbbbbbbbAaaaaaaaaaaaaaA",            // 0..30
    "          XBbbAaaaaaaaaaaaaaaaBbbbbbbbbb",  // 10..40
  ])

  expect findings_of(result) == "B 0..15, A 15..30, B 30..40"
}

test "no end is trimmed where a whole version does as well" {
  result = stitched([
    "BbbbbbbbbbbbbbbbAaaaaaaaCccccc",            // 0..30
    "          BbbbbAaaaaaaaCcccccccccccccccc",  // 10..40
  ])

  expect findings_of(result) is "B 0..16, A 16..24, C 24..40" | "B 0..15, A 15..23, C 23..40"
}

test "a stretch that two windows saw whole is reported once, though two others saw less of it" {
  result = stitched([
    ".....Aaaaa..",           // 0..12
    "   ....Aaaaaaa.",        // 3..15
    "      .Aaaaaaa....",     // 6..18
    "         ..Aaa.......",  // 9..21
  ])

  expect findings_of(result) == "A 7..14" and result.findings[0].is_disputed
  expect text_of(result.disputed) == "5..7 9..12"
}

// The picture of a window that's too long to write out, and has one stretch.
fn lone_stretch(window: (Int, Int), stretch: (Int, Int)) -> Text {
  " ".repeat(window.0)
    .pad_end(stretch.0, '.')
    .pad_end(stretch.0 + 1, 'A')
    .pad_end(stretch.1, 'a')
    .pad_end(window.1, '.')
}

test "a long stretch is reported once, though its neighbors' versions stop short of their edges" {
  result = stitched([
    lone_stretch(window: (0, 512), stretch: (300, 511)),
    lone_stretch(window: (256, 768), stretch: (300, 700)),
    lone_stretch(window: (512, 1024), stretch: (513, 703)),
  ])

  expect findings_of(result) == "A 300..700" and result.findings[0].is_disputed
  expect text_of(result.disputed) == "511..513 700..703"
}

test "two versions of a stretch aren't both reported, even far from any edge" {
  pictures: [Str; 4] = [
    lone_stretch(window: (0, 512), stretch: (446, 449)),
    lone_stretch(window: (128, 640), stretch: (446, 449)),
    lone_stretch(window: (256, 768), stretch: (447, 451)),
    lone_stretch(window: (384, 896), stretch: (446, 447)),
  ]

  with_distrust = judged(pictures, slack: 2, distrust: Distrust { first: 8, last: 8 })
  result = each(stitched(pictures), without_doubts(with_distrust))
  expect findings_of(result) is "A 446..449" | "A 447..451" and result.findings[0].is_disputed
  expect text_of(result.disputed) == "446..451"
}

test "the last item that remains of a window isn't an extra finding beside the real one" {
  result = without_doubts(judged([
    ".......Aaa",
    "     ...Aaaaa..",
  ]))

  expect findings_of(result) is "A 7..13" | "A 8..13"
  expect text_of(result.disputed) == "7..8"
}

test "nor is a window's last item, where the next window starts" {
  result = stitched([
    "BbbbbbbbbbbbbbbbbbbA",                      // 0..20
    "          CBbbbbbbbbAaaaaaBbbb",            // 10..30
    "                    AaaaaaBbbbbbbbbbbbbb",  // 20..40
  ])

  expect findings_of(result) is "B 0..19, A 19..26, B 26..40" | "B 0..19, A 20..26, B 26..40"
  expect text_of(result.disputed) == "10..11 19..20"
}
