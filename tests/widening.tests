import stitch { Distrust, Finding, JudgedFinding, JudgedStretches, Stitched, Widening }
import ./helpers { picture_of, size_of, windows_of }
import ./plain_distrust { text_of }

fn widened(size: Size, pictures: [Str], before: Size, after: Size) -> Stitched<Char> {
  stitch.stretches(size, windows_of(pictures), widening: Widening { before, after })
}

// Widens the findings of pictures of windows, and draws them.
fn drawn(pictures: [Str], before: Size, after: Size) -> Text {
  picture_of(size_of(pictures), widened(size_of(pictures), pictures, before, after))
}

test "a finding's start moves back by the first number, and its end forward by the second" {
  pictures = ["....Aaa......Bb....."]
  expect widened(20, pictures, 2, 1).findings
    == [Finding { start: 2, end: 8, label: 'A' }, Finding { start: 11, end: 16, label: 'B' }]
  expect widened(20, pictures, 0, 0).findings
    == [Finding { start: 4, end: 7, label: 'A' }, Finding { start: 13, end: 15, label: 'B' }]
}

test "widening stops at the ends of the list, however large the numbers" {
  count = each(3, 1_000_000_000, 1 << 56)
  expect widened(10, [".Aaaaaaa.."], count, count).findings
    == [Finding { start: 0, end: 10, label: 'A' }]
}

test "widening stops at a position that no window saw, and doesn't jump over it" {
  stitched = widened(20, ["  .Aaaaaa.", "           ........."], 4, 4)
  expect stitched.findings == [Finding { start: 2, end: 10, label: 'A' }]
  expect text_of(stitched.uncovered) == "0..2 10..11"
}

test "fragments are joined first, and then widened" {
  stitched = widened(20, ["......Aaaa", "        Aaaa......"], 1, 2)
  expect stitched.findings == [Finding { start: 5, end: 14, label: 'A' }]
  expect text_of(stitched.uncovered) == "18..20"
}

test "a partial finding is still partial" {
  stitched = widened(20, [".......Aaa"], 2, 2)
  expect stitched.findings == [Finding { start: 5, end: 10, label: 'A', is_partial: true }]
  expect text_of(stitched.uncovered) == "10..20"
}

test "a finding isn't disputed for growing over a disputed position" {
  stitched = widened(16, [".....Aa.....", "    .AaB........"], 0, 2)
  expect stitched.findings == [Finding { start: 5, end: 9, label: 'A' }]
  expect text_of(stitched.disputed) == "7..8"
}

test "an item that two findings reach goes to the nearer, or in a tie to the earlier" {
  expect drawn(["..Aaa...Bb..."], 2, 2) == "AaaaaaaBbbbb."
  expect drawn(["A....B"], 3, 3) == "AaaBbb"
}

test "an item that only one finding reaches goes to it, even if another is nearer" {
  expect drawn(["A......B"], 1, 9) == "AaaaaaBb"
  expect drawn(["A......B"], 9, 1) == "AaBbbbbb"
  expect drawn(["A......B"], 0, 9) == "AaaaaaaB"
}

test "findings that meet keep their own items, and stay apart even if they have one label" {
  expect drawn(["..AaBA..A.."], 9, 9) == "AaaaBAaAaaa"
}

// Two items are distrusted at each end of a window.
fn judged(size: Size, pictures: [Str], before: Size, after: Size) -> JudgedStretches<Char> {
  stitch.stretches_with_distrust(
    size,
    windows_of(pictures),
    Distrust { first: 2, last: 2 },
    widening: Widening { before, after },
  )
}

test "a finding isn't doubtful for growing over a doubtful position" {
  found = judged(20, ["....Bbb...", "         ........."], 1, 3)
  expect found.findings == [JudgedFinding { start: 3, end: 10, label: 'B' }]
  expect (text_of(found.doubtful), text_of(found.uncovered)) == ("8..11 16..18", "18..20")
  expect found.disputed.is_empty() and found.overruled.is_empty()
}

test "widening leaves what's overruled alone" {
  found = judged(24, ["..AaaaaaaaaaaaaB", "        BAaaaaaaaaaaaa.."], 1, 1)
  expect found.findings == [JudgedFinding { start: 1, end: 23, label: 'A' }]
  expect text_of(found.overruled) == "8..9 15..16"
  expect found.disputed.is_empty() and found.doubtful.is_empty() and found.uncovered.is_empty()
}
