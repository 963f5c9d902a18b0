// Windows that differ on where a stretch starts or ends, or are wrong in their outermost item.
import stitch { Distrust, Stitched, Stretch, StretchWindow }
import ./helpers { without_doubts }
import ./plain_distrust { text_of }

fn range_of(text: Str) -> (Int, Int) {
  [start, end] = text.split_text("..").filter_map(each => each.to_int()) else panic("no range")
  (start, end)
}

// Reads a window such as "10..30: X 10..11, B 11..14". Positions count from the start of the list.
fn window_from(text: Str) -> StretchWindow<Char> {
  (place, found) = text.cut(':')
  (start, end) = range_of(place)
  stretches = (found else "").split(',').filter(each => not each.is_blank()).map(each => {
    (first, last) = range_of(each.trim()[2..])
    Stretch { start: first - start, end: last - start, label: Char(each.trim()[0]) }
  })

  StretchWindow { start, size: end - start, stretches }
}

// Stitches the windows, and checks that their order doesn't matter and that nothing is partial.
fn result_of(
  size: Size,
  texts: [Str],
  distrust: Distrust? = none,
  slack: Size = 0,
) -> Stitched<Char> {
  windows = texts.map(window_from)
  results = [windows, windows.reversed()].map(order => match distrust {
    some(counts) =>
      without_doubts(stitch.stretches_with_distrust(size, order, counts, edge_slack: slack))
    none => stitch.stretches(size, order, edge_slack: slack)
  })

  expect results[0] == results[1] and not results[0].findings.any(finding => finding.is_partial)
  results[0]
}

fn findings_of(result: Stitched<Char>) -> Text {
  result.findings.map(each => "{each.label} {each.start}..{each.end}").join(", ")
}

test "two windows' edge items don't split a stretch in the middle of a window that saw it whole" {
  result = result_of(40, [
    "0..20: B 0..15, A 15..19, X 19..20",
    "10..30: X 10..11, B 11..14, A 14..26, B 26..29, X 29..30",
    "20..40: X 20..21, A 21..25, B 25..40",
  ])

  [_, middle, _] = result.findings else panic("not three: {findings_of(result)}")
  (start, end) = (middle.start, middle.end)
  expect start is 14 | 15 and end is 25 | 26
  expect findings_of(result) == "B 0..{start}, A {start}..{end}, B {end}..40"
  expect text_of(result.disputed) == "10..11 14..15 19..21 25..26 29..30"
}

test "a stretch that both windows saw whole isn't cut in two" {
  result = result_of(40, [
    "0..30: B 0..17, A 17..23, B 23..29, X 29..30",
    "10..40: X 10..11, B 11..18, A 18..24, B 24..40",
  ])

  expect findings_of(result) is "B 0..17, A 17..23, B 24..40" | "B 0..17, A 18..24, B 24..40"
  expect text_of(result.disputed) == "10..11 17..18 23..24 29..30"
}

test "a boundary that's later in the second window doesn't hand the overlap to the first" {
  result = result_of(40, [
    "0..30: A 0..16, B 16..22, A 22..26, X 26..28, A 28..30",
    "10..40: X 10..11, A 11..17, B 17..23, A 23..40",
  ])

  expect findings_of(result) is "A 0..16, B 16..22, A 23..40" | "A 0..16, B 17..23, A 23..40"
  expect text_of(result.disputed) == "10..11 16..17 22..23 26..28"
}

test "nor does one that's earlier, and then no item is left out" {
  result = result_of(40, [
    "0..30: A 0..17, B 17..23, A 23..26, X 26..28, A 28..30",
    "10..40: X 10..11, A 11..16, B 16..22, A 22..40",
  ])

  expect findings_of(result) == "A 0..17, B 17..22, A 22..40"
}

test "nor does one that's off by more items than the first window's mistake has" {
  result = result_of(40, [
    "0..30: A 0..15, B 15..27, X 27..28, B 28..30",
    "10..40: X 10..11, A 11..18, B 18..40",
  ])

  expect findings_of(result) == "A 0..15, B 18..40"
}

test "nor does one between two stretches with one label" {
  result = result_of(40, [
    "0..30: A 0..17, A 17..26, X 26..28, A 28..30",
    "10..40: X 10..11, A 11..16, A 16..40",
  ])

  expect findings_of(result) == "A 0..17, A 17..40"
}

test "nor is a window's last item reported, to save trimming a boundary, if it has the label before it" {
  result = result_of(40, [
    "0..30: B 0..15, A 15..29, A 29..30",
    "10..40: X 10..11, B 11..14, A 14..30, B 30..40",
  ])

  expect findings_of(result) == "B 0..15, A 15..30, B 30..40"
}

test "no end is trimmed where a whole version does as well" {
  result =
    result_of(40, ["0..30: B 0..16, A 16..24, C 24..30", "10..40: B 10..15, A 15..23, C 23..40"])
  expect findings_of(result) is "B 0..16, A 16..24, C 24..40" | "B 0..15, A 15..23, C 23..40"
}

test "a stretch that two windows saw whole is reported once, though two others saw less of it" {
  result = result_of(21, ["0..12: A 5..10", "3..15: A 7..14", "6..18: A 7..14", "9..21: A 11..14"])
  expect findings_of(result) == "A 7..14" and result.findings[0].is_disputed
  expect text_of(result.disputed) == "5..7 9..12"
}

test "a long stretch is reported once, though its neighbors' versions stop short of their edges" {
  result = result_of(1024, ["0..512: A 300..511", "256..768: A 300..700", "512..1024: A 513..703"])
  expect findings_of(result) == "A 300..700" and result.findings[0].is_disputed
  expect text_of(result.disputed) == "511..513 700..703"
}

test "two versions of a stretch aren't both reported, even far from any edge" {
  (distrust, slack): (Distrust?, Size) = each((none, 0), (Distrust { first: 8, last: 8 }, 2))
  windows = [
    "0..512: A 446..449",
    "128..640: A 446..449",
    "256..768: A 447..451",
    "384..896: A 446..447",
  ]
  result = result_of(896, windows, distrust, slack)
  expect findings_of(result) is "A 446..449" | "A 447..451" and result.findings[0].is_disputed
  expect text_of(result.disputed) == "446..451"
}

test "the last item that remains of a window isn't an extra finding beside the real one" {
  result = result_of(15, ["0..10: A 7..10", "5..15: A 8..13"], Distrust { first: 2, last: 2 })
  expect findings_of(result) is "A 7..13" | "A 8..13"
  expect text_of(result.disputed) == "7..8"
}

test "nor is a window's last item, where the next window starts" {
  result = result_of(40, [
    "0..20: B 0..19, A 19..20",
    "10..30: C 10..11, B 11..20, A 20..26, B 26..30",
    "20..40: A 20..26, B 26..40",
  ])

  expect findings_of(result) is "B 0..19, A 19..26, B 26..40" | "B 0..19, A 20..26, B 26..40"
  expect text_of(result.disputed) == "10..11 19..20"
}
