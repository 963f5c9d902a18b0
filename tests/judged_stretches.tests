import stitch { Distrust, JudgedFinding, JudgedStretches, Place, Stretch }
import ./helpers/pictures { judged, stitched, text_of, two_and_two, window_of }

// The disputed, doubtful, overruled and uncovered positions.
fn marks_of(result: JudgedStretches<Char>) -> [Text; 4] {
  [
    text_of(result.disputed),
    text_of(result.doubtful),
    text_of(result.overruled),
    text_of(result.uncovered),
  ]
}

test "a long stretch comes back whole, though each window mislabeled an item at its edge" {
  pictures = ["..AaaaaaaaaaaaaB", "        BAaaaaaaaaaaaa.."]

  expect judged(pictures).findings == [JudgedFinding { start: 2, end: 22, label: 'A' }]
  expect marks_of(judged(pictures)) == ["", "", "8..9 15..16", ""]
  expect stitched(pictures).findings.map(each => (each.start, each.end)) == [(2, 12), (12, 22)]
}

test "a finding is doubtful if one of its positions is" {
  result = judged(["..Bb..Aaaa", "         Aaa......"], size: 20)
  expect result.findings == [
    JudgedFinding { start: 2, end: 4, label: 'B' },
    JudgedFinding { start: 6, end: 12, label: 'A', is_doubtful: true },
  ]

  expect marks_of(result) == ["", "8..11 16..18", "", "18..20"]
}

test "slack counts from the items that are set aside" {
  pictures = ["..Aaaaaaaaaaa...", "        ...Aaaaaaaaaaa.."]

  result = judged(pictures, slack: 1)
  expect result.findings == [JudgedFinding { start: 2, end: 22, label: 'A', is_disputed: true }]
  expect marks_of(result) == ["10..11 13..14", "", "8..10 14..16", ""]
}

test "a finding may be both disputed and doubtful" {
  result = judged(["...Aaa", "     ......"])
  expect result.findings.map(each => (each.is_disputed, each.is_doubtful)) == [(true, true)]
}

test "a stretch that reaches items that are set aside is cut off, even if it ends there" {
  result = judged(["..Aaaa..", "    ........"])
  expect result.findings == [JudgedFinding { start: 2, end: 6, label: 'A', is_partial: true }]
  expect marks_of(result) == ["", "", "4..6", ""]
}

test "a window keeps its doubtful items, beyond some that are set aside" {
  result = judged([".AaaaBAa", "    AaaaBb"], size: 11, distrust: Distrust { last: 4 })
  expect marks_of(result) == ["", "6..10", "5..6", "10..11"]
  expect result.findings[0] == JudgedFinding { start: 1, end: 8, label: 'A', is_doubtful: true }
}

test "a split that only a distrusted reading made is overruled" {
  result = judged(["..AaaaaA", "   Aaaaaaa.."])
  expect result.findings == [JudgedFinding { start: 2, end: 10, label: 'A' }]
  expect marks_of(result) == ["", "", "7..8", ""]
}

// README.md gives this as a limit.
test "neighbors with one label are joined, where what remains of their windows only touches" {
  result = judged([".....AaaAa", "      AaAaa....."])
  expect result.findings == [JudgedFinding { start: 5, end: 11, label: 'A' }]
  expect marks_of(result) == ["", "", "", ""]
}

data Given { readings: List<(Place, Int)> }

test "a rule's readings have the windows, margins and order of the real edges" {
  windows = [window_of("..........", 7), window_of("    ............", 3)]
  expect stitch.stretches_with_distrust(16, windows, Distrust { first: 3 }, readings => {
    if readings.size < 2 { return none }
    fail Given { readings: readings.map(each => (each.window, each.margin())) }
  }) fails Given {
    readings: [(Place { start: 4, end: 16, run: 3 }, 3), (Place { start: 0, end: 10, run: 7 }, 2)],
  }
}

test "a window of stretches is refused even if the trouble is in items that would be set aside" {
  var windows = [window_of("..AaaaaB"), window_of("   Aaaaaaa..")].list()
  expect stitch.stretches_with_distrust(
    12,
    windows + [window_of("..AaaaaC")],
    two_and_two,
  ) fails :conflicting_windows(0, 2)

  windows[0].stretches.push(Stretch { start: 7, end: 8, label: 'C' })
  expect stitch.stretches_with_distrust(12, windows, two_and_two) fails :overlapping_stretches(
    0,
    1,
    2,
  )
}
