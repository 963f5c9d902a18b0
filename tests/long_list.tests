import stitch { Finding, Stretch, StretchWindow }

test "one stretch is rejoined through a thousand windows, which arrive last first" {
  windows = List.filled_by(1000, number => {
    StretchWindow {
      start: number * 200,
      size: 300,
      stretches: [Stretch { start: 0, end: 300, label: 1 }],
    }
  })

  size = 999 * 200 + 300
  expect stitch.stretches(size, windows.reversed()).findings
    == [Finding { start: 0, end: size, label: 1 }]
}
