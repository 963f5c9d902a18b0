// Lists that are long enough to show a slow path.
import stitch { Finding, Stretch, StretchWindow, Widening }

test "one stretch is rejoined through a thousand windows, which arrive last first" {
  windows = List.filled_by(1000, number => {
    StretchWindow {
      start: number * 200,
      size: 300,
      stretches: [Stretch { start: 0, end: 300, label: 1 }],
    }
  })

  size = 999 * 200 + 300
  expect stitch.stretches(size, windows.reversed()).findings
    == [Finding { start: 0, end: size, label: 1 }]
}

test "many findings are widened by a billion, each up to the gaps beside its window" {
  windows = List.filled_by(20_000, number => {
    StretchWindow {
      start: number * 6,
      size: 5,
      stretches: [Stretch { start: 2, end: 3, label: 1 }],
    }
  })

  widening = Widening { before: 1_000_000_000, after: 1_000_000_000 }
  expect stitch.stretches(20_000 * 6, windows, widening: widening).findings
    == windows.map(window => Finding { start: window.start, end: window.start + 5, label: 1 })
}
