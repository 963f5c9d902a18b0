// A pattern has to list every field, and a match every case. So this stops compiling if a type that
// callers already take apart is given another.
import stitch { Cell, Finding, Place, Problem, Reading, Stitched, StretchWindow, Window }
import ./helpers/pictures { window_of }

fn window_at_fault(problem: Problem) -> Int {
  match problem {
    :window_outside_list(window) | :conflicting_windows(window, _) => window
    :stretch_outside_window(window, _) | :empty_stretch(window, _) => window
    :overlapping_stretches(window, _, _) => window
  }
}

fn is_agreed(cell: Cell<Int>) -> Bool {
  match cell {
    :agreed(_) => true
    :disputed(_) | :uncovered => false
  }
}

test "a caller can take results apart by all of their fields and cases" {
  Stitched { findings, disputed, uncovered } = stitch.stretches(3, [window_of(".Aa")])
  Finding { start, end, label, is_disputed, is_partial } = findings[0]
  expect (start, end, label, is_disputed, is_partial) == (1, 3, 'A', false, false)
  expect disputed.is_empty() and uncovered.is_empty()

  cells = stitch.values(1, [Window { start: 0, values: [5] }], readings => {
    Reading { value, position: _, window: Place { start: _, end: _, run } } = readings[0]
    value + run
  })

  expect is_agreed(cells[0]) and window_at_fault(:window_outside_list(2)) == 2
}

fn count_findings(
  stitcher: fn(Size, [StretchWindow<Char>]) -> Stitched<Char> fails Problem,
) -> Int {
  stitcher(3, [window_of("A.B")]).findings.size
}

test "a caller can pass `stretches` by its name, as a function of a size and windows" {
  expect count_findings(stitch.stretches) == 2
}
