import random
import stitch { Distrust, Problem, Stretch, StretchWindow }
import ./helpers/options { random_distrust }

const size = 5

// Usually inside `0..items`, but now and then empty, backward or a little outside.
fn random_range(edit rng: random.Rng, items: Int) -> (Int, Int) {
  if items <= 0 or rng.below(12) == 0 { return (rng.below(size + 2) - 1, rng.below(size + 2)) }
  start = rng.below(items)
  (start, start + 1 + rng.below(items - start))
}

// Many of the windows share a place, so that they repeat or conflict.
fn random_windows(edit rng: random.Rng) -> List<StretchWindow<Int>> {
  var windows = List<StretchWindow<Int>>(), place = (0, size)
  for _ in 0..1 + rng.below(3) {
    if rng.below(3) == 0 { place = random_range(edit rng, size) }
    var stretches = List<Stretch<Int>>()
    for _ in 0..rng.below(3) {
      (start, end) = random_range(edit rng, place.1 - place.0)
      stretches.push(Stretch { start, end, label: rng.below(2) })
    }

    run = Int(rng.below(4) == 0)
    windows.push(StretchWindow { start: place.0, size: place.1 - place.0, stretches, run })
  }

  windows
}

// Every problem that the windows have, any of which may be the one that's reported.
fn problems_of(windows: [StretchWindow<Int>]) -> List<Problem> {
  var problems = List<Problem>()
  for index, window in windows {
    if not (0 <= window.start <= window.start + window.size <= size) {
      problems.push(:window_outside_list(index))
    }

    for at, stretch in window.stretches {
      if stretch.start >= stretch.end { problems.push(:empty_stretch(index, at)) }
      if stretch.start < 0 or stretch.end > window.size {
        problems.push(:stretch_outside_window(index, at))
      }

      for other_at, other in window.stretches {
        if other != stretch and max(stretch.start, other.start) < min(stretch.end, other.end) {
          problems.push(:overlapping_stretches(index, at, other_at))
        }
      }
    }

    for other_index, other in windows {
      if (window.start, window.size, window.run) == (other.start, other.size, other.run)
          and Set.of(window.stretches) != Set.of(other.stretches) {
        problems.push(:conflicting_windows(index, other_index))
      }
    }
  }

  problems
}

fn refusal_of(windows: [StretchWindow<Int>]) -> Problem? {
  _ = stitch.stretches(size, windows) catch problem { return problem }
  none
}

test "stretches are refused just when there's a problem, and it's named" (seed: u64) {
  var rng = random.new(seed)
  for _ in 0..100 {
    windows = random_windows(edit rng)
    problems = problems_of(windows)
    expect if refusal_of(windows) is some(named) {
      problems.has(named)
    } else {
      problems.is_empty()
    }
  }
}

fn refusal_with(distrust: Distrust, windows: [StretchWindow<Int>]) -> Problem? {
  _ = stitch.stretches_with_distrust(size, windows, distrust) catch problem { return problem }
  none
}

test "distrust doesn't change what's refused, or why" (seed: u64) {
  var rng = random.new(seed)
  for _ in 0..100 {
    windows = random_windows(edit rng)
    expect refusal_with(random_distrust(edit rng), windows) == refusal_of(windows)
  }
}
