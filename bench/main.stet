// Times the package on a long list. The arguments are the list's size, a window's size, and the
// distance between the starts of windows.
import random
import stitch { Distrust, Stretch, StretchWindow, Widening, Window }

// Stretches of up to eight items, as in a text full of names.
fn true_stretches(edit rng: random.Rng, size: Size) -> List<Stretch<Text>> {
  var stretches = List<Stretch<Text>>(), start = 0
  while start < size {
    end = min(start + 1 + rng.below(8), size)
    stretches.push(Stretch {
      start,
      end,
      label: if rng.below(2) == 0 { "person" } else { "place" },
    })

    start = end + rng.below(20)
  }

  stretches
}

// One stretch in ten loses its last item.
fn analyze(
  edit rng: random.Rng,
  truth: [Stretch<Text>],
  start: Int,
  end: Int,
) -> StretchWindow<Text> {
  var stretches = List<Stretch<Text>>()
  for stretch in truth[truth.partition_point(each => each.end <= start)..] {
    if stretch.start >= end { break }
    first = max(stretch.start, start) - start
    last = min(stretch.end, end) - start - Int(rng.below(10) == 0)
    if first < last {
      stretches.push(Stretch { ..stretch, start: first, end: last })
    }
  }

  StretchWindow { start, size: end - start, stretches }
}

fn main() -> u8 {
  numbers = Env.args().map(arg => arg.to_int())
  if numbers is [some(size), some(window_size), some(stride)]
      and size > 0
      and window_size > 0
      and stride > 0 {
    time_stitching(size, window_size, stride)
    return 0
  }

  Log.line("usage: bench LIST_SIZE WINDOW_SIZE STRIDE")
  2
}

fn time_stitching(size: Int, window_size: Int, stride: Int) {
  var rng = random.new(1), scores = List<Window<F64>>(), names = List<StretchWindow<Text>>()
  truth = true_stretches(edit rng, size)
  for start in 0..size by stride {
    end = min(start + window_size, size)
    scores.push(Window { start, values: List.filled_by(end - start, _ => rng.float()) })
    names.push(analyze(edit rng, truth, start, end))
  }

  before_values = Clock.monotonic()
  cells = stitch.values(size, scores, stitch.blend)
  Console.print("blended {cells.size} values in {Clock.monotonic() - before_values}")

  before_stretches = Clock.monotonic()
  findings = stitch.stretches(size, names).findings
  Console.print(
    "found {findings.size} of {truth.size} stretches in {Clock.monotonic() - before_stretches}"
  )

  distrust = Distrust { first: 4, last: 4 }
  before_judged_values = Clock.monotonic()
  overruled = stitch.values_with_distrust(size, scores, distrust, stitch.blend).overruled
  Console.print(
    "with distrust, blended and overruled {overruled.size} spans in {Clock.monotonic() - before_judged_values}"
  )

  before_judged_stretches = Clock.monotonic()
  judged = stitch.stretches_with_distrust(size, names, distrust).findings
  Console.print(
    "with distrust, found {judged.size} stretches in {Clock.monotonic() - before_judged_stretches}"
  )

  for count in [2, 1_000_000_000] {
    widening = Widening { before: count, after: count }
    before_widening = Clock.monotonic()
    widened = stitch.stretches(size, names, widening: widening).findings
    Console.print(
      "widened {widened.size} findings by {count} in {Clock.monotonic() - before_widening}"
    )
  }
}
