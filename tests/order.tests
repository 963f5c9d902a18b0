// Neither the order of the windows nor a repeat changes the stretches that come back.
import random
import stitch { StretchWindow }
import ./helpers/options { random_distrust, random_options }
import ./helpers/pictures { picture_of, window_of }
import ./helpers/scenes { random_scene, shuffled_with_repeats }

const scenes_per_seed = 120
const size = 24

test "stretches may come in any order, and a repeat counts once" {
  window = window_of("Aa.Bb")
  shuffled = StretchWindow { ..window, stretches: window.stretches.reversed() + window.stretches }
  expect picture_of(5, stitch.stretches(5, [shuffled, window])) == "Aa.Bb"
}

test "the order of the windows doesn't matter, and nor do repeats" (seed: u64) {
  var rng = random.new(seed)
  for _ in 0..scenes_per_seed {
    windows = random_scene(edit rng, size, 60).windows
    shuffled = shuffled_with_repeats(edit rng, windows)
    expect stitch.stretches(size, shuffled) == stitch.stretches(size, windows)
    voted = stitch.stretches(size, windows, stitch.most_common)
    expect stitch.stretches(size, shuffled, stitch.most_common) == voted
    options = random_options(edit rng)
    expect options.stitch(size, shuffled) == options.stitch(size, windows)
  }
}

test "with distrust, the order of the windows doesn't matter, and nor do repeats" (seed: u64) {
  var rng = random.new(seed)
  for _ in 0..scenes_per_seed / 4 {
    windows = random_scene(edit rng, size, 60).windows
    var shuffled = shuffled_with_repeats(edit rng, windows)
    for edit window in shuffled { rng.shuffle(edit window.stretches) }
    options = random_options(edit rng)
    distrust = random_distrust(edit rng)
    expect options.judge(size, shuffled, distrust) == options.judge(size, windows, distrust)
  }
}
