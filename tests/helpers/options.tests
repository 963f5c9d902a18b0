// What a caller can choose about a call, for tests to draw at random.
import random
import stitch { Distrust, JudgedStretches, Reading, Stitched, StretchWindow, Widening }

// Rules that a caller might pass. The last changes its mind at every item, and sometimes asks for a
// label that no window gave.
pub type Rule = most_central | most_common | least_central | any_label | no_label | fickle

pub fn Rule.choose(self, readings: [Reading<Char?>]) -> Char? {
  match self {
    :most_central => stitch.most_central(readings)
    :most_common => stitch.most_common(readings)
    :least_central => readings[readings.size - 1].value
    :any_label => readings.filter_map(each => each.value).first()
    :no_label => none
    :fickle => ['A', 'B'].get(readings[0].position % 3)
  }
}

pub data Options { rule: Rule, slack: Size }

// A third of the time, these are the defaults.
pub fn random_options(edit rng: random.Rng) -> Options {
  if rng.below(3) == 0 { return Options { rule: :most_central, slack: 0 } }
  Options { rule: Rule.all[rng.below(Rule.all.size)], slack: rng.below(4) }
}

pub fn random_distrust(edit rng: random.Rng) -> Distrust {
  Distrust { first: rng.below(5), last: rng.below(5) }
}

pub fn Options.stitch(
  self,
  size: Size,
  windows: [StretchWindow<Char>],
  widening: Widening = Widening {},
) -> Stitched<Char> {
  stitch.stretches(size, windows, readings => @rule.choose(readings), @slack, widening)
}

pub fn Options.judge(
  self,
  size: Size,
  windows: [StretchWindow<Char>],
  distrust: Distrust,
  widening: Widening = Widening {},
) -> JudgedStretches<Char> {
  stitch.stretches_with_distrust(
    size,
    windows,
    distrust,
    all => @rule.choose(all),
    @slack,
    widening,
  )
}
