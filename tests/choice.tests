// Checks which stretch wins a disagreement, against a plain version that tries every way to choose
// a window for each item.
import random
import stitch { Cell, Stretch, StretchWindow }
import ./helpers { picture_of, without_doubts }
import ./plain_distrust { random_distrust }
import ./scenes {
  Options, by_item, is_cut_at_end, is_cut_at_start, label_at, random_options, random_scene,
  remaining_parts, sees, sloppy_windows, stretch_at, versions_in,
}

const size = 9

// `windows` are what remains of `wholes`, and each one's run is the index of its whole. `preferred`
// is what the rule makes of each position.
data Choices {
  windows: List<StretchWindow<Char>>,
  wholes: List<StretchWindow<Char>>,
  preferred: List<Cell<Char?>>,
  options: Options,
}

// What comes of reading one item from one window, and the next item from the same or another.
type Change = apart | joined | joined_by_a_guess | broken | forbidden

fn end_of(window: StretchWindow<Char>) -> Int { window.start + window.size }

fn finds(window: StretchWindow<Char>, label: Char, start: Int, end: Int) -> Bool {
  List.filled_by(end - start, offset => label_at(window, start + offset)).has(label)
}

fn items_of(stretch: Stretch<Char>) -> List<Int> {
  List.filled_by(stretch.end - stretch.start, offset => stretch.start + offset)
}

// What each window over the item made of it.
fn Choices.labels_at(self, position: Int) -> List<Char?> {
  @windows.filter(window => sees(window, position)).map(window => label_at(window, position))
}

fn Choices.prefers(self, label: Char?, position: Int) -> Bool {
  @preferred[position].value() is some(wish) and wish == label
}

// The item that any finding of the stretch has to have, if it's to be reported at most once.
fn Choices.anchor(self, window: StretchWindow<Char>, stretch: Stretch<Char>) -> Int? {
  versions = @windows.flat_map(other => versions_in(other, stretch))
  if is_cut_at_start(window, stretch, @options.slack)
      or is_cut_at_end(size, window, stretch, @options.slack)
      or versions.any(each => not sees(window, each.start) or not sees(window, each.end - 1))
      or @windows.any(other => versions_in(other, stretch).size > 1)
      or versions.all(each => each == stretch) {
    return none
  }

  items = items_of(stretch)
  if items.first_where(at => @labels_at(at).all(label => label == stretch.label)) is some(at) {
    return at
  }

  common = items.filter(at => versions.all(each => each.start <= at < each.end))
  if not common.is_empty() { return common[common.size / 2] }

  best = try versions.max_by(each => {
    wanted = items_of(each).filter(at => @prefers(stretch.label, at))
    unwanted = items_of(each).size - wanted.size
    (wanted.any(at => items.has(at)), wanted.size - unwanted, -each.start, -each.end)
  })

  shared = items.filter(at => best.start <= at < best.end)
  shared.min_by(at => (not @prefers(stretch.label, at), (at - shared[shared.size / 2]).abs()))
}

// Whether a stretch with the same label has all of this one, and the item too.
fn Choices.is_in_a_version(self, stretch: Stretch<Char>, position: Int) -> Bool {
  @windows.flat_map(other => versions_in(other, stretch)).any(each => {
    each.start <= min(stretch.start, position) and max(stretch.end, position + 1) <= each.end
  })
}

// The stretches that have the item in their fringe. It's then beyond a version's end, both ends
// were seen, and the version doesn't lack more than half of the stretch there.
fn Choices.fringes_at(self, position: Int) -> List<Stretch<Char>> {
  @windows.filter_map(window => {
    own = try stretch_at(window, position)
    is_fringe = @windows.any(other => versions_in(other, own).any(each => {
      is_before = position < each.start
        and each.start - own.start <= own.end - each.start
        and not is_cut_at_start(window, own, @options.slack)
        and not is_cut_at_start(other, each, @options.slack)
      is_after = each.end <= position
        and own.end - each.end <= each.end - own.start
        and not is_cut_at_end(size, window, own, @options.slack)
        and not is_cut_at_end(size, other, each, @options.slack)
      is_before or is_after
    }))

    if is_fringe { own } else { none }
  })
}

fn Choices.is_between_versions(self, position: Int) -> Bool {
  fringes = @fringes_at(position)
  fringes.any(each => each.label != fringes[0].label or [each.start, each.end - 1].has(position))
}

// An item that's left out is read from this window, which sees nothing.
const nowhere = StretchWindow<Char> { start: 0, size: 0, stretches: [] }

fn Choices.change(
  self,
  from: StretchWindow<Char>,
  to: StretchWindow<Char>,
  position: Int,
) -> Change {
  before = stretch_at(from, position - 1)
  after = stretch_at(to, position)
  goes_on = before is some(left) and stretch_at(from, position) == left
  came_before = after is some(right) and stretch_at(to, position - 1) == right
  was_cut = before is some(left) and is_cut_at_end(size, from, left, @options.slack)
  is_cut = after is some(right) and is_cut_at_start(to, right, @options.slack)
  is_one_run = before is some(left)
    and after is some(right)
    and left.label == right.label
    and (goes_on or was_cut)
    and (came_before or is_cut)
    and (goes_on or came_before or end_of(from) == to.start)
  if is_one_run and (before == after or was_cut or is_cut) {
    is_seen_across =
      @windows.any(other => sees(other, position - 1) and label_at(other, position) == after?.label)
    return if end_of(from) == to.start and is_seen_across { :joined_by_a_guess } else { :joined }
  }

  // No finding may stop or start inside a stretch with its label, and so miss its anchor.
  for other in @windows {
    across = stretch_at(other, position) else continue
    anchor = @anchor(other, across) else continue
    if before?.label == across.label and across.start < position <= anchor { return :forbidden }
    if after?.label == across.label and anchor < position { return :forbidden }
  }

  if is_one_run { return :broken }

  // An item isn't left out beside a stretch, if a version has both.
  if to == nowhere and before is some(left) and @is_in_a_version(left, position) { return :broken }
  if from == nowhere and after is some(right) and @is_in_a_version(right, position - 1) {
    return :broken
  }

  // No fragment may stop or start inside a stretch with its label, short of an end that was seen.
  for other in @windows {
    across = stretch_at(other, position) else continue
    if across.start == position { continue }
    is_end_seen = not is_cut_at_end(size, other, across, @options.slack)
    is_start_seen = not is_cut_at_start(other, across, @options.slack)
    if was_cut and is_end_seen and before?.label == across.label { return :broken }
    if is_cut and is_start_seen and after?.label == across.label { return :broken }
  }

  if goes_on and before is some(left) {
    may_trim = was_cut
      and to != nowhere
      and not sees(to, left.start)
      and not finds(to, left.label, position, left.end)
    if not may_trim { return :broken }
  }

  if came_before and after is some(right) {
    may_trim = is_cut
      and from != nowhere
      and not sees(from, right.end - 1)
      and not finds(from, right.label, right.start, position)
    if not may_trim { return :broken }
  }

  :apart
}

// A choice of windows for the items so far. `last` is the index of the latest among its options.
data Way {
  last: Int = 0,
  picture: Text = "",
  breaks: Int = 0,
  mislabeled: Int = 0,
  left_out: Int = 0,
  margins: Int = 0,
}

fn Way.faults(self) -> (Int, Int, Int, Int) { (@breaks, @mislabeled, @left_out, -@margins) }

// The windows that an item may be read from.
fn Choices.options_at(self, position: Int) -> List<StretchWindow<Char>> {
  var options = @windows.filter(window => sees(window, position))
  labels = @labels_at(position)
  if labels.is_empty() or (not labels.has(none) and labels.any(label => label != labels[0])) {
    options.push(nowhere)
  }

  options
}

// What it adds to a way, to read an item from one window after the one before from another.
fn Choices.step(self, from: StretchWindow<Char>, to: StretchWindow<Char>, position: Int) -> Way? {
  change = @change(from, to, position)
  if change is :forbidden { return none }

  label = label_at(to, position)
  letter = label else '.'
  is_left_out = to == nowhere and @preferred[position] is not :uncovered
  whole = @wholes.get(to.run) else nowhere
  Way {
    picture: "{if change is :joined | :joined_by_a_guess { letter.lower_ascii() } else { letter }}",
    breaks: Int(change is :broken | :joined_by_a_guess)
      + Int(is_left_out and not @is_between_versions(position)),
    left_out: Int(is_left_out),
    mislabeled: Int(to == nowhere or not @prefers(label, position)),
    margins: if to == nowhere {
      0
    } else {
      min(position - whole.start, end_of(whole) - 1 - position)
    },
  }
}

// The findings of all the ways that tie for best.
fn Choices.best_pictures(self) -> List<Text> {
  var ways: List<Way> = [Way {}]
  for position in 0..size {
    steps = @options_at(position - 1)
      .map(from => { @options_at(position).map(to => @step(from, to, position)) })

    var next = List<Way>()
    for way in ways {
      for last, option in steps[way.last] {
        step = option else continue
        next.push(Way {
          last,
          picture: way.picture + step.picture,
          breaks: way.breaks + step.breaks,
          mislabeled: way.mislabeled + step.mislabeled,
          left_out: way.left_out + step.left_out,
          margins: way.margins + step.margins,
        })
      }
    }

    ways = next
  }

  least = ways.map(way => way.faults()).min()
  ways.filter(way => way.faults() == least).map(way => way.picture)
}

// Up to three windows.
fn few_windows(edit rng: random.Rng) -> List<StretchWindow<Char>> {
  windows = if rng.below(3) == 0 {
    sloppy_windows(edit rng, size)
  } else {
    random_scene(edit rng, size, 80).windows
  }

  windows.first_items(3).list()
}

test "the findings break the fewest stretches, then follow the rule, then keep most central" (
  seed: u64,
) {
  set_time_limit(120s)
  var rng = random.new(seed)
  for _ in 0..150 {
    windows = few_windows(edit rng)
    options = random_options(edit rng)
    preferred = stitch.values(size, windows.map(by_item), all => options.rule.choose(all))
    expect Choices { windows, wholes: windows, preferred, options }.best_pictures()
      .has(picture_of(size, options.stitch(size, windows)))
  }
}

test "with distrust, the same choice is made among what remains, by the real margins" (seed: u64) {
  set_time_limit(120s)
  var rng = random.new(seed)
  for _ in 0..150 {
    wholes = few_windows(edit rng)
    options = random_options(edit rng)
    distrust = random_distrust(edit rng)
    windows = remaining_parts(size, wholes, distrust)
    by_items = wholes.map(by_item)
    preferred =
      stitch.values_with_distrust(size, by_items, distrust, all => options.rule.choose(all)).cells
    expect Choices { windows, wholes, preferred, options }.best_pictures()
      .has(picture_of(size, without_doubts(options.judge(size, wholes, distrust))))
  }
}
