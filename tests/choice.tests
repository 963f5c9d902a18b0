// Checks which stretch wins a disagreement, against a plain version that tries every way to choose
// a window for each item.
import random
import stitch { Cell, Stretch, StretchWindow }
import ./helpers/options { Options, random_distrust, random_options }
import ./helpers/pictures { picture_of, without_doubts }
import ./helpers/plain_distrust { remaining_parts }
import ./helpers/plain_windows {
  by_item, is_cut_at_end, is_cut_at_start, is_seam, label_at, sees, splits_at, stretch_at,
  versions_in,
}
import ./helpers/scenes { random_scene, sloppy_windows }

const size = 9

// `windows` are what remains of `wholes`, and each one's run is the index of its whole. `preferred`
// is what the rule makes of each position.
data Choices {
  windows: List<StretchWindow<Char>>,
  wholes: List<StretchWindow<Char>>,
  preferred: List<Cell<Char?>>,
  options: Options,
}

// What comes of reading one item from one window, and the next item from the same or another.
type Change = apart | joined | joined_by_a_guess | broken | forbidden

fn end_of(window: StretchWindow<Char>) -> Int { window.start + window.size }

fn margin_of(window: StretchWindow<Char>, position: Int) -> Int {
  min(position - window.start, end_of(window) - 1 - position)
}

fn finds(window: StretchWindow<Char>, label: Char, start: Int, end: Int) -> Bool {
  List.filled_by(end - start, offset => label_at(window, start + offset)).has(label)
}

fn items_of(stretch: Stretch<Char>) -> List<Int> {
  List.filled_by(stretch.end - stretch.start, offset => stretch.start + offset)
}

// What each window over the item made of it.
fn Choices.labels_at(self, position: Int) -> List<Char?> {
  @windows.filter(window => sees(window, position)).map(window => label_at(window, position))
}

fn Choices.is_seam(self, position: Int, label: Char) -> Bool {
  is_seam(size, @windows, @options.slack, position, label)
}

fn Choices.prefers(self, label: Char?, position: Int) -> Bool {
  @preferred[position].value() is some(preferred) and preferred == label
}

// The item that any finding of the stretch has to have, if it's to be reported at most once.
fn Choices.anchor(self, window: StretchWindow<Char>, stretch: Stretch<Char>) -> Int? {
  versions = @windows.flat_map(other => versions_in(other, stretch))
  if is_cut_at_start(window, stretch, @options.slack)
      or is_cut_at_end(size, window, stretch, @options.slack)
      or versions.any(each => not sees(window, each.start) or not sees(window, each.end - 1))
      or @windows.any(other => versions_in(other, stretch).size > 1)
      or versions.all(each => each == stretch) {
    return none
  }

  items = items_of(stretch)
  if items.first_where(at => @labels_at(at).all(label => label == stretch.label)) is some(at) {
    return at
  }

  common = items.filter(at => versions.all(each => each.start <= at < each.end))
  if not common.is_empty() { return common[common.size / 2] }

  best = try versions.max_by(each => {
    preferred_items = items_of(each).filter(at => @prefers(stretch.label, at))
    other_items = items_of(each).size - preferred_items.size
    (
      preferred_items.any(at => items.has(at)),
      preferred_items.size - other_items,
      -each.start,
      -each.end,
    )
  })

  shared = items.filter(at => best.start <= at < best.end)
  shared.min_by(at => (not @prefers(stretch.label, at), (at - shared[shared.size / 2]).abs()))
}

// Whether a stretch with the same label has the item beside this one, and all of it too, but for a
// far end that's cut off. It also counts if most of it lies beyond this one.
fn Choices.is_in_a_version(
  self,
  window: StretchWindow<Char>,
  own: Stretch<Char>,
  position: Int,
) -> Bool {
  @windows.flat_map(other => versions_in(other, own)).any(each => {
    has_all = (each.start <= own.start or is_cut_at_start(window, own, @options.slack))
      and (own.end <= each.end or is_cut_at_end(size, window, own, @options.slack))
    beyond = if position < own.start { own.start - each.start } else { each.end - own.end }
    each.start <= position < each.end and (has_all or 2 * beyond > each.end - each.start)
  })
}

// How many of the stretch's first items are its fringe, and how many of its last. They're beyond a
// version's end, where both ends were seen, and are no more than half of the stretch.
// The version's window has no more of the stretch there, unless it's a neighbor that reaches in.
fn Choices.fringe(self, window: StretchWindow<Char>, own: Stretch<Char>) -> (Int, Int) {
  var first = 0, last = 0
  half = items_of(own).size / 2
  for other in @windows {
    for each in versions_in(other, own) {
      if each.start - own.start <= half
          and (not finds(other, own.label, own.start, max(own.start, each.start))
            or (each.start - own.start < half
              and stretch_at(other, each.start - 1) is some(previous)
              and previous.start < own.start))
          and not is_cut_at_start(window, own, @options.slack)
          and not is_cut_at_start(other, each, @options.slack) {
        first = max(first, each.start - own.start)
      }

      if own.end - each.end <= half
          and (not finds(other, own.label, min(each.end, own.end), own.end)
            or (own.end - each.end < half
              and stretch_at(other, each.end) is some(next)
              and own.end < next.end))
          and not is_cut_at_end(size, window, own, @options.slack)
          and not is_cut_at_end(size, other, each, @options.slack) {
        last = max(last, own.end - each.end)
      }
    }
  }

  (first, last)
}

fn Choices.is_between_labels(self, position: Int) -> Bool {
  labels = @labels_at(position)
  not labels.has(none) and labels.any(label => label != labels[0])
}

// The stretches that have the item in their fringe, if it's between labels.
fn Choices.fringes_at(self, position: Int) -> List<Stretch<Char>> {
  if not @is_between_labels(position) { return [] }
  @windows.filter_map(window => {
    own = try stretch_at(window, position)
    (first, last) = @fringe(window, own)
    if own.start + first <= position < own.end - last { none } else { own }
  })
}

// How many items the stretch before the position would lose of its fringe, if it stopped there for
// another stretch, and how many that one would lose.
fn Choices.fringes_lost(
  self,
  from: StretchWindow<Char>,
  to: StretchWindow<Char>,
  position: Int,
) -> (Int, Int) {
  left = stretch_at(from, position - 1) else return (0, 0)
  right = stretch_at(to, position) else return (0, 0)
  (after, before) = (left.end - position, position - right.start)
  may_trim_left = left.label != right.label or splits_at(from, left.end)
  may_trim_right = left.label != right.label or splits_at(to, right.start)
  (
    if may_trim_left and after <= @fringe(from, left).1 { after } else { 0 },
    if may_trim_right and before <= @fringe(to, right).0 { before } else { 0 },
  )
}

fn Choices.is_between_versions(self, position: Int) -> Bool {
  fringes = @fringes_at(position)
  fringes.any(each => each.label != fringes[0].label or [each.start, each.end - 1].has(position))
}

// An item that's left out is read from this window, which sees nothing.
const nowhere = StretchWindow<Char> { start: 0, size: 0, stretches: [] }

fn Choices.change(
  self,
  from: StretchWindow<Char>,
  to: StretchWindow<Char>,
  position: Int,
) -> Change {
  before = stretch_at(from, position - 1)
  after = stretch_at(to, position)
  goes_on = before is some(left) and stretch_at(from, position) == left
  came_before = after is some(right) and stretch_at(to, position - 1) == right
  was_cut = before is some(left) and is_cut_at_end(size, from, left, @options.slack)
  is_cut = after is some(right) and is_cut_at_start(to, right, @options.slack)
  is_at_seam =
    after is some(right) and before?.label == right.label and @is_seam(position, right.label)
  is_one_run = before is some(left)
    and after is some(right)
    and left.label == right.label
    and (goes_on or was_cut)
    and (came_before or is_cut)
    and (goes_on or came_before or end_of(from) == to.start)
  is_joined_at_seam = is_at_seam and not goes_on and not came_before and (was_cut or is_cut)
  if is_joined_at_seam or (is_one_run and (before == after or was_cut or is_cut)) {
    is_seen_across =
      @windows.any(other => sees(other, position - 1) and label_at(other, position) == after?.label)
    return if end_of(from) == to.start and is_seen_across { :joined_by_a_guess } else { :joined }
  }

  if is_at_seam { return :forbidden }

  // No finding may stop or start inside a stretch with its label, and so miss its anchor.
  for other in @windows {
    across = stretch_at(other, position) else continue
    anchor = @anchor(other, across) else continue
    if before?.label == across.label and across.start < position <= anchor { return :forbidden }
    if after?.label == across.label and anchor < position { return :forbidden }
  }

  if is_one_run { return :broken }

  // Two findings don't meet inside a stretch with their label, unless one's window saw two there.
  if before is some(left)
      and after is some(right)
      and left.label == right.label
      and not splits_at(from, left.end)
      and not splits_at(to, right.start)
      and @windows.any(other => {
        across = stretch_at(other, position) else return false
        across.start < position
          and across.label == left.label
          and not (is_cut_at_start(other, across, @options.slack)
            and is_cut_at_end(size, other, across, @options.slack))
      }) {
    return :broken
  }

  // An item isn't left out beside a stretch, if a version has both.
  if to == nowhere and before is some(left) and @is_in_a_version(from, left, position) {
    return :broken
  }

  if from == nowhere and after is some(right) and @is_in_a_version(to, right, position - 1) {
    return :broken
  }

  // No fragment may stop or start inside a stretch with its label, short of an end that was seen.
  for other in @windows {
    across = stretch_at(other, position) else continue
    if across.start == position { continue }
    is_end_seen = not is_cut_at_end(size, other, across, @options.slack)
    is_start_seen = not is_cut_at_start(other, across, @options.slack)
    if was_cut and is_end_seen and before?.label == across.label { return :broken }
    if is_cut and is_start_seen and after?.label == across.label { return :broken }
  }

  (lost_end, lost_start) = @fringes_lost(from, to, position)
  if goes_on and lost_end == 0 and before is some(left) {
    may_trim = was_cut
      and to != nowhere
      and not @is_seam(left.end, left.label)
      and not sees(to, left.start)
      and not finds(to, left.label, position, left.end)
    if not may_trim { return :broken }
  }

  if came_before and lost_start == 0 and after is some(right) {
    may_trim = is_cut
      and from != nowhere
      and not @is_seam(right.start, right.label)
      and not sees(from, right.end - 1)
      and not finds(from, right.label, right.start, position)
    if not may_trim { return :broken }
  }

  :apart
}

// A choice of windows for the items so far. `last` is the index of the latest among its options.
data Way {
  last: Int = 0,
  picture: Text = "",
  breaks: Int = 0,
  mislabeled: Int = 0,
  misplaced: Int = 0,
  left_out: Int = 0,
  trimmed: Int = 0,
  margins: Int = 0,
}

fn Way.faults(self) -> List<Int> {
  [@breaks, @mislabeled, @misplaced, @left_out, @trimmed, -@margins]
}

// The windows that an item may be read from.
fn Choices.options_at(self, position: Int) -> List<StretchWindow<Char>> {
  var options = @windows.filter(window => sees(window, position))
  if options.is_empty() or @is_between_labels(position) { options.push(nowhere) }
  options
}

// Whether reading the item from the window mislabels it, and whether it only misplaces a boundary.
fn Choices.mistakes(self, window: StretchWindow<Char>, position: Int) -> (Int, Int) {
  label = label_at(window, position)
  if window == nowhere or not @prefers(label, position) {
    fringes = @fringes_at(position)
    is_at_boundary = fringes.any(each => @prefers(each.label, position))
      and (window == nowhere or fringes.any(each => each.label == label))
    return (Int(not is_at_boundary), Int(is_at_boundary))
  }

  // It's also a mistake to split off a fragment, if the most central window with its label doesn't.
  central = @windows.filter(other => label_at(other, position) == label).min_by(other => {
    whole = @wholes[other.run]
    (-margin_of(whole, position), -whole.size, whole.start, whole.run)
  }) else return (0, 0)

  across = stretch_at(central, position) else return (0, 0)
  (first, last) = @fringe(central, across)
  is_split_off = splits_at(window, position)
    and (stretch_at(window, position) is some(own)
        and is_cut_at_end(size, window, own, @options.slack)
      or stretch_at(window, position - 1) is some(own)
        and is_cut_at_start(window, own, @options.slack))
  (Int(is_split_off and across.start + first < position < across.end - last), 0)
}

// What it adds to a way, to read an item from one window after the one before from another.
fn Choices.step(self, from: StretchWindow<Char>, to: StretchWindow<Char>, position: Int) -> Way? {
  change = @change(from, to, position)
  if change is :forbidden { return none }

  label = label_at(to, position)
  letter = label else '.'
  is_left_out = to == nowhere and @preferred[position] is not :uncovered
  whole = @wholes.get(to.run) else nowhere
  breaks = Int(change is :broken | :joined_by_a_guess)
  (lost_end, lost_start) = @fringes_lost(from, to, position)
  trimmed = if change is :apart { lost_end + lost_start } else { 0 }
  (mislabeled, misplaced) = @mistakes(to, position)
  Way {
    picture: "{if change is :joined | :joined_by_a_guess { letter.lower_ascii() } else { letter }}",
    breaks: breaks + Int(is_left_out and not @is_between_versions(position)),
    left_out: Int(is_left_out),
    mislabeled,
    misplaced: misplaced + trimmed,
    trimmed,
    margins: if to == nowhere { 0 } else { margin_of(whole, position) },
  }
}

// The findings of all the ways that tie for best.
fn Choices.best_pictures(self) -> List<Text> {
  var ways: List<Way> = [Way {}]
  for position in 0..size {
    steps = @options_at(position - 1)
      .map(from => { @options_at(position).map(to => @step(from, to, position)) })

    var next = List<Way>()
    for way in ways {
      for last, option in steps[way.last] {
        step = option else continue
        next.push(Way {
          last,
          picture: way.picture + step.picture,
          breaks: way.breaks + step.breaks,
          mislabeled: way.mislabeled + step.mislabeled,
          misplaced: way.misplaced + step.misplaced,
          left_out: way.left_out + step.left_out,
          trimmed: way.trimmed + step.trimmed,
          margins: way.margins + step.margins,
        })
      }
    }

    ways = next
  }

  least = ways.map(way => way.faults()).min()
  ways.filter(way => way.faults() == least).map(way => way.picture)
}

// Up to three windows.
fn few_windows(edit rng: random.Rng) -> List<StretchWindow<Char>> {
  windows = if rng.below(3) == 0 {
    sloppy_windows(edit rng, size)
  } else {
    random_scene(edit rng, size, 80).windows
  }

  windows.first_items(3).list()
}

test "the findings break the fewest stretches, then follow the rule, then keep most central" (
  seed: u64,
) {
  set_time_limit(120s)
  var rng = random.new(seed)
  for _ in 0..150 {
    windows = few_windows(edit rng)
    options = random_options(edit rng)
    preferred = stitch.values(size, windows.map(by_item), all => options.rule.choose(all))
    expect Choices { windows, wholes: windows, preferred, options }.best_pictures()
      .has(picture_of(size, options.stitch(size, windows)))
  }
}

test "with distrust, the same choice is made among what remains, by the real margins" (seed: u64) {
  set_time_limit(120s)
  var rng = random.new(seed)
  for _ in 0..150 {
    wholes = few_windows(edit rng)
    options = random_options(edit rng)
    distrust = random_distrust(edit rng)
    windows = remaining_parts(size, wholes, distrust)
    by_items = wholes.map(by_item)
    preferred =
      stitch.values_with_distrust(size, by_items, distrust, all => options.rule.choose(all)).cells
    expect Choices { windows, wholes, preferred, options }.best_pictures()
      .has(picture_of(size, without_doubts(options.judge(size, wholes, distrust))))
  }
}
