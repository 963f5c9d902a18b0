// Checks which stretch wins a disagreement, against a plain version that tries every way to choose
// a window for each item.
import random
import stitch { Cell, StretchWindow }
import ./helpers { picture_of, without_doubts }
import ./plain_distrust { random_distrust }
import ./scenes {
  Options, by_item, is_cut_at_end, is_cut_at_start, label_at, random_options, random_scene,
  remaining_parts, sees, stretch_at,
}

const size = 9

// `windows` are what remains of `wholes`, and each one's run is the index of its whole. `preferred`
// is what the rule makes of each position.
data Choices {
  windows: List<StretchWindow<Char>>,
  wholes: List<StretchWindow<Char>>,
  preferred: List<Cell<Char?>>,
  options: Options,
}

// What comes of reading one item from one window, and the next item from the same or another.
type Change = apart | joined | joined_by_a_guess | broken

fn end_of(window: StretchWindow<Char>) -> Int { window.start + window.size }

fn finds(window: StretchWindow<Char>, label: Char, start: Int, end: Int) -> Bool {
  List.filled_by(end - start, offset => label_at(window, start + offset)).has(label)
}

fn Choices.change(
  self,
  from: StretchWindow<Char>,
  to: StretchWindow<Char>,
  position: Int,
) -> Change {
  before = stretch_at(from, position - 1)
  after = stretch_at(to, position)
  goes_on = before is some(left) and stretch_at(from, position) == left
  came_before = after is some(right) and stretch_at(to, position - 1) == right
  was_cut = before is some(left) and is_cut_at_end(size, from, left, @options.slack)
  is_cut = after is some(right) and is_cut_at_start(to, right, @options.slack)
  if before is some(left)
      and after is some(right)
      and left.label == right.label
      and (goes_on or was_cut)
      and (came_before or is_cut)
      and (goes_on or came_before or end_of(from) == to.start) {
    if left != right and not was_cut and not is_cut { return :broken }
    is_seen_across =
      @windows.any(other => sees(other, position - 1) and label_at(other, position) == right.label)
    return if end_of(from) == to.start and is_seen_across { :joined_by_a_guess } else { :joined }
  }

  // No fragment may stop or start inside a stretch with its label, short of an end that was seen.
  for other in @windows {
    across = stretch_at(other, position) else continue
    if across.start == position { continue }
    is_end_seen = not is_cut_at_end(size, other, across, @options.slack)
    is_start_seen = not is_cut_at_start(other, across, @options.slack)
    if was_cut and is_end_seen and before?.label == across.label { return :broken }
    if is_cut and is_start_seen and after?.label == across.label { return :broken }
  }

  if goes_on and before is some(left) {
    may_trim =
      was_cut and not sees(to, left.start) and not finds(to, left.label, position, left.end)
    if not may_trim { return :broken }
  }

  if came_before and after is some(right) {
    may_trim = is_cut
      and not sees(from, right.end - 1)
      and not finds(from, right.label, right.start, position)
    if not may_trim { return :broken }
  }

  :apart
}

// A choice of windows for the items so far, of which `last` is the latest.
data Way {
  last: Int? = none,
  picture: Text = "",
  breaks: Int = 0,
  mislabeled: Int = 0,
  margins: Int = 0,
}

fn Way.faults(self) -> (Int, Int, Int) { (@breaks, @mislabeled, -@margins) }

fn Choices.extended(self, way: Way, index: Int, preferred: Char?) -> Way {
  window = @windows[index]
  whole = @wholes[window.run]
  position = way.picture.size
  change: Change = if way.last is some(last) {
    @change(@windows[last], window, position)
  } else {
    :apart
  }

  label = label_at(window, position)
  letter = label else '.'
  is_joined = change is :joined | :joined_by_a_guess
  Way {
    last: index,
    picture: "{way.picture}{if is_joined { letter.lower_ascii() } else { letter }}",
    breaks: way.breaks + Int(change is :broken | :joined_by_a_guess),
    mislabeled: way.mislabeled + Int(label != preferred),
    margins: way.margins + min(position - whole.start, end_of(whole) - 1 - position),
  }
}

// The findings of all the ways that tie for best.
fn Choices.best_pictures(self) -> List<Text> {
  var ways: List<Way> = [Way {}]
  for position, cell in @preferred {
    var next = List<Way>()
    for way in ways {
      if cell is :uncovered {
        next.push(Way { ..way, last: none, picture: way.picture + "." })
      }

      for index, window in @windows {
        if sees(window, position) { next.push(@extended(way, index, cell.value() else none)) }
      }
    }

    ways = next
  }

  least = ways.map(way => way.faults()).min()
  ways.filter(way => way.faults() == least).map(way => way.picture)
}

test "the findings break the fewest stretches, then follow the rule, then keep most central" (
  seed: u64,
) {
  set_time_limit(120s)
  var rng = random.new(seed)
  for _ in 0..100 {
    windows = random_scene(edit rng, size, 80).windows.first_items(3).list()
    options = random_options(edit rng)
    preferred = stitch.values(size, windows.map(by_item), all => options.rule.choose(all))
    expect Choices { windows, wholes: windows, preferred, options }.best_pictures()
      .has(picture_of(size, options.stitch(size, windows)))
  }
}

test "with distrust, the same choice is made among what remains, by the real margins" (seed: u64) {
  set_time_limit(120s)
  var rng = random.new(seed)
  for _ in 0..100 {
    wholes = random_scene(edit rng, size, 80).windows.first_items(3).list()
    options = random_options(edit rng)
    distrust = random_distrust(edit rng)
    windows = remaining_parts(size, wholes, distrust)
    by_items = wholes.map(by_item)
    preferred =
      stitch.values_with_distrust(size, by_items, distrust, all => options.rule.choose(all)).cells
    expect Choices { windows, wholes, preferred, options }.best_pictures()
      .has(picture_of(size, without_doubts(options.judge(size, wholes, distrust))))
  }
}
