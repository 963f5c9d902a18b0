# stitch
Some analyses can handle only a few hundred items at once, and are least reliable near the ends of what they see. Run one over overlapping windows of a long list, pass the results here in any order, and get back one result for the whole list, with disputed and uncovered positions marked.

Add the package to a Stet program with `stet add PATH_TO_THIS_FOLDER local/stitch`. demo/main.stet is a whole program to start from. Positions count from 0, and a range includes its start but not its end.

## One value for each item
```stet
import local/stitch { Window }

test "values" {
  windows = [
    Window { start: 0, values: [1.0, 1.0, 1.0, 4.0] },
    Window { start: 2, values: [4.0, 1.0, 2.0] },
  ]

  // The list has 6 items. Each takes its value from the window where it's furthest from an edge.
  cells = stitch.values(6, windows)
  expect cells[1..] == [:agreed(1.0), :disputed(1.0), :disputed(1.0), :agreed(2.0), :uncovered]

  // Or pass a rule, and perhaps say what counts as agreeing.
  expect stitch.values(6, windows, stitch.blend)[2].value() == 2.0
  expect stitch.values(6, windows, agree: (a, b) => (a - b).abs() < 5.0)[2] == :agreed(1.0)
}
```
A rule is given a position's readings, most central first. Each has a `value`, a `position`, a `window` and a `margin()`, which counts the items between it and the window's nearer edge.

| Rule | What it gives |
|-|-|
| `stitch.most_central` (the default) | The value with the largest margin. A tie goes to the longer window, then the earlier one, then the lower `run`. |
| `stitch.most_common` | The value that the most windows gave. A tie goes to the most central. |
| `all => stitch.vote(all, each => each.margin() + 1)` | The same, with weights of your own. |
| `stitch.blend` | A mean of F64s, in which each weighs its margin plus one. |
| Any function of yours | Whatever it returns, of any type. If it fails, so does the call. |

## Labeled stretches
```stet
import local/stitch { Finding, Span, Stretch, StretchWindow }

type Kind = person | place

test "stretches" {
  // A stretch's positions count from the start of its window. The first is cut off at item 10.
  windows: List<StretchWindow<Kind>> = [
    StretchWindow { start: 0, size: 10, stretches: [Stretch { start: 6, end: 10, label: :place }] },
    StretchWindow { start: 8, size: 10, stretches: [Stretch { start: 0, end: 4, label: :place }] },
  ]

  stitched = stitch.stretches(20, windows)
  expect stitched.findings == [Finding { start: 6, end: 12, label: Kind.place }]
  expect stitched.disputed.is_empty()
  expect stitched.uncovered == [Span { start: 18, end: 20 }]
}
```
- **Joining.** Fragments are joined only if they have the same label, they overlap or meet where two windows touch or at a seam, and one was cut off by an edge. If your analysis tends to stop a little short of an edge, `edge_slack: 2` counts a stretch that ends within two items of it as cut off. Then overlap your windows by more than twice that, so that fragments still share an item.
- **Seams.** A fragment may be cut off just where it meets another window's stretch with its label. If that window saw all of the fragment and gave none of it that label, the place is a *seam*, and the two are joined or one is dropped. It isn't a seam if some window found two stretches with that label meeting there.
- **Disagreements.** The most central window is preferred, or pass a rule, as in `stitch.stretches(20, windows, stitch.most_common)`. A reading's value is then a label, or none. Wherever it can be, a stretch is kept or dropped as a whole, by what the rule prefers for most of its items. One that no window saw whole may be trimmed, or lose its middle, where the rule prefers a window that disagrees.
- **Marks.** A finding `is_disputed` if some window reported its part of it differently. It `is_partial` if no window saw one of its ends, so it may be part of something longer.

### Where windows differ on a stretch's ends
```stet
import local/stitch { Span, Stretch, StretchWindow }

fn window(start: Int, ends: [Int], labels: Str) -> StretchWindow<Char> {
  stretches = List.filled_by(ends.size, at => {
    Stretch { start: ends.get(at - 1) else 0, end: ends[at], label: Char(labels[at]) }
  })

  StretchWindow { start, size: ends[ends.size - 1], stretches }
}

test "reported once" {
  // One window has A at 17..23, and the other at 18..24. Each takes an item at its edge for an X.
  windows = [window(0, [17, 23, 29, 30], "BABX"), window(10, [1, 8, 14, 30], "XBAB")]

  stitched = stitch.stretches(40, windows)
  expect stitched.findings.map(each => (each.label, each.start, each.end))
    == [('B', 0, 17), ('A', 18, 24), ('B', 24, 40)]

  // No finding can take item 17, so it's left out.
  expect stitched.disputed.has(Span { start: 17, end: 18 })
}
```
- **Reported once.** A window saw a stretch whole if neither end is cut off. Its *versions* are the other windows' stretches that overlap it and have its label. If that window also saw every item of those versions, and no window has two of them, at most one finding with that label overlaps the stretch. Your rule decides which version wins, and a difference over one boundary doesn't decide the rest of the overlap.
- **When an item is trimmed.** Where one stretch ends and the next begins, the two may come from windows that differ on that boundary. If they overlap, one loses the items that they share. A finding may also be trimmed if there's no other way to report a stretch once.
- **When an item is left out.** If the two fall short of each other, neither can take the items between them, as versions that no edge cut off are never joined. Those items are then in no finding, even though every window gave them some label, and they're marked disputed. The same can happen to an item that only a dropped stretch could have taken, such as an edge's mistake. An item always keeps a label that every window over it gave it, and never gets one that none did.
- **The limit.** Sometimes the windows can't settle it, and you get two findings, both disputed. That happens if two uncut versions each reach past the other's window, as with A at 2..9 in window 0..10 and A at 6..13 in window 5..15. It can also happen if some window has two versions of the stretch, as when neighbors have one label and windows differ on where they meet.

## Distrusting the ends of each window
If your analysis is often wrong in its outer few items, say how many. This is the whole job, from layout to stitched result:
```stet
import local/stitch { Distrust, JudgedFinding, Stretch, StretchWindow }

// Stands in for your analysis. It finds runs of a letter, but always takes its last item for a "?".
fn analyze(items: Str) -> List<Stretch<Char>> {
  var found = List<Stretch<Char>>()
  for at, item in items.char_list() {
    label = if at == items.size - 1 { '?' } else { item }
    if edit found.last() is some(last) and (last.end, last.label) == (at, label) {
      last.end += 1
    } else if label != '.' {
      found.push(Stretch { start: at, end: at + 1, label })
    }
  }

  found
}

test "from layout to result" {
  text = "..aaaaaaaaaaaaa.bb.."
  distrust = Distrust { first: 2, last: 2 }

  // Windows of 10 go at 0..10, 5..15 and 10..20.
  windows = stitch.layout(text.size, 10, distrust).map(span => {
    stretches = analyze(text[span.start..span.end])
    StretchWindow { start: span.start, size: span.end - span.start, stretches }
  })

  judged = stitch.stretches_with_distrust(text.size, windows, distrust)
  expect judged.findings == [
    JudgedFinding { start: 2, end: 15, label: 'a' },
    JudgedFinding { start: 16, end: 18, label: 'b' },
    // A count doesn't apply at an end of the list, so this mistake is trusted.
    JudgedFinding { start: 19, end: 20, label: '?' },
  ]

  expect judged.overruled.map(span => span.start) == [9, 14]
  expect judged.disputed.is_empty() and judged.doubtful.is_empty() and judged.uncovered.is_empty()
}
```
For values, `stitch.values_with_distrust(size, windows, distrust)` returns `cells`, `doubtful` and `overruled`. After `distrust`, the two calls take what `values` and `stretches` take after the windows, such as a rule.
- **Set aside.** A distrusted reading is set aside if some window has a trusted reading of that item. Values, findings and their disputed and partial marks are settled as if its window hadn't seen the item. A stretch that reaches such items is cut off there, and slack counts from there. A rule is given only the readings that remain, with the windows, margins and order of the real edges.
- **Doubtful.** Where a position has only distrusted readings, they all remain, and it's `doubtful`. A finding that has such a position `is_doubtful`. Either may be disputed too.
- **Overruled.** A position is `overruled` if it would be disputed with nothing distrusted, and now isn't.
- **Layout.** Neighbors share one trusted item, or more with `shared_items: 3`. The step is the width less that and the two counts. The last window is moved back to end with the list. A list that's no longer than the width gets one window, and an empty one gets none. If you place windows yourself, have them share a trusted item too: where their trusted items only touch, two stretches with one label that meet there come back as one.

## Widening findings
To give each finding a few more items, such as the soft start and the tail of a clip, pass `widening` to `stretches` or `stretches_with_distrust`:
```stet
import local/stitch { Stretch, StretchWindow, Widening }

test "widening" {
  stretches = [Stretch { start: 4, end: 7, label: 'A' }, Stretch { start: 13, end: 15, label: 'B' }]
  windows = [StretchWindow { start: 0, size: 20, stretches: stretches.list() }]

  clips = stitch.stretches(20, windows, widening: Widening { before: 2, after: 1 }).findings
  expect clips.map(clip => (clip.start, clip.end)) == [(2, 8), (11, 16)]

  // Findings never overlap, so these two share out the items between them.
  wider = stitch.stretches(20, windows, widening: Widening { before: 5, after: 5 }).findings
  expect wider.map(clip => (clip.start, clip.end)) == [(0, 10), (10, 20)]
}
```
- **Where it stops.** A finding stops at an end of the list, at the first position that no window saw, and where it meets another finding. An item that two findings both reach goes to the one that was nearer, or in a tie to the earlier. They stay two findings, even if they have one label.
- **What it leaves alone.** Widening comes after the stitching. Each finding keeps its items, its label and its marks, even if it grows over disputed or doubtful positions. The marked positions are the same as without it.
- **The numbers** are 0 unless you give them. A negative one doesn't compile, or panics.

## What's refused
`layout` fails with a `stitch.LayoutProblem` if its step or `shared_items` is below 1. The other calls fail with a `stitch.Problem` that names the window, even if the trouble is only in items that would be set aside:
- A window isn't inside the list. Take any padding off the last one.
- A stretch is empty, is outside its window, or overlaps another of that window's. Stitch each layer of nested stretches by itself.
- Two windows have the same start, size and `run`, but different results. To have several analyses of the same items all count, give each its own `run`. An equal repeat counts once.

## Speed
Time and memory grow with the size of the list, uncovered items included, plus the sizes of all the windows. For ten million items in windows of 512 that overlap by half, bench/main.stet took about 0.4 s to blend values and 2 s to stitch stretches, in 1.2 GB with its input. Very deep overlap costs more: with a window of 512 at each of 100,000 items, those were 1.3 s and 7.5 s, in 2.7 GB. Where such windows mostly disagree, twice the depth takes four times as long, for stretches and for votes. Very long windows cost more too, if a long fragment in one lies over many short stretches in another: two windows of 40,000 items can take over a second, and twice the length takes four times as long.

With distrust, time and memory grow in the same way. In those two runs, values took about as long as without it, and stretches up to half as long again, in about a tenth more memory.

Widening adds a few percent to the time for stretches, and next to nothing to the peak memory. It costs the same whatever its numbers are.

## What's proved
The proofs are checked for values and labels of type Int, and those in stretches.stet for Text too, with the default rule. They don't carry over to NaNs: a stretch with one in its label is split into single items, and a repeat of a window with one is refused. They cover the calls that return. Indexes and sums that aren't proved safe are checked at run time.

**Every call** is refused only for the reasons above, and always for those. Distrust and widening don't change which windows are refused.

**Values,** with the default rule and the default `agree` (proved.stet):
- Every covered position gets exactly one value, and every other is marked uncovered.
- That value is from a window in which the position is as far from an edge as in any.
- A position is marked disputed exactly when some window gave it another value.
- Whatever the rule, it's given the same readings however the windows are ordered or repeated.

**Stretches,** before widening (stretches.stet and proved.stet, in the terms of terms.stet). Here and below, that's with any `edge_slack`, and any rule that has no effects and can't fail.
- The answer is the same however the windows, or a window's stretches, are ordered or repeated.
- Findings are in order and inside the list, and no item is in two of them.
- Each item of a finding was given that label by some window. An item keeps a label that every window over it gave it.
- Different stretches are joined only if they have one label, and an edge cut one of them off.
- A stretch that two windows saw is reported once. That's proved in these three cases:
  - A window saw it whole, and saw every item of its versions, and no window has two of them. Then at most one finding with its label overlaps it, however the windows differ on its ends.
  - All of the stretch was seen, and each window over it reported exactly its part. Then one finding has all of it, and no more, except that it may run on into a neighbor where one window ends just as another starts, or at a seam.
  - One window reported all of the stretch, and saw at least one of its ends. Each other window over it reported exactly its part, or missed it, or found only other labels that stay inside it. Then it may be dropped, but it's never reported twice, or cut short at an end that the first window saw. That isn't proved for an end that's at a seam, where it may be trimmed.
- No two findings with one label meet at a seam.
- Each item is read from one window, or is left out if every window over it gave it a label and they differ. Some choices are forbidden, since they could count a stretch twice (breaks.stet). Of the rest, none would break fewer stretches. That your rule or the most central window decides among those choices is only tested. These count as breaks (proofs/route.stet):
  - Stopping or starting inside a stretch. A stretch may lose items to its neighbor, though, up to an end that another version has. And away from a seam, a fragment may lose its cut end to a window that couldn't see its other end and doesn't find its label in what's lost.
  - Stopping a fragment inside a stretch with its label whose end was seen, or starting one inside a stretch whose start was seen.
  - Passing between two overlapping versions of a stretch that may not be joined. So does having two findings meet inside a stretch with their label and a seen end, if neither's window saw two stretches.
  - Joining fragments where two windows only touch, if a third saw across that place and has their label just after it.
  - Leaving out an item, unless it lies between two windows' versions of a boundary. It's a break even then if a version could stand in for the finding beside it, and take the item too.

  Which ends are near enough to count as versions of one boundary, and which versions could stand in, is only tested.
- A position is marked uncovered exactly when no window saw it. It's marked disputed exactly when two windows differ on its label, or on whether a new stretch with the same label starts there.
- A finding is marked disputed exactly when some window reported its part differently. It's marked partial exactly when no window saw it start, or none saw it end.

**The layout** (layout.stet):
- Each window is where this page says.
- Every item is trusted in some window, and so are any two neighboring items, in one window.

**Distrust,** for both values and stretches (judged_values.stet, judged_stretches.stet and proved.stet):
- The doubtful, overruled and uncovered marks are exactly as this page says, before any widening.
- The order of the windows and repeats still don't matter.
- In a call that's accepted, what was said of items that are set aside changes only what's overruled.
- For values with the default rule, every covered position still gets exactly one value. It's from the most central reading that remains, by the real edges. It's disputed exactly when another that remains differs.
- If there's a window at each place of a layout, and every trusted reading is right, then the default rule gets every value right, and none is disputed, doubtful or uncovered. For stretches, that's only tested.
- For stretches, all that's proved above of findings and disputed positions holds for what remains of the windows. Each unbroken run of a window's remaining items counts as a window of its own.

**Widening,** in either call and with any numbers (proved.stet, in the terms of widening_terms.stet):
- It changes only where findings start and end, and nothing at all if both numbers are 0.
- No finding is lost, and each keeps all of its items, its label and its marks. Findings are still in order and inside the list, and no item is in two of them.
- A finding gains just the items that are within your two numbers of it, with no uncovered position on the way. If several findings reach an item, it goes to the nearest, or in a tie the earliest. So a finding that's close to another may gain less than you asked for.
- The order of the windows and repeats still don't matter, and what's set aside still changes only what's overruled.

## What's only tested
These are tested with examples and on generated windows, the first two and the fourth with several rules and amounts of slack:
- Which stretch wins a disagreement. Of the choices that break the fewest stretches, it's one that follows the rule for the most items. Items that are only on the wrong side of a boundary, or are trimmed there, count after all others. Then it leaves out the fewest, trims the fewest, and keeps most central. That's compared with trying every choice, for up to three windows on nine items.
- Windows that agree give back just what they saw. What isn't proved of that is where findings end at a place where one window ends and another starts. If windows overlap by half, that's nearly every edge.
- A difference over one boundary doesn't decide the rest of an overlap. Windows that move every boundary by an item or two, and mislabel an item near each edge, give back each true stretch once and nothing else. That's tested with the default rule, where neighbors have different labels and an overlap holds a boundary or more.
- A stretch that some windows missed isn't reported twice if a window reported all of it and saw one end, even if that end is at a seam.
- With enough slack and overlap, an analysis that stops short of its edges gives back the true stretches, with the default rule. In a vote, windows that stopped short can outvote one that didn't. The proofs say when fragments may be joined, but only show that they are joined when no window disagrees, or one saw the whole stretch.
- Which problem a refusal of stretches names, and its indexes.
- With distrust, that a rule for stretches is given the real windows, and that the most central window is judged by its real edges.
- With the layout, an analysis that's wrong only in distrusted items gives back exactly the true stretches, with nothing disputed, partial, doubtful or uncovered.
- With both counts 0, the answers are just those without distrust.

The votes, the blend and how ties are broken are tested with examples and on generated values. An `agree` of your own, a rule that fails, the indexes in a refusal of values, and NaNs are tested only by examples. Speed is measured by hand.
