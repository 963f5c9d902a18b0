# stitch
Some analyses can handle only a few hundred items at once, and are least reliable near the ends of what they see. Run one over overlapping windows of a long list, pass the results here in any order, and get back one result for the whole list, with disputed and uncovered positions marked.

Add the package to a Stet program with `stet add PATH_TO_THIS_FOLDER local/stitch`. demo/main.stet is a whole program to start from. Positions count from 0, and a range includes its start but not its end.

## One value for each item
```stet
import local/stitch { Window }

test "values" {
  windows = [
    Window { start: 0, values: [1.0, 1.0, 1.0, 4.0] },
    Window { start: 2, values: [4.0, 1.0, 2.0] },
  ]

  // The list has 6 items. Each takes its value from the window where it's furthest from an edge.
  cells = stitch.values(6, windows)
  expect cells[1..] == [:agreed(1.0), :disputed(1.0), :disputed(1.0), :agreed(2.0), :uncovered]

  // Or pass a rule, and perhaps say what counts as agreeing.
  expect stitch.values(6, windows, stitch.blend)[2].value() == 2.0
  expect stitch.values(6, windows, agree: (a, b) => (a - b).abs() < 5.0)[2] == :agreed(1.0)
}
```
A rule is given a position's readings, most central first. Each has a `value`, a `position`, a `window` and a `margin()`, which counts the items between it and the window's nearer edge.

| Rule | What it gives |
|-|-|
| `stitch.most_central` (the default) | The value with the largest margin. A tie goes to the longer window, then the earlier one, then the lower `run`. |
| `stitch.most_common` | The value that the most windows gave. A tie goes to the most central. |
| `all => stitch.vote(all, each => each.margin() + 1)` | The same, with weights of your own. |
| `stitch.blend` | A mean of F64s, in which each weighs its margin plus one. |
| Any function of yours | Whatever it returns, of any type. If it fails, so does the call. |

## Labeled stretches
```stet
import local/stitch { Finding, Span, Stretch, StretchWindow }

type Kind = person | place

test "stretches" {
  // A stretch's positions count from the start of its window. The first is cut off at item 10.
  windows: List<StretchWindow<Kind>> = [
    StretchWindow { start: 0, size: 10, stretches: [Stretch { start: 6, end: 10, label: :place }] },
    StretchWindow { start: 8, size: 10, stretches: [Stretch { start: 0, end: 4, label: :place }] },
  ]

  stitched = stitch.stretches(20, windows)
  expect stitched.findings == [Finding { start: 6, end: 12, label: Kind.place }]
  expect stitched.disputed.is_empty()
  expect stitched.uncovered == [Span { start: 18, end: 20 }]
}
```
- **Joining.** Fragments are joined only if they have the same label, they overlap or meet where two windows touch, and one was cut off by an edge. If your analysis tends to stop a little short of an edge, `edge_slack: 2` counts a stretch that ends within two items of it as cut off. Then overlap your windows by more than twice that, so that fragments still share an item.
- **Disagreements.** The most central window is preferred, or pass a rule, as in `stitch.stretches(20, windows, stitch.most_common)`. A reading's value is then a label, or none. Wherever it can be, a stretch is kept or dropped as a whole, by what the rule prefers for most of its items. One that no window saw whole may be trimmed, or lose its middle, where the rule prefers a window that disagrees.
- **Marks.** A finding `is_disputed` if some window reported its part of it differently. It `is_partial` if no window saw one of its ends, so it may be part of something longer.

## What's refused
Both calls fail with a `stitch.Problem` that names the window:
- A window isn't inside the list. Take any padding off the last one.
- A stretch is empty, is outside its window, or overlaps another of that window's. Stitch each layer of nested stretches by itself.
- Two windows have the same start, size and `run`, but different results. To have several analyses of the same items all count, give each its own `run`. An equal repeat counts once.

## Speed
Time and memory grow with the size of the list, uncovered items included, plus the sizes of all the windows. For ten million items in windows of 512 that overlap by half, bench/main.stet took about 0.3 s to blend values and 1.4 s to stitch stretches, in 1 GB with its input. Very deep overlap costs more: with a window of 512 at each of 100,000 items, those were 0.8 s and 5 s, in 2.2 GB. Where such windows mostly disagree, twice the depth takes four times as long, for stretches and for votes. Very long windows cost more too, if a long fragment in one lies over many short stretches in another: two windows of 40,000 items can take over a second, and twice the length takes four times as long.

## What's proved
For `values` with the default rule (proved.stet):
- It's refused only for the reasons above, and always for those.
- Every covered position gets exactly one value, and every other is marked uncovered.
- That value is from a window in which the position is as far from an edge as in any.
- A position is marked disputed exactly when some window gave it another value.

Also for `values`, the readings that a rule is given are the same whatever the order of the windows, and however often one is repeated.

For `stretches`, with any `edge_slack` and any rule that has no effects and can't fail (stretches.stet and proved.stet, in the terms of terms.stet):
- It's refused only for the reasons above, and always for those.
- The answer is the same whatever the order of the windows or of a window's stretches, and however often either is repeated.
- Findings are in order and inside the list, and no item is in two of them.
- Each item of a finding was given that label by some window, and an item keeps a label that every window over it gave it.
- If all of a stretch was seen, and every window over it reported just its part of it, then exactly one finding has all of its items. That finding has the stretch's own ends, except that it may go on into a neighbor where one window ends just as another starts.
- Say that a window reported a stretch, and that whatever any other found among its items is either just that window's part of it, or has another label and lies inside it. Windows that missed it are allowed. Then any finding with its label and some of its items reaches each end of it that the first window saw. So if either end was seen, it's never reported twice, and if both were, it's reported whole or not at all.
- A finding lies within one stretch that a window reported, or else it overlaps a fragment with its label that an edge cut off. Wherever it passes from one window's stretch to another's, the two have the same ends, or one was cut off.
- Each item is read from one window, and no other choice of windows would break fewer stretches. A break is one of these (proofs/route.stet):
  - Stopping or starting inside a stretch. A fragment may lose its cut end, though, to a window that couldn't see its other end and doesn't find its label in what's lost.
  - Stopping a fragment inside a stretch with its label whose end was seen, or starting one inside a stretch whose start was seen.
  - Passing between two versions of a stretch that may not be joined.
  - Joining fragments where two windows only touch, if a third saw across that place and has their label just after it.
- A position is marked uncovered exactly when no window saw it. It's marked disputed exactly when two windows differ on its label, or one has two stretches with a label meet just before it and another has one go on.
- A finding is marked disputed exactly when some window reported its part differently, and partial exactly when no window saw one of its ends.

The proofs are checked for values and labels of type Int, and those in stretches.stet for Text too, with the default rule. They cover the calls that return. Indexes and sums that aren't proved safe are checked at run time.

## What's only tested
These are tested with examples and on generated windows, the first two with several rules and amounts of slack:
- Which stretch wins a disagreement. Of the choices that break the fewest stretches, it's one that follows the rule for the most items, and then keeps most central. That's compared with trying every choice, for up to three windows on nine items.
- Windows that agree give back just what they saw. What isn't proved of that is where findings end at a place where one window ends and another starts. If windows overlap by half, that's nearly every edge.
- With enough slack and overlap, an analysis that stops short of its edges gives back the true stretches. The proofs say when fragments may be joined, but only show that they are joined when no window disagrees, or one saw the whole stretch.
- Which problem a refusal of stretches names, and its indexes.

The votes, the blend and how ties are broken are tested with examples and on generated values. An `agree` of your own, a rule that fails, the indexes in a refusal of values, and NaNs are tested only by examples. Speed is measured by hand.
