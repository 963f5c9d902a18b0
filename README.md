# stitch
Some analyses can handle only a few hundred items at once, and are least reliable near the ends of what they see. You run such an analysis over overlapping windows of a long list, and pass the results to this package in any order. It settles the disagreements, rejoins what an edge cut in two, and returns one result for the whole list.

A window's results can be labeled stretches, such as the names in a text, or one value for each item. Positions count from 0, and a range includes its start but not its end.

## From layout to stitched result
Add the package to a Stet program with `stet add PATH_TO_THIS_FOLDER local/stitch`. This program asks where to put its windows, analyzes each one, and stitches the results.
```stet
import local/stitch { Distrust, Stretch, StretchWindow }

// Stands in for your analysis. It takes each run of capitalized words for a name, but skips its
// first word, which may only be starting a sentence. Its positions count from that word.
fn find_names(words: [Str]) -> List<Stretch<Text>> {
  var names = List<Stretch<Text>>()
  for at in 1..words.size {
    if words[at][0] is not 'A'..='Z' { continue }
    if edit names.last() is some(name) and name.end == at {
      name.end += 1
    } else {
      names.push(Stretch { start: at, end: at + 1, label: "name" })
    }
  }

  names
}

fn main() {
  text = "Today we met Ada King Lovelace at the Bank Of England with Charles Babbage"
  words = text.words().list()

  // The analysis reads six words at a time, and can't be trusted on the first of them.
  distrust = Distrust { first: 1 }
  windows = stitch.layout(words.size, 6, distrust).map(span => StretchWindow {
    start: span.start,
    size: span.end - span.start,
    stretches: find_names(words[span.start..span.end]),
  })

  result = stitch.stretches_with_distrust(words.size, windows, distrust)
  for finding in result.findings {
    Console.print("{finding.label} at {finding.start}: {words[finding.start..finding.end].join(" ")}")
  }
}
```
No window reported all of the second name, but it comes back whole:
```text
name at 3: Ada King Lovelace
name at 8: Bank Of England
name at 12: Charles Babbage
```
**Distrust** says how many items at each end of a window your analysis tends to get wrong. It doesn't apply at an end of the list. If another window is trusted on such an item, the distrusted reading is *set aside*, as if its window hadn't seen the item. If you distrust nothing, you can call `stitch.stretches(size, windows)`, which gives the same findings and has no doubtful or overruled marks.

**The layout** makes neighboring windows share one trusted item, or more if you pass `shared_items`. Its step is the width, less the shared and distrusted items, and the last window is moved back to end with the list. You can also place the windows yourself.

**The result** has the `findings`, in order, and lists of the positions that you may want to look at:

| Mark | When it's given |
|-|-|
| `uncovered` | No window saw the position. |
| `disputed` | Windows differ on its label, or on whether a new stretch with the same label starts there. |
| `overruled` | It would be disputed, but for readings that were set aside. |
| `doubtful` | Every window over it is distrusted there, so all of their readings were used. |
| A finding's `is_disputed` | Some window reported its part of the finding differently. |
| A finding's `is_partial` | No window saw one of its ends, so it may be part of something longer. |
| A finding's `is_doubtful` | One of its positions is doubtful. |

## How stretches are settled
A stretch that reaches an edge of its window is cut off, and is called a *fragment*. A fragment can be joined to a stretch with the same label that it overlaps, or that it meets where two windows touch. It may also be cut off just as it meets such a stretch, whose window saw all of the fragment and gave none of it that label. That place is a *seam*, unless some window found two stretches with that label meeting there. At a seam, the two are joined or one is dropped.

Where windows disagree, the one in which the items are most central is preferred. Wherever it can be, a stretch is kept or dropped as a whole.

Windows often differ a little on where a stretch ends. Stretches that overlap and have one label are *versions* of each other, and if no edge cut them off, just one is reported. If that overlaps the next finding, one of the two is trimmed. If they fall short of each other, the items between them are left out and marked disputed.

## Options
Both calls for stretches take these options by name.
- `rule` decides disagreements in place of the most central window. The rules are in the table below. For stretches, a reading's value is a label or none.
- `edge_slack: 2` counts a stretch as cut off if it ends within two items of an edge. Use it if your analysis tends to stop short, and overlap your windows by more than twice the slack.
- `widening: Widening { before: 2, after: 1 }` adds items to each finding after the stitching, such as the soft start and the tail of a clip. A finding stops at an end of the list, at an uncovered position, and at another finding. An item that two findings reach goes to the nearer, or in a tie to the earlier. No mark changes.

## One value for each item
`stitch.values` returns a cell for each item of the list. `stitch.values_with_distrust(size, windows, distrust)` returns those `cells` along with the `doubtful` and `overruled` positions. Both take a `rule`, and an `agree` function that says which values count as the same.
```stet
import local/stitch { Window }

fn main() {
  windows = [
    Window { start: 0, values: [1.0, 1.0, 1.0, 4.0] },
    Window { start: 2, values: [4.0, 1.0, 2.0] },
  ]

  Console.print("{stitch.values(6, windows)}")
  Console.print("{stitch.values(6, windows, rule: stitch.blend)}")
}
```
```text
[agreed(1), agreed(1), disputed(1), disputed(1), agreed(2), uncovered]
[agreed(1), agreed(1), disputed(2), disputed(2), agreed(2), uncovered]
```
A rule is given a position's readings, most central first. Each has a `value`, a `position`, a `window` and a `margin()`, which counts the items between it and the window's nearer edge.

| Rule | What it does |
|-|-|
| `stitch.most_central` (the default) | It takes the value with the largest margin. A tie goes to the longer window, then the earlier one, then the lower `run`. |
| `stitch.most_common` | It takes the value that the most windows gave. A tie goes to the most central. |
| `all => stitch.vote(all, each => each.margin() + 1)` | It does the same, with weights of your own. |
| `stitch.blend` | It takes a mean of F64s, in which each weighs its margin plus one. |
| Any function of yours | For values, it may return any type. If it fails, so does the call. |

## What's refused
`layout` fails with a `stitch.LayoutProblem` if its step or `shared_items` is below 1. The other calls fail with a `stitch.Problem` that names the window, for these reasons:
- A window isn't inside the list. Take any padding off the last one.
- A stretch is empty, is outside its window, or overlaps another of that window's. Stitch each layer of nested stretches by itself.
- Two windows have the same start, size and `run`, but different results. To have several analyses of the same items all count, give each its own `run`. An equal repeat counts once.

## Limits
- **A stretch can come back as two findings,** both disputed, where the windows can't settle it. That happens if two uncut versions each reach past the other's window. It can also happen if neighbors have one label and windows differ on where they meet, or if no window saw a long stretch whole and a more central one disagrees about its middle.
- **A fragment can come back beside its stretch,** if the other window didn't see all of the fragment. With windows of 512 in the default layout, eight items distrusted and ends that were off by one, that hit 7 of 22,141 stretches. With `shared_items: 2`, it hit none.
- **Very rarely, an item is left out** that a neighboring finding could have taken.
- **A difference over one boundary can still decide its neighbors,** if it's large or the labels differ too.
- **Two stretches with one label can come back as one,** if they meet where two windows' trusted items only touch. If you place windows yourself, have them share a trusted item.
- **A NaN isn't equal to itself.** A stretch with one in its label is split into single items, and a repeat of a window that has one is refused.
- **Time and memory** grow with the size of the list plus the sizes of the windows. For ten million items in windows of 512 that overlap by half, bench/main.stet took about 0.4 s to blend values and 2 s to stitch stretches, in 1.2 GB. Distrust makes stretches take up to half as long again, and widening adds a few percent.
- **Two kinds of input take quadratic time.** One is hundreds of windows over each item that mostly disagree. The other is a very long fragment over many short stretches, where two windows of 40,000 items can take over a second.

## What's proved
The proofs cover every call that returns, with values and labels of type Int. For values, they assume the default `agree`. For stretches, they hold with any slack, and with any rule that has no effects and can't fail. The exact claims are in claims.stet, proved.stet and layout.stet.

**For every call,** input is refused for just the reasons above. Neither the order of the windows nor a repeat changes the answer. In a call that's accepted, what a window said of items that are set aside changes only what's overruled. Positions and findings are marked exactly as this page says, before any widening.

**For values,** with the default rule, every covered position gets exactly one value. It's from the most central reading that isn't set aside, and it's disputed exactly when another such reading differs. If you use the layout and every trusted reading is right, then every value is right.

**For stretches,** all of this holds before widening. With distrust, it holds for what remains of the windows.
- No item is in two findings. An item keeps a label that every window over it gave it, and never gets one that none did.
- A finding is no longer than a stretch that some window reported, unless it has a fragment in it. No two findings with one label meet at a seam.
- If every item of a stretch was seen, and each window over it reported just its part, then one finding has all of it. That finding has no more, unless it runs on at a seam or where two windows touch.
- If a window saw both ends of a stretch, and saw every item of its versions, and no window has two of them, then it's reported at most once.
- Windows that missed a stretch never get it split, if one window reported all of it and saw an end. Each other window has to have reported just its part, or nothing, or other labels that stay inside the stretch. It may be dropped. If it's reported, it reaches that end, unless there's a seam there, where it may be trimmed.

**The layout** puts each window where this page says, and any two neighboring items are both trusted in some window.

**Widening** moves only the findings' ends, and just as this page says. Each finding keeps its items, and no item is in two.

## What's only tested
These are checked with examples and on generated windows, but aren't proved:
- The stretch or version that wins a disagreement is the one that your rule prefers, and items are trimmed or left out only as needed. That's compared with trying every choice, for up to three windows on nine items.
- Each join within a finding is at an end that was cut off.
- Windows that all agree give back just what they saw, even where two of them only touch.
- A small difference over one boundary doesn't decide the rest of an overlap.
- With the layout and the default rule, an analysis that's wrong only in distrusted items gives back exactly the true stretches. With enough slack and overlap, so does one that stops short of its edges.
- Distrust of 0 items changes no answer, and a rule for stretches is given the windows' real edges.
- The votes, the blend and the ties work as described, and a refusal names the right problem.

An `agree` of your own, a rule that fails and NaNs are tested only by examples. Speed is measured by hand.
