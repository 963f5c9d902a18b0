# Notes

## Rules that must always hold
A window hasn't seen the items that are set aside, and has an edge beside them. Rules 3 to 9 are about
the stitching, which comes before any widening.

1. Every position that a window covers gets exactly one value, whatever I distrust, and every other is
   marked uncovered.
2. The order in which my windows arrive never changes the answer.
3. Unless I give a rule of my own, an item's value comes from the window where it's most central,
   except where that would break a stretch. That's counted from the real edges. A difference over
   one boundary doesn't decide the rest of an overlap, within the limits in README.md.
4. A disagreement is never hidden: the position is marked disputed, whoever wins, or overruled if
   setting readings aside ended the dispute. An item keeps a label that every window over it gave
   it, and never gets one that none did. Only a disputed item is ever left out.
5. A stretch that two windows saw is reported once, and no item is in two findings. That always
   holds if a window saw it whole, and saw every item of the others' versions, and no window has two
   of those. Windows that missed it may have it dropped, but not split, if a window reported all of
   it and saw an end. Where the windows can't settle it, there may be two findings, both disputed.
6. Fragments are joined only when their labels agree and one was cut off by a window's edge. At a
   seam (README.md), the two are joined or one is dropped, so no two findings with that label meet
   there.
7. If my windows all agree, I get back just what they saw, with the cut stretches made whole.
8. In a call that's accepted, what a window said about items that are set aside changes nothing but
   the overruled marks.
9. If I use the layout, and my analysis is wrong only in distrusted items, the default rule without
   slack gives me back exactly the truth, with nothing disputed, partial, doubtful or uncovered.
10. Widening only moves the findings' ends outward. It never loses a finding, puts an item in two, or
    changes a label or a mark.
11. Neither distrust nor widening changes which windows are refused.
12. A public record never gets a new field, or a public variant a new case, since either would break
    a pattern in my programs.

## Other rules
### Joining
- Nothing is joined across items that no window saw, or that no window gave the label.
- A window's edge that's also an end of the list cuts nothing off, but still counts as an edge when
  margins are compared.
- Where two windows only touch, fragments with one label that meet there are joined, unless a third
  window saw across that place and disagrees. One that found two stretches there keeps them apart.
  One that saw a stretch start there may too, unless it's a seam. Items that are set aside don't.
- With slack, fragments are joined if they share even one item. If they only meet, it takes a seam.
- At a seam, a fragment may be dropped though the rule prefers it, if it can't be joined. And if
  another version of it ends there uncut, that or its neighbor may be trimmed to keep them from
  meeting.
- A fragment, trimmed or not, doesn't stop inside a stretch with its label whose end another window
  saw, or start inside one whose start another window saw. It's joined to that stretch, or dropped.

### Choosing among stretches
- Of the answers that break the fewest stretches (route.stet), the one that follows the rule for the
  most items wins. Items that are only on the wrong side of a boundary, or are trimmed there, count
  after all others. Then it leaves out the fewest, trims the fewest, and keeps most central.
- Besides meeting a neighbor, a version is only trimmed if there's no other way to report its stretch
  once. Besides lying between two findings, an item may be left out if only a dropped stretch could
  have taken it, such as an edge's mistake.
- A rule for stretches chooses labels, and not where stretches with one label divide. That follows
  the most central window. So a fragment that its window splits off from a stretch with the same
  label counts against the rule, if a more central window goes on with that stretch.
- Two versions' ends count as one boundary if they differ by at most half of the longer stretch
  there. A whole version is preferred to a trimmed one that follows the rule no better, counting
  each item that's trimmed as one that doesn't.
- If versions have no item in common, and none that every window gave the label, a finding has to
  have an item of the version that the rule prefers most. That can rule out one that would have fit
  better.
- Where only one of two neighbors has versions, one item may be left out between them, and more only
  as a last resort. Where neither has, a difference over their boundary can still decide both.
- A long fragment may be trimmed where another window becomes more central, if that window couldn't
  see all of it and doesn't find its label in the part that's trimmed.

### Distrust, layout and widening
- The counts for distrust and widening are 0 unless they're given, and may be larger than a window or
  the list. Larger widening takes no more time or memory. A negative count or slack doesn't compile,
  or panics.
- Each unbroken run of a window's items that aren't set aside counts as a window of its own, for slack,
  joins and trimming. But a rule gets the windows, margins and order of the real edges.
- The layout gives one window to a list that's no longer than the width, and none to an empty one.
- Findings that meet once they're widened stay two, even if they have one label.

### Values and odd input
- `agree` compares the most central reading with each of the others, and not every pair. Unlike a
  rule, it's also given readings that are set aside, to find what's overruled.
- A repeat is told by `==`. So windows at one place that differ only as 0.0 and -0.0 do count as a
  repeat, and the first is used. The answers in either order are still `==`, unless a rule tells the
  two zeros apart.
- A NaN isn't equal to itself, so by default it's disputed wherever windows overlap.
- A vote adds up its weights in their own type, and panics if an integer total overflows. A value with
  a NaN among its weights loses to any value without one.
- An empty window is accepted, and covers nothing.
