# Notes

## Open questions
- **Is a stretch that no window saw whole still one stretch, if a more central window disagrees about
  its middle?** Say that two overlapping windows each saw one end of it, and a third between them
  found no label, or another. Today the third can win where it's most central, giving two findings,
  both disputed and partial. That could be read as reporting one stretch twice. The alternative is to
  join them, which would drop all that the most central window said there.
- **Which of two different results for the very same window is right?** Neither is more central, and
  taking the first would depend on the order of arrival. So the call is refused, unless the caller
  tells them apart by `run`. An equal repeat counts once.
- **May one window's stretches overlap or nest?** Not today, since each position has to get exactly
  one value. The call is refused, and a caller with several layers stitches each by itself.
- **What if two windows see overlapping stretches with one label, and neither was cut off?** They
  may not be joined, so one of them is reported. If each reaches past the other's window, dropping
  either would lose items that no other window saw, so there are two findings, both disputed. A
  caller whose analysis stops short of its edges can set `edge_slack` to have them joined.
- **Should fragments that meet where two windows touch be joined, if a third window found their label
  on just one side?** Today that's lopsided. If the third saw a stretch start there, they come out as
  two findings. If it saw just the last item of one that ends there, they may be joined. The
  alternative is to keep them apart in both cases.
- **May slack join fragments that meet but share no item?** Today it doesn't, so windows have to
  overlap by more than twice `edge_slack`, or a long stretch may come back as two partial findings.
  Joining them would be a guess, like the one that's made where two windows only touch.
- **What if results aren't equal to themselves, or are equal but can be told apart?** Only `==` can
  compare a caller's type. So a repeat of a window with a NaN is refused, a stretch with a NaN in its
  label comes back as one disputed finding for each item, and of two windows at one place that differ
  only as 0.0 and -0.0, the first to arrive is used. The alternative is a further parameter, by which
  the caller says when two results are the same.
- **Do very long windows, very deep overlap or a huge list with few windows have to be fast?** The spec
  speaks of a few hundred items at once, so today they aren't. README.md has the costs. The first would
  take a cache, and the last a walk that skips what's uncovered.

## Rules that must always hold
1. Every position that a window covers gets exactly one value, and every other is marked uncovered.
2. The order in which my windows arrive never changes the answer.
3. Unless I give a rule of my own, an item's value comes from the window where it's most central,
   except where that would break a stretch.
4. A disagreement is never hidden: the position is marked disputed, whoever wins.
5. A stretch that two windows saw is reported once, and no item is in two findings. Windows that
   missed it may have it dropped, but not split, if a window reported all of it and saw an end.
6. Fragments are joined only when their labels agree and one was cut off by a window's edge.
7. If my windows all agree, I get back just what they saw, with the cut stretches made whole.

## Other rules
- A window's edge that's also an end of the list cuts nothing off, but still counts as an edge when
  margins are compared.
- Nothing is joined across items that no window saw, or that no window gave the label.
- Where two windows only touch, fragments with one label that meet there are joined, unless a third
  window saw across that place and disagrees. One that found two stretches there keeps them apart,
  and one that found the label on just one side may too.
- With slack, fragments are joined if they share even one item.
- A long fragment may be trimmed where another window becomes more central, if that window couldn't
  see all of it and doesn't find its label in the part that's trimmed.
- A fragment, trimmed or not, doesn't stop inside a stretch with its label whose end another window
  saw, or start inside one whose start another window saw. It's joined to that stretch, or dropped.
- A rule for stretches chooses labels, and not where stretches with one label divide. That follows
  the most central window.
- `agree` compares the most central reading with each of the others, and not every pair.
- A NaN isn't equal to itself, so by default it's disputed wherever windows overlap, and a repeat of
  a window that has one is refused as different. A stretch with one in its label is split into items.
- A repeat is told by `==`. So windows at one place that differ only as 0.0 and -0.0 do count as a
  repeat, and the first is used. The answers in either order are still `==`, unless a rule tells the
  two zeros apart.
- A vote adds up its weights in their own type, and panics if an integer total overflows. A value with
  a NaN among its weights loses to any value without one.
- An empty window is accepted, and covers nothing.
