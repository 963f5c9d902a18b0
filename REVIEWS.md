# Reviews

## 2027-01-09, at a0c6cf7
One bug was found. Positions here count from the start of the list. The rule is the default, with no
slack, distrust or widening, unless a case says otherwise.

### Bug: a stretch that two windows saw whole is reported twice, if others differ on its ends
In each case every window reports just one stretch, labeled A, and none of them reaches an edge.

| List | Each window, and its stretch | Findings |
|-|-|-|
| 21 | 0..12 has 5..10; 3..15 and 6..18 both have **7..14**; 9..21 has 11..14 | 5..10 and 11..14 |
| 896 | 0..512 and 128..640 both have **446..449**; 256..768 has 447..451; 384..896 has 446..447 | 446..447 and 447..451 |
| 1024 | 0..512 has 300..511; 256..768 has **300..700**; 512..1024 has 513..703 | 300..511 and 513..703 |

The right answer is one finding each time. SPEC.md says "A stretch seen by two windows is reported
once", and so does rule 5 in NOTES.md, which lets a stretch be divided only if no window saw it whole.
Here the stretch in bold was seen whole, by two windows alike in the first two cases.

The program gives two findings, both disputed and neither partial, so a caller counts one thing
twice. In the first case, item 10 is left out, though both of its most central windows have it. In
the third, so are 511 and 512, in the very middle of the window that saw the whole stretch. A slack of
1 mends those two. The second is over 60 items from any edge, and `stretches_with_distrust` gives the
same two findings with 8 items distrusted at each end and a slack of 2. It's rare: with small windows
that each move a stretch's ends by an item or two, it hit up to a few scenes in a thousand.

### For the owner to decide
These follow the rules as they're written, but could hurt a user. Each was tried.
1. **With the default layout and distrust, a start that's off by one can give an extra finding.** On a
   list of 15, with 2 distrusted at each end, the layout gives 0..10 and 5..15. If the first has A at
   7..10 and the second A at 8..13, the findings are 7..8, disputed and partial, and 8..13, with no
   mark. Plain `stretches` gives just 7..13. With windows of 512, 8 distrusted at each end, and a fifth
   of the ends off by one, 49,987 stretches came back as 50,013. With `shared_items: 2`, or without
   distrust, the count was right. Should the default be 2, or such a scrap be joined or dropped?
2. **A widened clip can get less than was asked for, with no mark** (the open question in NOTES.md).
   A at 2..5 and B at 5..8, widened by 2 and 2, give 0..5 and 5..10, so A has no tail and B no soft
   start. The ticket names only the list's ends and unseen positions as places to stop.
3. **Slack doesn't protect a stretch from a vote.** With slack 2 on a list of 11, window 0..8 has A at
   4..5, and 3..10 and 4..11 miss it, as it's within two items of their edges. The default rule keeps
   it. `most_common` drops it, and marks the position disputed.
4. **A stretch that no window saw whole can come back as two,** both disputed and partial. That happens
   if 0..10 has A at 2..9 and 5..15 has A at 6..13. It also happens if 0..12 has A at 2..12, 8..20 has
   A at 8..18, and 4..16 has nothing.
5. **Two stretches can come back as one, with no mark,** where trusted items only touch. With 2
   distrusted at each end, 0..10 has A at 5..8 and 8..10, and 6..16 has A at 6..8 and 8..11. The one
   finding is 5..11. The owner has accepted this.
6. **Floats.** A stretch with a NaN in its label, such as a score, comes back as one finding for each
   item. A repeat of a window with a NaN is refused. Of two windows at one place that have 0.0 and
   -0.0, the first to arrive wins.
7. **A cell can be agreed though two windows don't agree.** With an `agree` that allows a difference
   below 1, readings of 1.0 (the most central), 0.2 and 1.8 give `agreed(1.0)`.
8. **Some inputs are costly.** One window on a list of 100 million took 4 s and 2.5 GB. Two windows of
   160,000, with a long fragment over many short stretches, took 6 s. So did a list of only 3,000,
   with a window of 512 at every item, if long and short stretches alternate from window to window.

### What was tried
All of it was through a separate program that added the package. These showed nothing wrong:
- Input built from a known answer: 100,000 layouts with nonsense in the distrusted items, 200,000
  scenes of windows that agree, and 50,000 of an analysis that stops short, with the default rule.
- 300,000 scenes of half-overlapping windows that disagree, for joins where two windows touch.
- Widening against an item-by-item version, on 100,000 scenes, with and without distrust, and with
  numbers up to 2^56. Widening by 2 and by 2^56 took the same time. Counts of 0 changed no answer.
- Labels that are `none`, `false` or empty; infinities and NaNs in blends and votes; extreme numbers
  for a layout; 300,000 repeats of a window; and README.md's examples.

## 2027-01-09, a second review, at 22f9943
This one looked at lists where nearly every item has a label, such as who is speaking, and at
analyses that are wrong at their edges. Two bugs were found. Both break the same rule as the one
above, which is still open, but they arise differently and aren't rare. Positions and defaults are as
above.

The counts come from a list of 512,512 items, filled by 8,516 stretches of 20 to 100 items with three
labels. Each window of 512 moves each boundary by at most one item, and gives the one item at each of
its edges a wrong label. Either fault alone did no harm in windows that overlap by half.

### Bug 1: with just two windows, a stretch that both saw whole is cut in two
On a list of 40:

| Window | Its stretches |
|-|-|
| 0..30 | B 0..17, **A 17..23**, B 23..29, X 29..30 |
| 10..40 | X 10..11, B 11..18, **A 18..24**, B 24..40 |
| Findings | B 0..17, **A 17..20**, **A 20..24**, B 24..40 |

The right answer has one A, at 17..23 or 18..24. SPEC.md says "A stretch seen by two windows is
reported once", and NOTES.md says "Two windows that see overlapping stretches with one label, neither
cut off, give one of them".

The program divides A at 20, where neither window has a boundary, and where both are nine or more
items from an edge. Both halves are marked disputed and partial. The disputed mark is little help,
since every finding here has it. If the two X items are B instead, A comes back once.

With windows every 384 items, **550 stretches were reported more than once, in 1,334 overlaps.** In the
small case, a vote or a slack of 2 changes nothing, and distrusting the wrong items mends it.

### Bug 2: two windows' edge items split a stretch in the middle of a window that saw it whole
On a list of 40:

| Window | Its stretches |
|-|-|
| 0..20 | B 0..15, A 15..19, **X 19..20** |
| 10..30 | X 10..11, B 11..14, **A 14..26**, B 26..29, X 29..30 |
| 20..40 | **X 20..21**, A 21..25, B 25..40 |
| Findings | B 0..15, **A 15..19**, **X 19..21**, **A 21..25**, B 25..40 |

The right answer has one A and no X. Items 19 and 20 are the very middle of the second window, and the
outermost items of the others. SPEC.md prefers the most central window, and rule 5 in NOTES.md lets a
stretch be divided only by a more central window, and only if no window saw it whole.

The program reports A twice, and joins the two edge mistakes into a finding. All are marked disputed,
and none partial. If the outer windows put A's ends at 14 and 26 too, the answer is right.

With windows that overlap by half, **293 stretches were reported more than once, and 313 findings had
the wrong label from an edge, in 2,001 windows.** With a third of the stretches left unlabeled, those
were 22 and 26. On the full list, `most_common` gave the same 293 and 313, and distrusting one item at
each end brought both to 0. A slack of 2 doesn't mend the small case.

### For the owner to decide
These follow the rules as they're written, but could hurt a user. Each was tried.
1. **A boundary that's off by one can hand a whole overlap to the less central window.** On a list of
   40, window 0..30 has A 0..16, B 16..22, A 22..26, X 26..28 and A 28..30. Window 10..40 has X 10..11,
   A 11..17, B 17..23 and A 23..40. X at 26..28 is reported, marked disputed, though it's two items from
   its window's edge and twelve from the other's. If the second window has B end and A start at 22, X
   is dropped. Should keeping stretches whole outweigh centrality at any distance?
2. **A window's last item can become an extra finding beside the real one.** On a list of 40, window
   0..20 has B 0..19 and A 19..20. Window 10..30 has C 10..11, B 11..20, A 20..26 and B 26..30, and
   20..40 has A 20..26 and B 26..40. The findings include A 19..20, disputed and partial, and A 20..26,
   with no mark. This is like item 1 of the first review, but with no distrust and a wide overlap.
3. **A vote doesn't decide where stretches divide.** Of three runs over a list of 3, run 0 has A 0..3,
   and runs 1 and 2 both have A 0..2 and A 2..3. `most_common` gives A 0..3, marked disputed. NOTES.md
   says so, but someone who votes among several models would expect the majority's two.
4. **Only Stet programs can call the package.** It has no `export fn`. SPEC.md says only that "other
   programs" import it.

### What was tried
All of it was through separate programs that added the package. 300,000 random pairs of windows gave
81 cases like bug 1, and never changed a stretch that both had alike, away from their edges. These
showed nothing wrong:
- 50,000 scenes each of: ties among runs, a window inside a longer one, and the labels that a vote
  among runs gives.
- 50,000 scenes that were moved along the list, relabeled and shuffled, with distrust and slack up to
  2^56. The findings moved with them.
- Half a million windows in order, reversed and shuffled, and one window of two million items over
  many short ones. Each took about a second or less. So did 800 runs of one window that all disagree.
- A caller with records as labels, lists and optionals as values, rules that count, print or fail, an
  empty list, and results written as JSON. `stet release` of that caller passed.

README.md's account of what's proved wasn't checked again.
