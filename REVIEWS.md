# Reviews

## 2027-01-09, at a0c6cf7
One bug was found. Positions here count from the start of the list. The rule is the default, with no
slack, distrust or widening, unless a case says otherwise.

### Bug: a stretch that two windows saw whole is reported twice, if others differ on its ends
In each case every window reports just one stretch, labeled A, and none of them reaches an edge.

| List | Each window, and its stretch | Findings |
|-|-|-|
| 21 | 0..12 has 5..10; 3..15 and 6..18 both have **7..14**; 9..21 has 11..14 | 5..10 and 11..14 |
| 896 | 0..512 and 128..640 both have **446..449**; 256..768 has 447..451; 384..896 has 446..447 | 446..447 and 447..451 |
| 1024 | 0..512 has 300..511; 256..768 has **300..700**; 512..1024 has 513..703 | 300..511 and 513..703 |

The right answer is one finding each time. SPEC.md says "A stretch seen by two windows is reported
once", and so does rule 5 in NOTES.md, which lets a stretch be divided only if no window saw it whole.
Here the stretch in bold was seen whole, by two windows alike in the first two cases.

The program gives two findings, both disputed and neither partial, so a caller counts one thing
twice. In the first case, item 10 is left out, though both of its most central windows have it. In
the third, so are 511 and 512, in the very middle of the window that saw the whole stretch. A slack of
1 mends those two. The second is over 60 items from any edge, and `stretches_with_distrust` gives the
same two findings with 8 items distrusted at each end and a slack of 2. It's rare: with small windows
that each move a stretch's ends by an item or two, it hit up to a few scenes in a thousand.

### For the owner to decide
These follow the rules as they're written, but could hurt a user. Each was tried.
1. **With the default layout and distrust, a start that's off by one can give an extra finding.** On a
   list of 15, with 2 distrusted at each end, the layout gives 0..10 and 5..15. If the first has A at
   7..10 and the second A at 8..13, the findings are 7..8, disputed and partial, and 8..13, with no
   mark. Plain `stretches` gives just 7..13. With windows of 512, 8 distrusted at each end, and a fifth
   of the ends off by one, 49,987 stretches came back as 50,013. With `shared_items: 2`, or without
   distrust, the count was right. Should the default be 2, or such a scrap be joined or dropped?
2. **A widened clip can get less than was asked for, with no mark** (the open question in NOTES.md).
   A at 2..5 and B at 5..8, widened by 2 and 2, give 0..5 and 5..10, so A has no tail and B no soft
   start. The ticket names only the list's ends and unseen positions as places to stop.
3. **Slack doesn't protect a stretch from a vote.** With slack 2 on a list of 11, window 0..8 has A at
   4..5, and 3..10 and 4..11 miss it, as it's within two items of their edges. The default rule keeps
   it. `most_common` drops it, and marks the position disputed.
4. **A stretch that no window saw whole can come back as two,** both disputed and partial. That happens
   if 0..10 has A at 2..9 and 5..15 has A at 6..13. It also happens if 0..12 has A at 2..12, 8..20 has
   A at 8..18, and 4..16 has nothing.
5. **Two stretches can come back as one, with no mark,** where trusted items only touch. With 2
   distrusted at each end, 0..10 has A at 5..8 and 8..10, and 6..16 has A at 6..8 and 8..11. The one
   finding is 5..11. The owner has accepted this.
6. **Floats.** A stretch with a NaN in its label, such as a score, comes back as one finding for each
   item. A repeat of a window with a NaN is refused. Of two windows at one place that have 0.0 and
   -0.0, the first to arrive wins.
7. **A cell can be agreed though two windows don't agree.** With an `agree` that allows a difference
   below 1, readings of 1.0 (the most central), 0.2 and 1.8 give `agreed(1.0)`.
8. **Some inputs are costly.** One window on a list of 100 million took 4 s and 2.5 GB. Two windows of
   160,000, with a long fragment over many short stretches, took 6 s. So did a list of only 3,000,
   with a window of 512 at every item, if long and short stretches alternate from window to window.

### What was tried
All of it was through a separate program that added the package. These showed nothing wrong:
- Input built from a known answer: 100,000 layouts with nonsense in the distrusted items, 200,000
  scenes of windows that agree, and 50,000 of an analysis that stops short, with the default rule.
- 300,000 scenes of half-overlapping windows that disagree, for joins where two windows touch.
- Widening against an item-by-item version, on 100,000 scenes, with and without distrust, and with
  numbers up to 2^56. Widening by 2 and by 2^56 took the same time. Counts of 0 changed no answer.
- Labels that are `none`, `false` or empty; infinities and NaNs in blends and votes; extreme numbers
  for a layout; 300,000 repeats of a window; and README.md's examples.
