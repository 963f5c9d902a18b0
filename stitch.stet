// Combines the results of running a function over overlapping windows of a long list.
//
// Positions count from 0, and a range includes its start but not its end.
//
// values.stet and stretches.stet have the two plain calls, and the judged_ files have those with
// distrust. To learn how stretches are stitched, read `stitch_parts` and then the head of
// route.stet. What's proved is in claims.stet, in proved.stet, and on the calls for values and the
// layout. The files in proofs/ only show why.

pub module

part places, rules, values, distrust, layout, judged_values
part stretches, pieces, preferences, versions, crossing, breaks, search, route, marks
part judged_stretches, remains, widening
part claims, terms, judged_terms, widening_terms
part proofs/pieces, proofs/versions, proofs/breaks, proofs/search, proofs/findings, proofs/marks
part proofs/rerouting, proofs/forbidden
part proofs/once_if_seen_alike, proofs/once_if_missed, proofs/once_if_unambiguous
part proofs/remains, proofs/set_aside, proofs/widening

import ./sweep { Sweep }

// The positions from `start` up to `end`.
pub type Span = sweep.Span

// Why the input was refused. Each number is an index into a list that the caller passed.
pub type Problem =
  | window_outside_list(window: Int)
  | conflicting_windows(window: Int, other: Int)
  | stretch_outside_window(window: Int, stretch: Int)
  | empty_stretch(window: Int, stretch: Int)
  | overlapping_stretches(window: Int, stretch: Int, other: Int)

Problem is Shown {
  fn text(self) -> Text {
    match self {
      :window_outside_list(window) => "window {window} isn't inside the list"
      :conflicting_windows(window, other) =>
        "windows {window} and {other} have the same items and run, but different results"
      :stretch_outside_window(window, stretch) =>
        "stretch {stretch} isn't inside window {window}, whose first item counts as 0"
      :empty_stretch(window, stretch) =>
        "stretch {stretch} of window {window} doesn't end after it starts"
      :overlapping_stretches(window, stretch, other) =>
        "stretches {stretch} and {other} of window {window} overlap"
    }
  }
}
