// Combines the results of running a function over overlapping windows of a long list.
//
// Positions count from 0, and a range includes its start but not its end.

pub module

part places, values, rules

import ./sweep { Span, Sweep }

// Why the input was refused. Each `window` is an index into the list that the caller passed.
pub type Problem = window_outside_list(window: Int) | conflicting_windows(window: Int, other: Int)

Problem is Shown {
  fn text(self) -> Text {
    match self {
      :window_outside_list(window) => "window {window} isn't inside the list"
      :conflicting_windows(window, other) => "windows {window} and {other} cover the same items with different results, so each needs its own run"
    }
  }
}
