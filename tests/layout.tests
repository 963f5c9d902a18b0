// Where the layout puts windows.
import stitch { Distrust }
import ./helpers/pictures { text_of, two_and_two }

fn ranges(size: Size, width: Int, distrust: Distrust, shared_items: Int = 1) -> Text {
  text_of(stitch.layout(size, width, distrust, shared_items))
}

test "windows are a step apart, and the last is moved back to end with the list" {
  expect ranges(20, 10, two_and_two) == "0..10 5..15 10..20"
  expect ranges(21, 10, two_and_two) == "0..10 5..15 10..20 11..21"
  expect ranges(22, 10, Distrust { first: 3 }) == "0..10 6..16 12..22"
}

test "neighbors share one trusted item, unless more are asked for" {
  expect stitch.layout(20, 10, two_and_two) == stitch.layout(20, 10, two_and_two, 1)
  expect ranges(20, 10, two_and_two, 3) == "0..10 3..13 6..16 9..19 10..20"
}

test "a short list gets one window, and an empty one gets none" {
  expect ranges(7, each(7, 10, Int.max_value()), two_and_two) == "0..7"
  expect ranges(0, 10, two_and_two) == ""
}

test "the step may be a single item" { expect ranges(8, 6, two_and_two) == "0..6 1..7 2..8" }
