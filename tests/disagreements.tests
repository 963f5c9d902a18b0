// Which stretch wins where windows disagree, and when one is trimmed. choice.tests checks the same
// against a model.
import random
import stitch
import ./helpers/options { random_options }
import ./helpers/pictures { drawn, windows_of }
import ./helpers/plain_findings { is_disputed_at }
import ./helpers/plain_windows { label_at, sees }
import ./helpers/scenes { random_scene }

test "a fragment at an edge gives way to a more central window" {
  expect drawn([
    "........Aa",
    "    ..........",
  ]) == ".............."
}

test "a stretch gets one label, even where the most central window changes inside it" {
  expect drawn([
    "......Aaa...",
    "    ..Bbb.......",
  ]) == "......Aaa......."
  expect drawn([
    ".......Aaa..",
    "    ...Bbb......",
  ]) == ".......Bbb......"
}

test "a stretch that another window missed is kept or dropped as a whole" {
  blank = "    ............"
  expect drawn(["......Aaa...", blank]) == "......Aaa......."
  expect drawn([".......Aaa..", blank]) == "................"
  expect drawn([".......Aaaaa", blank]) == "................"
}

test "a fragment isn't reported in place of a stretch that another window saw whole" {
  expect drawn([
    "......Aa",
    "  ....Aaaaa.",
    "    ..........",
  ]) == ".............."
  expect drawn([
    "....Aaaa",
    "  ..Aaaaaaa.",
    "    ..........",
  ]) == "....Aaaaaaa..."
}

test "a stretch that no edge cut off isn't trimmed, at either end" {
  expect drawn([
    "Bbb..",
    " .Aaa.",
  ]) == "Bbb..."
  expect drawn([
    "..Aaaaaaaaa.",
    "    ..........",
  ]) == "..Aaaaaaaaa..."
  expect drawn([
    "..........",
    "  .Aaaaaaaaa..",
  ]) == "...Aaaaaaaaa.."
}

test "a fragment isn't trimmed, at either end, by a window that saw all of it" {
  expect drawn([
    "...Aaaaaaa",
    "   ..........",
  ]) == "...Aaaaaaa..."
  expect drawn([
    "..........",
    "   Aaaaaaa...",
  ]) == "............."
}

test "long fragments that disagree meet where the most central window changes" {
  expect drawn([
    "..Aaaaaaaaaa",
    "    Bbbbbbbbbb..",
  ]) == "..AaaaaaBbbbbb.."
  expect drawn([
    "..Aaaaaaaaaa",
    "    .....Bb.....",
  ]) == "..Aaaaaa.Bb....."
}

test "a stretch that no window saw whole is divided, if a more central window disagrees" {
  first = "..Aaaaaaaaaa"
  last = "        Aaaaaaaaaa.."
  expect drawn([first, "    ............", last]) == "..Aaaaaa....Aaaaaa.."
  expect drawn([first, "    Bbbbbbbbbbbb", last]) == "..AaaaaaBbbbAaaaaa.."

  windows = windows_of([first, each("    ............", "    Bbbbbbbbbbbb"), last])
  halves = stitch.stretches(20, windows).findings.filter(finding => finding.label == 'A')
  expect halves.map(finding => finding.is_disputed) == [true, true]
}

const scenes_per_seed = 120
const size = 24

test "an item that isn't disputed keeps the label that its windows gave it" (seed: u64) {
  var rng = random.new(seed)
  for _ in 0..scenes_per_seed {
    windows = random_scene(edit rng, size, 60).windows
    findings = random_options(edit rng).stitch(size, windows).findings
    for position in 0..size {
      if is_disputed_at(windows, position) { continue }
      label = findings.first_where(each => each.start <= position < each.end)?.label
      expect windows.all(
        window => not sees(window, position) or label_at(window, position) == label
      )
    }
  }
}
