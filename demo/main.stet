// Runs two analyses that can only read six items at a time, and stitches their results.
import stitch { Stretch, StretchWindow, Window }

const window_size = 6
const stride = 4

// Stands in for a real model. It takes each run of capitalized words for a name.
fn find_names(words: [Str]) -> List<Stretch<Text>> {
  var names = List<Stretch<Text>>()
  for index, word in words {
    if word[0] is not 'A'..='Z' { continue }
    if edit names.last() is some(name) and name.end == index {
      name.end += 1
    } else {
      names.push(Stretch { start: index, end: index + 1, label: "name" })
    }
  }

  names
}

fn print_names(sentence: Str) {
  words = sentence.words().list()
  var windows = List<StretchWindow<Text>>()
  for start in 0..words.size by stride {
    seen = words[start..].first_items(window_size)
    stretches = find_names(seen)
    found = stretches.map(stretch => seen[stretch.start..stretch.end].join(" "))
    Console.print("the window at {start} found: {found.join(", ")}")
    windows.push(StretchWindow { start, size: seen.size, stretches })
  }

  for finding in stitch.stretches(words.size, windows).findings {
    text = words[finding.start..finding.end].join(" ")
    Console.print("{finding.label} at {finding.start}: {text}")
  }
}

// Says whether each level is above its neighbors. At an edge it can't see one, so it may be wrong.
fn find_peaks(levels: [Int]) -> List<Bool> {
  List.filled_by(levels.size, at => {
    (at == 0 or levels[at - 1] < levels[at])
      and (at == levels.size - 1 or levels[at + 1] < levels[at])
  })
}

fn print_peaks(levels: [Int]) {
  var windows = List<Window<Bool>>()
  for start in 0..levels.size by stride {
    windows.push(Window { start, values: find_peaks(levels[start..].first_items(window_size)) })
  }

  for position, cell in stitch.values(levels.size, windows) {
    match cell {
      :agreed(is_peak) => if is_peak { Console.print("peak at {position}") }
      :disputed(is_peak) => Console.print("disputed at {position}, settled as {is_peak}")
      :uncovered => Console.print("no window saw {position}")
    }
  }
}

fn main() {
  print_names("we met Ada King Lovelace near the Bank Of England and later Charles Babbage too")
  print_peaks([1, 5, 2, 3, 4, 6, 9, 7, 3, 2])
}
