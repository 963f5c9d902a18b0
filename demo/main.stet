// Finds the names in a sentence, with an analysis that can only read six words at a time.
import stitch { Stretch, StretchWindow }

const sentence = "we met Ada King Lovelace near the Bank Of England and later Charles Babbage too"
const window_size = 6
const stride = 4

// Stands in for a real model. It takes each run of capitalized words for a name.
fn find_names(words: [Str]) -> List<Stretch<Text>> {
  var names = List<Stretch<Text>>()
  for index, word in words {
    if word[0] is not 'A'..='Z' { continue }
    if edit names.last() is some(name) and name.end == index {
      name.end += 1
    } else {
      names.push(Stretch { start: index, end: index + 1, label: "name" })
    }
  }

  names
}

fn main() {
  words = sentence.words().list()
  var windows = List<StretchWindow<Text>>()
  for start in 0..words.size by stride {
    seen = words[start..].first_items(window_size)
    stretches = find_names(seen)
    found = stretches.map(stretch => seen[stretch.start..stretch.end].join(" "))
    Console.print("the window at {start} found: {found.join(", ")}")
    windows.push(StretchWindow { start, size: seen.size, stretches })
  }

  for finding in stitch.stretches(words.size, windows).findings {
    Console.print(
      "{finding.label} at {finding.start}: {words[finding.start..finding.end].join(" ")}"
    )
  }
}
