import stitch { Finding, JudgedStretches, Stitched, Stretch, StretchWindow }

// Reads a picture of a window, such as "  ..Aaa.B". Spaces are the items before the window, a dot
// is an item with no label, a capital starts a stretch, and small letters continue it.
pub fn window_of(picture: Str, run: Int = 0) -> StretchWindow<Char> {
  items = picture.trim_start()
  var stretches = List<Stretch<Char>>()
  for at, item in items.char_list() {
    if item is 'A'..='Z' {
      stretches.push(Stretch { start: at, end: at + 1, label: item })
    }

    if item is 'a'..='z' { stretches[stretches.size - 1].end = at + 1 }
  }

  StretchWindow { start: picture.size - items.size, size: items.size, stretches, run }
}

// Draws the findings in the same way.
pub fn picture_of(size: Size, stitched: Stitched<Char>) -> Text {
  var picture = ""
  for finding in stitched.findings {
    picture.add(".".repeat(finding.start - picture.size))
    picture.add(
      "{finding.label}" + "{finding.label.lower_ascii()}".repeat(finding.end - finding.start - 1)
    )
  }

  picture.pad_end(size, '.')
}

pub fn windows_of(pictures: [Str]) -> List<StretchWindow<Char>> {
  List.filled_by(pictures.size, run => window_of(pictures[run], run))
}

// The list ends where the last window does.
pub fn size_of(pictures: [Str]) -> Size { pictures.map(picture => picture.size).max() else 0 }

// Stitches pictures of windows, and draws the findings.
pub fn stitched(pictures: [Str]) -> Text {
  picture_of(size_of(pictures), stitch.stretches(size_of(pictures), windows_of(pictures)))
}

// The same result, without the marks that only distrust gives.
pub fn without_doubts(judged: JudgedStretches<Char>) -> Stitched<Char> {
  findings = judged.findings.map(each => Finding {
    start: each.start,
    end: each.end,
    label: each.label,
    is_disputed: each.is_disputed,
    is_partial: each.is_partial,
  })

  Stitched { findings, disputed: judged.disputed, uncovered: judged.uncovered }
}
