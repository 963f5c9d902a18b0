// The notation in which examples give their windows, and the calls that stitch them.
import stitch {
  Distrust, Finding, JudgedStretches, Span, Stitched, Stretch, StretchWindow, Widening,
}

// Reads a picture of a window, such as "  ..Aaa.B". Spaces are the items before the window, a dot
// is an item with no label, a capital starts a stretch, and small letters continue it.
pub fn window_of(picture: Str, run: Int = 0) -> StretchWindow<Char> {
  items = picture.trim_start()
  var stretches = List<Stretch<Char>>()
  for at, item in items.char_list() {
    if item is 'A'..='Z' {
      stretches.push(Stretch { start: at, end: at + 1, label: item })
    }

    if item is 'a'..='z' { stretches[stretches.size - 1].end = at + 1 }
  }

  StretchWindow { start: picture.size - items.size, size: items.size, stretches, run }
}

// Each window has a run of its own, so two may be at one place.
pub fn windows_of(pictures: [Str]) -> List<StretchWindow<Char>> {
  List.filled_by(pictures.size, run => window_of(pictures[run], run))
}

// The list ends where the last window does, unless a test gives its size.
fn size_of(pictures: [Str]) -> Size { pictures.map(picture => picture.size).max() else 0 }

// Stitches pictures of windows, and checks that the opposite order gives the same.
pub fn stitched(
  pictures: [Str],
  size: Size? = none,
  slack: Size = 0,
  widening: Widening = Widening {},
) -> Stitched<Char> {
  results = [windows_of(pictures), windows_of(pictures).reversed()].map(windows => {
    stitch.stretches(size else size_of(pictures), windows, edge_slack: slack, widening: widening)
  })

  expect results[0] == results[1]
  results[0]
}

pub const two_and_two = Distrust { first: 2, last: 2 }

// The same with distrust, which is of two items at each end unless a test says otherwise.
pub fn judged(
  pictures: [Str],
  size: Size? = none,
  slack: Size = 0,
  widening: Widening = Widening {},
  distrust: Distrust = two_and_two,
) -> JudgedStretches<Char> {
  items = size else size_of(pictures)
  results = [windows_of(pictures), windows_of(pictures).reversed()].map(windows => {
    stitch.stretches_with_distrust(items, windows, distrust, edge_slack: slack, widening: widening)
  })

  expect results[0] == results[1]
  results[0]
}

// Stitches pictures of windows, and draws the findings.
pub fn drawn(pictures: [Str], slack: Size = 0, widening: Widening = Widening {}) -> Text {
  picture_of(size_of(pictures), stitched(pictures, slack: slack, widening: widening))
}

// Draws the findings as a window over the whole list.
pub fn picture_of(size: Size, stitched: Stitched<Char>) -> Text {
  var picture = ""
  for finding in stitched.findings {
    picture.add(".".repeat(finding.start - picture.size))
    picture.add(
      "{finding.label}" + "{finding.label.lower_ascii()}".repeat(finding.end - finding.start - 1)
    )
  }

  picture.pad_end(size, '.')
}

// Lists the findings, as in "B 0..17, A 18..24 (partial)", where a test is about their positions.
pub fn findings_of(result: Stitched<Char>) -> Text {
  texts = result.findings.map(each => {
    "{each.label} {each.start}..{each.end}" + if each.is_partial { " (partial)" } else { "" }
  })

  texts.join(", ")
}

pub fn text_of(spans: [Span]) -> Text { spans.map(span => "{span.start}..{span.end}").join(" ") }

// The same result, without the marks that only distrust gives.
pub fn without_doubts(judged: JudgedStretches<Char>) -> Stitched<Char> {
  findings = judged.findings.map(each => Finding {
    start: each.start,
    end: each.end,
    label: each.label,
    is_disputed: each.is_disputed,
    is_partial: each.is_partial,
  })

  Stitched { findings, disputed: judged.disputed, uncovered: judged.uncovered }
}
