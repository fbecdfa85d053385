// Breaks the text into numbered lines. The width is fixed, so that a line has the same number on
// every screen and in the export.
import unicode
import ./prose { Prose }

pub const width = 64

// The words from `start` up to `end`. A line's number is its index plus one.
pub data Line { start: Size, end: Size }

// Whether the lines follow on from one another, and so have each word before `end` just once.
pub spec fn run_up_to(lines: [Line], end: Int) -> Bool {
  (every at, line in lines {
    line.start == (if at == 0 { 0 } else { lines[at - 1].end }) and line.start <= line.end <= end
  }) and end == if lines.size == 0 { 0 } else { lines[lines.size - 1].end }
}

// A word that's too wide gets a line to itself. An empty text has one empty line.
pub fn wrap(text: Prose) -> List<Line> {
  claim result.size > 0 and run_up_to(result, text.words.size)

  var lines = List<Line>(), start = 0, used = 0
  for at, word in text.words {
    word_width = unicode.display_width(word)
    if at > start and (text.breaks[at] or used + word_width > width) {
      lines.push(Line { start, end: at })
      (start, used) = (at, 0)
    }

    used += word_width + 1
  }

  lines.push(Line { start, end: text.words.size })
  lines
}
