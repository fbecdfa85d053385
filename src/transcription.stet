// What one library's copy says, and where its pages are missing.
import unicode
import ./prose { Prose }

// `gaps` has an entry for the space before each word, and one for the end. It's true where
// something is missing.
pub type Transcription {
  pub readonly name: Text,
  pub readonly source: Text,
  pub readonly prose: Prose,
  pub readonly gaps: List<Bool>,
} where gaps.size == prose.words.size + 1

pub data BrokenMark { line_number: Size }

pub BrokenMark is Shown {
  fn text(self) -> LogLine {
    "line {@line_number}: a [missing] mark needs both of its brackets on one line"
  }
}

// A remark in square brackets marks a gap if it begins or ends with the word "missing".
fn marks_gap(remark: Str) -> Bool {
  lower = remark.lower_ascii()
  words = unicode.split_where(lower, c => not unicode.is_letter(c)).filter(word => word != "")
  words.first() == "missing" or words.last() == "missing"
}

// Returns what stands before, between and after the line's marks.
fn split_at_marks(line: Str) -> List<Str> {
  var pieces = List<Str>(), start = 0, opened_at: Size? = none
  for at, byte in line.bytes {
    if byte == '[' { opened_at = at }
    if byte == ']' and opened_at.take() is some(open) and marks_gap(line[open + 1..at]) {
      pieces.push(line[start..open])
      start = at + 1
    }
  }

  pieces.push(line[start..])
  pieces
}

// Taking half a mark for words would turn the missing page into an omission.
fn has_half_a_mark(piece: Str) -> Bool {
  lower = piece.lower_ascii()
  lower.contains("[missing") or lower.contains("missing]")
}

pub fn Transcription.parse(name: Str, source: Str) -> Transcription {
  var unmarked = "", gaps: List<Bool> = [false]
  for index, line in source.lines() {
    pieces = split_at_marks(line)
    for marks_before, piece in pieces {
      if has_half_a_mark(piece) { fail BrokenMark { line_number: index + 1 } }
      if marks_before > 0 { gaps[gaps.size - 1] = true }
      gaps.grow_by(unicode.words(piece).size, false)
    }

    // A line that has only a mark mustn't become a blank one, which would end the paragraph.
    rest = pieces.join(" ")
    if pieces.size == 1 or not unicode.trim(rest).is_empty() { unmarked.add("{rest}\n") }
  }

  Transcription { name, source, prose: Prose.parse(unmarked), gaps }
}

// The letter that stands for a copy in the notes: A to Z, and then AA, AB and so on.
pub fn siglum(index: Size) -> Text {
  letter = Char(u8('A' + index % 26))
  if index < 26 { "{letter}" } else { "{siglum(index / 26 - 1)}{letter}" }
}
