// What one library's copy says, and where its pages are missing.
import unicode
import ./prose { Prose }

// `gaps` has an entry for the space before each word, and one for the end. It's true where
// something is missing. `scraps` has one for each word, which is true if that touches a mark.
pub type Transcription {
  pub readonly name: Text,
  pub readonly source: Text,
  pub readonly prose: Prose,
  pub readonly gaps: List<Bool>,
  pub readonly scraps: List<Bool>,
}
  where gaps.size == prose.words.size + 1,
    scraps.size == prose.words.size,
    every at in 0..scraps.size { not scraps[at] or gaps[at] or gaps[at + 1] }

pub data BrokenMark { line_number: Size }

pub BrokenMark is Shown {
  fn text(self) -> LogLine {
    "line {@line_number}: a [missing] mark needs both of its brackets on one line, and that word first or last. Write the pamphlet's own brackets as \\[ and \\]"
  }
}

const mark_word = "missing"

// A bracket that isn't part of a mark is taken to reach for this many words.
const max_remark_words = 20

// A bracket with a backslash directly before it is the pamphlet's own, and so part of a word.
fn with_own_brackets_as(source: Str, opening: Str, closing: Str) -> Text {
  source.replace(`\[`, opening).replace(`\]`, closing)
}

// A word in small letters, or a bracket.
type Term { text: Text, line_number: Size }

fn Term.is_bracket(self) -> Bool { @text is "[" | "]" }

// A remark in square brackets marks a gap if it begins or ends with the word "missing".
fn marks_gap(remark: Str) -> Bool {
  lower = remark.lower_ascii()
  words = unicode.split_where(lower, c => not unicode.is_letter(c)).filter(word => word != "")
  words.first() == mark_word or words.last() == mark_word
}

// Returns what stands before, between and after the line's marks. A mark may have brackets inside
// it, as in "[page [2] missing]".
fn split_at_marks(line: Str) -> List<Str> {
  var pieces = List<Str>(), start = 0, opened_at = List<Size>()
  for at, byte in line.bytes {
    is_escaped = line.get(at - 1) == '\\'
    if is_escaped { continue }
    if byte == '[' { opened_at.push(at) }
    if byte == ']' and opened_at.pop() is some(open) and marks_gap(line[open + 1..at]) {
      pieces.push(line[start..open])
      start = at + 1
      opened_at.clear()
    }
  }

  pieces.push(line[start..])
  pieces
}

// Leaves out the pamphlet's own brackets, and the remarks that have both of theirs and don't say
// "missing".
fn loose_terms(piece: Str, line_number: Size) -> List<Term> {
  spaced =
    with_own_brackets_as(piece, " ", " ").lower_ascii().replace("[", " [ ").replace("]", " ] ")
  var terms = List<Term>(), opened_at = List<Size>()
  for text in unicode.split_where(spaced, c => not unicode.is_letter(c) and c is not '[' | ']') {
    if text == "[" { opened_at.push(terms.size) }
    if text == "]"
        and opened_at.pop() is some(open)
        and not terms[open..].any(term => term.text == mark_word) {
      terms.truncate(open)
    } else if text != "" {
      terms.push(Term { text, line_number })
    }
  }

  terms
}

// Taking a faulty mark for words would turn the missing page into an omission or another reading.
fn refuse_faulty_marks(terms: [Term]) {
  for at, term in terms {
    if term.text != mark_word { continue }
    before = terms[..at].last_items(max_remark_words).last_where(other => other.is_bracket())
    after = terms[at + 1..].first_items(max_remark_words).first_where(other => other.is_bracket())
    if before?.text == "[" or after?.text == "]" {
      fail BrokenMark { line_number: term.line_number }
    }
  }
}

pub fn Transcription.parse(name: Str, source: Str) -> Transcription {
  var unmarked = "", gaps: List<Bool> = [false], scraps = List<Bool>(), terms = List<Term>()
  for index, line in source.lines() {
    pieces = split_at_marks(line)
    for marks_before, piece in pieces {
      terms.append(loose_terms(piece, index + 1))
      if marks_before > 0 { gaps[gaps.size - 1] = true }
      words = unicode.words(piece)
      gaps.grow_by(words.size, false)
      for at, word in words {
        follows_mark = marks_before > 0 and at == 0 and piece.starts_with(word)
        precedes_mark =
          marks_before < pieces.size - 1 and at == words.size - 1 and piece.ends_with(word)
        scraps.push(follows_mark or precedes_mark)
      }
    }

    // A line that has only a mark mustn't become a blank one, which would end the paragraph.
    rest = with_own_brackets_as(pieces.join(" "), "[", "]")
    if pieces.size == 1 or not unicode.trim(rest).is_empty() { unmarked.add("{rest}\n") }
  }

  refuse_faulty_marks(terms)
  Transcription { name, source, prose: Prose.parse(unmarked), gaps, scraps }
}

// The letter that stands for a copy in the notes: A to Z, and then AA, AB and so on.
pub fn siglum(index: Size) -> Text {
  letter = Char(u8('A' + index % 26))
  if index < 26 { "{letter}" } else { "{siglum(index / 26 - 1)}{letter}" }
}
