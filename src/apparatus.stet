// The notes in their printed form.
import ./edition { Edition }
import ./notes { Group, Note }
import ./selection
import ./transcription { siglum }

pub table Sign | mark: Str {
  lemma_end    | "]"
  separator    | "|"
  ellipsis     | "…"
  space        | "^"
  omitted      | "om."
  missing      | "[missing]"
  fragment     | "frag."
  editors      | "ed."
}

pub const occurrence_mark = "#"
pub const escape_mark = "\\"

// A longer lemma is given by its first and last words.
const max_quoted_words = 3

// A note on the words from `start` up to `end`. The lines are indexes, and `parts` are what's
// printed, with spaces between them.
pub data Entry { start: Size, end: Size, first_line: Size, last_line: Size, parts: List<Text> }

pub fn Entry.label(self) -> Text {
  if @first_line == @last_line { "{@first_line + 1}" } else { "{@first_line + 1}-{@last_line + 1}" }
}

fn escaped(word: Str) -> Text {
  looks_like_sign = Sign.all.any(sign => sign.mark == word)
    or word.starts_with(occurrence_mark)
    or word.starts_with(escape_mark)
  if looks_like_sign { "{escape_mark}{word}" } else { "{word}" }
}

// Quotes these words of the text, and says which are meant if they begin twice in their line.
fn quoted(edition: Edition, start: Size, end: Size) -> List<Text> {
  words = edition.text.words
  line = edition.lines[edition.line_of(2 * start + 1)]
  var places = List<Size>()
  for at in line.start..line.end {
    if words[at..].first_items(end - start) == words[start..end] { places.push(at) }
  }

  var parts = words[start..end].map(word => escaped(word))
  if places.size > 1 {
    parts.push("{occurrence_mark}{places.count(at => at <= start)}")
  }

  parts
}

fn lemma(edition: Edition, start: Size, end: Size) -> List<Text> {
  space: List<Text> = [Sign.space.mark]
  if edition.text.words.is_empty() {
    space
  } else if end == 0 {
    space + [escaped(edition.text.words[0])]
  } else if start == end {
    quoted(edition, start - 1, start) + space
  } else if end - start <= max_quoted_words {
    quoted(edition, start, end)
  } else {
    quoted(edition, start, start + 1) + [Sign.ellipsis.mark] + quoted(edition, end - 1, end)
  }
}

fn sigla(copies: [Size]) -> Text { "({copies.map(index => siglum(index)).join(",")})" }

fn variant(group: Group) -> List<Text> {
  var parts = group.reading.words.map(word => escaped(word))
  if group.reading.is_omission() {
    parts.push(Sign.omitted.mark)
  } else if group.reading.is_missing() {
    parts.push(Sign.missing.mark)
  } else if group.reading.is_incomplete {
    parts.push(Sign.fragment.mark)
  }

  parts.push(sigla(group.copies))
  parts
}

fn entry(edition: Edition, note: Note) -> Entry {
  var readings = note.dissenters(edition.text.words).map(group => variant(group))
  if note.is_editors { readings.insert(0, [Sign.editors.mark]) }

  (start, end) = (note.start / 2, note.end / 2)
  var parts = lemma(edition, start, end)
  for index, reading in readings {
    parts.push(if index == 0 { Sign.lemma_end.mark } else { Sign.separator.mark })
    parts.extend(reading)
  }

  last_line = edition.line_of(2 * end)
  first_line = if start == end { last_line } else { edition.line_of(2 * start + 1) }
  Entry { start, end, first_line, last_line, parts }
}

pub fn entries(edition: Edition) -> List<Entry> {
  selection.printed_notes(edition).map(note => entry(edition, note))
}
