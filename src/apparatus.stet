// The notes in their printed form.
import ./edition { Edition }
import ./lists { Listing }
import ./notes { Group, Note }
import ./selection
import ./spelling { Pair }
import ./transcription { siglum }

pub table Sign | mark: Str {
  lemma_end    | "]"
  separator    | "|"
  ellipsis     | "…"
  space        | "^"
  omitted      | "om."
  missing      | "[missing]"
  fragment     | "frag."
  editors      | "ed."
}

pub const occurrence_mark = "#"
pub const escape_mark = "\\"

// A longer lemma is given by its first and last words.
const max_quoted_words = 3

// A note on the words from `start` up to `end`. The lines are indexes, and `parts` are what's
// printed, with spaces between them.
pub data Entry { start: Size, end: Size, first_line: Size, last_line: Size, parts: List<Text> }

pub fn Entry.label(self) -> Text {
  if @first_line == @last_line { "{@first_line + 1}" } else { "{@first_line + 1}-{@last_line + 1}" }
}

// The signs that say what a reading is, spelled as the export's key has them.
spec fn is_label(part: [u8]) -> Bool {
  part == "om." or part == "[missing]" or part == "frag." or part == "ed."
}

spec fn has_no_label(parts: [Text]) -> Bool {
  every part in parts { not is_label(part) }
}

fn escaped(word: Str) -> Text {
  claim not is_label(result)

  looks_like_sign = Sign.all.any(sign => sign.mark == word)
    or word.starts_with(occurrence_mark)
    or word.starts_with(escape_mark)
  if looks_like_sign { "{escape_mark}{word}" } else { "{word}" }
}

// Quotes these words of the text, and says which are meant if they begin twice in their line.
fn quoted(edition: Edition, start: Size, end: Size) -> List<Text> {
  claim has_no_label(result)

  words = edition.text.words
  line = edition.lines[edition.line_of(2 * start + 1)]
  var places = List<Size>()
  for at in line.start..line.end {
    if words[at..].first_items(end - start) == words[start..end] { places.push(at) }
  }

  var parts = words[start..end].map(word => escaped(word))
  if places.size > 1 {
    parts.push("{occurrence_mark}{places.count(at => at <= start)}")
  }

  parts
}

fn lemma(edition: Edition, start: Size, end: Size) -> List<Text> {
  claim has_no_label(result)

  space: List<Text> = [Sign.space.mark]
  if edition.text.words.is_empty() {
    space
  } else if end == 0 {
    space + [escaped(edition.text.words[0])]
  } else if start == end {
    quoted(edition, start - 1, start) + space
  } else if end - start <= max_quoted_words {
    quoted(edition, start, end)
  } else {
    quoted(edition, start, start + 1) + [Sign.ellipsis.mark] + quoted(edition, end - 1, end)
  }
}

fn sigla(copies: [Size]) -> Text {
  claim not is_label(result)

  "({copies.map(index => siglum(index)).join(",")})"
}

fn variant(group: Group) -> List<Text> {
  // A reading has the one sign that's true of it, whatever its words look like.
  spec has_words = group.reading.words.size > 0
  claim result.has("om.") == (not has_words and not group.reading.is_incomplete)
  claim result.has("[missing]") == (not has_words and group.reading.is_incomplete)
  claim result.has("frag.") == (has_words and group.reading.is_incomplete)
  claim not result.has("ed.")

  var parts = group.reading.words.map(word => escaped(word))
  if group.reading.is_omission() {
    parts.push(Sign.omitted.mark)
  } else if group.reading.is_missing() {
    parts.push(Sign.missing.mark)
  } else if group.reading.is_incomplete {
    parts.push(Sign.fragment.mark)
  }

  parts.push(sigla(group.copies))
  parts
}

fn entry(edition: Edition, note: Note) -> Entry {
  claim result.start == note.start / 2 and result.end == note.end / 2
  claim result.parts.has("ed.") == note.is_editors

  // A missing page never puts "om." in an entry, and always puts "[missing]" there.
  claim if result.parts.has("om.") {
    any group in note.groups { group.reading.is_omission() }
  }

  claim result.parts.has("[missing]") == any group in note.groups { group.reading.is_missing() }

  var readings = note.dissenters(edition.text.words).map(group => variant(group))
  if note.is_editors { readings.insert(0, [Sign.editors.mark]) }

  (start, end) = (note.start / 2, note.end / 2)
  var parts = lemma(edition, start, end)
  for index, reading in readings {
    invariant every part: Text {
      if is_label(part) {
        parts.has(part) == any done in readings[..index] { done.has(part) }
      }
    }

    parts.push(if index == 0 { Sign.lemma_end.mark } else { Sign.separator.mark })
    parts.extend(reading)
  }

  last_line = edition.line_of(2 * end)
  first_line = if start == end { last_line } else { edition.line_of(2 * start + 1) }
  Entry { start, end, first_line, last_line, parts }
}

pub fn entries(edition: Edition, listing: Listing) -> List<Entry> {
  // There's an entry for each of the chosen notes, and no other.
  claim result.size == selection.printed_notes(edition, listing).size
  claim every at, note in selection.printed_notes(edition, listing) {
    result[at] == entry(edition, note)
  }

  selection.printed_notes(edition, listing).map(note => entry(edition, note))
}

pub data Apparatus { notes: List<Entry>, accidentals: List<Entry> }

pub fn Apparatus.new(edition: Edition) -> Apparatus {
  Apparatus { notes: entries(edition, :wording), accidentals: entries(edition, :accidentals) }
}

const pair_mark = "="

fn side(words: [Text]) -> Text {
  words
    .map(word => if word == pair_mark or word.starts_with(escape_mark) {
      "{escape_mark}{word}"
    } else {
      word
    })
    .join(" ")
}

pub fn pair_row(pair: Pair) -> Text { "{side(pair.ours)} {pair_mark} {side(pair.theirs)}" }
