// Reads an export and rebuilds the copies from nothing else, as a reader would by following its
// key. This checks the code that writes the export, so it deliberately shares none of it.

// What a note says that some copies have.
pub type Content = words(List<Text>) | fragment(List<Text>) | omitted | missing

pub fn Content.wording(self) -> List<Text> {
  match self {
    :words(words) | :fragment(words) => words
    :omitted | :missing => []
  }
}

pub data Variant { content: Content, sigla: List<Text> }

// A note on the words from `start` up to `end`, or on the space before `start` if they're equal.
pub data Footnote { start: Size, end: Size, is_editors: Bool, variants: List<Variant> }

pub data Source { siglum: Text, name: Text }

pub data Export {
  words: List<Text>,
  notes: List<Footnote>,
  accidentals: List<Footnote>,
  sources: List<Source>,
}

// A copy as the export gives it. For each of the text's words, `is_kept` says whether the copy is
// left with it, and `places` says how many of the copy's words come before it, or before what
// stands for it. `places` has one more entry, for the end.
pub data Rebuilt { words: List<Text>, is_kept: List<Bool>, places: List<Size> }

// The text's words, and the position of the first word of each line.
type Printed { words: List<Str>, line_starts: List<Size> }

fn is_heading(row: Str) -> Bool {
  row is "TEXT" | "NOTES" | "ACCIDENTALS" | "SPELLINGS" | "COPIES" | "KEY"
}

fn has_headings_in_order(document: Str) -> Bool {
  headings = document.lines().filter(row => is_heading(row)).join(" ")
  headings.strip_prefix("TEXT NOTES")?.strip_suffix(" COPIES KEY")
    is some("" | " ACCIDENTALS" | " SPELLINGS" | " ACCIDENTALS SPELLINGS")
}

// The rows from this heading up to the next, without the blank ones. A list that's left out has
// no rows.
fn section(document: Str, heading: Str) -> List<Str> {
  from document

  rows = document.lines()
  below = rows[(rows.find(heading) else return []) + 1..]
  below[..below.find_where(row => is_heading(row)) else below.size].filter(row => row != "")
}

fn parts_of(row: Str) -> List<Str> { row.split(' ').filter(part => not part.is_empty()) }

fn read_text(rows: [Str]) -> Printed? {
  from rows

  var printed = Printed { words: [], line_starts: [] }
  for index, row in rows {
    parts = parts_of(row)
    if parts.first() != "{index + 1}" { return none }
    printed.line_starts.push(printed.words.size)
    printed.words.extend(parts[1..])
  }

  printed
}

// Returns the parts of each note, which may go on over indented rows.
fn read_notes(rows: [Str]) -> List<List<Str>>? {
  var notes = List<List<Str>>()
  for row in rows {
    if not row.starts_with(" ") { notes.push([]) }
    if notes.is_empty() { return none }
    notes[notes.size - 1].append(parts_of(row))
  }

  notes
}

fn unescaped(parts: [Str]) -> List<Text> { parts.map(part => "{part.trim_prefix("\\")}") }

// Returns the range of the words that are quoted from this line.
fn Printed.locate(self, line_number: Int, quote: [Str]) -> (Size, Size)? {
  number = (try quote.last()).strip_prefix("#")
  occurrence = if number is some(digits) { try digits.to_int() } else { 1 }
  wanted = unescaped(if number is none { quote } else { quote[..quote.size - 1] })

  var seen = 0
  for at in try @line_starts.get(line_number - 1)..(@line_starts.get(line_number)
      else @words.size) {
    if @words[at..].first_items(wanted.size).join(" ") == wanted.join(" ") { seen += 1 }
    if seen == occurrence { return (at, at + wanted.size) }
  }

  none
}

fn Printed.lemma_range(self, label: Str, lemma: [Str]) -> (Size, Size)? {
  (first, last) = label.cut('-')
  first_line = try first.to_int()
  if lemma.first() == "^" { return (0, 0) }
  if lemma.last() == "^" {
    (_, end) = try @locate(first_line, lemma[..lemma.size - 1])
    return (end, end)
  }

  ellipsis = lemma.find("…") else return @locate(first_line, lemma)
  (start, _) = try @locate(first_line, lemma[..ellipsis])
  (_, end) = try @locate(try (last else first).to_int(), lemma[ellipsis + 1..])
  (start, end)
}

fn read_words(parts: [Str]) -> List<Text>? {
  has_sign = parts.any(part => part is "om." | "[missing]" | "frag." | "ed." | "]" | "^" | "…")
  if parts.is_empty() or has_sign { none } else { unescaped(parts) }
}

fn read_variant(parts: [Str]) -> Variant? {
  sigla = try (try (try parts.last()).strip_prefix("(")).strip_suffix(")")
  wording = parts[..parts.size - 1]
  content: Content = match wording {
    ["om."] => :omitted
    ["[missing]"] => :missing
    _ if wording.last() == "frag." => :fragment(try read_words(wording[..wording.size - 1]))
    else => :words(try read_words(wording))
  }

  Variant { content, sigla: sigla.split(',').map(siglum => "{siglum}") }
}

fn Printed.read_note(self, parts: [Str]) -> Footnote? {
  bracket = try parts.find("]")
  (start, end) = try @lemma_range(try parts[..bracket].first(), parts[1..bracket])
  if start > end { return none }

  var note = Footnote { start, end, is_editors: false, variants: [] }
  for index, reading in parts[bracket + 1..].split_where(part => part == "|") {
    if index == 0 and reading is ["ed."] {
      note.is_editors = true
    } else {
      note.variants.push(try read_variant(reading))
    }
  }

  note
}

fn Printed.read_list(self, rows: [Str]) -> List<Footnote>? {
  var notes = List<Footnote>()
  for parts in try read_notes(rows) { notes.push(try @read_note(parts)) }
  notes
}

fn read_source(row: Str) -> Source {
  (siglum, name) = row.cut(' ')
  Source { siglum, name: (name else "").trim() }
}

// Returns none if the lines are misnumbered, or a note is malformed or can't be placed in the text.
pub fn read_export(document: Str) -> Export? {
  if not has_headings_in_order(document) { return none }
  printed = try read_text(section(document, "TEXT"))
  Export {
    words: printed.words.map(word => "{word}"),
    notes: try printed.read_list(section(document, "NOTES")),
    accidentals: try printed.read_list(section(document, "ACCIDENTALS")),
    sources: section(document, "COPIES").map(row => read_source(row)),
  }
}

// Returns none if the copy isn't named.
pub fn Footnote.content_for(self, siglum: Str) -> Content? {
  @variants.first_where(variant => variant.sigla.any(named => named == siglum))?.content
}

pub fn Export.rebuilt(self, siglum: Str) -> Rebuilt {
  size = @words.size
  var is_kept = List.filled(size, true)
  var added = List.filled(size + 1, List<Text>()), replacing = List.filled(size + 1, List<Text>())
  for list in [@notes[..], @accidentals[..]] {
    for note in list {
      content = note.content_for(siglum) else continue
      for at in note.start..note.end { is_kept[at] = false }
      edit place = if note.start == note.end { added[note.start] } else { replacing[note.start] }
      place.append(content.wording())
    }
  }

  var words = List<Text>(), places = List<Size>()
  for at in 0..=size {
    words.extend(added[at])
    places.push(words.size)
    words.extend(replacing[at])
    if at < size and is_kept[at] { words.push(@words[at]) }
  }

  Rebuilt { words, is_kept, places }
}
