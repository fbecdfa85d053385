// Rebuilds a copy's words from nothing but an export, as a reader would by following its key. This
// checks the code that writes the export, so it deliberately shares none of it.

// The text's words, and the position of the first word of each line.
type Printed { words: List<Str>, line_starts: List<Size> }

// The rows from this heading up to that one, without the blank ones.
fn section(document: Str, heading: Str, next_heading: Str) -> List<Str>? {
  from document

  rows = document.lines()
  (start, end) = (try rows.find(heading), try rows.find(next_heading))
  rows[start + 1..end].filter(row => not row.is_empty())
}

fn parts_of(row: Str) -> List<Str> { row.split(' ').filter(part => not part.is_empty()) }

fn read_text(rows: [Str]) -> Printed {
  var printed = Printed { words: [], line_starts: [] }
  for row in rows {
    printed.line_starts.push(printed.words.size)
    printed.words.extend(parts_of(row)[1..])
  }

  printed
}

// Returns the parts of each note, which may go on over indented rows.
fn read_notes(rows: [Str]) -> List<List<Str>> {
  var notes = List<List<Str>>()
  for row in rows {
    if not row.starts_with(" ") { notes.push([]) }
    notes[notes.size - 1].append(parts_of(row))
  }

  notes
}

fn unescaped(parts: [Str]) -> List<Text> { parts.map(part => "{part.trim_prefix("\\")}") }

// Returns the range of the words that are quoted from this line.
fn Printed.locate(self, line_number: Int, quote: [Str]) -> (Size, Size)? {
  number = (try quote.last()).strip_prefix("#")
  occurrence = if number is some(digits) { try digits.to_int() } else { 1 }
  wanted = unescaped(if number is none { quote } else { quote[..quote.size - 1] })

  var seen = 0
  for at in try @line_starts.get(line_number - 1)..(@line_starts.get(line_number)
      else @words.size) {
    if @words[at..].first_items(wanted.size).join(" ") == wanted.join(" ") { seen += 1 }
    if seen == occurrence { return (at, at + wanted.size) }
  }

  none
}

fn Printed.lemma_range(self, label: Str, lemma: [Str]) -> (Size, Size)? {
  (first, last) = label.cut('-')
  first_line = try first.to_int()
  if lemma.first() == "^" { return (0, 0) }
  if lemma.last() == "^" {
    (_, end) = try @locate(first_line, lemma[..lemma.size - 1])
    return (end, end)
  }

  ellipsis = lemma.find("…") else return @locate(first_line, lemma)
  (start, _) = try @locate(first_line, lemma[..ellipsis])
  (_, end) = try @locate(try (last else first).to_int(), lemma[ellipsis + 1..])
  (start, end)
}

// Returns this copy's words in a note's readings, or none if it isn't named there.
fn reading_for(siglum: Str, readings: [Str]) -> List<Text>? {
  for reading in readings.split_where(part => part == "|") {
    sigla = try reading.last()
    if not sigla.trim_prefix("(").trim_suffix(")").split(',').has(siglum) { continue }
    words = reading[..reading.size - 1].filter(part => part is not "om." | "[missing]" | "frag.")
    return unescaped(words)
  }

  none
}

// Returns none if a note can't be placed in the text.
pub fn copy_words(document: Str, siglum: Str) -> List<Text>? {
  printed = read_text(try section(document, "TEXT", "NOTES"))
  size = printed.words.size
  var is_kept = List.filled(size, true), added_before = List.filled(size + 1, List<Text>())
  for note in read_notes(try section(document, "NOTES", "COPIES")) {
    bracket = try note.find("]")
    words = reading_for(siglum, note[bracket + 1..]) else continue
    (start, end) = try printed.lemma_range(note[0], note[1..bracket])
    for at in start..end { is_kept[at] = false }
    added_before[start].append(words)
  }

  var rebuilt = List<Text>()
  for at, added in added_before {
    rebuilt.extend(added)
    if at < size and is_kept[at] { rebuilt.push(printed.words[at]) }
  }

  rebuilt
}
