import ./samples

fn taken(text: Str, source: Str) -> Text {
  edition = samples.edition(text, [source])
  rebased(edition.text, edition.alignments[0]).paragraphs().join(" / ")
}

test "the text takes the copy's wording, accidentals, additions, omissions and paragraphs" {
  expect taken("The poore walk far.\n\nThey pay a penny", "O the poor walk.\n\nThey\n\npay")
    == "O the poor walk. / They / pay"
  expect taken("a\n\nb", "a b") == "a b" and taken("", "a\n\nb") == "a / b" and taken("a", "") == ""
}

test "the text keeps its words and paragraphs where the copy is missing" {
  (source, expected) = each(
    ("One two [missing] six", "One two three / four five / six"),
    ("One two\n\n[missing]\n\nsix", "One two three / four five / six"),
    ("[missing] five six", "one two three / four five six"),
    ("one\n\ntwo [missing]", "one / two three / four five / six"),
    ("one [missing] three four [missing] Six", "one two three four five / Six"),
    ("[missing]", "one two three / four five / six"),
  )
  expect taken("one two three\n\nfour five\n\nsix", source) == expected
}

test "where both lack a page, the text takes the copy's fragments and its break" {
  expect taken("a z", "a b [missing] y z") == "a b y z"
  expect taken("a z", "a\n\n[missing]\n\nz") == "a / z"
}

test "words that are added beside a gap neither lose a paragraph break nor double it" {
  (source, expected) = each(
    ("Amen. So we say [missing] Finis", "Amen. So we say / 1 2 3 4 Finis"),
    ("Amen.\n\nSo we say [missing] Finis", "Amen. / So we say 1 2 3 4 Finis"),
    ("Amen.\n\nSo we say\n\n[missing] Finis", "Amen. / So we say / 1 2 3 4 Finis"),
  )
  expect taken("Amen.\n\n1 2 3 4 Finis", source) == expected
}

// The slow model, which reads the notes as a person would: it puts in each of the copy's readings,
// and passes over those that say that it's missing.
fn by_the_notes(text: Str, sources: [Str], index: Size) -> List<Text> {
  edition = samples.edition(text, sources)
  var words = copy edition.text.words
  for note in reverse edition.notes {
    group = note.groups.first_where(group => group.copies.has(index)) else panic("it's in a group")
    if group.reading.is_missing() { continue }
    words = words[..note.start / 2] + group.reading.words + words[note.end / 2..]
  }

  words
}

test "it's the text that comes of adopting each reading that the notes give for the copy" (
  pieces: List<samples.Piece>,
  copies: samples.Copies,
) {
  (text, written) = (samples.source(pieces), copies.map(item => samples.source(item)))
  sources = written.map(source => source[..])
  edition = samples.edition(text, sources)
  for index, base in edition.alignments {
    changed = rebased(edition.text, base)
    expect changed.words == by_the_notes(text, sources, index)
    if not base.witness.gaps.has(true) { expect changed == base.witness.prose }
  }
}

test "a copy that has only lost a page changes nothing in its own text" (seed: u64, a: u8, b: u8) {
  pieces = samples.prose_words(255, seed).map(word => if word == "of" { "\n\nOf" } else { word })
  (start, end) = (min(a, b), max(a, b))
  if start == end { return }
  text = pieces.join(" ")
  source = "{pieces[..start].join(" ")}\n\n[missing]\n\n{pieces[end..].join(" ")}"
  expect taken(text, source) == Prose.parse(text).paragraphs().join(" / ")
}
