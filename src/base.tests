import ./editors { rebased_on }
import ./notes
import ./samples { Picks, reading_in, unlike }

test "the text takes the copy's wording, accidentals, additions, omissions and paragraphs" {
  expect rebased_on("The poore walk far.\n\nThey pay a penny", "O the poor walk.\n\nThey\n\npay")
    == "O the poor walk. / They / pay"
  expect rebased_on("a\n\nb", "a b") == "a b"
    and rebased_on("", "a\n\nb") == "a / b"
    and rebased_on("a", "") == ""
}

test "the text keeps its words and paragraphs where the copy is missing" {
  (source, expected) = each(
    ("One two [missing] six", "One two three / four five / six"),
    ("One two\n\n[missing]\n\nsix", "One two three / four five / six"),
    ("[missing] five six", "one two three / four five six"),
    ("one\n\ntwo [missing]", "one / two three / four five / six"),
    ("one [missing] three four [missing] Six", "one two three four five / Six"),
    ("[missing]", "one two three / four five / six"),
  )
  expect rebased_on("one two three\n\nfour five\n\nsix", source) == expected
}

test "where both lack a page, the text takes the copy's fragments and its break" {
  expect rebased_on("a z", "a b [missing] y z") == "a b y z"
  expect rebased_on("a z", "a\n\n[missing]\n\nz") == "a / z"
}

test "the text keeps its break where the copy has lost nothing else" {
  expect rebased_on("a\n\nz", each("a [missing] z", "a [missing]z")) == "a / z"
}

test "words that are added beside a gap neither lose a paragraph break nor double it" {
  (source, expected) = each(
    ("Amen. So we say [missing] Finis", "Amen. So we say / 1 2 3 4 Finis"),
    ("Amen.\n\nSo we say [missing] Finis", "Amen. / So we say 1 2 3 4 Finis"),
    ("Amen.\n\nSo we say\n\n[missing] Finis", "Amen. / So we say / 1 2 3 4 Finis"),
  )
  expect rebased_on("Amen.\n\n1 2 3 4 Finis", source) == expected
}

// The slow model, which reads the notes as a person would: it puts in each of the copy's readings,
// without their scraps, and passes over those that say that it's missing. A fragment may stand for
// words of which only some are missing, so it's read a slot at a time.
fn by_the_notes(text: Str, sources: [Text], index: Size) -> List<Text> {
  edition = samples.edition(text, sources)
  parts = edition.notes.flat_map(note => {
    if not reading_in(note, index).is_incomplete { return [note] }
    List.filled_by(note.end - note.start, at => {
      notes.note_on(edition.text.words, edition.alignments, note.start + at, note.start + at + 1)
    })
  })

  var words = copy edition.text.words
  for note in reverse parts {
    reading = reading_in(note, index)
    if reading.is_missing() { continue }
    whole = reading.words.filter(word => word is not "toda" | ",")
    words = words[..note.start / 2] + whole + words[note.end / 2..]
  }

  words
}

test "a new base gives the same text as adopting each reading that the notes give for that copy" (
  pieces: List<samples.Piece>,
  copies: samples.Copies,
) {
  (text, sources) = (samples.source(pieces), samples.sources(copies))
  edition = samples.edition(text, sources)
  for index, base in edition.alignments {
    changed = rebased(edition.text, base)
    expect changed.words == by_the_notes(text, sources, index)
    if not base.witness.gaps.has(true) { expect changed == base.witness.prose }
  }
}

test "a copy that has only lost a page changes nothing in its own text" (seed: u64, a: u8, b: u8) {
  pieces = samples.prose_words(255, seed).map(word => if word == "of" { "\n\nOf" } else { word })
  (start, end) = (min(a, b), max(a, b))
  if start == end { return }
  text = pieces.join(" ")
  source = "{pieces[..start].join(" ")}\n\n[missing]\n\n{pieces[end..].join(" ")}"
  expect rebased_on(text, source) == Prose.parse(text).paragraphs().join(" / ")
}

type Scrap = absent | comma | quote | letters

fn Scrap.written(self) -> Text { ["", ",", `"`, "toda"][Int(self)] }

test "a new base is the same with scraps as without, whatever else the copy has" (
  seed: u64,
  before: Scrap,
  after: Scrap,
  added: (Picks, Picks),
  lost: Picks,
  breaks: [Bool; 3],
) {
  around = samples.rare_words(8, seed).chunks(4).map(words => words.join(" "))
  spaces = breaks.map(is_break => if is_break { "\n\n" } else { " " })
  kept = lost.map(pick => "today{pick}").join(" ")
  text = "{around[0]}{spaces[0]}{kept}{spaces[1]}{around[1]}"

  // A mark with no scraps doesn't show which side of it a break is on, so both sides are alike.
  head = "{around[0]} {unlike(added.0).join(" ")}{spaces[2]}"
  tail = "{spaces[2]}{unlike(added.1).join(" ")} {around[1]}"
  expect rebased_on(text, "{head}{before.written()}[missing]{after.written()}{tail}")
    == rebased_on(text, "{head}[missing]{tail}")
}

test "a break on one side of a mark with scraps isn't carried to the other" {
  expect rebased_on("so 1 2 end", "so\n\n,[missing]. the end") == "so 1 2 the end"
}
