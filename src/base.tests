import ./notes
import ./samples { reading_in }

fn taken(text: Str, source: Str) -> Text {
  edition = samples.edition(text, [source])
  rebased(edition.text, edition.alignments[0]).paragraphs().join(" / ")
}

test "the text takes the copy's wording, accidentals, additions, omissions and paragraphs" {
  expect taken("The poore walk far.\n\nThey pay a penny", "O the poor walk.\n\nThey\n\npay")
    == "O the poor walk. / They / pay"
  expect taken("a\n\nb", "a b") == "a b" and taken("", "a\n\nb") == "a / b" and taken("a", "") == ""
}

test "the text keeps its words and paragraphs where the copy is missing" {
  (source, expected) = each(
    ("One two [missing] six", "One two three / four five / six"),
    ("One two\n\n[missing]\n\nsix", "One two three / four five / six"),
    ("[missing] five six", "one two three / four five six"),
    ("one\n\ntwo [missing]", "one / two three / four five / six"),
    ("one [missing] three four [missing] Six", "one two three four five / Six"),
    ("[missing]", "one two three / four five / six"),
  )
  expect taken("one two three\n\nfour five\n\nsix", source) == expected
}

test "where both lack a page, the text takes the copy's fragments and its break" {
  expect taken("a z", "a b [missing] y z") == "a b y z"
  expect taken("a z", "a\n\n[missing]\n\nz") == "a / z"
}

test "the text keeps its break where the copy has lost nothing else" {
  expect taken("a\n\nz", each("a [missing] z", "a [missing]z")) == "a / z"
}

test "words that are added beside a gap neither lose a paragraph break nor double it" {
  (source, expected) = each(
    ("Amen. So we say [missing] Finis", "Amen. So we say / 1 2 3 4 Finis"),
    ("Amen.\n\nSo we say [missing] Finis", "Amen. / So we say 1 2 3 4 Finis"),
    ("Amen.\n\nSo we say\n\n[missing] Finis", "Amen. / So we say / 1 2 3 4 Finis"),
  )
  expect taken("Amen.\n\n1 2 3 4 Finis", source) == expected
}

// The slow model, which reads the notes as a person would: it puts in each of the copy's readings,
// without their scraps, and passes over those that say that it's missing. A fragment may stand for
// words of which only some are missing, so it's read a slot at a time.
fn by_the_notes(text: Str, sources: [Text], index: Size) -> List<Text> {
  edition = samples.edition(text, sources)
  parts = edition.notes.flat_map(note => {
    if not reading_in(note, index).is_incomplete { return [note] }
    List.filled_by(note.end - note.start, at => {
      notes.note_on(edition.text.words, edition.alignments, note.start + at, note.start + at + 1)
    })
  })

  var words = copy edition.text.words
  for note in reverse parts {
    reading = reading_in(note, index)
    if reading.is_missing() { continue }
    whole = reading.words.filter(word => word is not "toda" | ",")
    words = words[..note.start / 2] + whole + words[note.end / 2..]
  }

  words
}

test "it's the text that comes of adopting each reading that the notes give for the copy" (
  pieces: List<samples.Piece>,
  copies: samples.Copies,
) {
  (text, sources) = (samples.source(pieces), samples.sources(copies))
  edition = samples.edition(text, sources)
  for index, base in edition.alignments {
    changed = rebased(edition.text, base)
    expect changed.words == by_the_notes(text, sources, index)
    if not base.witness.gaps.has(true) { expect changed == base.witness.prose }
  }
}

test "a copy that has only lost a page changes nothing in its own text" (seed: u64, a: u8, b: u8) {
  pieces = samples.prose_words(255, seed).map(word => if word == "of" { "\n\nOf" } else { word })
  (start, end) = (min(a, b), max(a, b))
  if start == end { return }
  text = pieces.join(" ")
  source = "{pieces[..start].join(" ")}\n\n[missing]\n\n{pieces[end..].join(" ")}"
  expect taken(text, source) == Prose.parse(text).paragraphs().join(" / ")
}

// No two of these are much alike, though some look so to the search, which only compares hashes.
const unlike_words: List<Text> = ["the", "pail", "man", "seven", "drink", "common", "in", "to"]

fn unlike(picks: [u8]) -> List<Text> { picks.map(pick => unlike_words[pick % unlike_words.size]) }

type Picks = List<u8> where it.size <= 6

test "whatever a copy has beside its gap, the text keeps the lost words and gains the copy's" (
  seed: u64,
  before_gap: Picks,
  lost: Picks,
  after_gap: Picks,
) {
  around = samples.rare_words(12, seed)
  (head, tail) = (around[..each(0, 1, 6)], around[each(6, 11, 12)..])
  (first, last) = (unlike(before_gap), unlike(after_gap))
  kept = unlike(lost).filter(word => not (first + last).has(word))
  source = (head + first + ["[missing]"] + last + tail).join(" ")
  expect taken((head + kept + tail).join(" "), source)
    == (head + first + kept + last + tail).join(" ")
}

// Goes from the text's word at `start` to the first that the copy isn't missing.
fn expect_shared(text: [Text], base: Alignment, start: Int, direction: Int) {
  var at = start
  while 0 <= at < text.size and base.is_missing_at(2 * at + 1) { at += direction }
  if 0 <= at < text.size {
    expect base.words_in(2 * at + 1, 2 * at + 2) == text[at..at + 1]
  }
}

test "on each side of any gap, the first word that isn't missing is one that the copy has" (
  picks: List<u8>,
  first: List<Picks>,
  second: List<Picks>,
) {
  text = unlike(picks)
  sources = [first, second].map(pages => {
    pages.map(page => unlike(page).join(" ")).join(" [missing] ")
  })

  for base in samples.edition(text.join(" "), sources).alignments {
    for at in 0..=text.size {
      if not base.is_missing_at(2 * at) { continue }
      expect_shared(text, base, start: at - 1, direction: -1)
      expect_shared(text, base, start: at, direction: 1)
    }
  }
}

test "a word that's much alike stays a variant beside a gap" {
  (ours, theirs) = each(("poore", "poor"), ("yeares", "Years,"), ("vp", "up"), ("ſo", "So;"))
  expect taken("we say {ours} 1 2 3 and go", "we say {theirs} [missing] and go")
    == "we say {theirs} 1 2 3 and go"
  expect taken("we say 1 2 3 {ours} and go", "we say [missing] {theirs} and go")
    == "we say 1 2 3 {theirs} and go"
}

test "a shared word isn't given up for one across the gap that only looks like it to the search" {
  expect taken("so the end", "so the old ,[missing] pail end") == "so the old pail end"
  expect taken("so the end", "so pail [missing], old the end") == "so pail old the end"
}

test "a variant beyond the nearest shared word stays one" {
  text = "The poore walk two miles to the river."
  expect taken(text, "The rich walk [missing] to a river.") == "The rich walk two miles to a river."
  expect taken(text, "The rich walke very far [missing] river.")
    == "The rich walke very far two miles to the river."
  expect taken(text, "The [missing] far off mile unto the river.")
    == "The poore walk two far off mile unto the river."
}

// Many of these are the beginning or the end of another.
const nested_words: List<Text> = ["a", "another", "idea", "in", "inn,", "begin", "\n\nIn", `"Tis"`]

type Passage = List<u8> where 1 <= it.size <= 24

test "a copy that's only torn, between any two letters, changes nothing in its own text" (
  picks: Passage,
  start: u8,
  size: u8,
) {
  text = picks.map(pick => nested_words[pick % nested_words.size]).join(" ")
  from = start % text.size
  source = "{text[..from]}[missing]{text[from + size % (text.size - from + 1)..]}"
  expect taken(text, source) == Prose.parse(text).paragraphs().join(" / ")
}

type Scrap = absent | comma | quote | letters

fn Scrap.written(self) -> Text { ["", ",", `"`, "toda"][Int(self)] }

test "a new base is the same with scraps as without, whatever else the copy has" (
  seed: u64,
  before: Scrap,
  after: Scrap,
  added: (Picks, Picks),
  lost: Picks,
  breaks: [Bool; 3],
) {
  around = samples.rare_words(8, seed).chunks(4).map(words => words.join(" "))
  spaces = breaks.map(is_break => if is_break { "\n\n" } else { " " })
  kept = lost.map(pick => "today{pick}").join(" ")
  text = "{around[0]}{spaces[0]}{kept}{spaces[1]}{around[1]}"

  // A mark with no scraps doesn't show which side of it a break is on, so both sides are alike.
  head = "{around[0]} {unlike(added.0).join(" ")}{spaces[2]}"
  tail = "{spaces[2]}{unlike(added.1).join(" ")} {around[1]}"
  expect taken(text, "{head}{before.written()}[missing]{after.written()}{tail}")
    == taken(text, "{head}[missing]{tail}")
}

test "a break on one side of a mark with scraps isn't carried to the other" {
  expect taken("so 1 2 end", "so\n\n,[missing]. the end") == "so 1 2 the end"
}

test "a scrap isn't taken for a whole word nearby" {
  (text, source) = each(
    ("go to another a mile off", "go to a[missing] off"),
    ("set in innumerable ways", "set in in[missing] ways"),
    ("we begin in the yard", "we [missing]in in the yard"),
  )
  expect taken(text, source) == text
}

test "a scrap that the text has exactly is a shared word" {
  expect taken("to the old river, or pay", "to the new river,[missing] pay")
    == "to the new river, or pay"
  expect taken("so 1 2 3 4 5 6 and they walk home now", "so and they walk home[missing]")
    == "so and they walk home now"
}
