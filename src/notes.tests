import ./align
import ./passages
import ./samples
import ./transcription { siglum }

fn notes_for(text: [Text], sources: [Text]) -> List<Note> {
  alignments = align.align_all(text, samples.witnesses(sources))
  collate(text, alignments, passages.ends(text, alignments))
}

// Returns each note as "lemma: reading=copies …", with ? after what's incomplete, and ! after
// what's the editor's.
fn summary(source: Str, sources: [Text]) -> List<Text> {
  text = samples.split(source)
  notes_for(text, sources).map(note => {
    groups = note.groups.map(group => {
      doubt = if group.reading.is_incomplete { "?" } else { "" }
      "{group.reading.words.join(" ")}{doubt}={group.copies.map(index => siglum(index)).join("")}"
    })

    "{note.lemma(text).join(" ")}{if note.is_editors { "!" } else { "" }}: {groups.join(", ")}"
  })
}

expect summary("a b", ["a b", "a\n\nb"]).is_empty()

test "copies with the same reading are grouped, even if one also differs in the next word" {
  expect summary("the quick brown fox", [
    "the quick brown fox",
    "the fast brown fox",
    "the fast red fox",
  ]) == ["quick: quick=A, fast=BC", "brown: brown=AB, red=C"]
}

test "a phrase gets one note" {
  expect summary("a b c d e", ["a b c d e", "a e", "a e"]) == ["b c d: b c d=A, =BC"]
  expect summary("is truly said", ["is truly said", "truly is said"])
    == ["is truly: is truly=A, truly is=B"]
  expect summary("go to day", ["go to day", "go today", "go to daye"])
    == ["to day: to day=A, today=B, to daye=C"]
  expect summary("go to day ;", ["go To-day ;", "go to daye ;"]).size == 1
  expect summary("go well ;", ["go well;", "go wel ;"]) == ["well ;!: well;=A, wel ;=B"]
}

test "leaving out an ampersand doesn't make the word beside it the editor's" {
  expect summary("poor & needy", ["poore & needy", "poor needy", "poore needy"])
    == ["poor: poore=AC, poor=B", "&: &=A, =BC"]
}

test "a missing page and an omission are different groups" {
  expect summary("a b c d", ["a b c d", "a d", "a [missing] d"]) == ["b c: b c=A, =B, ?=C"]
}

test "a missing page doesn't support leaving it out" {
  expect summary("a d", ["a [missing] d", "a b c d"]) == ["!: ?=A, b c=B"]
  expect summary("a d", ["a d", "a b c d", "a b [missing] d"]) == [": =A, b c=B, b?=C"]
}

test "a note stops at the edge of a gap" {
  expect summary("a b c d", ["a x y d", "a b [missing] d"]) == ["b: x=A, b=B", "c!: y=A, ?=B"]
}

test "a note crosses the edge of a gap inside words that a copy only spaces differently" {
  expect summary("go to day", ["go today", "go to [missing]"]).has("to day!: today=A, to?=B")
}

test "only wording that no copy has is the editor's" {
  copies: [Text; 2] = ["we want bred now", "we wont bread now"]
  expect summary("we want bread now", copies) == ["want: want=A, wont=B", "bread: bred=A, bread=B"]
  expect summary("we want cake now", copies)[1] == "cake!: bred=A, bread=B"
  expect summary("a new b", ["a b", "a b"]) == ["new!: =AB"]
  expect summary("a", ["a b", "a b"]) == ["!: b=AB"]
  expect summary("a guess b", ["a [missing] b"]) == ["guess!: ?=A"]
}

test "a word between two copies' omissions is the editor's" {
  expect summary("x a b c y", ["x c y", "x a y"]) == ["a: =A, a=B", "b!: =AB", "c: c=A, =B"]
}

test "no word that the copies lack goes unlabeled" (
  wording: List<samples.Word>,
  copies: samples.Copies,
) {
  text = wording.map(word => samples.spelling(word))
  sources = samples.sources(copies)
  notes = notes_for(text, sources)
  for at, word in text {
    if sources.any(source => source.words().has(word)) { continue }
    expect notes.any(note => note.is_editors and note.start <= 2 * at + 1 < note.end)
  }
}

type Treatment = kept | respelled | omitted
type Treatments = List<[Treatment; 6]> where 1 <= it.size <= 4

// Words without letters have only one spelling.
const spellings: List<(Text, Text)> = [
  ("poor", "poore"),
  ("&", "&"),
  ("hungry", "hungrie"),
  ("1642", "1642"),
  ("—", "—"),
  ("citizens", "citizenes"),
]

fn Treatment.applied(self, at: Size) -> Text {
  match self {
    :kept => spellings[at].0
    :respelled => spellings[at].1
    :omitted => ""
  }
}

// Pairs each of the text's words with the one at its position, unless that's empty.
fn word_for_word(words: [Text]) -> Alignment {
  Alignment {
    witness: samples.witnesses([words.join(" ")])[0],
    cuts: List.filled_by(2 * words.size + 2, slot => words[..slot / 2].count(word => word != "")),
  }
}

test "copies are grouped by what they have for each word, and it's the editor's if none has it" (
  copies: Treatments,
) {
  text = spellings.map(pair => pair.0)
  written = copies.map(treatments => List.filled_by(text.size, at => treatments[at].applied(at)))
  alignments = written.map(words => word_for_word(words))
  for note in collate(text, alignments, passages.ends(text, alignments)) {
    for at in note.start / 2..note.end / 2 {
      expect note.is_editors == written.all(words => words[at] != text[at])
      expect note.groups.size == Set.of(written.map(words => words[at])).size
    }
  }
}
