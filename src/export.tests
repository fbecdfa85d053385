import ./rebuild
import ./samples

test "an export has numbered lines, notes and the copies' names" {
  edition = samples.edition("Of Bread\n\nThe poor want cheap bread.", [
    "Of Bread The poore want bread.",
    "[missing] The poore want cheap bread.",
  ])
  expect document(edition).starts_with("""
    TEXT

       1  Of Bread

       2  The poor want cheap bread.

    NOTES

    1     Of Bread ] [missing] (B)
    2     poor ] ed. | poore (A,B)
    2     cheap ] om. (A)

    COPIES

    A     copy1.txt
    B     copy2.txt

    KEY
    """)
}

test "a long note is wrapped" {
  rows = document(samples.edition("a b", ["a {samples.prose_words(100, 1).join(" ")} b"])).lines()
  expect rows.all(row => row.char_count() <= 80)
    and rows.count(row => row.starts_with("        ")) > 3
}

fn expect_rebuilt(text: Str, sources: [Text]) {
  edition = samples.edition(text, sources)
  export = rebuild.read_export(format(edition)) else panic("it can't be read")
  for index, witness in edition.witnesses {
    expect export.rebuilt(siglum(index)).words == witness.prose.words
  }

  expect proofread.first_fault(format(edition), edition.text.words, edition.witnesses) is none
}

test "every copy is rebuilt from the export" (text: List<samples.Piece>, copies: samples.Copies) {
  expect_rebuilt(samples.source(text), samples.sources(copies))
}

test "every scrap is rebuilt from the export, even one that's a word of the text" (
  text: List<samples.Word>,
  copies: samples.Copies,
) {
  touching = each(" [missing]", "[missing] ")
  expect_rebuilt(
    samples.phrase(text),
    copies.map(pieces => samples.source(pieces).replace(touching, "[missing]")),
  )
}

const awkward_words: List<Text> = [
  "]",
  "|",
  "…",
  "^",
  "om.",
  "ed.",
  "frag.",
  "[missing]",
  "#2",
  "#",
  "\\",
  "\\]",
  `\\]`,
  "(A)",
  "NOTES",
  "1",
  "\n\n",
  "\x00",
  "\u{85}",
]

test "words that look like signs are rebuilt from the export" (
  text: List<u8>,
  first: List<u8>,
  second: List<u8>,
) {
  sources = [text, first, second].map(picks => {
    picks.map(pick => awkward_words[pick % awkward_words.size]).join(" ")
  })

  expect_rebuilt(sources[0], sources[1..])
}

test "the pamphlet's own brackets are rebuilt from the export" (text: List<u8>, picks: List<u8>) {
  words = awkward_words + ["[", "[found", "missing]", `\[that]`]
  wordings = [text, picks].map(list => list.map(pick => words[pick % words.size]).join(" "))
  expect_rebuilt(wordings[0], [wordings[1].replace("[", `\[`).replace("]", `\]`)])
}

test "any text is rebuilt from the export" (text: Text, source: Text) {
  _ = samples.witnesses([source]) catch _ { return }
  expect_rebuilt(text, [source])
}

test "more copies than letters are told apart" {
  expect_rebuilt("a b c", List.filled_by(60, index => "a w{index % 29} c"))
}

// Whether some copy has a fragment on words of which it has lost none, as it can where they share a
// note for their spacing. Without `frag.` that's a variant beside a gap, which is just as true of
// the transcription.
fn has_fragment_with_no_loss(edition: Edition) -> Bool {
  any note in edition.notes {
    note.start / 2 < note.end / 2 and any group in note.groups {
      group.reading.is_incomplete and every at in note.start / 2..note.end / 2 {
        not edition.alignments[group.copies[0]].is_missing_at(2 * at + 1)
      }
    }
  }
}

test "a slip in any one sign or group of any export is noticed" (
  text: List<samples.Word>,
  copies: samples.Copies,
) {
  wording = samples.phrase(text)
  edition = samples.edition(wording, samples.sources(copies))

  // Each note is put on one row, and the key is left off, since it has the signs too.
  written = "{format(edition).cut_text("KEY").0}KEY".replace("\n{" ".repeat(margin + 1)}", "")
  expect proofread.first_fault(written, edition.text.words, edition.witnesses) is none
  for (right, wrong) in [
    ("[missing]", "om."),
    ("om.", "[missing]"),
    (" frag.", ""),
    ("ed. | ", ""),
    (" ] ", " ] ed. | "),
    ("om. (A,", "om. (A) | om. ("),
  ] {
    pieces = written.split_text(right).list()
    for at in 1..pieces.size {
      before = pieces[..at].join(right)
      is_on_words = before.lines().last()?.contains("^") == false
      if right == " frag." and is_on_words and has_fragment_with_no_loss(edition) { continue }
      slipped = "{before}{wrong}{pieces[at..].join(right)}"
      expect proofread.first_fault(slipped, edition.text.words, edition.witnesses) is not none
    }
  }
}

test "an export of many lines, from worn copies, has no fault" (seed: u64) {
  original = samples.prose_words(300, seed)
  sources = List.filled_by(4, index => samples.worn(original, seed +% u64(index + 1)))
  expect_rebuilt(samples.worn(original, seed +% 9).replace("[missing]", ""), sources)
}

test "ACCIDENTALS follows NOTES, which is there even if it's empty" {
  written = document(samples.edition("The poor", ["The poor", "the poor"]))
  expect written.contains("\nNOTES\n\n\nACCIDENTALS\n\n1     The ] the (B)\n\nCOPIES\n")
}

test "SPELLINGS has every pair, oldest first, even if no copy uses it" {
  pairs: [Text; 3] = ["to day = today", "poore = poor", `= = \is`]
  spellings = "\n\nSPELLINGS\n\nto day = today\npoore = poor\n\\= = \\\\is\n\nCOPIES\n"
  expect document(samples.edition("poore", ["poore", "poor"], pairs))
    .contains("\nACCIDENTALS\n\n1     poore ] poor (B){spellings}")
  expect document(samples.edition("rich", ["rich", "poor"], pairs))
    .contains("\nNOTES\n\n1     rich ] poor (B){spellings}")
}

type Pairings = List<(samples.Word, samples.Word)> where it.size <= 3

// What's left of generated words if their accidentals are set aside. Paired words get one name.
fn wording_of(words: [Text], pairings: [(samples.Word, samples.Word)]) -> List<Text> {
  var names = words.map(word => word.lower_ascii().replace(",", ""))
  var sides = pairings.flat_map(pair => [pair.0, pair.1]).map(word => small(word))
  for at in 0..pairings.size {
    (kept, dropped) = (copy sides[2 * at], copy sides[2 * at + 1])
    names = names.map(name => if name == dropped { kept } else { name })
    sides = sides.map(name => if name == dropped { kept } else { name })
  }

  names
}

fn small(word: samples.Word) -> Text { samples.spelling(word).lower_ascii().replace(",", "") }

test "NOTES alone gives each copy's wording and missing stretches, whatever is paired" (
  text: List<samples.Word>,
  copies: samples.Copies,
  pairings: Pairings,
) {
  pairs = pairings.map(pair => "{small(pair.0)} = {small(pair.1)}")
  edition = samples.edition(samples.phrase(text), samples.sources(copies), pairs)
  export = rebuild.read_export(document(edition)) else panic("it can't be read")
  alone = rebuild.Export { ..export, accidentals: [] }
  for index, witness in edition.witnesses {
    read = alone.rebuilt(siglum(index)).words
    expect wording_of(read, pairings) == wording_of(witness.prose.words, pairings)
    for at in 0..text.size {
      expect edition.alignments[index].is_missing_at(2 * at + 1) == alone.notes.any(
        note => note.start <= at < note.end and note.content_for(siglum(index)) == :missing
      )
    }
  }

  // Nor is any accidental left in it.
  for note in alone.notes {
    lemma = wording_of(export.words[note.start..note.end], pairings)
    for variant in note.variants {
      if variant.content is :words(words) { expect wording_of(words, pairings) != lemma }
    }
  }
}
