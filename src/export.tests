import random
import ./rebuild
import ./samples

test "an export has numbered lines, notes and the copies' names" {
  edition = samples.edition("Of Bread\n\nThe poor want cheap bread.", [
    "Of Bread The poore want bread.",
    "[missing] The poore want cheap bread.",
  ])
  expect document(edition).starts_with("""
    TEXT

       1  Of Bread

       2  The poor want cheap bread.

    NOTES

    1     Of Bread ] [missing] (B)
    2     poor ] ed. | poore (A,B)
    2     cheap ] om. (A)

    COPIES

    A     copy1.txt
    B     copy2.txt

    KEY
    """)
}

test "a long note is wrapped" {
  rows = document(samples.edition("a b", ["a {samples.prose_words(100, 1).join(" ")} b"])).lines()
  expect rows.all(row => row.char_count() <= 80)
    and rows.count(row => row.starts_with("        ")) > 3
}

fn expect_rebuilt(text: Str, sources: [Text]) {
  edition = samples.edition(text, sources.map(source => source[..]))
  export = rebuild.read_export(format(edition)) else panic("it can't be read")
  for index, witness in edition.witnesses {
    expect export.rebuilt(siglum(index)).words == witness.prose.words
  }

  expect proofread.first_fault(format(edition), edition.text.words, edition.witnesses) is none
}

test "every copy is rebuilt from the export" (text: List<samples.Piece>, copies: samples.Copies) {
  expect_rebuilt(samples.source(text), copies.map(pieces => samples.source(pieces)))
}

const awkward_words: List<Text> = [
  "]",
  "|",
  "…",
  "^",
  "om.",
  "ed.",
  "frag.",
  "[missing]",
  "#2",
  "#",
  "\\",
  "\\]",
  `\\]`,
  "(A)",
  "NOTES",
  "1",
  "\n\n",
  "\x00",
  "\u{85}",
]

test "words that look like signs are rebuilt too" (
  text: List<u8>,
  first: List<u8>,
  second: List<u8>,
) {
  sources = [text, first, second].map(picks => {
    picks.map(pick => awkward_words[pick % awkward_words.size]).join(" ")
  })

  expect_rebuilt(sources[0], sources[1..])
}

test "the pamphlet's own brackets are rebuilt too" (text: List<u8>, picks: List<u8>) {
  words = awkward_words + ["[", "[found", "missing]", `\[that]`]
  wordings = [text, picks].map(list => list.map(pick => words[pick % words.size]).join(" "))
  expect_rebuilt(wordings[0], [wordings[1].replace("[", `\[`).replace("]", `\]`)])
}

test "any text is rebuilt" (text: Text, source: Text) {
  _ = samples.witnesses([source]) catch _ { return }
  expect_rebuilt(text, [source])
}

test "more copies than letters are told apart" {
  expect_rebuilt("a b c", List.filled_by(60, index => "a w{index % 29} c"))
}

test "a slip in any one sign or group of any export is noticed" (
  text: List<samples.Word>,
  copies: samples.Copies,
) {
  sources = copies.map(pieces => samples.source(pieces))
  wording = text.map(word => samples.spelling(word)).join(" ")
  edition = samples.edition(wording, sources.map(source => source[..]))

  // Each note is put on one row, and the key is left off, since it has the signs too.
  written = "{format(edition).cut_text("KEY").0}KEY".replace("\n{" ".repeat(margin + 1)}", "")
  expect proofread.first_fault(written, edition.text.words, edition.witnesses) is none
  for (right, wrong) in [
    ("[missing]", "om."),
    ("om.", "[missing]"),
    (" frag.", ""),
    ("ed. | ", ""),
    (" ] ", " ] ed. | "),
    ("om. (A,", "om. (A) | om. ("),
  ] {
    pieces = written.split_text(right).list()
    for at in 1..pieces.size {
      slipped = "{pieces[..at].join(right)}{wrong}{pieces[at..].join(right)}"
      expect proofread.first_fault(slipped, edition.text.words, edition.witnesses) is not none
    }
  }
}

// Returns the words with some changed, added or run together, and some stretches omitted or lost.
fn worn(words: [Text], seed: u64) -> Text {
  var rng = random.new(seed), source = "", at = 0
  while at < words.size {
    (written, used) = match rng.below(80) {
      0 => ("{words[at]}e ", 1)
      1 => ("the ", 0)
      2 => ("{words[at]}", 1)
      3 => ("\n\n", 0)
      4 => ("", rng.below(20))
      5 => (" [missing] ", rng.below(60))
      else => ("{words[at]} ", 1)
    }

    source.add(written)
    at += used
  }

  source
}

test "an export of many lines, from worn copies, has no fault" (seed: u64) {
  original = samples.prose_words(300, seed)
  sources = List.filled_by(4, index => worn(original, seed +% u64(index + 1)))
  expect_rebuilt(worn(original, seed +% 9).replace("[missing]", ""), sources)
}

test "ACCIDENTALS follows NOTES, which is there even if it's empty" {
  written = document(samples.edition("The poor", ["The poor", "the poor"]))
  expect written.contains("\nNOTES\n\n\nACCIDENTALS\n\n1     The ] the (B)\n\nCOPIES\n")
}
