// The published edition: numbered lines, notes, and a key to the copies and the signs.
import printf
import unicode
import ./apparatus { Apparatus, Entry }
import ./edition { Edition }
import ./proofread
import ./transcription { siglum }

const note_width = 72
const margin = 6

const key = """
  A note gives a line number, the text's words, ] and what other copies read.
  Differences of wording, and all that's missing from a copy, are in NOTES.
  Readings that differ only in capitals, ſ and s, v and u, j and i, the
  punctuation around words or paired spellings are in ACCIDENTALS, and those
  pairs are in SPELLINGS. A note can be in both NOTES and ACCIDENTALS.
  A copy that neither names agrees with the text, unless it's missing there.
  |          separates the readings
  om.        the copy omits these words
  [missing]  the copy's page is missing or damaged, so its reading is unknown
  frag.      the words that survive beside such a gap
  ed.        the text is the editor's, and is found in no copy
  ^          the place beside this word, where the text has nothing
  …          and all the words between
  #2         the second time that these words begin in the line
  =          the editor takes these for two spellings of the same words
  \\          what follows is a word, and not one of these signs
  """

// Later rows are indented, so only an entry's first row begins with a number.
fn add_entry(edit document: Text, entry: Entry) {
  var row = entry.label().pad_end(margin - 1), used = row.size
  for index, part in entry.parts {
    width = 1 + unicode.display_width(part)
    if index > 0 and used + width > note_width {
      document.add("{row}\n")
      (row, used) = (" ".repeat(margin + 1), margin + 1)
    }

    row.add(" {part}")
    used += width
  }

  document.add("{row}\n")
}

fn format(edition: Edition) -> Text {
  var document = "TEXT\n\n"
  for index, line in edition.lines {
    if index > 0 and edition.text.breaks[line.start] { document.add("\n") }
    words = edition.text.words[line.start..line.end]
    document.add("{"{index + 1}".pad_start(margin - 2)}  {words.join(" ")}\n")
  }

  entries = Apparatus(edition)
  document.add("\nNOTES\n\n")
  for entry in entries.notes { add_entry(edit document, entry) }

  if not entries.accidentals.is_empty() { document.add("\nACCIDENTALS\n\n") }
  for entry in entries.accidentals { add_entry(edit document, entry) }

  if not edition.spellings.pairs.is_empty() { document.add("\nSPELLINGS\n\n") }
  for pair in edition.spellings.pairs { document.add("{apparatus.pair_row(pair)}\n") }

  document.add("\nCOPIES\n\n")
  for index, witness in edition.witnesses {
    document.add("{siglum(index).pad_end(margin)}{printf.replace_control_chars(witness.name)}\n")
  }

  document.add("\nKEY\n\n{key}\n")
  document
}

// Reads the export back before it's handed over, since a wrong note would otherwise be published.
pub fn document(edition: Edition) -> Text {
  claim proofread.first_fault(result, edition.text.words, edition.witnesses) is none

  written = format(edition)
  if proofread.first_fault(written, edition.text.words, edition.witnesses) is some(fault) {
    panic("the export is wrong: {fault.message}")
  }

  written
}
