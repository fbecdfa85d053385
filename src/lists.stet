// Shares a note's readings between the two printed lists.
import ./edition { Edition }
import ./notes { Note, Reading }

pub type Listing = wording | accidentals

// Whether the reading differs from the text's words in this note, but not in its wording.
pub fn is_accidental(edition: Edition, note: Note, reading: Reading) -> Bool {
  lemma = note.lemma(edition.text.words)
  not reading.is_incomplete
    and reading.words != lemma
    and edition.spellings.is_same_wording(lemma, reading.words)
}

// What one list has of the note. It gets an entry there if that's still a dispute.
pub fn share(edition: Edition, note: Note, listing: Listing) -> Note {
  wants_accidentals = listing is :accidentals
  groups = note.groups.filter(group => {
    group.reading.is_missing() or is_accidental(edition, note, group.reading) == wants_accidentals
  })

  is_editors = note.is_editors
    and note.groups.any(group => is_accidental(edition, note, group.reading)) == wants_accidentals
  Note { start: note.start, end: note.end, groups, is_editors }
}

pub fn has_entry(edition: Edition, note: Note, listing: Listing) -> Bool {
  share(edition, note, listing).is_disputed(edition.text.words)
}
