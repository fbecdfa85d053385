// Shares a note's readings between the two printed lists.
import ./edition { Edition }
import ./notes { Group, Note, Reading }

pub type Listing = wording | accidentals

// Whether the reading differs from the text's words in this note, but not in its wording.
pub fn is_accidental(edition: Edition, note: Note, reading: Reading) -> Bool {
  lemma = note.lemma(edition.text.words)
  not reading.is_incomplete
    and reading.words != lemma
    and edition.spellings.is_same_wording(lemma, reading.words)
}

// What one list has of the note. It gets an entry there if that's still a dispute.
pub fn share(edition: Edition, note: Note, listing: Listing) -> Note {
  claim result.start == note.start and result.end == note.end

  // Neither list says anything that the note doesn't, and each names all of its missing copies.
  claim every group in result.groups { note.groups.has(group) }
  claim every group in note.groups {
    if group.reading.is_missing() { result.groups.has(group) }
  }

  claim if result.is_editors { note.is_editors }

  wants_accidentals = listing is :accidentals
  groups = note.groups.filter(group => {
    group.reading.is_missing() or is_accidental(edition, note, group.reading) == wants_accidentals
  })

  is_editors = note.is_editors
    and note.groups.any(group => is_accidental(edition, note, group.reading)) == wants_accidentals
  Note { start: note.start, end: note.end, groups, is_editors }
}

pub fn has_entry(edition: Edition, note: Note, listing: Listing) -> Bool {
  share(edition, note, listing).is_disputed(edition.text.words)
}

// Each reading that differs from the text is in just one list's entry. It's kept out of NOTES
// exactly when it's complete and has the text's wording.
pub proof fn readings_are_listed_once(edition: Edition, note: Note, group: Group) {
  require note.start <= note.end <= 2 * edition.text.words.size + 1, note.groups.has(group)
  require not group.reading.is_missing(), group.reading.words != note.lemma(edition.text.words)
  claim if share(edition, note, :wording) returns wording {
    if share(edition, note, :accidentals) returns accidentals {
      if edition.spellings.is_same_wording(
        note.lemma(edition.text.words),
        group.reading.words,
      ) returns is_same {
        accidentals.groups.has(group) == (is_same and not group.reading.is_incomplete)
          and wording.groups.has(group) != accidentals.groups.has(group)
      }
    }
  }
}

// A note of the editor's has `ed.` once: with its accidentals if it has any, or else in NOTES.
pub proof fn label_stands_once(edition: Edition, note: Note) {
  require note.start <= note.end <= 2 * edition.text.words.size + 1, note.is_editors
  claim if share(edition, note, :wording) returns wording {
    if share(edition, note, :accidentals) returns accidentals {
      wording.is_editors != accidentals.is_editors
        and accidentals.is_editors
          == any group in accidentals.groups { not group.reading.is_missing() }
    }
  }
}
