// The notes of disagreement. They're exact however the copies are aligned and wherever the text is
// divided into passages, since each reading is cut from the copy's own words.
import ./alignment { Alignment }

// What a copy has in a passage. It's incomplete if the copy is missing in any part of it.
pub data Reading { words: List<Text>, is_incomplete: Bool }

pub fn Reading.is_omission(self) -> Bool { @words.is_empty() and not @is_incomplete }
pub fn Reading.is_missing(self) -> Bool { @words.is_empty() and @is_incomplete }

// A missing page is no evidence that there was nothing there.
pub fn Reading.supports(self, wording: [Text]) -> Bool { @words == wording and not @is_missing() }

// A reading, and the indexes of the copies that have it.
pub data Group { reading: Reading, copies: List<Size> }

// What all the copies have in the slots from `start` up to `end`.
pub data Note { start: Size, end: Size, groups: List<Group>, is_editors: Bool }

// The text's own words in the note's passage.
pub fn Note.lemma(self, text: [Text]) -> [Text] {
  from text

  text[@start / 2..@end / 2]
}

// Whether there's more to say of the passage than that some copies are missing.
pub fn Note.is_disputed(self, text: [Text]) -> Bool {
  @is_editors
    or @groups.any(
      group => not group.reading.is_missing() and not group.reading.supports(@lemma(text))
    )
}

pub fn reading_of(alignment: Alignment, start: Size, end: Size) -> Reading {
  var is_incomplete = false
  for slot in start..end {
    if alignment.is_missing_at(slot) { is_incomplete = true }
  }

  Reading { words: copy alignment.words_in(start, end), is_incomplete }
}

// The groups are in the order of their first copies.
fn group(readings: [Reading]) -> List<Group> {
  var groups = List<Group>()
  for index, reading in readings {
    if groups.find_where(group => group.reading == reading) is some(at) {
      groups[at].copies.push(index)
    } else {
      groups.push(Group { reading, copies: [index] })
    }
  }

  groups
}

pub fn note_on(text: [Text], alignments: [Alignment], start: Size, end: Size) -> Note {
  lemma = text[start / 2..end / 2]
  readings = alignments.map(alignment => reading_of(alignment, start, end))

  // Where every copy is missing and the text has nothing either, the editor has made no choice.
  is_blank = lemma.is_empty() and readings.all(reading => reading.words.is_empty())
  is_editors = not is_blank and not readings.any(reading => reading.supports(lemma))
  Note { start, end, groups: group(readings), is_editors }
}

// Returns a note for each passage in which some copy's words aren't the text's. `ends` has the slot
// after each passage, in order.
pub fn collate(text: [Text], alignments: [Alignment], ends: [Size]) -> List<Note> {
  var notes = List<Note>(), start = 0
  for end in ends {
    if alignments.any(alignment => alignment.words_in(start, end) != text[start / 2..end / 2]) {
      notes.push(note_on(text, alignments, start, end))
    }

    start = end
  }

  notes
}
