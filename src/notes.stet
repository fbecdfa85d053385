// The notes of disagreement. They're exact however the copies are aligned and wherever the text is
// divided into passages, since each reading is cut from the copy's own words.
import ./alignment { Alignment }
import ./slots { is_space }

// What a copy has in a passage. It's incomplete if the copy is missing in any part of it, unless
// the gap only borders on its words.
pub data Reading { words: List<Text>, is_incomplete: Bool }

pub fn Reading.is_omission(self) -> Bool { @words.is_empty() and not @is_incomplete }
pub fn Reading.is_missing(self) -> Bool { @words.is_empty() and @is_incomplete }

// A missing page is no evidence that there was nothing there.
pub fn Reading.supports(self, wording: [Text]) -> Bool { @words == wording and not @is_missing() }

// A reading, and the indexes of the copies that have it.
pub data Group { reading: Reading, copies: List<Size> }

// What all the copies have in the slots from `start` up to `end`.
pub data Note { start: Size, end: Size, groups: List<Group>, is_editors: Bool }

// The text's own words in the note's passage.
pub fn Note.lemma(self, text: [Text]) -> [Text] {
  from text

  text[@start / 2..@end / 2]
}

// The groups that a printed note names. The others agree with the text.
pub fn Note.dissenters(self, text: [Text]) -> List<Group> {
  @groups.filter(group => not group.reading.supports(@lemma(text)))
}

// Whether there's more to say of the passage than that some copies are missing.
pub fn Note.is_disputed(self, text: [Text]) -> Bool {
  claim if @start <= @end <= 2 * text.size + 1 {
    result
      == (@is_editors or any group in @groups {
        not group.reading.is_missing() and group.reading.words != text[@start / 2..@end / 2]
      })
  }

  @is_editors
    or @groups.any(
      group => not group.reading.is_missing() and not group.reading.supports(@lemma(text))
    )
}

// Whether this slot is at an end of the passage, and the copy has nothing there but words further
// in.
fn is_bare_edge(alignment: Alignment, start: Size, end: Size, slot: Size) -> Bool {
  is_space(slot)
    and (slot == start or slot + 1 == end)
    and alignment.cuts[slot] == alignment.cuts[slot + 1]
    and alignment.cuts[start] < alignment.cuts[end]
}

pub fn reading_of(alignment: Alignment, start: Size, end: Size) -> Reading {
  claim result.words == alignment.words_in(start, end)
  claim result.is_incomplete == any slot in start..end {
    alignment.is_missing_at(slot) and not is_bare_edge(alignment, start, end, slot)
  }

  // However a copy is aligned, it's never said to omit words, or to agree that there are none, at a
  // place where its transcription marks a gap.
  claim if start < end
      and result.words.is_empty()
      and alignment.witness.gaps[alignment.cuts[start]] {
    result.is_missing() and not result.is_omission() and not result.supports([])
  }

  // Nor is a copy that has no gaps ever called incomplete.
  claim if result.is_incomplete { alignment.witness.gaps.has(true) }

  var is_incomplete = false
  for slot in start..end {
    if alignment.is_missing_at(slot) and not is_bare_edge(alignment, start, end, slot) {
      is_incomplete = true
    }
  }

  Reading { words: copy alignment.words_in(start, end), is_incomplete }
}

// Each copy is in the group that has its reading, no two groups have the same reading, and no
// group has any other copy.
spec fn is_grouping(groups: [Group], readings: [Reading]) -> Bool {
  (every index in 0..readings.size {
    any group in groups { group.copies.has(index) }
  })
    and (every group in groups {
      group.copies.size > 0 and every index in group.copies {
        index < readings.size and readings[index] == group.reading
      }
    })
    and (every i in 0..groups.size {
      every j in 0..i { groups[i].reading != groups[j].reading }
    })
}

// The groups are in the order of their first copies.
fn grouped(readings: [Reading]) -> List<Group> {
  claim is_grouping(result, readings)

  var groups = List<Group>()
  for index, reading in readings {
    if groups.find_where(group => group.reading == reading) is some(at) {
      groups[at].copies.push(index)
    } else {
      groups.push(Group { reading, copies: [index] })
    }
  }

  groups
}

// Whether each copy has been aligned with a text of this many words.
pub fn fits(alignments: [Alignment], word_count: Size) -> Bool {
  alignments.all(alignment => alignment.cuts.size == 2 * word_count + 2)
}

spec fn stretch(alignment: Alignment, start: Int, end: Int) -> [Text] {
  if not 0 <= start <= end < alignment.cuts.size { return [] }
  alignment.witness.prose.words[alignment.cuts[start]..alignment.cuts[end]]
}

// The words that a note gives for a copy.
spec fn words_for(note: Note, index: Int) -> [Text] {
  at = note.groups.find_where(group => group.copies.any(member => member == index)) else return []
  note.groups[at].reading.words
}

// What a reader gets for a copy, up to the slot `end`, by putting its readings into the text.
pub spec fn rebuilt(text: [Text], notes: [Note], index: Int, end: Int) -> [Text] {
  if not 0 <= end / 2 <= text.size { return [] }
  last = notes.last() else return text[..end / 2]
  if last.end > end { return [] }
  rebuilt(text, notes[..notes.size - 1], index, last.start)
    + words_for(last, index)
    + text[last.end / 2..end / 2]
}

pub fn note_on(text: [Text], alignments: [Alignment], start: Size, end: Size) -> Note {
  require start <= end <= 2 * text.size + 1, fits(alignments, text.size)
  claim result.start == start and result.end == end
  claim is_grouping(result.groups, alignments.map(alignment => reading_of(alignment, start, end)))
  claim every index in 0..alignments.size {
    words_for(result, index) == stretch(alignments[index], start, end)
  }

  // Words are the editor's exactly when no copy has them here.
  claim if start / 2 < end / 2 {
    result.is_editors == every alignment in alignments {
      stretch(alignment, start, end) != text[start / 2..end / 2]
    }
  }

  // Leaving words out is hers exactly when every copy either has some or is missing.
  claim if start / 2 == end / 2 {
    result.is_editors
      == ((any alignment in alignments { stretch(alignment, start, end).size > 0 })
        and every alignment in alignments {
          stretch(alignment, start, end).size > 0
            or any slot in start..end { alignment.is_missing_at(slot) }
        })
  }

  lemma = text[start / 2..end / 2]
  readings = alignments.map(alignment => reading_of(alignment, start, end))

  // Where every copy is missing and the text has nothing either, the editor has made no choice.
  is_blank = lemma.is_empty() and readings.all(reading => reading.words.is_empty())
  is_editors = not is_blank and not readings.any(reading => reading.supports(lemma))
  Note { start, end, groups: grouped(readings), is_editors }
}

// Whether the copy has other words than the text here, and isn't just missing.
spec fn differs(alignment: Alignment, text: [Text], start: Int, end: Int) -> Bool {
  0 <= start <= end <= 2 * text.size + 1
    and end < alignment.cuts.size
    and stretch(alignment, start, end) != text[start / 2..end / 2]
    and (stretch(alignment, start, end).size > 0
      or every slot in start..end { not alignment.is_missing_at(slot) })
}

// A note is disputed, and so printed, exactly when it's the editor's or a copy differs.
pub proof fn is_disputed_rightly(text: [Text], alignments: [Alignment], start: Size, end: Size) {
  require start <= end <= 2 * text.size + 1, fits(alignments, text.size)
  claim if note_on(text, alignments, start, end) returns note {
    if note.is_disputed(text) returns is_disputed {
      is_disputed
        == (note.is_editors or any alignment in alignments { differs(alignment, text, start, end) })
    }
  }

  if note_on(text, alignments, start, end) returns note {
    spec lemma = text[start / 2..end / 2]
    spec readings = alignments.map(alignment => reading_of(alignment, start, end))
    prove every index in 0..alignments.size {
      differs(alignments[index], text, start, end)
        == (not readings[index].is_missing() and not readings[index].supports(lemma))
    }

    prove every group in note.groups {
      group.copies[0] < alignments.size and group.reading == readings[group.copies[0]]
    }
  }
}

// Whether some copy has the word at this position, anywhere.
pub spec fn is_attested(text: [Text], alignments: [Alignment], at: Int) -> Bool {
  0 <= at < text.size
    and any alignment in alignments { alignment.witness.prose.words.has(text[at]) }
}

// Whether each word before `end` that the copies all lack is in a note that labels it.
pub spec fn labels_all(text: [Text], alignments: [Alignment], notes: [Note], end: Int) -> Bool {
  every at in 0..end {
    is_attested(text, alignments, at)
      or any note in notes { note.is_editors and note.start / 2 <= at < note.end / 2 }
  }
}

proof fn agreement_attests(text: [Text], alignments: [Alignment], start: Size, end: Size) {
  require start <= end <= 2 * text.size + 1, fits(alignments, text.size)
  claim if any alignment in alignments {
    stretch(alignment, start, end) == text[start / 2..end / 2]
  } {
    every at in start / 2..end / 2 { is_attested(text, alignments, at) }
  }
}

// Returns a note for each passage in which some copy's words aren't the text's. `ends` has the slot
// after each passage, in order.
pub fn collate(text: [Text], alignments: [Alignment], ends: [Size]) -> List<Note> {
  require fits(alignments, text.size), ends.is_sorted(), ends.last() == 2 * text.size + 1
  claim every index in 0..alignments.size {
    rebuilt(text, result, index, 2 * text.size + 1) == alignments[index].witness.prose.words
  }

  claim every note in result { note.start <= note.end <= 2 * text.size + 1 }
  claim every note in result { note == note_on(text, alignments, note.start, note.end) }
  claim if alignments.size > 0 { labels_all(text, alignments, result, text.size) }

  var notes = List<Note>(), start = 0
  for at, end in ends {
    invariant start == if at == 0 { 0 } else { ends[at - 1] }
    invariant every note in notes {
      note.start <= note.end <= start and note == note_on(text, alignments, note.start, note.end)
    }

    invariant every index in 0..alignments.size {
      rebuilt(text, notes, index, start) == stretch(alignments[index], 0, start)
    }

    invariant if alignments.size > 0 { labels_all(text, alignments, notes, start / 2) }

    proof agreement_attests(text, alignments, start, end)
    if alignments.any(alignment => alignment.words_in(start, end) != text[start / 2..end / 2]) {
      notes.push(note_on(text, alignments, start, end))
    }

    start = end
  }

  notes
}
