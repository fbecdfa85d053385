// What adopting one reading puts in the place of a note's words. Notes don't compare paragraphs, so
// the breaks need rules of their own:
//
// - Between the adopted words, the breaks are the copy's. For a group, its first copy counts.
// - At their two edges, the text keeps its own, unless the copy shows where a break goes.
// - A word that stays because the copy has lost it brings the text's breaks on both its sides.
import ./alignment { Alignment }
import ./edition { Edition }
import ./notes { Group, Note }
import ./prose { Prose }
import ./slots

// The copy's words in the note, with its breaks. If it's missing some of the text's, those stay.
fn with_lost_words(text: Prose, note: Note, source: Alignment) -> Prose {
  from = source.cuts[note.start]
  var taken = source.witness.prose.part(from, source.cuts[note.end])
  for at in reverse slots.word_at(note.start)..slots.word_at(note.end) {
    if not source.is_missing_at(slots.of_word(at)) { continue }
    place = source.space_before(at).end - from
    taken = taken.spliced(place, place, text.part(at, at + 1))
  }

  taken
}

// Whether both have a break in or beside these words. It's then taken for the same one, which the
// text's edges might lose or double.
fn both_have_break(text: Prose, start: Size, end: Size, taken: Prose) -> Bool {
  taken.breaks.has(true) and any at in start..end + 1 { text.has_break(at) }
}

// Whether these are added words that the copy sets off by a break, as it does a title.
fn is_set_off_addition(start: Size, end: Size, taken: Prose) -> Bool {
  start == end and (taken.breaks[0] or taken.breaks[taken.words.size])
}

pub fn wording(edition: Edition, note: Note, group: Group) -> Prose {
  text = edition.text
  (start, end) = (slots.word_at(note.start), slots.word_at(note.end))
  taken = with_lost_words(text, note, edition.alignments[group.copies[0]])
  if both_have_break(text, start, end, taken) or is_set_off_addition(start, end, taken) {
    taken
  } else {
    taken.with_edges_of(text, start, end)
  }
}
