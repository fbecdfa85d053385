// Finds the words that only change places, which mustn't be paired as spellings.
import ./alignment { Alignment, Point }
import ./edition { Edition }
import ./notes { Group, Note }
import ./slots { is_space }
import ./spelling { Spellings }

const max_words_between = 3

// Punctuation that stands alone isn't counted as a word.
fn counts(words: [Text], at: Size) -> Bool { spelling.has_wording(words[at..at + 1]) }

fn positions(words: [Text], start: Size, end: Size) -> List<Size> {
  List.filled_by(end - start, offset => Size(start + offset)).filter(at => counts(words, at))
}

// The positions of the words that are near enough to this one, on one side.
fn nearby(words: [Text], start: Size, direction: Int) -> List<Size> {
  var found = List<Size>(), at = start + direction
  while 0 <= at < words.size and found.size <= max_words_between {
    if counts(words, at) { found.push(at) }
    at += direction
  }

  found
}

fn one_for_one(ours: [Size], theirs: [Size]) -> List<Point> {
  List.filled_by(min(ours.size, theirs.size), at => Point { text: ours[at], other: theirs[at] })
}

// The text's word in this slot and the copy's, if both have one.
fn pair_in(alignment: Alignment, slot: Size) -> Point? {
  if is_space(slot) { return none }
  at = slots.word_at(slot)
  Point { text: at, other: try alignment.paired_with(at) }
}

// Puts each of these words with the one that the alignment sets against it, if there is one.
fn as_aligned(alignment: Alignment, ours: [Size], theirs: [Size]) -> List<Point> {
  (ours.map(at => slots.of_word(at)) + theirs.map(at => alignment.slot_of(at))).filter_map(
    slot => pair_in(alignment, slot)
  )
}

// Whether pairing the copy's reading in this note would pair two words that it has in each other's
// places. This looks past the edges of the note, since those depend on what the other copies read.
fn has_exchange(text: [Text], alignment: Alignment, note: Note, spellings: Spellings) -> Bool {
  words = alignment.witness.prose.words
  ours = positions(text, slots.word_at(note.start), slots.word_at(note.end))
  theirs = positions(words, alignment.cuts[note.start], alignment.cuts[note.end])
  paired = if ours.size == theirs.size {
    one_for_one(ours, theirs)
  } else {
    as_aligned(alignment, ours, []).filter(point => counts(words, point.other))
  }

  for here in paired {
    (our_word, their_word) = (text[here.text..][..1], words[here.other..][..1])
    if spellings.has_same_words(our_word, their_word) { continue }
    for direction in [-1, 1] {
      near_ours = nearby(text, here.text, direction)
      near_theirs = nearby(words, here.other, direction)
      for there in one_for_one(near_ours, near_theirs)
          + as_aligned(alignment, near_ours, near_theirs) {
        if spellings.has_same_words(text[there.text..][..1], their_word)
            and spellings.has_same_words(words[there.other..][..1], our_word) {
          return true
        }
      }
    }
  }

  false
}

// Whether pairing the group's reading would pair words that change places. That takes two checks,
// since each finds what the other can't.
pub fn is_reordering(edition: Edition, note: Note, group: Group) -> Bool {
  (text, spellings) = (edition.text.words, edition.spellings)

  // The whole reading may be the text's words in another order, however many move and however far,
  // as "cats And The Great Old dogs" is for "dogs and the great old cats".
  if spellings.has_same_words(note.lemma(text), group.reading.words) { return true }

  // Or two words that are near each other may be exchanged, though the note has other differences
  // too, or has only one of them. "women and men" for "men and women" is cut into two notes.
  group.copies.any(member => has_exchange(text, edition.alignments[member], note, spellings))
}
