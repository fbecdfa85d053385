// Decides how much of the text each note covers. Neighboring slots share a note if they divide the
// copies in the same way, so a phrase gets one note, but no group is broken up to make it.
import unicode
import ./alignment { Alignment, is_space }

// Where a copy stands at one slot. `differs` names the first copy that has the same words.
type Stance = agrees | differs(Size) | incomplete

fn stances(text: [Text], alignments: [Alignment], slot: Size) -> List<Stance> {
  alignments.map(alignment => {
    words = alignment.words_in(slot, slot + 1)
    if alignment.is_missing_at(slot) { return :incomplete }
    if words == text[slot / 2..(slot + 1) / 2] { return :agrees }
    first = alignments.find_where(other => other.words_in(slot, slot + 1) == words)
    :differs(first else panic("a copy has its own words"))
  })
}

fn is_undisputed(text: [Text], alignments: [Alignment], slot: Size) -> Bool {
  alignments.all(alignment => alignment.words_in(slot, slot + 1) == text[slot / 2..(slot + 1) / 2])
}

// Leaves out capitals and punctuation. A word that has nothing else, such as "&", is kept.
fn bare(word: Str) -> Text {
  lower = unicode.lower(word)
  kept =
    unicode.split_where(lower, c => not unicode.is_letter(c) and not unicode.is_digit(c)).join("")
  if kept.is_empty() { lower } else { kept }
}

fn run_together(words: [Text]) -> Text { words.map(word => bare(word)).join("") }

// Whether a copy only divides these words differently, as in "to day" and "today".
fn is_redivided(text: [Text], alignment: Alignment, start: Size, end: Size) -> Bool {
  (ours, theirs) = (text[start / 2..end / 2], alignment.words_in(start, end))
  ours.size != theirs.size
    and (ours.join("") == theirs.join("") or run_together(ours) == run_together(theirs))
}

// Whether two disputed slots belong in one note.
fn are_joined(text: [Text], alignments: [Alignment], first: Size, second: Size) -> Bool {
  are_neighbors = second == first + 1 or (second == first + 2 and is_space(first + 1))
  if not are_neighbors { return false }

  // A note never crosses the edge of a gap, or it would take what's missing for a shorter reading.
  crosses_edge = alignments.any(alignment => {
    is_missing = alignment.is_missing_at(first)
    [first + 1, second].any(slot => alignment.is_missing_at(slot) != is_missing)
      or (is_missing and not alignment.words_in(first, second + 1).is_empty())
  })

  if crosses_edge { return false }

  stances(text, alignments, first) == stances(text, alignments, second)
    or alignments.any(alignment => is_redivided(text, alignment, first, second + 1))
}

// Returns the slot after each passage, disputed or not, in order.
pub fn ends(text: [Text], alignments: [Alignment]) -> List<Size> {
  slot_count = 2 * text.size + 1
  var found = List<Size>(), previous: Size? = none
  for slot in 0..slot_count {
    if is_undisputed(text, alignments, slot) { continue }
    if previous is some(first) and are_joined(text, alignments, first, slot) {
      found[found.size - 1] = slot + 1
    } else {
      found.extend([slot, slot + 1])
    }

    previous = slot
  }

  found.push(slot_count)
  found
}
