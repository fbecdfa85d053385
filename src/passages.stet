// Decides how much of the text each note covers. Neighboring slots share a note if they divide the
// copies in the same way, so a phrase gets one note, but no group is broken up to make it.
// Words that a copy only spaces differently share one, whatever the others have.
import ./alignment { Alignment }
import ./slots { is_space }
import ./spacing

// Where a copy stands at one slot. `differs` names the first copy that has the same words.
type Stance = agrees | differs(Size) | incomplete

fn stances(text: [Text], alignments: [Alignment], slot: Size) -> List<Stance> {
  alignments.map(alignment => {
    words = alignment.words_at(slot)
    if alignment.is_missing_at(slot) { return :incomplete }
    if words == slots.text_at(text, slot) { return :agrees }
    first = alignments.find_where(other => other.words_at(slot) == words)
    :differs(first else panic("a copy has its own words"))
  })
}

fn is_undisputed(text: [Text], alignments: [Alignment], slot: Size) -> Bool {
  alignments.all(alignment => alignment.words_at(slot) == slots.text_at(text, slot))
}

// For each slot, whether it has to share a note with the one before, because some copy only spaces
// the words there differently.
fn tied_slots(text: [Text], alignments: [Alignment]) -> List<Bool> {
  var is_tied = List.filled(slots.count(text.size) + 1, false)
  for alignment in alignments {
    for respacing in spacing.find(text, alignment) {
      (start, end) = respacing.slots(alignment)
      for slot in start + 1..end { is_tied[slot] = true }
    }
  }

  is_tied
}

// Whether two disputed slots belong in one note, even if they aren't tied.
fn are_joined(text: [Text], alignments: [Alignment], first: Size, second: Size) -> Bool {
  are_neighbors = second == first + 1 or (second == first + 2 and is_space(first + 1))
  if not are_neighbors { return false }

  // Across the edge of a gap, a copy's whole words would be printed as a fragment.
  crosses_edge = alignments.any(alignment => {
    is_missing = alignment.is_missing_at(first)
    [first + 1, second].any(slot => alignment.is_missing_at(slot) != is_missing)
      or (is_missing and not alignment.words_in(first, second + 1).is_empty())
  })

  not crosses_edge and stances(text, alignments, first) == stances(text, alignments, second)
}

// Returns the slot after each passage, disputed or not, in order.
pub fn ends(text: [Text], alignments: [Alignment]) -> List<Size> {
  slot_count = slots.count(text.size)
  is_tied = tied_slots(text, alignments)
  var found = List<Size>(), previous: Size? = none
  for slot in 0..slot_count {
    if not is_tied[slot] and not is_tied[slot + 1] and is_undisputed(text, alignments, slot) {
      continue
    }

    if is_tied[slot] or (previous is some(first) and are_joined(text, alignments, first, slot)) {
      found[found.size - 1] = slot + 1
    } else {
      found.extend([slot, slot + 1])
    }

    previous = slot
  }

  found.push(slot_count)
  found
}
