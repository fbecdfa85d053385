// The text that comes of taking all of one copy's readings at once.
import ./alignment { Alignment, is_space }
import ./prose { Prose }

// Whether a paragraph begins at this space, between the text's words and the copy's `gap`. Blank
// lines around a mark may only set it off, so the text decides, unless the copy adds words here and
// has a break of its own with them.
fn breaks_at_gap(text: Prose, base: Alignment, space: Size, gap: Size) -> Bool {
  (from, to, breaks) = (base.cuts[space], base.cuts[space + 1], base.witness.prose.breaks)
  if from < to and breaks[from..to + 1].has(true) { return breaks[gap] }
  0 < space / 2 < text.words.size and text.breaks[space / 2]
}

// Returns the copy's words and paragraphs. A missing page is no omission, so the text's own stay
// wherever the copy is missing.
pub fn rebased(text: Prose, base: Alignment) -> Prose {
  require base.cuts.size == 2 * text.words.size + 2

  theirs = base.witness.prose
  var words = List<Text>(), breaks: List<Bool> = [theirs.breaks[0]]
  for slot in 0..base.slot_count() {
    (from, to) = (base.cuts[slot], base.cuts[slot + 1])
    if not is_space(slot) and base.is_missing_at(slot) {
      breaks[words.size] = breaks_at_gap(text, base, space: slot - 1, gap: from)
      words.push(text.words[slot / 2])
      breaks.push(breaks_at_gap(text, base, space: slot + 1, gap: from))
    } else {
      words.extend(theirs.words[from..to])
      breaks.extend(theirs.breaks[from + 1..to + 1])
    }
  }

  Prose.of(words, breaks)
}
