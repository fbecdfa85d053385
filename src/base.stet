// The text that comes of taking all of one copy's readings at once.
import ./alignment { Alignment, is_space }
import ./losses
import ./prose { Prose }

// Whether a paragraph begins at this space, between the text's words and the copy's `gap`. Blank
// lines around a mark may only set it off, so the text decides, unless the copy adds words here and
// has a break of its own with them.
fn breaks_at_gap(text: Prose, base: Alignment, space: Size, gap: Size) -> Bool {
  (from, to, breaks) = (base.cuts[space], base.cuts[space + 1], base.witness.prose.breaks)
  if from < to and breaks[from..to + 1].has(true) { return breaks[gap] }
  0 < space / 2 < text.words.size and text.breaks[space / 2]
}

// Whether the text's word at this position is one that the copy is missing.
pub spec fn is_lost(text: [Text], base: Alignment, at: Int) -> Bool {
  0 <= at < text.size and losses.lacks(base, 2 * at + 1)
}

// What the copy reads in each slot before `end`, or the text's word if the copy is missing there.
pub spec fn readings(text: [Text], base: Alignment, end: Int) -> [Text] {
  if not 0 < end < base.cuts.size { return [] }
  slot = end - 1
  readings(text, base, slot)
    + if slot % 2 == 1 and is_lost(text, base, slot / 2) {
      text[slot / 2..slot / 2 + 1]
    } else {
      base.witness.prose.words[base.cuts[slot]..base.cuts[end]]
    }
}

// Returns the copy's words and paragraphs. A missing page is no omission, so the text's own stay
// wherever the copy is missing.
pub fn rebased(text: Prose, base: Alignment) -> Prose {
  require base.cuts.size == 2 * text.words.size + 2
  claim result.words == readings(text.words, base, base.cuts.size - 1)
  claim if not base.witness.gaps.has(true) { result == base.witness.prose }

  // No word comes from anywhere else, and none is lost with a missing page.
  claim every word in result.words {
    base.witness.prose.words.has(word)
      or any at in 0..text.words.size { is_lost(text.words, base, at) and text.words[at] == word }
  }

  claim every at in 0..text.words.size {
    if is_lost(text.words, base, at) { result.words.has(text.words[at]) }
  }

  theirs = base.witness.prose
  var words = List<Text>(), breaks: List<Bool> = [theirs.breaks[0]]
  for slot in 0..base.slot_count() {
    invariant breaks.size == words.size + 1 and words == readings(text.words, base, slot)
    invariant if not base.witness.gaps.has(true) {
      words == theirs.words[..base.cuts[slot]] and breaks == theirs.breaks[..base.cuts[slot] + 1]
    }

    invariant every word in words {
      theirs.words.has(word)
        or any at in 0..text.words.size { is_lost(text.words, base, at) and text.words[at] == word }
    }

    invariant every at in 0..slot / 2 {
      if is_lost(text.words, base, at) { words.has(text.words[at]) }
    }

    (from, to) = (base.cuts[slot], base.cuts[slot + 1])
    if not is_space(slot) and base.is_missing_at(slot) {
      breaks[words.size] = breaks_at_gap(text, base, space: slot - 1, gap: from)
      words.push(text.words[slot / 2])
      breaks.push(breaks_at_gap(text, base, space: slot + 1, gap: from))
    } else {
      words.extend(theirs.words[from..to])
      breaks.extend(theirs.breaks[from + 1..to + 1])
    }
  }

  Prose.of(words, breaks)
}
