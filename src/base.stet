// The text that comes of taking all of one copy's readings at once.
import ./alignment { Alignment }
import ./losses
import ./prose { Prose }
import ./slots { is_space }
import ./transcription { Transcription }

// The copy's words from `start` up to `end` that aren't scraps.
pub spec fn whole_words(witness: Transcription, start: Int, end: Int) -> [Text] {
  if not 0 <= start < end <= witness.scraps.size { return [] }
  whole_words(witness, start, end - 1)
    + if witness.scraps[end - 1] { [] } else { witness.prose.words[end - 1..end] }
}

// Whether the copy has this word anywhere, other than as a scrap.
pub spec fn has_whole(witness: Transcription, word: Text) -> Bool {
  any at in 0..witness.scraps.size { not witness.scraps[at] and witness.prose.words[at] == word }
}

// What the copy has in this slot, as if its scraps weren't there.
fn without_scraps(base: Alignment, slot: Size) -> Prose {
  require slot < base.cuts.size - 1
  claim result.words == whole_words(base.witness, base.cuts[slot], base.cuts[slot + 1])
  claim every word in result.words { has_whole(base.witness, word) }
  claim if not base.witness.gaps.has(true) {
    result.words == base.witness.prose.words[base.cuts[slot]..base.cuts[slot + 1]]
      and result.breaks == base.witness.prose.breaks[base.cuts[slot]..base.cuts[slot + 1] + 1]
  }

  (from, theirs) = (base.cuts[slot], base.witness.prose)
  var words = List<Text>(), breaks: List<Bool> = [theirs.breaks[from]]
  for at in from..base.cuts[slot + 1] {
    invariant if not base.witness.gaps.has(true) {
      words == theirs.words[from..at] and breaks == theirs.breaks[from..at + 1]
    }

    if not base.witness.scraps[at] {
      words.push(theirs.words[at])
      breaks.push(theirs.breaks[at + 1])
    } else if theirs.breaks[at + 1] {
      breaks[words.size] = true
    }
  }

  Prose.of(words, breaks)
}

// Whether a paragraph begins between the text's word in this slot and the space beside it. Blank
// lines around a mark may only set it off, so the text decides, unless the copy adds words there
// and has a break of its own with them.
fn breaks_at_gap(text: Prose, base: Alignment, slot: Size, space: Size) -> Bool {
  added = without_scraps(base, space)
  if not added.words.is_empty() and added.breaks.has(true) {
    return added.breaks[if space < slot { added.words.size } else { 0 }]
  }

  text.has_break(space / 2)
}

// Whether the copy is missing the text's word at this position, or has only a scrap for it.
pub spec fn is_lost(text: [Text], base: Alignment, at: Int) -> Bool {
  0 <= at < text.size
    and 2 * at + 2 < base.cuts.size
    and (losses.lacks(base, 2 * at + 1) or base.has_scrap_for(at))
}

// The copy's whole words in each slot before `end`, or the text's word if the copy has lost that.
pub spec fn readings(text: [Text], base: Alignment, end: Int) -> [Text] {
  if not 0 < end < base.cuts.size { return [] }
  slot = end - 1
  readings(text, base, slot)
    + if slot % 2 == 1 and is_lost(text, base, slot / 2) {
      text[slot / 2..slot / 2 + 1]
    } else {
      whole_words(base.witness, base.cuts[slot], base.cuts[end])
    }
}

// Returns the copy's words and paragraphs. A missing page is no omission and a scrap is no reading,
// so the text's own stay wherever the copy has only those.
pub fn rebased(text: Prose, base: Alignment) -> Prose {
  require base.cuts.size == 2 * text.words.size + 2
  claim result.words == readings(text.words, base, base.cuts.size - 1)
  claim if not base.witness.gaps.has(true) { result == base.witness.prose }

  // No word comes from a scrap or from anywhere else, and none is lost to a gap or a scrap.
  claim every word in result.words {
    has_whole(base.witness, word)
      or any at in 0..text.words.size { is_lost(text.words, base, at) and text.words[at] == word }
  }

  claim every at in 0..text.words.size {
    if is_lost(text.words, base, at) { result.words.has(text.words[at]) }
  }

  theirs = base.witness.prose
  var words = List<Text>(), breaks: List<Bool> = [theirs.breaks[0]]
  for slot in 0..base.slot_count() {
    invariant breaks.size == words.size + 1 and words == readings(text.words, base, slot)
    invariant if not base.witness.gaps.has(true) {
      words == theirs.words[..base.cuts[slot]] and breaks == theirs.breaks[..base.cuts[slot] + 1]
    }

    invariant every word in words {
      has_whole(base.witness, word)
        or any at in 0..text.words.size { is_lost(text.words, base, at) and text.words[at] == word }
    }

    invariant every at in 0..slot / 2 {
      if is_lost(text.words, base, at) { words.has(text.words[at]) }
    }

    if not is_space(slot) and base.is_missing_at(slot) {
      breaks[words.size] = breaks_at_gap(text, base, slot, space: slot - 1)
      words.push(text.words[slot / 2])
      breaks.push(breaks_at_gap(text, base, slot, space: slot + 1))
    } else if not is_space(slot) and base.has_scrap_for(slot / 2) {
      words.push(text.words[slot / 2])
      breaks.push(theirs.breaks[base.cuts[slot + 1]])
    } else {
      taken = without_scraps(base, slot)
      follows_lost_word = slot > 0 and base.is_missing_at(slot - 1)
      if is_space(slot) and not follows_lost_word {
        // A gap that takes no word of the text's may still have taken its break.
        is_break_lost =
          taken.words.is_empty() and base.is_missing_at(slot) and text.has_break(slot / 2)
        breaks[words.size] = taken.breaks[0] or is_break_lost
      }

      words.extend(taken.words)
      breaks.extend(taken.breaks[1..])
    }
  }

  Prose.of(words, breaks)
}
