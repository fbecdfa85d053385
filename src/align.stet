// Aligns a whole copy with the text. Phrases that occur once in each are pinned together, which
// leaves short stretches for the slower search in matching.stet. Then the copies are reconciled.
import ./alignment { Alignment, cuts_of }
import ./edges
import ./matching { Step, Token }
import ./pins { Pin, phrase_size }
import ./reconcile { Draft }
import ./stretches
import ./transcription { Transcription }

// A pin is doubtful this near to a gap, in words, since its phrase may come again in the missing
// page. But in a copy that's all gaps, a pin is accepted after `max_unpinned` words.
const gap_margin = 12
const max_unpinned = 200

fn is_near_gap(pin: Pin, gaps: [Bool]) -> Bool {
  gaps[max(pin.other - gap_margin, 0)..min(pin.other + gap_margin, gaps.size)].has(true)
}

// How many words the copy has skipped over the last few pins. It's negative after an addition.
fn shift_before(found: [Pin], index: Size) -> Int {
  earlier = found.get(index - (phrase_size - 1)) else Pin { text: 0, other: 0 }
  (found[index].text - earlier.text) - (found[index].other - earlier.other)
}

// A pin is also doubtful if its word would fit before the shift, as when a copyist skips from "The"
// to "the". Only the search can tell which is meant.
fn fits_earlier(text: [Token], other: [Token], pin: Pin, shift: Int) -> Bool {
  if shift > 0 { return text[pin.text - shift].seems_like(other[pin.other]) }
  shift < 0 and text[pin.text].seems_like(other[pin.other + shift])
}

fn firm_pins(text: [Token], other: [Token], gaps: [Bool], found: [Pin]) -> List<Pin> {
  var firm = List<Pin>(), unpinned_from = 0
  for index, pin in found {
    shift = shift_before(found, index)
    is_overdue = shift == 0 and pin.other - unpinned_from >= max_unpinned
    if not is_overdue and (is_near_gap(pin, gaps) or fits_earlier(text, other, pin, shift)) {
      continue
    }

    firm.push(pin)
    unpinned_from = pin.other + 1
  }

  firm
}

// A doubtful pin is used after all if the search finds no other place for most of its phrase.
// Otherwise the words between a long omission and a gap would be taken for an addition.
fn steps_for(text: [Token], other: [Token], gaps: [Bool], found: [Pin]) -> List<Step> {
  firm = firm_pins(text, other, gaps, found)
  steps = stretches.steps_through(text, other, gaps, firm)
  matched = matching.matched_words(text, other, steps)
  unplaced = found.filter(pin => {
    2 * matched[pin.other..pin.other + phrase_size].count(is_matched => is_matched) < phrase_size
  })

  if unplaced.is_empty() { return steps }
  var pinned = (firm + unplaced).sorted_by(pin => pin.other)
  pinned.dedup()
  stretches.steps_through(text, other, gaps, pinned)
}

pub fn align_all(text: [Text], witnesses: [Frozen<Transcription>]) -> List<Alignment> {
  tokens = text.map(word => Token.of(word))
  text_phrases = pins.phrases(tokens)
  var drafts = witnesses.map(witness => {
    other = List.filled_by(witness.scraps.size, at => {
      Token { ..Token.of(witness.prose.words[at]), is_scrap: witness.scraps[at] }
    })

    in_common = pins.shared_phrases(text_phrases, other)
    found = pins.without_coincidences(tokens, other, witness.gaps, in_common)
    searched = Alignment { witness, cuts: cuts_of(steps_for(tokens, other, witness.gaps, found)) }
    Draft { words: other, gaps: witness.gaps, cuts: edges.widen_gaps(text, searched) }
  })

  reconcile.reconcile(tokens, edit drafts)
  List.filled_by(witnesses.size, at => Alignment { witness: witnesses[at], cuts: drafts[at].cuts })
}
