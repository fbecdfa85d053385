// Aligns a whole copy with the text. Phrases that occur once in each are pinned together, which
// leaves short stretches for the slower search in matching.stet.
import ./alignment { Alignment }
import ./matching { Step, Token }
import ./pins { Pin, phrase_size }
import ./stretches
import ./transcription { Transcription }

// A pin is doubtful this near to a gap, in words, since its phrase may come again in the missing
// page. But in a copy that's all gaps, a pin is accepted after `max_unpinned` words.
const gap_margin = 12
const max_unpinned = 200

fn is_near_gap(pin: Pin, gaps: [Bool]) -> Bool {
  gaps[max(pin.other - gap_margin, 0)..min(pin.other + gap_margin, gaps.size)].has(true)
}

// Phrases are found without their capitals and punctuation. So after a skip from "The" to "the",
// the first few pins may be on the wrong one of the two, and only the search can tell.
fn follows_shift(found: [Pin], index: Size) -> Bool {
  earlier = found.get(index - (phrase_size - 1)) else return true
  found[index].text - earlier.text != found[index].other - earlier.other
}

fn firm_pins(found: [Pin], gaps: [Bool]) -> List<Pin> {
  var firm = List<Pin>(), unpinned_from = 0
  for index, pin in found {
    if follows_shift(found, index) { continue }
    if is_near_gap(pin, gaps) and pin.other - unpinned_from < max_unpinned { continue }
    firm.push(pin)
    unpinned_from = pin.other + 1
  }

  firm
}

// A doubtful pin is used after all if the search finds no other place for most of its phrase.
// Otherwise the words between a long omission and a gap would be taken for an addition.
fn steps_for(text: [Token], other: [Token], gaps: [Bool], found: [Pin]) -> List<Step> {
  firm = firm_pins(found, gaps)
  steps = stretches.steps_through(text, other, gaps, firm)
  matched = matching.matched_words(text, other, steps)
  unplaced = found.filter(pin => {
    2 * matched[pin.other..pin.other + phrase_size].count(is_matched => is_matched) < phrase_size
  })

  if unplaced.is_empty() { return steps }
  var pinned = (firm + unplaced).sorted_by(pin => pin.other)
  pinned.dedup()
  stretches.steps_through(text, other, gaps, pinned)
}

fn cuts_of(steps: [Step]) -> List<Size> {
  var cuts: List<Size> = [0], used = 0
  for step in steps {
    if step != :copy_only { cuts.push(used) }
    if step != :text_only { used += 1 }
    if step != :copy_only { cuts.push(used) }
  }

  cuts.push(used)
  cuts
}

pub fn align_all(text: [Text], witnesses: [Frozen<Transcription>]) -> List<Alignment> {
  tokens = text.map(word => Token.of(word))
  text_phrases = pins.phrases(tokens)
  witnesses.map(witness => {
    other = witness.prose.words.map(word => Token.of(word))
    in_common = pins.shared_phrases(text_phrases, other)
    found = pins.without_coincidences(tokens, other, witness.gaps, in_common)
    Alignment { witness, cuts: cuts_of(steps_for(tokens, other, witness.gaps, found)) }
  })
}
