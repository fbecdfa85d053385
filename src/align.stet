// Aligns a whole copy with the text. Phrases that occur once in each are pinned together, which
// leaves short stretches for the slower search in matching.stet.
import ./alignment { Alignment }
import ./matching { Step, Token }
import ./pins { Pin }
import ./stretches
import ./transcription { Transcription }

// Nothing is pinned this near to a gap, in words, since the phrase may come again in the missing
// page. But in a copy that's all gaps, a pin is accepted after `max_unpinned` words.
const gap_margin = 12
const max_unpinned = 200

fn is_near_gap(pin: Pin, gaps: [Bool]) -> Bool {
  gaps[max(pin.other - gap_margin, 0)..min(pin.other + gap_margin, gaps.size)].has(true)
}

fn firm_pins(found: [Pin], gaps: [Bool]) -> List<Pin> {
  var firm = List<Pin>(), unpinned_from = 0
  for pin in found {
    if is_near_gap(pin, gaps) and pin.other - unpinned_from < max_unpinned { continue }
    firm.push(pin)
    unpinned_from = pin.other + 1
  }

  firm
}

fn steps_for(text: [Token], other: [Token], gaps: [Bool], found: [Pin]) -> List<Step> {
  stretches.steps_through(text, other, gaps, firm_pins(found, gaps))
}

fn cuts_of(steps: [Step]) -> List<Size> {
  var cuts: List<Size> = [0], used = 0
  for step in steps {
    if step != :copy_only { cuts.push(used) }
    if step != :text_only { used += 1 }
    if step != :copy_only { cuts.push(used) }
  }

  cuts.push(used)
  cuts
}

pub fn align_all(text: [Text], witnesses: [Frozen<Transcription>]) -> List<Alignment> {
  tokens = text.map(word => Token.of(word))
  text_phrases = pins.phrases(tokens)
  witnesses.map(witness => {
    other = witness.prose.words.map(word => Token.of(word))
    found = pins.shared_phrases(text_phrases, other)
    Alignment { witness, cuts: cuts_of(steps_for(tokens, other, witness.gaps, found)) }
  })
}
