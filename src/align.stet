// Aligns a whole copy with the text. Phrases that occur once in each are pinned together, which
// leaves short stretches for the slower search in matching.stet.
import diff
import ./alignment { Alignment }
import ./matching { Step, Token }
import ./transcription { Transcription }

const phrase_size = 4

// Nothing is pinned this near to a gap, in words, since the phrase may come again in the missing
// page. But in a copy that's all gaps, a pin is accepted after `max_unpinned` words.
const gap_margin = 12
const max_unpinned = 200

// A stretch with more pairs of words than this is halved, so that no edit takes long. That only
// happens where about 1,000 words have no unique phrase in common.
const max_search_size = 1_000_000

// A scrap between two gaps may have no pin, so it's searched for in a stretch of any length.
const scrap_size = 2 * gap_margin + phrase_size

// Words between two gaps are placed by comparing up to this many on each side with the text.
const probe_reach = 16

// A position in the text, and one in the copy.
type Pin { text: Size, other: Size }

// Returns where each phrase begins, or none for one that's repeated, in order of position. Capitals
// and punctuation are ignored, since one transcriber may differ in them throughout.
fn phrases(tokens: [Token]) -> Map<u64, Size?> {
  var found = Map<u64, Size?>()
  for end in phrase_size..=tokens.size {
    start = end - phrase_size
    var hash: u64 = 0
    for token in tokens[start..end] { hash = matching.mix(hash, token.shape) }
    found[hash] = if found.has(hash) { none } else { start }
  }

  found
}

// Returns pins that are in order on both sides, so a passage that was moved gets none.
fn shared_phrases(text_phrases: Map<u64, Size?>, other: [Token]) -> List<Pin> {
  var pins = List<Pin>()
  for hash, place in phrases(other) {
    if place is some(at) and text_phrases.get(hash) is some(some(text)) {
      pins.push(Pin { text, other: at })
    }
  }

  in_copy_order = pins.map(pin => pin.text)
  diff.items(in_copy_order.sorted(), in_copy_order).filter_map(change => {
    if change is :same(_, index) { pins[index] } else { none }
  })
}

// Returns how many of the text's `spare` words are lost before the copy's word `at`. They go to the
// side that has a gap. If both do, the words around `at` are put where they're most like the text.
fn lost_before(text: [Token], other: [Token], gaps: [Bool], at: Size, spare: Size) -> Size {
  gap_before = gaps[..at].find_last_where(is_gap => is_gap) else return 0
  gap_after = at + (gaps[at..].find(true) else return spare)
  (start, end) = (max(gap_before, at - probe_reach), min(gap_after, at + probe_reach))
  distances = List.filled_by(spare + 1, lost => {
    var distance = 0
    for index in start..end { distance += text[index + lost].distance(other[index]) }
    distance
  })

  distances.find_min_by(distance => distance) else panic("there's at least one place")
}

fn add_steps(edit steps: List<Step>, text: [Token], other: [Token], gaps: [Bool]) {
  if text.is_empty() { return steps.grow_by(other.size, :copy_only) }
  if other.size <= scrap_size or text.size * other.size <= max_search_size {
    return steps.append(matching.cheapest_steps(text, other, gaps))
  }

  half = other.size / 2
  spare = max(text.size - other.size, 0)
  split = if spare == 0 or not gaps.has(true) {
    text.size / 2
  } else {
    half + lost_before(text, other, gaps, half, spare)
  }

  add_steps(edit steps, text[..split], other[..half], gaps[..half + 1])
  add_steps(edit steps, text[split..], other[half..], gaps[half..])
}

fn steps_through(text: [Token], other: [Token], gaps: [Bool], pins: [Pin]) -> List<Step> {
  var steps = List<Step>(), done = Pin { text: 0, other: 0 }
  for pin in pins {
    nearby = gaps[max(pin.other - gap_margin, 0)..min(pin.other + gap_margin, gaps.size)]
    if nearby.has(true) and pin.other - done.other < max_unpinned { continue }

    add_steps(
      edit steps,
      text[done.text..pin.text],
      other[done.other..pin.other],
      gaps[done.other..pin.other + 1],
    )
    steps.push(:pair)
    done = Pin { text: pin.text + 1, other: pin.other + 1 }
  }

  add_steps(edit steps, text[done.text..], other[done.other..], gaps[done.other..])
  steps
}

fn cuts_of(steps: [Step]) -> List<Size> {
  var cuts: List<Size> = [0], used = 0
  for step in steps {
    if step != :copy_only { cuts.push(used) }
    if step != :text_only { used += 1 }
    if step != :copy_only { cuts.push(used) }
  }

  cuts.push(used)
  cuts
}

pub fn align_all(text: [Text], witnesses: [Frozen<Transcription>]) -> List<Alignment> {
  tokens = text.map(word => Token.of(word))
  text_phrases = phrases(tokens)
  witnesses.map(witness => {
    other = witness.prose.words.map(word => Token.of(word))
    pins = shared_phrases(text_phrases, other)
    Alignment { witness, cuts: cuts_of(steps_through(tokens, other, witness.gaps, pins)) }
  })
}
