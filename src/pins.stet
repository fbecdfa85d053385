// Finds the phrases that occur once in the text and once in a copy, and so tie the two together.
import diff
import ./matching { Token }

pub const phrase_size = 4

// A position in the text, and one in the copy.
pub data Pin { text: Size, other: Size }

// Returns where each phrase begins, or none for one that's repeated, in order of position. Capitals
// and punctuation are ignored, since one transcriber may differ in them throughout.
pub fn phrases(tokens: [Token]) -> Map<u64, Size?> {
  var found = Map<u64, Size?>()
  for end in phrase_size..=tokens.size {
    start = end - phrase_size
    var hash: u64 = 0
    for token in tokens[start..end] { hash = matching.mix(hash, token.shape) }
    found[hash] = if found.has(hash) { none } else { start }
  }

  found
}

// Returns pins that are in order on both sides, so a passage that was moved gets none.
pub fn shared_phrases(text_phrases: Map<u64, Size?>, other: [Token]) -> List<Pin> {
  var pins = List<Pin>()
  for hash, place in phrases(other) {
    if place is some(at) and text_phrases.get(hash) is some(some(text)) {
      pins.push(Pin { text, other: at })
    }
  }

  in_copy_order = pins.map(pin => pin.text)
  diff.items(in_copy_order.sorted(), in_copy_order).filter_map(change => {
    if change is :same(_, index) { pins[index] } else { none }
  })
}
