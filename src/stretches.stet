// Aligns the stretches between pins. One that's too long for the search in matching.stet is
// divided.
import ./matching { Step, Token }
import ./pins { Pin }

// A stretch with more pairs of words than this is halved, so that no edit takes long. That only
// happens where about 1,000 words have no unique phrase in common.
const max_search_size = 1_000_000

// A scrap between two gaps may have no pin, so it's searched for in a stretch of any length.
const scrap_size = 28

// Words between two gaps are placed by comparing up to this many on each side with the text.
const probe_reach = 16

// Returns how many of the text's `spare` words are lost before the copy's word `at`. They go to the
// side that has a gap. If both do, the words around `at` are put where they're most like the text.
fn lost_before(text: [Token], other: [Token], gaps: [Bool], at: Size, spare: Size) -> Size {
  gap_before = gaps[..at].find_last_where(is_gap => is_gap) else return 0
  gap_after = at + (gaps[at..].find(true) else return spare)
  (start, end) = (max(gap_before, at - probe_reach), min(gap_after, at + probe_reach))
  distances = List.filled_by(spare + 1, lost => {
    var distance = 0
    for index in start..end { distance += text[index + lost].distance(other[index]) }
    distance
  })

  distances.find_min_by(distance => distance) else panic("there's at least one place")
}

fn add_steps(edit steps: List<Step>, text: [Token], other: [Token], gaps: [Bool]) {
  if text.is_empty() { return steps.grow_by(other.size, :copy_only) }
  if other.size <= scrap_size or text.size * other.size <= max_search_size {
    return steps.append(matching.cheapest_steps(text, other, gaps))
  }

  half = other.size / 2
  spare = max(text.size - other.size, 0)
  split = if spare == 0 or not gaps.has(true) {
    text.size / 2
  } else {
    half + lost_before(text, other, gaps, half, spare)
  }

  add_steps(edit steps, text[..split], other[..half], gaps[..half + 1])
  add_steps(edit steps, text[split..], other[half..], gaps[half..])
}

// Pairs the pinned words, and searches the stretches around them.
pub fn steps_through(text: [Token], other: [Token], gaps: [Bool], pinned: [Pin]) -> List<Step> {
  var steps = List<Step>(), done = Pin { text: 0, other: 0 }
  for pin in pinned {
    add_steps(
      edit steps,
      text[done.text..pin.text],
      other[done.other..pin.other],
      gaps[done.other..pin.other + 1],
    )
    steps.push(:pair)
    done = Pin { text: pin.text + 1, other: pin.other + 1 }
  }

  add_steps(edit steps, text[done.text..], other[done.other..], gaps[done.other..])
  steps
}
