// Aligns the stretches between pins. One that's too long for the search in matching.stet is divided
// where the copy looks like the text.
import ./alignment { Point }
import ./matching { Step, Token }
import ./pins { Pin }

// No search compares more pairs of words than this, so that no edit takes long. But a short stretch
// of the copy is searched for in a text of any length.
const max_search_size = 1_000_000
const short_stretch_size = 28

// A sample has up to this many words on each side of its place.
const sample_reach = 32

// A stretch is divided in the middle of this many words that fit well.
const landmark_size = 8

// The copy's words from `start` up to `end`, with no gap among them.
type Sample { start: Size, end: Size }

fn sample_at(gaps: [Bool], at: Size) -> Sample {
  start = gaps[..at + 1].find_last(true) else 0
  end = gaps[at + 1..].find(true).map(distance => at + 1 + distance) else gaps.size - 1
  Sample { start: max(start, at - sample_reach), end: min(end, at + sample_reach) }
}

// They're taken from the middle, and then ever nearer to each end, until they're within `margin`.
// Short ones come last, since they may fit by chance.
fn samples(gaps: [Bool], margin: Size) -> List<Sample> {
  size = gaps.size - 1
  var from_end = size / 2, found: List<Sample> = [sample_at(gaps, from_end)]
  while from_end > margin {
    from_end /= 2
    found.extend([sample_at(gaps, from_end), sample_at(gaps, size - from_end)])
  }

  found.sorted_by(sample => sample.start - sample.end)
}

// Adds up the distances between the words, in order. Returns none as soon as that's above `limit`.
fn distance_within(text: [Token], words: [Token], limit: Int) -> Int? {
  var total = 0
  for at, word in words {
    total += text[at].distance(word)
    if total > limit { return none }
  }

  total
}

// Returns where the words are most like the text, if they're like it anywhere. Of places that fit
// equally well, it's the nearest to `expected`.
fn best_place(text: [Token], words: [Token], expected: Int) -> Size? {
  var best: Size? = none, least = matching.like_distance * words.size
  for end in words.size..=text.size {
    at = end - words.size
    distance = distance_within(text[at..], words, least) else continue
    if distance == least
        and best is some(other)
        and (other - expected).abs() <= (at - expected).abs() {
      continue
    }

    (best, least) = (at, distance)
  }

  best
}

// Returns a word of the copy's and the text's that stand in the same place, if a sample shows one.
fn landmark(text: [Token], other: [Token], gaps: [Bool], margin: Size) -> Pin? {
  for sample in samples(gaps, margin) {
    // A guess at how much is lost before the sample, which takes all gaps to be of one size.
    lost = (text.size - other.size) * gaps[..sample.start + 1].count(is_gap => is_gap)
      / max(gaps.count(is_gap => is_gap), 1)
    words = other[sample.start..sample.end]
    place = best_place(text, words, expected: sample.start + lost) else continue

    // Part of the sample may be out of step, past a word that's added or omitted.
    distances = List.filled_by(words.size, at => text[place + at].distance(words[at]))
    size = min(landmark_size, words.size)
    totals = List.filled_by(words.size - size + 1, at => distances[at..at + size].sum())
    middle = size / 2 + (totals.find_min_by(total => total) else panic("there's at least one"))
    return Pin { text: place + middle, other: sample.start + middle }
  }

  none
}

// For a stretch with no landmark, such as pages that the text lacks. Searches for `edge` words at
// each end of the copy, and takes the rest for an addition.
fn steps_by_ends(text: [Token], other: [Token], gaps: [Bool], edge: Size) -> List<Step> {
  tail = other.size - edge
  inner_gap = gaps[edge..tail + 1].find(true)
  steps = matching.cheapest_steps(
    text,
    other[..edge] + other[tail..],
    gaps[..edge] + [inner_gap is not none] + gaps[tail + 1..],
  )

  // Any of the text's words that are passed between the two ends belong at the gap.
  var copy_steps = List<Size>()
  for at, step in steps {
    if step != :text_only { copy_steps.push(at) }
  }

  (head_end, tail_start) = (copy_steps[edge - 1] + 1, copy_steps[edge])
  before_gap = inner_gap else 0
  steps[..head_end]
    + List.filled(before_gap, Step.copy_only)
    + steps[head_end..tail_start]
    + List.filled(tail - edge - before_gap, Step.copy_only)
    + steps[tail_start..]
}

fn add_steps(edit steps: List<Step>, text: [Token], other: [Token], gaps: [Bool]) {
  if text.is_empty() { return steps.grow_by(other.size, :copy_only) }
  searchable = max(max_search_size / text.size, short_stretch_size)
  if other.size <= searchable {
    return steps.append(matching.cheapest_steps(text, other, gaps))
  }

  edge = searchable / 2
  pin = landmark(text, other, gaps, margin: edge / 2)
    else return steps.append(steps_by_ends(text, other, gaps, edge))

  steps.append(steps_through(text, other, gaps, [pin]))
}

// Pairs the pinned words, and searches the stretches around them.
pub fn steps_through(text: [Token], other: [Token], gaps: [Bool], pinned: [Pin]) -> List<Step> {
  var steps = List<Step>(), done = Point { text: 0, other: 0 }
  for pin in pinned {
    add_steps(
      edit steps,
      text[done.text..pin.text],
      other[done.other..pin.other],
      gaps[done.other..pin.other + 1],
    )
    steps.push(:pair)
    done = Point { text: pin.text + 1, other: pin.other + 1 }
  }

  add_steps(edit steps, text[done.text..], other[done.other..], gaps[done.other..])
  steps
}
